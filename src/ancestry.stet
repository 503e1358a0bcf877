// A tree that grows by its leaves, and finds two nodes' nearest common ancestor in logarithmic
// time. Nodes are numbered in the order they were added, and the root is 0.

// For the proofs, each node has a rank, which is never less than its ancestors' ranks.
pub type Tree { nodes: List<Node>, pub readonly ranks: ProofOnly<List<Size>> }
  claim @ranks.size == @nodes.size
  claim every at, node in @nodes {
    if at == 0 {
      node == root
    } else {
      node.parent < at and node.skip < at and 0 < node.depth <= at
    }
  }
  claim every at, node in @nodes { max(@ranks[node.parent], @ranks[node.skip]) <= @ranks[at] }

// `skip` is an ancestor too. Its distance depends only on the depth, and follows the skew binary
// numbers, as in Myers's "An applicative random-access stack".
data Node { parent: Size, skip: Size, depth: Size }

const root = Node { parent: 0, skip: 0, depth: 0 }

pub fn Tree.new(root_rank: ProofOnly<Size>) -> Tree {
  Tree { nodes: [root], ranks: proof_only([root_rank]) }
}

pub fn Tree.add_child(edit self, parent: Size, rank: ProofOnly<Size>) {
  proved require parent < @ranks.size and @ranks[parent] <= rank
  claim @ranks == old @ranks + [rank]

  near = @nodes[parent]
  middle = @nodes[near.skip]
  far = @nodes[middle.skip]
  skip = if near.depth - middle.depth == middle.depth - far.depth { middle.skip } else { parent }
  @nodes.push(Node { parent, skip, depth: near.depth + 1 })
  @ranks = proof_only(@ranks + [rank])
}

// A node counts as its own ancestor.
pub fn Tree.common_ancestor(self, first: Size, second: Size) -> Size {
  proved require first < @ranks.size and second < @ranks.size
  claim result < @ranks.size and @ranks[result] <= min(@ranks[first], @ranks[second])

  var a = first, b = second
  while a != b {
    invariant min(@ranks[a], @ranks[b]) <= min(@ranks[first], @ranks[second])
    decreases a + b

    if @nodes[a].depth < @nodes[b].depth { swap(edit a, edit b) }
    deeper = @nodes[a]
    other = @nodes[b]
    if deeper.depth > other.depth {
      a = @climb(a, @nodes[deeper.skip].depth >= other.depth)
    } else {
      can_skip = deeper.skip != other.skip
      a = @climb(a, can_skip)
      b = @climb(b, can_skip)
    }
  }

  a
}

fn Tree.climb(self, node: Size, can_skip: Bool) -> Size {
  // It isn't the root. As a plain `require`, this also shows `stet add` that the loop above ends.
  require node < @nodes.size and @nodes[node].parent < node and @nodes[node].skip < node
  claim result < node

  if can_skip { @nodes[node].skip } else { @nodes[node].parent }
}
