// A tree that grows by its leaves, and finds two nodes' nearest common ancestor in logarithmic
// time. Nodes are numbered in the order they were added, and the root is 0.

pub type Tree { nodes: List<Node> }

// `skip` is an ancestor too. Its distance depends only on the depth, and follows the skew binary
// numbers, as in Myers's "An applicative random-access stack".
data Node { parent: Size, skip: Size, depth: Size }

pub fn Tree.new() -> Tree { Tree { nodes: [Node { parent: 0, skip: 0, depth: 0 }] } }

pub fn Tree.add_child(edit self, parent: Size) {
  near = @nodes[parent]
  middle = @nodes[near.skip]
  far = @nodes[middle.skip]
  skip = if near.depth - middle.depth == middle.depth - far.depth { middle.skip } else { parent }
  @nodes.push(Node { parent, skip, depth: near.depth + 1 })
}

// A node counts as its own ancestor.
pub fn Tree.common_ancestor(self, first: Size, second: Size) -> Size {
  var a = first, b = second
  while a != b {
    decreases a + b

    if @nodes[a].depth < @nodes[b].depth { swap(edit a, edit b) }
    deeper = @nodes[a]
    other = @nodes[b]
    if deeper.depth > other.depth {
      a = @climb(a, @nodes[deeper.skip].depth >= other.depth)
    } else {
      can_skip = deeper.skip != other.skip
      a = @climb(a, can_skip)
      b = @climb(b, can_skip)
    }
  }

  a
}

pub fn Tree.climb(self, node: Size, can_skip: Bool = false) -> Size {
  ancestor = if can_skip { @nodes[node].skip } else { @nodes[node].parent }
  if ancestor >= node {
    panic("only the root has no ancestor that was added before it")
  }

  ancestor
}
