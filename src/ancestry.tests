import random

fn lineage(parents: [Size], node: Size) -> List<Size> {
  var nodes: List<Size> = [node], at = node
  while at > 0 {
    at = parents[at]
    nodes.push(at)
  }

  nodes
}

test "the common ancestor is the nearest node in both lineages" (seed: u32) {
  var rng = random.new(seed), tree = Tree(proof_only(0)), parents: List<Size> = [0]
  for node in 1..100 {
    // Recent parents make long branches, which is where the skips matter.
    parent = node - 1 - rng.below(min(node, 4))
    tree.add_child(parent, proof_only(node))
    parents.push(parent)

    other = rng.below(node + 1)
    others = lineage(parents, other)
    expect tree.common_ancestor(node, other)
      == lineage(parents, node).first_where(n => others.has(n))
  }
}
