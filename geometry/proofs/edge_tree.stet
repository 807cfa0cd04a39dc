// The tree's shape, and what a search passes as it steps through it.
part of edge_tree

// The number of leaves before a node, or in all if it's past the last.
spec fn runs_before(nodes: [Node], position: Int, run_count: Int) -> Int {
  if 0 <= position < nodes.size { nodes[position].first_run } else { run_count }
}

// Whether a node leads only to later nodes, and to two children or a run of its own.
spec fn is_linked(nodes: [Node], position: Int, run_count: Int) -> Bool {
  require 0 <= position < nodes.size

  node = nodes[position]
  position + node.descendants < nodes.size
    and node.first_run < runs_before(nodes, position + 1 + node.descendants, run_count) <= run_count
    and runs_before(nodes, position + 1, run_count) == node.first_run + Int(node.descendants == 0)
    and (node.descendants == 0 or nodes[position + 1].descendants + 1 < node.descendants)
}

// Whether the pieces have each of the first `count` edges once, and no others.
spec fn covers_once(pieces: [Piece], count: Int) -> Bool {
  (every piece in pieces { piece.run.end <= count })
    and every edge: Size { times_in(pieces, edge) == Int(edge < count) }
}

spec fn times_in(pieces: [Piece], edge: Int) -> Int { pieces.count(piece => piece.run.has(edge)) }

// How many of the leaves before a node have an edge.
spec fn EdgeTree.times_before(self, position: Int, edge: Int) -> Int {
  @runs[..min(runs_before(@nodes, position, @runs.size), @runs.size)].count(run => run.has(edge))
}

proof fn skips_nothing(tree: EdgeTree, position: Size, from: Direction, to: Direction) {
  require tree.boxes_hold(), position < tree.nodes.size

  spec node = tree.nodes[position]

  require not node.bounds.may_touch(Arc.between(from, to))

  claim every i, edge in tree.edges {
    if edge.meets(from, to) {
      tree.times_before(position + 1 + node.descendants, i) == tree.times_before(position, i)
    }
  } by {
    // The skipped runs are those beneath the node, and none of them has the edge.
    if edge.meets(from, to) {
      prove is_linked(tree.nodes, position, tree.runs.size)
      prove not tree.is_beneath(position, i) by { unfold tree.boxes_hold() }
      end = runs_before(tree.nodes, position + 1 + node.descendants, tree.runs.size)
      prove tree.runs[node.first_run..end].count(run => run.has(i)) == 0
    }
  }
}
