// Lemmas about the one way to store marks.
part of edges

proof fn stored_alike(a: Edges, b: Edges) {
  require a.offsets == b.offsets, a.directory.ends == b.directory.ends
  claim a.positions == b.positions

  prove every i in 0..a.positions.size { a.positions[i] == b.positions[i] } by {
    a.directory.zone_is_found(a.positions, i)
    b.directory.zone_is_found(b.positions, i)
    if a.directory.ends.get(min(a.positions[i], b.positions[i]) / 65_536) is some(count) {
      cases count <= i
    }
  }
}

proof fn one_way_to_store(a: Edges, b: Edges) {
  require every at: Size { a.has(at) == b.has(at) }
  claim a.offsets == b.offsets and a.directory.ends == b.directory.ends

  prove every at: Size { a.positions.has(at) == (a.has(at) != a.has(at - 1)) } by {
    edge_is_a_change(a, at)
  }

  prove every at: Size { b.positions.has(at) == (b.has(at) != b.has(at - 1)) }

  prove a.positions == b.positions by {
    same_members_sorted(a.positions, b.positions, (x, y) => x < y)
  }
}

proof fn edge_is_a_change(edges: Edges, at: Int) {
  claim edges.positions.has(at) == (edges.has(at) != edges.has(at - 1))
}
