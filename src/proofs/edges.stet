// Lemmas about the one way to store marks.
part of edges

// Marks that agree inside a sequence agree everywhere, since nothing changes after its end.
pub proof fn agree_everywhere(a: Edges, b: Edges, size: Size) {
  require a.is_within(size), b.is_within(size), every at in 0..size { a.has(at) == b.has(at) }
  claim every at: Size { a.has(at) == b.has(at) }

  prove every at: Size {
    at < size or (a.has(at) == a.has(size - 1) and b.has(at) == b.has(size - 1))
  }

  prove not a.has(-1) and not b.has(-1)
}

proof fn stored_alike(a: Edges, b: Edges) {
  require a.offsets == b.offsets, a.directory.ends == b.directory.ends
  claim a.positions == b.positions

  prove every i in 0..a.positions.size { a.positions[i] == b.positions[i] } by {
    a.directory.block_is_found(a.positions, i)
    b.directory.block_is_found(b.positions, i)
    if a.directory.ends.get(min(a.positions[i], b.positions[i]) / 65_536) is some(count) {
      cases count <= i
    }
  }
}

proof fn one_way_to_store(a: Edges, b: Edges) {
  require every at: Size { a.has(at) == b.has(at) }
  claim a.offsets == b.offsets and a.directory.ends == b.directory.ends

  prove every at: Size { a.positions.has(at) == (a.has(at) != a.has(at - 1)) } by {
    edge_is_a_change(a, at)
  }

  prove every at: Size { b.positions.has(at) == (b.has(at) != b.has(at - 1)) } by {
    edge_is_a_change(b, at)
  }

  prove a.positions == b.positions by {
    same_members_sorted(a.positions, b.positions, (x, y) => x < y)
  }
}

proof fn edge_is_a_change(edges: Edges, at: Int) {
  claim edges.positions.has(at) == (edges.has(at) != edges.has(at - 1))

  prove count_through(edges.positions, at) - count_through(edges.positions, at - 1)
    == Int(edges.positions.has(at))
}
