part of signature

spec fn hash_edges(facet: Facet) -> Int {
  hash_square(squared_length(facet.a, facet.b))
    + hash_square(squared_length(facet.b, facet.c))
    + hash_square(squared_length(facet.c, facet.a))
}

spec fn hash_square(square: Int) -> Int {
  opaque
  splitmix.mix(u64(square.floor_mod(1 << 64)))
}

spec fn squared_length(from: Spot, to: Spot) -> Int {
  Spot { x, y, z } = surface.minus(to, from)
  x * x + y * y + z * z
}

proof fn placing_keeps_length(from: Spot, to: Spot, turn: Turn, offset: Spot) {
  claim squared_length(
    surface.placed_point(from, turn, offset),
    surface.placed_point(to, turn, offset),
  ) == squared_length(from, to) by {
    cases turn
  }
}

proof fn placing_keeps_edges(facets: [Facet], turn: Turn, offset: Spot) {
  claim surface.placed(facets, turn, offset).sum(hash_edges) == facets.sum(hash_edges)

  prove every facet in facets {
    hash_edges(surface.placed_facet(facet, turn, offset)) == hash_edges(facet)
  } by {
    placing_keeps_length(facet.a, facet.b, turn, offset)
    placing_keeps_length(facet.b, facet.c, turn, offset)
    placing_keeps_length(facet.c, facet.a, turn, offset)
  }
}
