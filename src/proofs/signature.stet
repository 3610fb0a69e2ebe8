part of signature

spec fn hash_edges(facet: Facet) -> Int {
  hash_square(squared_length(facet.a, facet.b))
    + hash_square(squared_length(facet.b, facet.c))
    + hash_square(squared_length(facet.c, facet.a))
}

spec fn hash_square(square: Int) -> Int {
  opaque
  splitmix.mix(u64(square.floor_mod(1 << 64)))
}

spec fn squared_length(from: Spot, to: Spot) -> Int {
  Spot { x, y, z } = surface.minus(to, from)
  x * x + y * y + z * z
}

proof fn placing_keeps_length(from: Spot, to: Spot, turn: Turn, offset: Spot) {
  claim squared_length(
    surface.placed_point(from, turn, offset),
    surface.placed_point(to, turn, offset),
  ) == squared_length(from, to)
}

proof fn placing_keeps_edges(facets: [Facet], turn: Turn, offset: Spot) {
  claim surface.placed(facets, turn, offset).sum(hash_edges) == facets.sum(hash_edges)

  prove every facet in facets {
    hash_edges(surface.placed_facet(facet, turn, offset)) == hash_edges(facet)
  } by {
    placing_keeps_length(facet.a, facet.b, turn, offset)
    placing_keeps_length(facet.b, facet.c, turn, offset)
    placing_keeps_length(facet.c, facet.a, turn, offset)
  }
}

pub proof fn position_and_materials_are_ignored(
  signature: Signature,
  corners: [Spot],
  triangles: [Triangle],
  offset: Spot,
  repainted: [Triangle],
) {
  spec moved = corners.map(corner => surface.plus(corner, offset))

  require surface.has_corners(corners.size, triangles), repainted.size == triangles.size
  require every i, triangle in triangles { repainted[i].corners == triangle.corners }

  claim signature.describes(moved, repainted) == signature.describes(corners, triangles)

  (before, after) = (surface.of(corners, triangles), surface.of(moved, repainted))
  prove every i, facet in before { hash_edges(after[i]) == hash_edges(facet) } by {
    prove after[i] == Facet { ..surface.moved_facet(facet, offset), material: after[i].material }
  }
}
