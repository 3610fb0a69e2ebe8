part of standard

spec fn is_shape_of(shape: Mesh, placement: Placement, part: Mesh) -> Bool {
  surface.has_corners(shape.corners.size, shape.triangles)
    and surface.are_same(placement.facets(shape), surface.of_mesh(part))
}

// Whether the placement takes `corners[ranks[i]]` to the part's corner i.
spec fn are_ranks(ranks: [u32], corners: [Point], placement: Placement, part: Mesh) -> Bool {
  ranks.size == part.corners.size and every i, rank in ranks {
    rank < corners.size and placement.position(corners[rank]) == spot(part.corners[i])
  }
}

// Whether `listed` is the triangle with its corners' ranks, starting at the least.
spec fn is_relisted(listed: Triangle, triangle: Triangle, ranks: [u32]) -> Bool {
  [i, j, k] = triangle.corners
  if i >= ranks.size or j >= ranks.size or k >= ranks.size { return false }
  (a, b, c) = (ranks[i], ranks[j], ranks[k])
  listed.material == triangle.material
    and has_least_first(listed)
    and (listed.corners == [a, b, c] or listed.corners == [b, c, a] or listed.corners == [c, a, b])
}

proof fn relisting_keeps_triangles(
  part: Mesh,
  placement: Placement,
  ranks: [u32],
  unsorted: [Triangle],
  shape: Mesh,
) {
  require are_ranks(ranks, shape.corners, placement, part)
  require unsorted.size == part.triangles.size
  require every i, listed in unsorted { is_relisted(listed, part.triangles[i], ranks) }
  require is_permutation(shape.triangles, unsorted)
  claim is_shape_of(shape, placement, part)

  corners = surface.spots(shape.corners)
  before = surface.placed(surface.of(corners, unsorted), placement.turn, spot(placement.offset))
  surface.alike_are_same(before, surface.of_mesh(part))
}
