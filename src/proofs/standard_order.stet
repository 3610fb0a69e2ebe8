// Why a sorted shape doesn't depend on the order that its part was listed in.
part of standard

spec fn is_in_order(shape: Mesh) -> Bool {
  shape.corners.sorted((a, b) => a < b)
    and shape.triangles.sorted((a, b) => a < b)
    and every triangle in shape.triangles { has_least_first(triangle) }
}

spec fn has_least_first(triangle: Triangle) -> Bool {
  [a, b, c] = triangle.corners
  not [b, c, a] < [a, b, c] and not [c, a, b] < [a, b, c]
}

spec fn is_sorted_shape_of(shape: Mesh, placement: Placement, part: Mesh) -> Bool {
  is_shape_of(shape, placement, part)
    and is_in_order(shape)
    and (surface.is_tidy(shape) or not surface.is_tidy(part))
}

proof fn relisting_keeps_it_tidy(part: Mesh, placement: Placement, ranks: [u32], shape: Mesh) {
  require are_ranks(ranks, shape.corners, placement, part), shape.corners.size == part.corners.size
  require is_shape_of(shape, placement, part)
  claim if surface.is_tidy(part) { surface.is_tidy(shape) }

  if not surface.is_tidy(part) { return }
  all = range_list(0, ranks.size)
  prove every rank in ranks { all[rank] == rank }
  pigeonhole(ranks, rank => Int(rank), all)

  prove shape.corners.all_distinct(corner => corner)
  prove every corner in shape.corners {
    any facet in surface.of_mesh(shape) { facet.has(spot(corner)) }
  } by {
    surface.same_have_the_corner(
      surface.of_mesh(part),
      placement.facets(shape),
      placement.position(corner),
    )
    if placement.facets(shape).find_where(facet => facet.has(placement.position(corner)))
        is some(i) {
      surface.unplacing_undoes_a_facet(
        surface.of_mesh(shape)[i],
        placement.turn,
        spot(placement.offset),
      )
      surface.unplacing_undoes_placing(spot(corner), placement.turn, spot(placement.offset))
    }
  }
}

proof fn sorted_shape_is_unique(one: Mesh, other: Mesh) {
  require surface.is_tidy(one), surface.is_tidy(other), is_in_order(one), is_in_order(other)
  require surface.are_same(surface.of_mesh(one), surface.of_mesh(other))
  claim one == other

  prove surface.placed(surface.of_mesh(one), 0, spot([0; 3])) == surface.of_mesh(one)

  surface.corners_correspond(one, 0, spot([0; 3]), other)
  same_members_sorted(one.corners, other.corners, (a, b) => a < b)
  prove every triangle in one.triangles + other.triangles {
    one.triangles.count_of(triangle) == other.triangles.count_of(triangle)
  } by {
    triangles_count_as_facets(one, triangle)
    triangles_count_as_facets(other, triangle)
  }

  permutation_sorted(one.triangles, other.triangles, (a, b) => a < b)
}

proof fn triangles_count_as_facets(shape: Mesh, triangle: Triangle) {
  spec facet = surface.facet_of(surface.spots(shape.corners), triangle)

  require surface.is_tidy(shape), is_in_order(shape)
  require has_least_first(triangle), every k in 0..3 { triangle.corners[k] < shape.corners.size }

  claim shape.triangles.count_of(triangle) == surface.times(surface.of_mesh(shape), facet)

  prove every i, a in shape.corners {
    every j, b in shape.corners { (spot(a) == spot(b)) == (i == j) }
  }

  prove every i, each in shape.triangles {
    surface.is_like(surface.of_mesh(shape)[i], facet) == (each == triangle)
  }
}
