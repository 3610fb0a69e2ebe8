// Why every copy of a part chooses the same candidate.
part of standard

// Any shape that could be placed to make a part.
spec data Rival { shape: Mesh, turn: Int, offset: Spot }

spec fn Rival.makes(self, part: Mesh) -> Bool {
  0 <= @turn < turn_count
    and surface.is_tidy(@shape)
    and is_in_order(@shape)
    and surface.are_same(
      surface.placed(surface.of_mesh(@shape), @turn, @offset),
      surface.of_mesh(part),
    )
}

spec fn Standard.as_rival(self) -> Rival {
  Rival { shape: @shape, turn: @placement.turn, offset: spot(@placement.offset) }
}

// Whether this passes the three tests, against every shape that makes the part.
pub spec fn Standard.is_best_for(self, part: Mesh) -> Bool {
  opaque
  @as_rival().makes(part) and is_upright(@shape) and every rival: Rival {
    if rival.makes(part) and is_upright(rival.shape) { is_no_worse(@shape, rival.shape) }
  }
}

spec fn is_upright(shape: Mesh) -> Bool {
  opaque
  is_upright_box(geometry.bounds_of(shape.corners))
}

spec fn is_upright_box(box: Bounds) -> Bool {
  box.low == [0, 0, 0] and box.high[0] <= box.high[1] <= box.high[2]
}

spec fn is_no_worse(one: Mesh, other: Mesh) -> Bool {
  (first, second) = (hash_facets(surface.of_mesh(one)), hash_facets(surface.of_mesh(other)))
  first < second or (first == second and not other < one)
}

spec fn hash_facets(facets: [Facet]) -> Int { facets.sum(hash_facet).floor_mod(1 << 64) }

spec fn hash_facet(facet: Facet) -> Int {
  hash_triangle(
    hash_spot(facet.a),
    hash_spot(facet.b),
    hash_spot(facet.c),
    u32(facet.material.clamp(0, u32.max_value())),
  )
}

spec fn hash_spot(at: Spot) -> u64 {
  opaque
  (low, high) = (Int.min_value(), Int.max_value())
  geometry.hash_point([at.x.clamp(low, high), at.y.clamp(low, high), at.z.clamp(low, high)])
}

spec fn unplaced(part: Mesh, turn: Int, offset: Spot) -> List<Facet> {
  surface.of_mesh(part).map(facet => surface.unplaced_facet(facet, turn, offset))
}

spec fn hash_of_turn(part: Mesh, turn: Int) -> Int {
  opaque
  hash_facets(unplaced(part, turn, turns.offset_within(geometry.bounds_of(part.corners), turn)))
}

spec fn has_rising_extents(box: Bounds, turn: Int) -> Bool {
  opaque
  Spot { x, y, z } = surface.unturned(surface.minus(spot(box.high), spot(box.low)), turn)
  x.abs() <= y.abs() <= z.abs()
}

// Whether the candidates are the turns before `end` that pass the first two tests.
spec fn are_candidates(candidates: [Placement], part: Mesh, end: Int, least: Int) -> Bool {
  box = geometry.bounds_of(part.corners)
  (every each in candidates {
    spot(each.offset) == turns.offset_within(box, each.turn)
      and has_rising_extents(box, each.turn)
      and hash_of_turn(part, each.turn) == least
  })
    and every turn in 0..end {
      if has_rising_extents(box, turn) {
        hash_of_turn(part, turn) > least or any each in candidates { each.turn == turn }
      }
    }
}

spec fn is_placed_box(inner: Bounds, turn: Int, offset: Spot, outer: Bounds) -> Bool {
  (a, b) = (
    surface.placed_point(spot(inner.low), turn, offset),
    surface.placed_point(spot(inner.high), turn, offset),
  )
  (every axis in 0..3 { inner.low[axis] <= inner.high[axis] })
    and spot(outer.low) == Spot { x: min(a.x, b.x), y: min(a.y, b.y), z: min(a.z, b.z) }
    and spot(outer.high) == Spot { x: max(a.x, b.x), y: max(a.y, b.y), z: max(a.z, b.z) }
}

proof fn placed_axis(
  rival: Rival,
  part: Mesh,
  axis: Int,
  from_axis: Int,
  is_flipped: Bool,
  shift: Int,
) {
  spec inner = geometry.bounds_of(rival.shape.corners)
  spec outer = geometry.bounds_of(part.corners)

  require rival.makes(part), is_part(part), 0 <= axis < 3, 0 <= from_axis < 3
  require every from in rival.shape.corners {
    along(surface.placed_point(spot(from), rival.turn, rival.offset), axis)
      == shift + if is_flipped { -from[from_axis] } else { from[from_axis] }
  }

  claim outer.low[axis]
    == shift + if is_flipped { -inner.high[from_axis] } else { inner.low[from_axis] }
  claim outer.high[axis]
    == shift + if is_flipped { -inner.low[from_axis] } else { inner.high[from_axis] }

  surface.corners_correspond(rival.shape, rival.turn, rival.offset, part)
  prove inner.is_tight_on(from_axis, rival.shape.corners) and outer.is_tight_on(axis, part.corners)
}

spec fn along(at: Spot, axis: Int) -> Int {
  if axis == 0 { at.x } else if axis == 1 { at.y } else { at.z }
}

proof fn turned_axis(at: Spot, turn: Turn, axis: Int) {
  spec rotation = turns.rotation(turn)

  require 0 <= axis < 3

  claim along(surface.turned(at, turn), axis)
    == if rotation.flips[axis] {
      -along(at, rotation.axes[axis])
    } else {
      along(at, rotation.axes[axis])
    }
}

proof fn box_is_placed_too(rival: Rival, part: Mesh) {
  spec inner = geometry.bounds_of(rival.shape.corners)
  spec outer = geometry.bounds_of(part.corners)

  require rival.makes(part), is_part(part)

  claim is_placed_box(inner, rival.turn, rival.offset, outer)

  Rival { shape, turn, offset } = rival
  rotation = turns.rotation(turn)
  (a, b) = (
    surface.placed_point(spot(inner.low), turn, offset),
    surface.placed_point(spot(inner.high), turn, offset),
  )
  prove every axis in 0..3 {
    outer.low[axis] == min(along(a, axis), along(b, axis))
      and outer.high[axis] == max(along(a, axis), along(b, axis))
  } by {
    (from_axis, is_flipped) = (rotation.axes[axis], rotation.flips[axis])
    prove every from in shape.corners {
      along(surface.turned(spot(from), turn), axis)
        == if is_flipped { -from[from_axis] } else { from[from_axis] }
    }

    placed_axis(rival, part, axis, from_axis, is_flipped, along(offset, axis))
    turned_axis(spot(inner.low), turn, axis)
    turned_axis(spot(inner.high), turn, axis)
  }
}

proof fn upright_box(inner: Bounds, turn: Turn, offset: Spot, outer: Bounds) {
  require is_placed_box(inner, turn, offset, outer)
  claim is_upright_box(inner)
    == (offset == turns.offset_within(outer, turn) and has_rising_extents(outer, turn))
}

// The first two tests say the same of a rival as the code does of its turn.
proof fn rival_is_tested(rival: Rival, part: Mesh) {
  spec box = geometry.bounds_of(part.corners)

  require rival.makes(part), is_part(part)

  claim is_upright(rival.shape)
    == (rival.offset == turns.offset_within(box, rival.turn)
      and has_rising_extents(box, rival.turn))
  claim if is_upright(rival.shape) {
    hash_facets(surface.of_mesh(rival.shape)) == hash_of_turn(part, rival.turn)
  }

  Rival { shape, turn, offset } = rival
  box_is_placed_too(rival, part)
  upright_box(geometry.bounds_of(shape.corners), turn, offset, box)
  prove every facet in surface.of_mesh(part) {
    surface.placed_facet(surface.unplaced_facet(facet, turn, offset), turn, offset) == facet
  } by {
    surface.unplacing_undoes_a_facet(facet, turn, offset)
  }

  prove surface.placed(unplaced(part, turn, offset), turn, offset) == surface.of_mesh(part)
  surface.placed_are_same(surface.of_mesh(shape), unplaced(part, turn, offset), turn, offset)
  surface.same_have_one_sum(surface.of_mesh(shape), unplaced(part, turn, offset), hash_facet)
}

// Whether no rival with this placement is less than `best`.
spec fn beats(best: Mesh, placement: Placement, part: Mesh) -> Bool {
  every shape: Mesh {
    if Rival { shape, turn: placement.turn, offset: spot(placement.offset) }.makes(part) {
      not shape < best
    }
  }
}

proof fn meshes_are_ordered(a: Mesh, b: Mesh, c: Mesh) {
  claim not (a < b and b < a)
  claim if c < a { c < b or b < a }
}

proof fn lesser_shape_beats_more(a: Mesh, b: Mesh, part: Mesh) {
  spec least = if a < b { a } else { b }
  claim every each: Placement {
    if beats(a, each, part) or beats(b, each, part) { beats(least, each, part) }
  }

  prove every shape: Mesh {
    if shape < least { shape < a and shape < b }
  } by {
    meshes_are_ordered(a, b, shape)
    meshes_are_ordered(b, a, shape)
  }
}

proof fn placement_has_one_shape(found: Mesh, placement: Placement, part: Mesh) {
  require is_sorted_shape_of(found, placement, part)
  claim if is_part(part) { beats(found, placement, part) }

  prove every shape: Mesh {
    if is_part(part)
        and Rival { shape, turn: placement.turn, offset: spot(placement.offset) }.makes(part) {
      shape == found
    }
  } by {
    surface.placed_are_same(
      surface.of_mesh(shape),
      surface.of_mesh(found),
      placement.turn,
      spot(placement.offset),
    )
    sorted_shape_is_unique(shape, found)
  }
}

proof fn least_candidate_is_best(best: Standard, candidates: [Placement], part: Mesh) {
  require are_candidates(candidates, part, turn_count, hash_of_turn(part, best.placement.turn)),
    candidates.has(best.placement)
  require is_part(part), is_sorted_shape_of(best.shape, best.placement, part)
  require every each in candidates { beats(best.shape, each, part) }
  claim best.is_best_for(part)

  rival_is_tested(best.as_rival(), part)
  prove every rival: Rival {
    if rival.makes(part) and is_upright(rival.shape) { is_no_worse(best.shape, rival.shape) }
  } by {
    rival_is_tested(rival, part)
  }
}

// The turn that takes 1, 2, 3 to this spot.
spec fn turn_to(at: Spot) -> Int {
  claim 0 <= result < turn_count

  row = match (at.x.abs(), at.y.abs()) {
    (1, 2) => 0
    (2, 3) => 4
    (3, 1) => 8
    (1, 3) => 12
    (2, 1) => 16
    else => 20
  }

  row + Int(at.x < 0) + 2 * Int(at.y < 0)
}

spec fn both_turns(first: Int, second: Int) -> Int {
  turn_to(surface.turned(surface.turned(spot([1, 2, 3]), first), second))
}

spec fn turn_back(turn: Int) -> Int { turn_to(surface.unturned(spot([1, 2, 3]), turn)) }

proof fn two_turns_are_one(at: Spot, first: Turn, second: Turn) {
  claim surface.turned(surface.turned(at, first), second)
    == surface.turned(at, both_turns(first, second))
}

proof fn a_turn_has_an_opposite(at: Spot, turn: Turn, offset: Spot) {
  claim surface.placed_point(
    surface.placed_point(at, turn, offset),
    turn_back(turn),
    surface.unplaced_point(spot([0; 3]), turn, offset),
  ) == at
}

// A shape that makes a part also makes its copy, so the copy's best shape is no worse.
proof fn copy_is_no_worse(
  part: Mesh,
  own: Standard,
  other: Mesh,
  best: Standard,
  turn: Turn,
  offset: Spot,
) {
  require surface.is_copy(other, part, turn, offset), own.is_best_for(part), best.is_best_for(other)
  claim is_no_worse(best.shape, own.shape)

  first = own.as_rival()
  rival = Rival {
    shape: own.shape,
    turn: both_turns(first.turn, turn),
    offset: surface.placed_point(first.offset, turn, offset),
  }

  prove every at: Spot {
    surface.placed_point(surface.placed_point(at, first.turn, first.offset), turn, offset)
      == surface.placed_point(at, rival.turn, rival.offset)
  } by {
    two_turns_are_one(at, first.turn, turn)
  }

  once = own.placement.facets(own.shape)
  prove surface.placed(once, turn, offset)
    == surface.placed(surface.of_mesh(own.shape), rival.turn, rival.offset)
  surface.placed_are_same(once, surface.of_mesh(part), turn, offset)
  prove rival.makes(other)
}

proof fn copying_goes_both_ways(part: Mesh, other: Mesh, turn: Turn, offset: Spot) {
  spec back = surface.unplaced_point(spot([0; 3]), turn, offset)

  require surface.is_copy(other, part, turn, offset)

  claim surface.is_copy(part, other, turn_back(turn), back)

  once = surface.placed(surface.of_mesh(part), turn, offset)
  prove every at: Spot {
    surface.placed_point(surface.placed_point(at, turn, offset), turn_back(turn), back) == at
  } by {
    a_turn_has_an_opposite(at, turn, offset)
  }

  prove surface.placed(once, turn_back(turn), back) == surface.of_mesh(part)
  surface.placed_are_same(surface.of_mesh(other), once, turn_back(turn), back)
}
