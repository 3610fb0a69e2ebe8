part of surface

pub proof fn alike_are_same(these: [Facet], those: [Facet]) {
  require these.size == those.size, every i, facet in these { is_like(facet, those[i]) }
  claim are_same(these, those)
}

// A total is the same for the same facets, if it doesn't depend on which corner comes first.
pub proof fn same_have_one_sum(these: [Facet], those: [Facet], value: fn(Facet) -> Int) {
  require are_same(these, those)
  require every facet: Facet { value(rolled(facet)) == value(facet) }
  decreases these.size
  claim these.sum(value) == those.sum(value) and these.size == those.size

  if these.size == 0 {
    prove if those.size > 0 { times(those, those[0]) > times(these, those[0]) }
    return
  }

  first = these[0]
  prove times(those, first) > 0
  if those.find_where(each => is_like(each, first)) is some(at) {
    prove every facet: Facet { times(these[1..], facet) == times(those.without(at), facet) }

    sum_without(those, at, value)
    same_have_one_sum(these[1..], those.without(at), value)
  }
}

pub proof fn joined_are_same(a: [Facet], b: [Facet], c: [Facet], d: [Facet]) {
  require are_same(a, c), are_same(b, d)
  claim are_same(a + b, c + d)
}

pub proof fn moved_are_same(these: [Facet], those: [Facet], offset: Spot) {
  claim are_same(moved(these, offset), moved(those, offset)) == are_same(these, those)

  if are_same(these, those) {
    prove every facet: Facet {
      times(moved(these, offset), facet) == times(moved(those, offset), facet)
    } by {
      origin = moved_facet(facet, minus(Spot { x: 0, y: 0, z: 0 }, offset))
      moving_keeps_times(these, origin, offset)
      moving_keeps_times(those, origin, offset)
    }
  } else if are_same(moved(these, offset), moved(those, offset)) {
    prove every facet: Facet { times(these, facet) == times(those, facet) } by {
      moving_keeps_times(those, facet, offset)
    }
  }
}

proof fn moving_keeps_times(facets: [Facet], facet: Facet, offset: Spot) {
  claim times(moved(facets, offset), moved_facet(facet, offset)) == times(facets, facet)
}

pub proof fn pieces_are_same<T: Exact>(
  items: [T],
  these: fn(T) -> List<Facet>,
  those: fn(T) -> List<Facet>,
) {
  require every item in items { are_same(these(item), those(item)) }
  decreases items.size
  claim are_same(items.flat_map(these), items.flat_map(those))

  last = items.last() else return
  others = items[..items.size - 1]
  pieces_are_same(others, these, those)
  joined_are_same(others.flat_map(these), these(last), others.flat_map(those), those(last))
}

pub proof fn times_in_pieces<T: Exact>(items: [T], piece: fn(T) -> List<Facet>, facet: Facet) {
  claim times(items.flat_map(piece), facet) == items.sum(item => times(piece(item), facet))
}

pub proof fn reordered_pieces_are_same<T: Exact>(
  these: [T],
  those: [T],
  piece: fn(T) -> List<Facet>,
) {
  require is_permutation(these, those)
  claim are_same(these.flat_map(piece), those.flat_map(piece))

  prove every facet: Facet {
    times(these.flat_map(piece), facet) == times(those.flat_map(piece), facet)
  } by {
    times_in_pieces(these, piece, facet)
  }
}

pub proof fn one_piece_grows<T: Exact>(
  before: [T],
  after: [T],
  at: Int,
  added: [Facet],
  piece: fn(T) -> List<Facet>,
) {
  require 0 <= at < before.size, after.size == before.size
  require identical(after, before.with_item_at(at, after[at])),
    piece(after[at]) == piece(before[at]) + added
  claim are_same(after.flat_map(piece), before.flat_map(piece) + added)

  prove every facet: Facet {
    times(after.flat_map(piece), facet)
      == times(before.flat_map(piece), facet) + times(added, facet)
  } by {
    times_in_pieces(after, piece, facet)
  }
}

pub proof fn unplacing_undoes_placing(point: Spot, turn: Int, offset: Spot) {
  require 0 <= turn < 24
  claim unplaced_point(placed_point(point, turn, offset), turn, offset) == point
  claim placed_point(unplaced_point(point, turn, offset), turn, offset) == point
}

pub proof fn placed_are_same(these: [Facet], those: [Facet], turn: Int, offset: Spot) {
  require 0 <= turn < 24
  claim are_same(placed(these, turn, offset), placed(those, turn, offset)) == are_same(these, those)

  if are_same(these, those) {
    prove every facet: Facet {
      times(placed(these, turn, offset), facet) == times(placed(those, turn, offset), facet)
    } by {
      origin = unplaced_facet(facet, turn, offset)
      unplacing_undoes_a_facet(facet, turn, offset)
      placing_keeps_times(these, origin, turn, offset)
      placing_keeps_times(those, origin, turn, offset)
    }
  } else if are_same(placed(these, turn, offset), placed(those, turn, offset)) {
    prove every facet: Facet { times(these, facet) == times(those, facet) } by {
      placing_keeps_times(these, facet, turn, offset)
      placing_keeps_times(those, facet, turn, offset)
    }
  }
}

pub proof fn unplacing_undoes_a_facet(facet: Facet, turn: Int, offset: Spot) {
  require 0 <= turn < 24
  claim unplaced_facet(placed_facet(facet, turn, offset), turn, offset) == facet
  claim placed_facet(unplaced_facet(facet, turn, offset), turn, offset) == facet

  unplacing_undoes_placing(facet.a, turn, offset)
  unplacing_undoes_placing(facet.b, turn, offset)
  unplacing_undoes_placing(facet.c, turn, offset)
}

proof fn placing_keeps_times(facets: [Facet], facet: Facet, turn: Int, offset: Spot) {
  require 0 <= turn < 24
  claim times(placed(facets, turn, offset), placed_facet(facet, turn, offset))
    == times(facets, facet)

  prove every each in facets {
    is_like(placed_facet(each, turn, offset), placed_facet(facet, turn, offset))
      == is_like(each, facet)
  } by {
    unplacing_undoes_a_facet(each, turn, offset)
    unplacing_undoes_a_facet(facet, turn, offset)
  }
}

pub proof fn same_have_the_corner(these: [Facet], those: [Facet], corner: Spot) {
  require are_same(these, those), any facet in these { facet.has(corner) }
  claim any facet in those { facet.has(corner) }
}

// If one tidy mesh is another that's been placed, so are its corners.
pub proof fn corners_correspond(shape: Mesh, turn: Int, offset: Spot, part: Mesh) {
  require is_tidy(shape),
    is_tidy(part),
    are_same(placed(of_mesh(shape), turn, offset), of_mesh(part))
  claim every from in shape.corners {
    any to in part.corners { spot(to) == placed_point(spot(from), turn, offset) }
  }

  claim every to in part.corners {
    any from in shape.corners { spot(to) == placed_point(spot(from), turn, offset) }
  }

  moved_shape = placed(of_mesh(shape), turn, offset)
  prove every from in shape.corners {
    any to in part.corners { spot(to) == placed_point(spot(from), turn, offset) }
  } by {
    same_have_the_corner(moved_shape, of_mesh(part), placed_point(spot(from), turn, offset))
  }

  prove every to in part.corners {
    any from in shape.corners { spot(to) == placed_point(spot(from), turn, offset) }
  } by {
    same_have_the_corner(of_mesh(part), moved_shape, spot(to))
  }
}

pub proof fn copies_have_as_many_corners(part: Mesh, turn: Int, offset: Spot, other: Mesh) {
  require 0 <= turn < 24, is_tidy(part), is_tidy(other), is_copy(other, part, turn, offset)
  claim other.corners.size == part.corners.size

  corners_correspond(part, turn, offset, other)
  (these, those) =
    (part.corners.map(corner => placed_point(spot(corner), turn, offset)), spots(other.corners))

  pigeonhole(these, corner => corner, those)
  pigeonhole(those, corner => corner, these)
}
