// Puts a part into a standard orientation and order, so that copies become equal.
//
// Each of the 24 turns gives a candidate, and the standard one is chosen by three tests, each
// slower than the last. All three look only at the candidate, so every copy of a shape makes the
// same choice.
//   1. Its extents along x, y and z don't fall. That usually leaves 4 turns.
//   2. It has the least fingerprint. That leaves one turn, unless the part is symmetric.
//   3. It's the least once its corners and triangles are sorted.
part proofs/standard, proofs/standard_order, proofs/standard_choice

import splitmix
import ./geometry { Bounds, Mesh, Point, Triangle }
import ./surface { Facet, Spot, spot }
import ./turns { Placement, Turn, turn_count }

pub data Standard { shape: Mesh, placement: Placement }

// What `parts.split` makes. That it does is only tested.
pub spec fn is_part(mesh: Mesh) -> Bool { surface.is_tidy(mesh) and mesh.corners.size > 0 }

// Copies get the same shape, wherever they stand, however they're turned and however they're
// listed.
pub proof fn copies_have_one_shape(
  part: Mesh,
  first: Standard,
  other: Mesh,
  second: Standard,
  turn: Turn,
  offset: Spot,
) {
  require surface.is_copy(other, part, turn, offset),
    first.is_best_for(part),
    second.is_best_for(other)
  claim first.shape == second.shape

  copy_is_no_worse(part, first, other, second, turn, offset)
  copying_goes_both_ways(part, other, turn, offset)
  copy_is_no_worse(
    other,
    second,
    part,
    first,
    turn_back(turn),
    surface.unplaced_point(spot([0; 3]), turn, offset),
  )
}

pub fn standardize(part: Mesh) -> Standard {
  // The placed shape has exactly the part's triangles, in their materials and facing the same way.
  claim surface.are_same(result.placement.facets(result.shape), surface.of_mesh(part))
  claim surface.has_corners(result.shape.corners.size, result.shape.triangles)
  claim if is_part(part) { result.is_best_for(part) }

  candidates = find_candidates(part)
  var best = Standard { shape: sorted_shape(part, candidates[0]), placement: candidates[0] }
  proof placement_has_one_shape(best.shape, best.placement, part)
  for i, placement in candidates[1..] {
    invariant if is_part(part) {
      every each in candidates[..i + 1] { beats(best.shape, each, part) }
    }

    shape = sorted_shape(part, placement)

    // A placement has only one sorted shape, so this stands for every rival that has it.
    proof placement_has_one_shape(shape, placement, part)
    proof lesser_shape_beats_more(shape, best.shape, part)
    if shape < best.shape { best = Standard { shape, placement } }
  }

  prove if is_part(part) { best.is_best_for(part) } by {
    least_candidate_is_best(best, candidates, part)
  }

  best
}

// Returns the placements that pass the first two tests.
fn find_candidates(part: Mesh) -> List<Placement> {
  claim every each in result {
    are_candidates(result, part, turn_count, hash_of_turn(part, each.turn))
  }

  bounds = geometry.bounds_of(part.corners)
  var candidates = List<Placement>(), least = u64.max_value()
  var corner_hashes = List.filled(part.corners.size, u64(0))
  for turn in 0..turn_count {
    invariant are_candidates(candidates, part, turn, Int(least))

    if not extents_rise(bounds, turn) { continue }
    placement = turns.placement_within(bounds, turn)
    hash = fingerprint(part, placement, edit corner_hashes)
    prove hash == hash_of_turn(part, turn)
    if hash < least {
      candidates.clear()
      least = hash
    }

    if hash == least { candidates.push(placement) }
  }

  candidates
}

inline fn extents_rise(bounds: Bounds, turn: Turn) -> Bool {
  claim result == has_rising_extents(bounds, turn)

  [x, y, z] = turns.rotation(turn).undo(bounds.extent())
  x.abs() <= y.abs() <= z.abs()
}

// A hash of the candidate that doesn't depend on the order of its corners or its triangles.
fn fingerprint(part: Mesh, placement: Placement, edit corner_hashes: [u64]) -> u64 {
  spec facets = unplaced(part, placement.turn, spot(placement.offset))
  proved require corner_hashes.size == part.corners.size
  claim result == hash_facets(facets)

  for i, corner in part.corners {
    invariant every j in 0..i {
      corner_hashes[j] == hash_spot(
        surface.unplaced_point(spot(part.corners[j]), placement.turn, spot(placement.offset))
      )
    }

    point = placement.to_shape(corner)
    proof surface.unplacing_undoes_placing(spot(point), placement.turn, spot(placement.offset))
    corner_hashes[i] = geometry.hash_point(point)
  }

  var sum = u64(0)
  for done, triangle in part.triangles {
    invariant sum == hash_facets(facets[..done])

    [i, j, k] = triangle.corners
    sum +%= hash_triangle(corner_hashes[i], corner_hashes[j], corner_hashes[k], triangle.material)
  }

  sum
}

// This is the same whichever corner comes first, but not if the triangle faces the other way.
inline fn hash_triangle(a: u64, b: u64, c: u64, material: u32) -> u64 {
  edges = a *% b.rotate_left(29) +% b *% c.rotate_left(29) +% c *% a.rotate_left(29)
  splitmix.mix(edges +% u64(material))
}

// Most shapes are small enough for a corner or a triangle to be sorted as one number, which has
// four fields of this many bits.
const field_bits = 16

fn sorted_shape(part: Mesh, placement: Placement) -> Mesh {
  claim is_sorted_shape_of(result, placement, part)

  sorted_small_shape(part, placement) else sorted_any_shape(part, placement)
}

fn sorted_small_shape(part: Mesh, placement: Placement) -> Mesh? {
  claim if result is some(shape) { is_sorted_shape_of(shape, placement, part) }

  var keys = List.filled(part.corners.size, u64(0))
  for i, corner in part.corners {
    invariant every j in 0..i {
      field(keys[j], 3) == j and placement.position(corner_in(keys[j])) == spot(part.corners[j])
    }

    [x, y, z] = placement.to_shape(corner)
    keys[i] = try key_of([x, y, z, i])
  }

  keys.sort()
  ranks = ranks_of(keys, key => field(key, 3))
  corners = keys.map(key => corner_in(key))

  prove corners.sorted((a, b) => a < b)
  prove are_ranks(ranks, corners, placement, part)
  keys.clear()
  for i, triangle in part.triangles {
    invariant keys.size == i
      and every j, key in keys { is_relisted(triangle_in(key), part.triangles[j], ranks) }

    [a, b, c] = with_least_first(triangle.renumbered(ranks)).corners
    keys.push(try key_of([a, b, c, triangle.material]))
  }

  spec unsorted = keys
  keys.sort()
  shape = Mesh { corners, triangles: keys.map(key => triangle_in(key)) }
  prove every a in keys {
    every b in keys {
      if triangle_in(a) < triangle_in(b) { a < b }
    }
  }

  proof relisting_keeps_triangles(
    part,
    placement,
    ranks,
    unsorted.map(key => triangle_in(key)),
    shape,
  )
  proof relisting_keeps_it_tidy(part, placement, ranks, shape)
  shape
}

inline fn key_of(fields: [Int; 4]) -> u64? {
  claim if result is some(key) {
    every i in 0..4 { field(key, i) == fields[i] }
  }

  var key = u64(0)
  for number in fields { key = key.rotate_left(field_bits) | u64(try u16.of(number)) }
  key
}

inline fn field(key: u64, index: Int) -> u32 { u16.wrap(key >> (field_bits * (3 - index))) }

inline fn corner_in(key: u64) -> Point {
  [Int(field(key, 0)), Int(field(key, 1)), Int(field(key, 2))]
}

inline fn triangle_in(key: u64) -> Triangle {
  Triangle { corners: [field(key, 0), field(key, 1), field(key, 2)], material: field(key, 3) }
}

// Returns where each item has got to, given the index that each had before they were sorted.
inline fn ranks_of<T>(sorted: [T], index_of: fn(T) -> u32) -> List<u32> {
  claim result.size == sorted.size
  claim every item in sorted {
    result.get(index_of(item)) is some(rank)
      and rank < sorted.size
      and index_of(sorted[rank]) == index_of(item)
  }

  var ranks = List.filled(sorted.size, u32(0))
  for rank, item in sorted { ranks[index_of(item)] = u32(rank) }
  ranks
}

fn sorted_any_shape(part: Mesh, placement: Placement) -> Mesh {
  claim is_sorted_shape_of(result, placement, part)

  var corners =
    List.filled_by(part.corners.size, i => (placement.to_shape(part.corners[i]), u32(i)))
  prove every i, (point, index) in corners {
    index == i and placement.position(point) == spot(part.corners[i])
  }

  corners.sort()
  prove corners.sorted((a, b) => a < b)
  prove corners.sorted((a, b) => a.0 < b.0)
  ranks = ranks_of(corners, ((_, index)) => index)
  var triangles = part.triangles.map(triangle => with_least_first(triangle.renumbered(ranks)))
  spec unsorted = triangles
  triangles.sort()
  prove triangles.sorted((a, b) => a < b)
  shape = Mesh { corners: corners.map(((point, _)) => point), triangles }
  proof relisting_keeps_triangles(part, placement, ranks, unsorted, shape)
  proof relisting_keeps_it_tidy(part, placement, ranks, shape)
  shape
}

// Chooses one of the three ways to list a triangle that keep it facing the same way.
fn with_least_first(triangle: Triangle) -> Triangle {
  claim result.material == triangle.material and has_least_first(result)
  claim any start in 0..3 {
    every i in 0..3 { result.corners[i] == triangle.corners[(start + i) % 3] }
  }

  [a, b, c] = triangle.corners
  var least = [a, b, c]
  if [b, c, a] < least { least = [b, c, a] }
  if [c, a, b] < least { least = [c, a, b] }
  Triangle { corners: least, material: triangle.material }
}
