// Puts a part into a standard orientation and order, so that copies become equal.
//
// Each of the 24 turns gives a candidate, and the standard one is chosen by three tests, each
// slower than the last. All three look only at the candidate, so every copy of a shape makes the
// same choice.
//   1. Its extents along x, y and z don't fall. That usually leaves 4 turns.
//   2. It has the least fingerprint. That leaves one turn, unless the part is symmetric.
//   3. It's the least once its corners and triangles are sorted.
import splitmix
import ./geometry { Mesh, Point, Triangle }
import ./turns { Placement, turn_count }

// `shape`, once it's placed, has the triangles of the part that it came from.
pub data Standard { shape: Mesh, placement: Placement }

// The part's corners have to be at different positions, as `parts.split` leaves them.
pub fn standardize(part: Mesh) -> Standard {
  bounds = geometry.bounds_of(part.corners)
  var candidates = List<Placement>(), least = u64.max_value()
  var corner_hashes = List.filled(part.corners.size, u64(0))
  for turn in 0..turn_count {
    [x, y, z] = turns.rotation(turn).undo(bounds.extent())
    if not x.abs() <= y.abs() <= z.abs() { continue }
    placement = turns.placement_within(bounds, turn)
    hash = fingerprint(part, placement, edit corner_hashes)
    if hash < least {
      candidates.clear()
      least = hash
    }

    if hash == least { candidates.push(placement) }
  }

  var best = Standard { shape: sorted_shape(part, candidates[0]), placement: candidates[0] }
  for placement in candidates[1..] {
    shape = sorted_shape(part, placement)
    if shape < best.shape { best = Standard { shape, placement } }
  }

  best
}

// A hash of the candidate that doesn't depend on the order of its corners or its triangles.
fn fingerprint(part: Mesh, placement: Placement, edit corner_hashes: [u64]) -> u64 {
  for i, corner in part.corners {
    corner_hashes[i] = geometry.hash_point(placement.to_shape(corner))
  }

  var sum = u64(0)
  for triangle in part.triangles {
    [i, j, k] = triangle.corners
    (a, b, c) = (corner_hashes[i], corner_hashes[j], corner_hashes[k])

    // This is the same whichever corner comes first, but not if the triangle faces the other way.
    edges = a *% b.rotate_left(29) +% b *% c.rotate_left(29) +% c *% a.rotate_left(29)
    sum +%= splitmix.mix(edges +% u64(triangle.material))
  }

  sum
}

// Most shapes are small enough for a corner or a triangle to be sorted as one number, which has
// four fields of this many bits.
const field_bits = 16

fn sorted_shape(part: Mesh, placement: Placement) -> Mesh {
  sorted_small_shape(part, placement) else sorted_any_shape(part, placement)
}

fn sorted_small_shape(part: Mesh, placement: Placement) -> Mesh? {
  var keys = List.filled(part.corners.size, u64(0))
  for i, corner in part.corners {
    [x, y, z] = placement.to_shape(corner)
    keys[i] = try key_of([x, y, z, i])
  }

  keys.sort()
  var ranks = List.filled(keys.size, u32(0))
  for rank, key in keys { ranks[field(key, 3)] = u32(rank) }
  corners: List<Point> =
    keys.map(key => [Int(field(key, 0)), Int(field(key, 1)), Int(field(key, 2))])
  keys.clear()
  for triangle in part.triangles {
    [a, b, c] = with_least_first(triangle.renumbered(ranks)).corners
    keys.push(try key_of([a, b, c, triangle.material]))
  }

  keys.sort()
  triangles = keys.map(key => Triangle {
    corners: [field(key, 0), field(key, 1), field(key, 2)],
    material: field(key, 3),
  })

  Mesh { corners, triangles }
}

inline fn key_of(fields: [Int; 4]) -> u64? {
  var key = u64(0)
  for number in fields { key = key.rotate_left(field_bits) | u64(try u16.of(number)) }
  key
}

inline fn field(key: u64, index: Int) -> u32 { u16.wrap(key >> (field_bits * (3 - index))) }

fn sorted_any_shape(part: Mesh, placement: Placement) -> Mesh {
  var corners =
    List.filled_by(part.corners.size, i => (placement.to_shape(part.corners[i]), u32(i)))
  corners.sort()
  var ranks = List.filled(corners.size, u32(0))
  for rank, (_, index) in corners { ranks[index] = u32(rank) }
  var triangles = part.triangles.map(triangle => with_least_first(triangle.renumbered(ranks)))
  triangles.sort()
  Mesh { corners: corners.map(((point, _)) => point), triangles }
}

// Chooses one of the three ways to list a triangle that keep it facing the same way.
fn with_least_first(triangle: Triangle) -> Triangle {
  claim result.material == triangle.material
  claim any start in 0..3 {
    every i in 0..3 { result.corners[i] == triangle.corners[(start + i) % 3] }
  }

  [a, b, c] = triangle.corners
  var least = [a, b, c]
  if [b, c, a] < least { least = [b, c, a] }
  if [c, a, b] < least { least = [c, a, b] }
  Triangle { corners: least, material: triangle.material }
}
