// Cuts a quad into two triangles.
import ./geometry { Point, difference }
import ./obj_mesh { Face, Vertex }
import ./surface { Spot, spot }

// `corners` are indexes into `vertices`.
pub inline fn cut(corners: [u32; 4], material: u32, vertices: [Vertex]) -> (Face, Face) {
  [a, b, c, d] = corners
  if is_cut_from_second(
    point(vertices[a]),
    point(vertices[b]),
    point(vertices[c]),
    point(vertices[d]),
  ) {
    ([b, c, d, material], [b, d, a, material])
  } else {
    ([a, b, c, material], [a, c, d, material])
  }
}

inline fn point(vertex: Vertex) -> Point { [vertex[0], vertex[1], vertex[2]] }

// Whether the quad is read as b c d and b d a, in place of a b c and a c d.
inline fn is_cut_from_second(a: Point, b: Point, c: Point, d: Point) -> Bool {
  claim result
    == (fold(front(a, b, c), front(a, c, d)) and not fold(front(b, c, d), front(b, d, a)))

  halves_fold(a, b, c, d) and not halves_fold(b, c, d, a)
}

// The direction that a triangle faces, which is 0 0 0 if it has no area.
spec fn front(a: Point, b: Point, c: Point) -> Spot {
  cross(surface.minus(spot(b), spot(a)), surface.minus(spot(c), spot(a)))
}

// Whether two directions are more than a right angle apart.
spec fn fold(one: Spot, other: Spot) -> Bool { exact_dot(one, other) < 0 }

spec fn exact_dot(u: Spot, v: Spot) -> Int { u.x * v.x + u.y * v.y + u.z * v.z }

spec fn cross(u: Spot, v: Spot) -> Spot {
  Spot { x: u.y * v.z - u.z * v.y, y: u.z * v.x - u.x * v.z, z: u.x * v.y - u.y * v.x }
}

proof fn dot_of_crosses(u: Spot, v: Spot, w: Spot) {
  claim exact_dot(cross(u, v), cross(v, w))
    == exact_dot(u, v) * exact_dot(v, w) - exact_dot(u, w) * exact_dot(v, v)
}

inline fn halves_fold(a: Point, b: Point, c: Point, d: Point) -> Bool {
  claim result == fold(front(a, b, c), front(a, c, d))

  (u, v, w) = (difference(b, a), difference(c, a), difference(d, a))
  proof dot_of_crosses(spot(u), spot(v), spot(w))
  if is_short(u) and is_short(v) and is_short(w) {
    i128(dot(u, v)) * dot(v, w) < i128(dot(u, w)) * dot(v, v)
  } else {
    is_product_less(long_dot(u, v), long_dot(v, w), long_dot(u, w), long_dot(v, v))
  }
}

// The dot product of two short steps fits an Int. With the axes written out, the compiler sees that
// too, and `dot` needs no guards.
inline fn is_short(step: Point) -> Bool {
  limit = 1 << 30
  -limit <= step[0] < limit and -limit <= step[1] < limit and -limit <= step[2] < limit
}

inline fn dot(u: Point, v: Point) -> Int { u[0] * v[0] + u[1] * v[1] + u[2] * v[2] }

fn long_dot(u: Point, v: Point) -> i128 {
  i128(u[0]) * v[0] + i128(u[1]) * v[1] + i128(u[2]) * v[2]
}

// The products may need 248 bits, so this is long multiplication, in base 2^62.
fn is_product_less(a: i128, b: i128, c: i128, d: i128) -> Bool {
  claim result == (a * b < c * d)

  ((a1, a0), (b1, b0), (c1, c0), (d1, d0)) = (digits(a), digits(b), digits(c), digits(d))
  low = i128(a0) * b0 - i128(c0) * d0
  middle = i128(a1) * b0 + i128(a0) * b1 - i128(c1) * d0 - i128(c0) * d1 + (low >> 62)
  i128(a1) * b1 - i128(c1) * d1 + (middle >> 62) < 0
}

inline fn digits(number: i128) -> (Int, Int) { (Int(number >> 62), Int(number & ((1 << 62) - 1))) }
