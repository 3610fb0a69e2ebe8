// Points, triangles and meshes.
import splitmix

// The largest number with 18 digits. Sums and differences of a few coordinates still fit an Int.
pub const max_coordinate = 999_999_999_999_999_999

// The most vertices, and the most triangles, in a city. A packed file numbers corners in 32 bits,
// and each triangle can have three of its own.
pub const max_count = 1_000_000_000

pub type Point = [Int; 3]

// `corners` are indexes into a list of points. They go counterclockwise as seen from the front.
pub data Triangle { corners: [u32; 3], material: u32 }

pub Triangle is Ordered

// Returns the same triangle for a list of points in which corner i has moved to `numbers[i]`.
pub inline fn Triangle.renumbered(self, numbers: [u32]) -> Triangle {
  [a, b, c] = @corners
  Triangle { corners: [numbers[a], numbers[b], numbers[c]], material: @material }
}

pub data Mesh { corners: List<Point> = [], triangles: List<Triangle> = [] }

pub Mesh is Ordered

// A triangle's material is an index into `names`, where an empty name means that it has none.
// `libraries` are the files that say what the materials look like.
pub data Materials { names: List<List<u8>> = [], libraries: List<List<u8>> = [] }

pub fn is_in_range(point: Point) -> Bool {
  point.all(coordinate => -max_coordinate <= coordinate <= max_coordinate)
}

// Whether a point can be turned, and added to another such point, without overflow.
pub spec fn is_small(point: Point) -> Bool {
  every axis in 0..3 { point[axis].abs() <= 3 * max_coordinate }
}

// The smallest box around some points.
pub data Bounds { low: Point, high: Point }

pub spec fn Bounds.is_tight_on(self, axis: Int, points: [Point]) -> Bool {
  0 <= axis < 3
    and (every point in points { @low[axis] <= point[axis] <= @high[axis] })
    and (any point in points { point[axis] == @low[axis] })
    and any point in points { point[axis] == @high[axis] }
}

// With no points, the box is the single point at 0, 0, 0.
pub fn bounds_of(points: [Point]) -> Bounds {
  claim if (every point in points { is_small(point) }) {
    is_small(result.low) and is_small(result.high)
  }

  claim every axis in 0..3 {
    result.low[axis] <= result.high[axis]
      and (points.is_empty() or result.is_tight_on(axis, points))
  }

  first = points.first() else return Bounds { low: [0; 3], high: [0; 3] }
  var bounds = Bounds { low: first, high: first }
  for i, point in points {
    invariant every axis in 0..3 { bounds.is_tight_on(axis, points[..max(i, 1)]) }

    bounds.include(point)
  }

  bounds
}

fn Bounds.include(edit self, point: Point) {
  claim every axis in 0..3 {
    @low[axis] == min((old @low)[axis], point[axis])
      and @high[axis] == max((old @high)[axis], point[axis])
  }

  for axis in 0..3 {
    @low[axis] = min(@low[axis], point[axis])
    @high[axis] = max(@high[axis], point[axis])
  }
}

pub fn Bounds.joined(self, other: Bounds?) -> Bounds {
  var both = other else return self
  both.include(@low)
  both.include(@high)
  both
}

pub fn Bounds.extent(self) -> Point { difference(@high, @low) }

pub fn sum(a: Point, b: Point) -> Point { [a[0] + b[0], a[1] + b[1], a[2] + b[2]] }

pub fn difference(a: Point, b: Point) -> Point { [a[0] - b[0], a[1] - b[1], a[2] - b[2]] }

pub fn hash_point(point: Point) -> u64 {
  splitmix.mix(
    u64.wrap(point[0]) *% 0x9e37_79b9_7f4a_7c15
      +% u64.wrap(point[1]) *% 0xc2b2_ae3d_27d4_eb4f
      +% u64.wrap(point[2]) *% 0x1656_67b1_9e37_79f9
  )
}

expect bounds_of([[1, 5, -2], [3, -4, -2], [2, 0, -2]])
  == Bounds { low: [1, -4, -2], high: [3, 5, -2] }

expect bounds_of([[1, 5, -2], [3, -4, -2]]).extent() == [2, 9, 0]
expect bounds_of([]).extent() == [0, 0, 0]
