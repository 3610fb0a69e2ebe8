// The 24 rotations that quarter turns can make, and placements, which turn a shape and move it.
import ./geometry { Bounds, Mesh, Point }
import ./surface { spot }

pub const turn_count = 24

// A turn's number, as it's saved in a packed file. Turn 0 changes nothing.
pub type Turn = Int where 0 <= it < turn_count

type Axis = Int where 0 <= it < 3

// Coordinate i of a turned point is coordinate `axes[i]` of the point, negated if `flips[i]`.
pub data Rotation { axes: [Axis; 3], flips: [Bool; 3] }

// The first three are rotations as they stand, and the last three are mirror images.
const axis_orders: [[Axis; 3]; 6] = [
  [0, 1, 2],
  [1, 2, 0],
  [2, 0, 1],
  [0, 2, 1],
  [1, 0, 2],
  [2, 1, 0],
]

pub fn rotation(turn: Turn) -> Rotation {
  order = turn / 4
  flips_x = turn % 2 == 1
  flips_y = turn % 4 >= 2

  // Each flip mirrors too, so the last is chosen to make the number of mirrorings even.
  flips_z = (flips_x != flips_y) != (order >= 3)
  Rotation { axes: axis_orders[order], flips: [flips_x, flips_y, flips_z] }
}

pub fn Rotation.apply(self, point: Point) -> Point {
  [@coordinate(point, 0), @coordinate(point, 1), @coordinate(point, 2)]
}

fn Rotation.coordinate(self, point: Point, axis: Axis) -> Int {
  if @flips[axis] { -point[@axes[axis]] } else { point[@axes[axis]] }
}

pub fn Rotation.undo(self, turned: Point) -> Point {
  var point = [0; 3]
  for axis in 0..3 {
    point[@axes[axis]] = if @flips[axis] { -turned[axis] } else { turned[axis] }
  }

  point
}

// Where a copy of a shape stands. The shape is turned about 0, 0, 0, and then moved by `offset`.
pub data Placement { turn: Turn, offset: Point }

pub const unmoved = Placement { turn: 0, offset: [0; 3] }

// Returns the placement with this turn whose shape has its lowest coordinate at 0 on each axis.
pub fn placement_within(bounds: Bounds, turn: Turn) -> Placement {
  claim result.turn == turn and spot(result.offset) == offset_within(bounds, turn)

  flips = rotation(turn).flips
  var offset = bounds.low
  for axis in 0..3 {
    if flips[axis] { offset[axis] = bounds.high[axis] }
  }

  Placement { turn, offset }
}

pub spec fn offset_within(bounds: Bounds, turn: Int) -> surface.Spot {
  signs = surface.turned(spot([1; 3]), turn)
  surface.Spot {
    x: if signs.x < 0 { bounds.high[0] } else { bounds.low[0] },
    y: if signs.y < 0 { bounds.high[1] } else { bounds.low[1] },
    z: if signs.z < 0 { bounds.high[2] } else { bounds.low[2] },
  }
}

pub inline fn Placement.to_city(self, corner: Point) -> Point {
  claim spot(result) == @position(corner)

  turned = rotation(@turn).apply(corner)
  [turned[0] + @offset[0], turned[1] + @offset[1], turned[2] + @offset[2]]
}

pub inline fn Placement.to_shape(self, corner: Point) -> Point {
  claim @position(result) == spot(corner)

  rotation(@turn).undo(geometry.difference(corner, @offset))
}

pub fn Placement.place(self, shape: Mesh) -> Mesh {
  claim if surface.has_corners(shape.corners.size, shape.triangles) {
    surface.of_mesh(result) == @facets(shape)
  }

  claim result.corners.size == shape.corners.size and result.triangles == shape.triangles

  Mesh { corners: shape.corners.map(corner => @to_city(corner)), triangles: shape.triangles }
}

// Where FORMAT.md puts a shape's corner.
pub spec fn Placement.position(self, corner: Point) -> surface.Spot {
  surface.placed_point(spot(corner), @turn, spot(@offset))
}

pub spec fn Placement.facets(self, shape: Mesh) -> List<surface.Facet> {
  surface.placed(surface.of_mesh(shape), @turn, spot(@offset))
}

// No placement mirrors a shape or turns it inside out: a triangle's front turns along with it.
pub proof fn placing_keeps_the_front(placement: Placement, a: Point, b: Point, c: Point) {
  spec axes = rotation(placement.turn).axes
  spec flips = rotation(placement.turn).flips
  claim every axis in 0..3 {
    normal(placement.to_city(a), placement.to_city(b), placement.to_city(c), axis)
      == (if flips[axis] { -1 } else { 1 }) * normal(a, b, c, axes[axis])
  } by {
    cases placement.turn
  }
}

// One coordinate of the vector that points out of a triangle's front.
spec fn normal(a: Point, b: Point, c: Point, axis: Int) -> Int {
  (u, v) = ((axis + 1).floor_mod(3), (axis + 2).floor_mod(3))
  (b[u] - a[u]) * (c[v] - a[v]) - (b[v] - a[v]) * (c[u] - a[u])
}
