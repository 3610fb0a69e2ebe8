// What claims mean by "the same triangles". None of this is compiled, and it calls no code that is.
part proofs/surface

import ./geometry { Mesh, Point, Triangle }

// A point whose coordinates can't overflow.
pub spec data Spot { x: Int, y: Int, z: Int }

pub spec fn spot(point: Point) -> Spot { Spot { x: point[0], y: point[1], z: point[2] } }

pub spec fn plus(a: Spot, b: Spot) -> Spot { Spot { x: a.x + b.x, y: a.y + b.y, z: a.z + b.z } }

pub spec fn minus(a: Spot, b: Spot) -> Spot { Spot { x: a.x - b.x, y: a.y - b.y, z: a.z - b.z } }

// A triangle that holds its own corners, which go counterclockwise as seen from the front.
pub spec data Facet { a: Spot, b: Spot, c: Spot, material: Int }

// Whether two lists have the same facets, as often as each other and facing the same way.
pub spec fn are_same(these: [Facet], those: [Facet]) -> Bool {
  every facet: Facet { times(these, facet) == times(those, facet) }
}

pub spec fn times(facets: [Facet], facet: Facet) -> Int {
  facets.count(each => is_like(each, facet))
}

// It doesn't matter which corner comes first.
pub spec fn is_like(one: Facet, other: Facet) -> Bool {
  one == other or rolled(one) == other or rolled(rolled(one)) == other
}

pub spec fn rolled(facet: Facet) -> Facet { Facet { ..facet, a: facet.b, b: facet.c, c: facet.a } }

pub spec fn of_mesh(mesh: Mesh) -> List<Facet> { of(spots(mesh.corners), mesh.triangles) }

pub spec fn spots(points: [Point]) -> List<Spot> { points.map(point => spot(point)) }

pub spec fn of(corners: [Spot], triangles: [Triangle]) -> List<Facet> {
  triangles.map(triangle => facet_of(corners, triangle))
}

pub spec fn facet_of(corners: [Spot], triangle: Triangle) -> Facet {
  missing = Spot { x: 0, y: 0, z: 0 }
  Facet {
    a: corners.get(triangle.corners[0]) else missing,
    b: corners.get(triangle.corners[1]) else missing,
    c: corners.get(triangle.corners[2]) else missing,
    material: triangle.material,
  }
}

// The facets at some indexes of a list.
pub spec fn picked(facets: [Facet], indexes: [u32]) -> List<Facet> {
  origin = Spot { x: 0, y: 0, z: 0 }
  indexes.map(i => facets.get(i) else Facet { a: origin, b: origin, c: origin, material: 0 })
}

// Whether every corner that the triangles name exists.
pub spec fn has_corners(count: Int, triangles: [Triangle]) -> Bool {
  every each in triangles {
    each.corners[0] < count and each.corners[1] < count and each.corners[2] < count
  }
}

// Whether turning and moving `part` gives exactly the triangles of `other`.
pub spec fn is_copy(other: Mesh, part: Mesh, turn: Int, offset: Spot) -> Bool {
  are_same(of_mesh(other), placed(of_mesh(part), turn, offset))
}

// Whether a mesh has exactly one corner for each position that its triangles use.
pub spec fn is_tidy(mesh: Mesh) -> Bool {
  has_corners(mesh.corners.size, mesh.triangles)
    and mesh.corners.all_distinct(corner => corner)
    and every corner in mesh.corners {
      any facet in of_mesh(mesh) { facet.has(spot(corner)) }
    }
}

pub spec fn Facet.has(self, corner: Spot) -> Bool { corner == @a or corner == @b or corner == @c }

pub spec fn moved(facets: [Facet], offset: Spot) -> List<Facet> {
  facets.map(facet => moved_facet(facet, offset))
}

pub spec fn moved_facet(facet: Facet, offset: Spot) -> Facet {
  Facet { ..facet, a: plus(facet.a, offset), b: plus(facet.b, offset), c: plus(facet.c, offset) }
}

pub spec fn placed(facets: [Facet], turn: Int, offset: Spot) -> List<Facet> {
  facets.map(facet => placed_facet(facet, turn, offset))
}

pub spec fn placed_facet(facet: Facet, turn: Int, offset: Spot) -> Facet {
  Facet {
    a: placed_point(facet.a, turn, offset),
    b: placed_point(facet.b, turn, offset),
    c: placed_point(facet.c, turn, offset),
    material: facet.material,
  }
}

pub spec fn placed_point(point: Spot, turn: Int, offset: Spot) -> Spot {
  plus(turned(point, turn), offset)
}

// The table of turns in FORMAT.md, by its row and then its column.
pub spec fn turned(point: Spot, turn: Int) -> Spot {
  opaque
  Spot { x, y, z } = point
  (u, v, w) = match turn / 4 {
    0 => (x, y, z)
    1 => (y, z, x)
    2 => (z, x, y)
    3 => (x, z, -y)
    4 => (y, x, -z)
    else => (z, y, -x)
  }

  match turn % 4 {
    0 => Spot { x: u, y: v, z: w }
    1 => Spot { x: -u, y: v, z: -w }
    2 => Spot { x: u, y: -v, z: -w }
    else => Spot { x: -u, y: -v, z: w }
  }
}

pub spec fn unplaced_facet(facet: Facet, turn: Int, offset: Spot) -> Facet {
  Facet {
    a: unplaced_point(facet.a, turn, offset),
    b: unplaced_point(facet.b, turn, offset),
    c: unplaced_point(facet.c, turn, offset),
    material: facet.material,
  }
}

pub spec fn unplaced_point(point: Spot, turn: Int, offset: Spot) -> Spot {
  unturned(minus(point, offset), turn)
}

pub spec fn unturned(point: Spot, turn: Int) -> Spot {
  opaque
  Spot { x, y, z } = point
  (u, v, w) = match turn % 4 {
    0 => (x, y, z)
    1 => (-x, y, -z)
    2 => (x, -y, -z)
    else => (-x, -y, z)
  }

  match turn / 4 {
    0 => Spot { x: u, y: v, z: w }
    1 => Spot { x: w, y: u, z: v }
    2 => Spot { x: v, y: w, z: u }
    3 => Spot { x: u, y: -w, z: v }
    4 => Spot { x: v, y: u, z: -w }
    else => Spot { x: -w, y: v, z: u }
  }
}
