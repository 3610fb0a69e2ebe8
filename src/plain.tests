// Slow and obvious versions of the program's steps, for tests to compare with. They work on faces,
// which hold their own corners, and call none of the program's code.
import ./geometry { Mesh, Point }

pub data Face { corners: [Point; 3], material: Int }

pub fn map_three<T, U>(items: [T; 3], f: fn(T) -> U) -> [U; 3] {
  [f(items[0]), f(items[1]), f(items[2])]
}

pub fn faces_of(mesh: Mesh) -> List<Face> {
  mesh.triangles.map(triangle => Face {
    corners: map_three(triangle.corners, corner => mesh.corners[corner]),
    material: triangle.material,
  })
}

// Two lists of faces give the same answer exactly when they have the same faces, as often as each
// other and facing the same way.
pub fn unordered(faces: [Face]) -> List<List<Int>> {
  faces
    .map(face => {
      [a, b, c] = face.corners
      spellings = [a[..] + b + c, b[..] + c + a, c[..] + a + b].sorted()
      spellings[0] + [face.material]
    })
    .sorted()
}

// Returns the connected parts of one mesh, in the order of their first faces.
pub fn parts_of(faces: [Face]) -> List<List<Face>> {
  var left = copy faces, parts = List<List<Face>>()
  while not left.is_empty() {
    var part: List<Face> = [left.remove(0)]
    while left.find_where(face => part.any(other => touch(face, other))) is some(at) {
      part.push(left.remove(at))
    }

    parts.push(part)
  }

  parts
}

// Returns the patches of one part: the connected parts of each of its materials.
pub fn patches_of(part: [Face]) -> List<List<Face>> {
  Set.of(part.map(face => face.material))
    .keys()
    .flat_map(material => parts_of(part.filter(face => face.material == material)))
}

pub fn positions_of(faces: [Face]) -> List<Point> {
  Set.of(faces.flat_map(face => face.corners.list())).keys()
}

// How many of one patch's positions no other patch has.
pub fn own_corners(patches: [List<Face>], index: Int) -> Int {
  others = positions_of((patches[..index] + patches[index + 1..]).flatten())
  positions_of(patches[index]).count(corner => not others.has(corner))
}

fn touch(a: Face, b: Face) -> Bool { a.corners.any(corner => b.corners.has(corner)) }

pub fn moved(faces: [Face], move: fn(Point) -> Point) -> List<Face> {
  faces.map(face => Face { ..face, corners: map_three(face.corners, corner => move(corner)) })
}

pub type Spin = about_x | about_y | about_z

// Makes the quarter turns one after another.
pub fn spun(faces: [Face], spins: [Spin]) -> List<Face> {
  var result = copy faces
  for spin in spins {
    result = moved(result, ([x, y, z]) => match spin {
      :about_x => [x, -z, y]
      :about_y => [z, y, -x]
      :about_z => [-y, x, z]
    })
  }

  result
}

pub fn flipped(faces: [Face]) -> List<Face> {
  faces.map(face => Face { ..face, corners: [face.corners[2], face.corners[1], face.corners[0]] })
}

// A mirror image whose fronts still point outward.
pub fn mirrored(faces: [Face]) -> List<Face> { flipped(moved(faces, ([x, y, z]) => [-x, y, z])) }

// Whether some quarter turns and a move make one part into the other.
pub fn are_copies(a: [Face], b: [Face]) -> Bool {
  if a.size != b.size { return false }
  goal = from_origin(b)

  // These put each of a die's six sides on top, and it's then spun about the vertical.
  tilts: List<List<Spin>> = [
    [],
    [:about_x],
    [:about_x, :about_x],
    [:about_x, :about_x, :about_x],
    [:about_y],
    [:about_y, :about_y, :about_y],
  ]
  for tilt in tilts {
    for count in 0..4 {
      if from_origin(spun(a, tilt + List.filled(count, Spin.about_z))) == goal { return true }
    }
  }

  false
}

// Sorts the parts into lists of copies, by comparing each with every list so far.
pub fn groups_of(meshes: [List<Face>]) -> List<List<List<Face>>> {
  var groups = List<List<List<Face>>>()
  for part in meshes.flat_map(faces => parts_of(faces)) {
    if edit groups.first_where(group => are_copies(group[0], part)) is some(group) {
      group.push(part)
    } else {
      groups.push([part])
    }
  }

  groups
}

// The bytes of some faces' corners and triangles, from FORMAT.md.
pub fn body_size(faces: [Face], coordinate_size: Int) -> Int {
  positions_of(faces).size * 3 * coordinate_size + faces.size * 16
}

// The bytes that sharing a list of copies saves.
pub fn saving(copies: [List<Face>], coordinate_size: Int) -> Int {
  body = body_size(copies[0], coordinate_size)
  copies.size * body - (12 + body + copies.size * (4 + 3 * coordinate_size))
}

fn from_origin(faces: [Face]) -> List<List<Int>> {
  [a, b, c] = faces.flat_map(face => face.corners.list()).min() else return []
  unordered(moved(faces, ([x, y, z]) => [x - a, y - b, z - c]))
}

// Returns a mesh with one corner for each position.
pub fn mesh_of(faces: [Face]) -> Mesh {
  corners = positions_of(faces)
  triangles = faces.map(face => geometry.Triangle {
    corners: map_three(face.corners, corner => u32(corners.find(corner) else panic("it's listed"))),
    material: u32(face.material),
  })

  Mesh { corners, triangles }
}
