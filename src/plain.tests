// Slow and obvious versions of the program's steps, for tests to compare with. They work on faces,
// which hold their own corners, and call none of the program's code.
import arrays
import ./geometry { Mesh, Point }

pub data Face { corners: [Point; 3], material: Int }

pub fn faces_of(mesh: Mesh) -> List<Face> {
  mesh.triangles.map(triangle => Face {
    corners: arrays.map(triangle.corners, corner => mesh.corners[corner]),
    material: triangle.material,
  })
}

// Two lists of faces give the same answer exactly when they have the same faces, as often as each
// other and facing the same way.
pub fn unordered(faces: [Face]) -> List<List<Int>> {
  faces
    .map(face => {
      [a, b, c] = face.corners
      spellings = [a[..] + b + c, b[..] + c + a, c[..] + a + b].sorted()
      spellings[0] + [face.material]
    })
    .sorted()
}

// Returns the connected parts of one mesh, in the order of their first faces.
pub fn parts_of(faces: [Face]) -> List<List<Face>> {
  var left = copy faces, parts = List<List<Face>>()
  while not left.is_empty() {
    var part: List<Face> = [left.remove(0)]
    while left.find_where(face => part.any(other => touch(face, other))) is some(at) {
      part.push(left.remove(at))
    }

    parts.push(part)
  }

  parts
}

fn touch(a: Face, b: Face) -> Bool { a.corners.any(corner => b.corners.has(corner)) }
