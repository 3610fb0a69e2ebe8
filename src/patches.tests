import ./plain { Face }

// A row of triangles, each of which touches the next at one corner.
fn row_of(materials: [Int]) -> Mesh {
  plain.mesh_of(List.filled_by(materials.size, i => Face {
    corners: [[i, 0, 0], [i + 1, 0, 0], [i, 1, 0]],
    material: materials[i],
  }))
}

test "a part in one material is one patch, which owns every corner" {
  expect divide(row_of([5, 5, 5])) == [Patch { triangles: [0, 1, 2], own_corners: 7 }]
}

test "triangles of one material aren't connected through another" {
  expect divide(row_of([0, 0, 1, 0])) == [
    Patch { triangles: [0, 1], own_corners: 4 },
    Patch { triangles: [3], own_corners: 2 },
    Patch { triangles: [2], own_corners: 1 },
  ]
}

type Small = Int where 0 <= it < 20

test "the patches and their own corners are those of a plain search" (numbers: List<[Small; 4]>) {
  faces = numbers.map(([a, b, c, material]) => Face {
    corners: plain.map_three([a, b, c], n => [n % 4, n / 4, 0]),
    material: material % 3,
  })

  (part, expected) = (plain.mesh_of(faces), plain.patches_of(faces))
  var extractor = Extractor()
  found = divide(part).map(patch => {
    mesh = extractor.extract(part, patch.triangles)
    expect mesh == plain.mesh_of(patch.triangles.map(i => faces[i]))
    (plain.unordered(plain.faces_of(mesh)), Int(patch.own_corners))
  })

  expect found.sorted()
    == List
      .filled_by(expected.size, i => (plain.unordered(expected[i]), plain.own_corners(expected, i)))
      .sorted()
}
