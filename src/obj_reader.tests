const sample = """
  # Two meshes
  mtllib city.mtl
  v 0 0 0
  v 4 0 0
  f 1 2 3

    v 0 5 0
  o empty
  g roof
  usemtl unused
  usemtl red tile
  s off
  f -1 -2 -3
  v 7 7 7
  usemtl
  f 1 2 -1
  mtllib city.mtl
  usemtl red tile
  f 2 3 4
  o last
  """

test "a file is read the same way wherever it's cut into pieces" {
  text = each(sample.bytes.list(), byte_order_mark[..] + sample.bytes.replace("\n", "\r\n"))
  city = City {
    vertices: [[0, 0, 0], [4, 0, 0], [0, 5, 0], [7, 7, 7]],
    triangles: [
      Triangle { corners: [0, 1, 2], material: 0 },
      Triangle { corners: [2, 1, 0], material: 1 },
      Triangle { corners: [0, 1, 3], material: 0 },
      Triangle { corners: [1, 2, 3], material: 1 },
    ],
    mesh_starts: [0, 1],
    materials: geometry.Materials {
      names: [[], copy "red tile".bytes],
      libraries: [copy "city.mtl".bytes],
    },
  }

  for piece_size in 0..=text.size {
    expect read(text, piece_size) == Reading { city, dropped_shading: false }
  }
}

test "an empty file is an empty city" { expect read("").city == City {} }

test "texture coordinates and normals are noticed" {
  expect read(each("vt 0.5 0.5", "vn 0 0 1")).dropped_shading
}

test "the first bad line is reported by its number" {
  expect read("v 0 0 0\n\n# fine\nf 1 1 2\nv 0.5 0 0\nf 1 1 9\n", each(0, 10, 99)) fails BadLine {
    number: 5,
    problem: :bad_vertex,
  }
}

test "what isn't understood is refused, and not skipped" {
  expect read(each("l 1 2", "p 1", "solid cube", "v1 2 3")) fails BadLine {
    number: 1,
    problem: :unknown_keyword,
  }

  expect read("# old line ends\rv 0 0 0\r") fails BadLine { number: 1, problem: :stray_return }
  expect read("v 0 0 0 # old line ends\rf 1 1 1\r") fails BadLine {
    number: 1,
    problem: :bad_vertex,
  }
}

test "a name needn't be UTF-8, but a keyword is" {
  name: List<u8> = [0x62, 0xe9, 0x74, 0x6f, 0x6e]
  expect read(concat(["v 0 0 0\nusemtl ", name, "\nf 1 1 1"])).city.materials.names == [name]
  expect read(name) fails BadLine { number: 1, problem: :unknown_keyword }
}
