import random
import ./encoder
import ./finder
import ./obj_reader
import ./packed { Packed }
import ./plain { Face }
import ./samples

fn expanded(city: Packed) -> Text {
  var text = List<u8>()
  write(packed_reader.open(:memory(encoder.encode(city))), piece => text.extend(piece))
  text.utf8_lossy()
}

fn round_trip(obj: Str) -> Text { expanded(finder.pack(obj_reader.read(obj).city).city) }

// Reads what the writer writes without the program's reader. Materials are named by numbers.
fn plain_read(obj: Str) -> List<Face> {
  var vertices = List<geometry.Point>(), faces = List<Face>(), material = -1
  for line in obj.lines() {
    match (line[0], line.words().filter_map(word => word.to_int())) {
      ('v', [x, y, z]) => vertices.push([x, y, z])
      ('f', [a, b, c]) =>
        faces.push(Face { corners: [vertices[a - 1], vertices[b - 1], vertices[c - 1]], material })
      ('u', [number]) => material = number
      else => expect line.starts_with("o ")
    }
  }

  faces
}

test "an expansion, worked by hand" {
  expect expanded(samples.packed_city(:narrow)) == """
    mtllib a.mtl
    o loose
    v -1 100 0
    v 1 100 0
    v 0 103 0
    f 1 2 3
    o shape1_copy1
    v 9 100 0
    v 9 102 0
    v 9 100 5
    usemtl tile
    f 4 5 6
    o shape1_copy2
    v 19 101 7
    v 17 101 7
    v 19 101 12
    f 7 8 9

    """
}

test "expanding gives exactly the original triangles, facing the same way" (seed: Int) {
  var rng = random.new(seed)
  meshes = samples.town(edit rng)
  expect plain.unordered(plain_read(round_trip(samples.obj_of(meshes))))
    == plain.unordered(meshes.flatten())
}

test "a city that spans every coordinate comes back" {
  far = geometry.max_coordinate
  part =
    plain.moved(samples.wedge([2 * far, 2 * far, 1]), ([x, y, z]) => [x - far, y - far, z - far])
  meshes = [part, plain.spun(part, [:about_x, :about_y]), plain.mirrored(part)]
  expect plain.unordered(plain_read(round_trip(samples.obj_of(meshes))))
    == plain.unordered(meshes.flatten())
}

test "a triangle with no material doesn't get the one before it" {
  start = "v 0 0 0\nv 1 0 0\nv 0 1 0\n"
  expect round_trip("{start}f 1 2 3") == "o loose\n{start}f 1 2 3\n"
  faces = "f 1 2 3\nusemtl a\nf 1 2 3\nusemtl\nf 1 2 3\n"
  expect round_trip(start + faces) == "o loose\n{start}{faces}"
}

test "an empty city expands to nothing" { expect round_trip("v 1 2 3") == "" }
