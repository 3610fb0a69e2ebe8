import random
import ./packed
import ./plain { Face }
import ./plain_packed { Packed }
import ./round_trip { pack_and_expand }
import ./samples
import ./survey

fn expanded(city: Packed, piece_size: Size = 5) -> Text {
  expanded_file(plain_packed.encode(city), piece_size)
}

fn expanded_file(take bytes: List<u8>, piece_size: Size = 5) -> Text {
  file = packed_reader.open(:memory(bytes), piece_size)
  text = plan(file, piece_size)
  List.filled_by(text.piece_count(), i => text.piece(file, i)).flatten().utf8_lossy()
}

// Writes the whole text in order.
fn plain_expanded(city: Packed) -> Text {
  var objects = List<(Text, Mesh)>(), text = "", first = 1, material: u32? = none
  if not city.loose.triangles.is_empty() { objects.push(("loose", city.loose)) }
  for i, shared in city.shapes {
    for j, each in shared.placements {
      objects.push(("shape{i + 1}_copy{j + 1}", each.place(shared.shape)))
    }
  }

  for library in city.materials.libraries { text.add(named_line("mtllib", library)) }
  for (name, mesh) in objects {
    text.add(named_line("o", name))
    for [x, y, z] in mesh.corners { text.add("v {x} {y} {z}\n") }
    for triangle in mesh.triangles {
      material_name = city.materials.names[triangle.material]
      if material != triangle.material and not (material is none and material_name.is_empty()) {
        text.add(named_line("usemtl", material_name))
        material = triangle.material
      }

      [a, b, c] = triangle.corners
      text.add("f {first + a} {first + b} {first + c}\n")
    }

    first += mesh.corners.size
  }

  text
}

fn named_line(keyword: Str, name: [u8]) -> Text {
  if name.is_empty() { "{keyword}\n" } else { "{keyword} {name.utf8_lossy()}\n" }
}

fn packed_and_expanded(obj: Str) -> Text {
  inventory = survey.survey(:memory(copy obj.bytes), 300).inventory
  pack_and_expand(inventory, 5).text.utf8_lossy()
}

// Reads what the writer writes without the program's reader. Materials are named by numbers.
fn plain_read(obj: Str) -> List<Face> {
  var vertices = List<geometry.Point>(), faces = List<Face>(), material = -1
  for line in obj.lines() {
    match (line[0], line.words().filter_map(word => word.to_int())) {
      ('v', [x, y, z]) => vertices.push([x, y, z])
      ('f', [a, b, c]) =>
        faces.push(Face { corners: [vertices[a - 1], vertices[b - 1], vertices[c - 1]], material })
      ('u', [number]) => material = number
      else => expect line.starts_with("o ")
    }
  }

  faces
}

test "an expansion, worked by hand" {
  expect expanded(samples.packed_city(:narrow)) == """
    mtllib a.mtl
    o loose
    v -1 100 0
    v 1 100 0
    v 0 103 0
    f 1 2 3
    o shape1_copy1
    v 9 100 0
    v 9 102 0
    v 9 100 5
    usemtl tile
    f 4 5 6
    o shape1_copy2
    v 19 101 7
    v 17 101 7
    v 19 101 12
    f 7 8 9

    """
}

test "expanding gives exactly the original triangles, facing the same way" (seed: Int) {
  var rng = random.new(seed)
  meshes = samples.town(edit rng)
  expect plain.unordered(plain_read(packed_and_expanded(samples.obj_of(meshes))))
    == plain.unordered(meshes.flatten())
}

test "a city that spans every coordinate comes back" {
  far = geometry.max_coordinate
  part =
    plain.moved(samples.wedge([2 * far, 2 * far, 1]), ([x, y, z]) => [x - far, y - far, z - far])
  meshes = [part, plain.spun(part, [:about_x, :about_y]), plain.mirrored(part)]
  expect plain.unordered(plain_read(packed_and_expanded(samples.obj_of(meshes))))
    == plain.unordered(meshes.flatten())
}

test "a triangle with no material doesn't get the one before it" {
  start = "v 0 0 0\nv 1 0 0\nv 0 1 0\n"
  expect packed_and_expanded("{start}f 1 2 3\n") == "o loose\n{start}f 1 2 3\n"
  faces = "f 1 2 3\nusemtl a\nf 1 2 3\nusemtl\nf 1 2 3\n"
  expect packed_and_expanded(start + faces) == "o loose\n{start}{faces}"
}

test "an empty city expands to nothing" { expect packed_and_expanded("v 1 2 3\n") == "" }

fn any_mesh(edit rng: random.Rng) -> Mesh {
  mesh =
    plain.mesh_of(samples.scribble(edit rng).map(face => Face { ..face, material: rng.below(3) }))
  match rng.below(6) {
    0 => Mesh {}
    1 => Mesh { corners: mesh.corners }
    else => mesh
  }
}

// These have empty meshes, shapes with no copies and repeated names, which pack never writes.
test "the text is the plain one, wherever it's cut into pieces" (seed: Int) {
  var rng = random.new(seed)
  var city = samples.packed_city(packed.Width.all[rng.below(2)])
  city.materials.names.push(["", "slate"][rng.below(2)].bytes.list())
  city.frame.origin = [-9, -9, -9]
  city.loose = any_mesh(edit rng)
  city.shapes = List.filled_by(rng.below(5), _ => plain_packed.Shared {
    shape: any_mesh(edit rng),
    placements: List.filled_by(rng.below(4), _ => Placement {
      turn: rng.below(24),
      offset: [rng.below(1 << 31), 0, -1],
    }),
  })

  expect expanded(city, 1 + rng.below(20)) == plain_expanded(city)
}
