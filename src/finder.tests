import random
import ./plain { Face }
import ./plain_finder { add_part }
import ./plain_packed { decode, encode }
import ./samples { wedge }

fn pack_meshes(meshes: [List<Face>]) -> Findings { samples.findings_of(samples.obj_of(meshes)) }

// The samples name each material by its number.
fn named_faces(city: plain_packed.Packed, mesh: Mesh) -> List<Face> {
  plain.faces_of(mesh).map(face => Face {
    ..face,
    material: city.materials.names[face.material].to_int() else panic("it's a number"),
  })
}

// Sorts the parts into lists of copies, by comparing each with every list so far.
fn plain_groups(meshes: [List<Face>]) -> List<List<List<Face>>> {
  var groups = List<List<List<Face>>>()
  for part in meshes.flat_map(faces => plain.parts_of(faces)) {
    if edit groups.first_where(group => plain.are_copies(group[0], part)) is some(group) {
      group.push(part)
    } else {
      groups.push([part])
    }
  }

  groups
}

// The bytes that sharing a list of copies saves, from FORMAT.md.
fn plain_saving(copies: [List<Face>], coordinate_size: Int) -> Int {
  mesh = plain.mesh_of(copies[0])
  body = mesh.corners.size * 3 * coordinate_size + mesh.triangles.size * 16
  copies.size * body - (12 + body + copies.size * (4 + 3 * coordinate_size))
}

test "exactly the copies that a plain search finds are shared, if that saves bytes" (seed: Int) {
  var rng = random.new(seed)
  meshes = samples.town(edit rng)
  city = decode(samples.file_of(pack_meshes(meshes).city))
  groups = plain_groups(meshes)
  size = city.frame.width.coordinate_size

  expect city.shapes.map(shared => {
    shared.placements.map(each => plain.unordered(named_faces(city, each.place(shared.shape))))
  })
    == groups
      .filter(copies => plain_saving(copies, size) > 0)
      .map(copies => copies.map(part => plain.unordered(part)))
  expect plain.unordered(named_faces(city, city.loose))
    == plain.unordered(groups.filter(copies => plain_saving(copies, size) <= 0).flatten().flatten())
}

test "the saving is how much longer the file is with nothing shared" (seed: Int) {
  var rng = random.new(seed)
  found = pack_meshes(samples.town(edit rng)).city
  file = samples.file_of(found)
  city = decode(file)
  var unshared = plain_packed.Packed { ..city, shapes: [] }
  for shared in city.shapes {
    for placement in shared.placements {
      add_part(edit unshared.loose, placement.place(shared.shape))
    }
  }

  expect found.saving() == encode(unshared).size - file.size
}

test "only parts whose signatures collide are compared" {
  findings = pack_meshes([wedge([1, 2, 3]), wedge([1, 2, 4]), plain.mirrored(wedge([1, 2, 3]))])
  expect findings.parts == 3 and findings.compared == 2 and findings.city.shapes.is_empty()
}

// A sliver takes 40 bytes. Shared, it takes 52, and 16 more for each copy.
test "a tiny shape is shared only once it has enough copies to pay" {
  sliver: List<Face> = [Face { corners: [[0, 0, 0], [0, 0, 0], [1, 0, 0]], material: 0 }]
  expect pack_meshes([sliver, sliver]).city.shapes.is_empty()
  expect pack_meshes([sliver, sliver, sliver]).city.saving() == 20
}

test "vertices that no triangle uses don't widen the file" {
  text = samples.obj_of([wedge([1, 2, 3])]) + "v 0 0 99999999999\n"
  expect samples.findings_of(text).city.frame.width == :narrow
}
