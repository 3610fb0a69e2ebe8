import random
import ./plain { Face }
import ./plain_finder { add_part }
import ./plain_packed { decode, encode }
import ./samples { named_faces, wedge }

fn pack_meshes(meshes: [List<Face>]) -> Findings { samples.findings_of(samples.obj_of(meshes)) }

test "exactly the copies that a plain search finds are shared, if that saves bytes" (seed: Int) {
  var rng = random.new(seed)
  meshes = samples.town(edit rng)
  city = decode(samples.file_of(pack_meshes(meshes).city))
  groups = plain.groups_of(meshes)
  size = city.frame.width.coordinate_size

  expect city.shapes.map(shared => {
    shared.placements.map(each => plain.unordered(named_faces(city, each.place(shared.shape))))
  })
    == groups
      .filter(copies => plain.saving(copies, size) > 0)
      .map(copies => copies.map(part => plain.unordered(part)))
  expect plain.unordered(named_faces(city, city.loose))
    == plain.unordered(groups.filter(copies => plain.saving(copies, size) <= 0).flatten().flatten())
}

test "the saving is how much longer the file is with nothing shared" (seed: Int) {
  var rng = random.new(seed)
  found = pack_meshes(samples.town(edit rng))
  file = samples.file_of(found.city)
  city = decode(file)
  var unshared = plain_packed.Packed { ..city, shapes: [] }
  for shared in city.shapes {
    for placement in shared.placements {
      add_part(edit unshared.loose, placement.place(shared.shape))
    }
  }

  expect found.saving() == encode(unshared).size - file.size
  expect found.city.shape_savings() == found.saving()
}

test "only parts whose signatures collide are compared" {
  findings = pack_meshes([wedge([1, 2, 3]), wedge([1, 2, 4]), plain.mirrored(wedge([1, 2, 3]))])
  expect findings.parts == 3 and findings.compared == 2 and findings.city.shapes.is_empty()
}

// A sliver takes 40 bytes. Shared, it takes 52, and 16 more for each copy.
test "a tiny shape is shared only once it has enough copies to pay" {
  sliver: List<Face> = [Face { corners: [[0, 0, 0], [0, 0, 0], [1, 0, 0]], material: 0 }]
  expect pack_meshes([sliver, sliver]).city.shapes.is_empty()
  expect pack_meshes([sliver, sliver, sliver]).saving() == 20
}

test "vertices that no triangle uses don't widen the file" {
  text = samples.obj_of([wedge([1, 2, 3])]) + "v 0 0 99999999999\n"
  expect samples.findings_of(text).city.frame.width == :narrow
}
