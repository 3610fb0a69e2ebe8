// The proofs begin at an inventory, and say nothing of a call that fails or panics. So these tests
// begin at the text, and try what the proofs take for granted.
import random
import ./obj_checker
import ./plain
import ./plain_reader
import ./samples
import ./survey

fn inventory_of(text: [u8], edit rng: random.Rng) -> Inventory {
  survey.survey(:memory(copy text), 1 + rng.below(200)).inventory
}

fn any_model(edit rng: random.Rng) -> List<u8> {
  match rng.below(3) {
    0 => samples.jumble(edit rng)
    1 => samples.obj_of(samples.town(edit rng)).into_bytes()
    else => samples.obj_of(samples.district(edit rng)).into_bytes()
  }
}

// Materials are numbered in the order of their names, so that two files can be compared.
fn plain_content(text: [u8]) -> (List<List<Int>>, Materials) {
  city = plain_reader.read(text).city
  names = city.materials.names.sorted()
  var faces = plain.faces_of(Mesh { corners: city.vertices, triangles: city.triangles })
  for edit face in faces {
    face.material = names.find(city.materials.names[face.material]) else panic("it's listed")
  }

  (plain.unordered(faces), Materials { names, libraries: city.materials.libraries })
}

test "any model's packed file is accepted, and gives back its triangles and materials" (seed: Int) {
  var rng = random.new(seed)
  text = any_model(edit rng)
  inventory = inventory_of(text, edit rng)
  for by_material in [false, true] {
    expanded = pack_and_expand(inventory, 1 + rng.below(60), by_material)
    expect plain_content(expanded.text) == plain_content(text)
  }
}

test "any model's inventory is as the proofs suppose" (seed: Int) {
  var rng = random.new(seed)
  text = any_model(edit rng)
  inventory = inventory_of(text, edit rng)
  Materials { names, libraries } = inventory.materials
  expect Set.of(names).size == names.size
  expect not (names + libraries).any(name => name.has('\n') or name.has('\r'))

  parts = inventory.batches.flat_map(batch => List.filled_by(batch.size(), row => batch.part(row)))
  for i, form in inventory.forms {
    expect form.copies == parts.count(part => part.form == i)
    mesh = inventory.mesh_of(form)
    expect mesh.corners.sorted() == plain.mesh_of(plain.faces_of(mesh)).corners.sorted()
  }
}

test "a name with any byte in it is refused or comes back" {
  keyword = each("usemtl", "mtllib")
  for byte in 0..256 {
    name: List<u8> = ['a', u8(byte), 'b']
    text = concat(["v 0 0 0\n{keyword} ", name, "\nf 1 1 1\n"])
    if byte is 0 | 10 | 13 {
      expect survey.survey(:memory(text)) fails obj_checker.BadLine(_)
    } else {
      expanded = pack_and_expand(survey.survey(:memory(text), 99).inventory, 5).text
      expect expanded.contains(concat(["{keyword} ", name, "\n"]))
    }
  }
}

test "only a space or a tab is dropped from either end of a name" {
  keyword = each("usemtl", "mtllib")
  for byte in 0..256 {
    if byte is 0 | 10 | 13 { continue }
    name: List<u8> = [u8(byte), 'a', u8(byte)]
    text = concat(["v 0 0 0\n{keyword} ", name, "\nf 1 1 1\n"])
    expanded = pack_and_expand(survey.survey(:memory(text), 99).inventory, 5).text
    kept = if byte is 9 | 32 { name[1..2] } else { name[..] }
    expect expanded.contains(concat(["{keyword} ", kept, "\n"]))
  }
}
