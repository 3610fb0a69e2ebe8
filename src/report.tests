import random
import ./samples

fn plain_list<E>(city: PackedFile, add: fn([u8]) fails E) {
  for i, shape in city.tail.shapes {
    extent = geometry.bounds_of(shape.mesh.corners).extent()
    triangles = shape.mesh.triangles.size.with_noun("triangle", "triangles")
    saving = city.header.frame.width.saving(shape.mesh, shape.copies)
    add("shape {i + 1}: {triangles}, {extent[0]} x {extent[1]} x {extent[2]}, ")
    add("in {material_names(city, shape.mesh)}, saves {saving.with_commas()} bytes\n")
    for j in 0..shape.copies {
      placement = city.placement(shape, j)
      [x, y, z] = placement.offset
      add("  copy {j + 1}: turned to {turn_text(placement.turn)}, moved by {x} {y} {z}\n")
    }
  }
}

test "the list is the plain one, wherever it's cut into pieces" (seed: Int) {
  var rng = random.new(seed), expected = List<u8>()
  findings = samples.findings_of(samples.obj_of(samples.town(edit rng)))
  city = packed_reader.open(:memory(samples.file_of(findings.city)))
  plain_list(city, text => expected.extend(text))
  list = list_shapes(city, 1 + rng.below(6))
  expect List.filled_by(list.piece_count(), i => list.piece(city, i)).flatten() == expected
}

test "sharing patches leaves four rows alone, and the others describe the file" (seed: Int) {
  var rng = random.new(seed)
  obj = samples.obj_of(samples.district(edit rng))
  found = samples.findings_of(obj, true)
  (before, after) =
    (rows_of(summary(samples.findings_of(obj), false)), rows_of(summary(found, true)))
  for label in ["triangles", "connected parts", "parts compared fully", "bytes with no sharing"] {
    expect after.get(label) == before.get(label)
  }

  file = samples.file_of(found.city)
  city = packed_reader.open(:memory(copy file))
  shapes = city.tail.shapes
  placements = shapes.sum(shape => shape.copies)
  listed_savings = shapes.sum(shape => city.header.frame.width.saving(shape.mesh, shape.copies))
  saved = (before.get("bytes with no sharing") else panic("it's a row")) - file.size
  expect after.get("shared shapes") == shapes.size and after.get("placements") == placements
  expect after.get("bytes packed") == file.size and after.get("bytes saved") == saved
  expect after.get("patches shared") == before.get("placements").map(whole => placements - whole)
  expect after.get("bytes lost to seams") == listed_savings - saved
}

fn rows_of(report: Str) -> Map<Text, Int> {
  Map.of(report.lines(), line => {
    number = line[21..36].trim().replace(",", "").to_int() else panic("it's a number")
    (copy line[..21].trim(), number)
  })
}
