// What the commands tell the user.
import printf
import ./finder { Findings }
import ./geometry { Mesh }
import ./packed_reader { PackedFile }
import ./turns { Turn }

pub fn summary(findings: Findings) -> Text {
  city = findings.city
  triangles = city.loose.triangles.size
    + city.shapes.sum(shared => shared.shape.triangles.size * shared.placements.size)
  placements = city.shapes.sum(shared => shared.placements.size)
  unshared = city.file_size() + city.saving()

  // This rounds down, so that it never says more was saved than really was.
  permille = city.saving() * 1000 / unshared
  [
    row("triangles", triangles),
    row("connected parts", findings.parts),
    row("parts compared fully", findings.compared),
    row("shared shapes", city.shapes.size),
    row("placements", placements),
    row("bytes with no sharing", unshared),
    row("bytes packed", city.file_size()),
    row("bytes saved", city.saving()) + " ({permille / 10}.{permille % 10}%)\n",
  ].join("\n")
}

fn row(label: Str, number: Int) -> Text {
  "{label.pad_end(21)} {number.with_commas().pad_start(14)}"
}

// Shapes and copies are numbered as they are in the names of expanded objects.
pub fn list_shapes<E>(city: PackedFile, add: fn([u8]) fails E) {
  for i, shape in city.tail.shapes {
    extent = geometry.bounds_of(shape.mesh.corners).extent()
    triangles = shape.mesh.triangles.size.with_noun("triangle", "triangles")
    saving = city.header.frame.width.saving(shape.mesh, shape.copies)
    add("shape {i + 1}: {triangles}, {extent[0]} x {extent[1]} x {extent[2]}, ")
    add("in {material_names(city, shape.mesh)}, saves {saving.with_commas()} bytes\n")
    for j in 0..shape.copies {
      placement = city.placement(shape, j)
      [x, y, z] = placement.offset
      add("  copy {j + 1}: turned to {turn_text(placement.turn)}, moved by {x} {y} {z}\n")
    }
  }
}

fn material_names(city: PackedFile, shape: Mesh) -> Text {
  Set.of(shape.triangles.map(triangle => triangle.material))
    .map(material => {
      name = city.tail.materials.names[material]
      if name.is_empty() { "no material" } else { printf.replace_control_chars(name.utf8_lossy()) }
    })
    .join(" + ")
}

// Says where the turn takes the point x y z, as in "-y x z".
fn turn_text(turn: Turn) -> Text {
  rotation = turns.rotation(turn)
  List
    .filled_by(3, i => {
      sign = if rotation.flips[i] { "-" } else { "" }
      sign + ["x", "y", "z"][rotation.axes[i]]
    })
    .join(" ")
}

expect turn_text(0) == "x y z" and turn_text(17) == "-y x z"
