// What the commands tell the user.
import printf
import ./finder { Findings }
import ./geometry { Mesh }
import ./packed_reader { PackedFile }
import ./text_buffer { make_room, number_room, put_bytes, put_number, put_three }
import ./turns { Placement, Turn }

pub fn summary(findings: Findings, by_material: Bool) -> Text {
  city = findings.city
  triangles = Int(city.loose.triangles)
    + city.shapes.sum(shared => shared.shape.triangles.size * shared.placement_count())
  placements = city.shapes.sum(shared => shared.placement_count())
  saved = findings.saving()

  // This rounds down, so that it never says more was saved than really was.
  permille = saved * 1000 / findings.unshared_size
  var rows: List<Text> = [
    row("triangles", triangles),
    row("connected parts", findings.parts),
    row("parts compared fully", findings.compared),
    row("shared shapes", city.shapes.size),
    row("placements", placements),
    row("bytes with no sharing", findings.unshared_size),
    row("bytes packed", city.file_size()),
    row("bytes saved", saved) + " ({permille / 10}.{permille % 10}%)",
  ]
  if by_material {
    rows.push(row("patches shared", city.shapes.sum(shared => shared.patches.size)))
    rows.push(row("bytes lost to seams", findings.lost_to_seams()))
  }

  rows.join("\n") + "\n"
}

fn row(label: Str, number: Int) -> Text {
  "{label.pad_end(21)} {number.with_commas().pad_start(14)}"
}

// The list of a city's shapes, which has a line for each shape and then one for each of its copies.
// `starts` has the number of each shape's line.
pub type ShapeList { starts: List<Size>, line_count: Size, lines_in_piece: Size }

pub fn list_shapes(city: PackedFile, lines_in_piece: Size = 1 << 12) -> ShapeList {
  var starts = List<Size>(), line_count = 0
  for shape in city.tail.shapes {
    starts.push(line_count)
    line_count += 1 + shape.copies
  }

  ShapeList { starts, line_count, lines_in_piece }
}

pub fn ShapeList.piece_count(self) -> Size { @line_count.ceil_div(@lines_in_piece) }

// Shapes and copies are numbered as they are in the names of expanded objects.
pub fn ShapeList.piece(self, city: PackedFile, number: Size) -> List<u8> {
  from = number * @lines_in_piece
  to = from + @lines_in_piece
  var text = List<u8>(), at: Size = 0
  text.reserve(@lines_in_piece * copy_line_room)
  for i in @starts.partition_point(start => start <= from) - 1
      ..@starts.partition_point(start => start < to) {
    shape = city.tail.shapes[i]
    if @starts[i] >= from {
      line = shape_line(city, i)
      make_room(edit text, at, line.size)
      at = put_bytes(edit text, at, line)
    }

    for copy_number in max(from - @starts[i], 1)..min(to - @starts[i], shape.copies + 1) {
      make_room(edit text, at, copy_line_room)
      at = put_copy_line(edit text, at, copy_number, city.placement(shape, copy_number - 1))
    }
  }

  text.truncate(at)
  text
}

fn shape_line(city: PackedFile, index: Size) -> Text {
  shape = city.tail.shapes[index]
  [x, y, z] = geometry.bounds_of(shape.mesh.corners).extent()
  triangles = shape.mesh.triangles.size.with_noun("triangle", "triangles")
  saving = city.header.frame.width.saving(shape.mesh, shape.copies).with_commas()
  materials = material_names(city, shape.mesh)
  "shape {index + 1}: {triangles}, {x} x {y} x {z}, in {materials}, saves {saving} bytes\n"
}

const copy_line_room = 48 + 4 * number_room

const turn_phrases: List<Text> =
  List.filled_by(turns.turn_count, turn => ": turned to {turn_text(turn)}, moved by")

inline fn put_copy_line(edit out: [u8], from: Size, number: Int, placement: Placement) -> Size {
  var at = put_bytes(edit out, from, "  copy ")
  at = put_number(edit out, at, number)
  at = put_bytes(edit out, at, turn_phrases[placement.turn])
  put_three(edit out, at, placement.offset)
}

fn material_names(city: PackedFile, shape: Mesh) -> Text {
  Set.of(shape.triangles.map(triangle => triangle.material))
    .map(material => {
      name = city.tail.materials.names[material]
      if name.is_empty() { "no material" } else { printf.replace_control_chars(name.utf8_lossy()) }
    })
    .join(" + ")
}

// Says where the turn takes the point x y z, as in "-y x z".
fn turn_text(turn: Turn) -> Text {
  rotation = turns.rotation(turn)
  List
    .filled_by(3, i => {
      sign = if rotation.flips[i] { "-" } else { "" }
      sign + ["x", "y", "z"][rotation.axes[i]]
    })
    .join(" ")
}

expect turn_text(0) == "x y z" and turn_text(17) == "-y x z"
