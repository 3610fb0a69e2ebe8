part of obj_writer

spec fn paint_of(material: Material, names: [List<u8>]) -> [u8] {
  number = material else return []
  names.get(number) else []
}

spec fn Writer.is_right(self) -> Bool {
  paint = paint_of(@material, @names)
  @at <= @text.size
    and shows(@text[..@at], @lines, @first_paint, paint)
    and paint == paint_after(@lines, @first_paint)
}

spec fn Writer.has_added(self, before: Writer, lines: [Line]) -> Bool {
  @is_right()
    and @lines == before.lines + lines
    and @first_paint == before.first_paint
    and @names == before.names
}

spec fn Writer.has_put(self, before: Writer, text: [u8]) -> Bool {
  before.at <= before.text.size
    and @at <= @text.size
    and @text[..@at] == before.text[..before.at] + text
}

spec fn copies_of(city: PackedFile) -> Copies {
  Copies {
    shapes: city.tail.content(city.header.frame),
    names: city.tail.materials.names,
    vertices_above: if city.header.loose_triangles > 0 { city.header.loose_corners } else { 0 },
  }
}

pub spec fn Expansion.is_plan_of(self, city: PackedFile) -> Bool {
  copies = copies_of(city)
  @lines_in_piece > 0
    and @loose_starts.size == (if city.header.loose_triangles > 0 { city.loose.size } else { 0 })
    and (copies.names.count(name => name.is_empty()) > 1 or @follows_the_stretches(city))
    and @line_count == copies.lines().size
    and @shape_starts.size == copies.shapes.size
    and every i, start in @shape_starts { start.is_before(i, copies, @paint_after_loose) }
}

spec fn Start.is_before(self, index: Int, copies: Copies, paint: [u8]) -> Bool {
  @lines == copies.lines_before(index).size
    and @vertices == copies.vertices_before(index)
    and paint_of(@material, copies.names) == paint_after(copies.lines_before(index), paint)
}

// Whether the text shows some of the lines, in the paint that those above them leave in use.
spec fn shows_part(text: [u8], lines: [Line], from: Int, to: Int, paint: [u8]) -> Bool {
  0 <= from <= to <= lines.size
    and shows(
      text,
      lines[from..to],
      paint_after(lines[..from], paint),
      paint_after(lines[..to], paint),
    )
}

spec fn has_line(copies: Copies, index: Int, line: Int) -> Bool {
  shape = copies.shapes.get(index) else return false
  0 <= line - copies.lines_before(index).size < shape.placements.size * copy_size(shape.mesh)
}

spec fn copy_size(shape: Mesh) -> Int { 1 + shape.corners.size + shape.triangles.size }

spec fn last_paint(triangles: [Triangle], before: [u8], names: [List<u8>]) -> [u8] {
  last = triangles.last() else return before
  paint_of(last.material, names)
}

proof fn after_part_of_a_copy(
  copies: Copies,
  index: Int,
  number: Int,
  count: Int,
  above: [Line],
  paint: [u8],
) {
  require 0 <= index < copies.shapes.size, 0 <= number < copies.shapes[index].placements.size

  spec mesh = copies.shapes[index].mesh

  require 0 <= count <= copy_size(mesh)

  claim paint_after(above + copies.copy_lines(index, number)[..count], paint) == last_paint(
    mesh.triangles[..max(count - 1 - mesh.corners.size, 0)],
    paint_after(above, paint),
    copies.names,
  )
}

proof fn after_some_copies(copies: Copies, index: Int, count: Int, paint: [u8]) {
  require 0 <= index < copies.shapes.size, 0 <= count <= copies.shapes[index].placements.size

  spec mesh = copies.shapes[index].mesh
  spec above = copies.lines_before(index)

  decreases count

  claim copies.shape_lines(index, count).size == count * copy_size(mesh)
  claim paint_after(above + copies.shape_lines(index, count), paint) == last_paint(
    if count > 0 { mesh.triangles } else { [] },
    paint_after(above, paint),
    copies.names,
  )

  if count == 0 { return }
  after_some_copies(copies, index, count - 1, paint)
  after_part_of_a_copy(
    copies,
    index,
    count - 1,
    copy_size(mesh),
    above + copies.shape_lines(index, count - 1),
    paint,
  )
}

proof fn copy_is_in_place(copies: Copies, index: Int, number: Int) {
  require 0 <= index < copies.shapes.size, 0 <= number < copies.shapes[index].placements.size

  spec above = copies.lines_before(index) + copies.shape_lines(index, number)
  claim above.size
    == copies.lines_before(index).size + number * copy_size(copies.shapes[index].mesh)
  claim (above + copies.copy_lines(index, number)).is_prefix_of(copies.lines())

  prove every count in number + 1..copies.shapes[index].placements.size + 1 {
    copies.shape_lines(index, number + 1).is_prefix_of(copies.shape_lines(index, count))
  }

  prove every count in index + 1..copies.shapes.size + 1 {
    copies.lines_before(index + 1).is_prefix_of(copies.lines_before(count))
  }
}

proof fn paint_within_a_copy(copies: Copies, index: Int, number: Int, first: Int, paint: [u8]) {
  require 0 <= index < copies.shapes.size, 0 <= number < copies.shapes[index].placements.size

  spec mesh = copies.shapes[index].mesh
  spec line = copies.lines_before(index).size + number * copy_size(mesh) + first
  spec before = last_paint(
    if number > 0 { mesh.triangles } else { [] },
    paint_after(copies.lines_before(index), paint),
    copies.names,
  )

  require 0 <= first < copy_size(mesh)

  claim line <= copies.lines().size
    and paint_after(copies.lines()[..line], paint)
      == last_paint(mesh.triangles[..max(first - 1 - mesh.corners.size, 0)], before, copies.names)

  above = copies.lines_before(index) + copies.shape_lines(index, number)
  copy_is_in_place(copies, index, number)
  after_some_copies(copies, index, number, paint)
  after_part_of_a_copy(copies, index, number, first, above, paint)
}
