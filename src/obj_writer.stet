// Expands a packed city into a Wavefront OBJ file. The text can be far larger than the packed file,
// so it's cut into pieces, each of which can be made without the others.
part proofs/obj_writer, proofs/whole_text

import ./format
import ./geometry { Mesh, Point, Triangle }
import ./obj_text { Copies, Line, paint_after, shows }
import ./packed_reader { PackedFile }
import ./surface { spot }
import ./text_buffer { Column, has_put, make_room, number_room, put_bytes, put_number, spaced }
import ./turns { Placement }

// The first piece is a heading. Then comes one for each stretch of the loose mesh, and the rest
// hold the copies. A copy counts as one line for its name, and one for each corner and triangle.
//
// `has_two_blank_names` is only for files that `pack` doesn't write. It gives each material its own
// name, but FORMAT.md doesn't ask for that, so a file from elsewhere may have several with none.
pub type Expansion {
  loose_starts: List<Material>,
  shape_starts: List<Start>,
  line_count: Size,
  lines_in_piece: Size,
  has_two_blank_names: Bool,
  paint_after_loose: ProofOnly<List<u8>> = proof_only([]),
}

// The material that the last usemtl line named.
type Material = u32?

// What has been written before a shape's first copy.
data Start { lines: Size, vertices: Size, material: Material }

// The pieces, end to end, are OBJ text that has exactly the packed city's triangles. `meshes` has
// what was read for each stretch, and `written` has each piece.
pub proof fn text_has_the_city(
  whole: Expansion,
  city: PackedFile,
  contents: [u8],
  meshes: [Mesh],
  written: [List<u8>],
) {
  spec lines = all_lines(city, meshes)

  require whole.is_plan_of(city), city.tail.materials.names.count(name => name.is_empty()) <= 1
  require city.is_read_from(contents, meshes)
  require every mesh in meshes {
    surface.has_corners(city.header.loose_corners, mesh.triangles)
  }

  require written.size == whole.pieces()
  require every i, text in written {
    whole.shows_piece(text, city, i, meshes.get(i - 1) else Mesh {})
  }

  claim shows(written.flat_map(text => text), lines, [], paint_after(lines, []))
  claim obj_text.have_paints(lines, city.tail.materials.names)
  claim obj_text.facets_in(lines) == city.content(meshes).facets()

  pieces_show_the_lines(whole, city, contents, meshes, written, written.size)
  lines_have_the_city(city, contents, meshes)
}

pub fn plan(city: PackedFile, lines_in_piece: Size = 1 << 13) -> Expansion {
  require lines_in_piece > 0
  claim if succeeds { result.is_plan_of(city) }

  names = city.tail.materials.names
  var whole = Expansion {
    loose_starts: [],
    shape_starts: [],
    line_count: 0,
    lines_in_piece,
    has_two_blank_names: names.count(name => name.is_empty()) > 1,
  }

  var vertices: Size = 0, material: Material = none
  if city.header.loose_triangles > 0 {
    vertices = city.header.loose_corners
    for i, stretch in city.loose {
      invariant whole.loose_starts.size == i
      invariant whole.has_two_blank_names
        or (material == material_above(city, i)
          and every j, start in whole.loose_starts { start == material_above(city, j) })

      whole.loose_starts.push(material)
      material = if whole.has_two_blank_names {
        whole.material_after(material, city.read(stretch).triangles, names)
      } else {
        stretch.last_material
      }
    }
  }

  spec copies = copies_of(city)
  spec paint = paint_of(material, names)
  whole.paint_after_loose = proof_only(paint)
  for i, shape in city.tail.shapes {
    invariant whole.shape_starts.size == i
      and every j, start in whole.shape_starts { start.is_before(j, copies, paint) }
    invariant Start { lines: whole.line_count, vertices, material }.is_before(i, copies, paint)

    proof after_some_copies(copies, i, shape.copies, paint)
    whole.shape_starts.push(Start { lines: whole.line_count, vertices, material })
    whole.line_count += shape.copies * lines_in_copy(shape.mesh)
    vertices += shape.copies * shape.mesh.corners.size
    if shape.copies > 0 {
      material = whole.material_after(material, shape.mesh.triangles, names)
    }
  }

  whole
}

fn lines_in_copy(shape: Mesh) -> Size { 1 + shape.corners.size + shape.triangles.size }

// Triangles with no material leave a file with no usemtl line yet. That only differs from having
// named their material if a second one is blank too.
fn Expansion.material_after(
  self,
  before: Material,
  triangles: [Triangle],
  names: [List<u8>],
) -> Material {
  claim paint_of(result, names) == last_paint(triangles, paint_of(before, names), names)

  last = triangles.last() else return before
  is_still_unnamed = before is none
    and @has_two_blank_names
    and triangles.all(triangle => names[triangle.material].is_empty())
  if is_still_unnamed { none } else { last.material }
}

pub fn Expansion.piece_count(self) -> Size {
  claim result == @pieces()

  1 + @loose_starts.size + @line_count.ceil_div(@lines_in_piece)
}

pub fn Expansion.piece(self, city: PackedFile, number: Size) -> List<u8> {
  proved require @is_plan_of(city)
  require number < @piece_count()
  claim every contents: List<u8> {
    every meshes: List<Mesh> {
      if succeeds and city.holds(contents) and city.is_read_from(contents, meshes) {
        @shows_piece(result, city, number, meshes.get(number - 1) else Mesh {})
      }
    }
  }

  if number == 0 { return heading(city) }
  if number <= @loose_starts.size {
    stretch = city.read(city.loose[number - 1])
    prove every contents: List<u8> {
      every meshes: List<Mesh> {
        if city.holds(contents) and city.is_read_from(contents, meshes) {
          stretch == meshes[number - 1]
        }
      }
    } by {
      packed_reader.stretch_is_unique(city, contents, meshes, number - 1, stretch)
    }

    return loose_text(stretch, @loose_starts[number - 1], city.tail.materials.names)
  }

  from = (number - 1 - @loose_starts.size) * @lines_in_piece
  @copies_text(city, from, min(from + @lines_in_piece, @line_count))
}

fn heading(city: PackedFile) -> List<u8> {
  claim shows_all(result, heading_lines(city), [])

  var writer = Writer(city.tail.materials.names, none, 0)
  libraries = city.tail.materials.libraries
  for i, library in libraries {
    invariant writer.is_right()
      and writer.first_paint.is_empty()
      and writer.lines == library_lines(libraries[..i])

    writer.put_label("mtllib", library)
  }

  if city.header.loose_triangles > 0 { writer.put_label("o", "loose") }
  writer.finish()
}

fn loose_text(stretch: Mesh, material: Material, names: [List<u8>]) -> List<u8> {
  spec lines = stretch_lines(stretch, names)
  claim shows_all(result, lines, paint_of(material, names))

  var writer = Writer(names, material, lines_in_copy(stretch))
  writer.put_corners(stretch.corners, turns.unmoved)
  writer.put_triangles(stretch.triangles, 1)
  prove writer.lines == lines
  writer.finish()
}

// Each copy is an object of its own, so that copies which touch can be found again.
fn Expansion.copies_text(self, city: PackedFile, from: Size, to: Size) -> List<u8> {
  spec copies = copies_of(city)
  proved require @is_plan_of(city) and from < to <= @line_count
  claim shows_part(result, copies.lines(), from, to, @paint_after_loose)

  var line = from, index = @shape_starts.partition_point(start => start.lines <= from) - 1
  proof after_some_copies(copies, index, city.tail.shapes[index].copies, [])
  var writer =
    Writer(city.tail.materials.names, @material_before(city, index, from), @lines_in_piece)
  while line < to {
    invariant from <= line <= to
      and 0 <= index < @shape_starts.size
      and @shape_starts[index].lines <= line
    invariant writer.is_right() and writer.lines == copies.lines()[from..line]
    invariant writer.names == copies.names
      and writer.first_paint == paint_after(copies.lines()[..from], @paint_after_loose)

    while @shape_starts.get(index + 1) is some(next) and next.lines <= line { index += 1 }
    proof after_some_copies(copies, index, city.tail.shapes[index].copies, [])
    line = writer.put_copy(city, index, @shape_starts[index], line, to)
  }

  proof obj_text.paint_after_join(
    copies.lines()[..from],
    copies.lines()[from..to],
    @paint_after_loose,
  )
  writer.finish()
}

// The material that's in use at one of a shape's lines.
fn Expansion.material_before(self, city: PackedFile, index: Size, line: Size) -> Material {
  spec copies = copies_of(city)
  proved require @is_plan_of(city) and has_line(copies, index, line)
  claim line <= copies.lines().size
    and paint_of(result, copies.names) == paint_after(copies.lines()[..line], @paint_after_loose)

  start = @shape_starts[index]
  mesh = city.tail.shapes[index].mesh
  names = city.tail.materials.names
  (number, first) = start.copy_at(line, mesh)
  proof paint_within_a_copy(copies, index, number, first, @paint_after_loose)
  before = @material_after(start.material, if number > 0 { mesh.triangles } else { [] }, names)
  @material_after(before, mesh.triangles[..max(first - 1 - mesh.corners.size, 0)], names)
}

// Returns the number of the copy that has a line, and how many of its lines come before that one.
inline fn Start.copy_at(self, line: Size, shape: Mesh) -> (Int, Int) {
  claim if line >= @lines {
    result.0 >= 0
      and 0 <= result.1 < copy_size(shape)
      and line == @lines + result.0 * copy_size(shape) + result.1
  }

  ((line - @lines) / lines_in_copy(shape), (line - @lines) % lines_in_copy(shape))
}

// Writes from `line` to the end of its copy, or up to `to` if that's sooner. Returns the next line.
inline fn Writer.put_copy(
  edit self,
  city: PackedFile,
  index: Size,
  start: Start,
  line: Size,
  to: Size,
) -> Size {
  spec copies = copies_of(city)
  proved require @is_right()
    and @names == copies.names
    and line < to
    and has_line(copies, index, line)
  proved require start.lines == copies.lines_before(index).size
    and start.vertices == copies.vertices_before(index)
  claim line < result <= min(to, copies.lines().size)
    and @has_added(old self, copies.lines()[line..result])

  shape = city.tail.shapes[index]
  Mesh { corners, triangles } = shape.mesh
  (number, first) = start.copy_at(line, shape.mesh)
  end = min(first + to - line, lines_in_copy(shape.mesh))
  (first_triangle, end_triangle) =
    (max(first - 1 - corners.size, 0), max(end - 1 - corners.size, 0))
  if first == 0 { @put_copy_name(index + 1, number + 1) }
  @put_corners(
    corners[max(first - 1, 0) - first_triangle..end - 1 - end_triangle],
    city.placement(shape, number),
  )
  @put_triangles(
    triangles[first_triangle..end_triangle],
    start.vertices + number * corners.size + 1,
  )
  proof copy_is_in_place(copies, index, number)
  prove @lines == old @lines + copies.copy_lines(index, number)[first..end]
  line + end - first
}

const usual_line_size = 36
const line_room = 2 + 3 * (1 + number_room)

// Room is made for this many lines at a time.
const batch_size = 64

// `text` has been written up to `at`.
type Writer {
  names: [List<u8>],
  text: List<u8> = [],
  at: Size = 0,
  material: Material,
  lines: ProofOnly<List<Line>> = proof_only([]),
  first_paint: ProofOnly<List<u8>>,
}

fn Writer.new(names: [List<u8>], material: Material, line_count: Size) -> Writer {
  claim result.is_right() and result.lines.is_empty()
  claim result.names == names and result.first_paint == paint_of(material, names)

  var writer = Writer { names, material, first_paint: proof_only(paint_of(material, names)) }
  writer.text.reserve(line_count * usual_line_size)
  writer
}

fn Writer.finish(edit self) -> List<u8> {
  @text.truncate(@at)
  @text.take()
}

fn Writer.put_copy_name(edit self, shape: Size, number: Size) {
  spec label = obj_text.copy_label(shape, number)
  proved require @is_right()
  claim @has_added(old self, [label])

  proof obj_text.one_more_line(
    @text[..@at],
    @lines,
    @first_paint,
    paint_of(@material, @names),
    label,
  )
  make_room(edit @text, @at, line_room)
  @at = put_bytes(edit @text, @at, "o shape")
  @at = put_number(edit @text, @at, shape)
  @at = put_bytes(edit @text, @at, "_copy")
  @at = put_number(edit @text, @at, number)
  @at = put_bytes(edit @text, @at, "\n")
  prove @has_put(old self, label.text())
  @lines = proof_only(@lines + [label])
}

simd fn Writer.put_corners(edit self, corners: [Point], placement: Placement) {
  spec added = obj_text.vertex_lines(surface.spots(corners), format.Placement {
    turn: placement.turn,
    offset: spot(placement.offset),
  })

  proved require @is_right()
  claim @has_added(old self, added)

  spec paint = paint_of(@material, @names)
  var at = @at, xs = Column(), ys = Column(), zs = Column()
  for from in 0..corners.size by batch_size {
    invariant at <= @text.size
      and shows(@text[..at], @lines + added[..min(from, corners.size)], @first_paint, paint)

    make_room(edit @text, at, batch_size * line_room)
    edit out = @text[..]
    for i in from..min(from + batch_size, corners.size) {
      invariant at <= out.size and shows(out[..at], @lines + added[..i], @first_paint, paint)

      proof obj_text.one_more_line(out[..at], @lines + added[..i], @first_paint, paint, added[i])
      at += put_vertex(
        edit out[at..at + line_room],
        placement.to_city(corners[i]),
        edit xs,
        edit ys,
        edit zs,
      )
    }
  }

  proof obj_text.only_faces_count(@lines, added, @first_paint)
  (@at, @lines) = (at, proof_only(@lines + added))
}

// Returns the size of the line.
inline fn put_vertex(
  edit line: [u8],
  point: Point,
  edit xs: Column,
  edit ys: Column,
  edit zs: Column,
) -> Size {
  claim has_put(line, result, old line, 0, Line.vertex(spot(point)).text())

  line[0] = 'v'
  var end = xs.put(edit line, 1, point[0])
  end = ys.put(edit line, end, point[1])
  end = zs.put(edit line, end, point[2])
  line[end] = '\n'
  end + 1
}

// `first` is the file's number for the mesh's first corner.
simd fn Writer.put_triangles(edit self, triangles: [Triangle], first: Size) {
  spec added = obj_text.face_lines(triangles, first, old @names)
  proved require @is_right()
  claim @has_added(old self, added)

  var done: Size = 0, numbers = Column()
  while done < triangles.size {
    invariant done <= triangles.size and @has_added(old self, added[..done])

    material = triangles[done].material
    @use_material(material)
    make_room(edit @text, @at, batch_size * line_room)
    var at = @at
    edit out = @text[..]
    spec paint = paint_of(material, @names)
    spec start = done
    for i, triangle in triangles[done..].first_items(batch_size) {
      spec lines = old @lines + added[..done]

      invariant done == start + i
        and at <= out.size
        and shows(out[..at], lines, @first_paint, paint)
      invariant i == 0 or paint_after(lines, @first_paint) == paint

      if triangle.material != material { break }
      proof obj_text.one_more_line(out[..at], lines, @first_paint, paint, added[done])
      [a, b, c] = triangle.corners
      at += put_face(edit out[at..at + line_room], first + a, first + b, first + c, edit numbers)
      done += 1
    }

    (@at, @lines) = (at, proof_only(old @lines + added[..done]))
  }
}

inline fn put_face(edit line: [u8], a: Int, b: Int, c: Int, edit numbers: Column) -> Size {
  claim has_put(line, result, old line, 0, "f".bytes + spaced(a) + spaced(b) + spaced(c) + ['\n'])

  line[0] = 'f'
  var end = numbers.put(edit line, 1, a)
  end = numbers.put(edit line, end, b)
  end = numbers.put(edit line, end, c)
  line[end] = '\n'
  end + 1
}

fn Writer.use_material(edit self, material: u32) {
  spec paint = paint_of(material, old @names)
  proved require @is_right()
  claim paint_of(@material, @names) == paint
  claim @at <= @text.size and shows(@text[..@at], @lines, @first_paint, paint)

  if @material == material { return }

  // A file starts with no material, so a model that has none gets no usemtl line.
  if @material is none and @names[material].is_empty() { return }
  @put_named_line("usemtl", @names[material])
  @material = material
}

fn Writer.put_label(edit self, keyword: Str, name: [u8]) {
  spec label = Line.label(keyword.bytes, name)
  proved require @is_right()
  claim @has_added(old self, [label])

  @put_named_line(keyword, name)
  @lines = proof_only(@lines + [label])
}

fn Writer.put_named_line(edit self, keyword: Str, name: [u8]) {
  proved require @at <= @text.size
  claim @has_put(old self, obj_text.named_line(keyword.bytes, name))

  make_room(edit @text, @at, keyword.size + name.size + 2)
  @at = put_bytes(edit @text, @at, keyword)
  if not name.is_empty() { @at = put_bytes(edit @text, @at, " ") }
  @at = put_bytes(edit @text, @at, name)
  @at = put_bytes(edit @text, @at, "\n")
}
