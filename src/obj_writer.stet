// Expands a packed city into a Wavefront OBJ file. The text can be far larger than the packed file,
// so it's cut into pieces, each of which can be made without the others.
import ./geometry { Mesh, Point, Triangle }
import ./packed_reader { PackedFile }
import ./text_buffer { Column, make_room, number_room, put_bytes, put_number }
import ./turns { Placement }

// The first piece is a heading. Then comes one for each stretch of the loose mesh, and the rest
// hold the copies. A copy counts as one line for its name, and one for each corner and triangle.
pub type Expansion {
  loose_starts: List<Material>,
  shape_starts: List<Start>,
  line_count: Size,
  lines_in_piece: Size,
  has_two_blank_names: Bool,
}

// The material that the last usemtl line named.
type Material = u32?

// What has been written before a shape's first copy.
data Start { lines: Size, vertices: Size, material: Material }

pub fn plan(city: PackedFile, lines_in_piece: Size = 1 << 13) -> Expansion {
  names = city.tail.materials.names
  var whole = Expansion {
    loose_starts: [],
    shape_starts: [],
    line_count: 0,
    lines_in_piece,
    has_two_blank_names: names.count(name => name.is_empty()) > 1,
  }

  var vertices: Size = 0, material: Material = none
  if city.header.loose_triangles > 0 {
    vertices = city.header.loose_corners
    for stretch in city.loose {
      whole.loose_starts.push(material)
      material = if whole.has_two_blank_names {
        whole.material_after(material, city.read(stretch).triangles, names)
      } else {
        stretch.last_material
      }
    }
  }

  for shape in city.tail.shapes {
    whole.shape_starts.push(Start { lines: whole.line_count, vertices, material })
    whole.line_count += shape.copies * lines_in_copy(shape.mesh)
    vertices += shape.copies * shape.mesh.corners.size
    if shape.copies > 0 {
      material = whole.material_after(material, shape.mesh.triangles, names)
    }
  }

  whole
}

fn lines_in_copy(shape: Mesh) -> Size { 1 + shape.corners.size + shape.triangles.size }

// Triangles with no material leave a file with no usemtl line yet. That only differs from having
// named their material if a second one is blank too.
fn Expansion.material_after(
  self,
  before: Material,
  triangles: [Triangle],
  names: [List<u8>],
) -> Material {
  last = triangles.last() else return before
  is_still_unnamed = before is none
    and @has_two_blank_names
    and triangles.all(triangle => names[triangle.material].is_empty())
  if is_still_unnamed { none } else { last.material }
}

pub fn Expansion.piece_count(self) -> Size {
  1 + @loose_starts.size + @line_count.ceil_div(@lines_in_piece)
}

pub fn Expansion.piece(self, city: PackedFile, number: Size) -> List<u8> {
  var writer = Writer { names: city.tail.materials.names }
  if number == 0 {
    for library in city.tail.materials.libraries { writer.put_named_line("mtllib", library) }
    if city.header.loose_triangles > 0 { writer.put_named_line("o", "loose") }
  } else if number <= @loose_starts.size {
    stretch = city.read(city.loose[number - 1])
    writer.text.reserve(lines_in_copy(stretch) * usual_line_size)
    writer.material = @loose_starts[number - 1]
    writer.put_corners(stretch.corners, turns.unmoved)
    writer.put_triangles(stretch.triangles, 1)
  } else {
    from = (number - 1 - @loose_starts.size) * @lines_in_piece
    writer.text.reserve(@lines_in_piece * usual_line_size)
    @put_copies(edit writer, city, from, min(from + @lines_in_piece, @line_count))
  }

  writer.text.truncate(writer.at)
  take writer.text
}

// Each copy is an object of its own, so that copies which touch can be found again.
fn Expansion.put_copies(self, edit writer: Writer, city: PackedFile, from: Size, to: Size) {
  var line = from, index = @shape_starts.partition_point(start => start.lines <= from) - 1
  while line < to {
    while @shape_starts.get(index + 1) is some(next) and next.lines <= line { index += 1 }
    start = @shape_starts[index]
    shape = city.tail.shapes[index]
    Mesh { corners, triangles } = shape.mesh
    size = lines_in_copy(shape.mesh)

    // This piece has the copy's lines from `first` up to `end`.
    (number, first) = ((line - start.lines) / size, (line - start.lines) % size)
    end = min(first + to - line, size)
    (first_triangle, end_triangle) =
      (max(first - 1 - corners.size, 0), max(end - 1 - corners.size, 0))
    if line == from {
      before =
        @material_after(start.material, if number > 0 { triangles } else { [] }, writer.names)
      writer.material = @material_after(before, triangles[..first_triangle], writer.names)
    }

    if first == 0 { writer.put_copy_name(index + 1, number + 1) }
    writer.put_corners(
      corners[max(first - 1, 0) - first_triangle..end - 1 - end_triangle],
      city.placement(shape, number),
    )
    writer.put_triangles(
      triangles[first_triangle..end_triangle],
      start.vertices + number * corners.size + 1,
    )
    line += end - first
  }
}

const usual_line_size = 36
const line_room = 2 + 3 * (1 + number_room)

// Room is made for this many lines at a time.
const batch_size = 64

// `text` has been written up to `at`.
type Writer { names: [List<u8>], text: List<u8> = [], at: Size = 0, material: Material = none }

fn Writer.put_copy_name(edit self, shape: Size, number: Size) {
  make_room(edit @text, @at, line_room)
  @at = put_bytes(edit @text, @at, "o shape")
  @at = put_number(edit @text, @at, shape)
  @at = put_bytes(edit @text, @at, "_copy")
  @at = put_number(edit @text, @at, number)
  @at = put_bytes(edit @text, @at, "\n")
}

simd fn Writer.put_corners(edit self, corners: [Point], placement: Placement) {
  var at = @at, xs = Column(), ys = Column(), zs = Column()
  for batch in corners.chunks(batch_size) {
    make_room(edit @text, at, batch_size * line_room)
    edit out = @text[..]
    for corner in batch {
      [x, y, z] = placement.to_city(corner)
      edit line = out[at..at + line_room]
      line[0] = 'v'
      var end = xs.put(edit line, 1, x)
      end = ys.put(edit line, end, y)
      end = zs.put(edit line, end, z)
      line[end] = '\n'
      at += end + 1
    }
  }

  @at = at
}

// `first` is the file's number for the mesh's first corner.
simd fn Writer.put_triangles(edit self, triangles: [Triangle], first: Size) {
  var done: Size = 0, numbers = Column()
  while done < triangles.size {
    material = triangles[done].material
    @use_material(material)
    make_room(edit @text, @at, batch_size * line_room)
    var at = @at
    edit out = @text[..]
    for triangle in triangles[done..].first_items(batch_size) {
      if triangle.material != material { break }
      [a, b, c] = triangle.corners
      edit line = out[at..at + line_room]
      line[0] = 'f'
      var end = numbers.put(edit line, 1, first + a)
      end = numbers.put(edit line, end, first + b)
      end = numbers.put(edit line, end, first + c)
      line[end] = '\n'
      at += end + 1
      done += 1
    }

    @at = at
  }
}

fn Writer.use_material(edit self, material: u32) {
  if @material == material { return }

  // A file starts with no material, so a model that has none gets no usemtl line.
  if @material is none and @names[material].is_empty() { return }
  @put_named_line("usemtl", @names[material])
  @material = material
}

fn Writer.put_named_line(edit self, keyword: Str, name: [u8]) {
  make_room(edit @text, @at, keyword.size + name.size + 2)
  @at = put_bytes(edit @text, @at, keyword)
  if not name.is_empty() { @at = put_bytes(edit @text, @at, " ") }
  @at = put_bytes(edit @text, @at, name)
  @at = put_bytes(edit @text, @at, "\n")
}
