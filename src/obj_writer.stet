// Expands a packed city into a Wavefront OBJ file. The text is passed on a piece at a time, since
// it can be far larger than the packed file.
import io
import ./geometry { Mesh }
import ./packed_reader { PackedFile }
import ./turns { Placement }

const piece_size = 1 << 16

type Writer {
  names: [List<u8>],
  text: List<u8> = [],
  vertices_written: Int = 0,
  material: u32? = none,  // the one that the last usemtl line named
}

// Each copy is an object of its own, so that copies which touch can be found again.
pub fn write(city: PackedFile, add: fn([u8]) fails io.Error) {
  var writer = Writer { names: city.tail.materials.names }
  for library in city.tail.materials.libraries { writer.put_named_line("mtllib", library) }
  if city.header.loose_triangles > 0 {
    writer.put_named_line("o", "loose")
    for stretch in city.loose {
      writer.put_mesh(city.read(stretch), Placement { turn: 0, offset: [0; 3] }, add)
    }

    writer.vertices_written = city.header.loose_corners
  }

  for i, shape in city.tail.shapes {
    for j in 0..shape.copies {
      writer.put_named_line("o", "shape{i + 1}_copy{j + 1}")
      writer.put_mesh(shape.mesh, city.placement(shape, j), add)
      writer.vertices_written += shape.mesh.corners.size
    }
  }

  add(writer.text)
}

fn Writer.put_mesh<E>(edit self, mesh: Mesh, placement: Placement, add: fn([u8]) fails E) {
  for corner in mesh.corners {
    @put_numbers('v', placement.to_city(corner))
    @pass_on_if_full(add)
  }

  first = @vertices_written + 1
  for triangle in mesh.triangles {
    @use_material(triangle.material)
    [a, b, c] = triangle.corners
    @put_numbers('f', [first + a, first + b, first + c])
    @pass_on_if_full(add)
  }

  @pass_on_if_full(add)
}

fn Writer.use_material(edit self, material: u32) {
  if @material == material { return }

  // A file starts with no material, so a model that has none gets no usemtl line.
  if @material is none and @names[material].is_empty() { return }
  @put_named_line("usemtl", @names[material])
  @material = material
}

fn Writer.put_named_line(edit self, keyword: Str, name: [u8]) {
  @text.extend(keyword)
  if not name.is_empty() { @text.push(' ') }
  @text.extend(name)
  @text.push('\n')
}

fn Writer.put_numbers(edit self, keyword: u8, numbers: [Int; 3]) {
  @text.push(keyword)
  for number in numbers {
    @text.push(' ')
    @text.extend_number(number, 10)
  }

  @text.push('\n')
}

fn Writer.pass_on_if_full<E>(edit self, add: fn([u8]) fails E) {
  if @text.size < piece_size { return }
  add(@text)
  @text.clear()
}
