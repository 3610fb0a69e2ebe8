// Reads a packed file, as FORMAT.md describes it, and refuses one that can't be expanded.
import crc
import cursor { Cursor }
import ./geometry { Materials, Mesh, Point, Triangle, max_coordinate }
import ./packed { Frame, Packed, Shared, Width }
import ./turns { Placement, Turn }

pub table Damage | message: Str {
  not_packed     | "this isn't a packed city"
  bad_checksum   | "the file is damaged or incomplete: its checksum is wrong"
  truncated      | "the file has less in it than its counts say"
  bad_width      | "the file's coordinates are neither 4 nor 8 bytes wide"
  far_corner     | "the file has a coordinate of more than 18 digits"
  bad_triangle   | "the file has a triangle whose corner or material doesn't exist"
  bad_turn       | "the file has a turn that doesn't exist"
  bad_names      | "the file's names of materials are malformed"
}

pub fn decode(file: [u8]) -> Packed fails Damage {
  claim never panics
  claim if succeeds { is_consistent(result) }

  if not file.starts_with(packed.magic) { fail :not_packed }
  body_end = file.size - packed.checksum_size
  if body_end < packed.magic.size or file.le32(body_end) != crc.crc32(0, file[..body_end]) {
    fail :bad_checksum
  }

  var input = cursor.new(file[packed.magic.size..body_end])
  read_city(edit input) catch cursor.Error(_) { fail :truncated }
}

// Whether every triangle's corners and material exist.
spec fn is_consistent(city: Packed) -> Bool {
  is_whole(city.loose, city.materials.names.size)
    and every shared in city.shapes { is_whole(shared.shape, city.materials.names.size) }
}

spec fn is_whole(mesh: Mesh, material_count: Int) -> Bool {
  every triangle in mesh.triangles {
    triangle.material < material_count
      and every i in 0..3 { triangle.corners[i] < mesh.corners.size }
  }
}

fn read_city(edit input: Cursor) -> Packed {
  claim if succeeds { is_consistent(result) }

  frame = read_frame(edit input)
  material_count = input.le32()
  shape_count = input.le32()
  loose = read_mesh(edit input, frame, material_count)
  if not loose.corners.all(corner => is_in_range(corner)) { fail Damage.far_corner }
  var shapes = List<Shared>()
  for _ in 0..shape_count { shapes.push(read_shared(edit input, frame, material_count)) }
  Packed { frame, materials: read_names(input.rest, material_count), loose, shapes }
}

fn read_frame(edit input: Cursor) -> Frame {
  size = input.le32()
  width = Width.all.first_where(each => each.coordinate_size == size) else fail Damage.bad_width
  origin = [Int.wrap(input.le64()), Int.wrap(input.le64()), Int.wrap(input.le64())]
  if not is_in_range(origin) { fail Damage.far_corner }
  Frame { origin, width }
}

fn read_shared(edit input: Cursor, frame: Frame, material_count: u32) -> Shared {
  claim if succeeds { is_whole(result.shape, material_count) }

  shape = read_mesh(edit input, Frame { origin: [0; 3], width: frame.width }, material_count)
  bounds = geometry.bounds_of(shape.corners)
  var placements = List<Placement>()
  for _ in 0..input.le32() {
    turn = Turn.of(input.le32()) else fail Damage.bad_turn
    placement = Placement { turn, offset: read_point(edit input, frame) }

    // Every placed corner is between these two.
    if not (is_in_range(placement.to_city(bounds.low))
        and is_in_range(placement.to_city(bounds.high))) {
      fail Damage.far_corner
    }

    placements.push(placement)
  }

  Shared { shape, placements }
}

// The lists grow only as items are read, so a false count can't use up the memory.
fn read_mesh(edit input: Cursor, frame: Frame, material_count: u32) -> Mesh {
  require is_in_range(frame.origin)
  claim if succeeds {
    every corner in result.corners { geometry.is_small(corner) }
  }

  corner_count = input.le32()
  triangle_count = input.le32()
  var mesh = Mesh {}
  for _ in 0..corner_count { mesh.corners.push(read_point(edit input, frame)) }
  for _ in 0..triangle_count {
    corners = [input.le32(), input.le32(), input.le32()]
    material = input.le32()
    if corners.any(corner => corner >= corner_count) or material >= material_count {
      fail Damage.bad_triangle
    }

    mesh.triangles.push(Triangle { corners, material })
  }

  mesh
}

fn read_point(edit input: Cursor, frame: Frame) -> Point {
  [
    frame.origin[0] + read_distance(edit input, frame.width),
    frame.origin[1] + read_distance(edit input, frame.width),
    frame.origin[2] + read_distance(edit input, frame.width),
  ]
}

fn read_distance(edit input: Cursor, width: Width) -> Int {
  distance = match width {
    :narrow => u64(input.le32())
    :wide => input.le64()
  }

  if distance > 2 * max_coordinate { fail Damage.far_corner }
  Int(distance)
}

fn is_in_range(point: Point) -> Bool {
  point.all(coordinate => -max_coordinate <= coordinate <= max_coordinate)
}

fn read_names(text: [u8], material_count: u32) -> Materials {
  // A carriage return could start a line of its own in the expanded file.
  if text.has('\r') or not (text.is_empty() or text.ends_with("\n")) { fail Damage.bad_names }
  var names = text.lines().map(name => name.list())
  if names.size < material_count { fail Damage.bad_names }
  libraries = names.split_off(material_count)
  Materials { names, libraries }
}
