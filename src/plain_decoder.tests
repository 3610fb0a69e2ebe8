// Reads a whole packed file in order, a number at a time, for tests to compare with.
import crc
import cursor { Cursor }
import ./decoder { Damage }
import ./geometry { Materials, Mesh, Point, Triangle, max_coordinate }
import ./packed { Frame, Packed, Shared, Width }
import ./turns { Placement, Turn }

pub fn decode(file: [u8]) -> Packed fails Damage {
  if not file.starts_with(packed.magic) { fail :not_packed }
  body_end = file.size - packed.checksum_size
  if body_end < packed.magic.size or file.le32(body_end) != crc.crc32(0, file[..body_end]) {
    fail :bad_checksum
  }

  var input = cursor.new(file[packed.magic.size..body_end])
  read_city(edit input) catch cursor.Error(_) { fail :truncated }
}

fn read_city(edit input: Cursor) -> Packed {
  frame = read_frame(edit input)
  material_count = input.le32()
  shape_count = input.le32()
  loose = read_mesh(edit input, frame, material_count)
  if not loose.corners.all(corner => is_in_range(corner)) { fail Damage.far_corner }
  var shapes = List<Shared>()
  for _ in 0..shape_count { shapes.push(read_shared(edit input, frame, material_count)) }
  Packed { frame, materials: read_names(input.rest, material_count), loose, shapes }
}

fn read_frame(edit input: Cursor) -> Frame {
  size = input.le32()
  width = Width.all.first_where(each => each.coordinate_size == size) else fail Damage.bad_width
  origin = [Int.wrap(input.le64()), Int.wrap(input.le64()), Int.wrap(input.le64())]
  if not is_in_range(origin) { fail Damage.far_corner }
  Frame { origin, width }
}

fn read_shared(edit input: Cursor, frame: Frame, material_count: u32) -> Shared {
  shape = read_mesh(edit input, Frame { origin: [0; 3], width: frame.width }, material_count)
  bounds = geometry.bounds_of(shape.corners)
  var placements = List<Placement>()
  for _ in 0..input.le32() {
    turn = Turn.of(input.le32()) else fail Damage.bad_turn
    placement = Placement { turn, offset: read_point(edit input, frame) }

    // Every placed corner is between these two.
    if not (is_in_range(placement.to_city(bounds.low))
        and is_in_range(placement.to_city(bounds.high))) {
      fail Damage.far_corner
    }

    placements.push(placement)
  }

  Shared { shape, placements }
}

// The lists grow only as items are read, so a false count can't use up the memory.
fn read_mesh(edit input: Cursor, frame: Frame, material_count: u32) -> Mesh {
  corner_count = input.le32()
  triangle_count = input.le32()
  var mesh = Mesh {}
  for _ in 0..corner_count { mesh.corners.push(read_point(edit input, frame)) }
  for _ in 0..triangle_count {
    corners = [input.le32(), input.le32(), input.le32()]
    material = input.le32()
    if corners.any(corner => corner >= corner_count) or material >= material_count {
      fail Damage.bad_triangle
    }

    mesh.triangles.push(Triangle { corners, material })
  }

  mesh
}

fn read_point(edit input: Cursor, frame: Frame) -> Point {
  [
    frame.origin[0] + read_distance(edit input, frame.width),
    frame.origin[1] + read_distance(edit input, frame.width),
    frame.origin[2] + read_distance(edit input, frame.width),
  ]
}

fn read_distance(edit input: Cursor, width: Width) -> Int {
  distance = match width {
    :narrow => u64(input.le32())
    :wide => input.le64()
  }

  if distance > 2 * max_coordinate { fail Damage.far_corner }
  Int(distance)
}

fn is_in_range(point: Point) -> Bool {
  point.all(coordinate => -max_coordinate <= coordinate <= max_coordinate)
}

fn read_names(text: [u8], material_count: u32) -> Materials {
  // A carriage return could start a line of its own in the expanded file.
  if text.has('\r') or not (text.is_empty() or text.ends_with("\n")) { fail Damage.bad_names }
  var names = text.lines().map(name => name.list())
  if names.size < material_count { fail Damage.bad_names }
  libraries = names.split_off(material_count)
  Materials { names, libraries }
}
