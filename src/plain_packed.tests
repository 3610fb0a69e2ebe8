// Writes and reads a whole packed file in order, a number at a time, for tests to compare with.
import crc
import cursor { Cursor }
import ./decoder { Damage }
import ./geometry { Materials, Mesh, Point, Triangle, max_coordinate }
import ./packed { Frame, Width }
import ./turns { Placement, Turn }

pub data Shared { shape: Mesh, placements: List<Placement> }

// The corners of `loose` and the offsets of placements are in the city's own coordinates.
pub data Packed { frame: Frame, materials: Materials, loose: Mesh, shapes: List<Shared> }

pub fn encode(city: Packed) -> List<u8> {
  var out = List<u8>()
  out.extend(packed.magic)
  out.put_le32(u32(city.frame.width.coordinate_size))
  for coordinate in city.frame.origin { out.put_le_i64(coordinate) }
  out.put_le32(u32(city.materials.names.size))
  out.put_le32(u32(city.shapes.size))
  put_mesh(edit out, city.loose, city.frame)
  for shared in city.shapes { put_shared(edit out, shared, city.frame) }

  put_names(edit out, city.materials.names)
  put_names(edit out, city.materials.libraries)
  out.put_le32(crc.crc32(0, out))
  out
}

fn put_shared(edit out: List<u8>, shared: Shared, frame: Frame) {
  put_mesh(edit out, shared.shape, Frame { origin: [0; 3], width: frame.width })
  out.put_le32(u32(shared.placements.size))
  for placement in shared.placements {
    out.put_le32(u32(placement.turn))
    put_point(edit out, placement.offset, frame)
  }
}

fn put_mesh(edit out: List<u8>, mesh: Mesh, frame: Frame) {
  out.put_le32(u32(mesh.corners.size))
  out.put_le32(u32(mesh.triangles.size))
  for corner in mesh.corners { put_point(edit out, corner, frame) }
  for triangle in mesh.triangles {
    for corner in triangle.corners { out.put_le32(corner) }
    out.put_le32(triangle.material)
  }
}

fn put_point(edit out: List<u8>, point: Point, frame: Frame) {
  for distance in geometry.difference(point, frame.origin) {
    match frame.width {
      :narrow => out.put_le32(u32(distance))
      :wide => out.put_le64(u64(distance))
    }
  }
}

fn put_names(edit out: List<u8>, names: [List<u8>]) {
  for name in names {
    out.extend(name)
    out.push('\n')
  }
}

pub fn decode(file: [u8]) -> Packed fails Damage {
  if not file.starts_with(packed.magic) { fail :not_packed }
  body_end = file.size - packed.checksum_size
  if body_end < packed.magic.size or file.le32(body_end) != crc.crc32(0, file[..body_end]) {
    fail :bad_checksum
  }

  var input = cursor.new(file[packed.magic.size..body_end])
  read_city(edit input) catch cursor.Error(_) { fail :truncated }
}

fn read_city(edit input: Cursor) -> Packed {
  frame = read_frame(edit input)
  material_count = input.le32()
  shape_count = input.le32()
  loose = read_mesh(edit input, frame, material_count)
  if not loose.corners.all(corner => is_in_range(corner)) { fail Damage.far_corner }
  var shapes = List<Shared>()
  for _ in 0..shape_count { shapes.push(read_shared(edit input, frame, material_count)) }
  Packed { frame, materials: read_names(input.rest, material_count), loose, shapes }
}

fn read_frame(edit input: Cursor) -> Frame {
  size = input.le32()
  width = Width.all.first_where(each => each.coordinate_size == size) else fail Damage.bad_width
  origin = [Int.wrap(input.le64()), Int.wrap(input.le64()), Int.wrap(input.le64())]
  if not is_in_range(origin) { fail Damage.far_corner }
  Frame { origin, width }
}

fn read_shared(edit input: Cursor, frame: Frame, material_count: u32) -> Shared {
  shape = read_mesh(edit input, Frame { origin: [0; 3], width: frame.width }, material_count)
  bounds = geometry.bounds_of(shape.corners)
  var placements = List<Placement>()
  for _ in 0..input.le32() {
    turn = Turn.of(input.le32()) else fail Damage.bad_turn
    placement = Placement { turn, offset: read_point(edit input, frame) }

    // Every placed corner is between these two.
    if not (is_in_range(placement.to_city(bounds.low))
        and is_in_range(placement.to_city(bounds.high))) {
      fail Damage.far_corner
    }

    placements.push(placement)
  }

  Shared { shape, placements }
}

// The lists grow only as items are read, so a false count can't use up the memory.
fn read_mesh(edit input: Cursor, frame: Frame, material_count: u32) -> Mesh {
  corner_count = input.le32()
  triangle_count = input.le32()
  var mesh = Mesh {}
  for _ in 0..corner_count { mesh.corners.push(read_point(edit input, frame)) }
  for _ in 0..triangle_count {
    corners = [input.le32(), input.le32(), input.le32()]
    material = input.le32()
    if corners.any(corner => corner >= corner_count) or material >= material_count {
      fail Damage.bad_triangle
    }

    mesh.triangles.push(Triangle { corners, material })
  }

  mesh
}

fn read_point(edit input: Cursor, frame: Frame) -> Point {
  [
    frame.origin[0] + read_distance(edit input, frame.width),
    frame.origin[1] + read_distance(edit input, frame.width),
    frame.origin[2] + read_distance(edit input, frame.width),
  ]
}

fn read_distance(edit input: Cursor, width: Width) -> Int {
  distance = match width {
    :narrow => u64(input.le32())
    :wide => input.le64()
  }

  if distance > 2 * max_coordinate { fail Damage.far_corner }
  Int(distance)
}

fn is_in_range(point: Point) -> Bool {
  point.all(coordinate => -max_coordinate <= coordinate <= max_coordinate)
}

fn read_names(text: [u8], material_count: u32) -> Materials {
  // A carriage return could start a line of its own in the expanded file.
  if text.has('\r') or not (text.is_empty() or text.ends_with("\n")) { fail Damage.bad_names }
  var names = text.lines().map(name => name.list())
  if names.size < material_count { fail Damage.bad_names }
  libraries = names.split_off(material_count)
  Materials { names, libraries }
}
