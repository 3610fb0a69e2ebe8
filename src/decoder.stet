// Decodes the parts of a packed file, as FORMAT.md describes them, and refuses any that can't be
// expanded. packed_reader.stet fetches their bytes.
import cursor { Cursor }
import ./format
import ./geometry { Materials, Mesh, Point, Triangle, is_in_range, max_coordinate }
import ./packed { Frame, Width, triangle_size }
import ./surface { spot }
import ./turns { Placement, Turn }

pub table Damage | message: Str {
  not_packed     | "this isn't a packed city"
  bad_checksum   | "the file is damaged or incomplete: its checksum is wrong"
  truncated      | "the file has less in it than its counts say"
  bad_width      | "the file's coordinates are neither 4 nor 8 bytes wide"
  far_corner     | "the file has a coordinate of more than 18 digits"
  bad_triangle   | "the file has a triangle whose corner or material doesn't exist"
  bad_turn       | "the file has a turn that doesn't exist"
  bad_names      | "the file's names of materials are malformed"
}

// All that comes before the loose mesh's corners.
pub data Header {
  frame: Frame,
  material_count: u32,
  shape_count: u32,
  loose_corners: u32,
  loose_triangles: u32,
} where is_in_range(frame.origin)

pub fn Header.triangles_at(self) -> Size {
  packed.loose_start + @loose_corners * @frame.width.corner_size()
}

pub fn Header.tail_at(self) -> Size { @triangles_at() + Int(@loose_triangles) * triangle_size }

pub spec fn Header.is_spelled_by(self, bytes: [u8]) -> Bool {
  format.spells_header(
    bytes, @frame, @material_count, @shape_count, @loose_corners, @loose_triangles,
  )
}

// All that comes after the loose mesh. The placements are left in `bytes`, where they're smallest.
pub data Tail { bytes: List<u8>, shapes: List<Shape>, materials: Materials }

pub data Shape { mesh: Mesh, copies: Size, placements_at: Size }

pub spec fn Tail.content(self, frame: Frame) -> List<format.Shape> {
  @shapes.map(shape => shape.content(@bytes, frame))
}

pub spec fn Shape.content(self, bytes: [u8], frame: Frame) -> format.Shape {
  format.Shape {
    mesh: @mesh,
    placements: range_list(0, @copies).map(
      i => placement_at(bytes, @placements_at + i * format.placement_size(frame.width), frame)
    ),
  }
}

spec fn placement_at(bytes: [u8], at: Int, frame: Frame) -> format.Placement {
  end = at + format.placement_size(frame.width)
  found = if 0 <= at and end <= bytes.size {
    format.placement_in(bytes[at..end], frame)
  } else {
    none
  }

  found else format.Placement { turn: 0, offset: spot([0; 3]) }
}

// Reads what follows the magic.
pub fn read_header(bytes: [u8]) -> Header fails Damage {
  claim never panics
  claim if succeeds {
    bytes.size >= 44 and result.is_spelled_by(packed.magic.bytes + bytes[..44])
  }

  var input = cursor.new(bytes)
  (Header {
    frame: read_frame(edit input),
    material_count: input.le32(),
    shape_count: input.le32(),
    loose_corners: input.le32(),
    loose_triangles: input.le32(),
  }) catch cursor.Error(_) {
    fail :truncated
  }
}

fn read_frame(edit input: Cursor) -> Frame {
  size = input.le32()
  width = Width.all.first_where(each => each.coordinate_size == size) else fail Damage.bad_width
  origin = [Int.wrap(input.le64()), Int.wrap(input.le64()), Int.wrap(input.le64())]
  if not is_in_range(origin) { fail Damage.far_corner }
  Frame { origin, width }
}

pub fn read_corners(bytes: [u8], frame: Frame) -> List<Point> fails Damage {
  require is_in_range(frame.origin)
  claim never panics
  claim if succeeds {
    every corner in result { geometry.is_small(corner) }
  }

  claim if succeeds and bytes.size % frame.width.corner_size() == 0 {
    format.spells_corners(bytes, surface.spots(result), frame)
  }

  size = frame.width.corner_size()
  check_cut_point(bytes.last_items(bytes.size % size), frame.width)
  List.filled_by(bytes.size / size, i => read_point(bytes, i * size, frame))
}

pub fn read_triangles(bytes: [u8], corner_count: u32, material_count: u32) -> List<Triangle>
    fails Damage {
  claim never panics
  claim if succeeds { all_exist(result, corner_count, material_count) }
  claim if succeeds { result.size == bytes.size / triangle_size }
  claim if succeeds and bytes.size % triangle_size == 0 { format.spells_triangles(bytes, result) }

  List.filled_by(bytes.size / triangle_size, i => {
    at = i * triangle_size
    (a, b, c) = (bytes.load_le32(at), bytes.load_le32(at + 4), bytes.load_le32(at + 8))
    material = bytes.load_le32(at + 12)
    if max(a, max(b, c)) >= corner_count or material >= material_count { fail Damage.bad_triangle }
    Triangle { corners: [a, b, c], material }
  })
}

// Whether every triangle's corners and material exist.
pub spec fn all_exist(triangles: [Triangle], corner_count: Int, material_count: Int) -> Bool {
  every triangle in triangles {
    triangle.material < material_count and every i in 0..3 { triangle.corners[i] < corner_count }
  }
}

// Whether the tail has what the header counts, and each shape can be expanded.
pub spec fn is_consistent(tail: Tail, header: Header) -> Bool {
  tail.materials.names.size == header.material_count
    and tail.shapes.size == header.shape_count
    and format.spells_tail(tail.bytes, tail.content(header.frame), tail.materials, header.frame)
    and every shape in tail.shapes { is_whole(shape, tail.bytes, header) }
}

pub spec fn is_whole(shape: Shape, bytes: [u8], header: Header) -> Bool {
  all_exist(shape.mesh.triangles, shape.mesh.corners.size, header.material_count)
    and are_placements(bytes, shape.placements_at, shape.copies, header.frame.width)
}

spec fn are_placements(bytes: [u8], at: Int, count: Int, width: Width) -> Bool {
  every i in 0..count { is_placement(bytes, at + i * width.placement_size(), width) }
}

spec fn is_placement(bytes: [u8], at: Int, width: Width) -> Bool {
  0 <= at <= bytes.size - width.placement_size()
    and bytes.load_le32(at) < turns.turn_count
    and (width == :narrow
      or every axis in 0..3 { bytes.load_le64(at + 4 + 8 * axis) <= 2 * max_coordinate })
}

pub fn read_tail(take bytes: List<u8>, header: Header) -> Tail fails Damage {
  claim never panics
  claim if succeeds { is_consistent(result, header) and result.bytes == old bytes }

  var at: Size = 0, shapes = List<Shape>()
  for _ in 0..header.shape_count {
    spec done = shapes.map(shape => shape.content(bytes, header.frame))

    invariant at <= bytes.size and format.spells_shapes(bytes[..at], done, header.frame)
    invariant every shape in shapes { is_whole(shape, bytes, header) }

    spec was = at
    spec earlier = done
    shape = read_shape(bytes, edit at, header)
    proof format.one_more_shape(
      bytes[..was],
      earlier,
      bytes[was..at],
      shape.content(bytes, header.frame),
      header.frame,
    )
    shapes.push(shape)
  }

  materials = read_names(bytes[at..], header.material_count)
  Tail { bytes, shapes, materials }
}

pub inline fn Tail.placement(self, shape: Shape, number: Size, frame: Frame) -> Placement {
  proved require is_in_range(frame.origin) and number < shape.copies
  proved require are_placements(@bytes, shape.placements_at, shape.copies, frame.width)
  claim never panics
  claim shape.content(@bytes, frame).placements[number]
    == format.Placement { turn: result.turn, offset: spot(result.offset) }

  at = shape.placements_at + number * frame.width.placement_size()
  prove is_placement(@bytes, at, frame.width)
  read_placement(@bytes, at, frame) catch _ { panic("read_tail has checked every placement") }
}

fn read_shape(bytes: [u8], edit at: Size, header: Header) -> Shape fails Damage {
  claim if succeeds { at <= bytes.size and is_whole(result, bytes, header) }
  claim if succeeds {
    old at <= at
      and format.spells_shape(bytes[old at..at], result.content(bytes, header.frame), header.frame)
  }

  frame = header.frame
  corner_count = read_count(bytes, edit at)
  triangle_count = read_count(bytes, edit at)
  corners = read_array(bytes, edit at, corner_count * frame.width.corner_size(), array => {
    read_corners(array, Frame { origin: [0; 3], width: frame.width })
  })

  spec triangles_at = at
  triangles = read_array(bytes, edit at, Int(triangle_count) * triangle_size, array => {
    read_triangles(array, corner_count, header.material_count)
  })

  proof format.mesh_is_at(bytes, old at, triangles_at, at, Mesh { corners, triangles }, frame.width)
  copies = read_count(bytes, edit at)
  placements_at = at
  read_array(bytes, edit at, copies * frame.width.placement_size(), array => {
    check_placements(array, geometry.bounds_of(corners), frame)
  })

  shape = Shape { mesh: Mesh { corners, triangles }, copies, placements_at }
  proof placements_are_spelled(shape, bytes, at, frame)
  proof format.shape_is_at(bytes, old at, placements_at - 4, at, shape.content(bytes, frame), frame)
  shape
}

fn read_count(bytes: [u8], edit at: Size) -> u32 fails Damage {
  count = bytes.le32(at) else fail :truncated
  at += packed.count_size
  count
}

// Only the bytes that are there get decoded, so a false count can't use up the memory.
inline fn read_array<T: Owned>(
  bytes: [u8],
  edit at: Size,
  size: Size,
  decode: fn([u8]) -> T fails Damage,
) -> T fails Damage {
  array = bytes[at..].first_items(size)
  items = decode(array)
  if array.size < size { fail :truncated }
  at += size
  items
}

fn check_placements(bytes: [u8], shape: geometry.Bounds, frame: Frame) fails Damage {
  claim if succeeds {
    are_placements(bytes, 0, bytes.size / frame.width.placement_size(), frame.width)
  }

  // A narrow corner and a narrow offset can't take a copy far from the origin.
  has_room = frame.width == :narrow and frame.origin.all(x => x.abs() < max_coordinate - (1 << 33))
  size = frame.width.placement_size()
  for i in 0..bytes.size / size {
    placement = read_placement(bytes, i * size, frame)
    if has_room { continue }

    // Every placed corner is between these two.
    if not (is_in_range(placement.to_city(shape.low))
        and is_in_range(placement.to_city(shape.high))) {
      fail :far_corner
    }
  }

  cut = bytes.last_items(bytes.size % size)
  if Turn.of(cut.le32(0) else return) is none { fail :bad_turn }
  check_cut_point(cut[4..], frame.width)
}

// The first damage is the one that's reported, even if it's in a point that the file ends inside.
fn check_cut_point(bytes: [u8], width: Width) fails Damage {
  if width == :narrow { return }
  for i in 0..bytes.size / 8 { _ = read_wide(bytes, 8 * i) }
}

inline fn read_placement(bytes: [u8], at: Size, frame: Frame) -> Placement fails Damage {
  claim if at + frame.width.placement_size() <= bytes.size {
    succeeds == is_placement(bytes, at, frame.width)
  }

  turn = Turn.of(bytes.load_le32(at)) else fail :bad_turn
  Placement { turn, offset: read_point(bytes, at + 4, frame) }
}

inline fn read_point(bytes: [u8], at: Size, frame: Frame) -> Point fails Damage {
  claim if succeeds {
    at + frame.width.corner_size() <= bytes.size
      and format.corner_in(bytes[at..at + frame.width.corner_size()], frame) == spot(result)
  }

  [x, y, z] = frame.origin
  match frame.width {
    :narrow => [x + bytes.load_le32(at), y + bytes.load_le32(at + 4), z + bytes.load_le32(at + 8)]
    :wide => [x + read_wide(bytes, at), y + read_wide(bytes, at + 8), z + read_wide(bytes, at + 16)]
  }
}

inline fn read_wide(bytes: [u8], at: Size) -> Int fails Damage {
  distance = bytes.load_le64(at)
  if distance > 2 * max_coordinate { fail :far_corner }
  Int(distance)
}

fn read_names(text: [u8], material_count: u32) -> Materials {
  claim if succeeds {
    format.spells_names(text, result) and result.names.size == material_count
  }

  // A carriage return could start a line of its own in the expanded file.
  if text.has('\r') or not (text.is_empty() or text.ends_with("\n")) { fail Damage.bad_names }
  var names = text.lines().map(name => name.list())
  if names.size < material_count { fail Damage.bad_names }
  libraries = names.split_off(material_count)
  Materials { names, libraries }
}

proof fn placements_are_spelled(shape: Shape, bytes: [u8], end: Int, frame: Frame) {
  spec size = format.placement_size(frame.width)

  require end == shape.placements_at + shape.copies * size, end <= bytes.size

  claim format.spells_placements(
    bytes[shape.placements_at..end],
    shape.content(bytes, frame).placements,
    frame,
  )
}
