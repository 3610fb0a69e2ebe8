part of format

pub proof fn corners_join(a: [u8], these: [Spot], b: [u8], those: [Spot], frame: Frame) {
  require spells_corners(a, these, frame), spells_corners(b, those, frame)
  claim spells_corners(a + b, these + those, frame)
}

pub proof fn triangles_join(a: [u8], these: [Triangle], b: [u8], those: [Triangle]) {
  require spells_triangles(a, these), spells_triangles(b, those)
  claim spells_triangles(a + b, these + those)
}

pub proof fn shapes_join(a: [u8], these: [Shape], b: [u8], those: [Shape], frame: Frame) {
  require spells_shapes(a, these, frame), spells_shapes(b, those, frame)
  decreases those.size
  claim spells_shapes(a + b, these + those, frame)

  last = those.last() else return
  (at, others) = (b.size - last.size(frame.width), those[..those.size - 1])
  shapes_join(a, these, b[..at], others, frame)
}

pub proof fn one_more_shape(a: [u8], shapes: [Shape], b: [u8], shape: Shape, frame: Frame) {
  require spells_shapes(a, shapes, frame), spells_shape(b, shape, frame)
  claim spells_shapes(a + b, shapes + [shape], frame)
}

pub proof fn names_read_back(names: [List<u8>]) {
  require every name in names { is_one_line(name) }
  decreases names.size
  claim names.flat_map(name => name + ['\n']).line_list() == names

  first = names.first() else return
  rest = names[1..].flat_map(name => name + ['\n'])
  names_read_back(names[1..])
  flat_map_join(names[..1], names[1..], name => name + ['\n'])
  prove names.flat_map(name => name + ['\n']) == first + ['\n'] + rest
}

pub proof fn mesh_is_at(
  bytes: [u8],
  from: Int,
  triangles_at: Int,
  to: Int,
  mesh: Mesh,
  width: Width,
) {
  require 0 <= from, from + 8 <= triangles_at <= to <= bytes.size
  require bytes.load_le32(from) == mesh.corners.size,
    bytes.load_le32(from + 4) == mesh.triangles.size
  require spells_corners(bytes[from + 8..triangles_at], surface.spots(mesh.corners), Frame {
    origin: [0; 3],
    width,
  })

  require spells_triangles(bytes[triangles_at..to], mesh.triangles)
  claim spells_mesh(bytes[from..to], mesh, width)
}

pub proof fn shape_is_at(
  bytes: [u8],
  from: Int,
  count_at: Int,
  to: Int,
  shape: Shape,
  frame: Frame,
) {
  require 0 <= from <= count_at, count_at + 4 <= to <= bytes.size
  require spells_mesh(bytes[from..count_at], shape.mesh, frame.width)
  require bytes.load_le32(count_at) == shape.placements.size
  require spells_placements(bytes[count_at + 4..to], shape.placements, frame)
  claim spells_shape(bytes[from..to], shape, frame)
}

proof fn shape_is_unique(bytes: [u8], a: Int, one: Shape, b: Int, other: Shape, frame: Frame) {
  require 0 <= a <= bytes.size, spells_shape(bytes[..a], one, frame)
  require 0 <= b <= bytes.size, spells_shape(bytes[..b], other, frame)
  claim one == other
}

proof fn shapes_are_unique(
  bytes: [u8],
  a: Int,
  these: [Shape],
  b: Int,
  those: [Shape],
  frame: Frame,
) {
  require 0 <= a <= bytes.size, spells_shapes(bytes[..a], these, frame)
  require 0 <= b <= bytes.size, spells_shapes(bytes[..b], those, frame)
  require these.size == those.size
  decreases these.size
  claim these == those

  if these.is_empty() { return }
  count = these.size - 1
  at = a - these[count].size(frame.width)
  shapes_are_unique(
    bytes,
    at,
    these[..count],
    b - those[count].size(frame.width),
    those[..count],
    frame,
  )
  shape_is_unique(bytes[at..], a - at, these[count], b - at, those[count], frame)
}

// The same as `spells`, cut where a reader cuts it.
pub spec fn spells_in_parts(body: [u8], city: City) -> Bool {
  City { frame, materials, corners, triangles, shapes } = city
  triangles_at = 52 + corners.size * corner_size(frame.width)
  tail_at = triangles_at + 16 * triangles.size
  tail_at <= body.size
    and spells_header(
      body[..52],
      frame,
      materials.names.size,
      shapes.size,
      corners.size,
      triangles.size,
    )
    and spells_corners(body[52..triangles_at], corners, frame)
    and spells_triangles(body[triangles_at..tail_at], triangles)
    and spells_tail(body[tail_at..], shapes, materials, frame)
}

pub spec fn spells_tail(bytes: [u8], shapes: [Shape], materials: Materials, frame: Frame) -> Bool {
  at = shapes_size(shapes, frame.width)
  0 <= at <= bytes.size
    and spells_shapes(bytes[..at], shapes, frame)
    and spells_names(bytes[at..], materials)
}

pub proof fn parts_spell_the_whole(body: [u8], city: City) {
  claim spells(body, city) == spells_in_parts(body, city)
}

pub proof fn city_is_unique(body: [u8], one: City, other: City) {
  require spells(body, one), spells(body, other)
  claim one == other

  parts_spell_the_whole(body, one)
  parts_spell_the_whole(body, other)
  frame = one.frame
  triangles_at = 52 + one.corners.size * corner_size(frame.width)
  tail_at = triangles_at + 16 * one.triangles.size
  shapes_are_unique(
    body[tail_at..],
    shapes_size(one.shapes, frame.width),
    one.shapes,
    shapes_size(other.shapes, frame.width),
    other.shapes,
    frame,
  )
}
