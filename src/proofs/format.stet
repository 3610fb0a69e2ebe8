part of format

proof fn rows_join(a: [u8], b: [u8], first: Int, second: Int, size: Int) {
  require size is 12 | 16 | 24 | 28, a.size == first * size, b.size == second * size
  claim every i in 0..first + second {
    row(a + b, i, size) == if i < first { row(a, i, size) } else { row(b, i - first, size) }
  } by {
    cases size
  }
}

pub proof fn corners_join(a: [u8], these: [Spot], b: [u8], those: [Spot], frame: Frame) {
  require spells_corners(a, these, frame), spells_corners(b, those, frame)
  claim spells_corners(a + b, these + those, frame)

  rows_join(a, b, these.size, those.size, corner_size(frame.width))
}

pub proof fn triangles_join(a: [u8], these: [Triangle], b: [u8], those: [Triangle]) {
  require spells_triangles(a, these), spells_triangles(b, those)
  claim spells_triangles(a + b, these + those)

  rows_join(a, b, these.size, those.size, 16)
}

pub proof fn placements_join(
  a: [u8],
  these: [Placement],
  b: [u8],
  those: [Placement],
  frame: Frame,
) {
  require spells_placements(a, these, frame), spells_placements(b, those, frame)
  claim spells_placements(a + b, these + those, frame)

  rows_join(a, b, these.size, those.size, placement_size(frame.width))
}

pub proof fn shapes_join(a: [u8], these: [Shape], b: [u8], those: [Shape], frame: Frame) {
  require spells_shapes(a, these, frame), spells_shapes(b, those, frame)
  decreases those.size
  claim spells_shapes(a + b, these + those, frame)

  last = those.last() else return
  (at, others) = (b.size - last.size(frame.width), those[..those.size - 1])
  shapes_join(a, these, b[..at], others, frame)
  one_more_shape(a + b[..at], these + others, b[at..], last, frame)
  prove a + b[..at] + b[at..] == a + b and these + others + [last] == these + those
}

pub proof fn one_more_shape(a: [u8], shapes: [Shape], b: [u8], shape: Shape, frame: Frame) {
  require spells_shapes(a, shapes, frame), spells_shape(b, shape, frame)
  claim spells_shapes(a + b, shapes + [shape], frame)
}

pub proof fn names_read_back(names: [List<u8>]) {
  require every name in names { is_one_line(name) }
  decreases names.size
  claim names.flat_map(name => name + ['\n']).line_list() == names

  first = names.first() else return
  rest = names[1..].flat_map(name => name + ['\n'])
  names_read_back(names[1..])
  flat_map_join(names[..1], names[1..], name => name + ['\n'])
  prove names.flat_map(name => name + ['\n']) == first + ['\n'] + rest
  first_line_reads_back(first, rest)
}

proof fn first_line_reads_back(line: [u8], rest: [u8]) {
  require is_one_line(line)

  spec text = line + ['\n'] + rest
  claim text.line_list() == [line][..] + rest.line_list()

  prove text[line.size] == '\n' and text.find_or_end('\n') == line.size
  prove text[..line.size] == line and text[line.size + 1..] == rest
}

pub proof fn mesh_is_at(
  bytes: [u8],
  from: Int,
  triangles_at: Int,
  to: Int,
  mesh: Mesh,
  width: Width,
) {
  require 0 <= from, from + 8 <= triangles_at <= to <= bytes.size
  require bytes.load_le32(from) == mesh.corners.size,
    bytes.load_le32(from + 4) == mesh.triangles.size
  require spells_corners(bytes[from + 8..triangles_at], surface.spots(mesh.corners), Frame {
    origin: [0; 3],
    width,
  })

  require spells_triangles(bytes[triangles_at..to], mesh.triangles)
  claim spells_mesh(bytes[from..to], mesh, width)
}

pub proof fn shape_is_at(
  bytes: [u8],
  from: Int,
  count_at: Int,
  to: Int,
  shape: Shape,
  frame: Frame,
) {
  require 0 <= from <= count_at, count_at + 4 <= to <= bytes.size
  require spells_mesh(bytes[from..count_at], shape.mesh, frame.width)
  require bytes.load_le32(count_at) == shape.placements.size
  require spells_placements(bytes[count_at + 4..to], shape.placements, frame)
  claim spells_shape(bytes[from..to], shape, frame)
}
