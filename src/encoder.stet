// Writes a packed file, as FORMAT.md describes it, in pieces that can each be made without the
// others. The checksum of them all has to follow the last.
part proofs/encoder, proofs/whole_file

import ./catalog { Form, Inventory, PartId }
import ./format
import ./geometry { Mesh, Point, Triangle }
import ./packed { Frame, Loose, LoosePart, Packed, Shared, Width, count_size, triangle_size }
import ./surface { Spot, spot }
import ./turns { Placement }

// A range is of the loose mesh's corners or triangles, or of the shapes.
pub type Piece =
  | header
  | corners(from: Size, to: Size)
  | triangles(from: Size, to: Size)
  | shapes(from: Size, to: Size)
  | names

// The pieces, end to end, are a file that has the city's triangles, wherever it's cut.
pub proof fn file_has_the_city(city: Packed, pieces: [Piece], written: [List<u8>]) {
  require is_plan(pieces, city), format.has_plain_names(city.inventory.materials)
  require written.size == pieces.size,
    every i, piece in pieces { spells_piece(written[i], content(city), piece) }
  claim format.spells(written.flat_map(bytes => bytes), content(city))
  claim content(city).facets() == city.facets()

  parts_are_in_order(city.loose, city.inventory)
  pieces_spell_their_steps(city, pieces, written, steps_of(:names, city).1)
  content_has_the_facets(city)
}

pub spec fn is_plan(pieces: [Piece], city: Packed) -> Bool {
  are_in_order(pieces, city, steps_of(:names, city).1)
}

pub spec fn size_of(city: Packed, piece: Piece) -> Int {
  width = city.frame.width
  match piece {
    :header => packed.loose_start
    :corners(from, to) => (to - from) * width.corner_size()
    :triangles(from, to) => (to - from) * triangle_size
    :shapes(from, to) => if from <= to <= city.shapes.size {
      packed.shapes_size(city.shapes[from..to], width)
    } else {
      0
    }
    :names => packed.names_size(city.inventory.materials.names)
      + packed.names_size(city.inventory.materials.libraries)
  }
}

pub spec fn size_of_all(city: Packed, pieces: [Piece]) -> Int {
  pieces.sum(piece => size_of(city, piece))
}

pub fn plan(city: Packed, piece_size: Size = 1 << 18) -> List<Piece> {
  // The pieces and their checksum have the length that the report gives.
  claim size_of_all(city, result) + packed.checksum_size == packed.size_in_format(city)
  claim is_plan(result, city)

  width = city.frame.width
  var pieces: List<Piece> = [:header]
  corners = piece_size.ceil_div(width.corner_size())
  for from in 0..Int(city.loose.corners) by corners {
    invariant size_of_all(city, pieces)
      == packed.loose_start + min(from, city.loose.corners) * width.corner_size()

    pieces.push(:corners(from, min(from + corners, city.loose.corners)))
  }

  spec triangles_at = packed.loose_start + city.loose.corners * width.corner_size()
  triangles = piece_size.ceil_div(triangle_size)
  for from in 0..Int(city.loose.triangles) by triangles {
    invariant size_of_all(city, pieces)
      == triangles_at + min(from, city.loose.triangles) * triangle_size

    invariant are_in_order(
      pieces,
      city,
      1 + Int(city.loose.corners) + min(from, city.loose.triangles),
    )

    pieces.push(:triangles(from, min(from + triangles, city.loose.triangles)))
  }

  spec shapes_at = triangles_at + city.loose.triangles * triangle_size
  var first = 0, size = 0
  for i, shared in city.shapes {
    invariant 0 <= first <= i and (i < city.shapes.size or first == i)
    invariant size_of_all(city, pieces)
      == shapes_at + packed.shapes_size(city.shapes[..first], width)

    invariant are_in_order(pieces, city, 1 + Int(city.loose.corners) + city.loose.triangles + first)

    size += width.shared_size(shared.shape, shared.placement_count())
    if size >= piece_size or i + 1 == city.shapes.size {
      pieces.push(:shapes(first, i + 1))
      (first, size) = (i + 1, 0)
    }
  }

  pieces.push(:names)
  pieces
}

pub fn encode(city: Packed, piece: Piece) -> List<u8> {
  claim result.size == size_of(city, piece)
  claim spells_piece(result, content(city), piece)

  match piece {
    :header => encode_header(city)
    :corners(from, to) => encode_corners(city, from, to)
    :triangles(from, to) => encode_triangles(city, from, to)
    :shapes(from, to) => encode_shapes(city, city.shapes[from..to])
    :names => encode_names(city.inventory.materials.names)
      + encode_names(city.inventory.materials.libraries)
  }
}

fn encode_header(city: Packed) -> List<u8> {
  claim spells_piece(result, content(city), :header)

  proof parts_add_up(city.loose, city.inventory, city.loose.parts.size)
  var out = copy packed.magic.bytes
  out.put_le32(u32(city.frame.width.coordinate_size))
  for coordinate in city.frame.origin { out.put_le_i64(coordinate) }
  out.put_le32(u32(city.inventory.materials.names.size))
  out.put_le32(u32(city.shapes.size))
  out.put_le32(city.loose.corners)
  out.put_le32(city.loose.triangles)
  out
}

// Returns the range of the parts that have any of the items from `from` up to `to`, given each
// one's first item.
inline fn parts_within(
  parts: [LoosePart],
  from: Size,
  to: Size,
  first: fn(LoosePart) -> u32,
) -> (Int, Int) {
  (
    parts.partition_point(part => first(part) <= from) - 1,
    parts.partition_point(part => first(part) < to),
  )
}

fn encode_corners(city: Packed, from: Size, to: Size) -> List<u8> {
  spec all = loose_corners(city.loose.parts, city.inventory)
  require from < to <= city.loose.corners
  claim to <= all.size and format.spells_corners(result, all[from..to], city.frame)

  Packed { frame, inventory, loose, .. } = city
  var out = List.filled((to - from) * frame.width.corner_size(), u8(0)), at: Size = 0
  proof parts_are_in_order(loose, inventory)
  (first, end) = parts_within(loose.parts, from, to, each => each.first_corner)
  for i in first..end {
    spec done = loose.corners_before(i).clamp(from, to)

    invariant at <= out.size and format.spells_corners(out[..at], all[from..done], frame)

    part = loose.parts[i]
    form = inventory.forms[part.sighting.form]
    (start, stop) =
      (max(from - part.first_corner, 0), min(to - part.first_corner, form.corners.size))
    spec next = loose.corners_before(i + 1).clamp(from, to)
    prove done == part.first_corner + start and next == part.first_corner + stop
    prove all[done..next] == corners_of(part, inventory)[start..stop] by {
      part_is_in_place(loose, inventory, i)
    }

    spec was = at
    put_corners(edit out, edit at, form, start, stop, part.sighting.low, frame)
    proof format.corners_join(out[..was], all[from..done], out[was..at], all[done..next], frame)
  }

  out
}

inline fn put_corners(
  edit out: [u8],
  edit at: Size,
  form: Form,
  from: Size,
  to: Size,
  low: Point,
  frame: Frame,
) {
  spec corners = form.spots().map(corner => surface.plus(corner, spot(low)))
  proved require at <= out.size
  claim has_grown(out, at, old out, old at)
  claim from <= to <= corners.size
    and format.spells_corners(out[old at..at], corners[from..to], frame)

  form.corners.each(from, to, (i, corner) => {
    invariant format.spells_corners(out[old at..at], corners[from..i], frame)

    spec was = at
    put_point(edit out, edit at, geometry.sum(corner, low), frame)
    proof format.corners_join(out[old at..was], corners[from..i], out[was..at], [corners[i]], frame)
  })
}

fn encode_triangles(city: Packed, from: Size, to: Size) -> List<u8> {
  spec all = loose_triangles(city.loose.parts, city.inventory)
  require from < to <= city.loose.triangles
  claim to <= all.size and format.spells_triangles(result, all[from..to])

  Packed { inventory, loose, .. } = city
  var out = List.filled((to - from) * triangle_size, u8(0)), at: Size = 0
  proof parts_are_in_order(loose, inventory)
  (first, end) = parts_within(loose.parts, from, to, each => each.first_triangle)
  for i in first..end {
    spec done = loose.triangles_before(i).clamp(from, to)

    invariant at <= out.size and format.spells_triangles(out[..at], all[from..done])

    part = loose.parts[i]
    form = inventory.forms[part.sighting.form]
    (start, stop) =
      (max(from - part.first_triangle, 0), min(to - part.first_triangle, form.triangles.size))
    spec next = loose.triangles_before(i + 1).clamp(from, to)
    prove done == part.first_triangle + start and next == part.first_triangle + stop
    prove all[done..next] == triangles_of(part, inventory)[start..stop] by {
      part_is_in_place(loose, inventory, i)
    }

    spec was = at
    put_triangles(edit out, edit at, form, start, stop, part.first_corner, inventory)
    proof format.triangles_join(out[..was], all[from..done], out[was..at], all[done..next])
  }

  out
}

inline fn put_triangles(
  edit out: [u8],
  edit at: Size,
  form: Form,
  from: Size,
  to: Size,
  first_corner: u32,
  inventory: Inventory,
) {
  spec triangles = inventory.listed(form).map(triangle => shifted(triangle, first_corner))
  proved require at <= out.size
  claim has_grown(out, at, old out, old at)
  claim from <= to <= triangles.size
    and format.spells_triangles(out[old at..at], triangles[from..to])

  inventory.each_triangle(form, from, to, (i, triangle) => {
    invariant has_grown(out, at, old out, old at)
    invariant format.spells_triangles(out[old at..at], triangles[from..i])

    spec was = at
    put_triangle(edit out, edit at, triangle, first_corner)
    proof format.triangles_join(out[old at..was], triangles[from..i], out[was..at], [triangles[i]])
  })
}

fn encode_shapes(city: Packed, shapes: [Shared]) -> List<u8> {
  spec all = shapes_of(shapes, city)
  claim result.size == packed.shapes_size(shapes, city.frame.width)
  claim format.spells_shapes(result, all, city.frame)

  width = city.frame.width
  var out = List.filled(
    shapes.sum(shared => width.shared_size(shared.shape, shared.placement_count())),
    u8(0),
  )
  prove out.size == packed.shapes_size(shapes, width)
  prove out.size == format.shapes_size(all, width)
  var at: Size = 0
  for i, shared in shapes {
    invariant at <= out.size and format.spells_shapes(out[..at], all[..i], city.frame)

    spec was = at
    put_shape(edit out, edit at, shared, city)
    proof format.one_more_shape(out[..was], all[..i], out[was..at], all[i], city.frame)
  }

  out
}

fn put_shape(edit out: [u8], edit at: Size, shared: Shared, city: Packed) {
  claim has_grown(out, at, old out, old at)
  claim format.spells_shape(out[old at..at], shape_of(shared, city), city.frame)

  put_mesh(edit out, edit at, shared.shape, city.frame.width)
  put_count(edit out, edit at, shared.placement_count())
  put_placements(edit out, edit at, shared, city)
}

inline fn put_placements(edit out: [u8], edit at: Size, shared: Shared, city: Packed) {
  spec all = shape_of(shared, city).placements
  proved require at <= out.size
  claim has_grown(out, at, old out, old at)
  claim format.spells_placements(out[old at..at], all, city.frame)

  for i, id in shared.copies {
    invariant format.spells_placements(out[old at..at], all[..i], city.frame)

    put_placement(
      edit out,
      edit at,
      packed.placement_of(city.inventory.part(id), city.turned_forms),
      city.frame,
    )
  }

  for i, placement in shared.patches {
    invariant format.spells_placements(out[old at..at], all[..shared.copies.size + i], city.frame)

    put_placement(edit out, edit at, placement, city.frame)
  }
}

fn put_mesh(edit out: [u8], edit at: Size, mesh: Mesh, width: Width) {
  claim has_grown(out, at, old out, old at)
  claim format.spells_mesh(out[old at..at], mesh, width)

  put_count(edit out, edit at, mesh.corners.size)
  put_count(edit out, edit at, mesh.triangles.size)
  frame = Frame { origin: [0; 3], width }
  spec corners = surface.spots(mesh.corners)
  spec counted = out
  spec corners_at = at
  for i, corner in mesh.corners {
    invariant has_grown(out, at, counted, corners_at)
    invariant format.spells_corners(out[corners_at..at], corners[..i], frame)

    put_point(edit out, edit at, corner, frame)
  }

  spec cornered = out
  spec triangles_at = at
  for i, triangle in mesh.triangles {
    invariant has_grown(out, at, cornered, triangles_at)
    invariant format.spells_triangles(out[triangles_at..at], mesh.triangles[..i])

    put_triangle(edit out, edit at, triangle, 0)
  }
}

inline fn put_placement(edit out: [u8], edit at: Size, placement: Placement, frame: Frame) {
  claim has_grown(out, at, old out, old at)
  claim format.spells_placements(
    out[old at..at],
    [format.Placement { turn: placement.turn, offset: spot(placement.offset) }],
    frame,
  )

  put_count(edit out, edit at, placement.turn)
  put_point(edit out, edit at, placement.offset, frame)
}

inline fn put_count(edit out: [u8], edit at: Size, count: Int) {
  claim has_grown(out, at, old out, old at)
  claim at == old at + 4 and out.load_le32(old at) == count

  out.store_le32(at, u32(count))
  at += count_size
}

inline fn put_point(edit out: [u8], edit at: Size, point: Point, frame: Frame) {
  claim has_grown(out, at, old out, old at)
  claim format.spells_corners(out[old at..at], [spot(point)], frame)

  distances = geometry.difference(point, frame.origin)
  match frame.width {
    :narrow => for axis in 0..3 { out.store_le32(at + 4 * axis, u32(distances[axis])) }
    :wide => for axis in 0..3 { out.store_le64(at + 8 * axis, u64(distances[axis])) }
  }

  at += frame.width.corner_size()
}

inline fn put_triangle(edit out: [u8], edit at: Size, triangle: Triangle, first_corner: u32) {
  claim has_grown(out, at, old out, old at)
  claim format.spells_triangles(out[old at..at], [shifted(triangle, first_corner)])

  edit bytes = out[at..at + triangle_size]
  for k in 0..3 { bytes.store_le32(4 * k, first_corner + triangle.corners[k]) }
  bytes.store_le32(12, triangle.material)
  at += triangle_size
  prove format.triangle_in(out[old at..at]) == shifted(triangle, first_corner)
}

fn encode_names(names: [List<u8>]) -> List<u8> {
  claim result.size == packed.names_size(names)
  claim result == lines_of(names)

  var out = List<u8>()
  for name in names {
    out.extend(name)
    out.push('\n')
  }

  out
}
