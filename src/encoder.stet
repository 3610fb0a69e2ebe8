// Writes a packed file, as FORMAT.md describes it, in pieces that can each be made without the
// others. The checksum of them all has to follow the last.
import ./geometry { Mesh, Point, Triangle }
import ./packed { Frame, LoosePart, Packed, Shared, count_size, triangle_size }

// A range is of the loose mesh's corners or triangles, or of the shapes.
pub type Piece =
  | header
  | corners(from: Size, to: Size)
  | triangles(from: Size, to: Size)
  | shapes(from: Size, to: Size)
  | names

// The pieces and their checksum are as long as FORMAT.md says, wherever the file is cut.
pub proof fn file_has_its_size(city: Packed, piece_size: Size) {
  claim if plan(city, piece_size) returns pieces {
    if every piece in pieces { encode(city, piece) returns _ } {
      pieces.sum(piece => encode(city, piece).size) + packed.checksum_size
        == packed.size_in_format(city)
    }
  }
}

pub spec fn size_of(city: Packed, piece: Piece) -> Int {
  width = city.frame.width
  match piece {
    :header => packed.loose_start
    :corners(from, to) => (to - from) * width.corner_size()
    :triangles(from, to) => (to - from) * triangle_size
    :shapes(from, to) => if from <= to <= city.shapes.size {
      packed.shapes_size(city.shapes[from..to], width)
    } else {
      0
    }
    :names => packed.names_size(city.inventory.materials.names)
      + packed.names_size(city.inventory.materials.libraries)
  }
}

pub spec fn size_of_all(city: Packed, pieces: [Piece]) -> Int {
  pieces.sum(piece => size_of(city, piece))
}

pub fn plan(city: Packed, piece_size: Size = 1 << 18) -> List<Piece> {
  claim size_of_all(city, result) + packed.checksum_size == packed.size_in_format(city)

  width = city.frame.width
  var pieces: List<Piece> = [:header]
  corners = piece_size.ceil_div(width.corner_size())
  for from in 0..Int(city.loose.corners) by corners {
    invariant size_of_all(city, pieces)
      == packed.loose_start + min(from, city.loose.corners) * width.corner_size()

    pieces.push(:corners(from, min(from + corners, city.loose.corners)))
  }

  spec triangles_at = packed.loose_start + city.loose.corners * width.corner_size()
  triangles = piece_size.ceil_div(triangle_size)
  for from in 0..Int(city.loose.triangles) by triangles {
    invariant size_of_all(city, pieces)
      == triangles_at + min(from, city.loose.triangles) * triangle_size

    pieces.push(:triangles(from, min(from + triangles, city.loose.triangles)))
  }

  spec shapes_at = triangles_at + city.loose.triangles * triangle_size
  var first = 0, size = 0
  for i, shared in city.shapes {
    invariant 0 <= first <= i and (i < city.shapes.size or first == i)
    invariant size_of_all(city, pieces)
      == shapes_at + packed.shapes_size(city.shapes[..first], width)

    size += width.shared_size(shared.shape, shared.copies.size)
    if size >= piece_size or i + 1 == city.shapes.size {
      pieces.push(:shapes(first, i + 1))
      (first, size) = (i + 1, 0)
    }
  }

  pieces.push(:names)
  pieces
}

pub fn encode(city: Packed, piece: Piece) -> List<u8> {
  claim result.size == size_of(city, piece)

  match piece {
    :header => encode_header(city)
    :corners(from, to) => encode_corners(city, from, to)
    :triangles(from, to) => encode_triangles(city, from, to)
    :shapes(from, to) => encode_shapes(city, city.shapes[from..to])
    :names => encode_names(city.inventory.materials.names)
      + encode_names(city.inventory.materials.libraries)
  }
}

fn encode_header(city: Packed) -> List<u8> {
  var out = copy packed.magic.bytes
  out.put_le32(u32(city.frame.width.coordinate_size))
  for coordinate in city.frame.origin { out.put_le_i64(coordinate) }
  out.put_le32(u32(city.inventory.materials.names.size))
  out.put_le32(u32(city.shapes.size))
  out.put_le32(city.loose.corners)
  out.put_le32(city.loose.triangles)
  out
}

// Returns the parts that have any of the items from `from` up to `to`, given each one's first item.
inline fn parts_within(
  parts: [LoosePart],
  from: Size,
  to: Size,
  first: fn(LoosePart) -> u32,
) -> [LoosePart] {
  parts[
    parts.partition_point(part => first(part) <= from) - 1
      ..parts.partition_point(part => first(part) < to)
  ]
}

fn encode_corners(city: Packed, from: Size, to: Size) -> List<u8> {
  size = city.frame.width.corner_size()
  var out = List.filled((to - from) * size, u8(0)), at: Size = 0
  for part in parts_within(city.loose.parts, from, to, each => each.first_corner) {
    corners = city.inventory.forms[part.sighting.form].corners
    corners.each(
      max(from - part.first_corner, 0),
      min(to - part.first_corner, corners.size),
      (_, corner) => {
        store_point(edit out, at, geometry.sum(corner, part.sighting.low), city.frame)
        at += size
      },
    )
  }

  out
}

fn encode_triangles(city: Packed, from: Size, to: Size) -> List<u8> {
  var out = List.filled((to - from) * triangle_size, u8(0)), at: Size = 0
  for part in parts_within(city.loose.parts, from, to, each => each.first_triangle) {
    form = city.inventory.forms[part.sighting.form]
    end = min(to - part.first_triangle, form.triangles.size)
    city.inventory.each_triangle(form, max(from - part.first_triangle, 0), end, (_, triangle) => {
      store_triangle(edit out, at, triangle, part.first_corner)
      at += triangle_size
    })
  }

  out
}

fn encode_shapes(city: Packed, shapes: [Shared]) -> List<u8> {
  claim result.size == packed.shapes_size(shapes, city.frame.width)

  width = city.frame.width
  var out =
    List.filled(shapes.sum(shared => width.shared_size(shared.shape, shared.copies.size)), u8(0))
  var at: Size = 0
  for shared in shapes {
    put_mesh(edit out, edit at, shared.shape, Frame { origin: [0; 3], width })
    out.store_le32(at, u32(shared.copies.size))
    at += count_size
    for id in shared.copies {
      placement = packed.placement_of(city.inventory.part(id), city.turned_forms)
      out.store_le32(at, u32(placement.turn))
      store_point(edit out, at + 4, placement.offset, city.frame)
      at += width.placement_size()
    }
  }

  out
}

fn put_mesh(edit out: [u8], edit at: Size, mesh: Mesh, frame: Frame) {
  out.store_le32(at, u32(mesh.corners.size))
  out.store_le32(at + count_size, u32(mesh.triangles.size))
  at += 2 * count_size
  for corner in mesh.corners {
    store_point(edit out, at, corner, frame)
    at += frame.width.corner_size()
  }

  for triangle in mesh.triangles {
    store_triangle(edit out, at, triangle, 0)
    at += triangle_size
  }
}

inline fn store_point(edit out: [u8], at: Size, point: Point, frame: Frame) {
  distances = geometry.difference(point, frame.origin)
  match frame.width {
    :narrow => for axis in 0..3 { out.store_le32(at + 4 * axis, u32(distances[axis])) }
    :wide => for axis in 0..3 { out.store_le64(at + 8 * axis, u64(distances[axis])) }
  }
}

inline fn store_triangle(edit out: [u8], at: Size, triangle: Triangle, first_corner: u32) {
  edit bytes = out[at..at + triangle_size]
  for k in 0..3 { bytes.store_le32(4 * k, first_corner + triangle.corners[k]) }
  bytes.store_le32(12, triangle.material)
}

fn encode_names(names: [List<u8>]) -> List<u8> {
  claim result.size == packed.names_size(names)

  var out = List<u8>()
  for name in names {
    out.extend(name)
    out.push('\n')
  }

  out
}
