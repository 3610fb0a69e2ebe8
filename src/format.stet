// FORMAT.md, for claims. Bytes "spell" a value if that page says that they stand for it. None of
// this is compiled, and it uses none of the encoder's or the decoder's code or sizes.
part proofs/format

import ./geometry { Materials, Mesh, Triangle }
import ./packed { Frame, Width }
import ./surface { Facet, Spot, spot }

// What a packed file holds. `corners` and `triangles` are the loose mesh's.
pub spec data City {
  frame: Frame,
  materials: Materials,
  corners: List<Spot>,
  triangles: List<Triangle>,
  shapes: List<Shape>,
}

pub spec data Shape { mesh: Mesh, placements: List<Placement> }

pub spec data Placement { turn: Int, offset: Spot }

pub spec fn City.facets(self) -> List<Facet> {
  surface.of(@corners, @triangles) + @shapes.flat_map(shape => shape.facets())
}

pub spec fn Shape.facets(self) -> List<Facet> {
  @placements.flat_map(each => surface.placed(surface.of_mesh(@mesh), each.turn, each.offset))
}

// `body` is all of a file but its checksum.
pub spec fn spells(body: [u8], city: City) -> Bool {
  City { frame, materials, corners, triangles, shapes } = city
  names_at = 52 + meshes_size(corners, triangles, shapes, frame.width)
  52 <= names_at <= body.size
    and spells_header(
      body[..52],
      frame,
      materials.names.size,
      shapes.size,
      corners.size,
      triangles.size,
    )
    and spells_meshes(body[52..names_at], corners, triangles, shapes, frame)
    and spells_names(body[names_at..], materials)
}

pub spec fn spells_header(
  bytes: [u8],
  frame: Frame,
  materials: Int,
  shapes: Int,
  corners: Int,
  triangles: Int,
) -> Bool {
  opaque
  bytes.size == 52
    and bytes[..8] == "PARTS 1\n".bytes
    and 3 * bytes.load_le32(8) == corner_size(frame.width)
    and frame.origin == [
      Int.wrap(bytes.load_le64(12)),
      Int.wrap(bytes.load_le64(20)),
      Int.wrap(bytes.load_le64(28)),
    ]
    and bytes.load_le32(36) == materials
    and bytes.load_le32(40) == shapes
    and bytes.load_le32(44) == corners
    and bytes.load_le32(48) == triangles
}

pub spec fn spells_meshes(
  bytes: [u8],
  corners: [Spot],
  triangles: [Triangle],
  shapes: [Shape],
  frame: Frame,
) -> Bool {
  triangles_at = corners.size * corner_size(frame.width)
  shapes_at = triangles_at + 16 * triangles.size
  shapes_at <= bytes.size
    and spells_corners(bytes[..triangles_at], corners, frame)
    and spells_triangles(bytes[triangles_at..shapes_at], triangles)
    and spells_shapes(bytes[shapes_at..], shapes, frame)
}

pub spec fn spells_shapes(bytes: [u8], shapes: [Shape], frame: Frame) -> Bool {
  decreases shapes.size
  claim if result { bytes.size == shapes_size(shapes, frame.width) }

  last = shapes.last() else return bytes.is_empty()
  at = bytes.size - last.size(frame.width)
  0 <= at <= bytes.size
    and spells_shapes(bytes[..at], shapes[..shapes.size - 1], frame)
    and spells_shape(bytes[at..], last, frame)
}

pub spec fn spells_shape(bytes: [u8], shape: Shape, frame: Frame) -> Bool {
  opaque

  claim if result { bytes.size == shape.size(frame.width) }

  at = mesh_size(shape.mesh, frame.width)
  at + 4 <= bytes.size
    and spells_mesh(bytes[..at], shape.mesh, frame.width)
    and bytes.load_le32(at) == shape.placements.size
    and spells_placements(bytes[at + 4..], shape.placements, frame)
}

pub spec fn spells_mesh(bytes: [u8], mesh: Mesh, width: Width) -> Bool {
  opaque

  claim if result { bytes.size == mesh_size(mesh, width) }

  at = 8 + mesh.corners.size * corner_size(width)
  at <= bytes.size
    and bytes.load_le32(0) == mesh.corners.size
    and bytes.load_le32(4) == mesh.triangles.size
    and spells_corners(bytes[8..at], surface.spots(mesh.corners), Frame { origin: [0; 3], width })
    and spells_triangles(bytes[at..], mesh.triangles)
}

pub spec fn spells_corners(bytes: [u8], corners: [Spot], frame: Frame) -> Bool {
  opaque

  claim if result { bytes.size == corners.size * corner_size(frame.width) }

  size = corner_size(frame.width)
  bytes.size == corners.size * size
    and every i, corner in corners { corner_in(row(bytes, i, size), frame) == corner }
}

pub spec fn spells_triangles(bytes: [u8], triangles: [Triangle]) -> Bool {
  opaque

  claim if result { bytes.size == triangles.size * 16 }

  bytes.size == triangles.size * 16
    and every i, triangle in triangles { triangle_in(row(bytes, i, 16)) == triangle }
}

pub spec fn spells_placements(bytes: [u8], placements: [Placement], frame: Frame) -> Bool {
  opaque

  claim if result { bytes.size == placements.size * placement_size(frame.width) }

  size = placement_size(frame.width)
  bytes.size == placements.size * size
    and every i, each in placements { placement_in(row(bytes, i, size), frame) == each }
}

pub spec fn spells_names(bytes: [u8], materials: Materials) -> Bool {
  bytes.line_list() == materials.names + materials.libraries
}

pub spec fn has_plain_names(materials: Materials) -> Bool {
  every name in materials.names + materials.libraries { is_one_line(name) }
}

// Whether a name can be saved on a line of its own.
pub spec fn is_one_line(name: [u8]) -> Bool { not name.has('\n') and not name.has('\r') }

pub spec fn row(bytes: [u8], index: Int, size: Int) -> [u8] {
  at = index * size
  if 0 <= at <= at + size <= bytes.size { bytes[at..at + size] } else { [] }
}

pub spec fn corner_in(bytes: [u8], frame: Frame) -> Spot? {
  opaque
  if bytes.size != corner_size(frame.width) { return none }
  surface.plus(spot(frame.origin), match frame.width {
    :narrow => Spot { x: bytes.load_le32(0), y: bytes.load_le32(4), z: bytes.load_le32(8) }
    :wide => Spot {
      x: Int(bytes.load_le64(0)),
      y: Int(bytes.load_le64(8)),
      z: Int(bytes.load_le64(16)),
    }
  })
}

pub spec fn triangle_in(bytes: [u8]) -> Triangle? {
  opaque
  if bytes.size != 16 { return none }
  Triangle {
    corners: [bytes.load_le32(0), bytes.load_le32(4), bytes.load_le32(8)],
    material: bytes.load_le32(12),
  }
}

pub spec fn placement_in(bytes: [u8], frame: Frame) -> Placement? {
  opaque
  if bytes.size < 4 { return none }
  Placement { turn: bytes.load_le32(0), offset: try corner_in(bytes[4..], frame) }
}

pub spec fn corner_size(width: Width) -> Int {
  if width == :narrow { 12 } else { 24 }
}

pub spec fn placement_size(width: Width) -> Int {
  if width == :narrow { 16 } else { 28 }
}

pub spec fn mesh_size(mesh: Mesh, width: Width) -> Int { 8 + packed.mesh_items_size(mesh, width) }

pub spec fn Shape.size(self, width: Width) -> Int {
  mesh_size(@mesh, width) + 4 + @placements.size * placement_size(width)
}

pub spec fn shapes_size(shapes: [Shape], width: Width) -> Int {
  shapes.sum(shape => shape.size(width))
}

pub spec fn meshes_size(
  corners: [Spot],
  triangles: [Triangle],
  shapes: [Shape],
  width: Width,
) -> Int {
  packed.items_size(corners.size, triangles.size, width) + shapes_size(shapes, width)
}
