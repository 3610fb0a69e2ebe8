// Writes a packed file, as FORMAT.md describes it.
import crc
import ./geometry { Mesh, Point }
import ./packed { Frame, Packed, Shared }

pub fn encode(city: Packed) -> List<u8> {
  claim result.size == city.file_size()

  var out = List<u8>()
  out.reserve_exact(city.file_size())
  out.extend(packed.magic)
  out.put_le32(u32(city.frame.width.coordinate_size))
  for coordinate in city.frame.origin { out.put_le_i64(coordinate) }
  out.put_le32(u32(city.materials.names.size))
  out.put_le32(u32(city.shapes.size))
  put_mesh(edit out, city.loose, city.frame)
  spec start = out.size
  for i, shared in city.shapes {
    invariant out.size
      == start + city.shapes[..i].sum(
        each => city.frame.width.shared_size(each.shape, each.placements.size)
      )

    put_shared(edit out, shared, city.frame)
  }

  put_names(edit out, city.materials.names)
  put_names(edit out, city.materials.libraries)
  out.put_le32(crc.crc32(0, out))
  out
}

fn put_shared(edit out: List<u8>, shared: Shared, frame: Frame) {
  claim out.size == old out.size + frame.width.shared_size(shared.shape, shared.placements.size)

  put_mesh(edit out, shared.shape, Frame { origin: [0; 3], width: frame.width })
  out.put_le32(u32(shared.placements.size))
  for placement in shared.placements {
    out.put_le32(u32(placement.turn))
    put_point(edit out, placement.offset, frame)
  }
}

fn put_mesh(edit out: List<u8>, mesh: Mesh, frame: Frame) {
  claim out.size == old out.size + 2 * packed.count_size + frame.width.body_size(mesh)

  out.put_le32(u32(mesh.corners.size))
  out.put_le32(u32(mesh.triangles.size))
  for corner in mesh.corners { put_point(edit out, corner, frame) }
  for triangle in mesh.triangles {
    for corner in triangle.corners { out.put_le32(corner) }
    out.put_le32(triangle.material)
  }
}

fn put_point(edit out: List<u8>, point: Point, frame: Frame) {
  claim out.size == old out.size + frame.width.corner_size()

  for distance in geometry.difference(point, frame.origin) {
    match frame.width {
      :narrow => out.put_le32(u32(distance))
      :wide => out.put_le64(u64(distance))
    }
  }
}

fn put_names(edit out: List<u8>, names: [List<u8>]) {
  claim out.size == old out.size + names.sum(name => name.size + 1)

  for name in names {
    out.extend(name)
    out.push('\n')
  }
}
