// Packs a city a step at a time, with every part in memory, for tests to compare with.
import ./geometry { Mesh, Triangle }
import ./packed
import ./plain
import ./plain_packed { Packed, Shared }
import ./plain_reader { City }
import ./signature
import ./standard
import ./turns { Placement }

pub data Findings { city: Packed, parts: Size, compared: Size }

// A part's triangles are in the order of the file, and its corners in the order of their first use.
pub fn split(city: City) -> List<Mesh> {
  all_faces = plain.faces_of(Mesh { corners: city.vertices, triangles: city.triangles })
  var parts = List<Mesh>()
  for i, start in city.mesh_starts {
    faces = all_faces[start..city.mesh_starts.get(i + 1) else all_faces.size]
    for part in plain.parts_of(faces) {
      parts.push(plain.mesh_of(faces.filter(face => part.has(face))))
    }
  }

  parts
}

pub fn pack(city: City) -> Findings {
  all_parts = split(city)
  frame = packed.frame_around(geometry.bounds_of(all_parts.flat_map(part => part.corners)))
  signatures = all_parts.map(part => signature.signature_of(part.corners, part.triangles))
  var loose = Mesh {}, groups = Map<Mesh, List<Placement>>(), shapes = List<Shared>(), compared = 0
  for i, part in all_parts {
    if signatures.count(other => other == signatures[i]) > 1 {
      turned = standard.standardize(part)
      groups.get_or_insert(turned.shape, []).push(turned.placement)
      compared += 1
    } else {
      add_part(edit loose, part)
    }
  }

  for shape, placements in groups {
    if frame.width.saving(shape, placements.size) > 0 {
      shapes.push(Shared { shape, placements })
    } else {
      for placement in placements { add_part(edit loose, placement.place(shape)) }
    }
  }

  Findings {
    city: Packed { frame, materials: city.materials, loose, shapes },
    parts: all_parts.size,
    compared,
  }
}

pub fn add_part(edit loose: Mesh, part: Mesh) {
  first = u32(loose.corners.size)
  loose.corners.extend(part.corners)
  for triangle in part.triangles {
    [a, b, c] = triangle.corners
    loose.triangles.push(Triangle { ..triangle, corners: [first + a, first + b, first + c] })
  }
}
