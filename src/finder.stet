// Finds the parts of a city that are copies of each other, and shares those that save bytes.
import parallel
import ./geometry { City, Mesh, Triangle }
import ./packed { Packed, Shared, Width }
import ./parts
import ./signature
import ./standard { Standard }
import ./turns { Placement }

// `compared` is how many of the parts had a signature that collided.
pub data Findings { city: Packed, parts: Size, compared: Size }

pub fn pack(take city: City) -> Findings {
  // A shape is shared only when that saves bytes, so never when it has no second copy.
  claim every shared in result.city.shapes {
    pays(shared, result.city.frame.width) and shared.placements.size >= 2
  }

  all_parts = parts.split(city)
  part_count = all_parts.size
  frame = packed.frame_around(geometry.bounds_of_all(all_parts))
  collides = signature.find_collisions(
    parallel.map(all_parts, part => signature.signature_of(part.corners, part.triangles))
  )
  var loose = Mesh {}, suspects = List<Mesh>()
  for i, part in take all_parts {
    if collides[i] { suspects.push(part) } else { add_part(edit loose, part) }
  }

  groups = group_copies(parallel.map(suspects, part => standard.standardize(part)))
  shapes = share_what_pays(groups, frame.width, edit loose)
  Findings {
    city: Packed { frame, materials: take city.materials, loose, shapes },
    parts: part_count,
    compared: suspects.size,
  }
}

// The map compares whole shapes, so no collision of hashes can make two different ones a group.
fn group_copies(take standards: List<Standard>) -> List<Shared> {
  var groups = Map<Mesh, List<Placement>>()
  for each in take standards { groups.get_or_insert(each.shape, []).push(each.placement) }
  groups.map((shape, placements) => Shared { shape, placements })
}

// Returns the groups that are smaller when they're shared, and adds the others' copies to `loose`.
fn share_what_pays(take groups: List<Shared>, width: Width, edit loose: Mesh) -> List<Shared> {
  claim result == (old groups).filter(group => pays(group, width))

  var shapes = List<Shared>()
  for group in take groups {
    if width.saving(group.shape, group.placements.size) > 0 {
      shapes.push(group)
    } else {
      for placement in group.placements { add_part(edit loose, placement.place(group.shape)) }
    }
  }

  shapes
}

// Whether one copy with its placements is smaller than all the copies, by the sizes in FORMAT.md.
spec fn pays(group: Shared, width: Width) -> Bool {
  corner = if width == :narrow { 12 } else { 24 }
  one_copy = group.shape.corners.size * corner + group.shape.triangles.size * 16
  12 + one_copy + group.placements.size * (4 + corner) < group.placements.size * one_copy
}

fn add_part(edit loose: Mesh, part: Mesh) {
  first = u32(loose.corners.size)
  loose.corners.extend(part.corners)
  for triangle in part.triangles {
    [a, b, c] = triangle.corners
    loose.triangles.push(Triangle { ..triangle, corners: [first + a, first + b, first + c] })
  }
}
