// Divides a part into patches. A patch is a largest set of the part's triangles that have one
// material and are connected to each other by corners.
import ./geometry { Mesh, Triangle }
import ./parts

// `triangles` are indexes into the part's. No other patch of the part has one of its own corners.
pub data Patch { triangles: List<u32> = [], own_corners: Size = 0 }

pub fn divide(part: Mesh) -> List<Patch> {
  cut = cut_between_materials(part)
  (patch_of, count) = parts.number_parts(cut)
  var found = List.filled(count, Patch {})
  for i, triangle in cut.triangles { found[patch_of[triangle.corners[0]]].triangles.push(u32(i)) }
  for user in find_users(part, found) {
    if user is :only(number) { found[number].own_corners += 1 }
  }

  found
}

// Gives each material a corner of its own where several meet, so that the patches come apart.
fn cut_between_materials(part: Mesh) -> Mesh {
  var order = List.filled_by(part.triangles.size, i => u32(i))
  order.sort_by_int(i => part.triangles[i].material)

  // The materials take turns, so a corner only has to remember the last that used it.
  var latest = List<(u32, u32)?>.filled(part.corners.size, none)
  var cut = Mesh { triangles: part.triangles }
  for i in order {
    Triangle { corners, material } = part.triangles[i]
    for k, corner in corners {
      if latest[corner] is some((used_by, number)) and used_by == material {
        cut.triangles[i].corners[k] = number
      } else {
        latest[corner] = (material, u32(cut.corners.size))
        cut.triangles[i].corners[k] = u32(cut.corners.size)
        cut.corners.push(part.corners[corner])
      }
    }
  }

  cut
}

// Which patches have a corner.
type Users = nobody | only(u32) | several

fn find_users(part: Mesh, found: [Patch]) -> List<Users> {
  var users = List.filled(part.corners.size, Users.nobody)
  for number, patch in found {
    own = Users.only(u32(number))
    for i in patch.triangles {
      for corner in part.triangles[i].corners {
        users[corner] = if users[corner] == :nobody or users[corner] == own {
          own
        } else {
          :several
        }
      }
    }
  }

  users
}

// Makes meshes of some of a part's triangles. Its list is used again for each, so that a small
// patch of a large part takes little time.
pub type Extractor { numbers: List<u32> = [] }

pub fn Extractor.new() -> Extractor { Extractor {} }

// The mesh has each of the part's corners that those triangles use, once.
pub fn Extractor.extract(edit self, part: Mesh, triangles: [u32]) -> Mesh {
  @numbers.grow_to(part.corners.size, 0)

  // A corner's number is left over from an earlier mesh, unless `sources` leads back from it.
  var sources = List<u32>(), mesh = Mesh {}
  sources.reserve(min(3 * triangles.size, part.corners.size))
  mesh.triangles.reserve_exact(triangles.size)
  for i in triangles {
    for corner in part.triangles[i].corners {
      if sources.get(@numbers[corner]) != corner {
        @numbers[corner] = u32(sources.size)
        sources.push(corner)
      }
    }

    mesh.triangles.push(part.triangles[i].renumbered(@numbers))
  }

  mesh.corners = sources.map(corner => part.corners[corner])
  mesh
}
