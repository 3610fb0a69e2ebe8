// Divides a part into patches. A patch is a largest set of the part's triangles that have one
// material and are connected to each other by corners.
part proofs/patches

import ./geometry { Mesh, Triangle }
import ./parts
import ./surface { Facet, are_same }

// `triangles` are indexes into the part's. No other patch of the part has one of its own corners.
pub data Patch { triangles: List<u32> = [], own_corners: Size = 0 }

pub fn divide(part: Mesh) -> List<Patch> {
  spec facets = surface.of_mesh(part)

  // The patches have exactly the part's triangles between them.
  claim are_same(facets_of(result, facets), facets)

  cut = cut_between_materials(part)
  (patch_of, count) = parts.number_parts(cut)
  var found = List.filled(count, Patch {})
  for i, triangle in cut.triangles {
    invariant are_same(facets_of(found, facets), facets[..i])

    number = patch_of[triangle.corners[0]]
    spec before = found
    found[number].triangles.push(u32(i))
    proof surface.one_piece_grows(
      before,
      found,
      number,
      [facets[i]],
      patch => surface.picked(facets, patch.triangles),
    )
  }

  spec dealt = found
  for user in find_users(part, found) {
    invariant found.size == dealt.size
      and every i, patch in found { patch.triangles == dealt[i].triangles }

    if user is :only(number) { found[number].own_corners += 1 }
  }

  found
}

// Gives each material a corner of its own where several meet, so that the patches come apart.
fn cut_between_materials(part: Mesh) -> Mesh {
  claim result.triangles.size == part.triangles.size

  var order = List.filled_by(part.triangles.size, i => u32(i))
  order.sort_by_int(i => part.triangles[i].material)

  // The materials take turns, so a corner only has to remember the last that used it.
  var latest = List<(u32, u32)?>.filled(part.corners.size, none)
  var cut = Mesh { triangles: part.triangles }
  for i in order {
    Triangle { corners, material } = part.triangles[i]
    for k, corner in corners {
      if latest[corner] is some((used_by, number)) and used_by == material {
        cut.triangles[i].corners[k] = number
      } else {
        latest[corner] = (material, u32(cut.corners.size))
        cut.triangles[i].corners[k] = u32(cut.corners.size)
        cut.corners.push(part.corners[corner])
      }
    }
  }

  cut
}

// Which patches have a corner.
type Users = nobody | only(u32) | several

fn find_users(part: Mesh, found: [Patch]) -> List<Users> {
  var users = List.filled(part.corners.size, Users.nobody)
  for number, patch in found {
    own = Users.only(u32(number))
    for i in patch.triangles {
      for corner in part.triangles[i].corners {
        users[corner] = if users[corner] == :nobody or users[corner] == own {
          own
        } else {
          :several
        }
      }
    }
  }

  users
}

// Makes meshes of some of a part's triangles. Its list is used again for each, so that a small
// patch of a large part takes little time.
pub type Extractor { numbers: List<u32> = [] }

pub fn Extractor.new() -> Extractor { Extractor {} }

// The mesh has each of the part's corners that those triangles use, once.
pub fn Extractor.extract(edit self, part: Mesh, triangles: [u32]) -> Mesh {
  claim surface.of_mesh(result) == surface.picked(surface.of_mesh(part), triangles)

  @numbers.grow_to(part.corners.size, 0)

  // A corner's number is left over from an earlier mesh, unless `sources` leads back from it.
  var sources = List<u32>(), mesh = Mesh {}
  sources.reserve(min(3 * triangles.size, part.corners.size))
  mesh.triangles.reserve_exact(triangles.size)
  for done, i in triangles {
    invariant are_extracted(mesh.triangles, sources, part, triangles[..done])

    for k, corner in part.triangles[i].corners {
      invariant are_extracted(mesh.triangles, sources, part, triangles[..done])
      invariant every each in part.triangles[i].corners[..k] { leads_back(each, @numbers, sources) }

      if sources.get(@numbers[corner]) != corner {
        @numbers[corner] = u32(sources.size)
        sources.push(corner)
      }
    }

    mesh.triangles.push(part.triangles[i].renumbered(@numbers))
  }

  mesh.corners = sources.map(corner => part.corners[corner])
  mesh
}
