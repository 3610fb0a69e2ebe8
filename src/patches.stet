// Divides a part into patches. A patch is a largest set of the part's triangles that have one
// material and are connected to each other by corners.
part proofs/patches

import ./geometry { Mesh, Triangle }
import ./parts
import ./surface { Facet, are_same }

// `triangles` are indexes into the part's. No other patch of the part has one of its own corners.
pub data Patch { triangles: List<u32> = [], own_corners: Size = 0 }

pub fn divide(part: Mesh) -> List<Patch> {
  spec facets = surface.of_mesh(part)

  // The patches have exactly the part's triangles between them.
  claim are_same(facets_of(result, facets), facets)

  // A patch's own corners are exactly those that no other patch has.
  claim are_counted(result, part.corners.size, part.triangles)

  cut = cut_between_materials(part)
  (patch_of, count) = parts.number_parts(cut)
  var found = List.filled(count, Patch {})
  for i, triangle in cut.triangles {
    invariant are_same(facets_of(found, facets), facets[..i])
    invariant every patch in found { patch.own_corners == 0 }
    invariant found.sum(patch => patch.triangles.size) == i

    number = patch_of[triangle.corners[0]]
    spec before = found
    found[number].triangles.push(u32(i))
    proof surface.one_piece_grows(
      before,
      found,
      number,
      [facets[i]],
      patch => surface.picked(facets, patch.triangles),
    )
  }

  spec dealt = found
  users = find_users(part, found)
  for corner, user in users {
    invariant every i, patch in found {
      patch.own_corners
        == range_list(0, corner).count(each => is_own(each, i, dealt, part.triangles))
    }

    invariant found.size == dealt.size
      and every i, patch in found { patch.triangles == dealt[i].triangles }

    if user is :only(number) { found[number].own_corners += 1 }
  }

  prove every i in 0..found.size {
    found[i].own_corners == count_own(i, found, part.corners.size, part.triangles)
  } by {
    count_same(
      range_list(0, part.corners.size),
      each => is_own(each, i, dealt, part.triangles),
      each => is_own(each, i, found, part.triangles),
    )
  }

  found
}

// Gives each material a corner of its own where several meet, so that the patches come apart.
fn cut_between_materials(part: Mesh) -> Mesh {
  claim result.triangles.size == part.triangles.size

  var order = List.filled_by(part.triangles.size, i => u32(i))
  order.sort_by_int(i => part.triangles[i].material)

  // The materials take turns, so a corner only has to remember the last that used it.
  var latest = List<(u32, u32)?>.filled(part.corners.size, none)
  var cut = Mesh { triangles: part.triangles }
  for i in order {
    Triangle { corners, material } = part.triangles[i]
    for k, corner in corners {
      if latest[corner] is some((used_by, number)) and used_by == material {
        cut.triangles[i].corners[k] = number
      } else {
        latest[corner] = (material, u32(cut.corners.size))
        cut.triangles[i].corners[k] = u32(cut.corners.size)
        cut.corners.push(part.corners[corner])
      }
    }
  }

  cut
}

// Which patches have a corner.
type Users = nobody | only(u32) | several

// The users of a corner once `patch` has it too.
fn Users.and_also(self, patch: Users) -> Users {
  if self == :nobody or self == patch { patch } else { :several }
}

fn find_users(part: Mesh, found: [Patch]) -> List<Users> {
  claim result.size == part.corners.size
  claim every corner, user in result { user.fits(corner, found, part.triangles) }

  var users = List.filled(part.corners.size, Users.nobody)
  for number, patch in found {
    invariant every corner, user in users { user.fits(corner, found[..number], part.triangles) }

    own = Users.only(u32(number))
    spec before = users
    for done, i in patch.triangles {
      invariant every corner, user in users {
        user
          == if uses(patch.triangles[..done], corner, part.triangles) {
            before[corner].and_also(own)
          } else {
            before[corner]
          }
      }

      spec so_far = users
      for k, corner in part.triangles[i].corners {
        invariant every each, user in users {
          user
            == if part.triangles[i].corners[..k].any(c => c == each) {
              so_far[each].and_also(own)
            } else {
              so_far[each]
            }
        }

        users[corner] = users[corner].and_also(own)
      }
    }

    prove every corner, user in users {
      user.fits(corner, found[..number + 1], part.triangles)
    } by {
      one_more_user(before[corner], user, corner, found[..number], patch, part.triangles)
    }
  }

  users
}

// Makes meshes of some of a part's triangles. Its list is used again for each, so that a small
// patch of a large part takes little time.
pub type Extractor { numbers: List<u32> = [] }

pub fn Extractor.new() -> Extractor { Extractor {} }

// The mesh has each of the part's corners that those triangles use, once.
pub fn Extractor.extract(edit self, part: Mesh, triangles: [u32]) -> Mesh {
  claim surface.of_mesh(result) == surface.picked(surface.of_mesh(part), triangles)
  claim result.corners.size <= count_used(triangles, part.corners.size, part.triangles)

  @numbers.grow_to(part.corners.size, 0)

  // A corner's number is left over from an earlier mesh, unless `sources` leads back from it.
  var sources = List<u32>(), mesh = Mesh {}
  sources.reserve(min(3 * triangles.size, part.corners.size))
  mesh.triangles.reserve_exact(triangles.size)
  for done, i in triangles {
    invariant are_extracted(mesh.triangles, sources, part, triangles[..done])
    invariant are_used_once(sources, @numbers, triangles, part.triangles)

    for corner in part.triangles[i].corners {
      if sources.get(@numbers[corner]) != corner {
        @numbers[corner] = u32(sources.size)
        sources.push(corner)
      }
    }

    mesh.triangles.push(part.triangles[i].renumbered(@numbers))
  }

  mesh.corners = sources.map(corner => part.corners[corner])
  prove every corner in sources { range_list(0, part.corners.size).get(corner) == Int(corner) }
  proof pigeonhole(
    sources,
    corner => Int(corner),
    range_list(0, part.corners.size).filter(corner => uses(triangles, corner, part.triangles)),
  )
  mesh
}
