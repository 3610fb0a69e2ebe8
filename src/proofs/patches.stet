part of patches

// The patches' facets, given those of their part.
pub spec fn facets_of(found: [Patch], part: [Facet]) -> List<Facet> {
  found.flat_map(patch => surface.picked(part, patch.triangles))
}

// Whether `listed` are the part's triangles at `indexes`, with corners that `sources` leads back
// from.
spec fn are_extracted(listed: [Triangle], sources: [u32], part: Mesh, indexes: [u32]) -> Bool {
  listed.size == indexes.size and every j, triangle in listed {
    part.triangles.get(indexes[j]) is some(original)
      and triangle.material == original.material
      and every k in 0..3 { sources.get(triangle.corners[k]) == original.corners[k] }
  }
}

// Whether any of the triangles at `indexes` has the corner.
pub spec fn uses(indexes: [u32], corner: Int, triangles: [Triangle]) -> Bool {
  any i in indexes {
    triangles.get(i) is some(each)
      and (each.corners[0] == corner or each.corners[1] == corner or each.corners[2] == corner)
  }
}

pub spec fn count_used(indexes: [u32], corners: Int, triangles: [Triangle]) -> Int {
  range_list(0, corners).count(corner => uses(indexes, corner, triangles))
}

// Whether this patch has the corner, and no other does.
pub spec fn is_own(corner: Int, number: Int, found: [Patch], triangles: [Triangle]) -> Bool {
  every i, patch in found { uses(patch.triangles, corner, triangles) == (i == number) }
}

pub spec fn count_own(number: Int, found: [Patch], corners: Int, triangles: [Triangle]) -> Int {
  range_list(0, corners).count(corner => is_own(corner, number, found, triangles))
}

// Whether the patches have as many triangles as their part, and each knows its own corners.
pub spec fn are_counted(found: [Patch], corners: Int, triangles: [Triangle]) -> Bool {
  found.sum(patch => patch.triangles.size) == triangles.size
    and every i, patch in found { patch.own_corners == count_own(i, found, corners, triangles) }
}

spec fn Users.fits(self, corner: Int, found: [Patch], triangles: [Triangle]) -> Bool {
  match self {
    :nobody => every patch in found { not uses(patch.triangles, corner, triangles) }
    :only(number) => number < found.size and is_own(corner, number, found, triangles)
    :several => found.count(patch => uses(patch.triangles, corner, triangles)) >= 2
  }
}

spec fn are_used_once(
  sources: [u32],
  numbers: [u32],
  indexes: [u32],
  triangles: [Triangle],
) -> Bool {
  every i, corner in sources {
    numbers.get(corner) is some(number) and number == i and uses(indexes, corner, triangles)
  }
}

proof fn one_more_user(
  before: Users,
  after: Users,
  corner: Int,
  found: [Patch],
  patch: Patch,
  triangles: [Triangle],
) {
  require before.fits(corner, found, triangles), found.size <= u32.max_value()
  require after
    == if uses(patch.triangles, corner, triangles) {
      before.and_also(:only(u32(found.size)))
    } else {
      before
    }

  claim after.fits(corner, found + [patch], triangles)

  count_range(found, each => uses(each.triangles, corner, triangles))
  count_join(found, [patch], each => uses(each.triangles, corner, triangles))
}
