part of patches

// The patches' facets, given those of their part.
pub spec fn facets_of(found: [Patch], part: [Facet]) -> List<Facet> {
  found.flat_map(patch => surface.picked(part, patch.triangles))
}

spec fn leads_back(corner: u32, numbers: [u32], sources: [u32]) -> Bool {
  numbers.get(corner) is some(number) and sources.get(number) == corner
}

// Whether `listed` are the part's triangles at `indexes`, with corners that `sources` leads back
// from.
spec fn are_extracted(listed: [Triangle], sources: [u32], part: Mesh, indexes: [u32]) -> Bool {
  listed.size == indexes.size and every j, triangle in listed {
    part.triangles.get(indexes[j]) is some(original)
      and triangle.material == original.material
      and every k in 0..3 { sources.get(triangle.corners[k]) == original.corners[k] }
  }
}
