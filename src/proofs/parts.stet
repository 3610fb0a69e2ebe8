part of parts

spec fn root_of(parents: [u32], corner: Int) -> Int {
  decreases corner
  claim if 0 <= corner < parents.size { 0 <= result <= corner and parents[result] >= result }

  if parents.get(corner) is some(parent) and parent < corner {
    root_of(parents, parent)
  } else {
    corner
  }
}

spec fn have_same_roots(a: [u32], b: [u32]) -> Bool {
  a.size == b.size and every corner in 0..a.size { root_of(a, corner) == root_of(b, corner) }
}

// Whether corners that were in one tree still are.
spec fn keeps_together(after: [u32], before: [u32]) -> Bool {
  after.size == before.size and every corner in 0..after.size {
    root_of(after, corner) == root_of(after, root_of(before, corner))
  }
}

spec fn are_together(corners: [u32; 3], parents: [u32]) -> Bool {
  every k in 0..3 {
    corners[k] < parents.size and root_of(parents, corners[k]) == root_of(parents, corners[0])
  }
}

// A corner can get any earlier parent in its tree, and a root can get one in any tree.
proof fn new_parent(parents: [u32], child: u32, parent: u32) {
  require parent <= child < parents.size
  require parents[child] == child
    or (parent < child and root_of(parents, parent) == root_of(parents, child))
  claim every corner in 0..parents.size {
    root_of(parents.with_item_at(child, parent), corner) == root_of(
      parents,
      if root_of(parents, corner) == root_of(parents, child) { parent } else { corner },
    )
  }
}

// Whether the corners before `end` are in their parts.
spec fn are_dealt(
  end: Int,
  corners: [Point],
  parts: [Mesh],
  part_of: [u32],
  index_in_part: [u32],
) -> Bool {
  end <= corners.size
    and end <= part_of.size
    and index_in_part.size == end
    and every corner in 0..end {
      parts.get(part_of[corner]) is some(part)
        and part.corners.get(index_in_part[corner]) == corners[corner]
    }
}

spec fn facets_of_all(parts: [Mesh]) -> List<Facet> {
  parts.flat_map(part => surface.of_mesh(part))
}

// Whether each of the run's vertices that has a number is at that corner.
spec fn are_numbered(run: Run, numbers: [u32], vertices: [Vertex], corners: [Point]) -> Bool {
  every vertex, number in numbers {
    if run.low <= vertex <= run.high and number != unnumbered {
      is_at(corners, number, vertices, vertex)
    }
  }
}

spec fn is_at(corners: [Point], corner: u32, vertices: [Vertex], vertex: Int) -> Bool {
  corner < corners.size and spot(corners[corner]) == obj_mesh.spot_of(vertices, vertex)
}

spec fn has_faces(mesh: Mesh, vertices: [Vertex], faces: [Face]) -> Bool {
  mesh.triangles.size == faces.size and every i, triangle in mesh.triangles {
    triangle.material == faces[i][3] and every k in 0..3 {
      is_at(mesh.corners, triangle.corners[k], vertices, faces[i][k])
    }
  }
}

spec fn have_twins(faces: [Face], run: Run, vertices: [Vertex], twins: [u32]) -> Bool {
  every face in faces {
    every k in 0..3 {
      face[k] <= run.high and runs.has_twin(face[k], run.low, vertices, twins)
    }
  }
}

spec fn has_only_new_forms(now: Catalog, before: Catalog) -> Bool {
  before.surfaces().is_prefix_of(now.surfaces()) and now.facets() == before.facets()
}
