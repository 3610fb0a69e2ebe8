// Separates a city into connected parts. Two triangles are connected if they're in the same mesh
// and have a corner at the same position.
part proofs/parts

import ./catalog { Catalog, Sighting }
import ./geometry { Mesh, Point, Triangle }
import ./obj_mesh { Face, Vertex, facets_of }
import ./repeats { Listing, Repeats }
import ./runs { Run, Welder }
import ./surface { Facet, are_same, spot }

// Lists that are used again for each mesh.
pub type Splitter {
  by_number: List<Run> = [],
  apart: List<Run> = [],
  welder: Welder,
  repeats: Repeats = Repeats(),
  corner_numbers: List<u32> = [],
  mesh: Mesh = Mesh {},
  found: List<Sighting> = [],
}

pub fn Splitter.new() -> Splitter { Splitter { welder: Welder() } }

// Whether all that the splitter remembers is true of this catalog's forms, as it is of a new one.
pub spec fn Splitter.knows(self, seen: Catalog) -> Bool { @repeats.are_right(seen.surfaces()) }

// Records the parts in the order of their first triangles. No part has two corners at one position,
// or a corner that none of its triangles use. `mesh_starts` has each mesh's first face.
pub fn Splitter.split(
  edit self,
  vertices: [Vertex],
  faces: [Face],
  mesh_starts: [Size],
  edit seen: Catalog,
) {
  require (mesh_starts.first() else faces.size) == 0  // Every face is in a mesh.
  proved require @knows(seen)
  claim @knows(seen)

  // The parts that are recorded have exactly the meshes' triangles.
  claim are_same(seen.facets(), (old seen).facets() + facets_of(vertices, faces))

  for i, start in mesh_starts {
    spec done = mesh_starts.get(i) else faces.size

    invariant @knows(seen) and (i == 0 or done <= faces.size)
    invariant are_same(
      seen.facets(),
      (old seen).facets() + facets_of(vertices, if i == 0 { [] } else { faces[..done] }),
    )

    own_faces = faces[start..mesh_starts.get(i + 1) else faces.size]
    prove facets_of(vertices, faces[..start + own_faces.size])
      == facets_of(vertices, faces[..start]) + facets_of(vertices, own_faces)
    runs.find(own_faces, edit @by_number)
    if @by_number[@by_number.size - 1].high - @by_number[0].low < 3 * own_faces.size {
      @split_runs(vertices, own_faces, edit seen)
    } else {
      // Other meshes' vertices lie between this one's, and it would take too long to weld those
      // too.
      (near_vertices, near_faces) = with_own_vertices(vertices, own_faces)
      runs.find(near_faces, edit @by_number)
      @split_runs(near_vertices, near_faces, edit seen)
    }
  }
}

// Gives each face three vertices of its own.
fn with_own_vertices(vertices: [Vertex], faces: [Face]) -> (List<Vertex>, List<Face>) {
  claim facets_of(result.0, result.1) == facets_of(vertices, faces)

  (
    List.filled_by(3 * faces.size, i => vertices[faces[i / 3][i % 3]]),
    List.filled_by(faces.size, i => [u32(3 * i), u32(3 * i + 1), u32(3 * i + 2), faces[i][3]]),
  )
}

fn Splitter.split_runs(edit self, vertices: [Vertex], faces: [Face], edit seen: Catalog) {
  proved require runs.are_in_order(@by_number, faces.size)
    and every run in @by_number { run.encloses(faces) }
  proved require @knows(seen)
  claim @knows(seen) and are_same(seen.facets(), (old seen).facets() + facets_of(vertices, faces))

  @welder.weld(vertices, @by_number, edit @apart, proof_only(faces))
  spec apart = @apart
  spec twins = @welder.twins
  for i in 0..@apart.size {
    spec done = apart.get(i)?.first_face else faces.size

    invariant @apart == apart and @welder.twins == twins and @knows(seen)
    invariant are_same(seen.facets(), (old seen).facets() + facets_of(vertices, faces[..done]))

    run = @apart[i]
    prove facets_of(vertices, faces[..run.end_face])
      == facets_of(vertices, faces[..done])
        + facets_of(vertices, faces[run.first_face..run.end_face])
    @find_parts(vertices, faces, run, edit seen)
    seen.record_all(@found)
  }
}

// Fills `found` with a run's parts.
inline fn Splitter.find_parts(
  edit self,
  vertices: [Vertex],
  faces: [Face],
  run: Run,
  edit seen: Catalog,
) {
  proved require @knows(seen)
    and run.low <= run.high
    and run.is_welded(faces, vertices, @welder.twins)
  claim @knows(seen) and seen.facets() == (old seen).facets()
  claim catalog.are_parts_of(
    @found,
    facets_of(vertices, faces[run.first_face..run.end_face]),
    seen.surfaces(),
  )

  listing = Listing {
    vertices: vertices[run.low..run.high + 1],
    faces: faces[run.first_face..run.end_face],
    first: run.low,
  }

  prove listing.facets() == facets_of(vertices, listing.faces)
  if @repeats.recall(listing, edit @found) { return }

  forms_before = seen.form_count()
  @corner_numbers.grow_to(vertices.size, 0)
  islands = fill_mesh(vertices, listing.faces, run, @welder.twins, edit @corner_numbers, edit @mesh)
  identify_parts(@mesh, islands, edit seen, edit @found)
  proof repeats.new_forms_change_no_repeat(@repeats, (old seen).surfaces(), seen.surfaces())

  // A run with a new form, such as a building's walls, will probably never come again.
  if seen.form_count() == forms_before { @repeats.remember(listing, @found) }
}

fn identify_parts(mesh: Mesh, islands: Size, edit seen: Catalog, edit found: List<Sighting>) {
  claim catalog.are_parts_of(found, surface.of_mesh(mesh), seen.surfaces())
  claim has_only_new_forms(seen, old seen)

  found.clear()
  if islands > 1 and separate(mesh) is some(parts) {
    spec all = parts
    for i, part in take parts {
      invariant catalog.facets_of(found, seen.surfaces()) == facets_of_all(all[..i])

      seen.identify_into(part, edit found)
    }
  } else {
    seen.identify_into(mesh, edit found)
  }
}

const unnumbered = u32.max_value()

// Makes a mesh with one corner for each position that the faces use. Returns how many of the faces
// touch none before them, which is the most parts that it can have.
fn fill_mesh(
  vertices: [Vertex],
  faces: [Face],
  run: Run,
  twins: [u32],
  edit numbers: [u32],
  edit mesh: Mesh,
) -> Size {
  proved require have_twins(faces, run, vertices, twins)
  claim surface.of_mesh(mesh) == facets_of(vertices, faces)

  numbers[run.low..run.high + 1].fill(unnumbered)
  mesh.corners.clear()
  mesh.triangles.clear()
  var islands: Size = 0
  for i, face in faces {
    invariant are_numbered(run, numbers, vertices, mesh.corners)
      and has_faces(mesh, vertices, faces[..i])

    corners_before = mesh.corners.size
    var corners = [u32(0); 3]
    for k in 0..3 {
      invariant are_numbered(run, numbers, vertices, mesh.corners)
        and has_faces(mesh, vertices, faces[..i])
      invariant every j in 0..k { is_at(mesh.corners, corners[j], vertices, face[j]) }

      vertex = twins[face[k]]
      if numbers[vertex] == unnumbered {
        numbers[vertex] = u32(mesh.corners.size)
        [x, y, z, _] = vertices[vertex]
        mesh.corners.push([x, y, z])
      }

      corners[k] = numbers[vertex]
    }

    islands += Int(min(corners[0], min(corners[1], corners[2])) >= corners_before)
    mesh.triangles.push(Triangle { corners, material: face[3] })
  }

  islands
}

// A union-find forest over a mesh's corners. A corner's parent is never after it, so the root of
// each tree is its first corner.
type Forest { parents: List<u32> }
  claim every corner, parent in @parents { parent <= corner }

fn Forest.root(edit self, corner: u32) -> u32 {
  claim corner < @parents.size and result == root_of(@parents, corner)
  claim have_same_roots(@parents, old @parents)

  var at = corner
  while @parents[at] != at {
    invariant have_same_roots(@parents, old @parents)
      and root_of(old @parents, at) == root_of(old @parents, corner)

    proof new_parent(@parents, at, @parents[@parents[at]])
    @parents[at] = @parents[@parents[at]]
    at = @parents[at]
  }

  at
}

fn Forest.join(edit self, corners: [u32; 3]) {
  claim are_together(corners, @parents) and keeps_together(@parents, old @parents)

  roots = [@root(corners[0]), @root(corners[1]), @root(corners[2])]
  first = min(roots[0], min(roots[1], roots[2]))
  spec before = @parents
  for i, root in roots {
    invariant every corner in 0..before.size {
      root_of(@parents, corner)
        == if roots[..i].any(done => done == root_of(before, corner)) {
          first
        } else {
          root_of(before, corner)
        }
    }

    proof new_parent(@parents, root, first)
    @parents[root] = first
  }
}

// Returns the number of each corner's part, and how many parts there are.
pub fn number_parts(mesh: Mesh) -> (List<u32>, Int) {
  claim every triangle in mesh.triangles {
    every k in 0..3 {
      triangle.corners[k] < mesh.corners.size
        and result.0.get(triangle.corners[k]) == result.0.get(triangle.corners[0])
    }
  }

  var forest = Forest { parents: List.filled_by(mesh.corners.size, corner => u32(corner)) }
  for i, triangle in mesh.triangles {
    invariant every done in mesh.triangles[..i] { are_together(done.corners, forest.parents) }

    forest.join(triangle.corners)
  }

  spec parents = forest.parents

  // A parent's entry has already become its part's number by the time that its children need it.
  var numbers = take forest.parents, count = 0
  for corner in 0..numbers.size {
    invariant every i, number in numbers {
      number == if i < corner { numbers[root_of(parents, i)] } else { parents[i] }
    }

    if numbers[corner] == u32(corner) {
      numbers[corner] = u32(count)
      count += 1
    } else {
      numbers[corner] = numbers[numbers[corner]]
    }
  }

  (numbers, count)
}

// Returns none if the mesh is all one part.
fn separate(mesh: Mesh) -> List<Mesh>? {
  claim if result is some(parts) { are_same(facets_of_all(parts), surface.of_mesh(mesh)) }

  (part_of, count) = number_parts(mesh)
  if count == 1 { return none }
  var parts = List.filled(count, Mesh {}), index_in_part = List<u32>()
  for corner, point in mesh.corners {
    invariant are_dealt(corner, mesh.corners, parts, part_of, index_in_part)

    edit part = parts[part_of[corner]]
    index_in_part.push(u32(part.corners.size))
    part.corners.push(point)
  }

  for i, triangle in mesh.triangles {
    invariant are_dealt(mesh.corners.size, mesh.corners, parts, part_of, index_in_part)
    invariant are_same(facets_of_all(parts), surface.of_mesh(mesh)[..i])

    number = part_of[triangle.corners[0]]
    spec before = parts
    parts[number].triangles.push(triangle.renumbered(index_in_part))
    proof surface.one_piece_grows(
      before,
      parts,
      number,
      [surface.of_mesh(mesh)[i]],
      part => surface.of_mesh(part),
    )
  }

  parts
}
