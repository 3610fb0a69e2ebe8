// Separates a city into connected parts. Two triangles are connected if they're in the same mesh
// and have a corner at the same position.
import ./catalog { Catalog }
import ./geometry { Mesh, Point, Triangle }
import ./obj_reader { Face, Vertex }

pub type Splitter {}

pub fn Splitter.new() -> Splitter { Splitter {} }

// Records the parts in the order of their first triangles. No part has two corners at one position,
// or a corner that none of its triangles use. `mesh_starts` has the index of each mesh's first
// face.
pub fn Splitter.split(
  edit self,
  vertices: [Vertex],
  faces: [Face],
  mesh_starts: [Size],
  edit seen: Catalog,
) {
  points: List<Point> = vertices.map(([x, y, z, _]) => [x, y, z])
  triangles = faces.map(([a, b, c, material]) => Triangle { corners: [a, b, c], material })
  for i, start in mesh_starts {
    for part in separate(weld(points, triangles[start..mesh_starts.get(i + 1) else faces.size])) {
      seen.record(seen.identify(part.corners, part.triangles))
    }
  }
}

const empty_slot = u32.max_value()

// In a large mesh each new corner misses the cache, so slots are fetched this many triangles early.
const prefetch_distance = 16

// Returns the triangles as a mesh with one corner for each position that they use.
fn weld(vertices: [Point], triangles: [Triangle]) -> Mesh {
  // An open-addressed table of corner numbers, which is never more than half full.
  slot_bits = u64(min(3 * triangles.size, vertices.size)).bit_width() + 1
  var slots = List.filled(1 << slot_bits, empty_slot)
  var mesh = Mesh { triangles: copy triangles }
  for i, edit triangle in mesh.triangles {
    if triangles.get(i + prefetch_distance) is some(later) {
      for corner in later.corners { slots.prefetch(first_slot(vertices[corner], slot_bits)) }
    }

    for edit corner in triangle.corners {
      point = vertices[corner]
      var at = first_slot(point, slot_bits)
      while slots[at] != empty_slot and mesh.corners[slots[at]] != point {
        at = (at + 1) & (slots.size - 1)
      }

      if slots[at] == empty_slot {
        slots[at] = u32(mesh.corners.size)
        mesh.corners.push(point)
      }

      corner = slots[at]
    }
  }

  mesh
}

fn first_slot(point: Point, slot_bits: Int) -> Int {
  Int(geometry.hash_point(point) >> (64 - slot_bits))
}

// A union-find forest over a mesh's corners. A corner's parent is never after it, so the root of
// each tree is its first corner.
type Forest { parents: List<u32> }

fn Forest.root(edit self, corner: u32) -> u32 {
  var at = corner
  while @parents[at] != at {
    @parents[at] = @parents[@parents[at]]
    at = @parents[at]
  }

  at
}

fn Forest.join(edit self, corners: [u32; 3]) {
  roots = [@root(corners[0]), @root(corners[1]), @root(corners[2])]
  first = min(roots[0], min(roots[1], roots[2]))
  for root in roots { @parents[root] = first }
}

// Returns the number of each corner's part, and how many parts there are.
fn number_parts(mesh: Mesh) -> (List<u32>, Int) {
  var forest = Forest { parents: List.filled_by(mesh.corners.size, corner => u32(corner)) }
  for triangle in mesh.triangles { forest.join(triangle.corners) }

  // A parent's entry has already become its part's number by the time that its children need it.
  var numbers = take forest.parents, count = 0
  for corner in 0..numbers.size {
    if numbers[corner] == u32(corner) {
      numbers[corner] = u32(count)
      count += 1
    } else {
      numbers[corner] = numbers[numbers[corner]]
    }
  }

  (numbers, count)
}

fn separate(take mesh: Mesh) -> List<Mesh> {
  (part_of, count) = number_parts(mesh)
  if count == 1 { return [mesh] }
  var parts = List.filled(count, Mesh {}), index_in_part = List<u32>()
  for corner, point in mesh.corners {
    edit part = parts[part_of[corner]]
    index_in_part.push(u32(part.corners.size))
    part.corners.push(point)
  }

  for triangle in mesh.triangles {
    parts[part_of[triangle.corners[0]]].triangles.push(triangle.renumbered(index_in_part))
  }

  parts
}
