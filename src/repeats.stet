// Remembers which parts a run of faces turned out to have, so that a run which is the same but for
// its position needn't be separated and looked up again. Every vertex and face is still compared.
part proofs/repeats

import ./catalog { Sighting, Surfaces }
import ./geometry { Point }
import ./obj_mesh { Face, Vertex }
import ./surface { Facet, Spot, spot }

// A run's faces, and the vertices from its lowest to its highest, of which `first` is the index.
pub data Listing { vertices: [Vertex], faces: [Face], first: u32 }

inline fn Listing.start(self) -> Point {
  [x, y, z, _] = @vertices[0]
  [x, y, z]
}

// A listing whose positions and vertex numbers are measured from its first vertex.
data Repeat { vertices: List<[i32; 4]>, faces: List<[u16; 4]>, parts: List<Sighting> }

pub type Repeats { by_sample: Map<u64, List<Repeat>> = Map(), rows: Size = 0 }

// These bound the time that a search takes, and the memory, at eight bytes for each row.
const most_alike = 8
const most_rows = 1 << 20

pub fn Repeats.new() -> Repeats { Repeats {} }

// Fills `found` with the listing's parts and returns true, if they're known.
pub inline fn Repeats.recall(self, listing: Listing, edit found: List<Sighting>) -> Bool {
  require geometry.is_in_range(listing.start())  // Further out, the comparison's sums could wrap.
  claim every surfaces: Surfaces {
    if result and listing.has_its_vertices() and @are_right(surfaces.of_forms) {
      catalog.are_parts_of(found, listing.facets(), surfaces.of_forms)
    }
  }

  alike = @by_sample.get(sample_of(listing)) else return false
  repeat = alike.first_where(each => each.is_same_as(listing)) else return false
  found.clear()
  for i, part in repeat.parts {
    invariant are_moved(repeat.parts[..i], found, listing.start())

    found.push(Sighting { ..part, low: geometry.sum(part.low, listing.start()) })
  }

  prove every surfaces: Surfaces {
    if listing.has_its_vertices() and repeat.is_right(surfaces.of_forms) {
      catalog.are_parts_of(found, listing.facets(), surfaces.of_forms)
    }
  } by {
    moving_keeps_the_parts(repeat, listing, found, surfaces.of_forms)
  }

  true
}

// It does nothing if the listing's numbers don't fit a Repeat's.
pub fn Repeats.remember(edit self, listing: Listing, parts: [Sighting]) {
  proved require listing.has_its_vertices()
  claim every surfaces: Surfaces {
    if (old self).are_right(surfaces.of_forms)
        and catalog.are_parts_of(parts, listing.facets(), surfaces.of_forms) {
      @are_right(surfaces.of_forms)
    }
  }

  sample = sample_of(listing)
  rows = listing.vertices.size + listing.faces.size
  if @rows + rows > most_rows or @by_sample.get(sample)?.size == most_alike { return }
  repeat = repeat_of(listing, parts) else return
  prove every surfaces: Surfaces {
    repeat.is_right(surfaces.of_forms)
      == catalog.are_parts_of(parts, listing.facets(), surfaces.of_forms)
  } by {
    moving_keeps_the_parts(repeat, listing, parts, surfaces.of_forms)
  }

  @by_sample.get_or_insert(sample, []).push(repeat)
  @rows += rows
}

fn repeat_of(listing: Listing, parts: [Sighting]) -> Repeat? {
  proved require listing.has_its_vertices()
  claim if result is some(repeat) {
    repeat.is_moved_to(listing) and are_moved(repeat.parts, parts, listing.start())
  }

  [east, north, up] = listing.start()
  var repeat = Repeat {
    vertices: List.filled(listing.vertices.size, [i32(0); 4]),
    faces: List.filled(listing.faces.size, [u16(0); 4]),
    parts: parts.map(part => Sighting {
      ..part,
      low: geometry.difference(part.low, [east, north, up]),
    }),
  }

  for i, [x, y, z, _] in listing.vertices {
    repeat.vertices[i] = [try i32.of(x - east), try i32.of(y - north), try i32.of(z - up), 0]
  }

  for i, face in listing.faces {
    for k in 0..3 { repeat.faces[i][k] = try u16.of(face[k] - listing.first) }
    repeat.faces[i][3] = try u16.of(face[3])
  }

  repeat
}

simd fn Repeat.is_same_as(self, listing: Listing) -> Bool {
  proved require listing.vertices.size > 0 and geometry.is_in_range(listing.start())
  claim if result and listing.has_its_vertices() { @is_moved_to(listing) }

  Listing { vertices, faces, first } = listing
  if vertices.size != @vertices.size or faces.size != @faces.size { return false }
  (start, firsts) = (vertices[0], [first, first, first, 0])
  var moves = [u64(0); 4], changes = [u32(0); 4]
  for i, vertex in vertices {
    invariant if moves == [0; 4] {
      every j in 0..i {
        every k in 0..3 { vertices[j][k] == start[k] + @vertices[j][k] }
      }
    }

    spec was = moves
    for k in 0..4 {
      invariant every c in 0..4 {
        if moves[c] == 0 {
          was[c] == 0 and (c >= k or vertex[c] == start[c] +% Int(@vertices[i][c]))
        }
      }

      moves[k] |= u64.wrap(vertex[k]) ^ u64.wrap(start[k] +% Int(@vertices[i][k]))
    }
  }

  for i, face in faces {
    invariant if changes == [0; 4] {
      every j in 0..i {
        every k in 0..4 { faces[j][k] == firsts[k] +% u32(@faces[j][k]) }
      }
    }

    spec was = changes
    for k in 0..4 {
      invariant every c in 0..4 {
        if changes[c] == 0 {
          was[c] == 0 and (c >= k or face[c] == firsts[c] +% u32(@faces[i][c]))
        }
      }

      changes[k] |= face[k] ^ (firsts[k] +% u32(@faces[i][k]))
    }
  }

  moves == [0; 4] and changes == [0; 4]
}

// A hash of a few of the vertices and faces, which doesn't depend on where they are.
inline fn sample_of(listing: Listing) -> u64 {
  Listing { vertices, faces, first } = listing
  var hash = u64(vertices.size) ^ u64(faces.size).rotate_left(32)
  for i in [vertices.size / 3, vertices.size / 2, vertices.size - 1] {
    for k in 0..3 { hash = mixed(hash, vertices[i][k] - vertices[0][k]) }
  }

  for face in [faces[0], faces[faces.size - 1]] {
    hash = mixed(mixed(hash, face[0] - first), face[3])
  }

  hash
}

inline fn mixed(hash: u64, number: Int) -> u64 { hash *% 0x9e37_79b9_7f4a_7c15 +% u64.wrap(number) }
