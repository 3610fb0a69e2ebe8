// Remembers which parts a run of faces turned out to have, so that a run which is the same but for
// its position needn't be separated and looked up again. Every vertex and face is still compared.
import ./catalog { Sighting }
import ./geometry
import ./obj_reader { Face, Vertex }

// A run's faces, and the vertices from its lowest to its highest, of which `first` is the index.
pub data Listing { vertices: [Vertex], faces: [Face], first: u32 }

// A listing whose positions and vertex numbers are measured from its first vertex.
data Repeat { vertices: List<[i32; 4]>, faces: List<[u16; 4]>, parts: List<Sighting> }

pub type Repeats { by_sample: Map<u64, List<Repeat>> = Map(), rows: Size = 0 }

// These bound the time that a search takes, and the memory, at eight bytes for each row.
const most_alike = 8
const most_rows = 1 << 20

pub fn Repeats.new() -> Repeats { Repeats {} }

// Calls `visit` with each of the listing's parts and returns true, if they're known.
pub inline fn Repeats.recall(self, listing: Listing, visit: fn(Sighting)) -> Bool {
  alike = @by_sample.get(sample_of(listing)) else return false
  repeat = alike.first_where(each => each.is_same_as(listing)) else return false
  [x, y, z, _] = listing.vertices[0]
  for part in repeat.parts {
    visit(Sighting { ..part, low: geometry.sum(part.low, [x, y, z]) })
  }

  true
}

// It does nothing if the listing's numbers don't fit a Repeat's.
pub fn Repeats.remember(edit self, listing: Listing, parts: [Sighting]) {
  sample = sample_of(listing)
  rows = listing.vertices.size + listing.faces.size
  if @rows + rows > most_rows or @by_sample.get(sample)?.size == most_alike { return }
  @by_sample.get_or_insert(sample, []).push(repeat_of(listing, parts) else return)
  @rows += rows
}

fn repeat_of(listing: Listing, parts: [Sighting]) -> Repeat? {
  [east, north, up, _] = listing.vertices[0]
  var repeat = Repeat {
    vertices: List.filled(listing.vertices.size, [i32(0); 4]),
    faces: List.filled(listing.faces.size, [u16(0); 4]),
    parts: parts.map(part => Sighting {
      ..part,
      low: geometry.difference(part.low, [east, north, up]),
    }),
  }

  for i, [x, y, z, _] in listing.vertices {
    repeat.vertices[i] = [try i32.of(x - east), try i32.of(y - north), try i32.of(z - up), 0]
  }

  for i, face in listing.faces {
    for k in 0..3 { repeat.faces[i][k] = try u16.of(face[k] - listing.first) }
    repeat.faces[i][3] = try u16.of(face[3])
  }

  repeat
}

simd fn Repeat.is_same_as(self, listing: Listing) -> Bool {
  Listing { vertices, faces, first } = listing
  if vertices.size != @vertices.size or faces.size != @faces.size { return false }
  (start, firsts) = (vertices[0], [first, first, first, 0])
  var moves = [0; 4], changes = [u32(0); 4]
  for i, vertex in vertices {
    for k in 0..4 { moves[k] |= vertex[k] ^ (start[k] +% Int(@vertices[i][k])) }
  }

  for i, face in faces {
    for k in 0..4 { changes[k] |= face[k] ^ (firsts[k] +% u32(@faces[i][k])) }
  }

  moves == [0; 4] and changes == [0; 4]
}

// A hash of a few of the vertices and faces, which doesn't depend on where they are.
inline fn sample_of(listing: Listing) -> u64 {
  Listing { vertices, faces, first } = listing
  var hash = u64(vertices.size) ^ u64(faces.size).rotate_left(32)
  for i in [vertices.size / 3, vertices.size / 2, vertices.size - 1] {
    for k in 0..3 { hash = mixed(hash, vertices[i][k] - vertices[0][k]) }
  }

  for face in [faces[0], faces[faces.size - 1]] {
    hash = mixed(mixed(hash, face[0] - first), face[3])
  }

  hash
}

inline fn mixed(hash: u64, number: Int) -> u64 { hash *% 0x9e37_79b9_7f4a_7c15 +% u64.wrap(number) }
