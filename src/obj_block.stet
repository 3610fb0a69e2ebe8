// A block is the vertices and faces of one or more whole meshes. The reader adds them and hands the
// block over, and `resolve` then makes its faces ready to use.
import ./geometry { max_count }
import ./layouts { Layout, Numbers, row_size }
import ./obj_lines { Refused }
import ./obj_mesh { Face, Vertex }
import ./quads
import ./vertex_refs { VertexRef }

// The lists are longer than their counts, so that there's room to write in. Until `resolve`, a
// face's corners are VertexRefs, and `uncut_quads` says where each quad is among the faces.
pub type Block {
  vertex_room: List<Vertex> = [],
  pub readonly vertex_count: Size = 0,
  face_room: List<Face> = [],
  pub readonly face_count: Size = 0,
  uncut_quads: List<Size> = [],
  pub readonly mesh_starts: List<Size> = [],
}

pub fn Block.new() -> Block { Block {} }

pub fn Block.vertices(self) -> [Vertex] { @vertex_room[..@vertex_count] }

pub fn Block.faces(self) -> [Face] { @face_room[..@face_count] }

pub fn Block.clear(edit self) {
  (@vertex_count, @face_count) = (0, 0)
  @uncut_quads.clear()
  @mesh_starts.clear()
}

// Makes the next face the first of a mesh.
pub inline fn Block.start_mesh(edit self) { @mesh_starts.push(@face_count) }

// Makes room for at least two more items, which is what a quad needs.
inline fn make_room<T: Plain>(edit items: List<T>, count: Size, filler: T) {
  if count + 2 > items.size { items.grow_by(256, filler) }
}

pub inline fn Block.add_vertex(edit self, vertex: Vertex) {
  make_room(edit @vertex_room, @vertex_count, [0; 4])
  @vertex_room[@vertex_count] = vertex
  @vertex_count += 1
}

pub inline fn Block.add_face(
  edit self,
  corners: [VertexRef; 3],
  fourth: VertexRef?,
  material: u32,
) {
  ([a, b, c], at) = (corners, @face_count)
  make_room(edit @face_room, at, [0; 4])
  if fourth is some(d) {
    (@face_room[at], @face_room[at + 1]) = uncut([a, b, c, d], material)
    @uncut_quads.push(at)
    @face_count += 2
  } else {
    @face_room[at] = [a, b, c, material]
    @face_count += 1
  }
}

// A quad can't be cut as it's read, since its vertices may be further down. So its corners wait in
// the two faces that will be its triangles.
inline fn uncut(corners: [VertexRef; 4], material: u32) -> (Face, Face) {
  [a, b, c, d] = corners
  ([a, b, c, material], [d, d, d, d])
}

// Reads lines for as long as they fit the layout, and returns where they end.
pub inline fn Block.read_vertices(edit self, text: [u8], from: Size, layout: Layout) -> Size {
  make_room(edit @vertex_room, @vertex_count, [0; 4])
  edit room = @vertex_room[..]
  var at = from, count = @vertex_count
  while count < room.size and at < text.size - row_size and layout.fits(text, at) {
    room[count] = layout.numbers(text, at)
    count += 1
    at += layout.size
  }

  @vertex_count = count
  at
}

// The same, for a layout of triangles or of quads.
pub inline fn Block.read_faces(
  edit self,
  text: [u8],
  from: Size,
  layout: Layout,
  material: u32,
) -> Size {
  if layout.kind is :quad {
    @read_quads(text, from, layout, material)
  } else {
    @read_triangles(text, from, layout, material)
  }
}

inline fn Block.read_triangles(
  edit self,
  text: [u8],
  from: Size,
  layout: Layout,
  material: u32,
) -> Size {
  make_room(edit @face_room, @face_count, [0; 4])
  var added = vertex_refs.offsets(layout.signs, @vertex_count)
  added[3] = material
  edit room = @face_room[..]
  in_twos = layout.read_in_twos(text[from..], added, edit room[@face_count..])
  var at: Size = from + in_twos * layout.size, count: Size = @face_count + in_twos
  while count < room.size and at < text.size - row_size and layout.fits(text, at) {
    room[count] = read_row(text, at, layout, added)
    count += 1
    at += layout.size
  }

  @face_count = count
  at
}

inline fn Block.read_quads(
  edit self,
  text: [u8],
  from: Size,
  layout: Layout,
  material: u32,
) -> Size {
  make_room(edit @face_room, @face_count, [0; 4])
  added = vertex_refs.offsets(layout.signs, @vertex_count)
  edit room = @face_room[..]
  var at = from, count = @face_count
  while count + 1 < room.size and at < text.size - row_size and layout.fits(text, at) {
    (room[count], room[count + 1]) = uncut(read_row(text, at, layout, added), material)
    @uncut_quads.push(count)
    count += 2
    at += layout.size
  }

  @face_count = count
  at
}

// A face's numbers plus `added`. These fit, in any block that `hand_over` doesn't refuse.
inline fn read_row(text: [u8], at: Size, layout: Layout, added: Numbers) -> [u32; 4] {
  numbers = layout.numbers(text, at)
  var row = [u32(0); 4]
  for k in 0..4 { row[k] = u32.wrap(numbers[k] +% added[k]) }
  row
}

// Calls `visit` with the faces and the first `vertex_count` vertices, and then drops those. Any
// later vertices stay, and begin the next block.
pub inline fn Block.hand_over<E>(
  edit self,
  vertex_count: Size,
  visit: fn(edit Block) fails E | Refused,
) fails E | Refused {
  later = replace(edit @vertex_count, vertex_count) - vertex_count
  if max(vertex_count, @face_count) > max_count { fail Refused {} }
  visit(edit self)
  @clear()
  @vertex_room.copy_items(vertex_count, 0, later)
  @vertex_count = later
}

// The least positive vertex number that a face has.
pub simd fn Block.least_number(self) -> Size? {
  var least = [u32.max_value(); 4]
  for face in @faces() {
    for k in 0..4 { least[k] = min(least[k], face[k]) }
  }

  vertex_refs.file_number(min(least[0], min(least[1], least[2])))
}

// Turns the faces' vertices into indexes, given the file's number for the block's first vertex,
// and cuts the quads. Returns false if any vertex is outside the block.
pub simd fn Block.resolve(edit self, first_number: u32) -> Bool {
  firsts = [first_number, first_number, first_number, 0]  // The 0 leaves the material as it is.
  var most = [u32(0); 4]
  for edit face in @face_room[..@face_count] {
    var row = face
    for k in 0..4 { row[k] = vertex_refs.index(row[k], firsts[k]) }
    for k in 0..4 { most[k] = max(most[k], row[k]) }
    face = row
  }

  if @face_count > 0 and max(most[0], max(most[1], most[2])) >= @vertex_count { return false }
  @cut_quads()
  true
}

fn Block.cut_quads(edit self) {
  vertices = @vertex_room[..]
  edit faces = @face_room[..]
  for at in @uncut_quads {
    [a, b, c, material] = faces[at]
    d = faces[at + 1][0]
    (faces[at], faces[at + 1]) = quads.cut([a, b, c, d], material, vertices)
  }
}
