// Reads one section of a Wavefront OBJ file, a block at a time.
//
// Most files give each object's vertices and then its faces. So a block ends after a face if both a
// vertex and the start of a mesh come before the next one. A section has the blocks that follow
// such a face in its range of bytes, and the first section has the first block too.
import io
import ./geometry { Point, max_count }
import ./layouts { Layout, Layouts, row_size }
import ./line_window { Window }
import ./obj_lines
import ./obj_mesh { Face, Vertex }
import ./quads
import ./source { Source }

// A face's vertex is first kept as the file's own number. If that's negative, it's kept as its
// index in the block, plus this.
const relative_mark = 3 << 30

// A section can't know which material is in use at its start.
pub type Paint = named(List<u8>) | in_use_at(offset: Size)

// The file has a bad line, or is too large. obj_checker.stet says which.
pub data Refused {}

// `new_paints` are those of the section's faces that no earlier face of this reader had.
pub data Section {
  new_paints: List<u32> = [],
  last_paint: u32? = none,
  libraries: Set<List<u8>> = Set(),
  has_shading: Bool = false,
}

// The lists are longer than their counts, so that there's room to write in. A quad's vertices may
// be further down, so it's cut from its first corner until `resolve`. `quads` has each one's first
// face.
pub type Block {
  vertex_room: List<Vertex> = [],
  vertex_count: Size = 0,
  face_room: List<Face> = [],
  face_count: Size = 0,
  quads: List<Size> = [],
  pub readonly mesh_starts: List<Size> = [],
}

pub fn Block.vertices(self) -> [Vertex] { @vertex_room[..@vertex_count] }

pub fn Block.faces(self) -> [Face] { @face_room[..@face_count] }

// The least positive vertex number that a face has.
pub simd fn Block.least_number(self) -> Size? {
  var least = [u32.max_value(); 4]
  for face in @faces() {
    for k in 0..4 { least[k] = min(least[k], face[k]) }
  }

  number = min(least[0], min(least[1], least[2]))
  if number <= max_count { number } else { none }
}

// Turns the faces' vertices into indexes, given the file's number for the block's first vertex,
// and settles where each quad is cut. Returns false if any vertex is outside the block.
pub simd fn Block.resolve(edit self, first_number: u32) -> Bool {
  firsts = [first_number, first_number, first_number, 0]
  var most = [u32(0); 4]
  for edit face in @face_room[..@face_count] {
    var row = face
    for k in 0..4 {
      row[k] -%= if row[k] >= 1 << 31 { relative_mark } else { firsts[k] }
    }

    for k in 0..4 { most[k] = max(most[k], row[k]) }
    face = row
  }

  if @face_count > 0 and max(most[0], max(most[1], most[2])) >= @vertex_count { return false }
  @settle_quads()
  true
}

fn Block.settle_quads(edit self) {
  for at in @quads {
    [a, b, c, paint] = @face_room[at]
    d = @face_room[at + 1][2]
    if quads.is_cut_from_second(@point(a), @point(b), @point(c), @point(d)) {
      (@face_room[at], @face_room[at + 1]) = ([b, c, d, paint], [b, d, a, paint])
    }
  }
}

inline fn Block.point(self, index: u32) -> Point {
  [x, y, z, _] = @vertex_room[index]
  [x, y, z]
}

// What a core keeps from one section to the next. A face's material is an index into `paints`.
pub type Reader { window: Window, layouts: Layouts = Layouts(), state: State = State {} }

type State {
  block: Block = Block {},
  paints: Map<Paint, u32> = Map(),
  is_paint_used: List<Bool> = [],
  paint: u32 = 0,
  section: Section = Section {},
  gap: Gap = Gap {},
  is_skipping: Bool = false,  // The block began in an earlier section.
}

// What has come since the last face. `face_offset` is where that face is in the file.
data Gap { face_offset: Size? = none, first_vertex: Size = 0, starts_mesh: Bool = true }

pub fn Reader.new(window_size: Size) -> Reader { Reader { window: Window(window_size) } }

pub fn Reader.paints(self) -> List<Paint> { @state.paints.keys() }

// Reads the section from offset `from` up to `to`, and calls `visit` with each of its blocks.
// Unless it `may_cut`, all that follows `from` is one block.
pub fn Reader.read<E>(
  edit self,
  input: Source,
  from: Size,
  to: Size,
  may_cut: Bool,
  visit: fn(edit Block) fails E | Refused | io.Error,
) -> Section fails E | Refused | io.Error {
  @state.begin(from)
  @window.seek(from)
  while @window.advance(
    input,
    if @state.is_skipping and @state.gap.face_offset is none { to } else { input.size() },
  ) {
    if @window.is_cut_off(input) { fail Refused {} }
    var at = @window.start
    while @read_until_cut(edit at, may_cut) {
      is_last = @state.is_past(to)
      @state.end_block(@state.gap.first_vertex, visit)
      if is_last { return @state.section }
    }

    if @state.is_skipping and @state.is_past(to) { break }
  }

  @state.end_block(@state.block.vertex_count, visit)
  @state.section
}

// Returns true if it stops at the first face of another block, and false at the end of the window.
simd fn Reader.read_until_cut(edit self, edit position: Size, may_cut: Bool) -> Bool fails Refused {
  text = @window.text[..@window.end + row_size]
  var at = position
  while at < @window.end {
    layout = @layouts.find(text, at) else {
      position = at
      at = read_new_line(@window, at, may_cut, edit @layouts, edit @state) else return true
      continue
    }

    match layout.kind {
      :vertex => at = @state.block.read_vertices(text, at, layout)
      :triangle | :quad => {
        position = at
        if may_cut and @state.is_at_cut() { return true }
        @state.begin_faces()
        at = if layout.kind is :quad {
          @state.block.read_quads(text, at, layout, @state.paint)
        } else {
          @state.block.read_triangles(text, at, layout, @state.paint)
        }

        @state.end_faces(@window.offset + at - layout.size)
      }
      :material(paint) => (@state.paint, at) = (paint, at + layout.size)
      :shading => (@state.section.has_shading, at) = (true, at + layout.size)
    }
  }

  false
}

// Reads a line that fits no layout, and returns where it ends, or none if a block ends before it.
fn read_new_line(
  window: Window,
  at: Size,
  may_cut: Bool,
  edit known: Layouts,
  edit state: State,
) -> Size? fails Refused {
  text = window.text
  end = at + text[at..].find_or_end('\n') + 1
  line = obj_lines.read_line(text[at..end - 1], number => state.block.kept_number(number)) catch _ {
    fail Refused {}
  }

  match line {
    :vertex([x, y, z]) => {
      make_room(edit state.block.vertex_room, state.block.vertex_count, [0; 4])
      state.block.vertex_room[state.block.vertex_count] = [x, y, z, 0]
      state.block.vertex_count += 1
      known.learn(text, at, end, :vertex)
    }
    :face([a, b, c], fourth) => {
      if may_cut and state.is_at_cut() { return none }
      state.begin_faces()
      match fourth {
        none => state.block.add_face([a, b, c, state.paint])
        some(d) => state.block.add_quad([a, b, c, d], state.paint)
      }

      state.end_faces(window.line_offset(at))
      known.learn(text, at, end, if fourth is none { :triangle } else { :quad })
    }
    :use_material(name) => {
      state.use_paint(:named(copy name))
      known.learn(text, at, end, :material(state.paint))
    }
    :shading => {
      state.section.has_shading = true
      known.learn(text, at, end, :shading)
    }
    :start_mesh => state.gap.starts_mesh = true
    :add_library(name) => state.section.libraries.add(copy name)
    :nothing => {}
  }

  end
}

fn Block.kept_number(self, number: Int) -> u32? {
  if number == 0 or max(number.abs(), @vertex_count) > max_count { return none }
  u32(if number < 0 { relative_mark + @vertex_count + number } else { number })
}

inline fn make_room<T: Plain>(edit items: List<T>, count: Size, filler: T) {
  if count == items.size { items.grow_by(256, filler) }
}

inline fn Block.add_face(edit self, face: Face) {
  make_room(edit @face_room, @face_count, [0; 4])
  @face_room[@face_count] = face
  @face_count += 1
}

inline fn Block.add_quad(edit self, corners: [u32; 4], paint: u32) {
  [a, b, c, d] = corners
  @quads.push(@face_count)
  @add_face([a, b, c, paint])
  @add_face([a, c, d, paint])
}

// Reads lines for as long as they fit the layout, and returns where they end.
inline fn Block.read_vertices(edit self, text: [u8], from: Size, layout: Layout) -> Size {
  make_room(edit @vertex_room, @vertex_count, [0; 4])
  edit room = @vertex_room[..]
  var at = from, count = @vertex_count
  while count < room.size and at < text.size - row_size and layout.fits(text, at) {
    room[count] = layout.numbers(text, at)
    count += 1
    at += layout.size
  }

  @vertex_count = count
  at
}

inline fn Block.read_triangles(
  edit self,
  text: [u8],
  from: Size,
  layout: Layout,
  paint: u32,
) -> Size {
  make_room(edit @face_room, @face_count, [0; 4])
  var added = [0, 0, 0, Int(paint)]
  for k in 0..4 {
    added[k] |= layout.signs[k] & (relative_mark + @vertex_count)
  }

  edit room = @face_room[..]
  in_twos = layout.read_in_twos(text[from..], added, edit room[@face_count..])
  var at: Size = from + in_twos * layout.size, count: Size = @face_count + in_twos
  while count < room.size and at < text.size - row_size and layout.fits(text, at) {
    numbers = layout.numbers(text, at)
    var face = [u32(0); 4]

    // This fits, in any block that `end_block` doesn't refuse.
    for k in 0..4 { face[k] = u32.wrap(numbers[k] +% added[k]) }
    room[count] = face
    count += 1
    at += layout.size
  }

  @face_count = count
  at
}

inline fn Block.read_quads(edit self, text: [u8], from: Size, layout: Layout, paint: u32) -> Size {
  var added = [0; 4], at = from
  for k in 0..4 { added[k] = layout.signs[k] & (relative_mark + @vertex_count) }
  while at < text.size - row_size and layout.fits(text, at) {
    numbers = layout.numbers(text, at)
    var corners = [u32(0); 4]

    // This fits, in any block that `end_block` doesn't refuse.
    for k in 0..4 { corners[k] = u32.wrap(numbers[k] +% added[k]) }
    @add_quad(corners, paint)
    at += layout.size
  }

  at
}

fn State.begin(edit self, offset: Size) {
  (@block.vertex_count, @block.face_count) = (0, 0)
  @block.quads.clear()
  @block.mesh_starts.clear()
  (@section, @gap, @is_skipping) = (Section {}, Gap {}, offset > 0)
  @use_paint(:in_use_at(offset))
}

fn State.use_paint(edit self, take paint: Paint) {
  next_number = u32(@paints.size)
  @paint = @paints.get_or_insert(paint, next_number)
  @is_paint_used.grow_to(@paints.size, false)
}

fn State.is_at_cut(self) -> Bool {
  @gap.starts_mesh and @block.face_count > 0 and @block.vertex_count > @gap.first_vertex
}

fn State.is_past(self, end: Size) -> Bool { @gap.face_offset is some(offset) and offset >= end }

inline fn State.begin_faces(edit self) {
  if @gap.starts_mesh { @block.mesh_starts.push(@block.face_count) }
  if @is_skipping { return }
  if not replace(edit @is_paint_used[@paint], true) { @section.new_paints.push(@paint) }
  @section.last_paint = @paint
}

inline fn State.end_faces(edit self, face_offset: Size) {
  @gap = Gap { face_offset, first_vertex: @block.vertex_count, starts_mesh: false }
}

// The vertices after the first `vertex_count` stay, and begin the next block.
inline fn State.end_block<E>(
  edit self,
  vertex_count: Size,
  visit: fn(edit Block) fails E | Refused | io.Error,
) fails E | Refused | io.Error {
  later = replace(edit @block.vertex_count, vertex_count) - vertex_count
  if max(vertex_count, @block.face_count) > max_count { fail Refused {} }
  if not replace(edit @is_skipping, false) { visit(edit @block) }
  @block.vertex_room.copy_items(vertex_count, 0, later)
  (@block.vertex_count, @block.face_count, @gap.first_vertex) = (later, 0, 0)
  @block.quads.clear()
  @block.mesh_starts.clear()
}
