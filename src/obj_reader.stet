// Reads one section of a Wavefront OBJ file, a block at a time.
//
// Most files give each object's vertices and then its faces. So a block ends after a face if both a
// vertex and the start of a mesh come before the next one. A section has the blocks that follow
// such a face in its range of bytes, and the first section has the first block too.
import io
import ./layouts { Layouts, row_size }
import ./line_window { Window }
import ./obj_block { Block }
import ./obj_lines { Refused }
import ./source { Source }

// A section can't know which material is in use at its start.
pub type Paint = named(List<u8>) | in_use_at(offset: Size)

// `new_paints` are those of the section's faces that no earlier face of this reader had.
pub data Section {
  new_paints: List<u32> = [],
  last_paint: u32? = none,
  libraries: Set<List<u8>> = Set(),
  has_shading: Bool = false,
}

// What a core keeps from one section to the next. A face's material is an index into `paints`.
pub type Reader { window: Window, layouts: Layouts = Layouts(), state: State = State {} }

type State {
  block: Block = Block(),
  paints: Map<Paint, u32> = Map(),
  is_paint_used: List<Bool> = [],
  paint: u32 = 0,
  section: Section = Section {},
  gap: Gap = Gap {},
  is_skipping: Bool = false,  // The block began in an earlier section.
}

// What has come since the last face. `face_offset` is where that face is in the file.
data Gap { face_offset: Size? = none, first_vertex: Size = 0, starts_mesh: Bool = true }

pub fn Reader.new(window_size: Size) -> Reader { Reader { window: Window(window_size) } }

pub fn Reader.paints(self) -> List<Paint> { @state.paints.keys() }

// Reads the section from offset `from` up to `to`, and calls `visit` with each of its blocks.
// Unless it `may_cut`, all that follows `from` is one block.
pub fn Reader.read<E>(
  edit self,
  input: Source,
  from: Size,
  to: Size,
  may_cut: Bool,
  visit: fn(edit Block) fails E | Refused | io.Error,
) -> Section fails E | Refused | io.Error {
  @state.begin(from)
  @window.seek(from)
  while @window.advance(
    input,
    if @state.is_skipping and @state.gap.face_offset is none { to } else { input.size() },
  ) {
    if @window.is_cut_off(input) { fail Refused {} }
    var at = @window.start
    while @read_until_cut(edit at, may_cut) {
      is_last = @state.is_past(to)
      @state.end_block(@state.gap.first_vertex, visit)
      if is_last { return @state.section }
    }

    if @state.is_skipping and @state.is_past(to) { break }
  }

  @state.end_block(@state.block.vertex_count, visit)
  @state.section
}

// Returns true if it stops at the first face of another block, and false at the end of the window.
simd fn Reader.read_until_cut(edit self, edit position: Size, may_cut: Bool) -> Bool fails Refused {
  text = @window.text[..@window.end + row_size]
  var at = position
  while at < @window.end {
    layout = @layouts.find(text, at) else {
      position = at
      at = read_new_line(@window, at, may_cut, edit @layouts, edit @state) else return true
      continue
    }

    match layout.kind {
      :vertex => at = @state.block.read_vertices(text, at, layout)
      :triangle | :quad => {
        position = at
        if may_cut and @state.is_at_cut() { return true }
        @state.begin_faces()
        at = if layout.kind is :quad {
          @state.block.read_quads(text, at, layout, @state.paint)
        } else {
          @state.block.read_triangles(text, at, layout, @state.paint)
        }

        @state.end_faces(@window.offset + at - layout.size)
      }
      :material(paint) => (@state.paint, at) = (paint, at + layout.size)
      :shading => (@state.section.has_shading, at) = (true, at + layout.size)
    }
  }

  false
}

// Reads a line that fits no layout, and returns where it ends, or none if a block ends before it.
fn read_new_line(
  window: Window,
  at: Size,
  may_cut: Bool,
  edit known: Layouts,
  edit state: State,
) -> Size? fails Refused {
  text = window.text
  end = at + text[at..].find_or_end('\n') + 1
  line = obj_lines.read_line(text[at..end - 1], number => state.block.kept_number(number)) catch _ {
    fail Refused {}
  }

  match line {
    :vertex([x, y, z]) => {
      state.block.add_vertex([x, y, z, 0])
      known.learn(text, at, end, :vertex)
    }
    :face([a, b, c], fourth) => {
      if may_cut and state.is_at_cut() { return none }
      state.begin_faces()
      match fourth {
        none => state.block.add_face([a, b, c, state.paint])
        some(d) => state.block.add_quad([a, b, c, d], state.paint)
      }

      state.end_faces(window.line_offset(at))
      known.learn(text, at, end, if fourth is none { :triangle } else { :quad })
    }
    :use_material(name) => {
      state.use_paint(:named(copy name))
      known.learn(text, at, end, :material(state.paint))
    }
    :shading => {
      state.section.has_shading = true
      known.learn(text, at, end, :shading)
    }
    :start_mesh => state.gap.starts_mesh = true
    :add_library(name) => state.section.libraries.add(copy name)
    :nothing => {}
  }

  end
}

fn State.begin(edit self, offset: Size) {
  @block.clear()
  (@section, @gap, @is_skipping) = (Section {}, Gap {}, offset > 0)
  @use_paint(:in_use_at(offset))
}

fn State.use_paint(edit self, take paint: Paint) {
  next_number = u32(@paints.size)
  @paint = @paints.get_or_insert(paint, next_number)
  @is_paint_used.grow_to(@paints.size, false)
}

fn State.is_at_cut(self) -> Bool {
  @gap.starts_mesh and @block.face_count > 0 and @block.vertex_count > @gap.first_vertex
}

fn State.is_past(self, end: Size) -> Bool { @gap.face_offset is some(offset) and offset >= end }

inline fn State.begin_faces(edit self) {
  if @gap.starts_mesh { @block.start_mesh() }
  if @is_skipping { return }
  if not replace(edit @is_paint_used[@paint], true) { @section.new_paints.push(@paint) }
  @section.last_paint = @paint
}

inline fn State.end_faces(edit self, face_offset: Size) {
  @gap = Gap { face_offset, first_vertex: @block.vertex_count, starts_mesh: false }
}

// The vertices after the first `vertex_count` stay, and begin the next block.
inline fn State.end_block<E>(
  edit self,
  vertex_count: Size,
  visit: fn(edit Block) fails E | Refused | io.Error,
) fails E | Refused | io.Error {
  is_own = not replace(edit @is_skipping, false)
  @block.hand_over(vertex_count, (edit block) => if is_own { visit(edit block) })
  @gap.first_vertex = 0
}
