// Reads the lines of one section of a Wavefront OBJ file into blocks. section_state.stet says where
// a block ends, and which blocks a section has.
import io
import ./layouts { Layouts, row_size }
import ./line_window { Window }
import ./obj_block { Block }
import ./obj_lines { Refused }
import ./section_state { MaterialKey, SectionState, Summary }
import ./source { Source }
import ./vertex_refs

// What a core keeps from one section to the next.
pub type Reader {
  window: Window,
  layouts: Layouts = Layouts(),
  state: SectionState = SectionState(),
}

pub fn Reader.new(window_size: Size) -> Reader { Reader { window: Window(window_size) } }

pub fn Reader.material_keys(self) -> List<MaterialKey> { @state.material_keys() }

// Reads the section from offset `from` up to `to`, and calls `visit` with each of its blocks. If
// `is_one_block`, all that follows `from` is one block.
pub fn Reader.read<E>(
  edit self,
  input: Source,
  from: Size,
  to: Size,
  is_one_block: Bool,
  visit: fn(edit Block) fails E | Refused | io.Error,
) -> Summary fails E | Refused | io.Error {
  @state.begin(from, is_one_block)
  @window.seek(from)

  // A section's blocks may run on past `to`, but it has none if it finds no face before that.
  while @window.advance(
    input,
    if @state.is_skipping and not @state.has_seen_a_face() { to } else { input.size() },
  ) {
    if @window.is_cut_off(input) { fail Refused {} }
    var at = @window.start
    while @read_to_next_block(edit at) {
      is_last = @state.is_past(to)
      @state.end_block(visit)
      if is_last { return @state.summary }
    }

    if @state.is_skipping and @state.is_past(to) { break }
  }

  @state.end_last_block(visit)
  @state.summary
}

// Returns true if it stops at the first face of another block, and false at the end of the window.
simd fn Reader.read_to_next_block(edit self, edit position: Size) -> Bool fails Refused {
  text = @window.text[..@window.end + row_size]
  var at = position
  while at < @window.end {
    layout = @layouts.find(text, at) else {
      position = at
      at = read_new_line(@window, at, edit @layouts, edit @state) else return true
      continue
    }

    match layout.kind {
      :vertex => at = @state.block.read_vertices(text, at, layout)
      :triangle | :quad => {
        position = at
        is_added = @state.add_faces((edit block, material) => {
          at = block.read_faces(text, at, layout, material)
          @window.offset + at - layout.size
        })

        if not is_added { return true }
      }
      :material(number) => (@state.material, at) = (number, at + layout.size)
      :shading => (@state.summary.has_shading, at) = (true, at + layout.size)
    }
  }

  false
}

// Reads a line that fits no layout, and returns where it ends, or none if a block ends before it.
fn read_new_line(window: Window, at: Size, edit known: Layouts, edit state: SectionState) -> Size?
    fails Refused {
  text = window.text
  end = at + text[at..].find_or_end('\n') + 1
  earlier = state.block.vertex_count
  line = obj_lines.read_line(text[at..end - 1], number => vertex_refs.of(number, earlier)) catch _ {
    fail Refused {}
  }

  match line {
    :vertex([x, y, z]) => {
      state.block.add_vertex([x, y, z, 0])
      known.learn(text, at, end, :vertex)
    }
    :face(corners, fourth) => {
      is_added = state.add_faces((edit block, material) => {
        block.add_face(corners, fourth, material)
        window.line_offset(at)
      })

      if not is_added { return none }
      known.learn(text, at, end, if fourth is none { :triangle } else { :quad })
    }
    :use_material(name) => {
      state.use_material(:named(copy name))
      known.learn(text, at, end, :material(state.material))
    }
    :shading => {
      state.summary.has_shading = true
      known.learn(text, at, end, :shading)
    }
    :start_mesh => state.start_mesh()
    :add_library(name) => state.summary.libraries.add(copy name)
    :nothing => {}
  }

  end
}
