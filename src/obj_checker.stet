// Finds the first bad line of an OBJ file, once the reader has refused it. A first pass counts each
// section's lines and vertices, so that the second can number them. Triangles are counted by the
// second, as it reads the faces.
import cores
import io
import ./geometry { max_count }
import ./line_window { Window }
import ./obj_lines { Problem }
import ./source { Source }

pub data BadLine { number: Int, problem: Problem }

data Counts { lines: Int = 0, vertices: Int = 0 }

data Section { start: Size, size: Size, above: Counts }

// `triangles` are the section's own, as far as any bad line.
data Checked { section: Section, triangles: Int = 0, bad_line: BadLine? = none }

// A model may have up to `most` vertices, and as many triangles.
pub fn check(input: Source, section_size: Size, most: Size = max_count) fails BadLine | io.Error {
  starts = List.filled_by(input.size().ceil_div(section_size), i => i * section_size)
  var total = Counts {}, sections = List<Section>()
  for i, counts in cores.map(starts, start => count_lines(input, start, section_size)) {
    sections.push(Section { start: starts[i], size: section_size, above: total })
    total.lines += counts.lines
    total.vertices += counts.vertices
  }

  // A section that failed would cancel the earlier ones, which may not have reached their own bad
  // lines yet. So each returns what it finds, and those are looked at in the order of the file.
  _ = cores.fold(
    sections,
    :in_order,
    0,
    section => check_section(input, section, 0, total.vertices, most),
    (edit triangles_above, take checked) => {
      // Only now is it known whether the triangles pass their limit in this section.
      bad_line = if triangles_above + checked.triangles > most {
        check_section(input, checked.section, triangles_above, total.vertices, most).bad_line
      } else {
        checked.bad_line
      }

      if bad_line is some(line) { fail line }
      triangles_above += checked.triangles
    },
  )
}

// Calls `visit` with each line that begins in a section, without its line feed, and with whether
// it may be cut off.
inline fn each_line<E>(
  input: Source,
  start: Size,
  size: Size,
  visit: fn([u8], Bool) fails E | io.Error,
) fails E | io.Error {
  limit = min(start + size, input.size())
  var window = Window(min(size, 1 << 17))
  window.seek(start)
  while window.advance(input, limit) {
    is_cut_off = window.is_cut_off(input)
    var at = window.start
    while at < window.end and window.line_offset(at) < limit {
      end = at + window.text[at..].find_or_end('\n')
      visit(window.text[at..end], is_cut_off)
      at = end + 1
    }
  }
}

fn count_lines(input: Source, start: Size, size: Size) -> Counts {
  var counts = Counts {}
  each_line(input, start, size, (line, _) => {
    counts.lines += 1
    (keyword, _) = obj_lines.split_keyword(obj_lines.without_return(line))
    if keyword is ['v'] { counts.vertices += 1 }
  })

  counts
}

fn check_section(
  input: Source,
  section: Section,
  triangles_above: Int,
  vertex_count: Int,
  most: Size,
) -> Checked fails io.Error {
  var seen = section.above, checked = Checked { section }
  each_line(input, section.start, section.size, (text, is_cut_off) => {
    seen.lines += 1

    // A vertex only has to exist. In a model that's too large, its index may not fit a u32.
    line = obj_lines.read_line(
      text,
      number => obj_lines.vertex_index(number, seen.vertices, vertex_count).map(_ => u32(0)),
    )
    if line is :vertex(_) { seen.vertices += 1 }
    if line is :face(_, fourth) {
      checked.triangles += if fourth is none { 1 } else { 2 }
    }

    if max(seen.vertices, triangles_above + checked.triangles) > most { fail Problem.too_large }
    if is_cut_off { fail Problem.cut_off }
  }) catch Problem(problem) {
    checked.bad_line = BadLine { number: seen.lines, problem }
  }

  checked
}
