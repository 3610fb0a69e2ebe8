// Finds the first bad line of an OBJ file, once the reader has refused it. A first pass counts each
// section's lines and vertices, so that the second can number them.
import cores
import io
import ./geometry { max_count }
import ./line_window { Window }
import ./obj_lines { Problem }
import ./source { Source }

pub data BadLine { number: Int, problem: Problem }

data Counts { lines: Int = 0, vertices: Int = 0, triangles: Int = 0 }

// A model may have up to `most` vertices, and as many triangles.
pub fn check(input: Source, section_size: Size, most: Size = max_count) fails BadLine | io.Error {
  starts = List.filled_by(input.size().ceil_div(section_size), i => i * section_size)
  var total = Counts {}, sections = List<(Int, Counts)>()
  for i, counts in cores.map(starts, start => count_lines(input, start, section_size)) {
    sections.push((starts[i], total))
    total.lines += counts.lines
    total.vertices += counts.vertices
    total.triangles += counts.triangles
  }

  // A section that failed would cancel the earlier ones, which may not have reached their own bad
  // lines yet. So each returns what it finds, and those are looked at in the order of the file.
  cores.fold(
    sections,
    :in_order,
    (),
    ((start, above)) => first_bad_line(input, start, section_size, above, total.vertices, most),
    (edit _, take found) => if found is some(line) { fail line },
  )
}

// Calls `visit` with each line that begins in a section, without its line feed, and with whether
// it may be cut off.
inline fn each_line<E>(
  input: Source,
  start: Size,
  size: Size,
  visit: fn([u8], Bool) fails E | io.Error,
) fails E | io.Error {
  limit = min(start + size, input.size())
  var window = Window(min(size, 1 << 17))
  window.seek(start)
  while window.advance(input, limit) {
    is_cut_off = window.is_cut_off(input)
    var at = window.start
    while at < window.end and window.line_offset(at) < limit {
      end = at + window.text[at..].find_or_end('\n')
      visit(window.text[at..end], is_cut_off)
      at = end + 1
    }
  }
}

fn count_lines(input: Source, start: Size, size: Size) -> Counts {
  var counts = Counts {}
  each_line(input, start, size, (line, _) => {
    counts.lines += 1
    (keyword, _) = obj_lines.split_keyword(obj_lines.without_return(line))
    if keyword is ['v'] { counts.vertices += 1 } else if keyword is ['f'] { counts.triangles += 1 }
  })

  counts
}

fn first_bad_line(
  input: Source,
  start: Size,
  size: Size,
  above: Counts,
  vertex_count: Int,
  most: Size,
) -> BadLine? fails io.Error {
  var seen = above
  each_line(input, start, size, (text, is_cut_off) => {
    seen.lines += 1

    // A vertex only has to exist. In a model that's too large, its index may not fit a u32.
    line = obj_lines.read_line(
      text,
      number => obj_lines.vertex_index(number, seen.vertices, vertex_count).map(_ => u32(0)),
    )
    if line is :vertex(_) { seen.vertices += 1 } else if line is :face(_) { seen.triangles += 1 }
    if max(seen.vertices, seen.triangles) > most { fail Problem.too_large }
    if is_cut_off { fail Problem.cut_off }
  }) catch Problem(problem) {
    return BadLine { number: seen.lines, problem }
  }

  none
}
