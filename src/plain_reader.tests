// Reads a whole OBJ file into memory, a line at a time, for tests to compare with.
import big { Integer }
import ./geometry { Materials, Point, Triangle, max_count }
import ./obj_checker { BadLine }
import ./obj_lines { Problem, read_vertex, split_keyword }

const blanks = ascii_set(" \t")

// `dropped_shading` says whether the file had texture coordinates or normals, which aren't kept.
pub data Reading { city: City, dropped_shading: Bool }

// A model as it was read. `mesh_starts` has the index of each mesh's first triangle.
pub data City {
  vertices: List<Point> = [],
  triangles: List<Triangle> = [],
  mesh_starts: List<Int> = [],
  materials: Materials = Materials {},
}

// A line that's about the triangles after it.
type Directive = start_mesh | use_material(List<u8>) | add_library(List<u8>)

// Each directive comes with the number of triangles that are above it. `quads` has the number of
// each quad's first triangle.
data Lines {
  vertices: List<Point> = [],
  triangles: List<Triangle> = [],
  quads: List<Int> = [],
  directives: List<(Int, Directive)> = [],
  has_shading: Bool = false,
}

// A model may have up to `most` vertices, and as many triangles.
pub fn read(file: [u8], most: Size = max_count) -> Reading fails BadLine {
  text = file.strip_prefix("\u{feff}") else file
  lines = read_lines(text, count_vertices(text), most)
  var city = City { vertices: lines.vertices, triangles: lines.triangles }
  for i in lines.quads {
    ([a, b, c], [_, _, d]) = (city.triangles[i].corners, city.triangles[i + 1].corners)
    if fold(city.vertices, [a, b, c], [a, c, d]) and not fold(city.vertices, [b, c, d], [b, d, a]) {
      (city.triangles[i].corners, city.triangles[i + 1].corners) = ([b, c, d], [b, d, a])
    }
  }

  apply_directives(edit city, lines.directives)
  Reading { city, dropped_shading: lines.has_shading }
}

// Whether two triangles face more than a right angle apart.
fn fold(vertices: [Point], one: [u32; 3], other: [u32; 3]) -> Bool {
  var total = Integer.from_int(0)
  for axis in 0..3 {
    total = total.add(front(vertices, one, axis).mul(front(vertices, other, axis)))
  }

  total.sign() < 0
}

// How far a triangle faces along an axis, which is twice the area of its shadow.
fn front(vertices: [Point], corners: [u32; 3], axis: Int) -> Integer {
  var area = i128(0)
  (x, y) = ((axis + 1) % 3, (axis + 2) % 3)
  for i in 0..3 {
    (from, to) = (vertices[corners[i]], vertices[corners[(i + 1) % 3]])
    area += i128(from[x]) * to[y] - i128(to[x]) * from[y]
  }

  Integer.from_i128(area)
}

// Calls `visit` with each line, without its LF or CR LF.
inline fn each_line<E>(text: [u8], visit: fn([u8]) fails E) {
  var start = 0
  while start < text.size {
    end = start + text[start..].find_or_end('\n')
    visit(text[start..if end > start and text[end - 1] == '\r' { end - 1 } else { end }])
    start = end + 1
  }
}

pub fn read_face(text: [u8], earlier: Int, vertex_count: Int) -> List<u32> {
  :face(corners, fourth) = obj_lines.read_corners(
    text,
    number => obj_lines.vertex_index(number, earlier, vertex_count).map(i => u32(i)),
  ) else panic("corners make a face")
  if fourth is some(last) { corners[..] + [last] } else { corners.list() }
}

fn count_vertices(text: [u8]) -> Int {
  var count = 0
  each_line(text, line => { count += Int(split_keyword(line).0 is ['v']) })
  count
}

fn read_lines(text: [u8], vertex_count: Int, most: Size) -> Lines fails BadLine {
  line_feeds = text.count(byte => byte == '\n')
  var lines = Lines {}, number = 0
  each_line(text, line => {
    number += 1
    if line.has(0) { fail Problem.zero_byte }
    if line.has('\r') { fail Problem.stray_return }
    (keyword, rest) = split_keyword(line)
    match keyword {
      ['v'] => lines.vertices.push(read_vertex(rest))
      ['f'] => {
        corners = read_face(rest, lines.vertices.size, vertex_count)
        if corners.size == 4 { lines.quads.push(lines.triangles.size) }
        for i in 2..corners.size {
          lines.triangles.push(Triangle {
            corners: [corners[0], corners[i - 1], corners[i]],
            material: 0,
          })
        }
      }
      else => lines.read_other_line(keyword, rest, lines.triangles.size)
    }

    if lines.vertices.size > most or lines.triangles.size > most { fail Problem.too_large }
    if number > line_feeds and keyword is not [] | ['#', ..] { fail Problem.cut_off }
  }) catch problem {
    fail BadLine { number, problem }
  }

  lines
}

fn Lines.read_other_line(edit self, keyword: [u8], rest: [u8], triangles_above: Int) {
  if keyword.is_empty() or keyword[0] == '#' { return }
  words =
    rest.cut('#').0.split_in(blanks).filter(word => word.size > 0).map(word => word.utf8_lossy())
  match keyword.utf8() else fail Problem.unknown_keyword {
    "o" | "g" => @directives.push((triangles_above, :start_mesh))
    "usemtl" => @directives.push((triangles_above, :use_material(copy rest.trim_chars(blanks))))
    "mtllib" => @directives.push((triangles_above, :add_library(copy rest.trim_chars(blanks))))
    "vt" | "vn" => {
      if words.size > 3 or not words.all(is_number) { fail Problem.bad_shading }
      @has_shading = true
    }
    "s" => if words.size > 1 or not words.all(is_group) { fail Problem.bad_smoothing }
    else => fail Problem.unknown_keyword
  }
}

fn is_number(word: Text) -> Bool {
  for sign in ["", "+", "-"] {
    for name in ["nan", "nan(ind)", "inf", "infinity"] {
      if word.lower_ascii() == sign + name { return true }
    }
  }

  word.bytes.all(byte => byte is '0'..='9' | '+' | '-' | '.' | 'e' | 'E')
}

fn is_group(word: Text) -> Bool {
  word is "on" | "off" or word.bytes.all(byte => byte is '0'..='9')
}

// Gives each triangle its material and its mesh. A material or a mesh with no triangles is left
// out.
fn apply_directives(edit city: City, directives: [(Int, Directive)]) {
  var numbers = Map<List<u8>, u32>(), libraries = Set<List<u8>>()
  var material = List<u8>(), is_new_mesh = true, start = 0
  for i in 0..=directives.size {
    end = if i < directives.size { directives[i].0 } else { city.triangles.size }
    if start < end {
      if is_new_mesh { city.mesh_starts.push(start) }
      next_number = u32(numbers.size)
      number = numbers.get_or_insert(material, next_number)
      for edit triangle in city.triangles[start..end] { triangle.material = number }
      (is_new_mesh, start) = (false, end)
    }

    (_, directive) = directives.get(i) else break
    match directive {
      :start_mesh => is_new_mesh = true
      :use_material(name) => material = name
      :add_library(name) => libraries.add(name)
    }
  }

  city.materials = Materials { names: numbers.keys(), libraries: libraries.keys() }
}
