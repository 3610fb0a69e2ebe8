// Reads a Wavefront OBJ file. The text is cut into pieces of whole lines, which are read on all
// cores. A first pass counts each piece's lines and vertices, so that the second can number them.
import parallel
import ./geometry { City, Point, Triangle, max_count }
import ./obj_checker { BadLine }
import ./obj_lines { Problem, read_face, read_vertex, split_keyword }

// `dropped_shading` says whether the file had texture coordinates or normals, which aren't kept.
pub data Reading { city: City, dropped_shading: Bool }

data Counts { lines: Int = 0, vertices: Int = 0, triangles: Int = 0 }

// A line that's about the triangles after it, which may be in later pieces.
type Directive = start_mesh | use_material(List<u8>) | add_library(List<u8>)

// Each directive comes with the number of triangles that are above it in the whole file.
data Piece {
  vertices: List<Point> = [],
  triangles: List<Triangle> = [],
  directives: List<(Int, Directive)> = [],
  has_shading: Bool = false,
}

const byte_order_mark: [u8; 3] = [0xef, 0xbb, 0xbf]

pub fn read(text: [u8], piece_size: Size = 1 << 20) -> Reading fails BadLine {
  texts = cut_into_pieces(text.strip_prefix(byte_order_mark) else text, piece_size)
  var total = Counts {}, above = List<Counts>()
  for counts in parallel.map(texts, piece => count_lines(piece)) {
    above.push(total)
    total.lines += counts.lines
    total.vertices += counts.vertices
    total.triangles += counts.triangles
  }

  if max(total.vertices, total.triangles) > max_count {
    fail BadLine { number: total.lines, problem: :too_large }
  }

  pieces = parallel.filled_by(texts.size, i => read_piece(texts[i], above[i], total.vertices))
  dropped_shading = pieces.any(piece => piece.has_shading)
  Reading { city: join(pieces, total), dropped_shading }
}

fn cut_into_pieces(text: [u8], piece_size: Size) -> List<[u8]> {
  var pieces = List<[u8]>(), start = 0
  while start < text.size {
    least = min(start + piece_size, text.size)
    end = min(least + text[least..].find_or_end('\n') + 1, text.size)
    pieces.push(text[start..end])
    start = end
  }

  pieces
}

// Calls `visit` with each line, without its LF or CR LF.
inline fn each_line<E>(text: [u8], visit: fn([u8]) fails E) {
  var start = 0
  while start < text.size {
    end = start + text[start..].find_or_end('\n')
    visit(text[start..if end > start and text[end - 1] == '\r' { end - 1 } else { end }])
    start = end + 1
  }
}

fn count_lines(text: [u8]) -> Counts {
  var counts = Counts {}
  each_line(text, line => {
    counts.lines += 1
    (keyword, _) = split_keyword(line)
    if keyword is ['v'] { counts.vertices += 1 } else if keyword is ['f'] { counts.triangles += 1 }
  })

  counts
}

fn read_piece(text: [u8], above: Counts, vertex_count: Int) -> Piece fails BadLine {
  var piece = Piece {}, number = above.lines
  each_line(text, line => {
    number += 1
    (keyword, rest) = split_keyword(line)
    match keyword {
      ['v'] => piece.vertices.push(read_vertex(rest))
      ['f'] => {
        corners = read_face(rest, above.vertices + piece.vertices.size, vertex_count)
        piece.triangles.push(Triangle { corners, material: 0 })
      }
      else => piece.read_other_line(keyword, rest, above.triangles + piece.triangles.size)
    }
  }) catch problem {
    fail BadLine { number, problem }
  }

  piece
}

fn Piece.read_other_line(edit self, keyword: [u8], rest: [u8], triangles_above: Int) {
  // A file whose lines end with CR alone would otherwise be read as one long comment or name.
  if keyword.has('\r') or rest.has('\r') { fail Problem.stray_return }
  if keyword.is_empty() or keyword[0] == '#' { return }
  match keyword.utf8() else fail Problem.unknown_keyword {
    "o" | "g" => @directives.push((triangles_above, :start_mesh))
    "usemtl" => @directives.push((triangles_above, :use_material(copy rest.trim())))
    "mtllib" => @directives.push((triangles_above, :add_library(copy rest.trim())))
    "vt" | "vn" => @has_shading = true
    "s" => {}
    else => fail Problem.unknown_keyword
  }
}

fn join(take pieces: List<Piece>, total: Counts) -> City {
  var city = City {}, directives = List<(Int, Directive)>()
  city.vertices.reserve_exact(total.vertices)
  city.triangles.reserve_exact(total.triangles)
  for piece in take pieces {
    city.vertices.extend(piece.vertices)
    city.triangles.extend(piece.triangles)
    directives.append(take piece.directives)
  }

  apply_directives(edit city, directives)
  city
}

// Gives each triangle its material and its mesh. A material or a mesh with no triangles is left
// out.
fn apply_directives(edit city: City, directives: [(Int, Directive)]) {
  var numbers = Map<List<u8>, u32>(), libraries = Set<List<u8>>()
  var material = List<u8>(), is_new_mesh = true, start = 0
  for i in 0..=directives.size {
    end = if i < directives.size { directives[i].0 } else { city.triangles.size }
    if start < end {
      if is_new_mesh { city.mesh_starts.push(start) }
      next_number = u32(numbers.size)
      number = numbers.get_or_insert(material, next_number)
      for edit triangle in city.triangles[start..end] { triangle.material = number }
      (is_new_mesh, start) = (false, end)
    }

    (_, directive) = directives.get(i) else break
    match directive {
      :start_mesh => is_new_mesh = true
      :use_material(name) => material = name
      :add_library(name) => libraries.add(name)
    }
  }

  city.materials = geometry.Materials { names: numbers.keys(), libraries: libraries.keys() }
}
