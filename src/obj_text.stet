// What the text of an expanded city says, for claims. None of this is compiled.
//
// The text knows a material only by its name. Here and in obj_writer.stet's claims that name is
// called a paint, to tell it from a `material`, which is an index.
part proofs/obj_text

import ./format
import ./geometry { Triangle }
import ./surface { Facet, Spot }
import ./text_buffer { spaced }

// A label is an `o` or an `mtllib` line. `usemtl` lines are left to `shows`.
pub spec type Line = vertex(Spot) | face(Face) | label(keyword: List<u8>, name: List<u8>)

// Vertices are numbered from 1, and `paint` is the material's name.
pub spec data Face { a: Int, b: Int, c: Int, material: Int, paint: List<u8> }

pub spec fn Line.text(self) -> List<u8> {
  opaque

  claim result.size > 0

  match self {
    :vertex(at) => "v".bytes + spaced(at.x) + spaced(at.y) + spaced(at.z) + ['\n']
    :face(face) => "f".bytes + spaced(face.a) + spaced(face.b) + spaced(face.c) + ['\n']
    :label(keyword, name) => named_line(keyword, name)
  }
}

pub spec fn named_line(keyword: [u8], name: [u8]) -> List<u8> {
  if name.is_empty() { keyword + ['\n'] } else { keyword + [' '] + name + ['\n'] }
}

// Whether the text is these lines, with `usemtl` lines among them that give each face its paint.
// `before` and `after` are the paints that are in use at its start and its end.
pub spec fn shows(text: [u8], lines: [Line], before: [u8], after: [u8]) -> Bool {
  opaque

  decreases text.size

  if text.is_empty() { return lines.is_empty() and after == before }
  use = named_line("usemtl".bytes, after)
  if text.ends_with(use)
      and shows(text[..text.size - use.size], lines, before, paint_after(lines, before)) {
    return true
  }

  last = lines.last() else return false
  if last is :face(face) and face.paint != after { return false }
  text.ends_with(last.text())
    and shows(text[..text.size - last.text().size], lines[..lines.size - 1], before, after)
}

pub spec fn paint_after(lines: [Line], before: [u8]) -> [u8] {
  decreases lines.size

  last = lines.last() else return before
  if last is :face(face) { face.paint } else { paint_after(lines[..lines.size - 1], before) }
}

// Whether each face's paint is the name of its material.
pub spec fn have_paints(lines: [Line], names: [List<u8>]) -> Bool {
  every line in lines {
    if line is :face(face) { face.paint == (names.get(face.material) else []) }
  }
}

// The triangles that a reader of these lines sees.
pub spec fn facets_in(lines: [Line]) -> List<Facet> {
  decreases lines.size

  last = lines.last() else return []
  above = lines[..lines.size - 1]
  :face(face) = last else return facets_in(above)
  (vertices, missing) = (vertices_in(above), Spot { x: 0, y: 0, z: 0 })
  facet = Facet {
    a: vertices.get(face.a - 1) else missing,
    b: vertices.get(face.b - 1) else missing,
    c: vertices.get(face.c - 1) else missing,
    material: face.material,
  }

  facets_in(above) + [facet]
}

pub spec fn vertices_in(lines: [Line]) -> List<Spot> { lines.flat_map(line => line.vertices()) }

spec fn Line.vertices(self) -> List<Spot> {
  if self is :vertex(at) { [at] } else { [] }
}

pub spec fn vertex_lines(corners: [Spot], placement: format.Placement) -> List<Line> {
  corners.map(corner => Line.vertex(surface.placed_point(corner, placement.turn, placement.offset)))
}

// `first` is the number of the mesh's first corner.
pub spec fn face_lines(triangles: [Triangle], first: Int, names: [List<u8>]) -> List<Line> {
  triangles.map(each => Line.face(Face {
    a: first + each.corners[0],
    b: first + each.corners[1],
    c: first + each.corners[2],
    material: each.material,
    paint: names.get(each.material) else [],
  }))
}

// A city's shapes, its materials' names, and how many vertices are written before its copies.
pub spec data Copies { shapes: List<format.Shape>, names: List<List<u8>>, vertices_above: Int }

pub spec fn Copies.lines(self) -> List<Line> { @lines_before(@shapes.size) }

// The lines of the first `count` shapes.
pub spec fn Copies.lines_before(self, count: Int) -> List<Line> {
  decreases count

  claim have_paints(result, @names)

  shape = @shapes.get(count - 1) else return []
  @lines_before(count - 1) + @shape_lines(count - 1, shape.placements.size)
}

// The lines of a shape's first `count` copies.
pub spec fn Copies.shape_lines(self, index: Int, count: Int) -> List<Line> {
  decreases count

  if count <= 0 {
    []
  } else {
    @shape_lines(index, count - 1) + @copy_lines(index, count - 1)
  }
}

pub spec fn Copies.copy_lines(self, index: Int, number: Int) -> List<Line> {
  shape = @shapes.get(index) else return []
  placement = shape.placements.get(number) else return []
  first = @vertices_before(index) + number * shape.mesh.corners.size + 1
  [copy_label(index + 1, number + 1)][..]
    + vertex_lines(surface.spots(shape.mesh.corners), placement)
    + face_lines(shape.mesh.triangles, first, @names)
}

pub spec fn copy_label(shape: Int, number: Int) -> Line {
  :label("o".bytes, "shape".bytes + signed_decimal(shape) + "_copy".bytes + signed_decimal(number))
}

pub spec fn Copies.vertices_before(self, index: Int) -> Int {
  decreases index

  shape = @shapes.get(index - 1) else return @vertices_above
  @vertices_before(index - 1) + shape.placements.size * shape.mesh.corners.size
}

// The copies' lines add exactly the triangles of each shape at each of its placements.
pub proof fn lines_have_every_copy(above: [Line], copies: Copies) {
  require vertices_in(above).size == copies.vertices_above
  require every shape in copies.shapes {
    surface.has_corners(shape.mesh.corners.size, shape.mesh.triangles)
  }

  claim facets_in(above + copies.lines())
    == facets_in(above) + copies.shapes.flat_map(shape => shape.facets())

  lines_have_the_shapes(above, copies, copies.shapes.size)
}
