part of obj_text

pub proof fn one_more_line(text: [u8], lines: [Line], before: [u8], paint: [u8], line: Line) {
  require shows(text, lines, before, paint), if line is :face(face) { face.paint == paint }
  claim shows(text + line.text(), lines + [line], before, paint)
}

pub proof fn another_paint(text: [u8], lines: [Line], before: [u8], paint: [u8]) {
  spec use = named_line("usemtl".bytes, paint)

  require shows(text, lines, before, paint_after(lines, before))

  claim shows(text + use, lines, before, paint)
}

pub proof fn paint_after_join(first: [Line], second: [Line], before: [u8]) {
  decreases second.size
  claim paint_after(first + second, before) == paint_after(second, paint_after(first, before))

  if second.size > 0 { paint_after_join(first, second[..second.size - 1], before) }
}

pub proof fn only_faces_count(above: [Line], lines: [Line], before: [u8]) {
  require every line in lines { line is not :face(_) }
  decreases lines.size
  claim paint_after(above + lines, before) == paint_after(above, before)
  claim facets_in(above + lines) == facets_in(above)

  if lines.size > 0 { only_faces_count(above, lines[..lines.size - 1], before) }
}

pub proof fn faces_have_their_corners(
  above: [Line],
  earlier: [Spot],
  corners: [Spot],
  triangles: [Triangle],
  names: [List<u8>],
) {
  spec lines = above + face_lines(triangles, earlier.size + 1, names)

  require vertices_in(above) == earlier + corners, surface.has_corners(corners.size, triangles)
  decreases triangles.size

  claim facets_in(lines) == facets_in(above) + surface.of(corners, triangles)
  claim vertices_in(lines) == vertices_in(above)

  if triangles.is_empty() { return }
  others = triangles[..triangles.size - 1]
  faces_have_their_corners(above, earlier, corners, others, names)
  prove lines[..lines.size - 1] == above + face_lines(others, earlier.size + 1, names)
}

proof fn lines_have_the_copy(above: [Line], copies: Copies, index: Int, number: Int) {
  require 0 <= index < copies.shapes.size, 0 <= number < copies.shapes[index].placements.size

  spec mesh = copies.shapes[index].mesh
  spec placement = copies.shapes[index].placements[number]
  spec lines = above + copies.copy_lines(index, number)

  require surface.has_corners(mesh.corners.size, mesh.triangles)
  require vertices_in(above).size == copies.vertices_before(index) + number * mesh.corners.size

  claim facets_in(lines)
    == facets_in(above) + surface.placed(surface.of_mesh(mesh), placement.turn, placement.offset)
  claim vertices_in(lines).size == vertices_in(above).size + mesh.corners.size

  corners = surface.spots(mesh.corners)
    .map(corner => surface.placed_point(corner, placement.turn, placement.offset))
  listed = vertex_lines(surface.spots(mesh.corners), placement)
  top = [copy_label(index + 1, number + 1)][..] + listed
  only_faces_count(above, top, [])
  prove vertices_in(top) == corners
  faces_have_their_corners(above + top, vertices_in(above), corners, mesh.triangles, copies.names)
  prove surface.of(corners, mesh.triangles)
    == surface.placed(surface.of_mesh(mesh), placement.turn, placement.offset)
}

proof fn lines_have_the_copies(above: [Line], copies: Copies, index: Int, count: Int) {
  require 0 <= index < copies.shapes.size, 0 <= count <= copies.shapes[index].placements.size

  spec shape = copies.shapes[index]
  spec lines = above + copies.shape_lines(index, count)

  require surface.has_corners(shape.mesh.corners.size, shape.mesh.triangles)
  require vertices_in(above).size == copies.vertices_before(index)
  decreases count

  claim facets_in(lines)
    == facets_in(above) + format.Shape { ..shape, placements: shape.placements[..count] }.facets()
  claim vertices_in(lines).size == vertices_in(above).size + count * shape.mesh.corners.size

  if count == 0 { return }
  lines_have_the_copies(above, copies, index, count - 1)
  lines_have_the_copy(above + copies.shape_lines(index, count - 1), copies, index, count - 1)
}

proof fn lines_have_the_shapes(above: [Line], copies: Copies, count: Int) {
  spec lines = above + copies.lines_before(count)

  require 0 <= count <= copies.shapes.size, vertices_in(above).size == copies.vertices_above
  require every shape in copies.shapes {
    surface.has_corners(shape.mesh.corners.size, shape.mesh.triangles)
  }

  decreases count

  claim facets_in(lines)
    == facets_in(above) + copies.shapes[..count].flat_map(shape => shape.facets())
  claim vertices_in(lines).size == copies.vertices_before(count)

  if count == 0 { return }
  index = count - 1
  lines_have_the_shapes(above, copies, index)
  lines_have_the_copies(
    above + copies.lines_before(index),
    copies,
    index,
    copies.shapes[index].placements.size,
  )
}

pub proof fn texts_join(first: [u8], above: [Line], second: [u8], below: [Line], after: [u8]) {
  spec paint = paint_after(above, [])

  require shows(first, above, [], paint), shows(second, below, paint, after)
  decreases second.size

  claim shows(first + second, above + below, [], after)

  if second.is_empty() { return }
  use = named_line("usemtl".bytes, after)
  if second.ends_with(use)
      and shows(second[..second.size - use.size], below, paint, paint_after(below, paint)) {
    rest = second[..second.size - use.size]
    texts_join(first, above, rest, below, paint_after(below, paint))
    paint_after_join(above, below, [])
    another_paint(first + rest, above + below, [], after)
  } else {
    (others, last) = (below[..below.size - 1], below[below.size - 1])
    rest = second[..second.size - last.text().size]
    texts_join(first, above, rest, others, after)
  }
}
