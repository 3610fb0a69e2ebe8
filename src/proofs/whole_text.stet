// Why the pieces make up the whole text.
part of obj_writer

pub spec fn all_lines(city: PackedFile, meshes: [Mesh]) -> List<Line> {
  top_lines(city, if city.header.loose_triangles > 0 { meshes } else { [] })
    + copies_of(city).lines()
}

spec fn top_lines(city: PackedFile, meshes: [Mesh]) -> List<Line> {
  heading_lines(city) + loose_lines(
    packed_reader.corners_in(meshes),
    packed_reader.triangles_in(meshes),
    city.tail.materials.names,
  )
}

spec fn heading_lines(city: PackedFile) -> List<Line> {
  claim every line in result { line is :label(_, _) }

  libraries = library_lines(city.tail.materials.libraries)
  if city.header.loose_triangles > 0 {
    libraries + [Line.label("o".bytes, "loose".bytes)]
  } else {
    libraries
  }
}

spec fn library_lines(names: [List<u8>]) -> List<Line> {
  names.map(name => Line.label("mtllib".bytes, name))
}

spec fn stretch_lines(mesh: Mesh, names: [List<u8>]) -> List<Line> {
  loose_lines(surface.spots(mesh.corners), mesh.triangles, names)
}

spec fn loose_lines(
  corners: [surface.Spot],
  triangles: [Triangle],
  names: [List<u8>],
) -> List<Line> {
  corners.map(corner => Line.vertex(corner)) + obj_text.face_lines(triangles, 1, names)
}

spec fn shows_all(text: [u8], lines: [Line], paint: [u8]) -> Bool {
  shows(text, lines, paint, paint_after(lines, paint))
}

spec fn material_above(city: PackedFile, stretch: Int) -> Material {
  before = city.loose.get(stretch - 1) else return none
  before.last_material
}

spec fn Expansion.follows_the_stretches(self, city: PackedFile) -> Bool {
  @paint_after_loose
      == paint_of(material_above(city, @loose_starts.size), city.tail.materials.names)
    and every i, material in @loose_starts { material == material_above(city, i) }
}

pub spec fn Expansion.pieces(self) -> Int {
  1 + @loose_starts.size + @line_count.ceil_div(max(@lines_in_piece, 1))
}

// `mesh` only matters for a piece of the loose mesh.
pub spec fn Expansion.shows_piece(
  self,
  text: [u8],
  city: PackedFile,
  number: Int,
  mesh: Mesh,
) -> Bool {
  names = city.tail.materials.names
  if number == 0 { return shows_all(text, heading_lines(city), []) }
  if @loose_starts.get(number - 1) is some(material) {
    return shows_all(text, stretch_lines(mesh, names), paint_of(material, names))
  }

  shows_part(
    text,
    copies_of(city).lines(),
    @first_line(number),
    @first_line(number + 1),
    @paint_after_loose,
  )
}

// How many of the copies' lines come before a piece.
spec fn Expansion.first_line(self, number: Int) -> Int {
  min((number - 1 - @loose_starts.size) * @lines_in_piece, @line_count)
}

proof fn paint_after_stretches(city: PackedFile, contents: [u8], meshes: [Mesh], count: Int) {
  require city.is_read_from(contents, meshes), 0 <= count <= meshes.size
  claim paint_after(top_lines(city, meshes[..count]), [])
    == paint_of(material_above(city, count), city.tail.materials.names)

  triangles = packed_reader.triangles_in(meshes[..count])
  if count > 0 {
    packed_reader.corners_come_first(city, contents, meshes, count - 1)
  }

  if triangles.is_empty() {
    obj_text.only_faces_count([], top_lines(city, meshes[..count]), [])
  }
}

proof fn one_more_stretch(city: PackedFile, contents: [u8], meshes: [Mesh], i: Int) {
  require city.is_read_from(contents, meshes), 0 <= i < meshes.size
  claim top_lines(city, meshes[..i + 1])
    == top_lines(city, meshes[..i]) + stretch_lines(meshes[i], city.tail.materials.names)

  packed_reader.corners_come_first(city, contents, meshes, i)
}

// The lines of the first `count` pieces.
spec fn Expansion.lines_of(self, city: PackedFile, meshes: [Mesh], count: Int) -> List<Line> {
  copies = copies_of(city).lines()
  top_lines(city, meshes[..min(count - 1, @loose_starts.size).clamp(0, meshes.size)])
    + copies[..@first_line(count).clamp(0, copies.size)]
}

proof fn pieces_show_the_lines(
  whole: Expansion,
  city: PackedFile,
  contents: [u8],
  meshes: [Mesh],
  written: [List<u8>],
  count: Int,
) {
  require whole.is_plan_of(city), whole.follows_the_stretches(city)
  require city.is_read_from(contents, meshes), 1 <= count <= written.size
  require every i, text in written {
    whole.shows_piece(text, city, i, meshes.get(i - 1) else Mesh {})
  }

  decreases count
  claim shows_all(written[..count].flat_map(text => text), whole.lines_of(city, meshes, count), [])

  last = count - 1
  (earlier, above) = (written[..last].flat_map(text => text), whole.lines_of(city, meshes, last))
  if last == 0 {
    prove whole.lines_of(city, meshes, count) == heading_lines(city)
    return
  }

  pieces_show_the_lines(whole, city, contents, meshes, written, last)
  paint_after_stretches(city, contents, meshes, min(last - 1, whole.loose_starts.size))
  if last <= whole.loose_starts.size {
    below = stretch_lines(meshes[last - 1], city.tail.materials.names)
    one_more_stretch(city, contents, meshes, last - 1)
    prove above == top_lines(city, meshes[..last - 1])
      and whole.lines_of(city, meshes, count) == top_lines(city, meshes[..last])
    one_more_piece(earlier, above, written[last], below)
  } else {
    (top, copies) = (top_lines(city, meshes[..whole.loose_starts.size]), copies_of(city).lines())
    (from, to) = (whole.first_line(last), whole.first_line(count))
    obj_text.paint_after_join(top, copies[..from], [])
    obj_text.paint_after_join(copies[..from], copies[from..to], whole.paint_after_loose)
    one_more_piece(earlier, above, written[last], copies[from..to])
  }
}

proof fn one_more_piece(first: [u8], above: [Line], second: [u8], below: [Line]) {
  require shows_all(first, above, []), shows_all(second, below, paint_after(above, []))
  claim shows_all(first + second, above + below, [])

  obj_text.texts_join(first, above, second, below, paint_after(above + below, []))
}

proof fn lines_have_the_city(city: PackedFile, contents: [u8], meshes: [Mesh]) {
  require city.is_read_from(contents, meshes)
  require every mesh in meshes {
    surface.has_corners(city.header.loose_corners, mesh.triangles)
  }

  claim obj_text.facets_in(all_lines(city, meshes)) == city.content(meshes).facets()

  packed_reader.reading_gives_the_city(city, contents, meshes, city.content(meshes))
  shown = if city.header.loose_triangles > 0 { meshes } else { [] }
  (corners, triangles) = (packed_reader.corners_in(shown), packed_reader.triangles_in(shown))
  listed = corners.map(corner => Line.vertex(corner))
  obj_text.only_faces_count([], heading_lines(city) + listed, [])
  prove obj_text.vertices_in(heading_lines(city)).is_empty()
  prove every count in 0..corners.size + 1 {
    obj_text.vertices_in(listed[..count]) == corners[..count]
  }

  obj_text.faces_have_their_corners(
    heading_lines(city) + listed,
    [],
    corners,
    triangles,
    city.tail.materials.names,
  )
  prove top_lines(city, shown)
    == heading_lines(city) + listed + obj_text.face_lines(triangles, 1, city.tail.materials.names)
  obj_text.lines_have_every_copy(top_lines(city, shown), copies_of(city))
}
