// Why the pieces make up a whole file.
part of encoder

// A file is written in steps: the header, each loose corner and triangle, each shape, and the
// names. These are the steps that a piece goes from and up to.
spec fn steps_of(piece: Piece, city: Packed) -> (Int, Int) {
  triangles = 1 + Int(city.loose.corners)
  shapes = triangles + city.loose.triangles
  match piece {
    :header => (0, 1)
    :corners(from, to) => (1 + from, 1 + to)
    :triangles(from, to) => (triangles + from, triangles + to)
    :shapes(from, to) => (shapes + from, shapes + to)
    :names => (shapes + city.shapes.size, shapes + city.shapes.size + 1)
  }
}

// Whether the pieces take each step before `end` once, and in order.
spec fn are_in_order(pieces: [Piece], city: Packed, end: Int) -> Bool {
  decreases pieces.size

  last = pieces.last() else return end == 0
  (from, to) = steps_of(last, city)
  from < to and to == end and are_in_order(pieces[..pieces.size - 1], city, from)
}

// Whether the bytes have the header, and so many of the corners, triangles and shapes.
spec fn spells_start(
  bytes: [u8],
  city: format.City,
  corners: Int,
  triangles: Int,
  shapes: Int,
) -> Bool {
  opaque
  52 <= bytes.size
    and 0 <= corners <= city.corners.size
    and 0 <= triangles <= city.triangles.size
    and 0 <= shapes <= city.shapes.size
    and spells_piece(bytes[..52], city, :header)
    and format.spells_meshes(
      bytes[52..],
      city.corners[..corners],
      city.triangles[..triangles],
      city.shapes[..shapes],
      city.frame,
    )
}

spec fn spells_steps(bytes: [u8], city: format.City, end: Int) -> Bool {
  (corners, triangles) = (city.corners.size, city.triangles.size)
  shapes = end - 1 - corners - triangles
  if end == 0 {
    bytes.is_empty()
  } else if shapes > city.shapes.size {
    format.spells(bytes, city)
  } else {
    spells_start(
      bytes,
      city,
      min(end - 1, corners),
      (end - 1 - corners).clamp(0, triangles),
      max(shapes, 0),
    )
  }
}

proof fn pieces_spell_their_steps(city: Packed, pieces: [Piece], written: [List<u8>], end: Int) {
  require are_in_order(pieces, city, end), format.has_plain_names(city.inventory.materials)
  require written.size == pieces.size,
    every i, piece in pieces { spells_piece(written[i], content(city), piece) }
  decreases pieces.size
  claim spells_steps(written.flat_map(bytes => bytes), content(city), end)

  last = pieces.last() else return
  count = pieces.size - 1
  (earlier, added) = (written[..count].flat_map(bytes => bytes), written[count])
  parts_are_in_order(city.loose, city.inventory)
  pieces_spell_their_steps(city, pieces[..count], written[..count], steps_of(last, city).0)
  match last {
    :header => header_starts_it(added, content(city))
    :corners(from, to) => more_corners(earlier, added, content(city), from, to)
    :triangles(from, to) => more_triangles(earlier, added, content(city), from, to)
    :shapes(from, to) => more_shapes(earlier, added, content(city), from, to)
    :names => names_end_it(earlier, added, content(city))
  }
}

proof fn header_starts_it(added: [u8], city: format.City) {
  require spells_piece(added, city, :header)
  claim spells_start(added, city, 0, 0, 0)
}

proof fn more_corners(earlier: [u8], added: [u8], city: format.City, from: Size, to: Size) {
  require spells_start(earlier, city, from, 0, 0), spells_piece(added, city, :corners(from, to))
  claim spells_start(earlier + added, city, to, 0, 0)

  format.corners_join(
    earlier[52..],
    city.corners[..from],
    added,
    city.corners[from..to],
    city.frame,
  )
}

proof fn more_triangles(earlier: [u8], added: [u8], city: format.City, from: Size, to: Size) {
  require spells_start(earlier, city, city.corners.size, from, 0),
    spells_piece(added, city, :triangles(from, to))
  claim spells_start(earlier + added, city, city.corners.size, to, 0)
}

proof fn more_shapes(earlier: [u8], added: [u8], city: format.City, from: Size, to: Size) {
  require spells_start(earlier, city, city.corners.size, city.triangles.size, from),
    spells_piece(added, city, :shapes(from, to))
  claim spells_start(earlier + added, city, city.corners.size, city.triangles.size, to)

  at = 52 + packed.items_size(city.corners.size, city.triangles.size, city.frame.width)
  format.shapes_join(earlier[at..], city.shapes[..from], added, city.shapes[from..to], city.frame)
}

proof fn names_end_it(earlier: [u8], added: [u8], city: format.City) {
  require spells_start(earlier, city, city.corners.size, city.triangles.size, city.shapes.size),
    spells_piece(added, city, :names)
  require format.has_plain_names(city.materials)
  claim format.spells(earlier + added, city)

  format.names_read_back(city.materials.names + city.materials.libraries)
}

proof fn content_has_the_facets(city: Packed) {
  claim content(city).facets() == city.facets()

  Packed { inventory, loose, turned_forms, shapes, .. } = city
  corners = content(city).corners
  prove every i, part in loose.parts {
    surface.of(corners, triangles_of(part, inventory)) == part.sighting.facets(inventory.surfaces())
  } by {
    loose_part_has_its_facets(loose, inventory, i)
  }

  prove every count in 0..loose.parts.size + 1 {
    surface.of(corners, loose_triangles(loose.parts[..count], inventory))
      == loose.parts[..count].flat_map(part => part.sighting.facets(inventory.surfaces()))
  }

  prove every shared in shapes {
    shape_of(shared, city).facets() == shared.facets(turned_forms, inventory)
  } by {
    flat_map_same(
      shape_of(shared, city).placements[..shared.copies.size],
      each => surface.placed(surface.of_mesh(shared.shape), each.turn, each.offset),
      shared.copies,
      id => packed.copy_facets(shared.shape, inventory.sighting(id), turned_forms),
    )
    flat_map_same(
      shape_of(shared, city).placements[shared.copies.size..],
      each => surface.placed(surface.of_mesh(shared.shape), each.turn, each.offset),
      shared.patches,
      placement => placement.facets(shared.shape),
    )
  }

  flat_map_same(
    content(city).shapes,
    shape => shape.facets(),
    shapes,
    shared => shared.facets(turned_forms, inventory),
  )
}

proof fn loose_part_has_its_facets(loose: Loose, inventory: Inventory, i: Int) {
  require loose.is_laid_out(inventory.forms), 0 <= i < loose.parts.size

  spec part = loose.parts[i]
  spec corners = loose_corners(loose.parts, inventory)
  claim surface.of(corners, triangles_of(part, inventory))
    == part.sighting.facets(inventory.surfaces())

  parts_are_in_order(loose, inventory)
  part_is_in_place(loose, inventory, i)
  form = inventory.forms[part.sighting.form]
  prove every k, corner in corners_of(part, inventory) {
    corners.get(part.first_corner + k) == corner
  }

  prove surface.has_corners(form.corners.size, inventory.listed(form))
  prove every triangle in inventory.listed(form) {
    surface.facet_of(corners, shifted(triangle, part.first_corner))
      == surface.moved_facet(surface.facet_of(form.spots(), triangle), spot(part.sighting.low))
  }
}
