part of encoder

// What a city's file has to hold.
pub spec fn content(city: Packed) -> format.City {
  format.City {
    frame: city.frame,
    materials: city.inventory.materials,
    corners: loose_corners(city.loose.parts, city.inventory),
    triangles: loose_triangles(city.loose.parts, city.inventory),
    shapes: shapes_of(city.shapes, city),
  }
}

spec fn loose_corners(parts: [LoosePart], inventory: Inventory) -> List<Spot> {
  parts.flat_map(part => corners_of(part, inventory))
}

spec fn loose_triangles(parts: [LoosePart], inventory: Inventory) -> List<Triangle> {
  parts.flat_map(part => triangles_of(part, inventory))
}

spec fn corners_of(part: LoosePart, inventory: Inventory) -> List<Spot> {
  form = inventory.forms.get(part.sighting.form) else return []
  form.spots().map(corner => surface.plus(corner, spot(part.sighting.low)))
}

spec fn triangles_of(part: LoosePart, inventory: Inventory) -> List<Triangle> {
  form = inventory.forms.get(part.sighting.form) else return []
  inventory.listed(form).map(triangle => shifted(triangle, part.first_corner))
}

spec fn shifted(triangle: Triangle, first: u32) -> Triangle {
  [a, b, c] = triangle.corners
  Triangle { corners: [first +% a, first +% b, first +% c], material: triangle.material }
}

spec fn shapes_of(shapes: [Shared], city: Packed) -> List<format.Shape> {
  shapes.map(shared => shape_of(shared, city))
}

spec fn shape_of(shared: Shared, city: Packed) -> format.Shape {
  format.Shape {
    mesh: shared.shape,
    placements: shared.copies.map(id => placement_of(id, city))
      + shared.patches.map(each => format.Placement { turn: each.turn, offset: spot(each.offset) }),
  }
}

spec fn placement_of(id: PartId, city: Packed) -> format.Placement {
  part = city.inventory.sighting(id)
  Placement { turn, offset } = (city.turned_forms.get(part.form) else turns.unmoved)
  format.Placement { turn, offset: surface.plus(spot(offset), spot(part.low)) }
}

pub spec fn spells_piece(bytes: [u8], city: format.City, piece: Piece) -> Bool {
  format.City { frame, materials, corners, triangles, shapes } = city
  match piece {
    :header => format.spells_header(
      bytes, frame, materials.names.size, shapes.size, corners.size, triangles.size,
    )
    :corners(from, to) =>
      from <= to <= corners.size and format.spells_corners(bytes, corners[from..to], frame)
    :triangles(from, to) =>
      from <= to <= triangles.size and format.spells_triangles(bytes, triangles[from..to])
    :shapes(from, to) =>
      from <= to <= shapes.size and format.spells_shapes(bytes, shapes[from..to], frame)
    :names => bytes == lines_of(materials.names + materials.libraries)
  }
}

spec fn lines_of(names: [List<u8>]) -> List<u8> { names.flat_map(name => name + ['\n']) }

// Whether the bytes up to `at` begin with those that were there before, up to `was`.
spec fn has_grown(out: [u8], at: Int, before: [u8], was: Int) -> Bool {
  0 <= was <= at <= out.size and out.size == before.size and out[..was] == before[..was]
}

proof fn parts_are_in_order(loose: Loose, inventory: Inventory) {
  require loose.is_laid_out(inventory.forms)
  claim loose_corners(loose.parts, inventory).size == loose.corners
  claim loose_triangles(loose.parts, inventory).size == loose.triangles
  claim every i in 0..loose.parts.size + 1 {
    every j in i..loose.parts.size + 1 { is_before(loose, i, j) }
  }

  parts_add_up(loose, inventory, loose.parts.size)
}

spec fn is_before(loose: Loose, i: Int, j: Int) -> Bool {
  loose.corners_before(i) <= loose.corners_before(j)
    and loose.triangles_before(i) <= loose.triangles_before(j)
}

// The parts before `count` have as many corners and triangles as the next one says.
proof fn parts_add_up(loose: Loose, inventory: Inventory, count: Int) {
  require loose.is_laid_out(inventory.forms), 0 <= count <= loose.parts.size
  decreases count
  claim loose_corners(loose.parts[..count], inventory).size == loose.corners_before(count)
  claim loose_triangles(loose.parts[..count], inventory).size == loose.triangles_before(count)

  if count > 0 { parts_add_up(loose, inventory, count - 1) }
}

proof fn part_is_in_place(loose: Loose, inventory: Inventory, i: Int) {
  require loose.is_laid_out(inventory.forms), 0 <= i < loose.parts.size

  spec corners = loose_corners(loose.parts, inventory)
  spec triangles = loose_triangles(loose.parts, inventory)
  claim loose.corners_before(i) <= loose.corners_before(i + 1) <= corners.size
    and corners[loose.corners_before(i)..loose.corners_before(i + 1)]
      == corners_of(loose.parts[i], inventory)
  claim loose.triangles_before(i) <= loose.triangles_before(i + 1) <= triangles.size
    and triangles[loose.triangles_before(i)..loose.triangles_before(i + 1)]
      == triangles_of(loose.parts[i], inventory)

  parts_add_up(loose, inventory, i)
  around_an_item(loose.parts, i, part => corners_of(part, inventory))
}

proof fn around_an_item<T: Exact, U: Exact>(items: [T], i: Int, piece: fn(T) -> List<U>) {
  require 0 <= i < items.size
  claim identical(
    items.flat_map(piece),
    items[..i].flat_map(piece) + piece(items[i]) + items[i + 1..].flat_map(piece),
  )
}
