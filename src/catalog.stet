// Remembers a city's parts in little memory. Exporters usually list a copy's corners and triangles
// in the same order each time, so a part is kept as a position and a form, and each form only once.
// Forms that are turned or listed differently may still be copies, which finder.stet works out.
part proofs/catalog

import ./geometry { Bounds, Materials, Mesh, Point, Triangle }
import ./rows { Rows }
import ./signature { Signature }
import ./surface { Facet, Spot, spot }

// A part as it's listed, moved so that its lowest coordinate on each axis is 0. Parts that are
// unlike each other, such as tiles of ground, often still have the same list of triangles.
pub type Form {
  pub readonly corners: Rows<3>,
  pub readonly triangles: Frozen<Rows<4>>,
  pub readonly signature: Signature,
  pub readonly copies: u32 = 0,
  palette: u32 = 0,
}
  claim surface.has_corners(@corners.size, triangles_in(@triangles.value))
  claim @signature.describes(spots_in(@corners), triangles_in(@triangles.value))

// One of the city's parts: the number of its form, and its lowest coordinates.
pub data Sighting { form: u32, low: Point }

// Up to `batch_size` sightings, in the order of the file.
pub type Batch { sightings: Rows<4>, first_form: u32 = 0 }
  claim @sightings.size <= batch_size

const batch_size = 256

pub fn Batch.size(self) -> Size { @sightings.size }

pub inline fn Batch.part(self, row: Size) -> Sighting {
  claim result == @sighting(row)

  [form, x, y, z] = @sightings.at(row)
  Sighting { form: @first_form + u32(form), low: [x, y, z] }
}

// What one core has seen. If two hashes collide, a form is only kept more than once.
pub type Catalog {
  forms: List<Form> = [],
  form_by_hash: Map<u64, u32> = Map(),
  triangles_by_hash: Map<u64, Frozen<Rows<4>>> = Map(),
  bounds: Bounds? = none,
  batches: List<Batch> = [],
  unbatched: List<Sighting> = [],
}
  claim @unbatched.size < batch_size
  claim every part in parts_in(@batches) + @unbatched { part.form < @forms.size }

pub fn Catalog.new() -> Catalog { Catalog {} }

pub fn Catalog.form_count(self) -> Size { @forms.size }

// Looks up a part's form, and adds that if it's new.
pub simd fn Catalog.identify(edit self, corners: [Point], triangles: [Triangle]) -> Sighting {
  // Whichever hashes collide, the form is exactly the part.
  claim result.facets(@surfaces()) == surface.of(surface.spots(corners), triangles)
  claim result.form < @surfaces().size and (old self).surfaces().is_prefix_of(@surfaces())
  claim @parts() == (old self).parts() and surface.has_corners(corners.size, triangles)
  claim @corner_counts().get(result.form) == corners.size
    and (old self).corner_counts().is_prefix_of(@corner_counts())

  low = geometry.bounds_of(corners).low
  corner_rows = rows.filled_by(corners.size, i => geometry.difference(corners[i], low))
  triangle_rows = rows.filled_by(triangles.size, i => {
    [a, b, c] = triangles[i].corners
    [Int(a), Int(b), Int(c), Int(triangles[i].material)]
  })

  prove triangles_in(triangle_rows) == triangles
  prove every i, corner in corners {
    surface.plus(spots_in(corner_rows)[i], spot(low)) == spot(corner)
  }

  prove if surface.has_corners(corners.size, triangles) {
    surface.moved(surface.of(spots_in(corner_rows), triangles), spot(low))
      == surface.of(surface.spots(corners), triangles)
  }

  triangle_hash = triangle_rows.hash()
  hash = corner_rows.hash().rotate_left(32) ^ triangle_hash
  if @form_by_hash.get(hash) is some(form)
      and @forms[form].corners == corner_rows
      and @forms[form].triangles.value == triangle_rows {
    return Sighting { form, low }
  }

  if not (@triangles_by_hash.get(triangle_hash) is some(known) and known.value == triangle_rows) {
    @triangles_by_hash[triangle_hash] = Frozen.of(triangle_rows)
  }

  summary = signature.signature_of(corners, triangles)
  prove spots_in(corner_rows).map(corner => surface.plus(corner, spot(low)))
    == surface.spots(corners)
  proof signature.position_and_materials_are_ignored(
    summary,
    spots_in(corner_rows),
    triangles,
    spot(low),
    triangles,
  )
  number = u32(@forms.size)
  @form_by_hash[hash] = number
  @forms.push(Form {
    corners: corner_rows,
    triangles: @triangles_by_hash.get(triangle_hash) else panic("it was just added"),
    signature: summary,
  })

  Sighting { form: number, low }
}

// Adds a part to a list of those that this catalog has identified.
pub inline fn Catalog.identify_into(edit self, part: Mesh, edit found: List<Sighting>) {
  proved require every each in found { each.form < @surfaces().size }
  claim every each in found { each.form < @surfaces().size }
  claim facets_of(found, @surfaces())
    == facets_of(old found, (old self).surfaces()) + surface.of_mesh(part)
  claim (old self).surfaces().is_prefix_of(@surfaces()) and @facets() == (old self).facets()
  claim surface.has_corners(part.corners.size, part.triangles)
  claim corners_of(found, @corner_counts())
    == corners_of(old found, (old self).corner_counts()) + part.corners.size

  found.push(@identify(part.corners, part.triangles))
  proof new_forms_change_no_part(old found, (old self).surfaces(), @surfaces())
}

// Adds a part to the city.
pub fn Catalog.record(edit self, part: Sighting) {
  claim @parts() == (old self).parts() + [part] and @surfaces() == (old self).surfaces()
  claim part.form < @surfaces().size

  @forms[part.form].copies += 1
  high = geometry.sum(part.low, @forms[part.form].corners.most)
  @bounds = Bounds { low: part.low, high }.joined(@bounds)
  @unbatched.push(part)
  if @unbatched.size == batch_size { end_batch(edit @unbatched, edit @batches) }
}

pub inline fn Catalog.record_all(edit self, parts: [Sighting]) {
  claim @facets() == (old self).facets() + facets_of(parts, @surfaces())
    and @surfaces() == (old self).surfaces()

  for i, part in parts {
    invariant @parts() == (old self).parts() + parts[..i] and @surfaces() == (old self).surfaces()

    @record(part)
  }
}

fn end_batch(edit unbatched: List<Sighting>, edit batches: List<Batch>) {
  proved require unbatched.size <= batch_size
  claim parts_in(batches) == parts_in(old batches) + old unbatched and unbatched.is_empty()

  if unbatched.is_empty() { return }
  sightings = rows.filled_by(unbatched.size, i => {
    [x, y, z] = unbatched[i].low
    [Int(unbatched[i].form), x, y, z]
  })

  batch = Batch { sightings }
  prove batch.parts() == unbatched
  batches.push(batch)
  unbatched.clear()
}

// Returns the parts that have been recorded since the last call.
pub fn Catalog.take_batches(edit self) -> List<Batch> {
  claim parts_in(result) == (old self).parts() and @parts().is_empty()
  claim @surfaces() == (old self).surfaces()

  end_batch(edit @unbatched, edit @batches)
  @batches.take()
}

// What all the cores have seen. Each numbers the materials in its own way, and a palette turns its
// numbers into the city's.
pub type Inventory {
  pub readonly materials: Materials,
  pub readonly forms: List<Form> = [],
  pub readonly bounds: Bounds? = none,
  pub readonly batches: List<Batch> = [],
  palettes: List<List<u32>> = [],
  first_forms: List<u32> = [],
}
  claim every form in @forms { form.palette < @palettes.size }

// Names one of an inventory's parts. An earlier part has a lower number.
pub type PartId = u32

pub fn Inventory.new(take materials: Materials) -> Inventory { Inventory { materials } }

pub fn Inventory.add_catalog(edit self, take catalog: Catalog, take palette: List<u32>) {
  claim @surfaces() == (old self).surfaces() + (old catalog).surfaces_through(old palette)
  claim corner_counts(@forms) == corner_counts(old @forms) + (old catalog).corner_counts()
  claim (old @forms).is_prefix_of(@forms)
  claim every id: PartId { @sighting(id) == (old self).sighting(id) }

  for edit form in catalog.forms { form.palette = u32(@palettes.size) }
  if catalog.bounds is some(bounds) { @bounds = bounds.joined(@bounds) }
  @palettes.push(palette)
  @first_forms.push(u32(@forms.size))
  @forms.append(take catalog.forms)
}

// Adds a catalog whose materials already have the city's numbers.
pub fn Inventory.add_without_palette(edit self, take catalog: Catalog) {
  claim @surfaces() == (old self).surfaces() + (old catalog).surfaces()
  claim corner_counts(@forms) == corner_counts(old @forms) + (old catalog).corner_counts()
  claim (old @forms).is_prefix_of(@forms)
  claim every id: PartId { @sighting(id) == (old self).sighting(id) }

  palette = List.filled_by(@materials.names.size, i => u32(i))
  @add_catalog(catalog, palette)
}

// Adds the file's next parts, which are from the catalog that was added as number `catalog`.
pub fn Inventory.add_batches(edit self, catalog: Size, take batches: List<Batch>) {
  for edit batch in batches { batch.first_form = @first_forms[catalog] }
  @batches.append(batches)
}

pub inline fn Inventory.part_id(self, batch: Size, row: Size) -> PartId {
  proved require batch < @batches.size and row < @batches[batch].size()
  claim @sighting(result) == @batches[batch].sighting(row)

  u32(batch * batch_size + row)
}

pub inline fn Inventory.part(self, id: PartId) -> Sighting {
  claim result == @sighting(id)

  @batches[id / batch_size].part(id % batch_size)
}

// Calls `visit` with each of a form's triangles from `from` up to `to`, in the city's materials.
pub inline fn Inventory.each_triangle(
  self,
  form: Form,
  from: Size,
  to: Size,
  visit: fn(Int, Triangle),
) {
  palette = @palettes[form.palette]
  form.triangles.each(from, to, (i, [a, b, c, material]) => {
    triangle = Triangle { corners: [u32(a), u32(b), u32(c)], material: palette[u32(material)] }
    prove triangle == @listed(form)[i]
    visit(i, triangle)
  })
}

pub fn Inventory.mesh_of(self, form: Form) -> Mesh {
  claim @has_mesh(form, result)

  var mesh = Mesh {}
  mesh.corners.reserve_exact(form.corners.size)
  mesh.triangles.reserve_exact(form.triangles.size)
  form.corners.each(0, form.corners.size, (_, corner) => mesh.corners.push(corner))
  @each_triangle(form, 0, form.triangles.size, (i, triangle) => {
    invariant mesh.triangles == @listed(form)[..i]

    mesh.triangles.push(triangle)
  })

  mesh
}

// A part's mesh, where it stands in the city.
pub fn Inventory.mesh_at(self, part: Sighting) -> Mesh {
  claim surface.of_mesh(result) == part.facets(@surfaces())
  claim @forms.get(part.form) is some(form)
    and result.corners.size == form.corners.size
    and result.triangles == @listed(form)

  var mesh = @mesh_of(@forms[part.form])
  for edit corner in mesh.corners { corner = geometry.sum(corner, part.low) }
  mesh
}
