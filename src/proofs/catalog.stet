// What a catalog and an inventory stand for, in the terms of surface.stet.
part of catalog

// The facets of some parts, where they stand. `surfaces` has each form's facets.
pub spec fn facets_of(parts: [Sighting], surfaces: [List<Facet>]) -> List<Facet> {
  parts.flat_map(part => part.facets(surfaces))
}

pub spec fn Sighting.facets(self, surfaces: [List<Facet>]) -> List<Facet> {
  surface.moved(surfaces.get(@form) else [], spot(@low))
}

pub spec fn Form.spots(self) -> List<Spot> { spots_in(@corners) }

pub spec fn Form.listed(self) -> List<Triangle> { triangles_in(@triangles.value) }

pub spec fn Form.facets(self) -> List<Facet> { surface.of(@spots(), @listed()) }

spec fn spots_in(table: Rows<3>) -> List<Spot> {
  range_list(0, table.size)
    .map(i => Spot { x: table.cell(i, 0), y: table.cell(i, 1), z: table.cell(i, 2) })
}

spec fn triangles_in(table: Rows<4>) -> List<Triangle> {
  range_list(0, table.size).map(i => Triangle {
    corners: [u32.wrap(table.cell(i, 0)), u32.wrap(table.cell(i, 1)), u32.wrap(table.cell(i, 2))],
    material: u32.wrap(table.cell(i, 3)),
  })
}

pub spec fn Batch.sighting(self, row: Int) -> Sighting {
  Sighting {
    form: @first_form +% u32.wrap(@sightings.cell(row, 0)),
    low: [@sightings.cell(row, 1), @sightings.cell(row, 2), @sightings.cell(row, 3)],
  }
}

pub spec fn Batch.parts(self) -> List<Sighting> {
  range_list(0, @sightings.size).map(row => @sighting(row))
}

pub spec fn parts_in(batches: [Batch]) -> List<Sighting> {
  batches.flat_map(batch => batch.parts())
}

pub spec fn Catalog.surfaces(self) -> List<List<Facet>> { @forms.map(form => form.facets()) }

pub spec fn Catalog.corner_counts(self) -> List<Int> { corner_counts(@forms) }

pub spec fn corner_counts(forms: [Form]) -> List<Int> { forms.map(form => Int(form.corners.size)) }

// How many corners some parts have. `counts` has each form's.
pub spec fn corners_of(parts: [Sighting], counts: [Int]) -> Int {
  parts.sum(part => counts.get(part.form) else 0)
}

// The parts that have been recorded and not yet taken.
pub spec fn Catalog.parts(self) -> List<Sighting> { parts_in(@batches) + @unbatched }

pub spec fn Catalog.facets(self) -> List<Facet> { facets_of(@parts(), @surfaces()) }

pub spec fn through_palette(triangles: [Triangle], palette: [u32]) -> List<Triangle> {
  triangles.map(each => Triangle {
    ..each,
    material: palette.get(each.material) else each.material,
  })
}

// A form's triangles, in the city's materials.
pub spec fn Inventory.listed(self, form: Form) -> List<Triangle> {
  through_palette(form.listed(), @palettes.get(form.palette) else [])
}

pub spec fn Inventory.surfaces(self) -> List<List<Facet>> {
  @forms.map(form => surface.of(form.spots(), @listed(form)))
}

pub spec fn Inventory.parts(self) -> List<Sighting> { parts_in(@batches) }

pub spec fn Inventory.sighting(self, id: PartId) -> Sighting {
  batch = @batches.get(id / batch_size) else return Sighting { form: 0, low: [0; 3] }
  batch.sighting(id % batch_size)
}

// All the city's triangles.
pub spec fn Inventory.facets(self) -> List<Facet> { facets_of(@parts(), @surfaces()) }

pub spec fn Catalog.surfaces_through(self, palette: [u32]) -> List<List<Facet>> {
  @forms.map(form => surface.of(form.spots(), through_palette(form.listed(), palette)))
}

pub proof fn new_forms_change_no_part(
  parts: [Sighting],
  before: [List<Facet>],
  after: [List<Facet>],
) {
  require before.is_prefix_of(after), every part in parts { part.form < before.size }
  claim facets_of(parts, after) == facets_of(parts, before)
}

// The facets of some catalog's forms, for a claim about every catalog.
pub spec data Surfaces { of_forms: List<List<Facet>> }

// Whether the parts have exactly these facets between them.
pub spec fn are_parts_of(parts: [Sighting], facets: [Facet], surfaces: [List<Facet>]) -> Bool {
  (every part in parts { part.form < surfaces.size })
    and surface.are_same(facets_of(parts, surfaces), facets)
}

pub spec fn Inventory.has_mesh(self, form: Form, mesh: Mesh) -> Bool {
  surface.spots(mesh.corners) == form.spots() and mesh.triangles == @listed(form)
}

pub proof fn mesh_has_the_signature(inventory: Inventory, form: Form, mesh: Mesh) {
  require inventory.has_mesh(form, mesh)
  claim form.signature.describes(surface.spots(mesh.corners), mesh.triangles)

  signature.position_and_materials_are_ignored(
    form.signature,
    form.spots(),
    form.listed(),
    spot([0; 3]),
    mesh.triangles,
  )
}
