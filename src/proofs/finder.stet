part of finder

// Whether the form's placement makes it from this shape.
pub spec fn has_shape(
  form: Int,
  shape: Mesh,
  turned_forms: [Placement],
  surfaces: [List<Facet>],
) -> Bool {
  opaque
  turned_forms.get(form) is some(placement)
    and surfaces.get(form) is some(facets)
    and surface.has_corners(shape.corners.size, shape.triangles)
    and are_same(placement.facets(shape), facets)
}

pub spec fn are_shapes(
  shapes: [Mesh],
  shape_of_form: [u32?],
  turned_forms: [Placement],
  surfaces: [List<Facet>],
) -> Bool {
  every form, found in shape_of_form {
    if found is some(number) {
      number < shapes.size and has_shape(form, shapes[number], turned_forms, surfaces)
    }
  }
}

spec fn is_grouped_by(
  group: Shared,
  shapes: [Mesh],
  shape_of_form: [u32?],
  inventory: Inventory,
) -> Bool {
  group.patches.is_empty() and every id in group.copies {
    shape_of_form.get(inventory.sighting(id).form) is some(some(number))
      and shapes.get(number) == group.shape
  }
}

spec fn are_copies(group: Shared, turned_forms: [Placement], inventory: Inventory) -> Bool {
  group.patches.is_empty() and every id in group.copies {
    has_shape(inventory.sighting(id).form, group.shape, turned_forms, inventory.surfaces())
  }
}

// The facets of a group's parts, as they were read.
spec fn originals(group: Shared, inventory: Inventory) -> List<Facet> {
  group.copies.flat_map(id => inventory.sighting(id).facets(inventory.surfaces()))
}

spec fn all_originals(groups: [Shared], inventory: Inventory) -> List<Facet> {
  groups.flat_map(group => originals(group, inventory))
}

proof fn one_more_copy(
  before: [Shared],
  after: [Shared],
  number: Int,
  id: PartId,
  inventory: Inventory,
) {
  require 0 <= number < before.size, after.size == before.size
  require after == before.with_item_at(number, after[number]),
    after[number].copies == before[number].copies + [id]

  spec added = inventory.sighting(id).facets(inventory.surfaces())
  claim are_same(all_originals(after, inventory), all_originals(before, inventory) + added)

  surface.one_piece_grows(before, after, number, added, group => originals(group, inventory))
}

pub proof fn placing_restores_a_part(
  part: Sighting,
  shape: Mesh,
  turned_forms: [Placement],
  surfaces: [List<Facet>],
) {
  require has_shape(part.form, shape, turned_forms, surfaces)
  claim are_same(packed.copy_facets(shape, part, turned_forms), part.facets(surfaces))

  unmoved = turned_forms[part.form].facets(shape)
  surface.moved_are_same(unmoved, surfaces[part.form], spot(part.low))
  prove packed.copy_facets(shape, part, turned_forms) == surface.moved(unmoved, spot(part.low))
}

proof fn placing_restores_the_parts(
  groups: [Shared],
  turned_forms: [Placement],
  inventory: Inventory,
) {
  require every group in groups { are_copies(group, turned_forms, inventory) }
  claim are_same(
    packed.shared_facets(groups, turned_forms, inventory),
    all_originals(groups, inventory),
  )

  prove every group in groups {
    are_same(group.facets(turned_forms, inventory), originals(group, inventory))
  } by {
    prove every id in group.copies {
      are_same(
        packed.copy_facets(group.shape, inventory.sighting(id), turned_forms),
        inventory.sighting(id).facets(inventory.surfaces()),
      )
    } by {
      placing_restores_a_part(
        inventory.sighting(id),
        group.shape,
        turned_forms,
        inventory.surfaces(),
      )
    }

    surface.pieces_are_same(
      group.copies,
      id => packed.copy_facets(group.shape, inventory.sighting(id), turned_forms),
      id => inventory.sighting(id).facets(inventory.surfaces()),
    )
  }

  surface.pieces_are_same(
    groups,
    group => group.facets(turned_forms, inventory),
    group => originals(group, inventory),
  )
}

proof fn choosing_keeps_the_parts(
  groups: [Shared],
  width: Width,
  turned_forms: [Placement],
  inventory: Inventory,
) {
  spec paying = groups.filter(group => pays(group, width))
  spec others = groups.filter(group => not pays(group, width))
  claim are_same(
    packed.shared_facets(paying, turned_forms, inventory)
      + packed.shared_facets(others, turned_forms, inventory),
    packed.shared_facets(groups, turned_forms, inventory),
  )

  surface.reordered_pieces_are_same(
    paying + others,
    groups,
    group => group.facets(turned_forms, inventory),
  )
}

spec fn has_standard(form: Int, found: Standard, inventory: Inventory) -> Bool {
  inventory.surfaces().get(form) is some(facets)
    and surface.has_corners(found.shape.corners.size, found.shape.triangles)
    and are_same(found.placement.facets(found.shape), facets)
}

spec fn is_numbered(numbers: Map<Mesh, u32>) -> Bool {
  every i, entry in numbers.entry_list() { entry.value == i }
}

spec fn are_groups(
  groups: [Shared],
  shapes: [Mesh],
  shape_of_form: [u32?],
  inventory: Inventory,
) -> Bool {
  groups.size == shapes.size and every i, group in groups {
    group.shape == shapes[i] and is_grouped_by(group, shapes, shape_of_form, inventory)
  }
}

proof fn one_more_form(
  before: [Mesh],
  after: [Mesh],
  shape_of_form: [u32?],
  turned_forms: [Placement],
  surfaces: [List<Facet>],
  form: Int,
  number: u32,
  placement: Placement,
) {
  require are_shapes(before, shape_of_form, turned_forms, surfaces), before.is_prefix_of(after)
  require 0 <= form < shape_of_form.size, form < turned_forms.size, number < after.size
  require has_shape(form, after[number], turned_forms.with_item_at(form, placement), surfaces)
  claim are_shapes(
    after,
    shape_of_form.with_item_at(form, number),
    turned_forms.with_item_at(form, placement),
    surfaces,
  )
}

spec fn have_parts(
  groups: [Shared],
  loose: Loose,
  parts: [Sighting],
  inventory: Inventory,
) -> Bool {
  loose.is_laid_out(inventory.forms)
    and are_same(
      loose.facets(inventory.surfaces()) + all_originals(groups, inventory),
      catalog.facets_of(parts, inventory.surfaces()),
    )
}

// Two forms and their meshes, with a turn and a move that may take one to the other.
spec data Pair { first: Int, part: Mesh, second: Int, other: Mesh, turn: Int, offset: surface.Spot }

spec fn Pair.are_copies(self, inventory: Inventory) -> Bool {
  @first != @second
    and is_part_of(@first, @part, inventory)
    and is_part_of(@second, @other, inventory)
    and 0 <= @turn < 24
    and surface.is_copy(@other, @part, @turn, @offset)
}

spec fn is_part_of(form: Int, mesh: Mesh, inventory: Inventory) -> Bool {
  0 <= form < inventory.forms.size
    and inventory.has_mesh(inventory.forms[form], mesh)
    and standard.is_part(mesh)
}

spec fn is_best(form: Int, found: Standard, inventory: Inventory) -> Bool {
  opaque
  every mesh: Mesh {
    if is_part_of(form, mesh, inventory) { found.is_best_for(mesh) }
  }
}

spec fn is_suspect(i: Int, forms: [Form]) -> Bool {
  own = forms.get(i) else return false
  own.copies > 1 or any j, other in forms { j != i and other.signature == own.signature }
}

spec fn are_suspects(suspects: [Int], forms: [Form]) -> Bool {
  every i in 0..forms.size { suspects.has(i) == is_suspect(i, forms) }
}

spec fn are_compared(
  done: [Int],
  shapes: [Mesh],
  shape_of_form: [u32?],
  turned_forms: [Placement],
  inventory: Inventory,
) -> Bool {
  every form in done {
    shape_of_form.get(form) is some(some(number))
      and shapes.get(number) is some(shape)
      and turned_forms.get(form) is some(placement)
      and is_best(form, Standard { shape, placement }, inventory)
  }
}

proof fn copies_have_one_number(
  pair: Pair,
  suspects: [Int],
  shapes: [Mesh],
  shape_of_form: [u32?],
  turned_forms: [Placement],
  inventory: Inventory,
) {
  require pair.are_copies(inventory), are_suspects(suspects, inventory.forms)
  require are_compared(suspects, shapes, shape_of_form, turned_forms, inventory),
    shapes.all_distinct(shape => shape)
  claim shape_of_form.get(pair.first) is some(some(number))
    and shape_of_form.get(pair.second) == some(some(number))

  Pair { first, part, second, other, turn, offset } = pair
  forms = inventory.forms
  catalog.mesh_has_the_signature(inventory, forms[first], part)
  signature.copies_have_one_signature(
    part,
    forms[first].signature,
    other,
    forms[second].signature,
    turn,
    offset,
  )
  prove suspects.has(first) and suspects.has(second)
  if shape_of_form[first] is some(a) and shape_of_form[second] is some(b) {
    standard.copies_have_one_shape(
      part,
      Standard { shape: shapes[a], placement: turned_forms[first] },
      other,
      Standard { shape: shapes[b], placement: turned_forms[second] },
      turn,
      offset,
    )
  }
}

spec fn have_no_shapes(loose: Loose, shape_of_form: [u32?]) -> Bool {
  every part in loose.parts { shape_of_form.get(part.sighting.form) is some(none) }
}
