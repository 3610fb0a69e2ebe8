// Finds the patches that repeat among the parts that aren't shared whole, and shares those that are
// worth it.
part proofs/patch_finder

import ./catalog { Catalog, Inventory, Sighting }
import ./finder { Comparison }
import ./geometry { Mesh }
import ./packed { Loose, LoosePart, Packed, Shared, Width }
import ./patches { Extractor, Patch }
import ./surface { Facet, are_same }
import ./turns { Placement }

// A patch, with its form and its position.
data SightedPatch { patch: Patch, sighting: Sighting }

pub fn share_patches(take city: Packed) -> Packed {
  claim are_same(result.facets(), (old city).facets())
  claim result.inventory.materials == (old city).inventory.materials
  claim packed.size_in_format(result) <= packed.size_in_format(old city)

  // The parts that were shared whole still are.
  claim every i, shared in (old city).shapes {
    result.shapes.get(i) is some(now) and now.shape == shared.shape and now.copies == shared.copies
  }

  frame = city.frame
  (divided, patch_forms) = divide_parts(city)
  comparison = finder.compare_forms(patch_forms)
  var (inventory, turned_forms, loose, shapes) = city.take_apart()
  shape_of_group = choose_shapes(divided, comparison, frame.width, edit shapes)
  plan = SharingPlan { comparison, shape_of_group, width: frame.width }
  proof unplaced_shapes_add_nothing((old city).shapes, shapes, turned_forms, inventory)
  spec chosen = shapes
  leftovers =
    take_out(loose, divided, plan, edit inventory, edit shapes, proof_only(patch_forms.surfaces()))
  proof only_patches_were_added(chosen, shapes, turned_forms, (old city).inventory, inventory)
  Packed(frame, inventory, turned_forms, leftovers, shapes)
}

// Returns each loose part's patches, and an inventory of their forms.
fn divide_parts(city: Packed) -> (List<List<SightedPatch>>, Inventory) {
  claim are_divided(city.loose.parts, city.inventory, result.0, result.1.surfaces())

  Packed { inventory, loose, shapes, .. } = city
  var patch_catalog = Catalog(), extractor = Extractor(), divided = List<List<SightedPatch>>()
  for i, part in loose.parts {
    invariant are_divided(loose.parts[..i], inventory, divided, patch_catalog.surfaces())

    divided.push(
      record_patches(inventory.mesh_at(part.sighting), edit extractor, edit patch_catalog)
    )
  }

  // The shared shapes get forms of their own, so that even a lone copy's signature collides.
  var shape_catalog = Catalog(), forms = Inventory(inventory.materials)
  for shared in shapes {
    _ = shape_catalog.identify(shared.shape.corners, shared.shape.triangles)
  }

  forms.add_without_palette(patch_catalog)
  forms.add_without_palette(shape_catalog)
  (divided, forms)
}

fn record_patches(
  part: Mesh,
  edit extractor: Extractor,
  edit patch_catalog: Catalog,
) -> List<SightedPatch> {
  claim is_divided(surface.of_mesh(part), result, patch_catalog.surfaces())
  claim patches.are_counted(patches_in(result), part.corners.size, part.triangles)
  claim (old patch_catalog).surfaces().is_prefix_of(patch_catalog.surfaces())

  all = patches.divide(part)
  spec listed = all
  var found = List<SightedPatch>()
  for i, patch in take all {
    invariant patches_in(found) == listed[..i]
      and (old patch_catalog).surfaces().is_prefix_of(patch_catalog.surfaces())

    mesh = extractor.extract(part, patch.triangles)
    sighting = patch_catalog.identify(mesh.corners, mesh.triangles)
    patch_catalog.record(sighting)
    found.push(SightedPatch { patch, sighting })
  }

  found
}

// The least that the file shrinks by when a patch becomes a placement.
fn worth(patch: Patch, width: Width) -> Int {
  patch.triangles.size * packed.triangle_size
    + patch.own_corners * width.corner_size()
    - width.placement_size()
}

// The number of a patch's shape in the comparison, or none if it joins no group.
fn group_of(sighted: SightedPatch, comparison: Comparison, width: Width) -> u32? {
  if worth(sighted.patch, width) > 0 {
    comparison.shape_of_form[sighted.sighting.form]
  } else {
    none
  }
}

// Adds the groups' shapes that are worth sharing to `shapes`. Returns where each group's shape is
// among those, if it's shared.
fn choose_shapes(
  divided: [List<SightedPatch>],
  comparison: Comparison,
  width: Width,
  edit shapes: List<Shared>,
) -> List<Size?> {
  spec all = divided.flat_map(found => found)
  claim are_shapes_of_groups(result, comparison.shapes, shapes)
    and has_only_unplaced_after(old shapes, shapes)

  // A group is shared exactly if its shape is already, or it's worth more than its shape costs.
  claim result.size == comparison.shapes.size and every group, shape in comparison.shapes {
    (result[group] is not none)
      == ((old shapes).any(shared => shared.shape == shape)
        or worth_of_group(group, all, comparison, width)
          > 12 + packed.mesh_items_size(shape, width))
  }

  claim packed.shapes_size(shapes, width)
    <= packed.shapes_size(old shapes, width) + worth_taken(all, comparison, result, width)

  worths = add_up_worths(divided, comparison, width)
  var known = Map<Mesh, Size>(), shape_of_group = List<Size?>()
  for index, shared in shapes {
    invariant every shape, at in known { shapes.get(at)?.shape == shape }
    invariant every each in shapes[..index] { known.has(each.shape) }

    known[shared.shape] = index
  }

  for group, shape in comparison.shapes {
    invariant shape_of_group.size == group
      and are_shapes_of_groups(shape_of_group, comparison.shapes, shapes)
    invariant has_only_unplaced_after(old shapes, shapes)
    invariant every i, shape_index in shape_of_group {
      (shape_index is not none)
        == (known.has(comparison.shapes[i])
          or worths[i] > 12 + packed.mesh_items_size(comparison.shapes[i], width))
    }

    invariant packed.shapes_size(shapes, width)
      <= packed.shapes_size(old shapes, width) + worth_taken(all, comparison, shape_of_group, width)

    if known.get(shape) is some(index) {
      shape_of_group.push(index)
    } else if worths[group] > width.shared_size(shape, 0) {
      shape_of_group.push(shapes.size)
      shapes.push(Shared { shape, copies: [] })
    } else {
      shape_of_group.push(none)
    }

    proof one_more_group(all, comparison, shape_of_group, width)
  }

  shape_of_group
}

// Returns each group's total worth.
fn add_up_worths(divided: [List<SightedPatch>], comparison: Comparison, width: Width) -> List<Int> {
  claim are_worths(result, divided.flat_map(found => found), comparison, width)

  var worths = List.filled(comparison.shapes.size, 0)
  for i, part in divided {
    spec earlier = divided[..i].flat_map(found => found)

    for j, sighted in part {
      invariant are_worths(worths, earlier + part[..j], comparison, width)

      if group_of(sighted, comparison, width) is some(group) {
        worths[group] += worth(sighted.patch, width)
      }
    }
  }

  worths
}

// Which patches become placements. `shape_of_group` has the index of each group's shape among the
// city's shapes, or none if the group stays loose.
data SharingPlan { comparison: Comparison, shape_of_group: List<Size?>, width: Width }

fn SharingPlan.shape_index_of(self, sighted: SightedPatch) -> Size? {
  @shape_of_group[try group_of(sighted, @comparison, @width)]
}

// Takes the patches that are shared out of their parts, and returns what's still loose.
fn take_out(
  loose: Loose,
  divided: [List<SightedPatch>],
  plan: SharingPlan,
  edit inventory: Inventory,
  edit shapes: List<Shared>,
  surfaces: ProofOnly<List<List<Facet>>>,
) -> Loose {
  spec width = plan.width
  proved require loose.is_laid_out(inventory.forms)
  proved require are_divided(loose.parts, inventory, divided, surfaces)
  proved require plan.is_right(shapes, surfaces)
  claim result.is_laid_out(inventory.forms) and have_same_copies(shapes, old shapes)
  claim inventory.materials == (old inventory).materials
  claim every id: catalog.PartId { inventory.sighting(id) == (old inventory).sighting(id) }
  claim are_same(
    result.facets(inventory.surfaces()) + placed_patches(shapes),
    loose.facets((old inventory).surfaces()) + placed_patches(old shapes),
  )

  // The file shrinks by at least the worth of the patches that are taken out.
  claim packed.items_size(result.corners, result.triangles, width)
      + packed.shapes_size(shapes, width)
      + plan.worth_taken(divided.flat_map(found => found))
    <= packed.items_size(loose.corners, loose.triangles, width)
      + packed.shapes_size(old shapes, width)

  var leftovers = Leftovers {}
  for i, part in loose.parts {
    invariant leftovers.is_sound(inventory) and have_same_copies(shapes, old shapes)
    invariant are_same(
      leftovers.facets(inventory) + placed_patches(shapes),
      loose.parts[..i].flat_map(each => each.sighting.facets(inventory.surfaces()))
        + placed_patches(old shapes),
    )
    invariant leftovers.size(width)
        + packed.shapes_size(shapes, width)
        + plan.worth_taken(divided[..i].flat_map(found => found))
      <= packed.items_size(loose.corners_before(i), loose.triangles_before(i), width)
        + packed.shapes_size(old shapes, width)

    prove plan.worth_taken(divided[..i + 1].flat_map(found => found))
      == plan.worth_taken(divided[..i].flat_map(found => found)) + plan.worth_taken(divided[i])
    leftovers.add(part.sighting, divided[i], plan, inventory, edit shapes, surfaces)
  }

  leftovers.intact.add_relisted(take leftovers.relisted, leftovers.remains, edit inventory)
  take leftovers.intact
}

// What stays loose: the parts that have lost no patch, and the remains of those that have.
data Leftovers {
  intact: Loose = Loose {},
  remains: List<Sighting> = [],
  relisted: Catalog = Catalog(),
  extractor: Extractor = Extractor(),
}

// Adds what's left of a part once its shared patches have gone to `shapes`.
fn Leftovers.add(
  edit self,
  part: Sighting,
  found: [SightedPatch],
  plan: SharingPlan,
  inventory: Inventory,
  edit shapes: List<Shared>,
  surfaces: ProofOnly<List<List<Facet>>>,
) {
  spec facets = part.facets(inventory.surfaces())
  spec width = plan.width
  proved require @is_sound(inventory) and plan.is_right(shapes, surfaces)
  proved require is_divided_part(part, inventory, found, surfaces)
  claim @is_sound(inventory) and have_same_copies(shapes, old shapes)
  claim are_same(
    @facets(inventory) + placed_patches(shapes),
    (old self).facets(inventory) + placed_patches(old shapes) + facets,
  )
  claim @size(width) + packed.shapes_size(shapes, width) + plan.worth_taken(found)
    <= (old self).size(width)
      + packed.shapes_size(old shapes, width)
      + part_size(part, inventory, width)

  if found.all(sighted => plan.shape_index_of(sighted) is none) {
    prove plan.worth_taken(found) == 0
    @intact.add(part, inventory)
    return
  }

  spec form = inventory.forms[part.form]
  proof part_shrinks(found, plan, form.corners.size, inventory.listed(form))
  kept = place_patches(found, plan, edit shapes, proof_only(facets), surfaces)
  if not kept.is_empty() {
    @relisted.identify_into(@extractor.extract(inventory.mesh_at(part), kept), edit @remains)
  }
}

// Makes each of a part's patches that's shared a placement. Returns the others' triangles.
fn place_patches(
  found: [SightedPatch],
  plan: SharingPlan,
  edit shapes: List<Shared>,
  part: ProofOnly<List<Facet>>,
  surfaces: ProofOnly<List<List<Facet>>>,
) -> List<u32> {
  proved require is_divided(part, found, surfaces) and plan.is_right(shapes, surfaces)
  claim have_same_copies(shapes, old shapes) and result == plan.kept(found)
  claim packed.shapes_size(shapes, plan.width)
    == packed.shapes_size(old shapes, plan.width) + plan.placements_size(found)
  claim are_same(
    placed_patches(shapes) + surface.picked(part, result),
    placed_patches(old shapes) + part,
  )

  var kept = List<u32>()
  for i, sighted in found {
    invariant have_same_copies(shapes, old shapes) and kept == plan.kept(found[..i])
    invariant packed.shapes_size(shapes, plan.width)
      == packed.shapes_size(old shapes, plan.width) + plan.placements_size(found[..i])
    invariant are_same(
      placed_patches(shapes) + surface.picked(part, kept),
      placed_patches(old shapes) + patches.facets_of(patches_in(found)[..i], part),
    )

    if plan.shape_index_of(sighted) is some(shape_index) {
      placement = packed.placement_of(sighted.sighting, plan.comparison.turned_forms)
      spec before = shapes
      shapes[shape_index].patches.push(placement)
      proof one_more_patch(before, shapes, shape_index, placement)
      proof finder.placing_restores_a_part(
        sighted.sighting,
        shapes[shape_index].shape,
        plan.comparison.turned_forms,
        surfaces,
      )
      prove are_same(
        placement.facets(shapes[shape_index].shape),
        surface.picked(part, sighted.patch.triangles),
      )
    } else {
      kept.extend(sighted.patch.triangles)
    }
  }

  kept
}
