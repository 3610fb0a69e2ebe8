// Finds the patches that repeat among the parts that aren't shared whole, and shares those that are
// worth it.
import ./catalog { Catalog, Inventory, Sighting }
import ./finder { Comparison, Findings }
import ./geometry { Mesh }
import ./packed { Loose, Packed, Shared, Width }
import ./patches { Extractor, Patch }

// Shares whole parts, and then patches if `by_material`.
pub fn pack(take inventory: Inventory, by_material: Bool) -> Findings {
  whole = finder.pack(inventory)
  if not by_material { return whole }
  unshared_size = whole.city.file_size() + whole.city.saving()
  city = share_patches(take whole.city)
  Findings {
    city,
    parts: whole.parts,
    compared: whole.compared,
    lost_to_seams: city.file_size() + city.saving() - unshared_size,
  }
}

// A patch, with its form and its position.
data Seen { patch: Patch, sighting: Sighting }

fn share_patches(take city: Packed) -> Packed {
  frame = city.frame
  (divided, patch_forms) = divide_parts(city)
  comparison = finder.compare_forms(patch_forms)
  var (inventory, turned_forms, loose, shapes) = city.take_apart()
  homes = choose_shapes(divided, comparison, frame.width, edit shapes)
  choice = Choice { comparison, homes, width: frame.width }
  left = take_out(loose, divided, choice, edit inventory, edit shapes)
  Packed(frame, inventory, turned_forms, left, shapes)
}

// Returns each loose part's patches, and an inventory of their forms.
fn divide_parts(city: Packed) -> (List<List<Seen>>, Inventory) {
  Packed { inventory, loose, shapes, .. } = city
  var seen = Catalog(), extractor = Extractor(), divided = List<List<Seen>>()
  for part in loose.parts {
    mesh = inventory.mesh_at(part.sighting)
    var found = List<Seen>()
    for patch in take patches.divide(mesh) {
      piece = extractor.extract(mesh, patch.triangles)
      sighting = seen.identify(piece.corners, piece.triangles)
      seen.record(sighting)
      found.push(Seen { patch, sighting })
    }

    divided.push(found)
  }

  // The shared shapes get forms of their own, so that even a lone copy's signature collides.
  var known = Catalog(), forms = Inventory(inventory.materials)
  for shared in shapes {
    _ = known.identify(shared.shape.corners, shared.shape.triangles)
  }

  forms.add_painted(seen)
  forms.add_painted(known)
  (divided, forms)
}

// The least that the file shrinks by when a patch becomes a placement.
fn worth(patch: Patch, width: Width) -> Int {
  patch.triangles.size * packed.triangle_size
    + patch.own_corners * width.corner_size()
    - width.placement_size()
}

// The number of a patch's shape in the comparison, or none if it joins no group.
fn group_of(seen: Seen, comparison: Comparison, width: Width) -> u32? {
  if worth(seen.patch, width) > 0 { comparison.shape_of_form[seen.sighting.form] } else { none }
}

// Adds the groups' shapes that are worth sharing to `shapes`. Returns where each group's shape is
// among those, if it's shared.
fn choose_shapes(
  divided: [List<Seen>],
  comparison: Comparison,
  width: Width,
  edit shapes: List<Shared>,
) -> List<Size?> {
  var worths = List.filled(comparison.shapes.size, 0)
  for part in divided {
    for seen in part {
      if group_of(seen, comparison, width) is some(group) {
        worths[group] += worth(seen.patch, width)
      }
    }
  }

  var known = Map<Mesh, Size>(), homes = List<Size?>()
  for index, shared in shapes { known[shared.shape] = index }
  for group, shape in comparison.shapes {
    if known.get(shape) is some(index) {
      homes.push(index)
    } else if worths[group] > width.shared_size(shape, 0) {
      homes.push(shapes.size)
      shapes.push(Shared { shape, copies: [] })
    } else {
      homes.push(none)
    }
  }

  homes
}

data Choice { comparison: Comparison, homes: List<Size?>, width: Width }

fn Choice.home_of(self, seen: Seen) -> Size? { @homes[try group_of(seen, @comparison, @width)] }

// Makes each patch that's shared a placement, and returns what's still loose.
fn take_out(
  loose: Loose,
  divided: [List<Seen>],
  choice: Choice,
  edit inventory: Inventory,
  edit shapes: List<Shared>,
) -> Loose {
  var left = Loose {}, extractor = Extractor(), relisted = Catalog(), remains = List<Sighting>()
  for i, part in loose.parts {
    if divided[i].all(seen => choice.home_of(seen) is none) {
      left.add(part.sighting, inventory)
      continue
    }

    var kept = List<u32>()
    for seen in divided[i] {
      if choice.home_of(seen) is some(home) {
        shapes[home].patches.push(
          packed.placement_of(seen.sighting, choice.comparison.turned_forms)
        )
      } else {
        kept.extend(seen.patch.triangles)
      }
    }

    if not kept.is_empty() {
      relisted.identify_into(
        extractor.extract(inventory.mesh_at(part.sighting), kept),
        edit remains,
      )
    }
  }

  left.add_relisted(relisted, remains, edit inventory)
  left
}
