// Finds the parts of a city that are copies of each other, and shares those that save bytes.
import parallel
import ./catalog { Catalog, Inventory, PartId, Sighting }
import ./geometry { Mesh }
import ./packed { Loose, Packed, Shared, Width }
import ./signature
import ./standard
import ./turns { Placement }

// `compared` is how many of the parts had a signature that collided.
pub data Findings { city: Packed, parts: Size, compared: Size }

pub fn pack(take inventory: Inventory) -> Findings {
  // A shape is shared only when that saves bytes, so never when it has no second copy.
  claim every shared in result.city.shapes {
    pays(shared, result.city.frame.width) and shared.copies.size >= 2
  }

  frame = packed.frame_around(inventory.bounds else geometry.bounds_of([]))
  Comparison { shapes, shape_of_form, turned_forms } = take compare_forms(inventory)
  var loose = Loose {}, unshared = List<Shared>()
  groups = group_copies(inventory, shapes, shape_of_form, edit loose)
  compared = groups.sum(group => group.copies.size)
  part_count = compared + loose.parts.size
  paying = share_what_pays(groups, frame.width, edit unshared)
  loosen(unshared, turned_forms, edit inventory, edit loose)
  Findings {
    city: Packed { frame, inventory, turned_forms, loose, shapes: paying },
    parts: part_count,
    compared,
  }
}

// A form has a shape only if its parts' signature collides.
data Comparison { shapes: List<Mesh>, shape_of_form: List<u32?>, turned_forms: List<Placement> }

// So many forms are put into the standard orientation at once, before their copies are dropped.
const forms_at_once = 1024

// The map compares whole shapes, so no collision of hashes can make two different ones a group.
fn compare_forms(inventory: Inventory) -> Comparison {
  forms = inventory.forms
  collides = signature.find_collisions(forms.map(form => form.signature))
  suspects = List.filled_by(forms.size, i => i).filter(i => collides[i] or forms[i].copies > 1)
  var numbers = Map<Mesh, u32>(), shape_of_form = List<u32?>.filled(forms.size, none)
  var turned_forms = List.filled(forms.size, Placement { turn: 0, offset: [0; 3] })
  for batch in suspects.chunks(forms_at_once) {
    standards = parallel.map(batch, i => standard.standardize(inventory.mesh_of(forms[i])))
    for i, each in take standards {
      next_number = u32(numbers.size)
      shape_of_form[batch[i]] = numbers.get_or_insert(each.shape, next_number)
      turned_forms[batch[i]] = each.placement
    }
  }

  Comparison { shapes: numbers.keys(), shape_of_form, turned_forms }
}

// Returns the copies of each shape, in the order of their first parts. Other parts go to `loose`.
fn group_copies(
  inventory: Inventory,
  take shapes: List<Mesh>,
  shape_of_form: [u32?],
  edit loose: Loose,
) -> List<Shared> {
  var counts = List.filled(shapes.size, 0), groups = List<Shared>()
  for i, form in inventory.forms {
    if shape_of_form[i] is some(number) { counts[number] += form.copies }
  }

  for number, shape in take shapes {
    var copies = List<PartId>()
    copies.reserve_exact(counts[number])
    groups.push(Shared { shape, copies })
  }

  inventory.each_part((id, form) => {
    if shape_of_form[form] is some(number) {
      groups[number].copies.push(id)
    } else {
      loose.add(inventory.part(id), inventory)
    }
  })

  groups.sort_by_int(group => group.copies[0])
  groups
}

// Returns the groups that are smaller when they're shared, and moves the others to `unshared`.
fn share_what_pays(
  take groups: List<Shared>,
  width: Width,
  edit unshared: List<Shared>,
) -> List<Shared> {
  claim result == (old groups).filter(group => pays(group, width))

  var shapes = List<Shared>()
  for group in take groups {
    if width.saving(group.shape, group.copies.size) > 0 {
      shapes.push(group)
    } else {
      unshared.push(group)
    }
  }

  shapes
}

// Adds the groups' copies to `loose`, with their corners and triangles in the standard order.
fn loosen(
  take groups: List<Shared>,
  turned_forms: [Placement],
  edit inventory: Inventory,
  edit loose: Loose,
) {
  var relisted = Catalog(), sightings = List<Sighting>()
  for group in take groups {
    for id in group.copies {
      part = packed.placement_of(inventory.part(id), turned_forms).place(group.shape)
      sightings.push(relisted.identify(part.corners, part.triangles))
    }
  }

  first_form = u32(inventory.forms.size)
  inventory.add_catalog(relisted, List.filled_by(inventory.materials.names.size, i => u32(i)))
  for each in sightings {
    loose.add(Sighting { ..each, form: first_form + each.form }, inventory)
  }
}

// Whether one copy with its placements is smaller than all the copies, by the sizes in FORMAT.md.
spec fn pays(group: Shared, width: Width) -> Bool {
  corner = if width == :narrow { 12 } else { 24 }
  one_copy = group.shape.corners.size * corner + group.shape.triangles.size * 16
  12 + one_copy + group.copies.size * (4 + corner) < group.copies.size * one_copy
}
