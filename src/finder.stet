// Finds the parts of a city that are copies of each other, and shares those that save bytes.
part proofs/finder

import parallel
import ./catalog { Catalog, Form, Inventory, PartId, Sighting }
import ./geometry { Mesh }
import ./packed { Loose, Packed, Shared, Width }
import ./signature
import ./standard { Standard }
import ./surface { Facet, are_same, spot }
import ./turns { Placement }

// `compared` is how many of the parts had a signature that collided. `unshared_size` is the size of
// a file that has every part whole, and nothing shared.
pub data Findings { city: Packed, parts: Size, compared: Size, unshared_size: Int }

// The saving that's reported.
pub fn Findings.saving(self) -> Int {
  claim result == @unshared_size - packed.size_in_format(@city)

  @unshared_size - @city.file_size()
}

// How much the shapes' savings overstate the file's. Where a patch has been taken out of a part, it
// and its neighbours each need the corners that they had in common.
pub fn Findings.lost_to_seams(self) -> Int {
  claim result == packed.size_unshared(@city) - @unshared_size

  @city.shape_savings() - @saving()
}

pub fn pack(take inventory: Inventory) -> Findings {
  // The loose parts and the placed shapes have exactly the triangles of the parts that were read.
  claim are_same(result.city.facets(), (old inventory).facets())
  claim result.city.inventory.materials == (old inventory).materials

  // A shape is shared only when that saves bytes, so never when it has no second copy.
  claim every shared in result.city.shapes {
    pays(shared, result.city.frame.width) and shared.copies.size >= 2
  }

  claim result.unshared_size == packed.size_unshared(result.city)

  frame = packed.frame_around(inventory.bounds else geometry.bounds_of([]))
  Comparison { shapes, shape_of_form, turned_forms } = take compare_forms(inventory)
  var loose = Loose {}, unshared = List<Shared>()
  groups = group_copies(inventory, shapes, shape_of_form, edit loose)
  proof placing_restores_the_parts(groups, turned_forms, inventory)
  proof choosing_keeps_the_parts(groups, frame.width, turned_forms, inventory)
  compared = groups.sum(group => group.copies.size)
  part_count = compared + loose.parts.size
  paying = share_what_pays(groups, frame.width, edit unshared)
  loosen(unshared, turned_forms, edit inventory, edit loose)
  city = Packed(frame, inventory, turned_forms, loose, paying)
  unshared_size = city.file_size() + city.shape_savings()
  Findings { city, parts: part_count, compared, unshared_size }
}

// A form has a shape only if its parts' signature collides.
pub data Comparison { shapes: List<Mesh>, shape_of_form: List<u32?>, turned_forms: List<Placement> }

// So many forms are put into the standard orientation at once, before their copies are dropped.
const forms_at_once = 1024

// The map compares whole shapes, so no collision of hashes can make two different ones a group.
pub fn compare_forms(inventory: Inventory) -> Comparison {
  claim are_shapes(result.shapes, result.shape_of_form, result.turned_forms, inventory.surfaces())

  // Any two forms that are copies get the same shape, and a form that recurs gets one too.
  claim every pair: Pair {
    if pair.are_copies(inventory) {
      result.shape_of_form.get(pair.first) is some(some(number))
        and result.shape_of_form.get(pair.second) == some(some(number))
    }
  }

  claim every i, form in inventory.forms {
    if form.copies > 1 { result.shape_of_form.get(i) is some(some(_)) }
  }

  claim result.shapes.all_distinct(shape => shape)

  forms = inventory.forms
  suspects = find_suspects(forms)
  var numbers = Map<Mesh, u32>(), shape_of_form = List<u32?>.filled(forms.size, none)
  var turned_forms = List.filled(forms.size, turns.unmoved)
  for from in 0..suspects.size by forms_at_once {
    invariant is_numbered(numbers)
      and are_shapes(numbers.keys(), shape_of_form, turned_forms, inventory.surfaces())

    batch = suspects[from..].first_items(forms_at_once)
    standards = parallel.map(batch, i => standardize_form(inventory, i))
    prove every i, each in standards {
      has_standard(batch[i], each, inventory) and is_best(batch[i], each, inventory)
    }

    for i, each in take standards {
      invariant are_compared(
        suspects[..from + i],
        numbers.keys(),
        shape_of_form,
        turned_forms,
        inventory,
      )

      spec before = numbers.keys()
      number = number_of(each.shape, edit numbers)
      proof one_more_form(
        before,
        numbers.keys(),
        shape_of_form,
        turned_forms,
        inventory.surfaces(),
        batch[i],
        number,
        each.placement,
      )
      shape_of_form[batch[i]] = number
      turned_forms[batch[i]] = each.placement
    }
  }

  prove every pair: Pair {
    if pair.are_copies(inventory) {
      shape_of_form.get(pair.first) is some(some(number))
        and shape_of_form.get(pair.second) == some(some(number))
    }
  } by {
    copies_have_one_number(pair, suspects, numbers.keys(), shape_of_form, turned_forms, inventory)
  }

  Comparison { shapes: numbers.keys(), shape_of_form, turned_forms }
}

// Returns the forms whose parts have a signature that another part has too.
fn find_suspects(forms: [Form]) -> List<Int> {
  claim are_suspects(result, forms)

  collides = signature.find_collisions(forms.map(form => form.signature))
  all = List.filled_by(forms.size, i => i)

  all.filter(i => collides[i] or forms[i].copies > 1)
}

inline fn number_of(shape: Mesh, edit numbers: Map<Mesh, u32>) -> u32 {
  proved require is_numbered(numbers)
  claim is_numbered(numbers) and (old numbers).keys().is_prefix_of(numbers.keys())
  claim numbers.keys().get(result) == shape

  next_number = u32(numbers.size)
  numbers.get_or_insert(shape, next_number)
}

fn standardize_form(inventory: Inventory, form: Int) -> Standard {
  claim has_standard(form, result, inventory) and is_best(form, result, inventory)

  mesh = inventory.mesh_of(inventory.forms[form])
  prove every other: Mesh {
    if inventory.has_mesh(inventory.forms[form], other) { other == mesh }
  }

  standard.standardize(mesh)
}

// Returns the copies of each shape, in the order of their first parts. Other parts go to `loose`.
fn group_copies(
  inventory: Inventory,
  take shapes: List<Mesh>,
  shape_of_form: [u32?],
  edit loose: Loose,
) -> List<Shared> {
  proved require loose.parts.is_empty() and loose.is_laid_out(inventory.forms)
  claim loose.is_laid_out(inventory.forms)
  claim have_no_shapes(loose, shape_of_form)
  claim if (old shapes).all_distinct(shape => shape) { result.all_distinct(group => group.shape) }
  claim every group in result { is_grouped_by(group, old shapes, shape_of_form, inventory) }
  claim are_same(
    loose.facets(inventory.surfaces()) + all_originals(result, inventory),
    inventory.facets(),
  )

  var counts = List.filled(shapes.size, 0), groups = List<Shared>()
  for i, form in inventory.forms {
    if shape_of_form[i] is some(number) { counts[number] += form.copies }
  }

  for number, shape in take shapes {
    invariant groups.size == number and every i, group in groups {
      group.shape == (old shapes)[i] and group.placement_count() == 0
    }

    var copies = List<PartId>()
    copies.reserve_exact(counts[number])
    groups.push(Shared { shape, copies })
  }

  for i, batch in inventory.batches {
    spec earlier = catalog.parts_in(inventory.batches[..i])

    invariant are_groups(groups, old shapes, shape_of_form, inventory)
    invariant have_parts(groups, loose, earlier, inventory)

    for row in 0..batch.size() {
      spec done = earlier + batch.parts()[..row]

      invariant have_parts(groups, loose, done, inventory)
      invariant have_no_shapes(loose, shape_of_form)

      part = batch.part(row)
      prove earlier + batch.parts()[..row + 1] == done + [part]
      prove catalog.facets_of(done + [part], inventory.surfaces())
        == catalog.facets_of(done, inventory.surfaces()) + part.facets(inventory.surfaces())
      if shape_of_form[part.form] is some(number) {
        id = inventory.part_id(i, row)
        spec before = groups
        groups[number].copies.push(id)
        proof one_more_copy(before, groups, number, id, inventory)
      } else {
        loose.add(part, inventory)
      }
    }
  }

  spec unsorted = groups
  groups.sort_by_int(group => group.copies[0])
  proof surface.reordered_pieces_are_same(groups, unsorted, group => originals(group, inventory))
  groups
}

// Returns the groups that are smaller when they're shared, and moves the others to `unshared`.
fn share_what_pays(
  take groups: List<Shared>,
  width: Width,
  edit unshared: List<Shared>,
) -> List<Shared> {
  claim result == (old groups).filter(group => pays(group, width))
  claim unshared == old unshared + (old groups).filter(group => not pays(group, width))

  var shapes = List<Shared>()
  for group in take groups {
    if width.saving(group.shape, group.copies.size) > 0 {
      shapes.push(group)
    } else {
      unshared.push(group)
    }
  }

  shapes
}

// Adds the groups' copies to `loose`, with their corners and triangles in the standard order.
fn loosen(
  take groups: List<Shared>,
  turned_forms: [Placement],
  edit inventory: Inventory,
  edit loose: Loose,
) {
  proved require loose.is_laid_out(inventory.forms)
  proved require every group in groups { group.patches.is_empty() }
  claim loose.is_laid_out(inventory.forms)
  claim every id: PartId { inventory.sighting(id) == (old inventory).sighting(id) }
  claim loose.facets(inventory.surfaces())
    == (old loose).facets((old inventory).surfaces())
      + packed.shared_facets(old groups, turned_forms, old inventory)

  var relisted = Catalog(), sightings = List<Sighting>()
  for g, group in take groups {
    invariant every each in sightings { each.form < relisted.surfaces().size }
    invariant catalog.facets_of(sightings, relisted.surfaces())
      == packed.shared_facets((old groups)[..g], turned_forms, inventory)

    for i, id in group.copies {
      invariant every each in sightings { each.form < relisted.surfaces().size }
      invariant catalog.facets_of(sightings, relisted.surfaces())
        == packed.shared_facets((old groups)[..g], turned_forms, inventory)
          + group.copies[..i].flat_map(
            each => packed.copy_facets(group.shape, inventory.sighting(each), turned_forms)
          )

      part = packed.placement_of(inventory.part(id), turned_forms).place(group.shape)
      relisted.identify_into(part, edit sightings)
    }
  }

  loose.add_relisted(relisted, sightings, edit inventory)
}

// Whether one copy with its placements is smaller than all the copies, by the sizes in FORMAT.md.
spec fn pays(group: Shared, width: Width) -> Bool {
  corner = if width == :narrow { 12 } else { 24 }
  one_copy = group.shape.corners.size * corner + group.shape.triangles.size * 16
  12 + one_copy + group.copies.size * (4 + corner) < group.copies.size * one_copy
}
