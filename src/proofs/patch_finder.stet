part of patch_finder

spec fn patches_in(found: [SightedPatch]) -> List<Patch> { found.map(sighted => sighted.patch) }

// Whether the patch's form, where it stands, is exactly its triangles of the part.
spec fn SightedPatch.is_in(self, part: [Facet], surfaces: [List<Facet>]) -> Bool {
  @sighting.form < surfaces.size
    and @sighting.facets(surfaces) == surface.picked(part, @patch.triangles)
}

spec fn is_divided(part: [Facet], found: [SightedPatch], surfaces: [List<Facet>]) -> Bool {
  are_same(patches.facets_of(patches_in(found), part), part)
    and every sighted in found { sighted.is_in(part, surfaces) }
}

spec fn are_divided(
  parts: [LoosePart],
  inventory: Inventory,
  divided: [List<SightedPatch>],
  surfaces: [List<Facet>],
) -> Bool {
  divided.size == parts.size and every i, part in parts {
    is_divided_part(part.sighting, inventory, divided[i], surfaces)
  }
}

spec fn is_divided_part(
  part: Sighting,
  inventory: Inventory,
  found: [SightedPatch],
  surfaces: [List<Facet>],
) -> Bool {
  opaque
  is_divided(part.facets(inventory.surfaces()), found, surfaces)
    and inventory.forms.get(part.form) is some(form)
    and patches.are_counted(patches_in(found), form.corners.size, inventory.listed(form))
}

spec fn Leftovers.is_sound(self, inventory: Inventory) -> Bool {
  @intact.is_laid_out(inventory.forms)
    and every part in @remains { part.form < @relisted.surfaces().size }
}

spec fn Leftovers.facets(self, inventory: Inventory) -> List<Facet> {
  @intact.facets(inventory.surfaces()) + catalog.facets_of(@remains, @relisted.surfaces())
}

// The bytes that it will take in the loose mesh.
spec fn Leftovers.size(self, width: Width) -> Int {
  packed.items_size(
    @intact.corners + catalog.corners_of(@remains, @relisted.corner_counts()),
    @intact.triangles + catalog.facets_of(@remains, @relisted.surfaces()).size,
    width,
  )
}

spec fn part_size(part: Sighting, inventory: Inventory, width: Width) -> Int {
  form = inventory.forms.get(part.form) else return 0
  packed.items_size(form.corners.size, form.triangles.size, width)
}

// Whether each group that's shared has the index of its own shape.
spec fn are_shapes_of_groups(shape_of_group: [Size?], groups: [Mesh], shapes: [Shared]) -> Bool {
  every group, shape_index in shape_of_group {
    if shape_index is some(index) {
      index < shapes.size and groups.get(group) == shapes[index].shape
    }
  }
}

spec fn SharingPlan.is_right(self, shapes: [Shared], surfaces: [List<Facet>]) -> Bool {
  Comparison { shapes: groups, shape_of_form, turned_forms } = @comparison
  finder.are_shapes(groups, shape_of_form, turned_forms, surfaces)
    and are_shapes_of_groups(@shape_of_group, groups, shapes)
}

// Whether `after` is `before`, and then shapes that aren't placed anywhere yet.
spec fn has_only_unplaced_after(before: [Shared], after: [Shared]) -> Bool {
  before.is_prefix_of(after)
    and every i, shared in after { i < before.size or packed.times_placed(shared) == 0 }
}

// Whether the shapes differ only in their patches.
spec fn have_same_copies(these: [Shared], those: [Shared]) -> Bool {
  these.size == those.size and every i, shared in these {
    shared.shape == those[i].shape and shared.copies == those[i].copies
  }
}

spec fn patches_of(shared: Shared) -> List<Facet> {
  shared.patches.flat_map(placement => placement.facets(shared.shape))
}

spec fn placed_patches(shapes: [Shared]) -> List<Facet> {
  shapes.flat_map(shared => patches_of(shared))
}

proof fn one_more_patch(before: [Shared], after: [Shared], shape_index: Int, placement: Placement) {
  require 0 <= shape_index < before.size, after.size == before.size
  require after == before.with_item_at(shape_index, after[shape_index]),
    after[shape_index].shape == before[shape_index].shape,
    after[shape_index].patches == before[shape_index].patches + [placement]

  spec added = placement.facets(after[shape_index].shape)
  claim are_same(placed_patches(after), placed_patches(before) + added)

  surface.one_piece_grows(before, after, shape_index, added, shared => patches_of(shared))
}

proof fn unplaced_shapes_add_nothing(
  before: [Shared],
  after: [Shared],
  turned_forms: [Placement],
  inventory: Inventory,
) {
  require has_only_unplaced_after(before, after)
  decreases after.size
  claim packed.shared_facets(after, turned_forms, inventory)
    == packed.shared_facets(before, turned_forms, inventory)

  if after.size > before.size {
    unplaced_shapes_add_nothing(before, after[..after.size - 1], turned_forms, inventory)
  }
}

proof fn only_patches_were_added(
  before: [Shared],
  after: [Shared],
  turned_forms: [Placement],
  earlier: Inventory,
  later: Inventory,
) {
  require have_same_copies(after, before)
  require every id: catalog.PartId { later.sighting(id) == earlier.sighting(id) }
  decreases after.size
  claim are_same(
    packed.shared_facets(after, turned_forms, later) + placed_patches(before),
    packed.shared_facets(before, turned_forms, earlier) + placed_patches(after),
  )

  last = after.last() else return
  only_patches_were_added(
    before[..after.size - 1],
    after[..after.size - 1],
    turned_forms,
    earlier,
    later,
  )
  flat_map_same(
    last.copies,
    id => packed.copy_facets(last.shape, later.sighting(id), turned_forms),
    last.copies,
    id => packed.copy_facets(last.shape, earlier.sighting(id), turned_forms),
  )
}

// A patch's worth, by the sizes in FORMAT.md.
spec fn worth_in_format(patch: Patch, width: Width) -> Int {
  packed.items_size(patch.own_corners, patch.triangles.size, width) - placement_in_format(width)
}

spec fn placement_in_format(width: Width) -> Int {
  if width == :narrow { 16 } else { 28 }
}

spec fn SightedPatch.group(self, comparison: Comparison, width: Width) -> u32? {
  if worth_in_format(@patch, width) <= 0 { return none }
  try comparison.shape_of_form.get(@sighting.form)
}

spec fn worth_of_group(
  group: Int,
  found: [SightedPatch],
  comparison: Comparison,
  width: Width,
) -> Int {
  found.sum(sighted => {
    if sighted.group(comparison, width) is some(own) and own == group {
      worth_in_format(sighted.patch, width)
    } else {
      0
    }
  })
}

spec fn are_worths(
  worths: [Int],
  found: [SightedPatch],
  comparison: Comparison,
  width: Width,
) -> Bool {
  worths.size == comparison.shapes.size and every group, total in worths {
    total == worth_of_group(group, found, comparison, width) and total >= 0
  }
}

spec fn SightedPatch.is_taken(
  self,
  comparison: Comparison,
  shape_of_group: [Size?],
  width: Width,
) -> Bool {
  @group(comparison, width) is some(group) and shape_of_group.get(group) is some(some(_))
}

spec fn worth_taken(
  found: [SightedPatch],
  comparison: Comparison,
  shape_of_group: [Size?],
  width: Width,
) -> Int {
  found.sum(sighted => if sighted.is_taken(comparison, shape_of_group, width) {
    worth_in_format(sighted.patch, width)
  } else {
    0
  })
}

proof fn one_more_group(
  found: [SightedPatch],
  comparison: Comparison,
  shape_of_group: [Size?],
  width: Width,
) {
  require shape_of_group.size > 0

  spec group = shape_of_group.size - 1
  claim worth_taken(found, comparison, shape_of_group, width)
    == worth_taken(found, comparison, shape_of_group[..group], width)
      + if shape_of_group[group] is none {
        0
      } else {
        worth_of_group(group, found, comparison, width)
      }
}

spec fn SharingPlan.takes(self, sighted: SightedPatch) -> Bool {
  sighted.is_taken(@comparison, @shape_of_group, @width)
}

spec fn SharingPlan.worth_taken(self, found: [SightedPatch]) -> Int {
  worth_taken(found, @comparison, @shape_of_group, @width)
}

spec fn SharingPlan.kept(self, found: [SightedPatch]) -> List<u32> {
  found.flat_map(sighted => if @takes(sighted) { [] } else { sighted.patch.triangles })
}

spec fn SharingPlan.placements_size(self, found: [SightedPatch]) -> Int {
  found.sum(sighted => if @takes(sighted) { placement_in_format(@width) } else { 0 })
}

spec fn SharingPlan.corners_taken(self, found: [SightedPatch]) -> Int {
  found.sum(sighted => if @takes(sighted) { sighted.patch.own_corners } else { 0 })
}

// What's left of a part, with the placements and their worth, is no larger than the part was.
proof fn part_shrinks(
  found: [SightedPatch],
  plan: SharingPlan,
  corners: Size,
  triangles: [geometry.Triangle],
) {
  require patches.are_counted(patches_in(found), corners, triangles)

  spec kept = plan.kept(found)
  claim packed.items_size(patches.count_used(kept, corners, triangles), kept.size, plan.width)
      + plan.placements_size(found)
      + plan.worth_taken(found)
    <= packed.items_size(corners, triangles.size, plan.width)

  own_corners_are_freed(found, plan, corners, triangles, found.size)
  worth_is_what_was_taken(found, plan)
}

proof fn worth_is_what_was_taken(found: [SightedPatch], plan: SharingPlan) {
  decreases found.size
  claim plan.placements_size(found) + plan.worth_taken(found) == packed.items_size(
    plan.corners_taken(found),
    patches_in(found).sum(patch => patch.triangles.size) - plan.kept(found).size,
    plan.width,
  )

  if found.size > 0 { worth_is_what_was_taken(found[..found.size - 1], plan) }
}

// Whether the corner is the own corner of a patch before `end` that's taken.
spec fn is_freed(
  corner: Int,
  found: [SightedPatch],
  plan: SharingPlan,
  triangles: [geometry.Triangle],
  end: Int,
) -> Bool {
  any i, sighted in found {
    i < end and plan.takes(sighted) and patches.is_own(corner, i, patches_in(found), triangles)
  }
}

proof fn own_corners_are_freed(
  found: [SightedPatch],
  plan: SharingPlan,
  corners: Size,
  triangles: [geometry.Triangle],
  end: Int,
) {
  require patches.are_counted(patches_in(found), corners, triangles), 0 <= end <= found.size
  decreases end

  spec all = range_list(0, corners)
  claim plan.corners_taken(found[..end])
    <= all.count(corner => is_freed(corner, found, plan, triangles, end))
  claim plan.corners_taken(found[..end]) + patches.count_used(plan.kept(found), corners, triangles)
    <= corners

  if end > 0 {
    own_corners_are_freed(found, plan, corners, triangles, end - 1)
    is_taken = plan.takes(found[end - 1])
    counts_add_up(
      all,
      corner => is_freed(corner, found, plan, triangles, end - 1),
      corner => is_taken and patches.is_own(corner, end - 1, patches_in(found), triangles),
      corner => is_freed(corner, found, plan, triangles, end),
    )
  }

  prove every corner in all {
    if patches.uses(plan.kept(found), corner, triangles) {
      any sighted in found {
        not plan.takes(sighted) and patches.uses(sighted.patch.triangles, corner, triangles)
      }
    }
  }

  counts_overlap(
    all,
    corner => is_freed(corner, found, plan, triangles, end),
    corner => patches.uses(plan.kept(found), corner, triangles),
  )
}

proof fn counts_add_up(
  items: [Int],
  one: fn(Int) -> Bool,
  other: fn(Int) -> Bool,
  either: fn(Int) -> Bool,
) {
  require every item in items { Int(one(item)) + Int(other(item)) <= Int(either(item)) }
  claim items.count(one) + items.count(other) <= items.count(either)
}
