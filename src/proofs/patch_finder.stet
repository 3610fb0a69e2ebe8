part of patch_finder

spec fn patches_in(found: [Seen]) -> List<Patch> { found.map(seen => seen.patch) }

// Whether the patch's form, where it stands, is exactly its triangles of the part.
spec fn Seen.is_in(self, part: [Facet], surfaces: [List<Facet>]) -> Bool {
  @sighting.form < surfaces.size
    and @sighting.facets(surfaces) == surface.picked(part, @patch.triangles)
}

spec fn is_divided(part: [Facet], found: [Seen], surfaces: [List<Facet>]) -> Bool {
  are_same(patches.facets_of(patches_in(found), part), part)
    and every seen in found { seen.is_in(part, surfaces) }
}

spec fn are_divided(
  parts: [LoosePart],
  inventory: Inventory,
  divided: [List<Seen>],
  surfaces: [List<Facet>],
) -> Bool {
  divided.size == parts.size and every i, part in parts {
    is_divided(part.sighting.facets(inventory.surfaces()), divided[i], surfaces)
  }
}

// Whether each group's home has its shape.
spec fn are_homes(homes: [Size?], groups: [Mesh], shapes: [Shared]) -> Bool {
  every group, home in homes {
    if home is some(index) {
      index < shapes.size and groups.get(group) == shapes[index].shape
    }
  }
}

spec fn Choice.is_right(self, shapes: [Shared], surfaces: [List<Facet>]) -> Bool {
  Comparison { shapes: groups, shape_of_form, turned_forms } = @comparison
  finder.are_shapes(groups, shape_of_form, turned_forms, surfaces)
    and are_homes(@homes, groups, shapes)
}

// Whether `after` is `before`, and then shapes that aren't placed anywhere yet.
spec fn has_only_unplaced_after(before: [Shared], after: [Shared]) -> Bool {
  before.is_prefix_of(after)
    and every i, shared in after { i < before.size or packed.times_placed(shared) == 0 }
}

// Whether the shapes differ only in their patches.
spec fn have_same_copies(these: [Shared], those: [Shared]) -> Bool {
  these.size == those.size and every i, shared in these {
    shared.shape == those[i].shape and shared.copies == those[i].copies
  }
}

spec fn patches_of(shared: Shared) -> List<Facet> {
  shared.patches.flat_map(placement => placement.facets(shared.shape))
}

spec fn placed_patches(shapes: [Shared]) -> List<Facet> {
  shapes.flat_map(shared => patches_of(shared))
}

proof fn one_more_patch(before: [Shared], after: [Shared], home: Int, placement: Placement) {
  require 0 <= home < before.size, after.size == before.size
  require after == before.with_item_at(home, after[home]),
    after[home].shape == before[home].shape,
    after[home].patches == before[home].patches + [placement]

  spec added = placement.facets(after[home].shape)
  claim are_same(placed_patches(after), placed_patches(before) + added)

  surface.one_piece_grows(before, after, home, added, shared => patches_of(shared))
}

proof fn unplaced_shapes_add_nothing(
  before: [Shared],
  after: [Shared],
  turned_forms: [Placement],
  inventory: Inventory,
) {
  require has_only_unplaced_after(before, after)
  decreases after.size
  claim packed.shared_facets(after, turned_forms, inventory)
    == packed.shared_facets(before, turned_forms, inventory)

  if after.size > before.size {
    unplaced_shapes_add_nothing(before, after[..after.size - 1], turned_forms, inventory)
  }
}

proof fn only_patches_were_added(
  before: [Shared],
  after: [Shared],
  turned_forms: [Placement],
  earlier: Inventory,
  later: Inventory,
) {
  require have_same_copies(after, before)
  require every id: catalog.PartId { later.sighting(id) == earlier.sighting(id) }
  decreases after.size
  claim are_same(
    packed.shared_facets(after, turned_forms, later) + placed_patches(before),
    packed.shared_facets(before, turned_forms, earlier) + placed_patches(after),
  )

  last = after.last() else return
  only_patches_were_added(
    before[..after.size - 1],
    after[..after.size - 1],
    turned_forms,
    earlier,
    later,
  )
  flat_map_same(
    last.copies,
    id => packed.copy_facets(last.shape, later.sighting(id), turned_forms),
    last.copies,
    id => packed.copy_facets(last.shape, earlier.sighting(id), turned_forms),
  )
}
