// Decides what a packed city shares: first whole parts, and then patches if `by_material`.
import ./catalog { Inventory }
import ./finder { Findings }
import ./packed
import ./patch_finder
import ./surface { are_same }

pub fn pack(take inventory: Inventory, by_material: Bool) -> Findings {
  // What's loose and the placed shapes have exactly the triangles of the parts that were read.
  claim are_same(result.city.facets(), (old inventory).facets())
  claim result.city.inventory.materials == (old inventory).materials

  // The option never makes the file larger, and the report's saving is still measured from the file
  // that has every part whole.
  claim last finder.pack returned whole
    and packed.size_in_format(result.city) <= packed.size_in_format(whole.city)
    and result.unshared_size == packed.size_unshared(whole.city)
    and (by_material or identical(result, whole))

  var findings = finder.pack(inventory)
  if by_material {
    findings.city = patch_finder.share_patches(take findings.city)
  }

  findings
}
