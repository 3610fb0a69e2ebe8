import ./plain
import ./samples { placed_parts, wedge }

fn Catalog.add(edit self, part: Mesh) { @record(@identify(part.corners, part.triangles)) }

fn moved_wedge(legs: Point, material: Int, east: Int) -> Mesh {
  plain.mesh_of(plain.moved(wedge(legs, material), ([x, y, z]) => [x + east, y - 5, z]))
}

test "parts come back in order, and those that are only moved have one form" {
  parts = List.filled_by(2 * batch_size + 1, i => moved_wedge([1, 2, 1 + i % 3], i % 2, 1000 * i))
  var seen = Catalog(), inventory = Inventory(Materials {})
  for part in parts { seen.add(part) }
  batches = seen.take_batches()
  expect seen.forms.size == 6 and seen.triangles_by_hash.size == 2
  inventory.add_catalog(seen, [0, 1])
  inventory.add_batches(0, batches)
  expect placed_parts(inventory) == parts
  expect inventory.bounds == Bounds { low: [0, -5, 0], high: [2000 * batch_size + 1, -3, 3] }
}

test "two catalogs are joined, each with its own palette" {
  var first = Catalog(), second = Catalog(), inventory = Inventory(Materials {})
  first.add(moved_wedge([1, 2, 3], 0, 10))
  second.add(moved_wedge([4, 5, 6], 0, -10))
  (later, earlier) = (first.take_batches(), second.take_batches())
  inventory.add_catalog(first, [1])
  inventory.add_catalog(second, [0])
  inventory.add_batches(1, earlier)
  inventory.add_batches(0, later)
  expect placed_parts(inventory) == [moved_wedge([4, 5, 6], 0, -10), moved_wedge([1, 2, 3], 1, 10)]
}

test "a form with the same hash isn't taken for the same form" {
  var seen = Catalog()
  other = moved_wedge([1, 2, each(3, 4)], 1, 0)
  seen.add(moved_wedge([1, 2, 3], 0, 0))
  seen.add(other)
  for hash in seen.form_by_hash.keys() { seen.form_by_hash[hash] = 0 }
  expect seen.identify(other.corners, other.triangles).form == 2
}
