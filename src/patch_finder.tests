import random
import ./plain { Face }
import ./plain_packed { decode }
import ./samples { named_faces }

// The copies of one shape. The first `whole` of them are whole parts.
data Group { copies: List<List<Face>>, whole: Int = 0, worth: Int = 0 }

data Joined { faces: List<Face>, group: Int? }

// `parts` are those that aren't shared whole, each as its patches.
data Plain { groups: List<Group>, parts: List<List<Joined>>, coordinate_size: Int }

// Groups the patches by the rules in NOTES.md, comparing each with every group so far.
fn plain_search(meshes: [List<Face>], size: Int) -> Plain {
  var groups = List<Group>(), loose = List<List<Face>>(), parts = List<List<Joined>>()
  for copies in plain.groups_of(meshes) {
    if plain.saving(copies, size) > 0 {
      groups.push(Group { copies, whole: copies.size })
    } else {
      loose.extend(copies)
    }
  }

  for part in loose {
    all = plain.patches_of(part)
    parts.push(List.filled_by(all.size, i => {
      faces = all[i]
      worth = 16 * faces.size + 3 * size * plain.own_corners(all, i) - (4 + 3 * size)
      if worth <= 0 { return Joined { faces, group: none } }
      group = groups.find_where(each => plain.are_copies(each.copies[0], faces)) else groups.size
      groups.grow_to(group + 1, Group { copies: [] })
      groups[group].copies.push(faces)
      groups[group].worth += worth
      Joined { faces, group }
    }))
  }

  Plain { groups, parts, coordinate_size: size }
}

fn Plain.shared(self) -> List<Int> {
  List.filled_by(@groups.size, i => i).filter(i => {
    Group { copies, whole, worth } = @groups[i]
    whole > 0 or worth > 12 + plain.body_size(copies[0], @coordinate_size)
  })
}

// What's left of each part if these groups are shared.
fn Plain.remains(self, shared: [Int]) -> List<List<Face>> {
  @parts.map(part => {
    part
      .filter(patch => not (patch.group is some(group) and shared.has(group)))
      .flat_map(patch => patch.faces)
  })
}

// The bytes of the corners, triangles and shapes in a file that shares these groups.
fn Plain.size(self, shared: [Int]) -> Int {
  size = @coordinate_size
  @remains(shared).sum(faces => plain.body_size(faces, size))
    + shared.map(i => @groups[i].copies).sum(copies => {
      12 + plain.body_size(copies[0], size) + copies.size * (4 + 3 * size)
    })
}

test "exactly the patches that a plain search finds are shared" (seed: Int) {
  var rng = random.new(seed)
  meshes = samples.district(edit rng)
  city = decode(samples.file_of(samples.findings_of(samples.obj_of(meshes), true).city))
  expected = plain_search(meshes, city.frame.width.coordinate_size)
  remains = expected.remains(expected.shared())

  found = city.shapes.map(shared => {
    shared.placements.map(each => plain.unordered(named_faces(city, each.place(shared.shape))))
  })

  wanted = expected.shared().map(i => expected.groups[i].copies.map(each => plain.unordered(each)))
  expect found.map(copies => copies.sorted()).sorted()
    == wanted.map(copies => copies.sorted()).sorted()
  expect plain.unordered(named_faces(city, city.loose)) == plain.unordered(remains.flatten())
  expect city.loose.corners.sorted()
    == remains.flat_map(faces => plain.positions_of(faces)).sorted()
}

test "the file never grows, and would be larger without any shape that's added" (seed: Int) {
  var rng = random.new(seed)
  meshes = samples.district(edit rng)
  obj = samples.obj_of(meshes)
  (before, after) = (samples.findings_of(obj).city, samples.findings_of(obj, true).city)
  (old_file, file) = (samples.file_of(before), samples.file_of(after))
  has_patches = after.shapes.any(shared => not shared.patches.is_empty())
  expect if has_patches { file.size < old_file.size } else { file == old_file }

  search = plain_search(meshes, after.frame.width.coordinate_size)
  shared = search.shared()
  names_size = after.inventory.materials.names.sum(name => name.size + 1)
  expect file.size == 56 + names_size + search.size(shared)
  for added in shared[before.shapes.size..] {
    expect search.size(shared.filter(other => other != added)) > search.size(shared)
  }
}
