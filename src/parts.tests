import random
import ./plain
import ./plain_finder
import ./plain_reader { City }
import ./samples

fn split(city: City) -> List<Mesh> {
  var splitter = Splitter(), seen = Catalog(), inventory = catalog.Inventory(city.materials)
  faces: List<Face> =
    city.triangles.map(each => [each.corners[0], each.corners[1], each.corners[2], each.material])
  splitter.split(
    city.vertices.map(([x, y, z]) => [x, y, z, 0]),
    faces,
    city.mesh_starts.map(start => Size(start)),
    edit seen,
  )
  batches = seen.take_batches()
  inventory.add_catalog(seen, List.filled_by(8, i => u32(i)))
  inventory.add_batches(0, batches)
  samples.placed_parts(inventory)
}

fn part_sizes(obj: Str) -> List<Int> {
  split(plain_reader.read(obj).city).map(part => part.triangles.size)
}

// Vertices 3 and 4 are at the same position.
const vertices = "v 0 0 0\nv 1 0 0\nv 0 1 0\nv 0 1 0\nv 5 5 5\nv 6 5 5\nv 5 6 5\n"

test "one corner at the same position connects two triangles of a mesh" {
  expect part_sizes("{vertices}f 1 2 3\nf 5 6 7\n") == [1, 1]
  expect part_sizes("{vertices}f 1 2 3\nusemtl glass\nf 4 5 6\n") == [2]
  expect part_sizes("{vertices}f 1 2 3\nf 5 6 7\nf 7 7 1\n") == [3]
}

test "a roof that's a mesh of its own isn't part of the wall that it touches" {
  expect part_sizes("{vertices}o wall\nf 1 2 3\no roof\nf 3 5 6\n") == [1, 1]
}

type Spot = Int where 0 <= it < 60

// There are 60 vertices at 40 positions, so that triangles touch both by number and by position.
test "the parts are those of a plain search" (first: List<[Spot; 3]>, second: List<[Spot; 3]>) {
  points: List<Point> = List.filled_by(60, i => [i % 2, i % 5, i % 8])
  var city = City { vertices: points }, expected = List<List<plain.Face>>()
  for mesh in [first, second] {
    triangles = mesh.map(([a, b, c]) => Triangle { corners: [u32(a), u32(b), u32(c)], material: 7 })
    if not triangles.is_empty() { city.mesh_starts.push(city.triangles.size) }
    city.triangles.extend(triangles)
    expected.append(plain.parts_of(plain.faces_of(Mesh { corners: points, triangles })))
  }

  parts = split(city)
  expect parts.map(part => plain.unordered(plain.faces_of(part)))
    == expected.map(faces => plain.unordered(faces))
  for part in parts {
    used = Set.of(plain.faces_of(part).flat_map(face => face.corners.list()))
    expect part.corners.sorted() == used.keys().sorted()
  }
}

test "parts that are listed alike again and again, and sometimes touch" (seed: Int) {
  var rng = random.new(seed), city = City {}
  kinds = List.filled_by(2, _ => plain.mesh_of(samples.scribble(edit rng)))
  for i in 0..12 {
    if i == 0 or rng.below(4) == 0 { city.mesh_starts.push(city.triangles.size) }
    (kind, east, first) = (kinds[rng.below(2)], rng.below(20), city.vertices.size)
    numbers = List.filled_by(kind.corners.size, corner => u32(first + corner))
    city.vertices.append(kind.corners.map(corner => geometry.sum(corner, [east, 0, 0])))
    city.triangles.append(kind.triangles.map(triangle => triangle.renumbered(numbers)))
  }

  expect split(city) == plain_finder.split(city)
}
