import random
import ./plain { Face, flipped, mirrored }
import ./samples { disguised, scribble, wedge }

fn shape_of(faces: [Face]) -> Mesh { standardize(plain.mesh_of(faces)).shape }

test "the placed shape has the part's own triangles" (seed: Int) {
  var rng = random.new(seed)
  part = disguised(scribble(edit rng), geometry.max_coordinate - 2, edit rng)
  Standard { shape, placement } = standardize(plain.mesh_of(part))
  expect plain.unordered(plain.faces_of(placement.place(shape))) == plain.unordered(part)
  expect geometry.bounds_of(shape.corners).low == [0, 0, 0]
}

test "two parts have the same shape exactly when a plain search finds a turn" (seed: Int) {
  var rng = random.new(seed)
  part = scribble(edit rng)
  repainted = part.map(face => Face { ..face, material: rng.below(2) })
  for other in [part, mirrored(part), flipped(part), repainted, scribble(edit rng)] {
    expect (shape_of(disguised(other, 1000, edit rng)) == shape_of(part))
      == plain.are_copies(part, other)
  }
}

test "a mirror image is a copy only if a turn makes it identical" {
  expect shape_of(mirrored(wedge([1, 2, 3]))) != shape_of(wedge([1, 2, 3]))
  expect shape_of(mirrored(wedge([2, 2, 3]))) == shape_of(wedge([2, 2, 3]))
}

test "a part that's inside out isn't a copy, but a flat one can be turned over" {
  expect shape_of(flipped(samples.diamond())) != shape_of(samples.diamond())
  pane = [Face { corners: [[0, 0, 0], [4, 0, 0], [2, 7, 0]], material: 0 }]
  expect shape_of(flipped(pane)) == shape_of(pane)
}

test "materials have to match face by face, once the part is turned" {
  expect shape_of(wedge([1, 2, 3], material: 1)) != shape_of(wedge([1, 2, 3]))
  legs = each([1, 2, 3], [2, 2, 2])
  var first = wedge(legs), second = wedge(legs)
  (first[0].material, second[1].material) = (1, 1)
  expect (shape_of(first) == shape_of(second)) == (legs == [2, 2, 2])
}

test "a part with every symmetry has one shape" (seed: Int) {
  var rng = random.new(seed)
  expect shape_of(disguised(samples.diamond(), 1000, edit rng)) == shape_of(samples.diamond())
}

test "a shape is sorted the same way whether or not its numbers fit a key" (seed: Int) {
  var rng = random.new(seed)
  (scale, material) = ([1, 32_767, 32_768, 65_535][rng.below(4)], [0, 65_535][rng.below(2)])
  faces = plain.moved(scribble(edit rng), ([x, y, z]) => [x * scale, y * scale, z * scale])
  part = plain.mesh_of(faces.map(face => Face { ..face, material: face.material + material }))
  placement = turns.placement_within(geometry.bounds_of(part.corners), rng.below(turn_count))
  expect sorted_shape(part, placement) == sorted_any_shape(part, placement)
}
