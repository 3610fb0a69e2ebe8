import random
import ./plain { mesh_of }
import ./samples { wedge }

test "copies have the same signature, however large they are" (seed: Int, is_huge: Bool) {
  var rng = random.new(seed)
  scale = if is_huge { 123_456_789_012_345_678 } else { 1 }
  part = plain.moved(samples.scribble(edit rng), ([x, y, z]) => [x * scale, y * scale, z * scale])
  expect signature_of(mesh_of(samples.disguised(part, 1000, edit rng)))
    == signature_of(mesh_of(part))
}

test "only parts with the same counts and edge lengths collide" {
  parts = [
    wedge([1, 2, 3]),
    wedge([1, 2, 4]),
    wedge([1, 2, 3]) + wedge([1, 2, 3]),
    plain.mirrored(wedge([1, 2, 3])),
    wedge([1, 2, 3], material: 1),
  ]
  expect find_collisions(parts.map(part => signature_of(mesh_of(part))))
    == [true, false, false, true, true]
}
