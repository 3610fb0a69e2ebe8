import random
import ./plain { Face, mesh_of }
import ./samples { wedge }

fn signature_of_faces(faces: [Face]) -> Signature {
  mesh = mesh_of(faces)
  signature_of(mesh.corners, mesh.triangles)
}

test "copies have the same signature, however large they are" (seed: Int, is_huge: Bool) {
  var rng = random.new(seed)
  scale = if is_huge { 123_456_789_012_345_678 } else { 1 }
  part = plain.moved(samples.scribble(edit rng), ([x, y, z]) => [x * scale, y * scale, z * scale])
  expect signature_of_faces(samples.disguised(part, 1000, edit rng)) == signature_of_faces(part)
}

test "only parts with the same counts and edge lengths collide" {
  parts = [
    wedge([1, 2, 3]),
    wedge([1, 2, 4]),
    wedge([1, 2, 3]) + wedge([1, 2, 3]),
    plain.mirrored(wedge([1, 2, 3])),
    wedge([1, 2, 3], material: 1),
  ]
  expect find_collisions(parts.map(part => signature_of_faces(part)))
    == [true, false, false, true, true]
}
