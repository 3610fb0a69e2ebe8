// Parts and models for tests.
import random
import ./catalog { Inventory }
import ./finder
import ./geometry { Materials, Mesh, Point }
import ./packed
import ./packer
import ./plain { Face, Spin }
import ./plain_packed
import ./round_trip
import ./survey
import ./turns { Placement }

// A comma also ends a line here, to keep the models short.
pub fn model(text: Str) -> Text { text.replace(", ", "\n") + "\n" }

// A tetrahedron whose fronts point outward. If its three legs differ, it has no mirror symmetry.
pub fn wedge(legs: Point, material: Int = 0) -> List<Face> {
  (o, x, y, z) = ([0, 0, 0], [legs[0], 0, 0], [0, legs[1], 0], [0, 0, legs[2]])
  [[o, y, x], [o, x, z], [o, z, y], [x, y, z]].map(corners => Face { corners, material })
}

// A regular octahedron, which all 24 turns leave as it is.
pub fn diamond() -> List<Face> {
  var faces = List<Face>()
  for half in [List<Spin>(), [:about_x, :about_x]] {
    for count in 0..4 {
      face = Face { corners: [[1, 0, 0], [0, 1, 0], [0, 0, 1]], material: 0 }
      faces.append(plain.spun([face], half + List.filled(count, Spin.about_z)))
    }
  }

  faces
}

// A few faces on a tiny grid, so that symmetric parts, repeated faces and flat ones are common.
pub fn scribble(edit rng: random.Rng) -> List<Face> {
  side = 2 + rng.below(2)
  List.filled_by(1 + rng.below(4), _ => Face {
    corners: plain.map_three([0; 3], _ => [rng.below(side), rng.below(side), rng.below(2)]),
    material: rng.below(2),
  })
}

// Returns a copy that's turned, moved by up to `reach` and listed in another order.
pub fn disguised(faces: [Face], reach: Int, edit rng: random.Rng) -> List<Face> {
  spins = List.filled_by(rng.below(8), _ => Spin.all[rng.below(3)])
  [a, b, c] = plain.map_three([0; 3], _ => rng.below(2 * reach + 1) - reach)
  var result = plain.moved(plain.spun(faces, spins), ([x, y, z]) => [x + a, y + b, z + c])
  for edit face in result { face.corners.rotate_left(rng.below(3)) }
  rng.shuffle(edit result)
  result
}

// One loose triangle, and a shape that's placed twice.
pub fn packed_city(width: packed.Width) -> plain_packed.Packed {
  plain_packed.Packed {
    frame: packed.Frame { origin: [-1, 100, 0], width },
    materials: Materials { names: [[], copy "tile".bytes], libraries: [copy "a.mtl".bytes] },
    loose: plain.mesh_of([Face { corners: [[-1, 100, 0], [1, 100, 0], [0, 103, 0]], material: 0 }]),
    shapes: [
      plain_packed.Shared {
        shape: plain.mesh_of([Face { corners: [[0, 0, 0], [0, 2, 0], [0, 0, 5]], material: 1 }]),
        placements: [
          Placement { turn: 0, offset: [9, 100, 0] },
          Placement { turn: 17, offset: [19, 101, 7] },
        ],
      },
    ],
  }
}

// One of the originals, or now and then its mirror image or a repainted copy.
fn variation(originals: [List<Face>], edit rng: random.Rng) -> List<Face> {
  original = originals[rng.below(originals.size)]
  match rng.below(6) {
    0 => plain.mirrored(original)
    1 => original.map(face => Face { ..face, material: 2 })
    else => original
  }
}

// A few meshes, which hold copies, mirror images and repainted copies of a few parts. The parts of
// a mesh sometimes touch, and meshes may be as far apart as coordinates allow.
pub fn town(edit rng: random.Rng) -> List<List<Face>> {
  reach = [3, 1000, 1 << 31, geometry.max_coordinate - 2][rng.below(4)]
  originals = [scribble(edit rng), scribble(edit rng), wedge([1, 2, 1 + rng.below(2)])]
  List.filled_by(rng.below(4), _ => {
    List
      .filled_by(1 + rng.below(4), _ => {
        part = variation(originals, edit rng)
        disguised(part, reach, edit rng)
      })
      .flatten()
  })
}

// A few meshes, each a chain of copies, mirror images and repainted copies of a few pieces. A piece
// is joined to those before it by a corner or more. Some meshes are copies of earlier ones.
pub fn district(edit rng: random.Rng) -> List<List<Face>> {
  reach = [3, 1 << 33][rng.below(2)]
  originals = [scribble(edit rng), scribble(edit rng), wedge([1, 2, 1 + rng.below(3)], 3)]
  var meshes = List<List<Face>>()
  for _ in 0..1 + rng.below(6) {
    var faces = List<Face>()
    for _ in 0..1 + rng.below(5) {
      piece = variation(originals, edit rng)
      turned = disguised(piece, 0, edit rng)
      joint = rng.choice(plain.positions_of(faces)) else [0, 0, 0]
      step = geometry.difference(joint, turned[0].corners[0])
      faces.append(plain.moved(turned, corner => geometry.sum(corner, step)))
    }

    for _ in 0..1 + rng.below(5) / 4 { meshes.push(disguised(faces, reach, edit rng)) }
  }

  meshes
}

// Writes meshes as a soup, in which each triangle has three vertices of its own.
pub fn obj_of(meshes: [List<Face>]) -> Text {
  var text = ""
  for faces in meshes {
    text.add("o mesh\n")
    for face in faces {
      for [x, y, z] in face.corners { text.add("v {x} {y} {z}\n") }
      text.add("usemtl {face.material}\nf -3 -2 -1\n")
    }
  }

  text
}

// A packed mesh's faces, in the materials that `obj_of` named by their numbers.
pub fn named_faces(city: plain_packed.Packed, mesh: Mesh) -> List<Face> {
  plain.faces_of(mesh).map(face => Face {
    ..face,
    material: city.materials.names[face.material].to_int() else panic("it's a number"),
  })
}

// What the program finds in an OBJ file.
pub fn findings_of(obj: [u8], by_material: Bool = false) -> finder.Findings {
  packer.pack(survey.survey(:memory(copy obj), 300).inventory, by_material)
}

// The file that the program writes.
pub fn file_of(city: packed.Packed, piece_size: Size = 100) -> List<u8> {
  round_trip.file_of(city, piece_size)
}

const mistakes: List<Text> = [
  "v 1 2",
  "V 1 2 3",
  "f 0 1 1",
  "f -0 1 1",
  "f 1 1 99",
  "f -99 1 x",
  "f 1 1 1 99",
  "f 1 1 1 1 1",
  "l 1 2",
  "o \r ",
  "vt 0.5 1g",
  "s 1 f 1 1 1",
  "# \u{0}",
  "v 1\r\u{0}",
]

// Lines of every kind in any order. A face mostly names vertices of its own object.
pub fn jumble(edit rng: random.Rng, has_mistakes: Bool = false) -> List<u8> {
  others = [
    "", "# note", "s 1", "vt 0.5 1", "mtllib a", "mtllib b", "usemtl", "usemtl 1", "usemtl 2", "g",
  ]
  (east, ending) = ([0, 9, -1, 99_999_999, 1 << 55][rng.below(5)], ["\n", "\r\n"][rng.below(2)])
  reaches_far = rng.below(4) == 0
  counts = List.filled_by(rng.below(6), _ => 1 + rng.below(5))
  var text = if rng.below(8) == 0 { "\u{feff}" } else { "" }, written = 0
  for count in counts {
    var lines = List.filled_by(count, _ => "v {east + rng.below(3)} {rng.below(2)} 0")
    lines.insert([0, count][rng.below(2)], "o part")
    written += count
    for _ in 0..rng.below(5) {
      corners = List.filled_by(3 + rng.below(2), _ => {
        back = 1 + rng.below(count)
        if reaches_far {
          1 + rng.below(counts.sum())
        } else if rng.below(4) == 0 {
          -back
        } else {
          written + 1 - back
        }
      })

      lines.push("f " + corners.map(number => "{number}").join(" "))
    }

    for _ in 0..rng.below(3) {
      lines.insert(rng.below(lines.size + 1), others[rng.below(others.size)])
    }

    if has_mistakes and rng.below(3) == 0 {
      lines.insert(rng.below(lines.size + 1), mistakes[rng.below(mistakes.size)])
    }

    text.add(lines.join(ending) + ending)
  }

  if rng.below(2) == 0 {
    if has_mistakes { _ = text.pop() } else { text.add([" \t", "\r", "# end"][rng.below(3)]) }
  }

  text.into_bytes()
}

// Replaces up to `count` lines with bad ones.
pub fn spoiled(text: [u8], count: Size, edit rng: random.Rng) -> List<u8> {
  var lines = text.split('\n').map(line => copy line)
  for _ in 0..count {
    lines[rng.below(lines.size)] = copy mistakes[rng.below(mistakes.size)].bytes
  }

  lines.join("\n")
}

// An inventory's parts, where they stand in the city.
pub fn placed_parts(inventory: Inventory) -> List<Mesh> {
  inventory.batches.flat_map(batch => List.filled_by(batch.size(), row => {
    part = batch.part(row)
    mesh = inventory.mesh_of(inventory.forms[part.form])
    Mesh { ..mesh, corners: mesh.corners.map(corner => geometry.sum(corner, part.low)) }
  }))
}
