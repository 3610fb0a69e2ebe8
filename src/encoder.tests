import crc
import random
import ./plain_reader
import ./plain_finder
import ./plain_packed
import ./samples

test "the format, worked by hand" {
  words: List<List<u32>> = [
    [4],                                            // the width
    [0xffff_ffff, 0xffff_ffff, 100, 0, 0, 0],       // the origin
    [2, 1],                                         // materials and shapes
    [3, 1, 0, 0, 0, 2, 0, 0, 1, 3, 0, 0, 1, 2, 0],  // the loose mesh
    [3, 1, 0, 0, 0, 0, 2, 0, 0, 0, 5, 0, 1, 2, 1],  // the shape
    [2, 0, 10, 0, 0, 17, 20, 1, 7],                 // its placements
  ]
  numbers = words.flatten().flat_map(word => word.le_bytes().list())
  body = concat(["PARTS 1\n", numbers, "\ntile\na.mtl\n"])
  expect plain_packed.encode(samples.packed_city(:narrow)) == body + crc.crc32(0, body).le_bytes()
}

test "a file is the plain one, and as long as its size says, wherever it's cut" (seed: Int) {
  var rng = random.new(seed)
  obj = samples.obj_of(samples.town(edit rng))
  (found, expected) = (samples.findings_of(obj), plain_finder.pack(plain_reader.read(obj).city))
  file = samples.file_of(found.city, 1 + rng.below(200))
  expect file == plain_packed.encode(expected.city)
  expect file.size == found.city.file_size()
  expect found.parts == expected.parts and found.compared == expected.compared
}

test "a shape's patches are placed after its whole copies" {
  wedge = samples.wedge([1, 2, 3])
  Packed { frame, inventory, turned_forms, loose, shapes } =
    samples.findings_of(samples.obj_of([wedge, wedge])).city
  patch = Placement { turn: 17, offset: [7, 8, 9] }
  city = Packed(frame, inventory, turned_forms, loose, [Shared { ..shapes[0], patches: [patch] }])
  file = samples.file_of(city)
  expect plain_packed.decode(file).shapes[0].placements.get(2) == patch
  expect file.size == city.file_size() and city.shape_savings() == 3 * 112 - (12 + 112 + 3 * 16)
}

test "coordinates are narrow for as long as the city's span fits 32 bits" {
  low = [5_000_000_000, -7, 0]
  expect packed.frame_around(geometry.Bounds { low, high: [5_000_000_001, (1 << 32) - 8, 0] })
    == Frame { origin: low, width: :narrow }
  expect packed.frame_around(geometry.Bounds { low, high: [5_000_000_001, (1 << 32) - 7, 0] })
    == Frame { origin: low, width: :wide }
}
