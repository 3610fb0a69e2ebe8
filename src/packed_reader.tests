import system { FakeDisk }
import ./geometry { max_coordinate }
import ./packed { Width }
import ./plain_packed { Packed, Shared, encode }
import ./samples { packed_city }

// Opens a file in stretches of two items, and reads all that's in it.
fn decode_all(file: [u8]) -> Packed fails Damage {
  read_all(open(:memory(copy file), 2)) catch io.Error(_) { panic("memory can be read") }
}

fn read_all(city: PackedFile) -> Packed {
  stretches = city.loose.map(stretch => city.read(stretch))
  loose = Mesh {
    corners: stretches.flat_map(mesh => mesh.corners),
    triangles: stretches.flat_map(mesh => mesh.triangles),
  }

  shapes = city.tail.shapes.map(shape => Shared {
    shape: shape.mesh,
    placements: List.filled_by(shape.copies, i => city.placement(shape, i)),
  })

  Packed { frame: city.header.frame, materials: city.tail.materials, loose, shapes }
}

// Returns the sample's file with other bytes at one place, and a checksum that hides the change.
fn forged(width: Width, at: Int, bytes: [u8]) -> List<u8> {
  var file = encode(packed_city(width))
  file.truncate(file.size - 4)
  file[at..at + bytes.size].copy_from(bytes)
  file + crc.crc32(0, file).le_bytes()
}

fn expect_refused(file: [u8], damaged_at: Int) {
  if damaged_at < 8 {
    expect decode_all(file) fails :not_packed
  } else {
    expect decode_all(file) fails :bad_checksum
  }
}

test "decoding undoes encoding" {
  city = packed_city(each(Width.all))
  expect decode_all(encode(city)) == city
}

test "a file that's cut short, or has any bit changed, is refused" {
  file = encode(packed_city(:narrow))
  for at in 0..file.size {
    expect_refused(file[..at], at)
    for bit in 0..8 {
      var changed = copy file
      changed[at] ^= u8(1) << bit
      expect_refused(changed, at)
    }
  }
}

test "a right checksum doesn't excuse impossible contents" {
  expect decode_all(forged(:narrow, 8, [5])) fails :bad_width
  expect decode_all(forged(:narrow, 19, [0x7f])) fails :far_corner
  expect decode_all(forged(:narrow, 36, [4])) fails :bad_names
  expect decode_all(forged(:narrow, each(40, 44), [0xff; 4])) fails :truncated
  expect decode_all(forged(:narrow, 88, [3])) fails :bad_triangle
  expect decode_all(forged(:narrow, 100, [2])) fails :bad_triangle
  expect decode_all(forged(:narrow, 168, [24])) fails :bad_turn
  expect decode_all(forged(:narrow, 202, "\r")) fails :bad_names
  expect decode_all(forged(:narrow, 211, "x")) fails :bad_names
  expect decode_all(forged(:wide, 52, [0xff; 8])) fails :far_corner
}

test "a corner that would be expanded out of range is refused" {
  var city = packed_city(:wide)
  city.shapes[0].placements[0].offset[2] = max_coordinate - 5
  city.loose.corners[0][0] = max_coordinate
  expect decode_all(encode(city)) == city
  if each(true, false) {
    city.shapes[0].placements[0].offset[2] += 1
  } else {
    city.loose.corners[0][0] += 1
  }

  expect decode_all(encode(city)) fails :far_corner
}

test "a forged file gets the plain decoder's answer" {
  width = each(Width.all)
  body = encode(packed_city(width))
  for at in 8..body.size - 4 {
    cut = body[..at] + crc.crc32(0, body[..at]).le_bytes()
    for file in [0, 1, 4, 0x10, 0xff].map(byte => forged(width, at, [u8(byte)])) + [cut] {
      expect outcome(() => decode_all(file)) == outcome(() => plain_packed.decode(file))
    }
  }
}

fn outcome(read: fn() -> Packed fails Damage) -> (Packed?, Damage?) {
  (some(read() catch damage { return (none, some(damage)) }), none)
}

test "a file with two faults gets one refusal, whichever core finds one first"
    with Fs, Disk, FileInfo, FileControl = FakeDisk.new() {
  var city = packed_city(:narrow)
  city.loose.triangles[0].material = 9
  city.materials.names[1].push('\r')
  Fs.files["city"] = encode(city)
  simulate(only: [], () => {
    expect open(source.open("city"), 1) fails Damage.bad_triangle
  })
}

test "a narrow city at the edge of the range is checked too" {
  var city = packed_city(:narrow)
  city.loose = Mesh {}
  city.frame.origin[2] = max_coordinate - 5
  for edit placement in city.shapes[0].placements { placement.offset[2] = max_coordinate - 5 }
  expect decode_all(encode(city)) == city
  city.shapes[0].placements[1].offset[2] += 1
  expect decode_all(encode(city)) fails :far_corner
}

test "a copy at either end of the range is refused exactly if a corner is past it" {
  (width, axis, sign) = (each(Width.all), each(0..3), each(-1, 1))
  var city = packed_city(width)
  city.loose = Mesh {}
  city.frame.origin[axis] = if sign < 0 { -max_coordinate } else { max_coordinate - 6 }
  for turn in 0..turns.turn_count {
    for distance in 0..8 {
      var placement = Placement { turn, offset: city.frame.origin }
      placement.offset[axis] += distance
      city.shapes[0].placements = [placement]
      if placement.place(city.shapes[0].shape).corners.all(at => at[axis].abs() <= max_coordinate) {
        expect decode_all(encode(city)) == city
      } else {
        expect decode_all(encode(city)) fails :far_corner
      }
    }
  }
}

test "a file that changes after it was checked is refused" {
  var city = open(:memory(encode(packed_city(:narrow))))
  city.input = :memory(forged(:narrow, loose_start, [9]))
  expect city.read(city.loose[0]) fails Damage.bad_checksum
}

test "a file that's cut short while it's open is refused"
    with Fs, Disk, FileInfo, FileControl = FakeDisk.new() {
  io.save("city", encode(packed_city(:narrow)))
  (unread, city) = (source.open("city"), open(source.open("city")))
  io.open_to_write("city").resize(loose_start + 12)
  expect open(unread) fails io.Error { reason: :busy, .. }
  expect city.read(city.loose[0]) fails io.Error { reason: :busy, .. }
}
