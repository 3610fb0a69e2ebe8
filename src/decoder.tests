import ./encoder { encode }
import ./samples { packed_city }

// Returns the sample's file with other bytes at one place, and a checksum that hides the change.
fn forged(width: Width, at: Int, bytes: [u8]) -> List<u8> {
  var file = encode(packed_city(width))
  file.truncate(file.size - 4)
  file[at..at + bytes.size].copy_from(bytes)
  file + crc.crc32(0, file).le_bytes()
}

fn expect_refused(file: [u8], damaged_at: Int) {
  if damaged_at < 8 {
    expect decode(file) fails :not_packed
  } else {
    expect decode(file) fails :bad_checksum
  }
}

test "decoding undoes encoding" {
  city = packed_city(each(Width.all))
  expect decode(encode(city)) == city
}

test "a file that's cut short, or has any bit changed, is refused" {
  file = encode(packed_city(:narrow))
  for at in 0..file.size {
    expect_refused(file[..at], at)
    for bit in 0..8 {
      var changed = copy file
      changed[at] ^= u8(1) << bit
      expect_refused(changed, at)
    }
  }
}

test "a right checksum doesn't excuse impossible contents" {
  expect decode(forged(:narrow, 8, [5])) fails :bad_width
  expect decode(forged(:narrow, 19, [0x7f])) fails :far_corner
  expect decode(forged(:narrow, 36, [4])) fails :bad_names
  expect decode(forged(:narrow, each(40, 44), [0xff; 4])) fails :truncated
  expect decode(forged(:narrow, 88, [3])) fails :bad_triangle
  expect decode(forged(:narrow, 100, [2])) fails :bad_triangle
  expect decode(forged(:narrow, 168, [24])) fails :bad_turn
  expect decode(forged(:narrow, 202, "\r")) fails :bad_names
  expect decode(forged(:narrow, 211, "x")) fails :bad_names
  expect decode(forged(:wide, 52, [0xff; 8])) fails :far_corner
}

test "a corner that would be expanded out of range is refused" {
  var city = packed_city(:wide)
  city.shapes[0].placements[0].offset[2] = max_coordinate - 5
  city.loose.corners[0][0] = max_coordinate
  expect decode(encode(city)) == city
  if each(true, false) {
    city.shapes[0].placements[0].offset[2] += 1
  } else {
    city.loose.corners[0][0] += 1
  }

  expect decode(encode(city)) fails :far_corner
}
