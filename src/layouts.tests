import ./obj_lines
import ./plain_reader

fn padded(line: [u8]) -> List<u8> { line + [u8('7'); row_size] }

// What the plain reader makes of a line, with the numbers of a face as they're written.
fn plain_numbers(line: [u8]) -> Numbers? {
  body = try line.strip_suffix("\n")
  (keyword, rest) = obj_lines.split_keyword(body.strip_suffix("\r") else body)
  if keyword is ['v'] {
    [x, y, z] = obj_lines.read_vertex(rest) catch _ { return none }
    return [x, y, z, 0]
  }

  if keyword is not ['f'] { return none }
  _ = plain_reader.read_face(rest, 1 << 30, 1 << 30) catch _ { return none }
  match rest.cut('#').0.words().filter_map(word => word.cut('/').0.to_int()) {
    [a, b, c] => [a, b, c, 0]
    [a, b, c, d] => [a, b, c, d]
    else => none
  }
}

test "a line with any byte changed fits only if the plain reader gives the same numbers" {
  (written, kind) = each(
    ("v 1 -2 +3\n", Kind.vertex),
    ("v 412345678 5812345678 -1234567890123456\r\n", Kind.vertex),
    (" v\t10.000  -0.0 007. # 12\n", Kind.vertex),
    ("f 12345678 987654321 7\n", Kind.triangle),
    ("f -1 -10 -234#5\n", Kind.triangle),
    ("f 1/4 22//7 -3/-1/-1\r\n", Kind.triangle),
    ("f 1 2 3 # 4\n", Kind.triangle),
    ("f 7 12345678 +1 987654321\n", Kind.quad),
    ("f 1/4 -22//7 3/-1/-1\t-123456789/8#5\r\n", Kind.quad),
  )
  line = written.bytes
  layout = layout_of(line, kind) else panic("it's short")
  expect layout.fits(padded(line), 0)
  for at in 0..line.size {
    for byte in "0159/:-. \n\rx".bytes {
      var text = padded(line)
      text[at] = byte
      if layout.fits(text, 0) {
        expect plain_numbers(text[..line.size]) == layout.numbers(text, 0)
      }
    }
  }
}

test "long lines and long numbers have no layout" {
  expect layout_of("v 1 2 12345678901234567\n", :vertex) is none
  expect layout_of("f 1 2 1000000000\n", :triangle) is none
  expect layout_of("f 1 2 3 1000000000\n", :quad) is none
  expect layout_of("v 1 2 3".pad_end(64) + "\n", :vertex) is none
  expect layout_of("v 1 2 3".pad_end(63) + "\n", :vertex) is not none
}

test "a learned layout is found for lines that differ only in their numbers" {
  var known = Layouts()
  for (line, kind) in [
    ("v 1 20 3\n", Kind.vertex),
    ("usemtl tile1\n", :material(1)),
    ("usemtl tile2\n", :material(2)),
  ] {
    known.learn(padded(line), 0, line.size, kind)
  }

  expect known.find(padded("v 9 99 0\n"), 0)?.kind == :vertex
  expect known.find(padded("usemtl tile1\n"), 0)?.kind == :material(1)
  expect known.find(padded(each("v 10 2 3\n", "f 1 20 3\n", "usemtl tile3\n", "")), 0) is none
}

test "two lines at a time are read as each would be alone, and none past the end" {
  line = each(
    "f 12345678 -87654321 7\n",
    "f 1/4 22//7 -3/-1/-1\r\n",
    "f 1 2 3".pad_end(31) + "\n",
  ).bytes.list()
  layout = layout_of(line, :triangle) else panic("it's short")
  var rows = [[u32(0); 4]; 4]
  expect layout.read_in_twos(line.repeat(9)[..3 * line.size + row_size], [0; 4], edit rows) == 2
  for at in 0..2 * line.size {
    for byte in "05- ".bytes {
      var text = padded(line.repeat(2))
      text[at] = byte
      both_fit = layout.fits(text, 0) and layout.fits(text, line.size)
      expect layout.read_in_twos(text, [0, 0, 0, 0], edit rows) == if both_fit { 2 } else { 0 }
      for i in 0..2 * Int(both_fit) {
        expect rows[i].map(number => Int(i32.wrap(number)))
          == layout.numbers(text, i * line.size).list()
      }
    }
  }
}
