import random
import ./plain_reader
import ./samples

fn bad_line_in(text: [u8], section_size: Size) -> BadLine? {
  check(:memory(copy text), section_size) catch BadLine(line) { return line }
  none
}

test "the first bad line is the one that the plain reader finds" (seed: Int) {
  var rng = random.new(seed)
  text = samples.jumble(edit rng, has_mistakes: true)
  var expected: BadLine? = none
  _ = plain_reader.read(text) catch line { expected = line }
  expect bad_line_in(text, 1 + rng.below(60)) == expected
}

test "a line is counted once, wherever the sections begin" {
  text = concat([obj_lines.byte_order_mark, "v 0 0 0\r\n\n# fine\nf 1 1 2\nv 0 0 0\nf 1 1 3"])
  for size in 1..=text.size {
    expect bad_line_in(text, size) == BadLine { number: 6, problem: :missing_vertex }
  }
}
