import random
import ./plain_reader
import ./samples

fn bad_line_in(text: [u8], section_size: Size, most: Size = max_count) -> BadLine? {
  check(:memory(copy text), section_size, most) catch BadLine(line) { return line }
  none
}

test "the first bad line is the one that the plain reader finds" (seed: Int) {
  var rng = random.new(seed)
  text = samples.jumble(edit rng, has_mistakes: true)
  var expected: BadLine? = none
  _ = plain_reader.read(text) catch line { expected = line }
  expect bad_line_in(text, 1 + rng.below(60)) == expected
}

test "the first bad line is the plain reader's, whatever the limit on a model's size" (seed: Int) {
  var rng = random.new(seed)
  text = samples.spoiled(samples.jumble(edit rng), rng.below(3), edit rng)
  most = rng.below(16)
  var expected: BadLine? = none
  _ = plain_reader.read(text, most) catch line { expected = line }
  expect bad_line_in(text, 1 + rng.below(60), most) == expected
}

test "a model that's too large is refused where it passes the limit, or at an earlier bad line" {
  (text, expected) = each(
    ("v 0 0 0\nv 0 0 0\nf 1 1 2\nf 1 1 2\n# fine", none),
    ("f 1 1 3\nv 0 0 0\nv 0 0 0\nv 0 0 0\nl", some(BadLine { number: 4, problem: :too_large })),
    ("v 0 0 0\nf 1 1 1\nf 1 1 1\nf 1 1 1\nl", some(BadLine { number: 4, problem: :too_large })),
    ("v 0 0 0\nv 0 0 0\nv 0 0 0", some(BadLine { number: 3, problem: :too_large })),
    ("l\nv 0 0 0\nv 0 0 0\nv 0 0 0", some(BadLine { number: 1, problem: :unknown_keyword })),
    ("v 0 0 0\nv 0 0 0\nv 0.5 0 0\nl", some(BadLine { number: 3, problem: :bad_vertex })),
  )
  for size in 1..=text.size { expect bad_line_in(text, size, most: 2) == expected }
}

test "a quad counts as two triangles toward the limit, wherever the sections begin" {
  text = "v 0 0 0\nf 1 1 1 1\nf 1 1 1 # 1\nf 1 1 1\t-1\r\nf 1 1 1 1 1\n"
  for size in 1..=text.size {
    for (most, number) in [(0, 1), (1, 2), (2, 3), (3, 4), (4, 4)] {
      expect bad_line_in(text, size, most) == BadLine { number, problem: :too_large }
    }

    expect bad_line_in(text, size, most: 5) == BadLine { number: 5, problem: :polygon }
  }
}

test "a line is counted once, wherever the sections begin" {
  text = concat([obj_lines.byte_order_mark, "v 0 0 0\r\n\n# fine\nf 1 1 2\nv 0 0 0\nf 1 1 3"])
  for size in 1..=text.size {
    expect bad_line_in(text, size) == BadLine { number: 6, problem: :missing_vertex }
  }
}
