import random
import system { FakeDisk }
import tasks
import ./geometry { Triangle }
import ./obj_lines { byte_order_mark }
import ./plain_finder
import ./plain_reader { City }
import ./samples
import ./survey_helpers { read_both_ways, triangles_in }

const sample = """
  # Two meshes
  mtllib city.mtl
  v 0 0 0
  v 4 0 0
  f 1 2 3

    v 0 5 0
  o empty
  g roof
  usemtl unused
  usemtl red tile
  s off
  f -1 -2 -3
  v 7 7 7
  usemtl
  f 1 2 -1
  mtllib city.mtl
  usemtl red tile
  f 2 3 4
  o last

  """

test "a file is read the same way wherever it's cut into pieces" {
  text = each(sample.bytes.list(), byte_order_mark[..] + sample.bytes.replace("\n", "\r\n"))
  city = City {
    vertices: [[0, 0, 0], [4, 0, 0], [0, 5, 0], [7, 7, 7]],
    triangles: [
      Triangle { corners: [0, 1, 2], material: 0 },
      Triangle { corners: [2, 1, 0], material: 1 },
      Triangle { corners: [0, 1, 3], material: 0 },
      Triangle { corners: [1, 2, 3], material: 1 },
    ],
    mesh_starts: [0, 1],
    materials: geometry.Materials {
      names: [[], copy "red tile".bytes],
      libraries: [copy "city.mtl".bytes],
    },
  }

  for piece_size in 1..=text.size {
    expect read_both_ways(text, piece_size) == plain_reader.Reading { city, dropped_shading: false }
  }
}

test "an empty file is an empty city" {
  expect read_both_ways(each("", "\u{feff}")).city == City {}
}

test "texture coordinates and normals are noticed" {
  expect read_both_ways(each("vt 0.5 0.5\n", "vn 0 0 1\n")).dropped_shading
}

// The line is unchanged the first time, so that its layout is known.
test "a vt, vn or s line with any byte changed is read as the plain reader reads it" {
  line = each("vt 0.5 1 2 #3\n", "vn -inf 1e5\n", "s 12\n", "s on\n")
  for at in line.size..2 * line.size {
    for byte in 0..256 {
      var text = line.repeat(2).into_bytes()
      text[at] = u8(byte)
      _ = read_both_ways(text) catch _ {}
    }
  }
}

test "a face with any byte changed is read as the plain reader reads it" {
  line = each("f 1 2 3 4\n", "f 1 2 3/4\n", "f 1 2 3 #4\n", "f -1 2/1 3 -4/1\n")
  model = "v 0 0 0\nv 4 0 0\nv 4 3 0\nv 0 3 1\n" + line.repeat(2)
  for at in model.size - line.size..model.size {
    for byte in "0145/#-+ \t\r\nx".bytes {
      var text = copy model.bytes
      text[at] = byte
      _ = read_both_ways(text) catch _ {}
    }
  }
}

// After one triangle, a block's room runs out between a quad's halves. A long line has no layout.
test "every quad of a long row is two triangles" {
  triangles = each(0, 1)
  quad = each("f 1 2 3 4", "f -4 2 -2 -1", "f 1 2 3 4".pad_end(64))
  text =
    "v 0 0 0\nv 4 0 0\nv 4 3 0\nv 0 3 1\n" + "f 4 3 2\n".repeat(triangles) + "{quad}\n".repeat(300)
  halves = read_both_ways(text, each(99, text.size)).city.triangles[triangles..].list()
  expect halves.size == 600
  for i, half in halves {
    expect half.corners == if i % 2 == 0 { [0, 1, 2] } else { [0, 2, 3] }
  }
}

test "the first bad line is reported by its number" {
  expect read_both_ways(
    "v 0 0 0\n\n# fine\nf 1 1 2\nv 0.5 0 0\nf 1 1 9\n",
    each(1, 10, 99),
  ) fails BadLine { number: 5, problem: :bad_vertex }
}

test "what isn't understood is refused, and not skipped" {
  expect read_both_ways(each("l 1 2", "p 1", "solid cube", "v1 2 3")) fails BadLine {
    number: 1,
    problem: :unknown_keyword,
  }

  expect read_both_ways("# old line ends\rv 0 0 0\r") fails BadLine {
    number: 1,
    problem: :stray_return,
  }

  expect read_both_ways("v 0 0 0 # old line ends\rf 1 1 1\r") fails BadLine {
    number: 1,
    problem: :stray_return,
  }
}

test "a name needn't be UTF-8, but a keyword is" {
  name: List<u8> = [0x62, 0xe9, 0x74, 0x6f, 0x6e]
  expect read_both_ways(concat(["v 0 0 0\nusemtl ", name, "\nf 1 1 1\n"])).city.materials.names
    == [name]
  expect read_both_ways(name) fails BadLine { number: 1, problem: :unknown_keyword }
}

test "any lines are read as the plain reader reads them" (seed: Int) {
  var rng = random.new(seed)
  text = samples.jumble(edit rng, has_mistakes: rng.below(4) == 0)
  _ = read_both_ways(text, 1 + rng.below(120)) catch _ {}
}

test "a last line of any kind needs a line feed, wherever the sections begin" {
  // The same line comes before it, so that it fits a known layout.
  line = each(
    "v 1 2 3",
    "f 1 1 1",
    "f 1 1 1 1",
    "f 1 1 1 # a",
    " o",
    "g a",
    "usemtl",
    "mtllib a",
    "vn 0",
    "s 1",
  )
  ending = each("", "\r")
  text = "v 0 0 0\n{line}{ending}\n{line}{ending}"
  for size in 1..=text.size {
    expect read_both_ways(text, size) fails BadLine { number: 3, problem: :cut_off }
  }
}

test "a last line that's blank or a comment needs no line feed" {
  text = each("", "\u{feff}", "v 0 0 0\nf 1 1 1\n") + each(" \t", "\r", "#", " # f 1 1\r")
  for size in 1..=text.size { expect read_both_ways(text, size) succeeds }
}

test "a model that's cut off anywhere is read as the plain reader reads it" (seed: Int) {
  var rng = random.new(seed)
  text = samples.jumble(edit rng, has_mistakes: rng.below(4) == 0)
  for end in 0..text.size {
    _ = read_both_ways(text[..end], 1 + rng.below(120)) catch _ {}
  }
}

test "a model that's cut off anywhere is refused, or has only the whole one's triangles" (
  seed: Int,
) {
  var rng = random.new(seed)
  (text, section_size) = (samples.jumble(edit rng), 1 + rng.below(120))
  whole = triangles_in(text, section_size)
  for end in 0..text.size {
    kept = triangles_in(text[..end], section_size) catch BadLine(_) { continue }
    expect kept.all(triangle => kept.count(t => t == triangle) <= whole.count(t => t == triangle))
  }
}

test "a model with zeros anywhere is refused, at their line or above it" (seed: Int) {
  var rng = random.new(seed)
  whole = samples.jumble(edit rng)
  for start in 0..whole.size {
    var text = whole
    for at in start..min(start + 1 + rng.below(1 << rng.below(8)), text.size) { text[at] = 0 }
    damaged = 1 + text[..start].count(byte => byte == '\n')
    _ = survey(:memory(text), 1 + rng.below(120)) catch BadLine { number, problem } {
      // A face above the zeros may name a vertex that they've swallowed.
      if number < damaged and problem == :missing_vertex { continue }
      expect (number, problem.message)
        == (damaged, "a line has a zero byte, so the model may be damaged")
      continue
    }

    panic("the zeros in line {damaged} weren't noticed")
  }
}

// Some of the words would be finished by the next line's keyword, as "in" is by "f".
test "a lost line break is refused or harmless, except after a name or a comment" (seed: Int) {
  keywords = ["vt", "vn", "s", "v", "f", ""]
  words = [" 1", " 1", "\t-1", " 1e", " nan", " in", " on", " of", " "]
  next_lines = ["v 1 1 1", "f 1 1 1", "f 1 1 1 1", "usemtl", "usemtl 1", "mtllib 1", "o", "g 1"]
  var rng = random.new(seed)
  for _ in 0..100 {
    var above = "v 0 0 0\nusemtl brick\nf 1 1 1\n" + keywords[rng.below(keywords.size)]
    for _ in 0..rng.below(5) { above.add(words[rng.below(words.size)]) }
    below = ["", " "][rng.below(2)] + next_lines[rng.below(next_lines.size)] + "\nf 1 1 -1\n"
    whole = read_both_ways("{above}\n{below}") catch _ { continue }
    joined = read_both_ways(above + ["", "", "\r"][rng.below(3)] + below) catch line {
      expect line.number == 4
      continue
    }

    expect (above, below, joined) == (above, below, whole)
  }
}

// Each object has a vertex that's unused if it `has_spare`, and only every third names its
// material.
fn objects(count: Size, has_spare: Bool) -> Text {
  var text = "", written = 0
  for i in 0..count {
    text.add(
      "o\n"
        + (if has_spare { "v 9 9 9\n" } else { "" })
        + "v {i} 0 0\nv {i} 4 0\nv {i} 0 {1 + i % 2}\n"
    )
    written += 3 + Int(has_spare)
    if i % 3 == 1 { text.add("usemtl {i % 2}\n") }
    text.add("f {written - 2} {written - 1} {written}\n")
  }

  text
}

test "objects that keep to their own vertices are read in blocks, even after a wrong guess" {
  text = objects(8, each(false, true))
  for section_size in [7, 50, 90] {
    expect read_in_blocks(:memory(copy text.bytes), section_size).results
        .count(result => result.tally.triangles > 0)
      > 2
    _ = read_both_ways(text, section_size)
  }
}

// The face's numbers would also fit its own object's vertices, if fewer or more were above them.
test "a face that names another object's vertices doesn't get its own object's" {
  (own, other) = (each(0..4), each(0..4))
  text = objects(4, false).replace(face_of_object(own), face_of_object(other))
  for section_size in [7, 50, 90] { _ = read_both_ways(text, section_size) }
}

fn face_of_object(i: Int) -> Text { "f {3 * i + 1} {3 * i + 2} {3 * i + 3}\n" }

test "a fourth corner may be the only one that's in another object" {
  (own, fourth) = (each(0..4), each(1..=12))
  face = face_of_object(own)
  text = objects(4, false).replace(face, "{face.trim_end()} {fourth}\n")
  for section_size in [7, 50, 90] { _ = read_both_ways(text, section_size) }
}

test "the parts are the same whichever cores get the sections" {
  simulate(() => { _ = read_both_ways(objects(8, false), 40) })
}

// Unlike reads from memory, those from a file are canceled when another core fails.
test "a file's first bad line is named, whichever core finds one first" (seed: Int)
    with Fs, Disk, FileInfo, FileControl = FakeDisk.new() {
  var rng = random.new(seed)
  text = samples.spoiled(samples.jumble(edit rng), 2 + rng.below(4), edit rng)
  section_size = 1 + rng.below(text.size)
  Fs.files["city.obj"] = text
  input = source.open("city.obj")
  _ = plain_reader.read(text) catch expected {
    simulate(only: [], () => {
      expect survey(input, section_size) fails BadLine(found) and found == expected
    })

    return
  }

  panic("the plain reader accepted a bad file")
}

test "a file that's cut short while it's open isn't taken for a smaller city"
    with Fs, Disk, FileInfo, FileControl = FakeDisk.new() {
  io.save("city.obj", objects(8, false))
  input = source.open("city.obj")
  io.open_to_write("city.obj").resize(objects(each(0, 4, 7), false).size)
  expect survey(input, each(40, 1000)) fails io.Error { reason: :busy, .. }
}

test "a file that's still being written isn't taken for a smaller city"
    with Fs, Disk, FileInfo, FileControl = FakeDisk.new() {
  io.save("city.obj", objects(4, false) + "f 10 11 1")
  input = source.open("city.obj")
  io.open_to_write("city.obj").add("2\n")
  expect survey(input) fails io.Error { reason: :changed, .. }
}

test "a file that's rewritten at any moment gives one of its two cities, or is refused" (seed: Int)
    with Fs, Disk, FileInfo, FileControl = FakeDisk.new() {
  var rng = random.new(seed)
  before = objects(4, false)
  after = objects(4 + rng.below(2), false).replace(" 4 0\n", " 5 0\n")
  cities = [before, after].map(text => plain_finder.split(plain_reader.read(text).city))
  (section_size, turns_to_wait) = (20 + rng.below(100), rng.below(20))
  io.save("city.obj", before)
  input = source.open("city.obj")
  writer = io.open_to_write("city.obj")
  _ = tasks.sleep(1s)
  simulate(only: [], () => tasks.each_index(2, task => {
    if task == 0 {
      for _ in 0..turns_to_wait { _ = tasks.yield_now() }
      return writer.write_at(0, after)
    }

    found = survey(input, section_size) catch io.Error { reason: :changed, .. } { return }
    expect cities.has(samples.placed_parts(found.inventory))
  }))
}

test "a file that's replaced by a rename is still read as it was"
    with Fs, Disk, FileInfo, FileControl = FakeDisk.new() {
  io.save("city.obj", objects(4, false))
  input = source.open("city.obj")
  _ = tasks.sleep(1s)
  io.save("city.obj", objects(8, false))
  expect samples.placed_parts(survey(input).inventory).size == 4
}
