// These tests run the real main on a simulated machine.
import random
import server/scenarios {
  CommandResult, check_all_or_nothing, check_concurrent, read_file, read_file_bytes, run_command,
  write_file,
}
import ./joined_models
import ./plain_reader
import ./quad_models
import ./samples

// The messages are spelled out here, and not taken from the program, so that a change is noticed.
const bad_vertex = "a vertex needs exactly three whole numbers"
const far_vertex = "a coordinate has more than 18 digits"
const bad_face = "a face needs three vertex numbers"
const polygon = "a face has more than four corners, so export the model as triangles or quads"
const missing_vertex = "a face names a vertex that doesn't exist"
const bad_shading = "vt and vn take at most three numbers, and nothing else"
const bad_smoothing = "s takes only on, off or a group's number"
const unknown_keyword = "expected v, f, o, g, usemtl, mtllib, vt, vn, s or a comment"
const stray_return = "a carriage return is in the middle of the line"
const zero_byte = "a line has a zero byte, so the model may be damaged"

const cut_off =
  "the last line has no line break, so the model may be cut off; if it's whole, add one"

const no_faces = "the model has no faces"
const not_packed = "this isn't a packed city"
const wrong_checksum = "the file is damaged or incomplete: its checksum is wrong"
const overwrites_input = "the output would overwrite the input"

const shading_warning = "partfinder: warning: texture coordinates and normals aren't kept\n"

const libraries_warning = "partfinder: warning: the model has several material libraries, "
  + "and materials with the same name are taken as one\n"

// A pane, a copy that's turned, and one in another material.
const panes = """
  mtllib city.mtl
  v 0 0 0
  v 4 0 0
  v 0 3 0
  v 10 0 0
  v 10 4 0
  v 7 0 0
  v 20 0 0
  v 24 0 0
  v 20 3 0
  usemtl glass
  f 1 2 3
  f 5 6 4
  usemtl wood
  f 7 8 9

  """

fn with_tool(scene: fn()) {
  files = [("panes.obj", panes), ("empty.obj", ""), ("old.parts", "old")]
  scenarios.run(main, autostart: false, files: files.map(x => (x.0, x.1.bytes)), scene)
}

fn refusal(exit_code: u8, message: Str) -> CommandResult {
  CommandResult { exit_code, stderr: "partfinder: {message}\n" }
}

// The report's rows, without their labels.
fn figures(summary: Str) -> Text { summary.lines().map(row => row[21..].trim()).join(" ") }

fn expect_packed(model: Str, options: Str, expected_figures: Str, warnings: Str = "") {
  write_file("city.obj", model)
  result = run_command("pack city.obj {options}")
  expect result.exit_code == 0 and result.stderr == warnings
  expect figures(result.stdout) == expected_figures
}

fn expect_refused_unsaved(model: Str, message: Str) {
  write_file("city.obj", model)
  expect run_command("pack city.obj -o out") == refusal(1, message)
  expect read_file_bytes("out") is none
}

test "pack reports the memory saved, and writes a file of that size" with scenarios {
  stdout = """
    triangles                          3
    connected parts                    3
    parts compared fully               3
    shared shapes                      1
    placements                         2
    bytes with no sharing            232
    bytes packed                     224
    bytes saved                        8 (3.4%)

    """
  with_tool(() => {
    expect run_command("pack panes.obj") == CommandResult { stdout }
    expect run_command("pack panes.obj -o out") == CommandResult { stdout }
    expect read_file_bytes("out")?.size == 224
  })
}

test "roofs that are joined to their walls are found only with --by-material" with scenarios {
  without = """
    triangles                         42
    connected parts                    3
    parts compared fully               0
    shared shapes                      0
    placements                         0
    bytes with no sharing          1,099
    bytes packed                   1,099
    bytes saved                        0 (0.0%)

    """
  stdout = """
    triangles                         42
    connected parts                    3
    parts compared fully               0
    shared shapes                      1
    placements                         3
    bytes with no sharing          1,099
    bytes packed                     967
    bytes saved                      132 (12.0%)
    patches shared                     3
    bytes lost to seams              144

    """
  with_tool(() => {
    write_file("city.obj", joined_models.houses)
    expect run_command("pack city.obj") == CommandResult { stdout: without }
    expect run_command("pack city.obj --by-material --out city.parts") == CommandResult { stdout }
    expect read_file_bytes("city.parts")?.size == 967
    expect run_command("list city.parts").stdout.contains("in tile, saves {132 + 144} bytes")
    expect run_command("list city.parts --by-material").exit_code == 2
    expect run_command("expand city.parts --by-material").exit_code == 2
  })
}

test "--by-material shares the patches that are worth it" with scenarios {
  (model, expected) = each(
    (joined_models.facade, "108 1 0 2 12 2,546 1,818 728 (28.5%) 12 576"),
    (joined_models.tied_panes, "12 4 0 1 2 537 525 12 (2.2%) 2 24"),
    (joined_models.twin_houses, "54 5 4 2 5 1,435 907 528 (36.7%) 1 48"),
    (joined_models.wedges, "20 4 0 1 2 681 637 44 (6.4%) 2 24"),
    (joined_models.small_panes, "7 4 2 1 3 348 328 20 (5.7%) 1 24"),
    (joined_models.far_panes, "7 4 2 1 3 516 484 32 (6.2%) 1 48"),
    (panes, "3 3 3 1 2 232 224 8 (3.4%) 0 0"),
    ("v 0 0 0\nf 1 1 1\n", "1 1 0 0 0 85 85 0 (0.0%) 0 0"),
  )
  with_tool(() => expect_packed(model, "--by-material", expected))
}

test "a quad counts as two triangles, with no warning" with scenarios {
  (model, option, expected) = each(
    (quad_models.slopes, "--out city.parts", "6 3 3 1 3 301 201 100 (33.2%)"),
    (quad_models.bent_and_collapsed, "", "4 2 0 0 0 205 205 0 (0.0%)"),
    (quad_models.houses, "--by-material", "42 3 0 1 3 1,099 967 132 (12.0%) 3 144"),
  )
  with_tool(() => expect_packed(model, option, expected))
}

test "a concave quad is a copy of its own two triangles, whichever corner it begins at"
    with scenarios {
  (model, option, expected) = each(
    (quad_models.arrowheads, "", "10 5 5 1 5 457 229 228 (49.8%)"),
    (quad_models.slivers, "--by-material", "8 4 4 2 4 569 449 120 (21.0%) 0 0"),
  )
  with_tool(() => expect_packed(model, option, expected))
}

test "any other quad is cut from its first corner, even a bow tie" with scenarios {
  stdout = samples.model("""
    o loose, v 0 0 0, v 6 0 0, v 1 4 0, v 5 5 0, v 20 0 0, v 23 0 0, v 28 0 0, v 24 6 0
    v 40 0 0, v 44 0 1, v 48 0 0, v 44 6 0
    f 1 2 3, f 1 3 4, f 5 6 7, f 5 7 8, f 9 10 11, f 9 11 12
    """)
  with_tool(() => {
    expect_packed(quad_models.borderline, "--out city.parts", "6 3 0 0 0 297 297 0 (0.0%)")
    expect run_command("expand city.parts") == CommandResult { stdout }
  })
}

test "a fourth corner may be negative, have slashes or name a later vertex" with scenarios {
  with_tool(() => {
    expect_packed(quad_models.textured_panes, "", "6 3 3 1 2 308 272 36 (11.6%)", shading_warning)
  })
}

test "a fifth corner or a missing fourth is refused, and nothing is saved" with scenarios {
  (fourth, message) = each((5, "line 7: {polygon}"), (6, "line 6: {missing_vertex}"))
  vertices = "v 0 0 0\nv 6 0 0\nv 6 0 4\nv 3 0 6\nv 0 0 4\n"
  with_tool(() => expect_refused_unsaved("{vertices}f 1 2 3 {fourth}\nf 1 2 3 4 5\n", message))
}

test "a bad model is refused, and the old output stays" with scenarios {
  with_tool(() => {
    write_file("bad.obj", "v 0 0 0\nv 1.5 0 0")
    expect run_command("pack bad.obj -o old.parts") == refusal(1, "line 2: {bad_vertex}")
    expect run_command("pack bad.obj --by-material -o old.parts")
      == refusal(1, "line 2: {bad_vertex}")
    expect run_command("pack x -o old.parts") == refusal(2, "\"x\": no such file or folder")
    expect read_file("old.parts") == "old"
  })
}

test "an empty model is refused, and the old output stays" with scenarios {
  with_tool(() => {
    expect run_command("pack empty.obj --out old.parts") == refusal(1, no_faces)
    expect read_file("old.parts") == "old"
  })
}

fn problem_with(model: [u8]) -> Text? {
  reading = plain_reader.read(model) catch line {
    return "line {line.number}: {line.problem.message}"
  }

  if reading.city.triangles.is_empty() { no_faces } else { none }
}

// The models have lines of every kind, and many have few faces or none.
test "a model is packed exactly if it has a face and no bad line" (seed: Int) with scenarios {
  var rng = random.new(seed)
  lines = samples.jumble(edit rng, has_mistakes: rng.below(4) == 0).split('\n').list()
  faces_end = rng.below(lines.size)
  model = concat([
    lines[..faces_end].flat_map(line => line + "\n".bytes),
    lines[faces_end..].filter(line => not line.starts_with("f ")).join("\n"),
  ])

  options = ["", "-o old.parts"][rng.below(2)] + ["", " --by-material"][rng.below(2)]
  with_tool(() => {
    write_file("city.obj", model)
    result = run_command("pack city.obj {options}")
    if problem_with(model) is some(message) {
      expect result == refusal(1, message) and read_file("old.parts") == "old"
    } else {
      expect result.exit_code == 0
    }
  })
}

test "a refusal names the first bad line, and what's wrong with it" with scenarios {
  (model, message) = each(
    ("v 0 0 0\nV 4 0 0\nv 0 3 0\nf 1 2 3\n", "line 2: {unknown_keyword}"),
    ("v 0 0 0\nv 4 0 0\nv 0 3 0\nv 1.5 0 0\nf 1 2 3 4\n", "line 4: {bad_vertex}"),
    ("v 0 0 0\nv 4 0 0\nv 0 3 0\nf 1 2 9\nv 1 2\n", "line 4: {missing_vertex}"),
    ("f 1 2 3\nv 0 0 0\nv 4 0 0\nv 0 3 0\nf 1 2 3 1\nl 1 2\n", "line 6: {unknown_keyword}"),
    (
      "# a city\r\n\r\nv 0 0 0\r\nv 4 0 0\r\nf -1 -2 -3\r\nv 0 3 0\r\nf 1 2",
      "line 5: {missing_vertex}",
    ),
    ("v 0 0 999999999999999999\nv 0 0 -1000000000000000000\nf 1 1 2\n", "line 2: {far_vertex}"),
    ("v 0 0 0\nf 1 1 1 ;\n", "line 2: {bad_face}"),
    ("v 0 0 0\nf 1 1 1 \r\r\n", "line 2: {stray_return}"),
    ("v 0 0 0\r\r\n", "line 1: {stray_return}"),
  )
  with_tool(() => {
    write_file("city.obj", model)
    expect run_command("pack city.obj") == refusal(1, message)
  })
}

const four_vertices = "v 0 0 0\nv 4 0 0\nv 0 3 0\nv 4 3 0\n"
const twelve_vertices = [0, 10, 20, 30].map(x => "v {x} 0 0\nv {x + 4} 0 0\nv {x} 3 0\n").join("")

test "a last line with no line break is refused, and nothing is saved" with scenarios {
  (model, message) = each(
    ("{twelve_vertices}f 1 2 3\nf 10 11 1", "line 14: {cut_off}"),
    ("f 1 2 3\r\nv 0 0 0\r\nv 4 0 0\r\nv 0 3 0\r", "line 4: {cut_off}"),
    ("{four_vertices}f 1 2 3\nf 2 4", "line 6: {bad_face}"),
    ("v 0 0 0\nv 6 0 0\nv 6 0 4\nv 0 0 4\nf 1 2 3 4", "line 5: {cut_off}"),
    ("{four_vertices}s of", "line 5: {bad_smoothing}"),
  )
  with_tool(() => expect_refused_unsaved(model, message))
}

test "a line with a zero byte is refused for that, and the old output stays" with scenarios {
  (lines, number) = each(
    ("usemtl br" + "\u{0}".repeat(8) + "2 3\nf 1 3 2\n", 4),
    ("f 1 2 3\nf 1 2 9 # a\u{0}b\nl 1 2\n", 5),
    ("f 1 2 3\nf 1\r2\u{0}", 5),
  )
  option = each("", "--by-material")
  with_tool(() => {
    write_file("city.obj", "v 0 0 0\nv 4 0 0\nv 0 3 0\n{lines}")
    expect run_command("pack city.obj -o old.parts {option}")
      == refusal(1, "line {number}: {zero_byte}")
    expect read_file("old.parts") == "old"
  })
}

test "a last comment needs no line break" with scenarios {
  stdout = """
    triangles                          2
    connected parts                    2
    parts compared fully               2
    shared shapes                      1
    placements                         2
    bytes with no sharing            161
    bytes packed                     153
    bytes saved                        8 (4.9%)

    """
  with_tool(() => {
    write_file("city.obj", "{twelve_vertices}f 1 2 3\nf 10 11 12\n# End of File")
    expect run_command("pack city.obj") == CommandResult { stdout }
  })
}

test "a line that hides in a vt, vn or s line is refused, and nothing is saved" with scenarios {
  (lines, message) = each(
    ("s off f 1 2 3\nf 2 4 3\n", "line 5: {bad_smoothing}"),
    ("vn 0 0 1f 1 2 3\nf 2 4 3 1\n", "line 5: {bad_shading}"),
    ("usemtl brick\nf 1 2 3\nvt 0 1usemtl glass\nf 2 4 3", "line 7: {bad_shading}"),
  )
  with_tool(() => expect_refused_unsaved(four_vertices + lines, message))
}

test "the vt, vn and s lines that exporters write are accepted" with scenarios {
  lines = "vt 0.5\nvt\t1e-05 .5 0 # f 1 2 3\nvn NaN -nan(ind) +Infinity\n"
    + "vn -1.#IND00 -1.#IND00 -1.#IND00\ns\ns 12\nf 1/1/1 2/2/1 3/1/2\ns off # flat\nf 2 4 3\n  "
  stdout = """
    triangles                          2
    connected parts                    1
    parts compared fully               0
    shared shapes                      0
    placements                         0
    bytes with no sharing            137
    bytes packed                     137
    bytes saved                        0 (0.0%)

    """
  with_tool(() => {
    write_file("city.obj", four_vertices + lines)
    expect run_command("pack city.obj") == CommandResult { stdout, stderr: shading_warning }
  })
}

test "the input is never overwritten" with scenarios {
  with_tool(() => {
    expect run_command("pack panes.obj -o ./panes.obj") == refusal(2, overwrites_input)
    expect read_file("panes.obj") == panes
  })
}

test "pack warns of what it drops" with scenarios {
  with_tool(() => {
    write_file("textured.obj", "v 0 0 0\nvt 0 0\nf 1/1 1/1 1/1\n")
    result = run_command("pack textured.obj")
    expect result.exit_code == 0
    expect result.stderr == shading_warning
  })
}

test "two districts' roofs in one material's name are shared, with a warning" with scenarios {
  model = samples.model("""
    mtllib north.mtl, o a, v 0 0 0, v 4 0 0, v 0 3 0, usemtl Material, f -3 -2 -1
    mtllib south.mtl, o b, v 10 0 0, v 14 0 0, v 10 3 0, usemtl Material, f -3 -2 -1
    """)
  with_tool(() => expect_packed(model, "", "2 2 2 1 2 189 181 8 (4.2%)", libraries_warning))
}

// The city spans exactly 2^32, so its coordinates are wide.
test "two words after mtllib are one name, and get no warning" with scenarios {
  model = samples.model("""
    mtllib a.mtl b.mtl, v 0.000 0 0, v 4 0 0, v 0 3 0, f 1 2 3
    v 4294967292 0 0, v 4294967296 0 0, v 4294967292 3 0, f 4 5 6
    """)
  with_tool(() => expect_packed(model, "", "2 2 2 1 2 245 225 20 (8.1%)"))
}

test "libraries get one last warning exactly if a packed model names several" (seed: Int)
    with scenarios {
  var rng = random.new(seed), named = Set<Text>()
  var lines: List<Text> = ["v 0 0 0", "f 1 1 1", "o", "v 1 0 0", "usemtl a", "f 2 2 2"]
  for _ in 0..rng.below(5) {
    name = ["a", "a", "A", "a b", ""][rng.below(5)]
    if name != "" { named.add(name) }
    lines.insert(rng.below(lines.size + 1), "mtllib {name}" + ["", " \t", "\r"][rng.below(3)])
  }

  (has_shading, is_bad) = (rng.below(2) == 0, rng.below(4) == 0)
  if has_shading { lines.insert(rng.below(lines.size + 1), "vt 0 0") }
  if is_bad { lines.push("f") }
  warnings =
    shading_warning.repeat(Int(has_shading)) + libraries_warning.repeat(Int(named.size > 1))
  option = ["", "--by-material"][rng.below(2)]
  with_tool(() => {
    write_file("city.obj", lines.join("\n") + "\n")
    result = run_command("pack city.obj {option}")
    if is_bad {
      expect result == refusal(1, "line {lines.size}: {bad_face}")
    } else {
      expect result.exit_code == 0 and result.stderr == warnings
    }
  })
}

test "whatever fails, the packed file is the old one or the new one" with scenarios {
  with_tool(() => check_all_or_nothing("pack panes.obj -o old.parts"))
}

test "two runs with one output act as if one ran after the other" with scenarios {
  other = each("empty.obj", "slopes.obj")
  with_tool(() => {
    write_file("slopes.obj", quad_models.slopes)
    check_concurrent("pack panes.obj -o old.parts", "pack {other} -o old.parts")
  })
}

test "expand prints the triangles, or saves them" with scenarios {
  stdout = """
    mtllib city.mtl
    o loose
    v 20 3 0
    v 24 0 0
    v 20 0 0
    usemtl wood
    f 1 3 2
    o shape1_copy1
    v 4 0 0
    v 0 0 0
    v 0 3 0
    usemtl glass
    f 4 6 5
    o shape1_copy2
    v 10 4 0
    v 10 0 0
    v 7 0 0
    f 7 9 8

    """
  with_tool(() => {
    expect run_command("pack panes.obj -o city").exit_code == 0
    expect run_command("expand city") == CommandResult { stdout }
    expect run_command("expand city -o out") == CommandResult {}
    expect read_file("out") == stdout
    expect run_command("expand city -o city") == refusal(2, overwrites_input)
  })
}

test "a wedge, a turned copy and a mirror image are packed, listed and expanded" with scenarios {
  model = samples.model("""
    mtllib city.mtl, vn 0 0 1
    o a, v 0 0 0, v 0 4 0, v 6 0 0, v 0 0 3
    usemtl tile, f -4 -3 -2, f -4 -2 -1, f -4 -1 -3, f -2 -3 -1
    o b, v 20 -7 5, v 16 -7 5, v 20 -1 5, v 20 -7 8
    usemtl tile, f -4 -3 -2, f -4 -2 -1, f -4 -1 -3, f -2 -3 -1
    o mirror, v 40 0 0, v 46 4 0, v 46 0 0, v 46 0 3
    usemtl tile, f -4 -3 -2, f -1 -4 -2, f -3 -1 -2, f -1 -3 -4
    """)
  listing = """
    shape 1: 4 triangles, 3 x 4 x 6, in tile, saves 68 bytes
      copy 1: turned to z y -x, moved by 0 0 3
      copy 2: turned to -y z -x, moved by 20 -7 8

    """
  expanded = samples.model("""
    mtllib city.mtl
    o loose, v 46 0 3, v 40 0 0, v 46 0 0, v 46 4 0, usemtl tile, f 1 2 3, f 1 3 4, f 1 4 2, f 2 4 3
    o shape1_copy1, v 0 0 3, v 0 0 0, v 6 0 0, v 0 4 0, f 5 6 7, f 5 7 8, f 5 8 6, f 6 8 7
    o shape1_copy2, v 20 -7 8, v 20 -7 5, v 20 -1 5, v 16 -7 5
    f 9 10 11, f 9 11 12, f 9 12 10, f 10 12 11
    """)
  with_tool(() => {
    expect_packed(model, "--out city.parts", "12 3 3 1 2 406 338 68 (16.7%)", shading_warning)
    file = read_file_bytes("city.parts")
    expect run_command("expand city.parts --out ./city.parts") == refusal(2, overwrites_input)
    expect read_file_bytes("city.parts") == file
    expect run_command("list city.parts") == CommandResult { stdout: listing }
    expect run_command("expand city.parts") == CommandResult { stdout: expanded }
    expect run_command("list city.obj") == refusal(1, not_packed)
  })
}

test "a packed file of 0 triangles still opens" with scenarios {
  with_tool(() => {
    write_file("city", concat(["PARTS 1\n\u{4}", List.filled(43, u8(0)), "|;[j"]))
    expect run_command("expand city") == CommandResult {}
    expect run_command("list city") == CommandResult {}
  })
}

test "expand refuses what pack didn't write" with scenarios {
  with_tool(() => {
    expect run_command("expand panes.obj") == refusal(1, not_packed)
    write_file("cut", "PARTS 1\nand no more")
    expect run_command("expand cut") == refusal(1, wrong_checksum)
    expect run_command("expand cut -o out") == refusal(1, wrong_checksum)
    expect read_file("out") is none
  })
}

test "whatever fails, the expanded file is the old one or the new one" with scenarios {
  with_tool(() => {
    expect run_command("pack panes.obj -o city").exit_code == 0
    check_all_or_nothing("expand city -o empty.obj")
  })
}

// The shape's corners are 0 0 0, 0 0 4 and 0 3 4.
test "list prints each shape and its placements" with scenarios {
  stdout = """
    shape 1: 1 triangle, 0 x 3 x 4, in glass, saves 8 bytes
      copy 1: turned to -z y x, moved by 4 0 0
      copy 2: turned to -y -z x, moved by 10 4 0

    """
  with_tool(() => {
    expect run_command("pack panes.obj -o city").exit_code == 0
    expect run_command("list city") == CommandResult { stdout }
    expect run_command("list panes.obj") == refusal(1, not_packed)
  })
}

test "list names every material of a shape, and escapes control characters" with scenarios {
  faces = "usemtl\nf 1 2 3\nusemtl red\u{1b}[31m\nf 3 2 1\n"
  with_tool(() => {
    write_file("odd.obj", "v 0 0 0\nv 4 0 0\nv 0 3 0\n{faces}o second\n{faces}")
    expect run_command("pack odd.obj -o city").exit_code == 0
    listing = run_command("list city").stdout
    expect listing.contains("no material") and listing.contains("red")
    expect not listing.contains("\u{1b}")
  })
}
