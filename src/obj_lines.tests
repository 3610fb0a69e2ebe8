import random
import ./plain_reader { read_face }

test "vertices" {
  expect read_vertex(" 1 -2 +3") == [1, -2, 3]
  expect read_vertex("\t10.000  -0.0 007. # a comment") == [10, 0, 7]
  expect read_vertex(" 999999999999999999 -999999999999999999 0")
    == [max_coordinate, -max_coordinate, 0]
}

test "a coordinate is never rounded or cut" {
  expect read_vertex(
    each(" 1 2 3.5", " 1 2.001 3", " 1e3 2 3", " 1-2 3", " 1 2 -", " .0 2 3")
  ) fails :bad_vertex
  expect read_vertex(" 1 2 1000000000000000000") fails :far_vertex
}

test "a vertex has three numbers" {
  expect read_vertex(each("", " 1 2", " 1 2 # 3", " 1 2 3 4", " 1 2 3 \\")) fails :bad_vertex
}

test "faces" {
  expect read_face(" 1 2 9", 5, 9) == [0, 1, 8]
  expect read_face(" -1 -5 2 # a comment", 5, 9) == [4, 0, 1]
  expect read_face(" 1/4 2//7 3/-1/-1", 5, 9) == [0, 1, 2]
}

test "a fourth corner is written like the others" {
  expect read_face(" 1 2 3" + each(" 9", "\t9/1/1 ", " +9//2#5", " 9 # 5"), 5, 9) == [0, 1, 2, 8]
  expect read_face(" 1 2 3 " + each("3", "-3"), 5, 9) == [0, 1, 2, 2]
  expect read_face(" 1 2 3 # 4", 5, 9) == [0, 1, 2]
}

test "a vertex's index may need more than 32 bits" {
  expect vertex_index(5_000_000_000, 0, 5_000_000_000) == 4_999_999_999
}

test "faces that are refused" {
  expect read_face(each("", " 1 2", " 1 2 x", " 1 2 3.0", " 1/a 2 3"), 5, 9) fails :bad_face
  expect read_face(
    each(" 0 1 2", " 1 2 10", " -6 1 2", " 1 2 99999999999999999999"),
    5,
    9,
  ) fails :missing_vertex
}

test "a fourth corner is checked like the others, and before a fifth" {
  fifth = each("", " 5", " x")
  for fourth in ["0", "10", "-6", "99999999999999999999"] {
    expect read_face(" 1 2 3 {fourth}{fifth}", 5, 9) fails :missing_vertex
  }

  for fourth in ["x", "4.0", "4/1/1/1", "-"] {
    expect read_face(" 1 2 3 {fourth}{fifth}", 5, 9) fails :bad_face
    expect read_face(" 1 2 10 {fourth}{fifth}", 5, 9) fails :missing_vertex
  }
}

test "a fifth corner is refused, whether or not its vertex exists" {
  for more in ["5", "-1/1/1", "0", "10", "99999999999999999999", "5 6", "5 x"] {
    expect read_face(" 1 2 3 4 {more}", 5, 9) fails :polygon
  }

  expect read_face(" 1 2 3 4 x", 5, 9) fails :bad_face
}

test "a quad that has lost a space isn't taken for a triangle" {
  expect read_face(each(" 1/1/12/2/2 3/3/3 4/4/4", " -4/1-3/2 -2/3 -1/4"), 5, 9) fails :bad_face
}

// plain_reader.tests shares this module's code, so these functions read whole words with none of
// it.
fn plain_corner(word: Str) -> Int? {
  fields = word.split('/').list()
  if fields.size > 3 { return none }
  for field in fields[1..] {
    if not field.is_empty() and field.trim_prefix("-").to_u64() is none { return none }
  }

  fields[0].to_int()
}

fn plain_coordinate(word: Str) -> Int? {
  (whole, fraction) = word.cut('.')
  if (fraction else "").bytes.all(digit => digit == '0') { whole.to_int() } else { none }
}

fn plain_numbers(keyword: Str, rest: Str) -> List<Int?> {
  rest.cut('#').0.words().map(word => {
    if keyword == "v" { plain_coordinate(word) } else { plain_corner(word) }
  })
}

fn is_well_formed(keyword: Str, numbers: [Int?]) -> Bool {
  (numbers.size == 3 or (keyword == "f" and numbers.size == 4)) and not numbers.has(none)
}

// Two to five numbers, some of which have other things stuck to them.
fn any_words(edit rng: random.Rng) -> Text {
  scraps = ["/", "/2", "/-3", "//4", "-", "+", ".", ".0", "5", "x", "#", "\t", " ", " -6", "\r "]
  var text = ""
  for _ in 0..[2, 3, 3, 3, 4, 4, 5][rng.below(7)] {
    text.add(" {1 + rng.below(9)}")
    for _ in 0..max(rng.below(8) - 4, 0) { text.add(scraps[rng.below(scraps.size)]) }
  }

  text
}

test "a line is accepted exactly if it has three well-formed words, or four for a face" (
  seed: Int,
) {
  var rng = random.new(seed)
  for _ in 0..100 {
    (keyword, rest) = (["v", "f"][rng.below(2)], any_words(edit rng))
    numbers = plain_numbers(keyword, rest)
    expected: List<Int>? = if is_well_formed(keyword, numbers) and not rest.has('\r') {
      numbers.filter_map(number => number)
    } else {
      none
    }

    line = keyword + rest
    found: List<Int>? = match read_line(line, number => u32.wrap(number)) catch _ { :nothing } {
      :vertex(point) => point.list()
      :face(corners, none) => corners.map(corner => Int(i32.wrap(corner)))
      :face([a, b, c], some(d)) => [a, b, c, d].map(corner => Int(i32.wrap(corner)))
      else => none
    }

    expect (line, found) == (line, expected)
  }
}

test "what a refusal says of a vertex or a face is true" (seed: Int) {
  var rng = random.new(seed)
  for _ in 0..100 {
    (keyword, rest) = (["v", "f"][rng.below(2)], any_words(edit rng))
    (line, numbers) = (keyword + rest, plain_numbers(keyword, rest))
    _ = read_line(line, number => if number == 9 { none } else { u32(0) }) catch problem {
      is_true = match problem {
        :stray_return => rest.has('\r')
        :bad_vertex => keyword == "v" and not is_well_formed(keyword, numbers)
        :bad_face => keyword == "f" and not is_well_formed(keyword, numbers)
        :polygon => keyword == "f" and numbers is [some(_), some(_), some(_), some(_), some(_), ..]
        :missing_vertex => keyword == "f" and numbers.has(9)
        else => false
      }

      if not is_true { panic("{line}: {problem.message}") }
    }
  }
}

fn problem_with(line: Str) -> Problem? {
  _ = read_line(line, _ => none) catch problem { return problem }
  none
}

test "vt and vn take up to three words that look like numbers" {
  keyword = each("vt", "vn")
  for rest in ["", " #x", " 1\t2  3 ", " 1 2 3#4 5", " e +-. 1E-5", " +NAN(Ind) -iNf infinity"] {
    expect problem_with(keyword + rest) is none
  }

  for rest in [" 1 2 3 4", " 1,5", " --nan", " 1nan", " nan1", " nan()", " infinit", " 1\u{c}2"] {
    expect problem_with(keyword + rest) == :bad_shading
  }
}

test "the shortcut for long decimals changes no answer, whichever byte is changed" {
  normal = " -0.57735026918962573 0.57735026918962573 -0.57735026918962573"
  size = each(15, 16, 17, 32, 44, normal.size)
  expect is_long_decimals(normal[..size]) == (size >= 16)
  for at in 1..size {
    for byte in 0..256 {
      var text = copy normal.bytes[..size]
      text[at] = u8(byte)
      expect is_shading(text) == has_only(text, 3, numerals, is_nan_or_infinity)
    }
  }
}

test "s takes up to one word, which is on, off or digits" {
  for rest in ["", " #x", "\ton ", " off#x y", " 0", " 99999999999999999999999"] {
    expect problem_with("s" + rest) is none
  }

  for rest in [" 1 2", " on off", " OFF", " of", " offo", " -1", " +1", " 1.0"] {
    expect problem_with("s" + rest) == :bad_smoothing
  }
}

test "a stray return or an unknown keyword is named before a bad word" {
  keyword = each("vt", "vn", "s")
  expect problem_with("{keyword} 1\rf 1 2 3") == :stray_return
  expect problem_with("{keyword}# x") == :unknown_keyword
}
