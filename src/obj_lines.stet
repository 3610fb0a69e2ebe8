// Reads the words and numbers on one line of a Wavefront OBJ file.
import masks
import ./geometry { Point, max_coordinate }

pub table Problem | message: Str {
  bad_vertex      | "a vertex needs exactly three whole numbers"
  far_vertex      | "a coordinate has more than 18 digits"
  bad_face        | "a face needs three vertex numbers"
  polygon         | "a face has more than four corners, so export the model as triangles or quads"
  missing_vertex  | "a face names a vertex that doesn't exist"
  bad_shading     | "vt and vn take at most three numbers, and nothing else"
  bad_smoothing   | "s takes only on, off or a group's number"
  unknown_keyword | "expected v, f, o, g, usemtl, mtllib, vt, vn, s or a comment"
  stray_return    | "a carriage return is in the middle of the line"
  zero_byte       | "a line has a zero byte, so the model may be damaged"
  too_large       | "the model has more than a billion vertices or triangles"
  cut_off         | "the last line has no line break, so the model may be cut off; if it's whole, add one"
}

// The file has a bad line, or is too large. obj_checker.stet says which.
pub data Refused {}

pub const byte_order_mark: [u8; 3] = [0xef, 0xbb, 0xbf]

const blanks = ascii_set(" \t")
const strays = ascii_set("\u{0}\r")
const digits = ascii_set("0123456789")
const numerals = ascii_set("0123456789+-.eE")

pub type Line =
  | vertex(Point)
  | face(corners: [u32; 3], fourth: u32?)
  | start_mesh
  | use_material([u8])
  | add_library([u8])
  | shading
  | nothing

// Reads a line that has no line feed. `look_up` returns none for a vertex that doesn't exist.
pub inline fn read_line(line: [u8], look_up: fn(Int) -> u32?) -> Line fails Problem {
  text = without_return(line)

  // A block of zeros, or lines that end with CR alone, could be read as one long comment or name.
  if text.find_in(strays) is not none {
    fail if text.has(0) { Problem.zero_byte } else { Problem.stray_return }
  }

  (keyword, rest) = split_keyword(text)
  match keyword {
    ['v'] => :vertex(read_vertex(rest))
    ['f'] => read_corners(rest, look_up)
    else => read_other_line(keyword, rest)
  }
}

pub inline fn without_return(line: [u8]) -> [u8] {
  if line.last() == '\r' { line[..line.size - 1] } else { line }
}

pub fn is_blank_or_comment(text: [u8]) -> Bool { ends_line(text, 0) }

fn read_other_line(keyword: [u8], rest: [u8]) -> Line fails Problem {
  if is_blank_or_comment(keyword) { return :nothing }
  match keyword.utf8() else fail :unknown_keyword {
    "o" | "g" => :start_mesh
    "usemtl" => :use_material(rest.trim_chars(blanks))
    "mtllib" => :add_library(rest.trim_chars(blanks))
    "vt" | "vn" => if is_shading(rest) { :shading } else { fail :bad_shading }
    "s" => if is_smoothing(rest) { :nothing } else { fail :bad_smoothing }
    else => fail :unknown_keyword
  }
}

// These lines are dropped, but one that has lost its line break would take the next line with it.
fn is_shading(text: [u8]) -> Bool {
  is_long_decimals(text) or has_only(text, 3, numerals, is_nan_or_infinity)
}

fn is_smoothing(text: [u8]) -> Bool {
  has_only(text, 1, digits, word => word == "on".bytes or word == "off".bytes)
}

// Whether there are at most `most` words before any comment, and each is made of the `usual` bytes
// or is special.
inline fn has_only(text: [u8], most: Size, usual: AsciiSet, is_special: fn([u8]) -> Bool) -> Bool {
  var at = 0
  for _ in 0..most {
    start = skip_blanks(text, at)
    at = text.skip(start, usual)
    if ends_word(text, at) { continue }
    while not ends_word(text, at) { at += 1 }
    if not is_special(text[start..at]) { return false }
  }

  ends_line(text, at)
}

// A shortcut for normals with many digits, which seldom fit a layout. What follows a keyword begins
// with a blank, so it has no more words than spaces.
simd fn is_long_decimals(text: [u8]) -> Bool {
  if text.size < 16 { return false }
  var others = u16(0), space_count = 0
  for from in 0..text.size by 16 {
    at = min(from, text.size - 16)  // The last row overlaps the one before.
    spaces = masks.bitmask_x16(k => text[at + k] == ' ')
    figures = masks.bitmask_x16(k => text[at + k] is '0'..='9')
    marks = masks.bitmask_x16(k => text[at + k] is '-' | '.')
    others |= ~(spaces | figures | marks)
    space_count += (spaces >> (from - at)).count_ones()
  }

  others == 0 and space_count <= 3
}

// Exporters write these beside good triangles.
fn is_nan_or_infinity(word: [u8]) -> Bool {
  unsigned = if word is ['+' | '-', ..] { word[1..] } else { word }
  ["nan", "nan(ind)", "inf", "infinity"].any(name => unsigned.equals_no_case_ascii(name))
}

// Returns the line's first word, and what follows it.
pub inline fn split_keyword(line: [u8]) -> ([u8], [u8]) {
  start = skip_blanks(line, 0)
  var end = start
  while end < line.size and not is_blank(line[end]) { end += 1 }
  (line[start..end], line[end..])
}

// Reads what follows "v". Exporters often write 12 as 12.000, so that's accepted too.
pub fn read_vertex(text: [u8]) -> Point {
  var point = [0; 3], at = 0
  for axis in 0..3 {
    point[axis] = read_number(text, edit at, :bad_vertex, :far_vertex)
    if at < text.size and text[at] == '.' {
      at += 1
      while at < text.size and text[at] == '0' { at += 1 }
    }

    if not ends_word(text, at) { fail Problem.bad_vertex }
  }

  if not ends_line(text, at) { fail Problem.bad_vertex }
  point
}

// Returns an index from 0. The file counts its vertices from 1, or with a negative number, backward
// through the `earlier` ones that are above this line.
pub fn vertex_index(number: Int, earlier: Int, vertex_count: Int) -> Int? {
  index = if number < 0 { earlier + number } else { number - 1 }
  if 0 <= index < vertex_count { index } else { none }
}

// Reads what follows "f".
pub inline fn read_corners(text: [u8], look_up: fn(Int) -> u32?) -> Line {
  var corners = [u32(0); 3], at = 0
  for corner in 0..3 {
    number = read_corner(text, edit at, :missing_vertex)
    corners[corner] = look_up(number) else fail Problem.missing_vertex
  }

  if ends_line(text, at) { return :face(corners, none) }
  fourth = look_up(read_corner(text, edit at, :missing_vertex)) else fail Problem.missing_vertex
  if ends_line(text, at) { return :face(corners, fourth) }
  _ = read_corner(text, edit at, :polygon)
  fail Problem.polygon
}

inline fn read_corner(text: [u8], edit at: Int, if_huge: Problem) -> Int {
  number = read_number(text, edit at, :bad_face, if_huge)
  at = skip_shading(text, at)
  if not ends_word(text, at) { fail Problem.bad_face }
  number
}

// The numbers of a texture coordinate and a normal may follow a vertex's, as in 7/2/5 or 7//5.
inline fn skip_shading(text: [u8], from: Int) -> Int {
  var at = from
  for _ in 0..2 {
    if text.get(at) != '/' { break }
    at += 1
    if text[at..] is ['-', '0'..='9', ..] { at += 1 }
    while at < text.size and text[at].is_digit() { at += 1 }
  }

  at
}

inline fn read_number(text: [u8], edit at: Int, if_absent: Problem, if_huge: Problem) -> Int {
  at = skip_blanks(text, at)
  is_negative = at < text.size and text[at] == '-'
  if at < text.size and text[at] is '-' | '+' { at += 1 }
  start = at
  var number = 0
  while at < text.size and text[at].is_digit() {
    if number > max_coordinate / 10 { fail if_huge }
    number = number * 10 + Int(text[at] - '0')
    at += 1
  }

  if at == start { fail if_absent }
  if is_negative { -number } else { number }
}

fn is_blank(byte: u8) -> Bool { byte is ' ' | '\t' }

inline fn skip_blanks(text: [u8], from: Int) -> Int {
  var at = from
  while at < text.size and is_blank(text[at]) { at += 1 }
  at
}

inline fn ends_word(text: [u8], at: Int) -> Bool {
  at == text.size or is_blank(text[at]) or text[at] == '#'
}

inline fn ends_line(text: [u8], from: Int) -> Bool {
  at = skip_blanks(text, from)
  at == text.size or text[at] == '#'
}
