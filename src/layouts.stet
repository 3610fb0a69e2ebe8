// Reads OBJ lines with vector instructions. Most lines differ from the one before only in their
// digits. So a line that obj_lines.stet has accepted is remembered as a layout, and any line that
// fits the layout is checked and converted all at once.
import masks

// The longest line that has a layout. This many bytes are loaded from the start of every line.
pub const row_size = 64

pub type Kind = vertex | triangle | quad | material(u32) | shading

// A quad's four numbers, or another line's three and a 0.
pub type Numbers = [Int; 4]

// Byte k of a text fits if it's from `least[k]` to `least[k] + spread[k]`. `picks` says where to
// find eight groups of eight digits.
type Pattern { least: [u8; 64] = [0; 64], spread: [u8; 64] = [255; 64], picks: [u8; 64] }

pub type Layout {
  pub readonly kind: Kind,
  pub readonly size: u8,

  // Its groups are the upper digits of each number, and then the lower digits of each.
  one: Pattern,

  // Two such lines, if they fit in a row and have no upper digits. Each number is a group.
  two: Pattern? = none,

  // -1 for a negative number, and otherwise 0.
  pub readonly signs: Numbers = [0; 4],

  // What's added to the digits' value, once a negative number's bits have been flipped.
  offsets: Numbers = [0; 4],
}

const digits = ascii_set("0123456789")

// `line` is a valid one of that kind, with its line feed. A coordinate that fits has at most 16
// digits, and a vertex number at most 9.
pub fn layout_of(line: [u8], kind: Kind) -> Layout? {
  if line.size > row_size { return none }

  // The line feed stands for a digit that isn't there, as it's always 0 above its least.
  var layout = Layout { kind, size: u8(line.size), one: Pattern { picks: [u8(line.size - 1); 64] } }
  for k, byte in line {
    is_free = byte.is_digit() and kind is :triangle | :quad | :shading
    (layout.one.least[k], layout.one.spread[k]) = if is_free { ('0', 9) } else { (byte, 0) }
  }

  if kind is :material(_) | :shading { return layout }
  is_face = kind is :triangle | :quad
  lanes = if kind == :quad { 4 } else { 3 }
  var at: Size = 0
  for lane in 0..lanes {
    start = at + (try line[at..].find_in(digits))
    end = line.skip(start, digits)
    if end - start > (if is_face { 9 } else { 16 }) { return none }
    for place in 0..end - start {
      k = end - 1 - place
      (layout.one.least[k], layout.one.spread[k]) = ('0', 9)
      layout.one.picks[(if place < 8 { 39 } else { 15 }) + 8 * lane - place] = u8(k)
    }

    is_negative = line[start - 1] == '-'
    if is_negative { (layout.signs[lane], layout.offsets[lane]) = (-1, 1) }

    // There's no vertex 0, so a face's first digits count from 1.
    if is_face {
      (layout.one.least[start], layout.one.spread[start]) = ('1', 8)
      layout.offsets[lane] += Int(10).pow(end - start - 1) * (if is_negative { -1 } else { 1 })
    }

    at = end + (line[end..].find_where(byte => byte is ' ' | '\t') else 0)
  }

  layout.two = layout.one.twice(layout.size)
  layout
}

fn Pattern.twice(self, size: u8) -> Pattern? {
  if size > row_size / 2 or @picks[..32].any(pick => pick != size - 1) { return none }
  var two = self
  two.least.copy_items(0, size, size)
  two.spread.copy_items(0, size, size)
  for k in 0..32 {
    (two.picks[k], two.picks[32 + k]) = (@picks[32 + k], @picks[32 + k] + size)
  }

  two
}

pub inline fn Layout.fits(self, text: [u8], at: Size) -> Bool { @one.fits(text, at) }

inline fn Pattern.fits(self, text: [u8], at: Size) -> Bool {
  require at + row_size <= text.size

  masks.bitmask_x64(k => text[at + k] -% @least[k] > @spread[k]) == 0
}

fn alternating<T: Plain, n>(even: T, odd: T) -> [T; n] {
  var row = [odd; n]
  for k in 0..n by 2 { row[k] = even }
  row
}

const tens: [i8; 64] = alternating<i8, 64>(10, 1)
const hundreds: [i16; 32] = alternating<i16, 32>(100, 1)

// Returns the value of each group in a text that fits. Each step joins pairs of neighbors.
inline fn Pattern.groups(self, text: [u8], at: Size) -> [u64; 8] {
  require at + row_size <= text.size

  var bytes = [u8(0); 64], ones = [u8(0); 64], twos = [i16(0); 32], fours = [i32(0); 16]
  var eights = [u64(0); 8]
  for k in 0..64 { bytes[k] = text[at + k] -% @least[k] }
  for k in 0..64 { ones[k] = bytes[Int(@picks[k] & 63)] }
  for k in 0..32 {
    pair = i32(ones[2 * k]) * i32(tens[2 * k]) + i32(ones[2 * k + 1]) * i32(tens[2 * k + 1])
    twos[k] = i16(pair.clamp(-32_768, 32_767))  // The instruction clamps, though 99 is the most.
  }

  for k in 0..16 {
    fours[k] =
      i32(twos[2 * k]) * i32(hundreds[2 * k]) +% i32(twos[2 * k + 1]) * i32(hundreds[2 * k + 1])
  }

  for k in 0..8 {
    eights[k] = u64(u32.wrap(fours[2 * k])) * 10_000 + u64(u32.wrap(fours[2 * k + 1]))
  }

  eights
}

// Reads two lines at a time for as long as they fit and `rows` has room, and returns how many it
// read. Each row is a line's numbers plus `added`, in 32 bits. `text` is from the first line on.
pub inline fn Layout.read_in_twos(self, text: [u8], added: Numbers, edit rows: [[u32; 4]]) -> Size {
  two = @two else return 0
  var signs = [u32(0); 8], offsets = [u32(0); 8], at: Size = 0, count: Size = 0
  for k in 0..8 { signs[k] = u32.wrap(@signs[k % 4]) }
  for k in 0..8 { offsets[k] = u32.wrap(@offsets[k % 4] +% added[k % 4]) }
  while count + 2 <= rows.size and at < text.size - row_size - @size and two.fits(text, at) {
    eights = two.groups(text, at)
    var numbers = [u32(0); 8]
    for k in 0..8 { numbers[k] = (u32.wrap(eights[k]) ^ signs[k]) +% offsets[k] }
    for k in 0..4 { rows[count][k] = numbers[k] }
    for k in 0..4 { rows[count + 1][k] = numbers[4 + k] }
    count += 2
    at += 2 * Int(@size)
  }

  count
}

// Returns the numbers of a line that fits.
pub inline fn Layout.numbers(self, text: [u8], at: Size) -> Numbers {
  eights = @one.groups(text, at)
  var numbers = [0; 4]
  for k in 0..4 {
    numbers[k] = Int.wrap((eights[k] & 0xffff_ffff) * 100_000_000 +% eights[k + 4])
  }

  for k in 0..4 { numbers[k] = (numbers[k] ^ @signs[k]) +% @offsets[k] }
  numbers
}

const slot_bits = 10

// The layouts that were seen last, by a hash of where a line's digits are.
pub type Layouts { slots: List<u16?> = List.filled(1 << slot_bits, none), known: List<Layout> = [] }

pub fn Layouts.new() -> Layouts { Layouts {} }

inline fn slot_of(text: [u8], at: Size) -> Size {
  require at + row_size <= text.size

  ends = masks.bitmask_x64(k => text[at + k] == '\n') | (1 << 63)
  others = masks.bitmask_x64(k => text[at + k] -% '0' > 9) & (ends ^ (ends - 1))

  // The names of materials are told apart by their last eight bytes.
  word = if text[at] == 'u' {
    text.load_le64(at + max(ends.trailing_zeros() - 8, 0))
  } else {
    u64(text[at]) << 56
  }

  Int(((others +% word) *% 0x9e37_79b9_7f4a_7c15) >> (64 - slot_bits))
}

// Returns a layout that the line at `at` fits, if one is known.
pub inline fn Layouts.find(self, text: [u8], at: Size) -> read Layout? {
  layout = @known[try @slots[slot_of(text, at)]]
  if layout.fits(text, at) { layout } else { none }
}

// Remembers the valid line that's from `at` up to `end`.
pub simd fn Layouts.learn(edit self, text: [u8], at: Size, end: Size, kind: Kind) {
  layout = layout_of(text[at..end], kind) else return
  slot = slot_of(text, at)
  if @slots[slot] is some(index) {
    @known[index] = layout
  } else {
    @slots[slot] = u16(@known.size)
    @known.push(layout)
  }
}
