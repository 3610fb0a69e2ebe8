// Text that's written straight into room made beforehand, with numbers eight digits at a time.
// Each `put` function takes the offset to write at, and returns the offset after what it wrote.

part proofs/text_buffer

// The room that a number needs. The bytes after its digits may be overwritten, up to this many in
// all.
pub const number_room = 20

// Each number below 10,000 as four digits from 0 to 9, one in each byte, with the first one lowest.
type DigitGroups { words: List<u32> }
  claim @words.size == 10_000 and every number, word in @words { has_digits(word, number) }

const digit_groups = DigitGroups()

fn DigitGroups.new() -> DigitGroups {
  DigitGroups { words: List.filled_by(10_000, number => digit_group(number)) }
}

fn digit_group(n: Int) -> u32 {
  require 0 <= n < 10_000
  claim has_digits(result, n)

  [u8(n / 1000), u8(n / 100 % 10), u8(n / 10 % 10), u8(n % 10)].load_le32(0)
}

const zeros: u64 = 0x3030_3030_3030_3030
const nine_digits: u64 = 100_000_000

// Grows `text` a few pages at a time, so that little is cleared and then left unused.
pub inline fn make_room(edit text: List<u8>, at: Size, room: Size) {
  if text.size < at + room { text.grow_to(at + room + 4096, 0) }
}

// Whether `out`, up to `end`, is what it was before up to `at`, and then the text.
pub spec fn has_put(out: [u8], end: Int, before: [u8], at: Int, text: [u8]) -> Bool {
  0 <= at <= end <= out.size and out.size == before.size and out[..end] == before[..at] + text
}

pub spec fn spaced(number: Int) -> List<u8> { " ".bytes + signed_decimal(number) }

pub inline fn put_bytes(edit out: [u8], at: Size, bytes: [u8]) -> Size {
  claim has_put(out, result, old out, at, bytes)

  out[at..at + bytes.size].copy_from(bytes)
  at + bytes.size
}

// Writes a space before each number, and a line feed after the last.
pub inline fn put_three(edit out: [u8], from: Size, numbers: [Int; 3]) -> Size {
  var at = put_spaced(edit out, from, numbers[0])
  at = put_spaced(edit out, at, numbers[1])
  at = put_spaced(edit out, at, numbers[2])
  out[at] = '\n'
  at + 1
}

inline fn put_spaced(edit out: [u8], at: Size, number: Int) -> Size {
  claim has_put(out, result, old out, at, spaced(number))

  out[at] = ' '
  put_number(edit out, at + 1, number)
}

// Writes numbers that mostly differ from the one before only in their last four digits. `text` has
// a space and the digits before those, and `base` is the least number that begins with them.
pub type Column { base: Int, text: u64, size: Int where 0 <= it <= 8 }
  claim 10_000 <= @base < 100_000_000_000 and @base % 10_000 == 0
  claim @size == spaced(@base / 10_000).size and has_bytes(@text, spaced(@base / 10_000))

pub fn Column.new() -> Column { Column.around(10_000) }

inline fn Column.around(number: Int) -> Column {
  proved require 10_000 <= number < 100_000_000_000

  upper = number / 10_000
  digits = eight_digits(u64(upper))
  leading_zeros = digits.trailing_zeros() / 8
  proof up_to_eight_digits(upper)
  proof shifting_drops_bytes(digits | zeros, eight(upper), leading_zeros)
  text = (((digits | zeros) >> (8 * leading_zeros)) << 8) | ' '
  proof after_a_space((digits | zeros) >> (8 * leading_zeros), decimal(upper))
  Column { base: upper * 10_000, text, size: 9 - leading_zeros }
}

// Writes a space and the number.
pub inline fn Column.put(edit self, edit out: [u8], at: Size, number: Int) -> Size {
  claim has_put(out, result, old out, at, spaced(number))

  var lower = u64.wrap(number -% @base)
  if lower >= 10_000 {
    if not 10_000 <= number < 100_000_000_000 { return put_spaced(edit out, at, number) }
    self = Column.around(number)
    lower = u64(number) % 10_000
  }

  prove number == @base + Int(lower)
    and number / 10_000 == @base / 10_000
    and number % 10_000 == lower
  proof four_more_digits(number)
  put_four(edit out, put_word(edit out, at, @text, @size), lower)
}

pub inline fn put_number(edit out: [u8], from: Size, number: Int) -> Size {
  claim has_put(out, result, old out, from, signed_decimal(number))

  var at = from, size = u64.wrap(number)
  if size < nine_digits { return put_short(edit out, at, size) }
  if number < 0 {
    out[at] = '-'
    (at, size) = (at + 1, 0 -% size)
    if size < nine_digits { return put_short(edit out, at, size) }
  }

  high = size / nine_digits
  prove size == number.abs()
  proof eight_more_digits(Int(size))
  proof eight_more_digits(Int(high))
  if high < nine_digits {
    at = put_short(edit out, at, high)
  } else {
    at = put_short(edit out, at, high / nine_digits)
    at = put_eight(edit out, at, high % nine_digits)
  }

  put_eight(edit out, at, size % nine_digits)
}

inline fn put_short(edit out: [u8], at: Size, number: u64) -> Size {
  claim has_put(out, result, old out, at, decimal(Int(number)))

  digits = eight_digits(number)
  leading_zeros = (digits | (1 << 56)).trailing_zeros() / 8
  proof up_to_eight_digits(Int(number))
  proof shifting_drops_bytes(digits | zeros, eight(Int(number)), leading_zeros)
  put_word(edit out, at, (digits | zeros) >> (8 * leading_zeros), 8 - leading_zeros)
}

inline fn put_eight(edit out: [u8], at: Size, number: u64) -> Size {
  claim has_put(out, result, old out, at, eight(Int(number)))

  put_word(edit out, at, eight_digits(number) | zeros, 8)
}

inline fn put_four(edit out: [u8], at: Size, number: u64) -> Size {
  claim has_put(out, result, old out, at, four(Int(number)))

  out.store_le32(at, four_digits(number) | u32.wrap(zeros))
  at + 4
}

// Keeps the word's lowest `size` bytes.
inline fn put_word(edit out: [u8], at: Size, word: u64, size: Size) -> Size {
  claim result == at + size and at + 8 <= out.size and out[..at] == (old out)[..at]
  claim every k in 0..8 { out[at + k] == byte_of(word, k) }

  out.store_le64(at, word)
  at + size
}

inline fn eight_digits(number: u64) -> u64 {
  require number < nine_digits
  claim has_bytes(result | zeros, eight(Int(number)))
  claim (result | (1 << 56)).trailing_zeros() / 8 == padding(Int(number))
  claim if number > 0 { result.trailing_zeros() / 8 == padding(Int(number)) }

  word = u64(four_digits(number / 10_000)) | (u64(four_digits(number % 10_000)) << 32)
  prove every k in 0..8 { byte_of(word, k) + '0' == eight(Int(number))[k] }
  prove every k in 0..padding(Int(number)) { byte_of(word, k) == 0 }
  prove number == 0 or byte_of(word, padding(Int(number))) != 0
  word
}

inline fn four_digits(number: u64) -> u32 {
  claim has_digits(result, Int(number))

  digit_groups.words[Int(number)]
}
