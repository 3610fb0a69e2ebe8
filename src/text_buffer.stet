// Text that's written straight into room made beforehand, with numbers eight digits at a time.
// Each `put` function takes the offset to write at, and returns the offset after what it wrote.

// The room that a number needs. The bytes after its digits may be overwritten, up to this many in
// all.
pub const number_room = 20

// Each number below 10,000 as four digits from 0 to 9, one in each byte, with the first one lowest.
const quads: List<u32> = List.filled_by(10_000, n => {
  u32((n / 1000) | ((n / 100 % 10) << 8) | ((n / 10 % 10) << 16) | ((n % 10) << 24))
})

const zeros: u64 = 0x3030_3030_3030_3030
const nine_digits: u64 = 100_000_000

// Grows `text` a few pages at a time, so that little is cleared and then left unused.
pub inline fn make_room(edit text: List<u8>, at: Size, room: Size) {
  if text.size < at + room { text.grow_to(at + room + 4096, 0) }
}

pub inline fn put_bytes(edit out: [u8], at: Size, bytes: [u8]) -> Size {
  out[at..at + bytes.size].copy_from(bytes)
  at + bytes.size
}

// Writes a space before each number, and a line feed after the last.
pub inline fn put_three(edit out: [u8], from: Size, numbers: [Int; 3]) -> Size {
  var at = put_spaced(edit out, from, numbers[0])
  at = put_spaced(edit out, at, numbers[1])
  at = put_spaced(edit out, at, numbers[2])
  out[at] = '\n'
  at + 1
}

inline fn put_spaced(edit out: [u8], at: Size, number: Int) -> Size {
  out[at] = ' '
  put_number(edit out, at + 1, number)
}

// Writes numbers that mostly differ from the one before only in their last four digits. `text` has
// a space and the digits before those, and `base` is the least number that begins with them.
pub type Column { base: Int, text: u64, size: Int where 0 <= it <= 8 }

pub fn Column.new() -> Column { Column.around(10_000) }

inline fn Column.around(number: Int) -> Column {
  upper = number / 10_000
  digits = eight_digits(u64(upper))
  leading_zeros = digits.trailing_zeros() / 8
  text = (((digits | zeros) >> (8 * leading_zeros)) << 8) | ' '
  Column { base: upper * 10_000, text, size: 9 - leading_zeros }
}

// Writes a space and the number.
pub inline fn Column.put(edit self, edit out: [u8], at: Size, number: Int) -> Size {
  var lower = u64.wrap(number -% @base)
  if lower >= 10_000 {
    if not 10_000 <= number < 100_000_000_000 { return put_spaced(edit out, at, number) }
    self = Column.around(number)
    lower = u64(number) % 10_000
  }

  out.store_le64(at, @text)
  out.store_le32(at + @size, quads[Int(lower)] | u32.wrap(zeros))
  at + @size + 4
}

pub inline fn put_number(edit out: [u8], from: Size, number: Int) -> Size {
  var at = from, size = u64.wrap(number)
  if size < nine_digits { return put_short(edit out, at, size) }
  if number < 0 {
    out[at] = '-'
    (at, size) = (at + 1, 0 -% size)
    if size < nine_digits { return put_short(edit out, at, size) }
  }

  high = size / nine_digits
  if high < nine_digits {
    at = put_short(edit out, at, high)
  } else {
    at = put_short(edit out, at, high / nine_digits)
    at = put_eight(edit out, at, high % nine_digits)
  }

  put_eight(edit out, at, size % nine_digits)
}

inline fn put_short(edit out: [u8], at: Size, number: u64) -> Size {
  digits = eight_digits(number)
  leading_zeros = (digits | (1 << 56)).trailing_zeros() / 8
  out.store_le64(at, (digits | zeros) >> (8 * leading_zeros))
  at + 8 - leading_zeros
}

inline fn put_eight(edit out: [u8], at: Size, number: u64) -> Size {
  out.store_le64(at, eight_digits(number) | zeros)
  at + 8
}

inline fn eight_digits(number: u64) -> u64 {
  require number < nine_digits

  u64(quads[Int(number / 10_000)]) | (u64(quads[Int(number % 10_000)]) << 32)
}
