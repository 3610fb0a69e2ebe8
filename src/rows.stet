// A table of numbers that's kept in little memory. Each is stored as its distance from the least
// in its column, in as few bytes as the column needs.
import crc

pub type Rows<n> {
  pub readonly size: Size,
  pub readonly least: [Int; n],
  pub readonly most: [Int; n],
  widths: [Width; n],
  bytes: List<u8>,
}

pub Rows is Equal

type Width = u8 where it <= 8

const masks: List<u64> =
  List.filled_by(9, width => if width == 0 { 0 } else { u64.max_value() >> (64 - 8 * width) })

// Returns the table of `row(0)` to `row(size - 1)`.
pub inline fn filled_by<n>(size: Size, row: fn(Size) -> [Int; n]) -> Rows<n> {
  require size > 0

  var least = row(0), most = least
  for i in 1..size {
    numbers = row(i)
    for k in 0..n {
      (least[k], most[k]) = (min(least[k], numbers[k]), max(most[k], numbers[k]))
    }
  }

  var widths = [Width(0); n], stride: Size = 0
  for k in 0..n {
    widths[k] = u8(u64.wrap(most[k] -% least[k]).bit_width().ceil_div(8))
    stride += widths[k]
  }

  // Every number is stored and loaded as eight bytes, so the last needs that much room.
  var bytes = List.filled(size * stride + 8, u8(0)), at: Size = 0
  for i in 0..size {
    numbers = row(i)
    for k in 0..n {
      bytes.store_le64(at, u64.wrap(numbers[k] -% least[k]))
      at += widths[k]
    }
  }

  Rows { size, least, most, widths, bytes }
}

// Calls `visit` with the index and the numbers of each row from `from` up to `to`.
pub inline fn Rows.each<n>(self, from: Size, to: Size, visit: fn(Size, [Int; n])) {
  require from <= to <= @size

  var stride: Size = 0, starts = [0; n], kept = [u64(0); n]
  for k in 0..n {
    (starts[k], kept[k]) = (stride, masks[@widths[k]])
    stride += @widths[k]
  }

  for i in from..to {
    var numbers = @least
    for k in 0..n {
      numbers[k] +%= Int.wrap(@bytes.load_le64(i * stride + starts[k]) & kept[k])
    }

    visit(i, numbers)
  }
}

pub inline fn Rows.at<n>(self, index: Size) -> [Int; n] {
  var row = [0; n]
  @each(index, index + 1, (_, numbers) => { row = numbers })
  row
}

// Equal tables have the same hash.
pub fn Rows.hash<n>(self) -> u64 {
  var hash = u64(crc.crc32c(0, @bytes)) +% (u64(@size) <<% 32)
  for number in @least { hash = hash *% 0x9e37_79b9_7f4a_7c15 +% u64.wrap(number) }
  hash
}

test "any rows come back" (first: [Int; 3], others: List<[Int; 3]>) {
  all = [first][..] + others
  table = filled_by(all.size, i => all[i])
  expect List.filled_by(all.size, i => table.at(i)) == all
}

test "a column takes the bytes that its spread needs" {
  table =
    filled_by(2, i => [-7, 5_000_000_000 + 255 * i, 256 * i, [Int.min_value(), Int.max_value()][i]])
  expect table.widths == [0, 1, 2, 8] and table.at(1) == [-7, 5_000_000_255, 256, Int.max_value()]
}
