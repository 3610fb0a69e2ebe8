// A table of numbers that's kept in little memory. Each is stored as its distance from the least
// in its column, in as few bytes as the column needs.
part proofs/rows

import crc

pub type Rows<n> {
  pub readonly size: Size,
  pub readonly least: [Int; n],
  pub readonly most: [Int; n],
  widths: [Width; n],
  bytes: List<u8>,
}

pub Rows is Equal

type Width = u8 where it <= 8

const masks: List<u64> =
  List.filled_by(9, width => if width == 0 { 0 } else { u64.max_value() >> (64 - 8 * width) })

// The number in a row and a column.
pub spec fn Rows.cell<n>(self, index: Int, column: Int) -> Int {
  opaque

  claim Int.min_value() <= result <= Int.max_value()

  if not 0 <= column < n { return 0 }
  @least[column] +% Int.wrap(stored(@bytes, position(@widths, index, column), @widths[column]))
}

// Returns the table of `row(0)` to `row(size - 1)`.
pub inline fn filled_by<n>(size: Size, row: fn(Size) -> [Int; n]) -> Rows<n> {
  require size > 0
  claim result.size == size
  claim every i in 0..size {
    every k in 0..n { result.cell(i, k) == row(i)[k] }
  }

  var least = row(0), most = least
  for i in 1..size {
    invariant every j in 0..i {
      every k in 0..n { least[k] <= row(j)[k] <= most[k] }
    }

    numbers = row(i)
    for k in 0..n {
      (least[k], most[k]) = (min(least[k], numbers[k]), max(most[k], numbers[k]))
    }
  }

  var widths = [Width(0); n], stride: Size = 0
  for k in 0..n {
    widths[k] = width_of(distance(least[k], most[k]))
    stride += widths[k]
  }

  // Every number is stored and loaded as eight bytes, so the last needs that much room.
  var bytes = List.filled(size * stride + 8, u8(0)), at: Size = 0
  for i in 0..size {
    invariant at == position(widths, i, 0)
    invariant every j in 0..i {
      every c in 0..n {
        is_stored(bytes, position(widths, j, c), widths[c], distance(least[c], row(j)[c]), at)
      }
    }

    numbers = row(i)
    for k in 0..n {
      invariant at == position(widths, i, k)
      invariant every j in 0..i {
        every c in 0..n {
          is_stored(bytes, position(widths, j, c), widths[c], distance(least[c], row(j)[c]), at)
        }
      }

      invariant every c in 0..k {
        is_stored(bytes, position(widths, i, c), widths[c], distance(least[c], numbers[c]), at)
      }

      store(edit bytes, at, distance(least[k], numbers[k]))
      at += widths[k]
    }
  }

  Rows { size, least, most, widths, bytes }
}

inline fn distance(from: Int, to: Int) -> u64 {
  claim from +% Int.wrap(result) == to
  claim if from <= to { result == to - from }

  u64.wrap(to -% from)
}

inline fn width_of(spread: u64) -> Width {
  claim spread <= masks[result]

  u8(spread.bit_width().ceil_div(8))
}

inline fn store(edit bytes: [u8], at: Size, number: u64) {
  claim every width: Width {
    if number <= masks[width] { stored(bytes, at, width) == number }
  }

  claim every from in 0..at + 1 {
    every width: Width {
      if from + width <= at { stored(bytes, from, width) == stored(old bytes, from, width) }
    }
  } by {
    only_its_width_matters(bytes, old bytes, from, width)
  }

  bytes.store_le64(at, number)
}

// Calls `visit` with the index and the numbers of each row from `from` up to `to`.
pub inline fn Rows.each<n>(self, from: Size, to: Size, visit: fn(Int, [Int; n])) {
  require from <= to <= @size

  layout = @layout()
  for i in from..to { visit(i, @load(i, layout)) }
}

pub inline fn Rows.at<n>(self, index: Size) -> [Int; n] {
  require index < @size
  claim every k in 0..n { result[k] == @cell(index, k) }

  @load(index, @layout())
}

// How long a row is, and where each of its numbers starts and which bits it has.
data Layout<n> { stride: Size, starts: [Int; n], kept: [u64; n] }

inline fn Rows.layout<n>(self) -> Layout<n> {
  claim @has_layout(result)

  var stride: Size = 0, starts = [0; n], kept = [u64(0); n]
  for k in 0..n {
    (starts[k], kept[k]) = (stride, masks[@widths[k]])
    stride += @widths[k]
  }

  Layout { stride, starts, kept }
}

inline fn Rows.load<n>(self, index: Size, layout: Layout<n>) -> [Int; n] {
  proved require @has_layout(layout)
  claim every k in 0..n { result[k] == @cell(index, k) }

  var numbers = @least
  for k in 0..n {
    invariant every c in 0..n {
      numbers[c] == if c < k { @cell(index, c) } else { @least[c] }
    }

    word = @bytes.load_le64(index * layout.stride + layout.starts[k])
    numbers[k] +%= Int.wrap(word & layout.kept[k])
  }

  numbers
}

// Equal tables have the same hash.
pub fn Rows.hash<n>(self) -> u64 {
  var hash = u64(crc.crc32c(0, @bytes)) +% (u64(@size) <<% 32)
  for number in @least { hash = hash *% 0x9e37_79b9_7f4a_7c15 +% u64.wrap(number) }
  hash
}

test "any rows come back" (first: [Int; 3], others: List<[Int; 3]>) {
  all = [first][..] + others
  table = filled_by(all.size, i => all[i])
  expect List.filled_by(all.size, i => table.at(i)) == all
}

test "a column takes the bytes that its spread needs" {
  table =
    filled_by(2, i => [-7, 5_000_000_000 + 255 * i, 256 * i, [Int.min_value(), Int.max_value()][i]])
  expect table.widths == [0, 1, 2, 8] and table.at(1) == [-7, 5_000_000_255, 256, Int.max_value()]
}
