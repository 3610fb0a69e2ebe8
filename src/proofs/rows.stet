part of rows

spec fn start_of(widths: [Width], column: Int) -> Int {
  decreases column
  claim 0 <= result <= 8 * max(column, 0)

  if column <= 0 {
    0
  } else {
    start_of(widths, column - 1) + (widths.get(column - 1) else 0)
  }
}

spec fn position(widths: [Width], index: Int, column: Int) -> Int {
  index * start_of(widths, widths.size) + start_of(widths, column)
}

spec fn stored(bytes: [u8], at: Int, width: Width) -> u64 {
  opaque
  if 0 <= at <= bytes.size - 8 { bytes.load_le64(at) & masks[width] } else { 0 }
}

// Whether a number is stored, and can't be changed by writing at `end` or later.
spec fn is_stored(bytes: [u8], at: Int, width: Width, distance: u64, end: Int) -> Bool {
  at + width <= end and stored(bytes, at, width) == distance
}

proof fn only_its_width_matters(a: [u8], b: [u8], at: Int, width: Width) {
  require a.size == b.size, every i in at..at + width { a.get(i) == b.get(i) }
  claim stored(a, at, width) == stored(b, at, width)
}

spec fn Rows.has_layout<n>(self, layout: Layout<n>) -> Bool {
  layout.stride == start_of(@widths, n) and every k in 0..n {
    layout.starts[k] == start_of(@widths, k) and layout.kept[k] == masks[@widths[k]]
  }
}
