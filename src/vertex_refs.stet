// How a face refers to a vertex, in 32 bits, until its block is resolved.
//
// A positive number counts from the top of the file. A core doesn't know yet how many vertices are
// above its block, so that number is kept as it is. A negative one counts back from the face, which
// gives an index in the block at once. That's kept plus `relative_mark`, to tell the two apart.
import ./geometry { max_count }
import ./layouts { Numbers }

pub type VertexRef = u32

// The lower half of a u32's range is for the file's numbers, and the upper half is for indexes.
const upper_half = 1 << 31

// This is the middle of the upper half, as an index is negative if its vertex is above the block.
const relative_mark = 3 << 30

// Every number and every index stays in its own half.
expect max_count < upper_half
expect upper_half <= relative_mark - max_count and relative_mark + max_count <= u32.max_value()

// `earlier` is how many of the block's vertices are above the face. Returns none if there can be no
// such vertex.
pub fn of(number: Int, earlier: Size) -> VertexRef? {
  if number == 0 or max(number.abs(), earlier) > max_count { return none }
  u32(if number < 0 { number + relative_offset(earlier) } else { number })
}

// What to add to each of a line's numbers to get what `of` would. `signs` are its layout's.
pub inline fn offsets(signs: Numbers, earlier: Size) -> Numbers {
  var added = [0; 4]
  for k in 0..4 { added[k] = signs[k] & relative_offset(earlier) }
  added
}

inline fn relative_offset(earlier: Size) -> Int { relative_mark + earlier }

// The vertex's number in the file, unless the face counted back to it.
pub fn file_number(vertex: VertexRef) -> Size? {
  if vertex <= max_count { vertex } else { none }
}

// The vertex's index in a block whose first vertex has this number in the file. For a vertex that's
// above the block, it wraps around to more than any block has.
pub inline fn index(vertex: VertexRef, first_number: u32) -> u32 {
  vertex -% if vertex >= upper_half { relative_mark } else { first_number }
}
