// A buffer that slides along a text, and holds some whole lines at a time.
import io
import ./layouts { row_size }
import ./obj_lines { byte_order_mark, is_blank_or_comment, without_return }
import ./source { Source }

// `text` has the input's bytes from `offset`, up to `filled`. The lines are from `start` up to
// `end`. Each ends with a line feed, even the input's last, and `row_size` more bytes can be loaded
// after them.
pub type Window {
  pub readonly text: List<u8> = [],
  pub readonly offset: Size = 0,
  pub readonly start: Size = 0,
  pub readonly end: Size = 0,
  filled: Size = 0,
  is_mid_line: Bool = false,
  step: Size,
}

// It reads `step` bytes at a time.
pub fn Window.new(step: Size) -> Window {
  require step > 0

  Window { step }
}

// Makes the next line the first that begins at or after `at`.
pub fn Window.seek(edit self, at: Size) {
  (@offset, @end, @filled, @is_mid_line) = (max(at - 1, 0), 0, 0, at > 0)
}

// Moves on to the next lines. Returns false if there are none that begin before `limit`.
pub fn Window.advance(edit self, input: Source, limit: Size) -> Bool fails io.Error {
  @text.copy_items(@end, 0, @filled - @end)
  (@offset, @filled, @start, @end) = (@offset + @end, @filled - @end, 0, 0)
  while @end == 0 {
    if @offset >= limit or (@is_mid_line and @offset + @filled >= limit) { return false }
    from = @filled
    @read_more(input)
    if @text[from..@filled].find_last('\n') is some(at) { @end = from + at + 1 }
  }

  if replace(edit @is_mid_line, false) {
    @start = @text.find_or_end('\n') + 1
  } else if @offset == 0 and @text[..@end].starts_with(byte_order_mark) {
    @start = byte_order_mark.size
  }

  true
}

fn Window.read_more(edit self, input: Source) fails io.Error {
  size = min(@step, input.size() - @offset - @filled)
  @text.grow_to(@filled + size + 1 + row_size, 0)
  if size > 0 {
    input.read_into(@offset + @filled, edit @text[@filled..@filled + size])
  } else {
    @text[@filled] = '\n'
  }

  @filled += max(size, 1)
}

// Whether the window has a last line that needs a line feed, and has none in the input. Such a line
// is alone in its window, since `advance` stops at any line feed before it adds one.
pub fn Window.is_cut_off(self, input: Source) -> Bool {
  @offset + @end > input.size() and not is_blank_or_comment(without_return(@text[@start..@end - 1]))
}

// Where the line at `at` begins in the input. The first line begins with any byte order mark.
pub fn Window.line_offset(self, at: Size) -> Size {
  if @offset == 0 and at == byte_order_mark.size and @text.starts_with(byte_order_mark) {
    0
  } else {
    @offset + at
  }
}
