part of obj_writer

spec fn paint_of(material: Material, names: [List<u8>]) -> [u8] {
  number = material else return []
  names.get(number) else []
}

spec fn Writer.is_right(self) -> Bool {
  paint = paint_of(@material, @names)
  @at <= @text.size
    and shows(@text[..@at], @lines, @first_paint, paint)
    and paint == paint_after(@lines, @first_paint)
}

spec fn Writer.has_added(self, before: Writer, lines: [Line]) -> Bool {
  @is_right()
    and @lines == before.lines + lines
    and @first_paint == before.first_paint
    and @names == before.names
}

spec fn Writer.has_put(self, before: Writer, text: [u8]) -> Bool {
  before.at <= before.text.size
    and @at <= @text.size
    and @text[..@at] == before.text[..before.at] + text
}
