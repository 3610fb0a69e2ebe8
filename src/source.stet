// An input that several cores can read at once, each from an offset of its own.
import io

// A pipe has no offsets, so what comes from one is kept in memory. A file's size and its Stat are
// from when it was opened.
pub type Source = file(io.File, Size, io.Stat) | memory(List<u8>)

pub fn open(path: Path) -> Source {
  file = io.open(path)
  opened = file.stat()
  if file.reader().size() is some(size) and size > 0 { return :file(file, size, opened) }
  :memory(file.into_reader().read_all())
}

pub fn Source.size(self) -> Size {
  match self {
    :file(_, size, _) => size
    :memory(bytes) => bytes.size
  }
}

// Whether the input is these bytes. For a file, it means that every read has agreed with them.
pub spec fn Source.holds(self, contents: [u8]) -> Bool {
  match self {
    :file(file, size, _) => size == contents.size and io.holds(file.name, contents)
    :memory(bytes) => bytes == contents
  }
}

pub fn Source.read_into(self, at: Size, edit into: [u8]) fails io.Error {
  require at + into.size <= @size()

  match self {
    :file(file, _, _) => if file.read_at(at, edit into) < into.size { fail file.error(:busy) }
    :memory(bytes) => into.copy_from(bytes[at..at + into.size])
  }
}

pub fn Source.read(self, at: Size, size: Size) -> List<u8> fails io.Error {
  require at + size <= @size()
  claim every contents: List<u8> {
    if succeeds and @holds(contents) { result == contents[at..at + size] }
  }

  match self {
    :file(file, _, _) => file.read_exact(at, size) else fail file.error(:busy)
    :memory(bytes) => copy bytes[at..at + size]
  }
}

// Whether the input has been written to since it was opened, as far as its size and its time show.
pub fn Source.has_changed(self) -> Bool fails io.Error {
  self is :file(file, _, opened) and file.stat() != opened
}

// The failure for an input that changed while it was read.
pub fn Source.changed(self) -> io.Error {
  :file(file, _, _) = self else panic("bytes in memory don't change")
  file.error(:changed)
}
