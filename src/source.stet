// The table's bytes, which any core can read from any offset.
import io

// A regular file is read a piece at a time, up to the size that it had when it was opened. Anything
// else, such as a pipe, is held in memory.
pub type Source = file(io.File, Size) | bytes(List<u8>)

// Opens standard input if there's no path.
pub fn open(path: Path?) -> Source {
  opened = if path is some(named) { some(io.open(named)) } else { io.open_stdin() }
  file = take opened else return :bytes(io.read_stdin())
  size = file.reader().size() else 0
  if size > 0 { :file(file, size) } else { :bytes(file.into_reader().read_all()) }
}

pub fn Source.size(self) -> Size {
  match self {
    :file(_, size) => size
    :bytes(all) => all.size
  }
}

// Whether the source has these bytes. A file has if every read so far has agreed with them.
pub spec fn Source.holds(self, input: [u8]) -> Bool {
  match self {
    :file(file, size) => size == input.size and io.holds(file.name, input)
    :bytes(all) => all == input
  }
}

// Returns the bytes from `start` up to `end`, or up to the source's own end if that's sooner.
pub fn Source.read(self, start: Size, end: Size) -> List<u8> {
  require start <= end, start <= @size()
  claim every input: List<u8> {
    if succeeds and @holds(input) { result == input[start..min(end, input.size)] }
  }

  count = min(end, @size()) - start
  match self {
    :file(file, _) => file.read_exact(start, count) else fail file.error(:busy)
    :bytes(all) => copy all[start..start + count]
  }
}
