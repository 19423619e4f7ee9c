// The table's bytes, which any core can read from any offset.
import io

// A regular file is read a piece at a time, up to the size that it had when it was opened. Anything
// else, such as a pipe, is held in memory.
pub type Source = file(read io.File, Size) | bytes(List<u8>)

// A file's size or modification time changed between its opening and the end of its reading.
pub data Changed { name: Text }

// Calls `use` with the file's bytes, or with standard input's if there's no path. If a file changes
// meanwhile, this fails with `Changed`, whatever `use` made of it.
pub fn with_input<T: Owned, E>(path: Path?, use: fn(Source) -> T fails E) -> T {
  opened = if path is some(named) { some(io.open(named)) } else { io.open_stdin() }
  file = take opened else return use(:bytes(read_stdin()))
  before = file.stat()
  unless_changed(file.name, before, () => file.stat(), () => use(Source.of(file, before)))
}

fn Source.of(file: io.File, stat: io.Stat) -> Source {
  if stat.kind is :file and stat.size > 0 {
    :file(file, stat.size)
  } else {
    :bytes(file.reader().read_all())
  }
}

// This is usually a pipe, but may be a file that's partly read already or is open for writing too.
fn read_stdin() -> List<u8> {
  before = io.stat("/dev/stdin") else return io.read_stdin()
  unless_changed("standard input", before, () => io.stat("/dev/stdin"), () => io.read_stdin())
}

fn unless_changed<T: Owned, E>(
  name: Str,
  before: io.Stat,
  stat: fn() -> io.Stat? fails io.Error,
  read_it: fn() -> T fails E,
) -> T {
  found = read_it() catch failure {
    if has_changed(before, stat()) { fail Changed { name } }
    fail failure
  }

  if has_changed(before, stat()) { fail Changed { name } }
  found
}

// Only a regular file counts, since a named pipe's time changes with each write.
fn has_changed(before: io.Stat, now: io.Stat?) -> Bool {
  before.kind is :file and (now?.size != before.size or now?.modified != before.modified)
}

pub fn Source.size(self) -> Size {
  match self {
    :file(_, size) => size
    :bytes(all) => all.size
  }
}

// Whether the source has these bytes. A file has if every read so far has agreed with them.
pub spec fn Source.holds(self, input: [u8]) -> Bool {
  match self {
    :file(file, size) => size == input.size and io.holds(file.name, input)
    :bytes(all) => all == input
  }
}

// Returns the bytes from `start` up to `end`, or up to the source's own end if that's sooner.
pub fn Source.read(self, start: Size, end: Size) -> List<u8> {
  require start <= end, start <= @size()
  claim every input: List<u8> {
    if succeeds and @holds(input) { result == input[start..min(end, input.size)] }
  }

  count = min(end, @size()) - start
  match self {
    :file(file, _) => file.read_exact(start, count) else fail file.error(:busy)
    :bytes(all) => copy all[start..start + count]
  }
}
