// Where a route is read from.
import io

pub type Source =
  | named(Path, io.Stat?)         // This may be a pipe or a device, or may be missing.
  | redirected(io.File, io.Stat)  // Standard input, as by `< file`.
  | piped                         // Standard input, with no file to be seen behind it.

// With no path, it's standard input.
pub fn Source.open(path: Path?) -> Source {
  if path is some(name) { return :named(name, io.stat(name)) }
  file = io.open_stdin() else return :piped
  stat = file.stat()
  :redirected(file, stat)
}

pub fn Source.read_all(self) -> List<u8> {
  match self {
    :named(path, _) => io.reader(path).read_all()
    :redirected(file, _) => file.read_all()
    :piped => io.stdin().read_all()
  }
}

// Whether it's known to be this very file, under any name.
pub fn Source.is_same_file(self, other: io.Stat) -> Bool {
  match self {
    :named(_, some(stat)) | :redirected(_, stat) => stat.is_same_file(other)
    :named(_, none) | :piped => false
  }
}

// Whether the command line names it, and it's an ordinary file.
pub fn Source.is_named_file(self) -> Bool { self is :named(_, some(stat)) and stat.kind is :file }
