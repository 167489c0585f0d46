// FILE, which `send` only ever reads.
import file_details
import io
import unix
import ./failure { Failure }
import ./protocol { FileNumbers, Span }

pub type Transcript { path: Path, file: io.File, pub readonly opened_as: unix.Metadata }

pub fn Transcript.open(path: Path) -> Transcript {
  reading(() => {
    file = file_details.open_regular_file(path)
    opened_as = file_details.metadata_of(file)
    Transcript { path, file, opened_as }
  })
}

pub fn Transcript.read(self, span: Span) -> List<u8> {
  reading(() => @file.read_exact(span.start, span.size())) else fail Failure.differs
}

// Returns the numbers of the file that its path leads to now, and of the link there if it's one.
pub fn Transcript.numbers(self) -> List<FileNumbers> {
  var numbers = List<FileNumbers>()
  for follow in [true, false] {
    file = reading(() => file_details.metadata(@path, follow)) else continue
    numbers.push_unique(FileNumbers(file))
  }

  numbers
}

// Fails if it has been written or replaced since it was opened. Unlike the modification time,
// `changed` can't be put back.
pub fn Transcript.check_unchanged(self) {
  now = reading(() => file_details.metadata(@path, follow: true)) else fail Failure.differs
  is_unchanged = now.is_same_file(@opened_as)
    and (now.size, now.modified, now.changed)
      == (@opened_as.size, @opened_as.modified, @opened_as.changed)
  if not is_unchanged { fail Failure.differs }
}

// Returns the path with its links resolved, and the file that's there now.
pub fn locate(path: Path) -> (Text, unix.Metadata) {
  file =
    reading(() => file_details.metadata(path, follow: true)) else fail Failure.unreadable(:missing)
  (reading(() => io.real_path(path)), file)
}

fn reading<T: Owned>(work: fn() -> T fails io.Error) -> T {
  work() catch e { fail Failure.unreadable(e.reason) }
}
