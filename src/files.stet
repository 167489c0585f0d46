// An upload's files:
// - NAME.txt is the masked text, with zeros where nothing has been released.
// - NAME.marks has a bit for each of those bytes, which is set if the byte is within a card. It's a
//   file so that memory doesn't grow with the number of cards.
// - NAME.positions lists the cards, and appears once the upload is finished.
// - NAME.draft is that list while it's being written.
import file_details
import io
import ./protocol { FileNumbers, Offset, Refusal, Span, utf16_mark_size }
import ./state { Key }
import ./window { Place, Window }

const zeros_per_write = 4 << 20

pub type Files {
  all_users: Path,
  folder: Path,
  text: Path,
  marks: Path,
  positions: Path,
  draft: Path,
}

pub fn Files.new(data: Path, key: Key) -> Files {
  all_users: Path = "{data}/transcripts"
  folder: Path = "{all_users}/{key.user}"
  Files {
    all_users,
    folder,
    text: "{folder}/{key.name}.txt",
    marks: "{folder}/{key.name}.marks",
    positions: "{folder}/{key.name}.positions",
    draft: "{folder}/{key.name}.draft",
  }
}

// Fails if one of `spared` is at a name that this upload may write or remove.
pub fn Files.check_spares(self, spared: [FileNumbers]) {
  if spared.is_empty() { return }
  for path in [@text, @marks, @positions, @draft] {
    file = file_details.metadata(path, follow: false) else continue
    if spared.has(FileNumbers(file)) { fail Refusal.same_file }
  }
}

// Creates the files for a new upload, in place of any that a crash left under its name.
pub fn Files.create(self, size: Offset) {
  // If an earlier try made both folders and then failed, one call would only sync the inner one.
  io.make_folders(@all_users)
  io.make_folders(@folder)
  @remove()
  {
    create_zeros(@text, size)
    create_zeros(@marks, size.ceil_div(8))
  } catch failure {
    @remove()  // An upload that doesn't fit mustn't leave the disk full.
    fail failure
  }
}

// It works even if the request has been canceled. Only the last step syncs, so that a sync that
// fails can't keep a file from being removed.
pub fn Files.remove(self) {
  as_cleanup(() => {
    for path in [@positions, @draft, @text] { io.remove(path, durable: false) }
    io.remove(@marks)
  })
}

// The zeros are really written, where a sparse file would be quicker. If the first write to a block
// fails to sync, the block can stay lost however often it's written again. One that's already on
// the disk is mended when the client repeats its piece.
fn create_zeros(path: Path, size: Offset) {
  zeros = List.filled(min(size, zeros_per_write), u8(0))
  file = io.open_to_write(path)
  if Disk.free_space(file.handle) is :ok(free) and free < size { fail file.error(:full) }
  for offset in 0..size by zeros_per_write {
    file.write_at_yielding(offset, zeros.first_items(size - offset))
  }

  file.sync()
}

pub fn Files.read_window(
  self,
  transcript_size: Offset,
  span: Span,
  take places: List<Place>,
) -> Window {
  require span.start % 8 == 0, places.size == span.size()
  claim never uses files except [files.read]

  text = read_part(@text, span.start, span.size())
  bits = read_part(@marks, span.start / 8, span.size().ceil_div(8))
  marks = List.filled_by(span.size(), at => is_set(bits, at))
  Window { start: span.start, transcript_size, text, marks, places }
}

fn read_part(path: Path, offset: Offset, size: Offset) -> List<u8> {
  io.open(path).read_exact(offset, size) else fail io.error(path, :changed)
}

// Writes all of the window, even what seems to be there already, since bytes whose sync failed
// still read back. The text goes first, so a marked byte is always in the file.
pub fn Files.write_window(self, window: Window) {
  require window.start % 8 == 0
  require window.text.size % 8 == 0 or window.span().end == window.transcript_size

  // The files get this window and nothing else, and its marks only once its text is synced.
  claim never uses files except [write_part]
  claim if succeeds { write_part(@text, window.start, window.text) returned _ }
  claim before write_part(path, offset, bytes) {
    (path == @text and offset == window.start and bytes == window.text)
      or (path == @marks
        and offset == window.start / 8
        and are_packed(window.marks, bytes)
        and write_part(path: @text) returned _)
  }

  claim if succeeds and window.marks.has(true) { write_part(path: @marks) returned _ }

  write_part(@text, window.start, window.text)
  if window.marks.has(true) { write_part(@marks, window.start / 8, pack(window.marks)) }
}

fn write_part(path: Path, offset: Offset, bytes: [u8]) {
  claim never uses files except [io.open_to_write, io.File.write_at, io.File.sync]
  claim before io.open_to_write(opened) { opened == path }
  claim before io.File.write_at(_, at, written) { at == offset and written == bytes }
  claim before io.File.sync(_) { io.File.write_at returned _ }
  claim if succeeds { io.File.sync returned _ }

  file = io.open_to_write(path, create: false)
  file.write_at(offset, bytes)
  file.sync()
}

// Fails unless the text and the marks are as long as `create` made them.
pub fn Files.check_lengths(self, size: Offset) {
  if not (has_length(@text, size) and has_length(@marks, size.ceil_div(8))) { fail Refusal.damaged }
}

fn has_length(path: Path, length: Int) -> Bool {
  io.stat(path) is some(stat) and stat.kind is :file and stat.size == length
}

// Returns whether the text begins with one of UTF-16's byte order marks.
pub fn Files.is_utf16(self, size: Offset) -> Bool {
  size >= utf16_mark_size and protocol.is_utf16_mark(read_part(@text, 0, utf16_mark_size))
}

// Saves the list of positions, and opens the result. io.save_with would hide its draft under a name
// that `remove` doesn't know.
pub fn Files.save_positions(self, size: Offset) -> io.File {
  {
    @write_draft()
    @check_lengths(size)  // A long list takes a while, and a file could have been cut meanwhile.
    io.rename(@draft, @positions)
  } catch failure {
    as_cleanup(() => io.remove(@draft, durable: false))
    fail failure
  }

  io.open(@positions)
}

// Writes a line for each run of marks. Cards that overlap make one run.
fn Files.write_draft(self) {
  io.remove(@draft, durable: false)  // An earlier draft may have blocks whose sync failed.
  file = io.open_to_write(@draft, durable: false)
  var runs = Runs {}, size = 0
  io.open(@marks).read_with(bits => {
    lines = runs.add(bits)
    file.write_at(size, lines)
    size += lines.size
  })

  file.write_at(size, runs.add([0]))  // This ends a run that reaches the last bit.
  file.sync()
}

// Finds the runs of set bits in marks that are read a chunk at a time.
type Runs { offset: Int = 0, run_start: Int? = none }

// Returns the lines for the runs that end in this chunk.
fn Runs.add(edit self, bits: [u8]) -> Text {
  var lines = ""
  for index, byte in bits {
    if byte == 0 and @run_start is none { continue }
    for at in 8 * index..8 * index + 8 {
      if is_set(bits, at) {
        if @run_start is none { @run_start = @offset + at }
      } else if @run_start.take() is some(start) {
        protocol.add_masked_line(edit lines, start, @offset + at - start)
      }
    }
  }

  @offset += 8 * bits.size
  lines
}

fn is_set(bits: [u8], at: Size) -> Bool { (bits[at / 8] >> (at % 8)) & 1 == 1 }

spec fn are_packed(marks: [Bool], bits: [u8]) -> Bool {
  bits.size == marks.size.ceil_div(8) and every at in 0..8 * bits.size {
    ((bits[at / 8] >> (at % 8)) & 1 == 1) == (at < marks.size and marks[at])
  }
}

fn pack(marks: [Bool]) -> List<u8> {
  claim are_packed(marks, result)

  var bits = List.filled(marks.size.ceil_div(8), u8(0))
  for at, is_marked in marks {
    invariant every other in 0..8 * bits.size {
      is_set(bits, other) == (other < at and marks[other])
    }

    if is_marked { bits[at / 8] |= u8(1) << (at % 8) }
  }

  bits
}
