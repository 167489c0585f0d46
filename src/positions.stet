// The positions that FINISH listed. A long list goes in a temporary file, a batch at a time, so
// that memory doesn't grow with the number of cards.
import io
import settings
import ./failure { Failure }
import ./protocol { Offset, Span }

const bytes_per_position = 16

pub type Positions {
  batch_size: Size,
  file: io.File? = none,  // It has no name, so it can't be left behind.
  saved_batches: Size = 0,
  last_batch: List<Span> = [],
}

pub fn Positions.new(batch_size: Size = 16_384) -> Positions { Positions { batch_size } }

pub fn Positions.count(self) -> Int { @saved_batches * @batch_size + @last_batch.size }

pub fn Positions.batch_count(self) -> Int { @saved_batches + 1 }

// It has to come after all those that were added before it.
pub fn Positions.add(edit self, position: Span) {
  if @last_batch.size == @batch_size {
    @save_batch() catch io.Error(e) { fail Failure.temp_file(e.reason) }
  }

  @last_batch.push(position)
}

fn Positions.save_batch(edit self) {
  var bytes = List<u8>()
  for position in @last_batch {
    bytes.put_le64(u64(position.start))
    bytes.put_le64(u64(position.end))
  }

  if @file is none { @file = create_unnamed_file() }
  @file?.add(bytes)
  @saved_batches += 1
  @last_batch.clear()
}

// `load` adds just this name to the program's limits. Listing the whole temporary folder in
// package.stet would give it to the server too.
fn create_unnamed_file() -> io.File {
  path = settings.load(() => {
    folder = if Env.get("TMPDIR") is some(given) and given != "" { "{given}" } else { "/tmp" }
    Path.read("{folder}/seams-{Random.below(1 << 62)}")
  }) else panic("it isn't empty, and has no zero byte")

  file = io.create_new(path, replacing: none)
  as_cleanup(() => io.remove(path, durable: false))
  file
}

pub fn Positions.batch(self, index: Size) -> List<Span> {
  require index < @batch_count()

  if index == @saved_batches { return @last_batch }
  file = @file else panic("a batch has been saved")
  size = @batch_size * bytes_per_position
  bytes = file.read_exact(index * size, size) catch e { fail Failure.temp_file(e.reason) }
  (bytes else panic("nothing else can reach the file")).chunks(bytes_per_position)
    .map(pair => Span { start: offset_at(pair, 0), end: offset_at(pair, 8) })
}

fn offset_at(bytes: [u8], at: Size) -> Offset { Int(bytes.le64(at) else panic("it's whole")) }

// Follows a text that's read in order.
pub type Cursor { pub readonly nearby: List<Span>, batches_read: Size }

pub fn Cursor.new() -> Cursor { Cursor { nearby: [], batches_read: 0 } }

// Afterward `nearby` has all the positions that overlap `span`, and up to a batch of later ones.
pub fn Cursor.move_to(edit self, positions: Positions, span: Span) {
  @nearby.retain(position => position.end > span.start)
  while @batches_read < positions.batch_count() {
    if @nearby.last() is some(last) and last.end >= span.end { return }
    @nearby.append(positions.batch(@batches_read))
    @batches_read += 1
  }
}
