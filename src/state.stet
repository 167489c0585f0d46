// What the server knows about each upload, apart from its files.
import server/saved_state
import server/store
import ./cards { Rules }
import ./protocol { Name, Offset, Refusal, Span, Tag }
import ./window { Place }

// These quotas keep one client from filling the server's memory by mistake.
pub data Quotas { uploads_per_user: Int = 10_000, spans_per_upload: Int = 100_000 }

const rows_per_removal = 500

// Each user has their own names.
pub data Key { user: Text, name: Name }
pub Key is Ordered

pub data Upload {
  number: Int,  // its key in the tables of spans and edges, which no client sees
  size: Offset,
  rules: Rules,  // They're fixed when it's opened, so that all its pieces are judged alike.
  revision: Int = 0,  // how many pieces have been recorded
  transcript_id: Name? = none,  // the client's label for the text, if it gave one
  tag: Tag = protocol.tag_of_older_upload,
}

pub Upload is store.Row { number as "id" }

// Whether a request that has this upload's name, and perhaps a tag, is for it.
pub fn Upload.answers_to(self, tag: Tag?) -> Bool { tag is none or tag == @tag }

// Returns the `size` bytes at `offset`, if they're all in the transcript.
pub fn Upload.span(self, offset: Offset, size: Size) -> Span {
  if offset + size > @size { fail Refusal.out_of_range }
  Span { start: offset, end: offset + size }
}

// A run of digits that are held in memory.
data Edge { start: Offset, digits: List<u8> }

fn Edge.end(self) -> Int { @start + @digits.size }

data UploadIndexes { user: store.Index<Text> }

UploadIndexes is store.Indexes<Key, Upload> {
  fn add_keys(edit self, key: Key, _upload: Upload) { @user.add(key.user) }
}

// Never save a piece's checksum here. With the masked text, it would give the digits away to
// anyone who tried them all.
pub type State {
  uploads: store.Table<Key, Upload, store.InMemory, UploadIndexes> = store.Table(),
  next_number: Int = 0,

  // The spans whose bytes are needed or held, by upload and end. No two of them touch.
  unwritten: store.Table<(Int, Int), Span> = store.Table(),

  // The held digits, by upload and end. No two edges touch. A restart empties this table, which is
  // all that it takes to make them needed again.
  held: store.Table<(Int, Int), Edge, store.Unsaved> = store.Table(),

  // The deleted uploads that may still have spans or edges, by number.
  deleted: store.Table<Int, Upload> = store.Table(),
}

pub State is store.Tables { next_number as "next_id" }

pub State is saved_state.Stored {
  fn rules(_before: State, _after: State, edit _tx: saved_state.Tx) {}
}

pub const database = saved_state.Database<State>.new()

pub fn State.upload(self, key: Key) -> Upload? { @uploads.get(key) }

// Returns the names of a user's uploads, in byte order.
pub fn State.names(self, user: Str) -> List<Name> {
  @uploads.all_with_key(it => it.user, user).keys().map(key => key.name)
}

pub fn State.check_room_for_upload(self, user: Str, limit: Int) {
  if @uploads.count_by(it => it.user, user) >= limit { fail Refusal.too_many_uploads }
}

// An upload that's too scattered still takes pieces at its first gap, so it can always be finished.
// Held digits may come before that gap, but only within reach of it.
pub fn State.check_room_for_piece(self, upload: Upload, offset: Offset, limit: Int) {
  // One unwritten span can have any number of edges in it, with gaps between them.
  if max(@unwritten.count_under(upload.number), @held.count_under(upload.number)) < limit { return }
  first = @unwritten.all().under(upload.number).limit(1).values()[0]
  if offset > first.start + cards.reach { fail Refusal.too_scattered }
}

// Starts an upload, unless it has been started already.
pub fn State.open(
  edit self,
  key: Key,
  size: Offset,
  rules: Rules,
  transcript_id: Name? = none,
) -> Upload {
  // It never resumes another transcript's upload.
  claim if succeeds {
    result.size == size and result.transcript_id == transcript_id
  }

  claim if succeeds and (old self).upload(key) is some(earlier) { result == earlier }

  if @uploads.get(key) is some(earlier) {
    if earlier.size != size { fail Refusal.other_size }
    if earlier.transcript_id != transcript_id { fail Refusal.other_transcript }
    return earlier
  }

  upload = Upload { number: @next_number, size, rules, transcript_id, tag: protocol.draw_tag() }
  @next_number += 1
  @uploads.insert(key, upload)
  if size > 0 {
    @unwritten.insert((upload.number, size), Span { start: 0, end: size })
  }

  upload
}

// Its spans and edges stay until `remove_leftovers` has removed them.
pub fn State.delete(edit self, key: Key) {
  upload = @uploads.get(key) else return
  @uploads.remove(key)
  @deleted.insert(upload.number, upload)
}

pub fn State.has_leftovers(self) -> Bool { @deleted.size() > 0 }

// Removes some of the spans and edges of a deleted upload.
pub fn State.remove_leftovers(edit self) {
  number = @deleted.all().limit(1).keys().first() else return
  _ = @unwritten.remove_range(:under(number), rows_per_removal)
  _ = @held.remove_range(:under(number), rows_per_removal)
  if @unwritten.count_under(number) + @held.count_under(number) == 0 { @deleted.remove(number) }
}

pub fn State.is_all_written(self, upload: Upload) -> Bool {
  @unwritten.count_under(upload.number) == 0
}

// Returns the spans that the client still has to send, in order.
pub fn State.needed(self, upload: Upload) -> List<Span> {
  var needed = List<Span>()
  for row in @unwritten.all().under(upload.number) {
    span = row.value()
    var start = span.start
    for edge in @edges_touching(upload, span) {
      append(edit needed, Span { start, end: edge.start })
      start = edge.end()
    }

    append(edit needed, Span { start, end: span.end })
  }

  needed
}

// Returns where each byte of `span` is.
pub fn State.places(self, upload: Upload, span: Span) -> List<Place> {
  var places = List.filled(span.size(), Place.written)
  for unwritten in @unwritten_touching(upload, span) {
    for offset in max(unwritten.start, span.start)..min(unwritten.end, span.end) {
      places[offset - span.start] = :needed
    }
  }

  for edge in @edges_touching(upload, span) {
    for offset in max(edge.start, span.start)..min(edge.end(), span.end) {
      places[offset - span.start] = :held(edge.digits[offset - edge.start])
    }
  }

  places
}

// Records where the bytes from `start` on are now. `upload` is as it was when their old places were
// read, which may be out of date if a change that seemed to fail was saved after all.
pub fn State.set_places(edit self, key: Key, upload: Upload, start: Offset, places: [Place]) {
  if @uploads.get(key) != upload { fail Refusal.try_later }
  @uploads.put(key, Upload { ..upload, revision: upload.revision + 1 })
  @set_unwritten(upload, start, places)
  @set_held(upload, start, places)
}

fn State.set_unwritten(edit self, upload: Upload, start: Offset, places: [Place]) {
  span = Span { start, end: start + places.size }
  earlier = @unwritten_touching(upload, span)
  for each in earlier { @unwritten.remove((upload.number, each.end)) }

  // The first and last of the earlier spans may reach beyond these bytes.
  var spans = List<Span>()
  if earlier.first() is some(first) and first.start < span.start {
    append(edit spans, Span { start: first.start, end: span.start })
  }

  for index, place in places {
    offset = start + index
    if place is not :written { append(edit spans, Span { start: offset, end: offset + 1 }) }
  }

  if earlier.last() is some(last) and last.end > span.end {
    append(edit spans, Span { start: span.end, end: last.end })
  }

  for each in spans { @unwritten.insert((upload.number, each.end), each) }
}

fn State.set_held(edit self, upload: Upload, start: Offset, places: [Place]) {
  span = Span { start, end: start + places.size }
  earlier = @edges_touching(upload, span)
  for each in earlier { @held.remove((upload.number, each.end())) }

  // The first and last of the earlier edges may reach beyond these bytes.
  var edges = List<Edge>()
  if earlier.first() is some(first) and first.start < span.start {
    append_digits(edit edges, first.start, first.digits.first_items(span.start - first.start))
  }

  for index, place in places {
    if place is :held(digit) { append_digits(edit edges, start + index, [digit]) }
  }

  if earlier.last() is some(last) and last.end() > span.end {
    append_digits(edit edges, span.end, last.digits.last_items(last.end() - span.end))
  }

  for each in edges { @held.insert((upload.number, each.end()), each) }
}

// Returns the edges that overlap `span` or lie right beside it.
fn State.edges_touching(self, upload: Upload, span: Span) -> List<Edge> {
  var found = List<Edge>()
  for row in @held.all().under(upload.number).from((upload.number, span.start)) {
    edge = row.value()
    if edge.start > span.end { break }
    found.push(edge)
  }

  found
}

// Returns the unwritten spans that overlap `span` or lie right beside it.
fn State.unwritten_touching(self, upload: Upload, span: Span) -> List<Span> {
  var found = List<Span>()
  for row in @unwritten.all().under(upload.number).from((upload.number, span.start)) {
    if row.value().start > span.end { break }
    found.push(row.value())
  }

  found
}

// Adds a span to the end of an ordered list, and joins it to the last one if they touch.
fn append(edit spans: List<Span>, span: Span) {
  if span.size() == 0 { return }
  if spans.last() is some(last) and last.end == span.start {
    spans[spans.size - 1] = Span { start: last.start, end: span.end }
  } else {
    spans.push(span)
  }
}

// Adds digits to the end of an ordered list of edges, as part of the last one if they touch it.
fn append_digits(edit edges: List<Edge>, start: Offset, digits: [u8]) {
  if edges.last()?.end() == start {
    edges[edges.size - 1].digits.extend(digits)
  } else {
    edges.push(Edge { start, digits: copy digits })
  }
}
