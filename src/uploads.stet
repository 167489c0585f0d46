// Carries out each request on an upload.
//
// Files are synced before the state records what's in them. So after a crash they may hold more
// than the state says, which does no harm: it was all decided, and it's asked for and written
// again.
import error
import io
import tasks
import server/rules
import server/saved_state
import server/slots
import server/store
import ./cards { Rules }
import ./files { Files }
import ./protocol { FileNumbers, Name, Offset, Refusal, Span, Summary, Tag, Which }
import ./state { Key, Quotas, State, Upload, database }
import ./window { Window }

// `rules` are for the uploads that are opened from now on.
pub data Uploads { data: Path, rules: Rules, quotas: Quotas }

// The upload that a user's request is for. With no tag, it's whichever has the key.
pub data Wanted { key: Key, tag: Tag? }

pub fn Wanted.new(user: Str, which: Which) -> Wanted {
  Wanted { key: Key { user, name: which.name }, tag: which.tag }
}

// Starts or resumes an upload, and returns the spans that it needs. With a tag, it only resumes
// one.
pub fn Uploads.open(self, wanted: Wanted, size: Offset, transcript_id: Name?) -> List<Span> {
  claim before State.needed(_, upload) {
    upload.size == size and upload.transcript_id == transcript_id
  }

  claim before Files.create(_, _) { wanted.tag is none }

  with_lock(wanted.key, () => {
    upload = match latest(wanted.key) {
      some(earlier) if earlier.answers_to(wanted.tag) => @resume(wanted.key, size, transcript_id)
      none if wanted.tag is none =>
        @start(wanted.key, Files(@data, wanted.key), size, transcript_id)
      else => fail Refusal.unknown_upload
    }

    database.state().needed(upload)
  })
}

// Starts or resumes an upload unless that could change one of `spared`, and returns it with the
// spans that it needs.
pub fn Uploads.begin(
  self,
  key: Key,
  size: Offset,
  transcript_id: Name,
  spared: [FileNumbers],
) -> (Upload, List<Span>) {
  claim before State.needed(_, upload) {
    upload.size == size and upload.transcript_id == transcript_id
  }

  claim before Files.create(files, _) { Files.check_spares(files, spared) returned _ }

  with_lock(key, () => {
    files = Files(@data, key)
    files.check_spares(spared)
    upload = match latest(key) {
      some(_) => @resume(key, size, transcript_id)
      none => @start(key, files, size, transcript_id)
    }

    (upload, database.state().needed(upload))
  })
}

// Creates an upload's files, and then its record.
fn Uploads.start(self, key: Key, files: Files, size: Offset, transcript_id: Name?) -> Upload {
  database.state().check_room_for_upload(key.user, @quotas.uploads_per_user)
  files.create(size)
  database.change(rules.no_caller(), (state, _) => {
    // The lock is only on this name, so another upload may have taken the room meanwhile.
    state.check_room_for_upload(key.user, @quotas.uploads_per_user)
    state.open(key, size, @rules, transcript_id)
  }) catch e {
    // An upload that was saved after all needs its files.
    may_be_saved = e is error.Error(failure) and not failure.had_no_effect()
    if not may_be_saved { files.remove() }
    fail e
  }
}

// Returns the upload that has this key, if it has this size and id too.
fn Uploads.resume(self, key: Key, size: Offset, transcript_id: Name?) -> Upload {
  database.change(rules.no_caller(), (state, _) => state.open(key, size, @rules, transcript_id))
}

// It waits its turn, so that it doesn't miss an upload whose first OPEN is under way.
pub fn Uploads.tag(self, key: Key) -> Tag {
  with_lock(key, () => latest(key)?.tag else protocol.tag_of_no_upload)
}

pub fn Uploads.add_piece(self, wanted: Wanted, offset: Offset, piece: [u8]) {
  // If the window that was read is true to a transcript with this piece, so is the one that's
  // written.
  claim before Files.write_window(_, near) {
    last find(wanted) returned upload
      and last window_around(_, _, _) returned stored
      and every source: List<u8> {
        if stored.is_true_to(source, upload.rules) and appears_at(source, piece, offset) {
          near.is_true_to(source, upload.rules)
        }
      }
  }

  // No byte counts as written before it's synced.
  claim before State.set_places(_, _, _, start, places) {
    any Files.write_window(_, near) returned _ { near.start == start and near.places == places }
  }

  // The piece has no other way to the disk or the log.
  claim never uses files except [Files.read_window, Files.write_window, saved_state.Store]
  claim never uses Log except [saved_state.Database.change, slots.run_when_free]

  with_lock(wanted.key, () => {
    upload = find(wanted)
    database.state().check_room_for_piece(upload, offset, @quotas.spans_per_upload)
    files = Files(@data, wanted.key)
    var near = window_around(files, upload, upload.span(offset, piece.size))
    near.add(offset, piece, upload.rules)

    files.write_window(near)
    database.change(rules.no_caller(), (state, _) => {
      state.set_places(wanted.key, upload, near.start, near.places)
    })
  })
}

// Returns the masked text at `offset`, up to the first byte that hasn't been released.
pub fn Uploads.read(self, wanted: Wanted, offset: Offset, size: Size) -> List<u8> {
  with_lock(wanted.key, () => {
    upload = find(wanted)
    span = upload.span(offset, size)
    copy window_around(Files(@data, wanted.key), upload, span).released(span)
  })
}

pub type Ending = finished(positions: io.File) | incomplete(needed: List<Span>)

pub fn Uploads.finish(self, wanted: Wanted) -> Ending {
  claim before Files.save_positions(_, _) { last State.is_all_written(_, _) returned true }
  claim before Files.save_positions(_, _) { find(wanted) returned _ }
  claim before Files.save_positions(_, _) { Files.check_lengths returned _ }
  claim before Files.save_positions(_, _) { last Files.is_utf16(_, _) returned false }
  claim if succeeds and result is :finished(_) { Files.save_positions returned _ }

  with_lock(wanted.key, () => {
    upload = find(wanted)
    state = database.state()
    if not state.is_all_written(upload) { return Ending.incomplete(state.needed(upload)) }

    files = Files(@data, wanted.key)
    files.check_lengths(upload.size)
    if files.is_utf16(upload.size) { fail Refusal.utf16 }
    Ending.finished(files.save_positions(upload.size))
  })
}

// Succeeds even if there's no such upload, so that a second try removes what a crash left.
pub fn Uploads.delete(self, wanted: Wanted) {
  // It has to work when memory is short, so it only takes out a few rows at a time.
  claim before store.Table.remove_range(_, _, limit) { limit <= 500 }

  // With a tag, it leaves any other upload and its files alone.
  claim before remove_record(deleted) {
    deleted == wanted.key
      and last latest(wanted.key) returned found
      and is_gone_or_tagged(found, wanted.tag)
  }

  claim before Files.remove(_) {
    last latest(wanted.key) returned found and is_gone_or_tagged(found, wanted.tag)
  }

  with_lock(wanted.key, () => {
    if latest(wanted.key) is some(upload) and not upload.answers_to(wanted.tag) { return }

    remove_record(wanted.key)
    Files(@data, wanted.key).remove()
  })

  // This also finishes any earlier delete that was cut off.
  while database.state().has_leftovers() {
    database.change(rules.no_caller(), (state, tx) => {
      tx.allow_when_full()
      state.remove_leftovers()
    })
  }
}

fn remove_record(key: Key) {
  database.change(rules.no_caller(), (state, tx) => {
    tx.allow_when_full()
    state.delete(key)
  })
}

// It takes no locks, so it doesn't wait for a long OPEN or FINISH.
pub fn Uploads.list(self, user: Str) -> List<Summary> {
  claim before State.upload(_, key) { key.user == user }

  var summaries = List<Summary>()
  for name in database.state().names(user) {
    // Scattered uploads take a while to add up, and others may change or delete them meanwhile.
    if not tasks.yield_now() { fail Refusal.try_later }
    state = database.state()
    upload = state.upload(Key { user, name }) else continue
    needed = state.needed(upload).sum(span => span.size())
    summaries.push(Summary { name, size: upload.size, needed, transcript_id: upload.transcript_id })
  }

  summaries
}

spec fn is_gone_or_tagged(found: Upload?, tag: Tag?) -> Bool {
  if found is some(upload) and tag is some(wanted) { upload.tag == wanted } else { true }
}

// Returns the upload for a request that only works on one that's there. It's quick, but it can miss
// a change that seemed to fail and is still saving. Where that would matter, use `latest`.
fn find(wanted: Wanted) -> Upload {
  claim if succeeds and wanted.tag is some(tag) { result.tag == tag }

  upload = database.state().upload(wanted.key) else fail Refusal.unknown_upload
  if not upload.answers_to(wanted.tag) { fail Refusal.unknown_upload }
  upload
}

// Returns the upload that has this key, for a request that creates or removes its files, or gives
// out its tag. Asking in a change takes account of any earlier one that's still saving.
fn latest(key: Key) -> Upload? {
  database.change(rules.no_caller(), (state, tx) => {
    tx.allow_when_full()  // A delete asks too.
    state.upload(key)
  })
}

fn window_around(files: Files, upload: Upload, piece: Span) -> Window {
  span = window.span_around(piece, upload.size)
  files.read_window(upload.size, span, database.state().places(upload, span))
}

// Requests on one upload take turns, since each piece is judged by what its neighbors left.
fn with_lock<T, E>(key: Key, work: fn() -> T fails E) -> T fails E | Refusal {
  slots.run_when_free("{key.user}/{key.name}", () => 1, 30s, work) else fail Refusal.try_later
}
