// Carries out each request on an upload.
//
// Files are synced before the state records what's in them. So after a crash they may hold more
// than the state says, which does no harm: it was all decided, and it's asked for and written
// again.
import error
import io
import tasks
import server/rules
import server/saved_state
import server/slots
import server/store
import ./cards { Rules }
import ./files { Files }
import ./protocol { FileNumbers, Name, Offset, Refusal, Span, Summary, Tag }
import ./state { Key, Quotas, State, Upload, database }
import ./window { Window }

// `rules` are for the uploads that are opened from now on.
pub data Uploads { data: Path, rules: Rules, quotas: Quotas }

// Starts or resumes an upload, and returns it with the spans that it needs. With a tag, it only
// resumes one.
pub fn Uploads.open(
  self,
  key: Key,
  tag: Tag?,
  size: Offset,
  transcript_id: Name?,
  spared: [FileNumbers] = [],
) -> (Upload, List<Span>) {
  claim before State.needed(_, upload) {
    upload.size == size and upload.transcript_id == transcript_id
  }

  // It makes no files for a request that has a tag, or in place of one that's to be spared.
  claim before Files.create(files, _) {
    tag is none and Files.check_spares(files, spared) returned _
  }

  with_lock(key, () => {
    files = Files(@data, key)
    files.check_spares(spared)

    earlier = latest(key)
    if tag is not none and earlier?.tag != tag { fail Refusal.unknown_upload }

    is_new = earlier is none
    if is_new {
      database.state().check_room_for_upload(key.user, @quotas.uploads_per_user)
      files.create(size)
    }

    upload = database.change(rules.no_caller(), (state, _) => {
      // The lock is only on this name, so another upload may have taken the room meanwhile.
      if is_new {
        state.check_room_for_upload(key.user, @quotas.uploads_per_user)
      }

      state.open(key, size, @rules, transcript_id)
    }) catch e {
      // An upload that was saved after all needs its files.
      may_be_saved = e is error.Error(failure) and not failure.had_no_effect()
      if is_new and not may_be_saved { files.remove() }
      fail e
    }

    (upload, database.state().needed(upload))
  })
}

// It waits its turn, so that it doesn't miss an upload whose first OPEN is under way.
pub fn Uploads.tag(self, key: Key) -> Tag {
  with_lock(key, () => latest(key)?.tag else protocol.tag_of_no_upload)
}

pub fn Uploads.add_piece(self, key: Key, tag: Tag?, offset: Offset, piece: [u8]) {
  // If the window that was read is true to a transcript with this piece, so is the one that's
  // written.
  claim before Files.write_window(_, near) {
    last find(key, tag) returned upload
      and last window_around(_, _, _) returned stored
      and every source: List<u8> {
        if stored.is_true_to(source, upload.rules) and appears_at(source, piece, offset) {
          near.is_true_to(source, upload.rules)
        }
      }
  }

  // No byte counts as written before it's synced.
  claim before State.set_places(_, _, _, start, places) {
    any Files.write_window(_, near) returned _ { near.start == start and near.places == places }
  }

  // The piece has no other way to the disk or the log.
  claim never uses files except [Files.read_window, Files.write_window, saved_state.Store]
  claim never uses Log except [saved_state.Database.change, slots.run_when_free]

  with_lock(key, () => {
    upload = find(key, tag)
    database.state().check_room_for_piece(upload, offset, @quotas.spans_per_upload)
    files = Files(@data, key)
    var near = window_around(files, upload, upload.span(offset, piece.size))
    near.add(offset, piece, upload.rules)

    files.write_window(near)
    database.change(rules.no_caller(), (state, _) => {
      state.set_places(key, upload, near.start, near.places)
    })
  })
}

// Returns the masked text at `offset`, up to the first byte that hasn't been released.
pub fn Uploads.read(self, key: Key, tag: Tag?, offset: Offset, size: Size) -> List<u8> {
  with_lock(key, () => {
    upload = find(key, tag)
    span = upload.span(offset, size)
    copy window_around(Files(@data, key), upload, span).released(span)
  })
}

pub type Ending = finished(positions: io.File) | incomplete(needed: List<Span>)

pub fn Uploads.finish(self, key: Key, tag: Tag?) -> Ending {
  claim before Files.save_positions(_, _) { last State.is_all_written(_, _) returned true }
  claim before Files.save_positions(_, _) { find(key, tag) returned _ }
  claim before Files.save_positions(_, _) { Files.check_lengths returned _ }
  claim before Files.save_positions(_, _) { last Files.is_utf16(_, _) returned false }
  claim if succeeds and result is :finished(_) { Files.save_positions returned _ }

  with_lock(key, () => {
    upload = find(key, tag)
    state = database.state()
    if not state.is_all_written(upload) { return Ending.incomplete(state.needed(upload)) }

    files = Files(@data, key)
    files.check_lengths(upload.size)
    if files.is_utf16(upload.size) { fail Refusal.utf16 }
    Ending.finished(files.save_positions(upload.size))
  })
}

// Succeeds even if there's no such upload, so that a second try removes what a crash left.
pub fn Uploads.delete(self, key: Key, tag: Tag?) {
  // It has to work when memory is short, so it only takes out a few rows at a time.
  claim before store.Table.remove_range(_, _, limit) { limit <= 500 }

  // With a tag, it leaves any other upload and its files alone.
  claim before remove_record(deleted) {
    deleted == key and last latest(key) returned found and is_gone_or_tagged(found, tag)
  }

  claim before Files.remove(_) {
    last latest(key) returned found and is_gone_or_tagged(found, tag)
  }

  with_lock(key, () => {
    if latest(key) is some(upload) and not upload.answers_to(tag) { return }

    remove_record(key)
    Files(@data, key).remove()
  })

  // This also finishes any earlier delete that was cut off.
  while database.state().has_leftovers() {
    database.change(rules.no_caller(), (state, tx) => {
      tx.allow_when_full()
      state.remove_leftovers()
    })
  }
}

fn remove_record(key: Key) {
  database.change(rules.no_caller(), (state, tx) => {
    tx.allow_when_full()
    state.delete(key)
  })
}

// It takes no locks, so it doesn't wait for a long OPEN or FINISH.
pub fn Uploads.list(self, user: Str) -> List<Summary> {
  claim before State.upload(_, key) { key.user == user }

  var summaries = List<Summary>()
  for name in database.state().names(user) {
    // Scattered uploads take a while to add up, and others may change or delete them meanwhile.
    if not tasks.yield_now() { fail Refusal.try_later }
    state = database.state()
    upload = state.upload(Key { user, name }) else continue
    needed = state.needed(upload).sum(span => span.size())
    summaries.push(Summary { name, size: upload.size, needed, transcript_id: upload.transcript_id })
  }

  summaries
}

spec fn is_gone_or_tagged(found: Upload?, tag: Tag?) -> Bool {
  if found is some(upload) and tag is some(wanted) { upload.tag == wanted } else { true }
}

fn find(key: Key, tag: Tag?) -> Upload {
  claim if succeeds and tag is some(wanted) { result.tag == wanted }

  upload = database.state().upload(key) else fail Refusal.unknown_upload
  if not upload.answers_to(tag) { fail Refusal.unknown_upload }
  upload
}

// Asking in a change takes account of any earlier one that seemed to fail and is still saving.
fn latest(key: Key) -> Upload? {
  database.change(rules.no_caller(), (state, tx) => {
    tx.allow_when_full()  // A delete asks too.
    state.upload(key)
  })
}

fn window_around(files: Files, upload: Upload, piece: Span) -> Window {
  span = window.span_around(piece, upload.size)
  files.read_window(upload.size, span, database.state().places(upload, span))
}

// Requests on one upload take turns, since each piece is judged by what its neighbors left.
fn with_lock<T, E>(key: Key, work: fn() -> T fails E) -> T fails E | Refusal {
  slots.run_when_free("{key.user}/{key.name}", () => 1, 30s, work) else fail Refusal.try_later
}
