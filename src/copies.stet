// Saves COPY and COPY.positions.
import file_changes
import file_details
import file_trees
import io
import tasks
import ./failure { Failure }
import ./positions { Positions }
import ./protocol
import ./signals { Shield }
import ./transcript

pub data Copies { text: Path, positions: Path }

// Fails if saving them would replace or remove the file at `path`.
pub fn Copies.check_spares(self, path: Path) {
  (real_path, file) = transcript.locate(path)

  // A save also removes the hidden draft that a killed one left.
  if real_path.cut_last('/').1 is some(name) and file_trees.is_unfinished(name) {
    fail Failure.same_file
  }

  saving(() => {
    for saved in [@text, @positions] {
      earlier = file_details.metadata(saved, follow: true) else continue
      if earlier.is_same_file(file) { fail Failure.same_file }
    }
  })
}

// `fill` adds the text to a hidden draft. Neither file changes unless it succeeds.
pub fn Copies.save(
  self,
  positions: Positions,
  fill: fn(fn([u8]) fails io.Error) fails io.Error | Failure,
) {
  signals.with_shield(shield => saving(() => file_changes.save_by_writer(@text, draft => {
    fill(bytes => draft.add(bytes))
    draft.sync()  // so that a full disk can't leave the new list beside an old text
    save_positions(@positions, positions, edit shield)
  })))
}

fn save_positions(path: Path, positions: Positions, edit shield: Shield) {
  io.save_with(path, add => {
    for index in 0..positions.batch_count() {
      // A long list takes more time than a signal leaves for removing the drafts.
      if not tasks.yield_now() { fail Failure.interrupted }
      var lines = ""
      for span in positions.batch(index) {
        protocol.add_masked_line(edit lines, span.start, span.size())
      }

      add(lines)
    }

    shield.raise()  // The list is replaced next, and then the text has to follow.
  })
}

// `work` mustn't use any other file, since its failures are all put down to the copies.
fn saving(work: fn() fails io.Error | Failure) {
  work() catch io.Error(e) { fail Failure.cant_save(e.reason) }
}
