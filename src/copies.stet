// Saves COPY and COPY.positions.
import file_changes
import file_trees
import io
import ./failure { Failure }
import ./positions { Positions }
import ./signals { Shield }

pub data Copies { text: Path, positions: Path }

// Fails if saving them would replace or remove the file at `path`.
pub fn Copies.check_spares(self, path: Path) {
  saving(() => {
    // A save also removes the hidden draft that a killed one left.
    is_draft = io.real_path(path).cut_last('/').1 is some(name) and file_trees.is_unfinished(name)
    if is_draft or io.is_same_file(@text, path) or io.is_same_file(@positions, path) {
      fail Failure.same_file
    }
  })
}

// `fill` adds the text to a hidden draft. Neither file changes unless it succeeds.
pub fn Copies.save(
  self,
  positions: Positions,
  fill: fn(fn([u8]) fails io.Error) fails io.Error | Failure,
) {
  signals.with_shield(shield => saving(() => file_changes.save_by_writer(@text, draft => {
    fill(bytes => draft.add(bytes))
    draft.sync()  // so that a full disk can't leave the new list beside an old text
    save_positions(@positions, positions, edit shield)
  })))
}

fn save_positions(path: Path, positions: Positions, edit shield: Shield) {
  io.save_with(path, add => {
    for index in 0..positions.batch_count() {
      add(positions.batch(index).map(span => "MASKED {span.start} {span.size()}\n").join(""))
    }

    shield.raise()  // The list is replaced next, and then the text has to follow.
  })
}

fn saving(work: fn() fails io.Error | Failure) {
  work() catch io.Error(e) { fail Failure.cant_save(e.reason) }
}
