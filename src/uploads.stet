// Carries out each request on an upload.
import server/rules
import ./cards { Rules }
import ./protocol { Offset, Span }
import ./state { Key, database }

// `rules` are for the uploads that are opened from now on.
pub data Uploads { rules: Rules }

// Starts or resumes an upload, and returns the spans that it needs.
pub fn Uploads.open(self, key: Key, size: Offset) -> List<Span> {
  upload = database.change(rules.no_caller(), (state, _) => state.open(key, size, @rules))
  database.state().needed(upload)
}
