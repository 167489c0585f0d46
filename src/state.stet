// What the server knows about each upload, apart from its files.
import server/saved_state
import server/store
import ./protocol { Name, Offset, Refusal }

// Each user has their own names.
pub data Key { user: Text, name: Name }
pub Key is Ordered

pub data Upload { size: Offset }

pub type State { uploads: store.Table<Key, Upload> = store.Table() }

pub State is store.Tables

pub State is saved_state.Stored {
  fn rules(_before: State, _after: State, edit _tx: saved_state.Tx) {}
}

pub const database = saved_state.Database<State>.new()

// Starts an upload, unless it has been started already.
pub fn State.open(edit self, key: Key, size: Offset) {
  if @uploads.get(key) is some(upload) {
    if upload.size != size { fail Refusal.other_size }
    return
  }

  @uploads.insert(key, Upload { size })
}
