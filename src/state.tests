import ./model { usual_rules }

const chat = Key { user: "ann", name: "chat" }

type Start = Int where 0 <= it < 20
type Edits = List<(Start, List<Place>)>

fn offsets_in(spans: [Span]) -> List<Int> {
  spans.flat_map(span => List.filled_by(span.size(), index => span.start + index))
}

fn are_apart(spans: [Span]) -> Bool {
  every index in 1..spans.size { spans[index - 1].end < spans[index].start }
}

test "the tables agree with a plain list of places" (edits: Edits) {
  var state = State {}, plain = List.filled(20, Place.needed)
  before = state.open(Key { user: "ann", name: "before" }, 20, usual_rules)
  var upload = state.open(chat, 20, usual_rules)
  after = state.open(Key { user: "bo", name: "chat" }, 20, usual_rules)
  for (start, drawn) in edits {
    places = drawn.first_items(20 - start)
    state.set_places(chat, upload, start, places)
    upload = state.upload(chat) else panic("it's open")
    for index, place in places { plain[start + index] = place }

    expect state.places(upload, Span { start: 0, end: 20 }) == plain
    expect state.places(upload, Span { start, end: start + places.size }) == places

    needed = state.needed(upload)
    expect offsets_in(needed) == List.filled_by(20, at => at).filter(at => plain[at] is :needed)
    expect are_apart(needed) and are_apart(state.unwritten.all().under(upload.number).values())
  }

  for other in [before, after] { expect state.needed(other) == [Span { start: 0, end: 20 }] }
}

// An edge is a run of held digits.
fn count_gaps_and_edges(places: [Place]) -> Int {
  places
    .chunks_by(place => (place is :needed, place is :written))
    .count(run => run[0] is not :written)
}

// Records as many of `drawn` as fit in an upload of 20 bytes, and returns all of its places.
fn State.edit_chat(edit self, start: Start, drawn: [Place]) -> List<Place> {
  upload = @upload(chat) else panic("it's open")
  @set_places(chat, upload, start, drawn.first_items(20 - start))
  @places(upload, Span { start: 0, end: 20 })
}

// A request may have to change every row of an upload, so the quota has to bound them.
test "neither table has more rows than the upload has gaps and edges" (edits: Edits) {
  var state = State {}
  _ = state.open(chat, 20, usual_rules)
  for (start, drawn) in edits {
    places = state.edit_chat(start, drawn)
    expect state.unwritten.size() <= count_gaps_and_edges(places)
    expect state.held.size() <= count_gaps_and_edges(places)
  }
}

test "places that were worked out from an old state aren't recorded" {
  var state = State {}
  upload = state.open(chat, 2, usual_rules)
  state.set_places(chat, upload, 0, [:written, :needed])
  expect state.set_places(chat, upload, 0, [:needed, :written]) fails :try_later
}

test "deleting an upload drops its held digits, and leaves other uploads alone" {
  var state = State {}
  upload = state.open(chat, 2, usual_rules)
  other = state.open(Key { user: "bo", name: "chat" }, 2, usual_rules)
  state.set_places(chat, upload, 0, [:held('4'), :needed])
  state.delete(chat)
  state.remove_leftovers()
  expect not state.has_leftovers()
  expect state.held.size() == 0
  expect state.unwritten.all().keys() == [(other.number, 2)]
}

test "a deleted upload's rows go a batch at a time, and a new one with its name keeps its own" {
  edges = 2 * rows_per_removal + 1
  var state = State {}
  upload = state.open(chat, 2 * edges, usual_rules)
  places = List.filled_by(2 * edges, at => if at % 2 == 0 { Place.held('4') } else { :written })
  state.set_places(chat, upload, 0, places)
  state.delete(chat)
  again = state.open(chat, 2, usual_rules)
  for rows_left in [rows_per_removal + 1, 1, 0] {
    expect state.has_leftovers()
    state.remove_leftovers()
    expect state.held.size() == rows_left
      and state.unwritten.count_under(upload.number) == rows_left
  }

  expect not state.has_leftovers()
  expect state.needed(again) == [Span { start: 0, end: 2 }]
}

test "a user's quota of uploads doesn't affect another's" {
  var state = State {}
  _ = state.open(chat, 2, usual_rules)
  state.check_room_for_upload("ann", limit: 2)
  expect state.check_room_for_upload("ann", limit: 1) fails :too_many_uploads
  state.check_room_for_upload("an", limit: 1)
}

test "an upload that's too scattered only takes pieces at its first gap" {
  var state = State {}
  upload = state.open(chat, 1000, usual_rules)
  edge = List.filled(cards.reach, Place.held('0'))
  state.set_places(chat, upload, 0, edge + [Place.needed, Place.written])
  state.check_room_for_piece(upload, 500, limit: 3)
  expect state.check_room_for_piece(upload, 500, limit: 2) fails :too_scattered
  state.check_room_for_piece(upload, state.needed(upload)[0].start, limit: 2)
}

test "the quota is only met with that many gaps and edges, and always with three times as many" (
  edits: Edits,
) {
  var state = State {}
  upload = state.open(chat, 20, usual_rules)
  for (start, drawn) in edits {
    count = count_gaps_and_edges(state.edit_chat(start, drawn))
    beyond_first_gap = 1000
    state.check_room_for_piece(upload, beyond_first_gap, limit: count + 1)
    if count >= 3 {
      expect state.check_room_for_piece(
        upload,
        beyond_first_gap,
        limit: count / 3,
      ) fails :too_scattered
    }
  }
}
