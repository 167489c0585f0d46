// Proves what a whole upload comes to, whatever its pieces and failures. The server doesn't run
// this: here a window on all of the transcript stands for an upload's files and tables, and each
// piece takes the steps of Uploads.add_piece.
part of window

pub type Event = piece(offset: Offset, bytes: List<u8>, save: Save) | restart

// How far the saving of a piece's window got. If it stopped in a file, any of the bytes may have
// reached it, and the list says which.
pub type Save = stopped_in_text(List<Bool>) | stopped_in_marks(List<Bool>) | recorded

// Returns what a new upload holds after the events. It has only their pieces to go by, so the
// claims hold of every transcript that those could have come from.
pub fn upload(size: Offset, events: [Event], rules: Rules) -> Window {
  claim if succeeds { result.start == 0 and result.text.size == size }

  // No piece is refused, and each byte of the file is zero or else final.
  claim every source: List<u8> {
    if source.size == size and are_from(events, source) {
      succeeds
        and every at, byte in result.text { byte == 0 or byte == masked_byte(source, at, rules) }
    }
  }

  // It asks for every byte that never came, and for none that has come since the last restart.
  claim if succeeds {
    every at, place in result.places {
      if place is :needed { not has_come_since_restart(events, at) } else { has_come(events, at) }
    }
  }

  // Only digits within reach of a needed byte are held, so once nothing is needed, all is written.
  claim if succeeds { result.holds_only_edges() }
  claim if succeeds and not result.places.has(:needed) {
    every place in result.places { place is :written }
  }

  // The file and the marks then depend on the transcript alone.
  claim every source: List<u8> {
    if source.size == size
        and are_from(events, source)
        and succeeds
        and result.places.all(place => place is :written) {
      every at in 0..size {
        result.text[at] == masked_byte(source, at, rules)
          and result.marks[at] == cards.is_within_card(source, at, rules)
      }
    }
  }

  var whole = empty(size)
  for event in events {
    // The claims above come from these two facts, which every event keeps true.
    invariant whole.is_whole() and whole.holds_only_edges()
    invariant every source: List<u8> {
      if source.size == size and are_from(events, source) { whole.is_true_to(source, rules) }
    }

    match event {
      :piece(offset, bytes, save) => whole.add_nearby(offset, bytes, save, rules)
      :restart => whole.restart()
    }
  }

  whole
}

spec fn are_from(events: [Event], source: [u8]) -> Bool {
  every event in events {
    if event is :piece(offset, bytes, _) { appears_at(source, bytes, offset) }
  }
}

spec fn Event.brings(self, at: Int) -> Bool {
  self is :piece(offset, bytes, :recorded) and offset <= at < offset + bytes.size
}

spec fn has_come(events: [Event], at: Int) -> Bool {
  any event in events { event.brings(at) }
}

spec fn has_come_since_restart(events: [Event], at: Int) -> Bool {
  last = events.last() else return false
  last is not :restart
    and (last.brings(at) or has_come_since_restart(events[..events.size - 1], at))
}

spec fn Window.is_whole(self) -> Bool { @start == 0 and @text.size == @transcript_size }

// Returns a window on all of a transcript that hasn't begun to arrive.
fn empty(size: Offset) -> Window {
  Window {
    start: 0,
    transcript_size: size,
    text: List.filled(size, u8(0)),
    marks: List.filled(size, false),
    places: List.filled(size, Place.needed),
  }
}

fn Window.restart(edit self) {
  claim self == Window { ..old self, places: @places }
  claim every index, place in old @places {
    @places[index] == if place is :written { Place.written } else { Place.needed }
  }

  for edit place in @places {
    if place is :held(_) { place = :needed }
  }
}

// Adds a piece through a window on just the bytes around it.
fn Window.add_nearby(edit self, offset: Offset, piece: [u8], save: Save, rules: Rules) {
  proved require @is_whole() and @holds_only_edges()
  claim @follows(old self) and @holds_only_edges()
  claim every source: List<u8> {
    if (old self).is_true_to(source, rules) and appears_at(source, piece, offset) {
      succeeds and @is_true_to(source, rules)
    }
  }

  claim if succeeds {
    every at, place in @places {
      is_brought = save is :recorded and offset <= at < offset + piece.size
      (place is :needed) == ((old @places)[at] is :needed and not is_brought)
    }
  }

  if offset + piece.size > @transcript_size { fail Refusal.out_of_range }
  var near = @part(span_around(Span { start: offset, end: offset + piece.size }, @transcript_size))
  spec before = near
  prove every source: List<u8> {
    if @is_true_to(source, rules) { near.is_true_to(source, rules) }
  }

  near.add(offset, piece, rules)
  @save(near, save)

  proof margin_is_wide_enough(old self, self, before, near, save, offset, offset + piece.size)

  // However far the save got, the whole upload is still true to the transcript.
  prove every source: List<u8> {
    if (old self).is_true_to(source, rules) and appears_at(source, piece, offset) {
      @is_true_to(source, rules)
    }
  } by {
    saving_is_safe(old self, self, before, near, save, source, rules)
  }
}

fn Window.part(self, span: Span) -> Window {
  proved require @is_whole() and span.end <= @text.size
  claim result.is_part_of(self) and result.span() == span

  Span { start, end } = span
  Window {
    start,
    transcript_size: @transcript_size,
    text: copy @text[start..end],
    marks: copy @marks[start..end],
    places: copy @places[start..end],
  }
}

// Saves the text, then the marks and then the places, as far as `save` says.
fn Window.save(edit self, near: Window, save: Save) {
  require @start == 0 and near.span().end <= @text.size
  claim @is_saved_over(old self, near, save)

  for index in 0..near.text.size {
    at = near.start + index
    if save.has_text(index) { @text[at] = near.text[index] }
    if save.has_mark(index) { @marks[at] = near.marks[index] }
    if save is :recorded { @places[at] = near.places[index] }
  }
}

fn Save.has_text(self, index: Int) -> Bool {
  if self is :stopped_in_text(reached) { reached.get(index) == true } else { true }
}

fn Save.has_mark(self, index: Int) -> Bool {
  match self {
    :stopped_in_text(_) => false
    :stopped_in_marks(reached) => reached.get(index) == true
    :recorded => true
  }
}
