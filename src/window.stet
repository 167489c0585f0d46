// Adds a piece to the stretch of a transcript around it, and decides what can be written to disk.
part window_spec, window_lemmas, whole_upload, whole_upload_lemmas

import ./cards { Cell, Rules, Verdict }
import ./protocol { Offset, Refusal, Span }

const mask: u8 = '*'

// Where one byte of a transcript is.
pub type Place =
  | needed    // It hasn't arrived, or it was lost in a restart.
  | held(u8)  // It's in memory, because it's a digit of a possible card.
  | written   // It's in the file, or its mask is.

// The three lists have an item for each byte from `start` on. A held digit may be masked in `text`
// already, if it's in one card and another that overlaps it is still possible.
pub data Window {
  start: Offset,
  transcript_size: Offset,
  text: List<u8>,     // what the file has, which is zeros until something is released
  marks: List<Bool>,  // whether the byte is within a card that has been found
  places: List<Place>,
}
  where marks.size == text.size
    and places.size == text.size
    and start + text.size <= transcript_size

// Returns the stretch that a piece's window has to cover. That's the bytes whose verdict the piece
// can change, and those that their verdicts depend on. It's widened to multiples of 8,
// because marks are stored eight to a byte.
pub fn span_around(piece: Span, transcript_size: Offset) -> Span {
  require piece.end <= transcript_size
  claim never panics
  claim result.start <= max(piece.start - 2 * cards.reach, 0)
  claim min(piece.end + 2 * cards.reach, transcript_size) <= result.end <= transcript_size

  margin = 2 * cards.reach
  Span {
    start: max(piece.start - margin, 0) / 8 * 8,
    end: min((piece.end + margin).round_up(8), transcript_size),
  }
}

pub fn Window.span(self) -> Span { Span { start: @start, end: @start + @text.size } }

// Returns the masked text of `span`, which lies inside the window, as far as it has been released.
pub fn Window.released(self, span: Span) -> [u8] {
  require @start <= span.start and span.end <= @start + @text.size

  // Each byte is final, and it only stops short at a byte that's needed or held.
  claim every source: List<u8>, rules: Rules {
    if @is_true_to(source, rules) {
      every index, byte in result { byte == masked_byte(source, span.start + index, rules) }
    }
  }

  claim result.size <= span.size()
  claim result.size == span.size() or @places[span.start - @start + result.size] is not :written

  first = span.start - @start
  var end = first
  while end < span.end - @start and (@places[end] is :written or @marks[end]) { end += 1 }
  @text[first..end]
}

// Adds a piece, and releases all that it decides.
pub fn Window.add(edit self, offset: Offset, piece: [u8], rules: Rules) {
  require @start <= offset and offset + piece.size <= @start + @text.size
  claim never panics
  claim if fails { self == old self }
  claim @follows(old self)

  // It then needs just what it needed before, less the piece.
  claim if succeeds {
    every index, place in @places {
      is_in_piece = offset <= @start + index < offset + piece.size
      (place is :needed) == ((old @places)[index] is :needed and not is_in_piece)
    }
  }

  claim if succeeds { @holds_only_edges() }

  // No mask is ever taken off, even by a piece of some other transcript.
  claim if (old self).holds_only_edges() { @keeps_masks(old self) }

  // A piece of the transcript is never refused, and nothing that it releases can turn out wrong.
  claim every source: List<u8> {
    if (old self).is_true_to(source, rules) and appears_at(source, piece, offset) {
      succeeds and @is_true_to(source, rules) and @drops_safely(old self, source, rules)
    }
  }

  prove every source: List<u8> {
    if @is_true_to(source, rules) { @may_be(source) }
  } by {
    cells_are_true(self, source, rules)
  }

  first = offset - @start
  for index, byte in piece {
    if not @agrees_with(first + index, byte) { fail Refusal.conflict }
  }

  @hold(first, piece)
  @release_all(rules)
}

// Puts each byte of the piece that was needed in memory.
fn Window.hold(edit self, first: Size, piece: [u8]) {
  require first + piece.size <= @text.size
  claim self == Window { ..old self, places: @places }
  claim every index, place in old @places {
    is_new = first <= index < first + piece.size and place is :needed
    @places[index] == if is_new { :held(piece[index - first]) } else { place }
  }

  for index, byte in piece {
    if @places[first + index] is :needed { @places[first + index] = :held(byte) }
  }
}

// Judges the window, and writes each byte that's decided to `text`.
fn Window.release_all(edit self, rules: Rules) {
  claim @follows(old self)
  claim @holds_only_edges()
  claim if (old self).holds_digits_under_masks() { @keeps_masks(old self) }
  claim every index, place in @places { (place is :needed) == ((old @places)[index] is :needed) }
  claim every source: List<u8> {
    if (old self).is_true_to(source, rules) {
      @is_true_to(source, rules) and @drops_safely(old self, source, rules)
    }
  }

  verdicts = @judge(rules)
  for at, verdict in verdicts {
    invariant every index in 0..@text.size {
      if index < at {
        @is_released_from(old self, index, verdicts[index])
      } else {
        @has_same_byte(old self, index)
      }
    }

    @release(at, verdict)
  }

  prove every source: List<u8> {
    if (old self).is_true_to(source, rules) {
      @is_true_to(source, rules) and @drops_safely(old self, source, rules)
    }
  } by {
    cells_are_true(old self, source, rules)
    release_is_safe(old self, self, verdicts, source, rules)
  }
}

fn Window.agrees_with(self, at: Size, byte: u8) -> Bool {
  match @places[at] {
    :held(earlier) => byte == earlier
    :needed if not @marks[at] => true
    // A marked byte is in the file, even if it's needed again after a restart or a failed save.
    :needed | :written => if @is_masked(at) { byte.is_digit() } else { byte == @text[at] }
  }
}

// A transcript may have asterisks of its own, but none of those is within a card.
fn Window.is_masked(self, at: Size) -> Bool { @marks[at] and @text[at] == mask }

fn Window.cell(self, at: Size) -> Cell {
  match @places[at] {
    :needed => :missing
    :held(byte) => Cell.of(byte)
    :written => if @is_masked(at) { :masked } else { Cell.of(@text[at]) }
  }
}

// Returns a verdict for each byte. What's outside the window counts as missing, so a number that
// crosses its border stays in doubt.
fn Window.judge(self, rules: Rules) -> List<Verdict> {
  claim result.size == @text.size
  claim every index, verdict in result {
    if verdict.is_in_doubt { @is_near_gap(index) }
  }

  claim every source: List<u8> {
    if @may_be(source) { @are_right(result, source, rules) }
  }

  before = min(@start, cards.reach)
  after = min(@transcript_size - @span().end, cards.reach)
  var cells = List.filled(before + @text.size + after, Cell.missing)
  for at in 0..@text.size { cells[before + at] = @cell(at) }

  verdicts = cards.judge(cells, rules)
  prove every source: List<u8> {
    if @may_be(source) {
      @are_right(verdicts[before..before + @text.size], source, rules)
    }
  } by {
    padding_hides_no_card(self, cells, verdicts, before, source, rules)
  }

  copy verdicts[before..before + @text.size]
}

fn Window.release(edit self, at: Size, verdict: Verdict) {
  byte = match @places[at] {
    :needed => return
    :held(held) => held
    :written => @text[at]
  }

  if verdict.is_in_card { @marks[at] = true }
  is_undecided = byte.is_digit() and verdict.is_in_doubt
  if byte.is_digit() and @marks[at] {
    @text[at] = mask
  } else if not is_undecided {
    @text[at] = byte
  }

  if not is_undecided { @places[at] = :written }
}
