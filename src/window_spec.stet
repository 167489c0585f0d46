// What a window has to hold, for the claims in window.stet. `source` is always a whole transcript
// as its client has it, and a position is one in the transcript.
part of window

// The byte that the masked file has to end up with. It depends on nothing but the transcript.
pub spec fn masked_byte(source: [u8], at: Int, rules: Rules) -> u8 {
  byte = source.get(at) else 0
  if cards.is_numeral(byte) and cards.is_within_card(source, at, rules) { '*' } else { byte }
}

// Whether all that the window says is right, if the transcript turns out to be `source`.
pub spec fn Window.is_true_to(self, source: [u8], rules: Rules) -> Bool {
  source.size == @transcript_size
    and every index in 0..@text.size { @is_right_at(index, source, rules) }
    // A card's digits are only dropped from memory once the card has been found.
    and every start: Int, end: Int {
      if cards.is_card(source, start, end, rules) and @has_written_digit(source, start, end) {
        @is_marked(start, end)
      }
    }
}

spec fn Window.is_right_at(self, index: Int, source: [u8], rules: Rules) -> Bool {
  at = @start + index
  if not (0 <= index < @text.size and at < source.size) { return false }
  is_released = @text[index] == masked_byte(source, at, rules)
  (is_released or @text[index] == 0)
    and (not @marks[index] or (is_released and cards.is_within_card(source, at, rules)))
    and match @places[index] {
      :needed => true
      :held(byte) => byte == source[at]
      :written => is_released
    }
}

// Whether the window has a digit of source[start..end] that it will never hold or ask for again.
spec fn Window.has_written_digit(self, source: [u8], start: Int, end: Int) -> Bool {
  any index, place in @places {
    at = @start + index
    start <= at < end and at < source.size and place is :written and cards.is_numeral(source[at])
  }
}

// Whether all that the window has of start..end is marked.
spec fn Window.is_marked(self, start: Int, end: Int) -> Bool {
  every index, is_set in @marks {
    if start <= @start + index < end { is_set }
  }
}

// Whether `self` keeps all that `earlier` had released or found, in the same stretch.
spec fn Window.follows(self, earlier: Window) -> Bool {
  @start == earlier.start
    and @transcript_size == earlier.transcript_size
    and @text.size == earlier.text.size
    and every index in 0..@text.size {
      (@marks[index] or not earlier.marks[index])
        and (@places[index] is :written or earlier.places[index] is not :written)
    }
}

// Whether each asterisk that `earlier` has within a card is still there.
spec fn Window.keeps_masks(self, earlier: Window) -> Bool {
  @text.size == earlier.text.size and every index, byte in earlier.text {
    if byte == '*' and earlier.marks[index] { @text[index] == '*' }
  }
}

// Whether `self` only dropped a card's digit if `earlier` had, or if all of the card is in view.
spec fn Window.drops_safely(self, earlier: Window, source: [u8], rules: Rules) -> Bool {
  every start: Int, end: Int {
    if cards.is_card(source, start, end, rules) and @has_written_digit(source, start, end) {
      @includes(start, end) or earlier.has_written_digit(source, start, end)
    }
  }
}

spec fn Window.includes(self, start: Int, end: Int) -> Bool {
  @start <= start and end <= @start + @text.size
}

// Whether all that's in memory is digits that are near a gap.
spec fn Window.holds_only_edges(self) -> Bool {
  every index, place in @places {
    if place is :held(byte) { cards.is_numeral(byte) and @is_near_gap(index) }
  }
}

// Whether some byte of the transcript within reach of `index` is needed, or is outside the window.
spec fn Window.is_near_gap(self, index: Int) -> Bool {
  at = @start + index
  not @includes(max(at - cards.reach, 0), min(at + cards.reach + 1, @transcript_size))
    or any other, place in @places {
      place is :needed and index - cards.reach <= other <= index + cards.reach
    }
}

// ## For the proofs

spec fn Window.holds_digits_under_masks(self) -> Bool {
  every index, place in @places {
    if place is :held(byte) and @is_masked(index) { cards.is_numeral(byte) }
  }
}

// Whether the byte at `index` is what `release` makes of the one in `earlier`.
spec fn Window.is_released_from(self, earlier: Window, index: Int, verdict: Verdict) -> Bool {
  if not (0 <= index < @text.size == earlier.text.size) { return false }
  byte = match earlier.places[index] {
    :needed => return @has_same_byte(earlier, index)
    :held(held) => held
    :written => earlier.text[index]
  }

  is_undecided = cards.is_numeral(byte) and verdict.is_in_doubt
  @marks[index] == (earlier.marks[index] or verdict.is_in_card)
    and @places[index] == (if is_undecided { earlier.places[index] } else { Place.written })
    and @text[index]
      == if cards.is_numeral(byte) and @marks[index] {
        '*'
      } else if is_undecided {
        earlier.text[index]
      } else {
        byte
      }
}

spec fn Window.has_same_byte(self, other: Window, index: Int) -> Bool {
  0 <= index < min(@text.size, other.text.size)
    and @text[index] == other.text[index]
    and @marks[index] == other.marks[index]
    and @places[index] == other.places[index]
}

// Whether what the window knows of each byte is true of `source`.
spec fn Window.may_be(self, source: [u8]) -> Bool {
  source.size == @transcript_size
    and every index in 0..@text.size { cards.may_stand_for(@cell(index), source[@start + index]) }
}

spec fn Window.has_masked_cell(self, start: Int, end: Int) -> Bool {
  any index in 0..@text.size { start <= @start + index < end and @cell(index) is :masked }
}

// Whether what's said to be in a card is in one, and no card is overlooked, even if it crosses the
// border. One with a masked cell isn't looked for, since `is_true_to` says that it has been found.
spec fn Window.are_right(self, verdicts: [Verdict], source: [u8], rules: Rules) -> Bool {
  verdicts.size == @text.size
    and every index, verdict in verdicts {
      if verdict.is_in_card { cards.is_within_card(source, @start + index, rules) }
    }
    and every start: Int, end: Int {
      if cards.is_card(source, start, end, rules) and not @has_masked_cell(start, end) {
        @covers(verdicts, start, end)
      }
    }
}

// Whether the verdicts find all of the card at start..end, or else leave all of it in doubt.
spec fn Window.covers(self, verdicts: [Verdict], start: Int, end: Int) -> Bool {
  is_found = @includes(start, end) and every index, verdict in verdicts {
    if start <= @start + index < end { verdict.is_in_card and @places.get(index) != :needed }
  }

  is_found or every index, verdict in verdicts {
    if start <= @start + index < end { verdict.is_in_doubt }
  }
}
