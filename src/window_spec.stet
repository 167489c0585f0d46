// What a window has to hold, for the claims in window.stet. `source` is always a whole transcript
// as its client has it, and a position is one in the transcript.
part of window

spec fn Window.includes(self, start: Int, end: Int) -> Bool {
  @start <= start and end <= @start + @text.size
}

// Whether what the window knows of each byte is true of `source`.
spec fn Window.may_be(self, source: [u8]) -> Bool {
  source.size == @transcript_size
    and @start + @text.size <= source.size
    and every index in 0..@text.size { cards.may_stand_for(@cell(index), source[@start + index]) }
}

spec fn Window.has_masked_cell(self, start: Int, end: Int) -> Bool {
  any index in 0..@text.size { start <= @start + index < end and @cell(index) is :masked }
}

// Whether what's said to be in a card is in one, and no card is overlooked, even if it crosses the
// border. One with a masked cell isn't looked for, since `is_true_to` says that it has been found.
spec fn Window.are_right(self, verdicts: [Verdict], source: [u8], rules: Rules) -> Bool {
  verdicts.size == @text.size
    and every index, verdict in verdicts {
      if verdict.is_in_card { cards.is_within_card(source, @start + index, rules) }
    }
    and every start: Int, end: Int {
      if cards.is_card(source, start, end, rules) and not @has_masked_cell(start, end) {
        @covers(verdicts, start, end)
      }
    }
}

// Whether the verdicts find all of the card at start..end, or else leave all of it in doubt.
spec fn Window.covers(self, verdicts: [Verdict], start: Int, end: Int) -> Bool {
  is_found = @includes(start, end) and every index, verdict in verdicts {
    if start <= @start + index < end { verdict.is_in_card }
  }

  is_found or every index, verdict in verdicts {
    if start <= @start + index < end { verdict.is_in_doubt }
  }
}
