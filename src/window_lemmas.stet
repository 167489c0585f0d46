// The longer steps of the proofs in window.stet.
part of window

// The verdicts on a window's padded cells are right for the whole transcript.
proof fn padding_hides_no_card(
  window: Window,
  cells: [Cell],
  verdicts: [Verdict],
  before: Int,
  source: [u8],
  rules: Rules,
) {
  spec size = window.text.size
  spec from = window.start - before
  spec to = from + cells.size

  require verdicts == cards.judge(cells, rules)

  require window.may_be(source)
  require before == min(window.start, cards.reach)
  require to == min(window.start + size + cards.reach, source.size)
  require every index, cell in cells {
    cell == if before <= index < before + size { window.cell(index - before) } else { :missing }
  }

  claim window.are_right(verdicts[before..before + size], source, rules)

  prove every index in 0..size {
    if verdicts[before + index].is_in_card {
      cards.is_within_card(source, window.start + index, rules)
    }
  } by {
    cards.within_card_in_part(source, from, to, window.start + index, rules)
  }

  prove every start: Int, end: Int {
    if cards.is_card(source, start, end, rules)
        and not window.has_masked_cell(start, end)
        and start < window.start + size
        and window.start < end {
      window.covers(verdicts[before..before + size], start, end)
    }
  } by {
    cards.card_shape(source, start, end, rules)
    cards.card_in_part(source, from, to, start, end, rules)
    prove cards.is_sought(cells, source[from..to], start - from, end - from, rules)
    prove if cards.has_arrived(cells, start - from - 1, end - from + 1) {
      window.includes(start, end)
    }
  }
}

// A window's cells are true of the transcript, and of the bytes in the file, only a card's digits
// are masked.
proof fn cells_are_true(window: Window, source: [u8], rules: Rules) {
  require window.is_true_to(source, rules)
  claim window.may_be(source)
  claim every index, place in window.places {
    if place is :written or window.marks[index] {
      at = window.start + index
      window.is_masked(index)
        == (cards.is_numeral(source[at]) and cards.is_within_card(source, at, rules))
    }
  }

  prove every index, place in window.places {
    if place is :written or window.marks[index] {
      window.is_masked(index)
        == (cards.is_numeral(source[window.start + index])
          and cards.is_within_card(source, window.start + index, rules))
    }
  } by {
    prove every start: Int, end: Int {
      if start <= window.start + index < end and cards.is_card(source, start, end, rules) {
        source[window.start + index] != '*'
          and (window.marks[index] or not cards.is_numeral(source[window.start + index]))
      }
    } by {
      cards.card_shape(source, start, end, rules)
    }
  }
}

// Releasing each byte by a verdict that's right keeps a window true to the transcript.
proof fn release_is_safe(
  before: Window,
  after: Window,
  verdicts: [Verdict],
  source: [u8],
  rules: Rules,
) {
  require before.is_true_to(source, rules), before.are_right(verdicts, source, rules)
  require after.follows(before)
  require every index, verdict in verdicts { after.is_released_from(before, index, verdict) }
  claim after.is_true_to(source, rules) and after.drops_safely(before, source, rules)

  cells_are_true(before, source, rules)
  prove every start: Int, end: Int {
    if cards.is_card(source, start, end, rules) and after.has_written_digit(source, start, end) {
      after.is_marked(start, end)
        and (after.includes(start, end) or before.has_written_digit(source, start, end))
    }
  }
}
