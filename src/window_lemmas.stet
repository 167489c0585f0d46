// The longer steps of the proofs in window.stet.
part of window

// The verdicts on a window's padded cells are right for the whole transcript.
proof fn padding_hides_no_card(
  window: Window,
  cells: [Cell],
  verdicts: [Verdict],
  before: Int,
  source: [u8],
  rules: Rules,
) {
  spec size = window.text.size
  spec from = window.start - before
  spec to = from + cells.size

  require verdicts == cards.judge(cells, rules)

  require window.may_be(source)
  require before == min(window.start, cards.reach)
  require to == min(window.start + size + cards.reach, source.size)
  require every index, cell in cells {
    cell == if before <= index < before + size { window.cell(index - before) } else { :missing }
  }

  claim window.are_right(verdicts[before..before + size], source, rules)

  prove cards.may_be(cells, source[from..to])
  prove every index in 0..size {
    if verdicts[before + index].is_in_card {
      cards.is_within_card(source, window.start + index, rules)
    }
  } by {
    cards.within_card_in_part(source, from, to, window.start + index, rules)
  }

  prove every start: Int, end: Int {
    if cards.is_card(source, start, end, rules)
        and not window.has_masked_cell(start, end)
        and start < window.start + size
        and window.start < end {
      window.covers(verdicts[before..before + size], start, end)
    }
  } by {
    cards.card_shape(source, start, end, rules)
    cards.card_in_part(source, from, to, start, end, rules)
    prove cards.is_sought(cells, source[from..to], start - from, end - from, rules)
    prove if cards.has_arrived(cells, start - from - 1, end - from + 1) {
      window.includes(start, end)
    } by {
      prove cells[start - from] is not :missing and cells[end - from - 1] is not :missing
    }
  }
}
