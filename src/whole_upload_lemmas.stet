// The longer steps of the proofs in whole_upload.stet.
part of window

spec fn Window.is_part_of(self, whole: Window) -> Bool {
  whole.is_whole() and @transcript_size == whole.transcript_size and every index in 0..@text.size {
    at = @start + index
    @text[index] == whole.text[at]
      and @marks[index] == whole.marks[at]
      and @places[index] == whole.places[at]
  }
}

// Whether the first `size` bytes of `near` have been saved over `earlier`, as far as `save` says.
spec fn Window.is_saved_up_to(self, size: Int, earlier: Window, near: Window, save: Save) -> Bool {
  @start == earlier.start
    and @transcript_size == earlier.transcript_size
    and @text.size == earlier.text.size
    and size <= near.text.size
    and every at in 0..@text.size {
      index = at - near.start
      if 0 <= index < size {
        @text[at] == (if save.has_text(index) { near.text[index] } else { earlier.text[at] })
          and @marks[at]
            == (if save.has_mark(index) { near.marks[index] } else { earlier.marks[at] })
          and @places[at] == if save is :recorded { near.places[index] } else { earlier.places[at] }
      } else {
        @has_same_byte(earlier, at)
      }
    }
}

proof fn part_is_true(whole: Window, near: Window, source: [u8], rules: Rules) {
  require whole.is_true_to(source, rules), near.is_part_of(whole)
  claim near.is_true_to(source, rules)

  prove every index in 0..near.text.size { near.is_right_at(index, source, rules) } by {
    prove whole.is_right_at(near.start + index, source, rules)
  }

  prove every start: Int, end: Int {
    if cards.is_card(source, start, end, rules) and near.has_written_digit(source, start, end) {
      whole.has_written_digit(source, start, end) and near.is_marked(start, end)
    }
  }
}

// A card whose digit was just dropped lies inside the window, so all of its marks were saved.
proof fn saving_is_safe(
  earlier: Window,
  later: Window,
  before: Window,
  near: Window,
  save: Save,
  source: [u8],
  rules: Rules,
) {
  require earlier.is_true_to(source, rules), before.is_part_of(earlier)
  require near.is_true_to(source, rules),
    near.follows(before),
    near.drops_safely(before, source, rules)
  require later.is_saved_up_to(near.text.size, earlier, near, save)
  claim later.is_true_to(source, rules)

  prove every at in 0..later.text.size { later.is_right_at(at, source, rules) } by {
    prove earlier.is_right_at(at, source, rules)
    prove if near.includes(at, at + 1) { near.is_right_at(at - near.start, source, rules) }
  }

  prove later.follows(earlier)
  prove every start: Int, end: Int {
    if cards.is_card(source, start, end, rules) and later.has_written_digit(source, start, end) {
      later.is_marked(start, end)
    }
  } by {
    prove if before.has_written_digit(source, start, end) {
      earlier.has_written_digit(source, start, end)
    }

    prove earlier.has_written_digit(source, start, end)
      or (save is :recorded and near.has_written_digit(source, start, end))
  }
}

// A held digit that's near the piece is judged with all of its reach in view. Any other is still
// near the gap that it was near before.
proof fn margin_is_wide_enough(
  earlier: Window,
  later: Window,
  before: Window,
  near: Window,
  save: Save,
  start: Int,
  end: Int,
) {
  require earlier.holds_only_edges(), before.is_part_of(earlier)
  require near.holds_only_edges(), near.follows(before)
  require near.includes(
    max(start - 2 * cards.reach, 0),
    min(end + 2 * cards.reach, near.transcript_size),
  )
  require every index, place in near.places {
    (place is :needed)
      == (before.places[index] is :needed and not (start <= near.start + index < end))
  }

  require later.is_saved_up_to(near.text.size, earlier, near, save)
  claim later.holds_only_edges()

  prove every at, place in later.places {
    if place is :held(byte) { cards.is_numeral(byte) and later.is_near_gap(at) }
  } by {
    prove if save is :recorded and start - cards.reach <= at < end + cards.reach {
      near.is_near_gap(at - near.start) and later.is_near_gap(at)
    }

    prove if not (save is :recorded and start - cards.reach <= at < end + cards.reach) {
      earlier.places[at] is :held(_) and earlier.is_near_gap(at) and later.is_near_gap(at)
    }
  }
}

proof fn all_written_is_final(whole: Window, source: [u8], rules: Rules) {
  require whole.is_whole(), whole.is_true_to(source, rules)
  require every place in whole.places { place is :written }
  claim every at in 0..source.size {
    whole.text[at] == masked_byte(source, at, rules)
      and whole.marks[at] == cards.is_within_card(source, at, rules)
  }

  prove every start: Int, end: Int {
    if cards.is_card(source, start, end, rules) {
      whole.has_written_digit(source, start, end) and whole.is_marked(start, end)
    }
  } by {
    prove whole.places[end - 1] is :written
  }

  prove every at in 0..source.size { whole.is_right_at(at, source, rules) }
}
