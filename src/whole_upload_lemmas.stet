// The longer steps of the proofs in whole_upload.stet.
part of window

spec fn Window.is_part_of(self, whole: Window) -> Bool {
  whole.is_whole() and @transcript_size == whole.transcript_size and every index in 0..@text.size {
    at = @start + index
    @text[index] == whole.text[at]
      and @marks[index] == whole.marks[at]
      and @places[index] == whole.places[at]
  }
}

// Whether this is `earlier` with `near` saved over it, as far as `save` says.
spec fn Window.is_saved_over(self, earlier: Window, near: Window, save: Save) -> Bool {
  @start == earlier.start
    and @transcript_size == earlier.transcript_size
    and @text.size == earlier.text.size
    and every at in 0..@text.size {
      index = at - near.start
      if 0 <= index < near.text.size {
        @text[at] == (if save.has_text(index) { near.text[index] } else { earlier.text[at] })
          and @marks[at]
            == (if save.has_mark(index) { near.marks[index] } else { earlier.marks[at] })
          and @places[at] == if save is :recorded { near.places[index] } else { earlier.places[at] }
      } else {
        @has_same_byte(earlier, at)
      }
    }
}

// A card whose digit was just dropped lies inside the window, so all of its marks were saved.
proof fn saving_is_safe(
  earlier: Window,
  later: Window,
  before: Window,
  near: Window,
  save: Save,
  source: [u8],
  rules: Rules,
) {
  require earlier.is_true_to(source, rules), before.is_part_of(earlier)
  require near.is_true_to(source, rules),
    near.follows(before),
    near.drops_safely(before, source, rules)
  require later.is_saved_over(earlier, near, save)
  claim later.is_true_to(source, rules)

  prove every at in 0..later.text.size { later.is_right_at(at, source, rules) }
}

// A held digit that's near the piece is judged with all of its reach in view. Any other is still
// near the gap that it was near before.
proof fn margin_is_wide_enough(
  earlier: Window,
  later: Window,
  before: Window,
  near: Window,
  save: Save,
  start: Int,
  end: Int,
) {
  require earlier.holds_only_edges(), before.is_part_of(earlier)
  require near.holds_only_edges(), near.follows(before)
  require near.includes(
    max(start - 2 * cards.reach, 0),
    min(end + 2 * cards.reach, near.transcript_size),
  )
  require every index, place in near.places {
    (place is :needed)
      == (before.places[index] is :needed and not (start <= near.start + index < end))
  }

  require later.is_saved_over(earlier, near, save)
  claim later.holds_only_edges()
}
