// Facts about card numbers, for the proofs in window_lemmas.stet and difference.stet.
part of cards

// A card is no longer than `reach`, and has no ASCII but digits, spaces and dashes.
pub proof fn card_shape(text: [u8], start: Int, end: Int, rules: Rules) {
  require is_card(text, start, end, rules)
  claim end - start <= reach
  claim is_numeral(text[start])
  claim every at in start..end { may_be_in_run(text[at]) }

  run_shape(text, start, end, rules)
}

pub spec fn may_be_in_run(byte: u8) -> Bool { is_numeral(byte) or is_joiner(byte) or byte >= 0x80 }

proof fn run_shape(text: [u8], start: Int, end: Int, rules: Rules) {
  require 0 <= start < end <= text.size, is_run(text, start, end, rules)
  claim end - start
    <= 10 * digit_count(text, start, end) - 9 + 3 * trailing_gap(text, start, end, rules)
  claim trailing_gap(text, start, end, rules) <= 3
  claim is_numeral(text[start])
  claim every at in start..end { may_be_in_run(text[at]) }
  decreases end

  last = last_start(text, start, end, rules)
  if start < last { run_shape(text, start, last, rules) }
}

// Where the last digit, space or dash of a run begins.
spec fn last_start(text: [u8], start: Int, end: Int, rules: Rules) -> Int {
  end - max(joiner_size(text, start, end, rules), 1)
}

// Whether the last character of text[start..end] adds one digit if it is one, and otherwise none.
spec fn adds_one_character(text: [u8], start: Int, end: Int, rules: Rules) -> Bool {
  0 <= start < end <= text.size
    and digit_count(text, start, end)
      == digit_count(text, start, last_start(text, start, end, rules))
        + if is_numeral(text[end - 1]) { 1 } else { 0 }
}

proof fn prefix_is_on_the_way(text: [u8], start: Int, middle: Int, end: Int, rules: Rules) {
  require 0 <= start <= middle <= end <= text.size, is_short_run(text, start, end, rules)
  claim is_on_the_way(text, start, middle, rules)
  decreases end

  if middle < end {
    last = last_start(text, start, end, rules)
    if middle <= last { prefix_is_on_the_way(text, start, middle, last, rules) }
  }
}

// A card in a text is a card in any part that includes it. A card in a part is one in the text,
// unless it touches a place where the text was cut.
pub proof fn card_in_part(text: [u8], from: Int, to: Int, start: Int, end: Int, rules: Rules) {
  require 0 <= from <= start <= end <= to <= text.size
  claim if is_card(text, start, end, rules) {
    is_card(text[from..to], start - from, end - from, rules)
  }

  claim if (from < start or from == 0) and (end < to or to == text.size) {
    is_card(text[from..to], start - from, end - from, rules) == is_card(text, start, end, rules)
  }

  run_in_part(text, from, to, start, end, rules)
  sums_in_part(text, from, to, start, end)
}

proof fn run_in_part(text: [u8], from: Int, to: Int, start: Int, end: Int, rules: Rules) {
  require 0 <= from <= start <= end <= to <= text.size

  spec cut = text[from..to]
  claim is_run(cut, start - from, end - from, rules) == is_run(text, start, end, rules)
  claim trailing_gap(cut, start - from, end - from, rules) == trailing_gap(text, start, end, rules)

  decreases end

  if start < end {
    run_in_part(text, from, to, start, last_start(text, start, end, rules), rules)
  }
}

proof fn sums_in_part(text: [u8], from: Int, to: Int, start: Int, end: Int) {
  require 0 <= from <= start <= end <= to <= text.size

  spec cut = text[from..to]
  claim digit_count(cut, start - from, end - from) == digit_count(text, start, end)
  claim luhn_sum(cut, start - from, end - from, false) == luhn_sum(text, start, end, false)
  claim luhn_sum(cut, start - from, end - from, true) == luhn_sum(text, start, end, true)

  if start < end { sums_in_part(text, from, to, start, end - 1) }
}

// A byte that's within a card in a part is within one in the text, if the cuts are out of reach.
pub proof fn within_card_in_part(text: [u8], from: Int, to: Int, at: Int, rules: Rules) {
  require 0 <= from <= at < to <= text.size
  require from + reach <= at or from == 0, at + reach < to or to == text.size
  require is_within_card(text[from..to], at - from, rules)
  claim is_within_card(text, at, rules)

  prove every start in 0..=at - from {
    every end in at - from + 1..=to - from {
      if is_card(text[from..to], start, end, rules) { is_within_card(text, at, rules) }
    }
  } by {
    card_shape(text[from..to], start, end, rules)
    card_in_part(text, from, to, from + start, from + end, rules)
  }
}
