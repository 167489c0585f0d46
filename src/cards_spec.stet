// What a card number is, for the claims in cards.stet. Keep it apart from the code that it checks.
part of cards

// Whether text[start..end] is a card number.
pub spec fn is_card(text: [u8], start: Int, end: Int, rules: Rules) -> Bool {
  0 <= start < end <= text.size
    and is_run(text, start, end)
    and is_numeral(text[end - 1])
    and (start == 0 or not is_numeral(text[start - 1]))
    and (end == text.size or not is_numeral(text[end]))
    and rules.min_digits <= digit_count(text, start, end) <= rules.max_digits
    and (rules.check is :any or luhn_sum(text, start, end, false) % 10 == 0)
}

pub spec fn is_within_card(text: [u8], at: Int, rules: Rules) -> Bool {
  any start in 0..=at {
    any end in at + 1..=text.size { is_card(text, start, end, rules) }
  }
}

pub spec fn is_numeral(byte: u8) -> Bool { '0' <= byte <= '9' }

pub spec fn is_joiner(byte: u8) -> Bool { byte == ' ' or byte == '-' }

// Whether text[start..end] is digits, each with at most three spaces or dashes after it.
spec fn is_run(text: [u8], start: Int, end: Int) -> Bool {
  if not (0 <= start < end <= text.size) { return start == end }
  is_run(text, start, end - 1)
    and (is_numeral(text[end - 1])
      or (is_joiner(text[end - 1]) and end - 1 > start and trailing_gap(text, start, end) <= 3))
}

// How many bytes follow the last digit of text[start..end].
spec fn trailing_gap(text: [u8], start: Int, end: Int) -> Int {
  claim result >= 0

  if not (0 <= start < end <= text.size) or is_numeral(text[end - 1]) { return 0 }
  trailing_gap(text, start, end - 1) + 1
}

spec fn digit_count(text: [u8], start: Int, end: Int) -> Int {
  if not (0 <= start < end <= text.size) { return 0 }
  digit_count(text, start, end - 1) + if is_numeral(text[end - 1]) { 1 } else { 0 }
}

// Luhn's sum goes from the right, doubles every other digit, and adds up the digits of the results.
spec fn luhn_sum(text: [u8], start: Int, end: Int, doubles_last: Bool) -> Int {
  if not (0 <= start < end <= text.size) { return 0 }
  if not is_numeral(text[end - 1]) { return luhn_sum(text, start, end - 1, doubles_last) }
  digit = Int(text[end - 1]) - 48
  term = if doubles_last { 2 * digit / 10 + 2 * digit % 10 } else { digit }
  term + luhn_sum(text, start, end - 1, not doubles_last)
}

pub spec fn may_stand_for(cell: Cell, byte: u8) -> Bool {
  match cell {
    :digit(digit) => Int(byte) == 48 + Int(digit)
    :separator => is_joiner(byte)
    :other => not is_numeral(byte) and not is_joiner(byte)
    :missing => true
    :masked => is_numeral(byte)
  }
}

// Whether `text` agrees with all that the cells say.
pub spec fn may_be(cells: [Cell], text: [u8]) -> Bool {
  cells.size == text.size and every at in 0..cells.size { may_stand_for(cells[at], text[at]) }
}

// Whether text[start..end] is a card that's still looked for, since it has no masked cell.
pub spec fn is_sought(cells: [Cell], text: [u8], start: Int, end: Int, rules: Rules) -> Bool {
  may_be(cells, text)
    and is_card(text, start, end, rules)
    and every at in start..end { cells[at] is not :masked }
}

// Whether none of the cells from `start` up to `end` is missing. The range may pass the text's
// ends.
pub spec fn has_arrived(cells: [Cell], start: Int, end: Int) -> Bool {
  every at, cell in cells {
    if start <= at < end { cell is not :missing }
  }
}

// ## For the proofs

// Whether the number's bounds hold of the run text[start..end].
spec fn bounds(number: Number, text: [u8], start: Int, end: Int) -> Bool {
  count = digit_count(text, start, end)
  gap = trailing_gap(text, start, end)
  number.known <= count <= number.known + number.missing
    and number.fewest <= count
    and number.gap >= 0
    and number.missing >= 0
    and number.since_missing >= 0
    and (number.fewest == 0) == (start == end)
    and number.fewest >= 0
    and (gap >= number.gap
      or (count > number.fewest and number.missing > 0 and gap >= number.since_missing))
    and (count > number.known or has_sums(number, text, start, end))
}

// Whether a number that has nothing missing is exactly text[start..end].
spec fn mirrors(number: Number, text: [u8], start: Int, end: Int) -> Bool {
  is_run(text, start, end)
    and number.known == digit_count(text, start, end)
    and number.fewest == number.known
    and number.known >= 0
    and (number.fewest == 0) == (start == end)
    and number.gap == trailing_gap(text, start, end)
    and has_sums(number, text, start, end)
}

// Whether a number of `size` cells has a digit for every few of them, which keeps it within reach.
spec fn is_compact(number: Number, size: Int) -> Bool {
  0 <= number.gap <= max_gap
    and number.since_missing >= 0
    and if number.fewest == 0 {
      size == 0
    } else {
      number.fewest > 0 and size <= (max_gap + 1) * (number.fewest - 1) + 1 + number.gap
    }
}

spec fn has_sums(number: Number, text: [u8], start: Int, end: Int) -> Bool {
  number.sum == luhn_sum(text, start, end, false)
    and number.shifted_sum == luhn_sum(text, start, end, true)
}

proof fn prefix_is_run(text: [u8], start: Int, middle: Int, end: Int) {
  require 0 <= start <= middle <= end <= text.size, is_run(text, start, end)
  claim is_run(text, start, middle)
  claim digit_count(text, start, middle) <= digit_count(text, start, end)

  if middle < end { prefix_is_run(text, start, middle, end - 1) }
}
