// What a card number is, for every claim about one. Keep it apart from the code that it checks.
part of cards

// Whether text[start..end] is a card number.
pub spec fn is_card(text: [u8], start: Int, end: Int, rules: Rules) -> Bool {
  0 <= start < end <= text.size
    and is_run(text, start, end, rules)
    and is_numeral(text[end - 1])
    and (start == 0 or not is_numeral(text[start - 1]))
    and (end == text.size or not is_numeral(text[end]))
    and rules.min_digits <= digit_count(text, start, end) <= rules.max_digits
    and (rules.check is :any or luhn_sum(text, start, end, false) % 10 == 0)
}

pub spec fn is_within_card(text: [u8], at: Int, rules: Rules) -> Bool {
  any start in 0..=at {
    any end in at + 1..=text.size { is_card(text, start, end, rules) }
  }
}

pub spec fn is_numeral(byte: u8) -> Bool { '0' <= byte <= '9' }

pub spec fn is_joiner(byte: u8) -> Bool { byte == ' ' or byte == '-' }

spec fn is_wide_joiner(code_point: Int) -> Bool {
  code_point is 0xa0 | 0x2007 | 0x2009 | 0x202f | 0x2010..=0x2015 | 0x2212
}

// The size of the space or dash that text[start..end] ends with in UTF-8, or 0 if there's none.
spec fn joiner_size(text: [u8], start: Int, end: Int, rules: Rules) -> Int {
  if not (0 <= start < end <= text.size) { return 0 }
  if is_joiner(text[end - 1]) { return 1 }
  if not rules.has_wide_separators or end - start < 2 or text[end - 1] is not 0x80..=0xbf {
    return 0
  }

  low = Int(text[end - 1]) - 0x80
  if text[end - 2] is 0xc2..=0xdf {
    return if is_wide_joiner(64 * (Int(text[end - 2]) - 0xc0) + low) { 2 } else { 0 }
  }

  if end - start < 3 or text[end - 2] is not 0x80..=0xbf or text[end - 3] is not 0xe1..=0xef {
    return 0
  }

  code_point = 4096 * (Int(text[end - 3]) - 0xe0) + 64 * (Int(text[end - 2]) - 0x80) + low
  if is_wide_joiner(code_point) { 3 } else { 0 }
}

// Whether text[start..end] is digits, each with at most three spaces or dashes after it.
spec fn is_run(text: [u8], start: Int, end: Int, rules: Rules) -> Bool {
  if not (0 <= start < end <= text.size) { return start == end }
  if is_numeral(text[end - 1]) { return is_run(text, start, end - 1, rules) }
  size = joiner_size(text, start, end, rules)
  0 < size < end - start
    and is_run(text, start, end - size, rules)
    and trailing_gap(text, start, end, rules) <= 3
}

// How many spaces and dashes text[start..end] ends with.
spec fn trailing_gap(text: [u8], start: Int, end: Int, rules: Rules) -> Int {
  claim result >= 0

  size = joiner_size(text, start, end, rules)
  if size == 0 { 0 } else { trailing_gap(text, start, end - size, rules) + 1 }
}

spec fn digit_count(text: [u8], start: Int, end: Int) -> Int {
  claim result >= 0

  if not (0 <= start < end <= text.size) { return 0 }
  digit_count(text, start, end - 1) + if is_numeral(text[end - 1]) { 1 } else { 0 }
}

// Luhn's sum goes from the right, doubles every other digit, and adds up the digits of the results.
spec fn luhn_sum(text: [u8], start: Int, end: Int, doubles_last: Bool) -> Int {
  if not (0 <= start < end <= text.size) { return 0 }
  if not is_numeral(text[end - 1]) { return luhn_sum(text, start, end - 1, doubles_last) }
  digit = Int(text[end - 1]) - 48
  term = if doubles_last { 2 * digit / 10 + 2 * digit % 10 } else { digit }
  term + luhn_sum(text, start, end - 1, not doubles_last)
}

pub spec fn may_stand_for(cell: Cell, byte: u8) -> Bool {
  match cell {
    :digit(digit) => Int(byte) == 48 + Int(digit)
    :separator => is_joiner(byte)
    :non_ascii(same) => byte == same and byte >= 0x80
    :other => not is_numeral(byte) and not is_joiner(byte) and byte < 0x80
    :missing => true
    :masked => is_numeral(byte)
  }
}

// Whether `text` agrees with all that the cells say.
pub spec fn may_be(cells: [Cell], text: [u8]) -> Bool {
  cells.size == text.size and every at in 0..cells.size { may_stand_for(cells[at], text[at]) }
}

// Whether text[start..end] is a card that's still looked for, since it has no masked cell.
pub spec fn is_sought(cells: [Cell], text: [u8], start: Int, end: Int, rules: Rules) -> Bool {
  may_be(cells, text)
    and is_card(text, start, end, rules)
    and every at in start..end { cells[at] is not :masked }
}

// Whether none of the cells from `start` up to `end` is missing. The range may pass the text's
// ends.
pub spec fn has_arrived(cells: [Cell], start: Int, end: Int) -> Bool {
  every at, cell in cells {
    if start <= at < end { cell is not :missing }
  }
}

// ## For the proofs

// Whether the number's bounds hold of text[start..end].
spec fn bounds(number: Number, text: [u8], start: Int, end: Int, rules: Rules) -> Bool {
  count = digit_count(text, start, end)
  number.known <= count
    and (count > number.known or has_sums(number, text, start, end))
    and has_true_readings(number, text, start, end, rules)
}

// Whether a number that has nothing missing is exactly text[start..end].
spec fn mirrors(number: Number, text: [u8], start: Int, end: Int, rules: Rules) -> Bool {
  number.known == digit_count(text, start, end)
    and has_sums(number, text, start, end)
    and has_only_true_readings(number, text, start, end, rules)
}

spec fn has_true_readings(number: Number, text: [u8], start: Int, end: Int, rules: Rules) -> Bool {
  number.whole.includes(text, start, end, rules)
    and number.one_back.includes(text, start, end - 1, rules)
    and number.two_back.includes(text, start, end - 2, rules)
}

spec fn has_only_true_readings(
  number: Number,
  text: [u8],
  start: Int,
  end: Int,
  rules: Rules,
) -> Bool {
  number.whole.is_only(text, start, end, rules)
    and number.one_back.is_only(text, start, end - 1, rules)
    and number.two_back.is_only(text, start, end - 2, rules)
}

// Whether text[start..end] is among the readings, if a card could begin with it.
spec fn Readings.includes(self, text: [u8], start: Int, end: Int, rules: Rules) -> Bool {
  not is_short_run(text, start, end, rules)
    or @has(gap_of(text, start, end, rules), digit_count(text, start, end))
}

// Whether there's no reading but text[start..end].
spec fn Readings.is_only(self, text: [u8], start: Int, end: Int, rules: Rules) -> Bool {
  every gap: Int, count: Int {
    if @has(gap, count) {
      is_short_run(text, start, end, rules)
        and gap == gap_of(text, start, end, rules)
        and count == digit_count(text, start, end)
    }
  }
}

spec fn Readings.has(self, gap: Int, count: Int) -> Bool {
  0 <= gap <= max_gap and has_count(@by_gap[gap], count)
}

spec fn has_count(counts: Counts, count: Int) -> Bool {
  0 <= count < 32 and (counts >> count) & 1 == 1
}

spec fn gap_of(text: [u8], start: Int, end: Int, rules: Rules) -> Int {
  if start == end { max_gap } else { trailing_gap(text, start, end, rules) }
}

spec fn is_short_run(text: [u8], start: Int, end: Int, rules: Rules) -> Bool {
  is_run(text, start, end, rules) and digit_count(text, start, end) <= rules.max_digits
}

// Whether text[start..end] is such a run, but for part of a space or dash.
spec fn is_on_the_way(text: [u8], start: Int, end: Int, rules: Rules) -> Bool {
  digit_count(text, start, end) <= rules.max_digits
    and (is_short_run(text, start, end, rules)
      or is_short_run(text, start, end - 1, rules)
      or is_short_run(text, start, end - 2, rules))
}

spec fn has_sums(number: Number, text: [u8], start: Int, end: Int) -> Bool {
  number.sum == luhn_sum(text, start, end, false)
    and number.shifted_sum == luhn_sum(text, start, end, true)
}
