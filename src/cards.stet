// What a card number is, and which digits belong to one when part of the text is missing.
part cards_spec, cards_lemmas

// The most spaces and dashes in a row that may stand between two digits of a number.
const max_gap = 3
const max_length = 19
const max_separator_size = 3  // in bytes

// How far away a byte can be and still affect a digit's verdict. That's the longest way to write a
// number, and the byte after it.
pub const reach = max_length + (max_length - 1) * max_gap * max_separator_size

pub type Length = Int where 1 <= it <= max_length
pub type Check = luhn | any

pub data Rules {
  min_digits: Length,
  max_digits: Length,
  check: Check,

  // Whether the spaces and dashes that take several bytes count too. They don't in an upload that
  // was saved without this field.
  has_wide_separators: Bool = false,
}

// The rules of a server that has no flags for them.
pub const usual_rules = Rules {
  min_digits: 13,
  max_digits: 19,
  check: :luhn,
  has_wide_separators: true,
}

// What's known about one byte of a transcript.
pub type Cell =
  | digit(Digit)
  | separator      // ASCII's space or dash
  | non_ascii(u8)  // It may be part of a wider space or dash.
  | other
  | missing  // It could be any byte.
  | masked   // A digit whose value was dropped once every card that it's in had been found.

pub type Digit = u8 where it <= 9

pub fn Cell.of(byte: u8) -> Cell {
  claim may_stand_for(result, byte) and result is not :missing | :masked

  match byte {
    '0'..='9' => :digit(byte - '0')
    ' ' | '-' => :separator
    0x80..=0xff => :non_ascii(byte)
    else => :other
  }
}

// A cell can be in a card and in doubt too, since two cards may overlap.
pub data Verdict {
  is_in_card: Bool,  // It's within a card number that has wholly arrived, with the bytes beside it.
  is_in_doubt: Bool,  // The missing bytes could complete a card number that it's within.
}

// Returns a verdict for each cell of a whole text.
pub fn judge(cells: [Cell], rules: Rules) -> List<Verdict> {
  claim result.size == cells.size

  // However the gaps are filled, no byte of a card is cleared. All of it is in doubt until it has
  // arrived with the bytes beside it, and then all of it is found.
  claim every text: List<u8>, start: Int, end: Int {
    if is_sought(cells, text, start, end, rules) {
      every at in start..end {
        if has_arrived(cells, start - 1, end + 1) {
          result[at].is_in_card
        } else {
          result[at].is_in_doubt
        }
      }
    }
  }

  // However the gaps are filled, what's said to be in a card is in one.
  claim every text: List<u8> {
    if may_be(cells, text) {
      every at in 0..cells.size {
        if result[at].is_in_card { is_within_card(text, at, rules) }
      }
    }
  }

  // Once nothing is missing, nothing is in doubt.
  claim if not cells.has(:missing) {
    every verdict in result { not verdict.is_in_doubt }
  }

  // However long the text is, only a missing byte that's within reach leaves a byte in doubt.
  claim every at, verdict in result {
    if verdict.is_in_doubt { not has_arrived(cells, at - reach, at + reach + 1) }
  }

  var verdicts = List<Verdict>(), card_end = 0, doubt_end = 0, next_start = 0
  spec var card_start = 0
  verdicts.reserve(cells.size)
  for at, cell in cells {
    invariant verdicts.size == at
    invariant every text: List<u8>, start: Int, end: Int {
      if is_sought(cells, text, start, end, rules) and start < max(at, next_start) {
        end <= if has_arrived(cells, start - 1, end + 1) { card_end } else { doubt_end }
      }
    }

    invariant every text: List<u8>, start: Int, end: Int {
      if is_sought(cells, text, start, end, rules) {
        every done in start..min(end, at) {
          if has_arrived(cells, start - 1, end + 1) {
            verdicts[done].is_in_card
          } else {
            verdicts[done].is_in_doubt
          }
        }
      }
    }

    invariant every later in at..doubt_end {
      not has_arrived(cells, later - reach, later + reach + 1)
    }

    invariant card_start <= at
    invariant every text: List<u8> {
      if may_be(cells, text) and card_end != 0 { is_card(text, card_start, card_end, rules) }
    }

    prove every text: List<u8>, end: Int {
      if is_sought(cells, text, at, end, rules) { may_be_digit(cell) }
    } by {
      card_shape(text, at, end, rules)
    }

    if may_be_digit(cell) and at >= next_start and (at == 0 or not is_digit(cells[at - 1])) {
      next_start = if cell is :missing { end_of_gap(cells, at) } else { at + 1 }
      ends = find_ends(cells, at, next_start - 1, rules)
      spec card_start = if ends.card > card_end { at } else { card_start }
      card_end = max(card_end, ends.card)
      doubt_end = max(doubt_end, ends.doubt)
    }

    verdicts.push(Verdict { is_in_card: at < card_end, is_in_doubt: at < doubt_end })
  }

  verdicts
}

fn may_be_digit(cell: Cell) -> Bool { cell is :digit(_) | :missing }

fn is_digit(cell: Cell) -> Bool { cell is :digit(_) | :masked }

fn end_of_gap(cells: [Cell], start: Size) -> Size {
  start + (cells[start..].find_where(cell => cell is not :missing) else cells.size - start)
}

// Where the longest sure card and the longest possible one end, or 0 if there's none.
data Ends { card: Int = 0, doubt: Int = 0 }

// Looks for the cards that begin at any cell from `first` to `last`. That's one digit, or else a
// stretch of missing bytes, which would be slow to search from one at a time.
fn find_ends(cells: [Cell], first: Size, last: Size, rules: Rules) -> Ends {
  require first <= last < cells.size
  proved require first == last or every at in first..=last { cells[at] is :missing }
  claim every text: List<u8>, start: Int, end: Int {
    if is_sought(cells, text, start, end, rules) and first <= start <= last {
      end <= if has_arrived(cells, start - 1, end + 1) { result.card } else { result.doubt }
    }
  }

  claim every text: List<u8> {
    if result.card != 0 and may_be(cells, text) and (first == 0 or not is_digit(cells[first - 1])) {
      is_card(text, first, result.card, rules)
    }
  }

  claim result.doubt <= last + reach
  claim if result.doubt != 0 { not has_arrived(cells, first - 1, result.doubt + 1) }

  var ends = Ends {}, number = Number {}
  for at in first..min(last + reach, cells.size) {
    invariant every text: List<u8>, start: Int, end: Int {
      if is_sought(cells, text, start, end, rules) and first <= start <= last and start < at {
        if end <= at {
          end <= if has_arrived(cells, start - 1, end + 1) { ends.card } else { ends.doubt }
        } else {
          bounds(number, text, start, at, rules)
        }
      }
    }

    invariant every text: List<u8> {
      if may_be(cells, text) and not number.has_missing { mirrors(number, text, first, at, rules) }
    }

    invariant number.has_missing != has_arrived(cells, first, at)
    invariant 0 <= number.known <= rules.max_digits
    invariant if at <= last {
      number.known == 0 and number.sum == 0 and number.shifted_sum == 0
    }

    if at <= last { number.whole.add_beginning() }
    if not number.add(cells, at, rules) { break }

    next = cells.get(at + 1) else :other
    if not is_digit(next) and number.may_pass(rules) {
      is_sure = not number.has_missing
        and next is not :missing
        and (first == 0 or cells[first - 1] is not :missing)
      if is_sure { ends.card = at + 1 } else { ends.doubt = at + 1 }
    }
  }

  prove every text: List<u8>, start: Int, end: Int {
    if is_card(text, start, end, rules) { end <= start + reach }
  } by {
    card_shape(text, start, end, rules)
  }

  ends
}

// The start of a number, in which each missing byte could be a digit, a separator or part of one.
type Number {
  known: Int = 0,        // how many digits have arrived
  sum: Int = 0,          // Luhn's sum of the known digits
  shifted_sum: Int = 0,  // what they add to that sum if one more digit follows
  has_missing: Bool = false,

  // The ways to read all of its cells, all but the last, and all but the last two.
  whole: Readings = Readings {},
  one_back: Readings = Readings {},
  two_back: Readings = Readings {},
}

// Adds the next cell, which is cells[at], or returns false if no number can include it.
fn Number.add(edit self, cells: [Cell], at: Size, rules: Rules) -> Bool {
  require at < cells.size

  // It never gives up on a card that the text could have, and its bounds still hold of that card.
  claim every text: List<u8>, start: Int, end: Int {
    if is_sought(cells, text, start, end, rules)
        and start <= at < end
        and bounds(old self, text, start, at, rules) {
      result and bounds(self, text, start, at + 1, rules)
    }
  }

  // While nothing is missing, it follows the text exactly.
  claim every text: List<u8>, start: Int {
    if may_be(cells, text)
        and 0 <= start <= at
        and has_arrived(cells, start, at + 1)
        and result
        and mirrors(old self, text, start, at, rules) {
      mirrors(self, text, start, at + 1, rules)
    }
  }

  claim if result {
    @has_missing == (old @has_missing or cells[at] is :missing)
      and old @known <= @known <= rules.max_digits
  }

  prove every text: List<u8>, start: Int, end: Int {
    if is_sought(cells, text, start, end, rules) and start <= at < end {
      cells[at] is not :other and is_on_the_way(text, start, at + 1, rules)
    }
  } by {
    card_shape(text, start, end, rules)
    prefix_is_on_the_way(text, start, at + 1, end, rules)
  }

  match cells[at] {
    :other | :masked => return false
    :separator | :non_ascii(_) => {}
    :digit(digit) => {
      sum = @shifted_sum + digit
      @shifted_sum = @sum + if digit < 5 { 2 * digit } else { 2 * digit - 9 }
      @sum = sum
      @known += 1
    }
    :missing => @has_missing = true
  }

  readings = @readings_with(cells, at, rules)
  @two_back = @one_back
  @one_back = @whole
  @whole = readings
  @known <= rules.max_digits
    and (@whole.counts() != 0 or @one_back.counts() != 0 or @two_back.counts() != 0)
}

// Returns the ways to read it with cells[at] added, as a digit or as the last byte of a separator.
fn Number.readings_with(self, cells: [Cell], at: Size, rules: Rules) -> Readings {
  require at < cells.size
  claim every text: List<u8>, start: Int {
    if may_be(cells, text)
        and 0 <= start <= at
        and cells[at] is not :masked
        and has_true_readings(self, text, start, at, rules) {
      result.includes(text, start, at + 1, rules)
    }
  }

  claim every text: List<u8>, start: Int {
    if may_be(cells, text)
        and 0 <= start <= at
        and has_arrived(cells, start, at + 1)
        and has_only_true_readings(self, text, start, at, rules) {
      result.is_only(text, start, at + 1, rules)
    }
  }

  prove every text: List<u8>, start: Int {
    if 0 <= start <= at < text.size { adds_one_character(text, start, at + 1, rules) }
  }

  var readings = Readings {}
  if may_be_digit(cells[at]) { readings.add_digit_after(@whole, rules.max_digits) }
  if cells[at] is :separator | :missing { readings.add_separator_after(@whole) }
  if cells[at] is :non_ascii(_) | :missing and rules.has_wide_separators {
    if at >= 1 and may_be_two_byte_separator(cells[at - 1], cells[at]) {
      readings.add_separator_after(@one_back)
    }

    if at >= 2 and may_be_three_byte_separator(cells[at - 2], cells[at - 1], cells[at]) {
      readings.add_separator_after(@two_back)
    }
  }

  readings
}

// Returns whether the number could pass the rules, with the latest cell as its last digit.
fn Number.may_pass(self, rules: Rules) -> Bool {
  counts = @whole.by_gap[0]

  // One digit that's free to take any value can make any number pass Luhn's check.
  has_at_least(counts, rules.min_digits)
    and (has_at_least(counts, @known + 1) or rules.check is :any or @sum % 10 == 0)
}

// In UTF-8, that's U+00A0.
fn may_be_two_byte_separator(first: Cell, last: Cell) -> Bool {
  first.may_equal(0xc2) and last.may_equal(0xa0)
}

// In UTF-8, those are U+2007, U+2009, U+2010 to U+2015, U+202F and U+2212.
fn may_be_three_byte_separator(first: Cell, middle: Cell, last: Cell) -> Bool {
  first.may_equal(0xe2)
    and ((middle.may_equal(0x80)
        and last is :missing | :non_ascii(0x87 | 0x89 | 0x90..=0x95 | 0xaf))
      or (middle.may_equal(0x88) and last.may_equal(0x92)))
}

fn Cell.may_equal(self, high_byte: u8) -> Bool { self is :missing or self == :non_ascii(high_byte) }

// The ways to read some cells as digits and whole separators.
data Readings {
  // How many digits they can have, for each number of separators after the last digit.
  by_gap: [Counts; 4] = [0; 4],
}

// Adds the reading that has no digits yet. Its gap counts as full, so that a digit has to come
// next.
fn Readings.add_beginning(edit self) {
  claim every gap in 0..=max_gap {
    every count in 0..32 {
      @has(gap, count) == ((old self).has(gap, count) or (gap == max_gap and count == 0))
    }
  }

  @by_gap[max_gap] |= 1
}

fn Readings.counts(self) -> Counts { @by_gap[0] | @by_gap[1] | @by_gap[2] | @by_gap[3] }

fn Readings.add_digit_after(edit self, earlier: Readings, max_digits: Length) {
  claim every gap in 0..=max_gap {
    every count in 0..32 {
      @has(gap, count)
        == ((old self).has(gap, count)
          or (gap == 0
            and count <= max_digits
            and (earlier.has(0, count - 1)
              or earlier.has(1, count - 1)
              or earlier.has(2, count - 1)
              or earlier.has(3, count - 1))))
    }
  }

  @by_gap[0] |= (earlier.counts() <<% 1) & ((u32(2) << max_digits) - 1)
}

fn Readings.add_separator_after(edit self, earlier: Readings) {
  claim every gap in 0..=max_gap {
    every count in 0..32 {
      @has(gap, count) == ((old self).has(gap, count) or earlier.has(gap - 1, count))
    }
  }

  @by_gap[1] |= earlier.by_gap[0]
  @by_gap[2] |= earlier.by_gap[1]
  @by_gap[3] |= earlier.by_gap[2]
}

// A set of numbers of digits, with bit n for n.
type Counts = u32

fn has_at_least(counts: Counts, least: Int) -> Bool {
  require 0 <= least < 32
  claim result == any count in 0..32 { least <= count and has_count(counts, count) }

  counts >> least != 0
}
