// What a card number is, and which digits belong to one when part of the text is missing.
part cards_spec, cards_lemmas

// The most spaces and dashes in a row that may stand between two digits of a number.
const max_gap = 3
const max_length = 19

// How far away a byte can be and still affect a digit's verdict. That's the longest way to write a
// number, and the byte after it.
pub const reach = max_length + (max_length - 1) * max_gap

pub type Length = Int where 1 <= it <= max_length
pub type Check = luhn | any

pub data Rules {
  min_digits: Length,
  max_digits: Length,
  check: Check,

  // Whether the spaces and dashes that take several bytes count too. They don't in an upload that
  // was saved without this field.
  has_wide_separators: Bool = false,
}

// What's known about one byte of a transcript.
pub type Cell =
  | digit(Digit)
  | separator  // a space or a dash
  | other
  | missing  // It could be any byte.
  | masked   // A digit whose value was dropped once every card that it's in had been found.

pub type Digit = u8 where it <= 9

pub fn Cell.of(byte: u8) -> Cell {
  claim may_stand_for(result, byte) and result is not :missing | :masked

  match byte {
    '0'..='9' => :digit(byte - '0')
    ' ' | '-' => :separator
    else => :other
  }
}

// A cell can be in a card and in doubt too, since two cards may overlap.
pub data Verdict {
  is_in_card: Bool,  // It's within a card number that has wholly arrived, with the bytes beside it.
  is_in_doubt: Bool,  // The missing bytes could complete a card number that it's within.
}

// Returns a verdict for each cell of a whole text.
pub fn judge(cells: [Cell], rules: Rules) -> List<Verdict> {
  claim result.size == cells.size

  // However the gaps are filled, no byte of a card is cleared. All of it is in doubt until it has
  // arrived with the bytes beside it, and then all of it is found.
  claim every text: List<u8>, start: Int, end: Int {
    if is_sought(cells, text, start, end, rules) {
      every at in start..end {
        if has_arrived(cells, start - 1, end + 1) {
          result[at].is_in_card
        } else {
          result[at].is_in_doubt
        }
      }
    }
  }

  // However the gaps are filled, what's said to be in a card is in one.
  claim every text: List<u8> {
    if may_be(cells, text) {
      every at in 0..cells.size {
        if result[at].is_in_card { is_within_card(text, at, rules) }
      }
    }
  }

  // Once nothing is missing, nothing is in doubt.
  claim if not cells.has(:missing) {
    every verdict in result { not verdict.is_in_doubt }
  }

  // However long the text is, only a missing byte that's within reach leaves a byte in doubt.
  claim every at, verdict in result {
    if verdict.is_in_doubt { not has_arrived(cells, at - reach, at + reach + 1) }
  }

  var verdicts = List<Verdict>(), card_end = 0, doubt_end = 0
  spec var card_start = 0
  verdicts.reserve(cells.size)
  for at, cell in cells {
    invariant verdicts.size == at
    invariant every text: List<u8>, start: Int, end: Int {
      if is_sought(cells, text, start, end, rules) and start < at {
        end <= if has_arrived(cells, start - 1, end + 1) { card_end } else { doubt_end }
      }
    }

    invariant every text: List<u8>, start: Int, end: Int {
      if is_sought(cells, text, start, end, rules) {
        every done in start..min(end, at) {
          if has_arrived(cells, start - 1, end + 1) {
            verdicts[done].is_in_card
          } else {
            verdicts[done].is_in_doubt
          }
        }
      }
    }

    invariant every later in at..doubt_end {
      not has_arrived(cells, later - reach, later + reach + 1)
    }

    invariant card_start <= at
    invariant every text: List<u8> {
      if may_be(cells, text) and card_end != 0 { is_card(text, card_start, card_end, rules) }
    }

    if may_be_digit(cell) and (at == 0 or not is_digit(cells[at - 1])) {
      ends = find_ends(cells, at, rules)
      spec card_start = if ends.card > card_end { at } else { card_start }
      card_end = max(card_end, ends.card)
      doubt_end = max(doubt_end, ends.doubt)
    }

    verdicts.push(Verdict { is_in_card: at < card_end, is_in_doubt: at < doubt_end })
  }

  verdicts
}

fn may_be_digit(cell: Cell) -> Bool { cell is :digit(_) | :missing }

fn is_digit(cell: Cell) -> Bool { cell is :digit(_) | :masked }

// Where the longest sure card and the longest possible one end, or 0 if there's none.
data Ends { card: Int = 0, doubt: Int = 0 }

// Looks for the cards that begin at `start`.
fn find_ends(cells: [Cell], start: Size, rules: Rules) -> Ends {
  require start < cells.size
  claim every text: List<u8>, end: Int {
    if is_sought(cells, text, start, end, rules) {
      end <= if has_arrived(cells, start - 1, end + 1) { result.card } else { result.doubt }
    }
  }

  claim every text: List<u8> {
    if result.card != 0 and may_be(cells, text) and (start == 0 or not is_digit(cells[start - 1])) {
      is_card(text, start, result.card, rules)
    }
  }

  claim result.doubt <= start + reach
  claim if result.doubt != 0 { not has_arrived(cells, start - 1, result.doubt + 1) }

  var ends = Ends {}, number = Number {}
  for at in start..cells.size {
    invariant every text: List<u8>, end: Int {
      if is_sought(cells, text, start, end, rules) {
        if end <= at {
          end <= if has_arrived(cells, start - 1, end + 1) { ends.card } else { ends.doubt }
        } else {
          bounds(number, text, start, at)
        }
      }
    }

    invariant number.missing >= 0
    invariant every text: List<u8> {
      if may_be(cells, text) and number.missing == 0 { mirrors(number, text, start, at) }
    }

    invariant (number.missing == 0) == has_arrived(cells, start, at)
    invariant is_compact(number, at - start)

    prove every text: List<u8>, end: Int {
      if is_sought(cells, text, start, end, rules) and at < end {
        is_run(text, start, at + 1) and digit_count(text, start, at + 1) <= rules.max_digits
      }
    } by {
      prefix_is_run(text, start, at + 1, end)
    }

    if not number.add(cells[at]) or number.fewest > rules.max_digits { break }

    next = cells.get(at + 1) else :other
    if may_be_digit(cells[at]) and not is_digit(next) and number.may_pass(rules) {
      is_sure = number.missing == 0
        and next is not :missing
        and (start == 0 or cells[start - 1] is not :missing)
      if is_sure { ends.card = at + 1 } else { ends.doubt = at + 1 }
    }
  }

  ends
}

// The start of a number, in which each missing byte could be a digit or a separator.
type Number {
  known: Int = 0,          // how many digits have arrived
  missing: Int = 0,        // how many bytes haven't
  sum: Int = 0,            // Luhn's sum of the known digits
  shifted_sum: Int = 0,    // what they add to that sum if one more digit follows
  fewest: Int = 0,         // the fewest digits that it can have, with no gap too wide
  gap: Int = 0,            // how many separators it then ends with
  since_missing: Int = 0,  // how many cells follow the last missing one
}

// Adds the next cell, or returns false if no number can include it.
fn Number.add(edit self, cell: Cell) -> Bool {
  // It never gives up on a run that the text could have, and its bounds still hold of that run.
  claim every text: List<u8>, start: Int, at: Int {
    if 0 <= start <= at < text.size
        and may_stand_for(cell, text[at])
        and cell is not :masked
        and is_run(text, start, at + 1)
        and bounds(old self, text, start, at) {
      result and bounds(self, text, start, at + 1)
    }
  }

  // While nothing is missing, it follows the text exactly.
  claim every text: List<u8>, start: Int, at: Int {
    if 0 <= start <= at < text.size
        and may_stand_for(cell, text[at])
        and result
        and @missing == 0
        and old @missing == 0
        and mirrors(old self, text, start, at) {
      mirrors(self, text, start, at + 1)
    }
  }

  claim every size: Int {
    if result and is_compact(old self, size) { is_compact(self, size + 1) }
  }

  claim @missing == old @missing + if cell is :missing { 1 } else { 0 }

  @since_missing += 1
  @gap += 1
  match cell {
    :other | :masked => return false
    :separator => {}
    :digit(digit) => {
      sum = @shifted_sum + digit
      @shifted_sum = @sum + if digit < 5 { 2 * digit } else { 2 * digit - 9 }
      @sum = sum
      @known += 1
      @fewest += 1
      @gap = 0
    }
    :missing => {
      @missing += 1
      @since_missing = 0
    }
  }

  // A number starts with a digit, and needs another before a gap gets too wide. Taking the latest
  // missing byte for that digit leaves the fewest.
  if @fewest == 0 or @gap > max_gap {
    if @missing == 0 or @since_missing >= @gap { return false }
    @fewest += 1
    @gap = @since_missing
  }

  true
}

// Returns whether the number could pass the rules, with the latest cell as its last digit.
fn Number.may_pass(self, rules: Rules) -> Bool {
  shortest = max(if @gap == 0 { @fewest } else { @fewest + 1 }, rules.min_digits)
  longest = min(@known + @missing, rules.max_digits)

  // One digit that's free to take any value can make any number pass Luhn's check.
  shortest <= longest and (longest > @known or rules.check is :any or @sum % 10 == 0)
}
