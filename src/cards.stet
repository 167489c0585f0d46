// What a card number is, and which digits belong to one when part of the text is missing.

// The most spaces and dashes in a row that may stand between two digits of a number.
const max_gap = 3
const max_length = 19

// How far away a byte can be and still affect a digit's verdict. That's the longest way to write a
// number, and the byte after it.
pub const reach = max_length + (max_length - 1) * max_gap

pub type Length = Int where 1 <= it <= max_length
pub type Check = luhn | any
pub data Rules { min_digits: Length, max_digits: Length, check: Check }

// What's known about one byte of a transcript.
pub type Cell =
  | digit(Digit)
  | separator  // a space or a dash
  | other
  | missing  // It could be any byte.
  | masked   // A digit whose value was dropped once every card that it's in had been found.

pub type Digit = u8 where it <= 9

pub fn Cell.of(byte: u8) -> Cell {
  match byte {
    '0'..='9' => :digit(byte - '0')
    ' ' | '-' => :separator
    else => :other
  }
}

// A cell can be in a card and in doubt too, since two cards may overlap.
pub data Verdict {
  is_in_card: Bool,  // It's within a card number that has wholly arrived, with the bytes beside it.
  is_in_doubt: Bool,  // The missing bytes could complete a card number that it's within.
}

// Returns a verdict for each cell of a whole text.
pub fn judge(cells: [Cell], rules: Rules) -> List<Verdict> {
  var verdicts = List<Verdict>(), card_end = 0, doubt_end = 0
  verdicts.reserve(cells.size)
  for at, cell in cells {
    if may_be_digit(cell) and (at == 0 or not is_digit(cells[at - 1])) {
      ends = find_ends(cells, at, rules)
      card_end = max(card_end, ends.card)
      doubt_end = max(doubt_end, ends.doubt)
    }

    verdicts.push(Verdict { is_in_card: at < card_end, is_in_doubt: at < doubt_end })
  }

  verdicts
}

fn may_be_digit(cell: Cell) -> Bool { cell is :digit(_) | :missing }

fn is_digit(cell: Cell) -> Bool { cell is :digit(_) | :masked }

// Where the longest sure card and the longest possible one end, or 0 if there's none.
data Ends { card: Int = 0, doubt: Int = 0 }

// Looks for the cards that begin at `start`.
fn find_ends(cells: [Cell], start: Size, rules: Rules) -> Ends {
  var ends = Ends {}, number = Number {}
  for at in start..cells.size {
    if not number.add(cells[at]) or number.fewest > rules.max_digits { break }

    next = cells.get(at + 1) else :other
    if may_be_digit(cells[at]) and not is_digit(next) and number.may_pass(rules) {
      is_sure = number.missing == 0
        and next is not :missing
        and (start == 0 or cells[start - 1] is not :missing)
      if is_sure { ends.card = at + 1 } else { ends.doubt = at + 1 }
    }
  }

  ends
}

// The start of a number, in which each missing byte could be a digit or a separator.
type Number {
  known: Int = 0,          // how many digits have arrived
  missing: Int = 0,        // how many bytes haven't
  sum: Int = 0,            // Luhn's sum of the known digits
  shifted_sum: Int = 0,    // what they add to that sum if one more digit follows
  fewest: Int = 0,         // the fewest digits that it can have, with no gap too wide
  gap: Int = 0,            // how many separators it then ends with
  since_missing: Int = 0,  // how many cells follow the last missing one
}

// Adds the next cell, or returns false if no number can include it.
fn Number.add(edit self, cell: Cell) -> Bool {
  @since_missing += 1
  @gap += 1
  match cell {
    :other | :masked => return false
    :separator => {}
    :digit(digit) => {
      sum = @shifted_sum + digit
      @shifted_sum = @sum + if digit < 5 { 2 * digit } else { 2 * digit - 9 }
      @sum = sum
      @known += 1
      @fewest += 1
      @gap = 0
    }
    :missing => {
      @missing += 1
      @since_missing = 0
    }
  }

  // A number starts with a digit, and needs another before a gap gets too wide. Taking the latest
  // missing byte for that digit leaves the fewest.
  if @fewest == 0 or @gap > max_gap {
    if @missing == 0 or @since_missing >= @gap { return false }
    @fewest += 1
    @gap = @since_missing
  }

  true
}

// Returns whether the number could pass the rules, with the latest cell as its last digit.
fn Number.may_pass(self, rules: Rules) -> Bool {
  shortest = max(if @gap == 0 { @fewest } else { @fewest + 1 }, rules.min_digits)
  longest = min(@known + @missing, rules.max_digits)

  // One digit that's free to take any value can make any number pass Luhn's check.
  shortest <= longest and (longest > @known or rules.check is :any or @sum % 10 == 0)
}
