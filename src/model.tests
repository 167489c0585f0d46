// A slow, plain version of the masking rules for a whole text, which the tests compare the server
// with. It shares none of the server's code.
import ./cards { Rules }

pub const usual_rules = Rules {
  min_digits: 13,
  max_digits: 19,
  check: :luhn,
  has_wide_separators: true,
}

// With such short numbers, a generated text is full of cards that overlap.
pub const short_rules = Rules { ..usual_rules, min_digits: 2, max_digits: 4 }

// The spaces and dashes outside ASCII.
pub const wide_separators =
  "\u{a0}\u{2007}\u{2009}\u{202f}\u{2010}\u{2011}\u{2012}\u{2013}\u{2014}\u{2015}\u{2212}"

fn passes_luhn(digits: [u8]) -> Bool {
  doubled = [0, 2, 4, 6, 8, 1, 3, 5, 7, 9]
  var total = 0
  for place, byte in digits.reversed() {
    value = Int(byte - '0')
    total += if place % 2 == 1 { doubled[value] } else { value }
  }

  total % 10 == 0
}

// Returns the text with a plain space for each of its spaces and dashes.
fn with_plain_spaces(written: [u8], rules: Rules) -> List<u8> {
  var plain = written.replace("-", " ")
  if rules.has_wide_separators {
    for separator in wide_separators.chars { plain = plain.replace("{separator}", " ") }
  }

  plain
}

fn is_card(written: [u8], rules: Rules) -> Bool {
  digits = written.filter(byte => byte.is_digit())
  rules.min_digits <= digits.size <= rules.max_digits
    and (rules.check is :any or passes_luhn(digits))
    and is_spaced_digits(with_plain_spaces(written, rules))
}

fn is_spaced_digits(plain: [u8]) -> Bool {
  plain.all(byte => byte is '0'..='9' | ' ') and not plain.contains("    ")
}

// Returns the start and end of every card number.
pub fn find_cards(text: [u8], rules: Rules) -> List<(Int, Int)> {
  var found = List<(Int, Int)>()
  for start, first in text {
    if not first.is_digit() or (start > 0 and text[start - 1].is_digit()) { continue }
    var digit_count = 0
    for last in start..text.size {
      if text[last].is_digit() { digit_count += 1 }
      if text[last] is not '0'..='9' | ' ' | '-' | 0x80..=0xff or digit_count > rules.max_digits {
        break
      }

      ends_group = text[last].is_digit() and text.get(last + 1) is not some('0'..='9')
      if ends_group and is_card(text[start..=last], rules) { found.push((start, last + 1)) }
    }
  }

  found
}

// Returns whether each byte is within a card number.
pub fn in_card(text: [u8], rules: Rules) -> List<Bool> {
  var marks = List.filled(text.size, false)
  for (start, end) in find_cards(text, rules) {
    for at in start..end { marks[at] = true }
  }

  marks
}

pub fn masked(text: [u8], rules: Rules) -> List<u8> {
  marks = in_card(text, rules)
  List.filled_by(text.size, at => if marks[at] and text[at].is_digit() { '*' } else { text[at] })
}

// Returns the line that the server lists for each stretch of cards.
pub fn positions(text: [u8], rules: Rules) -> Text {
  var lines = "", start = 0
  for run in in_card(text, rules).chunks_by(is_in_card => is_in_card) {
    if run[0] { lines.add("MASKED {start} {run.size}\n") }
    start += run.size
  }

  lines
}

// Returns the whole reply to FINISH.
pub fn ending(text: [u8], rules: Rules) -> Text {
  is_utf16 = text.starts_with([0xff, 0xfe]) or text.starts_with([0xfe, 0xff])
  if is_utf16 { "ERR utf16\n" } else { "{positions(text, rules)}OK\n" }
}

// What generated texts are built from, since random bytes would seldom hold a card.
pub type Part =
  | digit(u8)
  | zero
  | space
  | dash
  | wide_gap
  | letter
  | star
  | line_break
  | zero_byte
  | non_ascii(u8)
  | card
  | spaced_card
  | wide_separator(u8)
  | cut_separator(u8)
  | pasted_card(u8)

fn wide_separator(choice: u8) -> List<u8> {
  separators = wide_separators.char_list()
  "{separators[Int(choice) % separators.size]}".into_bytes()
}

pub fn text_of(parts: [Part]) -> List<u8> {
  var text = List<u8>()
  for part in parts {
    match part {
      :digit(value) => text.push('0' + value % 10)
      :zero => text.push('0')
      :space => text.push(' ')
      :dash => text.push('-')
      :wide_gap => text.extend(" - ")
      :letter => text.push('x')
      :star => text.push('*')
      :line_break => text.push('\n')
      :zero_byte => text.push(0)
      :non_ascii(bits) => text.push(bits | 0x80)
      :card => text.extend("378282246310005")
      :spaced_card => text.extend(" 4111 1111-1111 1111 ")
      :wide_separator(choice) => text.extend(wide_separator(choice))
      :cut_separator(choice) => {
        var bytes = wide_separator(choice)
        _ = bytes.remove(Int(choice) % bytes.size)
        text.extend(bytes)
      }
      :pasted_card(choice) => {
        gap = concat([wide_separator(choice), wide_separator(choice / 11), "-"])
        text.extend(concat([" 5555", gap, "5555", wide_separator(choice), "5555", gap, "4444 "]))
      }
    }
  }

  text
}
