import random
import ./model { Part, short_rules }

expect usual_rules == model.usual_rules

// In these tests, ? stands for a missing byte.
fn cells_of(text: [u8]) -> List<Cell> {
  text.map(byte => if byte == '?' { Cell.missing } else { Cell.of(byte) })
}

// Shows a digit that's in a card as *, and one that's only in doubt as _.
fn shown(text: Str, rules: Rules = usual_rules) -> Text {
  var output = copy text.bytes
  for at, verdict in judge(cells_of(text.bytes), rules) {
    if not text[at].is_digit() { continue }
    if verdict.is_in_doubt { output[at] = '_' }
    if verdict.is_in_card { output[at] = '*' }
  }

  output.utf8_lossy()
}

expect shown("") == ""
expect shown("4111111111111111") == "****************"
expect shown("it's 3782-822463-10005.") == "it's ****-******-*****."
expect shown("4111 - 1111 - 1111 - 1111") == "**** - **** - **** - ****"
expect shown("5555 5555 5555 4444 12/29") == "**** **** **** **** 12/29"
expect shown("4222222222222") == "*************"
expect shown("6205500000000000004") == "*******************"

test "a number that breaks a rule is left alone" {
  text = each(
    "4111111111111112",      // the check digit
    "000000000000",          // too short
    "00000000000000000000",  // too long
    "41111111    11111111",  // too wide a gap
    "41111111\n11111111",
  )
  expect shown(text) == text
}

test "only a space, a dash or a digit keeps two groups in one number" {
  byte = u8(each(0..256))
  cells = concat(["00000000", [byte], "00000000"]).map(Cell.of)
  is_joined = judge(cells, Rules { ..usual_rules, check: :any })[0].is_in_card
  expect is_joined == " -0123456789".has(byte)
}

test "of the characters outside ASCII, just the listed ones do, and only if the rules say so" {
  rules = Rules { ..usual_rules, check: :any, has_wide_separators: each(true, false) }
  var joining = List<Char>()
  for code in 0x80..0x10000 {
    char = Char.of(u32(code)) else continue
    if judge(cells_of("00000000{char}00000000"), rules)[0].is_in_card { joining.push(char) }
  }

  listed = model.wide_separators.char_list().sorted()
  expect joining == if rules.has_wide_separators { listed } else { [] }
}

expect shown("order 12, card 4111 11???????") == "order 12, card ____ __???????"
expect shown("4111111111111111?") == "________________?"  // More digits could follow.
expect shown("4111111111111111 ?") == "**************** ?"
expect shown("4111 11??? ok") == "4111 11??? ok"  // The gap is too small to hold the rest.
expect shown("00000000000000000000?") == "00000000000000000000?"

test "a gap only joins two digits while three separators could fill it" {
  (has_wide_separators, widest) = each((true, 9), (false, 3))
  size = each(1..=12)
  only_longest = Rules { ..usual_rules, min_digits: 19, has_wide_separators }
  expect shown("0{"?".repeat(size)}{"0".repeat(18)}", only_longest).starts_with("_")
    == (size <= widest)
}

test "the byte that's `reach` away can decide a digit" {
  longest = "0\u{2013}\u{2013}\u{2013}".repeat(18) + "0"
  only_longest = Rules { ..usual_rules, min_digits: 19 }
  expect longest.size == reach
  expect shown("{longest}x", only_longest).starts_with("*")
  expect shown("{longest}0", only_longest).starts_with("0")
}

test "a whole text is judged as the model judges it" (parts: List<Part>, rules: Rules) {
  text = model.text_of(parts)
  verdicts = judge(cells_of(text), rules)
  expect verdicts.map(verdict => verdict.is_in_card) == model.in_card(text, rules)
  expect verdicts.all(verdict => not verdict.is_in_doubt)
}

// Returns each text that `text` could turn out to be, if its missing bytes are among `choices`.
fn fillings(text: [u8], choices: [u8]) -> List<List<u8>> {
  at = text.find('?') else return [copy text]
  choices.flat_map(byte => fillings(concat([text[..at], [byte], text[at + 1..]]), choices))
}

// These are enough to complete any space or dash that has lost some of its bytes.
const separator_bytes: List<u8> = [' ', 0xc2, 0xa0, 0xe2, 0x80, 0x88, 0x92]

fn expect_exact_verdicts(text: [u8], digits: [u8], rules: Rules) {
  choices = concat([digits, separator_bytes, "x"])
  outcomes = fillings(text, choices).map(filled => model.in_card(filled, rules))
  for at, verdict in judge(cells_of(text), rules) {
    if not text[at].is_digit() { continue }
    expect (verdict.is_in_card or verdict.is_in_doubt) == outcomes.any(in_card => in_card[at])
    if verdict.is_in_card { expect outcomes.all(in_card => in_card[at]) }
  }
}

test "a digit is cleared exactly when no filling of the gaps puts it in a card" (seed: u64) {
  var rng = random.new(seed)
  var text = List.filled_by(12, _ => "00159     x"[rng.below(11)])
  for _ in 0..=rng.below(3) { text[rng.below(text.size)] = '?' }
  shortest = 1 + rng.below(6)
  rules = Rules { ..short_rules, min_digits: shortest, max_digits: shortest + rng.below(3) }
  expect_exact_verdicts(text, "0123456789", Rules {
    ..rules,
    has_wide_separators: rng.below(2) == 0,
  })
}

test "the same goes for gaps in and beside wide spaces and dashes" (seed: u64, check: Check) {
  var rng = random.new(seed)
  words = ["0", "0", "5", " ", "\u{a0}", "\u{2013}", "\u{202f}", "\u{2212}", "\u{2016}"]
  var text = List.filled_by(8, _ => words[rng.below(words.size)]).join("").into_bytes()
  near = rng.below(text.size - 4)
  for _ in 0..=rng.below(3) { text[near + rng.below(5)] = '?' }
  shortest = 1 + rng.below(4)
  rules = Rules { ..usual_rules, min_digits: shortest, max_digits: shortest + rng.below(2), check }
  expect_exact_verdicts(text, if check is :any { "0" } else { "0123456789" }, rules)
}
