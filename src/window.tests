import random
import ./model { Part, short_rules, usual_rules }

fn Window.shown(self) -> Text { @text.replace([0], "_").utf8_lossy() }

// Returns a piece of random size that includes a byte that's needed, if any is.
fn Window.choose_piece(self, edit rng: random.Rng) -> Span? {
  needed = List.filled_by(@places.size, at => at).filter(at => @places[at] is :needed)
  at = try rng.choice(needed)
  spread = [1, 3, 20][rng.below(3)]
  Span { start: max(at - rng.below(spread), 0), end: min(at + 1 + rng.below(spread), @text.size) }
}

test "a card that straddles three pieces is masked when the last of them arrives" {
  var window = empty(33)
  window.add(19, "1 1111 or 42 x", usual_rules)
  window.add(0, "pay 7, 4111 1", usual_rules)
  expect window.shown() == "pay 7, ____ ________ ____ or 42 x"

  window.add(13, "111111", usual_rules)
  expect window.shown() == "pay 7, **** ******** **** or 42 x"
  expect window.places.all(place => place is :written)
}

test "a masked digit stays in memory while it could be in a second card" {
  var window = empty(24)
  window.add(0, "4111 1111 1111 1111 ", usual_rules)
  expect window.shown() == "**** **** **** **** ____"
  expect window.places[5] == :held('1')

  window.add(20, "0002", usual_rules)  // 1111 1111 1111 0002 passes the check too.
  expect window.shown() == "**** **** **** **** ****"
}

test "the longest way to write a card is masked wherever it's cut, with a restart in between" {
  card = "4\u{2013}\u{202f}\u{2212}".repeat(18) + "2"
  source = "{"x".repeat(400)}{card}{"x".repeat(400)}".into_bytes()
  rules = Rules { ..usual_rules, min_digits: 19 }
  cut = 400 + each(1..=181)
  (first, second) = each(((0, cut), (cut, source.size)), ((cut, source.size), (0, cut)))
  var window = empty(source.size)
  window.add_nearby(first.0, source[first.0..first.1], :recorded, rules)
  expect not window.text.any(byte => byte.is_digit())

  window.restart()
  window.add_nearby(second.0, source[second.0..second.1], :recorded, rules)
  expect not window.text.any(byte => byte.is_digit())

  for at, byte in source {
    if window.places[at] is :needed { window.add_nearby(at, [byte], :recorded, rules) }
  }

  expect window.text == source.map(byte => if byte.is_digit() { '*' } else { byte })
}

test "a piece that contradicts an earlier one changes nothing" {
  var window = empty(40)
  window.add(0, "a*4111111111111111, 12", usual_rules)
  before = window
  (offset, piece) = each((0, "b"), (1, "4"), (2, "*"), (21, "3 more"))
  expect window.add(offset, piece.bytes, usual_rules) fails :conflict
  expect window == before
}

test "a card is masked even if it's only there because a lost edge came back different" {
  var window = empty(24)
  window.add(0, "4111 1111 1111 1112 0", Rules { ..usual_rules, min_digits: 16, max_digits: 16 })
  expect window.shown() == "4111 ____ ____ ____ ____"

  window.restart()
  window.add(5, "1111 1111 1111 0...", usual_rules)
  expect window.shown() == "**** **** **** **** 0..."
}

test "a piece that was only partly saved is asked for again, and what it left does no harm" {
  card = copy "4111111111111111.".bytes
  save = each(Save.stopped_in_text([true, false, true]), :stopped_in_marks([false, true]))
  events: List<Event> = [
    :piece(0, copy card[..8], :recorded),
    :piece(8, copy card[8..], save),
    :restart,
  ]
  expect upload(17, events, usual_rules).places == empty(17).places

  finished = upload(17, events + [Event.piece(0, card, :recorded)], usual_rules)
  expect finished.shown() == "****************."
  expect finished.marks == model.in_card(card, usual_rules)
}

test "with any pieces and restarts, no card's digit is written, and the result is the model's" (
  parts: List<Part>,
  has_short_rules: Bool,
  seed: u64,
) {
  rules = if has_short_rules { short_rules } else { usual_rules }
  source = model.text_of(parts)
  expected = model.masked(source, rules)
  var rng = random.new(seed), window = empty(source.size), restarts_left = 5
  while window.choose_piece(edit rng) is some(piece) {
    window.add_nearby(piece.start, source[piece.start..piece.end], :recorded, rules)
    for at, byte in window.text { expect byte == 0 or byte == expected[at] }
    if restarts_left > 0 and rng.below(4) == 0 {
      window.restart()
      restarts_left -= 1
    }
  }

  expect window.text == expected
  expect window.marks == model.in_card(source, rules)
  expect window.places.all(place => place is :written)
}

// cards.tests shows that `judge` leaves no more in doubt than it has to.
test "each piece releases all that could be decided from everything that has arrived" (
  seed: u64,
  has_wide_gaps: Bool,
) {
  var rng = random.new(seed)
  words = ["0", "0   ", "0 - ", "0   ", "18 ", "4111 ", "7-"]
    + if has_wide_gaps { ["0\u{2013}\u{202f}\u{2212}", "0\u{a0}\u{2009}\u{2010}"] } else { [] }
  source = List.filled_by(100, _ => words[rng.below(words.size)]).join("").into_bytes()
  var window = empty(source.size), arrived = List.filled(source.size, Cell.missing)
  while window.choose_piece(edit rng) is some(piece) {
    window.add_nearby(piece.start, source[piece.start..piece.end], :recorded, usual_rules)
    for at in piece.start..piece.end { arrived[at] = Cell.of(source[at]) }

    for at, verdict in cards.judge(arrived, usual_rules) {
      is_edge = arrived[at] is :digit(_) and verdict.is_in_doubt
      expect (window.places[at] is :held(_)) == is_edge
      is_decided = arrived[at] is not :missing and (verdict.is_in_card or not is_edge)
      expect (window.text[at] != 0) == is_decided
    }
  }
}
