import ./model { Part }

const token = "token-of-ann-0123456789"

// Returns the two texts that are shown of whole transcripts. The server's may end early.
fn shown(
  file: [u8],
  server: [u8],
  offset: Offset,
  positions: [Span] = [],
  rules: Rules = model.usual_rules,
) -> (Text, Text) {
  span = around(offset, margin, file.size)
  difference = Difference {
    offset,
    line: 1,
    span,
    file: file[span.start..span.end],
    server: server[span.start..].first_items(span.size()),
    positions,
  }

  lines = difference.describe(rules, token).lines()
  expect lines.size == 3 and lines[0] == "at byte {offset}, line 1"
  expect lines[1].starts_with("file:   ") and lines[2].starts_with("server: ")
  (lines[1][8..], lines[2][8..])
}

test "30 bytes are shown on each side, or as many as the transcript has" {
  text = "abcdefghijklmnopqrstuvwxyz".repeat(3)
  (offset, start, end) = each((0, 0, 31), (30, 0, 61), (31, 1, 62), (47, 17, 78), (77, 47, 78))
  expect shown(text, text.upper_ascii(), offset)
    == (text[start..end], text[start..end].upper_ascii())
}

test "each byte that isn't printable ASCII is one question mark" {
  byte = u8(each(0..256))
  expected = if 32 <= byte <= 126 { "{Char(byte)}" } else { "?" }
  expect shown([byte, 'a'], [byte, 'b'], 1) == ("{expected}a", "{expected}b")
}

test "numbers that aren't cards are shown" {
  (file, server) = ("09:15 order 4111 1111 1111 1112", "09:16 order 4111 1111 1111 1113")
  expect shown(file, server, 4) == (file, server)
}

test "a card is hidden on both sides, whichever has it and whether or not it's listed" {
  card = "a 4111 1111 1111-1111, 12/29"
  other = each(card, "a 4111 1111 1111-1112, 12/29", "a **** **** 1111-1111, 12/29")
  hidden = "a **** **** ****-****, 12/29"
  expect shown(card, other, 2) == (hidden, hidden) and shown(other, card, 2) == (hidden, hidden)
}

test "the digits in a listed position are hidden, even if they're no card by the usual rules" {
  expect shown("1 23-4x 6", "1 **-45 6", 5, [Span { start: 2, end: 7 }])
    == ("1 **-*x 6", "1 **-** 6")
}

test "the longest card is hidden however little of it is shown" {
  card = "6205500000000000004".char_list().map(digit => "{digit}").join("\u{2013}".repeat(3))
  text = "x".repeat(600) + card + "x".repeat(600)
  for offset in 560..820 {
    (file, server) = shown(text, "x".repeat(text.size), offset)
    expect not file.bytes.any(byte => byte.is_digit()) and server == "x".repeat(61)
  }
}

test "the token is hidden on both sides, whichever has it" {
  other = each("use {token}!", "use {token.replace("9", "x")}!")
  hidden = "use {"*".repeat(token.size)}!"
  expect shown("use {token}.", other, 4) == (hidden.replace("!", "."), hidden)
  expect shown(other, "use {token}.", 4) == (hidden, hidden.replace("!", "."))
}

test "the token is hidden however little of it is shown" {
  text = ".".repeat(600) + token + ".".repeat(600)
  for offset in 560..660 {
    expected = text.replace(token, "*".repeat(token.size))[offset - 30..offset + 31]
    expect shown(text, text, offset).0 == expected
  }
}

test "a text that ends early hides what could begin a card or the token" {
  file = "the quick brown fox jumps over"
  expect shown(file, "at 09:15 ok", 0) == (file, "at 09:15 ok")
  expect shown(file, "at 09:15, 4111 1111", 0) == (file, "at 09:15, **** ****")
  expect shown(file, "pin 12 ", 0, rules: model.short_rules) == (file, "pin ** ")
  expect shown(file, "go to", 0) == (file, "go to")
  expect shown(file, "use token-of", 0) == ("the ********own fox jumps over", "use ********")
}

test "just the digits where the model finds a card on either side are hidden" (
  file_parts: List<Part>,
  server_parts: List<Part>,
  place: u16,
  drawn_rules: Rules,
) {
  var file = model.text_of(file_parts), server = model.text_of(server_parts)
  size = max(file.size, server.size) + 1
  file.grow_to(size, '.')
  server.grow_to(size, '.')
  offset = Int(place) % size

  rules = each(model.usual_rules, drawn_rules)
  found = [file, server].flat_map(text => [
    model.in_card(text, rules),
    model.in_card(text, model.usual_rules),
  ])
  var expected: List<Text> = ["", ""]
  for side, text in [file, server] {
    for at, byte in text {
      if (at - offset).abs() > 30 { continue }
      is_hidden = byte.is_digit() and found.any(in_card => in_card[at])
      expected[side].add(
        if is_hidden { "*" } else if 32 <= byte <= 126 { "{Char(byte)}" } else { "?" }
      )
    }
  }

  expect shown(file, server, offset, rules: rules) == (expected[0], expected[1])
}
