// Shows the text around a wrong byte, with no card's digit and no token in it.
import ./cards { Cell, Rules, Verdict }
import ./protocol { Offset, Span }

// How many bytes are shown on each side of the wrong one.
pub const shown_margin = 30

// How many are looked at, since a card or the token may be only partly among those that are shown.
// A token has to fit in a request's line.
pub const margin = shown_margin + max(cards.reach, protocol.max_line_size)

// A text that ends early may end with a few of the token's first bytes by chance.
const min_token_prefix = 4

// A command can't learn the server's rules.
const usual_rules = Rules {
  min_digits: 13,
  max_digits: 19,
  check: :luhn,
  has_wide_separators: true,
}

// It may hold cards and the token, so only `describe` may put it in a message.
pub data Difference {
  offset: Offset,  // the wrong byte
  line: Int,
  span: Span,  // the transcript's bytes within `margin` of it

  // Each side's bytes in `span`, as far as they've been read.
  file: List<u8>,
  server: List<u8>,

  positions: List<Span>,  // all the listed ones that are within `shown_margin`, and maybe more
}

// Returns the bytes within `distance` of `offset`, in a transcript that ends at `end`.
pub fn around(offset: Offset, distance: Size, end: Offset) -> Span {
  Span { start: max(offset - distance, 0), end: min(offset + distance + 1, end) }
}

// Returns the three lines that README.md describes.
pub fn Difference.describe(self, token: [u8]) -> Text {
  file = Side(@file, @span.size(), token)
  server = Side(@server, @span.size(), token)
  "at byte {@offset}, line {@line}\nfile:   {@text_of(file, server)}\n"
    + "server: {@text_of(server, file)}"
}

fn Difference.text_of(self, side: Side, other: Side) -> Text {
  shown = around(@offset, shown_margin, @span.end)
  var text = ""
  for offset in shown.start..min(shown.end, @span.start + side.bytes.size) {
    is_listed = @positions.any(position => position.start <= offset < position.end)
    text.push(side.shown_byte(offset - @span.start, other, is_listed))
  }

  text
}

// FILE's bytes or the server's, and what's been found at each place in the span.
type Side { bytes: List<u8>, verdicts: List<Verdict>, is_in_token: List<Bool> }

// `bytes` are the first of `size`.
fn Side.new(bytes: [u8], size: Size, token: [u8]) -> Side {
  require bytes.size <= size

  cells = List.filled_by(size, at => if at < bytes.size { Cell.of(bytes[at]) } else { :missing })
  var is_in_token = List.filled(size, false)
  for start in 0..bytes.size {
    found = bytes[start..].first_items(token.size)
    may_go_on = bytes.size < size and found.size >= min_token_prefix
    if found == token or (may_go_on and token.starts_with(found)) {
      for at in start..start + found.size { is_in_token[at] = true }
    }
  }

  Side { bytes, verdicts: cards.judge(cells, usual_rules), is_in_token }
}

// The other side's secrets count too. If two numbers only differ in one digit, then showing the one
// that isn't a card would give away the one that is.
fn Side.shown_byte(self, at: Size, other: Side, is_listed: Bool) -> u8 {
  byte = @bytes[at]
  may_be_in_card = is_listed
    or @verdicts[at].is_in_card
    or @verdicts[at].is_in_doubt
    or other.verdicts[at].is_in_card
  if (byte.is_digit() and may_be_in_card) or @is_in_token[at] or other.is_in_token[at] {
    return '*'
  }

  if byte is ' '..='~' { byte } else { '?' }
}
