// Shows the text around a wrong byte, with no card's digit and no token in it.
import ./cards { Cell, Rules, Verdict, usual_rules }
import ./protocol { Offset, Span }

// How many bytes are shown on each side of the wrong one.
pub const shown_margin = 30

// How many are looked at, since a card or the token may be only partly among those that are shown.
// A token has to fit in a request's line.
pub const margin = shown_margin + max(cards.reach, protocol.max_line_size)

// A text that ends early may end with a few of the token's first bytes by chance.
const min_token_prefix = 4

// It may hold cards and the token, so only `describe` may put it in a message.
pub data Difference {
  offset: Offset,  // the wrong byte
  line: Int,
  span: Span,  // the transcript's bytes within `margin` of it

  // Each side's bytes in `span`, as far as they've been read.
  file: List<u8>,
  server: List<u8>,

  positions: List<Span>,  // all the listed ones that are within `shown_margin`, and maybe more
}

// Returns the bytes within `distance` of `offset`, in a transcript that ends at `end`.
pub fn around(offset: Offset, distance: Size, end: Offset) -> Span {
  Span { start: max(offset - distance, 0), end: min(offset + distance + 1, end) }
}

// Returns the three lines that README.md describes. `rules` are the upload's, and a card by the
// usual ones is hidden too.
pub fn Difference.describe(self, rules: Rules, token: [u8]) -> Text {
  "at byte {@offset}, line {@line}\nfile:   {@text_of(@file, @server, rules, token)}\n"
    + "server: {@text_of(@server, @file, rules, token)}"
}

// Returns what's shown of the side that has `bytes`.
fn Difference.text_of(self, bytes: [u8], other_bytes: [u8], rules: Rules, token: [u8]) -> Text {
  // Whatever the rest of that side's transcript is, no digit that's shown is within a card.
  claim every whole: List<u8> {
    if @is_taken_from(whole, bytes) {
      every index, byte in result.bytes {
        if cards.is_numeral(byte) {
          not cards.is_within_card(whole, max(@offset - 30, 0) + index, rules)
            and not cards.is_within_card(whole, max(@offset - 30, 0) + index, usual_rules)
        }
      }
    }
  }

  rule_sets: List<Rules> = [rules, usual_rules]
  side = Side(bytes, @span.size(), rule_sets, token)
  other = Side(other_bytes, @span.size(), rule_sets, token)
  shown = around(@offset, shown_margin, @span.end)
  prove every whole: List<u8>, offset: Int {
    every index, searched_by in rule_sets {
      if @is_taken_from(whole, bytes)
          and shown.start <= offset < shown.end
          and cards.is_within_card(whole, offset, searched_by) {
        side.searches[index].may_have_card(offset - @span.start)
      }
    }
  } by {
    margin_hides_no_card(whole, @span, bytes, side.searches[index], offset, searched_by)
  }

  var text = ""
  for offset in shown.start..min(shown.end, @span.start + side.bytes.size) {
    is_listed = @positions.any(position => position.start <= offset < position.end)
    text.push(side.shown_byte(offset - @span.start, other, is_listed))
  }

  text
}

// Where one set of rules finds cards in a side.
type Search { verdicts: List<Verdict> }

// `bytes` are the first of `size`.
fn Search.new(bytes: [u8], size: Size, rules: Rules) -> Search {
  require bytes.size <= size
  claim result.verdicts.size == size and result.finds_every_card(bytes, rules)

  cells = List.filled_by(size, at => if at < bytes.size { Cell.of(bytes[at]) } else { :missing })
  Search { verdicts: cards.judge(cells, rules) }
}

fn Search.has_card(self, at: Size) -> Bool { @verdicts[at].is_in_card }

fn Search.may_have_card(self, at: Size) -> Bool { @has_card(at) or @verdicts[at].is_in_doubt }

// FILE's bytes or the server's, and what's been found at each place in the span.
type Side {
  bytes: List<u8>,
  searches: List<Search>,  // one for each set of rules
  is_in_token: List<Bool>,
}

// `bytes` are the first of `size`.
fn Side.new(bytes: [u8], size: Size, rule_sets: [Rules], token: [u8]) -> Side {
  require bytes.size <= size

  var is_in_token = List.filled(size, false)
  for start in 0..bytes.size {
    found = bytes[start..].first_items(token.size)
    may_go_on = bytes.size < size and found.size >= min_token_prefix
    if found == token or (may_go_on and token.starts_with(found)) {
      for at in start..start + found.size { is_in_token[at] = true }
    }
  }

  Side { bytes, searches: rule_sets.map(rules => Search(bytes, size, rules)), is_in_token }
}

fn Side.is_in_card(self, at: Size) -> Bool { @searches.any(search => search.has_card(at)) }

fn Side.may_be_in_card(self, at: Size) -> Bool { @searches.any(search => search.may_have_card(at)) }

// The other side's secrets count too. If two numbers only differ in one digit, then showing the one
// that isn't a card would give away the one that is.
fn Side.shown_byte(self, at: Size, other: Side, is_listed: Bool) -> u8 {
  byte = @bytes[at]
  hides_digit = is_listed or @may_be_in_card(at) or other.is_in_card(at)
  if (byte.is_digit() and hides_digit) or @is_in_token[at] or other.is_in_token[at] { return '*' }

  if byte is ' '..='~' { byte } else { '?' }
}

// ## For the proofs

spec fn Difference.is_taken_from(self, whole: [u8], bytes: [u8]) -> Bool {
  @span.start == max(@offset - margin, 0)
    and @span.end == min(@offset + margin + 1, whole.size)
    and bytes.size <= @span.end - @span.start
    and bytes == whole[@span.start..@span.start + bytes.size]
}

// Whether it may have a card wherever it would have one if the rest of its bytes were read.
spec fn Search.finds_every_card(self, bytes: [u8], rules: Rules) -> Bool {
  every text: List<u8>, start: Int, end: Int {
    if text.size == @verdicts.size
        and bytes.size <= text.size
        and text[..bytes.size] == bytes
        and cards.is_card(text, start, end, rules) {
      every at in start..end { @verdicts[at].is_in_card or @verdicts[at].is_in_doubt }
    }
  }
}

// A card of the whole transcript is found in a span that goes beyond its reach.
proof fn margin_hides_no_card(
  whole: [u8],
  span: Span,
  bytes: [u8],
  search: Search,
  offset: Int,
  rules: Rules,
) {
  require span.start <= offset < span.end <= whole.size
  require span.start == 0 or span.start + cards.reach <= offset
  require span.end == whole.size or offset + cards.reach <= span.end
  require bytes.size <= search.verdicts.size == span.end - span.start
  require bytes == whole[span.start..span.start + bytes.size], search.finds_every_card(bytes, rules)
  require cards.is_within_card(whole, offset, rules)
  claim search.may_have_card(offset - span.start)

  prove every start in 0..=offset {
    every end in offset + 1..=whole.size {
      if cards.is_card(whole, start, end, rules) { search.may_have_card(offset - span.start) }
    }
  } by {
    cards.card_shape(whole, start, end, rules)
    cards.card_in_part(whole, span.start, span.end, start, end, rules)
  }
}
