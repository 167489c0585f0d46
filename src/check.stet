// Compares the server's masked text with FILE.
import ./cards
import ./difference { Difference }
import ./failure { Failure }
import ./positions { Cursor, Positions }
import ./protocol { Offset, Span }
import ./transcript { Transcript }

// Fails unless the server's text, which has `size` bytes, is the file at `path` with just the
// digits in `positions` masked. `read_back` returns the start of a span of that text, and `keep`
// gets the parts that have passed, in order. At the first wrong byte it fails with a Difference,
// which has as much of the server's text as had been read.
pub fn compare<E>(
  path: Path,
  size: Offset,
  positions: Positions,
  read_back: fn(Span) -> List<u8> fails Failure,
  keep: fn([u8]) fails E,
) fails E | Failure | Difference {
  // Every byte has passed, against the bytes that the file had at the same place.
  claim if succeeds {
    every at in 0..size {
      any first_wrong_byte(text, _, from, _) returned none { from <= at < from + text.size }
    }
  }

  // The byte that it names has failed, and every byte before that one has passed.
  claim if fails Difference(found) {
    any first_wrong_byte(_, _, from, _) returned some(index) { found.offset == from + index }
  }

  claim if fails Difference(found) {
    every at in 0..found.offset {
      any first_wrong_byte(text, _, from, _) returned wrong {
        from <= at < from + (wrong else text.size)
      }
    }
  }

  claim before first_wrong_byte(_, original, from, _) {
    any Transcript.read(_, span) returned bytes { span.start == from and bytes == original }
  }

  claim if succeeds {
    any Transcript.open(opened) returned file { opened == path and file.opened_as.size == size }
  }

  claim if succeeds { Transcript.check_unchanged returned _ }

  transcript = Transcript.open(path)
  if transcript.opened_as.size != size { fail Failure.differs }

  var start: Offset = 0, cursor = Cursor(), passed = List<u8>(), behind = Behind {}
  while start < size {
    text = read_back(Span { start, end: min(start + protocol.max_piece_size, size) })
    if text.is_empty() { fail Failure.differs }

    span = Span { start, end: start + text.size }
    cursor.move_to(positions, Span { ..span, start: max(start - difference.shown_margin, 0) })
    original = transcript.read(span)
    if first_wrong_byte(text, original, start, cursor.nearby) is some(index) {
      nearby = positions_around(start + index, size, positions, edit cursor)
      behind.add(original[..index], text[..index])
      fail behind.difference_at(start + index, original[index..], text[index..], transcript, nearby)
    }

    behind.add(original, text)
    start = span.end

    // FILE may have a card where the server has a number that only differs further on. So the last
    // bytes wait until all that's within reach of them has passed too.
    passed.extend(text)
    settled = max(passed.size - cards.reach, 0)
    keep(passed[..settled])
    passed.remove_range(0, settled)
  }

  transcript.check_unchanged()
  keep(passed)
}

// Returns all the positions that are shown around a wrong byte, and maybe more.
fn positions_around(
  offset: Offset,
  size: Offset,
  positions: Positions,
  edit cursor: Cursor,
) -> List<Span> {
  // The text differs whatever else fails, but it can't be shown without its positions.
  shown = difference.around(offset, difference.shown_margin, size)
  cursor.move_to(positions, shown) catch _ { fail Failure.differs }
  cursor.nearby
}

// What a Difference needs of the bytes that have passed. They aren't read again, since either side
// may have changed or gone.
type Behind { line_feeds: Int = 0, file: List<u8> = [], server: List<u8> = [] }

fn Behind.add(edit self, original: [u8], text: [u8]) {
  @line_feeds += original.count(byte => byte == '\n')
  @file = last_of_both(@file, original)
  @server = last_of_both(@server, text)
}

// The wrong byte at `offset` is the next after these. `original` and `text` begin with it, and go
// on as far as each side has been read.
fn Behind.difference_at(
  self,
  offset: Offset,
  original: [u8],
  text: [u8],
  transcript: Transcript,
  take positions: List<Span>,
) -> Difference {
  claim result.offset == offset

  span = difference.around(offset, difference.margin, transcript.opened_as.size)
  unread = Span { start: min(offset + original.size, span.end), end: span.end }
  rest_of_file = transcript.read(unread) catch _ { [] }  // FILE's line then ends early.
  Difference {
    offset,
    line: @line_feeds + 1,
    span,
    file: concat([@file, original, rest_of_file]).first_items(span.size()),
    server: concat([@server, text]).first_items(span.size()),
    positions,
  }
}

fn last_of_both(earlier: [u8], later: [u8]) -> List<u8> {
  copy concat([earlier, later.last_items(difference.margin)]).last_items(difference.margin)
}

// Returns the first index at which `text` isn't `original` with just the digits in `positions`
// masked. Both are the bytes from `start` on.
fn first_wrong_byte(text: [u8], original: [u8], start: Offset, positions: [Span]) -> Size? {
  require text.size == original.size
  claim every at in 0..(result else text.size) {
    text[at] == masked_byte(positions, start + at, original[at])
  }

  claim if result is some(at) {
    at < text.size and text[at] != masked_byte(positions, start + at, original[at])
  }

  var expected = copy original
  for index, position in positions {
    invariant expected.size == original.size and every other, byte in original {
      expected[other] == masked_byte(positions[..index], start + other, byte)
    }

    for at in max(position.start - start, 0)..min(position.end - start, original.size) {
      if original[at].is_digit() { expected[at] = '*' }
    }
  }

  if text == expected { none } else { text.common_prefix(expected).size }
}

spec fn masked_byte(positions: [Span], offset: Int, byte: u8) -> u8 {
  if is_digit_in(positions, offset, byte) { '*' } else { byte }
}

spec fn is_digit_in(positions: [Span], offset: Int, byte: u8) -> Bool {
  byte is '0'..='9' and any position in positions { position.start <= offset < position.end }
}
