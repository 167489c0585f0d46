// Compares the server's masked text with FILE.
import ./cards
import ./failure { Failure }
import ./positions { Cursor, Positions }
import ./protocol { Offset, Span }
import ./transcript { Transcript }

// Fails unless the server's text, which has `size` bytes, is the file at `path` with just the
// digits in `positions` masked. `read_back` returns the start of a span of that text, and `keep`
// gets the parts that have passed, in order.
pub fn compare<E>(
  path: Path,
  size: Offset,
  positions: Positions,
  read_back: fn(Span) -> List<u8> fails Failure,
  keep: fn([u8]) fails E,
) fails E | Failure {
  transcript = Transcript.open(path)
  if transcript.opened_as.size != size { fail Failure.differs }

  var start: Offset = 0, cursor = Cursor(), passed = List<u8>()
  while start < size {
    text = read_back(Span { start, end: min(start + protocol.max_piece_size, size) })
    if text.is_empty() { fail Failure.differs }

    span = Span { start, end: start + text.size }
    cursor.move_to(positions, span)
    if not is_masked_copy(text, transcript.read(span), start, cursor.nearby) {
      fail Failure.differs
    }

    start = span.end

    // FILE may have a card where the server has a number that only differs further on. So the last
    // bytes wait until all that's within reach of them has passed too.
    passed.extend(text)
    settled = max(passed.size - cards.reach, 0)
    keep(passed[..settled])
    passed.remove_range(0, settled)
  }

  transcript.check_unchanged()
  keep(passed)
}

// `text` and `original` are the bytes from `start` on.
fn is_masked_copy(text: [u8], original: [u8], start: Offset, positions: [Span]) -> Bool {
  var expected = copy original
  for position in positions {
    for at in max(position.start - start, 0)..min(position.end - start, original.size) {
      if original[at].is_digit() { expected[at] = '*' }
    }
  }

  text == expected
}
