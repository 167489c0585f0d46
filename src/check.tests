import io
import system { FakeDisk, FakeEnv }

with Fs, Disk, FileInfo, FileControl = FakeDisk.new(), Env = FakeEnv {}

// Compares `text` with a file that has `original`, and returns whether it passed and what was kept.
fn compare_by(
  read_size: Size,
  text: [u8],
  original: [u8],
  listed: [Span],
  batch_size: Size = 2,
) -> (Bool, List<u8>) {
  Fs.files["chat.log"] = copy original
  var positions = Positions(batch_size), kept = List<u8>()
  for position in listed { positions.add(position) }
  expect positions.count() == listed.size and io.list_names("/tmp") == []

  compare(
    "chat.log",
    text.size,
    positions,
    span => copy text[span.start..span.end].first_items(read_size),
    bytes => kept.extend(bytes),
  ) catch e {
    match e {
      Failure(:differs) | Difference(_) => return (false, kept)
      Failure(other) => fail other
    }
  }

  (true, kept)
}

const card_at_102: List<Span> = [Span { start: 102, end: 105 }]

expect first_wrong_byte("1 *-* 4", "1 2-3 4", 100, card_at_102) is none
expect first_wrong_byte("1 *-3 5", "1 2-3 4", 100, card_at_102) == 4
expect first_wrong_byte("1 *** 4", "1 2-3 4", 100, card_at_102) == 3
expect first_wrong_byte("* *-* *", "1 2-3 4", 100, card_at_102) == 0

type Byte = digit | other_digit | asterisk | letter

table byte_of(byte: Byte) -> u8 {
  :digit       => '4'
  :other_digit => '1'
  :asterisk    => '*'
  :letter      => 'x'
}

test "just FILE with its listed digits masked passes, wherever reads and batches end" (
  drawn: List<(Byte, Bool)>,
  change: (u8, Byte)?,
  read_size: u8,
  batch_size: u8,
) {
  original = drawn.map(((byte, _)) => byte_of(byte))
  masked = drawn.map(((byte, is_listed)) => {
    byte_of(if is_listed and byte is :digit | :other_digit { :asterisk } else { byte })
  })

  var listed = List<Span>(), start = 0
  for run in drawn.chunks_by(((_, is_listed)) => is_listed) {
    if run[0].1 { listed.push(Span { start, end: start + run.size }) }
    start += run.size
  }

  var text = copy masked
  if change is some((at, byte)) and text.size > 0 { text[Int(at) % text.size] = byte_of(byte) }
  (has_passed, kept) = compare_by(1 + read_size % 9, text, original, listed, 1 + batch_size % 3)
  expect has_passed == (text == masked)
  expect if has_passed { kept == text } else { masked.starts_with(kept) }
}

test "a FILE that's longer or shorter than the text differs" {
  expect compare_by(9, "hello", each("hello!", "hell", ""), []) == (false, [])
}

test "a server that has no text to give differs" {
  expect compare_by(0, "hello", "hello", []) == (false, [])
}

test "no digit of FILE's card is kept when the server's number only differs at its end" {
  gap = "\u{2013}".repeat(3)
  all_but_last = "x".repeat(300) + "4{gap}" + "1{gap}".repeat(14)
  (has_passed, kept) =
    compare_by(1 + 7 * each(0..60), "{all_but_last}2 ok", "{all_but_last}1 ok", [])
  expect not has_passed and not kept.any(byte => byte.is_digit())
}

fn difference_by(read_size: Size, text: [u8], original: [u8], listed: [Span]) -> Difference {
  Fs.files["chat.log"] = copy original
  var positions = Positions(1)
  for position in listed { positions.add(position) }
  compare(
    "chat.log",
    text.size,
    positions,
    span => copy text[span.start..span.end].first_items(read_size),
    _ => {},
  ) catch Difference(found) {
    return found
  }

  panic("it passed")
}

test "the first wrong byte is found, with its line and what's around it, wherever reads end" (
  place: u16,
  later: u8,
  read_size: u16,
) {
  original = "12 34\nab\n\n".repeat(150).into_bytes()
  listed = List.filled_by(150, index => Span { start: 10 * index, end: 10 * index + 4 })
  var text = "** *4\nab\n\n".repeat(150).into_bytes()
  offset = Int(place) % text.size
  for at in [offset, min(offset + later, text.size - 1)] { text[at] = '#' }

  size = 1 + Int(read_size) % each(40, 2000)
  found = difference_by(size, text, original, listed)
  expect found.offset == offset and found.line == original[..offset].split('\n').count()
  expect found.span == Span { start: max(offset - 542, 0), end: min(offset + 543, 1500) }
  expect found.file == original[found.span.start..found.span.end]
  expect found.server == text[found.span.start..min((offset + 1).round_up(size), found.span.end)]
  for position in listed {
    if position.end > offset - 30 and position.start <= offset + 30 {
      expect found.positions.has(position)
    }
  }
}
