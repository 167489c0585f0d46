// Uploads a transcript, and checks what the server made of it.
import ./check
import ./client
import ./copies { Copies }
import ./difference { Difference }
import ./failure { Failure, Trouble }
import ./link { Link }
import ./positions { Positions }
import ./protocol { Name, Offset, Span }
import ./transcript { Transcript }

// How long to keep trying for the text after a wrong byte, when the verdict is already known.
const wait_after_difference = 5s

pub data Report { size: Offset, sent: Int, masked: Int }

pub fn send(edit server: Link, name: Name, given_id: Name?, path: Path, out: Copies?) -> Report {
  // It only succeeds once FILE has passed the check.
  claim if succeeds { check.compare(path: path) returned _ }

  // It writes nothing but the copies and a temporary file, and deletes no upload.
  claim never uses files except [files.read, Copies.save, Positions.add]
  claim never uses client.delete
  claim before Copies.save(saved, _, _) { Copies.check_spares(saved, path) returned _ }
  claim before copies.save_positions(_, _, _) { check.compare(path: path) returned _ }

  transcript = Transcript.open(path)
  size = Offset.of(transcript.opened_as.size) else fail Failure.too_large
  refuse_utf16(transcript)  // There's no need to wait for a server to find that out.
  out?.check_spares(path)
  id = given_id else "{transcript.opened_as.modified.seconds}"
  (target, needed) = keep_sending(edit server, transcript, link => {
    client.begin(edit link, name, size, id, transcript.numbers())
  })

  (positions, sent) = upload(edit server, target, transcript, needed)
  if out is some(wanted) {
    wanted.check_spares(path)  // An upload takes a while, and files can be moved meanwhile.
    wanted.save(positions, add => verify(edit server, target, path, positions, add))
  } else {
    verify(edit server, target, path, positions, _ => {})
  }

  Report { size, sent, masked: positions.count() }
}

// The server can't mask UTF-16, and would keep its cards on disk.
fn refuse_utf16(transcript: Transcript) {
  mark = Span { start: 0, end: min(transcript.opened_as.size, protocol.utf16_mark_size) }
  if protocol.is_utf16_mark(transcript.read(mark)) { fail Failure.refused(:utf16) }
}

// Keeps trying `work`, and looks at FILE again before each try, since it may have been written anew
// during any wait for the server.
fn keep_sending<T: Owned>(
  edit server: Link,
  transcript: Transcript,
  work: fn(edit Link) -> T fails Trouble | Failure,
) -> T fails Failure {
  server.keep_trying(link => {
    refuse_utf16(transcript)
    work(edit link)
  })
}

// Sends what's needed until the server finishes the upload. Returns its positions, and how many
// bytes it accepted.
fn upload(
  edit server: Link,
  target: client.Target,
  transcript: Transcript,
  take needed: List<Span>,
) -> (Positions, Int) {
  var sent = 0
  positions = keep_sending(edit server, transcript, link => {
    // The server may have kept a piece that it didn't answer, or lost some edges in a restart.
    if link.is_retrying { needed = client.open(edit link, target) }
    loop {
      send_pieces(edit link, target, transcript, needed, edit sent)
      match client.finish(edit link, target) {
        :finished(listed) => return listed
        :incomplete(more) => needed = more
      }
    }
  })

  (positions, sent)
}

// The pieces go in order, so even an upload that's too scattered takes them.
fn send_pieces(
  edit link: Link,
  target: client.Target,
  transcript: Transcript,
  spans: [Span],
  edit sent: Int,
) {
  for span in spans {
    for start in span.start..span.end by protocol.max_piece_size {
      piece = transcript.read(Span { start, end: min(start + protocol.max_piece_size, span.end) })
      client.send_piece(edit link, target, start, piece)
      sent += piece.size
      link.note_progress()
    }
  }
}

fn verify<E>(
  edit server: Link,
  target: client.Target,
  path: Path,
  positions: Positions,
  keep: fn([u8]) fails E,
) fails E | Failure {
  check.compare(
    path,
    target.size,
    positions,
    span => read_back(edit server, target, span),
    keep,
  ) catch Difference(found) {
    fail Failure.differs_at(describe(edit server, target, found))
  }

  // This fails with unknown_upload if the upload has been deleted since the last read.
  needed = server.keep_trying(link => client.open(edit link, target))

  // A server that asks for some of it again no longer has the text that has just passed.
  if not needed.is_empty() { fail Failure.differs }
}

// Reads the rest of the server's text around the wrong byte first, if it can.
fn describe(edit server: Link, target: client.Target, take found: Difference) -> Text {
  server.limit_wait(wait_after_difference)
  while found.server.size < found.span.size() {
    rest = Span { ..found.span, start: found.span.start + found.server.size }
    text = read_back(edit server, target, rest) catch _ { break }
    if text.is_empty() { break }
    found.server.extend(text)
  }

  // The server doesn't count a CR at the end of a line as part of the token.
  found.describe(target.rules, server.token.expose().trim())
}

fn read_back(edit server: Link, target: client.Target, span: Span) -> List<u8> {
  text = server.keep_trying(link => client.read(edit link, target, span))
  server.note_progress()
  text
}
