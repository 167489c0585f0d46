// Makes each of the protocol's requests once, and checks that its reply makes sense.
import codec
import sha256
import ./failure { Failure, Trouble }
import ./link { Link }
import ./positions { Positions }
import ./protocol { Name, Offset, Span, Summary }

// The upload that a transcript goes to.
pub data Target { name: Name, size: Offset, id: Name }

// The server goes through all of an upload's files before it answers a first OPEN or a FINISH.
fn Target.extra_time(self) -> Duration { 1s * (@size / (64 << 20)) }

// Returns the spans that the server needs.
pub fn open(edit link: Link, target: Target) -> List<Span> {
  link.request("OPEN {target.name} {target.size} {target.id}\n", target.extra_time())
  var needed = List<Span>()
  while link.read_line() is some(line) {
    needed.push(next_span(line, "NEED ", needed.last()?.end else 0, target))
  }

  needed
}

pub fn send_piece(edit link: Link, name: Name, offset: Offset, piece: [u8]) {
  checksum = codec.hex(sha256.sha256(piece))
  link.request(concat(["PIECE {name} {offset} {piece.size} {checksum}\n", piece]))
  link.read_ok() catch Failure(:refused(:checksum)) { fail Trouble.checksum }
}

pub type Ending = finished(Positions) | incomplete(needed: List<Span>)

pub fn finish(edit link: Link, target: Target) -> Ending {
  link.request("FINISH {target.name}\n", target.extra_time())
  var positions = Positions(), needed = List<Span>(), end: Offset = 0
  {
    while link.read_line() is some(line) {
      is_need = line.starts_with("NEED ")
      span = next_span(line, if is_need { "NEED " } else { "MASKED " }, end, target)
      if is_need { needed.push(span) } else { positions.add(span) }
      end = span.end
    }
  } catch Trouble(:incomplete) {
    if positions.count() > 0 { fail Failure.bad_reply }
    if needed.is_empty() { fail Trouble.incomplete }
    return :incomplete(needed)
  }

  if not needed.is_empty() { fail Failure.bad_reply }
  :finished(positions)
}

// A reply's spans have to be in order, and inside the transcript.
fn next_span(line: Str, prefix: Str, last_end: Offset, target: Target) -> Span {
  span = protocol.parse_span(line, prefix) else fail Failure.bad_reply
  if not (last_end <= span.start < span.end <= target.size) { fail Failure.bad_reply }
  span
}

// Returns the masked text of `span`, as far as it has been released.
pub fn read(edit link: Link, name: Name, span: Span) -> List<u8> {
  link.request("READ {name} {span.start} {span.size()}\n")
  size = link.read_line()?.strip_prefix("TEXT ")?.parse_digits(10) else fail Failure.bad_reply
  if size > span.size() { fail Failure.bad_reply }
  text = link.read_exact(size)
  if link.read_exact(4) != "\nOK\n" { fail Failure.bad_reply }
  text
}

pub fn list(edit link: Link) -> List<Summary> {
  link.request("LIST\n")
  var summaries = List<Summary>()
  while link.read_line() is some(line) {
    summary = protocol.parse_summary(line) else fail Failure.bad_reply
    if summaries.last() is some(last) and last.name >= summary.name { fail Failure.bad_reply }
    summaries.push(summary)
  }

  summaries
}

pub fn delete(edit link: Link, name: Name) {
  link.request("DELETE {name}\n")
  link.read_ok()
}
