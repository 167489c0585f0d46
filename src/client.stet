// Makes each of the protocol's requests once, and checks that its reply makes sense.
import codec
import sha256
import ./cards { Rules }
import ./failure { Failure, Trouble }
import ./link { Link }
import ./positions { Positions }
import ./protocol { FileNumbers, Name, Offset, Span, Summary, Tag }

// The upload that a transcript goes to. Only `begin` makes one, so every request that follows has
// its tag, and can't reach a later upload of that name.
pub type Target {
  name: Name,
  tag: Tag,
  transcript_id: Name,
  pub readonly size: Offset,
  pub readonly rules: Rules,
}

fn Target.which(self) -> Text { "{@name}@{@tag}" }

// The server goes through all of an upload's files before it answers a first OPEN or a FINISH.
fn extra_time(size: Offset) -> Duration { 1s * (size / (64 << 20)) }

// Starts or resumes an upload, and returns it with the spans that the server needs. The server
// refuses if that could change one of `spared`.
pub fn begin(
  edit link: Link,
  name: Name,
  size: Offset,
  transcript_id: Name,
  spared: [FileNumbers],
) -> (Target, List<Span>) {
  files = spared.map(file => " {file.device}:{file.inode}").join("")
  link.request("BEGIN {name} {size} {transcript_id}{files}\n", extra_time(size))
  upload_tag = read_parsed(edit link, protocol.parse_tag_line)
  rules = read_parsed(edit link, protocol.parse_rules)
  target = Target { name, tag: upload_tag, transcript_id, size, rules }
  (target, read_needed(edit link, target))
}

// Reads a line that has to be of the kind that `parse` takes.
fn read_parsed<T: Owned>(edit link: Link, parse: fn(Str) -> T?) -> T {
  line = link.read_line() else fail Failure.bad_reply
  parse(line) else fail Failure.bad_reply
}

// Returns the spans that the server still needs.
pub fn open(edit link: Link, target: Target) -> List<Span> {
  line = "OPEN {target.which()} {target.size} {target.transcript_id}\n"
  link.request(line, extra_time(target.size))
  read_needed(edit link, target)
}

fn read_needed(edit link: Link, target: Target) -> List<Span> {
  var needed = List<Span>()
  while link.read_line() is some(line) {
    needed.push(next_span(protocol.parse_need(line), needed.last()?.end else 0, target))
  }

  needed
}

pub fn send_piece(edit link: Link, target: Target, offset: Offset, piece: [u8]) {
  checksum = codec.hex(sha256.sha256(piece))
  link.request(concat(["PIECE {target.which()} {offset} {piece.size} {checksum}\n", piece]))
  link.read_ok() catch Failure(:refused(:checksum)) { fail Trouble.checksum }
}

pub type Ending = finished(Positions) | incomplete(needed: List<Span>)

pub fn finish(edit link: Link, target: Target) -> Ending {
  link.request("FINISH {target.which()}\n", extra_time(target.size))
  var positions = Positions(), needed = List<Span>(), end: Offset = 0
  {
    while link.read_line() is some(line) {
      position = protocol.parse_masked(line)
      span = next_span(position else protocol.parse_need(line), end, target)
      if position is none { needed.push(span) } else { positions.add(span) }
      end = span.end
    }
  } catch Trouble(:incomplete) {
    if positions.count() > 0 { fail Failure.bad_reply }
    if needed.is_empty() { fail Trouble.incomplete }
    return :incomplete(needed)
  }

  if not needed.is_empty() { fail Failure.bad_reply }
  :finished(positions)
}

// A reply's spans have to be in order, and inside the transcript.
fn next_span(parsed: Span?, last_end: Offset, target: Target) -> Span {
  span = parsed else fail Failure.bad_reply
  if not (last_end <= span.start < span.end <= target.size) { fail Failure.bad_reply }
  span
}

// Returns the masked text of `span`, as far as it has been released.
pub fn read(edit link: Link, target: Target, span: Span) -> List<u8> {
  link.request("READ {target.which()} {span.start} {span.size()}\n")
  size = read_parsed(edit link, protocol.parse_text_size)
  if size > span.size() { fail Failure.bad_reply }
  text = link.read_exact(size)
  ending = protocol.text_end + protocol.ok_line
  if link.read_exact(ending.size) != ending { fail Failure.bad_reply }
  text
}

pub fn list(edit link: Link) -> List<Summary> {
  link.request("LIST\n")
  var summaries = List<Summary>()
  while link.read_line() is some(line) {
    summary = protocol.parse_summary(line) else fail Failure.bad_reply
    if summaries.last() is some(last) and last.name >= summary.name { fail Failure.bad_reply }
    summaries.push(summary)
  }

  summaries
}

// Returns the tag of the upload that has this name now.
pub fn tag(edit link: Link, name: Name) -> Tag {
  link.request("TAG {name}\n")
  found = read_parsed(edit link, protocol.parse_tag_line)
  link.read_ok()
  found
}

pub fn delete(edit link: Link, name: Name, upload_tag: Tag) {
  link.request("DELETE {name}@{upload_tag}\n")
  link.read_ok()
}
