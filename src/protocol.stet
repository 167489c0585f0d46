// The requests that a client can send, and the reasons for which one can be refused.
import codec

pub const max_line_size = 512
pub const max_piece_size = 1 << 20
pub const max_transcript_size = 16 << 30

// A position or a number of bytes in a transcript.
pub type Offset = Int where 0 <= it <= max_transcript_size

pub type PieceSize = Int where 1 <= it <= max_piece_size

// The bytes from `start` up to `end`, which isn't included.
pub data Span { start: Offset, end: Offset } where start <= end

pub fn Span.size(self) -> Offset { @end - @start }

// It's used in file names, so it has no dot, and no capitals that a disk might ignore.
pub type Name = Text where 1 <= it.size <= 100 and it.bytes.all(is_name_byte)

fn is_name_byte(byte: u8) -> Bool { byte is 'a'..='z' | '0'..='9' | '-' | '_' }

pub type Request =
  | open(name: Name, size: Offset, transcript_id: Name?)
  // Its bytes follow the line.
  | piece(name: Name, offset: Offset, size: PieceSize, sha256: List<u8>)
  | read(name: Name, offset: Offset, size: PieceSize)
  | finish(name: Name)
  | delete(name: Name)
  | list

// What LIST says of an upload. `needed` is how many bytes OPEN would ask for.
pub data Summary { name: Name, size: Offset, needed: Offset, transcript_id: Name? }

pub fn Summary.line(self) -> Text {
  "UPLOAD {@name} {@size} {@needed}{id_suffix(@transcript_id)}\n"
}

fn id_suffix(transcript_id: Name?) -> Text {
  if transcript_id is some(id) { " {id}" } else { "" }
}

// The reply is ERR and the name of the case.
pub type Refusal =
  | other_size        // An upload with that name has a different size.
  | other_transcript  // It has a different id. Having none differs from every id.
  | unknown_upload    // This user has no upload with that name.
  | out_of_range      // The bytes go past the end of the transcript.
  | checksum          // The piece doesn't have the SHA-256 that came with it.
  | conflict          // The piece differs from what arrived earlier at the same place.
  | incomplete        // Some of the transcript is still needed.
  | damaged           // The upload's text or marks are missing, or have the wrong length.
  | utf16             // The transcript begins as UTF-16 does, so its cards aren't masked.
  | too_many_uploads  // This user has to delete one first.
  | too_scattered     // The upload has so many gaps that the first has to be filled next.
  | try_later         // The server couldn't finish the request, which is safe to send again.

// Returns the token in a connection's first line.
pub fn parse_sign_in(line: [u8]) -> Str? { (try line.utf8()).strip_prefix("AUTH ") }

pub fn parse_request(line: [u8]) -> Request? {
  match (try line.utf8()).words().list() {
    ["OPEN", name, size] => :open(try Name.of(name), try parse_offset(size), none)
    ["OPEN", name, size, id] => :open(try Name.of(name), try parse_offset(size), try Name.of(id))
    ["PIECE", name, offset, size, sha256] if sha256.size == 64 => :piece(
      try Name.of(name),
      try parse_offset(offset),
      try parse_piece_size(size),
      try codec.from_hex(sha256),
    )
    ["READ", name, offset, size] =>
      :read(try Name.of(name), try parse_offset(offset), try parse_piece_size(size))
    ["FINISH", name] => :finish(try Name.of(name))
    ["DELETE", name] => :delete(try Name.of(name))
    ["LIST"] => :list
    else => none
  }
}

pub fn parse_summary(line: Str) -> Summary? {
  words = line.words().list()
  (["UPLOAD", name, size, needed] | ["UPLOAD", name, size, needed, _]) = words else return none
  summary = Summary {
    name: try Name.of(name),
    size: try parse_offset(size),
    needed: try parse_offset(needed),
    transcript_id: if words.get(4) is some(id) { try Name.of(id) } else { none },
  }

  if summary.needed <= summary.size { summary } else { none }
}

// Reads a NEED or a MASKED line.
pub fn parse_span(line: Str, prefix: Str) -> Span? {
  (offset, size) = (try line.strip_prefix(prefix)).cut(' ')
  start = try parse_offset(offset)
  Span { start, end: try Offset.of(start + try parse_offset(try size)) }
}

fn parse_offset(word: Str) -> Offset? { Offset.of(try word.parse_digits(10)) }

fn parse_piece_size(word: Str) -> PieceSize? { PieceSize.of(try word.parse_digits(10)) }
