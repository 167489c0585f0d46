// The requests that a client can send, and the lines of the server's replies. Each of those lines
// is written and read here, so that the two can't drift apart.
import codec
import unix
import ./cards { Check, Length, Rules }

pub const max_line_size = 512
pub const max_piece_size = 1 << 20
pub const max_transcript_size = 16 << 30

// A position or a number of bytes in a transcript.
pub type Offset = Int where 0 <= it <= max_transcript_size

pub type PieceSize = Int where 1 <= it <= max_piece_size

// The bytes from `start` up to `end`, which isn't included.
pub data Span { start: Offset, end: Offset } where start <= end

pub fn Span.size(self) -> Offset { @end - @start }

// A transcript is refused if it begins with one of UTF-16's byte order marks.
pub const utf16_mark_size = 2

pub fn is_utf16_mark(bytes: [u8]) -> Bool { bytes is [0xff, 0xfe] | [0xfe, 0xff] }

// It's used in file names, so it has no dot, and no capitals that a disk might ignore.
pub type Name = Text where 1 <= it.size <= 100 and it.bytes.all(is_name_byte)

fn is_name_byte(byte: u8) -> Bool { byte is 'a'..='z' | '0'..='9' | '-' | '_' }

// Tells an upload from all the others that have had its name, or will have. The server draws it at
// random, since a count would show what other users do, and could repeat after a restore.
pub type Tag = Int where it >= 0

pub const tag_of_no_upload: Tag = 0
pub const tag_of_older_upload: Tag = 1  // one that was saved before there were tags

pub fn draw_tag() -> Tag { tag_of_older_upload + 1 + Random.below(1 << 62) }

// Which upload a request is for. With no tag, it's whichever has the name when the request arrives.
pub data Which { name: Name, tag: Tag? = none }

// A file's device and inode numbers, which tell it from the others on its machine.
pub data FileNumbers { device: Int, inode: Int }

pub fn FileNumbers.new(file: unix.Metadata) -> FileNumbers {
  FileNumbers { device: file.device, inode: file.inode }
}

// ## Requests

pub type Request =
  | open(which: Which, size: Offset, transcript_id: Name?)
  | begin(name: Name, size: Offset, transcript_id: Name, spared: List<FileNumbers>)
  // Its bytes follow the line.
  | piece(which: Which, offset: Offset, size: PieceSize, sha256: List<u8>)
  | read(which: Which, offset: Offset, size: PieceSize)
  | finish(which: Which)
  | delete(which: Which)
  | tag(name: Name)
  | list

// Returns the token in a connection's first line.
pub fn parse_sign_in(line: [u8]) -> Str? { (try line.utf8()).strip_prefix("AUTH ") }

pub fn parse_request(line: [u8]) -> Request? {
  words = (try line.utf8()).words().list()
  match words {
    ["OPEN", which, size] => :open(try parse_which(which), try parse_offset(size), none)
    ["OPEN", which, size, id] =>
      :open(try parse_which(which), try parse_offset(size), try Name.of(id))
    ["BEGIN", name, size, id, ..] => :begin(
      try Name.of(name),
      try parse_offset(size),
      try Name.of(id),
      try parse_files(words[4..]),
    )
    ["PIECE", which, offset, size, sha256] if sha256.size == 64 => :piece(
      try parse_which(which),
      try parse_offset(offset),
      try parse_piece_size(size),
      try codec.from_hex(sha256),
    )
    ["READ", which, offset, size] =>
      :read(try parse_which(which), try parse_offset(offset), try parse_piece_size(size))
    ["FINISH", which] => :finish(try parse_which(which))
    ["DELETE", which] => :delete(try parse_which(which))
    ["TAG", name] => :tag(try Name.of(name))
    ["LIST"] => :list
    else => none
  }
}

fn parse_which(word: Str) -> Which? {
  (name, tag) = word.cut('@')
  Which {
    name: try Name.of(name),
    tag: if tag is some(digits) { try parse_tag(digits) } else { none },
  }
}

fn parse_files(words: [Str]) -> List<FileNumbers>? {
  var files = List<FileNumbers>()
  for word in words {
    (device, inode) = word.cut(':')
    files.push(FileNumbers { device: try device.to_int(), inode: try inode?.to_int() })
  }

  files
}

fn parse_tag(word: Str) -> Tag? { Tag.of(try word.parse_digits(10)) }

fn parse_offset(word: Str) -> Offset? { Offset.of(try word.parse_digits(10)) }

fn parse_piece_size(word: Str) -> PieceSize? { PieceSize.of(try word.parse_digits(10)) }

// ## Replies
//
// Each function that writes a line adds its line feed, and each that reads one expects it gone.

pub const ok_line = "OK\n"

pub fn is_ok(line: Str) -> Bool { line == "OK" }

// The reply is ERR and the name of the case.
pub type Refusal =
  | denied            // The first line has no valid token. The server closes the connection.
  | bad_request       // The line isn't a request. The server closes the connection.
  | other_size        // An upload with that name has a different size.
  | other_transcript  // It has a different id. Having none differs from every id.
  | unknown_upload    // This user has no upload with that name, or with that tag.
  | out_of_range      // The bytes go past the end of the transcript.
  | checksum          // The piece doesn't have the SHA-256 that came with it.
  | conflict          // The piece differs from what arrived earlier at the same place.
  | incomplete        // Some of the transcript is still needed.
  | damaged           // The upload's text or marks are missing, or have the wrong length.
  | utf16             // The transcript begins as UTF-16 does, so its cards aren't masked.
  | same_file         // A file that the client wants spared is one of the upload's own.
  | too_many_uploads  // This user has to delete one first.
  | too_scattered     // The upload has so many gaps that the first has to be filled next.
  | try_later         // The server couldn't finish the request, which is safe to send again.

pub fn Refusal.line(self) -> Text { "ERR {@name}\n" }

// Returns the reason in an ERR line, even if it's no Refusal's name.
pub fn parse_reason(line: Str) -> Str? { line.strip_prefix("ERR ") }

pub fn tag_line(tag: Tag) -> Text { "TAG {tag}\n" }

pub fn parse_tag_line(line: Str) -> Tag? { parse_tag(try line.strip_prefix("TAG ")) }

// What BEGIN says of the rules that an upload was opened with.
pub fn rules_line(rules: Rules) -> Text {
  separators = if rules.has_wide_separators { "wide" } else { "ascii" }
  "RULES {rules.min_digits} {rules.max_digits} {rules.check.name} {separators}\n"
}

pub fn parse_rules(line: Str) -> Rules? {
  ["RULES", fewest, most, check, separators] = line.words().list() else return none
  rules = Rules {
    min_digits: try Length.of(try fewest.parse_digits(10)),
    max_digits: try Length.of(try most.parse_digits(10)),
    check: try Check.from_name(check),
    has_wide_separators: separators == "wide",
  }

  if rules.min_digits <= rules.max_digits and separators is "wide" | "ascii" { rules } else { none }
}

pub fn need_line(span: Span) -> Text { "NEED {span.start} {span.size()}\n" }

pub fn parse_need(line: Str) -> Span? { parse_span(try line.strip_prefix("NEED ")) }

// The saved lists of positions have these lines too. It adds to `lines`, since there can be
// millions.
pub fn add_masked_line(edit lines: Text, offset: Int, size: Int) {
  lines.add("MASKED {offset} {size}\n")
}

pub fn parse_masked(line: Str) -> Span? { parse_span(try line.strip_prefix("MASKED ")) }

fn parse_span(numbers: Str) -> Span? {
  (offset, size) = numbers.cut(' ')
  start = try parse_offset(offset)
  Span { start, end: try Offset.of(start + try parse_offset(try size)) }
}

// What READ sends before its OK: a line with the text's size, the text, and `text_end`.
pub fn text_lines(text: [u8]) -> List<u8> { concat(["TEXT {text.size}\n", text, text_end]) }

pub const text_end = "\n"

pub fn parse_text_size(line: Str) -> Int? { (try line.strip_prefix("TEXT ")).parse_digits(10) }

// What LIST says of an upload. `needed` is how many bytes OPEN would ask for.
pub data Summary { name: Name, size: Offset, needed: Offset, transcript_id: Name? }

pub fn Summary.line(self) -> Text {
  "UPLOAD {@name} {@size} {@needed}{id_suffix(@transcript_id)}\n"
}

fn id_suffix(transcript_id: Name?) -> Text {
  if transcript_id is some(id) { " {id}" } else { "" }
}

pub fn parse_summary(line: Str) -> Summary? {
  words = line.words().list()
  (["UPLOAD", name, size, needed] | ["UPLOAD", name, size, needed, _]) = words else return none
  summary = Summary {
    name: try Name.of(name),
    size: try parse_offset(size),
    needed: try parse_offset(needed),
    transcript_id: if words.get(4) is some(id) { try Name.of(id) } else { none },
  }

  if summary.needed <= summary.size { summary } else { none }
}
