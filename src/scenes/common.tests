// What all the scenes share. A scene runs the real main on a simulated network, disk and clock.
import codec
import sha256
import server/scenarios { TestHost, main_host }
import ../main

// ## Transcripts

// No two groups of its card are alike, so a search can tell which one has leaked.
pub const chat = "Hi, it's 4929 1735-8264 0194, order 77"
pub const masked_chat = "Hi, it's **** ****-**** ****, order 77"

pub const short_chat = "Use card 4111 1111 1111-1111, thx"
pub const masked_short_chat = "Use card **** **** ****-****, thx"

pub const card_line = "{short_chat}\n"
pub const masked_card_line = "{masked_short_chat}\n"

// It's as long as `card_line`, but begins as UTF-16 does.
pub const wide_card_line: List<u8> = concat([[0xff, 0xfe], card_line[2..]])

pub const payment = "pay 4111 1111 1111 1111 ok"

pub const pasted = "pay 4111\u{2013}1111\u{2013}1111\u{2013}1111 ok"
pub const masked_pasted = "pay ****\u{2013}****\u{2013}****\u{2013}**** ok"

// ## The server

pub fn token_of(user: Str) -> Text { "token-of-{user}-0123456789" }

// Whatever doesn't name a user is ann's.
pub const token = token_of("ann")

pub const tokens_setting = "TOKENS=ann:{token},bo:{token_of("bo")}"

pub const usual_settings: List<Text> = [
  tokens_setting,
  "--listen",
  "0.0.0.0:8090",
  "--data",
  "data",
]

pub fn with_server(flags: List<Text> = [], scenario: fn()) {
  scenarios.run(main.main, settings: usual_settings + flags, scenario)
}

pub fn piece_request(offset: Int, piece: [u8], which: Str = "chat") -> List<u8> {
  concat(["PIECE {which} {offset} {piece.size} {codec.hex(sha256.sha256(piece))}\n", piece])
}

// ## Files

const transcripts_folder = "data/transcripts"

pub fn folder_of(user: Str) -> Text { "{transcripts_folder}/{user}" }

// Where the server keeps one of an upload's files, such as its "txt".
pub fn path_of(kind: Str, name: Str = "chat", user: Str = "ann") -> Text {
  "{folder_of(user)}/{name}.{kind}"
}

// Returns each of a machine's files and what it holds, even if it's hidden. With a prefix, it's
// just those whose paths begin with that, and the rest of each path.
pub fn files_on(machine: TestHost, prefix: Str = "") -> List<(Text, Text)> {
  files = machine.edit_disk(disk => disk.files.map((path, bytes) => (path, bytes.utf8_lossy())))
  files.filter_map(((path, text)) => (copy try path.strip_prefix(prefix), text)).sorted()
}

// Returns the files of one user's uploads, or with no user, of everyone's.
pub fn upload_files(user: Str? = none) -> List<(Text, Text)> {
  files_on(main_host(), "{user.map(folder_of) else transcripts_folder}/")
}

pub fn anns_file_names() -> List<Text> { upload_files("ann").map(((name, _)) => name) }
