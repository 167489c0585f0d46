// Speaks the protocol to the real server by hand. Unless a test says otherwise, it's about ann's
// upload "chat", on the connection "a".
import server/scenarios {
  DiskFault, close, power_loss, read_file_bytes, set_disk_fault, start, write_bytes, write_file,
}
import ../main
import ./common {
  chat, path_of, piece_request, token_of, tokens_setting, usual_settings, with_server,
}

// ## Connections

// Sends text on the named connection, which stays open, and returns the reply.
pub fn send(connection: Str, text: [u8]) -> Text {
  write_bytes(connection, text, 10s).bytes().utf8_lossy()
}

pub fn send_with_fault(connection: Str, request: [u8], fault: DiskFault) -> Text {
  set_disk_fault(fault, optional: true)
  reply = send(connection, request)
  set_disk_fault(:ok)
  reply
}

pub fn sign_in(connection: Str, user: Str = "ann") {
  expect send(connection, "AUTH {token_of(user)}\n") == "OK\n"
}

// Cuts the power, starts the server, and signs in again on the connection "a".
pub fn restart(flags: List<Text> = []) {
  power_loss()
  close("a")
  start(usual_settings + flags)
  sign_in("a")
}

// Starts the server again with one more user, who signs in with cy's token.
pub fn start_with_user(name: Str) { start(["{tokens_setting},{name}:{token_of("cy")}"]) }

// ## Requests

pub fn open(text: [u8], connection: Str = "a") -> Text {
  send(connection, "OPEN chat {text.size}\n")
}

// A transcript's id, or none.
pub type Label = unlabeled | mon | tue

pub fn open_as(label: Label, size: Int, connection: Str = "a") -> Text {
  send(connection, "OPEN chat {size}{if label is :unlabeled { "" } else { " {label.name}" }}\n")
}

pub fn send_piece(text: [u8], start: Int, end: Int, connection: Str = "a") -> Text {
  send(connection, piece_request(start, text[start..end]))
}

// Returns the text that READ gives for the first `size` bytes.
pub fn read_text(size: Int) -> List<u8> {
  reply = write_bytes("a", "READ chat 0 {size}\n", 10s).bytes()
  (line, rest) = reply.cut('\n')
  text = rest?.strip_suffix("\nOK\n") else panic("the read was refused")
  expect line == "TEXT {text.size}"
  copy text
}

pub fn finish(connection: Str = "a") -> Text { send(connection, "FINISH chat\n") }

// Returns the start and end of each span that a reply asks for.
pub fn needs_in(reply: Str) -> List<(Int, Int)> {
  reply.lines().filter_map(line => {
    ["NEED", offset, size] = line.words().list() else return none
    start = try offset.to_int()
    (start, start + try size.to_int())
  })
}

// Sends just what the server asks for, and returns its reply to FINISH.
pub fn resume(text: [u8], connection: Str = "a") -> Text {
  for (start, end) in needs_in(open(text, connection)) {
    expect send_piece(text, start, end, connection) == "OK\n"
  }

  finish(connection)
}

// Sends a whole text in place of any earlier one, and returns the reply to FINISH.
pub fn upload_anew(text: [u8]) -> Text {
  expect send("a", "DELETE chat\n") == "OK\n"
  resume(text)
}

// ## Files

pub fn file_bytes() -> List<u8> {
  read_file_bytes(path_of("txt")) else panic("there's no file")
}

// Returns the masked file, with _ for each byte that hasn't been released.
pub fn file() -> Text { file_bytes().replace([0], "_").utf8_lossy() }

pub fn has_files(name: Str) -> Bool {
  ["txt", "marks"].any(kind => read_file_bytes(path_of(kind, name)) is not none)
}

// ## Scenes

// Runs `scenario` once ann has opened an upload of `chat` on the connection "a".
pub fn with_chat(scenario: fn()) {
  with_server(() => {
    sign_in("a")
    expect open(chat) == "NEED 0 38\nOK\n"
    scenario()
  })
}

// The data folder of a build that only knew ASCII's space and dash, less the store's spare room.
// In it, "chat" has had the first 16 bytes of `pasted`, and "wide" is a finished UTF-16 transcript.
const older_data = embed "../../test/older_data/"

pub fn with_older_data(scenario: fn()) {
  scenarios.run(main.main, autostart: false, () => {
    for (name, bytes) in older_data { write_file("data/{name}", bytes) }
    start(usual_settings)
    sign_in("a")
    scenario()
  })
}
