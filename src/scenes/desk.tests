// Runs the real main as a command on the machine "desk", and looks at its results.
import file_details
import system
import server/scenarios {
  CommandResult, HostProcess, TestHost, checkpoint, close, host, write_bytes,
}
import ./common { masked_short_chat, short_chat, token, with_server }

// ## Running a command

pub fn desk() -> TestHost { host("desk") }

pub fn set_modified(path: Path, seconds: Int) {
  time = system.FileTime.from_seconds(seconds, 999_999_999)
  desk().run_function(() => file_details.set_times(path, time, time))
}

// Runs `scenario` with the real server, and with `short_chat` in the desk's chat.log.
pub fn with_desk(scenario: fn()) {
  with_server(() => {
    desk().write_file("chat.log", short_chat)
    set_modified("chat.log", 1799400000)
    scenario()
  })
}

pub const send_chat = "send --name chat --id mon chat.log"

pub const save_chat = "send --name chat --out safe.txt chat.log"

pub fn run_on_desk(arguments: Str) -> CommandResult {
  desk().run_command("TOKEN={token} {arguments} --to server:8090")
}

pub fn start_on_desk(arguments: Str) -> HostProcess {
  desk().start_command("TOKEN={token} {arguments} --to server:8090")
}

// Sends requests to the real server as ann, and returns its replies.
pub fn by_protocol(requests: [u8]) -> Text {
  replies = write_bytes("by hand", concat(["AUTH {token}\n", requests]), 10s).bytes().utf8_lossy()
  close("by hand")
  replies
}

pub fn now() -> Duration { Duration.from_ms(checkpoint().at) }

// ## Results

pub fn result_of(command: HostProcess) -> CommandResult {
  exit_code = command.wait_for_exit(10m) else panic("it's still running")
  CommandResult { exit_code, stdout: command.stdout(), stderr: command.stderr() }
}

pub fn printed(stdout: Str) -> CommandResult { CommandResult { stdout } }

pub fn sent(size: Int) -> CommandResult { printed("chat: 33 bytes, {size} sent, 1 masked\n") }

pub const differs_message =
  "seams: differs: The server's text isn't FILE's, so don't pass it on. Once "
    + "nothing is writing FILE, delete the upload and send it again, or use another name."

// Returns the reason that a command gave, and the place if it named one, once it has failed as
// every command has to.
pub fn reason(result: CommandResult) -> Text {
  expect result.exit_code == 1 and result.stdout == ""
  expect not result.stderr.contains("token-of") and not result.stderr.contains("4111")
  ["seams:", word, _, ..] = result.stderr.words().list() else panic("there's no advice")
  if result.stderr.lines().size == 1 { return copy word.trim_suffix(":") }

  [message, place, file, server] = result.stderr.lines() else panic("it has other lines")
  expect message == differs_message
  expect file.starts_with("file:   ") and server.starts_with("server: ")
  "differs {place}"
}

pub fn saved_files() -> List<(Text, Text)> {
  [
    ("chat.log", short_chat),
    ("safe.txt", masked_short_chat),
    ("safe.txt.positions", "MASKED 9 19\n"),
  ]
}

pub fn write_earlier_copies(machine: TestHost) {
  for path in ["safe.txt", "safe.txt.positions"] { machine.write_file(path, "earlier") }
}
