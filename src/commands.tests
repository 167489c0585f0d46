// These tests run the real main as a command on the machine "desk". It talks to the real server, or
// to one that the test plays line by line.
import server/scenarios {
  CommandResult, HostProcess, TestHost, checkpoint, close, host, kill, listen_at, start, wait,
  write_bytes,
}
import ./main

with scenarios

const token = "token-of-ann-0123456789"

const server_settings: List<Text> = [
  "TOKENS=ann:{token}",
  "--listen",
  "0.0.0.0:8090",
  "--data",
  "data",
]

fn desk() -> TestHost { host("desk") }

fn with_server(scenario: fn()) {
  scenarios.run(main.main, settings: server_settings, scenario)
}

fn run_on_desk(arguments: Str) -> CommandResult {
  desk().run_command("TOKEN={token} {arguments} --to server:8090")
}

fn start_on_desk(arguments: Str) -> HostProcess {
  desk().start_command("TOKEN={token} {arguments} --to server:8090")
}

fn result_of(command: HostProcess) -> CommandResult {
  exit_code = command.wait_for_exit(10m) else panic("it's still running")
  CommandResult { exit_code, stdout: command.stdout(), stderr: command.stderr() }
}

fn printed(stdout: Str) -> CommandResult { CommandResult { stdout } }

// Returns the reason that a command gave, once it has failed as every command has to.
fn reason(result: CommandResult) -> Text {
  expect result.exit_code == 1 and result.stdout == "" and result.stderr.lines().size == 1
  expect not result.stderr.contains("token-of") and not result.stderr.contains("4111")
  ["seams:", word, _, ..] = result.stderr.words().list() else panic("there's no advice")
  copy word.trim_suffix(":")
}

// Sends requests to the real server as ann, and returns its replies.
fn by_protocol(requests: Str) -> Text {
  replies = write_bytes("by hand", "AUTH {token}\n{requests}", 10s).bytes().utf8_lossy()
  close("by hand")
  replies
}

fn now() -> Duration { Duration.from_ms(checkpoint().at) }

// Runs `scenario` with no real server, once the command has connected to the test and signed in.
fn with_played_server(arguments: Str, scenario: fn(HostProcess)) {
  scenarios.run(main.main, autostart: false, () => {
    listen_at("played", 8090)
    command = scenarios.start_command("TOKEN={token} {arguments} --to 127.0.0.1:8090")
    expect answer("") == "AUTH {token}\n"
    scenario(command)
  })
}

// Sends the played server's reply, and returns the command's next request.
fn answer(reply: [u8]) -> Text { write_bytes("played", reply, 1s).bytes().utf8_lossy() }

// Drops the played server's connection, and returns the first request on the next one.
fn accept_again() -> Text {
  listen_at("played", 8090)
  expect write_bytes("played", "", 1m).bytes() == "AUTH {token}\n"
  answer("OK\n")
}

// ## Listing and deleting

test "list prints the uploads, and delete prints nothing even if there's none" {
  with_server(() => {
    expect run_on_desk("list") == printed("")
    _ = by_protocol("OPEN chat 33 mon\nOPEN a-1 5\n")
    expect run_on_desk("list") == printed("UPLOAD a-1 5 5\nUPLOAD chat 33 33 mon\n")
    for _ in 0..2 { expect run_on_desk("delete --name chat") == printed("") }
    expect run_on_desk("list") == printed("UPLOAD a-1 5 5\n")
  })
}

test "a wrong command line is refused" {
  with_server(() => {
    result = run_on_desk(
      each(
        "list --wait 0",
        "list --wait 86401",
        "list chat",
        "delete",
        "delete --name 'a b'",
        "--data data list",
        "--min-digits 4 list",
      )
    )
    expect result.exit_code == 2 and result.stdout == ""
    expect run_on_desk("list --wait 86400") == printed("")
  })
}

test "with no command, the server still needs its address and its folder" {
  (arguments, missing) = each(("", "--listen"), ("--data d", "--listen"), ("--listen :1", "--data"))
  with_server(() => {
    result = desk().run_command(arguments)
    expect result.exit_code == 2 and result.stderr.contains("{missing} is needed")
  })
}

test "a token that's wrong, missing or on two lines ends a command at once, and isn't shown" {
  (setting, expected) = each(
    ("TOKEN=token-of-nobody", "denied"),
    ("", "no_token"),
    ("TOKEN='{token}\nDELETE chat'", "no_token"),
  )
  with_server(() => {
    began = now()
    expect reason(desk().run_command("{setting} list --to server:8090")) == expected
    expect now() - began < 1s
  })
}

// ## Trouble

test "a command waits for a server that's down" {
  with_server(() => {
    _ = by_protocol("OPEN chat 5\n")
    kill()
    command = start_on_desk("list")
    wait(4m)
    start(server_settings)
    expect result_of(command) == printed("UPLOAD chat 5 5\n")
  })
}

test "with nothing listening, a command gives up after its wait" {
  (arguments, limit) = each(("list --wait 2", 2s), ("delete --name chat", 300s))
  with_server(() => {
    kill()
    began = now()
    result = run_on_desk(arguments)
    expect reason(result) == "gave_up" and result.stderr.contains("unreachable")
    expect limit <= now() - began < limit + 200ms
  })
}

test "a list that's cut off, put off or left hanging is asked for again, and printed once" {
  with_played_server("list", command => {
    expect answer("OK\n") == "LIST\n"
    (ending, is_kept_open) = each(("UPLOAD b 5", false), ("ERR try_later\n", true), ("", true))
    reply = write_bytes("played", "UPLOAD a 5 5\n{ending}", if is_kept_open { 20s } else { 1s })
    expect reply.is_closed() == is_kept_open
    expect accept_again() == "LIST\n"
    _ = answer("UPLOAD a 5 4\nOK\n")
    expect result_of(command) == printed("UPLOAD a 5 4\n")
  })
}

test "a server that's always slow gets longer to answer each time" {
  with_played_server("delete --name chat", command => {
    expect answer("OK\n") == "DELETE chat\n"
    expect write_bytes("played", "", 25s).is_closed()
    expect accept_again() == "DELETE chat\n"
    wait(25s)
    _ = answer("OK\n")
    expect result_of(command) == printed("")
  })
}

test "a reply that never ends isn't progress" {
  with_played_server("list --wait 5", command => {
    _ = answer("OK\n")
    for number in 0..6 { _ = answer("UPLOAD a{number} 5 5\n") }
    expect command.exit_code() is not none
    expect reason(result_of(command)) == "gave_up" and command.stderr().contains("silent")
  })
}

test "a refusal or a reply that makes no sense ends a command at once, and isn't quoted" {
  (reply, expected) = each(
    ("ERR bad_request\n", "bad_request"),
    ("ERR too_many_uploads\n", "too_many_uploads"),
    ("ERR {token}\n", "bad_reply"),
    ("4111 1111 1111 1111\n", "bad_reply"),
    ("UPLOAD a 5 6\nOK\n", "bad_reply"),
    ("UPLOAD b 5 5\nUPLOAD a 5 5\nOK\n", "bad_reply"),
    ("x".repeat(600), "bad_reply"),
  )
  with_played_server("list", command => {
    _ = answer("OK\n")
    _ = answer(reply)
    expect command.exit_code() is not none
    expect reason(result_of(command)) == expected
  })
}
