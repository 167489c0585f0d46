// Requests that are held up on their way, while their upload is deleted and another takes its name.
import net
import server/scenarios {
  CommandResult, HostProcess, listen_at, read_file, write_bytes, write_file,
}
import ../common {
  card_line, masked_card_line, path_of, piece_request, short_chat, token, upload_files,
  wide_card_line,
}
import ../desk { by_protocol, desk, printed, reason, result_of, run_on_desk, send_chat, with_desk }
import ../played_server { Step }

with scenarios

// A command that reaches the real server through the test, which passes on a request at a time.
// It runs on the server's machine, since only that one can connect to the test.
type Proxied { command: HostProcess, port: net.Port, held: Text = "", connections: Int = 0 }

// Holds the command's first request after it has signed in.
fn Proxied.new(arguments: Str, port: net.Port = 9001) -> Proxied {
  listen_at("from {port}", port)
  command = scenarios.start_command("TOKEN={token} {arguments} --to 127.0.0.1:{port}")
  var proxied = Proxied { command, port }
  proxied.sign_in()
  proxied
}

fn Proxied.to_server(self) -> Text { "to the server {@port}-{@connections}" }

fn Proxied.sign_in(edit self) {
  @held = write_bytes("from {@port}", "", 5s).bytes().utf8_lossy()
  expect @held == "AUTH {token}\n"
  @pass()
}

// Lets the held request and its reply through, and holds the next request if there is one.
fn Proxied.pass(edit self) {
  reply = write_bytes(@to_server(), @held, 5s).bytes()
  @held = write_bytes("from {@port}", reply, 5s).bytes().utf8_lossy()
}

fn Proxied.pass_until(edit self, verb: Str) {
  while not @held.starts_with(verb) {
    expect @held != ""
    @pass()
  }
}

fn Proxied.pass_all(edit self) -> CommandResult {
  while @held != "" { @pass() }
  result_of(@command)
}

// A request that's still on its way to the server.
data Stalled { connection: Text, request: Text }

fn Stalled.arrive(self) { expect write_bytes(@connection, @request, 5s).bytes() != "" }

// Has the command connect again, with the held request unanswered.
fn Proxied.stall(edit self) -> Stalled {
  stalled = Stalled { connection: @to_server(), request: @held }
  @connections += 1
  listen_at("from {@port}", @port)
  @sign_in()
  stalled
}

test "a piece that's delayed until its upload is deleted doesn't go into the next one" {
  with_desk(() => {
    write_file("mon.log", "Hello, agent.")
    write_file("tue.log", card_line)
    var first = Proxied("send --name chat --id mon mon.log")
    first.pass_until("PIECE")
    expect run_on_desk("delete --name chat") == printed("")
    var second = Proxied("send --name chat --id tue tue.log", port: 9002)
    second.pass_until("PIECE")

    expect reason(first.pass_all()) == "unknown_upload"
    expect second.pass_all() == printed("chat: 34 bytes, 34 sent, 1 masked\n")
    expect read_file(path_of("txt")) == masked_card_line
  })
}

test "a delete's stalled request doesn't remove the upload that's sent after the delete" {
  with_desk(() => {
    desk().write_file("a.log", card_line)
    send_a = "send --name a --id mon a.log"
    expect run_on_desk(send_a) == printed("a: 34 bytes, 34 sent, 1 masked\n")
    files = upload_files()

    var delete = Proxied("delete --name a")
    delete.pass_until("DELETE")
    stalled = delete.stall()
    expect delete.pass_all() == printed("")
    expect run_on_desk(send_a) == printed("a: 34 bytes, 34 sent, 1 masked\n")

    stalled.arrive()
    expect run_on_desk("list") == printed("UPLOAD a 34 0 mon\n") and upload_files() == files
    expect run_on_desk("delete --name a") == printed("") and upload_files() == []
  })
}

test "a FILE that becomes UTF-16 while its BEGIN is held up is refused before any piece is sent" {
  with_desk(() => {
    write_file("a.log", card_line)
    var proxied = Proxied("send --name a --id mon a.log")
    expect proxied.held.starts_with("BEGIN")
    write_file("a.log", wide_card_line)
    proxied.pass()
    expect proxied.held == "" and reason(result_of(proxied.command)) == "utf16"
    expect run_on_desk("list") == printed("UPLOAD a 34 34 mon\n")
  })
}

// What a command does while one of its requests is on its way, and its upload is replaced.
type Meanwhile = waits | connects_again | has_ended

test "whichever request is late, a later upload with the same name, size and id stays as it is" {
  set_time_limit(120s)
  arguments = each(send_chat, "delete --name chat")
  requests_passed = each(0..Step.all.size)
  meanwhile = each(Meanwhile.all)
  later_size = each(0, 5, 33)
  with_desk(() => {
    write_file("chat.log", short_chat)
    _ = by_protocol("OPEN chat 33 mon\n")
    var proxied = Proxied(arguments)
    for _ in 0..requests_passed { proxied.pass() }

    // Until a command has had an answer, it's no different from one that's started later.
    if proxied.held == "" or (requests_passed == 0 and meanwhile is not :has_ended) { return }

    var stalled: Stalled? = none
    if meanwhile is :has_ended {
      stalled = proxied.stall()
      expect proxied.pass_all().exit_code == 0
    }

    _ = by_protocol("DELETE chat\n")
    _ = by_protocol("OPEN chat 33 mon\n")
    if later_size > 0 {
      expect by_protocol(piece_request(0, short_chat[..later_size])) == "OK\nOK\n"
    }

    before = (by_protocol("LIST\n"), upload_files())

    if meanwhile is :connects_again { stalled = proxied.stall() }
    result = proxied.pass_all()
    stalled?.arrive()
    expect (by_protocol("LIST\n"), upload_files()) == before
    if arguments == send_chat and meanwhile is not :has_ended {
      expect reason(result) == "unknown_upload"
    } else {
      expect result.exit_code == 0
    }
  })
}
