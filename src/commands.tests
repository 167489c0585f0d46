// These tests run the real main as a command on the machine "desk". It talks to the real server, or
// to one that the test plays line by line.
import net
import tasks
import server/scenarios {
  CommandResult, HostProcess, kill, listen_at, main_host, read_file, start, wait, write_bytes,
  write_file,
}
import ./scenes/common {
  card_line, files_on, masked_card_line, masked_short_chat, path_of, piece_request, short_chat,
  token, upload_files, usual_settings,
}
import ./scenes/desk {
  by_protocol, desk, now, printed, reason, result_of, run_on_desk, save_chat, saved_files,
  send_chat, sent, start_on_desk, with_desk,
}
import ./scenes/played_server {
  Step, accept_again, answer, heading, play_from, play_until, usual_request, with_played_server,
}

with scenarios

// ## Listing and deleting

test "list prints the uploads, and delete prints nothing even if there's none" {
  with_desk(() => {
    expect run_on_desk("list") == printed("")
    _ = by_protocol("OPEN chat 33 mon\nOPEN a-1 5\n")
    expect run_on_desk("list") == printed("UPLOAD a-1 5 5\nUPLOAD chat 33 33 mon\n")
    for _ in 0..2 { expect run_on_desk("delete --name chat") == printed("") }
    expect run_on_desk("list") == printed("UPLOAD a-1 5 5\n")
  })
}

test "a wrong command line is refused" {
  with_desk(() => {
    result = run_on_desk(
      each(
        "list --wait 0",
        "list --wait 86401",
        "list chat",
        "delete",
        "delete --name 'a b'",
        "--data data list",
        "--min-digits 4 list",
      )
    )
    expect result.exit_code == 2 and result.stdout == ""
    expect run_on_desk("list --wait 86400") == printed("")
  })
}

test "with no command, the server still needs its address and its folder" {
  (arguments, missing) = each(("", "--listen"), ("--data d", "--listen"), ("--listen :1", "--data"))
  with_desk(() => {
    result = desk().run_command(arguments)
    expect result.exit_code == 2 and result.stderr.contains("{missing} is needed")
  })
}

test "a token that's wrong, missing or on two lines ends a command at once, and isn't shown" {
  (setting, expected) = each(
    ("TOKEN=token-of-nobody", "denied"),
    ("", "no_token"),
    ("TOKEN='{token}\nDELETE chat'", "no_token"),
  )
  with_desk(() => {
    began = now()
    expect reason(desk().run_command("{setting} list --to server:8090")) == expected
    expect now() - began < 1s
  })
}

// ## Late requests

// A command that reaches the real server through the test, which passes on a request at a time.
// It runs on the server's machine, since only that one can connect to the test.
type Proxied { command: HostProcess, port: net.Port, held: Text = "", connections: Int = 0 }

// Holds the command's first request after it has signed in.
fn Proxied.new(arguments: Str, port: net.Port = 9001) -> Proxied {
  listen_at("from {port}", port)
  command = scenarios.start_command("TOKEN={token} {arguments} --to 127.0.0.1:{port}")
  var proxied = Proxied { command, port }
  proxied.sign_in()
  proxied
}

fn Proxied.to_server(self) -> Text { "to the server {@port}-{@connections}" }

fn Proxied.sign_in(edit self) {
  @held = write_bytes("from {@port}", "", 5s).bytes().utf8_lossy()
  expect @held == "AUTH {token}\n"
  @pass()
}

// Lets the held request and its reply through, and holds the next request if there is one.
fn Proxied.pass(edit self) {
  reply = write_bytes(@to_server(), @held, 5s).bytes()
  @held = write_bytes("from {@port}", reply, 5s).bytes().utf8_lossy()
}

fn Proxied.pass_until(edit self, verb: Str) {
  while not @held.starts_with(verb) {
    expect @held != ""
    @pass()
  }
}

fn Proxied.pass_all(edit self) -> CommandResult {
  while @held != "" { @pass() }
  result_of(@command)
}

// A request that's still on its way to the server.
data Stalled { connection: Text, request: Text }

fn Stalled.arrive(self) { expect write_bytes(@connection, @request, 5s).bytes() != "" }

// Has the command connect again, with the held request unanswered.
fn Proxied.stall(edit self) -> Stalled {
  stalled = Stalled { connection: @to_server(), request: @held }
  @connections += 1
  listen_at("from {@port}", @port)
  @sign_in()
  stalled
}

test "a piece that's delayed until its upload is deleted doesn't go into the next one" {
  with_desk(() => {
    write_file("mon.log", "Hello, agent.")
    write_file("tue.log", card_line)
    var first = Proxied("send --name chat --id mon mon.log")
    first.pass_until("PIECE")
    expect run_on_desk("delete --name chat") == printed("")
    var second = Proxied("send --name chat --id tue tue.log", port: 9002)
    second.pass_until("PIECE")

    expect reason(first.pass_all()) == "unknown_upload"
    expect second.pass_all() == printed("chat: 34 bytes, 34 sent, 1 masked\n")
    expect read_file(path_of("txt")) == masked_card_line
  })
}

test "a delete's stalled request doesn't remove the upload that's sent after the delete" {
  with_desk(() => {
    desk().write_file("a.log", card_line)
    send_a = "send --name a --id mon a.log"
    expect run_on_desk(send_a) == printed("a: 34 bytes, 34 sent, 1 masked\n")
    files = upload_files()

    var delete = Proxied("delete --name a")
    delete.pass_until("DELETE")
    stalled = delete.stall()
    expect delete.pass_all() == printed("")
    expect run_on_desk(send_a) == printed("a: 34 bytes, 34 sent, 1 masked\n")

    stalled.arrive()
    expect run_on_desk("list") == printed("UPLOAD a 34 0 mon\n") and upload_files() == files
    expect run_on_desk("delete --name a") == printed("") and upload_files() == []
  })
}

// What a command does while one of its requests is on its way, and its upload is replaced.
type Meanwhile = waits | connects_again | has_ended

test "whichever request is late, a later upload with the same name, size and id stays as it is" {
  set_time_limit(120s)
  arguments = each(send_chat, "delete --name chat")
  requests_passed = each(0..Step.all.size)
  meanwhile = each(Meanwhile.all)
  later_size = each(0, 5, 33)
  with_desk(() => {
    write_file("chat.log", short_chat)
    _ = by_protocol("OPEN chat 33 mon\n")
    var proxied = Proxied(arguments)
    for _ in 0..requests_passed { proxied.pass() }

    // Until a command has had an answer, it's no different from one that's started later.
    if proxied.held == "" or (requests_passed == 0 and meanwhile is not :has_ended) { return }

    var stalled: Stalled? = none
    if meanwhile is :has_ended {
      stalled = proxied.stall()
      expect proxied.pass_all().exit_code == 0
    }

    _ = by_protocol("DELETE chat\n")
    _ = by_protocol("OPEN chat 33 mon\n")
    if later_size > 0 {
      expect by_protocol(piece_request(0, short_chat[..later_size])) == "OK\nOK\n"
    }

    before = (by_protocol("LIST\n"), upload_files())

    if meanwhile is :connects_again { stalled = proxied.stall() }
    result = proxied.pass_all()
    stalled?.arrive()
    expect (by_protocol("LIST\n"), upload_files()) == before
    if arguments == send_chat and meanwhile is not :has_ended {
      expect reason(result) == "unknown_upload"
    } else {
      expect result.exit_code == 0
    }
  })
}

// ## Trouble

test "a command waits for a server that's down" {
  with_desk(() => {
    _ = by_protocol("OPEN chat 5\n")
    kill()
    command = start_on_desk("list")
    wait(4m)
    start(usual_settings)
    expect result_of(command) == printed("UPLOAD chat 5 5\n")
  })
}

test "with nothing listening, a command gives up after its wait" {
  (arguments, limit) = each(("list --wait 2", 2s), ("delete --name chat", 300s))
  with_desk(() => {
    kill()
    began = now()
    result = run_on_desk(arguments)
    expect reason(result) == "gave_up" and result.stderr.contains("unreachable")
    expect limit <= now() - began < limit + 200ms
  })
}

test "a list that's cut off, put off or left hanging is asked for again, and printed once" {
  with_played_server("list", command => {
    expect answer("OK\n") == "LIST\n"
    (ending, is_kept_open) = each(("UPLOAD b 5", false), ("ERR try_later\n", true), ("", true))
    reply = write_bytes("played", "UPLOAD a 5 5\n{ending}", if is_kept_open { 20s } else { 1s })
    expect reply.is_closed() == is_kept_open
    expect accept_again() == "LIST\n"
    _ = answer("UPLOAD a 5 4\nOK\n")
    expect result_of(command) == printed("UPLOAD a 5 4\n")
  })
}

test "a server that's always slow gets longer to answer each time" {
  with_played_server("delete --name chat", command => {
    expect answer("OK\n") == "TAG chat\n"
    expect answer("TAG 7\nOK\n") == "DELETE chat@7\n"
    expect write_bytes("played", "", 25s).is_closed()
    expect accept_again() == "DELETE chat@7\n"
    wait(25s)
    _ = answer("OK\n")
    expect result_of(command) == printed("")
  })
}

test "a reply that never ends isn't progress" {
  with_played_server("list --wait 5", command => {
    _ = answer("OK\n")
    for number in 0..6 { _ = answer("UPLOAD a{number} 5 5\n") }
    expect command.exit_code() is not none
    expect reason(result_of(command)) == "gave_up" and command.stderr().contains("silent")
  })
}

test "a refusal or a reply that makes no sense ends a command at once, and isn't quoted" {
  (reply, expected) = each(
    ("ERR bad_request\n", "bad_request"),
    ("ERR too_many_uploads\n", "too_many_uploads"),
    ("ERR {token}\n", "bad_reply"),
    ("4111 1111 1111 1111\n", "bad_reply"),
    ("UPLOAD a 5 6\nOK\n", "bad_reply"),
    ("UPLOAD b 5 5\nUPLOAD a 5 5\nOK\n", "bad_reply"),
    ("x".repeat(600), "bad_reply"),
  )
  with_played_server("list", command => {
    _ = answer("OK\n")
    _ = answer(reply)
    expect command.exit_code() is not none
    expect reason(result_of(command)) == expected
  })
}

test "send gives up on a server that never answers, or that puts off or spoils every piece" {
  (reply, trouble) =
    each(("", "silent"), ("ERR try_later\n", "try_later"), ("ERR checksum\n", "checksum"))
  with_played_server("{send_chat} --wait 2", command => {
    began = now()
    if reply != "" {
      play_until(:piece)
      while command.exit_code() is none {
        _ = answer(reply)
        listen_at("played", 8090)
        if answer("") != "" and answer("OK\n") != "" { _ = answer("NEED 0 33\nOK\n") }
      }
    }

    result = result_of(command)
    expect reason(result) == "gave_up" and result.stderr.contains("trouble was {trouble}")
    expect 1800ms <= now() - began < 4s
  })
}

test "after trouble at any request, send resumes where it can" {
  step = each(Step.all)
  reply = each(
    "ERR try_later\n",
    if step is :piece { "ERR checksum\n" } else { "ERR incomplete\n" },
    "O",
    "",
  )
  with_played_server("{send_chat} --out safe.txt", command => {
    play_until(step)
    _ = write_bytes("played", reply, if reply == "O" { 100ms } else { 20s })
    if step is :piece | :finish {
      expect accept_again() == usual_request(:reopen)
      expect answer("NEED 0 33\nOK\n") == usual_request(:piece)
      play_from(:piece)
    } else {
      expect accept_again() == usual_request(step)
      play_from(step)
    }

    // The played server asks for the piece again, even if it had accepted it.
    expect result_of(command) == sent(if step is :finish { 66 } else { 33 })
    expect files_on(main_host()) == saved_files()
  })
}

test "each piece that's accepted and each text that's read back starts the wait again" {
  with_played_server("{send_chat} --wait 2", command => {
    play_until(:begin)
    _ = answer("{heading}NEED 0 1\nNEED 2 1\nNEED 4 1\nOK\n")
    var replies: List<Text> = ["OK\n", "OK\n", "OK\n"]
    for index in 0..3 {
      replies.push("TEXT 11\n{masked_short_chat[11 * index..11 * index + 11]}\nOK\n")
    }

    for reply in replies {
      wait(1500ms)
      if answer(reply) == "FINISH chat@7\n" { _ = answer("MASKED 9 19\nOK\n") }
    }

    _ = answer("OK\n")
    expect result_of(command) == sent(3)
  })
}

test "send gives up on a server whose disk stays full, and carries on when it's run again" {
  with_desk(() => {
    _ = by_protocol("OPEN chat 33 mon\n")
    main_host().set_disk_fault(:full)
    began = now()
    result = run_on_desk("{send_chat} --wait 2")
    expect reason(result) == "gave_up" and result.stderr.contains("try_later")
    expect 2s <= now() - began < 2200ms

    main_host().set_disk_fault(:ok)
    expect run_on_desk(send_chat) == sent(33)
  })
}

test "several sends of one file can run at once" {
  with_desk(() => {
    results = simulate(only: [], () => tasks.map_index(3, _ => run_on_desk(save_chat)))
    for result in results { expect result == sent(33) or result == sent(0) }
    expect results.has(sent(33)) and files_on(desk()) == saved_files()
  })
}

test "of two files that are sent at once with one name and id, only the server's succeeds" {
  texts = [short_chat, "Use code 4111 1111 1111-1112, thx"]
  with_desk(() => {
    for index, text in texts { desk().write_file("{index}.log", text) }
    results = simulate(only: [], () => tasks.map_index(2, index => {
      run_on_desk("send --name chat --id mon --out {index}.txt {index}.log")
    }))

    winner = if read_file(path_of("txt")) == masked_short_chat { 0 } else { 1 }
    expect results[winner].exit_code == 0
    expect desk().read_file("{winner}.txt") == read_file(path_of("txt"))
    expect reason(results[1 - winner]) is "conflict" | "differs at byte 5, line 1"
    expect desk().read_file("{1 - winner}.txt") is none
  })
}
