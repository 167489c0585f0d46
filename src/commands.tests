// These tests run the real main as a command on the machine "desk". It talks to the real server, or
// to one that the test plays line by line.
import file_details
import io
import net
import sim
import tasks
import unix
import server/scenarios {
  CommandResult, HostProcess, becomes_true, kill, listen_at, main_host, read_file, start, wait,
  write_bytes, write_file,
}
import ./scenes/common {
  card_line, files_on, masked_card_line, masked_short_chat, path_of, piece_request, short_chat,
  token, upload_files, usual_settings,
}
import ./scenes/desk {
  by_protocol, desk, now, printed, reason, result_of, run_on_desk, save_chat, saved_files,
  send_chat, sent, set_modified, start_on_desk, with_desk, write_earlier_copies,
}
import ./scenes/played_server {
  Step, accept_again, answer, heading, play_from, play_until, usual_request, with_played_server,
}

with scenarios

const interrupted_message = "seams: interrupted: Run this again to carry on.\n"

// ## Listing and deleting

test "list prints the uploads, and delete prints nothing even if there's none" {
  with_desk(() => {
    expect run_on_desk("list") == printed("")
    _ = by_protocol("OPEN chat 33 mon\nOPEN a-1 5\n")
    expect run_on_desk("list") == printed("UPLOAD a-1 5 5\nUPLOAD chat 33 33 mon\n")
    for _ in 0..2 { expect run_on_desk("delete --name chat") == printed("") }
    expect run_on_desk("list") == printed("UPLOAD a-1 5 5\n")
  })
}

test "a wrong command line is refused" {
  with_desk(() => {
    result = run_on_desk(
      each(
        "list --wait 0",
        "list --wait 86401",
        "list chat",
        "delete",
        "delete --name 'a b'",
        "--data data list",
        "--min-digits 4 list",
      )
    )
    expect result.exit_code == 2 and result.stdout == ""
    expect run_on_desk("list --wait 86400") == printed("")
  })
}

test "with no command, the server still needs its address and its folder" {
  (arguments, missing) = each(("", "--listen"), ("--data d", "--listen"), ("--listen :1", "--data"))
  with_desk(() => {
    result = desk().run_command(arguments)
    expect result.exit_code == 2 and result.stderr.contains("{missing} is needed")
  })
}

test "a token that's wrong, missing or on two lines ends a command at once, and isn't shown" {
  (setting, expected) = each(
    ("TOKEN=token-of-nobody", "denied"),
    ("", "no_token"),
    ("TOKEN='{token}\nDELETE chat'", "no_token"),
  )
  with_desk(() => {
    began = now()
    expect reason(desk().run_command("{setting} list --to server:8090")) == expected
    expect now() - began < 1s
  })
}

// ## Copies

test "send saves the masked text and its positions, in place of any earlier files" {
  with_desk(() => {
    if each(false, true) { write_earlier_copies(desk()) }
    for size in [33, 0] {
      expect run_on_desk(save_chat) == sent(size)
      expect files_on(desk()) == saved_files()
    }

    desk().write_file("empty", "")
    expect run_on_desk("send --name none --out safe.txt empty")
      == printed("none: 0 bytes, 0 sent, 0 masked\n")
    expect desk().read_file("safe.txt") == "" and desk().read_file("safe.txt.positions") == ""
  })
}

test "if FILE has the token in it, so does COPY" {
  with_desk(() => {
    desk().write_file("chat.log", "{token} {short_chat}")
    expect run_on_desk(save_chat).exit_code == 0
    expect desk().read_file("safe.txt") == "{token} {masked_short_chat}"
  })
}

test "a file with a later time is another transcript, until the first is deleted" {
  with_desk(() => {
    expect run_on_desk(save_chat) == sent(33)
    set_modified("chat.log", 1799400000 + 86400)
    expect reason(run_on_desk(save_chat)) == "other_transcript"
    expect files_on(desk()) == saved_files() and read_file(path_of("txt")) == masked_short_chat
    expect run_on_desk("list") == printed("UPLOAD chat 33 0 1799400000\n")

    for _ in 0..2 { expect run_on_desk("delete --name chat") == printed("") }
    expect run_on_desk(save_chat) == sent(33)
  })
}

test "a text that's cut or changed on the server leaves the copies as they were" {
  (text, expected) = each(
    (masked_short_chat[..32], "damaged"),
    ("X{masked_short_chat[1..]}", "differs at byte 0, line 1"),
  )
  with_desk(() => {
    expect run_on_desk(save_chat) == sent(33)
    write_file(path_of("txt"), text)
    expect reason(run_on_desk(save_chat)) == expected
    expect files_on(desk()) == saved_files()
  })
}

test "copies that would replace FILE are refused before anything is opened" {
  arguments = each(
    "--out chat.log chat.log",
    "--out ./chat.log link",
    "--out link chat.log",
    "--out hard chat.log",
    "--out safe safe.positions",
    "--out b .b.af63df4c8601f1a5.saving~",
  )
  with_desk(() => {
    for path in ["safe.positions", ".b.af63df4c8601f1a5.saving~"] {
      desk().write_file(path, short_chat)
    }

    desk().run_function(() => {
      file_details.make_symlink("chat.log", "link")
      file_details.make_hard_link("chat.log", "hard")
    })

    before = files_on(desk())
    expect reason(run_on_desk("send --name chat {arguments}")) == "same_file"
    expect files_on(desk()) == before and run_on_desk("list") == printed("")
  })
}

test "a FILE that becomes a link to COPY during the upload isn't replaced either" {
  with_played_server("{send_chat} --out safe.txt", command => {
    play_until(:finish)
    main_host().run_function(() => {
      io.rename("chat.log", "safe.txt")
      file_details.make_symlink("safe.txt", "chat.log")
    })

    play_from(:finish)
    expect reason(result_of(command)) == "same_file" and read_file("safe.txt") == short_chat
  })
}

test "if either copy can't be saved, neither appears" {
  (folder, out) = each(("safe.txt", "safe.txt"), ("safe.txt.positions", "safe.txt"), ("a", "b/c"))
  with_desk(() => {
    desk().write_file("{folder}/kept", "")
    before = files_on(desk())
    expect reason(run_on_desk("send --name chat --out {out} chat.log")) == "cant_save"
    expect files_on(desk()) == before
  })
}

test "a send that's interrupted at any request leaves no draft" {
  with_played_server("{send_chat} --out safe.txt", command => {
    play_until(each(Step.all))
    command.signal(each(:int, :term, :hup))
    expect command.wait_for_exit(1s) is some(code) and code > 128 and command.stdout() == ""
    expect files_on(main_host()) == [("chat.log", short_chat)]
  })
}

fn copies_on_desk() -> (Text?, Text?) {
  (desk().read_file("safe.txt"), desk().read_file("safe.txt.positions"))
}

fn mondays_copies() -> (Text?, Text?) { ("Hi. {masked_card_line}", "MASKED 13 19\n") }

fn tuesdays_copies() -> (Text?, Text?) { (masked_card_line, "MASKED 9 19\n") }

const save_tuesday = "send --name tue --out safe.txt chat.log"

fn with_monday_saved(scenario: fn()) {
  with_desk(() => {
    desk().write_file("chat.log", "Hi. {card_line}")
    expect run_on_desk("send --name mon --out safe.txt chat.log").exit_code == 0
    expect copies_on_desk() == mondays_copies()
    desk().write_file("chat.log", card_line)
    scenario()
  })
}

test "a signal that comes once either copy has been replaced leaves both new" {
  with_monday_saved(() => {
    desk().set_disk_fault(:slow(1s))
    command = start_on_desk(save_tuesday)
    expect becomes_true(1m, () => copies_on_desk() != mondays_copies())
    command.signal(each(:int, :term, :hup))
    _ = result_of(command)
    expect copies_on_desk() == tuesdays_copies() and files_on(desk()).size == 3
  })
}

// Runs a command, and calls `interfere` just before one of the file operations that it or the
// server makes. The test runs once for each of them.
fn run_with_interference(arguments: Str, interfere: concurrent fn(HostProcess)) -> CommandResult {
  last = 150
  operation = each(1..=last)
  desk().pause(1s)
  command = start_on_desk(arguments)
  (result, interfered) =
    sim.pause_at_file_operation(operation, 1m, () => result_of(command), _ => interfere(command))
  if operation == 1 { expect interfered is not none }
  if operation == last { expect interfered is none }  // So no operation was left out.
  result
}

test "whenever signals come, and however slow the disk is, both copies are old or both are new" {
  set_time_limit(120s)
  signals: List<unix.SignalKind> = each([:term], [:hup], [:int, :int], [:quit], [:usr1])
  with_monday_saved(() => {
    desk().set_disk_fault(:slow(3s))
    result = run_with_interference(save_tuesday, command => {
      for signal in signals {
        command.signal(signal)
        wait(300ms)
      }
    })

    expect copies_on_desk() == tuesdays_copies()
      or (result.exit_code > 128 and copies_on_desk() == mondays_copies())
  })
}

// ## Reasons

test "a FILE that's renamed while its pieces are sent is unreadable, with or without --out" {
  with_played_server("{send_chat} {each("", "--out safe.txt")}", command => {
    play_until(:piece)
    main_host().run_function(() => io.rename("chat.log", "chat.log.1"))
    play_from(:piece)
    expect reason(result_of(command)) == "unreadable"
    expect files_on(main_host()) == [("chat.log.1", short_chat)]
  })
}

test "Ctrl-C while COPY is being synced doesn't blame its folder" {
  with_monday_saved(() => {
    desk().set_disk_fault(:slow(2s))
    command = start_on_desk(save_tuesday)
    wait(1s)
    command.signal(:int)
    expect result_of(command).stderr == interrupted_message and copies_on_desk() == mondays_copies()
  })
}

test "whenever a signal stops a command, it says interrupted and leaves no draft" {
  set_time_limit(120s)
  arguments = each(save_tuesday, "send --name tue chat.log", "delete --name mon")
  with_monday_saved(() => {
    result = run_with_interference(arguments, command => {
      command.signal(:int)
      wait(100ms)
    })

    expect files_on(desk()).size == 3
    if result.exit_code != 0 {
      expect result == CommandResult { exit_code: 130, stderr: interrupted_message }
    }
  })
}

test "whenever FILE goes away or can't be reached, it's FILE that's blamed" {
  set_time_limit(120s)
  is_removed = each(true, false)
  with_desk(() => {
    desk().write_file("logs/chat.log", short_chat)
    write_earlier_copies(desk())
    result = run_with_interference("send --name chat --out safe.txt logs/chat.log", _ => {
      desk().edit_disk(disk => {
        if is_removed {
          _ = disk.files.swap_remove("logs/chat.log")
        } else {
          disk.denied.push("logs/chat.log")
        }
      })
    })

    // A FILE that goes while it's being compared has changed.
    if result.exit_code != 0 {
      expect reason(result) == "unreadable" or (is_removed and reason(result) == "differs")
      expect copies_on_desk() == ("earlier", "earlier")
    }
  })
}

// ## Late requests

// A command that reaches the real server through the test, which passes on a request at a time.
// It runs on the server's machine, since only that one can connect to the test.
type Proxied { command: HostProcess, port: net.Port, held: Text = "", connections: Int = 0 }

// Holds the command's first request after it has signed in.
fn Proxied.new(arguments: Str, port: net.Port = 9001) -> Proxied {
  listen_at("from {port}", port)
  command = scenarios.start_command("TOKEN={token} {arguments} --to 127.0.0.1:{port}")
  var proxied = Proxied { command, port }
  proxied.sign_in()
  proxied
}

fn Proxied.to_server(self) -> Text { "to the server {@port}-{@connections}" }

fn Proxied.sign_in(edit self) {
  @held = write_bytes("from {@port}", "", 5s).bytes().utf8_lossy()
  expect @held == "AUTH {token}\n"
  @pass()
}

// Lets the held request and its reply through, and holds the next request if there is one.
fn Proxied.pass(edit self) {
  reply = write_bytes(@to_server(), @held, 5s).bytes()
  @held = write_bytes("from {@port}", reply, 5s).bytes().utf8_lossy()
}

fn Proxied.pass_until(edit self, verb: Str) {
  while not @held.starts_with(verb) {
    expect @held != ""
    @pass()
  }
}

fn Proxied.pass_all(edit self) -> CommandResult {
  while @held != "" { @pass() }
  result_of(@command)
}

// A request that's still on its way to the server.
data Stalled { connection: Text, request: Text }

fn Stalled.arrive(self) { expect write_bytes(@connection, @request, 5s).bytes() != "" }

// Has the command connect again, with the held request unanswered.
fn Proxied.stall(edit self) -> Stalled {
  stalled = Stalled { connection: @to_server(), request: @held }
  @connections += 1
  listen_at("from {@port}", @port)
  @sign_in()
  stalled
}

test "a piece that's delayed until its upload is deleted doesn't go into the next one" {
  with_desk(() => {
    write_file("mon.log", "Hello, agent.")
    write_file("tue.log", card_line)
    var first = Proxied("send --name chat --id mon mon.log")
    first.pass_until("PIECE")
    expect run_on_desk("delete --name chat") == printed("")
    var second = Proxied("send --name chat --id tue tue.log", port: 9002)
    second.pass_until("PIECE")

    expect reason(first.pass_all()) == "unknown_upload"
    expect second.pass_all() == printed("chat: 34 bytes, 34 sent, 1 masked\n")
    expect read_file(path_of("txt")) == masked_card_line
  })
}

test "a delete's stalled request doesn't remove the upload that's sent after the delete" {
  with_desk(() => {
    desk().write_file("a.log", card_line)
    send_a = "send --name a --id mon a.log"
    expect run_on_desk(send_a) == printed("a: 34 bytes, 34 sent, 1 masked\n")
    files = upload_files()

    var delete = Proxied("delete --name a")
    delete.pass_until("DELETE")
    stalled = delete.stall()
    expect delete.pass_all() == printed("")
    expect run_on_desk(send_a) == printed("a: 34 bytes, 34 sent, 1 masked\n")

    stalled.arrive()
    expect run_on_desk("list") == printed("UPLOAD a 34 0 mon\n") and upload_files() == files
    expect run_on_desk("delete --name a") == printed("") and upload_files() == []
  })
}

// What a command does while one of its requests is on its way, and its upload is replaced.
type Meanwhile = waits | connects_again | has_ended

test "whichever request is late, a later upload with the same name, size and id stays as it is" {
  set_time_limit(120s)
  arguments = each(send_chat, "delete --name chat")
  requests_passed = each(0..Step.all.size)
  meanwhile = each(Meanwhile.all)
  later_size = each(0, 5, 33)
  with_desk(() => {
    write_file("chat.log", short_chat)
    _ = by_protocol("OPEN chat 33 mon\n")
    var proxied = Proxied(arguments)
    for _ in 0..requests_passed { proxied.pass() }

    // Until a command has had an answer, it's no different from one that's started later.
    if proxied.held == "" or (requests_passed == 0 and meanwhile is not :has_ended) { return }

    var stalled: Stalled? = none
    if meanwhile is :has_ended {
      stalled = proxied.stall()
      expect proxied.pass_all().exit_code == 0
    }

    _ = by_protocol("DELETE chat\n")
    _ = by_protocol("OPEN chat 33 mon\n")
    if later_size > 0 {
      expect by_protocol(piece_request(0, short_chat[..later_size])) == "OK\nOK\n"
    }

    before = (by_protocol("LIST\n"), upload_files())

    if meanwhile is :connects_again { stalled = proxied.stall() }
    result = proxied.pass_all()
    stalled?.arrive()
    expect (by_protocol("LIST\n"), upload_files()) == before
    if arguments == send_chat and meanwhile is not :has_ended {
      expect reason(result) == "unknown_upload"
    } else {
      expect result.exit_code == 0
    }
  })
}

// ## Trouble

test "a command waits for a server that's down" {
  with_desk(() => {
    _ = by_protocol("OPEN chat 5\n")
    kill()
    command = start_on_desk("list")
    wait(4m)
    start(usual_settings)
    expect result_of(command) == printed("UPLOAD chat 5 5\n")
  })
}

test "with nothing listening, a command gives up after its wait" {
  (arguments, limit) = each(("list --wait 2", 2s), ("delete --name chat", 300s))
  with_desk(() => {
    kill()
    began = now()
    result = run_on_desk(arguments)
    expect reason(result) == "gave_up" and result.stderr.contains("unreachable")
    expect limit <= now() - began < limit + 200ms
  })
}

test "a list that's cut off, put off or left hanging is asked for again, and printed once" {
  with_played_server("list", command => {
    expect answer("OK\n") == "LIST\n"
    (ending, is_kept_open) = each(("UPLOAD b 5", false), ("ERR try_later\n", true), ("", true))
    reply = write_bytes("played", "UPLOAD a 5 5\n{ending}", if is_kept_open { 20s } else { 1s })
    expect reply.is_closed() == is_kept_open
    expect accept_again() == "LIST\n"
    _ = answer("UPLOAD a 5 4\nOK\n")
    expect result_of(command) == printed("UPLOAD a 5 4\n")
  })
}

test "a server that's always slow gets longer to answer each time" {
  with_played_server("delete --name chat", command => {
    expect answer("OK\n") == "TAG chat\n"
    expect answer("TAG 7\nOK\n") == "DELETE chat@7\n"
    expect write_bytes("played", "", 25s).is_closed()
    expect accept_again() == "DELETE chat@7\n"
    wait(25s)
    _ = answer("OK\n")
    expect result_of(command) == printed("")
  })
}

test "a reply that never ends isn't progress" {
  with_played_server("list --wait 5", command => {
    _ = answer("OK\n")
    for number in 0..6 { _ = answer("UPLOAD a{number} 5 5\n") }
    expect command.exit_code() is not none
    expect reason(result_of(command)) == "gave_up" and command.stderr().contains("silent")
  })
}

test "a refusal or a reply that makes no sense ends a command at once, and isn't quoted" {
  (reply, expected) = each(
    ("ERR bad_request\n", "bad_request"),
    ("ERR too_many_uploads\n", "too_many_uploads"),
    ("ERR {token}\n", "bad_reply"),
    ("4111 1111 1111 1111\n", "bad_reply"),
    ("UPLOAD a 5 6\nOK\n", "bad_reply"),
    ("UPLOAD b 5 5\nUPLOAD a 5 5\nOK\n", "bad_reply"),
    ("x".repeat(600), "bad_reply"),
  )
  with_played_server("list", command => {
    _ = answer("OK\n")
    _ = answer(reply)
    expect command.exit_code() is not none
    expect reason(result_of(command)) == expected
  })
}

test "send gives up on a server that never answers, or that puts off or spoils every piece" {
  (reply, trouble) =
    each(("", "silent"), ("ERR try_later\n", "try_later"), ("ERR checksum\n", "checksum"))
  with_played_server("{send_chat} --wait 2", command => {
    began = now()
    if reply != "" {
      play_until(:piece)
      while command.exit_code() is none {
        _ = answer(reply)
        listen_at("played", 8090)
        if answer("") != "" and answer("OK\n") != "" { _ = answer("NEED 0 33\nOK\n") }
      }
    }

    result = result_of(command)
    expect reason(result) == "gave_up" and result.stderr.contains("trouble was {trouble}")
    expect 1800ms <= now() - began < 4s
  })
}

test "after trouble at any request, send resumes where it can" {
  step = each(Step.all)
  reply = each(
    "ERR try_later\n",
    if step is :piece { "ERR checksum\n" } else { "ERR incomplete\n" },
    "O",
    "",
  )
  with_played_server("{send_chat} --out safe.txt", command => {
    play_until(step)
    _ = write_bytes("played", reply, if reply == "O" { 100ms } else { 20s })
    if step is :piece | :finish {
      expect accept_again() == usual_request(:reopen)
      expect answer("NEED 0 33\nOK\n") == usual_request(:piece)
      play_from(:piece)
    } else {
      expect accept_again() == usual_request(step)
      play_from(step)
    }

    // The played server asks for the piece again, even if it had accepted it.
    expect result_of(command) == sent(if step is :finish { 66 } else { 33 })
    expect files_on(main_host()) == saved_files()
  })
}

test "each piece that's accepted and each text that's read back starts the wait again" {
  with_played_server("{send_chat} --wait 2", command => {
    play_until(:begin)
    _ = answer("{heading}NEED 0 1\nNEED 2 1\nNEED 4 1\nOK\n")
    var replies: List<Text> = ["OK\n", "OK\n", "OK\n"]
    for index in 0..3 {
      replies.push("TEXT 11\n{masked_short_chat[11 * index..11 * index + 11]}\nOK\n")
    }

    for reply in replies {
      wait(1500ms)
      if answer(reply) == "FINISH chat@7\n" { _ = answer("MASKED 9 19\nOK\n") }
    }

    _ = answer("OK\n")
    expect result_of(command) == sent(3)
  })
}

test "send gives up on a server whose disk stays full, and carries on when it's run again" {
  with_desk(() => {
    _ = by_protocol("OPEN chat 33 mon\n")
    main_host().set_disk_fault(:full)
    began = now()
    result = run_on_desk("{send_chat} --wait 2")
    expect reason(result) == "gave_up" and result.stderr.contains("try_later")
    expect 2s <= now() - began < 2200ms

    main_host().set_disk_fault(:ok)
    expect run_on_desk(send_chat) == sent(33)
  })
}

test "several sends of one file can run at once" {
  with_desk(() => {
    results = simulate(only: [], () => tasks.map_index(3, _ => run_on_desk(save_chat)))
    for result in results { expect result == sent(33) or result == sent(0) }
    expect results.has(sent(33)) and files_on(desk()) == saved_files()
  })
}

test "of two files that are sent at once with one name and id, only the server's succeeds" {
  texts = [short_chat, "Use code 4111 1111 1111-1112, thx"]
  with_desk(() => {
    for index, text in texts { desk().write_file("{index}.log", text) }
    results = simulate(only: [], () => tasks.map_index(2, index => {
      run_on_desk("send --name chat --id mon --out {index}.txt {index}.log")
    }))

    winner = if read_file(path_of("txt")) == masked_short_chat { 0 } else { 1 }
    expect results[winner].exit_code == 0
    expect desk().read_file("{winner}.txt") == read_file(path_of("txt"))
    expect reason(results[1 - winner]) is "conflict" | "differs at byte 5, line 1"
    expect desk().read_file("{1 - winner}.txt") is none
  })
}

// This runs many times, with a crash, a power loss or a bad disk on either machine at each step.
test "whatever fails, each copy is the old one or the new, and running send again completes it" {
  set_time_limit(120s)
  with_desk(() => {
    write_earlier_copies(desk())
    arguments = "{save_chat} --id mon"  // A power loss takes away the time that the test gave FILE.

    // The files are counted as the command ends, since a later power cut can undo a removal.
    (result, file_count) = simulate(() => (run_on_desk(arguments), files_on(desk()).size))

    text = desk().read_file("safe.txt")
    positions = desk().read_file("safe.txt.positions")
    is_new = text == masked_short_chat and positions == "MASKED 9 19\n"
    if result.exit_code == 0 {
      expect is_new
    } else {
      expect result.stdout == ""
      expect is_new or (text == "earlier" and positions is some("earlier" | "MASKED 9 19\n"))

      // A draft only stays if the command was killed or the disk wouldn't remove it.
      is_stuck = Disk.unlink.calls.any(call => call.result is :failed(why) and why is not :missing)
      if result.exit_code != 137 and not is_stuck { expect file_count == 3 }
    }

    expect run_on_desk(arguments).exit_code == 0
    expect files_on(desk()) == saved_files()
  })
}

test "send writes no card's digit and no token, even if the server's text has lost its masks" {
  with_desk(() => {
    expect run_on_desk(save_chat) == sent(33)
    write_file(path_of("txt"), short_chat)
    expect reason(run_on_desk(save_chat)) == "differs at byte 9, line 1"

    writes = Disk.write_at.calls.map(write => write.args.data.utf8_lossy())
    expect writes.count(data => data.contains(masked_short_chat)) == 2  // The server's, and COPY's.
    expect not writes.any(data => data.contains("1111") or data.contains(token))
  })
}
