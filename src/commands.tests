// These tests run the real main as a command on the machine "desk". It talks to the real server, or
// to one that the test plays line by line.
import file_details
import io
import net
import sim
import system
import tasks
import unix
import server/scenarios {
  CommandResult, HostProcess, becomes_true, close, kill, listen_at, main_host, read_file,
  remove_file, start, wait, write_bytes, write_file,
}
import ./cards { Length, Rules }
import ./model { Part }
import ./scenes/common {
  card_line, files_on, folder_of, masked_card_line, masked_short_chat, path_of, piece_request,
  short_chat, token, upload_files, usual_settings,
}
import ./scenes/desk {
  by_protocol, desk, differs_message, now, printed, reason, result_of, run_on_desk, save_chat,
  saved_files, send_chat, sent, set_modified, start_on_desk, with_desk, write_earlier_copies,
}
import ./scenes/played_server {
  Step, accept_again, answer, heading, play_after, play_from, play_until, tagged_piece,
  usual_request, with_played_server,
}

with scenarios

const interrupted_message = "seams: interrupted: Run this again to carry on.\n"

// ## Listing and deleting

test "list prints the uploads, and delete prints nothing even if there's none" {
  with_desk(() => {
    expect run_on_desk("list") == printed("")
    _ = by_protocol("OPEN chat 33 mon\nOPEN a-1 5\n")
    expect run_on_desk("list") == printed("UPLOAD a-1 5 5\nUPLOAD chat 33 33 mon\n")
    for _ in 0..2 { expect run_on_desk("delete --name chat") == printed("") }
    expect run_on_desk("list") == printed("UPLOAD a-1 5 5\n")
  })
}

test "a wrong command line is refused" {
  with_desk(() => {
    result = run_on_desk(
      each(
        "list --wait 0",
        "list --wait 86401",
        "list chat",
        "delete",
        "delete --name 'a b'",
        "--data data list",
        "--min-digits 4 list",
      )
    )
    expect result.exit_code == 2 and result.stdout == ""
    expect run_on_desk("list --wait 86400") == printed("")
  })
}

test "with no command, the server still needs its address and its folder" {
  (arguments, missing) = each(("", "--listen"), ("--data d", "--listen"), ("--listen :1", "--data"))
  with_desk(() => {
    result = desk().run_command(arguments)
    expect result.exit_code == 2 and result.stderr.contains("{missing} is needed")
  })
}

test "a token that's wrong, missing or on two lines ends a command at once, and isn't shown" {
  (setting, expected) = each(
    ("TOKEN=token-of-nobody", "denied"),
    ("", "no_token"),
    ("TOKEN='{token}\nDELETE chat'", "no_token"),
  )
  with_desk(() => {
    began = now()
    expect reason(desk().run_command("{setting} list --to server:8090")) == expected
    expect now() - began < 1s
  })
}

// ## Sending

test "send uploads a file once, with its modification time as the id" {
  with_desk(() => {
    expect run_on_desk("send --name chat chat.log") == sent(33)
    expect read_file(path_of("txt")) == masked_short_chat
    expect run_on_desk("send --name chat chat.log") == sent(0)
    expect run_on_desk("list") == printed("UPLOAD chat 33 0 1799400000\n")
  })
}

test "send carries on with an upload, and sends again what a restart lost" {
  (has_restarted, size) = each((false, 17), (true, 23))
  with_desk(() => {
    _ = by_protocol(concat(["OPEN chat 33 mon\n", piece_request(0, short_chat[..16])]))
    if has_restarted { start(usual_settings) }
    expect run_on_desk(send_chat) == sent(size)
  })
}

test "another file that's sent with the same name, size and id differs" {
  with_desk(() => {
    send_day = "send --name day --id mon day.log"
    desk().write_file("day.log", "pay 4111 1111 1111 1112 ok")
    expect run_on_desk(send_day) == printed("day: 26 bytes, 26 sent, 0 masked\n")
    desk().write_file("day.log", "pay 4111 1111 1111 1111 ok")
    before = files_on(desk())
    expect reason(run_on_desk("{send_day} --out safe.txt")) == "differs at byte 22, line 1"
    expect files_on(desk()) == before
    expect run_on_desk("list") == printed("UPLOAD day 26 0 mon\n")
  })
}

test "a file that only differs in masked digits has the same masked text, so it passes" {
  with_desk(() => {
    expect run_on_desk(send_chat) == sent(33)
    desk().write_file("chat.log", "Use card 5555 5555 5555-4444, thx")
    expect run_on_desk(send_chat) == sent(0)
  })
}

test "a file that's missing, a folder or UTF-16 is refused before anything is opened" {
  (file, expected) = each(
    ("missing", "unreadable"),
    (".", "unreadable"),
    ("/dev/null", "unreadable"),
    ("little", "utf16"),
    ("big", "utf16"),
  )
  with_desk(() => {
    desk()
      .write_file("little", concat([[0xff, 0xfe], short_chat.bytes.flat_map(byte => [byte, 0])]))
    desk().write_file("big", [0xfe, 0xff])
    expect reason(run_on_desk("send --name chat {file}")) == expected
    expect run_on_desk("list") == printed("")
  })
}

test "send gives FINISH just what it asks for, and reads on from a short text" {
  with_played_server(send_chat, command => {
    play_until(:finish)
    expect answer("NEED 9 4\nNEED 14 2\nERR incomplete\n") == tagged_piece(9, "4111")
    expect answer("OK\n") == tagged_piece(14, "11")
    expect answer("OK\n") == "FINISH chat@7\n"
    expect answer("MASKED 9 19\nOK\n") == "READ chat@7 0 33\n"
    expect answer("TEXT 11\n{masked_short_chat[..11]}\nOK\n") == "READ chat@7 11 22\n"
    expect answer("TEXT 22\n{masked_short_chat[11..]}\nOK\n") == usual_request(:reopen)
    _ = answer("OK\n")
    expect result_of(command) == sent(39)
  })
}

test "send fails at once if a reply is a refusal, makes no sense or doesn't fit FILE" {
  (step, reply, expected) = each(
    (Step.begin, "ERR other_size\n", "other_size"),
    (:begin, "NEED 0 33\nOK\n", "bad_reply"),
    (:begin, "OK\n", "bad_reply"),
    (:begin, "TAG x\nOK\n", "bad_reply"),
    (:begin, "TAG 7\nOK\n", "bad_reply"),
    (:begin, "TAG 7\nRULES 13 20 luhn wide\nOK\n", "bad_reply"),
    (:begin, "TAG 7\nRULES 13 19 luhn tabs\nOK\n", "bad_reply"),
    (:begin, "{heading}NEED 0 34\nOK\n", "bad_reply"),
    (:begin, "{heading}NEED 0 0\nOK\n", "bad_reply"),
    (:begin, "{heading}NEED 0 9\nNEED 8 25\nOK\n", "bad_reply"),
    (:begin, "{heading}NEED 17179869184 1\nOK\n", "bad_reply"),
    (:piece, "ERR conflict\n", "conflict"),
    (:piece, "NEED 0 33\nOK\n", "bad_reply"),
    (:finish, "ERR checksum\n", "checksum"),
    (:finish, "NEED 0 33\nOK\n", "bad_reply"),
    (:finish, "MASKED 9 19\nERR incomplete\n", "bad_reply"),
    (:finish, "MASKED 9 25\nOK\n", "bad_reply"),
    (:finish, "MASKED 19 9\nMASKED 9 9\nOK\n", "bad_reply"),
    (:finish, "MASKED 9 18\nOK\n", "differs at byte 27, line 1"),
    (:finish, "OK\n", "differs at byte 9, line 1"),
    (:read, "ERR unknown_upload\n", "unknown_upload"),
    (:read, "OK\n", "bad_reply"),
    (:read, "TEXT 34\n{masked_short_chat}!\nOK\n", "bad_reply"),
    (:read, "TEXT 32\n{masked_short_chat}\nOK\n", "bad_reply"),
    (:read, "TEXT 33\n{short_chat}\nOK\n", "differs at byte 9, line 1"),
    (:read, "TEXT 0\n\nOK\n", "differs"),
    (:reopen, "ERR other_size\n", "other_size"),
    (:reopen, "NEED 0 33\nOK\n", "differs"),
  )
  with_played_server("{send_chat} --out safe.txt", command => {
    play_until(step)
    if answer(reply) != "" { play_after(step) }
    expect command.exit_code() is not none
    expect reason(result_of(command)) == expected
    expect files_on(main_host()) == [("chat.log", short_chat)]
  })
}

type Change = rewritten | replaced | grown | cut

test "a FILE that changes while it's sent or read back differs" {
  with_played_server(send_chat, command => {
    step = each(Step.piece, :finish, :read)
    play_until(step)
    change = each(Change.all)
    match change {
      :rewritten => write_file("chat.log", short_chat.replace("thx", "bye"))
      :replaced => {
        remove_file("chat.log")
        write_file("chat.log", short_chat.replace("thx", "bye"))
      }
      :grown => write_file("chat.log", "{short_chat}!")
      :cut => write_file("chat.log", short_chat[..32])
    }

    play_from(step)

    // By the READ, the comparison has opened FILE, but hasn't read it.
    has_wrong_byte = change is :rewritten or (change is :replaced and step is not :read)
    expect reason(result_of(command))
      == if has_wrong_byte { "differs at byte 30, line 1" } else { "differs" }
  })
}

// ## Where the text differs

fn differs_at(place: Str, file: Str, server: Str) -> CommandResult {
  stderr = "{differs_message}\nat byte {place}\nfile:   {file}\nserver: {server}\n"
  CommandResult { exit_code: 1, stderr }
}

fn send_as_day(text: [u8]) -> CommandResult {
  desk().write_file("day.log", text)
  run_on_desk("send --name day --id mon day.log")
}

fn expect_second_send(first: Str, second: Str, expected: CommandResult) {
  with_desk(() => {
    expect send_as_day(first).exit_code == 0
    expect send_as_day(second) == expected
  })
}

const late = "hello, my parcel is late"

test "a word that differs is shown" {
  lost = "hello, my parcel is lost"
  expect_second_send(late, lost, differs_at("21, line 1", lost, late))
}

test "30 bytes are shown on each side of the wrong one, with its line" {
  text = "09:14 agent: hi\n09:15 customer: my parcel is late\n09:16 agent: so sorry about that\n"
  expected = differs_at(
    "46, line 2",
    "09:15 customer: my parcel is lost?09:16 agent: so sorry about",
    "09:15 customer: my parcel is late?09:16 agent: so sorry about",
  )
  expect_second_send(text, text.replace("late", "lost"), expected)
}

test "each byte that isn't printable ASCII is shown as a question mark" {
  expect_second_send("café\tok", "café\tno", differs_at("6, line 1", "caf???no", "caf???ok"))
}

test "a wrong byte that's a line feed belongs to the line that it ends" {
  expect_second_send("yes no\n", "yes\nno\n", differs_at("3, line 1", "yes?no?", "yes no?"))
}

test "quotes, backslashes and spaces at the ends are shown as they are" {
  (first, second) = (` "a" \n 'b' \ {~} `, ` "a" \t 'b' \ {~} `)
  expect_second_send(first, second, differs_at("6, line 1", second, first))
}

test "a byte that has changed on the server is shown" {
  with_desk(() => {
    expect send_as_day(late).exit_code == 0
    write_file(path_of("txt", "day"), "X{late[1..]}")
    expect send_as_day(late) == differs_at("0, line 1", late, "Xello, my parcel is late")
  })
}

test "a FILE that gains a line while its pieces are sent has no wrong byte to show" {
  with_played_server(send_chat, command => {
    play_until(:piece)
    write_file("chat.log", "{short_chat}\nagent: thanks\n")
    play_from(:piece)
    expect result_of(command) == CommandResult { exit_code: 1, stderr: "{differs_message}\n" }
  })
}

test "a FILE that's only touched while it's compared has no wrong byte to show" {
  with_played_server(send_chat, command => {
    play_until(:read)
    write_file("chat.log", short_chat)
    play_from(:read)
    expect result_of(command) == CommandResult { exit_code: 1, stderr: "{differs_message}\n" }
  })
}

test "a card near a wrong byte is hidden, whether both sides have it or only FILE" {
  (first, place, server) = each(
    (short_chat.replace("thx", "bye"), "30, line 1", masked_short_chat.replace("thx", "bye")),
    (short_chat.replace("-1111", "-1112"), "27, line 1", masked_short_chat),
    ("Use card 4111 1111 and that's all", "19, line 1", "Use card **** **** and that's all"),
  )
  expect_second_send(first, short_chat, differs_at(place, masked_short_chat, server))
}

test "a card that the server's text has left readable is hidden" {
  with_desk(() => {
    expect run_on_desk(send_chat) == sent(33)
    write_file(path_of("txt"), short_chat)
    expect run_on_desk(send_chat) == differs_at("9, line 1", masked_short_chat, masked_short_chat)
  })
}

test "a listed card is hidden if the server has other rules" {
  with_desk(() => {
    start(usual_settings + ["--min-digits", "4", "--check", "any"])
    expect send_as_day("pin 1234 at 9 ok").exit_code == 0
    expect send_as_day("pin 1234 at 9 no")
      == differs_at("14, line 1", "pin **** at 9 no", "pin **** at 9 ok")
  })
}

test "a card by the upload's own rules is hidden, even if the server has other flags by now" {
  (first, second) = ("axxxxxxxxxxxxxxxxxxxx", "b pay 501800000009 ok")
  with_desk(() => {
    has_flag = each(true, false)
    if has_flag { start(usual_settings + ["--min-digits", "12"]) }
    expect send_as_day(first).exit_code == 0
    if each(false, true) { start(usual_settings) }
    expect send_as_day(second)
      == differs_at("0, line 1", if has_flag { "b pay ************ ok" } else { second }, first)
  })
}

test "a card with no check digit is hidden if the server takes any" {
  first = "order 12 xxxxxxxxxxxxxxxxxxxxxxx"
  with_desk(() => {
    start(usual_settings + ["--check", "any"])
    expect send_as_day(first).exit_code == 0
    expect send_as_day("order 13 pay 6212 3456 7890 1234")
      == differs_at("7, line 1", "order 13 pay **** **** **** ****", first)
  })
}

test "whatever the flags, just the cards by the upload's rules or the usual ones are hidden" (
  parts: List<Part>,
  lengths: (Length, Length),
  check: cards.Check,
) {
  set_time_limit(120s)
  rules = Rules {
    ..model.usual_rules,
    min_digits: min(lengths.0, lengths.1),
    max_digits: max(lengths.0, lengths.1),
    check,
  }

  text = concat(["a", model.text_of(parts.first_items(30))])
  (by_own, by_usual) = (model.masked(text, rules), model.masked(text, model.usual_rules))
  shown = List.filled_by(min(text.size, 31), at => {
    if by_own[at] != text[at] {
      '*'
    } else if 32 <= text[at] <= 126 {
      by_usual[at]
    } else {
      u8('?')
    }
  })

  flags = "--min-digits {rules.min_digits} --max-digits {rules.max_digits} --check {check.name}"
  with_desk(() => {
    start(usual_settings + flags.words().map(word => copy word))
    expect send_as_day("x".repeat(text.size)).exit_code == 0
    start(usual_settings + ["--min-digits", "1", "--check", "any"])
    expect send_as_day(text) == differs_at("0, line 1", shown.utf8_lossy(), "x".repeat(shown.size))
  })
}

test "the token near a wrong byte is hidden" {
  hidden = "*".repeat(token.size)
  with_desk(() => {
    expect send_as_day("{token} ok").exit_code == 0
    desk().write_file("day.log", "{token} no")
    setting = "TOKEN='{token}{each("", "\r")}'"
    expect desk().run_command("{setting} send --name day --id mon day.log --to server:8090")
      == differs_at("24, line 1", "{hidden} no", "{hidden} ok")
  })
}

// Plays a server whose first text has a wrong byte, and ends before the rest of its line.
fn play_short_wrong_text() {
  play_until(:read)
  expect answer("TEXT 8\nUse cart\nOK\n") == "READ chat@7 8 25\n"
}

test "the rest of the server's line is read, even after short texts and some trouble" {
  with_played_server(send_chat, command => {
    play_short_wrong_text()
    expect answer("TEXT 2\n *\nOK\n") == "READ chat@7 10 23\n"
    _ = write_bytes("played", "ERR try_later\n", 1s)
    expect accept_again() == "READ chat@7 10 23\n"
    _ = answer("TEXT 23\n{masked_short_chat[10..]}\nOK\n")
    expect result_of(command)
      == differs_at("7, line 1", masked_short_chat, masked_short_chat.replace("card", "cart"))
  })
}

test "if the rest of the server's line can't be read, it ends early, and the text still differs" {
  (options, limit) = each(("", 6s), ("--wait 2", 3s))
  with_played_server("{send_chat} --out safe.txt {options}", command => {
    play_short_wrong_text()
    began = now()
    match each("close", "", "ERR unknown_upload\n", "nonsense\n", "TEXT 0\n\nOK\n") {
      "close" => close("played")
      reply => _ = answer(reply)
    }

    expect result_of(command) == differs_at("7, line 1", masked_short_chat, "Use cart")
    expect now() - began < limit and files_on(main_host()) == [("chat.log", short_chat)]
  })
}

test "a FILE that's cut just after a wrong byte still differs, and what's left of a card is hidden" {
  with_played_server(send_chat, command => {
    play_until(:finish)
    _ = answer("OK\n")
    write_file("chat.log", short_chat[..18])
    _ = answer("TEXT 18\nUse cart and horse\nOK\n")
    _ = answer("TEXT 15\n if it is late.\nOK\n")
    expect result_of(command)
      == differs_at("7, line 1", "Use card **** ****", "Use cart and horse if it is late.")
  })
}

// ## Copies

test "send saves the masked text and its positions, in place of any earlier files" {
  with_desk(() => {
    if each(false, true) { write_earlier_copies(desk()) }
    for size in [33, 0] {
      expect run_on_desk(save_chat) == sent(size)
      expect files_on(desk()) == saved_files()
    }

    desk().write_file("empty", "")
    expect run_on_desk("send --name none --out safe.txt empty")
      == printed("none: 0 bytes, 0 sent, 0 masked\n")
    expect desk().read_file("safe.txt") == "" and desk().read_file("safe.txt.positions") == ""
  })
}

test "if FILE has the token in it, so does COPY" {
  with_desk(() => {
    desk().write_file("chat.log", "{token} {short_chat}")
    expect run_on_desk(save_chat).exit_code == 0
    expect desk().read_file("safe.txt") == "{token} {masked_short_chat}"
  })
}

test "a file with a later time is another transcript, until the first is deleted" {
  with_desk(() => {
    expect run_on_desk(save_chat) == sent(33)
    set_modified("chat.log", 1799400000 + 86400)
    expect reason(run_on_desk(save_chat)) == "other_transcript"
    expect files_on(desk()) == saved_files() and read_file(path_of("txt")) == masked_short_chat
    expect run_on_desk("list") == printed("UPLOAD chat 33 0 1799400000\n")

    for _ in 0..2 { expect run_on_desk("delete --name chat") == printed("") }
    expect run_on_desk(save_chat) == sent(33)
  })
}

test "a text that's cut or changed on the server leaves the copies as they were" {
  (text, expected) = each(
    (masked_short_chat[..32], "damaged"),
    ("X{masked_short_chat[1..]}", "differs at byte 0, line 1"),
  )
  with_desk(() => {
    expect run_on_desk(save_chat) == sent(33)
    write_file(path_of("txt"), text)
    expect reason(run_on_desk(save_chat)) == expected
    expect files_on(desk()) == saved_files()
  })
}

test "copies that would replace FILE are refused before anything is opened" {
  arguments = each(
    "--out chat.log chat.log",
    "--out ./chat.log link",
    "--out link chat.log",
    "--out hard chat.log",
    "--out safe safe.positions",
    "--out b .b.af63df4c8601f1a5.saving~",
  )
  with_desk(() => {
    for path in ["safe.positions", ".b.af63df4c8601f1a5.saving~"] {
      desk().write_file(path, short_chat)
    }

    desk().run_function(() => {
      file_details.make_symlink("chat.log", "link")
      file_details.make_hard_link("chat.log", "hard")
    })

    before = files_on(desk())
    expect reason(run_on_desk("send --name chat {arguments}")) == "same_file"
    expect files_on(desk()) == before and run_on_desk("list") == printed("")
  })
}

test "a FILE that becomes a link to COPY during the upload isn't replaced either" {
  with_played_server("{send_chat} --out safe.txt", command => {
    play_until(:finish)
    main_host().run_function(() => {
      io.rename("chat.log", "safe.txt")
      file_details.make_symlink("safe.txt", "chat.log")
    })

    play_from(:finish)
    expect reason(result_of(command)) == "same_file" and read_file("safe.txt") == short_chat
  })
}

test "if either copy can't be saved, neither appears" {
  (folder, out) = each(("safe.txt", "safe.txt"), ("safe.txt.positions", "safe.txt"), ("a", "b/c"))
  with_desk(() => {
    desk().write_file("{folder}/kept", "")
    before = files_on(desk())
    expect reason(run_on_desk("send --name chat --out {out} chat.log")) == "cant_save"
    expect files_on(desk()) == before
  })
}

test "a send that's interrupted at any request leaves no draft" {
  with_played_server("{send_chat} --out safe.txt", command => {
    play_until(each(Step.all))
    command.signal(each(:int, :term, :hup))
    expect command.wait_for_exit(1s) is some(code) and code > 128 and command.stdout() == ""
    expect files_on(main_host()) == [("chat.log", short_chat)]
  })
}

fn copies_on_desk() -> (Text?, Text?) {
  (desk().read_file("safe.txt"), desk().read_file("safe.txt.positions"))
}

fn mondays_copies() -> (Text?, Text?) { ("Hi. {masked_card_line}", "MASKED 13 19\n") }

fn tuesdays_copies() -> (Text?, Text?) { (masked_card_line, "MASKED 9 19\n") }

const save_tuesday = "send --name tue --out safe.txt chat.log"

fn with_monday_saved(scenario: fn()) {
  with_desk(() => {
    desk().write_file("chat.log", "Hi. {card_line}")
    expect run_on_desk("send --name mon --out safe.txt chat.log").exit_code == 0
    expect copies_on_desk() == mondays_copies()
    desk().write_file("chat.log", card_line)
    scenario()
  })
}

test "a signal that comes once either copy has been replaced leaves both new" {
  with_monday_saved(() => {
    desk().set_disk_fault(:slow(1s))
    command = start_on_desk(save_tuesday)
    expect becomes_true(1m, () => copies_on_desk() != mondays_copies())
    command.signal(each(:int, :term, :hup))
    _ = result_of(command)
    expect copies_on_desk() == tuesdays_copies() and files_on(desk()).size == 3
  })
}

// Runs a command, and calls `interfere` just before one of the file operations that it or the
// server makes. The test runs once for each of them.
fn run_with_interference(arguments: Str, interfere: concurrent fn(HostProcess)) -> CommandResult {
  last = 150
  operation = each(1..=last)
  desk().pause(1s)
  command = start_on_desk(arguments)
  (result, interfered) =
    sim.pause_at_file_operation(operation, 1m, () => result_of(command), _ => interfere(command))
  if operation == 1 { expect interfered is not none }
  if operation == last { expect interfered is none }  // So no operation was left out.
  result
}

test "whenever signals come, and however slow the disk is, both copies are old or both are new" {
  set_time_limit(120s)
  signals: List<unix.SignalKind> = each([:term], [:hup], [:int, :int], [:quit], [:usr1])
  with_monday_saved(() => {
    desk().set_disk_fault(:slow(3s))
    result = run_with_interference(save_tuesday, command => {
      for signal in signals {
        command.signal(signal)
        wait(300ms)
      }
    })

    expect copies_on_desk() == tuesdays_copies()
      or (result.exit_code > 128 and copies_on_desk() == mondays_copies())
  })
}

// ## Reasons

test "a FILE that's renamed while its pieces are sent is unreadable, with or without --out" {
  with_played_server("{send_chat} {each("", "--out safe.txt")}", command => {
    play_until(:piece)
    main_host().run_function(() => io.rename("chat.log", "chat.log.1"))
    play_from(:piece)
    expect reason(result_of(command)) == "unreadable"
    expect files_on(main_host()) == [("chat.log.1", short_chat)]
  })
}

test "Ctrl-C while COPY is being synced doesn't blame its folder" {
  with_monday_saved(() => {
    desk().set_disk_fault(:slow(2s))
    command = start_on_desk(save_tuesday)
    wait(1s)
    command.signal(:int)
    expect result_of(command).stderr == interrupted_message and copies_on_desk() == mondays_copies()
  })
}

test "whenever a signal stops a command, it says interrupted and leaves no draft" {
  set_time_limit(120s)
  arguments = each(save_tuesday, "send --name tue chat.log", "delete --name mon")
  with_monday_saved(() => {
    result = run_with_interference(arguments, command => {
      command.signal(:int)
      wait(100ms)
    })

    expect files_on(desk()).size == 3
    if result.exit_code != 0 {
      expect result == CommandResult { exit_code: 130, stderr: interrupted_message }
    }
  })
}

test "whenever FILE goes away or can't be reached, it's FILE that's blamed" {
  set_time_limit(120s)
  is_removed = each(true, false)
  with_desk(() => {
    desk().write_file("logs/chat.log", short_chat)
    write_earlier_copies(desk())
    result = run_with_interference("send --name chat --out safe.txt logs/chat.log", _ => {
      desk().edit_disk(disk => {
        if is_removed {
          _ = disk.files.swap_remove("logs/chat.log")
        } else {
          disk.denied.push("logs/chat.log")
        }
      })
    })

    // A FILE that goes while it's being compared has changed.
    if result.exit_code != 0 {
      expect reason(result) == "unreadable" or (is_removed and reason(result) == "differs")
      expect copies_on_desk() == ("earlier", "earlier")
    }
  })
}

// ## A FILE on the server's machine

fn run_beside_server(arguments: Str) -> CommandResult {
  scenarios.run_command("TOKEN={token} {arguments} --to 127.0.0.1:8090")
}

test "a FILE that's where the server would keep that upload is refused, and stays as it was" {
  path = path_of(each("txt", "marks", "positions"), "own")
  with_desk(() => {
    write_file(path, card_line)
    result = run_beside_server("send --name own {each("", "--out safe.txt")} {path}")
    expect read_file(path) == card_line and reason(result) == "same_file"
    expect run_on_desk("list") == printed("") and read_file("safe.txt") is none
  })
}

test "a FILE in a folder that only has a similar name is sent" {
  path = "home/transcripts/ann/own.txt"
  with_desk(() => {
    write_file(path, card_line)
    expect run_beside_server("send --name own {path}")
      == printed("own: 34 bytes, 34 sent, 1 masked\n")
    expect read_file(path) == card_line
  })
}

// How FILE's path leads to a file.
type Route = direct | link_to_it | link_from_it | hard_link | linked_folder

// Moves or links the file at `path` to suit the route, and returns FILE's path.
fn lay_route(route: Route, folder: Str, name: Str) -> Text {
  path = system.any_path("{folder}/{name}")
  main_host().run_function(() => match route {
    :direct => {}
    :link_to_it => file_details.make_symlink(path, "mine")
    :link_from_it => {
      io.rename(path, system.any_path("{folder}/original"))
      file_details.make_symlink("original", path)
    }
    :hard_link => file_details.make_hard_link(path, "mine")
    :linked_folder => file_details.make_symlink(system.any_path(folder), "mine")
  })

  match route {
    :direct | :link_from_it => "{folder}/{name}"
    :link_to_it | :hard_link => "mine"
    :linked_folder => "mine/{name}"
  }
}

test "no FILE in the server's folder changes, and just those of the upload itself are refused" {
  set_time_limit(120s)
  name = each("own.txt", "own.marks", "own.positions", "own.draft", "own.log", "other.txt")
  user = each("ann", "bo")
  with_desk(() => {
    if each(false, true) { _ = by_protocol("OPEN own 34 mon\n") }
    write_file("{folder_of(user)}/{name}", card_line)
    path = lay_route(each(Route.all), folder_of(user), name)
    before = (by_protocol("LIST\n"), upload_files())

    result = run_beside_server("send --name own --id mon {path}")
    expect main_host().run_function(() => io.read(system.any_path(path))) == card_line
    if user == "ann" and name is not "own.log" | "other.txt" {
      expect reason(result) == "same_file"
      expect (by_protocol("LIST\n"), upload_files()) == before
    } else {
      expect result == printed("own: 34 bytes, 34 sent, 1 masked\n")
    }
  })
}

// ## Late requests

// A command that reaches the real server through the test, which passes on a request at a time.
// It runs on the server's machine, since only that one can connect to the test.
type Proxied { command: HostProcess, port: net.Port, held: Text = "", connections: Int = 0 }

// Holds the command's first request after it has signed in.
fn Proxied.new(arguments: Str, port: net.Port = 9001) -> Proxied {
  listen_at("from {port}", port)
  command = scenarios.start_command("TOKEN={token} {arguments} --to 127.0.0.1:{port}")
  var proxied = Proxied { command, port }
  proxied.sign_in()
  proxied
}

fn Proxied.to_server(self) -> Text { "to the server {@port}-{@connections}" }

fn Proxied.sign_in(edit self) {
  @held = write_bytes("from {@port}", "", 5s).bytes().utf8_lossy()
  expect @held == "AUTH {token}\n"
  @pass()
}

// Lets the held request and its reply through, and holds the next request if there is one.
fn Proxied.pass(edit self) {
  reply = write_bytes(@to_server(), @held, 5s).bytes()
  @held = write_bytes("from {@port}", reply, 5s).bytes().utf8_lossy()
}

fn Proxied.pass_until(edit self, verb: Str) {
  while not @held.starts_with(verb) {
    expect @held != ""
    @pass()
  }
}

fn Proxied.pass_all(edit self) -> CommandResult {
  while @held != "" { @pass() }
  result_of(@command)
}

// A request that's still on its way to the server.
data Stalled { connection: Text, request: Text }

fn Stalled.arrive(self) { expect write_bytes(@connection, @request, 5s).bytes() != "" }

// Has the command connect again, with the held request unanswered.
fn Proxied.stall(edit self) -> Stalled {
  stalled = Stalled { connection: @to_server(), request: @held }
  @connections += 1
  listen_at("from {@port}", @port)
  @sign_in()
  stalled
}

test "a piece that's delayed until its upload is deleted doesn't go into the next one" {
  with_desk(() => {
    write_file("mon.log", "Hello, agent.")
    write_file("tue.log", card_line)
    var first = Proxied("send --name chat --id mon mon.log")
    first.pass_until("PIECE")
    expect run_on_desk("delete --name chat") == printed("")
    var second = Proxied("send --name chat --id tue tue.log", port: 9002)
    second.pass_until("PIECE")

    expect reason(first.pass_all()) == "unknown_upload"
    expect second.pass_all() == printed("chat: 34 bytes, 34 sent, 1 masked\n")
    expect read_file(path_of("txt")) == masked_card_line
  })
}

test "a delete's stalled request doesn't remove the upload that's sent after the delete" {
  with_desk(() => {
    desk().write_file("a.log", card_line)
    send_a = "send --name a --id mon a.log"
    expect run_on_desk(send_a) == printed("a: 34 bytes, 34 sent, 1 masked\n")
    files = upload_files()

    var delete = Proxied("delete --name a")
    delete.pass_until("DELETE")
    stalled = delete.stall()
    expect delete.pass_all() == printed("")
    expect run_on_desk(send_a) == printed("a: 34 bytes, 34 sent, 1 masked\n")

    stalled.arrive()
    expect run_on_desk("list") == printed("UPLOAD a 34 0 mon\n") and upload_files() == files
    expect run_on_desk("delete --name a") == printed("") and upload_files() == []
  })
}

// What a command does while one of its requests is on its way, and its upload is replaced.
type Meanwhile = waits | connects_again | has_ended

test "whichever request is late, a later upload with the same name, size and id stays as it is" {
  set_time_limit(120s)
  arguments = each(send_chat, "delete --name chat")
  requests_passed = each(0..Step.all.size)
  meanwhile = each(Meanwhile.all)
  later_size = each(0, 5, 33)
  with_desk(() => {
    write_file("chat.log", short_chat)
    _ = by_protocol("OPEN chat 33 mon\n")
    var proxied = Proxied(arguments)
    for _ in 0..requests_passed { proxied.pass() }

    // Until a command has had an answer, it's no different from one that's started later.
    if proxied.held == "" or (requests_passed == 0 and meanwhile is not :has_ended) { return }

    var stalled: Stalled? = none
    if meanwhile is :has_ended {
      stalled = proxied.stall()
      expect proxied.pass_all().exit_code == 0
    }

    _ = by_protocol("DELETE chat\n")
    _ = by_protocol("OPEN chat 33 mon\n")
    if later_size > 0 {
      expect by_protocol(piece_request(0, short_chat[..later_size])) == "OK\nOK\n"
    }

    before = (by_protocol("LIST\n"), upload_files())

    if meanwhile is :connects_again { stalled = proxied.stall() }
    result = proxied.pass_all()
    stalled?.arrive()
    expect (by_protocol("LIST\n"), upload_files()) == before
    if arguments == send_chat and meanwhile is not :has_ended {
      expect reason(result) == "unknown_upload"
    } else {
      expect result.exit_code == 0
    }
  })
}

// ## Trouble

test "a command waits for a server that's down" {
  with_desk(() => {
    _ = by_protocol("OPEN chat 5\n")
    kill()
    command = start_on_desk("list")
    wait(4m)
    start(usual_settings)
    expect result_of(command) == printed("UPLOAD chat 5 5\n")
  })
}

test "with nothing listening, a command gives up after its wait" {
  (arguments, limit) = each(("list --wait 2", 2s), ("delete --name chat", 300s))
  with_desk(() => {
    kill()
    began = now()
    result = run_on_desk(arguments)
    expect reason(result) == "gave_up" and result.stderr.contains("unreachable")
    expect limit <= now() - began < limit + 200ms
  })
}

test "a list that's cut off, put off or left hanging is asked for again, and printed once" {
  with_played_server("list", command => {
    expect answer("OK\n") == "LIST\n"
    (ending, is_kept_open) = each(("UPLOAD b 5", false), ("ERR try_later\n", true), ("", true))
    reply = write_bytes("played", "UPLOAD a 5 5\n{ending}", if is_kept_open { 20s } else { 1s })
    expect reply.is_closed() == is_kept_open
    expect accept_again() == "LIST\n"
    _ = answer("UPLOAD a 5 4\nOK\n")
    expect result_of(command) == printed("UPLOAD a 5 4\n")
  })
}

test "a server that's always slow gets longer to answer each time" {
  with_played_server("delete --name chat", command => {
    expect answer("OK\n") == "TAG chat\n"
    expect answer("TAG 7\nOK\n") == "DELETE chat@7\n"
    expect write_bytes("played", "", 25s).is_closed()
    expect accept_again() == "DELETE chat@7\n"
    wait(25s)
    _ = answer("OK\n")
    expect result_of(command) == printed("")
  })
}

test "a reply that never ends isn't progress" {
  with_played_server("list --wait 5", command => {
    _ = answer("OK\n")
    for number in 0..6 { _ = answer("UPLOAD a{number} 5 5\n") }
    expect command.exit_code() is not none
    expect reason(result_of(command)) == "gave_up" and command.stderr().contains("silent")
  })
}

test "a refusal or a reply that makes no sense ends a command at once, and isn't quoted" {
  (reply, expected) = each(
    ("ERR bad_request\n", "bad_request"),
    ("ERR too_many_uploads\n", "too_many_uploads"),
    ("ERR {token}\n", "bad_reply"),
    ("4111 1111 1111 1111\n", "bad_reply"),
    ("UPLOAD a 5 6\nOK\n", "bad_reply"),
    ("UPLOAD b 5 5\nUPLOAD a 5 5\nOK\n", "bad_reply"),
    ("x".repeat(600), "bad_reply"),
  )
  with_played_server("list", command => {
    _ = answer("OK\n")
    _ = answer(reply)
    expect command.exit_code() is not none
    expect reason(result_of(command)) == expected
  })
}

test "send gives up on a server that never answers, or that puts off or spoils every piece" {
  (reply, trouble) =
    each(("", "silent"), ("ERR try_later\n", "try_later"), ("ERR checksum\n", "checksum"))
  with_played_server("{send_chat} --wait 2", command => {
    began = now()
    if reply != "" {
      play_until(:piece)
      while command.exit_code() is none {
        _ = answer(reply)
        listen_at("played", 8090)
        if answer("") != "" and answer("OK\n") != "" { _ = answer("NEED 0 33\nOK\n") }
      }
    }

    result = result_of(command)
    expect reason(result) == "gave_up" and result.stderr.contains("trouble was {trouble}")
    expect 1800ms <= now() - began < 4s
  })
}

test "after trouble at any request, send resumes where it can" {
  step = each(Step.all)
  reply = each(
    "ERR try_later\n",
    if step is :piece { "ERR checksum\n" } else { "ERR incomplete\n" },
    "O",
    "",
  )
  with_played_server("{send_chat} --out safe.txt", command => {
    play_until(step)
    _ = write_bytes("played", reply, if reply == "O" { 100ms } else { 20s })
    if step is :piece | :finish {
      expect accept_again() == usual_request(:reopen)
      expect answer("NEED 0 33\nOK\n") == usual_request(:piece)
      play_from(:piece)
    } else {
      expect accept_again() == usual_request(step)
      play_from(step)
    }

    // The played server asks for the piece again, even if it had accepted it.
    expect result_of(command) == sent(if step is :finish { 66 } else { 33 })
    expect files_on(main_host()) == saved_files()
  })
}

test "each piece that's accepted and each text that's read back starts the wait again" {
  with_played_server("{send_chat} --wait 2", command => {
    play_until(:begin)
    _ = answer("{heading}NEED 0 1\nNEED 2 1\nNEED 4 1\nOK\n")
    var replies: List<Text> = ["OK\n", "OK\n", "OK\n"]
    for index in 0..3 {
      replies.push("TEXT 11\n{masked_short_chat[11 * index..11 * index + 11]}\nOK\n")
    }

    for reply in replies {
      wait(1500ms)
      if answer(reply) == "FINISH chat@7\n" { _ = answer("MASKED 9 19\nOK\n") }
    }

    _ = answer("OK\n")
    expect result_of(command) == sent(3)
  })
}

test "send gives up on a server whose disk stays full, and carries on when it's run again" {
  with_desk(() => {
    _ = by_protocol("OPEN chat 33 mon\n")
    main_host().set_disk_fault(:full)
    began = now()
    result = run_on_desk("{send_chat} --wait 2")
    expect reason(result) == "gave_up" and result.stderr.contains("try_later")
    expect 2s <= now() - began < 2200ms

    main_host().set_disk_fault(:ok)
    expect run_on_desk(send_chat) == sent(33)
  })
}

test "several sends of one file can run at once" {
  with_desk(() => {
    results = simulate(only: [], () => tasks.map_index(3, _ => run_on_desk(save_chat)))
    for result in results { expect result == sent(33) or result == sent(0) }
    expect results.has(sent(33)) and files_on(desk()) == saved_files()
  })
}

test "of two files that are sent at once with one name and id, only the server's succeeds" {
  texts = [short_chat, "Use code 4111 1111 1111-1112, thx"]
  with_desk(() => {
    for index, text in texts { desk().write_file("{index}.log", text) }
    results = simulate(only: [], () => tasks.map_index(2, index => {
      run_on_desk("send --name chat --id mon --out {index}.txt {index}.log")
    }))

    winner = if read_file(path_of("txt")) == masked_short_chat { 0 } else { 1 }
    expect results[winner].exit_code == 0
    expect desk().read_file("{winner}.txt") == read_file(path_of("txt"))
    expect reason(results[1 - winner]) is "conflict" | "differs at byte 5, line 1"
    expect desk().read_file("{1 - winner}.txt") is none
  })
}

// This runs many times, with a crash, a power loss or a bad disk on either machine at each step.
test "whatever fails, each copy is the old one or the new, and running send again completes it" {
  set_time_limit(120s)
  with_desk(() => {
    write_earlier_copies(desk())
    arguments = "{save_chat} --id mon"  // A power loss takes away the time that the test gave FILE.

    // The files are counted as the command ends, since a later power cut can undo a removal.
    (result, file_count) = simulate(() => (run_on_desk(arguments), files_on(desk()).size))

    text = desk().read_file("safe.txt")
    positions = desk().read_file("safe.txt.positions")
    is_new = text == masked_short_chat and positions == "MASKED 9 19\n"
    if result.exit_code == 0 {
      expect is_new
    } else {
      expect result.stdout == ""
      expect is_new or (text == "earlier" and positions is some("earlier" | "MASKED 9 19\n"))

      // A draft only stays if the command was killed or the disk wouldn't remove it.
      is_stuck = Disk.unlink.calls.any(call => call.result is :failed(why) and why is not :missing)
      if result.exit_code != 137 and not is_stuck { expect file_count == 3 }
    }

    expect run_on_desk(arguments).exit_code == 0
    expect files_on(desk()) == saved_files()
  })
}

test "send writes no card's digit and no token, even if the server's text has lost its masks" {
  with_desk(() => {
    expect run_on_desk(save_chat) == sent(33)
    write_file(path_of("txt"), short_chat)
    expect reason(run_on_desk(save_chat)) == "differs at byte 9, line 1"

    writes = Disk.write_at.calls.map(write => write.args.data.utf8_lossy())
    expect writes.count(data => data.contains(masked_short_chat)) == 2  // The server's, and COPY's.
    expect not writes.any(data => data.contains("1111") or data.contains(token))
  })
}
