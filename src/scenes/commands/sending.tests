// What send uploads, and which files and replies it refuses.
import file_details
import io
import system
import tasks
import server/scenarios {
  CommandResult, kill, main_host, read_file, remove_file, start, wait, write_file,
}
import ../common {
  card_line, files_on, folder_of, masked_short_chat, path_of, piece_request, short_chat, token,
  upload_files, usual_settings, wide_card_line,
}
import ../desk {
  by_protocol, desk, now, printed, reason, result_of, run_on_desk, save_chat, saved_files,
  send_chat, sent, start_on_desk, with_desk,
}
import ../played_server {
  Step, accept_again, answer, heading, play_after, play_from, play_until, tagged_piece,
  usual_request, with_played_server,
}

with scenarios

// ## Sending

test "send uploads a file once, with its modification time as the id" {
  with_desk(() => {
    expect run_on_desk("send --name chat chat.log") == sent(33)
    expect read_file(path_of("txt")) == masked_short_chat
    expect run_on_desk("send --name chat chat.log") == sent(0)
    expect run_on_desk("list") == printed("UPLOAD chat 33 0 1799400000\n")
  })
}

test "send carries on with an upload, and sends again what a restart lost" {
  (has_restarted, size) = each((false, 17), (true, 23))
  with_desk(() => {
    _ = by_protocol(concat(["OPEN chat 33 mon\n", piece_request(0, short_chat[..16])]))
    if has_restarted { start(usual_settings) }
    expect run_on_desk(send_chat) == sent(size)
  })
}

test "another file that's sent with the same name, size and id differs" {
  with_desk(() => {
    send_day = "send --name day --id mon day.log"
    desk().write_file("day.log", "pay 4111 1111 1111 1112 ok")
    expect run_on_desk(send_day) == printed("day: 26 bytes, 26 sent, 0 masked\n")
    desk().write_file("day.log", "pay 4111 1111 1111 1111 ok")
    before = files_on(desk())
    expect reason(run_on_desk("{send_day} --out safe.txt")) == "differs at byte 22, line 1"
    expect files_on(desk()) == before
    expect run_on_desk("list") == printed("UPLOAD day 26 0 mon\n")
  })
}

test "a file that only differs in masked digits has the same masked text, so it passes" {
  with_desk(() => {
    expect run_on_desk(send_chat) == sent(33)
    desk().write_file("chat.log", "Use card 5555 5555 5555-4444, thx")
    expect run_on_desk(send_chat) == sent(0)
  })
}

test "a file that's missing, a folder or UTF-16 is refused before anything is opened" {
  (file, expected) = each(
    ("missing", "unreadable"),
    (".", "unreadable"),
    ("/dev/null", "unreadable"),
    ("little", "utf16"),
    ("big", "utf16"),
  )
  with_desk(() => {
    desk()
      .write_file("little", concat([[0xff, 0xfe], short_chat.bytes.flat_map(byte => [byte, 0])]))
    desk().write_file("big", [0xfe, 0xff])
    expect reason(run_on_desk("send --name chat {file}")) == expected
    expect run_on_desk("list") == printed("")
  })
}

test "UTF-16 is refused at once, even if the server is down" {
  with_desk(() => {
    kill()
    desk().write_file("chat.log", wide_card_line)
    began = now()
    expect reason(run_on_desk(send_chat)) == "utf16" and now() - began < 1s
  })
}

test "a FILE that becomes UTF-16 while the server is down is refused before anything is opened" {
  with_desk(() => {
    kill()
    desk().write_file("chat.log", card_line)
    command = start_on_desk(send_chat)
    wait(10s)
    desk().write_file("chat.log", wide_card_line)
    start(usual_settings)
    expect reason(result_of(command)) == "utf16" and run_on_desk("list") == printed("")
  })
}

test "a FILE that becomes UTF-16 during some trouble is refused before the upload is resumed" {
  with_played_server(send_chat, command => {
    play_until(:piece)
    write_file("chat.log", wide_card_line[..short_chat.size])
    _ = answer("ERR try_later\n")
    expect accept_again() == "" and reason(result_of(command)) == "utf16"
  })
}

test "send gives FINISH just what it asks for, and reads on from a short text" {
  with_played_server(send_chat, command => {
    play_until(:finish)
    expect answer("NEED 9 4\nNEED 14 2\nERR incomplete\n") == tagged_piece(9, "4111")
    expect answer("OK\n") == tagged_piece(14, "11")
    expect answer("OK\n") == "FINISH chat@7\n"
    expect answer("MASKED 9 19\nOK\n") == "READ chat@7 0 33\n"
    expect answer("TEXT 11\n{masked_short_chat[..11]}\nOK\n") == "READ chat@7 11 22\n"
    expect answer("TEXT 22\n{masked_short_chat[11..]}\nOK\n") == usual_request(:reopen)
    _ = answer("OK\n")
    expect result_of(command) == sent(39)
  })
}

test "send fails at once if a reply is a refusal, makes no sense or doesn't fit FILE" {
  (step, reply, expected) = each(
    (Step.begin, "ERR other_size\n", "other_size"),
    (:begin, "NEED 0 33\nOK\n", "bad_reply"),
    (:begin, "OK\n", "bad_reply"),
    (:begin, "TAG x\nOK\n", "bad_reply"),
    (:begin, "TAG 7\nOK\n", "bad_reply"),
    (:begin, "TAG 7\nRULES 13 20 luhn wide\nOK\n", "bad_reply"),
    (:begin, "TAG 7\nRULES 13 19 luhn tabs\nOK\n", "bad_reply"),
    (:begin, "{heading}NEED 0 34\nOK\n", "bad_reply"),
    (:begin, "{heading}NEED 0 0\nOK\n", "bad_reply"),
    (:begin, "{heading}NEED 0 9\nNEED 8 25\nOK\n", "bad_reply"),
    (:begin, "{heading}NEED 17179869184 1\nOK\n", "bad_reply"),
    (:piece, "ERR conflict\n", "conflict"),
    (:piece, "NEED 0 33\nOK\n", "bad_reply"),
    (:finish, "ERR checksum\n", "checksum"),
    (:finish, "NEED 0 33\nOK\n", "bad_reply"),
    (:finish, "MASKED 9 19\nERR incomplete\n", "bad_reply"),
    (:finish, "MASKED 9 25\nOK\n", "bad_reply"),
    (:finish, "MASKED 19 9\nMASKED 9 9\nOK\n", "bad_reply"),
    (:finish, "MASKED 9 18\nOK\n", "differs at byte 27, line 1"),
    (:finish, "OK\n", "differs at byte 9, line 1"),
    (:read, "ERR unknown_upload\n", "unknown_upload"),
    (:read, "OK\n", "bad_reply"),
    (:read, "TEXT 34\n{masked_short_chat}!\nOK\n", "bad_reply"),
    (:read, "TEXT 32\n{masked_short_chat}\nOK\n", "bad_reply"),
    (:read, "TEXT 33\n{short_chat}\nOK\n", "differs at byte 9, line 1"),
    (:read, "TEXT 0\n\nOK\n", "differs"),
    (:reopen, "ERR other_size\n", "other_size"),
    (:reopen, "NEED 0 33\nOK\n", "differs"),
  )
  with_played_server("{send_chat} --out safe.txt", command => {
    play_until(step)
    if answer(reply) != "" { play_after(step) }
    expect command.exit_code() is not none
    expect reason(result_of(command)) == expected
    expect files_on(main_host()) == [("chat.log", short_chat)]
  })
}

type Change = rewritten | replaced | grown | cut

test "a FILE that changes while it's sent or read back differs" {
  with_played_server(send_chat, command => {
    step = each(Step.piece, :finish, :read)
    play_until(step)
    change = each(Change.all)
    match change {
      :rewritten => write_file("chat.log", short_chat.replace("thx", "bye"))
      :replaced => {
        remove_file("chat.log")
        write_file("chat.log", short_chat.replace("thx", "bye"))
      }
      :grown => write_file("chat.log", "{short_chat}!")
      :cut => write_file("chat.log", short_chat[..32])
    }

    play_from(step)

    // By the READ, the comparison has opened FILE, but hasn't read it.
    has_wrong_byte = change is :rewritten or (change is :replaced and step is not :read)
    expect reason(result_of(command))
      == if has_wrong_byte { "differs at byte 30, line 1" } else { "differs" }
  })
}

// ## A FILE on the server's machine

fn run_beside_server(arguments: Str) -> CommandResult {
  scenarios.run_command("TOKEN={token} {arguments} --to 127.0.0.1:8090")
}

test "a FILE that's where the server would keep that upload is refused, and stays as it was" {
  path = path_of(each("txt", "marks", "positions"), "own")
  with_desk(() => {
    write_file(path, card_line)
    result = run_beside_server("send --name own {each("", "--out safe.txt")} {path}")
    expect read_file(path) == card_line and reason(result) == "same_file"
    expect run_on_desk("list") == printed("") and read_file("safe.txt") is none
  })
}

test "a FILE in a folder that only has a similar name is sent" {
  path = "home/transcripts/ann/own.txt"
  with_desk(() => {
    write_file(path, card_line)
    expect run_beside_server("send --name own {path}")
      == printed("own: 34 bytes, 34 sent, 1 masked\n")
    expect read_file(path) == card_line
  })
}

// How FILE's path leads to a file.
type Route = direct | link_to_it | link_from_it | hard_link | linked_folder

// Moves or links the file at `path` to suit the route, and returns FILE's path.
fn lay_route(route: Route, folder: Str, name: Str) -> Text {
  path = system.any_path("{folder}/{name}")
  main_host().run_function(() => match route {
    :direct => {}
    :link_to_it => file_details.make_symlink(path, "mine")
    :link_from_it => {
      io.rename(path, system.any_path("{folder}/original"))
      file_details.make_symlink("original", path)
    }
    :hard_link => file_details.make_hard_link(path, "mine")
    :linked_folder => file_details.make_symlink(system.any_path(folder), "mine")
  })

  match route {
    :direct | :link_from_it => "{folder}/{name}"
    :link_to_it | :hard_link => "mine"
    :linked_folder => "mine/{name}"
  }
}

test "no FILE in the server's folder changes, and just those of the upload itself are refused" {
  set_time_limit(120s)
  name = each("own.txt", "own.marks", "own.positions", "own.draft", "own.log", "other.txt")
  user = each("ann", "bo")
  with_desk(() => {
    if each(false, true) { _ = by_protocol("OPEN own 34 mon\n") }
    write_file("{folder_of(user)}/{name}", card_line)
    path = lay_route(each(Route.all), folder_of(user), name)
    before = (by_protocol("LIST\n"), upload_files())

    result = run_beside_server("send --name own --id mon {path}")
    expect main_host().run_function(() => io.read(system.any_path(path))) == card_line
    if user == "ann" and name is not "own.log" | "other.txt" {
      expect reason(result) == "same_file"
      expect (by_protocol("LIST\n"), upload_files()) == before
    } else {
      expect result == printed("own: 34 bytes, 34 sent, 1 masked\n")
    }
  })
}

// ## Several at once

test "several sends of one file can run at once" {
  with_desk(() => {
    results = simulate(only: [], () => tasks.map_index(3, _ => run_on_desk(save_chat)))
    for result in results { expect result == sent(33) or result == sent(0) }
    expect results.has(sent(33)) and files_on(desk()) == saved_files()
  })
}

test "of two files that are sent at once with one name and id, only the server's succeeds" {
  texts = [short_chat, "Use code 4111 1111 1111-1112, thx"]
  with_desk(() => {
    for index, text in texts { desk().write_file("{index}.log", text) }
    results = simulate(only: [], () => tasks.map_index(2, index => {
      run_on_desk("send --name chat --id mon --out {index}.txt {index}.log")
    }))

    winner = if read_file(path_of("txt")) == masked_short_chat { 0 } else { 1 }
    expect results[winner].exit_code == 0
    expect desk().read_file("{winner}.txt") == read_file(path_of("txt"))
    expect reason(results[1 - winner]) is "conflict" | "differs at byte 5, line 1"
    expect desk().read_file("{1 - winner}.txt") is none
  })
}
