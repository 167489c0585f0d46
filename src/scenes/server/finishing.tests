// What FINISH lists, and when it refuses.
import tasks
import server/scenarios {
  read_file, read_file_bytes, remove_file, set_disk_fault, wait, write_file,
}
import ../../model
import ../by_hand {
  file, file_bytes, finish, open, restart, resume, send, send_piece, sign_in, upload_anew,
  with_chat,
}
import ../common { anns_file_names, chat, path_of, payment, with_server }

with scenarios

// ## Finishing

test "an upload is finished with a list of positions, once nothing is needed" {
  with_chat(() => {
    expect send_piece(chat, 5, 20) == "OK\n"
    expect finish() == "NEED 0 5\nNEED 20 18\nERR incomplete\n"
    expect read_file(path_of("positions")) is none

    expect send_piece(chat, 0, 38) == "OK\n"
    for _ in 0..2 { expect finish() == "MASKED 9 19\nOK\n" }
    expect read_file(path_of("positions")) == "MASKED 9 19\n"
  })
}

test "an empty transcript is finished at once" {
  with_server(() => {
    sign_in("a")
    expect open("") == "OK\n"
    expect finish() == "OK\n"
    expect file() == ""
  })
}

test "cards can begin and end a transcript, and its own asterisks aren't listed" {
  with_server(() => {
    text = "4111111111111111 ****** 5555555555554444"
    sign_in("a")
    _ = open(text)
    expect send_piece(text, 0, 40) == "OK\n"
    expect finish() == "MASKED 0 16\nMASKED 24 16\nOK\n"
  })
}

test "an upload keeps the rules that it was opened with" {
  flags: List<Text> = ["--min-digits", "4", "--max-digits", "5", "--check", "any"]
  with_server(flags, () => {
    text = "123, 1234, 12-345, 123456"
    sign_in("a")
    _ = open(text)
    restart(["--min-digits", "5"])
    expect send_piece(text, 0, 25) == "OK\n"
    expect file() == "123, ****, **-***, 123456"
  })
}

test "a UTF-16 transcript is refused once all of it has come, and UTF-8's mark does no harm" {
  with_server(() => {
    text = concat([[0xff, 0xfe], payment.bytes.flat_map(byte => [byte, 0])])
    sign_in("a")
    _ = open(text)
    expect send_piece(text, 1, 54) == "OK\n"
    expect finish() == "NEED 0 1\nERR incomplete\n"
    expect resume(text) == "ERR utf16\n"
    expect anns_file_names() == ["chat.marks", "chat.txt"]

    expect upload_anew("\u{feff}{payment}") == "MASKED 7 19\nOK\n"
  })
}

test "just the first two bytes say whether a transcript is UTF-16" {
  with_server(() => {
    sign_in("a")
    choices: List<[u8]> = [[], [0xff], [0xfe], [0], [0xff, 0xfe]]
    text = concat([choices[each(0..4)], choices[each(0..5)], each("", payment)])
    ending = model.ending(text, model.usual_rules)
    expect resume(text) == ending
    expect anns_file_names().has("chat.positions") == ending.ends_with("OK\n")
  })
}

// ## Damaged files

test "an upload whose file is cut or removed can't be finished, but can be deleted" {
  with_server(() => {
    sign_in("a")
    expect resume(payment) == "MASKED 4 19\nOK\n"
    match each(0..3) {
      0 => write_file(path_of("marks"), "")
      1 => remove_file(path_of("txt"))
      else => write_file(path_of("txt"), file_bytes()[..25])
    }

    expect finish() == "ERR damaged\n"
    expect read_file(path_of("positions")) == "MASKED 4 19\n"
    expect send("a", "DELETE chat\n") == "OK\n"
    expect anns_file_names() == []
  })
}

type Damage = removed | emptied | cut | grown

// Returns whether that changed the file.
fn damage_file(kind: Str, damage: Damage) -> Bool {
  bytes = read_file_bytes(path_of(kind)) else panic("there's no file")
  match damage {
    :removed => remove_file(path_of(kind))
    :emptied => write_file(path_of(kind), "")
    :cut => write_file(path_of(kind), bytes[..max(bytes.size - 1, 0)])
    :grown => write_file(path_of(kind), concat([bytes, [0]]))
  }

  read_file_bytes(path_of(kind)) != bytes
}

test "FINISH says damaged exactly if a file is missing or has another length, and saves nothing" {
  set_time_limit(120s)
  texts: List<[u8]> = ["", "4111111111111111", payment, [0xff, 0xfe, '4', 0]]
  text = texts[each(0..4)]
  with_server(() => {
    sign_in("a")
    _ = open(text)
    if text.size > 0 { expect send_piece(text, 0, text.size) == "OK\n" }
    if each(false, true) { _ = finish() }
    if damage_file(each("txt", "marks"), each(Damage.all)) {
      before = (anns_file_names(), read_file(path_of("positions")))
      expect resume(text) == "ERR damaged\n"
      expect (anns_file_names(), read_file(path_of("positions"))) == before
    } else {
      expect finish() == "OK\n"
    }

    expect upload_anew(payment) == "MASKED 4 19\nOK\n"
  })
}

test "a damaged upload is incomplete first, and no piece makes its file seem whole again" {
  with_chat(() => {
    expect send_piece(chat, 0, 30) == "OK\n"
    expect damage_file(each("txt", "marks"), each(Damage.removed, :emptied, :cut))
    expect send_piece(chat, 30, 38) == "ERR try_later\n"
    expect finish() == "NEED 30 8\nERR incomplete\n"
  })
}

test "a file that's cut while FINISH writes its list is noticed too" {
  with_server(() => {
    sign_in("a")
    _ = open(payment)
    expect send_piece(payment, 0, 26) == "OK\n"
    kind = each("txt", "marks")
    set_disk_fault(:slow(1s))
    (reply, _) = tasks.all(
      () => send("a", "FINISH chat\n"),
      () => {
        wait(500ms)
        expect anns_file_names().has("chat.draft") and damage_file(kind, :emptied)
      },
    )

    expect reply == "ERR damaged\n"
    expect anns_file_names() == ["chat.marks", "chat.txt"]
  })
}
