// The lines that send shows around a wrong byte.
import server/scenarios { CommandResult, close, main_host, start, write_bytes, write_file }
import ../../cards { Length, Rules }
import ../../model { Part }
import ../common { files_on, masked_short_chat, path_of, short_chat, token, usual_settings }
import ../desk { desk, differs_message, now, result_of, run_on_desk, send_chat, sent, with_desk }
import ../played_server { accept_again, answer, play_from, play_until, with_played_server }

with scenarios

fn differs_at(place: Str, file: Str, server: Str) -> CommandResult {
  stderr = "{differs_message}\nat byte {place}\nfile:   {file}\nserver: {server}\n"
  CommandResult { exit_code: 1, stderr }
}

fn send_as_day(text: [u8]) -> CommandResult {
  desk().write_file("day.log", text)
  run_on_desk("send --name day --id mon day.log")
}

fn expect_second_send(first: Str, second: Str, expected: CommandResult) {
  with_desk(() => {
    expect send_as_day(first).exit_code == 0
    expect send_as_day(second) == expected
  })
}

const late = "hello, my parcel is late"

test "a word that differs is shown" {
  lost = "hello, my parcel is lost"
  expect_second_send(late, lost, differs_at("21, line 1", lost, late))
}

test "30 bytes are shown on each side of the wrong one, with its line" {
  text = "09:14 agent: hi\n09:15 customer: my parcel is late\n09:16 agent: so sorry about that\n"
  expected = differs_at(
    "46, line 2",
    "09:15 customer: my parcel is lost?09:16 agent: so sorry about",
    "09:15 customer: my parcel is late?09:16 agent: so sorry about",
  )
  expect_second_send(text, text.replace("late", "lost"), expected)
}

test "each byte that isn't printable ASCII is shown as a question mark" {
  expect_second_send("café\tok", "café\tno", differs_at("6, line 1", "caf???no", "caf???ok"))
}

test "a wrong byte that's a line feed belongs to the line that it ends" {
  expect_second_send("yes no\n", "yes\nno\n", differs_at("3, line 1", "yes?no?", "yes no?"))
}

test "quotes, backslashes and spaces at the ends are shown as they are" {
  (first, second) = (` "a" \n 'b' \ {~} `, ` "a" \t 'b' \ {~} `)
  expect_second_send(first, second, differs_at("6, line 1", second, first))
}

test "a byte that has changed on the server is shown" {
  with_desk(() => {
    expect send_as_day(late).exit_code == 0
    write_file(path_of("txt", "day"), "X{late[1..]}")
    expect send_as_day(late) == differs_at("0, line 1", late, "Xello, my parcel is late")
  })
}

test "a FILE that gains a line while its pieces are sent has no wrong byte to show" {
  with_played_server(send_chat, command => {
    play_until(:piece)
    write_file("chat.log", "{short_chat}\nagent: thanks\n")
    play_from(:piece)
    expect result_of(command) == CommandResult { exit_code: 1, stderr: "{differs_message}\n" }
  })
}

test "a FILE that's only touched while it's compared has no wrong byte to show" {
  with_played_server(send_chat, command => {
    play_until(:read)
    write_file("chat.log", short_chat)
    play_from(:read)
    expect result_of(command) == CommandResult { exit_code: 1, stderr: "{differs_message}\n" }
  })
}

test "a card near a wrong byte is hidden, whether both sides have it or only FILE" {
  (first, place, server) = each(
    (short_chat.replace("thx", "bye"), "30, line 1", masked_short_chat.replace("thx", "bye")),
    (short_chat.replace("-1111", "-1112"), "27, line 1", masked_short_chat),
    ("Use card 4111 1111 and that's all", "19, line 1", "Use card **** **** and that's all"),
  )
  expect_second_send(first, short_chat, differs_at(place, masked_short_chat, server))
}

test "a card that the server's text has left readable is hidden" {
  with_desk(() => {
    expect run_on_desk(send_chat) == sent(33)
    write_file(path_of("txt"), short_chat)
    expect run_on_desk(send_chat) == differs_at("9, line 1", masked_short_chat, masked_short_chat)
  })
}

test "a listed card is hidden if the server has other rules" {
  with_desk(() => {
    start(usual_settings + ["--min-digits", "4", "--check", "any"])
    expect send_as_day("pin 1234 at 9 ok").exit_code == 0
    expect send_as_day("pin 1234 at 9 no")
      == differs_at("14, line 1", "pin **** at 9 no", "pin **** at 9 ok")
  })
}

test "a card by the upload's own rules is hidden, even if the server has other flags by now" {
  (first, second) = ("axxxxxxxxxxxxxxxxxxxx", "b pay 501800000009 ok")
  with_desk(() => {
    has_flag = each(true, false)
    if has_flag { start(usual_settings + ["--min-digits", "12"]) }
    expect send_as_day(first).exit_code == 0
    if each(false, true) { start(usual_settings) }
    expect send_as_day(second)
      == differs_at("0, line 1", if has_flag { "b pay ************ ok" } else { second }, first)
  })
}

test "a card with no check digit is hidden if the server takes any" {
  first = "order 12 xxxxxxxxxxxxxxxxxxxxxxx"
  with_desk(() => {
    start(usual_settings + ["--check", "any"])
    expect send_as_day(first).exit_code == 0
    expect send_as_day("order 13 pay 6212 3456 7890 1234")
      == differs_at("7, line 1", "order 13 pay **** **** **** ****", first)
  })
}

test "whatever the flags, just the cards by the upload's rules or the usual ones are hidden" (
  parts: List<Part>,
  lengths: (Length, Length),
  check: cards.Check,
) {
  set_time_limit(120s)
  rules = Rules {
    ..model.usual_rules,
    min_digits: min(lengths.0, lengths.1),
    max_digits: max(lengths.0, lengths.1),
    check,
  }

  text = concat(["a", model.text_of(parts.first_items(30))])
  (by_own, by_usual) = (model.masked(text, rules), model.masked(text, model.usual_rules))
  shown = List.filled_by(min(text.size, 31), at => {
    if by_own[at] != text[at] {
      '*'
    } else if 32 <= text[at] <= 126 {
      by_usual[at]
    } else {
      u8('?')
    }
  })

  flags = "--min-digits {rules.min_digits} --max-digits {rules.max_digits} --check {check.name}"
  with_desk(() => {
    start(usual_settings + flags.words().map(word => copy word))
    expect send_as_day("x".repeat(text.size)).exit_code == 0
    start(usual_settings + ["--min-digits", "1", "--check", "any"])
    expect send_as_day(text) == differs_at("0, line 1", shown.utf8_lossy(), "x".repeat(shown.size))
  })
}

test "the token near a wrong byte is hidden" {
  hidden = "*".repeat(token.size)
  with_desk(() => {
    expect send_as_day("{token} ok").exit_code == 0
    desk().write_file("day.log", "{token} no")
    setting = "TOKEN='{token}{each("", "\r")}'"
    expect desk().run_command("{setting} send --name day --id mon day.log --to server:8090")
      == differs_at("24, line 1", "{hidden} no", "{hidden} ok")
  })
}

// Plays a server whose first text has a wrong byte, and ends before the rest of its line.
fn play_short_wrong_text() {
  play_until(:read)
  expect answer("TEXT 8\nUse cart\nOK\n") == "READ chat@7 8 25\n"
}

test "the rest of the server's line is read, even after short texts and some trouble" {
  with_played_server(send_chat, command => {
    play_short_wrong_text()
    expect answer("TEXT 2\n *\nOK\n") == "READ chat@7 10 23\n"
    _ = write_bytes("played", "ERR try_later\n", 1s)
    expect accept_again() == "READ chat@7 10 23\n"
    _ = answer("TEXT 23\n{masked_short_chat[10..]}\nOK\n")
    expect result_of(command)
      == differs_at("7, line 1", masked_short_chat, masked_short_chat.replace("card", "cart"))
  })
}

test "if the rest of the server's line can't be read, it ends early, and the text still differs" {
  (options, limit) = each(("", 6s), ("--wait 2", 3s))
  with_played_server("{send_chat} --out safe.txt {options}", command => {
    play_short_wrong_text()
    began = now()
    match each("close", "", "ERR unknown_upload\n", "nonsense\n", "TEXT 0\n\nOK\n") {
      "close" => close("played")
      reply => _ = answer(reply)
    }

    expect result_of(command) == differs_at("7, line 1", masked_short_chat, "Use cart")
    expect now() - began < limit and files_on(main_host()) == [("chat.log", short_chat)]
  })
}

test "a FILE that's cut just after a wrong byte still differs, and what's left of a card is hidden" {
  with_played_server(send_chat, command => {
    play_until(:finish)
    _ = answer("OK\n")
    write_file("chat.log", short_chat[..18])
    _ = answer("TEXT 18\nUse cart and horse\nOK\n")
    _ = answer("TEXT 15\n if it is late.\nOK\n")
    expect result_of(command)
      == differs_at("7, line 1", "Use card **** ****", "Use cart and horse if it is late.")
  })
}
