// What the server releases and holds as pieces arrive.
import random
import tasks
import server/scenarios { close, read_file_bytes }
import ../../model { Part }
import ../../window { Event }
import ../by_hand {
  file, file_bytes, finish, needs_in, open, read_text, restart, resume, send, send_piece, sign_in,
  upload_anew, with_chat,
}
import ../common { chat, masked_chat, masked_pasted, pasted, path_of, piece_request, with_server }

with scenarios

// ## Pieces

test "each stretch is released as soon as it's decided" {
  with_chat(() => {
    expect send_piece(chat, 21, 38) == "OK\n"
    expect file() == "_______________________ ____, order 77"
    expect send_piece(chat, 0, 15) == "OK\n"
    expect file() == "Hi, it's ____ _________ ____, order 77"
    expect open(chat) == "NEED 15 6\nOK\n"

    expect send_piece(chat, 15, 21) == "OK\n"
    expect file() == masked_chat
    expect open(chat) == "OK\n"
  })
}

test "a piece that's refused changes nothing, and the connection goes on" {
  with_chat(() => {
    expect send_piece(chat, 0, 4) == "OK\n"
    expect send("a", piece_request(4, "it's").replace("it's", "its'")) == "ERR checksum\n"
    expect send("a", piece_request(36, "777")) == "ERR out_of_range\n"
    expect send("a", piece_request(16 << 30, "7")) == "ERR out_of_range\n"
    expect send("a", piece_request(0, "Ho, it's")) == "ERR conflict\n"
    expect file() == "Hi, ".pad_end(38, '_')
    expect open(chat) == "NEED 4 34\nOK\n"
  })
}

test "a piece that's cut off changes nothing" {
  with_chat(() => {
    request = piece_request(0, chat)
    expect send("a", request[..request.size - 1]) == ""
    close("a")
    sign_in("b")
    expect open(chat, "b") == "NEED 0 38\nOK\n"
  })
}

test "pieces may overlap, and may be sent again" {
  with_chat(() => {
    for (start, end) in [(0, 20), (0, 20), (10, 30), (0, 38), (12, 16)] {
      expect send_piece(chat, start, end) == "OK\n"
    }

    expect file() == masked_chat
  })
}

test "neighboring pieces can arrive at once, on different connections" {
  with_chat(() => {
    cuts = [0, 12, 22, 38]
    for index in 0..3 { sign_in("client-{index}") }
    replies = simulate(only: [], () => {
      tasks.map_index(3, index => send_piece(chat, cuts[index], cuts[index + 1], "client-{index}"))
    })

    expect replies == ["OK\n", "OK\n", "OK\n"]
    expect file() == masked_chat
    expect open(chat) == "OK\n"
  })
}

// ## Reading

test "a transcript's own zero bytes aren't taken for bytes that haven't been released" {
  with_server(() => {
    text = concat([[0, 0], "4111111111111111", [0], "\nOK\n", [0xff, 0, 0]])
    masked = text.replace("4111111111111111", "****************")
    sign_in("a")
    _ = open(text)
    expect send_piece(text, 0, 1) == "OK\n"
    expect read_text(26) == masked[..1]

    expect send_piece(text, 1, 25) == "OK\n"
    if each(false, true) { restart() }
    expect read_text(26) == masked[..25]
    expect finish() == "NEED 25 1\nERR incomplete\n"
    expect send("a", piece_request(24, "7")) == "ERR conflict\n"

    expect resume(text) == "MASKED 2 16\nOK\n"
    expect read_text(26) == masked and file_bytes() == masked
  })
}

test "a read stops at the first byte that hasn't been released" {
  with_chat(() => {
    expect send("a", "READ chat 0 38\n") == "TEXT 0\n\nOK\n"
    expect send_piece(chat, 0, 20) == "OK\n"
    expect send("a", "READ chat 0 38\n") == "TEXT 9\nHi, it's \nOK\n"
    expect send_piece(chat, 20, 38) == "OK\n"
    expect send("a", "READ chat 4 9\n") == "TEXT 9\nit's ****\nOK\n"
    expect send("a", "READ chat 4 35\n") == "ERR out_of_range\n"
  })
}

test "a card at an edge can be read as soon as it's masked, and stays so through a restart" {
  with_server(() => {
    text = "4111 1111 1111 1111 0002"
    sign_in("a")
    _ = open(text)
    expect send_piece(text, 0, 20) == "OK\n"
    if each(false, true) { restart() }
    expect send("a", "READ chat 0 24\n") == "TEXT 20\n**** **** **** **** \nOK\n"
    expect resume(text) == "MASKED 0 24\nOK\n"
  })
}

test "a masked digit that was lost in a restart has to come back as a digit" {
  with_server(() => {
    text = "4111 1111 1111 1111 0002"
    sign_in("a")
    _ = open(text)
    expect send_piece(text, 0, 20) == "OK\n"
    restart()
    expect send_piece("4111 some text here 0002", 0, 24) == "ERR conflict\n"
    expect resume(text) == "MASKED 0 24\nOK\n"
  })
}

// ## Pasted cards

test "a card with en dashes or no-break spaces is masked, and its position is in bytes" {
  (between, size) = each(("\u{2013}", 25), ("\u{a0}", 22), (" \u{2013} ", 31))
  with_server(() => {
    sign_in("a")
    expect resume(pasted.replace("\u{2013}", between)) == "MASKED 4 {size}\nOK\n"
    expect file() == masked_pasted.replace("\u{2013}", between)
  })
}

test "a card's digits are held while the middle of one of its dashes is missing" {
  with_server(() => {
    sign_in("a")
    _ = open(pasted)
    for (start, end) in [(0, 16), (17, 32)] { expect send_piece(pasted, start, end) == "OK\n" }
    expect read_text(32) == "pay "
    expect not file_bytes().any(byte => byte.is_digit())

    restart()
    expect open(pasted) == "NEED 4 4\nNEED 11 4\nNEED 16 1\nNEED 18 4\nNEED 25 4\nOK\n"
    expect resume(pasted) == "MASKED 4 25\nOK\n"
    expect file() == masked_pasted
  })
}

fn card_split_by(middle: [u8]) -> List<u8> { concat(["4111 1111", middle, "1111 1111"]) }

test "a card may have three narrow spaces in a row, but not a fourth space or anything else" {
  with_server(() => {
    sign_in("a")
    expect resume(card_split_by("\u{202f}".repeat(3))) == "MASKED 0 27\nOK\n"

    middles: List<[u8]> = ["\u{a0}\u{a0}\u{a0}\u{a0}", "\t", ".", [0xa0], [0xe2, 0x80], "\u{2016}"]
    for middle in middles {
      expect upload_anew(card_split_by(middle)) == "OK\n"
      expect file_bytes() == card_split_by(middle)
    }
  })
}

// ## Against the model and the proofs

// The proofs are about `window.upload`, so the server's files and tables have to hold what it does.
fn expect_server_agrees_with_proofs(text: [u8], events: [Event]) {
  whole = window.upload(text.size, events, model.usual_rules)
  expect file_bytes() == whole.text

  bits = read_file_bytes(path_of("marks")) else panic("there's no file")
  expect List.filled_by(text.size, at => (bits[at / 8] >> (at % 8)) & 1 == 1) == whole.marks

  var is_needed = List.filled(text.size, false)
  for (start, end) in needs_in(open(text)) {
    for at in start..end { is_needed[at] = true }
  }

  expect is_needed == whole.places.map(place => place is :needed)
}

test "any pieces in any order, with restarts, give the model's file and positions" (
  parts: List<Part>,
  seed: u64,
) {
  set_time_limit(120s)

  // The filler makes the text longer than a piece's window.
  drawn = model.text_of(parts.first_items(30))
  filler = " 0 0 0 and so on,".repeat(10)
  text = concat([drawn, filler, drawn, filler, drawn])
  expected = model.masked(text, model.usual_rules)
  with_server(() => {
    var rng = random.new(seed), events = List<Event>()
    sign_in("a")
    for _ in 0..8 {
      (low, high) = rng.choice(needs_in(open(text))) else break
      start = low + rng.below(high - low)
      end = min(start + 1 + rng.below(150), text.size)
      expect send_piece(text, start, end) == "OK\n"
      events.push(:piece(start, copy text[start..end], :recorded))
      for at, byte in file_bytes() { expect byte == 0 or byte == expected[at] }
      expect expected.starts_with(read_text(text.size))
      if rng.below(6) == 0 {
        restart()
        events.push(:restart)
      }

      expect_server_agrees_with_proofs(text, events)
    }

    expect resume(text) == model.ending(text, model.usual_rules)
    expect file_bytes() == expected and read_text(text.size) == expected
  })
}
