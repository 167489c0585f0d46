// Which upload a request starts, resumes or reaches.
import tasks
import server/scenarios {
  read_file, read_file_bytes, set_disk_fault, stored_rows, wait, write_file,
}
import ../by_hand {
  Label, file, finish, has_files, open, open_as, restart, resume, send, send_piece, sign_in,
  upload_anew, with_older_data,
}
import ../common {
  anns_file_names, chat, masked_chat, masked_pasted, pasted, path_of, payment, piece_request,
  with_server,
}

with scenarios

// ## Opening

test "an upload keeps its size through a restart, and each user has their own names" {
  with_server(() => {
    sign_in("a")
    expect send("a", "OPEN chat 5\n") == "NEED 0 5\nOK\n"
    restart()
    expect send("a", "OPEN chat 6\n") == "ERR other_size\n"
    expect send("a", "OPEN chat 5\n") == "NEED 0 5\nOK\n"

    sign_in("b", user: "bo")
    expect send("b", "OPEN chat 6\n") == "NEED 0 6\nOK\n"
  })
}

test "another transcript with the same name and size doesn't resume a finished one" {
  with_server(() => {
    sign_in("a")
    expect send("a", "OPEN chat 26 mon\n") == "NEED 0 26\nOK\n"
    expect send_piece(payment, 0, 26) == "OK\n"
    expect finish() == "MASKED 4 19\nOK\n"

    if each(false, true) { restart() }
    expect send("a", "OPEN chat 26 tue\n") == "ERR other_transcript\n"
    expect send("a", "OPEN chat 26\n") == "ERR other_transcript\n"
    expect send("a", "OPEN chat 27 tue\n") == "ERR other_size\n"
    expect send("a", "OPEN chat 26 mon\n") == "OK\n"

    expect send("a", "DELETE chat\n") == "OK\n"
    expect send("a", "OPEN chat 26 tue\n") == "NEED 0 26\nOK\n"
    expect send("a", "OPEN chat 26 Tue!\n") == "ERR bad_request\n"
  })
}

type Visit = open(label: Label, is_longer: Bool) | send_all | restart | delete

test "an OPEN only resumes an upload with its size and id, and otherwise changes nothing" (
  visits: List<Visit>,
) {
  set_time_limit(120s)
  with_server(() => {
    var opened: (Label, Int)? = none, is_sent = false
    sign_in("a")
    for visit in visits.first_items(12) {
      match visit {
        :open(label, is_longer) => {
          size = if is_longer { 27 } else { 26 }
          (first_label, first_size) = opened else (label, size)
          opened = (first_label, first_size)
          before = (stored_rows("uploads"), read_file_bytes(path_of("txt")))
          reply = open_as(label, size)
          if (label, size) == opened {
            expect reply == if is_sent { "OK\n" } else { "NEED 0 {size}\nOK\n" }
          } else {
            expect reply
              == if size != first_size { "ERR other_size\n" } else { "ERR other_transcript\n" }
            expect (stored_rows("uploads"), read_file_bytes(path_of("txt"))) == before
          }
        }
        :send_all => if opened is some((_, size)) {
          expect send_piece("{payment}!", 0, size) == "OK\n"
          is_sent = true
        }
        :restart => restart()
        :delete => {
          expect send("a", "DELETE chat\n") == "OK\n"
          opened = none
          is_sent = false
        }
      }
    }
  })
}

test "of several transcripts that are opened at once under one name, just one gets it" {
  with_server(() => {
    for label in Label.all { sign_in(label.name) }
    replies =
      simulate(only: [], () => tasks.map(Label.all, label => open_as(label, 26, label.name)))

    refusal = "ERR other_transcript\n"
    expect replies.sorted() == [refusal, refusal, "NEED 0 26\nOK\n"]
    expect Label.all.map(label => open_as(label, 26, label.name)) == replies
  })
}

// ## Tags

fn tag_in(reply: Str) -> Text {
  ["TAG", tag, ..] = reply.words().list() else panic("there's no tag")
  copy tag
}

fn begin_chat() -> Text { tag_in(send("a", "BEGIN chat 38 mon\n")) }

// Sends a request for "chat" with a tag after the name.
fn send_tagged(tag: Str, request: [u8], connection: Str = "a") -> Text {
  send(connection, request.replace(" chat", " chat@{tag}"))
}

test "BEGIN and TAG give an upload's tag, which lasts through a restart and works in each request" {
  with_server(() => {
    sign_in("a")
    expect send("a", "TAG chat\n") == "TAG 0\nOK\n"
    tag = begin_chat()
    expect send_tagged(tag, piece_request(0, chat[..5])) == "OK\n"

    restart()
    expect send("a", "TAG chat\n") == "TAG {tag}\nOK\n"
    expect send("a", "BEGIN chat 38 mon\n") == "TAG {tag}\nRULES 13 19 luhn wide\nNEED 5 33\nOK\n"
    expect send("a", "BEGIN chat 38 tue\n") == "ERR other_transcript\n"
    expect send_tagged(tag, "OPEN chat 37 mon\n") == "ERR other_size\n"
    expect send_tagged(tag, "OPEN chat 38 mon\n") == "NEED 5 33\nOK\n"
    expect send_tagged(tag, piece_request(5, chat[5..])) == "OK\n"
    expect send_tagged(tag, "FINISH chat\n") == "MASKED 9 19\nOK\n"
    expect send_tagged(tag, "READ chat 0 38\n") == "TEXT 38\n{masked_chat}\nOK\n"

    sign_in("b", user: "bo")
    expect send("b", "TAG chat\n") == "TAG 0\nOK\n"
    expect send_tagged(tag, "READ chat 0 38\n", "b") == "ERR unknown_upload\n"
    expect send_tagged(tag, "DELETE chat\n") == "OK\n" and anns_file_names() == []
  })
}

test "BEGIN gives the rules that an upload was opened with, and a new upload gets the new ones" {
  with_server(["--min-digits", "12", "--max-digits", "16", "--check", "any"], () => {
    sign_in("a")
    reply = send("a", "BEGIN a 5 mon\n")
    expect tag_in(reply).to_int() is some(tag) and tag > 1
    expect reply == "TAG {tag_in(reply)}\nRULES 12 16 any wide\nNEED 0 5\nOK\n"

    restart()
    expect send("a", "BEGIN a 5 mon\n") == reply
    expect send("a", "BEGIN b 5 mon\n").lines()[1] == "RULES 13 19 luhn wide"
  })
}

test "a request that's wrong in several ways is refused for its checksum, and then for its tag" {
  with_server(() => {
    sign_in("a")
    tag = tag_in(send("a", "BEGIN a 5 mon\n"))
    expect send("a", "OPEN a@0 6 tue\n") == "ERR unknown_upload\n"
    expect send("a", "OPEN a@{tag} 6 tue\n") == "ERR other_size\n"
    expect send("a", "OPEN a@{tag} 5\n") == "ERR other_transcript\n"

    expect send("a", piece_request(9, "x", "a@0").replace("\nx", "\ny")) == "ERR checksum\n"
    expect send("a", piece_request(9, "x", "a@0")) == "ERR unknown_upload\n"
    expect send("a", piece_request(9, "x", "a@{tag}")) == "ERR out_of_range\n"
  })
}

test "a request with a deleted upload's tag changes nothing, whether or not there's a later one" {
  request = each(
    "OPEN chat 38 mon\n",
    piece_request(0, chat).utf8_lossy(),
    "READ chat 0 5\n",
    "FINISH chat\n",
    "DELETE chat\n",
  )
  with_server(() => {
    sign_in("a")
    tag = each(begin_chat(), "0")
    expect send("a", "DELETE chat\n") == "OK\n"
    if each(false, true) { restart() }
    if each(false, true) { expect begin_chat() != tag }

    before = (send("a", "LIST\n"), anns_file_names())
    expect send_tagged(tag, request)
      == if request == "DELETE chat\n" { "OK\n" } else { "ERR unknown_upload\n" }
    expect (send("a", "LIST\n"), anns_file_names()) == before
  })
}

test "requests with an old tag that race with a delete and a new upload never reach the new one" {
  with_server(() => {
    sign_in("a")
    tag = begin_chat()
    for connection in ["b", "c"] { sign_in(connection) }
    _ = simulate(only: [], () => tasks.map_index(3, index => match index {
      0 => send("a", "DELETE chat\nOPEN chat 38 mon\n")
      1 => send_tagged(tag, piece_request(0, chat), "b")
      else => send_tagged(tag, "DELETE chat\n", "c")
    }))

    expect send("a", "LIST\n") == "UPLOAD chat 38 38 mon\nOK\n" and file() == "_".repeat(38)
  })
}

test "TAG waits for an upload that's being opened" {
  with_server(() => {
    for connection in ["a", "b"] { sign_in(connection) }
    set_disk_fault(:slow(200ms))
    (tag, reply) = tasks.all(begin_chat, () => {
      wait(300ms)
      send("b", "TAG chat\n")
    })

    expect tag_in(reply) == tag
  })
}

test "an older upload has a tag too, which no later one gets" {
  with_older_data(() => {
    tag = tag_in(send("a", "TAG chat\n"))
    expect send_tagged(tag, "OPEN chat 32\n") == "NEED 16 16\nOK\n"
    expect send_tagged("0", "DELETE chat\n") == "OK\n" and has_files("chat")
    expect send_tagged(tag, "DELETE chat\n") == "OK\n" and not has_files("chat")
    expect open(pasted) == "NEED 0 32\nOK\n"
    expect send_tagged(tag, "DELETE chat\n") == "OK\n" and has_files("chat")
  })
}

// ## Older uploads

test "an older upload has no id, and keeps its old separators until it's deleted and sent again" {
  with_older_data(() => {
    expect open_as(:mon, 32) == "ERR other_transcript\n"
    expect open(pasted) == "NEED 16 16\nOK\n"
    expect resume(pasted) == "OK\n"
    expect file() == pasted

    expect upload_anew(pasted) == "MASKED 4 25\nOK\n"
    expect file() == masked_pasted
  })
}

test "an older UTF-16 upload is refused too, and its list is left as it was" {
  with_older_data(() => {
    write_file(path_of("positions", "wide"), "earlier")
    expect send("a", "FINISH wide\n") == "ERR utf16\n"
    expect read_file(path_of("positions", "wide")) == "earlier"
  })
}
