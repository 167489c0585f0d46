// What DELETE removes, and that it leaves nothing behind.
import tasks
import server/scenarios { read_file_bytes, stored_rows }
import ../by_hand { file, finish, open, resume, send, send_piece, sign_in, with_chat }
import ../common { chat, masked_chat, path_of, piece_request }

with scenarios

test "a deleted upload is gone, with its files" {
  with_chat(() => {
    expect resume(chat) == "MASKED 9 19\nOK\n"
    for _ in 0..2 { expect send("a", "DELETE chat\n") == "OK\n" }
    expect finish() == "ERR unknown_upload\n"
    for kind in ["txt", "marks", "positions"] { expect read_file_bytes(path_of(kind)) is none }
  })
}

test "whatever fails in a delete, the upload is whole or gone, and a new one inherits nothing" {
  with_chat(() => {
    expect resume(chat) == "MASKED 9 19\nOK\n"
    reply = simulate(() => send("a", "DELETE chat\n"))

    sign_in("b")
    if finish("b") == "ERR unknown_upload\n" {
      text = "This time there's just 1 number in it."
      expect resume(text, "b") == "OK\n"
      expect file() == text
    } else {
      expect reply != "OK\n" and file() == masked_chat
    }
  })
}

test "an upload that's deleted and opened again while pieces arrive still ends up whole" {
  with_chat(() => {
    expect send_piece(chat, 0, 18) == "OK\n"
    requests: List<List<u8>> = [
      piece_request(18, chat[18..]),
      concat(["DELETE chat\n"]),
      concat(["OPEN chat 38\n"]),
      piece_request(0, chat[..18]),
    ]
    for index in 0..4 { sign_in("client-{index}") }
    replies = simulate(only: [], () => {
      tasks.map_index(4, index => send("client-{index}", requests[index]))
    })

    expect replies[1] == "OK\n" and replies[2].ends_with("OK\n")
    for index in [0, 3] { expect replies[index] is "OK\n" | "ERR unknown_upload\n" }
    expect resume(chat) == "MASKED 9 19\nOK\n"
    expect file() == masked_chat
  })
}

test "two users can delete at once, and no row of either upload stays" {
  with_chat(() => {
    sign_in("b", user: "bo")
    _ = open(chat, "b")
    connections = ["a", "b"]
    for name in connections { expect send_piece(chat, 5, 20, name) == "OK\n" }
    expect stored_rows("unwritten").size == 8
    replies = simulate(only: [], () => tasks.map(connections, name => send(name, "DELETE chat\n")))

    expect replies == ["OK\n", "OK\n"]
    expect stored_rows("unwritten") == [] and stored_rows("deleted") == []
  })
}
