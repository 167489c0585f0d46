// What LIST says.
import tasks
import server/scenarios
import ../by_hand { open_as, restart, send, send_piece, sign_in, start_with_user, with_chat }
import ../common { chat, piece_request, short_chat, with_server }

with scenarios

test "LIST gives a user's own uploads, with what each needs now" {
  with_server(() => {
    sign_in("a")
    _ = open_as(:mon, 33)
    expect send_piece(short_chat, 0, 16) == "OK\n"
    expect send("a", "OPEN a-1 5\n") == "NEED 0 5\nOK\n"
    expect send("a", "LIST\n") == "UPLOAD a-1 5 5\nUPLOAD chat 33 17 mon\nOK\n"

    sign_in("b", user: "bo")
    expect send("b", "LIST\n") == "OK\n"

    restart()
    expect send("a", "LIST\n") == "UPLOAD a-1 5 5\nUPLOAD chat 33 23 mon\nOK\n"
    expect send("a", "DELETE a-1\n") == "OK\n"
    expect send("a", "LIST\n") == "UPLOAD chat 33 23 mon\nOK\n"
  })
}

test "LIST is in byte order, and leaves out a user whose name begins with this one's" {
  with_server(() => {
    start_with_user("anna")
    sign_in("a")
    sign_in("c", user: "cy")
    expect send("c", "OPEN a1 0\n") == "OK\n"
    for name in ["b", "a_", "aa", "a9", "a10", "a-", "a"] { _ = send("a", "OPEN {name} 0\n") }
    lines = ["a", "a-", "a10", "a9", "a_", "aa", "b"].map(name => "UPLOAD {name} 0 0\n")
    expect send("a", "LIST\n") == lines.join("") + "OK\n"
    expect send("c", "LIST\n") == "UPLOAD a1 0 0\nOK\n"
  })
}

test "a LIST beside a piece and a delete shows the upload as it was at some moment" {
  with_chat(() => {
    requests: List<List<u8>> = [
      concat(["LIST\n"]),
      piece_request(0, chat[..5]),
      concat(["DELETE chat\n"]),
    ]
    for index in 0..3 { sign_in("client-{index}") }
    replies = simulate(only: [], () => {
      tasks.map_index(3, index => send("client-{index}", requests[index]))
    })

    expect replies[0] is "UPLOAD chat 38 38\nOK\n" | "UPLOAD chat 38 33\nOK\n" | "OK\n"
  })
}
