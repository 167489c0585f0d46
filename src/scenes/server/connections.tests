// Signing in, bad lines and shutting down.
import codec
import sha256
import server/scenarios { checkpoint, send_sigterm, write_bytes }
import ../by_hand { send, sign_in }
import ../common { token, with_server }

with scenarios

test "a client without a token is turned away" {
  with_server(() => {
    reply = write_bytes("a", each("AUTH guess\nOPEN chat 5\n", "OPEN chat 5\n", "AUTH \n"), 1s)
    expect reply.bytes() == "ERR denied\n"
    expect reply.is_closed()
  })
}

test "a line that isn't a request closes the connection, and the lines after it aren't run" {
  with_server(() => {
    sign_in("a")
    reply = write_bytes("a", "{each("HELLO", "x".repeat(513))}\nOPEN chat 5\n", 1s)
    expect reply.bytes() == "ERR bad_request\n"
    expect reply.is_closed()
  })
}

test "CR LF and a checksum in capitals are accepted, but a verb in small letters isn't" {
  with_server(() => {
    checksum = codec.hex(sha256.sha256("hi")).upper_ascii()
    expect send("a", "AUTH {token}\r\n") == "OK\n"
    expect send("a", "OPEN a 2 mon\r\n") == "NEED 0 2\nOK\n"
    expect send("a", "PIECE a 0 2 {checksum}\r\nhi") == "OK\n"
    expect send("a", "READ a 0 2\r\n") == "TEXT 2\nhi\nOK\n"
    expect send("a", "list\r\n") == "ERR bad_request\n"
  })
}

test "a shutdown doesn't wait for an idle client" {
  with_server(() => {
    sign_in("a")
    since = checkpoint()
    send_sigterm()
    expect since.exit_codes() == [0]
    expect checkpoint().at - since.at < 1000
  })
}
