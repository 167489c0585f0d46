// These tests run the real main on a simulated network, disk and clock.
import server/scenarios { checkpoint, close, power_loss, send_sigterm, start, write_bytes }

with scenarios

const tokens = "TOKENS=ann:token-of-ann-0123456789,bo:token-of-bo-0123456789"

fn with_server(scenario: fn()) {
  scenarios.run(main, settings: [tokens, "--listen", "127.0.0.1:8090", "--data", "data"], scenario)
}

// Sends text on the named connection, which stays open, and returns the reply.
fn send(connection: Str, text: Str) -> Text {
  write_bytes(connection, text, 10s).bytes().utf8_lossy()
}

fn sign_in(connection: Str, user: Str = "ann") {
  expect send(connection, "AUTH token-of-{user}-0123456789\n") == "OK\n"
}

// Cuts the power, starts the server, and signs in again on the connection "a".
fn restart() {
  power_loss()
  close("a")
  start([])
  sign_in("a")
}

// ## Connections

test "a client without a token is turned away" {
  with_server(() => {
    reply = write_bytes("a", each("AUTH guess\nOPEN chat 5\n", "OPEN chat 5\n", "AUTH \n"), 1s)
    expect reply.bytes() == "ERR denied\n"
    expect reply.is_closed()
  })
}

test "a line that isn't a request closes the connection, and the lines after it aren't run" {
  with_server(() => {
    sign_in("a")
    reply = write_bytes("a", "{each("HELLO", "x".repeat(513))}\nOPEN chat 5\n", 1s)
    expect reply.bytes() == "ERR bad_request\n"
    expect reply.is_closed()
  })
}

test "a shutdown doesn't wait for an idle client" {
  with_server(() => {
    sign_in("a")
    since = checkpoint()
    send_sigterm()
    expect since.exit_codes() == [0]
    expect checkpoint().at - since.at < 1000
  })
}

// ## Opening

test "an upload keeps its size through a restart, and each user has their own names" {
  with_server(() => {
    sign_in("a")
    expect send("a", "OPEN chat 5\n") == "NEED 0 5\nOK\n"
    restart()
    expect send("a", "OPEN chat 6\n") == "ERR other_size\n"
    expect send("a", "OPEN chat 5\n") == "NEED 0 5\nOK\n"

    sign_in("b", user: "bo")
    expect send("b", "OPEN chat 6\n") == "NEED 0 6\nOK\n"
  })
}
