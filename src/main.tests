// The scenes that are about main's own settings. Those of the protocol are in scenes/server/.
import tasks
import server/scenarios { checkpoint, read_file, send_sigterm }
import ./scenes/by_hand {
  file, has_files, open, resume, send, send_piece, sign_in, start_with_user,
}
import ./scenes/common { chat, masked_chat, path_of, usual_settings, with_server }

with scenarios

// ## Starting

test "the server doesn't start with a user whose name can't be a folder's, and says which" {
  name = each("night/ann", "/", "ann/", "../bo", ".", "..")
  with_server(() => {
    send_sigterm()
    since = checkpoint()
    start_with_user(name)
    expect since.exit_codes() == [2] and since.output() == ""
    expect since.was_logged("the name {name} ") and not since.was_logged("token-of")
  })
}

test "a user whose name just has dots in it can upload" {
  name = each("ann.lee", ".ann", "...")
  with_server(() => {
    start_with_user(name)
    sign_in("c", user: "cy")
    expect resume(chat, "c") == "MASKED 9 19\nOK\n"
    expect read_file(path_of("txt", user: name)) == masked_chat
  })
}

// ## Quotas

// test/quotas.py reaches the real quotas.
fn main_with_small_quotas() -> u8 {
  run(Quotas { uploads_per_user: 2, spans_per_upload: 3 }) catch _ { 1 }
}

fn with_small_quotas(scenario: fn()) {
  scenarios.run(main_with_small_quotas, settings: usual_settings, scenario)
}

test "a user who has too many uploads can resume them, and has to delete one to start another" {
  with_small_quotas(() => {
    sign_in("a")
    for name in ["one", "two"] { expect send("a", "OPEN {name} 5\n") == "NEED 0 5\nOK\n" }
    expect send("a", "OPEN three 5\n") == "ERR too_many_uploads\n"
    expect has_files("two") and not has_files("three")
    expect send("a", "OPEN two 5\n") == "NEED 0 5\nOK\n"

    sign_in("b", user: "bo")
    expect send("b", "OPEN three 5\n") == "NEED 0 5\nOK\n"

    expect send("a", "DELETE one\n") == "OK\n"
    expect send("a", "OPEN three 5\n") == "NEED 0 5\nOK\n"
  })
}

test "an upload that's too scattered takes its first NEED, and so can still be finished" {
  with_small_quotas(() => {
    text = chat + " and so on,".repeat(50)
    sign_in("a")
    _ = open(text)
    expect send_piece(text, 0, 20) == "OK\n"
    before = (open(text), file())
    expect send_piece(text, 200, 210) == "ERR too_scattered\n"
    expect (open(text), file()) == before

    expect send_piece(text, 20, 100) == "OK\n"
    for start in [400, 500] { expect send_piece(text, start, start + 10) == "OK\n" }
    expect send_piece(text, 450, 460) == "ERR too_scattered\n"
    expect resume(text) == "MASKED 9 19\nOK\n"
    expect file() == text.replace(chat, masked_chat)
  })
}

test "gaps with nothing but held digits between them count toward the quota" {
  with_small_quotas(() => {
    text = "000,".repeat(75)
    sign_in("a")
    _ = open(text)
    for start in [0, 4, 8] { expect send_piece(text, start, start + 3) == "OK\n" }
    expect send_piece(text, 200, 203) == "ERR too_scattered\n"
    expect resume(text) == "OK\n"
    expect file() == text
  })
}

test "uploads that are opened at once can't pass the quota together" {
  with_small_quotas(() => {
    names = ["one", "two", "three"]
    for name in names { sign_in(name) }
    replies = simulate(only: [], () => tasks.map(names, name => send(name, "OPEN {name} 0\n")))

    expect replies.sorted() == ["ERR too_many_uploads\n", "OK\n", "OK\n"]
    for index, name in names { expect has_files(name) == (replies[index] == "OK\n") }
  })
}
