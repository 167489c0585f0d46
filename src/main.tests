// These tests run the real main on a simulated network, disk and clock.
import codec
import sha256
import sim
import tasks
import server/scenarios {
  checkpoint, close, count_writes_containing, power_loss, read_file, read_file_bytes, send_sigterm,
  set_disk_fault, start, stored_rows, wait, write_bytes,
}
import ./scenes/by_hand {
  file, finish, has_files, open, restart, resume, send, send_piece, send_with_fault, sign_in,
  start_with_user, with_chat,
}
import ./scenes/common {
  anns_file_names, chat, masked_chat, path_of, piece_request, usual_settings, with_server,
}

with scenarios

// ## Starting

test "the server doesn't start with a user whose name can't be a folder's, and says which" {
  name = each("night/ann", "/", "ann/", "../bo", ".", "..")
  with_server(() => {
    send_sigterm()
    since = checkpoint()
    start_with_user(name)
    expect since.exit_codes() == [2] and since.output() == ""
    expect since.was_logged("the name {name} ") and not since.was_logged("token-of")
  })
}

test "a user whose name just has dots in it can upload" {
  name = each("ann.lee", ".ann", "...")
  with_server(() => {
    start_with_user(name)
    sign_in("c", user: "cy")
    expect resume(chat, "c") == "MASKED 9 19\nOK\n"
    expect read_file(path_of("txt", user: name)) == masked_chat
  })
}

// ## Quotas

// test/quotas.py reaches the real quotas.
fn main_with_small_quotas() -> u8 {
  run(Quotas { uploads_per_user: 2, spans_per_upload: 3 }) catch _ { 1 }
}

fn with_small_quotas(scenario: fn()) {
  scenarios.run(main_with_small_quotas, settings: usual_settings, scenario)
}

test "a user who has too many uploads can resume them, and has to delete one to start another" {
  with_small_quotas(() => {
    sign_in("a")
    for name in ["one", "two"] { expect send("a", "OPEN {name} 5\n") == "NEED 0 5\nOK\n" }
    expect send("a", "OPEN three 5\n") == "ERR too_many_uploads\n"
    expect has_files("two") and not has_files("three")
    expect send("a", "OPEN two 5\n") == "NEED 0 5\nOK\n"

    sign_in("b", user: "bo")
    expect send("b", "OPEN three 5\n") == "NEED 0 5\nOK\n"

    expect send("a", "DELETE one\n") == "OK\n"
    expect send("a", "OPEN three 5\n") == "NEED 0 5\nOK\n"
  })
}

test "an upload that's too scattered takes its first NEED, and so can still be finished" {
  with_small_quotas(() => {
    text = chat + " and so on,".repeat(50)
    sign_in("a")
    _ = open(text)
    expect send_piece(text, 0, 20) == "OK\n"
    before = (open(text), file())
    expect send_piece(text, 200, 210) == "ERR too_scattered\n"
    expect (open(text), file()) == before

    expect send_piece(text, 20, 100) == "OK\n"
    for start in [400, 500] { expect send_piece(text, start, start + 10) == "OK\n" }
    expect send_piece(text, 450, 460) == "ERR too_scattered\n"
    expect resume(text) == "MASKED 9 19\nOK\n"
    expect file() == text.replace(chat, masked_chat)
  })
}

test "gaps with nothing but held digits between them count toward the quota" {
  with_small_quotas(() => {
    text = "000,".repeat(75)
    sign_in("a")
    _ = open(text)
    for start in [0, 4, 8] { expect send_piece(text, start, start + 3) == "OK\n" }
    expect send_piece(text, 200, 203) == "ERR too_scattered\n"
    expect resume(text) == "OK\n"
    expect file() == text
  })
}

test "uploads that are opened at once can't pass the quota together" {
  with_small_quotas(() => {
    names = ["one", "two", "three"]
    for name in names { sign_in(name) }
    replies = simulate(only: [], () => tasks.map(names, name => send(name, "OPEN {name} 0\n")))

    expect replies.sorted() == ["ERR too_many_uploads\n", "OK\n", "OK\n"]
    for index, name in names { expect has_files(name) == (replies[index] == "OK\n") }
  })
}

// ## Restarts and failures

fn expect_card_was_never_written() {
  expect count_writes_containing("order 77") > 0  // This shows that the search works.

  // Each group has a neighbor with it, since the store's own checksums can have any four digits.
  for group in ["s 4929", "1735-", "-8264", "0194,"] { expect count_writes_containing(group) == 0 }
}

test "after a restart, the server asks again for the edges and nothing else" {
  with_chat(() => {
    since = checkpoint()
    expect send_piece(chat, 0, 18) == "OK\n"
    expect send_piece(chat, 21, 38) == "OK\n"
    expect open(chat) == "NEED 18 3\nOK\n"

    if each(false, true) { send_sigterm() }
    restart()
    expect open(chat) == "NEED 9 4\nNEED 14 9\nNEED 24 4\nOK\n"
    expect resume(chat) == "MASKED 9 19\nOK\n"
    expect file() == masked_chat

    expect_card_was_never_written()
    expect since.places_reached("4929") == []
    expect count_writes_containing(codec.hex(sha256.sha256(chat[..18]))) == 0
  })
}

test "a client that doesn't notice a restart is asked for the lost edges when it finishes" {
  with_chat(() => {
    expect send_piece(chat, 0, 13) == "OK\n"
    restart()
    expect send_piece(chat, 13, 38) == "OK\n"
    expect finish() == "NEED 9 4\nERR incomplete\n"
    expect send_piece(chat, 9, 13) == "OK\n"
    expect finish() == "MASKED 9 19\nOK\n"
    expect_card_was_never_written()
  })
}

test "a piece that meets a full disk can be sent again" {
  with_chat(() => {
    set_disk_fault(:full)
    expect send_piece(chat, 0, 38) == "ERR try_later\n"
    set_disk_fault(:ok)
    expect finish() == "NEED 0 38\nERR incomplete\n"
    expect resume(chat) == "MASKED 9 19\nOK\n"
  })
}

test "a piece whose sync fails doesn't spoil the pieces that are written beside it later" {
  with_chat(() => {
    set_disk_fault(:error)
    expect send_piece(chat, 16, 38) == "ERR try_later\n"
    set_disk_fault(:ok)
    expect send_piece(chat, 0, 16) == "OK\n"

    restart()
    expect resume(chat) == "MASKED 9 19\nOK\n"
    expect file() == masked_chat
  })
}

test "an upload that doesn't fit on the disk leaves no files" {
  with_server(() => {
    sign_in("a")
    set_disk_fault(:full)
    expect open(chat) == "ERR try_later\n"
    expect read_file_bytes(path_of("txt")) is none
    set_disk_fault(:ok)
    expect resume(chat) == "MASKED 9 19\nOK\n"
  })
}

// The files of an unfinished upload are there exactly if the server knows of it.
fn expect_no_stray_files() {
  sign_in("b")
  is_known = finish("b") != "ERR unknown_upload\n"
  expect anns_file_names() == if is_known { ["chat.marks", "chat.txt"] } else { [] }
}

test "a shutdown during an OPEN leaves no stray files" {
  with_server(() => {
    delay = 500ms * each(1..24)
    sign_in("a")
    set_disk_fault(:slow(1s))
    _ = tasks.all(
      () => write_bytes("a", "OPEN chat 38\n", 1m),
      () => {
        wait(delay)
        send_sigterm()
      },
    )

    set_disk_fault(:ok)
    start(usual_settings)
    expect_no_stray_files()
  })
}

test "an OPEN or DELETE that's canceled or fills the disk at any step leaves no stray files" {
  set_time_limit(120s)
  with_server(() => {
    sign_in("a")
    is_delete = each(false, true)
    if is_delete { _ = open(chat) }
    simulate(only: [:cancel, :disk_full], () => {
      _ = if is_delete { send("a", "DELETE chat\n") } else { open(chat) }
    })

    expect_no_stray_files()
  })
}

test "an OPEN whose syncs fail from any point on only leaves files if it may have been saved" {
  with_server(() => {
    sign_in("a")
    expect send("a", "DELETE chat\n") == "OK\n"  // A new store saves its own id with this change.
    since = checkpoint()
    reply = send_with_fault("a", "OPEN chat 38\n", :error_after(each(0..14)))
    may_be_saved = reply.ends_with("OK\n") or since.was_logged("may or may not have been saved")
    expect anns_file_names() == if may_be_saved { ["chat.marks", "chat.txt"] } else { [] }
  })
}

test "an upload that's deleted after a kill during FINISH leaves no files" {
  with_chat(() => {
    expect send_piece(chat, 0, 38) == "OK\n"
    simulate(only: [:crash], () => { _ = finish() })

    sign_in("b")
    expect send("b", "DELETE chat\n") == "OK\n"
    expect anns_file_names() == []
  })
}

test "whatever failed in an upload's life, a DELETE that succeeds leaves no file or row" {
  set_time_limit(120s)
  with_server(() => {
    sign_in("a")
    simulate(() => {
      _ = open(chat)
      _ = send_piece(chat, 0, 38)
      _ = finish()
      _ = send("a", "DELETE chat\n")
    })

    sign_in("b")
    expect send("b", "DELETE chat\n") == "OK\n"
    expect anns_file_names() == []
    for name in ["uploads", "unwritten", "deleted"] { expect stored_rows(name) == [] }
  })
}

// This runs many times, with a crash, a power loss, a full disk or a failed sync at each step.
test "whatever fails, no card reaches the disk, and sending what's asked for gives the same file" {
  set_time_limit(120s)
  with_server(() => {
    sign_in("a")
    simulate(() => {
      _ = open(chat)
      for (start, end) in [(16, 38), (0, 16)] { _ = send_piece(chat, start, end) }
      _ = finish()
    })

    sign_in("b")
    expect resume(chat, "b") == "MASKED 9 19\nOK\n"
    power_loss()
    expect file() == masked_chat
    expect read_file(path_of("positions")) == "MASKED 9 19\n"
    expect_card_was_never_written()
  })
}

// ## Secrets
//
// A search only finds a secret in the form that it looks for. So these tests take the same steps
// twice, with and without a secret, and anything that differs between the two runs is a leak.

type Cut = Int where 0 <= it < 38

type Step =
  | piece(Cut, Cut)
  | damaged_piece(Cut, Cut)
  | piece_past_the_end
  | conflicting_piece
  | piece_on_full_disk(Cut, Cut)
  | piece_with_failed_sync(Cut, Cut)
  | text_as_request
  | open
  | read
  | finish
  | delete
  | list

type Steps = List<Step> where it.size <= 8

fn request_between(text: Str, a: Cut, b: Cut) -> List<u8> {
  piece_request(min(a, b), text[min(a, b)..=max(a, b)])
}

// Takes a step in an upload of `text`, on the connection "a" for ann or "b" for bo.
fn take_step(user: Str, text: Str, step: Step) -> Text {
  connection = user[..1]
  match step {
    :piece(a, b) => send(connection, request_between(text, a, b))
    :damaged_piece(a, b) => {
      var request = request_between(text, a, b)
      request[request.size - 1] ^= 1
      send(connection, request)
    }
    :piece_past_the_end => send(connection, piece_request(1, text))
    :conflicting_piece =>
      send(connection, piece_request(0, text[..1]) + piece_request(0, "?{text[1..]}"))
    :piece_on_full_disk(a, b) => send_with_fault(connection, request_between(text, a, b), :full)
    :piece_with_failed_sync(a, b) =>
      send_with_fault(connection, request_between(text, a, b), :error)
    :text_as_request => {
      reply = send(connection, "{text}\n")
      close(connection)
      sign_in(connection, user)
      reply
    }
    :open => open(text, connection)
    :read => send(connection, "READ chat 0 38\n")
    :finish => finish(connection)
    :delete => send(connection, "DELETE chat\n")
    :list => send(connection, "LIST\n")
  }
}

// Its card differs from `chat`'s in every digit.
const other_chat = "Hi, it's 5376 6408-3597 2827, order 77"

// Uploads `text` with a restart partway, and returns all that was written, logged or printed.
fn traces_of_upload(text: Str, before_restart: [Step], after_restart: [Step]) -> List<u8> {
  var traces = List<u8>()
  with_chat(() => {
    since = checkpoint()
    for step in before_restart { _ = take_step("ann", text, step) }
    restart()
    for step in after_restart { _ = take_step("ann", text, step) }
    expect resume(text) == "MASKED 9 19\nOK\n"
    send_sigterm()

    // The scene counts every kind of write that the disk took, so none went another way.
    writes = Disk.write_at.calls
    expect writes.count(write => write.result is not :failed(:full)) == count_writes_containing("")
    for write in writes {
      traces.extend(concat(["at {write.args.at}: ", write.args.data]))
    }

    traces.extend(since.log_lines().join("\n") + since.output())
  })

  traces
}

fn expect_card_leaves_no_trace(before_restart: [Step], after_restart: [Step]) {
  traces = sim.in_own_run(() => traces_of_upload(chat, before_restart, after_restart))
  expect traces.contains(masked_chat)
  expect traces_of_upload(other_chat, before_restart, after_restart) == traces
}

test "no digit of a card affects what's written or logged, with each kind of step at an edge" {
  step = each(
    Step.piece(16, 25),
    :damaged_piece(5, 30),
    :piece_past_the_end,
    :conflicting_piece,
    :piece_on_full_disk(0, 37),
    :piece_with_failed_sync(16, 25),
    :text_as_request,
    :read,
    :finish,
    :delete,
    :list,
  )
  expect_card_leaves_no_trace([:piece(0, 15), step], [:piece(20, 37), step])
}

test "no digit of a card affects what's written or logged, with any steps" (
  before_restart: Steps,
  after_restart: Steps,
) {
  set_time_limit(120s)
  expect_card_leaves_no_trace(before_restart, after_restart)
}

const bos_chat = "Mine's 4111 1111 1111 1111, order 1234"

// Returns bo's replies, in rounds that each have a step of ann's and then one of bo's.
fn replies_to_bo(rounds: [(Step, Step)], has_ann: Bool) -> List<u8> {
  var replies = ""
  with_server(() => {
    sign_in("a")
    sign_in("b", user: "bo")
    if has_ann { expect open(chat) == "NEED 0 38\nOK\n" }
    for (anns_step, bos_step) in rounds {
      if has_ann { _ = take_step("ann", chat, anns_step) }
      replies.add(take_step("bo", bos_chat, bos_step))
    }
  })

  replies.into_bytes()
}

test "no reply to one user depends on what another does with the same name" (
  rounds: List<(Step, Step)>,
) {
  set_time_limit(120s)
  opening: List<(Step, Step)> = [(:piece(0, 20), :read), (:finish, :open)]
  steps = opening + rounds.first_items(8)
  expect sim.in_own_run(() => replies_to_bo(steps, true)) == replies_to_bo(steps, false)
}
