// That no card leaks to the disk or the log, and nothing leaks from one user to another.
//
// A search only finds a secret in the form that it looks for. So most of these tests take the same
// steps twice, with and without a secret, and anything that differs between the two runs is a leak.
import sim
import server/scenarios { checkpoint, close, count_writes_containing, send_sigterm }
import ../by_hand {
  file, finish, open, restart, resume, send, send_piece, send_with_fault, sign_in, with_chat,
}
import ../common { chat, masked_chat, piece_request, with_server }

with scenarios

type Cut = Int where 0 <= it < 38

type Step =
  | piece(Cut, Cut)
  | damaged_piece(Cut, Cut)
  | piece_past_the_end
  | conflicting_piece
  | piece_on_full_disk(Cut, Cut)
  | piece_with_failed_sync(Cut, Cut)
  | text_as_request
  | open
  | read
  | finish
  | delete
  | list

type Steps = List<Step> where it.size <= 8

fn request_between(text: Str, a: Cut, b: Cut) -> List<u8> {
  piece_request(min(a, b), text[min(a, b)..=max(a, b)])
}

// Takes a step in an upload of `text`, on the connection "a" for ann or "b" for bo.
fn take_step(user: Str, text: Str, step: Step) -> Text {
  connection = user[..1]
  match step {
    :piece(a, b) => send(connection, request_between(text, a, b))
    :damaged_piece(a, b) => {
      var request = request_between(text, a, b)
      request[request.size - 1] ^= 1
      send(connection, request)
    }
    :piece_past_the_end => send(connection, piece_request(1, text))
    :conflicting_piece =>
      send(connection, piece_request(0, text[..1]) + piece_request(0, "?{text[1..]}"))
    :piece_on_full_disk(a, b) => send_with_fault(connection, request_between(text, a, b), :full)
    :piece_with_failed_sync(a, b) =>
      send_with_fault(connection, request_between(text, a, b), :error)
    :text_as_request => {
      reply = send(connection, "{text}\n")
      close(connection)
      sign_in(connection, user)
      reply
    }
    :open => open(text, connection)
    :read => send(connection, "READ chat 0 38\n")
    :finish => finish(connection)
    :delete => send(connection, "DELETE chat\n")
    :list => send(connection, "LIST\n")
  }
}

// ## Cards

// Its card differs from `chat`'s in every digit.
const other_chat = "Hi, it's 5376 6408-3597 2827, order 77"

// Uploads `text` with a restart partway, and returns all that was written, logged or printed.
fn traces_of_upload(text: Str, before_restart: [Step], after_restart: [Step]) -> List<u8> {
  var traces = List<u8>()
  with_chat(() => {
    since = checkpoint()
    for step in before_restart { _ = take_step("ann", text, step) }
    restart()
    for step in after_restart { _ = take_step("ann", text, step) }
    expect resume(text) == "MASKED 9 19\nOK\n"
    send_sigterm()

    // The scene counts every kind of write that the disk took, so none went another way.
    writes = Disk.write_at.calls
    expect writes.count(write => write.result is not :failed(:full)) == count_writes_containing("")
    for write in writes {
      traces.extend(concat(["at {write.args.at}: ", write.args.data]))
    }

    traces.extend(since.log_lines().join("\n") + since.output())
  })

  traces
}

fn expect_card_leaves_no_trace(before_restart: [Step], after_restart: [Step]) {
  traces = sim.in_own_run(() => traces_of_upload(chat, before_restart, after_restart))
  expect traces.contains(masked_chat)
  expect traces_of_upload(other_chat, before_restart, after_restart) == traces
}

test "no digit of a card affects what's written or logged, with each kind of step at an edge" {
  step = each(
    Step.piece(16, 25),
    :damaged_piece(5, 30),
    :piece_past_the_end,
    :conflicting_piece,
    :piece_on_full_disk(0, 37),
    :piece_with_failed_sync(16, 25),
    :text_as_request,
    :read,
    :finish,
    :delete,
    :list,
  )
  expect_card_leaves_no_trace([:piece(0, 15), step], [:piece(20, 37), step])
}

test "no digit of a card affects what's written or logged, with any steps" (
  before_restart: Steps,
  after_restart: Steps,
) {
  set_time_limit(120s)
  expect_card_leaves_no_trace(before_restart, after_restart)
}

// ## Other users

test "nobody can reach another user's upload" {
  with_chat(() => {
    expect send_piece(chat, 0, 20) == "OK\n"
    sign_in("b", user: "bo")
    expect send("b", piece_request(20, "x")) == "ERR unknown_upload\n"
    expect send("b", "READ chat 0 5\n") == "ERR unknown_upload\n"
    expect finish("b") == "ERR unknown_upload\n"

    expect send("b", "DELETE chat\n") == "OK\n"
    expect resume("Another text.", "b") == "OK\n"
    expect resume(chat) == "MASKED 9 19\nOK\n"
    expect file() == masked_chat
  })
}

const bos_chat = "Mine's 4111 1111 1111 1111, order 1234"

// Returns bo's replies, in rounds that each have a step of ann's and then one of bo's.
fn replies_to_bo(rounds: [(Step, Step)], has_ann: Bool) -> List<u8> {
  var replies = ""
  with_server(() => {
    sign_in("a")
    sign_in("b", user: "bo")
    if has_ann { expect open(chat) == "NEED 0 38\nOK\n" }
    for (anns_step, bos_step) in rounds {
      if has_ann { _ = take_step("ann", chat, anns_step) }
      replies.add(take_step("bo", bos_chat, bos_step))
    }
  })

  replies.into_bytes()
}

test "no reply to one user depends on what another does with the same name" (
  rounds: List<(Step, Step)>,
) {
  set_time_limit(120s)
  opening: List<(Step, Step)> = [(:piece(0, 20), :read), (:finish, :open)]
  steps = opening + rounds.first_items(8)
  expect sim.in_own_run(() => replies_to_bo(steps, true)) == replies_to_bo(steps, false)
}
