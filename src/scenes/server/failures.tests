// Restarts, crashes and disks that fail.
import codec
import sha256
import tasks
import server/scenarios {
  checkpoint, count_writes_containing, power_loss, read_file, read_file_bytes, send_sigterm,
  set_disk_fault, start, stored_rows, wait, write_bytes,
}
import ../by_hand {
  file, finish, open, restart, resume, send, send_piece, send_with_fault, sign_in, with_chat,
}
import ../common { anns_file_names, chat, masked_chat, path_of, usual_settings, with_server }

with scenarios

// ## Resuming

fn expect_card_was_never_written() {
  expect count_writes_containing("order 77") > 0  // This shows that the search works.

  // Each group has a neighbor with it, since the store's own checksums can have any four digits.
  for group in ["s 4929", "1735-", "-8264", "0194,"] { expect count_writes_containing(group) == 0 }
}

test "after a restart, the server asks again for the edges and nothing else" {
  with_chat(() => {
    since = checkpoint()
    expect send_piece(chat, 0, 18) == "OK\n"
    expect send_piece(chat, 21, 38) == "OK\n"
    expect open(chat) == "NEED 18 3\nOK\n"

    if each(false, true) { send_sigterm() }
    restart()
    expect open(chat) == "NEED 9 4\nNEED 14 9\nNEED 24 4\nOK\n"
    expect resume(chat) == "MASKED 9 19\nOK\n"
    expect file() == masked_chat

    expect_card_was_never_written()
    expect since.places_reached("4929") == []
    expect count_writes_containing(codec.hex(sha256.sha256(chat[..18]))) == 0
  })
}

test "a client that doesn't notice a restart is asked for the lost edges when it finishes" {
  with_chat(() => {
    expect send_piece(chat, 0, 13) == "OK\n"
    restart()
    expect send_piece(chat, 13, 38) == "OK\n"
    expect finish() == "NEED 9 4\nERR incomplete\n"
    expect send_piece(chat, 9, 13) == "OK\n"
    expect finish() == "MASKED 9 19\nOK\n"
    expect_card_was_never_written()
  })
}

test "a piece that meets a full disk can be sent again" {
  with_chat(() => {
    set_disk_fault(:full)
    expect send_piece(chat, 0, 38) == "ERR try_later\n"
    set_disk_fault(:ok)
    expect finish() == "NEED 0 38\nERR incomplete\n"
    expect resume(chat) == "MASKED 9 19\nOK\n"
  })
}

test "a piece whose sync fails doesn't spoil the pieces that are written beside it later" {
  with_chat(() => {
    set_disk_fault(:error)
    expect send_piece(chat, 16, 38) == "ERR try_later\n"
    set_disk_fault(:ok)
    expect send_piece(chat, 0, 16) == "OK\n"

    restart()
    expect resume(chat) == "MASKED 9 19\nOK\n"
    expect file() == masked_chat
  })
}

// This runs many times, with a crash, a power loss, a full disk or a failed sync at each step.
test "whatever fails, no card reaches the disk, and sending what's asked for gives the same file" {
  set_time_limit(120s)
  with_server(() => {
    sign_in("a")
    simulate(() => {
      _ = open(chat)
      for (start, end) in [(16, 38), (0, 16)] { _ = send_piece(chat, start, end) }
      _ = finish()
    })

    sign_in("b")
    expect resume(chat, "b") == "MASKED 9 19\nOK\n"
    power_loss()
    expect file() == masked_chat
    expect read_file(path_of("positions")) == "MASKED 9 19\n"
    expect_card_was_never_written()
  })
}

// ## Stray files

test "an upload that doesn't fit on the disk leaves no files" {
  with_server(() => {
    sign_in("a")
    set_disk_fault(:full)
    expect open(chat) == "ERR try_later\n"
    expect read_file_bytes(path_of("txt")) is none
    set_disk_fault(:ok)
    expect resume(chat) == "MASKED 9 19\nOK\n"
  })
}

// The files of an unfinished upload are there exactly if the server knows of it.
fn expect_no_stray_files() {
  sign_in("b")
  is_known = finish("b") != "ERR unknown_upload\n"
  expect anns_file_names() == if is_known { ["chat.marks", "chat.txt"] } else { [] }
}

test "a shutdown during an OPEN leaves no stray files" {
  with_server(() => {
    delay = 500ms * each(1..24)
    sign_in("a")
    set_disk_fault(:slow(1s))
    _ = tasks.all(
      () => write_bytes("a", "OPEN chat 38\n", 1m),
      () => {
        wait(delay)
        send_sigterm()
      },
    )

    set_disk_fault(:ok)
    start(usual_settings)
    expect_no_stray_files()
  })
}

test "an OPEN or DELETE that's canceled or fills the disk at any step leaves no stray files" {
  set_time_limit(120s)
  with_server(() => {
    sign_in("a")
    is_delete = each(false, true)
    if is_delete { _ = open(chat) }
    simulate(only: [:cancel, :disk_full], () => {
      _ = if is_delete { send("a", "DELETE chat\n") } else { open(chat) }
    })

    expect_no_stray_files()
  })
}

test "an OPEN whose syncs fail from any point on only leaves files if it may have been saved" {
  with_server(() => {
    sign_in("a")
    expect send("a", "DELETE chat\n") == "OK\n"  // A new store saves its own id with this change.
    since = checkpoint()
    reply = send_with_fault("a", "OPEN chat 38\n", :error_after(each(0..14)))
    may_be_saved = reply.ends_with("OK\n") or since.was_logged("may or may not have been saved")
    expect anns_file_names() == if may_be_saved { ["chat.marks", "chat.txt"] } else { [] }
  })
}

test "an upload that's deleted after a kill during FINISH leaves no files" {
  with_chat(() => {
    expect send_piece(chat, 0, 38) == "OK\n"
    simulate(only: [:crash], () => { _ = finish() })

    sign_in("b")
    expect send("b", "DELETE chat\n") == "OK\n"
    expect anns_file_names() == []
  })
}

test "whatever failed in an upload's life, a DELETE that succeeds leaves no file or row" {
  set_time_limit(120s)
  with_server(() => {
    sign_in("a")
    simulate(() => {
      _ = open(chat)
      _ = send_piece(chat, 0, 38)
      _ = finish()
      _ = send("a", "DELETE chat\n")
    })

    sign_in("b")
    expect send("b", "DELETE chat\n") == "OK\n"
    expect anns_file_names() == []
    for name in ["uploads", "unwritten", "deleted"] { expect stored_rows(name) == [] }
  })
}
