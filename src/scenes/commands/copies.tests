// What send --out saves, and what it leaves alone.
import file_details
import io
import server/scenarios { main_host, read_file, write_file }
import ../common { files_on, masked_short_chat, path_of, short_chat, token }
import ../desk {
  desk, printed, reason, result_of, run_on_desk, save_chat, saved_files, send_chat, sent,
  set_modified, with_desk, write_earlier_copies,
}
import ../played_server { play_from, play_until, with_played_server }

with scenarios

test "send saves the masked text and its positions, in place of any earlier files" {
  with_desk(() => {
    if each(false, true) { write_earlier_copies(desk()) }
    for size in [33, 0] {
      expect run_on_desk(save_chat) == sent(size)
      expect files_on(desk()) == saved_files()
    }

    desk().write_file("empty", "")
    expect run_on_desk("send --name none --out safe.txt empty")
      == printed("none: 0 bytes, 0 sent, 0 masked\n")
    expect desk().read_file("safe.txt") == "" and desk().read_file("safe.txt.positions") == ""
  })
}

test "if FILE has the token in it, so does COPY" {
  with_desk(() => {
    desk().write_file("chat.log", "{token} {short_chat}")
    expect run_on_desk(save_chat).exit_code == 0
    expect desk().read_file("safe.txt") == "{token} {masked_short_chat}"
  })
}

test "a file with a later time is another transcript, until the first is deleted" {
  with_desk(() => {
    expect run_on_desk(save_chat) == sent(33)
    set_modified("chat.log", 1799400000 + 86400)
    expect reason(run_on_desk(save_chat)) == "other_transcript"
    expect files_on(desk()) == saved_files() and read_file(path_of("txt")) == masked_short_chat
    expect run_on_desk("list") == printed("UPLOAD chat 33 0 1799400000\n")

    for _ in 0..2 { expect run_on_desk("delete --name chat") == printed("") }
    expect run_on_desk(save_chat) == sent(33)
  })
}

test "a text that's cut or changed on the server leaves the copies as they were" {
  (text, expected) = each(
    (masked_short_chat[..32], "damaged"),
    ("X{masked_short_chat[1..]}", "differs at byte 0, line 1"),
  )
  with_desk(() => {
    expect run_on_desk(save_chat) == sent(33)
    write_file(path_of("txt"), text)
    expect reason(run_on_desk(save_chat)) == expected
    expect files_on(desk()) == saved_files()
  })
}

test "copies that would replace FILE are refused before anything is opened" {
  arguments = each(
    "--out chat.log chat.log",
    "--out ./chat.log link",
    "--out link chat.log",
    "--out hard chat.log",
    "--out safe safe.positions",
    "--out b .b.af63df4c8601f1a5.saving~",
  )
  with_desk(() => {
    for path in ["safe.positions", ".b.af63df4c8601f1a5.saving~"] {
      desk().write_file(path, short_chat)
    }

    desk().run_function(() => {
      file_details.make_symlink("chat.log", "link")
      file_details.make_hard_link("chat.log", "hard")
    })

    before = files_on(desk())
    expect reason(run_on_desk("send --name chat {arguments}")) == "same_file"
    expect files_on(desk()) == before and run_on_desk("list") == printed("")
  })
}

test "a FILE that becomes a link to COPY during the upload isn't replaced either" {
  with_played_server("{send_chat} --out safe.txt", command => {
    play_until(:finish)
    main_host().run_function(() => {
      io.rename("chat.log", "safe.txt")
      file_details.make_symlink("safe.txt", "chat.log")
    })

    play_from(:finish)
    expect reason(result_of(command)) == "same_file" and read_file("safe.txt") == short_chat
  })
}

test "if either copy can't be saved, neither appears" {
  (folder, out) = each(("safe.txt", "safe.txt"), ("safe.txt.positions", "safe.txt"), ("a", "b/c"))
  with_desk(() => {
    desk().write_file("{folder}/kept", "")
    before = files_on(desk())
    expect reason(run_on_desk("send --name chat --out {out} chat.log")) == "cant_save"
    expect files_on(desk()) == before
  })
}

// This runs many times, with a crash, a power loss or a bad disk on either machine at each step.
test "whatever fails, each copy is the old one or the new, and running send again completes it" {
  set_time_limit(120s)
  with_desk(() => {
    write_earlier_copies(desk())
    arguments = "{save_chat} --id mon"  // A power loss takes away the time that the test gave FILE.

    // The files are counted as the command ends, since a later power cut can undo a removal.
    (result, file_count) = simulate(() => (run_on_desk(arguments), files_on(desk()).size))

    text = desk().read_file("safe.txt")
    positions = desk().read_file("safe.txt.positions")
    is_new = text == masked_short_chat and positions == "MASKED 9 19\n"
    if result.exit_code == 0 {
      expect is_new
    } else {
      expect result.stdout == ""
      expect is_new or (text == "earlier" and positions is some("earlier" | "MASKED 9 19\n"))

      // A draft only stays if the command was killed or the disk wouldn't remove it.
      is_stuck = Disk.unlink.calls.any(call => call.result is :failed(why) and why is not :missing)
      if result.exit_code != 137 and not is_stuck { expect file_count == 3 }
    }

    expect run_on_desk(arguments).exit_code == 0
    expect files_on(desk()) == saved_files()
  })
}

test "send writes no card's digit and no token, even if the server's text has lost its masks" {
  with_desk(() => {
    expect run_on_desk(save_chat) == sent(33)
    write_file(path_of("txt"), short_chat)
    expect reason(run_on_desk(save_chat)) == "differs at byte 9, line 1"

    writes = Disk.write_at.calls.map(write => write.args.data.utf8_lossy())
    expect writes.count(data => data.contains(masked_short_chat)) == 2  // The server's, and COPY's.
    expect not writes.any(data => data.contains("1111") or data.contains(token))
  })
}
