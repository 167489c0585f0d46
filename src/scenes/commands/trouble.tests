// How a command keeps trying, and when it gives up.
import server/scenarios { kill, listen_at, main_host, start, wait, write_bytes }
import ../common { files_on, masked_short_chat, token, usual_settings }
import ../desk {
  by_protocol, now, printed, reason, result_of, run_on_desk, saved_files, send_chat, sent,
  start_on_desk, with_desk,
}
import ../played_server {
  Step, accept_again, answer, heading, play_from, play_until, usual_request, with_played_server,
}

with scenarios

test "a command waits for a server that's down" {
  with_desk(() => {
    _ = by_protocol("OPEN chat 5\n")
    kill()
    command = start_on_desk("list")
    wait(4m)
    start(usual_settings)
    expect result_of(command) == printed("UPLOAD chat 5 5\n")
  })
}

test "with nothing listening, a command gives up after its wait" {
  (arguments, limit) = each(("list --wait 2", 2s), ("delete --name chat", 300s))
  with_desk(() => {
    kill()
    began = now()
    result = run_on_desk(arguments)
    expect reason(result) == "gave_up" and result.stderr.contains("unreachable")
    expect limit <= now() - began < limit + 200ms
  })
}

test "a list that's cut off, put off or left hanging is asked for again, and printed once" {
  with_played_server("list", command => {
    expect answer("OK\n") == "LIST\n"
    (ending, is_kept_open) = each(("UPLOAD b 5", false), ("ERR try_later\n", true), ("", true))
    reply = write_bytes("played", "UPLOAD a 5 5\n{ending}", if is_kept_open { 20s } else { 1s })
    expect reply.is_closed() == is_kept_open
    expect accept_again() == "LIST\n"
    _ = answer("UPLOAD a 5 4\nOK\n")
    expect result_of(command) == printed("UPLOAD a 5 4\n")
  })
}

test "a server that's always slow gets longer to answer each time" {
  with_played_server("delete --name chat", command => {
    expect answer("OK\n") == "TAG chat\n"
    expect answer("TAG 7\nOK\n") == "DELETE chat@7\n"
    expect write_bytes("played", "", 25s).is_closed()
    expect accept_again() == "DELETE chat@7\n"
    wait(25s)
    _ = answer("OK\n")
    expect result_of(command) == printed("")
  })
}

test "a reply that never ends isn't progress" {
  with_played_server("list --wait 5", command => {
    _ = answer("OK\n")
    for number in 0..6 { _ = answer("UPLOAD a{number} 5 5\n") }
    expect command.exit_code() is not none
    expect reason(result_of(command)) == "gave_up" and command.stderr().contains("silent")
  })
}

test "a refusal or a reply that makes no sense ends a command at once, and isn't quoted" {
  (reply, expected) = each(
    ("ERR bad_request\n", "bad_request"),
    ("ERR too_many_uploads\n", "too_many_uploads"),
    ("ERR {token}\n", "bad_reply"),
    ("4111 1111 1111 1111\n", "bad_reply"),
    ("UPLOAD a 5 6\nOK\n", "bad_reply"),
    ("UPLOAD b 5 5\nUPLOAD a 5 5\nOK\n", "bad_reply"),
    ("x".repeat(600), "bad_reply"),
  )
  with_played_server("list", command => {
    _ = answer("OK\n")
    _ = answer(reply)
    expect command.exit_code() is not none
    expect reason(result_of(command)) == expected
  })
}

test "send gives up on a server that never answers, or that puts off or spoils every piece" {
  (reply, trouble) =
    each(("", "silent"), ("ERR try_later\n", "try_later"), ("ERR checksum\n", "checksum"))
  with_played_server("{send_chat} --wait 2", command => {
    began = now()
    if reply != "" {
      play_until(:piece)
      while command.exit_code() is none {
        _ = answer(reply)
        listen_at("played", 8090)
        if answer("") != "" and answer("OK\n") != "" { _ = answer("NEED 0 33\nOK\n") }
      }
    }

    result = result_of(command)
    expect reason(result) == "gave_up" and result.stderr.contains("trouble was {trouble}")
    expect 1800ms <= now() - began < 4s
  })
}

test "after trouble at any request, send resumes where it can" {
  step = each(Step.all)
  reply = each(
    "ERR try_later\n",
    if step is :piece { "ERR checksum\n" } else { "ERR incomplete\n" },
    "O",
    "",
  )
  with_played_server("{send_chat} --out safe.txt", command => {
    play_until(step)
    _ = write_bytes("played", reply, if reply == "O" { 100ms } else { 20s })
    if step is :piece | :finish {
      expect accept_again() == usual_request(:reopen)
      expect answer("NEED 0 33\nOK\n") == usual_request(:piece)
      play_from(:piece)
    } else {
      expect accept_again() == usual_request(step)
      play_from(step)
    }

    // The played server asks for the piece again, even if it had accepted it.
    expect result_of(command) == sent(if step is :finish { 66 } else { 33 })
    expect files_on(main_host()) == saved_files()
  })
}

test "each piece that's accepted and each text that's read back starts the wait again" {
  with_played_server("{send_chat} --wait 2", command => {
    play_until(:begin)
    _ = answer("{heading}NEED 0 1\nNEED 2 1\nNEED 4 1\nOK\n")
    var replies: List<Text> = ["OK\n", "OK\n", "OK\n"]
    for index in 0..3 {
      replies.push("TEXT 11\n{masked_short_chat[11 * index..11 * index + 11]}\nOK\n")
    }

    for reply in replies {
      wait(1500ms)
      if answer(reply) == "FINISH chat@7\n" { _ = answer("MASKED 9 19\nOK\n") }
    }

    _ = answer("OK\n")
    expect result_of(command) == sent(3)
  })
}

test "send gives up on a server whose disk stays full, and carries on when it's run again" {
  with_desk(() => {
    _ = by_protocol("OPEN chat 33 mon\n")
    main_host().set_disk_fault(:full)
    began = now()
    result = run_on_desk("{send_chat} --wait 2")
    expect reason(result) == "gave_up" and result.stderr.contains("try_later")
    expect 2s <= now() - began < 2200ms

    main_host().set_disk_fault(:ok)
    expect run_on_desk(send_chat) == sent(33)
  })
}
