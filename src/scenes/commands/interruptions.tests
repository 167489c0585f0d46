// What a command says and leaves behind if a signal comes, or FILE goes away, at any moment.
import io
import sim
import unix
import server/scenarios { CommandResult, HostProcess, becomes_true, main_host, wait }
import ../common { card_line, files_on, masked_card_line, short_chat }
import ../desk {
  desk, reason, result_of, run_on_desk, send_chat, start_on_desk, with_desk, write_earlier_copies,
}
import ../played_server { Step, play_from, play_until, with_played_server }

with scenarios

const interrupted_message = "seams: interrupted: Run this again to carry on.\n"

fn copies_on_desk() -> (Text?, Text?) {
  (desk().read_file("safe.txt"), desk().read_file("safe.txt.positions"))
}

fn mondays_copies() -> (Text?, Text?) { ("Hi. {masked_card_line}", "MASKED 13 19\n") }

fn tuesdays_copies() -> (Text?, Text?) { (masked_card_line, "MASKED 9 19\n") }

const save_tuesday = "send --name tue --out safe.txt chat.log"

fn with_monday_saved(scenario: fn()) {
  with_desk(() => {
    desk().write_file("chat.log", "Hi. {card_line}")
    expect run_on_desk("send --name mon --out safe.txt chat.log").exit_code == 0
    expect copies_on_desk() == mondays_copies()
    desk().write_file("chat.log", card_line)
    scenario()
  })
}

// Runs a command, and calls `interfere` just before one of the file operations that it or the
// server makes. The test runs once for each of them.
fn run_with_interference(arguments: Str, interfere: concurrent fn(HostProcess)) -> CommandResult {
  last = 150
  operation = each(1..=last)
  desk().pause(1s)
  command = start_on_desk(arguments)
  (result, interfered) =
    sim.pause_at_file_operation(operation, 1m, () => result_of(command), _ => interfere(command))
  if operation == 1 { expect interfered is not none }
  if operation == last { expect interfered is none }  // So no operation was left out.
  result
}

// ## Signals

test "a send that's interrupted at any request leaves no draft" {
  with_played_server("{send_chat} --out safe.txt", command => {
    play_until(each(Step.all))
    command.signal(each(:int, :term, :hup))
    expect command.wait_for_exit(1s) is some(code) and code > 128 and command.stdout() == ""
    expect files_on(main_host()) == [("chat.log", short_chat)]
  })
}

test "a signal that comes once either copy has been replaced leaves both new" {
  with_monday_saved(() => {
    desk().set_disk_fault(:slow(1s))
    command = start_on_desk(save_tuesday)
    expect becomes_true(1m, () => copies_on_desk() != mondays_copies())
    command.signal(each(:int, :term, :hup))
    _ = result_of(command)
    expect copies_on_desk() == tuesdays_copies() and files_on(desk()).size == 3
  })
}

test "whenever signals come, and however slow the disk is, both copies are old or both are new" {
  set_time_limit(120s)
  signals: List<unix.SignalKind> = each([:term], [:hup], [:int, :int], [:quit], [:usr1])
  with_monday_saved(() => {
    desk().set_disk_fault(:slow(3s))
    result = run_with_interference(save_tuesday, command => {
      for signal in signals {
        command.signal(signal)
        wait(300ms)
      }
    })

    expect copies_on_desk() == tuesdays_copies()
      or (result.exit_code > 128 and copies_on_desk() == mondays_copies())
  })
}

test "Ctrl-C while COPY is being synced doesn't blame its folder" {
  with_monday_saved(() => {
    desk().set_disk_fault(:slow(2s))
    command = start_on_desk(save_tuesday)
    wait(1s)
    command.signal(:int)
    expect result_of(command).stderr == interrupted_message and copies_on_desk() == mondays_copies()
  })
}

test "whenever a signal stops a command, it says interrupted and leaves no draft" {
  set_time_limit(120s)
  arguments = each(save_tuesday, "send --name tue chat.log", "delete --name mon")
  with_monday_saved(() => {
    result = run_with_interference(arguments, command => {
      command.signal(:int)
      wait(100ms)
    })

    expect files_on(desk()).size == 3
    if result.exit_code != 0 {
      expect result == CommandResult { exit_code: 130, stderr: interrupted_message }
    }
  })
}

// ## A FILE that goes away

test "a FILE that's renamed while its pieces are sent is unreadable, with or without --out" {
  with_played_server("{send_chat} {each("", "--out safe.txt")}", command => {
    play_until(:piece)
    main_host().run_function(() => io.rename("chat.log", "chat.log.1"))
    play_from(:piece)
    expect reason(result_of(command)) == "unreadable"
    expect files_on(main_host()) == [("chat.log.1", short_chat)]
  })
}

test "whenever FILE goes away or can't be reached, it's FILE that's blamed" {
  set_time_limit(120s)
  is_removed = each(true, false)
  with_desk(() => {
    desk().write_file("logs/chat.log", short_chat)
    write_earlier_copies(desk())
    result = run_with_interference("send --name chat --out safe.txt logs/chat.log", _ => {
      desk().edit_disk(disk => {
        if is_removed {
          _ = disk.files.swap_remove("logs/chat.log")
        } else {
          disk.denied.push("logs/chat.log")
        }
      })
    })

    // A FILE that goes while it's being compared has changed.
    if result.exit_code != 0 {
      expect reason(result) == "unreadable" or (is_removed and reason(result) == "differs")
      expect copies_on_desk() == ("earlier", "earlier")
    }
  })
}
