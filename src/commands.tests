// The scenes of list, delete and the command line. The others are in scenes/commands/.
import server/scenarios
import ./scenes/common { token }
import ./scenes/desk { by_protocol, desk, now, printed, reason, run_on_desk, with_desk }

with scenarios

test "list prints the uploads, and delete prints nothing even if there's none" {
  with_desk(() => {
    expect run_on_desk("list") == printed("")
    _ = by_protocol("OPEN chat 33 mon\nOPEN a-1 5\n")
    expect run_on_desk("list") == printed("UPLOAD a-1 5 5\nUPLOAD chat 33 33 mon\n")
    for _ in 0..2 { expect run_on_desk("delete --name chat") == printed("") }
    expect run_on_desk("list") == printed("UPLOAD a-1 5 5\n")
  })
}

test "a wrong command line is refused" {
  with_desk(() => {
    result = run_on_desk(
      each(
        "list --wait 0",
        "list --wait 86401",
        "list chat",
        "delete",
        "delete --name 'a b'",
        "--data data list",
        "--min-digits 4 list",
      )
    )
    expect result.exit_code == 2 and result.stdout == ""
    expect run_on_desk("list --wait 86400") == printed("")
  })
}

test "with no command, the server still needs its address and its folder" {
  (arguments, missing) = each(("", "--listen"), ("--data d", "--listen"), ("--listen :1", "--data"))
  with_desk(() => {
    result = desk().run_command(arguments)
    expect result.exit_code == 2 and result.stderr.contains("{missing} is needed")
  })
}

test "a token that's wrong, missing or on two lines ends a command at once, and isn't shown" {
  (setting, expected) = each(
    ("TOKEN=token-of-nobody", "denied"),
    ("", "no_token"),
    ("TOKEN='{token}\nDELETE chat'", "no_token"),
  )
  with_desk(() => {
    began = now()
    expect reason(desk().run_command("{setting} list --to server:8090")) == expected
    expect now() - began < 1s
  })
}
