// A server that the test plays line by line, for a command on the same machine.
import file_details
import server/scenarios { HostProcess, listen_at, main_host, write_bytes }
import ../main
import ./common { masked_short_chat, piece_request, short_chat, token }

// Runs `scenario` with no real server, once the command has connected to the test and signed in.
pub fn with_played_server(arguments: Str, scenario: fn(HostProcess)) {
  scenarios.run(main.main, autostart: false, files: [("chat.log", short_chat)], () => {
    listen_at("played", 8090)
    command = scenarios.start_command("TOKEN={token} {arguments} --to 127.0.0.1:8090")
    expect answer("") == "AUTH {token}\n"
    scenario(command)
  })
}

// Sends the played server's reply, and returns the command's next request.
pub fn answer(reply: [u8]) -> Text { write_bytes("played", reply, 1s).bytes().utf8_lossy() }

// Drops the played server's connection, and returns the first request on the next one.
pub fn accept_again() -> Text {
  listen_at("played", 8090)
  expect write_bytes("played", "", 1m).bytes() == "AUTH {token}\n"
  answer("OK\n")
}

// ## The usual talk

// The requests of an undisturbed `send_chat` after it has signed in, in order.
pub type Step = begin | piece | finish | read | reopen

// How the played server's reply to BEGIN starts.
pub const heading = "TAG 7\nRULES 13 19 luhn wide\n"

pub fn tagged_piece(offset: Int, piece: Str) -> Text {
  piece_request(offset, piece, "chat@7").utf8_lossy()
}

pub fn usual_request(step: Step) -> Text {
  match step {
    :begin => {
      file = main_host().run_function(() => file_details.metadata("chat.log", follow: true))
      "BEGIN chat 33 mon {file?.device else 0}:{file?.inode else 0}\n"
    }
    :piece => tagged_piece(0, short_chat)
    :finish => "FINISH chat@7\n"
    :read => "READ chat@7 0 33\n"
    :reopen => "OPEN chat@7 33 mon\n"
  }
}

fn usual_reply(step: Step) -> Text {
  match step {
    :begin => "{heading}NEED 0 33\nOK\n"
    :piece | :reopen => "OK\n"
    :finish => "MASKED 9 19\nOK\n"
    :read => "TEXT 33\n{masked_short_chat}\nOK\n"
  }
}

// Plays the usual talk up to this step's request, which is left unanswered.
pub fn play_until(last: Step) {
  var reply = "OK\n"  // to AUTH
  for step in Step.all[..=Int(last)] {
    expect answer(reply) == usual_request(step)
    reply = usual_reply(step)
  }
}

// Plays the usual talk from this step's reply on, for as long as the command goes on.
pub fn play_from(first: Step) { play(Step.all[Int(first)..]) }

// The same, once the test has given this step a reply of its own.
pub fn play_after(step: Step) { play(Step.all[Int(step) + 1..]) }

fn play(steps: [Step]) {
  for step in steps {
    if answer(usual_reply(step)) == "" { return }
  }
}
