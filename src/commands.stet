// The commands that a shift lead runs against a server. README.md describes them.
import cli
import io
import settings
import system
import ./client
import ./link { Link }
import ./protocol { Name }
import ./send

pub type Command =
  | send(file: cli.File, SendOptions)  // upload a transcript, and check its masked text
  | list(ListOptions)                  // print your uploads
  | delete(DeleteOptions)              // delete an upload

pub type Wait = Int where 1 <= it <= 86_400

pub data SendOptions {
  to: settings.Peer,  // the server
  name: Name,         // the upload's name
  id: Name?,          // the transcript's id, in place of FILE's modification time
  wait: Wait = 300,   // how long to keep trying without progress
}

pub data ListOptions {
  to: settings.Peer,  // the server
  wait: Wait = 300,   // how long to keep trying
}

pub data DeleteOptions {
  to: settings.Peer,  // the server
  name: Name,         // the upload's name
  wait: Wait = 300,   // how long to keep trying
}

pub Command is cli.Cli

pub SendOptions is cli.Cli {
  name as "--name NAME", id as "--id ID", wait as "--wait SECONDS"
}

pub ListOptions is cli.Cli { wait as "--wait SECONDS" }
pub DeleteOptions is cli.Cli { name as "--name NAME", wait as "--wait SECONDS" }

pub fn run(command: Command) -> u8 {
  output = carry_out(command) catch failure {
    return io.report(1, "seams: {system.unquoted_line(failure.message())}")
  }

  io.write_stdout(output) catch e {
    return io.report(1, "seams: output_lost: {e}. Run this again to see its result.")
  }

  0
}

// Returns what to print, so that a command that fails prints nothing.
fn carry_out(command: Command) -> Text {
  match command {
    :send(file, options) => {
      var server = Link(options.to, Duration.from_seconds(options.wait))
      report = send.send(edit server, options.name, options.id, file.path())
      "{options.name}: {report.size} bytes, {report.sent} sent, {report.masked} masked\n"
    }
    :list(options) => {
      var server = Link(options.to, Duration.from_seconds(options.wait))
      server.keep_trying(client.list).map(summary => summary.line()).join("")
    }
    :delete(options) => {
      var server = Link(options.to, Duration.from_seconds(options.wait))
      server.keep_trying(link => client.delete(edit link, options.name))
      ""
    }
  }
}
