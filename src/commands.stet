// The commands that a shift lead runs against a server. README.md describes them.
import cli
import io
import settings
import system
import ./client
import ./link { Link }
import ./protocol { Name }

pub type Command =
  | list(ListOptions)      // print your uploads
  | delete(DeleteOptions)  // delete an upload

pub type Wait = Int where 1 <= it <= 86_400

pub data ListOptions {
  to: settings.Peer,  // the server
  wait: Wait = 300,   // how long to keep trying
}

pub data DeleteOptions {
  to: settings.Peer,  // the server
  name: Name,         // the upload's name
  wait: Wait = 300,   // how long to keep trying
}

pub Command is cli.Cli
pub ListOptions is cli.Cli { wait as "--wait SECONDS" }
pub DeleteOptions is cli.Cli { name as "--name NAME", wait as "--wait SECONDS" }

pub fn run(command: Command) -> u8 {
  output = carry_out(command) catch failure {
    return io.report(1, "seams: {system.unquoted_line(failure.message())}")
  }

  io.write_stdout(output) catch e {
    return io.report(1, "seams: output_lost: {e}. Run this again to see its result.")
  }

  0
}

// Returns what to print, so that a command that fails prints nothing.
fn carry_out(command: Command) -> Text {
  match command {
    :list(options) => {
      var server = Link(options.to, Duration.from_seconds(options.wait))
      server.keep_trying(client.list).map(summary => summary.line()).join("")
    }
    :delete(options) => {
      var server = Link(options.to, Duration.from_seconds(options.wait))
      server.keep_trying(link => client.delete(edit link, options.name))
      ""
    }
  }
}
