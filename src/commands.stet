// The commands that a shift lead runs against a server. README.md describes them.
import cli
import io
import settings
import sockets
import system
import ./client
import ./copies { Copies }
import ./failure { Failure }
import ./link { Link }
import ./protocol { Name }
import ./send
import ./signals

pub type Command =
  | send(file: cli.File, SendOptions)  // upload a transcript, and check its masked text
  | list(ListOptions)                  // print your uploads
  | delete(DeleteOptions)              // delete an upload

pub type Wait = Int where 1 <= it <= 86_400

pub data SendOptions {
  to: settings.Peer,  // the server
  name: Name,         // the upload's name, which is 1 to 100 of a-z, 0-9, - and _
  id: Name?,          // an id in the same form, in place of FILE's modification time
  out: cli.File?,     // where to save the masked text, with its positions in COPY.positions
  wait: Wait = 300,   // how long to keep trying without progress
}

pub data ListOptions {
  to: settings.Peer,  // the server
  wait: Wait = 300,   // how long to keep trying
}

pub data DeleteOptions {
  to: settings.Peer,  // the server
  name: Name,         // the upload's name, which is 1 to 100 of a-z, 0-9, - and _
  wait: Wait = 300,   // how long to keep trying
}

pub Command is cli.Cli

pub SendOptions is cli.Cli {
  name as "--name NAME", id as "--id ID", out as "--out COPY", wait as "--wait SECONDS"
}

pub ListOptions is cli.Cli { wait as "--wait SECONDS" }
pub DeleteOptions is cli.Cli { name as "--name NAME", wait as "--wait SECONDS" }

// `out` is what send's --out asks for.
pub fn run(command: Command, out: Copies?) -> u8 {
  // A signal cancels the work, so that it removes its draft.
  (exit_code, signal) =
    sockets.until_signal(signals.canceling, signals.grace, () => run_and_print(command, out))
  if exit_code != 0 and signal is some(received) { Signals.exit_with_signal(received) }
  exit_code
}

fn run_and_print(command: Command, out: Copies?) -> u8 {
  output = carry_out(command, out) catch failure { return report_failure(failure) }
  io.write_stdout(output) catch e {
    if e.reason is :canceled { return report_failure(:interrupted) }
    return io.report(1, "seams: output_lost: {e}. Run this again to see its result.")
  }

  0
}

fn report_failure(failure: Failure) -> u8 {
  exit_code = io.report(1, "seams: {system.unquoted_line(failure.message())}")
  if failure is :differs_at(description) { io.print_error(description) }
  exit_code
}

// Returns what to print, so that a command that fails prints nothing.
fn carry_out(command: Command, out: Copies?) -> Text {
  var server = link_for(command)
  match command {
    :send(file, options) => {
      report = send.send(edit server, options.name, options.id, file.path(), out)
      "{options.name}: {report.size} bytes, {report.sent} sent, {report.masked} masked\n"
    }
    :list(_) => server.keep_trying(client.list).map(summary => summary.line()).join("")
    :delete(options) => {
      // It only asks once, so that every try is for the same upload.
      tag = server.keep_trying(link => client.tag(edit link, options.name))
      server.keep_trying(link => client.delete(edit link, options.name, tag))
      ""
    }
  }
}

fn link_for(command: Command) -> Link {
  (to, wait) = match command {
    :send(_, options) => (options.to, options.wait)
    :list(options) => (options.to, options.wait)
    :delete(options) => (options.to, options.wait)
  }

  Link(to, Duration.from_seconds(wait))
}
