// Starts the server, or runs a command against one. README.md describes both, and the protocol.
import cli
import net
import settings
import system
import tasks
import server/config
import server/listener
import server/saved_state
import ./cards { Check, Length, Rules, usual_rules }
import ./commands
import ./copies { Copies }
import ./files { Files }
import ./state { Quotas, State, database }
import ./talk
import ./uploads { Uploads }

// The claims on these functions can't be bypassed.
claim never uses Files.write_window except [Uploads.add_piece]
claim never uses State.set_places except [Uploads.add_piece]
claim never uses Files.save_positions except [Uploads.finish]

// Masks card numbers in transcripts that arrive as unordered pieces. With no command it's the
// server, and the variable TOKENS lists who may upload, as name:token pairs with commas between
// them. A command signs in to a server with the token in the variable TOKEN.
data Options {
  listen: net.Address?,  // where clients connect (required for the server)
  data: cli.File?,  // the folder for the transcripts and records (required for the server)
  min_digits: Length = usual_rules.min_digits,  // the fewest digits in a card number
  max_digits: Length = usual_rules.max_digits,  // the most digits in a card number
  check: Check = usual_rules.check,  // which check digit a card number has to end with
  command: commands.Command?,
} where min_digits <= max_digits, "--min-digits is above --max-digits"

Options is cli.Cli { check as "--check", command as "COMMAND" }

fn Options.rules(self) -> Rules {
  Rules { ..usual_rules, min_digits: @min_digits, max_digits: @max_digits, check: @check }
}

pub fn main() -> u8 { run(Quotas {}) }

fn run(quotas: Quotas) -> u8 {
  system.private_file_modes()  // so that this machine's other users can't read what it saves
  options = cli.read<Options>("seams")
  command = options.command else {
    run_server(options, quotas)
    return 0
  }

  if options.listen is not none or options.data is not none or options.rules() != usual_rules {
    fail cli.invalid("seams", "a command can't take the server's options")
  }

  commands.run(command, wanted_copies())
}

// Returns the files that send's --out asks for. The limits can't name a file beside an argument's,
// so `load` adds COPY.positions to them. The alternative is to let the program, and so the server,
// edit any file. What `load` runs can't capture a variable, so it reads the command line again.
fn wanted_copies() -> Copies? {
  settings.load(() => {
    :send(_, options) = try cli.given<Options>().command else return none
    out = try options.out
    positions = Path.read("{out.text()}.positions") else panic("an argument has no zero byte")
    Copies { text: out.path(), positions }
  })
}

fn run_server(options: Options, quotas: Quotas) {
  address = options.listen else fail cli.invalid("seams", "--listen is needed")
  data = options.data else fail cli.invalid("seams", "--data is needed")
  tokens = read_tokens()
  uploads = Uploads { data: data.path(), rules: options.rules(), quotas }
  with saved_state.Store = database.open_in(uploads.data) {
    database.upkeep().run(() => serve(address, tokens, uploads))
  }
}

// Each user's files go in a folder with the user's name.
fn read_tokens() -> config.Tokens {
  tokens = config.tokens_from_env("TOKENS")
  for name in tokens.names() {
    if system.FileName.of(name) is none {
      fail settings.invalid(
        "TOKENS",
        "the name {name} has a slash or is . or .., so it can't be a folder's",
      )
    }
  }

  tokens
}

fn serve(address: net.Address, tokens: config.Tokens, uploads: Uploads) {
  has_listened = listener.serve(
    address.host,
    address.port,
    talk.options,
    port => Console.line("listening on {address.line_with_port(port)}"),
    connection => talk.handle_connection(edit connection, tokens, uploads),
    talk.send_goodbye,
  )
  if not has_listened { tasks.quit(1) }
}
