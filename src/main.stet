// Starts the server. README.md describes its flags and its protocol.
import cli
import net
import system
import tasks
import server/config
import server/listener
import server/saved_state
import ./state { database }
import ./talk

// Masks card numbers in transcripts that arrive as unordered pieces. The variable TOKENS lists who
// may upload, as name:token pairs with commas between them.
data Options is cli.Cli {
  listen: net.Address,  // where clients connect
  data: cli.File,       // the folder for the masked transcripts and the server's records
}

fn main() {
  system.private_file_modes()  // so that this machine's other users can't read what it saves
  options = cli.read<Options>("seams")
  tokens = config.tokens_from_env("TOKENS")
  with saved_state.Store = database.open_in(options.data.path()) {
    database.upkeep().run(() => serve(options.listen, tokens))
  }
}

fn serve(address: net.Address, tokens: config.Tokens) {
  has_listened = listener.serve(
    address.host,
    address.port,
    talk.options,
    port => Console.line("listening on {address.line_with_port(port)}"),
    connection => talk.handle_connection(edit connection, tokens),
    talk.send_goodbye,
  )
  if not has_listened { tasks.quit(1) }
}
