// island-weather --listen HOST:PORT [--data DIR]
//
// Questions island weather observers over TCP, and issues their reports as digit groups. README.md
// describes the dialogue.
import cli
import net
import system
import tasks
import server/config
import server/listener
import server/saved_state
import ./callers
import ./codes { CodeTable }
import ./state { database }
import ./talk

data Options is cli.Cli {
  listen: net.Address,  // where observers and the office connect
  data: cli.File?,      // the folder that holds the reports (data by default)
}

fn run_listener(address: net.Address, tokens: config.Tokens, codes: CodeTable) {
  has_listened = listener.serve(
    address.host,
    address.port,
    talk.options,
    port => Console.line("listening on {address.line_with_port(port)}"),
    connection => talk.handle_connection(edit connection, tokens, codes),
    talk.send_goodbye,
  )
  if not has_listened { tasks.quit(1) }
}

// The exit code is 2 for a bad setting, 3 if the data is in use, 4 if it's damaged, and 1 for any
// other failure.
fn main() {
  system.private_file_modes()  // so that this machine's other users can't read what it saves
  options = cli.read<Options>("island-weather")
  tokens = callers.read_tokens()
  data: Path = options.data?.path() else "data"
  with saved_state.Store = database.open_in(data) {
    database.upkeep().run(() => run_listener(options.listen, tokens, CodeTable()))
  }
}
