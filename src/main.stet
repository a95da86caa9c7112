// island-weather --listen HOST:PORT [--data DIR] [--codes FILE]
//
// Questions island weather observers over TCP, and issues their reports as digit groups. README.md
// describes the dialogue.
import cli
import net
import settings
import system
import tasks
import server/config
import server/listener
import server/saved_state
import ./callers
import ./codes { CodeTable }
import ./state { database }
import ./talk

data Options is cli.Cli {
  listen: net.Address,  // where observers and the office connect
  data: cli.File?,      // the folder that holds the reports (data by default)
  codes: cli.File?,     // the office's code table, as JSON (WMO's by default)
}

fn read_code_table() -> CodeTable {
  codes = settings.load(() => {
    file = cli.given<Options>().codes else return CodeTable()
    settings.read_json<CodeTable>(file.path())
  })

  if codes.is_ambiguous() {
    fail settings.invalid("--codes", "gives two words the same figure")
  }

  codes
}

fn run_listener(address: net.Address, tokens: config.Tokens, codes: CodeTable) {
  has_listened = listener.serve(
    address.host,
    address.port,
    talk.options,
    port => Console.line("listening on {address.line_with_port(port)}"),
    connection => talk.handle_connection(edit connection, tokens, codes),
    talk.send_goodbye,
  )
  if not has_listened { tasks.quit(1) }
}

// The exit code is 2 for a bad setting, 3 if the data is in use, 4 if it's damaged, and 1 for any
// other failure.
fn main() {
  system.private_file_modes()  // so that this machine's other users can't read what it saves
  options = cli.read<Options>("island-weather")
  tokens = callers.read_tokens()
  codes = read_code_table()
  data: Path = options.data?.path() else "data"
  with saved_state.Store = database.open_in(data), talk.Arrivals = talk.ArrivalCount {} {
    database.upkeep().run(() => run_listener(options.listen, tokens, codes))
  }
}
