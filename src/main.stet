// A storage peer that rebuilds lost blocks of footage from row and column parity. README.md
// describes its protocol.
import cli
import net
import system
import tasks
import server/listener
import server/saved_state
import ./state { database }
import ./talk

// Rebuilds lost blocks of footage from row and column parity.
data Options is cli.Cli {
  listen: net.Address,  // where the lab and the drive agents connect
  data: cli.File?,      // the folder for the peer's records (data by default)
}

fn run_listener(options: Options) {
  has_listened = listener.serve(
    options.listen.host,
    options.listen.port,
    talk.options,
    port => Console.line("listening on {options.listen.line_with_port(port)}"),
    connection => talk.handle_connection(edit connection),
    talk.send_goodbye,
  )
  if not has_listened { tasks.quit(1) }
}

fn main() {
  system.private_file_modes()  // so that this machine's other users can't read what it saves
  options = cli.read<Options>("parity-peer")
  data: Path = options.data?.path() else "data"
  with saved_state.Store = database.open_in(data) {
    database.upkeep().run(() => run_listener(options))
  }
}
