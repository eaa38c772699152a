// A storage peer that rebuilds lost blocks of footage from row and column parity. README.md
// describes its protocol.
import cli
import net
import system
import tasks
import server/config
import server/listener
import server/saved_state
import ./background
import ./manifest { Name }
import ./state { database }
import ./talk

// Rebuilds lost blocks of footage from row and column parity.
data Options is cli.Cli {
  listen: net.Address,       // where the lab and the drive agents connect
  data: cli.File?,           // the folder for the peer's records (data by default)
  patience: Duration = 10m,  // how long a drive may be quiet before its blocks count as missing
  scrub_every: Duration?,    // how long after a grid's last scrub to start another (off by default)
}

// One change has to hold the longest inventory, and the removal of all that it replaces.
const store_options: saved_state.Options = saved_state.Options { max_change_bytes: 256 << 20 }

fn read_tokens() -> config.Tokens {
  tokens = config.tokens_from_env("TOKENS")
  if tokens.names().any(name => Name.of(name) is none) {
    fail config.exit_error(2, "a name in TOKENS has to be 1 to 64 letters, digits, _ or -")
  }

  tokens
}

fn run_listener(options: Options, tokens: config.Tokens) {
  has_listened = listener.serve(
    options.listen.host,
    options.listen.port,
    talk.options,
    port => Console.line("listening on {options.listen.line_with_port(port)}"),
    connection => talk.handle_connection(edit connection, tokens, options.scrub_every),
    talk.send_goodbye,
    background: () => background.run(options.patience, options.scrub_every),
  )
  if not has_listened { tasks.quit(1) }
}

fn main() {
  system.private_file_modes()  // so that this machine's other users can't read what it saves
  options = cli.read<Options>("parity-peer")
  if options.patience < 1s {
    fail cli.invalid("parity-peer", "--patience has to be at least 1s")
  }

  if options.scrub_every is some(interval) and interval < 1s {
    fail cli.invalid("parity-peer", "--scrub-every has to be at least 1s")
  }

  tokens = read_tokens()
  data: Path = options.data?.path() else "data"
  with saved_state.Store = database.open_in(data, store_options) {
    database.upkeep().run(() => run_listener(options, tokens))
  }
}
