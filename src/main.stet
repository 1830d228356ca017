// TOKENS=team:token,… flight-filing --listen HOST:PORT --data DIR
//
// Files drone test flights that keep clear of each other. README.md describes the protocol.
import cli
import net
import system
import tasks
import server/config
import server/listener
import server/rules
import server/saved_state
import ./names { Name }
import ./roster { Roster, Sessions }
import ./state { database }
import ./talk

data Options is cli.Cli {
  listen: net.Address,  // where teams connect
  data: cli.File,       // the folder that holds what's on file
}

fn read_tokens() -> config.Tokens {
  tokens = config.tokens_from_env("TOKENS")
  if tokens.names().any(team => Name.of(team) is none) {
    fail config.exit_error(2, "a team's name in TOKENS has to be 1 to 64 of a-z, 0-9, - and _")
  }

  tokens
}

// The first sweep is at startup, since the server may not stay up for an hour.
fn remove_expired_hourly() {
  loop {
    database.change(
      rules.no_caller(),
      (state, tx) => state.remove_expired(tx.now.seconds()),
    ) catch e {
      Log.line("can't remove what has expired: {e}")
    }

    if tasks.sleep(1h) is not :woke { return }
  }
}

fn serve(address: net.Address, tokens: config.Tokens) {
  has_listened = listener.serve(
    address.host,
    address.port,
    talk.options,
    port => Console.line("listening on {address.line_with_port(port)}"),
    connection => talk.handle_connection(edit connection, tokens),
    talk.send_goodbye,
    background: remove_expired_hourly,
  )
  if not has_listened { tasks.quit(1) }
}

fn main() {
  system.private_file_modes()
  options = cli.read<Options>("flight-filing")
  tokens = read_tokens()
  with saved_state.Store = database.open_in(options.data.path(), saved_state.Options {}),
      Sessions = Roster() {
    database.upkeep().run(() => serve(options.listen, tokens))
  }
}
