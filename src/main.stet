// REVIEWERS=name:token,… merge-desk --listen HOST:PORT [--data DIR]
//
// A server on which reviewers merge duplicate customer records. README.md has the protocol.
import cli
import net
import system
import tasks
import server/config
import server/listener
import server/saved_state
import ./older_folders
import ./session
import ./state { database }
import ./talk

// Only a request changes the records, so the claims of `Session.run` cover every such change.
claim never uses saved_state.Database.change except [
  session.Session.run,
  older_folders.mark_at_start,
]

data Options is cli.Cli {
  listen: net.Address,  // where reviewers connect
  data: cli.File?,      // the folder that holds the records (data by default)
}

fn run_listener(address: net.Address, reviewers: config.Tokens) {
  has_listened = listener.serve(
    address.host,
    address.port,
    talk.options,
    port => Console.line("listening on {address.line_with_port(port)}"),
    connection => talk.handle_connection(edit connection, reviewers),
    talk.send_goodbye,
  )
  if not has_listened { tasks.quit(1) }
}

// The exit code is 2 for a bad setting, 3 if the data is in use, 4 if it's damaged, and 1 for any
// other failure.
fn main() {
  system.private_file_modes()  // so that this machine's other users can't read the customers
  options = cli.read<Options>("merge-desk")
  reviewers = config.tokens_from_env("REVIEWERS")
  data: Path = options.data?.path() else "data"
  with saved_state.Store = database.open_in(data, saved_state.Options {}) {
    older_folders.mark_at_start()
    database.upkeep().run(() => run_listener(options.listen, reviewers))
  }
}
