// intercom --listen HOST:PORT --data DIR
//
// An intercom relay for a building of serviced apartments. README.md describes the protocol.
import cli
import net
import system
import tasks
import server/config
import server/listener
import server/saved_state
import ./state { database }
import ./talk

data Options is cli.Cli {
  listen: net.Address,  // where panels, handsets and desks connect
  data: cli.File,       // the folder for saved data
}

fn serve(address: net.Address, desk_tokens: config.Tokens) {
  has_listened = listener.serve(
    address.host,
    address.port,
    talk.options,
    port => Console.line("listening on {address.line_with_port(port)}"),
    connection => talk.handle_connection(edit connection, desk_tokens),
    talk.send_goodbye,
  )
  if not has_listened { tasks.quit(1) }
}

fn main() {
  system.private_file_modes()  // so that this machine's other users can't read what it saves
  options = cli.read<Options>("intercom")
  desk_tokens = config.tokens_from_env("DESK_TOKENS")
  with saved_state.Store = database.open_in(options.data.path()) {
    database.upkeep().run(() => serve(options.listen, desk_tokens))
  }
}
