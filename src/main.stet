// pianos --listen HOST:PORT
//
// Collects the overtones of new pianos' strings. README.md describes the protocol and the settings.
import cli
import net
import system
import tasks
import server/config
import server/listener
import server/saved_state
import server/saved_state_disk
import ./state { database }
import ./talk

data Options is cli.Cli {
  listen: net.Address,  // where rigs and inspectors connect
}

fn serve(address: net.Address, tokens: config.Tokens) {
  has_listened = listener.serve(
    address.host,
    address.port,
    talk.options,
    port => Console.line("listening on {address.line_with_port(port)}"),
    connection => talk.handle_connection(edit connection, tokens),
    talk.send_goodbye,
  )
  if not has_listened { tasks.quit(1) }
}

fn main() {
  system.private_file_modes()  // so that this machine's other users can't read what it saves
  options = cli.read<Options>("pianos")
  tokens = config.tokens_from_env("TOKENS")
  with saved_state.Store = saved_state_disk.open(database) {
    database.upkeep().run(() => serve(options.listen, tokens))
  }
}
