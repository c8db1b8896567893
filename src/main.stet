// relay --listen HOST:PORT [--keep-from DURATION]
//
// Services connect, and call each other through the relay. README.md has the protocol.

import cli
import net
import tasks
import server/listener
import ./relay { Shared }
import ./talk

data Options is cli.Cli {
  listen: net.Address,       // where services connect
  keep_from: Duration = 0s,  // how slow a request has to be for observers to see it
}

// The exit code is 2 for a bad option, and 1 for any other failure.
fn main() {
  Options { listen: address, keep_from } = cli.read<Options>("relay")
  with Shared = relay.new(keep_from) {
    has_listened = listener.serve(
      address.host,
      address.port,
      talk.options,
      port => Console.line("listening on {address.line_with_port(port)}"),
      connection => talk.handle_connection(edit connection),
      talk.send_goodbye,
      background: talk.enforce_timeouts,
    )
    if not has_listened { tasks.quit(1) }
  }
}
