// relay --listen HOST:PORT --tap HOST:PORT [--keep-from DURATION]
//
// Services connect to the first address, and call each other through the relay. Observers connect
// to the second, and ask where a request's time went. README.md has both protocols.

import cli
import net
import semaphore { Semaphore }
import tasks
import server/listener
import ./chores
import ./estimate
import ./goodbye
import ./holdings { Held, Holdings }
import ./path
import ./relay { Shared }
import ./talk
import ./tap { Turns }
import ./trace

// A request is only ever analyzed in `off_core`.
claim before trace.reconstruct(_) inside tap.off_core { true }
claim before path.critical_path(_) inside tap.off_core { true }
claim before estimate.saving(_, _) inside tap.off_core { true }

// Only an observer whose turn it is gets that far.
claim before tap.off_core(_) inside semaphore.with_permit { true }

// It's only ever one observer's turn, since there's one semaphore, and it has one permit.
claim before Semaphore.new(permits) { permits == 1 and not Semaphore.new called }

data Options is cli.Cli {
  listen: net.Address,       // where services connect
  tap: net.Address,          // where observers connect
  keep_from: Duration = 0s,  // how slow a request has to be for observers to see it
}

// The exit code is 2 for a bad option, and 1 for any other failure.
fn main() {
  options = cli.read<Options>("relay")
  with Shared = relay.new(options.keep_from), Held = Holdings(), Turns = Semaphore(1) {
    _ = tasks.all(() => serve_services(options.listen), () => serve_observers(options.tap))
  }
}

fn serve_services(address: net.Address) {
  has_listened = listener.serve(
    address.host,
    address.port,
    talk.options,
    port => Console.line("listening on {address.line_with_port(port)}"),
    connection => talk.handle_connection(edit connection),
    goodbye.send,
    background: chores.keep_doing_chores,
  )
  if not has_listened { tasks.quit(1) }
}

fn serve_observers(address: net.Address) {
  has_listened = listener.serve(
    address.host,
    address.port,
    tap.options,
    port => Console.line("tap on {address.line_with_port(port)}"),
    connection => tap.handle_connection(edit connection),
    goodbye.send,
  )
  if not has_listened { tasks.quit(1) }
}
