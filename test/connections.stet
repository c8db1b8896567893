// Checks how many connections a memory limit leaves room for. A scene has no memory limit.
import net
import tasks
import ./harness { Client, Relay, check, new_worker, with_small_relay }

fn check_full(port: net.Port, line: Str) {
  var client = Client(port)
  client.send(line)
  check(client.receive() == "bye full", "there was room for one more `{line}`")
}

fn fill_connections(relay: Relay, worker_count: Size, observer_count: Size) {
  var workers = List<Client>(), observers = List<Client>()
  for _ in 0..worker_count { workers.push(new_worker(relay.port, "rates", 1)) }
  for _ in 0..observer_count { observers.push(Client(relay.tap_port)) }
  for edit observer in observers {
    check(observer.ask("running") == ["running 0"], "an observer got the wrong answer")
  }

  _ = tasks.all(
    () => check_full(relay.port, "serve rates 1"),
    () => check_full(relay.tap_port, "running"),
  )
}

fn main() {
  with_small_relay(relay => fill_connections(relay, 56, 4))
  with_small_relay(memory: "256M", relay => fill_connections(relay, 224, 16))
}
