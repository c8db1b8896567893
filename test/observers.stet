// Fills the memory while observers hold some of it. No call may be refused on their account.
import tasks
import ./harness {
  Client, Relay, check, fill_with_casts, max_calls, run_requests, with_small_relay,
}

// Returns how many casts the relay takes after this many observers have stopped reading.
fn casts_taken(memory: Setting, observer_count: Int) -> Int {
  var taken = 0
  with_small_relay(memory, relay => {
    request = run_requests(relay.port, 1, max_calls)
    var observers = List<Client>()
    for _ in 0..observer_count { observers.push(Client(relay.tap_port)) }
    for edit observer in observers { observer.send_part("tree {request}\n".repeat(20)) }
    for edit observer in observers { _ = observer.receive_number("request") }
    _ = tasks.sleep(1s)
    taken = fill_with_casts(relay.port)
  })

  taken
}

fn check_stalled(memory: Setting, observer_count: Int) {
  (alone, observed) = (casts_taken(memory, 0), casts_taken(memory, observer_count))
  check(observed * 100 >= alone * 98, "the relay took {observed} casts, and {alone} unobserved")
}

fn main() {
  check_stalled("64M", 4)
  check_stalled("512M", 32)
}
