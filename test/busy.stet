// Checks that timeouts are kept while the relay has more to do than it can keep up with. Work takes
// no time in a scene, so only the built relay can show that.
import net
import tasks
import ./harness { Client, check, check_some_try, keep_answering, new_worker, with_relay }

const busy_call = "call t busy timeout=600000"

// Keeps 40 calls open, until it's canceled.
fn keep_calling(port: net.Port) {
  var caller = Client(port)
  for _ in 0..40 { caller.send(busy_call) }
  loop {
    _ = caller.receive_number("answer", at: 2)
    caller.send_soon(busy_call)
  }
}

// Sends 20,000 calls a second to ten services that are down, until it's canceled. A fast machine
// would get by with fewer, even if timeouts had no more of its time than one connection has.
fn call_dead_services(port: net.Port) {
  var caller = Client(port), count = 0
  began = Clock.monotonic()
  while tasks.sleep(10ms) is :woke {
    due = (Clock.monotonic() - began).ms() * 20
    caller.send_part(List.filled_by(due - count, n => "call t down{n % 10} timeout=200\n").join(""))
    count = due
    while caller.has_input_within(0s) { _ = caller.receive() }
  }
}

fn keep_busy(port: net.Port) {
  _ = tasks.all(
    () => tasks.each_index(64, _ => keep_answering(port, "busy")),
    () => tasks.each_index(200, _ => keep_calling(port)),
    () => call_dead_services(port),
  ) catch _ {
    check(tasks.is_canceled(), "a busy connection was dropped")
  }
}

// Returns how long the call took to fail. No worker may be given it, or the cast.
fn time_out(port: net.Port, service: Str) -> Duration {
  var caller = Client(port)
  began = Clock.monotonic()
  caller.send("call x {service} timeout=200\ncast y {service} timeout=200 :pay")
  check(caller.receive() == "accepted y", "a cast wasn't accepted")
  (took, _) = tasks.all(
    () => {
      outcome = caller.receive()
      check(outcome.ends_with(" timed_out"), "a call got {outcome}")
      Clock.monotonic() - began
    },
    () => {
      _ = tasks.sleep(200ms)
      var worker = new_worker(port, service, 2)
      check(not worker.has_input_within(500ms), "a worker was given a job after its timeout")
    },
  )
  took
}

fn check_timeouts(port: net.Port) {
  _ = tasks.sleep(5s)

  // Timeouts that fall behind only get later.
  check_some_try(10, "timeouts were late", attempt => {
    took = time_out(port, "ledger{attempt}")
    Log.line("a timeout of 200ms took {took}")
    took <= 700ms
  })
}

fn main() {
  with_relay(
    relay => tasks.cancel_when(() => check_timeouts(relay.port), () => keep_busy(relay.port))
  )
}
