// Has peers leave with a great deal open, while other traffic goes on. Work takes no time in a
// scene, so only the built relay can show who is held up.
import tasks
import ./harness { Client, Relay, check, max_calls, micros, new_worker, with_relay }

// A noisy machine can spoil any one try, but a stall spoils them all.
fn check_some_try<E>(is_prompt: fn(Relay) -> Bool fails E) {
  var has_passed = false
  for _ in 0..8 {
    with_relay(relay => { has_passed = is_prompt(relay) })
    if has_passed { return }
  }

  check(false, "other traffic waited for a peer that left")
}

fn ends_within(edit observer: Client, time: Duration) -> Bool {
  end = Clock.monotonic() + time
  while Clock.monotonic() < end {
    if observer.ask("running") == ["running 0"] { return true }
  }

  false
}

fn ping_while_caller_leaves(relay: Relay, service_count: Size, time_to_end: Duration) -> Bool {
  var leaver = Client(relay.port), caller = Client(relay.port), observer = Client(relay.tap_port)
  var ping = new_worker(relay.port, "ping")
  for service in 0..service_count {
    leaver.send_all("call t dead{service} timeout=600000\n".repeat(max_calls))
  }

  began = Clock.monotonic()
  caller.send("call p ping timeout=200")
  job = ping.receive_number("job")
  leaver.leave()
  _ = tasks.sleep(10ms)
  ping.send("reply {job}")
  outcome = caller.receive()
  took = Clock.monotonic() - began
  Log.line("with {service_count} full queues, {outcome} came after {took}")
  if outcome != "answer p {job} :" or took >= 100ms { return false }

  // A busy relay soon drops the request, as the others end.
  path = observer.ask("path {job}")[0]
  check(path == "error not_kept" or micros(path, "work") < 100_000, "ping was blamed")
  var worker = new_worker(relay.port, "dead{service_count - 1}")
  worker.send_all("")  // It's given no job.
  ends_within(edit observer, time_to_end)
}

fn main() {
  check_some_try(relay => ping_while_caller_leaves(relay, 10, 5s))
  check_some_try(relay => ping_while_caller_leaves(relay, 50, 10s))
}
