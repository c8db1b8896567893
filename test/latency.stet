// Checks that a call doesn't wait for an observer's report. Work takes no time in a scene, so only
// the built relay can show that.
//
// A noisy machine can spoil any one timing, while a fault spoils them all. So a check compares two
// times that were taken together, and gets several tries.
import tasks
import server/listener
import ./harness { Client, Relay, check, new_worker }

const max_tries = 30

fn check_timing(problem: Str, is_prompt: fn() -> Bool fails listener.EndReason) {
  for _ in 0..max_tries {
    if is_prompt() { return }
  }

  check(false, problem)
}

// The worker calls its own service, and answers itself.
fn make_call(edit worker: Client, service: Str) {
  worker.send("call t {service}")
  worker.send("reply {worker.receive_number("job")}")
  _ = worker.receive_number("answer", at: 2)
}

// Whether calls went on being answered while a long report was worked out.
fn calls_overtake(edit observer: Client, edit probe: Client) -> Bool {
  _ = tasks.sleep(50ms)  // The observer's pause after its last turn mustn't count as work.
  began = Clock.monotonic()
  observer.send("whatif all spoke 50")
  var last = began, longest_gap = 0s, is_reported = false
  while not is_reported {
    make_call(edit probe, "probe")
    is_reported = observer.has_input_within(1ms)
    now = Clock.monotonic()
    longest_gap = max(longest_gap, now - last)
    last = now
  }

  while observer.receive() != "end" {}
  Log.line("a report took {last - began}, and the longest gap between calls was {longest_gap}")
  longest_gap < (last - began) / 2
}

fn main() {
  relay = Relay.start()

  // That's about as many calls as the relay keeps.
  for _ in 0..19 { _ = harness.run_widest_request(relay.port) }
  var observer = Client(relay.tap_port), probe = new_worker(relay.port, "probe")
  check_timing("calls waited for a report", () => calls_overtake(edit observer, edit probe))
  relay.stop()
}
