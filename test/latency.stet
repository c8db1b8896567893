// Checks that a call doesn't wait for an observer's report, or behind busy connections. Work takes
// no time in a scene, so only the built relay can show that.
import net
import tasks
import ./harness {
  Client, Outage, Relay, check, check_some_try, make_call, max_calls, new_worker, with_relay,
}

// Whether calls went on being answered while a long report was worked out.
fn calls_overtake(edit observer: Client, question: Str, edit probe: Client) -> Bool {
  _ = tasks.sleep(50ms)  // The observer's pause after its last turn mustn't count as work.
  began = Clock.monotonic()
  observer.send(question)
  var last = began, longest_gap = 0s, is_reported = false
  while not is_reported {
    make_call(edit probe, "probe")
    is_reported = observer.has_input_within(1ms)
    now = Clock.monotonic()
    longest_gap = max(longest_gap, now - last)
    last = now
  }

  while observer.receive() != "end" {}
  Log.line("{question} took {last - began}, and the longest gap between calls was {longest_gap}")
  longest_gap < (last - began) / 2
}

// Keeps the relay's core busy, with lines that do nothing, until it's canceled.
fn flood(port: net.Port) {
  lines = "cancel 0 t\n".repeat(5000)
  _ = tasks.map_index(8, _ => {
    var client = Client(port)
    loop { client.send("{lines}cancel 0 t") }
  }) catch _ {
    check(tasks.is_canceled(), "a busy connection was dropped")
  }
}

// Times a call on each connection at once. They're all refused, so that no worker is involved.
fn time_calls(edit clients: List<Client>) -> Duration {
  began = Clock.monotonic()
  for edit client in clients { client.send("call t probe for=0") }
  for edit client in clients {
    check(client.receive() == "refused t unknown_job", "a call was taken")
  }

  Clock.monotonic() - began
}

// Whether the first calls of a crowd of new connections took about as long as their second ones.
fn newcomers_keep_up(port: net.Port) -> Bool {
  _ = tasks.sleep(300ms)  // The listener takes a while to notice that it's busy.
  var clients = List<Client>()
  for _ in 0..32 { clients.push(Client(port)) }
  (first, second) = (time_calls(edit clients), time_calls(edit clients))
  Log.line("the first calls took {first}, and the second ones {second}")
  first < 2 * second + 300ms
}

fn check_overtaking(edit observer: Client, question: Str, edit probe: Client) {
  check_some_try(
    30,
    "calls waited for a report",
    _ => calls_overtake(edit observer, question, edit probe),
  )
}

fn check_reports(relay: Relay, edit probe: Client) {
  // That's about as many calls as the relay keeps.
  _ = harness.run_requests(relay.port, 19, max_calls, "spoke")

  var observer = Client(relay.tap_port)
  check_overtaking(edit observer, "whatif all spoke 50", edit probe)
}

// Ten services have full queues, and one more request has made as many calls as it can.
fn check_outage(relay: Relay, edit probe: Client) {
  var caller = Client(relay.port), outage = Outage(relay.port, "outage")
  for service in 0..10 {
    caller.send_all("call t dead{service} timeout=600000\n".repeat(10_000))
  }

  largest = outage.begin("archive", max_calls - 1)

  var observer = Client(relay.tap_port), stalled = List<Client>()
  began = Clock.monotonic()
  stuck = observer.ask("stuck 0")
  check(stuck[0] == "running 100001" and stuck.size == 12, "the count is wrong")
  check(Clock.monotonic() - began < 10s, "the count took too long")

  for _ in 0..16 { stalled.push(Client(relay.tap_port)) }
  for edit watcher in stalled { watcher.send("watch 0 live") }
  _ = observer.ask("watch 0 live")
  for id in largest - 100_000..=largest {
    check(observer.receive_number("late") == id, "a late line is missing or out of order")
  }

  check(observer.ask("unwatch").is_empty(), "there were too many late lines")
  for question in ["stuck 0", "tree {largest}"] {
    check_overtaking(edit observer, question, edit probe)
  }
}

// A listener that queues new callers holds up about every other crowd, for seconds. One slow crowd
// is put down to a noisy machine.
fn check_new_connections(port: net.Port) {
  var slow_crowds = 0
  for _ in 0..8 {
    if not tasks.cancel_when(() => newcomers_keep_up(port), () => flood(port)) { slow_crowds += 1 }
    check(slow_crowds <= 1, "new connections waited behind busy ones")
  }
}

fn main() {
  with_relay(relay => {
    var probe = new_worker(relay.port, "probe")
    check_reports(relay, edit probe)
    check_new_connections(relay.port)
    check_outage(relay, edit probe)
  })
}
