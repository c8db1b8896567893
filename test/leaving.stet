// Has peers leave with a great deal open, while other traffic goes on. Work takes no time in a
// scene, so only the built relay can show who is held up.
import net
import random { Rng }
import tasks
import ./harness { Client, Relay, check, make_call, max_calls, micros, new_worker, with_relay }

// A noisy machine can spoil any one try, but a stall spoils them all.
fn check_some_try<E>(is_prompt: fn(Relay) -> Bool fails E) {
  var has_passed = false
  for _ in 0..8 {
    with_relay(relay => { has_passed = is_prompt(relay) })
    if has_passed { return }
  }

  check(false, "other traffic waited for a peer that left")
}

fn ends_within(edit observer: Client, time: Duration) -> Bool {
  end = Clock.monotonic() + time
  while Clock.monotonic() < end {
    if observer.ask("running") == ["running 0"] { return true }
  }

  false
}

fn ping_while_caller_leaves(relay: Relay, service_count: Size, time_to_end: Duration) -> Bool {
  var leaver = Client(relay.port), caller = Client(relay.port), observer = Client(relay.tap_port)
  var ping = new_worker(relay.port, "ping")
  for service in 0..service_count {
    leaver.send_all("call t dead{service} timeout=600000\n".repeat(max_calls))
  }

  began = Clock.monotonic()
  caller.send("call p ping timeout=200")
  job = ping.receive_number("job")
  leaver.leave()
  _ = tasks.sleep(10ms)
  ping.send("reply {job}")
  outcome = caller.receive()
  took = Clock.monotonic() - began
  Log.line("with {service_count} full queues, {outcome} came after {took}")
  if outcome != "answer p {job} :" or took >= 100ms { return false }

  // A busy relay soon drops the request, as the others end.
  path = observer.ask("path {job}")[0]
  check(path == "error not_kept" or micros(path, "work") < 100_000, "ping was blamed")
  var worker = new_worker(relay.port, "dead{service_count - 1}")
  worker.send_all("")  // It's given no job.
  ends_within(edit observer, time_to_end)
}

type Exit = close | half_close | bad_line

// A peer that leaves with 100,000 calls queued. A worker makes them for the 20 jobs that it holds.
data Departure { exit: Exit, is_worker: Bool, service_count: Size }

const job_count = 20

fn draw_departure(edit rng: Rng, exit: Exit, is_worker: Bool) -> Departure {
  service_count = rng.choice([10, 10, 300, 100_000]) else panic("there's a choice")
  Departure { exit, is_worker, service_count }
}

fn Departure.prepare(self, port: net.Port, edit caller: Client) -> Client {
  var leaver = if @is_worker { new_worker(port, "hub") } else { Client(port) }
  if @is_worker {
    caller.send_all("call t hub timeout=600000\n".repeat(job_count))
    for _ in 0..job_count { _ = leaver.receive_number("job") }
  }

  calls = List.filled_by(100_000, n => {
    parent = if @is_worker { "for={1 + n % job_count}" } else { "" }
    "call t dead{n * @service_count / 100_000} {parent} timeout=600000\n"
  })

  leaver.send_all(calls.join(""))
  leaver
}

// Whether everyone else was served within 100 ms, until all that the peer left had ended.
fn others_go_on(relay: Relay, departure: Departure) -> Bool {
  var caller = Client(relay.port), probe = new_worker(relay.port, "probe")
  var leaver = departure.prepare(relay.port, edit caller), observer = Client(relay.tap_port)
  var last = Clock.monotonic()
  match departure.exit {
    :close => leaver.leave()
    :half_close => leaver.stop_sending()
    :bad_line => leaver.send("nonsense")
  }

  _ = tasks.sleep(10ms)
  if departure.is_worker {
    for _ in 0..job_count {
      check(caller.receive().ends_with(" worker_left"), "a job got the wrong outcome")
    }
  }

  // The calls that it left take no room from another's, and no worker is given one.
  service = "dead{departure.service_count - 1}"
  caller.send_all("call t {service} :live\n")
  var worker = new_worker(relay.port, service)
  check(worker.receive().ends_with(" :live"), "a worker was given a departed caller's call")
  caller.leave()

  var longest_gap = Clock.monotonic() - last
  for _ in 0..500 {
    last = Clock.monotonic()
    make_call(edit probe, "probe")
    _ = tasks.sleep(1ms)
    longest_gap = max(longest_gap, Clock.monotonic() - last)
  }

  Log.line("the longest wait was {longest_gap}, for {departure}")
  longest_gap < 100ms and ends_within(edit observer, 5s)
}

fn main() {
  var rng = random.new(1)
  for exit in Exit.all {
    for is_worker in [false, true] {
      departure = draw_departure(edit rng, exit, is_worker)
      check_some_try(relay => others_go_on(relay, departure))
    }
  }

  check_some_try(relay => ping_while_caller_leaves(relay, 10, 5s))
  check_some_try(relay => ping_while_caller_leaves(relay, 50, 10s))
}
