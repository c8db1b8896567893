// Has peers leave with a great deal open, while other traffic goes on. Work takes no time in a
// scene, so only the built relay can show who is held up.
import net
import random { Rng }
import tasks
import ./fields { micros }
import ./harness {
  Client, Relay, check, check_some_try, make_call, max_calls, new_worker, with_relay,
}

// Each try has a relay of its own.
fn check_prompt<E>(is_prompt: fn(Relay) -> Bool fails E) {
  check_some_try(8, "other traffic waited for a peer that left", _ => with_relay(is_prompt))
}

// Whether all the requests end within this time, and no call to ping takes 100 ms meanwhile.
fn others_go_on(edit ping: Client, edit observer: Client, time: Duration) -> Bool {
  var last = Clock.monotonic(), longest_gap = 0s
  end = last + time
  while last < end and longest_gap < 100ms {
    observer.send("running")
    while not observer.has_input_within(1ms) {
      make_call(edit ping, "ping")
      longest_gap = max(longest_gap, Clock.monotonic() - last)
      last = Clock.monotonic()
    }

    is_over = observer.receive() == "running 0"
    while observer.receive() != "end" {}
    if is_over { break }
  }

  Log.line("the longest gap between calls was {longest_gap}")
  last < end and longest_gap < 100ms
}

fn ping_while_caller_leaves(relay: Relay, service_count: Size, time_to_end: Duration) -> Bool {
  var leaver = Client(relay.port), caller = Client(relay.port), observer = Client(relay.tap_port)
  var ping = new_worker(relay.port, "ping")
  for service in 0..service_count {
    leaver.send_all("call t dead{service} timeout=600000\n".repeat(max_calls))
  }

  began = Clock.monotonic()
  caller.send("call p ping timeout=200")
  job = ping.receive_number("job")
  leaver.leave()
  _ = tasks.sleep(10ms)
  ping.send("reply {job}")
  outcome = caller.receive()
  took = Clock.monotonic() - began
  Log.line("with {service_count} full queues, {outcome} came after {took}")
  if outcome != "answer p {job} :" or took >= 100ms { return false }

  // The request is only kept until 10,000 of the others have ended.
  path = observer.ask("path {job}")[0]
  if path == "error not_kept" { return false }
  check(micros(path, "work") < 100_000, "ping was blamed")
  var worker = new_worker(relay.port, "dead{service_count - 1}")
  worker.send_all("")  // It's given no job.
  others_go_on(edit ping, edit observer, time_to_end)
}

type Exit = close | half_close | bad_line

// A peer that leaves with 100,000 calls queued. A worker makes them for the 20 jobs that it holds.
data Departure { exit: Exit, is_worker: Bool, service_count: Size }

const job_count = 20

fn draw_departure(edit rng: Rng, exit: Exit, is_worker: Bool) -> Departure {
  service_count = rng.choice([10, 10, 300, 100_000]) else panic("there's a choice")
  Departure { exit, is_worker, service_count }
}

fn Departure.prepare(self, port: net.Port, edit caller: Client) -> Client {
  var leaver = if @is_worker { new_worker(port, "hub") } else { Client(port) }
  if @is_worker {
    caller.send_all("call t hub timeout=600000\n".repeat(job_count))
    for _ in 0..job_count { _ = leaver.receive_number("job") }
  }

  calls = List.filled_by(100_000, n => {
    parent = if @is_worker { "for={1 + n % job_count}" } else { "" }
    "call t dead{n * @service_count / 100_000} {parent} timeout=600000\n"
  })

  leaver.send_all(calls.join(""))
  leaver
}

// Whether everyone else was served within 100 ms, until all that the peer left had ended.
fn play_departure(relay: Relay, departure: Departure) -> Bool {
  var caller = Client(relay.port), ping = new_worker(relay.port, "ping")
  var leaver = departure.prepare(relay.port, edit caller), observer = Client(relay.tap_port)
  began = Clock.monotonic()
  match departure.exit {
    :close => leaver.leave()
    :half_close => leaver.stop_sending()
    :bad_line => leaver.send("nonsense")
  }

  _ = tasks.sleep(10ms)
  if departure.is_worker {
    for _ in 0..job_count {
      check(caller.receive().ends_with(" worker_left"), "a job got the wrong outcome")
    }
  }

  // The calls that it left take no room from another's, and no worker is given one.
  service = "dead{departure.service_count - 1}"
  caller.send_all("call t {service} :live\n")
  var worker = new_worker(relay.port, service)
  check(worker.receive().ends_with(" :live"), "a worker was given a departed caller's call")
  caller.leave()

  took = Clock.monotonic() - began
  Log.line("that took {took}, for {departure}")
  took < 100ms and others_go_on(edit ping, edit observer, 5s)
}

// The worker takes longer over a job than the listener waits before it closes a socket.
fn drop_slow_worker(port: net.Port, line: Str, why: Str) {
  var caller = Client(port), worker = new_worker(port, why)
  caller.send_all("call t {why} :{"x".repeat(60_000)}\n".repeat(5))
  worker.send(line)
  for _ in 0..5 {
    check(caller.receive().ends_with(" worker_left"), "a job didn't fail")
  }

  _ = tasks.sleep(3s)
  for _ in 0..5 { worker.send("reply {worker.receive_number("job")}") }
  check(worker.receive() == "bye {why}", "a worker that kept reading got no bye")
}

fn main() {
  with_relay(relay => {
    _ = tasks.all(
      () => drop_slow_worker(relay.port, "nonsense", "bad_line"),
      () => drop_slow_worker(relay.port, "x".repeat(70_000), "too_long"),
    )
  })

  var rng = random.new(1)
  for exit in Exit.all {
    for is_worker in [false, true] {
      departure = draw_departure(edit rng, exit, is_worker)
      check_prompt(relay => play_departure(relay, departure))
    }
  }

  check_prompt(relay => ping_while_caller_leaves(relay, 10, 5s))
  check_prompt(relay => ping_while_caller_leaves(relay, 50, 10s))
}
