// Runs the built relay short of memory, which a scene can't do.
import net
import tasks
import ./harness {
  Client, Relay, check, fan_out, fill_with_calls, longest_name, max_body_size, max_calls, max_slots,
  new_worker, run_requests, with_small_relay,
}

// This many of the largest bodies are more than the relay's memory.
const too_many = 1100

// The queues of this many services can hold more calls than the memory can.
const service_count = 10

// Queued casts fill the memory. New calls are refused until a worker takes those, and nothing that
// the relay had taken is lost.
fn fill_queues(port: net.Port) {
  var caller = Client(port), worker = new_worker(port, "quote"), sender = Client(port)
  caller.send("call early quote timeout=600000")
  job = worker.receive_number("job")

  body = "x".repeat(max_body_size)
  var accepted = 0
  loop {
    sender.send("cast t archive timeout=600000 :{body}")
    outcome = sender.receive()
    if outcome == "refused t out_of_memory" { break }
    check(outcome == "accepted t", "a cast got {outcome}")
    accepted += 1
  }

  check(too_many / 4 < accepted < too_many, "the memory was full after {accepted} casts")
  caller.send("call late quote")
  check(caller.receive() == "refused late out_of_memory", "a call wasn't refused")
  worker.send("reply {job} :410")
  check(caller.receive() == "answer early {job} :410", "an open call lost its answer")

  var archive = Client(port)
  archive.send("serve archive 1")
  check(archive.receive() == "serving archive", "a worker wasn't taken on")
  for _ in 0..accepted { archive.send("reply {archive.receive_number("job")}") }

  // No worker was given what had been refused, so this is the next job that each of them sees.
  for service in ["quote", "archive"] { caller.send("call again {service} :again") }
  check(worker.receive().ends_with(" :again"), "a refused call was delivered")
  check(archive.receive().ends_with(" :again"), "a refused cast was delivered")
}

// A caller that never reads fills the memory with answers. It's cut off, and the worker isn't.
fn fill_outbox(port: net.Port) {
  var stalled = Client(port), worker = new_worker(port, "maps")
  stalled.send("{"call t maps timeout=600000\n".repeat(too_many)}cast t maps timeout=600000 :last")

  // Let the relay take them all first, since it refuses calls once the answers fill its memory.
  check(stalled.receive() == "accepted t", "the calls weren't all taken")
  body = "x".repeat(max_body_size)
  for _ in 0..too_many { worker.send("reply {worker.receive_number("job")} :{body}") }
  check(worker.receive().ends_with(" :last"), "the worker lost its connection")

  var line = stalled.receive()
  while line.starts_with("answer t ") { line = stalled.receive() }
  check(line == "bye too_slow", "the stalled caller got {line}")
}

// Gives up after 30 s.
fn wait_until_calls_are_taken(port: net.Port) {
  var caller = Client(port)
  for _ in 0..300 {
    caller.send("call t none timeout=1")
    if caller.receive().ends_with(" timed_out") { return }
    _ = tasks.sleep(100ms)
  }

  check(false, "the relay never took calls again")
}

// A worker fills the memory with calls of its own, and leaves.
fn leave_when_full(port: net.Port) {
  var caller = Client(port), worker = new_worker(port, "quote")
  caller.send("call early quote timeout=600000")
  job = worker.receive_number("job")
  _ = fill_with_calls(edit worker, service_count, 300)
  worker.leave()
  check(caller.has_input_within(30s), "a call's worker left, and its caller wasn't told")
  check(caller.receive() == "failed early {job} worker_left", "a call got the wrong outcome")
  wait_until_calls_are_taken(port)
}

// A worker with many slots comes to empty a queue that has filled the memory.
fn serve_when_full(port: net.Port) {
  var caller = Client(port)
  taken = fill_with_calls(edit caller, service_count, max_body_size)
  var worker = new_worker(port, "s0")
  for _ in 0..taken[0] { worker.send("reply {worker.receive_number("job")}") }
  for _ in 0..taken[0] { _ = caller.receive_number("answer", at: 2) }
}

// The worker answers its jobs, up to `burst` in each write, and the caller keeps up.
fn answer_all(
  edit caller: Client,
  edit worker: Client,
  tag: Str,
  count: Int,
  burst: Int,
  body_size: Size,
) {
  body = "x".repeat(body_size)
  var left = count
  while left > 0 {
    var jobs = List<Int>()
    for _ in 0..min(left, burst) { jobs.push(worker.receive_number("job")) }
    worker.send(jobs.map(job => "reply {job} :{body}").join("\n"))
    for job in jobs {
      line = caller.receive()
      check(line == "answer {tag} {job} :{body}", "call {job} got {line.first_bytes(80)}")
    }

    left -= jobs.size
  }
}

// While the memory stays full, jobs that are unread don't count against a worker, and a burst of
// replies doesn't count against their caller.
fn keep_up_when_full(port: net.Port, job_size: Size) {
  var caller = Client(port), worker = new_worker(port, "scan"), other = Client(port)
  for _ in 0..200 {
    caller.send("call t scan timeout=600000 :{"x".repeat(job_size)}")
  }

  caller.send("cast taken none")
  check(caller.receive() == "accepted taken", "the calls weren't all taken")
  _ = fill_with_calls(edit other, service_count, max_body_size)
  answer_all(edit caller, edit worker, "t", 200, 8, max_body_size)
}

// The ways in which queued calls can end.
type Relief = caller_leaves | timeouts | single_slots | many_slots

// However the memory was filled and whatever empties it, each call that was taken gets its outcome,
// nobody is dropped, and the relay takes calls again.
fn fill_and_relieve(port: net.Port, body_size: Size, relief: Relief) {
  var caller = Client(port)
  timeout = if relief is :timeouts { 8s } else { 10m }
  taken = fill_with_calls(edit caller, service_count, body_size, timeout)
  match relief {
    :caller_leaves => caller.leave()
    :timeouts => for _ in 0..taken.sum() {
      check(caller.has_input_within(30s), "a call never timed out")
      check(caller.receive().ends_with(" timed_out"), "a call got the wrong outcome")
    }
    :single_slots | :many_slots => for service, count in taken {
      slots = if relief is :single_slots { 1 } else { max_slots }
      var worker = new_worker(port, "s{service}", slots)
      answer_all(edit caller, edit worker, "s{service}", count, min(slots, 8), body_size)
    }
  }

  wait_until_calls_are_taken(port)
}

// The requests that would be kept for observers are more than the memory holds, and then observers
// ask about the latest and stop reading. No call suffers for either.
fn fill_history(relay: Relay, calls_each: Int) {
  latest = run_requests(relay.port, 250_000 / calls_each, calls_each)
  var observers = List<Client>()
  for _ in 0..5 { observers.push(Client(relay.tap_port)) }
  for edit observer in observers {
    observer.send("tree {latest}\n".repeat(20))
    check(observer.receive().starts_with("request {latest} "), "the latest request wasn't kept")
  }

  _ = tasks.sleep(1s)
  _ = run_requests(relay.port, 3, max_calls)
}

type Ending = answered | timed_out | worker_left

// The largest request ends when there's no memory to keep it. Its caller gets the outcome anyway,
// and a watcher learns that it missed something.
fn end_when_full(relay: Relay, ending: Ending) {
  var caller = Client(relay.port), hub = new_worker(relay.port, "hub"), other = Client(relay.port)
  var spoke = new_worker(relay.port, longest_name), observer = Client(relay.tap_port)
  _ = observer.ask("watch 0")
  caller.send("call t hub timeout={if ending is :timed_out { 8000 } else { 600_000 }}")
  job = hub.receive_number("job")
  fan_out(edit hub, job, edit spoke, longest_name, max_calls - 1)
  _ = fill_with_calls(edit other, service_count, max_body_size)
  match ending {
    :answered => hub.send("reply {job}")
    :timed_out => {}
    :worker_left => hub.leave()
  }

  outcome = if ending is :answered { "answer t {job} :" } else { "failed t {job} {ending.name}" }
  check(caller.has_input_within(30s) and caller.receive() == outcome, "a call lost its outcome")
  check(observer.receive() == "missed 1", "a watcher wasn't told what it missed")
  other.leave()
  wait_until_calls_are_taken(relay.port)
}

fn main() {
  with_small_relay(relay => {
    fill_queues(relay.port)
    fill_outbox(relay.port)
  })

  with_small_relay(relay => leave_when_full(relay.port))
  with_small_relay(relay => serve_when_full(relay.port))
  for body_size in [0, max_body_size] {
    with_small_relay(relay => keep_up_when_full(relay.port, body_size))
    for relief in Relief.all {
      Log.line("bodies of {body_size} bytes, and {relief.name}")
      with_small_relay(relay => fill_and_relieve(relay.port, body_size, relief))
    }
  }

  for ending in Ending.all { with_small_relay(relay => end_when_full(relay, ending)) }

  // This memory has room for five observers.
  for calls_each in [40, max_calls] {
    with_small_relay(memory: "80M", relay => fill_history(relay, calls_each))
  }
}
