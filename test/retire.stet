// Replaces the workers of a busy service on real sockets, and has them retire when memory is full.
import net
import tasks
import ./harness {
  Client, check, fill_with_casts, keep_answering, max_body_size, max_slots, new_worker, with_relay,
  with_small_relay,
}

const open_calls = 16
const call = "call t fraud timeout=600000"

// It has four slots. After 5 ms it calls audit for a job, and replies without waiting for that.
type Worker {
  client: Client,
  jobs: Deque<(MonotonicTime, Int)> = Deque(),  // with when each is done
  open_audits: Size = 0,
  is_retiring: Bool = false,
}

fn Worker.new(port: net.Port) -> Worker { Worker { client: new_worker(port, "fraud", 4) } }

// Works for this long, or until it has retired. Returns whether it has.
fn Worker.work(edit self, time: Duration) -> Bool {
  end = Clock.monotonic() + time
  while Clock.monotonic() < end {
    while @jobs.first() is some((done, job)) and done <= Clock.monotonic() {
      @client.send("call n audit for={job}\nreply {job}")
      @open_audits += 1
      _ = @jobs.pop_front()
    }

    if @client.has_input_within(1ms) and @read_line() { return true }
  }

  false
}

// Returns whether it was the last.
fn Worker.read_line(edit self) -> Bool {
  match @client.receive().words().list() {
    ["job", job, _] => {
      check(not @is_retiring, "a retiring worker was given a job")
      @jobs.push_back((Clock.monotonic() + 5ms, job.to_int() else panic("no number")))
    }
    ["answer", "n", ..] => @open_audits -= 1
    ["retiring", "fraud"] => @is_retiring = true
    ["bye", "retired"] => {
      check(@is_retiring and @jobs.is_empty(), "a worker was retired too soon")
      check(@open_audits == 0, "a retiring worker's call got no outcome")
      check(@client.is_closed(), "a retired worker's connection didn't end")
      return true
    }
    else => check(false, "a worker got an unexpected line")
  }

  false
}

// Replaces the worker twenty times. The last one then answers each open call with `done`.
fn deploy(port: net.Port) {
  var workers: List<Worker> = [Worker(port)]
  for _ in 0..20 {
    workers.push(Worker(port))
    workers[0].client.send("retire")
    _ = tasks.each(edit workers, (at, worker) => {
      is_old = at == 0
      check(worker.work(if is_old { 60s } else { 50ms }) == is_old, "a worker didn't retire")
    })

    _ = workers.remove(0)
  }

  edit last = workers[0]
  for _ in 0..open_calls {
    while last.jobs.is_empty() { _ = last.read_line() }
    last.client.send("reply {last.jobs.pop_front()?.1 else panic("it has a job")} :done")
  }
}

// Sends another call as each is answered, until the deploy is done.
fn keep_calling(port: net.Port) {
  var caller = Client(port), open = open_calls
  for _ in 0..open { caller.send(call) }
  while open > 0 {
    line = caller.receive()
    check(line.starts_with("answer t "), "a call got {line}")
    if line.ends_with(":done") { open -= 1 } else { caller.send(call) }
  }
}

// The worker's slots are all taken, and one more call is queued. It has read none of its jobs.
fn retire_when_full(port: net.Port, slots: Int, body_size: Size) {
  var caller = Client(port), worker = new_worker(port, "fraud", slots)
  body = "x".repeat(body_size)
  caller.send_all("{call} :{body}\n".repeat(slots + 1))
  _ = fill_with_casts(port)
  worker.send("retire")
  for job in 1..=slots {
    check(worker.receive_number("job") == job, "a job is missing")
  }

  check(worker.receive() == "retiring fraud", "a worker couldn't retire")
  for job in 1..=slots {
    worker.send("reply {job} :{body}")
    check(caller.receive() == "answer t {job} :{body}", "a call lost its answer")
  }

  check(worker.receive() == "bye retired" and worker.is_closed(), "a worker didn't retire")
  var next = new_worker(port, "fraud", 1)
  check(next.receive_number("job") == slots + 1, "the queued call was lost")
}

fn main() {
  with_relay(busy => {
    _ = tasks.cancel_when(
      () => tasks.all(() => keep_calling(busy.port), () => deploy(busy.port)),
      () => keep_answering(busy.port, "audit"),
    )
  })

  with_small_relay(relay => retire_when_full(relay.port, 1, 0))
  with_small_relay(relay => retire_when_full(relay.port, max_slots, max_body_size))
}
