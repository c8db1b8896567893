// Fills the memory with calls that are made for jobs. New calls have to be refused in time, so that
// everything else still works, and the relay recovers.
import net
import random { Rng }
import tasks
import ./harness { Client, Relay, check, keep_answering, new_worker, with_small_relay }

const max_jobs_each = 250
const service_count = 20
const memories: List<Setting> = ["48M", "56M", "64M", "80M", "96M"]

// A worker for quote, the jobs that it holds, and how many of its calls have had no outcome yet.
type Holder { client: Client, jobs: List<Int> = [], open_count: Size = 0 }

fn hold_requests(
  port: net.Port,
  edit caller: Client,
  holder_count: Size,
  jobs_each: Size = max_jobs_each,
) -> List<Holder> {
  var holders = List<Holder>()
  for _ in 0..holder_count {
    holders.push(Holder { client: new_worker(port, "quote", jobs_each) })
  }

  caller.send_all("call q quote timeout=600000\n".repeat(holder_count * jobs_each))
  for edit holder in holders {
    for _ in 0..jobs_each { holder.jobs.push(holder.client.receive_number("job")) }
  }

  holders
}

fn Holder.send_for_each_job(edit self, line: Str) {
  @client.send(@jobs.map(job => line.replace("JOB", "{job}")).join("\n"))
}

// Every job sends this line, and waits for its outcome. Returns whether any was refused.
fn play_round(edit holders: List<Holder>, line: Str, is_expected: fn(Str) -> Bool) -> Bool {
  var is_full = false
  for edit holder in holders { holder.send_for_each_job(line) }
  for edit holder in holders {
    for _ in holder.jobs {
      check(holder.client.has_input_within(20s), "a call got no outcome")
      outcome = holder.client.receive()
      is_refused = outcome == "refused a out_of_memory"
      check(is_refused or is_expected(outcome), "a call got {outcome}")
      is_full = is_full or is_refused
    }
  }

  is_full
}

fn retire(edit holders: List<Holder>, edit caller: Client) {
  for edit holder in holders {
    holder.client.send("retire")
    holder.send_for_each_job("reply JOB")
    check(holder.client.receive() == "retiring quote", "a worker couldn't retire")
    check(holder.client.receive() == "bye retired", "a worker didn't retire")
    for job in holder.jobs {
      check(caller.receive() == "answer q {job} :", "a request lost its answer")
    }
  }
}

// With no time allowed to recover, nothing is running, and a new call is answered.
fn check_idle_and_working(relay: Relay) {
  var observer = Client(relay.tap_port)
  check(observer.ask("running") == ["running 0"], "a request is still running")
  var caller = Client(relay.port), worker = new_worker(relay.port, "fresh")
  caller.send("call t fresh")
  check(not caller.has_input_within(100ms), "the relay didn't take calls again")
  worker.send("reply {worker.receive_number("job")}")
  _ = caller.receive_number("answer", at: 2)
}

fn retry_a_dead_service(relay: Relay, holder_count: Size) {
  var caller = Client(relay.port), holders = hold_requests(relay.port, edit caller, holder_count)
  _ = play_round(edit holders, "cast a audit for=JOB timeout=600000", line => line == "accepted a")
  call = "call a fraud for=JOB timeout=200"
  while not play_round(edit holders, call, line => line.ends_with(" timed_out")) {}
  retire(edit holders, edit caller)
  check_idle_and_working(relay)
}

fn call_a_healthy_service(relay: Relay, holder_count: Size) {
  var caller = Client(relay.port), holders = hold_requests(relay.port, edit caller, holder_count)
  call = "call a fraud for=JOB timeout=600000"
  tasks.cancel_when(
    () => {
      while not play_round(edit holders, call, line => line.starts_with("answer a ")) {}
      retire(edit holders, edit caller)
    },
    () => keep_answering(relay.port, "fraud", 4),
  )
  check_idle_and_working(relay)
}

// What becomes of the calls that fill the memory. Until it's full, `queued` ones have no worker.
type Fate = answered | timed_out | queued | cast

// A way to fill the memory. In each round, every job makes `width` calls.
data Mix {
  memory: Setting,
  holder_count: Size,
  jobs_each: Size,
  width: Size,
  fate: Fate,
  name_size: Size,      // of tags and services
  has_new_tags: Bool,   // in each round, or else the first round's are used again
  cancels_all: Bool,    // once the memory is full, even the calls that have ended
  holders_leave: Bool,  // in the end, or else they retire
}

fn draw_mix(edit rng: Rng, fate: Fate) -> Mix {
  jobs_each = rng.between(10, max_jobs_each)
  Mix {
    memory: rng.choice(memories) else panic("there's a choice"),
    holder_count: rng.between(4, 16),
    jobs_each,
    width: rng.between(1, 500 / jobs_each),
    fate,
    name_size: rng.choice([8, 64]) else panic("there's a choice"),
    has_new_tags: rng.chance(0.5),
    cancels_all: rng.chance(0.5),
    holders_leave: rng.chance(0.3),
  }
}

fn Mix.name(self, number: Int) -> Text { "{number}".pad_end(@name_size, 'x') }

// The line for a job's call with this number.
fn Mix.call(self, job: Int, number: Int) -> Text {
  verb = if @fate is :cast { "cast" } else { "call" }
  tag = @name(if @has_new_tags { number } else { number % @width })
  service = @name((job + number) % service_count)
  "{verb} {tag} {service} for={job} timeout={if @fate is :timed_out { 30 } else { 600_000 }}\n"
}

fn Holder.take_outcome(edit self, line: Str) {
  @open_count -= 1
  check(
    line.cut(' ').0 is "answer" | "accepted"
      or line.cut_last(' ').1 is some("timed_out" | "canceled" | "out_of_memory"),
    "a call got {line}",
  )
}

// Sends lines, and reads until they've been carried out. Returns whether a call was refused.
fn Holder.exchange(edit self, lines: Str) -> Bool {
  outcomes = @client.exchange(lines)
  for line in outcomes { @take_outcome(line) }
  outcomes.any(line => line.starts_with("refused "))
}

fn Holder.wait_for_outcomes(edit self) {
  while @open_count > 0 { @take_outcome(@client.receive()) }
}

// Plays rounds until one has a refusal, and returns how many calls each job has made.
fn fill(edit holders: List<Holder>, mix: Mix) -> Int {
  var count = 0, is_full = false
  while not is_full {
    for edit holder in holders {
      calls = holder.jobs.flat_map(job => List.filled_by(mix.width, n => mix.call(job, count + n)))
      holder.open_count += calls.size
      if holder.exchange(calls.join("")) { is_full = true }
    }

    if mix.fate is not :queued {
      for edit holder in holders { holder.wait_for_outcomes() }
    }

    count += mix.width
  }

  count
}

fn cancel_all(edit holders: List<Holder>, mix: Mix, count: Size) {
  for edit holder in holders {
    for job in copy holder.jobs {
      _ = holder.exchange(List.filled_by(count, n => "cancel {job} {mix.name(n)}\n").join(""))
    }
  }
}

fn with_workers<E>(port: net.Port, mix: Mix, run: fn() fails E) {
  tasks.cancel_when(
    run,
    () => tasks.each_index(service_count, n => keep_answering(port, mix.name(n))),
  )
}

fn play_mix(relay: Relay, mix: Mix) {
  var caller = Client(relay.port), count = 0
  var holders = hold_requests(relay.port, edit caller, mix.holder_count, mix.jobs_each)
  if mix.fate is :answered {
    with_workers(relay.port, mix, () => { count = fill(edit holders, mix) })
  } else {
    count = fill(edit holders, mix)
  }

  if mix.cancels_all { cancel_all(edit holders, mix, count) }
  with_workers(relay.port, mix, () => {
    _ = tasks.each(edit holders, (_, holder) => holder.wait_for_outcomes())
    if mix.holders_leave {
      for holder in holders { holder.client.leave() }
      for _ in 0..mix.holder_count * mix.jobs_each {
        check(caller.receive().ends_with(" worker_left"), "a request got the wrong outcome")
      }
    } else {
      retire(edit holders, edit caller)
    }

    check_idle_and_working(relay)
  })
}

// Pass a seed to try other mixes.
fn main() {
  var rng = random.new(Env.args().first()?.to_int() else 1)
  for _ in 0..2 {
    for fate in Fate.all {
      mix = draw_mix(edit rng, fate)
      Log.line("{mix}")
      with_small_relay(mix.memory, relay => play_mix(relay, mix))
    }
  }

  with_small_relay(relay => call_a_healthy_service(relay, 4))
  with_small_relay(relay => call_a_healthy_service(relay, 16))
  with_small_relay(memory: "256M", relay => call_a_healthy_service(relay, 16))
  with_small_relay(relay => retry_a_dead_service(relay, 16))
  with_small_relay(memory: "256M", relay => retry_a_dead_service(relay, 32))
}
