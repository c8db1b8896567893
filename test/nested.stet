// Fills the memory with calls that are made for jobs. New calls have to be refused in time, so that
// everything else still works, and the relay recovers.
import net
import tasks
import ./harness { Client, Relay, check, keep_answering, new_worker, with_small_relay }

const jobs_each = 250

// A worker for quote, and the jobs that it holds.
type Holder { client: Client, jobs: List<Int> = [] }

fn hold_requests(port: net.Port, edit caller: Client, holder_count: Size) -> List<Holder> {
  var holders = List<Holder>()
  for _ in 0..holder_count {
    holders.push(Holder { client: new_worker(port, "quote", jobs_each) })
  }

  caller.send_all("call q quote timeout=600000\n".repeat(holder_count * jobs_each))
  for edit holder in holders {
    for _ in 0..jobs_each { holder.jobs.push(holder.client.receive_number("job")) }
  }

  holders
}

fn Holder.send_for_each_job(edit self, line: Str) {
  @client.send(@jobs.map(job => line.replace("JOB", "{job}")).join("\n"))
}

// Every job sends this line, and waits for its outcome. Returns whether any was refused.
fn play_round(edit holders: List<Holder>, line: Str, is_expected: fn(Str) -> Bool) -> Bool {
  var is_full = false
  for edit holder in holders { holder.send_for_each_job(line) }
  for edit holder in holders {
    for _ in holder.jobs {
      check(holder.client.has_input_within(20s), "a call got no outcome")
      outcome = holder.client.receive()
      is_refused = outcome == "refused a out_of_memory"
      check(is_refused or is_expected(outcome), "a call got {outcome}")
      is_full = is_full or is_refused
    }
  }

  is_full
}

fn retire(edit holders: List<Holder>, edit caller: Client) {
  for edit holder in holders {
    holder.client.send("retire")
    holder.send_for_each_job("reply JOB")
    check(holder.client.receive() == "retiring quote", "a worker couldn't retire")
    check(holder.client.receive() == "bye retired", "a worker didn't retire")
    for job in holder.jobs {
      check(caller.receive() == "answer q {job} :", "a request lost its answer")
    }
  }
}

fn check_recovery(relay: Relay) {
  var observer = Client(relay.tap_port)
  check(observer.ask("running") == ["running 0"], "a request is still running")
  var caller = Client(relay.port), worker = new_worker(relay.port, "fresh")
  caller.send("call t fresh")
  check(not caller.has_input_within(100ms), "the relay didn't take calls again")
  worker.send("reply {worker.receive_number("job")}")
  _ = caller.receive_number("answer", at: 2)
}

fn retry_a_dead_service(relay: Relay, holder_count: Size) {
  var caller = Client(relay.port), holders = hold_requests(relay.port, edit caller, holder_count)
  _ = play_round(edit holders, "cast a audit for=JOB timeout=600000", line => line == "accepted a")
  call = "call a fraud for=JOB timeout=200"
  while not play_round(edit holders, call, line => line.ends_with(" timed_out")) {}
  retire(edit holders, edit caller)
  check_recovery(relay)
}

fn call_a_healthy_service(relay: Relay, holder_count: Size) {
  var caller = Client(relay.port), holders = hold_requests(relay.port, edit caller, holder_count)
  call = "call a fraud for=JOB timeout=600000"
  tasks.cancel_when(
    () => {
      while not play_round(edit holders, call, line => line.starts_with("answer a ")) {}
      retire(edit holders, edit caller)
    },
    () => keep_answering(relay.port, "fraud", 4),
  )
  check_recovery(relay)
}

fn main() {
  with_small_relay(relay => call_a_healthy_service(relay, 4))
  with_small_relay(relay => call_a_healthy_service(relay, 16))
  with_small_relay(memory: "256M", relay => call_a_healthy_service(relay, 16))
  with_small_relay(relay => retry_a_dead_service(relay, 16))
  with_small_relay(memory: "256M", relay => retry_a_dead_service(relay, 32))
}
