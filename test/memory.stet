// Runs the built relay short of memory, which a scene can't do.
import exec
import net
import ./harness { Client, Relay, check, max_body_size, new_worker }

// This many of the largest bodies are more than the relay's memory.
const too_many = 1100

// Queued casts fill the memory. New calls are refused until a worker takes those, and nothing that
// the relay had taken is lost.
fn fill_queues(port: net.Port) {
  var caller = Client(port), worker = new_worker(port, "quote"), sender = Client(port)
  caller.send("call early quote timeout=600000")
  job = worker.receive_number("job")

  body = "x".repeat(max_body_size)
  var accepted = 0
  loop {
    sender.send("cast t archive timeout=600000 :{body}")
    outcome = sender.receive()
    if outcome == "refused t out_of_memory" { break }
    check(outcome == "accepted t", "a cast got {outcome}")
    accepted += 1
  }

  check(too_many / 4 < accepted < too_many, "the memory was full after {accepted} casts")
  caller.send("call late quote")
  check(caller.receive() == "refused late out_of_memory", "a call wasn't refused")
  worker.send("reply {job} :410")
  check(caller.receive() == "answer early {job} :410", "an open call lost its answer")

  var archive = Client(port)
  archive.send("serve archive 1")
  check(archive.receive() == "serving archive", "a worker wasn't taken on")
  for _ in 0..accepted { archive.send("reply {archive.receive_number("job")}") }

  // No worker was given what had been refused, so this is the next job that each of them sees.
  for service in ["quote", "archive"] { caller.send("call again {service} :again") }
  check(worker.receive().ends_with(" :again"), "a refused call was delivered")
  check(archive.receive().ends_with(" :again"), "a refused cast was delivered")
}

// A caller that never reads fills the memory with answers. It's cut off, and the worker isn't.
fn fill_outbox(port: net.Port) {
  var stalled = Client(port), worker = new_worker(port, "maps")
  stalled.send("{"call t maps timeout=600000\n".repeat(too_many)}cast t maps timeout=600000 :last")

  // Let the relay take them all first, since it refuses calls once the answers fill its memory.
  check(stalled.receive() == "accepted t", "the calls weren't all taken")
  body = "x".repeat(max_body_size)
  for _ in 0..too_many { worker.send("reply {worker.receive_number("job")} :{body}") }
  check(worker.receive().ends_with(" :last"), "the worker lost its connection")

  var line = stalled.receive()
  while line.starts_with("answer t ") { line = stalled.receive() }
  check(line == "bye too_slow", "the stalled caller got {line}")
}

fn main() {
  relay = Relay.start([exec.EnvVar { name: "STET_MEMORY", value: "64M" }])
  fill_queues(relay.port)
  fill_outbox(relay.port)
  relay.stop()
}
