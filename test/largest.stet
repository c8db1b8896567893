// Runs the built relay on real sockets, with the largest requests and bodies that it allows, while
// an observer that has asked for everything reads nothing.
import net
import ./fields { micros }
import ./harness {
  Client, Relay, check, max_body_size, max_calls, max_slots, new_worker, with_relay,
}

// Asks everything about a request with the most calls allowed, and checks that the times add up.
fn check_reports(edit observer: Client, request: Int, service: Str) {
  path = observer.ask("path {request}")
  total = micros(path[0], "total")
  check(path[1..].sum(line => micros(line, "took")) == total, "the path doesn't add up")

  tree = observer.ask("tree {request}")
  check(tree.size == 1 + max_calls, "the tree lacks calls")
  check(tree[1..].sum(line => micros(line, "blame")) == total, "the tree doesn't add up")

  blame = observer.ask("blame {request}")
  blamed = blame[1..].sum(line => micros(line, "queue") + micros(line, "work"))
  check(blamed == total, "the blame doesn't add up")

  saved = micros(observer.ask("whatif {request} {service} 100")[1], "with_queue")
  check(0 < saved <= total, "the estimate is out of range")
}

// Each call prompts the next. Returns the request's number.
fn run_deepest_request(port: net.Port) -> Int {
  var workers = List<Client>(), jobs = List<Int>(), caller = Client(port)
  count = max_calls.ceil_div(max_slots)
  for index in 0..count { workers.push(new_worker(port, "link{index}")) }

  caller.send("call t link0 timeout=600000")
  for depth in 0..max_calls {
    job = workers[depth % count].receive_number("job")
    jobs.push(job)
    workers[depth % count].send("call t link{(depth + 1) % count} for={job} timeout=600000")
  }

  check(workers[(max_calls - 1) % count].receive() == "refused t too_many_calls", "no limit")
  for depth, job in reverse jobs {
    workers[depth % count].send("reply {job}")
    if depth > 0 {
      _ = workers[(depth - 1) % count].receive_number("answer", at: 2)
    }
  }

  caller.receive_number("answer", at: 2)
}

// Sends `count` calls before it reads any answer, and checks that each gets its own body back.
fn echo_burst(edit caller: Client, edit worker: Client, count: Int, body_size: Size) {
  for tag in 0..count {
    caller.send("call {tag} echo :{"{tag}".pad_end(body_size, 'x')}")
  }

  for _ in 0..count { worker.send(worker.receive().replace("job", "reply")) }
  for tag in 0..count {
    line = caller.receive()
    check(line.starts_with("answer {tag} "), "an answer is out of order")
    check(line.cut(':').1 == "{tag}".pad_end(body_size, 'x'), "a body has changed")
  }
}

fn run_largest(relay: Relay) {
  (port, tap_port) = (relay.port, relay.tap_port)
  var observer = Client(tap_port), stalled = Client(tap_port)
  deepest = run_deepest_request(port)
  check_reports(edit observer, deepest, "link7")
  check_reports(edit observer, harness.run_requests(port, 1, max_calls, "spoke"), "spoke")

  // That's far more output than the system's buffers hold.
  stalled.send("watch 0{"\ntree {deepest}".repeat(100)}")

  var caller = Client(port), worker = new_worker(port, "echo")
  echo_burst(edit caller, edit worker, 1000, max_body_size)
  for _ in 0..5 { echo_burst(edit caller, edit worker, 10_000, 8) }
  check(observer.ask("blame all")[0].starts_with("requests 10000 "), "the wrong number is kept")
  check(observer.ask("whatif all echo 50").size == 2, "there's no estimate")
  check(observer.ask("slowest").size == 10, "there's no list of the slowest")
}

fn main() { with_relay(relay => run_largest(relay)) }
