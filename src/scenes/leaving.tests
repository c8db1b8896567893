// Scenes in which a caller or a worker leaves, or is dropped, with calls or jobs still open.
import tasks
import server/scenarios { close, wait }
import ./helpers { Backlog, RawPeer, ask, call_fraud, long_call, receive, send, serve, with_relay }

with scenarios

table Exit        | line: Str       | bye: Str {
  half_close      | ""              | ""
  bad_line        | "nonsense"      | "bye bad_line"
  unknown_job     | "reply 99"      | "bye unknown_job"
  already_serving | "serve fraud 1" | "bye already_serving"
}

// A worker for fraud that has been given this many large jobs, and has read none of them.
fn worker_with_backlog(count: Size) -> RawPeer {
  var worker = RawPeer()
  worker.send("serve fraud 256\n")
  _ = send("ann", "call t fraud timeout=600000 :{"x".repeat(60_000)}\n".repeat(count))
  expect worker.receive_line() == "serving fraud"
  worker
}

// Reads a job every 0.1 s, and replies with this body. Returns the first line that isn't a job.
fn work_through(edit worker: RawPeer, jobs: Size, body: Str) -> Text {
  loop {
    line = worker.receive_line()
    job = line.strip_prefix("job ")?.cut(' ').0.to_int() else return line
    expect job <= jobs
    wait(90ms)
    worker.send("reply {job} :{body}\n")
  }
}

// Ann makes 20 more calls, and the worker named fraud is given them all and answers them.
fn expect_healthy_worker_answers() {
  _ = send("ann", long_call("t", "fraud").repeat(20))
  _ = send("fraud", receive("fraud").replace("job", "reply"))
  expect receive("ann").count("answer t ") == 20
}

test "a caller that leaves takes its waiting calls with it" {
  with_relay(() => {
    serve("rates")
    _ = send("ann", "call a rates\ncall b rates\n")
    close("ann")
    _ = send("bob", "call a rates\n")
    expect send("rates", "reply 1\n") == "job 1 :\njob 3 :\n"
    expect receive("bob") == ""
  })
}

test "a cast is delivered even if its sender leaves, and nobody gets its answer" {
  with_relay(() => {
    expect send("ann", "cast a audit :hello\n") == "accepted a\n"
    expect send("bob", "cast b audit\n") == "accepted b\n"
    close("ann")
    expect send("audit", "serve audit 2\n") == "serving audit\njob 1 :hello\njob 2 :\n"
    expect send("audit", "reply 1\nreply 2\n") == ""
    expect receive("bob") == ""
  })
}

test "a worker that leaves fails its jobs, and nobody else is given them" {
  with_relay(() => {
    serve("rates")
    _ = send("ann", "call a rates\ncall b rates\n")
    close("rates")
    expect receive("ann") == "failed a 1 worker_left\n"
    expect send("rates", "serve rates 9\n") == "serving rates\njob 2 :\n"
  })
}

test "a leaving worker's own calls end before its job, unless it has over 1,000" {
  with_relay(() => {
    (count, outcome) = each((1000, "caller_left"), (1001, "unfinished"))
    serve("quote")
    _ = send("ann", long_call("q", "quote"))
    expect send("quote", "call t rates for=1 timeout=600000\n".repeat(count)) == "job 1 :\n"
    close("quote")
    expect receive("ann") == "failed q 1 worker_left\n"

    tree = ask("tree 1")
    expect tree.size == 2 + count and tree[1].starts_with("call 1 quote waited worker_left ")
    expect tree[2..].all(line => line.contains(" rates waited {outcome} for=1 "))
    serve("rates")  // It's given none of them.
  })
}

test "the replies that a worker sends just before it leaves all count" {
  with_relay(() => {
    _ = send("ann", "call t scan\n".repeat(20))
    var worker = RawPeer()
    worker.send("serve scan 5\n")
    for _ in 0..6 { _ = worker.receive_line() }
    worker.connection.send("reply 1\nreply 2\nreply 3\nreply 4\nreply 5\n")
    worker.connection.flush()
    Net.close(worker.socket)
    expect receive("ann").count("answer t ") == 5
  })
}

test "a worker that leaves with jobs unread fails them at once, and is given no more" {
  with_relay(() => {
    var worker = worker_with_backlog(20)
    serve("fraud", slots: 256)
    if each(true, false) { Net.shutdown(worker.socket) } else { worker.send("nonsense\n") }
    wait(300ms)
    expect receive("ann").count(" worker_left\n") == 20
    expect_healthy_worker_answers()
    call_fraud(["held"])
    expect ask("stuck 0") == ["running 1", "stuck fraud in_queue=0 at_work=1 oldest=41 slots=256"]
  })
}

test "a worker that has left is still sent its earlier jobs, unless they've timed out" {
  with_relay(() => {
    var worker = worker_with_backlog(200)
    expect send("ann", "cast x fraud timeout=200 :old\ncast y fraud timeout=600000 :pay\n")
      == "accepted x\naccepted y\n"
    Net.shutdown(worker.socket)
    expect receive("ann") == List.filled_by(200, n => "failed t {n + 1} worker_left\n").join("")
    serve("fraud")
    wait(1s)
    for job in 1..=200 { expect worker.receive_line().starts_with("job {job} :") }
    expect worker.receive_line() == "job 202 :pay"
    expect worker.receive_line() fails :closed
    expect receive("fraud") == ""
  })
}

test "however a worker's lines end, its replies count, its other jobs fail, and it gets no more" (
  backlog: Backlog,
  replies: Backlog,
  exit: Exit,
) {
  with_relay(() => {
    var worker = worker_with_backlog(backlog + replies)
    serve("fraud", slots: 256)
    worker.send(List.filled_by(replies, n => "reply {n + 1}\n").join(""))
    if exit is :half_close { Net.shutdown(worker.socket) } else { worker.send("{exit.line}\n") }
    outcomes = receive("ann")
    expect outcomes.count("answer t ") == replies and outcomes.count(" worker_left\n") == backlog
    expect_healthy_worker_answers()
    for job in 1..=backlog + replies { expect worker.receive_line().starts_with("job {job} :") }
    expect (worker.receive_line() catch :closed { "" }) == exit.bye
  })
}

test "a worker that goes on after a bad reply is sent no new job, and hears why in the end" {
  with_relay(() => {
    (count, first, body, last_line) = each(
      (100, "a\rb", "", "bye bad_line"),
      (20, "x".repeat(70_000), "x".repeat(60_000), "bye too_long"),
    )
    var worker = worker_with_backlog(count)
    serve("fraud", slots: 256)
    expect worker.receive_line().starts_with("job 1 :")
    worker.send("reply 1 :{first}\n")
    (heard, _) = tasks.all(
      () => work_through(edit worker, count, body),
      () => {
        wait(300ms)
        expect receive("ann").count(" worker_left\n") == count
        expect_healthy_worker_answers()
      },
    )

    expect heard == last_line
  })
}

test "a worker that stops reading is dropped after 30 s, and its calls fail" {
  with_relay(() => {
    serve("rates", slots: 3)
    _ = send("ann", "call t rates timeout=99000 :{"x".repeat(60_000)}\n".repeat(3))
    wait(28s)
    expect receive("ann") == ""
    wait(4s)
    expect receive("ann").count(" worker_left\n") == 3
  })
}
