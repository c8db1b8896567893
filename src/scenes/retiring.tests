// Scenes in which a worker retires, and finishes its jobs and its own calls before it goes.
import tasks
import server/scenarios { close, wait }
import ./helpers {
  RawPeer, ask, blame_of, call_fraud, long_call, receive, send, send_last, serve, with_relay,
}

with scenarios

// Quote retires, and replies to job 1 while its own call to audit is open as job 2.
fn retire_with_open_call(timeout: Int = 600_000) {
  serve("quote")
  serve("audit")
  _ = send("ann", long_call("q", "quote"))
  expect send("quote", "retire\ncall n audit for=1 timeout={timeout}\nreply 1 :done\n")
    == "job 1 :\nretiring quote\n"
  expect receive("ann") == "answer q 1 :done\n"
  expect receive("audit") == "job 2 :\n"
}

test "a worker that retires finishes its jobs, and the other calls wait for the next worker" {
  with_relay(() => {
    _ = send("a", "serve fraud 2\n")
    call_fraud(["a", "b", "c", "d"])
    expect receive("a") == "job 1 :\njob 2 :\n"
    expect send("a", "retire\n") == "retiring fraud\n"
    expect ask("stuck 0") == ["running 4", "stuck fraud in_queue=2 at_work=2 oldest=1 slots=0"]
    expect send("a", "reply 1 :one\n") == ""
    expect receive("ann") == "answer a 1 :one\n"
    wait(each(0s, 5m))
    expect send_last("a", "reply 2 :two\n") == "bye retired\n"
    expect receive("ann") == "answer b 2 :two\n"
    expect ask("stuck 0") == ["running 2", "stuck fraud in_queue=2 at_work=0 oldest=3 slots=0"]
    expect send("b", "serve fraud 1\n") == "serving fraud\njob 3 :\n"
    expect send("b", "reply 3\n") == "job 4 :\n"
  })
}

test "a worker with no jobs retires at once, and the others keep their turns" {
  with_relay(() => {
    for worker in ["a", "b", "c"] { _ = send(worker, "serve fraud 4\n") }
    expect send_last("b", "retire\n") == "retiring fraud\nbye retired\n"
    call_fraud(["a", "b", "c", "d"])
    expect receive("a") == "job 1 :\njob 3 :\n"
    expect receive("c") == "job 2 :\njob 4 :\n"
    expect ask("stuck 0") == ["running 4", "stuck fraud in_queue=0 at_work=4 oldest=1 slots=8"]
  })
}

test "a worker that retires with jobs still to read is given them all first, and no others" {
  with_relay(() => {
    var worker = RawPeer()
    worker.send("serve scan 5\n")
    _ = send("ann", "call t scan :{"x".repeat(60_000)}\n".repeat(7))
    worker.send("retire\n")
    expect worker.receive_line() == "serving scan"
    for job in 1..=5 {
      expect worker.receive_line().starts_with("job {job} :")
      worker.send("reply {job}\n")
    }

    expect worker.receive_line() == "retiring scan"
    expect worker.receive_line() == "bye retired"
    expect receive("ann") == List.filled_by(5, n => "answer t {n + 1} :\n").join("")
  })
}

test "no call is lost when it arrives just as two workers retire" {
  with_relay(() => {
    for worker in ["a", "b", "c"] { _ = send(worker, "serve echo 2\n") }
    simulate(only: [], () => {
      _ = tasks.map(["a", "ann", "b", "bob"], peer => {
        wait(each(0ms, 1ms))
        if peer is "ann" | "bob" {
          _ = send(peer, "call t echo\n")
        } else {
          heard = send(peer, "retire\n")
          (jobs, rest) = heard.cut_text("retiring echo\n")
          last = if jobs == "" { "" } else { send(peer, jobs.replace("job", "reply")) }
          expect "{rest else panic("it wasn't told")}{last}" == "bye retired\n"
        }
      })
    })

    _ = send("c", receive("c").replace("job", "reply"))
    for caller in ["ann", "bob"] { expect receive(caller).starts_with("answer t ") }
  })
}

test "a retiring worker still has to reply to a job whose call has failed" {
  with_relay(() => {
    serve("fraud")
    _ = send("ann", "call a fraud timeout=200\n")
    expect send("fraud", "retire\n") == "job 1 :\nretiring fraud\n"
    wait(1s)
    expect receive("ann") == "failed a 1 timed_out\n"
    expect receive("fraud") == ""
    expect send_last("fraud", "reply 1\n") == "bye retired\n"
    expect receive("ann") == ""
  })
}

test "a retiring worker can call and cast for its jobs" {
  with_relay(() => {
    serve("quote")
    serve("fraud")
    _ = send("ann", long_call("q", "quote"))
    expect send("quote", "retire\ncall f fraud for=1\n") == "job 1 :\nretiring quote\n"
    _ = send("fraud", "reply 2 :ok\n")
    expect send("quote", "cast n audit for=1\n") == "answer f 1 :ok\naccepted n\n"
    expect send_last("quote", "reply 1 :done\n") == "bye retired\n"
    expect receive("ann") == "answer q 1 :done\n"
    expect ask("tree 1")[1..].map(line => line.words().list()[1..5].join(" "))
      == ["1 quote waited answered", "2 fraud waited answered", "3 audit cast unfinished"]
    expect send("audit", "serve audit 1\n") == "serving audit\njob 3 :\n"
  })
}

test "a retiring worker can cancel, and what it sends too late is ignored" {
  with_relay(() => {
    serve("quote")
    _ = send("ann", long_call("q", "quote"))
    _ = send("quote", "retire\ncall a rates for=1\n")
    expect send_last("quote", "cancel 1 a\nreply 1\ncast d rates\n")
      == "failed a 1 canceled\nbye retired\n"
    expect receive("ann") == "answer q 1 :\n"
    expect blame_of("rates") == 0 and ask("running") == ["running 0"]
    serve("rates")  // It's given none of them.
  })
}

test "a retiring worker stays until its own call is answered, and its lines count until then" {
  with_relay(() => {
    retire_with_open_call()
    expect send("quote", "cast m audit\n") == "accepted m\n"
    expect send("quote", "call z audit for=1\n") == "refused z unknown_job\n"
    expect send("audit", "reply 2 :ok\n") == "job 3 :\n"
    expect send_last("quote", "") == "answer n 1 :ok\nbye retired\n"
    call = ask("tree 1")[2]
    expect call.contains("call 2 audit left_behind unfinished ") and call.ends_with(" blame=0.000")
  })
}

test "a retiring worker hears that its own call has failed before it's told bye" {
  with_relay(() => {
    reason = each("worker_left", "timed_out")
    retire_with_open_call(if reason == "timed_out" { 500 } else { 600_000 })

    // Part of a line doesn't hold the bye up.
    expect send("quote", each("", "cast m au", "cast m audit :{"x".repeat(9000)}")) == ""
    if reason == "worker_left" { close("audit") }
    wait(500ms)
    expect send_last("quote", "") == "failed n 1 {reason}\nbye retired\n"
  })
}

test "a retiring worker waits for a call that isn't for a job, and is given no job meanwhile" {
  with_relay(() => {
    serve("quote")
    expect send("quote", "call r rates timeout=600000 :refresh\nretire\n") == "retiring quote\n"
    _ = send("ann", long_call("q", "quote"))
    wait(each(0s, 5m))
    expect receive("quote") == ""
    expect send("rates", "serve rates 1\n") == "serving rates\njob 1 :refresh\n"
    _ = send("rates", "reply 1 :ok\n")
    expect send_last("quote", "") == "answer r 1 :ok\nbye retired\n"
    expect send("next", "serve quote 1\n") == "serving quote\njob 2 :\n"
  })
}

test "a retiring worker's call to its own service waits for another worker" {
  with_relay(() => {
    _ = send("a", "serve quote 2\n")
    _ = send("ann", long_call("q", "quote"))
    expect send("a", "retire\ncall s quote for=1 timeout=600000\n") == "job 1 :\nretiring quote\n"
    expect ask("stuck 0") == ["running 1", "stuck quote in_queue=1 at_work=0 oldest=1 slots=0"]
    expect send("b", "serve quote 1\n") == "serving quote\njob 2 :\n"
    _ = send("b", "reply 2 :ok\n")
    expect receive("a") == "answer s 1 :ok\n"
    expect send_last("a", "reply 1 :done\n") == "bye retired\n"
    expect receive("ann") == "answer q 1 :done\n"
  })
}

test "a worker that retires twice and then leaves fails its job, and only takes its own slots" {
  with_relay(() => {
    _ = send("a", "serve fraud 2\n")
    call_fraud(["a"])
    _ = send("b", "serve fraud 3\n")
    expect send("a", "retire\nretire\n") == "job 1 :\nretiring fraud\nretiring fraud\n"
    close("a")
    expect receive("ann") == "failed a 1 worker_left\n"
    call_fraud(["b"])
    expect receive("b") == "job 2 :\n"
    expect ask("stuck 0") == ["running 1", "stuck fraud in_queue=0 at_work=1 oldest=2 slots=3"]
  })
}

test "only a worker can retire, with nothing after the word, and it can't serve again" {
  with_relay(() => {
    expect send_last("eve", "retire\n") == "bye not_serving\n"
    serve("rates")
    expect send_last("rates", each("retire now\n", "retire :now\n")) == "bye bad_line\n"
    serve("fraud")
    call_fraud(["a"])
    expect send_last("fraud", "retire\nserve fraud 2\n")
      == "job 1 :\nretiring fraud\nbye already_serving\n"
    expect receive("ann") == "failed a 1 worker_left\n"
  })
}
