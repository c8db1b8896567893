// Scenes in which calls and casts are queued, given to workers, answered, timed out and canceled.
import tasks
import server/scenarios { wait }
import ./helpers { Backlog, RawPeer, receive, send, serve, with_relay }

with scenarios

type Action = reply | call | cancel

test "a call reaches a worker, and its answer comes back" {
  with_relay(() => {
    serve("rates")
    wait(5m)
    expect send("ann", "call t rates :car, 2019\n") == ""
    expect receive("rates") == "job 1 :car, 2019\n"
    expect send("rates", "reply 1 :£410\n") == ""
    expect receive("ann") == "answer t 1 :£410\n"
  })
}

test "calls wait in order for a free slot, even before any worker has connected" {
  with_relay(() => {
    _ = send("ann", "call a rates :1\ncall b rates :2\ncall c rates :3\n")
    expect send("rates", "serve rates 2\n") == "serving rates\njob 1 :1\njob 2 :2\n"
    expect send("rates", "reply 2 :two\n") == "job 3 :3\n"
    expect receive("ann") == "answer b 2 :two\n"
  })
}

test "a service's workers take turns, even while the first has slots to spare" {
  with_relay(() => {
    for worker in ["first", "second"] { _ = send(worker, "serve rates 3\n") }
    _ = send("ann", "call t rates\n".repeat(4))
    expect receive("first") == "job 1 :\njob 3 :\n"
    expect receive("second") == "job 2 :\njob 4 :\n"
  })
}

test "callers who use the same tag at once each get their own answer" {
  with_relay(() => {
    serve("echo", slots: 3)
    simulate(only: [], () => {
      _ = tasks.map_index(3, i => send("caller-{i}", "call t echo :from {i}\n"))
      _ = send("echo", receive("echo").replace("job", "reply"))
    })

    for i in 0..3 { expect receive("caller-{i}").cut(':').1 == "from {i}\n" }
  })
}

test "a call can be made for a job, but only by the worker that holds it" {
  with_relay(() => {
    serve("quote")
    serve("rates")
    _ = send("ann", "call q quote\n")
    expect send("rates", "call x quote for=1\n") == "refused x unknown_job\n"
    expect send("quote", "call r rates for=1\n") == "job 1 :\n"
    expect send("rates", "reply 2 :410\n") == "job 2 :\n"
    expect send("quote", "reply 1\ncall late rates for=1\n")
      == "answer r 1 :410\nrefused late unknown_job\n"
  })
}

test "a canceled call leaves the queue, and only the job that made it can cancel it" {
  with_relay(() => {
    serve("quote")
    _ = send("ann", "call q quote\n")
    _ = send("quote", "call a rates for=1\ncall b rates for=1\n")
    _ = send("eve", "cancel 1 b\n")
    expect send("quote", "cancel 1 a\ncancel 1 a\ncancel 1 z\n") == "failed a 1 canceled\n"
    expect send("rates", "serve rates 2\n") == "serving rates\njob 3 :\n"
  })
}

test "a call times out whether it's waiting or running, and a late reply only frees the slot" {
  with_relay(() => {
    serve("rates")
    _ = send("ann", "call a rates\ncall b rates timeout=1000\n")
    wait(700ms)
    expect receive("ann") == ""
    wait(100ms)
    expect receive("ann") == "failed b 2 timed_out\n"
    wait(28s)
    expect receive("ann") == ""
    wait(1s)
    expect send("ann", "call c rates\n") == "failed a 1 timed_out\n"
    expect receive("rates") == "job 1 :\n"
    expect send("rates", "reply 1 :late\n") == "job 3 :\n"
    expect receive("ann") == ""
  })
}

test "a job whose timeout passes while it's behind others isn't sent, and frees its slot" {
  with_relay(() => {
    var worker = RawPeer()
    worker.send("serve scan 12\n")
    _ = send("ann", "call t scan :{"x".repeat(60_000)}\n".repeat(10))
    _ = send("ann", "call x scan timeout=500\ncast y scan timeout=500 :pay\n")
    is_retiring = each(false, true)
    if is_retiring { worker.send("retire\n") }
    _ = send("ann", "call z scan\n")
    wait(1s)
    expect receive("ann") == "failed x 11 timed_out\n"
    expect worker.receive_line() == "serving scan"
    for job in 1..=10 { expect worker.receive_line().starts_with("job {job} :") }
    expect worker.receive_line() == if is_retiring { "retiring scan" } else { "job 13 :" }
    if is_retiring {
      worker.send(List.filled_by(10, n => "reply {n + 1}\n").join(""))
      expect worker.receive_line() == "bye retired"
    }
  })
}

test "a worker's reply goes through while it has other jobs still to read" {
  with_relay(() => {
    var worker = RawPeer()
    worker.send("serve scan 9\n")
    expect worker.receive_line() == "serving scan"
    _ = send("ann", "call t scan timeout=3000 :{"x".repeat(60_000)}\n".repeat(9))
    expect worker.receive_line().starts_with("job 1 :")
    worker.send("reply 1 :clean\n")
    expect receive("ann") == "answer t 1 :clean\n"
  })
}

test "a line takes effect when it arrives, however much its sender has yet to read" (
  jobs: Backlog,
  answers: Backlog,
  action: Action,
) {
  with_relay(() => {
    body = "x".repeat(60_000)
    var worker = RawPeer()
    serve("maps", slots: 9)
    worker.send("serve scan 9\n")
    _ = send("ann", "call first scan\n")
    worker.send("call hung rates for=1\n{"call t maps for=1\n".repeat(answers)}")
    for job in 3..3 + answers { _ = send("maps", "reply {job} :{body}\n") }
    _ = send("ann", "call t scan :{body}\n".repeat(jobs))
    _ = receive("maps")
    match action {
      :reply => {
        worker.send("reply 1\n")
        expect receive("ann") == "answer first 1 :\n"
      }
      :call => {
        worker.send("call t maps for=1\n")
        expect receive("maps") == "job {3 + answers + jobs} :\n"
      }
      :cancel => {
        worker.send("cancel 1 hung\n")
        serve("rates")  // It isn't given the call.
      }
    }
  })
}
