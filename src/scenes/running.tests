// Scenes in which an observer looks at requests that are still running.
import tasks
import server/scenarios { close, wait }
import /test/fields { micros }
import ./helpers { ask, blame_of, ids_in, long_call, send, serve, what_if, with_relay }

with scenarios

type Delay = Int where 0 <= it <= 6

// Leaves request 1 running. Quote has had policy's answer, and is waiting for fraud (4) and pricing
// (5). Fraud is waiting for archive (6), which has no worker.
fn play_outage() {
  for service in ["quote", "audit", "policy", "fraud", "pricing"] { serve(service) }
  _ = send("ann", "call q quote timeout=600000\n")
  _ = send("quote", "cast a audit for=1\ncall p policy for=1\n")
  wait(900ms)
  _ = send("policy", "reply 3\n")
  _ = send("quote", "call f fraud for=1\ncall p pricing for=1\n")
  _ = send("fraud", "call a archive for=4\n")
}

test "an observer sees where a running request's time has gone so far" {
  with_relay(() => {
    play_outage()
    path = ask("path 1")
    expect path[0].starts_with("request 1 quote running total=")
    expect path[0].contains(" most=policy queue=0.000 work=")
    expect path[0].ends_with(" now=archive phase=queue")
    expect path[path.size - 1].starts_with("piece 6 archive queue ")
    expect path[1..].sum(line => micros(line, "took")) == micros(path[0], "total")

    calls = ask("tree 1")[1..].map(line => Text(line.trim()))
    expect calls.map(line => line.words().list()[1..5].join(" ")) == [
      "1 quote waited running",
      "2 audit cast unfinished",
      "3 policy waited answered",
      "4 fraud waited unfinished",
      "6 archive waited unfinished",
      "5 pricing waited unfinished",
    ]
    expect micros(calls[1], "blame") == 0 and micros(calls[5], "blame") == 0

    estimate = what_if("1 policy 50")
    expect estimate.starts_with("whatif policy 50 saves=0.000 with_queue=0.000 unknown=")
    expect micros(estimate, "unknown") == micros(path[0], "work")
    expect blame_of("policy") == micros(path[0], "work")
    expect ask("slowest").is_empty() and ask("blame all") == ["requests 0 total=0.000"]
    expect ask("whatif all policy 50")[0] == "requests 0 total=0.000"
    for call in [2, 4] { expect ask("path {call}") == ["error not_kept"] }
  })
}

test "a running request moves on as its calls are canceled and answered" {
  with_relay(() => {
    play_outage()
    _ = send("quote", "cancel 1 f\n")
    tree = ask("tree 1")
    expect tree[0].ends_with(" now=pricing phase=work")
    expect tree[4].contains("call 4 ") and tree[4].ends_with(" blame=0.000")
    expect tree[5].contains("call 6 ") and tree[5].ends_with(" blame=0.000")
    _ = send("pricing", "reply 5\n")
    expect ask("tree 1")[0].ends_with(" now=quote phase=work")
    _ = send("quote", "reply 1\n")
    heading = ask("tree 1")[0]
    expect heading.starts_with("request 1 quote answered ") and not heading.contains("now=")
    expect ask("running") == ["running 0"]
  })
}

test "a deep tree is indented by no more than 40 spaces" {
  with_relay(() => {
    serve("deep", slots: 23)
    _ = send("ann", long_call("t", "deep"))
    for job in 1..=22 { _ = send("deep", "call t deep for={job} timeout=600000\n") }
    tree = ask("tree 1")
    expect tree.size == 24 and tree[23].contains(" for=22 ")
    for call in 1..=21 {
      expect tree[call].starts_with("{"  ".repeat(call - 1)}call {call} deep ")
    }

    for call in 22..=23 {
      expect tree[call].starts_with("{" ".repeat(40)}call {call} deep ")
    }
  })
}

test "the running requests are counted, and the ten oldest are listed" {
  with_relay(() => {
    _ = send("ann", "call t archive timeout=600000\n".repeat(12))
    listed = ask("running")
    expect listed[0] == "running 12" and listed.size == 11
    expect ids_in(listed, "request") == List.filled_by(10, n => n + 1)
    expect listed[1..].all(line => line.ends_with(" work=0.000 now=archive phase=queue"))

    _ = send("bob", "cast t archive\ncall t archive timeout=1\ncall t maps\n")
    close("ann")
    wait(10ms)
    later = ask("running")
    expect later[0] == "running 1" and later.size == 2 and ids_in(later, "request") == [15]
  })
}

test "running requests are counted by the service that each is stuck at" {
  with_relay(() => {
    serve("quote", slots: 9)
    serve("fraud", slots: 2)
    for job in [1, 3, 5, 7, 9] {
      _ = send("ann", "call q quote\n")
      _ = send("quote", "call f fraud for={job}\n")
    }

    _ = send("ann", "call a archive\ncall a archive\ncast a archive\n")
    wait(1s)
    _ = send("ann", "call a archive\n")
    fraud = "stuck fraud in_queue=3 at_work=2 oldest=1 slots=2"
    expect ask("stuck 500")
      == ["running 7", fraud, "stuck archive in_queue=2 at_work=0 oldest=11 slots=0"]
    expect ask("stuck 0")
      == ["running 8", fraud, "stuck archive in_queue=3 at_work=0 oldest=11 slots=0"]
    for ms in [60_000, Int.max_value()] { expect ask("stuck {ms}") == ["running 0"] }

    listed = ask("running")
    expect listed[0] == "running 8" and ids_in(listed, "request") == [1, 3, 5, 7, 9, 11, 12, 14]
    for call in [2, 13] { expect ask("path {call}") == ["error not_kept"] }
    for line in ["stuck", "stuck -1", "running 1", "watch 100 alive"] {
      expect ask(line)[0].starts_with("error usage: ")
    }
  })
}

test "stuck services tie by name, and have the slots of the workers that are still connected" {
  with_relay(() => {
    for slots in [1, 2, 4] { _ = send("worker-{slots}", "serve maps {slots}\n") }
    close("worker-2")
    wait(10ms)
    _ = send("ann", "call t rates\ncall t maps\ncall t tiles\ncall t tiles\n")
    expect ask("stuck 0") == [
      "running 4",
      "stuck tiles in_queue=2 at_work=0 oldest=3 slots=0",
      "stuck maps in_queue=0 at_work=1 oldest=2 slots=5",
      "stuck rates in_queue=1 at_work=0 oldest=1 slots=0",
    ]
  })
}

// Reading this request takes three pauses, during which it makes another call, or ends.
test "an answer is of one moment, even if the request goes on while it's being read" (
  delay: Delay,
  is_answered: Bool,
) {
  with_relay(() => {
    serve("quote")
    _ = send("ann", "call q quote\n")
    _ = send("quote", "call t rates for=1\n".repeat(3100))
    (tree, _) = tasks.all(
      () => ask("tree 1"),
      () => {
        wait(delay * 1ms)
        send("quote", if is_answered { "reply 1\n" } else { "call t maps for=1\n" })
      },
    )

    total = micros(tree[0], "total")
    expect tree[1..].sum(line => micros(line, "blame")) == total
    expect tree[1..].all(line => micros(line, "at") <= total)
    expect tree.count(line => line.contains(" rates ") and line.contains("call ")) == 3100
    expect tree[0].contains(" running ") == tree[0].ends_with(" now=rates phase=queue")
    expect tree[0].contains(" running ") == tree[2].contains(" waited ")
  })
}

// Counting these takes five pauses. Meanwhile Ann's requests all end, and Cat's begin.
test "a request that begins or ends during a count is counted once or not at all" {
  with_relay(() => {
    delay = each(0..=6) * 1ms
    _ = send("ann", "call t rates\n".repeat(1500))
    _ = send("bob", "call t maps\n".repeat(1100))
    (lines, _) = tasks.all(
      () => ask("stuck 0"),
      () => {
        wait(delay)
        tasks.all(() => close("ann"), () => send("cat", "call t tiles\n".repeat(50)))
      },
    )

    expect lines.has("stuck maps in_queue=1100 at_work=0 oldest=1501 slots=0")
    for line in lines[1..] {
      expect fields.count(line, "in_queue") <= if line.contains(" tiles ") { 50 } else { 1500 }
    }

    expect lines[0] == "running {lines[1..].sum(line => fields.count(line, "in_queue"))}"
  })
}
