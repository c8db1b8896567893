// Scenes in which an observer asks for the path, the blame and the estimates of ended requests.
import server/scenarios { wait }
import /test/fields { micros }
import ./helpers { blame_of, receive, send, send_at, serve, what_if, with_relay }

with scenarios

// When each thing happened, in milliseconds since the request was sent.
data Timing { called: Int, started: Int, answered: Int, total: Int }

// Plays request 1, in which quote waits for rates but not for audit.
fn play_quote() -> Timing {
  serve("quote")
  began = send_at("ann", "call q quote :secret\n")
  called = send_at("quote", "call r rates for=1\ncast a audit for=1\n") - began
  wait(200ms)
  started = send_at("rates", "serve rates 1\n") - began
  wait(900ms)
  answered = send_at("rates", "reply 2\n") - began
  Timing { called, started, answered, total: send_at("quote", "reply 1\n") - began }
}

// Plays request 1, in which quote gives up on fraud after 300 ms.
fn play_timeout() {
  serve("quote")
  _ = send("ann", "call q quote\n")
  _ = send("quote", "call f fraud for=1 timeout=300\n")
  wait(200ms)
  expect send("quote", "reply 1\n") == "failed f 1 timed_out\n"
}

// Whether `line` begins with `start`, and its field gives this many milliseconds. The simulated
// network takes 1 or 2 ms to deliver a line, so a scene only knows an interval to within 1 ms.
fn shows(line: Str, start: Str, field: Str, ms: Int) -> Bool {
  line.starts_with(start) and [-1, 0, 1].any(off => line.words().has("{field}={ms + off}.000"))
}

test "an observer sees where a request's time went" {
  with_relay(() => {
    Timing { called, started, answered, total } = play_quote()
    reply = send("observer", "path 1\n")
    [heading, before, queue, work, after, "end"] = reply.lines() else panic("not four pieces")
    expect shows(heading, "request 1 quote answered ", "total", total)
    expect shows(before, "piece 1 quote work ", "took", called)
    expect shows(queue, "piece 2 rates queue ", "took", started - called)
    expect shows(work, "piece 2 rates work ", "took", answered - started)
    expect shows(after, "piece 1 quote work ", "took", total - answered)

    tree = send("observer", "tree 1\n")
    expect tree.lines()[3].starts_with("  call 3 audit cast unfinished for=1 ")
    expect tree.lines()[3].ends_with(" blame=0.000")

    blame = send("observer", "blame {each("1", "all")}\n")
    [totals, first, second, "end"] = blame.lines() else panic("not two services")
    expect shows(totals, "requests 1 ", "total", total)
    expect shows(first, "blame rates ", "work", answered - started)
    expect second.starts_with("blame quote queue=0.000 ")
  })
}

test "a call isn't blamed if its caller outlived a timeout and replied without it" {
  with_relay(() => {
    serve("quote")
    serve("rates")
    _ = send("ann", "call q quote\n")
    _ = send("quote", "call r rates for=1 timeout=500\n")
    _ = send("rates", "call m maps for=2\n")
    wait(1s)
    replies_late = each(true, false)
    if replies_late { _ = send("rates", "reply 2\n") }
    _ = send("quote", "reply 1\n")
    blame = send("observer", "blame 1\n")
    expect blame.contains("blame rates ") and blame.contains("blame maps ") == not replies_late
  })
}

test "an observer asks what a faster service would have saved" {
  with_relay(() => {
    Timing { called, started, answered, .. } = play_quote()
    rates = send("observer", "whatif 1 rates 100\n")
    expect shows(rates.lines()[1], "whatif rates 100 ", "saves", answered - started)
    expect shows(rates.lines()[1], "whatif rates 100 ", "with_queue", answered - called)

    audit = send("observer", "whatif all audit 100\n")
    expect audit.lines()[1] == "whatif audit 100 saves=0.000 with_queue=0.000"
    expect send("observer", "whatif 1 rates 101\n").starts_with("error usage: ")
  })
}

test "an estimate says how much it leaves out for a call that timed out" {
  with_relay(() => {
    if each(true, false) { serve("fraud") }
    play_timeout()
    expect blame_of("fraud") == 300_000
    for percent in [0, 50, 100] {
      expect what_if("1 fraud {percent}")
        == "whatif fraud {percent} saves=0.000 with_queue=0.000 unknown=300.000"
    }

    expect not what_if("1 quote 100").contains("unknown")
  })
}

test "all of the blame is unknown in a request that timed out, even for an answered call" {
  with_relay(() => {
    serve("quote")
    serve("fraud")
    _ = send("ann", "call q quote timeout=400\n")
    _ = send("quote", "call f fraud for=1\n")
    wait(100ms)
    _ = send("fraud", "reply 2\n")
    expect receive("ann") == "failed q 1 timed_out\n"
    for service in ["quote", "fraud"] {
      line = what_if("1 {service} 100")
      expect line.starts_with("whatif {service} 100 saves=0.000 with_queue=0.000 unknown=")
      expect micros(line, "unknown") == blame_of(service) and blame_of(service) > 150_000
    }
  })
}

test "what's unknown is added up over the requests, and a cast adds nothing to it" {
  with_relay(() => {
    serve("fraud", slots: 2)
    serve("audit")
    play_timeout()
    _ = send("ann", "call q quote\n")
    called = send_at("quote", "cast a audit for=3\ncall f fraud for=3\n")
    answered = send_at("fraud", "reply 5\n")
    _ = send("quote", "reply 3\n")

    fraud = what_if("all fraud 100")
    expect shows(fraud, "whatif fraud 100 ", "saves", answered - called)
    expect shows(fraud, "whatif fraud 100 ", "with_queue", answered - called)
    expect fraud.ends_with(" unknown=300.000")
    expect what_if("all audit 100") == "whatif audit 100 saves=0.000 with_queue=0.000"
  })
}
