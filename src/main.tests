// These tests run the real main on a simulated network and clock, so a wait takes no time and a
// race can be repeated.
import runtime
import tasks
import server/scenarios { checkpoint, connect_to, send_sigterm, wait, write_bytes }
import /test/fields { micros }
import ./scenes/helpers { ask, ids_in, is_closed, receive, send, serve, with_relay }

with scenarios

test "a mistake ends the connection, and nobody can answer another worker's job" {
  with_relay(() => {
    serve("rates")
    _ = send("ann", "call a rates\n")
    (lines, expected) = each(
      ("hello\n", "bye bad_line\n"),
      ("reply 1 :forged\n", "bye unknown_job\n"),
      ("serve a 1\nserve b 1\n", "serving a\nbye already_serving\n"),
      ("{"x".repeat(70_000)}\n", "bye too_long\n"),
    )
    reply = write_bytes("eve", lines, 1s)
    expect reply.bytes() == expected and reply.is_closed()
    expect receive("ann") == ""
  })
}

test "a line means the same wherever it's split, up to the longest" {
  with_relay(() => {
    extra = each(0, 1)
    line = "{"cast t audit".pad_end(65_792 + extra)}{each("\n", "\r\n")}"
    at = each(1, 40_000, line.size - 2, line.size - 1)
    var reply = send("ann", line[..at])
    if reply == "" { reply = send("ann", line[at..]) }
    expect reply == if extra == 0 { "accepted t\n" } else { "bye too_long\n" }
  })
}

test "a watcher hears of each slow request as it ends, until it stops watching" {
  with_relay(() => {
    expect send("observer", "watch 500\n") == "watching 500.000\nend\n"
    wait(11m)
    _ = send("ann", "call a rates timeout=499\ncall b rates timeout=500\n")
    wait(500ms)
    expect receive("observer")
      == "slow 2 rates timed_out total=500.000 most=rates queue=500.000 work=0.000\n"

    expect send("observer", "unwatch\n") == "end\n"
    _ = send("ann", "call c maps timeout=700\n")
    wait(1s)
    listed = send("observer", "slowest\n")
    expect listed.lines().map(line => line.cut_text(" timed_out").0)
      == ["request 3 maps", "request 2 rates", "request 1 rates", "end"]
  })
}

// Makes requests 1 to `count`, which time out a millisecond apart.
fn send_steady_traffic(count: Int) {
  _ = send("ann", List.filled_by(count, n => "call t rates timeout={n + 1}\n").join(""))
}

test "a watcher that changes its threshold misses no request" {
  with_relay(() => {
    _ = send("observer", "watch 0\n")
    send_steady_traffic(500)
    expect write_bytes("observer", "watch 1\n", 2s).bytes().utf8_lossy().count("slow ") == 500
  })
}

test "a live watcher hears of a request as it becomes late, and again as it ends" {
  with_relay(() => {
    connect_to("plain", 7001)
    serve("quote")
    expect ask("watch 200 live") == ["watching 200.000 live"]
    expect send("plain", "watch 200\n") == "watching 200.000\nend\n"
    _ = send("ann", "call q quote\n")
    _ = send("quote", "reply 1\n")

    // Part of a line doesn't hold the news up.
    expect send("observer", each("", "slow")) == ""
    wait(each(0s, 20s))
    _ = send("ann", "call q quote\n")
    wait(350ms)
    late = receive("observer")
    total = late.cut_text("total=").1?.cut(' ').0 else panic("no total")
    expect late
      == "late 2 quote running total={total} most=quote queue=0.000 work={total} now=quote phase=work\n"
    expect 200_000 <= micros(late, "total") <= 450_000

    wait(500ms)
    _ = send("quote", "reply 2\n")
    slow = receive("plain")
    expect slow.starts_with("slow 2 quote answered ") and slow.lines().size == 1
    expect receive("observer") == slow and not slow.contains("now=")
  })
}

// Returns the lines that come after the reply's `end`.
fn watch_live(ms: Int) -> List<Text> {
  lines = send("observer", "watch {ms} live\n").lines().map(line => Text(line))
  expect lines[..2] == ["watching {ms}.000 live", "end"]
  copy lines[2..]
}

test "requests that are late already are told in order, and only again after a fresh start" {
  with_relay(() => {
    _ = send("ann", "call t archive\n".repeat(12))
    wait(1s)
    for _ in 0..2 {
      late = watch_live(100)
      expect ids_in(late, "late") == List.filled_by(12, n => n + 1)
      expect late.all(line => line.ends_with(" now=archive phase=queue"))
      for ms in [50, 9000, 100] { expect watch_live(ms).is_empty() }
      _ = ask(each("unwatch", "watch 100"))
    }

    _ = send("ann", "call t archive\n")
    wait(1s)
    expect receive("observer") == ""
  })
}

test "--keep-from raises the threshold for late lines, but hides no running request" {
  with_relay(keep_from: "1s", () => {
    serve("quote")
    expect ask("watch 100 live") == ["watching 1000.000 live"]
    _ = send("ann", "call q quote\n")
    expect ask("path 1")[0].starts_with("request 1 quote running ")
    expect ask("stuck 0")[0] == "running 1"
    wait(100ms)
    _ = send("quote", "reply 1\n")
    wait(2s)
    expect ask("path 1") == ["error not_kept"]
  })
}

test "a live watcher hears of more late requests than one turn takes, and misses none" {
  set_time_limit(480s)
  with_relay(() => {
    _ = send("ann", "call t rates\n".repeat(9000))
    expect ids_in(watch_live(0), "late") == List.filled_by(9000, n => n + 1)
  })
}

table Question | line: Str {
  watch        | "watch 1"
  slowest      | "slowest"
  running      | "running"
  stuck        | "stuck 0"
  path         | "path 1"
  blame        | "blame all"
  what_if      | "whatif all rates 50"
  mistake      | "wacth 1"
}

test "a watcher hears of each request once and in order, whatever it asks meanwhile" (
  questions: [Question; 4],
) {
  with_relay(() => {
    _ = send("observer", "watch 0\n")
    send_steady_traffic(250)
    lines = questions.map(question => "{question.line}\n").join("")
    news = write_bytes("observer", lines, 2s).bytes().utf8_lossy()
    expect news.lines().filter_map(line => line.strip_prefix("slow ")?.cut(' ').0.to_int())
      == List.filled_by(250, n => n + 1)
  })
}

type Threshold = Int where 0 <= it <= 100

// Request N runs for N ms. Two watchers ask their questions while the requests become late and end.
test "a live watcher gets one late for each request that stays running, and never after its slow" (
  questions: [Question; 3],
  threshold: Threshold,
  delay: Threshold,
) {
  with_relay(() => {
    connect_to("other", 7001)
    watch = "watch {threshold} live"
    lines = questions.map(question => if question is :watch { watch } else { Text(question.line) })
    for watcher in ["observer", "other"] { _ = send(watcher, "{watch}\n") }
    send_steady_traffic(250)
    heard = tasks.map(["observer", "other"], watcher => {
      wait(delay * 1ms)
      write_bytes(watcher, "{lines.join("\n")}\n", 2s).bytes().utf8_lossy()
    })

    wait(1s)
    for at, watcher in ["observer", "other"] {
      var late = List<Int>(), slow = List<Int>()
      for line in "{heard[at]}{receive(watcher)}".lines() {
        slow.extend(ids_in([line], "slow"))
        for id in ids_in([line], "late") {
          expect id > (late.last() else 0) and not slow.has(id)
          expect micros(line, "total") >= threshold * 1000
          late.push(id)
        }
      }

      expect slow == List.filled_by(250, n => n + 1).filter(id => id >= threshold)
      for id in threshold + 60..=250 { expect late.has(id) }
    }
  })
}

test "looking at a running request doesn't change what's reported once it ends" {
  with_relay(() => {
    _ = send("ann", "call t rates timeout=2000\n")
    expect ids_in(watch_live(0), "late") == [1]
    for question in ["running", "stuck 0", "tree 1", "blame 1", "whatif 1 rates 50"] {
      expect not ask(question)[0].starts_with("error ")
    }

    wait(2s)
    summary = "1 rates timed_out total=2000.000 most=rates queue=2000.000 work=0.000"
    expect receive("observer") == "slow {summary}\n"
    expect ask("path 1") == ["request {summary}", "piece 1 rates queue at=0.000 took=2000.000"]
  })
}

test "a watcher isn't told of earlier requests, and a question about one leaves out the others" {
  with_relay(() => {
    _ = send("ann", "call a rates timeout=10\ncall b maps timeout=20\n")
    expect send("observer", "watch 0\n") == "watching 0.000\nend\n"
    expect send("observer", "blame 2\n")
      == "requests 1 total=20.000\nblame maps queue=20.000 work=0.000\nend\n"
  })
}

test "a request that's faster than --keep-from can't be watched or looked up" {
  with_relay(keep_from: "50ms", () => {
    expect send("observer", "watch 0\n") == "watching 50.000\nend\n"
    _ = send("ann", "call a rates timeout=10\n")
    expect send("observer", "path 1\n") == "error not_kept\nend\n"
  })
}

test "an observer that stops reading holds up nobody, and later learns how much it missed" {
  set_time_limit(120s)
  with_relay(() => {
    _ = send("observer", "watch 0\n")
    for _ in 0..14 {
      outcomes = send("ann", "call t rates timeout=1\n".repeat(1000))
      expect outcomes.count("timed_out") == 1000
    }

    connect_to("other", 7001)
    expect send("other", "path 14000\n").starts_with("request 14000 rates ")

    news = receive("observer")
    missed = news.lines().filter_map(line => line.strip_prefix("missed ")?.to_int()).sum()
    expect missed > 0 and missed + news.count("slow ") == 14_000
  })
}

test "a report starts again without its requests if the traffic needs their memory" {
  with_relay(() => {
    for _ in 0..2 { _ = send("ann", "call t rates timeout=1\n".repeat(1000)) }
    (reply, _) = tasks.all(
      () => send("observer", "blame all\n"),
      () => {
        wait(3ms)  // The turn has read some of its eight pages by then.
        runtime.simulate_memory_shortage(true)
        send("ann", "cancel 0 t\n")
      },
    )

    runtime.simulate_memory_shortage(false)
    expect reply == "requests 0 total=0.000\nend\n"
  })
}

test "running requests are still counted and told of, once each, if the memory fills meanwhile" {
  with_relay(() => {
    _ = send("ann", "call t rates\n".repeat(1500))
    question = each("stuck 0", "watch 0 live")
    (reply, _) = tasks.all(
      () => send("observer", "{question}\n"),
      () => {
        wait(each(0..=3) * 1ms)
        runtime.simulate_memory_shortage(true)
        send("ann", "cancel 0 t\n")
      },
    )

    runtime.simulate_memory_shortage(false)
    lines = reply.lines().map(line => Text(line))
    if question == "stuck 0" {
      expect lines
        == ["running 1500", "stuck rates in_queue=1500 at_work=0 oldest=1 slots=0", "end"]
    } else {
      expect ids_in(lines, "late") == List.filled_by(1500, n => n + 1)
      expect lines[2..].all(line => line.ends_with(" now=rates phase=queue"))
    }
  })
}

test "an observer's mistake is explained, and it can't make calls" {
  with_relay(() => {
    for form in ["watch MS live", "running", "stuck MS"] { expect ask("help")[0].contains(form) }
    serve("rates")
    expect send("observer", "call t rates\n").starts_with("error usage: ")
    expect send("observer", "path 1\n") == "error not_kept\nend\n"
    expect receive("rates") == ""
  })
}

test "a connection that's silent for too long is dropped" {
  with_relay(() => {
    (connection, text, limit) = each(
      ("ann", "", 60s),
      ("ann", "serve rates 1\nrepl", 30s),
      ("ann", "serve rates 1\nreply 1 :{"x".repeat(60_000)}", 30s),
      ("ann", "serve rates 1\ncall t maps timeout=99000\nretire\ncanc", 30s),
      (
        "ann",
        "serve rates 1\ncall t maps timeout=99000\nretire\ncast t maps :{"x".repeat(60_000)}",
        30s,
      ),
      ("observer", "watch 0\nunwatch\n", 10m),
      ("observer", "watch 0 live\nslow", 30s),
    )
    _ = send(connection, text)
    wait(limit - 2s)
    expect not is_closed(connection)
    wait(4s)
    expect is_closed(connection)
  })
}

test "there can be 32 observers, and they don't use up the services' connections" {
  with_relay(() => {
    _ = send("observer", "watch 0\n")
    for number in 2..=33 {
      connect_to("observer-{number}", 7001)
      reply = write_bytes("observer-{number}", "watch 0\n", 10s)
      expect reply.bytes() == if number <= 32 { "watching 0.000\nend\n" } else { "bye full\n" }
    }

    serve("rates")
  })
}

// Returns how long it is until the last of these observers has its estimate.
fn time_estimates(observers: [Text]) -> Duration {
  began = Clock.monotonic()
  _ = tasks.map(observers, observer => {
    reply = write_bytes(observer, "whatif all rates 50\n", 10s)
    expect reply.bytes().starts_with("requests 2000 ")
  })

  Clock.monotonic() - began
}

// In a scene, a turn's only time is its pauses: 1 ms for each of these requests' eight pages.
test "only one report is worked out at a time, however many observers ask" {
  with_relay(() => {
    for _ in 0..2 { _ = send("ann", "call t rates timeout=1\n".repeat(1000)) }
    observers = List.filled_by(31, n => "observer-{n}")
    for observer in observers { connect_to(observer, 7001) }
    alone = time_estimates(observers[..1])
    expect time_estimates(observers) - alone >= 30 * 8ms - 2ms  // The network's delay varies.
  })
}

test "a shutdown lets a peer read what it's owed" {
  with_relay(() => {
    serve("rates", slots: 3)
    _ = send("ann", "call t rates :{"x".repeat(60_000)}\n".repeat(3))
    (_, output) = tasks.all(send_sigterm, () => {
      wait(500ms)
      receive("rates")
    })

    expect output.count("job ") == 3 and output.ends_with("x\nbye stopping\n")
  })
}

test "a shutdown doesn't wait for an idle worker, or one that's retiring" {
  with_relay(() => {
    serve("rates")
    _ = send("rates", each("", "call t maps\nretire\n"))
    since = checkpoint()
    send_sigterm()
    expect since.exit_codes() == [0]
    expect checkpoint().at - since.at < 1000
    expect receive("rates") == "bye stopping\n"
  })
}

test "a shutdown doesn't wait for a watcher" {
  with_relay(() => {
    _ = ask(each("watch 0", "watch 0 live"))
    since = checkpoint()
    send_sigterm()
    expect since.exit_codes() == [0] and checkpoint().at - since.at < 1000
    expect receive("observer") == "bye stopping\n"
  })
}
