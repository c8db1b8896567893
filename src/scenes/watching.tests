// Scenes in which an observer watches for slow requests, and for late ones.
import tasks
import server/scenarios { connect_to, wait, write_bytes }
import /test/fields { micros }
import ./helpers { ask, ids_in, long_call, receive, send, serve, with_relay }

with scenarios

table Question | line: Str {
  watch        | "watch 1"
  slowest      | "slowest"
  running      | "running"
  stuck        | "stuck 0"
  path         | "path 1"
  blame        | "blame all"
  what_if      | "whatif all rates 50"
  mistake      | "wacth 1"
}

type Threshold = Int where 0 <= it <= 100

// Makes requests 1 to `count`, which time out a millisecond apart.
fn send_steady_traffic(count: Int) {
  _ = send("ann", List.filled_by(count, n => "call t rates timeout={n + 1}\n").join(""))
}

// Returns the lines that come after the reply's `end`.
fn watch_live(ms: Int) -> List<Text> {
  lines = send("observer", "watch {ms} live\n").lines().map(line => Text(line))
  expect lines[..2] == ["watching {ms}.000 live", "end"]
  copy lines[2..]
}

test "a watcher hears of each slow request as it ends, until it stops watching" {
  with_relay(() => {
    expect send("observer", "watch 500\n") == "watching 500.000\nend\n"
    wait(11m)
    _ = send("ann", "call a rates timeout=499\ncall b rates timeout=500\n")
    wait(500ms)
    expect receive("observer")
      == "slow 2 rates timed_out total=500.000 most=rates queue=500.000 work=0.000\n"

    expect send("observer", "unwatch\n") == "end\n"
    _ = send("ann", "call c maps timeout=700\n")
    wait(1s)
    listed = send("observer", "slowest\n")
    expect listed.lines().map(line => line.cut_text(" timed_out").0)
      == ["request 3 maps", "request 2 rates", "request 1 rates", "end"]
  })
}

test "a watcher isn't told of earlier requests, and a question about one leaves out the others" {
  with_relay(() => {
    _ = send("ann", "call a rates timeout=10\ncall b maps timeout=20\n")
    expect send("observer", "watch 0\n") == "watching 0.000\nend\n"
    expect send("observer", "blame 2\n")
      == "requests 1 total=20.000\nblame maps queue=20.000 work=0.000\nend\n"
  })
}

test "a watcher that changes its threshold misses no request" {
  with_relay(() => {
    _ = send("observer", "watch 0\n")
    send_steady_traffic(500)
    expect write_bytes("observer", "watch 1\n", 2s).bytes().utf8_lossy().count("slow ") == 500
  })
}

test "a watcher hears of each request once and in order, whatever it asks meanwhile" (
  questions: [Question; 4],
) {
  with_relay(() => {
    _ = send("observer", "watch 0\n")
    send_steady_traffic(250)
    lines = questions.map(question => "{question.line}\n").join("")
    news = write_bytes("observer", lines, 2s).bytes().utf8_lossy()
    expect news.lines().filter_map(line => line.strip_prefix("slow ")?.cut(' ').0.to_int())
      == List.filled_by(250, n => n + 1)
  })
}

test "a request that's faster than --keep-from can't be watched or looked up" {
  with_relay(keep_from: "50ms", () => {
    expect send("observer", "watch 0\n") == "watching 50.000\nend\n"
    _ = send("ann", "call a rates timeout=10\n")
    expect send("observer", "path 1\n") == "error not_kept\nend\n"
  })
}

test "a live watcher hears of a request as it becomes late, and again as it ends" {
  with_relay(() => {
    connect_to("plain", 7001)
    serve("quote")
    expect ask("watch 200 live") == ["watching 200.000 live"]
    expect send("plain", "watch 200\n") == "watching 200.000\nend\n"
    _ = send("ann", "call q quote\n")
    _ = send("quote", "reply 1\n")

    // Part of a line doesn't hold the news up.
    expect send("observer", each("", "slow")) == ""
    wait(each(0s, 20s))
    _ = send("ann", "call q quote\n")
    wait(350ms)
    late = receive("observer")
    total = late.cut_text("total=").1?.cut(' ').0 else panic("no total")
    expect late
      == "late 2 quote running total={total} most=quote queue=0.000 work={total} now=quote phase=work\n"
    expect 200_000 <= micros(late, "total") <= 450_000

    wait(500ms)
    _ = send("quote", "reply 2\n")
    slow = receive("plain")
    expect slow.starts_with("slow 2 quote answered ") and slow.lines().size == 1
    expect receive("observer") == slow and not slow.contains("now=")
  })
}

test "requests that are late already are told in order, and only again after a fresh start" {
  with_relay(() => {
    _ = send("ann", "call t archive\n".repeat(12))
    wait(1s)
    for _ in 0..2 {
      late = watch_live(100)
      expect ids_in(late, "late") == List.filled_by(12, n => n + 1)
      expect late.all(line => line.ends_with(" now=archive phase=queue"))
      for ms in [50, 9000, 100] { expect watch_live(ms).is_empty() }
      _ = ask(each("unwatch", "watch 100"))
    }

    _ = send("ann", "call t archive\n")
    wait(1s)
    expect receive("observer") == ""
  })
}

test "a watcher that raises its threshold gets no slow for a request that was late" {
  with_relay(() => {
    connect_to("other", 7001)
    serve("quote")
    for watcher in ["observer", "other"] { _ = send(watcher, "watch 100 live\n") }
    _ = send("ann", long_call("q", "quote"))
    wait(250ms)
    for watcher in ["observer", "other"] { expect receive(watcher).starts_with("late 1 quote ") }
    expect ask("watch 60000 live") == ["watching 60000.000 live"]
    _ = send("quote", "reply 1\n")
    expect receive("other").starts_with("slow 1 quote answered ")
    expect receive("observer") == ""
  })
}

test "--keep-from raises the threshold for late lines, but hides no running request" {
  with_relay(keep_from: "1s", () => {
    serve("quote")
    expect ask("watch 100 live") == ["watching 1000.000 live"]
    _ = send("ann", "call q quote\n")
    expect ask("path 1")[0].starts_with("request 1 quote running ")
    expect ask("stuck 0")[0] == "running 1"
    wait(100ms)
    _ = send("quote", "reply 1\n")
    wait(2s)
    expect ask("path 1") == ["error not_kept"]
  })
}

test "a live watcher hears of more late requests than one turn takes, and misses none" {
  set_time_limit(480s)
  with_relay(() => {
    _ = send("ann", "call t rates\n".repeat(9000))
    expect ids_in(watch_live(0), "late") == List.filled_by(9000, n => n + 1)
  })
}

// Request N runs for N ms. Two watchers ask their questions while the requests become late and end.
test "a live watcher gets one late for each request that stays running, and never after its slow" (
  questions: [Question; 3],
  threshold: Threshold,
  delay: Threshold,
) {
  with_relay(() => {
    connect_to("other", 7001)
    watch = "watch {threshold} live"
    lines = questions.map(question => if question is :watch { watch } else { Text(question.line) })
    for watcher in ["observer", "other"] { _ = send(watcher, "{watch}\n") }
    send_steady_traffic(250)
    heard = tasks.map(["observer", "other"], watcher => {
      wait(delay * 1ms)
      write_bytes(watcher, "{lines.join("\n")}\n", 2s).bytes().utf8_lossy()
    })

    wait(1s)
    for at, watcher in ["observer", "other"] {
      var late = List<Int>(), slow = List<Int>()
      for line in "{heard[at]}{receive(watcher)}".lines() {
        slow.extend(ids_in([line], "slow"))
        for id in ids_in([line], "late") {
          expect id > (late.last() else 0) and not slow.has(id)
          expect micros(line, "total") >= threshold * 1000
          late.push(id)
        }
      }

      expect slow == List.filled_by(250, n => n + 1).filter(id => id >= threshold)
      for id in threshold + 60..=250 { expect late.has(id) }
    }
  })
}

test "looking at a running request doesn't change what's reported once it ends" {
  with_relay(() => {
    _ = send("ann", "call t rates timeout=2000\n")
    expect ids_in(watch_live(0), "late") == [1]
    for question in ["running", "stuck 0", "tree 1", "blame 1", "whatif 1 rates 50"] {
      expect not ask(question)[0].starts_with("error ")
    }

    wait(2s)
    summary = "1 rates timed_out total=2000.000 most=rates queue=2000.000 work=0.000"
    expect receive("observer") == "slow {summary}\n"
    expect ask("path 1") == ["request {summary}", "piece 1 rates queue at=0.000 took=2000.000"]
  })
}
