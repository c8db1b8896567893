// Scenes about the connections to both ports: their lines, their limits, and a shutdown. The other
// scenes are in scenes/, with a file for each subject.
import tasks
import server/scenarios { checkpoint, connect_to, send_sigterm, wait, write_bytes }
import ./scenes/helpers { ask, is_closed, receive, send, send_last, serve, with_relay }

with scenarios

test "a mistake ends the connection, and nobody can answer another worker's job" {
  with_relay(() => {
    serve("rates")
    _ = send("ann", "call a rates\n")
    (lines, expected) = each(
      ("hello\n", "bye bad_line\n"),
      ("reply 1 :forged\n", "bye unknown_job\n"),
      ("serve a 1\nserve b 1\n", "serving a\nbye already_serving\n"),
      ("{"x".repeat(70_000)}\n", "bye too_long\n"),
    )
    reply = write_bytes("eve", lines, 1s)
    expect reply.bytes() == expected and reply.is_closed()
    expect receive("ann") == ""
  })
}

test "a line means the same wherever it's split, up to the longest" {
  with_relay(() => {
    extra = each(0, 1)
    line = "{"cast t audit".pad_end(65_792 + extra)}{each("\n", "\r\n")}"
    at = each(1, 40_000, line.size - 2, line.size - 1)
    var reply = send("ann", line[..at])
    if reply == "" { reply = send("ann", line[at..]) }
    expect reply == if extra == 0 { "accepted t\n" } else { "bye too_long\n" }
  })
}

test "an observer's mistake is explained, and it can't make calls" {
  with_relay(() => {
    for form in ["watch MS live", "running", "stuck MS"] { expect ask("help")[0].contains(form) }
    serve("rates")
    expect send("observer", "call t rates\n").starts_with("error usage: ")
    expect send("observer", "path 1\n") == "error not_kept\nend\n"
    expect receive("rates") == ""
  })
}

test "an observer's line can have up to 256 bytes" {
  with_relay(() => {
    expect ask("running".pad_end(256)) == ["running 0"]
    expect send_last("observer", "{"running".pad_end(257)}\n") == "bye too_long\n"
  })
}

test "a connection that's silent for too long is dropped" {
  with_relay(() => {
    (connection, text, limit) = each(
      ("ann", "", 60s),
      ("ann", "serve rates 1\nrepl", 30s),
      ("ann", "serve rates 1\nreply 1 :{"x".repeat(60_000)}", 30s),
      ("ann", "serve rates 1\ncall t maps timeout=99000\nretire\ncanc", 30s),
      (
        "ann",
        "serve rates 1\ncall t maps timeout=99000\nretire\ncast t maps :{"x".repeat(60_000)}",
        30s,
      ),
      ("observer", "watch 0\nunwatch\n", 10m),
      ("observer", "watch 0 live\nslow", 30s),
    )
    _ = send(connection, text)
    wait(limit - 2s)
    expect not is_closed(connection)
    wait(4s)
    expect is_closed(connection)
  })
}

test "there can be 32 observers, and they don't use up the services' connections" {
  with_relay(() => {
    _ = send("observer", "watch 0\n")
    for number in 2..=33 {
      connect_to("observer-{number}", 7001)
      reply = write_bytes("observer-{number}", "watch 0\n", 10s)
      expect reply.bytes() == if number <= 32 { "watching 0.000\nend\n" } else { "bye full\n" }
    }

    serve("rates")
  })
}

test "a shutdown lets a peer read what it's owed" {
  with_relay(() => {
    serve("rates", slots: 3)
    _ = send("ann", "call t rates :{"x".repeat(60_000)}\n".repeat(3))
    (_, output) = tasks.all(send_sigterm, () => {
      wait(500ms)
      receive("rates")
    })

    expect output.count("job ") == 3 and output.ends_with("x\nbye stopping\n")
  })
}

test "a shutdown doesn't wait for an idle worker, or one that's retiring" {
  with_relay(() => {
    serve("rates")
    _ = send("rates", each("", "call t maps\nretire\n"))
    since = checkpoint()
    send_sigterm()
    expect since.exit_codes() == [0]
    expect checkpoint().at - since.at < 1000
    expect receive("rates") == "bye stopping\n"
  })
}

test "a shutdown doesn't wait for a watcher" {
  with_relay(() => {
    _ = ask(each("watch 0", "watch 0 live"))
    since = checkpoint()
    send_sigterm()
    expect since.exit_codes() == [0] and checkpoint().at - since.at < 1000
    expect receive("observer") == "bye stopping\n"
  })
}
