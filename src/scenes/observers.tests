// Scenes in which observers are kept out of the traffic's way, however slow or many they are.
import runtime
import tasks
import server/scenarios { connect_to, wait, write_bytes }
import ./helpers { ids_in, receive, send, with_relay }

with scenarios

// Returns how long it is until the last of these observers has its estimate.
fn time_estimates(observers: [Text]) -> Duration {
  began = Clock.monotonic()
  _ = tasks.map(observers, observer => {
    reply = write_bytes(observer, "whatif all rates 50\n", 10s)
    expect reply.bytes().starts_with("requests 2000 ")
  })

  Clock.monotonic() - began
}

test "an observer that stops reading holds up nobody, and later learns how much it missed" {
  set_time_limit(120s)
  with_relay(() => {
    _ = send("observer", "watch 0\n")
    for _ in 0..14 {
      outcomes = send("ann", "call t rates timeout=1\n".repeat(1000))
      expect outcomes.count("timed_out") == 1000
    }

    connect_to("other", 7001)
    expect send("other", "path 14000\n").starts_with("request 14000 rates ")

    news = receive("observer")
    missed = news.lines().filter_map(line => line.strip_prefix("missed ")?.to_int()).sum()
    expect missed > 0 and missed + news.count("slow ") == 14_000
  })
}

// In a scene, a turn's only time is its pauses: 1 ms for each of these requests' eight pages.
test "only one report is worked out at a time, however many observers ask" {
  with_relay(() => {
    for _ in 0..2 { _ = send("ann", "call t rates timeout=1\n".repeat(1000)) }
    observers = List.filled_by(31, n => "observer-{n}")
    for observer in observers { connect_to(observer, 7001) }
    alone = time_estimates(observers[..1])
    expect time_estimates(observers) - alone >= 30 * 8ms - 2ms  // The network's delay varies.
  })
}

test "a report starts again without its requests if the traffic needs their memory" {
  with_relay(() => {
    for _ in 0..2 { _ = send("ann", "call t rates timeout=1\n".repeat(1000)) }
    (reply, _) = tasks.all(
      () => send("observer", "blame all\n"),
      () => {
        wait(3ms)  // The turn has read some of its eight pages by then.
        runtime.simulate_memory_shortage(true)
        send("ann", "cancel 0 t\n")
      },
    )

    runtime.simulate_memory_shortage(false)
    expect reply == "requests 0 total=0.000\nend\n"
  })
}

test "running requests are still counted and told of, once each, if the memory fills meanwhile" {
  with_relay(() => {
    _ = send("ann", "call t rates\n".repeat(1500))
    question = each("stuck 0", "watch 0 live")
    (reply, _) = tasks.all(
      () => send("observer", "{question}\n"),
      () => {
        wait(each(0..=3) * 1ms)
        runtime.simulate_memory_shortage(true)
        send("ann", "cancel 0 t\n")
      },
    )

    runtime.simulate_memory_shortage(false)
    lines = reply.lines().map(line => Text(line))
    if question == "stuck 0" {
      expect lines
        == ["running 1500", "stuck rates in_queue=1500 at_work=0 oldest=1 slots=0", "end"]
    } else {
      expect ids_in(lines, "late") == List.filled_by(1500, n => n + 1)
      expect lines[2..].all(line => line.ends_with(" now=rates phase=queue"))
    }
  })
}
