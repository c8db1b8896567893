// Fills the memory while observers hold some of it, in each way that they can. No call may be
// refused on their account, and those that keep up have to stay connected.
import net
import tasks
import ./harness {
  Client, Relay, check, fill_with_casts, keep_asking, max_calls, run_requests, with_small_relay,
}

// How many observers there are with each habit.
data Crowd {
  stalled: Size = 0,  // stop reading a tree
  watching: Size = 0,  // only watch
  trickling: Size = 0,  // read trees slowly, but never stop
  reading: Size = 0,  // read one tree after another
  busy: Size = 0,  // keep asking about all the requests, which a report in progress holds on to
  head_start: Duration = 1s,
}

// The requests that have run before the memory is filled.
data History { requests: Size = 1, calls_each: Size = max_calls }

fn trickle(port: net.Port, question: Str) {
  var observer = Client(port)
  observer.send(question)
  while tasks.sleep(50ms) is :woke {
    for _ in 0..300 { _ = observer.receive() }
  }
}

// Whether its connection ends before its report does.
fn is_dropped(edit observer: Client) -> Bool {
  loop {
    line = observer.receive() catch _ { return true }
    if line == "end" { return false }
  }
}

fn fill_while_observed(relay: Relay, tree: Str, crowd: Crowd) -> Int {
  var stalled = List<Client>(), watchers = List<Client>()
  for _ in 0..crowd.stalled { stalled.push(Client(relay.tap_port)) }
  for _ in 0..crowd.watching { watchers.push(Client(relay.tap_port)) }
  for edit watcher in watchers { _ = watcher.ask("watch 0") }
  for edit observer in stalled { observer.send_part("{tree}\n".repeat(20)) }
  for edit observer in stalled { _ = observer.receive_number("request") }
  _ = tasks.sleep(crowd.head_start)
  taken = fill_with_casts(relay.port)

  for edit watcher in watchers {
    check(watcher.ask("unwatch").is_empty(), "a watcher heard news")
  }

  if crowd.head_start >= 1s {
    for edit observer in stalled {
      check(is_dropped(edit observer), "a stalled observer stayed")
    }
  }

  _ = tasks.sleep(200ms)  // The others have to notice if they've been dropped.
  taken
}

// Returns how many casts the relay takes.
fn casts_taken(memory: Setting, history: History, crowd: Crowd) -> Int {
  var taken = 0
  with_small_relay(memory, relay => {
    tree = "tree {run_requests(relay.port, history.requests, history.calls_each)}"
    taken = tasks.cancel_when(
      () => fill_while_observed(relay, tree, crowd),
      () => {
        _ = tasks.all(
          // These may be dropped.
          () => tasks.map_index(crowd.trickling, _ => trickle(relay.tap_port, tree) catch _ {}),
          () => keep_asking(relay.tap_port, [tree], crowd.reading),
          () => keep_asking(relay.tap_port, ["whatif all hub 50"], crowd.busy),
          () => tasks.sleep(forever),
        )
      },
    )
  })

  taken
}

fn check_crowds(memory: Setting, history: History, crowds: [Crowd]) {
  alone = casts_taken(memory, history, Crowd { head_start: 0s })
  for crowd in crowds {
    taken = casts_taken(memory, history, crowd)
    Log.line("{taken} casts, against {alone} alone, with {crowd}")
    check(taken * 100 >= alone * 98, "observers got calls refused")
  }
}

fn main() {
  check_crowds("64M", History {}, [
    Crowd { stalled: 4 },
    Crowd { stalled: 3, watching: 1 },
    Crowd { stalled: 4, head_start: 0s },
    Crowd { trickling: 4, head_start: 500ms },
    Crowd { stalled: 3, reading: 1 },
  ])
  check_crowds("64M", History { requests: 12 }, [Crowd { busy: 4 }, Crowd { stalled: 4 }])
  check_crowds("64M", History { requests: 10_000, calls_each: 1 }, [Crowd { busy: 4 }])
  check_crowds("512M", History {}, [Crowd { stalled: 32 }])
}
