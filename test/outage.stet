// Looks at running requests while an outage fills the memory.
import tasks
import ./harness {
  Client, Outage, Relay, check, fill_with_calls, fill_with_casts, keep_asking, longest_name,
  max_body_size, max_calls, with_small_relay,
}

// NOTES.md's limit with 64 MB, in calls of one request and in services of a `stuck`.
const limit_when_full = 1300

const questions: List<Text> = ["stuck 0", "running", "path 1", "watch 0 live", "unwatch"]

fn watch_live(edit observer: Client, count: Int) -> List<Text> {
  check(observer.ask("watch 0 live") == ["watching 0.000 live"], "it isn't watching")
  var lines = List<Text>()
  for _ in 0..count { lines.push(observer.receive()) }
  check(observer.ask("unwatch").is_empty(), "there were too many late lines")
  lines
}

fn is_out_of_memory(reply: [Text]) -> Bool { reply == ["error out_of_memory"] }

// A hundred requests are stuck at fraud while the memory fills. Returns how many casts that took.
fn fill_while_asked(observer_count: Size) -> Int {
  var taken = 0
  with_small_relay(relay => {
    var outage = Outage(relay.port, "quote")
    for _ in 0..100 { _ = outage.begin("fraud", 1) }
    taken = tasks.cancel_when(
      () => {
        _ = tasks.sleep(300ms)
        fill_with_casts(relay.port)
      },
      () => {
        keep_asking(relay.tap_port, questions, observer_count)
        _ = tasks.sleep(forever)
      },
    )

    _ = tasks.sleep(500ms)  // There's only room for four observers.
    var observer = Client(relay.tap_port)
    check(
      observer.ask("stuck 0")
        == ["running 100", "stuck fraud in_queue=100 at_work=0 oldest=1 slots=0"],
      "the count is wrong",
    )
    lines = observer.ask("running")[1..] + watch_live(edit observer, 100)
    check(
      lines.count(line => line.ends_with(" now=fraud phase=queue")) == 110,
      "a line isn't whole",
    )
    check(observer.ask("path 1").last()?.starts_with("piece 2 fraud queue ") == true, "no path")
  })

  taken
}

// One request is at the limit, and one is the largest, which only `stuck` has the memory for.
fn ask_about_large_requests(relay: Relay) {
  var outage = Outage(relay.port, "hub"), observer = Client(relay.tap_port)
  largest = outage.begin("spoke", max_calls - 1)
  large = outage.begin(longest_name, limit_when_full - 1)
  check(observer.ask("tree {largest}").size == 1 + max_calls, "there's room for the largest")

  _ = fill_with_casts(relay.port)
  check(observer.ask("tree {large}").size == 1 + limit_when_full, "the tree lacks calls")
  for question in ["path {largest}", "tree {largest}", "blame {largest}", "running"] {
    check(is_out_of_memory(observer.ask(question)), "{question} was answered")
  }

  check(observer.ask("stuck 0")[2].starts_with("stuck ssss"), "a request wasn't counted")
  late = watch_live(edit observer, 2)
  check(late[0].starts_with("late {largest} hub running total="), "the largest wasn't late")
  check(late[0].words().count() == 5 and late[1].ends_with(" phase=queue"), "a line is wrong")
}

fn ask_about_many_requests(relay: Relay, service_count: Int) {
  var caller = Client(relay.port), observer = Client(relay.tap_port)
  count = fill_with_calls(edit caller, service_count).sum()
  stuck = observer.ask("stuck 0")
  if service_count > 2 * limit_when_full {
    check(is_out_of_memory(stuck), "there was room for {service_count} services")
  } else {
    check(stuck[0] == "running {count}" and stuck.size == 1 + service_count, "the count is wrong")
  }

  check(observer.ask("running")[0] == "running {count}", "the number running is wrong")
  for at, line in watch_live(edit observer, count) {
    check(line.starts_with("late {at + 1} ") and line.ends_with(" phase=queue"), "got {line}")
  }
}

// Connections hold most of the memory that's left, so the runtime stops a large turn.
fn ask_when_crowded(relay: Relay) {
  var outage = Outage(relay.port, "hub"), observer = Client(relay.tap_port), crowd = List<Client>()
  large = outage.begin(longest_name, limit_when_full - 1)
  var spoke = harness.new_worker(relay.port, "spoke")
  largest = outage.begin("spoke", 0)
  harness.fan_out(edit outage.worker, largest, edit spoke, "spoke", max_calls - 1)
  for _ in 0..48 { crowd.push(Client(relay.port)) }
  for edit client in crowd { client.send_all("") }
  _ = fill_with_casts(relay.port)
  for edit client in crowd { client.send_part("cast t idle :{"x".repeat(65_000)}") }
  _ = tasks.sleep(200ms)

  tree = observer.ask("tree {large}")
  check(is_out_of_memory(tree) or tree.size == 1 + limit_when_full, "an answer is partial")
  stuck = observer.ask("stuck 0")
  check(is_out_of_memory(stuck) or stuck.size == 3, "a count is partial")
  check(watch_live(edit observer, 2)[0].starts_with("late {large} "), "the request wasn't late")
  for edit client in crowd {
    client.send("")
    check(client.receive() == "refused t out_of_memory", "a connection was dropped")
  }
}

// Returns how many casts it takes until a request that ends isn't kept, while these observers have
// stopped reading the tree of the largest running request.
fn casts_until_not_kept(stalled_count: Size, head_start: Duration) -> Int {
  var taken = 0
  with_small_relay(memory: "160M", relay => {
    var outage = Outage(relay.port, "hub"), observer = Client(relay.tap_port)
    var sender = Client(relay.port), stalled = List<Client>()
    largest = outage.begin(longest_name, max_calls - 1)
    for _ in 0..stalled_count { stalled.push(Client(relay.tap_port)) }
    for edit client in stalled { client.send_part("tree {largest}\n".repeat(20)) }
    for edit client in stalled { _ = client.receive_number("request") }
    _ = tasks.sleep(head_start)
    _ = observer.ask("watch 0")
    cast = "timeout=600000 :{"x".repeat(max_body_size)}"
    loop {
      for service in 0..10 { sender.send("cast t idle{service} {cast}") }
      for _ in 0..10 {
        check(sender.receive() == "accepted t", "a cast was refused")
      }

      sender.send("call t none timeout=1")
      _ = sender.receive_number("failed", at: 2)
      if observer.receive() == "missed 1" { break }
      taken += 10
    }
  })

  taken
}

fn main() {
  (alone, observed) = (fill_while_asked(0), fill_while_asked(4))
  Log.line("{observed} casts, against {alone} alone")
  check(observed * 100 >= alone * 98, "observers got calls refused")

  kept_alone = casts_until_not_kept(0, 0s)
  for head_start in [0s, 2s] {
    kept = casts_until_not_kept(9, head_start)
    Log.line("requests were kept for {kept} casts, against {kept_alone} alone")
    check(kept * 100 >= kept_alone * 98, "observers kept a request from being reported")
  }

  with_small_relay(relay => ask_about_large_requests(relay))
  for count in [40, 10_000] {
    with_small_relay(relay => ask_about_many_requests(relay, count))
  }

  with_small_relay(relay => ask_when_crowded(relay))
}
