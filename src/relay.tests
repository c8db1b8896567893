// A relay whose peers are driven directly, with no connections.
data Bench { relay: Relay = Relay {}, now: MonotonicTime = MonotonicTime.distant_past() }

fn Bench.send(edit self, peer: PeerId, line: Str) {
  var tx = Tx.for_test()
  command = wire.parse_command(line) else panic("not a command")
  @relay.apply(edit tx, peer, command, @now)
}

fn Bench.wait(edit self, time: Duration) {
  var tx = Tx.for_test()
  @now += time
  while @relay.next_deadline() <= @now { @relay.expire_calls(edit tx, @now) }
}

fn Bench.receive(edit self, peer: PeerId) -> Text {
  var text = ""
  while @relay.has_output(peer) { text.add(@relay.take_output(peer)) }
  text
}

test "the deadlines of ended calls don't pile up, and an open call keeps its own" {
  var bench = Bench {}
  (caller, worker) = (bench.relay.join(), bench.relay.join())
  bench.send(worker, "serve rates 1")
  bench.send(caller, "call slow nobody")
  for id in 2..3000 {
    bench.send(caller, "call t rates")
    bench.send(worker, "reply {id}")
  }

  expect bench.relay.deadlines.size() < 1100
  _ = bench.receive(caller)
  bench.wait(30s)
  expect bench.receive(caller) == "failed slow 1 timed_out\n"
}
