import random { Rng }
import ./hold_up
import ./path
import ./plain_relay { PlainCall, PlainRelay }

// A relay whose peers are driven directly, with no connections.
data Bench { relay: Relay = Relay(0s), now: MonotonicTime = MonotonicTime.distant_past() }

fn Bench.send(edit self, peer: PeerId, line: Str) {
  var tx = Tx.for_test()
  command = wire.parse_command(line) else panic("not a command")
  @relay.apply(edit tx, peer, command, @now)
}

// What the peer had open is left for `end_one_call_of_leaver`.
fn Bench.begin_to_leave(edit self, peer: PeerId) {
  var tx = Tx.for_test()
  @relay.close(edit tx, peer)
}

fn Bench.end_one_call_of_leaver(edit self) {
  var tx = Tx.for_test()
  @relay.end_one_call_of_leaver(edit tx, @now)
}

fn Bench.finish_departures(edit self) {
  while @relay.has_leavers() { @end_one_call_of_leaver() }
}

// Its lines have ended, but its connection stays until it has read what it's owed.
fn Bench.hang_up(edit self, peer: PeerId) {
  var tx = Tx.for_test()
  @relay.hang_up(edit tx, peer)
  @finish_departures()
}

fn Bench.leave(edit self, peer: PeerId) {
  @begin_to_leave(peer)
  @finish_departures()
}

fn Bench.wait(edit self, time: Duration) {
  var tx = Tx.for_test()
  @now += time
  while @relay.next_deadline() <= @now { @relay.expire_call(edit tx, @now) }
}

fn Bench.drop_backlogs(edit self) {
  var tx = Tx.for_test()
  @relay.drop_backlogs(edit tx)
}

fn Bench.check_backlogs(edit self) -> Bool {
  var tx = Tx.for_test()
  @relay.check_backlogs(edit tx, @now)
}

fn Bench.take_output(edit self, peer: PeerId) -> Text {
  var tx = Tx.for_test()
  @relay.take_output(edit tx, peer, @now)
}

fn Bench.receive(edit self, peer: PeerId) -> Text {
  var text = ""
  while @relay.has_output(peer) { text.add(@take_output(peer)) }
  text
}

test "the deadlines of ended calls don't pile up, and an open call keeps its own" {
  var bench = Bench {}
  (caller, worker) = (bench.relay.join(), bench.relay.join())
  bench.send(worker, "serve rates 1")
  bench.send(caller, "call slow nobody")
  for id in 2..3000 {
    bench.send(caller, "call t rates")
    bench.send(worker, "reply {id}")
  }

  expect bench.relay.deadlines.size() < 1100
  _ = bench.receive(caller)
  bench.wait(30s)
  expect bench.receive(caller) == "failed slow 1 timed_out\n"
}

test "a call or a cast isn't given to a worker after its timeout, even if it hasn't been ended yet" {
  var bench = Bench {}
  (caller, worker) = (bench.relay.join(), bench.relay.join())
  bench.send(caller, "call x ledger timeout=200")
  bench.send(caller, "cast y ledger timeout=200 :pay")
  bench.send(caller, "call z ledger timeout=201")
  bench.now += 200ms
  bench.send(worker, "serve ledger 2")
  expect bench.receive(worker) == "serving ledger\njob 3 :\n"
  bench.wait(0s)
  expect bench.receive(caller) == "accepted y\nfailed x 1 timed_out\n"
}

test "the relay times a request's calls, and records what became of each" {
  var bench = Bench {}
  (caller, quote, rates) = (bench.relay.join(), bench.relay.join(), bench.relay.join())
  for (peer, line) in [
    (caller, "call q quote"),
    (quote, "serve quote 1"),
    (quote, "call a rates for=1"),
    (rates, "serve rates 1"),
    (quote, "cast b rates for=1"),
    (rates, "reply 2"),
    (quote, "cancel 1 a"),
    (quote, "call c maps for=1 timeout=1"),
    (quote, "call e maps for=1"),
    (quote, "reply 1"),
    (rates, "call d maps for=3"),
  ] {
    bench.send(peer, line)
    bench.wait(1ms)
  }

  request = bench.relay.recorder.find(CallId(1)) else panic("it wasn't kept")
  expect request.trace().calls.map(
    call => "{call.service} {call.sent}-{call.started}-{call.ended} {call.wait.name} {call.outcome.word()}"
  )
    == [
      "quote 0-1000-9000 waited answered",
      "rates 2000-3000-5000 canceled answered",
      "rates 4000-5000-9000 cast unfinished",
      "maps 7000-8000-8000 waited timed_out",
      "maps 8000-9000-9000 left_behind unfinished",
    ]
}

test "a request can't have too many calls, even after it has ended" {
  var bench = Bench {}
  (caller, worker) = (bench.relay.join(), bench.relay.join())
  bench.send(worker, "serve quote 1")
  bench.send(caller, "call q quote timeout=1")
  for number in 1..=10_000 { bench.send(worker, "call t{number} s{number % 2} for=1") }
  expect bench.receive(worker) == "serving quote\njob 1 :\nrefused t10000 too_many_calls\n"

  bench.wait(1ms)
  bench.send(worker, "call over rates for=1")
  expect bench.receive(worker) == "refused over too_many_calls\n"
}

test "a service that keeps calling itself is stopped, even if nobody is waiting for the request" {
  var bench = Bench {}
  (caller, worker) = (bench.relay.join(), bench.relay.join())
  bench.send(worker, "serve retry 1")
  bench.send(caller, each("cast t retry", "call t retry timeout=1"))
  bench.wait(1ms)
  for job in 1..=10_000 {
    bench.send(worker, "cast t retry for={job}")
    bench.send(worker, "reply {job}")
  }

  expect bench.receive(worker).lines().last_items(2) == ["job 10000 :", "refused t too_many_calls"]
}

test "canceling a call that was refused doesn't cancel an earlier one with its tag" {
  var bench = Bench {}
  (caller, quote, rates) = (bench.relay.join(), bench.relay.join(), bench.relay.join())
  bench.relay.max_calls = 2
  for (peer, line) in [
    (quote, "serve quote 1"),
    (rates, "serve rates 1"),
    (caller, "call q quote"),
    (quote, "call t rates for=1"),
    (rates, "reply 2"),
    (quote, "call t maps for=1"),
    (quote, "cancel 1 t"),
    (quote, "reply 1"),
  ] {
    bench.send(peer, line)
  }

  expect bench.receive(quote).ends_with("answer t 1 :\nrefused t too_many_calls\n")
  request = bench.relay.recorder.find(CallId(1)) else panic("it wasn't kept")
  expect request.trace().calls[1].wait is :waited
}

test "a service with a full queue refuses calls until there's room, and others don't" {
  (count, body) = each((10_000, ""), (1024, "x".repeat(65_536)))
  var bench = Bench {}
  (caller, worker) = (bench.relay.join(), bench.relay.join())
  call = wire.parse_command("call t rates :{body}") else panic("not a command")
  var tx = Tx.for_test()
  for _ in 0..count { bench.relay.apply(edit tx, caller, call, bench.now) }
  bench.send(caller, "call over rates :x")
  bench.send(caller, "call other fraud :x")
  bench.send(worker, "serve rates 1")
  bench.send(caller, "call room rates :{body}")
  expect bench.receive(caller) == "refused over queue_full\n"
}

test "the calls of a caller that has left take no room in a full queue, but its casts do" {
  var bench = Bench {}
  (leaver, caller, worker) = (bench.relay.join(), bench.relay.join(), bench.relay.join())
  for number in 1..=10_000 {
    bench.send(leaver, if number is 5 | 9000 { "call t rates" } else { "cast t rates" })
  }

  bench.begin_to_leave(leaver)
  for tag in ["a", "b", "over"] { bench.send(caller, "call {tag} rates") }
  expect bench.receive(caller) == "refused over queue_full\n"
  bench.send(worker, "serve rates 5")
  expect bench.receive(worker).ends_with("job 4 :\njob 6 :\n")
}

test "a departed worker's job doesn't wait behind many calls, its own or another's" {
  var bench = Bench {}
  (other, caller, worker) = (bench.relay.join(), bench.relay.join(), bench.relay.join())
  bench.send(worker, "serve rates 1")
  bench.send(caller, "call q rates")
  for _ in 0..1001 {
    for peer in [other, worker] { bench.send(peer, "call t maps") }
  }

  for peer in each([other, worker], [worker, other]) { bench.begin_to_leave(peer) }
  bench.end_one_call_of_leaver()
  expect bench.receive(caller) == "failed q 1 worker_left\n"
}

test "a caller that falls too far behind is cut off" {
  var bench = Bench {}, tx = Tx.for_test()
  (caller, worker) = (bench.relay.join(), bench.relay.join())
  body: Body = "x".repeat(65_536)
  bench.send(worker, "serve rates 1")
  for id in 1..=1100 {
    bench.send(caller, "call t rates")
    bench.relay.apply(edit tx, worker, :reply(CallId(id), body), bench.now)
    expect bench.relay.stage_of(caller).is_too_slow == (id >= 1024)
  }

  expect bench.relay.peers.at(caller).outbox.is_empty() and bench.relay.has_output(caller)
  expect bench.take_output(caller) fails :too_slow
  expect bench.receive(worker).count("job") == 1100
}

// Adds this many of the largest answers to the caller's outbox.
fn Bench.answer(edit self, caller: PeerId, worker: PeerId, count: Int) {
  for _ in 0..count {
    @send(caller, "call t rates")
    @send(worker, "reply {@relay.call_count} :{"x".repeat(65_536)}")
  }
}

test "when memory is short, only the peers with a large backlog are cut off" {
  var bench = Bench {}
  (caller, worker) = (bench.relay.join(), bench.relay.join())
  bench.send(worker, "serve rates 1")
  bench.answer(caller, worker, 35)
  bench.drop_backlogs()
  expect not bench.relay.stage_of(caller).is_too_slow

  bench.answer(caller, worker, 1)
  bench.drop_backlogs()
  expect bench.take_output(caller) fails :too_slow
  expect bench.receive(worker).count("job") == 36
}

test "when backlogs are in the way, the largest is cut off once its peer has stopped reading" {
  var bench = Bench {}
  (reader, stalled, worker) = (bench.relay.join(), bench.relay.join(), bench.relay.join())
  bench.send(worker, "serve rates 1")  // It doesn't read either, but it's owed little.
  bench.answer(reader, worker, 10)
  bench.answer(stalled, worker, 3)
  for _ in 0..2 {
    expect bench.check_backlogs()
    bench.wait(499ms)
    expect bench.check_backlogs()
    expect not [reader, stalled, worker].any(peer => bench.relay.stage_of(peer).is_too_slow)
    expect bench.take_output(reader).count("answer") == 4
  }

  expect bench.check_backlogs() and bench.relay.stage_of(stalled).is_too_slow
  expect bench.receive(reader).count("answer") == 2 and bench.receive(worker).count("job") == 13
  expect not bench.check_backlogs()
}

test "when backlogs are in the way, retiring doesn't get a worker cut off, unless it floods" {
  var bench = Bench {}
  (caller, worker) = (bench.relay.join(), bench.relay.join())
  bench.send(worker, "serve rates 9")
  _ = bench.receive(worker)
  for _ in 0..9 { bench.send(caller, "call t rates :{"x".repeat(65_536)}") }
  count = each(1, 2, 16, 17)
  for _ in 0..count { bench.send(worker, "retire") }
  for _ in 0..2 {
    expect bench.check_backlogs() == (count > 16)
    bench.wait(500ms)
  }

  expect bench.relay.stage_of(worker).is_too_slow == (count > 16)
}

test "a worker that can't be written to is given no more jobs, but its lines still count" {
  var bench = Bench {}
  (caller, worker, late) = (bench.relay.join(), bench.relay.join(), bench.relay.join())
  bench.send(worker, "serve fraud 1")
  for tag in ["a", "b"] { bench.send(caller, "call {tag} fraud") }
  for peer in [worker, late] { bench.relay.note_failed_write(peer) }
  bench.send(worker, "reply 1")
  bench.send(late, "serve fraud 1")
  expect bench.relay.slots_of("fraud") == 0 and not bench.relay.has_retired(worker)
  for peer in [worker, late] { bench.leave(peer) }
  bench.send(caller, "serve fraud 1")
  expect bench.receive(caller) == "answer a 1 :\nserving fraud\njob 2 :\n"
}

test "a worker that's cut off by a job of its own is given no other" {
  var bench = Bench {}
  (caller, worker) = (bench.relay.join(), bench.relay.join())
  count = each(1, 2)
  for _ in 0..count { bench.send(caller, "call t fraud") }
  bench.relay.peers.at_to_edit(worker).unsent_size = max_outbox_size - 100
  bench.send(worker, "serve fraud 9")
  bench.finish_departures()
  expect bench.receive(caller) == "failed t 1 worker_left\n"
  expect bench.relay.services.size() == count - 1
}

type Drop = full_outbox | large_backlog | stalled

test "however a worker comes to be cut off, its slots go and its job fails, before it has left" {
  var bench = Bench {}
  (caller, slow, rates) = (bench.relay.join(), bench.relay.join(), bench.relay.join())
  bench.send(slow, "serve fraud 9")
  bench.send(rates, "serve rates 1")
  bench.send(caller, "call a fraud")
  match each(Drop.all) {
    :full_outbox => {
      bench.relay.peers.at_to_edit(slow).unsent_size = max_outbox_size
      bench.answer(slow, rates, 1)
    }
    :large_backlog => {
      bench.answer(slow, rates, 36)
      bench.drop_backlogs()
    }
    :stalled => for _ in 0..2 {
      _ = bench.receive(rates)
      _ = bench.check_backlogs()
      bench.wait(500ms)
    }
  }

  expect bench.relay.stage_of(slow).is_too_slow and bench.relay.slots_of("fraud") == 0
  bench.send(caller, "call b fraud")
  bench.finish_departures()
  expect bench.receive(caller) == "failed a 1 worker_left\n"
  expect bench.take_output(slow) fails :too_slow
  bench.send(caller, "serve fraud 1")
  expect bench.receive(caller) == "serving fraud\njob {bench.relay.call_count} :\n"
}

// There are few of everything, so that random steps often meet.
type Who = Int where 0 <= it < 3
type Choice = Int where 0 <= it < 4
type ServiceName = rates | fraud

type Step =
  | serve(Who, ServiceName, is_double: Bool)
  | call(Who, ServiceName, job: Choice, is_cast: Bool)
  | reply(Who, job: Choice)
  | cancel(Who, job: Choice, call: Choice)
  | retire(Who)
  | reconnect(Who)
  | end_one_call_of_leaver
  | wait(Choice)

// A peer as it sees itself. Each call's body is its tag, and workers echo the bodies.
data Client {
  id: PeerId,
  slots: Int = 0,
  is_retiring: Bool = false,
  jobs: List<(Text, Text)> = [],  // numbers and bodies
  open_tags: List<Text> = [],
}

fn Client.act(edit self, edit bench: Bench, step: Step, tag: Str, edit spent: Set<Text>) {
  match step {
    :serve(_, service, is_double) => if @slots == 0 {
      @slots = if is_double { 2 } else { 1 }
      bench.send(@id, "serve {service.name} {@slots}")
    }
    :call(_, service, job, is_cast) => {
      verb = if is_cast { "cast" } else { "call" }
      parent = if @jobs.get(job) is some((number, _)) { "for={number}" } else { "" }
      bench.send(@id, "{verb} {tag} {service.name} {parent} timeout=9 :{tag}")
      @open_tags.push(tag)
    }
    :reply(_, job) => if not @jobs.is_empty() {
      (number, body) = @jobs.remove(job % @jobs.size)
      bench.send(@id, "reply {number} :{body}")
    }
    :cancel(_, job, call) => if @jobs.get(job) is some((number, _)) {
      bench.send(@id, "cancel {number} {@open_tags.get(call) else "none"}")
    }
    :retire(_) => if @slots > 0 { bench.send(@id, "retire") }
    :reconnect(_) => @reconnect(edit bench, edit spent)
    :end_one_call_of_leaver => bench.end_one_call_of_leaver()
    :wait(ms) => bench.wait(ms * 1ms)
  }
}

fn Client.reconnect(edit self, edit bench: Bench, edit spent: Set<Text>) {
  spent.extend(@open_tags)
  bench.begin_to_leave(@id)
  self = Client { id: bench.relay.join() }
}

fn Client.check_output(edit self, output: Str, edit spent: Set<Text>) {
  for line in output.lines() {
    (head, body) = line.cut(':')
    match head.words().list() {
      ["serving", _] => {}
      ["retiring", _] => @is_retiring = true
      ["job", number] => {
        expect not @is_retiring
        tag = body else panic("a job has a body")
        expect spent.add(tag)
        @jobs.push((number, tag))
        expect @jobs.size <= @slots
      }
      [outcome, tag, ..] => {
        expect outcome is "answer" | "failed" | "accepted"
        if outcome == "answer" { expect body == tag }
        _ = @open_tags.remove(@open_tags.find(tag) else panic("an outcome for no open call"))
      }
      else => panic("an unknown line")
    }
  }
}

test "each call gets one outcome, its own, and nothing is left behind" (steps: List<Step>) {
  var bench = Bench {}, clients = List<Client>()
  var spent = Set<Text>()  // the tags of calls that a worker has had, or whose callers have left
  for _ in 0..3 { clients.push(Client { id: bench.relay.join() }) }
  for index, step in steps {
    who = match step {
      :serve(actor, _, _)
        | :call(actor, _, _, _)
        | :reply(actor, _)
        | :cancel(actor, _, _)
        | :retire(actor)
        | :reconnect(actor) => actor
      :end_one_call_of_leaver | :wait(_) => 0
    }

    clients[who].act(edit bench, step, "t{index}", edit spent)
    for edit client in clients {
      client.check_output(bench.receive(client.id), edit spent)
      has_retired = bench.relay.has_retired(client.id)

      // Nobody is sent away with an outcome still to come, or kept once it has had them all.
      expect has_retired
        == (client.is_retiring and client.jobs.is_empty() and client.open_tags.is_empty())
      if has_retired { client.reconnect(edit bench, edit spent) }
    }

    // No call waits while a worker could take it.
    expect not bench.relay.services.any(
      (_, service) => service.waiting.is_empty() == service.free_workers.is_empty()
    )
  }

  bench.wait(9ms)
  for edit client in clients {
    client.check_output(bench.receive(client.id), edit spent)
    expect client.open_tags.is_empty()

    // Nothing adds up against a peer that stays connected.
    peer = bench.relay.peers.at(client.id)
    expect peer.calls.is_empty() and peer.unsent_size == 0 and peer.backlog == 0
  }

  // However a request went, its calls can be rebuilt.
  for number in 1..=bench.relay.call_count {
    if bench.relay.recorder.find(CallId(number)) is some(request) {
      expect request.trace().total() == request.total
    }
  }

  for client in clients { bench.leave(client.id) }
  expect bench.relay.calls.is_empty()
    and bench.relay.jobs.is_empty()
    and bench.relay.tallies.is_empty()
  expect bench.relay.services.is_empty() and bench.relay.peers.is_empty()
  expect bench.relay.slots.is_empty()
}

// The real relay and the plain one, which are given the same traffic. A lingering peer has hung up,
// and has yet to read the last of its output.
data Pair { real: Bench, plain: PlainRelay, peers: List<PeerId> = [], lingering: List<PeerId> = [] }

// Plays random traffic, and expects each peer to hear the same from both relays whenever it reads.
// A generated list of steps would seldom be long enough for calls to nest deeply.
fn play_traffic(seed: Int, body: Str = "body", step_count: Size = 150) -> Pair {
  var rng = random.new(seed)
  max_calls: Size = if rng.below(2) == 0 { max_calls_per_request } else { 1 + rng.below(8) }
  var pair = Pair { real: Bench {}, plain: PlainRelay { max_calls } }
  pair.real.relay.max_calls = max_calls
  for _ in 0..5 { pair.peers.push(pair.real.relay.join()) }
  for step in 0..step_count {
    pair.take_step(edit rng, "{body} {step}")
    for who, peer in copy pair.peers {
      if rng.below(3) == 0 { continue }  // It falls behind with its reading.
      expect pair.real.receive(peer) == pair.plain.receive(Int(peer))
      expect pair.real.relay.has_retired(peer) == pair.plain.has_retired(Int(peer))
      if pair.plain.has_retired(Int(peer)) { pair.reconnect(who) }
    }

    if rng.below(8) == 0 and pair.lingering.pop() is some(peer) {
      expect pair.real.receive(peer) == pair.plain.receive(Int(peer))
      pair.real.leave(peer)
    }

    for service in ["s0", "s1"] {
      expect pair.real.relay.slots_of(service) == pair.plain.slots_of(service)
    }
  }

  pair
}

fn Pair.take_step(edit self, edit rng: Rng, body: Str) {
  who = rng.below(@peers.size)
  (anyone, tag, service) = (Int(@peers[who]), "t{rng.below(2)}", "s{rng.below(2)}")
  verb = if rng.below(6) == 0 { "cast" } else { "call" }
  jobs = @plain.calls.filter(call => call.holder is not none)
  match (rng.below(20), rng.choice(jobs.last_items(4))) {
    (0..=11, some(job)) => {
      holder = job.holder else panic("a job is held")
      sender = if rng.below(10) == 0 { anyone } else { holder }
      timeout = 1 + rng.below(6)
      match rng.below(8) {
        0..=3 => @send(sender, "{verb} {tag} {service} for={job.number} timeout={timeout} :{body}")
        4 => @send(sender, "cancel {job.number} {tag}")
        else => @send(holder, "reply {job.number} :{body}")
      }
    }
    (0..=12, _) => @send(anyone, "{verb} {tag} {service} timeout={1 + rng.below(40)} :{body}")
    (13, _) if rng.below(2) == 0 => @reconnect(who)
    (14, _) if @plain.is_worker(anyone) => @send(anyone, "retire")
    else => if not @plain.is_worker(anyone) { @send(anyone, "serve {service} {1 + rng.below(6)}") }
  }

  // On a busy relay, time passes and the overdue calls aren't ended until later.
  pause = rng.below(3) * 500us
  if rng.below(3) == 0 {
    @real.now += pause
    @plain.now += pause.micros()
  } else {
    @real.wait(pause)
    @plain.wait(pause)
  }
}

fn Pair.reconnect(edit self, who: Size) {
  @real.hang_up(@peers[who])
  @lingering.push(@peers[who])
  @plain.leave(Int(@peers[who]))
  @peers[who] = @real.relay.join()
}

fn Pair.send(edit self, peer: Int, line: Str) {
  @real.send(PeerId(peer), line)
  @plain.send(peer, wire.parse_command(line) else panic("not a command"))
}

test "a request gets no more events than there was room set aside for, until its next call" (
  seed: Int,
) {
  var pair = play_traffic(seed, step_count: 40), rng = random.new(seed)
  for _ in 0..100 {
    before = copy pair.real.relay
    pair.take_step(edit rng, "body")
    after = pair.real.relay
    if after.call_count > before.call_count { continue }
    added = List.filled_by(after.call_count, at => {
      now = after.recorder.glimpse(CallId(at + 1), pair.real.now) else return 0
      now.event_count - (before.recorder.glimpse(now.id, pair.real.now)?.event_count else 0)
    })

    // An event takes at least 64 bytes.
    expect after.recorder.growth_to_come() + 64 * added.sum() <= before.recorder.growth_to_come()
  }

  pair.real.wait(1s)
  expect pair.real.relay.recorder.growth_to_come() == 0
}

test "every peer hears what a plain relay would tell it" (seed: Int) { _ = play_traffic(seed) }

// A call that its request waited for, with its times since the request began.
data Waited { call: Int, service: Text, sent: Int, started: Int, ended: Int, outcome: Text }

fn waits_in_trace(request: trace.Trace) -> List<Waited> {
  var waits = List<Waited>()
  for index, trace.Call {
    id,
    service,
    parent,
    wait,
    outcome,
    sent,
    started,
    ended,
  } in request.calls {
    has_waited_caller =
      index == 0 or waits.any(above => above.call == Int(request.calls[parent].id))
    if wait is :waited and has_waited_caller {
      waits.push(Waited { call: Int(id), service, sent, started, ended, outcome: outcome.word() })
    }
  }

  waits
}

fn waits_in_traffic(plain: PlainRelay, request: PlainCall) -> List<Waited> {
  calls = plain.calls.filter(call => call.request == request.number and plain.was_waited_for(call))
  calls.map(call => {
    (ended, outcome) = call.end_of_wait else panic("the request has ended")
    Waited {
      call: call.number,
      service: call.order.service,
      sent: call.sent - request.sent,
      started: min(call.started else ended, ended) - request.sent,
      ended: ended - request.sent,
      outcome,
    }
  })
}

test "real traffic is rebuilt as it happened, and only what was waited for is blamed" (seed: Int) {
  Pair { real, plain, .. } = play_traffic(seed)
  for call in plain.calls {
    kept = real.relay.recorder.find(CallId(call.number))
    is_request = call.order.parent is none and call.order.wants_answer
    expect (kept is not none) == (is_request and call.outcome is not none)

    rebuilt = (kept else continue).trace()
    waits = waits_in_traffic(plain, call)
    expect waits_in_trace(rebuilt) == waits
    for piece in path.critical_path(rebuilt) {
      expect waits.any(wait => wait.call == Int(rebuilt.calls[piece.call].id))
    }
  }
}

test "a running request is rebuilt as if it had timed out, and is held up where it should be" (
  seed: Int,
  step_count: u8,
) {
  Pair { real, plain, .. } = play_traffic(seed, step_count: step_count)
  for call in plain.calls {
    glimpse = real.relay.recorder.glimpse(CallId(call.number), real.now)
    is_request = call.order.parent is none and call.order.wants_answer
    expect (glimpse is not none) == (is_request and call.outcome is none)

    seen = glimpse else continue
    events = real.relay.recorder.events_of(seen.id, 0, seen.event_count) else panic("it has ended")
    snapshot = seen.to_request(events)
    var cut_off = copy plain
    cut_off.time_out(call.number)
    var waits = waits_in_traffic(cut_off, call)
    waits[0].outcome = "running"
    expect waits_in_trace(snapshot.trace()) == waits
    expect path.critical_path(snapshot.trace()).sum(piece => piece.length())
      == plain.now - call.sent

    (found, expected) = (hold_up.find(snapshot.events), plain.hold_up(call))
    expect Int(found.call) == expected.number and found.service == expected.order.service
    expect (found.phase is :work) == (expected.started is not none)
  }
}

// Besides the counts of slots, the recorder is the only part of the relay that the tap reads.
test "what observers can read doesn't depend on what calls and answers say" (seed: Int) {
  one = play_traffic(seed, "a secret").real.relay.recorder
  other = play_traffic(seed, "a different one").real.relay.recorder
  expect one.page(0, one.next_number(), 0s) == other.page(0, other.next_number(), 0s)
}
