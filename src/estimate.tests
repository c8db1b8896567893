import ./blame { Blame }
import ./stories { Turn, random_events, trace_of }
import ./trace { Event, reconstruct }
import ./wire { CallId }

fn saved(story: Str, service: Str, percent: Percent, cuts_queue: Bool = false) -> Int {
  saving(trace_of(story), Speedup { service, percent, cuts_queue })
}

const begin = "0 call 1 quote, 0 start 1, 10 call 2 rates 1, 30 start 2"

test "a faster service saves its own work, and its queue if that's cut too" {
  story = "{begin}, 130 answer 2, 140 answer 1"
  expect saved(story, "rates", 50) == 50 and saved(story, "rates", 50, cuts_queue: true) == 60
  expect saved(story, "quote", 50) == 10
  expect saved(story, "maps", 100) == 0
}

test "the saving stops where another call becomes the slowest" {
  story = "0 call 1 quote, 0 start 1, 10 call 2 rates 1, 10 start 2, 10 call 3 fraud 1, "
    + "10 start 3, 100 answer 3, 130 answer 2, 140 answer 1"
  expect saved(story, "rates", 10) == 12 and saved(story, "rates", 100) == 30
  expect saved(story, "fraud", 100) == 0
}

test "a call that timed out keeps its length" {
  expect saved("{begin}, 130 timeout 2, 140 answer 1", "rates", 90) == 0
}

test "so does a call whose worker left" {
  expect saved("{begin}, 130 leave 2, 140 answer 1", "rates", 90) == 0
}

test "a call's blame is unknown however it went unanswered" {
  story = "{begin}, 130 {each("timeout", "leave")} 2, 140 answer 1"
  expect unknown(trace_of(story), "rates") == 120 and unknown(trace_of(story), "quote") == 0
}

type Service = Int where 0 <= it < 3

test "a saving is never negative, or more than the service's blame" (
  turns: List<Turn>,
  number: Service,
  percent: Percent,
  cuts_queue: Bool,
) {
  request = reconstruct(random_events(turns, true))
  service = "s{number}"
  var tally = Blame()
  tally.add(request)
  blamed = tally.ranking()
    .filter(((name, _)) => name == service)
    .sum(((_, share)) => if cuts_queue { share.total() } else { share.work })
  expect 0 <= saving(request, Speedup { service, percent, cuts_queue }) * 100 <= blamed * percent
}

// A made-up service. In each stage it works for a while, and then makes some calls at once and
// waits for them all.
data Program { service: Service, queue: u8, stages: List<Stage> }
data Stage { work: u8, calls: List<Program> }

// Runs the program, with service 0's times cut by `percent`. Returns when it answers.
fn Program.run(
  self,
  parent: CallId?,
  sent: Int,
  percent: Percent,
  edit events: List<Event>,
) -> Int {
  call = CallId(events.size)
  scale = if @service == 0 { 100 - percent } else { 100 }
  var now = sent + Int(@queue) * scale
  events.push(Event { at: sent, call, what: :sent("s{@service}", parent, true) })
  events.push(Event { at: now, call, what: :started })
  for stage in @stages {
    fork = now + Int(stage.work) * scale
    now = fork
    for callee in stage.calls { now = max(now, callee.run(call, fork, percent, edit events)) }
  }

  events.push(Event { at: now, call, what: :replied })
  events.push(Event { at: now, call, what: :ended(:answered) })
  now
}

test "an estimate is exact for services that call in stages" (program: Program, percent: Percent) {
  var events = List<Event>(), faster_events = List<Event>()
  difference =
    program.run(none, 0, 0, edit events) - program.run(none, 0, percent, edit faster_events)
  request = reconstruct(events.sorted_by(event => event.at))
  expect saving(request, Speedup { service: "s0", percent, cuts_queue: true }) == difference
}
