import ./stories { Turn, events_of, random_events }
import ./trace { Event }
import /test/fields { micros }

// Rates and fraud are called together, fraud calls maps, and nobody waits for the audit.
const quote =
  "0 call 1 quote, 250 start 1, 1000 call 2 rates 1, 1000 start 2, 1000 call 3 fraud 1, "
    + "5000 start 3, 6000 call 4 maps 3, 6000 start 4, 8000 cast 5 audit 2, 9000 answer 2, "
    + "16000 answer 4, 19000 answer 3, 20001 answer 1"

test "a path lists its pieces in order" {
  expect critical_path(subject_of(quote)).lines() == [
    "request 1 quote answered total=20.001 most=maps queue=0.000 work=10.000",
    "piece 1 quote queue at=0.000 took=0.250",
    "piece 1 quote work at=0.250 took=0.750",
    "piece 3 fraud queue at=1.000 took=4.000",
    "piece 3 fraud work at=5.000 took=1.000",
    "piece 4 maps work at=6.000 took=10.000",
    "piece 3 fraud work at=16.000 took=3.000",
    "piece 1 quote work at=19.000 took=1.001",
  ]
}

test "a tree shows every call under its caller, with its blame" {
  expect tree(subject_of(quote)).lines() == [
    "request 1 quote answered total=20.001 most=maps queue=0.000 work=10.000",
    "call 1 quote waited answered at=0.000 queued=0.250 ran=19.751 blame=2.001",
    "  call 2 rates waited answered for=1 at=1.000 queued=0.000 ran=8.000 blame=0.000",
    "    call 5 audit cast unfinished for=2 at=8.000 queued=12.001 ran=0.000 blame=0.000",
    "  call 3 fraud waited answered for=1 at=1.000 queued=4.000 ran=14.000 blame=8.000",
    "    call 4 maps waited answered for=3 at=6.000 queued=0.000 ran=10.000 blame=10.000",
  ]
}

fn subject_of(story: Str) -> Subject { :ended(request_of(story)) }

fn request_of(story: Str) -> Frozen<Request> { request_with(events_of(story)) }

fn request_with(events: List<Event>) -> Frozen<Request> {
  rebuilt = trace.reconstruct(events)
  Frozen.of(Request {
    id: rebuilt.calls[0].id,
    total: rebuilt.total(),
    call_count: rebuilt.calls.size,
    events,
  })
}

const lookup = "0 call 9 maps, 500 start 9, 1000 answer 9"

test "blame is added up by service, with the most first" {
  expect blame_by_service([subject_of(quote), subject_of(lookup)]).lines() == [
    "requests 2 total=21.001",
    "blame maps queue=0.500 work=10.500",
    "blame fraud queue=4.000 work=4.000",
    "blame quote queue=0.250 work=1.751",
  ]
  expect blame_by_service([]) == "requests 0 total=0.000\n"
}

test "the ten slowest requests are listed, slowest first" {
  requests = List.filled_by(12, n => request_of("0 call {n} maps, {n * 7 % 12} timeout {n}"))
  text = slowest(requests)
  expect text.lines().size == 10
  expect text.lines()[0] == "request 5 maps timed_out total=0.011 most=maps queue=0.011 work=0.000"
  expect slowest(requests[..1]) == "request 0 maps timed_out total=0.000\n"
}

test "a watcher is told what it missed before what's new" {
  expect news(Page { requests: [request_of(lookup)], missed: 3, next: 4 })
    == "missed 3\nslow 9 maps answered total=1.000 most=maps queue=0.500 work=0.500\n"
}

test "an estimate is added up over the requests, without the queue and with it" {
  expect what_if([subject_of(quote), subject_of(lookup)], "maps", 50)
    == "requests 2 total=21.001\nwhatif maps 50 saves=5.250 with_queue=5.500\n"
}

type Service = Int where 0 <= it < 3

test "an estimate gives as unknown just what the tree blames in and under unanswered calls" (
  turns: List<Turn>,
  is_answered: Bool,
  number: Service,
  percent: Percent,
) {
  subject: Subject = :ended(request_with(random_events(turns, is_answered)))
  service = "s{number}"
  var unanswered = Set<Text>(), blamed = 0, unknown = 0
  for line in tree(subject).lines()[1..] {
    ["call", id, name, _, outcome, caller, ..] = line.words().list() else panic("not a call")
    is_unknown = outcome != "answered" or unanswered.has(caller)
    if is_unknown { unanswered.add("for={id}") }
    if name != service { continue }
    own = micros(line, "blame")
    blamed += own
    if is_unknown { unknown += own }
  }

  reply = what_if([subject], service, percent)
  expect reply.contains(" unknown=") == (unknown > 0)
  if unknown > 0 { expect micros(reply, "unknown") == unknown }
  expect micros(reply, "with_queue") + unknown <= blamed
}
