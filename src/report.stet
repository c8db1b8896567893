// The lines that observers are sent. Every time is in milliseconds, exact to the microsecond.
import ./blame { Blame, Share }
import ./estimate { Percent, Speedup }
import ./hold_up
import ./path
import ./recorder { Page, Request }
import ./running { Late }
import ./stuck { Pileups }
import ./trace { Micros, Trace }

// Deeper calls aren't indented any further, or a long chain's tree would be mostly spaces.
const max_indent = 20
const slowest_count = 10

// A request that's asked about. A running one's copy isn't a Frozen, since that would count toward
// the memory at which calls are refused.
pub type Subject = ended(Frozen<Request>) | running(Request)

fn Subject.request(self) -> read Request {
  match self {
    :ended(kept) => kept.value
    :running(snapshot) => snapshot
  }
}

fn ms(time: Micros) -> Text { "{time / 1000}.{(time % 1000).zero_pad(3)}" }

// Says how a request went, and which service is most to blame. One that took no time has none.
fn summary(trace: Trace) -> Text {
  request = trace.calls[0]
  text = "{Int(request.id)} {request.service} {request.outcome.word()} total={ms(trace.total())}"
  var tally = Blame()
  tally.add(trace)
  if tally.ranking().first() is some((service, share)) {
    "{text} most={service} {phases(share)}"
  } else {
    text
  }
}

fn heading(subject: Subject, trace: Trace) -> Text {
  "request {summary(trace)}{if subject is :running(snapshot) { now(snapshot) } else { "" }}\n"
}

// Says where a running request is held up.
fn now(snapshot: Request) -> Text {
  found = hold_up.find(snapshot.events)
  " now={found.service} phase={found.phase.name}"
}

pub fn watching(threshold: Duration, is_live: Bool) -> Text {
  "watching {ms(threshold.micros())}{if is_live { " live" } else { "" }}\n"
}

// What a watcher is told about the requests that have ended since it last heard.
pub fn news(page: Page) -> Text {
  var text = if page.missed > 0 { "missed {page.missed}\n" } else { "" }
  for request in page.requests { text.add("slow {summary(request.trace())}\n") }
  text
}

pub fn late(batch: [Late]) -> Text {
  var text = ""
  for request in batch {
    text.add(match request {
      :whole(snapshot) => "late {summary(snapshot.trace())}{now(snapshot)}\n"
      :bare(seen, service) => "late {Int(seen.id)} {service} running total={ms(seen.age)}\n"
    })
  }

  text
}

pub fn slowest(requests: [Frozen<Request>]) -> Text {
  ranking = requests.sorted_by(request => -request.total)
  ranking.first_items(slowest_count).map(kept => request_line(:ended(kept))).join("")
}

pub fn running_count(count: Size) -> Text { "running {count}\n" }

pub fn request_line(subject: Subject) -> Text { heading(subject, subject.request().trace()) }

pub fn stuck(pileups: Pileups) -> Text {
  ranking = pileups.ranking()
  var text = running_count(ranking.sum(((_, pileup)) => pileup.count()))
  for (service, pileup) in ranking {
    text.add("stuck {service} in_queue={pileup.in_queue} at_work={pileup.at_work} ")
    text.add("oldest={Int(pileup.oldest)} slots={pileup.slots}\n")
  }

  text
}

pub fn critical_path(subject: Subject) -> Text {
  trace = subject.request().trace()
  var text = heading(subject, trace)
  for piece in path.critical_path(trace) {
    call = trace.calls[piece.call]
    text.add("piece {Int(call.id)} {call.service} {piece.phase.name} ")
    text.add("at={ms(piece.from)} took={ms(piece.length())}\n")
  }

  text
}

// Lists each call under the one that prompted it.
pub fn tree(subject: Subject) -> Text {
  trace = subject.request().trace()
  var blamed = List.filled(trace.calls.size, 0)
  for piece in path.critical_path(trace) { blamed[piece.call] += piece.length() }

  var children = List.filled(trace.calls.size, List<Size>())
  for index in 1..trace.calls.size { children[trace.calls[index].parent].push(index) }

  var text = heading(subject, trace), pending: List<(Size, Int)> = [(0, 0)]
  while pending.pop() is some((index, depth)) {
    call = trace.calls[index]
    text.add("  ".repeat(min(depth, max_indent)))
    text.add("call {Int(call.id)} {call.service} {call.wait.name} {call.outcome.word()} ")
    if index > 0 { text.add("for={Int(trace.calls[call.parent].id)} ") }
    text.add("at={ms(call.sent)} queued={ms(call.started - call.sent)} ")
    text.add("ran={ms(call.ended - call.started)} blame={ms(blamed[index])}\n")
    for child in reverse children[index] { pending.push((child, depth + 1)) }
  }

  text
}

pub fn blame_by_service(subjects: [Subject]) -> Text {
  var tally = Blame()
  for subject in subjects { tally.add(subject.request().trace()) }

  var text = totals(subjects)
  for (service, share) in tally.ranking() { text.add("blame {service} {phases(share)}\n") }
  text
}

// The relay can't tell whether a faster service would have had a shorter queue, so this says both.
pub fn what_if(subjects: [Subject], service: Str, percent: Percent) -> Text {
  var saved = 0, with_queue = 0, unknown = 0
  for subject in subjects {
    rebuilt = subject.request().trace()
    saved += estimate.saving(rebuilt, Speedup { service, percent, cuts_queue: false })
    with_queue += estimate.saving(rebuilt, Speedup { service, percent, cuts_queue: true })
    unknown += estimate.unknown(rebuilt, service)
  }

  "{totals(subjects)}whatif {service} {percent} {savings(saved, with_queue, unknown)}\n"
}

fn savings(saved: Int, with_queue: Int, unknown: Int) -> Text {
  proved require saved >= 0 and with_queue >= 0 and unknown >= 0  // `ms` would panic otherwise.

  text = "saves={ms(saved)} with_queue={ms(with_queue)}"
  if unknown > 0 { "{text} unknown={ms(unknown)}" } else { text }
}

fn totals(subjects: [Subject]) -> Text {
  "requests {subjects.size} total={ms(subjects.sum(subject => subject.request().total))}\n"
}

fn phases(share: Share) -> Text { "queue={ms(share.queue)} work={ms(share.work)}" }
