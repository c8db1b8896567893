// The lines that observers are sent. Every time is in milliseconds, exact to the microsecond.
import ./blame { Blame, Share }
import ./estimate { Percent, Speedup }
import ./path
import ./recorder { Page, Request }
import ./trace { Micros, Trace }

// Deeper calls aren't indented any further, or a long chain's tree would be mostly spaces.
const max_indent = 20
const slowest_count = 10

fn ms(time: Micros) -> Text { "{time / 1000}.{(time % 1000).zero_pad(3)}" }

// Says how a request went, and which service is most to blame. One that took no time has none.
fn summary(trace: Trace) -> Text {
  request = trace.calls[0]
  text = "{Int(request.id)} {request.service} {request.outcome.word()} total={ms(trace.total())}"
  var tally = Blame()
  tally.add(trace)
  if tally.ranking().first() is some((service, share)) {
    "{text} most={service} {phases(share)}"
  } else {
    text
  }
}

fn heading(trace: Trace) -> Text { "request {summary(trace)}\n" }

pub fn watching(threshold: Duration) -> Text { "watching {ms(threshold.micros())}\n" }

// What a watcher is told about the requests that have ended since it last heard.
pub fn news(page: Page) -> Text {
  var text = if page.missed > 0 { "missed {page.missed}\n" } else { "" }
  for request in page.requests { text.add("slow {summary(request.trace())}\n") }
  text
}

pub fn slowest(requests: [Frozen<Request>]) -> Text {
  ranking = requests.sorted_by(request => -request.total)
  ranking.first_items(slowest_count).map(request => heading(request.trace())).join("")
}

pub fn critical_path(trace: Trace) -> Text {
  var text = heading(trace)
  for piece in path.critical_path(trace) {
    call = trace.calls[piece.call]
    text.add("piece {Int(call.id)} {call.service} {piece.phase.name} ")
    text.add("at={ms(piece.from)} took={ms(piece.length())}\n")
  }

  text
}

// Lists each call under the one that prompted it.
pub fn tree(trace: Trace) -> Text {
  var blamed = List.filled(trace.calls.size, 0)
  for piece in path.critical_path(trace) { blamed[piece.call] += piece.length() }

  var children = List.filled(trace.calls.size, List<Size>())
  for index in 1..trace.calls.size { children[trace.calls[index].parent].push(index) }

  var text = heading(trace), pending: List<(Size, Int)> = [(0, 0)]
  while pending.pop() is some((index, depth)) {
    call = trace.calls[index]
    text.add("  ".repeat(min(depth, max_indent)))
    text.add("call {Int(call.id)} {call.service} {call.wait.name} {call.outcome.word()} ")
    if index > 0 { text.add("for={Int(trace.calls[call.parent].id)} ") }
    text.add("at={ms(call.sent)} queued={ms(call.started - call.sent)} ")
    text.add("ran={ms(call.ended - call.started)} blame={ms(blamed[index])}\n")
    for child in reverse children[index] { pending.push((child, depth + 1)) }
  }

  text
}

pub fn blame_by_service(requests: [Frozen<Request>]) -> Text {
  var tally = Blame()
  for request in requests { tally.add(request.trace()) }

  var text = totals(requests)
  for (service, share) in tally.ranking() { text.add("blame {service} {phases(share)}\n") }
  text
}

// The relay can't tell whether a faster service would have had a shorter queue, so this says both.
pub fn what_if(requests: [Frozen<Request>], service: Str, percent: Percent) -> Text {
  var saved = 0, with_queue = 0, unknown = 0
  for request in requests {
    rebuilt = request.trace()
    saved += estimate.saving(rebuilt, Speedup { service, percent, cuts_queue: false })
    with_queue += estimate.saving(rebuilt, Speedup { service, percent, cuts_queue: true })
    unknown += estimate.unknown(rebuilt, service)
  }

  "{totals(requests)}whatif {service} {percent} {savings(saved, with_queue, unknown)}\n"
}

fn savings(saved: Int, with_queue: Int, unknown: Int) -> Text {
  proved require saved >= 0 and with_queue >= 0 and unknown >= 0  // `ms` would panic otherwise.

  text = "saves={ms(saved)} with_queue={ms(with_queue)}"
  if unknown > 0 { "{text} unknown={ms(unknown)}" } else { text }
}

fn totals(requests: [Frozen<Request>]) -> Text {
  "requests {requests.size} total={ms(requests.sum(request => request.total))}\n"
}

fn phases(share: Share) -> Text { "queue={ms(share.queue)} work={ms(share.work)}" }
