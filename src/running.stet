// Reads running requests for an observer. That has to be done on the traffic's core, so it's done a
// little at a time. A request's events are only ever added to, so those that it had at one moment
// can be read later.
import shared_state
import tasks
import server/listener
import ./hold_up { HoldUp, Search }
import ./recorder { Glimpse, Request }
import ./relay { Shared }
import ./stuck { Pileups }
import ./trace { Event }
import ./wire { CallId }

const events_per_pause = 1024
const pause = 1ms
const events_per_batch = 8192

// Counts what one turn has read, to know when to pause.
pub type Reader { unpaused_count: Size = 0 }

pub fn Reader.new() -> Reader { Reader {} }

pub fn glimpse(id: CallId) -> Glimpse? {
  now = Clock.monotonic()
  shared_state.read(Shared, state => state.recorder.glimpse(id, now))
}

// Goes through the running requests, oldest first. It leaves out any that are under `min_age` old
// at `moment`, so it comes to an end however many more begin.
pub data Cursor { moment: MonotonicTime, min_age: Duration = 0s, after: CallId = CallId(0) }

pub fn Cursor.next(edit self) -> Glimpse? {
  @after =
    try shared_state.read(Shared, state => state.recorder.next_running(@after, @min_age, @moment))
  glimpse(@after)
}

pub fn count() -> Size {
  shared_state.read(Shared, state => state.recorder.running_count())
}

// The request as it was when it was glimpsed, or none if it ends before it has all been read.
pub fn Reader.snapshot(edit self, seen: Glimpse) -> Request? {
  var events = List<Event>()
  events.reserve(seen.event_count + 1)
  if not @read_events(seen, event => events.push(event)) { return none }
  seen.to_request(events)
}

// The cursor's next requests, or as many of them as one turn should tell a watcher of.
pub fn Reader.batch(edit self, edit cursor: Cursor) -> List<Request> {
  var batch = List<Request>(), event_count = 0
  while event_count < events_per_batch and cursor.next() is some(seen) {
    event_count += seen.event_count
    batch.push(@snapshot(seen) else continue)
  }

  batch
}

// Counts the requests that are at least this old. It holds none of their events, so it works for
// the largest even when memory is short.
pub fn Reader.pileups(edit self, min_age: Duration) -> Pileups {
  var cursor = Cursor { moment: Clock.monotonic(), min_age }, pileups = Pileups()
  while cursor.next() is some(seen) {
    now = @hold_up(seen) else continue
    pileups.add(seen.id, now, shared_state.read(Shared, state => state.slots_of(now.service)))
  }

  pileups
}

fn Reader.hold_up(edit self, seen: Glimpse) -> HoldUp? {
  var search = Search()
  if not @read_events(seen, event => search.note_end(event)) { return none }
  if not @read_events(seen, event => search.follow(event)) { return none }
  search.hold_up()
}

// Returns false if the request ends first.
fn Reader.read_events(edit self, seen: Glimpse, visit: fn(Event)) -> Bool {
  for from in 0..seen.event_count by events_per_pause {
    to = min(from + events_per_pause, seen.event_count)
    page = shared_state.read(Shared, state => state.recorder.events_of(seen.id, from, to))
    for event in (page else return false) { visit(event) }
    @pace(to - from)
  }

  true
}

fn Reader.pace(edit self, count: Size) {
  @unpaused_count += count
  if @unpaused_count < events_per_pause { return }
  @unpaused_count = 0
  if tasks.sleep(pause) is not :woke { fail listener.EndReason.aborted }  // The turn was canceled.
}
