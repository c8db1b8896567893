// Reads running requests for an observer. That has to be done on the traffic's core, so it's done a
// little at a time. A request's events are only ever added to, so those that it had at one moment
// can be read later.
import shared_state
import tasks
import server/listener
import ./hold_up { HoldUp, Search }
import ./memory
import ./recorder { Glimpse, Request }
import ./relay { Shared }
import ./stuck { Pileups }
import ./trace { Event }
import ./wire { CallId, Name }

const events_per_pause = 1024
const pause = 1ms

// About the most that a report takes for each call of a request, or for each service in `stuck`.
const memory_per_item = 1 << 10

// The runtime never stops a task for needing this many.
const few_items = 64

// A batch ends once it has this many events. A small one's lines fit in one part of a report.
const large_batch_size = 8192
const small_batch_size = 128

pub data OutOfMemory {}

// A request that has become late. It's `bare` if there isn't the memory to work out its line.
pub type Late = whole(Request) | bare(Glimpse, service: Name)

// Counts what it has read, to know when to pause.
pub type Reader {
  is_starved: Bool,  // The runtime has already stopped this turn once, for lack of memory.
  unpaused_count: Size = 0,
  pub readonly shows_running: Bool = false,  // The report has something that this has read.
}

pub fn Reader.new(is_starved: Bool) -> Reader { Reader { is_starved } }

fn Reader.check_room(self, item_count: Size) fails OutOfMemory {
  if item_count <= few_items { return }
  if @is_starved or not memory.has_room_for_turn(item_count * memory_per_item) {
    fail OutOfMemory {}
  }
}

pub fn glimpse(id: CallId) -> Glimpse? {
  now = Clock.monotonic()
  shared_state.read(Shared, state => state.recorder.glimpse(id, now))
}

// Goes through the running requests, oldest first. It leaves out any that are under `min_age` old
// at `moment`, so it comes to an end however many more begin.
pub data Cursor { moment: MonotonicTime, min_age: Duration = 0s, after: CallId? = none }

pub fn Cursor.next(edit self) -> Glimpse? {
  id = try shared_state.read(
    Shared,
    state => state.recorder.next_running(@after, @min_age, @moment),
  )
  @after = id
  glimpse(id)
}

pub fn count() -> Size {
  shared_state.read(Shared, state => state.recorder.running_count())
}

// The request as it was when it was glimpsed, or none if it ends before it has all been read.
pub fn Reader.snapshot(edit self, seen: Glimpse) -> Request? {
  @check_room(seen.call_count)
  var events = List<Event>()
  events.reserve(seen.event_count + 1)
  if not @read_events(seen, event => events.push(event)) { return none }
  seen.to_request(events)
}

// The cursor's next requests, or as many of them as one turn should tell a watcher of.
pub fn Reader.batch(edit self, edit cursor: Cursor) -> List<Late> {
  has_room = not @is_starved and memory.has_room_for(large_batch_size * memory_per_item)
  var batch = List<Late>(), events_left = if has_room { large_batch_size } else { small_batch_size }
  while events_left > 0 and cursor.next() is some(seen) {
    events_left -= seen.event_count
    snapshot = @snapshot(seen) catch OutOfMemory {} {
      batch.push(
        :bare(seen, shared_state.read(Shared, state => state.recorder.service_of(seen.id)))
      )
      continue
    }

    batch.push(:whole(snapshot else continue))
  }

  batch
}

// Counts the requests that are at least this old. It holds none of their events, so it works for
// the largest even when memory is short.
pub fn Reader.pileups(edit self, min_age: Duration) -> Pileups {
  var cursor = Cursor { moment: Clock.monotonic(), min_age }, pileups = Pileups()
  while cursor.next() is some(seen) {
    now = @hold_up(seen) else continue
    pileups.add(seen.id, now, shared_state.read(Shared, state => state.slots_of(now.service)))
    @check_room(pileups.service_count())
  }

  pileups
}

fn Reader.hold_up(edit self, seen: Glimpse) -> HoldUp? {
  var search = Search()
  if not @read_events(seen, event => search.note_end(event)) { return none }
  if not @read_events(seen, event => search.follow(event)) { return none }
  search.hold_up()
}

// Returns false if the request ends first.
fn Reader.read_events(edit self, seen: Glimpse, visit: fn(take Event)) -> Bool {
  for from in 0..seen.event_count by events_per_pause {
    to = min(from + events_per_pause, seen.event_count)
    page = shared_state.read(Shared, state => state.recorder.events_of(seen.id, from, to))
    for event in take (page else return false) { visit(event) }
    @shows_running = true
    @pace(to - from)
  }

  true
}

fn Reader.pace(edit self, count: Size) {
  @unpaused_count += count
  if @unpaused_count < events_per_pause { return }
  @unpaused_count = 0
  if tasks.sleep(pause) is not :woke { fail listener.EndReason.aborted }  // The turn was canceled.
}
