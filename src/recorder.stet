// Notes what happens to each open request, and keeps the latest finished ones for observers. This
// is all the work that observing adds to the traffic. It knows nothing of who is watching.
import shared_state { Queue, Table, Tx, Visitor }
import tasks
import ./event_log { EventLog }
import ./id_set { IdSet }
import ./path { critical_path }
import ./trace { Event, Happening, Micros, Trace }
import ./wire { CallId, Name }

// Beyond either limit, the oldest requests are dropped.
const max_kept_requests = 10_000
const max_kept_calls = 200_000
const max_page_size = 256

const max_events_per_call = 5  // one of each kind
const memory_per_event = 80    // in bytes, measured with some to spare

// Is woken when there may be something to tell a watcher.
pub const news = tasks.Notify.new()

data Recording { began: MonotonicTime, events: EventLog = EventLog(), call_count: Size = 0 }

// Of the request's own call, only the sending and the start count. Its other events end the
// request.
fn Recording.events_to_come(self) -> Int {
  max(max_events_per_call * (@call_count - 1) + 2 - @events.size(), 0)
}

// A request that has finished, or a copy of a running one that was cut off at some moment.
pub data Request { id: CallId, total: Micros, call_count: Size, events: List<Event> }

pub fn Request.trace(self) -> Trace { trace.reconstruct(@events) }

// How far a running request had got at one moment.
pub data Glimpse { id: CallId, age: Micros, call_count: Size, event_count: Size }

// Given the events that it had by then, returns the request as if its own call had timed out.
pub fn Glimpse.to_request(self, take events: List<Event>) -> Request {
  events.push(Event { at: @age, call: @id, what: :ended(:running) })
  Request { id: @id, total: @age, call_count: @call_count, events }
}

// The pieces of a running request's path add up to its age, with no gap or overlap.
pub proof fn path_adds_up_to_age(seen: Glimpse, events: List<Event>) {
  require events.size > 0 and events[0].call == seen.id
  claim if seen.to_request(events).trace() returns request {
    if critical_path(request) returns pieces {
      pieces.sum(piece => piece.to - piece.from) == seen.age
        and (every piece in pieces { 0 <= piece.from < piece.to })
        and every at in 1..pieces.size { pieces[at - 1].to == pieces[at].from }
    }
  }
}

pub type Recorder {
  pub readonly keep_from: Duration,  // A faster request than this isn't kept.
  open: Table<CallId, Recording> = Table(),
  open_order: IdSet = IdSet(),  // The lower a request's ID, the older it is.
  events_to_come: Int = 0,      // the most that the open requests can get without another call
  kept: Table<CallId, Frozen<Request>> = Table(),
  kept_order: Queue<CallId> = Queue(),  // by when they finished
  kept_calls: Size = 0,
  unkept_count: Size = 0,  // those that have been dropped, or that ended during a pause
  pub readonly is_paused: Bool = false,  // for lack of memory. Nothing is kept while it is.
}

pub fn Recorder.new(keep_from: Duration) -> Recorder { Recorder { keep_from } }

pub fn Recorder.visit_tables(edit self, edit visitor: Visitor) {
  @open.visit_with_rows(edit visitor, Recording.visit_tables)
  @open_order.visit_tables(edit visitor)
  @kept.visit(edit visitor)
  @kept_order.visit(edit visitor)
}

fn Recording.visit_tables(edit self, edit visitor: Visitor) { @events.visit_tables(edit visitor) }

pub fn Recorder.begin(edit self, request: CallId, now: MonotonicTime) {
  @open.put(request, Recording { began: now })
  @open_order.add(request)
}

// Does nothing unless the request is open, since what happens afterward can't have delayed it.
pub fn Recorder.note(
  edit self,
  request: CallId,
  call: CallId,
  what: Happening,
  now: MonotonicTime,
) {
  // An open request gets the event after those that it has.
  claim if (old @open).get(request) is some(was) {
    @open.get(request) is some(grown)
      and grown.began == was.began
      and (every at in 0..was.events.size() { grown.events.get(at) == was.events.get(at) })
      and grown.events.get(was.events.size()) is some(event)
      and event.call == call
      and event.what == what
      and event.at == (now - was.began).micros()
  }

  edit recording = @open.get_to_edit(request) else return
  @events_to_come -= recording.events_to_come()
  recording.events.add(Event { at: (now - recording.began).micros(), call, what })
  if what is :sent(_, _, _) { recording.call_count += 1 }
  @events_to_come += recording.events_to_come()
}

// How much more memory the calls that have been sent could need here.
pub fn Recorder.growth_to_come(self) -> Int { memory_per_event * @events_to_come }

// Call this once the end of the request's own call has been noted.
pub fn Recorder.finish(edit self, edit tx: Tx, id: CallId, now: MonotonicTime) {
  recording = @open.get(id) else return
  @events_to_come -= recording.events_to_come()
  total = now - recording.began
  if total >= @keep_from {
    if @is_paused {
      @unkept_count += 1
    } else {
      events = recording.events.part(0, recording.events.size())
      @keep(Request { id, total: total.micros(), call_count: recording.call_count, events })
    }

    tx.wake_all(news)
  }

  @open.remove(id)
  @open_order.remove(id)
}

fn Recorder.keep(edit self, take request: Request) {
  id = request.id
  @kept_calls += request.call_count
  @kept_order.push_back(id)
  @kept.put(id, Frozen.of(request))
  while @kept_order.size() > max_kept_requests or @kept_calls > max_kept_calls { @drop_oldest() }
}

fn Recorder.drop_oldest(edit self) {
  oldest = @kept_order.pop_front() else panic("something is kept")
  @kept_calls -= @kept.at(oldest).call_count
  @kept.remove(oldest)
  @unkept_count += 1
}

// Without room, this drops the oldest request, or pauses if there's none left. With room, it ends
// a pause. Returns whether it dropped one.
pub fn Recorder.adjust_to(edit self, has_room: Bool) -> Bool {
  @is_paused = not has_room and @kept_order.is_empty()
  if has_room or @is_paused { return false }
  @drop_oldest()
  true
}

pub fn Recorder.find(self, id: CallId) -> Frozen<Request>? { copy (try @kept.get(id)) }

pub fn Recorder.running_count(self) -> Size { @open.size() }

// The oldest running request, or the oldest after this ID, if it was `age` old by `moment`.
pub fn Recorder.next_running(
  self,
  after: CallId?,
  age: Duration,
  moment: MonotonicTime,
) -> CallId? {
  id = try @open_order.first_after(after else CallId(0))  // Calls are numbered from 1.
  if moment - @open.at(id).began >= age { id } else { none }
}

// Returns none unless the request is running.
pub fn Recorder.glimpse(self, id: CallId, now: MonotonicTime) -> Glimpse? {
  recording = try @open.get(id)
  Glimpse {
    id,
    age: (now - recording.began).micros(),
    call_count: recording.call_count,
    event_count: recording.events.size(),
  }
}

// The request has to be running.
pub fn Recorder.service_of(self, id: CallId) -> Name {
  :sent(service, _, _) =
    @open.at(id).events.get(0)?.what else panic("a request begins as it's sent")
  service
}

// Copies a running request's events `from..to`, or returns none if it has ended.
pub fn Recorder.events_of(self, id: CallId, from: Size, to: Size) -> List<Event>? {
  (try @open.get(id)).events.part(from, to)
}

// Requests that are slow enough to keep are numbered as they end, whether or not there's room for
// them. Each observer remembers its own place, so the recorder holds nothing back for a slow one.
pub fn Recorder.next_number(self) -> Size { @unkept_count + @kept_order.size() }

// Some requests, how many weren't kept long enough to be read, and where to go on from.
pub data Page { requests: List<Frozen<Request>> = [], missed: Size = 0, next: Size }

// Reads the first few of the requests numbered `from..to`, leaving out any faster than `threshold`.
pub fn Recorder.page(self, from: Size, to: Size, threshold: Duration) -> Page {
  first = max(from, @unkept_count)
  var page = Page { missed: first - from, next: max(first, min(first + max_page_size, to)) }
  for number in first..page.next {
    request = @kept.at(@kept_order.get(number - @unkept_count) else panic("`to` is too large"))
    if request.total >= threshold.micros() { page.requests.push(request) }
  }

  page
}
