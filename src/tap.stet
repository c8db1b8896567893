// Handles one observer's connection. An observer only reads the relay's state, a little at a time,
// and its reports are worked out on another thread. So the traffic has nothing to wait for, and
// the memory that an observer holds can be taken back.
import cores
import semaphore { Semaphore }
import shared_state
import tasks
import server/listener
import ./holdings { Held, Loan, Ticket }
import ./memory
import ./query { Query, Scope }
import ./recorder { Page }
import ./relay { Relay, Shared }
import ./report { Subject }
import ./running { Cursor, Late, OutOfMemory, Reader }
import ./wire { CallId }

// Observers take turns at working out their reports, so that together they use at most one other
// core. Nobody sends during a turn, or a slow observer would hold up the rest.
pub shared port Turns = Semaphore

// The pauses keep observers' share of the traffic's own core small.
const turn_pause = 20ms
const page_pause = 1ms

const late_check_interval = 25ms
const oldest_count = 10
const out_of_memory = "error out_of_memory\n"

pub const options: listener.Options = listener.Options {
  max_connections: 32,
  shutdown_timeout: 4s,
  idle_timeout: 10m,
  read_timeout: 30s,
  files_per_connection: 0,
  memory_per_connection: 4 << 20,
  limits: tasks.Limits { cpu: :per_slice(10s) },
}

// Which requests an observer wants to hear of, and the number of the first ended one that it hasn't
// seen.
data Watch { threshold: Duration, next: Size, live: Live? }

// Requests become late in order of ID, so a live watcher only has to remember the last that it was
// told of, if there has been one.
data Live { last_late: CallId? = none }

// Goes through the requests that were late by this moment, and that the watcher hasn't heard of.
fn Watch.untold(self, moment: MonotonicTime) -> Cursor? {
  Cursor { moment, min_age: @threshold, after: (try @live).last_late }
}

fn Watch.is_owed_late(self, moment: MonotonicTime) -> Bool {
  var cursor = @untold(moment) else return false
  cursor.next() is not none
}

// A turn's news and reply, and what the observer is watching afterward.
data Response { output: Frozen<Text>, shows_running: Bool, watch: Watch? }

data NotKept {}

pub fn handle_connection(edit connection: listener.Connection) {
  // An observer can't change the relay's state, so it can't put anything there for a call to wait
  // on.
  claim shared_state.change never called

  // Nor can it read an outbox, which is the only way to get a body out of the relay.
  claim never uses Relay.take_output

  var watch: Watch? = none
  loop {
    line = next_line(edit connection, watch)
    began = Clock.monotonic()
    ticket = semaphore.with_permit(
      Turns,
      () => take_turn(line, edit watch),
    ) catch tasks.CancelReason(_) {
      fail listener.EndReason.aborted
    }

    // Reports can pile up while there's no traffic to drop them.
    memory.drop_unread_reports()
    tasks.cancel_on_wake(ticket.dropped(), () => send_report(edit connection, ticket))

    // A watcher that has more late requests than one turn could tell of goes straight on.
    is_behind = watch is some(current) and current.is_owed_late(began)
    _ = tasks.sleep(if is_behind { page_pause } else { turn_pause })
  }
}

fn send_report(edit connection: listener.Connection, ticket: Ticket) {
  for _ in 0..ticket.part_count {
    part = Held.take_part(ticket.id, Clock.monotonic()) else fail listener.EndReason.aborted
    connection.send(part)
    connection.flush()
  }
}

// Waits for a line. For a watcher, it returns none if there's news first.
fn next_line(edit connection: listener.Connection, watch: Watch?) -> List<u8>? {
  connection.mark_idle()
  connection.idle_timeout = if watch is none { options.idle_timeout } else { forever }
  current = watch else return connection.read_line(query.max_line_size)
  tasks.cancel_when(
    () => connection.read_line_or(
      query.max_line_size,
      recorder.news,
      () => current.next < next_number() or current.is_owed_late(Clock.monotonic()),
    ),
    () => wake_when_late(current),
  )
}

// The traffic does nothing for a request that becomes late, so a live watcher has to keep checking.
fn wake_when_late(watch: Watch) {
  while tasks.sleep(if watch.live is none { forever } else { late_check_interval }) is :woke {
    if watch.is_owed_late(Clock.monotonic()) { recorder.news.wake_all() }
  }
}

// If it's stopped for memory, it tries once more, and copies no large running request.
fn take_turn(line: List<u8>?, edit watch: Watch?) -> Ticket {
  // A turn never waits for a socket.
  claim never uses Net

  for is_starved in [false, true] {
    response = try_to_respond(line, watch, is_starved) else continue
    watch = response.watch
    return Held.add_report(response.output.value, response.shows_running, Clock.monotonic())
  }

  if line is none { fail listener.EndReason.aborted }  // Only a reply can be an error.
  Held.add_report("{out_of_memory}end\n", false, Clock.monotonic())
}

// Returns none if the runtime stops it for lack of memory. If the traffic recalls the requests that
// it's reading, it starts again without them.
fn try_to_respond(line: List<u8>?, watch: Watch?, is_starved: Bool) -> Response? {
  loop {
    has_requests = not shared_state.read(Shared, state => state.recorder.is_paused)
    loan: Loan? = if has_requests { Held.lend_requests() } else { none }

    // Unless it's isolated, the connection keeps some memory for each request that it has held.
    return tasks.cancel_on_wake(
      holdings.requests_recalled,
      () => tasks.isolated(() => respond(line, watch, is_starved)),
    ) catch why {
      if loan is some(held) and held.is_recalled() { continue }
      if why is tasks.StopReport(stop) and stop.reason is :memory { return none }
      fail listener.EndReason.aborted
    }
  }
}

fn respond(line: List<u8>?, take old_watch: Watch?, is_starved: Bool) -> Response {
  var watch = old_watch, news_reader = Reader(is_starved), reader = Reader(is_starved)
  news = if edit watch is some(current) { current.catch_up(edit news_reader) } else { "" }
  var reply = if line is some(text) { reply_to(text, edit watch, edit reader) } else { "" }
  end = if line is none { "" } else { "end\n" }
  if reader.shows_running and not memory.has_room_for_report(news.size + reply.size + end.size) {
    reply = out_of_memory
  }

  Response {
    output: Frozen.of("{news}{reply}{end}"),
    shows_running: news_reader.shows_running or reader.shows_running,
    watch,
  }
}

// A request is only late if it's still running once the ended ones have been read. So its `late`
// can't come after its `slow`.
fn Watch.catch_up(edit self, edit reader: Reader) -> Text {
  page = read_from(@next, @threshold)
  @next = page.next
  var batch = List<Late>()
  var untold = @untold(Clock.monotonic())
  if edit untold is some(cursor) {
    batch = reader.batch(edit cursor)
    @live = Live { last_late: cursor.after }
  }

  off_core(() => "{report.news(page)}{report.late(batch)}")
}

fn reply_to(line: [u8], edit watch: Watch?, edit reader: Reader) -> Text {
  question = query.parse(line) else return "error usage: {query.usage}\n"
  answer(question, edit watch, edit reader) catch problem {
    match problem {
      NotKept(_) => "error not_kept\n"
      OutOfMemory(_) => out_of_memory
      listener.EndReason(reason) => fail reason
    }
  }
}

fn answer(question: Query, edit watch: Watch?, edit reader: Reader) -> Text {
  match question {
    :watch(asked, is_live) => {
      threshold = max(asked, shared_state.read(Shared, state => state.recorder.keep_from))
      live: Live? = if is_live { watch?.live else Live {} } else { none }

      // A watcher keeps its place, since requests have gone on ending during this turn.
      watch = Watch { threshold, next: watch?.next else next_number(), live }
      report.watching(threshold, is_live)
    }
    :unwatch => {
      watch = none
      ""
    }
    :slowest => {
      requests = read_from(0, 0s).requests
      off_core(() => report.slowest(requests))
    }
    :running => list_running(edit reader)
    :stuck(min_age) => {
      pileups = reader.pileups(min_age)
      off_core(() => report.stuck(pileups))
    }
    :path(id) => {
      subject = find(id, edit reader)
      off_core(() => report.critical_path(subject))
    }
    :tree(id) => {
      subject = find(id, edit reader)
      off_core(() => report.tree(subject))
    }
    :blame(scope) => {
      subjects = select(scope, edit reader)
      off_core(() => report.blame_by_service(subjects))
    }
    :what_if(scope, service, percent) => {
      subjects = select(scope, edit reader)
      off_core(() => report.what_if(subjects, service, percent))
    }
  }
}

fn list_running(edit reader: Reader) -> Text {
  count = running.count()
  var cursor = Cursor { moment: Clock.monotonic() }, lines = List<Text>()
  while lines.size < oldest_count and cursor.next() is some(seen) {
    subject: Subject = :running(reader.snapshot(seen) else continue)
    lines.push(off_core(() => report.request_line(subject)))
  }

  // If there are too few lines, the rest of the requests have ended meanwhile.
  total = if lines.size < oldest_count { lines.size } else { count }
  "{report.running_count(total)}{lines.join("")}"
}

fn select(scope: Scope, edit reader: Reader) -> List<Subject> {
  match scope {
    :one(id) => [find(id, edit reader)]
    :all => read_from(0, 0s).requests.map(kept => Subject.ended(kept))
  }
}

// Reads the requests from this number to the latest that has ended, a page at a time.
fn read_from(from: Size, threshold: Duration) -> Page {
  to = next_number()
  var whole = Page { next: from }
  while whole.next < to {
    page = shared_state.read(Shared, state => state.recorder.page(whole.next, to, threshold))
    whole.requests.extend(page.requests)
    whole.missed += page.missed
    whole.next = page.next
    _ = tasks.sleep(page_pause)
  }

  whole
}

fn next_number() -> Size {
  shared_state.read(Shared, state => state.recorder.next_number())
}

fn find(id: CallId, edit reader: Reader) -> Subject {
  if running.glimpse(id) is some(seen) and reader.snapshot(seen) is some(snapshot) {
    return :running(snapshot)
  }

  :ended(shared_state.read(Shared, state => state.recorder.find(id)) else fail NotKept {})
}

fn off_core(write: pure fn() -> Text) -> Text {
  cores.compute(write) else fail listener.EndReason.aborted  // The turn was canceled.
}
