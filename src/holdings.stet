// The memory that observers hold, kept where the traffic can take it back: their unread reports,
// and the requests that the current turn is reading.
import tasks

// A report is sent, and freed, a part at a time. To keep up, an observer has this long for each.
pub const part_size = 64 << 10
const part_time = 100ms

const report_dropped = tasks.Notify.new()

// Is woken when the current turn has to let go of its requests.
pub const requests_recalled = tasks.Notify.new()

pub shared port Held = Holdings {
  add_report,
  take_part,
  remove_report,
  drop_slowest,
  unread_size,
  lend_requests,
  recall_requests,
  return_requests,
  lending,
}

// The system's buffers take another part now and then for an observer that reads nothing. So a part
// only moves `kept_up_until` on by its own time.
data Report { parts: Deque<List<u8>>, kept_up_until: MonotonicTime, shows_running: Bool }

// All of the reports, or those that show running requests.
pub type Selection = all | running

fn Report.is_in(self, selection: Selection) -> Bool { selection is :all or @shows_running }

// Whether the current turn may be holding requests, and whether it has been told to let go.
pub type Lending = idle | lent | recalled

pub type Holdings {
  reports: Map<Int, Report> = Map(),
  report_count: Int = 0,
  turn: Lending = :idle,
}

pub fn Holdings.new() -> Holdings { Holdings {} }

// What an observer collects its report with.
pub unique type Ticket { pub readonly id: Int, pub readonly part_count: Size }
  cleanup Held.remove_report(id)

// Is woken if the report is dropped.
pub fn Ticket.dropped(self) -> tasks.Notify { report_dropped.derive(@id) }

fn Holdings.add_report(edit self, text: [u8], shows_running: Bool, now: MonotonicTime) -> Ticket {
  var parts = Deque<List<u8>>()
  for part in text.chunks(part_size) { parts.push_back(copy part) }
  @report_count += 1
  part_count = parts.size
  @reports[@report_count] = Report { parts, kept_up_until: now, shows_running }
  Ticket { id: @report_count, part_count }
}

// Returns none if the report has been dropped.
fn Holdings.take_part(edit self, id: Int, now: MonotonicTime) -> List<u8>? {
  edit report = try @reports.get(id)
  report.kept_up_until = min(report.kept_up_until + part_time, now)
  report.parts.pop_front()
}

fn Holdings.remove_report(edit self, id: Int) { _ = @reports.swap_remove(id) }

// Drops the report of the observer that's furthest behind, unless it has kept up past `since`, and
// returns whether it dropped one. A report of just one part isn't worth a connection.
fn Holdings.drop_slowest(edit self, selection: Selection, since: MonotonicTime) -> Bool {
  behind = @reports.filter_map((id, report) => {
    is_behind = report.is_in(selection) and report.kept_up_until <= since and report.parts.size > 1
    if is_behind { (report.kept_up_until, id) } else { none }
  })

  (_, id) = behind.min() else return false
  @remove_report(id)
  report_dropped.derive(id).wake_all()
  true
}

// In whole parts, counting the one that each observer is being sent.
fn Holdings.unread_size(self, selection: Selection) -> Int {
  parts =
    @reports.map((_, report) => if report.is_in(selection) { report.parts.size + 1 } else { 0 })
  parts.sum() * part_size
}

// A turn has one of these for as long as it may be holding requests. Dropping it returns them.
pub unique type Loan {} cleanup Held.return_requests()

// Whether the traffic wants the requests back. There's only ever one loan, the current turn's.
pub fn Loan.is_recalled(self) -> Bool { Held.lending() is :recalled }

fn Holdings.lend_requests(edit self) -> Loan {
  @turn = :lent
  Loan {}
}

fn Holdings.recall_requests(edit self) {
  if @turn is not :lent { return }
  @turn = :recalled
  requests_recalled.wake_all()
}

fn Holdings.return_requests(edit self) { @turn = :idle }

fn Holdings.lending(self) -> Lending { @turn }
