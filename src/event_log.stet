// A running request's events, in order. Its memory grows by about one event at a time, so room can
// be set aside for those that are still to come. A Queue of events would double, and in an outage
// thousands of requests reach the same size together.
import shared_state { Table, Visitor }
import ./trace { Event }

const page_size = 16

type Page = List<Event> where it.size == page_size

pub type EventLog {
  pages: Table<Int, Frozen<Page>> = Table(),
  page_count: Size = 0,
  latest: List<Event> = [],  // those that don't fill a page yet
} where latest.size < page_size

pub fn EventLog.new() -> EventLog { EventLog {} }

pub fn EventLog.visit_tables(edit self, edit visitor: Visitor) { @pages.visit(edit visitor) }

pub fn EventLog.size(self) -> Size { @page_count * page_size + @latest.size }

pub inline fn EventLog.get(self, at: Size) -> read Event? {
  if at >= @page_count * page_size { return @latest.get(at - @page_count * page_size) }
  (try @pages.get(at / page_size)).value[at % page_size]
}

pub fn EventLog.add(edit self, take event: Event) {
  claim @size() == (old self).size() + 1 and @get((old self).size()) == event
  claim every at in 0..(old self).size() { @get(at) == (old self).get(at) }

  if @latest.size < page_size - 1 { return @latest.push(event) }
  @pages.put(@page_count, Frozen.of(replace(edit @latest, []) + [event]))
  @page_count += 1
}

pub fn EventLog.part(self, from: Size, to: Size) -> List<Event> {
  List.filled_by(to - from, at => copy (@get(from + at) else panic("no such event")))
}
