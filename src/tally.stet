// Counts each request's calls. A request can go on making them after it has ended, or with nobody
// waiting for it, so its count is kept for as long as it has an open call or a job.
import shared_state { Table, Visitor }
import ./wire { CallId }

data Tally { call_count: Size = 0, holds: Size = 0 }

pub type Tallies { by_request: Table<CallId, Tally> = Table() }

pub fn Tallies.new() -> Tallies { Tallies {} }

pub fn Tallies.visit_tables(edit self, edit visitor: Visitor) { @by_request.visit(edit visitor) }

// Counts a new call, which holds the count until it's released.
pub fn Tallies.add_call(edit self, request: CallId) {
  @by_request.get_or_insert(request, Tally {}).call_count += 1
  @hold(request)
}

pub fn Tallies.hold(edit self, request: CallId) { @by_request.at_to_edit(request).holds += 1 }

pub fn Tallies.release(edit self, request: CallId) {
  edit tally = @by_request.at_to_edit(request)
  tally.holds -= 1
  if tally.holds == 0 { @by_request.remove(request) }
}

// How many calls the request has made, counting its own.
pub fn Tallies.call_count(self, request: CallId) -> Size { @by_request.at(request).call_count }

pub fn Tallies.is_empty(self) -> Bool { @by_request.is_empty() }
