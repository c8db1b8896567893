// Says how short of memory the relay is, and drops the unread reports that are in the way.
import runtime
import serving
import shared_state
import ./holdings { Held, part_size }
import ./relay { Shared }

// Calls are refused at the first of these percentages of the limit. At 75% a change panics.
const full = 70
const nearly_out = 74
const page_size = 4096

pub const memory_to_keep_request = 8 << 20  // for the largest, which is copied twice as it ends

// The percentage of the limit that a turn may use for running requests, however full the memory is.
const turn_share = 2

// Whether these bytes fit under that percentage, besides what the next call could need.
fn fits(bytes: Int, percent: Int) -> Bool {
  growth = shared_state.read(Shared, state => state.next_growth())
  not serving.lasts_past(percent, (bytes + growth).ceil_div(page_size))
}

pub fn has_room_for(bytes: Int) -> Bool { fits(bytes, full) }

// The same, as if nobody were looking at running requests.
pub fn has_room_unobserved(bytes: Int) -> Bool {
  has_room_for(bytes) or has_room_for(bytes - Held.unread_size(:running))
}

// Whether a request can be kept when it ends. Looking at running requests mustn't change that, so
// those reports may go as far as `nearly_out`, and are then dropped.
pub fn make_room_to_keep() -> Bool {
  if has_room_for(memory_to_keep_request) { return true }
  while has_room_unobserved(memory_to_keep_request) {
    if fits(memory_to_keep_request, nearly_out) { return true }
    if not Held.drop_slowest(:running, Clock.monotonic()) { break }
  }

  false
}

// Whether calls have to be refused. Unread reports don't count, since they can be dropped.
pub fn is_short() -> Bool {
  not has_room_for(0) and not has_room_for(-Held.unread_size(:all))
}

pub fn is_nearly_out() -> Bool { serving.lasts_past(nearly_out, 0) }

// Whether the current turn may use this much while it works. That doesn't count toward refusing a
// call, but too much of it would get a service's connection stopped. So beyond its share, a turn
// only gets what's free, and only while it can be recalled.
pub fn has_room_for_turn(bytes: Int) -> Bool {
  limit = runtime.read(:memory_limit) else return true
  bytes <= limit / 100 * turn_share or (Held.lending() is :lent and fits(bytes, nearly_out))
}

// Whether a report on running requests could be sent without being dropped at once. It's copied as
// it's handed over, and then has to leave room to keep a request.
pub fn has_room_for_report(size: Size) -> Bool {
  is_keeping = not shared_state.read(Shared, state => state.recorder.is_paused)
  besides = if is_keeping { max(size, memory_to_keep_request) } else { size }
  size <= part_size or fits(size + besides, nearly_out)
}

// When the memory is full, an observer that isn't keeping up loses its report, and so its
// connection. The others only do when it's nearly out.
pub fn drop_unread_reports() {
  now = Clock.monotonic()
  while not fits(0, full) and Held.drop_slowest(:all, now - relay.stall_time) {}
  while not fits(0, nearly_out) and Held.drop_slowest(:all, now) {}
}
