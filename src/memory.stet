// The memory policy: how short of it the relay is, and who gives way or waits when it is.
import runtime
import serving
import shared_state
import tasks
import ./holdings { Held, part_size }
import ./relay { Shared }

// Calls are refused at the first of these percentages of the limit. At 75% a change panics.
const full = 70
const nearly_out = 74
const page_size = 4096

const memory_to_keep_request = 8 << 20  // for the largest, which is copied twice as it ends

// The percentage of the limit that a turn may use for running requests, however full the memory is.
const turn_share = 2

// Whether these bytes fit under that percentage, besides what the next call could need.
fn fits(bytes: Int, percent: Int) -> Bool {
  growth = shared_state.read(Shared, state => state.next_growth())
  not serving.lasts_past(percent, (bytes + growth).ceil_div(page_size))
}

pub fn has_room_for(bytes: Int) -> Bool { fits(bytes, full) }

// The same, as if nobody were looking at running requests.
fn has_room_unobserved(bytes: Int) -> Bool {
  has_room_for(bytes) or has_room_for(bytes - Held.unread_size(:running))
}

// Whether a request can be kept when it ends. Looking at running requests mustn't change that, so
// those reports may go as far as `nearly_out`, and are then dropped.
fn make_room_to_keep() -> Bool {
  if has_room_for(memory_to_keep_request) { return true }
  while has_room_unobserved(memory_to_keep_request) {
    if fits(memory_to_keep_request, nearly_out) { return true }
    if not Held.drop_slowest(:running, Clock.monotonic()) { break }
  }

  false
}

// Whether calls have to be refused. Unread reports don't count, since they can be dropped.
fn is_short() -> Bool {
  not has_room_for(0) and not has_room_for(-Held.unread_size(:all))
}

// Whether the current turn may use this much while it works. That doesn't count toward refusing a
// call, but too much of it would get a service's connection stopped. So beyond its share, a turn
// only gets what's free, and only while it can be recalled.
pub fn has_room_for_turn(bytes: Int) -> Bool {
  limit = runtime.read(:memory_limit) else return true
  bytes <= limit / 100 * turn_share or (Held.lending() is :lent and fits(bytes, nearly_out))
}

// Whether a report on running requests could be sent without being dropped at once. It's copied as
// it's handed over, and then has to leave room to keep a request.
pub fn has_room_for_report(size: Size) -> Bool {
  is_keeping = not shared_state.read(Shared, state => state.recorder.is_paused)
  besides = if is_keeping { max(size, memory_to_keep_request) } else { size }
  size <= part_size or fits(size + besides, nearly_out)
}

// When the memory is full, an observer that isn't keeping up loses its report, and so its
// connection. The others only do when it's nearly out.
pub fn drop_unread_reports() {
  now = Clock.monotonic()
  while not fits(0, full) and Held.drop_slowest(:all, now - relay.stall_time) {}
  while not fits(0, nearly_out) and Held.drop_slowest(:all, now) {}
}

// What's kept for observers gives way to the traffic. Call this before a change that can end a
// call.
pub fn make_room() {
  loop {
    has_room = make_room_to_keep()
    if has_room and not shared_state.read(Shared, state => state.recorder.is_paused) { return }
    if not shared_state.change(Shared, (state, _) => state.adjust_recorder(has_room)) { break }
  }

  // Dropping a request frees nothing while a turn holds it. The turn is told early, so that it has
  // usually let go before the memory is needed.
  if not has_room_unobserved(memory_to_keep_request / 2) { Held.recall_requests() }
  drop_unread_reports()
}

// Makes room for a line, and returns whether memory is still short. Two things take time to give
// way: a turn that has been told to let go of its requests, and the backlogs, since only time can
// tell a caller that's reading from one that has stopped.
pub fn wait_for_room() -> Bool {
  loop {
    make_room()
    is_still_short = is_short()
    has_to_wait = is_still_short and (Held.lending() is :recalled or waits_for_backlogs())
    if not has_to_wait or tasks.sleep(1ms) is not :woke { return is_still_short }
  }
}

// Holding up every line, and cutting off a caller, is the last resort before a change panics, which
// only depends on the memory in use. So unlike `fits`, this doesn't count the growth that's set
// aside. That's an upper bound, and part of it is for a new call, which would be refused by now.
fn waits_for_backlogs() -> Bool {
  serving.lasts_past(nearly_out, 0)
    and shared_state.change(Shared, (state, tx) => state.check_backlogs(edit tx, Clock.monotonic()))
}
