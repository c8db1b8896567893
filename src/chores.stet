// The work that no line asks for: ending the calls that are overdue, or whose peers have left.
import shared_state
import tasks
import ./memory
import ./relay { Shared }

// Runs in the background, until it's canceled.
pub fn keep_doing_chores() {
  while tasks.yield_now() {
    deadline = next_deadline()
    _ = relay.chore_added.wait_until(
      deadline - Clock.monotonic(),
      () => next_deadline() < deadline or has_leavers(),
    )

    // A change panics when memory is nearly full, and in this task that would end the relay.
    tasks.isolated(() => {
      while tasks.yield_now() and do_chores() {}
    }) catch why {
      Log.line("timeouts and departures have to wait: {why}")
      _ = tasks.sleep(1s)
    }
  }
}

// Does one chore of each kind, so that neither waits for a flood of the other. Returns false if
// there was none.
pub fn do_chores() -> Bool {
  (is_overdue, is_anyone_leaving) = (next_deadline() <= Clock.monotonic(), has_leavers())
  if is_overdue {
    memory.make_room()
    shared_state.change(Shared, (state, tx) => state.expire_call(edit tx, Clock.monotonic()))
  }

  if is_anyone_leaving {
    memory.make_room()
    shared_state.change(
      Shared,
      (state, tx) => state.end_one_call_of_leaver(edit tx, Clock.monotonic()),
    )
  }

  is_overdue or is_anyone_leaving
}

fn has_leavers() -> Bool { shared_state.read(Shared, state => state.has_leavers()) }

fn next_deadline() -> MonotonicTime { shared_state.read(Shared, state => state.next_deadline()) }
