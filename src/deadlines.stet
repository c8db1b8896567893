// Keeps the calls' deadlines in order, and ends the calls that are overdue.
part of relay

fn Relay.add_deadline(edit self, edit tx: Tx, deadline: MonotonicTime, id: CallId) {
  // Most calls end long before their deadlines, which are dropped once they're the majority. That
  // takes time for each open call, so it waits for any departure to finish.
  if @deadlines.size() > 2 * @calls.size() + 1000 and @leavers.is_empty() {
    var open = PriorityQueue<(MonotonicTime, CallId)>()
    @calls.each((open_id, call) => open.push((call.deadline, open_id)))
    @deadlines = open
  }

  if deadline < @next_deadline() { tx.wake_all(chore_added) }
  @deadlines.push((deadline, id))
}

pub fn Relay.next_deadline(self) -> MonotonicTime {
  if @deadlines.first() is some((deadline, _)) { deadline } else { MonotonicTime.distant_future() }
}

// If the earliest deadline has passed, this drops it, and ends its call if that's still open.
pub fn Relay.expire_call(edit self, edit tx: Tx, now: MonotonicTime) {
  claim before Relay.tell(_, _, _, message, _) { message is not :answer(_, _, _) }

  if @next_deadline() > now { return }
  (_, id) = @deadlines.pop() else panic("a deadline is due")
  @end_call(edit tx, id, :failed(:timed_out), now)
}
