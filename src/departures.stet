// A peer's way out: retiring, hanging up, being cut off and closing, and then the ending of the
// calls and jobs that it left open. stage.stet has the stages that it goes through.
part of relay

// A leaving worker's own calls end before its jobs, so that its requests show what became of them.
// With more than this, its callers would wait too long.
const max_calls_before_jobs = 1000

// Whether its slots count for its service. Once they don't, they never do again.
fn Peer.may_take_jobs(self) -> Bool { @stage is :connected and not @is_retiring() }

fn Peer.is_retiring(self) -> Bool { @post is some(post) and post.is_retiring }

fn Peer.has_nothing_open(self) -> Bool { @calls.is_empty() and @jobs.is_empty() }

// The calls of a peer that's only too slow go on until its lines or its connection end.
fn Peer.abandoned_count(self) -> Size {
  if @stage.has_hung_up { @calls.size() } else { 0 }
}

pub fn Relay.stage_of(self, peer: PeerId) -> Stage { @peers.at(peer).stage }

fn Relay.retire(edit self, edit tx: Tx, worker: PeerId) {
  post = @peers.at(worker).post else fail Misuse.not_serving
  @withdraw_slots(worker)
  @peers.at_to_edit(worker).post = Post { ..post, is_retiring: true }
  prove if honors_retiring(old @history, old @peers, old @peer_count) {
    honors_retiring(@history, @peers, @peer_count)
  }

  @tell(edit tx, worker, :retiring(post.service), proof_only(none))
}

pub fn Relay.is_retiring(self, id: PeerId) -> Bool { @peers.at(id).is_retiring() }

// Whether the peer is retiring, has replied to its last job, and has been told each call's outcome.
pub fn Relay.has_retired(self, id: PeerId) -> Bool {
  peer = @peers.at(id)
  peer.is_retiring() and peer.has_nothing_open()
}

// Says that the peer can't be written to. It gets no new job, but hasn't left until its lines end.
pub fn Relay.note_failed_write(edit self, id: PeerId) { @advance_stage(id, :failed_write) }

// Says that no more commands will come from the peer. It's still sent what's in its outbox.
pub fn Relay.hang_up(edit self, edit tx: Tx, id: PeerId) {
  @advance_stage(id, :hang_up)
  if not @peers.at(id).calls.is_empty() { @departure_count += 1 }
  @schedule_departure(edit tx, id)
}

// Drops a peer that has fallen too far behind with its reading.
fn Relay.cut_off(edit self, edit tx: Tx, id: PeerId) {
  claim have_same_posts(@peers, old @peers)
  claim @peers.get(id)?.stage is some(:too_slow | :too_slow_and_hung_up | :closed)
  claim identical(@history, old @history) and identical(@calls, old @calls)

  @advance_stage(id, :cut_off)
  @peers.at_to_edit(id).discard_output()
  @schedule_departure(edit tx, id)
}

// Says that the peer's connection has ended. It's safe to repeat.
pub fn Relay.close(edit self, edit tx: Tx, id: PeerId) {
  if not @peers.has(id) { return }
  @hang_up(edit tx, id)
  @advance_stage(id, :close)
  @peers.at_to_edit(id).discard_output()
  @forget_if_done(id)
}

fn Relay.advance_stage(edit self, id: PeerId, setback: Setback) {
  claim have_same_posts(@peers, old @peers)
  claim (old @peers).get(id) is some(was) and @peers.get(id)?.stage == was.stage.after(setback)

  @withdraw_slots(id)
  edit peer = @peers.at_to_edit(id)
  peer.stage = peer.stage.after(setback)
}

// Takes the peer's slots away from its service, if that still has them. Call it just before the
// peer begins to retire, or its stage advances.
fn Relay.withdraw_slots(edit self, id: PeerId) {
  claim have_same_posts(@peers, old @peers)
  claim @peers.get(id)?.stage == (old @peers).get(id)?.stage

  if not @peers.at(id).may_take_jobs() { return }
  Post { service, slots, .. } = copy (@peers.at(id).post else return)
  @slots.at_to_edit(service) -= slots
  if @slots.at(service) == 0 { @slots.remove(service) }
  edit queues = @services.get_to_edit(service) else return
  queues.free_workers.remove(id)
  if queues.free_workers.is_empty() and queues.waiting.is_empty() { @services.remove(service) }
}

// Has the chores end what a peer that has left had open, however long its connection takes to end.
// It also wakes that connection.
fn Relay.schedule_departure(edit self, edit tx: Tx, id: PeerId) {
  @enqueue_leaver(id)
  if @has_leavers() { tx.wake_all(chore_added) }
  tx.wake_all(output_for(id))
}

// Queues a peer that has left, if it has a call or a job to be ended. Those with jobs go first,
// since others are waiting to hear of those.
fn Relay.enqueue_leaver(edit self, id: PeerId) {
  peer = @peers.at(id)
  if not peer.jobs.is_empty() { return @leavers.push_front(id) }
  if peer.abandoned_count() > 0 { @leavers.push_back(id) }
}

pub fn Relay.has_leavers(self) -> Bool { not @leavers.is_empty() }

// Ends one of the calls that a leaving peer was waiting for or working on. A job isn't given to
// another worker, since this one may have done it.
pub fn Relay.end_one_call_of_leaver(edit self, edit tx: Tx, now: MonotonicTime) {
  claim before Relay.tell(_, _, _, message, _) { message is not :answer(_, _, _) }

  id = @leavers.pop_front() else return
  peer = @peers.at(id)
  if peer.jobs.first() is some(job) and not (0 < peer.abandoned_count() <= max_calls_before_jobs) {
    @remove_job(job)
    @end_call(edit tx, job, :failed(:worker_left), now)
  } else if peer.stage.has_hung_up and peer.calls.first() is some(call) {
    @end_call(edit tx, call, :failed(:caller_left), now)
  }

  @enqueue_leaver(id)
  @forget_if_done(id)
}

fn Relay.forget_if_done(edit self, id: PeerId) {
  if not (@peers.at(id).stage is :closed and @peers.at(id).has_nothing_open()) { return }
  @leavers.remove(id)
  @peers.remove(id)
}

// Keeps the calls of peers that have left from getting this order refused for a full queue.
fn Relay.weed_queue(edit self, edit tx: Tx, order: Order, now: MonotonicTime) {
  if @leavers.is_empty() { return }
  service = @services.get(order.service) else return
  if service.has_room_for(order.body) or service.weeded_at == @departure_count { return }
  for id in service.waiting.keys() {
    if not @may_start(id, now) { @dequeue(id) }
  }

  @services.at_to_edit(order.service).weeded_at = @departure_count
  @dispatch(edit tx, order.service, now)
}
