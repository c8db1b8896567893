// What each peer has yet to be sent, and what happens to one that falls behind with its reading.
part of relay

// This keeps one stalled peer from taking all the memory.
const max_outbox_size = 64 << 20

// When memory is short, there's room for 32 of the largest answers, and some lines besides.
const max_backlog_when_short = 32 * wire.max_body_size + (256 << 10)

// A worker's `retiring` waits behind all of its unread jobs. It mustn't be cut off for that line,
// or for a few repeats of it, since those jobs would fail.
const retiring_allowance = 1 << 10

// A peer that takes none of its output for this long has stopped reading.
pub const stall_time = 500ms

const max_batch_size = 256 << 10  // about how much of an outbox is sent at a time

const output_added = tasks.Notify.new()

fn Relay.tell(edit self, edit tx: Tx, id: PeerId, message: Message, about: ProofOnly<CallId?>) {
  // No job is for a worker that has left or is being dropped.
  proved require if message is :job(_, _, _) and @peers.get(id) is some(worker) {
    worker.stage is :connected | :unwritable
  }

  // What the history has is what goes in the outbox, unless the peer has left.
  claim identical(@history, (old @history).with_message(id, message, about))
  claim (old @peers).get(id) is some(was)
    and @peers.get(id) is some(told)
    and (told.stage is not :connected | :unwritable
      or told.outbox.get(was.outbox.size()) == message)

  claim have_same_posts(@peers, old @peers)

  @history = proof_only(@history.with_message(id, message, about))
  edit peer = @peers.at_to_edit(id)
  if peer.stage.has_left { return }
  peer.unsent_size += message.size()
  peer.backlog += backlog_size(message)
  peer.outbox.push_back(message)
  if peer.unsent_size > max_outbox_size { @cut_off(edit tx, id) }
  tx.wake_all(output_for(id))
}

// A worker can be given many jobs at once, however well it keeps up, and they take no new memory.
fn backlog_size(message: Message) -> Size {
  if message is :job(_, _, _) { 0 } else { message.size() }
}

// Is woken when there's something new in the peer's outbox, or it hangs up.
pub fn output_for(peer: PeerId) -> tasks.Notify { output_added.derive(Int(peer)) }

pub fn Relay.has_output(self, peer: PeerId) -> Bool {
  @stage_of(peer).is_too_slow or not @peers.at(peer).outbox.is_empty()
}

// Removes some whole lines from the front of the peer's outbox, and returns them. It fails for a
// peer that has lost messages.
pub fn Relay.take_output(edit self, edit tx: Tx, id: PeerId, now: MonotonicTime) -> Text
    fails Misuse {
  if @stage_of(id).is_too_slow { fail :too_slow }
  @peers.at_to_edit(id).behind_since = none
  var batch = ""
  while batch.size < max_batch_size and @peers.at_to_edit(id).next_message() is some(message) {
    if message is :job(job, _, deadline) and deadline <= now {
      @take_back(edit tx, id, job, now)
    } else {
      batch.add(message.line())
    }
  }

  batch
}

fn Peer.next_message(edit self) -> Message? {
  message = try @outbox.pop_front()
  @unsent_size -= message.size()
  @backlog -= backlog_size(message)
  message
}

// Frees the slot of a job whose timeout passed before it could be sent.
fn Relay.take_back(edit self, edit tx: Tx, worker: PeerId, job: CallId, now: MonotonicTime) {
  if not @holds(worker, job) { return }
  @remove_job(job)
  @offer_slot(edit tx, worker, now)
  tx.wake_all(output_for(worker))  // It may have retired.
}

fn Peer.discard_output(edit self) {
  @outbox = Queue()
  @unsent_size = 0
  @backlog = 0
}

// Frees memory at the cost of the peers that aren't keeping up. Otherwise it's the workers whose
// replies don't fit that would lose their connections.
pub fn Relay.drop_backlogs(edit self, edit tx: Tx) {
  for id in @peers.keys_where((_, peer) => peer.backlog > max_backlog_when_short) {
    @cut_off(edit tx, id)
  }
}

// For when the backlogs together leave too little memory. It cuts off the peer with the largest, if
// that one has stopped reading. Returns false if there's no backlog to wait for.
pub fn Relay.check_backlogs(edit self, edit tx: Tx, now: MonotonicTime) -> Bool {
  behind = @peers.keys_where((_, peer) => peer.is_behind())
  for id in behind {
    if @peers.at(id).behind_since is none { @peers.at_to_edit(id).behind_since = now }
  }

  furthest = behind.max_by(id => @peers.at(id).backlog) else return false
  if @peers.at(furthest).behind_since is some(since) and now - since >= stall_time {
    @cut_off(edit tx, furthest)
  }

  true
}

fn Peer.is_behind(self) -> Bool {
  @backlog > if @is_retiring() { retiring_allowance } else { 0 }
}
