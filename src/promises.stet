// What the relay promises its peers about their calls, in terms of all that it has ever taken and
// told. None of this is built into the program.
part of relay

spec data History { taken: SpecMap<CallId, Taken>, told: List<Told> }

spec data Taken { peer: PeerId, order: Order, at: MonotonicTime }

// `about` is the call that the message is the outcome of.
spec data Told { peer: PeerId, message: Message, about: CallId? }

spec fn History.with_call(
  self,
  id: CallId,
  peer: PeerId,
  order: Order,
  at: MonotonicTime,
) -> History {
  History { ..self, taken: @taken.with_entry(id, Taken { peer, order, at }) }
}

spec fn History.with_message(self, peer: PeerId, message: Message, about: CallId?) -> History {
  History { ..self, told: @told + [Told { peer, message, about }] }
}

spec fn History.continues(self, earlier: History) -> Bool {
  earlier.told.is_prefix_of(@told) and every id: CallId {
    if earlier.taken.has(id) { @taken.get(id) == earlier.taken.get(id) }
  }
}

spec fn keeps_promises(history: History, calls: Table<CallId, Call>, call_count: Int) -> Bool {
  (every told in history.told { is_meant_for_its_peer(told, history) }) and every id: CallId {
    has_one_outcome(id, history, calls)
      and is_given_at_most_once(id, history, calls)
      and is_as_ordered(id, history, calls)
      and (Int(id) <= call_count or not history.taken.has(id))
  }
}

// A call has had no outcome while it's open, and exactly one once it has ended. A cast has had its
// one from the start.
spec fn has_one_outcome(id: CallId, history: History, calls: Table<CallId, Call>) -> Bool {
  is_due = history.taken.get(id) is some(taken) and not (taken.order.wants_answer and calls.has(id))
  history.told.count(told => told.about == id) == if is_due { 1 } else { 0 }
}

spec fn is_given_at_most_once(id: CallId, history: History, calls: Table<CallId, Call>) -> Bool {
  is_queued = calls.get(id) is some(call) and call.body is not none
  history.told.count(told => told.message is :job(job, _, _) and job == id)
    <= if history.taken.has(id) and not is_queued { 1 } else { 0 }
}

spec fn is_as_ordered(id: CallId, history: History, calls: Table<CallId, Call>) -> Bool {
  call = calls.get(id) else return true
  Taken { peer, order, at } = history.taken.get(id) else return false
  call.deadline == at + order.timeout
    and (call.body is none or call.body?.value == order.body)
    and match call.caller {
      some(caller) => order.wants_answer and caller.peer == peer and caller.tag == order.tag
      none => not order.wants_answer
    }
}

// An outcome goes to the peer that made the call, with that call's tag, and a job has its call's
// body.
spec fn is_meant_for_its_peer(told: Told, history: History) -> Bool {
  match told.message {
    :answer(tag, _, _) | :failed(tag, _, _) | :accepted(tag) => told.about is some(id)
      and history.taken.get(id) is some(Taken { peer, order, .. })
      and told.peer == peer
      and tag == order.tag
      and order.wants_answer == (told.message is not :accepted(_))
    :job(id, body, _) => told.about is none and history.taken.get(id)?.order.body == body.value
    :serving(_) | :retiring(_) | :refused(_, _) => told.about is none
  }
}

// Nobody is given a job after being told `retiring`. Whoever was told that is still retiring, or
// has left for good.
spec fn honors_retiring(history: History, peers: Table<PeerId, Peer>, peer_count: Int) -> Bool {
  are_still_retiring = every told in history.told {
    if told.message is :retiring(_) { is_retiring_or_gone(told.peer, peers, peer_count) }
  }

  has_no_job_after_retiring(history.told)
    and are_still_retiring
    and every id: PeerId { Int(id) <= peer_count or not peers.has(id) }
}

spec fn has_no_job_after_retiring(told: [Told]) -> Bool {
  every later in 0..told.size {
    every earlier in 0..later {
      if told[earlier].message is :retiring(_) and told[later].message is :job(_, _, _) {
        told[earlier].peer != told[later].peer
      }
    }
  }
}

spec fn is_retiring_or_gone(id: PeerId, peers: Table<PeerId, Peer>, peer_count: Int) -> Bool {
  peer = peers.get(id) else return Int(id) <= peer_count
  peer.post is some(post) and post.is_retiring
}

spec fn have_same_posts(peers: Table<PeerId, Peer>, earlier: Table<PeerId, Peer>) -> Bool {
  every id: PeerId {
    peers.has(id) == earlier.has(id) and peers.get(id)?.post == earlier.get(id)?.post
  }
}

spec fn has_noted(request: CallId?, call: CallId, what: Happening, now: MonotonicTime) -> Bool {
  request is some(id) and Recorder.note(request: id, call: call, what: what, now: now) called
}

spec fn has_told_answer(call: Call, body: Body) -> Bool {
  if call.caller is some(Caller { peer, tag }) {
    Relay.tell(id: peer, message: :answer(tag, call.request, body)) called
  }
}
