// What `gather` knows about a call, which is how `reconstruct` is proved.
part of trace

// Whether the sighting has what the first `count` events say about its call.
spec fn sums_up(seen: Sighting, caller: CallId, events: [Event], count: Int) -> Bool {
  0 <= count <= events.size
    and has_sending(seen, caller, events)
    and has_cancel(seen, events, count)
    and has_reply(seen, events, count)
    and has_end(seen, events, count)
}

spec fn has_sending(seen: Sighting, caller: CallId, events: [Event]) -> Bool {
  event = events.get(seen.sent_position) else return false
  :sent(service, parent, wants_answer) = event.what else return false
  event.call == seen.id
    and event.at == seen.sent
    and service == seen.service
    and (parent is none or parent == caller)
    and (seen.wait is :canceled or seen.wait == if wants_answer { :waited } else { :cast })
}

spec fn has_cancel(seen: Sighting, events: [Event], count: Int) -> Bool {
  require count <= events.size

  (seen.wait is :canceled)
    == any at in 0..count { events[at].call == seen.id and events[at].what is :canceled }
}

spec fn has_reply(seen: Sighting, events: [Event], count: Int) -> Bool {
  require count <= events.size

  (if seen.reply_position is some(at) {
    at < count and events[at].call == seen.id and events[at].what is :replied
  })
    and every at in 0..count {
      if events[at].call == seen.id and events[at].what is :replied { seen.reply_position == at }
    }
}

spec fn has_end(seen: Sighting, events: [Event], count: Int) -> Bool {
  require count <= events.size

  (if seen.end is some(End { position, at, outcome }) {
    position < count and events[position] == Event { at, call: seen.id, what: :ended(outcome) }
  })
    and every at in 0..count {
      if events[at].call == seen.id and events[at].what is :ended(_) { seen.end?.position == at }
    }
}
