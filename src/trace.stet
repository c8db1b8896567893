// Rebuilds a request's tree of calls from the events that the relay saw, and decides which of the
// calls their callers waited for.
import ./wire { CallId, Failure, Name }

part proofs/trace

// Microseconds, either since the request arrived or as a length. They're whole, so sums are exact.
pub type Micros = Int where it >= 0

pub data Event { at: Micros, call: CallId, what: Happening }

pub type Happening =
  | sent(service: Name, parent: CallId?, wants_answer: Bool)
  | started
  | replied  // The call ends next, unless it has already failed.
  | ended(Outcome)
  | canceled  // This can follow the call's end, if the cancel and the answer crossed.

// A call is `unfinished` if it was still open when the request, or the wait for it, was cut off. A
// request's own call is `running` if it was only cut off for an observer to look at.
pub type Outcome = answered | failed(Failure) | unfinished | running

pub fn Outcome.word(self) -> Str {
  match self {
    :answered => "answered"
    :failed(reason) => reason.name
    :unfinished => "unfinished"
    :running => "running"
  }
}

// Whether a call's caller waited for it. It's `left_behind` if the caller ended without it.
pub type Wait = waited | cast | canceled | left_behind

// A call is queued from `sent` to `started`, and a worker has it from then until `ended`. If no
// worker took it, `started` is `ended`.
pub data Call {
  id: CallId,
  service: Name,
  parent: Size,  // the caller's index in the trace, or 0 for the request itself
  wait: Wait,
  outcome: Outcome,
  sent: Micros,
  started: Micros,
  ended: Micros,
} where sent <= started <= ended

// The request's own call, and then the others in the order that they were sent.
pub data Trace { calls: List<Call> }
  where calls.size >= 1 and calls[0].sent == 0,
    every index in 1..calls.size {
      calls[index - 1].sent <= calls[index].sent
        and calls[index].parent < index
        and fits_inside(calls[index], calls[calls[index].parent])
    }

fn fits_inside(call: Call, caller: Call) -> Bool {
  call.wait is not :waited or (caller.started <= call.sent and call.ended <= caller.ended)
}

pub fn Trace.total(self) -> Micros { @calls[0].ended }

// All that the events say about one call. Two events can have the same time, so it's their
// positions that say which came first.
data Sighting {
  id: CallId,
  service: Name,
  parent: Size,
  wait: Wait,
  sent: Micros,
  sent_position: Size,
  started: Micros? = none,
  reply_position: Size? = none,
  end: End? = none,
}

data End { position: Size, at: Micros, outcome: Outcome }

// The events have to be in order, from the sending of a request to its end.
pub fn reconstruct(events: [Event]) -> Trace {
  // No call is left out.
  claim every event in events {
    if event.what is :sent(_, _, _) {
      any call in result.calls { call.id == event.call }
    }
  }

  // Each has the caller and the mark that the events give it, and no outcome is made up.
  claim every index in 1..result.calls.size {
    call = result.calls[index]
    agrees_with(events, call, result.calls[call.parent])
  }

  // The request lasts until its own call ends.
  claim if events[events.size - 1] is Event { at, call, what: :ended(_) }
      and call == events[0].call {
    result.total() == at
  }

  last = events.last() else panic("a request has events")
  end_of_events = End { position: events.size, at: last.at, outcome: :unfinished }
  var calls = List<Call>(), ends = List<End>()
  sightings = gather(events)
  for index, seen in sightings {
    invariant calls.size == index and ends.size == index
    invariant every at in 0..index {
      calls[at].id == sightings[at].id and calls[at].ended == ends[at].at
    }

    invariant if index > 0 { ends[0] == (sightings[0].end else end_of_events) }
    invariant every end in ends {
      end.position <= events.size and events[min(end.position, events.size - 1)].at == end.at
    }

    invariant every at in 1..index {
      calls[at].parent < at and agrees_with(events, calls[at], calls[calls[at].parent])
    }

    own_end = seen.end else end_of_events
    (wait, end) = if index == 0 {
      (seen.wait, own_end)
    } else {
      settle(seen, own_end, sightings[seen.parent], ends[seen.parent])
    }

    ends.push(end)
    calls.push(Call {
      id: seen.id,
      service: seen.service,
      parent: seen.parent,
      wait,
      outcome: end.outcome,
      sent: seen.sent,
      started: min(seen.started else end.at, end.at),
      ended: end.at,
    })
  }

  Trace { calls }
}

fn gather(events: [Event]) -> List<Sighting> {
  claim if events.size > 0 { result.size > 0 and result[0].id == events[0].call }
  claim every event in events {
    any seen in result { seen.id == event.call }
  }

  claim every seen in result {
    seen.parent < result.size and sums_up(seen, result[seen.parent].id, events, events.size)
  }

  var sightings = List<Sighting>(), indexes = Map<CallId, Size>()
  for position, Event { at, call, what } in events {
    invariant if position == 0 {
      sightings.size == 0
    } else {
      sightings.get(0)?.id == events[0].call
    }

    invariant every index, seen in sightings { indexes.get(seen.id) == index }
    invariant every id, index in indexes { index < sightings.size and sightings[index].id == id }
    invariant every earlier in 0..position { indexes.has(events[earlier].call) }
    invariant every seen in sightings {
      seen.parent < sightings.size and sums_up(seen, sightings[seen.parent].id, events, position)
    }

    match what {
      :sent(service, parent, wants_answer) => {
        if indexes.put(call, sightings.size) is not none { panic("a call is only sent once") }
        sightings.push(Sighting {
          id: call,
          service,
          parent: if parent is some(job) { index_of(indexes, job) } else { 0 },
          wait: if wants_answer { :waited } else { :cast },
          sent: at,
          sent_position: position,
        })
      }
      :started => sightings[index_of(indexes, call)].started = at
      :replied => {
        edit seen = sightings[index_of(indexes, call)]
        if seen.reply_position is not none { panic("a job only gets one reply") }
        seen.reply_position = position
      }
      :ended(outcome) => {
        edit seen = sightings[index_of(indexes, call)]
        if seen.end is not none { panic("a call only ends once") }
        seen.end = End { position, at, outcome }
      }
      :canceled => sightings[index_of(indexes, call)].wait = :canceled
    }
  }

  sightings
}

fn index_of(indexes: Map<CallId, Size>, call: CallId) -> Size {
  indexes.get(call) else panic("a call is sent before anything else happens to it")
}

// Decides whether a call was waited for, and until when. A caller that replied without the answer
// didn't need it, even if the reply was too late to count. Any other caller whose time ran out was
// still waiting, and that's where its time went.
fn settle(seen: Sighting, own_end: End, caller: Sighting, callers_end: End) -> (Wait, End) {
  replied_first = caller.reply_position is some(reply) and reply < own_end.position
  if seen.wait is not :waited {
    (seen.wait, own_end)
  } else if replied_first or seen.sent_position > callers_end.position {
    (:left_behind, own_end)
  } else if own_end.position < callers_end.position {
    (:waited, own_end)
  } else {
    (:waited, End { ..callers_end, outcome: :unfinished })
  }
}

// Whether a call that was made for a job is as the events say.
spec fn agrees_with(events: [Event], call: Call, caller: Call) -> Bool {
  is_marked_right = match call.wait {
    :waited => is_wanted(events, call, caller)
    :cast => any event in events { sends(event, call, caller, false) }
    :canceled => was_canceled(events, call)
    :left_behind => replied_without(events, call, caller)
      or (if are_in_order(events) { caller.ended <= call.sent })
  }

  is_marked_right
    and (call.outcome is :unfinished or any event in events {
      event.call == call.id and event.at == call.ended and event.what == :ended(call.outcome)
    })
}

// Whether the caller asked for an answer, didn't cancel the call, and didn't reply without it.
pub spec fn is_wanted(events: [Event], call: Call, caller: Call) -> Bool {
  (any event in events { sends(event, call, caller, true) })
    and not was_canceled(events, call)
    and not replied_without(events, call, caller)
}

spec fn sends(event: Event, call: Call, caller: Call, wants_answer: Bool) -> Bool {
  :sent(service, parent, wants) = event.what else return false
  event.call == call.id
    and event.at == call.sent
    and service == call.service
    and (parent is none or parent == caller.id)
    and wants == wants_answer
}

spec fn was_canceled(events: [Event], call: Call) -> Bool {
  any event in events { event.call == call.id and event.what is :canceled }
}

spec fn replied_without(events: [Event], call: Call, caller: Call) -> Bool {
  any reply in 0..events.size {
    events[reply].call == caller.id and events[reply].what is :replied and every at in 0..reply {
      not (events[at].call == call.id and events[at].what is :ended(_))
    }
  }
}

spec fn are_in_order(events: [Event]) -> Bool {
  every later in 0..events.size {
    every earlier in 0..later { events[earlier].at <= events[later].at }
  }
}
