// Rebuilds a request's tree of calls from the events that the relay saw, and decides which of the
// calls their callers waited for.
import ./wire { CallId, Failure, Name }

// Microseconds, either since the request arrived or as a length. They're whole, so sums are exact.
pub type Micros = Int where it >= 0

pub data Event { at: Micros, call: CallId, what: Happening }

pub type Happening =
  | sent(service: Name, parent: CallId?, wants_answer: Bool)
  | started
  | replied  // The call ends next, unless it has already failed.
  | ended(Outcome)
  | canceled  // This can follow the call's end, if the cancel and the answer crossed.

// A call is `unfinished` if it was still open when the request, or the wait for it, was cut off.
pub type Outcome = answered | failed(Failure) | unfinished

pub fn Outcome.word(self) -> Str {
  match self {
    :answered => "answered"
    :failed(reason) => reason.name
    :unfinished => "unfinished"
  }
}

// Whether a call's caller waited for it. It's `left_behind` if the caller ended without it.
pub type Wait = waited | cast | canceled | left_behind

// A call is queued from `sent` to `started`, and a worker has it from then until `ended`. If no
// worker took it, `started` is `ended`.
pub data Call {
  id: CallId,
  service: Name,
  parent: Size,  // the caller's index in the trace, or 0 for the request itself
  wait: Wait,
  outcome: Outcome,
  sent: Micros,
  started: Micros,
  ended: Micros,
} where sent <= started <= ended

// The request's own call, and then the others in the order that they were sent.
pub data Trace { calls: List<Call> }
  where calls.size >= 1 and calls[0].sent == 0,
    every index in 1..calls.size {
      calls[index].parent < index and fits_inside(calls[index], calls[calls[index].parent])
    }

fn fits_inside(call: Call, caller: Call) -> Bool {
  call.wait is not :waited or (caller.started <= call.sent and call.ended <= caller.ended)
}

pub fn Trace.total(self) -> Micros { @calls[0].ended }

// All that the events say about one call. Two events can have the same time, so it's their
// positions that say which came first.
data Sighting {
  id: CallId,
  service: Name,
  parent: Size,
  wait: Wait,
  sent: Micros,
  sent_position: Size,
  started: Micros? = none,
  reply_position: Size? = none,
  end: End? = none,
}

data End { position: Size, at: Micros, outcome: Outcome }

// The events have to be in order, from the sending of a request to its end.
pub fn reconstruct(events: [Event]) -> Trace {
  last = events.last() else panic("a request has events")
  end_of_events = End { position: events.size, at: last.at, outcome: :unfinished }
  var calls = List<Call>(), ends = List<End>()
  sightings = gather(events)
  for index, seen in sightings {
    own_end = seen.end else end_of_events
    (wait, end) = if index == 0 {
      (seen.wait, own_end)
    } else {
      settle(seen, own_end, sightings[seen.parent], ends[seen.parent])
    }

    ends.push(end)
    calls.push(Call {
      id: seen.id,
      service: seen.service,
      parent: seen.parent,
      wait,
      outcome: end.outcome,
      sent: seen.sent,
      started: min(seen.started else end.at, end.at),
      ended: end.at,
    })
  }

  Trace { calls }
}

fn gather(events: [Event]) -> List<Sighting> {
  var sightings = List<Sighting>(), indexes = Map<CallId, Size>()
  for position, Event { at, call, what } in events {
    match what {
      :sent(service, parent, wants_answer) => {
        indexes[call] = sightings.size
        sightings.push(Sighting {
          id: call,
          service,
          parent: if parent is some(job) { index_of(indexes, job) } else { 0 },
          wait: if wants_answer { :waited } else { :cast },
          sent: at,
          sent_position: position,
        })
      }
      :started => sightings[index_of(indexes, call)].started = at
      :replied => sightings[index_of(indexes, call)].reply_position = position
      :ended(outcome) => sightings[index_of(indexes, call)].end = End { position, at, outcome }
      :canceled => sightings[index_of(indexes, call)].wait = :canceled
    }
  }

  sightings
}

fn index_of(indexes: Map<CallId, Size>, call: CallId) -> Size {
  indexes.get(call) else panic("a call is sent before anything else happens to it")
}

// Decides whether a call was waited for, and until when. A caller that replied without the answer
// didn't need it, even if the reply was too late to count. Any other caller whose time ran out was
// still waiting, and that's where its time went.
fn settle(seen: Sighting, own_end: End, caller: Sighting, callers_end: End) -> (Wait, End) {
  replied_first = caller.reply_position is some(reply) and reply < own_end.position
  if seen.wait is not :waited or own_end.position < callers_end.position {
    (seen.wait, own_end)
  } else if replied_first or seen.sent_position > callers_end.position {
    (:left_behind, own_end)
  } else {
    (:waited, End { ..callers_end, outcome: :unfinished })
  }
}
