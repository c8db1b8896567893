// Finds a request's critical path: the chain of waits that determined when it finished.
import ./trace { Call, Event, Micros, Trace, is_wanted, reconstruct }

pub type Phase = queue | work

// A stretch of the request's time that's blamed on one call, given by its index in the trace.
pub data Piece { call: Size, phase: Phase, from: Micros, to: Micros }

pub fn Piece.length(self) -> Int { @to - @from }

// Walks back from the end of the request. Whatever a job did, it last had to wait for the latest
// answer before that, so the walk goes into that call, and comes out where the call was sent. Calls
// that were still open at that point ran alongside it, and didn't hold anything up.
pub fn critical_path(trace: Trace) -> List<Piece> {
  // The pieces run from 0 to the total with no gap or overlap, so they add up to it.
  claim result.sum(piece => piece.to - piece.from) == trace.total()
  claim every piece in result { piece.from < piece.to }
  claim every at in 1..result.size { result[at - 1].to == result[at].from }
  claim if result.size > 0 {
    result[0].from == 0 and result[result.size - 1].to == trace.total()
  }

  claim every piece in result { is_fair(trace.calls, piece) }
  claim result == plain_path(trace, 0, trace.total())

  calls = trace.calls
  order = latest_first(calls)
  var pieces = List<Piece>(), current: Size = 0, cursor: Micros = trace.total(), passed: Size = 0
  loop {
    invariant current < calls.size and passed <= order.size and request_waited_for(calls, current)
    invariant calls[current].started <= cursor <= calls[current].ended
    invariant runs_back(pieces, trace.total(), cursor)
    invariant every piece in pieces { is_fair(calls, piece) }
    invariant path_before(trace, current) + plain_path(trace, current, cursor) + pieces.reversed()
      == plain_path(trace, 0, trace.total())
    invariant every at in 0..passed {
      other = calls[order[at]]
      other.ended > if other.parent == current { cursor } else { calls[current].sent }
    }

    call = calls[current]
    if order.get(passed) is some(next) and calls[next].ended > call.sent {
      if calls[next].parent == current and calls[next].ended <= cursor {
        work = Piece { call: current, phase: :work, from: calls[next].ended, to: cursor }
        prove is_fair(calls, work)
        prove last_answer(calls, current, cursor, calls.size) == next
        prove plain_path(trace, current, cursor)
          == plain_path(trace, current, calls[next].sent)
            + plain_path(trace, next, calls[next].ended)
            + unless_empty(work)
        prove path_before(trace, next)
          == path_before(trace, current) + plain_path(trace, current, calls[next].sent)
        add(edit pieces, work)
        cursor = calls[next].ended
        current = next
      }

      passed += 1
    } else {
      work = Piece { call: current, phase: :work, from: call.started, to: cursor }
      queue = Piece { call: current, phase: :queue, from: call.sent, to: call.started }
      prove is_fair(calls, work) and is_fair(calls, queue)
      prove last_answer(calls, current, cursor, calls.size) is none
      prove plain_path(trace, current, cursor) == unless_empty(queue) + unless_empty(work)
      add(edit pieces, work)
      add(edit pieces, queue)
      if current == 0 { break }
      cursor = call.sent
      current = call.parent
    }
  }

  pieces.reverse()
  pieces
}

// The indexes of the calls that could have held up their callers, by when they ended. If a call and
// its caller ended together, the caller comes first.
fn latest_first(calls: [Call]) -> List<Size> {
  claim every index in result {
    0 < index < calls.size and held_up(calls[index], calls[index].parent)
  }

  claim every index in 1..calls.size {
    if held_up(calls[index], calls[index].parent) { result.has(index) }
  }

  claim every a in 0..result.size {
    every b in a..result.size {
      calls[result[a]].ended > calls[result[b]].ended
        or (calls[result[a]].ended == calls[result[b]].ended and result[a] <= result[b])
    }
  }

  var order = List<Size>()
  for index, call in calls {
    if index > 0 and call.wait is :waited and call.sent < call.ended { order.push(index) }
  }

  order.sort_by(index => (-calls[index].ended, index))
  order
}

fn add(edit pieces: List<Piece>, piece: Piece) {
  if piece.from < piece.to { pieces.push(piece) }
}

// What a critical path is, for one call from when it was sent until some moment. It runs through
// the last answer that the job had by then, and before that through whatever led up to that call.
pub spec fn plain_path(trace: Trace, job: Size, until: Micros) -> [Piece] {
  decreases (max(trace.calls.size - job, 0), until)
  claim every piece in result { piece.from < piece.to }

  call = trace.calls.get(job) else return []
  if last_answer(trace.calls, job, until, trace.calls.size) is some(index) {
    last = trace.calls[index]
    plain_path(trace, job, last.sent)
      + plain_path(trace, index, last.ended)
      + unless_empty(Piece { call: job, phase: :work, from: last.ended, to: until })
  } else {
    unless_empty(Piece { call: job, phase: :queue, from: call.sent, to: call.started })
      + unless_empty(Piece { call: job, phase: :work, from: call.started, to: until })
  }
}

// Of the first `count` calls, the one that held up the job and ended last by that moment. In a tie
// it's the one that was sent first.
pub spec fn last_answer(calls: [Call], job: Int, until: Int, count: Int) -> Int? {
  require count <= calls.size
  decreases count
  claim if result is some(last) {
    0 < last < count and held_up(calls[last], job) and calls[last].ended <= until
  }

  claim every other in 1..count {
    if held_up(calls[other], job) and calls[other].ended <= until {
      result is some(last)
        and (calls[other].ended < calls[last].ended
          or (calls[other].ended == calls[last].ended and last <= other))
    }
  }

  if count <= 1 { return none }
  (call, earlier) = (calls[count - 1], last_answer(calls, job, until, count - 1))
  if not held_up(call, job) or call.ended > until { return earlier }
  if earlier is some(best) and calls[best].ended >= call.ended { earlier } else { count - 1 }
}

pub spec fn unless_empty(piece: Piece) -> [Piece] {
  if piece.from < piece.to { [piece] } else { [] }
}

// The path from the start of the request until this call was sent.
spec fn path_before(trace: Trace, index: Int) -> [Piece] {
  decreases index

  if index <= 0 { return [] }
  call = trace.calls.get(index) else return []
  path_before(trace, call.parent) + plain_path(trace, call.parent, call.sent)
}

// Going by the events and not by the marks: a call gets no blame if it, or any call above it, was a
// cast, was canceled, or was still open when its caller replied.
pub proof fn only_wanted_calls_are_blamed(events: [Event]) {
  claim if reconstruct(events) returns request {
    if critical_path(request) returns pieces {
      every piece in pieces { is_wanted_all_the_way(events, request.calls, piece.call) }
    }
  }

  if reconstruct(events) returns request {
    prove every index in 0..request.calls.size {
      if request_waited_for(request.calls, index) {
        is_wanted_all_the_way(events, request.calls, index)
      }
    }
  }
}

spec fn is_wanted_all_the_way(events: [Event], calls: [Call], index: Int) -> Bool {
  decreases index

  if index <= 0 { return index == 0 }
  call = calls.get(index) else return false
  call.parent < index
    and is_wanted(events, call, calls[call.parent])
    and is_wanted_all_the_way(events, calls, call.parent)
}

// A call is only blamed if the request waited for it, and only for time that it really spent in
// that phase. Work is never blamed across the arrival of an answer that the job was waiting for.
spec fn is_fair(calls: [Call], piece: Piece) -> Bool {
  call = calls.get(piece.call) else return false
  request_waited_for(calls, piece.call) and match piece.phase {
    :queue => call.sent <= piece.from and piece.to <= call.started
    :work => call.started <= piece.from
      and piece.to <= call.ended
      and every other in 1..calls.size {
        if held_up(calls[other], piece.call) { not (piece.from < calls[other].ended <= piece.to) }
      }
  }
}

// Whether every caller waited, from the request down to this call.
spec fn request_waited_for(calls: [Call], index: Int) -> Bool {
  decreases index

  if index <= 0 { return index == 0 }
  call = calls.get(index) else return false
  call.wait is :waited and call.parent < index and request_waited_for(calls, call.parent)
}

pub spec fn held_up(call: Call, caller: Int) -> Bool {
  call.parent == caller and call.wait is :waited and call.sent < call.ended
}

// Whether the pieces go back from `end` to `start` with no gap or overlap.
spec fn runs_back(pieces: [Piece], end: Int, start: Int) -> Bool {
  pieces.sum(piece => piece.to - piece.from) == end - start
    and (every piece in pieces { piece.from < piece.to })
    and (every at in 1..pieces.size { pieces[at - 1].from == pieces[at].to })
    and if pieces.size > 0 {
      pieces[0].to == end and pieces[pieces.size - 1].from == start
    }
}
