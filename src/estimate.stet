// Estimates what a faster service would have saved, by playing a request again with that service's
// times cut. Cutting its blame would promise too much, since another call may become the slowest.
import ./blame { time_of }
import ./path { Phase, Piece, held_up, last_answer, plain_path, unless_empty }
import ./trace { Call, Micros, Trace }

part proofs/estimate

pub type Percent = Int where 0 <= it <= 100

// The service takes `percent` less time over its own work, and maybe its queue shrinks to match.
pub data Speedup { service: Text, percent: Percent, cuts_queue: Bool }

// A moment when a job sent a call that it waited for, or got that call's outcome.
data Mark { at: Micros, call: Size, is_end: Bool }

pub fn saving(trace: Trace, speedup: Speedup) -> Int {
  // A faster service never costs time, and saves at most that percentage of its blame, leaving out
  // what's unknown.
  claim 0 <= result * 100 <= limit(trace, speedup, 0, trace.total())

  calls = trace.calls
  marks = marks_by_job(calls)
  known = known_calls(calls)

  // A call comes after its caller, so this does the calls that a job made before the job itself.
  var savings = List.filled(calls.size, 0)
  prove every index, call in calls { limit(trace, speedup, index, call.ended) >= 0 } by {
    limit_is_never_negative(trace, speedup, index, call.ended)
  }

  for index in reverse 0..calls.size {
    // What's claimed of the request is true of every call in it.
    invariant are_within_limits(trace, speedup, savings)

    if not known[index] { continue }
    savings[index] = replay_call(trace, speedup, index, marks[index], savings)
  }

  savings[0]
}

// The service's blame that `saving` leaves out.
pub fn unknown(trace: Trace, service: Text) -> Int {
  claim result >= 0
  claim result == unknown_time(trace, plain_path(trace, 0, trace.total()), service)

  known = known_calls(trace.calls)
  pieces = path.critical_path(trace)
  var time = 0
  for piece in pieces {
    if not known[piece.call] and trace.calls[piece.call].service == service {
      time += piece.length()
    }
  }

  time
}

// There's no telling how much longer a call without an answer would have needed, so there's no
// telling what speeding it up would have saved, or any call beneath it.
fn known_calls(calls: [Call]) -> List<Bool> {
  proved require every index in 1..calls.size { calls[index].parent < index }
  claim result.size == calls.size
  claim every index in 0..calls.size { result[index] == is_known(calls, index) }

  var known = List<Bool>()
  for index, call in calls {
    known.push(call.outcome is :answered and (index == 0 or known[call.parent]))
  }

  known
}

fn marks_by_job(calls: [Call]) -> List<List<Mark>> {
  claim result.size == calls.size
  claim every job in 0..calls.size { are_marks_of(calls, job, result[job]) }

  var marks = List.filled(calls.size, List<Mark>())
  for index, call in calls {
    invariant every job in 0..calls.size { has_marks(calls, job, marks[job], index) }

    if index == 0 or call.wait is not :waited { continue }
    marks[call.parent].push(Mark { at: call.sent, call: index, is_end: false })
    marks[call.parent].push(Mark { at: call.ended, call: index, is_end: true })
  }

  for next in 0..calls.size {
    invariant every job in 0..next { are_sorted(marks[job]) }

    marks[next].sort_by(mark => (mark.at, mark.call, mark.is_end))
  }

  marks
}

// Returns how much sooner the call would have ended. It takes each thing that the job did to need
// every answer that came before it, and the time since the last mark to be the job's own work.
fn replay_call(trace: Trace, speedup: Speedup, index: Size, marks: [Mark], savings: [Int]) -> Int {
  proved require index < trace.calls.size and are_marks_of(trace.calls, index, marks)
  proved require is_known(trace.calls, index) and are_within_limits(trace, speedup, savings)
  claim 0 <= result * 100 <= limit(trace, speedup, index, trace.calls[index].ended)

  calls = trace.calls
  job = calls[index]
  percent: Percent = if job.service == speedup.service { speedup.percent } else { 0 }
  var last = job.started, ahead_when_sent = Map<Size, Int>()
  var ahead: Int = if speedup.cuts_queue { cut(job.started - job.sent, percent) } else { 0 }
  for done, mark in marks {
    invariant last == if done == 0 { job.started } else { marks[done - 1].at }
    invariant job.started <= last <= job.ended and ahead >= 0

    // Of several answers at one moment, it's the one on the path that brings the job within limit.
    invariant if has_last_answer(calls, index, marks, done, last) {
      ahead * 100 <= limit(trace, speedup, index, last)
    }

    invariant every call, sent_ahead in ahead_when_sent {
      call < calls.size and 0 <= sent_ahead * 100 <= limit(trace, speedup, index, calls[call].sent)
    }

    prove is_mark_of(calls, index, mark) and last <= mark.at <= job.ended
    proof limit_by_parts(trace, speedup, index, mark.at)
    spec latest = last_answer(calls, index, mark.at, calls.size)
    if mark.is_end {
      // The job goes on when it's ready and the answer is there, whichever is later.
      sent_ahead = ahead_when_sent.get(mark.call) else panic("a call is sent before it ends")
      prove if latest == mark.call or calls[mark.call].sent == mark.at {
        (sent_ahead + savings[mark.call]) * 100 <= limit(trace, speedup, index, mark.at)
      } by {
        limit_by_parts(trace, speedup, mark.call, mark.at)
      }

      ahead = min(ahead + (mark.at - last), sent_ahead + savings[mark.call])
    } else {
      // No answer has come since the last mark, so the path between the two is all work.
      proof sent_in_order(trace, mark.call, latest else 0)
      prove has_last_answer(calls, index, marks, done, mark.at)
      prove latest == last_answer(calls, index, last, calls.size)
      proof limit_by_parts(trace, speedup, index, last)
      ahead += cut(mark.at - last, percent)
      ahead_when_sent[mark.call] = ahead
    }

    last = mark.at
  }

  prove has_last_answer(calls, index, marks, marks.size, job.ended)
  prove last_answer(calls, index, job.ended, calls.size)
    == last_answer(calls, index, last, calls.size)
  proof limit_by_parts(trace, speedup, index, last)
  proof limit_by_parts(trace, speedup, index, job.ended)
  prove limit(trace, speedup, index, job.ended)
    == limit(trace, speedup, index, last) + (job.ended - last) * percent
  ahead + cut(job.ended - last, percent)
}

fn cut(time: Micros, percent: Percent) -> Micros { time * percent / 100 }

// The service's known blame in one call until some moment, times the percentage that's cut.
pub spec fn limit(trace: Trace, speedup: Speedup, job: Size, until: Micros) -> Int {
  opaque

  cut_of(trace, speedup, plain_path(trace, job, until))
}

spec fn cut_of(trace: Trace, speedup: Speedup, pieces: [Piece]) -> Int {
  opaque

  queue = if speedup.cuts_queue { known_time(trace, pieces, speedup.service, :queue) } else { 0 }
  (queue + known_time(trace, pieces, speedup.service, :work)) * speedup.percent
}

// Whether this call was answered, and so was every call above it.
spec fn is_known(calls: [Call], index: Int) -> Bool {
  decreases index

  call = calls.get(index) else return false
  call.outcome is :answered
    and (index == 0 or (call.parent < index and is_known(calls, call.parent)))
}

spec fn known_time(trace: Trace, pieces: [Piece], service: Text, phase: Phase) -> Int {
  pieces.sum(piece => {
    is_own = trace.calls.get(piece.call)?.service == service and piece.phase == phase
    if is_own and is_known(trace.calls, piece.call) { piece.to - piece.from } else { 0 }
  })
}

spec fn unknown_time(trace: Trace, pieces: [Piece], service: Text) -> Int {
  pieces.sum(piece => {
    is_own = trace.calls.get(piece.call)?.service == service
    if is_own and not is_known(trace.calls, piece.call) { piece.to - piece.from } else { 0 }
  })
}

// In terms of the blame that observers are shown: an estimate is at most its percentage of that,
// and with what's unknown it's still no more than the whole.
pub proof fn estimate_fits_in_blame(trace: Trace, speedup: Speedup) {
  spec pieces = plain_path(trace, 0, trace.total())
  spec queue = time_of(trace, pieces, speedup.service, :queue)
  spec work = time_of(trace, pieces, speedup.service, :work)
  claim if saving(trace, speedup) returns saved {
    saved * 100 <= (if speedup.cuts_queue { queue + work } else { work }) * speedup.percent
  }

  claim if saving(trace, speedup) returns saved {
    if unknown(trace, speedup.service) returns left_out { saved + left_out <= queue + work }
  }

  blame_by_parts(trace, pieces, speedup.service)
}
