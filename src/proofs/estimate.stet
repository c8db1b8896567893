// Why an estimate is never more than the cut of the service's blame: at each mark, a job is ahead
// by no more than the cut of the critical path that leads there.
part of estimate

// Whether these are the job's marks, in order.
spec fn are_marks_of(calls: [Call], job: Int, marks: [Mark]) -> Bool {
  has_marks(calls, job, marks, calls.size) and are_sorted(marks)
}

// The same for the first `count` calls, in any order.
spec fn has_marks(calls: [Call], job: Int, marks: [Mark], count: Int) -> Bool {
  require count <= calls.size

  (every mark in marks { is_mark_of(calls, job, mark) }) and every index in 1..count {
    if held_up(calls[index], job) {
      marks.has(Mark { at: calls[index].ended, call: index, is_end: true })
    }
  }
}

spec fn is_mark_of(calls: [Call], job: Int, mark: Mark) -> Bool {
  call = calls.get(mark.call) else return false
  mark.call > 0
    and call.parent == job
    and call.wait is :waited
    and mark.at == if mark.is_end { call.ended } else { call.sent }
}

spec fn are_sorted(marks: [Mark]) -> Bool {
  every a in 0..marks.size {
    every b in a..marks.size {
      marks[a].at < marks[b].at or (marks[a].at == marks[b].at and marks[a].call <= marks[b].call)
    }
  }
}

// Whether the first `count` marks include the last answer that the job had by this moment.
spec fn has_last_answer(calls: [Call], job: Int, marks: [Mark], count: Int, until: Int) -> Bool {
  require count <= marks.size

  last = last_answer(calls, job, until, calls.size) else return true
  any at in 0..count { marks[at].call == last and marks[at].is_end }
}

// The limit is made of the same parts as the path.
proof fn limit_by_parts(trace: Trace, speedup: Speedup, job: Size, until: Micros) {
  require job < trace.calls.size and trace.calls[job].started <= until

  spec call = trace.calls[job]
  spec is_cut = call.service == speedup.service and is_known(trace.calls, job)
  spec percent = if is_cut { speedup.percent } else { 0 }
  claim limit(trace, speedup, job, until)
    == match last_answer(trace.calls, job, until, trace.calls.size) {
      some(last) => limit(trace, speedup, job, trace.calls[last].sent)
        + limit(trace, speedup, last, trace.calls[last].ended)
        + (until - trace.calls[last].ended) * percent
      none => (if speedup.cuts_queue { (call.started - call.sent) * percent } else { 0 })
        + (until - call.started) * percent
    }

  if last_answer(trace.calls, job, until, trace.calls.size) is some(index) {
    last = trace.calls[index]
    (earlier, inner) = (plain_path(trace, job, last.sent), plain_path(trace, index, last.ended))
    work = Piece { call: job, phase: :work, from: last.ended, to: until }
    cuts_add_up(trace, speedup, earlier, inner)
    cuts_add_up(trace, speedup, earlier + inner, unless_empty(work))
    cut_of_one(trace, speedup, work)
  } else {
    queue = Piece { call: job, phase: :queue, from: call.sent, to: call.started }
    work = Piece { call: job, phase: :work, from: call.started, to: until }
    cuts_add_up(trace, speedup, unless_empty(queue), unless_empty(work))
  }
}

proof fn cuts_add_up(trace: Trace, speedup: Speedup, first: [Piece], second: [Piece]) {
  claim cut_of(trace, speedup, first + second)
    == cut_of(trace, speedup, first) + cut_of(trace, speedup, second)
}

proof fn cut_of_one(trace: Trace, speedup: Speedup, piece: Piece) {
  require piece.call < trace.calls.size and piece.from <= piece.to

  spec is_cut = trace.calls[piece.call].service == speedup.service
    and is_known(trace.calls, piece.call)
    and (piece.phase is :work or speedup.cuts_queue)
  claim cut_of(trace, speedup, unless_empty(piece))
    == if is_cut { (piece.to - piece.from) * speedup.percent } else { 0 }
}

proof fn blame_by_parts(trace: Trace, pieces: [Piece], service: Text) {
  require every piece in pieces { piece.from < piece.to }

  spec queue = known_time(trace, pieces, service, :queue)
  spec work = known_time(trace, pieces, service, :work)
  claim 0 <= queue <= time_of(trace, pieces, service, :queue)
  claim 0 <= work <= time_of(trace, pieces, service, :work)
  claim queue + work + unknown_time(trace, pieces, service)
    == time_of(trace, pieces, service, :queue) + time_of(trace, pieces, service, :work)
}

proof fn limit_is_never_negative(trace: Trace, speedup: Speedup, job: Size, until: Micros) {
  claim limit(trace, speedup, job, until) >= 0
}

proof fn sent_in_order(trace: Trace, earlier: Size, later: Size) {
  require earlier < trace.calls.size and later < trace.calls.size
  claim if earlier <= later { trace.calls[earlier].sent <= trace.calls[later].sent }
}

spec fn are_within_limits(trace: Trace, speedup: Speedup, savings: [Int]) -> Bool {
  savings.size == trace.calls.size and every index, call in trace.calls {
    0 <= savings[index] * 100 <= limit(trace, speedup, index, call.ended)
  }
}
