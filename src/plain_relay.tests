// A slow, plain relay for tests to compare the real one with. It's written from README.md and
// NOTES.md, keeps every call in one list, and only limits the calls in a request.
import ./wire { Command, Order }

// Its number is its index plus one. Times are in microseconds.
pub data PlainCall {
  number: Int,
  request: Int,
  sender: Int,
  order: Order,
  sent: Int,
  started: Int? = none,
  holder: Int? = none,  // the worker, until it replies or leaves
  outcome: Text? = none,
  is_unwanted: Bool,
  end_of_wait: (Int, Text)? = none,  // when it or a call above it ended, and its outcome by then
}

fn PlainCall.deadline(self) -> Int { @sent + @order.timeout.micros() }

pub fn PlainCall.is_for(self, job: Int) -> Bool { @order.parent is some(id) and Int(id) == job }

// A job's use of a tag. It has no call to cancel if it was a cast, or was refused.
data TagUse { job: Int, tag: Text, call: Int? }

// A line that its peer hasn't read, and the job that it gives, if any.
data Line { text: Text, job: Int? }

data Worker { peer: Int, service: Text, slots: Int }

pub data PlainRelay {
  max_calls: Size,
  now: Int = 0,
  calls: List<PlainCall> = [],
  tag_uses: List<TagUse> = [],
  workers: List<Worker> = [],        // in the order of their turns
  retiring: Map<Int, Text> = Map(),  // those that have stopped taking turns, and their services
  gone: Set<Int> = Set(),
  outputs: Map<Int, List<Line>> = Map(),
}

// A job whose timeout has passed is left out, and no longer takes a slot.
pub fn PlainRelay.receive(edit self, peer: Int) -> Text {
  var text = ""
  while @outputs.swap_remove(peer) is some(lines) {
    for line in lines {
      if line.job is some(job) and @calls[job - 1].deadline() <= @now {
        if @holds(peer, job) { @free_slot(peer, job) }
        @start_jobs()
      } else {
        text.add(line.text)
      }
    }
  }

  text
}

pub fn PlainRelay.is_worker(self, peer: Int) -> Bool {
  @workers.any(worker => worker.peer == peer) or @retiring.has(peer)
}

// Whether the peer has to be told `bye retired`, and leave.
pub fn PlainRelay.has_retired(self, peer: Int) -> Bool {
  is_waiting =
    @calls.any(call => call.sender == peer and call.order.wants_answer and call.outcome is none)
  @retiring.has(peer) and not is_waiting and not @calls.any(call => call.holder == peer)
}

pub fn PlainRelay.slots_of(self, service: Str) -> Int {
  @workers.filter(worker => worker.service == service).sum(worker => worker.slots)
}

// The command mustn't be a mistake that would end the connection.
pub fn PlainRelay.send(edit self, peer: Int, command: Command) {
  match command {
    :serve(service, slots) => {
      @workers.push(Worker { peer, service, slots })
      @tell(peer, "serving {service}")
    }
    :call(order) => @call(peer, order)
    :reply(job, body) => @reply(peer, Int(job), body)
    :cancel(job, tag) => @cancel(peer, Int(job), tag)
    :retire => @retire(peer)
  }

  @start_jobs()
}

fn PlainRelay.retire(edit self, peer: Int) {
  if @workers.find_where(worker => worker.peer == peer) is some(at) {
    @retiring[peer] = @workers.remove(at).service
  }

  @tell(peer, "retiring {@retiring.get(peer) else panic("only a worker retires")}")
}

fn PlainRelay.call(edit self, peer: Int, order: Order) {
  number = @calls.size + 1
  var request = number, is_unwanted = not order.wants_answer
  if order.parent is some(job) {
    if not @holds(peer, Int(job)) { return @tell(peer, "refused {order.tag} unknown_job") }
    request = @calls[Int(job) - 1].request
    is_full = @calls.count(call => call.request == request) >= @max_calls
    call: Int? = if order.wants_answer and not is_full { number } else { none }
    @tag_uses.push(TagUse { job: Int(job), tag: order.tag, call })
    if is_full { return @tell(peer, "refused {order.tag} too_many_calls") }
    if @calls[Int(job) - 1].end_of_wait is not none { is_unwanted = true }
  }

  @calls.push(PlainCall { number, request, sender: peer, order, sent: @now, is_unwanted })
  if not order.wants_answer { @tell(peer, "accepted {order.tag}") }
}

fn PlainRelay.free_slot(edit self, peer: Int, job: Int) {
  if not @retiring.has(peer) {
    at = @workers.find_where(worker => worker.peer == peer) else panic("only a worker has jobs")
    if not @has_free_slot(@workers[at]) { @send_to_back(at) }
  }

  @calls[job - 1].holder = none
}

fn PlainRelay.reply(edit self, peer: Int, job: Int, body: Str) {
  @free_slot(peer, job)
  for call in @calls.filter(call => call.is_for(job) and call.outcome is none) {
    @do_without(call.number)
  }

  @end(job, "answered", body)
}

fn PlainRelay.cancel(edit self, peer: Int, job: Int, tag: Str) {
  if not @holds(peer, job) { return }
  number = @tag_uses.last_where(use => use.job == job and use.tag == tag)?.call else return
  @do_without(number)
  @end(number, "canceled")
}

// Nothing that happens after a request has ended changes what it waited for.
fn PlainRelay.do_without(edit self, number: Int) {
  request = @calls[number - 1].request
  if @calls[request - 1].outcome is none { @calls[number - 1].is_unwanted = true }
}

// The peer can still read what it had been told, but is told no more.
pub fn PlainRelay.leave(edit self, peer: Int) {
  _ = @gone.add(peer)
  @workers.retain(worker => worker.peer != peer)
  for call in @calls.filter(call => call.sender == peer and call.order.wants_answer) {
    @end(call.number, "caller_left")
  }

  for call in @calls.filter(call => call.holder == peer) {
    @calls[call.number - 1].holder = none
    @end(call.number, "worker_left")
  }
}

pub fn PlainRelay.wait(edit self, time: Duration) {
  @now += time.micros()
  for call in @calls.filter(call => call.deadline() <= @now).sorted_by(call => call.deadline()) {
    @end(call.number, "timed_out")
  }
}

fn PlainRelay.start_jobs(edit self) {
  for call in @calls.filter(call => call.started is none and call.outcome is none) {
    if call.deadline() <= @now { continue }
    at = @workers.find_where(
      worker => worker.service == call.order.service and @has_free_slot(worker)
    ) else continue
    @calls[call.number - 1].started = @now
    @calls[call.number - 1].holder = @workers[at].peer
    @tell(@workers[at].peer, "job {call.number} :{call.order.body}", call.number)
    @send_to_back(at)
  }
}

fn PlainRelay.end(edit self, number: Int, outcome: Str, answer: Str = "") {
  call = copy @calls[number - 1]
  if call.outcome is not none { return }
  @calls[number - 1].outcome = outcome
  @stop_waiting(number, outcome)
  if not call.order.wants_answer { return }
  @tell(
    call.sender,
    if outcome == "answered" {
      "answer {call.order.tag} {call.request} :{answer}"
    } else {
      "failed {call.order.tag} {call.request} {outcome}"
    },
  )
}

fn PlainRelay.stop_waiting(edit self, number: Int, outcome: Str) {
  if @calls[number - 1].end_of_wait is not none { return }
  @calls[number - 1].end_of_wait = (@now, outcome)
  for call in @calls.filter(call => call.is_for(number)) {
    @stop_waiting(call.number, "unfinished")
  }
}

// Whether every caller waited, from the request down to this call.
pub fn PlainRelay.was_waited_for(self, call: PlainCall) -> Bool {
  if call.is_unwanted { return false }
  job = call.order.parent else return true
  @was_waited_for(@calls[Int(job) - 1])
}

// The call that a running request is held up by, going down from this one.
pub fn PlainRelay.hold_up(self, call: PlainCall) -> PlainCall {
  next = @calls.first_where(
    made => made.is_for(call.number) and made.outcome is none and @was_waited_for(made)
  ) else return call
  @hold_up(next)
}

// Has the call time out now, ahead of its deadline.
pub fn PlainRelay.time_out(edit self, number: Int) { @end(number, "timed_out") }

fn PlainRelay.holds(self, peer: Int, job: Int) -> Bool { @calls.get(job - 1)?.holder == peer }

fn PlainRelay.has_free_slot(self, worker: Worker) -> Bool {
  @calls.count(call => call.holder == worker.peer) < worker.slots
}

fn PlainRelay.send_to_back(edit self, at: Size) { @workers.push(@workers.remove(at)) }

fn PlainRelay.tell(edit self, peer: Int, line: Str, job: Int? = none) {
  if @gone.has(peer) { return }
  @outputs.get_or_insert(peer, []).push(Line { text: "{line}\n", job })
}
