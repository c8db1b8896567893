// Routes calls to workers, and their answers back. Nothing here waits: what a peer has to be told
// goes in its outbox, which its own connection sends.
//
// A change needs memory for all that it touches, and has to work when there's little left. So each
// one ends at most one call, and a queued body is shared and not copied on its way to a worker.
//
// This file has the state and the routing, and its parts have the rest.
import shared_state { KeyQueue, PriorityQueue, Queue, SharedState, Table, Tx, Visitor }
import tasks
import ./recorder { Recorder }
import ./stage { Setback, Stage }
import ./tally { Tallies }
import ./trace { Happening, Outcome }
import ./wire { Body, CallId, Command, Failure, Message, Misuse, Name, Order, Refusal, Slots }

part deadlines, departures, outboxes, promises

// These keep one runaway request or dead service from taking all the memory.
const max_calls_per_request = 10_000
const max_waiting_calls = 10_000   // for each service
const max_waiting_size = 64 << 20  // of those calls' bodies

const growth_per_call = 256  // in bytes, measured with some to spare

// Is woken when a peer is leaving, or there's a deadline that comes before all the others.
pub const chore_added = tasks.Notify.new()

pub shared port Shared = SharedState<Relay>

pub type PeerId = distinct Int

// One connection. Any peer may make calls, and one that has a post is a worker too.
data Peer {
  stage: Stage = :connected,
  outbox: Queue<Message> = Queue(),
  unsent_size: Size = 0,
  backlog: Size = 0,                     // the part of that which isn't jobs
  behind_since: MonotonicTime? = none,   // set by `check_backlogs`, until it takes some output
  calls: KeyQueue<CallId> = KeyQueue(),  // those whose answers it's waiting for
  post: Post? = none,
  jobs: KeyQueue<CallId> = KeyQueue(),
}

// A worker that's retiring keeps its jobs, but its service no longer has its slots.
data Post { service: Name, slots: Slots, is_retiring: Bool = false }

// Between changes, at least one of the two queues is empty.
data Service {
  waiting: KeyQueue<CallId> = KeyQueue(),
  waiting_size: Size = 0,
  free_workers: KeyQueue<PeerId> = KeyQueue(),
  weeded_at: Int = 0,  // the `departure_count` when `weed_queue` last went through it
}

fn Service.has_room_for(self, body: Body) -> Bool {
  @waiting.size() < max_waiting_calls and @waiting_size + body.size <= max_waiting_size
}

fn Service.enqueue(edit self, id: CallId, body: Body) {
  @waiting.push_back(id)
  @waiting_size += body.size
}

fn Service.dequeue(edit self, id: CallId, body: Body) {
  @waiting.remove(id)
  @waiting_size -= body.size
}

// A call that hasn't ended. It has its body until a worker takes it. One that no worker may take
// any more can leave its service's queue before it ends.
data Call {
  request: CallId,  // the outermost call of those that led to this one
  service: Name,
  caller: Caller?,  // none for a cast
  deadline: MonotonicTime,
  body: Frozen<Body>?,
}

data Caller { peer: PeerId, tag: Name }

// A call that a worker holds. It takes a slot until the worker replies, even if the call has ended.
data Job {
  request: CallId,
  worker: PeerId,
  calls_made: Table<Name, CallId> = Table(),  // the latest with each tag, so it can be canceled
}

type Ending = answered(Body) | failed(Failure)

fn Ending.outcome(self) -> Outcome {
  match self {
    :answered(_) => :answered
    :failed(reason) => :failed(reason)
  }
}

pub type Relay {
  pub readonly recorder: Recorder,
  max_calls: Size = max_calls_per_request,  // Tests lower it.
  peers: Table<PeerId, Peer> = Table(),
  services: Table<Text, Service> = Table(),
  slots: Table<Text, Size> = Table(),  // for each service that has workers, over all of them
  calls: Table<CallId, Call> = Table(),
  jobs: Table<CallId, Job> = Table(),
  tallies: Tallies = Tallies(),  // held by each row of those two
  deadlines: PriorityQueue<(MonotonicTime, CallId)> = PriorityQueue(),  // some of ended calls too
  leavers: KeyQueue<PeerId> = KeyQueue(),  // those that have left with calls or jobs still open
  departure_count: Int = 0,
  peer_count: Int = 0,
  call_count: Int = 0,
  history: ProofOnly<History> = proof_only(History { taken: SpecMap(), told: [] }),
}
  // Every change keeps the promises in promises.stet. `tell` is only a part of one, and
  // `visit_tables` is shared_state's housekeeping.
  claim every method except [tell, visit_tables] {
    if keeps_promises(old @history, old @calls, old @call_count) {
      keeps_promises(@history, @calls, @call_count) and @history.continues(old @history)
    }
  }

  claim every method except [tell, visit_tables] {
    if honors_retiring(old @history, old @peers, old @peer_count) {
      honors_retiring(@history, @peers, @peer_count)
    }
  }

fn Relay.new(keep_from: Duration) -> Relay {
  claim keeps_promises(result.history, result.calls, result.call_count)
  claim honors_retiring(result.history, result.peers, result.peer_count)

  Relay { recorder: Recorder(keep_from) }
}

pub fn new(keep_from: Duration) -> SharedState<Relay> {
  shared_state.new(Relay(keep_from), Relay.visit_tables)
}

fn Relay.visit_tables(edit self, edit visitor: Visitor) {
  @recorder.visit_tables(edit visitor)
  @peers.visit_with_rows(edit visitor, Peer.visit_tables)
  @services.visit_with_rows(edit visitor, Service.visit_tables)
  @slots.visit(edit visitor)
  @calls.visit(edit visitor)
  @jobs.visit_with_rows(edit visitor, Job.visit_tables)
  @tallies.visit_tables(edit visitor)
  @deadlines.visit(edit visitor)
  @leavers.visit(edit visitor)
}

fn Job.visit_tables(edit self, edit visitor: Visitor) { @calls_made.visit(edit visitor) }

fn Peer.visit_tables(edit self, edit visitor: Visitor) {
  @outbox.visit(edit visitor)
  @calls.visit(edit visitor)
  @jobs.visit(edit visitor)
}

fn Service.visit_tables(edit self, edit visitor: Visitor) {
  @waiting.visit(edit visitor)
  @free_workers.visit(edit visitor)
}

pub fn Relay.join(edit self) -> PeerId {
  @peer_count += 1
  @peers.put(PeerId(@peer_count), Peer {})
  PeerId(@peer_count)
}

pub fn Relay.slots_of(self, service: Str) -> Size { @slots.get(service) else 0 }

pub fn Relay.apply(edit self, edit tx: Tx, peer: PeerId, command: Command, now: MonotonicTime)
    fails Misuse {
  // An answer is the reply of the worker that holds that very call.
  claim before Relay.tell(_, _, _, message, about) {
    if message is :answer(_, _, answer) {
      command is :reply(job, body)
        and about == job
        and answer == body
        and (old @jobs).get(job)?.worker == peer
    }
  }

  match command {
    :serve(service, slots) => @serve(edit tx, peer, Post { service, slots }, now)
    :call(order) => {
      @weed_queue(edit tx, order, now)
      @call(edit tx, peer, order, now)
    }
    :reply(job, body) => @reply(edit tx, peer, job, body, now)
    :cancel(job, tag) => @cancel(edit tx, peer, job, tag, now)
    :retire => @retire(edit tx, peer)
  }
}

fn Relay.serve(edit self, edit tx: Tx, worker: PeerId, post: Post, now: MonotonicTime) {
  edit peer = @peers.at_to_edit(worker)
  if peer.post is not none { fail Misuse.already_serving }
  peer.post = post
  if peer.may_take_jobs() { @slots.get_or_insert(post.service, 0) += post.slots }
  @tell(edit tx, worker, :serving(post.service), proof_only(none))
  @offer_slot(edit tx, worker, now)
}

fn Relay.call(edit self, edit tx: Tx, peer: PeerId, order: Order, now: MonotonicTime) {
  // A call is either refused, and that's all, or taken under a new number.
  claim match (old self).refusal(peer, order) {
    some(reason) => @history == (old @history).with_message(peer, :refused(order.tag, reason), none)
    none => @call_count == old @call_count + 1
      and @history.taken == (old @history).with_call(CallId(@call_count), peer, order, now).taken
  }

  claim if (old self).refusal(peer, order) is none { Relay.refuse never called }

  // A call that's taken is noted under its job's request, just as it was ordered.
  claim if (old self).refusal(peer, order) is none {
    id = CallId(@call_count)
    request = if order.parent is some(job) { (old @jobs).get(job)?.request } else { id }
    has_noted(request, id, :sent(order.service, order.parent, order.wants_answer), now)
  }

  if @refusal(peer, order) is some(reason) { return @refuse(edit tx, peer, order, reason) }

  @call_count += 1
  id = CallId(@call_count)
  request = if order.parent is some(job) { @jobs.at(job).request } else { id }
  caller: Caller? = if order.wants_answer { Caller { peer, tag: order.tag } } else { none }
  deadline = now + order.timeout
  @add_deadline(edit tx, deadline, id)
  body = Frozen.of(order.body)
  @calls.put(id, Call { request, service: order.service, caller, deadline, body })
  @tallies.add_call(request)
  @history = proof_only(@history.with_call(id, peer, order, now))
  @forget_tag(peer, order)
  if order.wants_answer {
    @peers.at_to_edit(peer).calls.push_back(id)
    if order.parent is some(job) { @jobs.at_to_edit(job).calls_made.put(order.tag, id) }
  } else {
    @tell(edit tx, peer, :accepted(order.tag), proof_only(id))
  }

  // A cast that begins a request isn't recorded, since nobody is waiting for that request.
  if order.parent is none and order.wants_answer { @recorder.begin(id, now) }
  @recorder.note(request, id, :sent(order.service, order.parent, order.wants_answer), now)

  @services.get_or_insert(order.service, Service {}).enqueue(id, order.body)
  @dispatch(edit tx, order.service, now)
}

fn Relay.refusal(self, peer: PeerId, order: Order) -> Refusal? {
  if order.parent is some(parent) {
    if not @holds(peer, parent) { return :unknown_job }
    if @tallies.call_count(@jobs.at(parent).request) >= @max_calls { return :too_many_calls }
  }

  if (try @services.get(order.service)).has_room_for(order.body) { none } else { :queue_full }
}

pub fn Relay.refuse(edit self, edit tx: Tx, peer: PeerId, order: Order, reason: Refusal) {
  claim @history == (old @history).with_message(peer, :refused(order.tag, reason), none)

  @forget_tag(peer, order)
  @tell(edit tx, peer, :refused(order.tag, reason), proof_only(none))
}

// Whatever becomes of this order, a cancel with its tag no longer means the job's earlier call.
fn Relay.forget_tag(edit self, peer: PeerId, order: Order) {
  if order.parent is some(job) and @holds(peer, job) {
    @jobs.at_to_edit(job).calls_made.remove(order.tag)
  }
}

fn Relay.reply(
  edit self,
  edit tx: Tx,
  worker: PeerId,
  job: CallId,
  body: Body,
  now: MonotonicTime,
) {
  // Only a job's worker can reply to it, and that ends the call.
  claim fails == ((old @jobs).get(job)?.worker != worker)
  claim if succeeds { not @calls.has(job) }

  // If the call was still open, that's its outcome, even if the worker is retiring.
  claim if succeeds and (old @calls).get(job) is some(open) { has_told_answer(open, body) }

  // Even a reply that's too late is noted, since it shows what the job did without.
  claim if succeeds { has_noted((old @jobs).get(job)?.request, job, :replied, now) }

  // Ending the call may end its request's recording, so that has to come second.
  claim before Relay.end_call(_, _, _, _, _) { Recorder.note(what: :replied) called }

  if not @holds(worker, job) { fail Misuse.unknown_job }
  @recorder.note(@jobs.at(job).request, job, :replied, now)
  @remove_job(job)
  @end_call(edit tx, job, :answered(body), now)
  @offer_slot(edit tx, worker, now)
}

// Says that a job has no use for a call that it made. It does nothing if there's no such call,
// since that may have been refused.
fn Relay.cancel(
  edit self,
  edit tx: Tx,
  worker: PeerId,
  job: CallId,
  tag: Name,
  now: MonotonicTime,
) {
  // A cancel is noted even if the call, or the job's own, has already ended.
  claim if (old @jobs).get(job) is some(held) and held.worker == worker {
    if held.calls_made.get(tag) is some(made) { has_noted(held.request, made, :canceled, now) }
  }

  if not @holds(worker, job) { return }
  id = copy (@jobs.at(job).calls_made.get(tag) else return)
  @jobs.at_to_edit(job).calls_made.remove(tag)
  @recorder.note(@jobs.at(job).request, id, :canceled, now)
  @end_call(edit tx, id, :failed(:canceled), now)
}

fn Relay.holds(self, worker: PeerId, job: CallId) -> Bool { @jobs.get(job)?.worker == worker }

fn Relay.offer_slot(edit self, edit tx: Tx, worker: PeerId, now: MonotonicTime) {
  post = @peers.at(worker).post else panic("only a worker has slots")
  if not @peers.at(worker).may_take_jobs() { return }
  @services.get_or_insert(post.service, Service {}).free_workers.push_back(worker)
  @dispatch(edit tx, post.service, now)
}

// Gives the service's waiting calls to its free workers in turn, oldest call first. A service with
// neither is forgotten, or every name that was ever sent would stay in memory.
//
// A call that mayn't start is only taken out of the queue here, since there may be thousands.
fn Relay.dispatch(edit self, edit tx: Tx, name: Str, now: MonotonicTime) {
  // It neither takes a call nor ends one.
  claim identical(@history.taken, old @history.taken)
  claim every other: CallId { @calls.has(other) == (old @calls).has(other) }
  claim have_same_posts(@peers, old @peers)

  loop {
    service = @services.get(name) else return  // Its last worker may have just been cut off.
    match (service.waiting.first(), service.free_workers.first()) {
      (some(call), some(worker)) => if @may_start(call, now) {
        @services.at_to_edit(name).free_workers.remove(worker)
        @start_job(edit tx, call, worker, now)
      } else {
        @dequeue(call)
      }
      (none, none) => return @services.remove(name)
      else => return
    }
  }
}

fn Relay.may_start(self, id: CallId, now: MonotonicTime) -> Bool {
  call = @calls.at(id)
  now < call.deadline and not (call.caller is some(caller) and @stage_of(caller.peer).has_hung_up)
}

fn Relay.dequeue(edit self, id: CallId) {
  call = @calls.at(id)
  body = call.body else panic("a waiting call has its body")
  @services.at_to_edit(call.service).dequeue(id, body.value)
}

fn Relay.start_job(edit self, edit tx: Tx, id: CallId, worker: PeerId, now: MonotonicTime) {
  // No job begins after its timeout.
  proved require if @calls.get(id) is some(call) { now < call.deadline }
  claim has_noted((old @calls).get(id)?.request, id, :started, now)
  claim identical(@history.taken, old @history.taken)
  claim every other: CallId { @calls.has(other) == (old @calls).has(other) }
  claim have_same_posts(@peers, old @peers)

  body = @calls.at_to_edit(id).body.take() else panic("a waiting call has its body")
  @services.at_to_edit(@calls.at(id).service).dequeue(id, body.value)
  request = @calls.at(id).request
  @recorder.note(request, id, :started, now)
  @jobs.put(id, Job { request, worker })
  @tallies.hold(request)
  edit peer = @peers.at_to_edit(worker)
  peer.jobs.push_back(id)
  post = peer.post else panic("only a worker has slots")
  if post.is_retiring or peer.stage.has_left {
    panic("a worker that's going isn't among the free ones")
  }

  if peer.jobs.size() < post.slots {
    @services.at_to_edit(post.service).free_workers.push_back(worker)
  }

  @tell(edit tx, worker, :job(id, body, @calls.at(id).deadline), proof_only(none))
}

fn Relay.remove_job(edit self, id: CallId) {
  @tallies.release(@jobs.at(id).request)
  @peers.at_to_edit(@jobs.at(id).worker).jobs.remove(id)
  @jobs.remove(id)
}

// Every call ends here, and only its first ending counts. That's why it has exactly one outcome.
fn Relay.end_call(edit self, edit tx: Tx, id: CallId, ending: Ending, now: MonotonicTime) {
  claim not @calls.has(id)
  claim if (old @calls).get(id) is some(open) {
    has_noted(open.request, id, :ended(ending.outcome()), now)
  }

  claim if ending is :answered(body) and (old @calls).get(id) is some(open) {
    has_told_answer(open, body)
  }

  claim before Relay.tell(_, _, _, told, about) {
    if told is :answer(_, _, answer) { about == id and ending == :answered(answer) }
  }

  call = copy (@calls.get(id) else return)
  @calls.remove(id)
  @tallies.release(call.request)
  @recorder.note(call.request, id, :ended(ending.outcome()), now)
  if id == call.request { @recorder.finish(edit tx, id, now) }
  if call.caller is some(Caller { peer, tag }) {
    @peers.at_to_edit(peer).calls.remove(id)
    message: Message = match ending {
      :answered(body) => :answer(tag, call.request, body)
      :failed(reason) => :failed(tag, call.request, reason)
    }

    @tell(edit tx, peer, message, proof_only(id))
  }

  if call.body is some(body) and @services.get(call.service)?.waiting.has(id) == true {
    @services.at_to_edit(call.service).dequeue(id, body.value)
    @dispatch(edit tx, call.service, now)
  }
}

// How much more memory the relay could need if it took just one more call. The tables of open calls
// grow in jumps, and what becomes of a call can't be refused, but still has to be recorded.
pub fn Relay.next_growth(self) -> Int {
  growth_per_call * @calls.size() + @recorder.growth_to_come()
}

pub fn Relay.adjust_recorder(edit self, has_room: Bool) -> Bool { @recorder.adjust_to(has_room) }
