// Ways for tests to make up a request's events.
import ./trace { Event, Happening, Outcome, Trace }
import ./wire { CallId }

// Reads events from a story such as "0 call 1 quote, 2 start 1, 3 cast 2 audit 1, 9 answer 1". Each
// has a time, a verb and a call's number. A call or a cast adds its service and its parent.
pub fn events_of(story: Str) -> List<Event> {
  var events = List<Event>()
  for part in story.split(',') {
    event = parse_event(part.words().list())
    if event.what is :ended(:answered) { events.push(Event { ..event, what: :replied }) }
    events.push(event)
  }

  events
}

pub fn trace_of(story: Str) -> Trace { trace.reconstruct(events_of(story)) }

fn parse_event(words: [Str]) -> Event {
  what: Happening = match words[1] {
    "call" | "cast" =>
      :sent(words[3], words.get(4).map(word => CallId(number(word))), words[1] == "call")
    "start" => :started
    "answer" => :ended(:answered)
    "late_reply" => :replied
    "timeout" => :ended(:failed(:timed_out))
    "leave" => :ended(:failed(:worker_left))
    "cancel" => :canceled
    else => panic("an unknown verb")
  }

  Event { at: number(words[0]), call: CallId(number(words[2])), what }
}

fn number(word: Str) -> Int { word.to_int() else panic("not a number") }

type Pick = Int where 0 <= it < 4
type Pause = Int where 0 <= it < 5

// Something that happens to one of the newest calls that it can happen to.
pub type Move = call | call_and_start | cast | start | answer | time_out | cancel
pub data Turn { pause: Pause, move: Move, pick: Pick }

data Story {
  events: List<Event> = [],
  now: Int = 0,
  queued: List<Int> = [],
  held: List<Int> = [],
  open: Set<Int> = Set(),
  call_count: Int = 0,
}

// Makes events that the relay could have seen. The request ends after the last turn.
pub fn random_events(turns: [Turn], is_answered: Bool) -> List<Event> {
  var story = Story {}
  story.send(none, true)
  story.now += 2
  story.start(0)
  for turn in turns {
    story.now += turn.pause
    story.play(turn)
  }

  story.now += 1
  if is_answered { story.reply(1) } else { story.end(1, :failed(:timed_out)) }
  story.events
}

fn Story.play(edit self, turn: Turn) {
  job_at = @held.size - 1 - turn.pick % @held.size
  (job, recent) = (@held[job_at], @call_count - turn.pick)
  match turn.move {
    :call | :cast => @send(CallId(job), turn.move is :call)
    :call_and_start => {
      @send(CallId(job), true)
      @start(@queued.size - 1)
    }
    :start => if not @queued.is_empty() { @start(turn.pick % @queued.size) }
    :answer => if job != 1 { @reply(@held.remove(job_at)) }
    :time_out => if recent > 1 { @end(recent, :failed(:timed_out)) }
    :cancel => if recent > 1 {
      @note(recent, :canceled)
      @end(recent, :failed(:canceled))
    }
  }
}

fn Story.send(edit self, parent: CallId?, wants_answer: Bool) {
  @call_count += 1
  @queued.push(@call_count)
  @open.add(@call_count)
  @note(@call_count, :sent("s{@call_count % 3}", parent, wants_answer))
}

fn Story.start(edit self, queued_at: Int) {
  call = @queued.remove(queued_at)
  @held.push(call)
  @note(call, :started)
}

fn Story.reply(edit self, call: Int) {
  @note(call, :replied)
  @end(call, :answered)
}

fn Story.end(edit self, call: Int, outcome: Outcome) {
  if not @open.has(call) { return }
  @open.swap_remove(call)
  @queued.retain(other => other != call)
  @note(call, :ended(outcome))
}

fn Story.note(edit self, call: Int, what: Happening) {
  @events.push(Event { at: @now, call: CallId(call), what })
}
