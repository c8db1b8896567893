import ./stories { Turn, random_events, trace_of }
import ./trace { Event, reconstruct }
import ./wire { CallId }

fn path_of(story: Str) -> Text {
  request = trace_of(story)
  critical_path(request)
    .map(piece => "{request.calls[piece.call].service} {piece.phase.name} {piece.length()}")
    .join(", ")
}

const begin = "0 call 1 quote, 0 start 1, 1 call 2 rates 1, 1 start 2"

test "queueing and work are separate pieces" {
  expect path_of("0 call 1 quote, 3 start 1, 10 answer 1") == "quote queue 3, quote work 7"
  expect path_of("0 call 1 quote, 9 timeout 1") == "quote queue 9"
  expect path_of("0 call 1 quote, 0 start 1, 0 answer 1") == ""
}

test "calls that follow each other are all on the path" {
  expect path_of("{begin}, 5 answer 2, 5 call 3 fraud 1, 7 start 3, 10 answer 3, 11 answer 1")
    == "quote work 1, rates work 4, fraud queue 2, fraud work 3, quote work 1"
}

test "of calls that overlap, the last to be answered is on the path, and in a tie the first sent" {
  both = "{begin}, 2 call 3 fraud 1, 2 start 3"
  expect path_of("{both}, 5 answer 2, 9 answer 3, 9 answer 1") == "quote work 2, fraud work 7"
  expect path_of("{both}, 9 answer 3, 9 answer 2, 9 answer 1") == "quote work 1, rates work 8"
}

test "the loser of a race gets no blame, whether it's left behind or canceled" {
  ending = each("9 answer 1", "7 answer 2, 8 cancel 2, 9 answer 1")
  expect path_of("{begin}, 2 call 3 cache 1, 2 start 3, 5 answer 3, {ending}")
    == "quote work 2, cache work 3, quote work 4"
}

test "a timeout is blamed on the call at the bottom that hung" {
  expect path_of("{begin}, 2 call 3 maps 2, 3 start 3, 50 timeout 1")
    == "quote work 1, rates work 1, maps queue 1, maps work 47"
}

test "a job that outlived a timeout, and replied without an answer, hadn't been waiting for it" {
  hung = "{begin}, 2 call 3 maps 2, 2 start 3, 2 call 4 tiles 3, 8 timeout 2"
  expect path_of("{hung}, 9 answer 3, 9 answer 1")
    == "quote work 1, rates work 1, maps work 6, quote work 1"
  expect path_of("{hung}, 9 late_reply 2, 9 answer 1") == "quote work 1, rates work 7, quote work 1"
}

// Says who is to blame for the microsecond that begins at `moment`, in a call that's open then.
fn plain_blame(calls: [Call], index: Size, moment: Int) -> (Size, Phase) {
  if moment < calls[index].started { return (index, :queue) }
  var until = calls[index].ended
  loop {
    var last: Size? = none
    for other, call in calls {
      if other == 0 or call.parent != index or call.wait is not :waited { continue }
      if call.sent == call.ended or call.ended > until { continue }
      if last is some(best) and calls[best].ended >= call.ended { continue }
      last = other
    }

    found = last else return (index, :work)
    if moment >= calls[found].ended { return (index, :work) }
    if moment >= calls[found].sent { return plain_blame(calls, found, moment) }
    until = calls[found].sent
  }
}

test "each moment is blamed as a plain search blames it" (turns: List<Turn>, is_answered: Bool) {
  request = reconstruct(random_events(turns, is_answered))
  expect critical_path(request)
      .flat_map(piece => List.filled(piece.length(), (piece.call, piece.phase)))
    == List.filled_by(request.total(), moment => plain_blame(request.calls, 0, moment))
}

// Goes by the events alone. It drops each call that was cast, canceled or still open when its
// caller replied, and all that was done for it.
fn without_unwanted_calls(events: [Event]) -> List<Event> {
  var unwanted = Set<CallId>()
  for event in events {
    :sent(_, some(parent), wants_answer) = event.what else continue
    is_left = events.first_where(
      other => (other.call == parent and other.what is :replied)
        or (other.call == event.call and other.what is :ended(_))
    )?.call == parent
    is_canceled = events.any(other => other.call == event.call and other.what is :canceled)
    if not wants_answer or is_canceled or is_left or unwanted.has(parent) {
      unwanted.add(event.call)
    }
  }

  events.filter(event => not unwanted.has(event.call))
}

fn blame_by_id(events: [Event]) -> List<(CallId, Phase, Int, Int)> {
  request = reconstruct(events)
  critical_path(request)
    .map(piece => (request.calls[piece.call].id, piece.phase, piece.from, piece.to))
}

test "a call that nobody waited for might as well not have been made" (
  turns: List<Turn>,
  is_answered: Bool,
) {
  events = random_events(turns, is_answered)
  expect blame_by_id(events) == blame_by_id(without_unwanted_calls(events))
}
