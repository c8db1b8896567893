// Ways for tests to make up a request's events.
import ./trace { Event, Happening, Trace }
import ./wire { CallId }

// Reads events from a story such as "0 call 1 quote, 2 start 1, 3 cast 2 audit 1, 9 answer 1". Each
// has a time, a verb and a call's number. A call or a cast adds its service and its parent.
pub fn trace_of(story: Str) -> Trace {
  trace.reconstruct(story.split(',').map(event => parse_event(event.words().list())))
}

fn parse_event(words: [Str]) -> Event {
  what: Happening = match words[1] {
    "call" | "cast" =>
      :sent(words[3], words.get(4).map(word => CallId(number(word))), words[1] == "call")
    "start" => :started
    "answer" => :ended(:answered)
    "timeout" => :ended(:failed(:timed_out))
    "cancel" => :canceled
    else => panic("an unknown verb")
  }

  Event { at: number(words[0]), call: CallId(number(words[2])), what }
}

fn number(word: Str) -> Int { word.to_int() else panic("not a number") }
