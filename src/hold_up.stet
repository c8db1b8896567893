// Finds where a running request is now: start at its own call, and keep going down to the
// first-sent call that's still open and waited for.
import ./path { Phase }
import ./trace { Event }
import ./wire { CallId, Name }

pub data HoldUp { call: CallId, service: Name, phase: Phase }

// A search goes through a request's events twice, in order: first with `note_end`, and then with
// `follow`. It keeps none of them, so it needs little memory even for the largest request.
pub type Search { ended: Set<CallId> = Set(), found: HoldUp? = none }

pub fn Search.new() -> Search { Search {} }

pub fn Search.note_end(edit self, event: Event) {
  if event.what is :ended(_) { @ended.add(event.call) }
}

// A cancel ends its call, and so does a reply. So if a call and its caller are both open, it's
// waited for unless it's a cast.
pub fn Search.follow(edit self, event: Event) {
  match event.what {
    :sent(service, parent, wants_answer) => {
      is_awaited = wants_answer and parent == @found?.call and not @ended.has(event.call)
      if parent is none or is_awaited {
        @found = HoldUp { call: event.call, service, phase: :queue }
      }
    }
    :started => if edit @found is some(found) and found.call == event.call { found.phase = :work }
    :replied | :ended(_) | :canceled => {}
  }
}

pub fn Search.hold_up(self) -> HoldUp { copy (@found else panic("a request has its own call")) }

pub fn find(events: [Event]) -> HoldUp {
  var search = Search()
  for event in events { search.note_end(event) }
  for event in events { search.follow(event) }
  search.hold_up()
}
