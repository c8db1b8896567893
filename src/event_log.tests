import ./wire { CallId }

test "a log has the events that were added, in order" (count: u8, from: u8) {
  events = List.filled_by(count, at => Event { at, call: CallId(1), what: :started })
  var log = EventLog()
  for event in events { log.add(event) }
  expect log.size() == count and log.get(count) is none
  expect log.part(min(from, count), count) == events[min(from, count)..]
}
