const start = MonotonicTime.distant_past()

with Held = Holdings()

test "a report comes out as it went in, and holds less memory with each part" {
  size = each(0, 1, part_size, part_size + 1, 3 * part_size)
  text = List.filled_by(size, at => u8(at % 251))
  ticket = Held.add_report(text, false, start)
  var taken = List<u8>()
  for done in 0..ticket.part_count {
    expect Held.unread_size(:all) == (ticket.part_count - done + 1) * part_size
    taken.append(Held.take_part(ticket.id, start) else panic("it was dropped"))
  }

  _ = take ticket
  expect taken == text and Held.unread_size(:all) == 0
}

test "the observer that's furthest behind goes first, even if it has just taken a part" {
  text = "x".repeat(20 * part_size)
  reading = Held.add_report(text, false, start)
  stalled = Held.add_report(text, false, start)
  short = Held.add_report("end\n", false, start)
  for part in 1..=9 { _ = Held.take_part(reading.id, start + part * part_time) }
  now = start + 1s
  _ = Held.take_part(stalled.id, now)

  expect Held.drop_slowest(:all, now - 500ms) and not Held.drop_slowest(:all, now - 500ms)
  expect Held.take_part(stalled.id, now) is none and Held.take_part(reading.id, now) is not none
  expect Held.drop_slowest(:all, now) and not Held.drop_slowest(:all, now)
  expect Held.take_part(reading.id, now) is none and Held.take_part(short.id, now) is not none
}

test "the reports that show running requests can be counted and dropped by themselves" {
  text = "x".repeat(2 * part_size)
  ended = Held.add_report(text, false, start)
  running = Held.add_report(text, true, start + 1s)
  expect Held.unread_size(:running) == 3 * part_size and Held.unread_size(:all) == 6 * part_size
  expect Held.drop_slowest(:running, start + 1s) and not Held.drop_slowest(:running, start + 1s)
  expect Held.take_part(running.id, start) is none and Held.take_part(ended.id, start) is not none
}
