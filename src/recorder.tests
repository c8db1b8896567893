const start = MonotonicTime.distant_past()

fn Recorder.record(edit self, number: Int, total: Duration, nested_calls: Int = 0) {
  id = CallId(number)
  @begin(id, start)
  @note(id, id, :sent("quote", none, true), start)
  @note(id, id, :started, start)
  for call in 1..=nested_calls {
    @note(id, CallId(number + call), :sent("audit", id, false), start)
  }

  @note(id, id, :ended(:answered), start + total)
  var tx = Tx.for_test()
  @finish(edit tx, id, start + total)
}

fn Recorder.has(self, number: Int) -> Bool { @find(CallId(number)) is not none }

test "only requests that are slow enough are kept" {
  var recorder = Recorder(5ms)
  recorder.record(1, 4999us)
  recorder.record(2, 5ms)
  expect not recorder.has(1) and recorder.has(2) and recorder.open.is_empty()
}

test "the oldest requests are dropped when there are too many" {
  var recorder = Recorder(0s)
  for number in 1..=10_001 { recorder.record(number, 1ms) }
  expect not recorder.has(1) and recorder.has(2) and recorder.has(10_001)
}

test "the oldest requests are dropped when they hold too many calls" {
  var recorder = Recorder(0s)
  for number in 0..=20 { recorder.record(number * 10_000, 1ms, nested_calls: 9999) }
  expect not recorder.has(0) and recorder.has(10_000) and recorder.has(200_000)
}

test "a page counts what was dropped before it, and leaves out fast requests" {
  var recorder = Recorder(0s)
  for number in 0..10_003 { recorder.record(number, number * 1ms) }
  page = recorder.page(1, 6, 4ms)
  expect page.missed == 2 and page.requests.map(request => Int(request.id)) == [4, 5]
  expect page.next == 6
  expect recorder.page(0, 2, 0s).requests.is_empty() and recorder.page(0, 2, 0s).next == 3
  expect recorder.page(3, recorder.next_number(), 0s).next == 3 + max_page_size
}

test "without room, requests are dropped oldest first, and then new ones count as missed" {
  var recorder = Recorder(0s)
  for number in 0..2 { recorder.record(number, 1ms) }
  expect recorder.adjust_to(false)
  expect not recorder.has(0) and recorder.has(1)

  while recorder.adjust_to(false) {}
  recorder.record(2, 1ms)
  expect not recorder.adjust_to(true)
  recorder.record(3, 1ms)
  page = recorder.page(0, recorder.next_number(), 0s)
  expect page.missed == 3 and page.requests.map(request => Int(request.id)) == [3]
}
