import ./stories { trace_of }

// Describes each call but the request's own.
fn nested_calls(story: Str) -> List<Text> {
  trace_of(story).calls[1..].map(
    call => "{call.service} {call.sent}-{call.started}-{call.ended} {call.wait.name} {call.outcome.word()}"
  )
}

const begin = "0 call 1 quote, 1 start 1, 2 call 2 rates 1, 3 start 2"

test "calls nest under the jobs that prompted them" {
  story = "{begin}, 4 call 7 maps 2, 4 call 9 fraud 1, 5 answer 2, 8 answer 1"
  expect trace_of(story).calls.map(call => call.parent) == [0, 0, 1, 0]
  expect trace_of(story).total() == 8
}

test "a call is waited for if it ends before its caller replies, even in the same microsecond" {
  expect nested_calls("{begin}, 5 answer 2, 5 answer 1") == ["rates 2-3-5 waited answered"]
  expect nested_calls("{begin}, 5 timeout 2, 6 answer 1") == ["rates 2-3-5 waited timed_out"]
}

test "a call is left behind if its caller replies first, even in the same microsecond" {
  expect nested_calls("{begin}, 5 answer 1") == ["rates 2-3-5 left_behind unfinished"]
  expect nested_calls("{begin}, 4 call 3 maps 2, 4 start 3, 5 answer 2, 5 answer 3, 9 answer 1")
    == ["rates 2-3-5 waited answered", "maps 4-4-5 left_behind answered"]
}

test "nobody waits for a cast or a canceled call, even if it's answered in time" {
  expect nested_calls(
    "{begin}, 4 cast 3 audit 1, 4 start 3, 5 answer 3, 6 answer 2, 7 cancel 2, 9 answer 1"
  ) == ["rates 2-3-6 canceled answered", "audit 4-4-5 cast answered"]
}

test "when a call times out, the calls under it were waited for until then, but not later ones" {
  story = "{begin}, 4 call 3 maps 2, 5 start 3, 6 call 4 tiles 3, 7 timeout 2, "
    + "7 call 5 late 2, 8 start 4, 9 answer 4, 9 answer 3, 12 answer 1"
  expect nested_calls(story) == [
    "rates 2-3-7 waited timed_out",
    "maps 4-5-7 waited unfinished",
    "tiles 6-7-7 waited unfinished",
    "late 7-12-12 left_behind unfinished",
  ]
}

test "a call that's under a timeout is still left behind if its caller replies without it" {
  story = "{begin}, 4 call 3 maps 2, 5 start 3, 6 call 4 tiles 3, 7 timeout 2, 8 start 4, 9 answer 3, 12 answer 1"
  expect nested_calls(story)[2] == "tiles 6-8-12 left_behind unfinished"
}
