test "a stage depends only on which setbacks a peer has had, and not on their order" (
  setbacks: List<Setback>,
) {
  var stage = Stage.connected
  for setback in setbacks { stage = stage.after(setback) }
  expect (stage is :connected) == setbacks.is_empty()
  expect (stage is :closed) == setbacks.has(:close)
  expect stage.has_left == setbacks.any(setback => setback is not :failed_write)
  expect stage.has_hung_up == (setbacks.has(:hang_up) or setbacks.has(:close))
  expect stage.is_too_slow == (setbacks.has(:cut_off) and not setbacks.has(:close))
}
