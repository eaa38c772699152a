import ./agents

test "a drive that calls just after it's found to be overdue stays up" {
  var state = State.new()
  agents.take_inventory(edit state, "late", 0, Set())
  agents.take_inventory(edit state, "silent", 0, Set())
  now = Clock.monotonic()
  expect overdue_drives(edit state, now, 1m).is_empty()
  expect overdue_drives(edit state, now + 1m, 1m) == ["late", "silent"]

  expect agents.poll(edit state, "late").is_empty()
  expect not mark_down(edit state, "late") and state.is_up("late")
  expect mark_down(edit state, "silent") and not state.is_up("silent")
}
