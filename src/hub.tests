test "an outbox that's never emptied overflows, and other gateways carry on" {
  var state = new()
  slow = state.join()
  other = state.join()
  for _ in 0..50_000 { state.handle(slow, :status) }
  expect not state.outboxes[slow].has_overflowed

  state.handle(slow, :status)
  state.handle(other, :status)
  expect state.outboxes[slow].has_overflowed
  expect state.outboxes[slow].messages.size == 50_000
  expect state.outboxes[other].messages.size == 1
}
