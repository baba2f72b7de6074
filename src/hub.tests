test "an outbox that's never emptied overflows, and other gateways carry on" {
  var state = State {}
  slow = state.join()
  other = state.join()
  for _ in 0..max_outbox_size { state.handle(slow, :status) }
  expect not state.outboxes[slow].has_overflowed

  state.handle(slow, :status)
  state.handle(other, :status)
  expect state.outboxes[slow].has_overflowed
  expect state.outboxes[slow].messages.size == max_outbox_size
  expect state.outboxes[other].messages.size == 1
}
