import ./round
import ./fixtures { available, estimate, offer, ready, refuse, timed_order, withdrawn }

// Holds a round, and handles these requests while it's being solved.
fn State.hold_round(edit self, from: GatewayId, meanwhile: [Request] = []) {
  began = Clock.monotonic()
  matches = round.plan(@begin_round())
  for request in meanwhile { @handle(from, request) }
  @end_round(matches, began, 20s)
}

test "a delay that's read while a round is solved holds the order, which keeps its refusals" {
  var state = new()
  north = state.join()
  for request in [timed_order("soup", 0), available("ann", 500), available("bo", 50)] {
    state.handle(north, request)
  }

  state.hold_round(north)
  state.handle(north, refuse("soup", "bo"))
  expect state.take_outbox(north)?.messages
    == [offer("soup", 0, "bo"), estimate("soup", 110), withdrawn("soup", "bo", :refused)]

  state.hold_round(north, meanwhile: [ready("soup", 600)])
  expect state.take_outbox(north)?.messages == [estimate("soup", 700)]

  state.handle(north, ready("soup", 0))
  state.hold_round(north)
  expect state.take_outbox(north)?.messages == [offer("soup", 0, "ann"), estimate("soup", 200)]
}

test "an outbox that's never emptied overflows, and other gateways carry on" {
  var state = new()
  slow = state.join()
  other = state.join()
  for _ in 0..50_000 { state.handle(slow, :status) }
  expect not state.outboxes[slow].has_overflowed

  state.handle(slow, :status)
  state.handle(other, :status)
  expect state.outboxes[slow].has_overflowed
  expect state.outboxes[slow].messages.size == 50_000
  expect state.outboxes[other].messages.size == 1
}
