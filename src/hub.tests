import ./round
import ./fixtures {
  available, estimate, offer, order, pick, picked, ready, refuse, timed_order, withdrawn,
}

// Holds a round, and handles these requests while it's being solved.
fn State.hold_round(edit self, from: GatewayId, meanwhile: [Request] = []) {
  began = Clock.monotonic()
  matches = round.plan(@begin_round())
  for request in meanwhile { @handle(from, request, 20s) }
  @end_round(matches, began, 20s)
}

test "a delay that's read while a round is solved holds the order, which keeps its refusals" {
  var state = new()
  north = state.join()
  for request in [timed_order("soup", 0), available("ann", 500), available("bo", 50)] {
    state.handle(north, request, 20s)
  }

  state.hold_round(north)
  state.handle(north, refuse("soup", "bo"), 20s)
  expect state.take_outbox(north)?.messages
    == [offer("soup", 0, "bo"), estimate("soup", 110), withdrawn("soup", "bo", :refused)]

  state.hold_round(north, meanwhile: [ready("soup", 600)])
  expect state.take_outbox(north)?.messages == [estimate("soup", 700)]

  state.handle(north, ready("soup", 0), 20s)
  state.hold_round(north)
  expect state.take_outbox(north)?.messages == [offer("soup", 0, "ann"), estimate("soup", 200)]
}

test "a pick that's read while a round is solved stands, and that round makes no offer" {
  var state = new()
  north = state.join()
  south = state.join()
  for request in [order("soup", 0), available("ann", 500), available("bo", 2000)] {
    state.handle(north, request, 20s)
  }

  state.hold_round(south, meanwhile: [pick("soup", "bo")])
  expect state.take_outbox(south)?.messages == [picked("soup", "bo")]
  expect state.take_outbox(north)?.messages == [offer("soup", 0, "bo"), estimate("soup", 500)]
}

test "a round offers nothing to a courier who was picked, or refused a pick, while it was solved" {
  var state = new()
  north = state.join()
  south = state.join()
  for request in [order("soup", 0), order("pie", 9000), available("ann", 500)] {
    state.handle(north, request, 20s)
  }

  if each(false, true) {
    state.hold_round(south, meanwhile: [pick("pie", "ann")])
    expect state.take_outbox(north)?.messages == [offer("pie", 9000, "ann"), estimate("pie", 1800)]
  } else {
    state.hold_round(south, meanwhile: [pick("soup", "ann"), refuse("soup", "ann")])
    expect state.take_outbox(north)?.messages
      == [offer("soup", 0, "ann"), withdrawn("soup", "ann", :refused)]
  }
}

test "an outbox that's never emptied overflows, and other gateways carry on" {
  var state = new()
  slow = state.join()
  other = state.join()
  for _ in 0..50_000 { state.handle(slow, :status, 20s) }
  expect not state.outboxes[slow].has_overflowed

  state.handle(slow, :status, 20s)
  state.handle(other, :status, 20s)
  expect state.outboxes[slow].has_overflowed
  expect state.outboxes[slow].messages.size == 50_000
  expect state.outboxes[other].messages.size == 1
}
