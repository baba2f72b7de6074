import tasks
import /src/city { Coordinate }
import /src/fixtures { available, cancel, order, pick, picked, position, ready, refuse }

const declined = "the courier refused this order, or let its offer expire"
const would_stand = "the courier would stand at the kitchen for longer than the order's slack"

// West's pick is turned down for this reason, and changes nothing.
fn Dispatch.expect_not_picked(edit self, order: OrderId, courier: CourierId, detail: Str) {
  var after = copy self
  expect after.ask(west, pick(order, courier))
    == tell(west, not_picked(Match { order, courier }, detail))
  expect after == self
}

// South's Ann is deciding on soup, and north's Bo on pie.
fn both_deciding() -> Dispatch {
  var dispatch = soup_offered_to_ann()
  _ = dispatch.ask(north, order("pie", 0, timeout: 10, slack: 120))
  _ = dispatch.ask(north, available("bo", 0))
  expect dispatch.round_offers() == tell(north, fixtures.offer("pie", 0, "bo"))
  dispatch
}

// ## Picks that are made

test "a pick is good for one offer" {
  var dispatch = Dispatch()
  _ = dispatch.ask(north, order("soup", 0, slack: 120))
  _ = dispatch.ask(south, available("ann", 500))
  _ = dispatch.ask(south, available("bo", 2000))
  _ = dispatch.ask(west, pick("soup", "bo"))
  expect dispatch.round_offers() == []
  (ending, reason) = match each(0..3) {
    0 => (dispatch.expire(Clock.monotonic() + 20s), WithdrawnReason.expired)
    1 => (dispatch.ask(west, available("bo", 2000)), WithdrawnReason.moved)
    else => (dispatch.ask(north, ready("soup", 600)), WithdrawnReason.delayed)
  }

  expect ending == tell(south, withdrawn("soup", "bo", reason))
  _ = dispatch.ask(north, ready("soup", 0))
  expect dispatch.round_offers() == tell(south, fixtures.offer("soup", 0, "ann"))
}

// With the farther place, the order has too long left to cook to be in a round.
test "a picked courier may stand for exactly the slack, and no longer" {
  var dispatch = Dispatch()
  (x, ready_in) = each((Coordinate(500), Seconds(220)), (Coordinate(10_000), Seconds(2_120)))
  _ = dispatch.ask(north, order("soup", 0, ready_in: ready_in + 1, slack: 120))
  _ = dispatch.ask(south, available("ann", x))
  dispatch.expect_not_picked("soup", "ann", would_stand)
  _ = tasks.sleep(1ms)
  expect dispatch.ask(west, pick("soup", "ann"))
    == tell(south, fixtures.offer("soup", 0, "ann", ready_in)) + tell(west, picked("soup", "ann"))
}

test "a courier who is still deciding is picked, even if no new offer could be made" {
  var dispatch = Dispatch()
  (ready_in, timeout) = each((Seconds(0), Seconds(10)), (Seconds(220), Seconds(1_800)))
  _ = dispatch.ask(north, order("soup", 0, ready_in: ready_in, timeout: timeout, slack: 120))
  _ = dispatch.ask(south, available("ann", 500))
  expect dispatch.round_offers().size == 1
  _ = dispatch.ask(south, position("ann", 0))
  _ = tasks.sleep(15s)
  var after = copy dispatch
  expect after.ask(west, pick("soup", "ann")) == tell(west, picked("soup", "ann"))
  expect after == dispatch
}

test "an offer is overruled until the instant that it expires, and from then has been declined" {
  var dispatch = both_deciding()
  (elapsed, reason) = each((20s - 1us, WithdrawnReason.overruled), (20s, WithdrawnReason.expired))
  expect dispatch.handle(west, pick("soup", "bo"), Clock.monotonic() + elapsed, 20s)
    == tell(south, withdrawn("soup", "ann", reason))
      + tell(north, withdrawn("pie", "bo", reason))
      + tell(north, fixtures.offer("soup", 0, "bo"))
      + tell(west, picked("soup", "bo"))

  for (order, courier) in [("soup", "ann"), ("pie", "bo")] {
    expect dispatch.orders[order].is_declined_by(courier) == (reason is :expired)
  }
}

test "an order whose timeout is up times out once its courier is picked for another" {
  var dispatch = both_deciding()
  _ = tasks.sleep(15s)
  expect dispatch.expire(Clock.monotonic()) == []
  _ = dispatch.ask(west, pick("soup", "bo"))
  expect dispatch.expire(Clock.monotonic()) == tell(north, unassigned("pie", :timed_out))
}

// ## Picks that are turned down

test "a dispatcher is told why an order isn't open" {
  var dispatch = Dispatch()
  dispatch.drop_soup()
  _ = dispatch.ask(south, available("ann", 0))
  _ = dispatch.ask(north, order("pie", 0, timeout: 0, slack: 120))
  _ = dispatch.ask(north, order("tea", 0))
  _ = dispatch.ask(north, cancel("tea"))
  dispatch.expect_not_picked("pie", "ann", "the order's timeout is up")
  _ = dispatch.expire(Clock.monotonic())
  dispatch.expect_not_picked("pie", "ann", "the order has timed out")
  dispatch.expect_not_picked("tea", "ann", "the order was canceled")
  dispatch.expect_not_picked("soup", "ann", "the order was dropped with its connection")
  dispatch.expect_not_picked("stew", "ann", "the order isn't known")
}

test "a pick doesn't bring back a job that was refused or let expire" {
  var dispatch = soup_offered_to_ann()
  _ = match each(0..2) {
    0 => dispatch.ask(south, refuse("soup", "ann"))
    else => dispatch.expire(Clock.monotonic() + 20s)
  }

  dispatch.expect_not_picked("soup", "ann", declined)
}

test "a pick doesn't renew an offer whose time is up" {
  var dispatch = soup_offered_to_ann()
  _ = tasks.sleep(20s)
  dispatch.expect_not_picked("soup", "ann", declined)
}

test "a pick that's turned down overrules nobody" {
  var dispatch = both_deciding()
  _ = dispatch.ask(north, order("roast", 0, ready_in: 600, slack: 120))
  _ = dispatch.ask(south, refuse("soup", "ann"))
  _ = dispatch.ask(west, pick("soup", "bo"))
  expect dispatch.round_offers() == tell(south, fixtures.offer("pie", 0, "ann"))
  dispatch.expect_not_picked("soup", "ann", declined)
  dispatch.expect_not_picked("roast", "bo", would_stand)
}
