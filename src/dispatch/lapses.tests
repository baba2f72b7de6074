import tasks
import /src/fixtures { accept, available, cancel, no_such_order, on_a_job, order, ready, refuse }

// ## Lost connections

test "a refusal and a `ready` outlast any number of drops, and a passed time counts as 0" {
  var dispatch = soup_offered_to_ann()
  _ = dispatch.ask(south, refuse("soup", "ann"))
  (ready_in, left) = each((Seconds(900), 600), (Seconds(200), 0), (Seconds(0), 0))
  _ = dispatch.ask(south, ready("soup", ready_in))
  for _ in 0..3 {
    _ = dispatch.disconnect(north, Clock.monotonic())
    _ = tasks.sleep(100s)
    expect dispatch.ask(north, order("soup", 0, ready_in: 5_000, timeout: 60, slack: 1_200)) == []
  }

  _ = dispatch.ask(south, available("bo", 9_000))
  expect dispatch.round_offers() == tell(south, fixtures.offer("soup", 0, "bo", Seconds(left)))
  expect dispatch.orders["soup"].deadline == Clock.monotonic() + (left + 60) * 1s
}

// ## Timeouts

test "a call outlasts its timeout only while a courier is deciding" {
  var dispatch = Dispatch()
  _ = dispatch.ask(north, order("soup", 0, timeout: 5))
  _ = dispatch.ask(south, available("ann", 0))
  _ = dispatch.round_offers()
  expect dispatch.expire(Clock.monotonic() + 19s) == []
  expect dispatch.expire(Clock.monotonic() + 20s)
    == tell(south, withdrawn("soup", "ann", :expired)) + tell(north, unassigned("soup", :timed_out))
}

test "an order with slack and no time to spare lasts until the instant that it's cooked" {
  var dispatch = Dispatch()
  _ = dispatch.ask(north, order("soup", 0, ready_in: 600, timeout: 0, slack: 120))
  cooked = Clock.monotonic() + 600s
  expect dispatch.expire(cooked - 1us) == []
  expect dispatch.expire(cooked) == tell(north, unassigned("soup", :timed_out))
}

// ## Forgetting

test "an order is remembered for an hour" {
  var dispatch = soup_offered_to_ann()
  _ = dispatch.ask(north, cancel("soup"))
  dispatch.forget_old_orders(Clock.monotonic() + 3599s)
  expect dispatch.ask(north, order("soup", 0)) == tell(north, unassigned("soup", :canceled))
  dispatch.forget_old_orders(Clock.monotonic() + 3601s)
  expect dispatch.ask(north, order("soup", 0)) == []
}

test "a job is remembered for an hour" {
  var dispatch = soup_offered_to_ann()
  _ = dispatch.ask(south, accept("soup", "ann"))
  dispatch.forget_old_orders(Clock.monotonic() + 3599s)
  expect dispatch.ask(south, available("ann", 0)) == tell(south, on_a_job("ann", "soup"))
  dispatch.forget_old_orders(Clock.monotonic() + 3601s)
  expect dispatch.ask(south, available("ann", 0)) == []
}

test "a dropped order is remembered for an hour from its latest drop" {
  var dispatch = Dispatch()
  dispatch.drop_soup()
  _ = tasks.sleep(30m)
  dispatch.drop_soup()
  (elapsed, reply) = each((3599s, unassigned("soup", :canceled)), (3600s, no_such_order("soup")))
  _ = tasks.sleep(elapsed)
  dispatch.forget_old_orders(Clock.monotonic())
  expect dispatch.ask(south, cancel("soup")) == tell(south, reply)
}

test "a `ready` for a dropped order doesn't start its hour again" {
  var dispatch = Dispatch()
  dispatch.drop_soup()
  _ = tasks.sleep(59m)
  expect dispatch.ask(south, ready("soup", 7_200)) == []
  dispatch.forget_old_orders(Clock.monotonic() + 1m)
  expect dispatch.ask(south, ready("soup", 7_200)) == tell(south, no_such_order("soup"))
}
