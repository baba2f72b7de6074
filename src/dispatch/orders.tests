import tasks
import /src/fixtures { available, cancel, estimate, no_such_order, order, position, ready, updated }

// Makes it remember 499,999 canceled orders, whose ids are numbers.
fn Dispatch.fill_all_but_one_place(edit self) {
  route = fixtures.call("0", 0).route()
  ending = Ending { outcome: :canceled, route, remembered_from: Clock.monotonic() }
  @endings = Map.of(List.filled_by(499_999, n => n), n => (OrderId("{n}"), ending))
}

// ## Sending and canceling

test "a repeated order is still one call, which moves to the gateway that sent it last" {
  var dispatch = Dispatch()
  expect dispatch.ask(north, order("soup", 0)) == []
  expect dispatch.ask(north, order("soup", 0)) == []
  expect dispatch.ask(south, order("soup", 0)) == tell(north, unassigned("soup", :moved))
  expect dispatch.ask(south, cancel("soup")) == tell(south, unassigned("soup", :canceled))
}

test "sending an order again neither gives it a slack nor takes one away" {
  var dispatch = Dispatch()
  _ = dispatch.ask(north, order("soup", 0, ready_in: 600, slack: 120))
  _ = dispatch.ask(north, order("pie", 0, ready_in: 600))
  for courier in ["ann", "bo"] { _ = dispatch.ask(south, available(courier, 0)) }
  sender = each(north, west)
  _ = dispatch.ask(sender, order("soup", 0, ready_in: 600))
  _ = dispatch.ask(sender, order("pie", 0, ready_in: 600, slack: 120))
  expect dispatch.round_offers() is [Letter { message: :offer(offered), .. }]
    and offered.order == "pie"
}

test "a canceled order stays canceled, however it's asked about" {
  var dispatch = Dispatch()
  expect dispatch.ask(north, order("soup", 0)) == []
  expect dispatch.ask(north, cancel("soup")) == tell(north, unassigned("soup", :canceled))
  expect dispatch.ask(south, each(cancel("soup"), order("soup", 0)))
    == tell(south, unassigned("soup", :canceled))
  expect dispatch.orders.is_empty()
}

test "an unknown order can't be canceled" {
  var dispatch = Dispatch()
  expect dispatch.ask(north, cancel("soup")) == tell(north, no_such_order("soup"))
}

// ## Room

test "an order that finds no room can be sent again" {
  var dispatch = Dispatch()
  for n in 0..2_000 { expect dispatch.ask(north, order("{n}", 0)) == [] }
  expect dispatch.ask(north, order("soup", 0)) == tell(north, unassigned("soup", :full))
  _ = dispatch.ask(north, cancel("0"))
  expect dispatch.ask(north, order("soup", 0)) == []
}

test "open and remembered orders together fill the room, until some are forgotten" {
  var dispatch = Dispatch()
  dispatch.fill_all_but_one_place()
  expect dispatch.ask(north, order("soup", 0)) == []
  expect dispatch.ask(north, order("pie", 0)) == tell(north, unassigned("pie", :full))
  expect dispatch.ask(north, order("0", 0)) == tell(north, unassigned("0", :canceled))

  dispatch.forget_old_orders(Clock.monotonic() + 1h)
  expect dispatch.ask(north, order("pie", 0)) == []
}

test "a dropped order counts once among those that are known" {
  var dispatch = Dispatch()
  dispatch.fill_all_but_one_place()
  for _ in 0..2 {
    dispatch.drop_soup()
    expect dispatch.ask(south, order("pie", 0)) == tell(south, unassigned("pie", :full))
  }

  expect dispatch.ask(south, cancel("soup")) == tell(south, unassigned("soup", :canceled))
}

test "a dropped order holds no place among the open ones, and can be canceled if it finds none" {
  var dispatch = Dispatch()
  dispatch.drop_soup()
  for n in 0..2_000 { expect dispatch.ask(south, order("{n}", 0)) == [] }
  expect dispatch.ask(west, order("soup", 0)) == tell(west, unassigned("soup", :full))
  expect dispatch.ask(south, cancel("soup")) == tell(south, unassigned("soup", :canceled))
}

// ## New times

test "a kitchen's new time counts from now, and outlasts a repeated order" {
  var dispatch = Dispatch()
  roast = order("roast", 0, ready_in: 600)
  _ = dispatch.ask(north, roast)
  _ = tasks.sleep(100s)
  (ready_in, left) = each((Seconds(0), 0), (Seconds(50), 40), (Seconds(86_400), 86_390))
  expect dispatch.ask(west, ready("roast", ready_in)) == []
  _ = tasks.sleep(10s)
  expect dispatch.ask(north, roast) == []
  _ = dispatch.ask(south, available("ann", 0))
  expect dispatch.round_offers() is [Letter { message: :offer(offered), .. }]
    and offered.ready_in == left
}

test "food that's ready sooner times out sooner" {
  var dispatch = Dispatch()
  _ = dispatch.ask(north, order("soup", 0, ready_in: 600, timeout: 60, slack: 120))
  ready_in = Seconds(each(0, 30))
  _ = dispatch.ask(south, ready("soup", ready_in))
  deadline = Clock.monotonic() + (ready_in + 60) * 1s
  expect dispatch.expire(deadline - 1us) == []
  expect dispatch.expire(deadline) == tell(north, unassigned("soup", :timed_out))
}

test "a delay saves a call whose time is up, if it has yet to be finished" {
  var dispatch = Dispatch()
  _ = dispatch.ask(north, order("soup", 0, timeout: 60, slack: 120))
  _ = tasks.sleep(60s)
  expect dispatch.ask(south, ready("soup", 100)) == []
  expect dispatch.expire(Clock.monotonic()) == []
}

test "an order that's put off every day for a year is still offered" {
  var dispatch = Dispatch()
  _ = dispatch.ask(north, order("soup", 0, ready_in: 86_400, slack: 120))
  _ = dispatch.ask(south, available("ann", 0))
  for _ in 0..365 {
    _ = tasks.sleep(24h)
    expect dispatch.expire(Clock.monotonic()) == []
    expect dispatch.ask(north, ready("soup", 86_400)) == []
  }

  _ = tasks.sleep(24h)
  expect dispatch.round_offers() == tell(south, fixtures.offer("soup", 0, "ann"))
}

test "an updated offer expires when it would have" {
  var dispatch = soup_offered_to_ann()
  _ = tasks.sleep(19s)
  expect dispatch.ask(west, ready("soup", 600)) == tell(south, updated("soup", "ann", 600))
  expect dispatch.expire(Clock.monotonic() + 1s) == tell(south, withdrawn("soup", "ann", :expired))
}

test "an offer whose time is up is neither updated nor delayed, and doesn't come back" {
  var dispatch = soup_offered_to_ann(slack: 120)
  _ = tasks.sleep(20s)
  expect dispatch.ask(north, ready("soup", Seconds(each(100, 600)))) == []
  expect dispatch.expire(Clock.monotonic()) == tell(south, withdrawn("soup", "ann", :expired))
  _ = dispatch.ask(north, ready("soup", 0))
  expect dispatch.round_offers() == []
}

test "moving closer withdraws no offer, but the kitchen's next word goes by it" {
  var dispatch = soup_offered_to_ann(ready_in: 220, slack: 120)
  expect dispatch.ask(south, each(position("ann", 0), available("ann", 0))) == []
  expect dispatch.ask(north, ready("soup", 121)) == tell(south, withdrawn("soup", "ann", :delayed))
}

test "an offer to a distant courier stands, even with over 1,200 s to cook" {
  var dispatch = soup_offered_to_ann(slack: 120)
  _ = dispatch.ask(south, position("ann", 10_000))
  expect dispatch.ask(north, ready("soup", 2_120)) == tell(south, updated("soup", "ann", 2_120))
  expect dispatch.estimates_at(Clock.monotonic()) == tell(north, estimate("soup", 2_220))
}
