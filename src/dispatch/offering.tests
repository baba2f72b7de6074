import tasks
import /src/fixtures {
  accept, assigned, available, cancel, confirmed, estimate, no_such_offer, order, refuse,
}

// ## What an offer says

test "an offer says how long the food has left to cook" {
  var dispatch = Dispatch()
  _ = dispatch.ask(north, order("roast", 0, ready_in: 600))
  _ = dispatch.ask(south, available("ann", 0))
  (elapsed, left) = each((0s, 600), (45s, 555), (600s, 0), (900s, 0))
  _ = tasks.sleep(elapsed)
  expect dispatch.round_offers() is [Letter { message: :offer(offered), .. }]
    and offered.ready_in == left
}

// ## Answers

test "only the courier who was asked can accept" {
  var dispatch = soup_offered_to_ann()
  _ = dispatch.ask(south, available("bo", 0))
  expect dispatch.ask(south, accept("soup", "bo")) == tell(south, no_such_offer("soup", "bo"))
  expect dispatch.round_offers() == []
}

test "an offer can be accepted until the instant that it expires" {
  var dispatch = soup_offered_to_ann()
  expiry = dispatch.offers.by_order["soup"].expires_at
  expect dispatch.handle(south, accept("soup", "ann"), expiry, 20s)
    == tell(south, no_such_offer("soup", "ann"))
  expect dispatch.expire(expiry - 1us) == []
  expect dispatch.handle(south, accept("soup", "ann"), expiry - 1us, 20s)
    == tell(south, confirmed("soup", "ann"))
      + tell(north, estimate("soup", 200))
      + tell(north, assigned("soup", "ann"))
}

test "an acceptance from a third gateway is told to all three" {
  var dispatch = soup_offered_to_ann()
  expect dispatch.ask(west, accept("soup", "ann"))
    == tell(south, confirmed("soup", "ann"))
      + tell(west, confirmed("soup", "ann"))
      + tell(north, estimate("soup", 200))
      + tell(north, assigned("soup", "ann"))
}

test "an accepted order stays assigned, however it's asked about" {
  var dispatch = soup_offered_to_ann()
  _ = dispatch.ask(south, accept("soup", "ann"))
  expect dispatch.ask(south, each(accept("soup", "ann"), refuse("soup", "ann")))
    == tell(south, confirmed("soup", "ann"))
  expect dispatch.ask(south, accept("soup", "bo")) == tell(south, no_such_offer("soup", "bo"))
  expect dispatch.ask(north, each(cancel("soup"), order("soup", 0)))
    == tell(north, assigned("soup", "ann"))
}

test "a refusal from another gateway is told to it, and to the one that holds the offer" {
  var dispatch = soup_offered_to_ann()
  refused = withdrawn("soup", "ann", :refused)
  expect dispatch.ask(west, refuse("soup", "ann")) == tell(south, refused) + tell(west, refused)
}

test "a courier who refuses an order isn't asked again, but gets others" {
  var dispatch = soup_offered_to_ann()
  expect dispatch.ask(south, refuse("soup", "ann"))
    == tell(south, withdrawn("soup", "ann", :refused))
  expect dispatch.round_offers() == []
  _ = dispatch.ask(north, order("pie", 0))
  expect dispatch.round_offers() == tell(south, fixtures.offer("pie", 0, "ann"))
}

// ## Withdrawals

test "an offer whose time is up says that its order was canceled or dropped, and not expired" {
  var dispatch = soup_offered_to_ann()
  _ = tasks.sleep(20s)
  if each(false, true) {
    expect dispatch.ask(north, cancel("soup"))
      == tell(south, withdrawn("soup", "ann", :canceled))
        + tell(north, unassigned("soup", :canceled))
  } else {
    expect dispatch.disconnect(north, Clock.monotonic())
      == tell(south, withdrawn("soup", "ann", :disconnected))
        + tell(north, unassigned("soup", :disconnected))
  }
}
