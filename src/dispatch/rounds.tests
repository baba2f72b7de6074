import random
import tasks
import /src/city { Coordinate }
import /src/fixtures {
  accept, assigned, available, cancel, confirmed, estimate, order, position, ready,
}

// The ride of the courier that a round offers this order to, if any.
fn ride_for(id: OrderId, calls: [OrderCall], places: [Point]) -> Int? {
  var dispatch = Dispatch()
  for call in calls { _ = dispatch.ask(north, :order(call)) }
  for n, at in places {
    _ = dispatch.ask(south, :available(Availability { courier: "{n}", at }))
  }

  _ = dispatch.round_offers()
  offer = try dispatch.offers.by_order.get(id)
  city.ride(dispatch.couriers[offer.courier].at, dispatch.orders[id].facts.route.kitchen)
}

// A town this small is full of ties.
fn street_corner(edit rng: random.Rng) -> Point {
  Point { x: 500 * rng.below(4), y: 500 * rng.below(4) }
}

// ## Who is served

// All three orders cost 0, since each extra second of waiting makes up for one of cooking.
test "between orders of equal cost, the longer wait wins" {
  var dispatch = Dispatch()
  for seconds in each([10, 20, 30], [30, 20, 10], [10, 30, 20]) {
    _ = dispatch.ask(north, order("{seconds}", 0, ready_in: seconds, waited: seconds))
  }

  _ = dispatch.ask(south, available("ann", 0))
  expect dispatch.round_offers() is [Letter { message: :offer(offered), .. }]
    and offered.order == "30"
}

test "an order that came a moment earlier stays ahead when another is canceled" {
  var dispatch = Dispatch()
  for id in ["tea", "soup", "pie"] {
    _ = dispatch.ask(north, order(id, 0))
    _ = tasks.sleep(100ms)
  }

  _ = dispatch.ask(north, cancel("tea"))
  _ = dispatch.ask(south, available("ann", 0))
  expect dispatch.round_offers() == tell(south, fixtures.offer("soup", 0, "ann"))
}

// Soup and stew come from one kitchen, so it costs the same whichever of them gets Bo.
test "of two orders from one kitchen, the longer wait gets the nearer courier" {
  var dispatch = Dispatch()
  _ = dispatch.ask(north, order("soup", 0, waited: 3000))
  _ = dispatch.ask(north, order("stew", 0))
  _ = dispatch.ask(north, order("pie", 1000))
  for (courier, x) in [("ann", 400), ("bo", -500), ("cy", -9000)] {
    _ = dispatch.ask(south, available(courier, Coordinate(x)))
  }

  expect dispatch.round_offers().map(letter => letter.message) == [
    fixtures.offer("soup", 0, "bo"),
    fixtures.offer("stew", 0, "cy"),
    fixtures.offer("pie", 1000, "ann"),
  ]
}

test "waiting longer never loses an order its courier, or gets it a farther one" {
  var rng = random.new(1)
  for _ in 0..1_000 {
    var places = List<Point>(), calls = List<OrderCall>()
    for _ in 0..1 + rng.below(8) { places.push(street_corner(edit rng)) }
    for n in 0..1 + rng.below(8) {
      calls.push(OrderCall {
        ..fixtures.call("{n}", 0),
        kitchen: street_corner(edit rng),
        ready_in: 200 * rng.below(3),
        waited: 100 * rng.below(4),
      })
    }

    mine = rng.below(calls.size)
    before = ride_for(calls[mine].order, calls, places) else continue
    calls[mine].waited += 1 + rng.below(400)
    expect ride_for(calls[mine].order, calls, places) is some(after) and after <= before
  }
}

test "the longest waits and rides that can be asked for still have a cost" {
  var dispatch = Dispatch()
  soup = order("soup", -1_000_000, ready_in: 86_400, waited: 86_400, timeout: 86_400)
  _ = dispatch.ask(north, soup)
  _ = dispatch.ask(south, available("ann", 1_000_000))
  _ = tasks.sleep(each(0s, 86_399s))
  expect dispatch.round_offers().size == 1
}

// ## Held orders

test "a courier may stand for exactly the slack, in whole seconds" {
  var dispatch = Dispatch()
  slack = Slack(each(0, 120, 1_000))
  _ = dispatch.ask(north, order("soup", 0, ready_in: slack + 101, slack: slack))
  _ = dispatch.ask(south, available("ann", 500))
  expect dispatch.round_offers() == []
  _ = tasks.sleep(1ms)
  expect dispatch.round_offers() == tell(south, fixtures.offer("soup", 0, "ann", slack + 100))
}

test "with over 1,200 s to cook, an order takes no courier from a round, however far away" {
  var dispatch = Dispatch()
  _ = dispatch.ask(north, order("soup", 0, ready_in: 1_201, waited: 86_400, slack: 0))
  _ = dispatch.ask(north, order("pie", 0))
  _ = dispatch.ask(south, available("ann", 10_000))
  (elapsed, message) =
    each((0s, fixtures.offer("pie", 0, "ann")), (1s, fixtures.offer("soup", 0, "ann", 1_200)))
  _ = tasks.sleep(elapsed)
  expect dispatch.round_offers() == tell(south, message)
}

test "a held order's courier gets no other food that's cooking, and is promised to nobody" {
  var dispatch = Dispatch()
  _ = dispatch.ask(north, order("soup", 0, ready_in: 600, waited: 600, slack: 120))
  _ = dispatch.ask(north, order("pie", 0, ready_in: 1))
  _ = dispatch.ask(south, available("ann", 500))
  expect dispatch.round_offers() == []
  _ = dispatch.ask(north, order("tea", 0, waited: 3_000))
  expect dispatch.round_offers() == tell(south, fixtures.offer("tea", 0, "ann"))
}

// ## What is read while a round is solved

test "an order that's canceled while its round is solved isn't offered" {
  var dispatch = Dispatch()
  _ = dispatch.ask(north, order("soup", 0))
  _ = dispatch.ask(south, available("ann", 0))
  matches = round.plan(dispatch.snapshot(Clock.monotonic()))
  _ = dispatch.ask(north, cancel("soup"))
  expect dispatch.offer(matches[0], Clock.monotonic(), 20s) == []
}

test "an offer goes by what was read while its round was solved" {
  var dispatch = Dispatch()
  _ = dispatch.ask(north, order("soup", 0, ready_in: 600, slack: 120))
  _ = dispatch.ask(south, available("ann", 10_000))
  matches = round.plan(dispatch.snapshot(Clock.monotonic()))
  _ = dispatch.ask(south, each(position("ann", 500), ready("soup", 1_201)))
  expect dispatch.offer(matches[0], Clock.monotonic(), 20s) == []
}

// ## Estimates

test "an estimate is revised once it has moved by 10 s either way" {
  var dispatch = soup_offered_to_ann()
  now = Clock.monotonic()
  expect dispatch.estimates_at(now) == tell(north, estimate("soup", 200))
  (too_near, far_enough, arrives_in) = each((545, 550, 210), (455, 450, 190))
  _ = dispatch.ask(south, position("ann", Coordinate(too_near)))
  expect dispatch.estimates_at(now) == []
  _ = dispatch.ask(south, position("ann", Coordinate(far_enough)))
  expect dispatch.estimates_at(now) == tell(north, estimate("soup", arrives_in))
}

test "an acceptance brings an estimate once the last has slipped by 10 s" {
  var dispatch = soup_offered_to_ann()
  _ = dispatch.estimates_at(Clock.monotonic())
  pause = each(10s - 1us, 10s)
  news = if pause == 10s { tell(north, estimate("soup", 200)) } else { [] }
  expect dispatch.handle(south, accept("soup", "ann"), Clock.monotonic() + pause, 20s)
    == tell(south, confirmed("soup", "ann")) + news + tell(north, assigned("soup", "ann"))
}

test "an estimate waits for the kitchen, and is sent again when its call moves" {
  var dispatch = Dispatch()
  roast = order("roast", 0, ready_in: 600)
  _ = dispatch.ask(north, roast)
  _ = dispatch.ask(south, available("ann", 100))
  _ = dispatch.round_offers()
  now = Clock.monotonic()
  expect dispatch.estimates_at(now) == tell(north, estimate("roast", 700))
  expect dispatch.estimates_at(now + 15s) == []

  _ = dispatch.ask(south, roast)
  expect dispatch.estimates_at(now + 15s) == tell(south, estimate("roast", 685))
}

test "a held order's estimate follows the kitchen, and its call" {
  var dispatch = Dispatch()
  now = Clock.monotonic()
  _ = dispatch.ask(north, order("soup", 0, ready_in: 7_200, slack: 120))
  expect dispatch.estimates_at(now) == tell(north, estimate("soup", 7_300))
  _ = dispatch.ask(west, ready("soup", 7_209))
  expect dispatch.estimates_at(now) == []
  _ = dispatch.ask(west, ready("soup", 7_210))
  expect dispatch.estimates_at(now) == tell(north, estimate("soup", 7_310))
  expect dispatch.ask(south, order("soup", 0, slack: 120))
    == tell(north, unassigned("soup", :moved))
  expect dispatch.estimates_at(now) == tell(south, estimate("soup", 7_310))
}

test "an order that comes due during a slow round keeps its estimate until the next" {
  var dispatch = Dispatch()
  began = Clock.monotonic()
  _ = dispatch.ask(north, order("soup", 0, ready_in: 1_201, slack: 120))
  expect dispatch.estimates_at(began) == tell(north, estimate("soup", 1_301))
  expect dispatch.revise_estimates([], began, began + 8s) == []
  expect dispatch.estimates_at(began + 10s) == tell(north, estimate("soup", none))
}
