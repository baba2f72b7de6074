import random
import ./city { Point }
import ./protocol { Availability, CourierId, Match, OrderCall, OrderId }
import ./round
import ./fixtures {
  available, booked, cancel, estimate, offer, order, pick, picked, ready, refuse, withdrawn,
}

// Holds a round, and handles these requests while it's being solved.
fn State.hold_round(edit self, from: GatewayId, meanwhile: [Request] = []) {
  began = Clock.monotonic()
  decision = round.decide(@begin_round())
  for request in meanwhile { @handle(from, request, 20s) }
  @end_round(decision, began, 20s)
}

test "a delay that's read while a round is solved holds the order, which keeps its refusals" {
  var state = new()
  north = state.join()
  for request in [order("soup", 0, slack: 120), available("ann", 500), available("bo", 50)] {
    state.handle(north, request, 20s)
  }

  state.hold_round(north)
  state.handle(north, refuse("soup", "bo"), 20s)
  expect state.take_outbox(north)?.messages
    == [offer("soup", 0, "bo"), estimate("soup", 110), withdrawn("soup", "bo", :refused)]

  state.hold_round(north, meanwhile: [ready("soup", 600)])
  expect state.take_outbox(north)?.messages == [estimate("soup", 700)]

  state.handle(north, ready("soup", 0), 20s)
  state.hold_round(north)
  expect state.take_outbox(north)?.messages == [offer("soup", 0, "ann"), estimate("soup", 200)]
}

test "a pick that's read while a round is solved stands, and that round makes no offer" {
  var state = new()
  north = state.join()
  south = state.join()
  for request in [order("soup", 0), available("ann", 500), available("bo", 2000)] {
    state.handle(north, request, 20s)
  }

  state.hold_round(south, meanwhile: [pick("soup", "bo")])
  expect state.take_outbox(south)?.messages == [picked("soup", "bo")]
  expect state.take_outbox(north)?.messages == [offer("soup", 0, "bo"), estimate("soup", 500)]
}

test "a round offers nothing to a courier who was picked, or refused a pick, while it was solved" {
  var state = new()
  north = state.join()
  south = state.join()
  for request in [order("soup", 0), order("pie", 9000), available("ann", 500)] {
    state.handle(north, request, 20s)
  }

  if each(false, true) {
    state.hold_round(south, meanwhile: [pick("pie", "ann")])
    expect state.take_outbox(north)?.messages == [offer("pie", 9000, "ann"), estimate("pie", 1800)]
  } else {
    state.hold_round(south, meanwhile: [pick("soup", "ann"), refuse("soup", "ann")])
    expect state.take_outbox(north)?.messages
      == [offer("soup", 0, "ann"), withdrawn("soup", "ann", :refused)]
  }
}

test "a loan is made by the times when its round began, unless the held order has come due" {
  var state = new()
  north = state.join()
  south = state.join()
  for request in [booked("cake", 1200), order("soup", 0)] { state.handle(north, request, 20s) }
  state.handle(south, available("ann", 0), 20s)

  (request, message) = each(
    (ready("cake", 60), offer("cake", 0, "ann", 60)),
    (ready("cake", 61), offer("soup", 0, "ann")),
    (cancel("cake"), offer("soup", 0, "ann")),
  )
  state.hold_round(north, meanwhile: [request])
  expect state.take_outbox(south)?.messages == [message]
}

test "an outbox that's never emptied overflows, and other gateways carry on" {
  var state = new()
  slow = state.join()
  other = state.join()
  for _ in 0..50_000 { state.handle(slow, :status, 20s) }
  expect not state.outboxes[slow].has_overflowed

  state.handle(slow, :status, 20s)
  state.handle(other, :status, 20s)
  expect state.outboxes[slow].has_overflowed
  expect state.outboxes[slow].messages.size == 50_000
  expect state.outboxes[other].messages.size == 1
}

// ## Nobody stands idle who could deliver ready food
// The rules here are written from README.md, and share none with the code.

type Town {
  calls: Map<OrderId, OrderCall> = Map(),  // the longest wait first
  couriers: Map<CourierId, Point> = Map(),
  refusals: List<Match> = [],
}

// With so few places and times, there are many ties, and rides that take exactly the time left.
fn street_corner(edit rng: random.Rng) -> Point {
  Point { x: 500 * rng.below(4), y: 500 * rng.below(2) }
}

fn random_town(edit rng: random.Rng) -> Town {
  var town = Town {}
  for n in 0..1 + rng.below(4) { town.couriers["courier {n}"] = street_corner(edit rng) }
  for n in 0..1 + rng.below(9) {
    is_ready = rng.below(9) < n
    town.calls["order {n}"] = OrderCall {
      order: "order {n}",
      kitchen: street_corner(edit rng),
      customer: street_corner(edit rng),
      ready_in: if is_ready { 0 } else { 100 + 100 * rng.below(12) - rng.below(2) },
      waited: 4000 - 400 * n,
      slack: if rng.below(6) == 0 { none } else { 100 * rng.below(3) },
    }

    for courier, _ in town.couriers {
      if is_ready and rng.below(5) == 0 {
        town.refusals.push(Match { order: "order {n}", courier })
      }
    }
  }

  town
}

fn ride(a: Point, b: Point) -> Int { ((a.x - b.x).abs() + (a.y - b.y).abs() + 4) / 5 }

fn Town.pickup_ride(self, pair: Match) -> Int {
  ride(@couriers[pair.courier], @calls[pair.order].kitchen)
}

fn Town.holds(self, pair: Match) -> Bool {
  call = @calls[pair.order]
  call.slack is some(slack) and @pickup_ride(pair) + slack < call.ready_in
}

fn Town.can_lend(self, plan: [Match], loan: Match) -> Bool {
  held = plan.first_where(pair => pair.courier == loan.courier and @holds(pair)) else return false
  (mine, theirs) = (@calls[loan.order], @calls[held.order])
  rides =
    @pickup_ride(loan) + ride(mine.kitchen, mine.customer) + ride(mine.customer, theirs.kitchen)
  mine.ready_in == 0
    and plan.all(pair => pair.order != loan.order)
    and not @refusals.has(loan)
    and rides <= theirs.ready_in
}

// The lowest is the best: the most loans, then the least cost, then the longest waits, and then the
// nearest couriers for the longest of those.
fn Town.score(self, loans: [Match]) -> (Int, Int, List<Int>, List<Int>) {
  line = loans.sorted_by(loan => -@calls[loan.order].waited)
  waits = line.map(loan => -Int(@calls[loan.order].waited))
  rides = line.map(loan => @pickup_ride(loan))
  (-loans.size, 4 * rides.sum() + 3 * waits.sum(), waits, rides)
}

fn Town.every_way_to_lend(self, plan: [Match]) -> List<List<Match>> {
  var ways: List<List<Match>> = [[]]
  for order, _ in @calls {
    for way in copy ways {
      for courier, _ in @couriers {
        loan = Match { order, courier }
        if @can_lend(plan, loan) and way.all(other => other.courier != courier) {
          ways.push(way + [loan])
        }
      }
    }
  }

  ways
}

test "a round lends every courier that it can, in the best way, and no others" {
  var rng = random.new(1), loan_counts = Set<Int>()
  for _ in 0..3_000 {
    town = random_town(edit rng)
    var state = new(), calls = town.calls.values()
    north = state.join()
    rng.shuffle(edit calls)
    for call in calls { state.handle(north, :order(call), 20s) }
    for courier, at in town.couriers {
      state.handle(north, :available(Availability { courier, at }), 20s)
    }

    for pair in town.refusals {
      for request in [Request.pick(pair), Request.refuse(pair)] {
        state.handle(north, request, 20s)
      }
    }

    _ = state.take_outbox(north)
    plan = round.plan(state.begin_round())
    state.hold_round(north)
    offers = state.outboxes[north].messages.filter_map(message => {
      :offer(offered) = message else return none
      some(Match { order: offered.order, courier: offered.courier })
    })

    loans = offers.filter(pair => not plan.has(pair))
    expect offers.filter(pair => plan.has(pair)) == plan.filter(pair => not town.holds(pair))
    expect loans.all(loan => town.can_lend(plan, loan))
    expect town.every_way_to_lend(plan).all(rival => town.score(loans) <= town.score(rival))
    loan_counts.add(loans.size)
  }

  expect loan_counts.has_all(Set.of([0, 1, 2, 3]))
}
