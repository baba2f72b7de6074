// Plans one round, from a snapshot of who is waiting and who is free.
part round_proofs

import ./city { Point, Ride, Route }
import ./holds
import ./matching { Cost, Costs, Pair }
import ./costing
import ./protocol { CourierId, Match, OrderId, Seconds, Slack }

pub data WaitingOrder {
  route: Route,
  ready_in: Seconds,
  waited: costing.Wait,
  slack: Slack? = none,
  declined_by: Set<CourierId> = Set(),
}

// Only a courier who is being lent is due anywhere.
pub data FreeCourier { at: Point, due: Pickup? = none }
pub data Pickup { kitchen: Point, ready_in: Seconds }

// Where plans tie, the order that comes first here is served first, and gets the nearer courier.
pub data Snapshot { orders: Map<OrderId, WaitingOrder>, couriers: Map<CourierId, FreeCourier> }

// Each loan has the courier of an order that the plan holds.
pub data Decision { plan: List<Match>, loans: List<Match> }

// ## What a best plan is

// This and `exact_cost` are README.md's formulas. They call neither `city` nor `costing`, so that
// they check them both.
pub spec fn riding_time(from: Point, to: Point) -> Int {
  ((from.x - to.x).abs() + (from.y - to.y).abs() + 4) / 5
}

// How long it takes to deliver the order, and then get to another kitchen.
spec fn detour(from: Point, order: WaitingOrder, next_kitchen: Point) -> Int {
  riding_time(from, order.route.kitchen)
    + riding_time(order.route.kitchen, order.route.customer)
    + riding_time(order.route.customer, next_kitchen)
}

spec fn can_take(order: WaitingOrder, id: CourierId, courier: FreeCourier) -> Bool {
  not order.declined_by.has(id)
    and if courier.due is some(due) { detour(courier.at, order, due.kitchen) <= due.ready_in }
}

pub spec fn can_pair(snapshot: Snapshot, pair: Match) -> Bool {
  snapshot.orders.get(pair.order) is some(order)
    and snapshot.couriers.get(pair.courier) is some(courier)
    and can_take(order, pair.courier, courier)
}

pub spec fn is_plan(snapshot: Snapshot, pairs: [Match]) -> Bool {
  (every pair in pairs { can_pair(snapshot, pair) }) and has_nobody_twice(pairs)
}

spec fn has_nobody_twice(pairs: [Match]) -> Bool {
  every i in 0..pairs.size {
    every j in 0..i {
      pairs[i].order != pairs[j].order and pairs[i].courier != pairs[j].courier
    }
  }
}

spec fn exact_cost(order: WaitingOrder, at: Point) -> Int {
  ride = riding_time(at, order.route.kitchen)
  ride + 3 * max(ride, order.ready_in) - 3 * order.waited
}

spec fn pair_cost(snapshot: Snapshot, pair: Match) -> Int {
  order = snapshot.orders.get(pair.order) else return 0
  courier = snapshot.couriers.get(pair.courier) else return 0
  exact_cost(order, courier.at)
}

spec fn total_cost(snapshot: Snapshot, pairs: [Match]) -> Int {
  pairs.sum(pair => pair_cost(snapshot, pair))
}

spec fn is_no_better(snapshot: Snapshot, rival: [Match], pairs: [Match]) -> Bool {
  rival.size < pairs.size
    or (rival.size == pairs.size and total_cost(snapshot, rival) >= total_cost(snapshot, pairs))
}

pub spec fn is_best_plan(snapshot: Snapshot, pairs: [Match]) -> Bool {
  is_plan(snapshot, pairs) and every rival: List<Match> {
    if is_plan(snapshot, rival) { is_no_better(snapshot, rival, pairs) }
  }
}

// ## What the best loans are

spec fn is_held_pair(snapshot: Snapshot, pair: Match) -> Bool {
  snapshot.orders.get(pair.order) is some(order)
    and snapshot.couriers.get(pair.courier) is some(courier)
    and order.slack is some(slack)
    and (order.ready_in - riding_time(courier.at, order.route.kitchen) > slack
      or order.ready_in > 1_200)
}

// The courier could deliver the other order, and be back when the planned one's food is ready.
spec fn is_back_in_time(snapshot: Snapshot, pair: Match, other: OrderId) -> Bool {
  snapshot.orders.get(pair.order) is some(mine)
    and snapshot.orders.get(other) is some(theirs)
    and snapshot.couriers.get(pair.courier) is some(courier)
    and detour(courier.at, theirs, mine.route.kitchen) <= mine.ready_in
}

spec fn can_lend(snapshot: Snapshot, planned: [Match], loan: Match) -> Bool {
  snapshot.orders.get(loan.order) is some(order)
    and order.ready_in == 0
    and not serves(planned, loan.order)
    and not order.declined_by.has(loan.courier)
    and any pair in planned {
      pair.courier == loan.courier
        and is_held_pair(snapshot, pair)
        and is_back_in_time(snapshot, pair, loan.order)
    }
}

spec fn are_loans(snapshot: Snapshot, planned: [Match], loans: [Match]) -> Bool {
  (every loan in loans { can_lend(snapshot, planned, loan) }) and has_nobody_twice(loans)
}

pub spec fn are_best_loans(snapshot: Snapshot, planned: [Match], loans: [Match]) -> Bool {
  are_loans(snapshot, planned, loans) and every rival: List<Match> {
    if are_loans(snapshot, planned, rival) { is_no_better(snapshot, rival, loans) }
  }
}

// ## Planning

pub fn decide(snapshot: Snapshot) -> Decision {
  claim is_best_plan(snapshot, result.plan)
  claim are_best_loans(snapshot, result.plan, result.loans)

  // Whichever order a lent courier was planned for, they could be back when its food is ready.
  claim every pair in result.plan {
    every loan in result.loans {
      if loan.courier == pair.courier { is_back_in_time(snapshot, pair, loan.order) }
    }
  }

  planned = plan(snapshot)
  leftovers = Snapshot {
    orders: borrowers(snapshot, planned),
    couriers: held_couriers(snapshot, planned),
  }

  loans = plan(leftovers)
  proof best_plan_of_leftovers(snapshot, planned, leftovers, loans)
  Decision { plan: planned, loans }
}

// The orders that have no courier and no cooking time left.
fn borrowers(snapshot: Snapshot, planned: [Match]) -> Map<OrderId, WaitingOrder> {
  claim lists_borrowers(snapshot, planned, result)

  served = Set.of(planned.map(pair => pair.order))
  var orders = snapshot.orders
  orders.retain((id, order) => order.ready_in == 0 and not served.has(id))
  orders
}

// The couriers whose orders are held, each of whom is due at that order's kitchen.
fn held_couriers(snapshot: Snapshot, planned: [Match]) -> Map<CourierId, FreeCourier> {
  proved require is_plan(snapshot, planned)
  claim lists_held_couriers(snapshot, planned, result)

  var couriers = Map<CourierId, FreeCourier>()
  for n, pair in planned {
    invariant lists_held_couriers(snapshot, planned[..n], couriers)

    WaitingOrder { route: Route { kitchen, .. }, ready_in, slack, .. } = snapshot.orders[pair.order]
    at = snapshot.couriers[pair.courier].at
    if holds.is_held(slack, ready_in, city.ride(at, kitchen)) {
      couriers[pair.courier] = FreeCourier { at, due: Pickup { kitchen, ready_in } }
    }
  }

  couriers
}

pub fn plan(snapshot: Snapshot) -> List<Match> {
  claim is_best_plan(snapshot, result)

  costs = cost_table(snapshot)
  pairs = matching.best_matching(costs)
  matches = pairs.map(pair => Match {
    order: snapshot.orders.key_at(pair.order),
    courier: snapshot.couriers.key_at(pair.courier),
  })

  proof best_matching_is_best_plan(snapshot, costs, pairs, matches)
  matches
}

fn cost_table(snapshot: Snapshot) -> Costs {
  claim tabulates(snapshot, result)

  Snapshot { orders, couriers } = snapshot
  rows = orders.map((_, order) => couriers.map((id, courier) => cost_of(order, id, courier)))
  Costs { courier_count: couriers.size, rows }
}

fn cost_of(order: WaitingOrder, id: CourierId, courier: FreeCourier) -> Cost? {
  claim is_right_cell(order, id, courier, result)

  if order.declined_by.has(id) { return none }
  ride = city.ride(courier.at, order.route.kitchen)
  if courier.due is some(due) {
    delivered_in = ride + city.ride(order.route.kitchen, order.route.customer)
    if delivered_in + city.ride(order.route.customer, due.kitchen) > due.ready_in { return none }
  }

  costing.cost(ride, order.ready_in, order.waited)
}

// ## Who is served

spec fn serves(pairs: [Match], id: OrderId) -> Bool {
  any pair in pairs { pair.order == id }
}

// Nobody is passed over for an order from the same kitchen that has waited less and is ready no
// sooner, unless its courier has declined them, or is on loan and couldn't be back in time.
pub proof fn nobody_jumps_the_line(snapshot: Snapshot, pairs: [Match], at: Size, id: OrderId) {
  require is_best_plan(snapshot, pairs) and at < pairs.size and snapshot.orders.has(id)

  spec mine = snapshot.orders[id]
  spec theirs = snapshot.orders[pairs[at].order]
  spec instead = Match { order: id, courier: pairs[at].courier }
  claim if mine.route.kitchen == theirs.route.kitchen
      and mine.ready_in <= theirs.ready_in
      and mine.waited > theirs.waited
      and can_pair(snapshot, instead) {
    serves(pairs, id)
  }

  spec swapped = pairs.with_item_at(at, instead)
  prove if not serves(pairs, id) and can_pair(snapshot, instead) { is_plan(snapshot, swapped) }
}

// The two are the same, except that one order has waited longer in the second.
spec fn has_waited_longer(first: Snapshot, second: Snapshot, id: OrderId) -> Bool {
  first.orders.get(id) is some(shorter)
    and second.orders.get(id) is some(longer)
    and longer.waited > shorter.waited
    and identical(longer, WaitingOrder { ..shorter, waited: longer.waited })
    and identical(first.couriers, second.couriers)
    and every other: OrderId {
      other == id or identical(first.orders.get(other), second.orders.get(other))
    }
}

// An order that a round serves would also be served if it had waited longer, whoever else waits.
pub proof fn waiting_never_loses_a_courier(
  first: Snapshot,
  second: Snapshot,
  id: OrderId,
  first_plan: [Match],
  second_plan: [Match],
) {
  require has_waited_longer(first, second, id)
  require is_best_plan(first, first_plan) and is_best_plan(second, second_plan)
  claim if serves(first_plan, id) { serves(second_plan, id) }

  longer_wait_is_cheaper(first, second, id, first_plan)
  longer_wait_is_cheaper(first, second, id, second_plan)
}
