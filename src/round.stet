// Plans one round, from a snapshot of who is waiting and who is free. The terms that the claims use
// are in round/promises.stet, and the lemmas behind them are in round/proofs.stet.
part round/promises, round/proofs

import ./city { Point, Ride, Route }
import ./holds
import ./matching { Cost, Costs, Pair }
import ./costing
import ./protocol { CourierId, Match, OrderId, Seconds, Slack }

pub data WaitingOrder {
  route: Route,
  ready_in: Seconds,
  waited: costing.Wait,
  slack: Slack? = none,
  declined_by: Set<CourierId> = Set(),
}

// Only a courier who is being lent is due anywhere.
pub data FreeCourier { at: Point, due: Pickup? = none }
pub data Pickup { kitchen: Point, ready_in: Seconds }

// Where plans tie, the order that comes first here is served first, and gets the nearer courier.
pub data Snapshot { orders: Map<OrderId, WaitingOrder>, couriers: Map<CourierId, FreeCourier> }

// Each loan has the courier of an order that the plan holds.
pub data Decision { plan: List<Match>, loans: List<Match> }

pub fn decide(snapshot: Snapshot) -> Decision {
  claim is_best_plan(snapshot, result.plan)
  claim are_best_loans(snapshot, result.plan, result.loans)

  // Whichever order a lent courier was planned for, they could be back when its food is ready.
  claim every pair in result.plan {
    every loan in result.loans {
      if loan.courier == pair.courier { is_back_in_time(snapshot, pair, loan.order) }
    }
  }

  planned = plan(snapshot)
  leftovers = Snapshot {
    orders: borrowers(snapshot, planned),
    couriers: held_couriers(snapshot, planned),
  }

  loans = plan(leftovers)
  proof best_plan_of_leftovers(snapshot, planned, leftovers, loans)
  Decision { plan: planned, loans }
}

// The orders that have no courier and no cooking time left.
fn borrowers(snapshot: Snapshot, planned: [Match]) -> Map<OrderId, WaitingOrder> {
  claim lists_borrowers(snapshot, planned, result)

  served = Set.of(planned.map(pair => pair.order))
  var orders = snapshot.orders
  orders.retain((id, order) => order.ready_in == 0 and not served.has(id))
  orders
}

// The couriers whose orders are held, each of whom is due at that order's kitchen.
fn held_couriers(snapshot: Snapshot, planned: [Match]) -> Map<CourierId, FreeCourier> {
  proved require is_plan(snapshot, planned)
  claim lists_held_couriers(snapshot, planned, result)

  var couriers = Map<CourierId, FreeCourier>()
  for n, pair in planned {
    invariant lists_held_couriers(snapshot, planned[..n], couriers)

    WaitingOrder { route: Route { kitchen, .. }, ready_in, slack, .. } = snapshot.orders[pair.order]
    at = snapshot.couriers[pair.courier].at
    if holds.is_held(slack, ready_in, city.ride(at, kitchen)) {
      couriers[pair.courier] = FreeCourier { at, due: Pickup { kitchen, ready_in } }
    }
  }

  couriers
}

pub fn plan(snapshot: Snapshot) -> List<Match> {
  claim is_best_plan(snapshot, result)

  costs = cost_table(snapshot)
  pairs = matching.best_matching(costs)
  matches = pairs.map(pair => Match {
    order: snapshot.orders.key_at(pair.order),
    courier: snapshot.couriers.key_at(pair.courier),
  })

  proof best_matching_is_best_plan(snapshot, costs, pairs, matches)
  matches
}

fn cost_table(snapshot: Snapshot) -> Costs {
  claim tabulates(snapshot, result)

  Snapshot { orders, couriers } = snapshot
  rows = orders.map((_, order) => couriers.map((id, courier) => cost_of(order, id, courier)))
  Costs { courier_count: couriers.size, rows }
}

fn cost_of(order: WaitingOrder, id: CourierId, courier: FreeCourier) -> Cost? {
  claim is_right_cell(order, id, courier, result)

  if order.declined_by.has(id) { return none }
  ride = city.ride(courier.at, order.route.kitchen)
  if courier.due is some(due) {
    delivered_in = ride + city.ride(order.route.kitchen, order.route.customer)
    if delivered_in + city.ride(order.route.customer, due.kitchen) > due.ready_in { return none }
  }

  costing.cost(ride, order.ready_in, order.waited)
}
