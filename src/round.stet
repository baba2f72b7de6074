// Decides one round, from a snapshot of who is waiting and who is free. The terms that the claims
// use are in round/promises.stet, and the lemmas behind them are in round/proofs.stet.
part round/promises, round/proofs

import ./city { Point, Route }
import ./costing
import ./holds
import ./matching { Cost, Costs, Pair }
import ./protocol { CourierId, Match, OrderId, Seconds, Slack }

pub data WaitingOrder {
  route: Route,
  ready_in: Seconds,
  waited: costing.Wait,
  slack: Slack? = none,
  declined_by: Set<CourierId> = Set(),
}

// Who was waiting when the round began, and where each free courier was. In a tie, the order that
// comes first here is served first, and gets the nearer courier.
pub data Snapshot { orders: Map<OrderId, WaitingOrder>, couriers: Map<CourierId, Point> }

// Each loan has the courier of an order that the plan holds.
pub data Decision { plan: List<Match>, loans: List<Match> }

pub fn decide(snapshot: Snapshot) -> Decision {
  claim is_best_plan(snapshot, result.plan)
  claim are_best_loans(snapshot, result.plan, result.loans)

  // Whichever order a lent courier was planned for, they could be back when its food is ready.
  claim every pair in result.plan {
    every loan in result.loans {
      if loan.courier == pair.courier { is_back_in_time(snapshot, pair, loan.order) }
    }
  }

  planned = plan(snapshot)
  Decision { plan: planned, loans: lend(snapshot, planned) }
}

// ## The plan

pub fn plan(snapshot: Snapshot) -> List<Match> {
  claim is_best_plan(snapshot, result)

  plan_table(snapshot).best_matches()
}

fn plan_table(snapshot: Snapshot) -> Table {
  claim tabulates(snapshot, :planning, result)

  Snapshot { orders, couriers } = snapshot
  rows = orders.map((_, order) => couriers.map((id, at) => cost_of(order, id, at)))
  Table(orders.keys(), couriers.keys(), rows)
}

fn cost_of(order: WaitingOrder, courier: CourierId, at: Point) -> Cost? {
  claim (result is none) == order.declined_by.has(courier)
  claim if result is some(cost) { cost == exact_cost(order, at) }

  if order.declined_by.has(courier) { return none }
  costing.cost(city.ride(at, order.route.kitchen), order.ready_in, order.waited)
}

// ## The loans

// A held order's courier, who is due at its kitchen when its food is ready.
data HeldCourier { at: Point, due_at: Point, due_in: Seconds }

fn HeldCourier.has_time_for(self, route: Route) -> Bool {
  claim result == (detour(@at, route, @due_at) <= @due_in)

  delivered_in = city.ride(@at, route.kitchen) + city.ride(route.kitchen, route.customer)
  delivered_in + city.ride(route.customer, @due_at) <= @due_in
}

fn lend(snapshot: Snapshot, planned: [Match]) -> List<Match> {
  proved require is_choice(snapshot, :planning, planned)
  claim are_best_loans(snapshot, planned, result)

  loan_table(snapshot, planned).best_matches()
}

fn loan_table(snapshot: Snapshot, planned: [Match]) -> Table {
  proved require is_choice(snapshot, :planning, planned)
  claim tabulates(snapshot, :lending(planned), result)

  orders = borrowers(snapshot, planned)
  couriers = held_couriers(snapshot, planned)
  rows = orders.map((_, order) => couriers.map((id, held) => {
    if held.has_time_for(order.route) { cost_of(order, id, held.at) } else { none }
  }))

  Table(orders.keys(), couriers.keys(), rows)
}

// The orders that have no courier and no cooking time left.
fn borrowers(snapshot: Snapshot, planned: [Match]) -> Map<OrderId, WaitingOrder> {
  claim lists_borrowers(snapshot, planned, result)

  served = Set.of(planned.map(pair => pair.order))
  var orders = snapshot.orders
  orders.retain((id, order) => order.ready_in == 0 and not served.has(id))
  orders
}

fn held_couriers(snapshot: Snapshot, planned: [Match]) -> Map<CourierId, HeldCourier> {
  proved require is_choice(snapshot, :planning, planned)
  claim lists_held_couriers(snapshot, planned, result)

  var couriers = Map<CourierId, HeldCourier>()
  for n, pair in planned {
    invariant lists_held_couriers(snapshot, planned[..n], couriers)

    WaitingOrder { route, ready_in, slack, .. } = snapshot.orders[pair.order]
    at = snapshot.couriers[pair.courier]
    if holds.is_held(slack, ready_in, city.ride(at, route.kitchen)) {
      couriers[pair.courier] = HeldCourier { at, due_at: route.kitchen, due_in: ready_in }
    }
  }

  couriers
}

// ## Solving either

// Costs for the solver, with the ids that their rows and columns stand for.
data Table { orders: List<OrderId>, couriers: List<CourierId>, costs: Costs }

fn Table.new(
  take orders: List<OrderId>,
  take couriers: List<CourierId>,
  take rows: List<List<Cost?>>,
) -> Table {
  costs = Costs { courier_count: couriers.size, rows }
  Table { orders, couriers, costs }
}

fn Table.best_matches(self) -> List<Match> {
  claim every snapshot: Snapshot {
    every stage: Stage {
      if tabulates(snapshot, stage, self) { is_best(snapshot, stage, result) }
    }
  }

  pairs = matching.best_matching(@costs)
  matches =
    pairs.map(pair => Match { order: @orders[pair.order], courier: @couriers[pair.courier] })
  prove every snapshot: Snapshot {
    every stage: Stage {
      if tabulates(snapshot, stage, self) { is_best(snapshot, stage, matches) }
    }
  } by {
    best_matching_is_best(snapshot, stage, self, pairs, matches)
  }

  matches
}
