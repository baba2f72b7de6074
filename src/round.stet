// Plans one round, from a snapshot of who is waiting and who is free.
part round_proofs

import ./city { Point }
import ./matching { Cost, Costs, Pair }
import ./pricing
import ./protocol { CourierId, Match, OrderId, Seconds }

pub data WaitingOrder {
  kitchen: Point,
  ready_in: Seconds,
  waited: pricing.Wait,
  declined_by: Set<CourierId> = Set(),
}

// Where plans tie, the order that comes first here is served first, and gets the nearer courier.
pub data Snapshot { orders: Map<OrderId, WaitingOrder>, couriers: Map<CourierId, Point> }

// ## What a best plan is

pub spec fn can_pair(snapshot: Snapshot, pair: Match) -> Bool {
  snapshot.orders.get(pair.order) is some(order)
    and snapshot.couriers.has(pair.courier)
    and not order.declined_by.has(pair.courier)
}

// Every pair is allowed, and no order or courier is in two.
pub spec fn is_plan(snapshot: Snapshot, pairs: [Match]) -> Bool {
  (every pair in pairs { can_pair(snapshot, pair) }) and every i in 0..pairs.size {
    every j in 0..i {
      pairs[i].order != pairs[j].order and pairs[i].courier != pairs[j].courier
    }
  }
}

// README.md's formula. It calls neither `city` nor `pricing`, so that it checks them both.
spec fn price(order: WaitingOrder, at: Point) -> Int {
  meters = (at.x - order.kitchen.x).abs() + (at.y - order.kitchen.y).abs()
  ride = (meters + 4) / 5
  ride + 3 * max(ride, order.ready_in) - 3 * order.waited
}

spec fn pair_price(snapshot: Snapshot, pair: Match) -> Int {
  order = snapshot.orders.get(pair.order) else return 0
  at = snapshot.couriers.get(pair.courier) else return 0
  price(order, at)
}

spec fn total_price(snapshot: Snapshot, pairs: [Match]) -> Int {
  pairs.sum(pair => pair_price(snapshot, pair))
}

spec fn is_no_better(snapshot: Snapshot, rival: [Match], pairs: [Match]) -> Bool {
  rival.size < pairs.size
    or (rival.size == pairs.size and total_price(snapshot, rival) >= total_price(snapshot, pairs))
}

pub spec fn is_best_plan(snapshot: Snapshot, pairs: [Match]) -> Bool {
  is_plan(snapshot, pairs) and every rival: List<Match> {
    if is_plan(snapshot, rival) { is_no_better(snapshot, rival, pairs) }
  }
}

// ## Planning

pub fn plan(snapshot: Snapshot) -> List<Match> {
  claim is_best_plan(snapshot, result)

  costs = cost_table(snapshot)
  pairs = matching.best_matching(costs)
  matches = pairs.map(pair => Match {
    order: snapshot.orders.key_at(pair.order),
    courier: snapshot.couriers.key_at(pair.courier),
  })

  proof best_matching_is_best_plan(snapshot, costs, pairs, matches)
  matches
}

fn cost_table(snapshot: Snapshot) -> Costs {
  claim tabulates(snapshot, result)

  Snapshot { orders, couriers } = snapshot
  rows = orders.map((_, order) => couriers.map((courier, at) => cost_of(order, courier, at)))
  Costs { courier_count: couriers.size, rows }
}

fn cost_of(order: WaitingOrder, courier: CourierId, at: Point) -> Cost? {
  claim is_priced(order, courier, at, result)

  if order.declined_by.has(courier) { return none }
  pricing.cost(city.ride(at, order.kitchen), order.ready_in, order.waited)
}

// ## Who is served

spec fn serves(pairs: [Match], id: OrderId) -> Bool {
  any pair in pairs { pair.order == id }
}

// Nobody is passed over for an order from the same kitchen that has waited less and is ready no
// sooner, unless its courier has declined them.
pub proof fn nobody_jumps_the_line(snapshot: Snapshot, pairs: [Match], at: Size, id: OrderId) {
  require is_best_plan(snapshot, pairs) and at < pairs.size and snapshot.orders.has(id)

  spec mine = snapshot.orders[id]
  spec theirs = snapshot.orders[pairs[at].order]
  claim if mine.kitchen == theirs.kitchen
      and mine.ready_in <= theirs.ready_in
      and mine.waited > theirs.waited
      and not mine.declined_by.has(pairs[at].courier) {
    serves(pairs, id)
  }

  spec swapped = pairs.with_item_at(at, Match { order: id, courier: pairs[at].courier })
  prove if not serves(pairs, id) and not mine.declined_by.has(pairs[at].courier) {
    is_plan(snapshot, swapped)
  }
}

// The two are the same, except that one order has waited longer in the second.
spec fn has_waited_longer(first: Snapshot, second: Snapshot, id: OrderId) -> Bool {
  first.orders.get(id) is some(shorter)
    and second.orders.get(id) is some(longer)
    and longer.waited > shorter.waited
    and identical(longer, WaitingOrder { ..shorter, waited: longer.waited })
    and identical(first.couriers, second.couriers)
    and every other: OrderId {
      other == id or identical(first.orders.get(other), second.orders.get(other))
    }
}

// An order that a round serves would also be served if it had waited longer, whoever else waits.
pub proof fn waiting_never_loses_a_courier(
  first: Snapshot,
  second: Snapshot,
  id: OrderId,
  first_plan: [Match],
  second_plan: [Match],
) {
  require has_waited_longer(first, second, id)
  require is_best_plan(first, first_plan) and is_best_plan(second, second_plan)
  claim if serves(first_plan, id) { serves(second_plan, id) }

  longer_wait_is_cheaper(first, second, id, first_plan)
  longer_wait_is_cheaper(first, second, id, second_plan)
}
