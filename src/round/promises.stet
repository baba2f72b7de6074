// What a round's claims mean, and what follows from them. The server runs none of this.
part of round

// ## Costs

// This and `exact_cost` are README.md's formulas. They call neither `city` nor `costing`, so that
// they check them both.
pub spec fn riding_time(from: Point, to: Point) -> Int {
  ((from.x - to.x).abs() + (from.y - to.y).abs() + 4) / 5
}

spec fn exact_cost(order: WaitingOrder, at: Point) -> Int {
  ride = riding_time(at, order.route.kitchen)
  ride + 3 * max(ride, order.ready_in) - 3 * order.waited
}

spec fn pair_cost(snapshot: Snapshot, pair: Match) -> Int {
  order = snapshot.orders.get(pair.order) else return 0
  at = snapshot.couriers.get(pair.courier) else return 0
  exact_cost(order, at)
}

spec fn total_cost(snapshot: Snapshot, pairs: [Match]) -> Int {
  pairs.sum(pair => pair_cost(snapshot, pair))
}

// ## Who may be paired

// A round chooses twice, in the same way. The two stages differ only in the pairs that they allow.
pub spec type Stage = planning | lending(planned: List<Match>)

pub spec fn allows(snapshot: Snapshot, stage: Stage, pair: Match) -> Bool {
  can_pair(snapshot, pair) and if stage is :lending(planned) { can_lend(snapshot, planned, pair) }
}

spec fn can_pair(snapshot: Snapshot, pair: Match) -> Bool {
  snapshot.orders.get(pair.order) is some(order)
    and snapshot.couriers.has(pair.courier)
    and not order.declined_by.has(pair.courier)
}

spec fn can_lend(snapshot: Snapshot, planned: [Match], loan: Match) -> Bool {
  snapshot.orders.get(loan.order) is some(order)
    and order.ready_in == 0
    and not serves(planned, loan.order)
    and any pair in planned {
      pair.courier == loan.courier
        and is_held_pair(snapshot, pair)
        and is_back_in_time(snapshot, pair, loan.order)
    }
}

spec fn serves(pairs: [Match], id: OrderId) -> Bool {
  any pair in pairs { pair.order == id }
}

spec fn is_held_pair(snapshot: Snapshot, pair: Match) -> Bool {
  snapshot.orders.get(pair.order) is some(order)
    and snapshot.couriers.get(pair.courier) is some(at)
    and order.slack is some(slack)
    and (order.ready_in - riding_time(at, order.route.kitchen) > slack or order.ready_in > 1_200)
}

// The courier could deliver the other order, and be back when the planned one's food is ready.
spec fn is_back_in_time(snapshot: Snapshot, pair: Match, other: OrderId) -> Bool {
  snapshot.orders.get(pair.order) is some(mine)
    and snapshot.orders.get(other) is some(theirs)
    and snapshot.couriers.get(pair.courier) is some(at)
    and detour(at, theirs.route, mine.route.kitchen) <= mine.ready_in
}

// How long it takes to make a delivery, and then get to another kitchen.
spec fn detour(from: Point, route: Route, next_kitchen: Point) -> Int {
  riding_time(from, route.kitchen)
    + riding_time(route.kitchen, route.customer)
    + riding_time(route.customer, next_kitchen)
}

// ## What's best

pub spec fn is_best_plan(snapshot: Snapshot, pairs: [Match]) -> Bool {
  is_best(snapshot, :planning, pairs)
}

pub spec fn are_best_loans(snapshot: Snapshot, planned: [Match], loans: [Match]) -> Bool {
  is_best(snapshot, :lending(planned), loans)
}

pub spec fn is_best(snapshot: Snapshot, stage: Stage, pairs: [Match]) -> Bool {
  is_choice(snapshot, stage, pairs) and every rival: List<Match> {
    if is_choice(snapshot, stage, rival) { is_no_better(snapshot, rival, pairs) }
  }
}

// Every pair is allowed, and nobody is in two.
spec fn is_choice(snapshot: Snapshot, stage: Stage, pairs: [Match]) -> Bool {
  (every pair in pairs { allows(snapshot, stage, pair) }) and every i in 0..pairs.size {
    every j in 0..i {
      pairs[i].order != pairs[j].order and pairs[i].courier != pairs[j].courier
    }
  }
}

spec fn is_no_better(snapshot: Snapshot, rival: [Match], pairs: [Match]) -> Bool {
  rival.size < pairs.size
    or (rival.size == pairs.size and total_cost(snapshot, rival) >= total_cost(snapshot, pairs))
}

// ## Who is served
// Both of these hold of a plan, and of any one plan's loans.

// Nobody is passed over for an order from the same kitchen that has waited less and is ready no
// sooner, unless they aren't allowed its courier.
pub proof fn nobody_jumps_the_line(
  snapshot: Snapshot,
  stage: Stage,
  pairs: [Match],
  at: Size,
  id: OrderId,
) {
  require is_best(snapshot, stage, pairs) and at < pairs.size and snapshot.orders.has(id)

  spec mine = snapshot.orders[id]
  spec theirs = snapshot.orders[pairs[at].order]
  spec instead = Match { order: id, courier: pairs[at].courier }
  claim if mine.route.kitchen == theirs.route.kitchen
      and mine.ready_in <= theirs.ready_in
      and mine.waited > theirs.waited
      and allows(snapshot, stage, instead) {
    serves(pairs, id)
  }

  spec swapped = pairs.with_item_at(at, instead)
  prove if not serves(pairs, id) and allows(snapshot, stage, instead) {
    is_choice(snapshot, stage, swapped)
  }
}

// The two are the same, except that one order has waited longer in the second.
spec fn has_waited_longer(first: Snapshot, second: Snapshot, id: OrderId) -> Bool {
  first.orders.get(id) is some(shorter)
    and second.orders.get(id) is some(longer)
    and longer.waited > shorter.waited
    and identical(longer, WaitingOrder { ..shorter, waited: longer.waited })
    and identical(first.couriers, second.couriers)
    and every other: OrderId {
      other == id or identical(first.orders.get(other), second.orders.get(other))
    }
}

// An order that's served would also be served if it had waited longer, whoever else waits.
pub proof fn waiting_never_loses_a_courier(
  first: Snapshot,
  second: Snapshot,
  stage: Stage,
  id: OrderId,
  first_pairs: [Match],
  second_pairs: [Match],
) {
  require has_waited_longer(first, second, id)
  require is_best(first, stage, first_pairs) and is_best(second, stage, second_pairs)
  claim if serves(first_pairs, id) { serves(second_pairs, id) }

  longer_wait_is_cheaper(first, second, stage, id, first_pairs)
  longer_wait_is_cheaper(first, second, stage, id, second_pairs)
}
