// What a round's claims mean, and what follows from them. The server runs none of this.
part of round

// ## What a best plan is

// This and `exact_cost` are README.md's formulas. They call neither `city` nor `costing`, so that
// they check them both.
pub spec fn riding_time(from: Point, to: Point) -> Int {
  ((from.x - to.x).abs() + (from.y - to.y).abs() + 4) / 5
}

// How long it takes to deliver the order, and then get to another kitchen.
spec fn detour(from: Point, order: WaitingOrder, next_kitchen: Point) -> Int {
  riding_time(from, order.route.kitchen)
    + riding_time(order.route.kitchen, order.route.customer)
    + riding_time(order.route.customer, next_kitchen)
}

spec fn can_take(order: WaitingOrder, id: CourierId, courier: FreeCourier) -> Bool {
  not order.declined_by.has(id)
    and if courier.due is some(due) { detour(courier.at, order, due.kitchen) <= due.ready_in }
}

pub spec fn can_pair(snapshot: Snapshot, pair: Match) -> Bool {
  snapshot.orders.get(pair.order) is some(order)
    and snapshot.couriers.get(pair.courier) is some(courier)
    and can_take(order, pair.courier, courier)
}

pub spec fn is_plan(snapshot: Snapshot, pairs: [Match]) -> Bool {
  (every pair in pairs { can_pair(snapshot, pair) }) and has_nobody_twice(pairs)
}

spec fn has_nobody_twice(pairs: [Match]) -> Bool {
  every i in 0..pairs.size {
    every j in 0..i {
      pairs[i].order != pairs[j].order and pairs[i].courier != pairs[j].courier
    }
  }
}

spec fn exact_cost(order: WaitingOrder, at: Point) -> Int {
  ride = riding_time(at, order.route.kitchen)
  ride + 3 * max(ride, order.ready_in) - 3 * order.waited
}

spec fn pair_cost(snapshot: Snapshot, pair: Match) -> Int {
  order = snapshot.orders.get(pair.order) else return 0
  courier = snapshot.couriers.get(pair.courier) else return 0
  exact_cost(order, courier.at)
}

spec fn total_cost(snapshot: Snapshot, pairs: [Match]) -> Int {
  pairs.sum(pair => pair_cost(snapshot, pair))
}

spec fn is_no_better(snapshot: Snapshot, rival: [Match], pairs: [Match]) -> Bool {
  rival.size < pairs.size
    or (rival.size == pairs.size and total_cost(snapshot, rival) >= total_cost(snapshot, pairs))
}

pub spec fn is_best_plan(snapshot: Snapshot, pairs: [Match]) -> Bool {
  is_plan(snapshot, pairs) and every rival: List<Match> {
    if is_plan(snapshot, rival) { is_no_better(snapshot, rival, pairs) }
  }
}

// ## What the best loans are

spec fn is_held_pair(snapshot: Snapshot, pair: Match) -> Bool {
  snapshot.orders.get(pair.order) is some(order)
    and snapshot.couriers.get(pair.courier) is some(courier)
    and order.slack is some(slack)
    and (order.ready_in - riding_time(courier.at, order.route.kitchen) > slack
      or order.ready_in > 1_200)
}

// The courier could deliver the other order, and be back when the planned one's food is ready.
spec fn is_back_in_time(snapshot: Snapshot, pair: Match, other: OrderId) -> Bool {
  snapshot.orders.get(pair.order) is some(mine)
    and snapshot.orders.get(other) is some(theirs)
    and snapshot.couriers.get(pair.courier) is some(courier)
    and detour(courier.at, theirs, mine.route.kitchen) <= mine.ready_in
}

spec fn can_lend(snapshot: Snapshot, planned: [Match], loan: Match) -> Bool {
  snapshot.orders.get(loan.order) is some(order)
    and order.ready_in == 0
    and not serves(planned, loan.order)
    and not order.declined_by.has(loan.courier)
    and any pair in planned {
      pair.courier == loan.courier
        and is_held_pair(snapshot, pair)
        and is_back_in_time(snapshot, pair, loan.order)
    }
}

spec fn are_loans(snapshot: Snapshot, planned: [Match], loans: [Match]) -> Bool {
  (every loan in loans { can_lend(snapshot, planned, loan) }) and has_nobody_twice(loans)
}

pub spec fn are_best_loans(snapshot: Snapshot, planned: [Match], loans: [Match]) -> Bool {
  are_loans(snapshot, planned, loans) and every rival: List<Match> {
    if are_loans(snapshot, planned, rival) { is_no_better(snapshot, rival, loans) }
  }
}

// ## Who is served

spec fn serves(pairs: [Match], id: OrderId) -> Bool {
  any pair in pairs { pair.order == id }
}

// Nobody is passed over for an order from the same kitchen that has waited less and is ready no
// sooner, unless its courier has declined them, or is on loan and couldn't be back in time.
pub proof fn nobody_jumps_the_line(snapshot: Snapshot, pairs: [Match], at: Size, id: OrderId) {
  require is_best_plan(snapshot, pairs) and at < pairs.size and snapshot.orders.has(id)

  spec mine = snapshot.orders[id]
  spec theirs = snapshot.orders[pairs[at].order]
  spec instead = Match { order: id, courier: pairs[at].courier }
  claim if mine.route.kitchen == theirs.route.kitchen
      and mine.ready_in <= theirs.ready_in
      and mine.waited > theirs.waited
      and can_pair(snapshot, instead) {
    serves(pairs, id)
  }

  spec swapped = pairs.with_item_at(at, instead)
  prove if not serves(pairs, id) and can_pair(snapshot, instead) { is_plan(snapshot, swapped) }
}

// The two are the same, except that one order has waited longer in the second.
spec fn has_waited_longer(first: Snapshot, second: Snapshot, id: OrderId) -> Bool {
  first.orders.get(id) is some(shorter)
    and second.orders.get(id) is some(longer)
    and longer.waited > shorter.waited
    and identical(longer, WaitingOrder { ..shorter, waited: longer.waited })
    and identical(first.couriers, second.couriers)
    and every other: OrderId {
      other == id or identical(first.orders.get(other), second.orders.get(other))
    }
}

// An order that a round serves would also be served if it had waited longer, whoever else waits.
pub proof fn waiting_never_loses_a_courier(
  first: Snapshot,
  second: Snapshot,
  id: OrderId,
  first_plan: [Match],
  second_plan: [Match],
) {
  require has_waited_longer(first, second, id)
  require is_best_plan(first, first_plan) and is_best_plan(second, second_plan)
  claim if serves(first_plan, id) { serves(second_plan, id) }

  longer_wait_is_cheaper(first, second, id, first_plan)
  longer_wait_is_cheaper(first, second, id, second_plan)
}
