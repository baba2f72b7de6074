// Why the best matching of a round's table is its best plan, and why that gives the best loans too.
part of round

spec fn is_right_cell(
  order: WaitingOrder,
  id: CourierId,
  courier: FreeCourier,
  cell: Cost?,
) -> Bool {
  if cell is some(cost) {
    can_take(order, id, courier) and cost == exact_cost(order, courier.at)
  } else {
    not can_take(order, id, courier)
  }
}

// The table has a row for each order and a column for each courier, in the snapshot's order.
spec fn tabulates(snapshot: Snapshot, costs: Costs) -> Bool {
  costs.rows.size == snapshot.orders.size
    and costs.courier_count == snapshot.couriers.size
    and every row in 0..costs.rows.size {
      every column in 0..costs.courier_count {
        is_right_cell(
          snapshot.orders.value_at(row),
          snapshot.couriers.key_at(column),
          snapshot.couriers.value_at(column),
          costs.rows[row][column],
        )
      }
    }
}

// The two lists say the same thing, by positions and by ids.
spec fn corresponds(snapshot: Snapshot, pairs: [Pair], matches: [Match]) -> Bool {
  pairs.size == matches.size and every i in 0..pairs.size {
    pairs[i].order < snapshot.orders.size
      and pairs[i].courier < snapshot.couriers.size
      and snapshot.orders.key_at(pairs[i].order) == matches[i].order
      and snapshot.couriers.key_at(pairs[i].courier) == matches[i].courier
  }
}

spec fn positions(snapshot: Snapshot, matches: [Match]) -> [Pair] {
  matches.map(pair => Pair {
    order: Size(snapshot.orders.position(pair.order) else 0),
    courier: Size(snapshot.couriers.position(pair.courier) else 0),
  })
}

proof fn table_agrees(snapshot: Snapshot, costs: Costs, pairs: [Pair], matches: [Match]) {
  require tabulates(snapshot, costs) and corresponds(snapshot, pairs, matches)
  claim matching.is_matching(costs, pairs) == is_plan(snapshot, matches)
  claim if is_plan(snapshot, matches) {
    matching.total_cost(costs, pairs) == total_cost(snapshot, matches)
  }
}

proof fn best_matching_is_best_plan(
  snapshot: Snapshot,
  costs: Costs,
  pairs: [Pair],
  matches: [Match],
) {
  require tabulates(snapshot, costs) and corresponds(snapshot, pairs, matches)
  require matching.is_matching(costs, pairs)
  require every rival: List<Pair> {
    if matching.is_matching(costs, rival) { matching.is_no_better(costs, rival, pairs) }
  }

  claim is_best_plan(snapshot, matches)

  table_agrees(snapshot, costs, pairs, matches)
  prove every rival: List<Match> {
    if is_plan(snapshot, rival) { is_no_better(snapshot, rival, matches) }
  } by {
    table_agrees(snapshot, costs, positions(snapshot, rival), rival)
  }
}

// A longer wait allows the same plans, and lowers the cost of just those that serve that order.
proof fn longer_wait_is_cheaper(first: Snapshot, second: Snapshot, id: OrderId, pairs: [Match]) {
  require has_waited_longer(first, second, id)
  claim is_plan(first, pairs) == is_plan(second, pairs)
  claim if is_plan(first, pairs) {
    if serves(pairs, id) {
      total_cost(second, pairs) < total_cost(first, pairs)
    } else {
      total_cost(second, pairs) == total_cost(first, pairs)
    }
  }
}

// ## Loans

spec fn lists_borrowers(
  snapshot: Snapshot,
  planned: [Match],
  orders: Map<OrderId, WaitingOrder>,
) -> Bool {
  every id: OrderId {
    if snapshot.orders.get(id) is some(order) and order.ready_in == 0 and not serves(planned, id) {
      identical(orders.get(id), some(order))
    } else {
      not orders.has(id)
    }
  }
}

spec fn lists_held_couriers(
  snapshot: Snapshot,
  planned: [Match],
  couriers: Map<CourierId, FreeCourier>,
) -> Bool {
  (every id, _ in couriers {
    any pair in planned { pair.courier == id and is_held_pair(snapshot, pair) }
  })
    and every pair in planned {
      if is_held_pair(snapshot, pair) {
        order = snapshot.orders[pair.order]
        due = Pickup { kitchen: order.route.kitchen, ready_in: order.ready_in }
        couriers.get(pair.courier) == FreeCourier { at: snapshot.couriers[pair.courier].at, due }
      }
    }
}

proof fn leftovers_agree(
  snapshot: Snapshot,
  planned: [Match],
  leftovers: Snapshot,
  loans: [Match],
) {
  require lists_borrowers(snapshot, planned, leftovers.orders)
  require lists_held_couriers(snapshot, planned, leftovers.couriers)
  claim is_plan(leftovers, loans) == are_loans(snapshot, planned, loans)
  claim if is_plan(leftovers, loans) { total_cost(leftovers, loans) == total_cost(snapshot, loans) }

  // The leftovers allow just the pairs that are loans.
  prove every loan: Match {
    can_pair(leftovers, loan) == can_lend(snapshot, planned, loan)
  }
}

proof fn best_plan_of_leftovers(
  snapshot: Snapshot,
  planned: [Match],
  leftovers: Snapshot,
  loans: [Match],
) {
  require lists_borrowers(snapshot, planned, leftovers.orders)
  require lists_held_couriers(snapshot, planned, leftovers.couriers)
  require is_best_plan(leftovers, loans)
  claim are_best_loans(snapshot, planned, loans)

  leftovers_agree(snapshot, planned, leftovers, loans)
  prove every rival: List<Match> {
    if are_loans(snapshot, planned, rival) { is_no_better(snapshot, rival, loans) }
  } by {
    leftovers_agree(snapshot, planned, leftovers, rival)
  }
}
