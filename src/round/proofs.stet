// Why the best matching of a round's table is its best plan, or its best loans.
part of round

// ## What's in a table

spec fn has_no_repeats<T: Exact>(ids: [T]) -> Bool {
  every i in 0..ids.size {
    every j in 0..i { ids[i] != ids[j] }
  }
}

spec fn is_right_cell(snapshot: Snapshot, stage: Stage, pair: Match, cell: Cost?) -> Bool {
  if cell is some(cost) {
    allows(snapshot, stage, pair) and cost == pair_cost(snapshot, pair)
  } else {
    not allows(snapshot, stage, pair)
  }
}

// The table has one cell for each pair that the stage allows, with its cost, and no other costs.
spec fn tabulates(snapshot: Snapshot, stage: Stage, table: Table) -> Bool {
  Table { orders, couriers, costs } = table
  costs.rows.size == orders.size
    and costs.courier_count == couriers.size
    and has_no_repeats(orders)
    and has_no_repeats(couriers)
    and (every pair: Match {
      if allows(snapshot, stage, pair) { orders.has(pair.order) and couriers.has(pair.courier) }
    })
    and every row in 0..orders.size {
      every column in 0..couriers.size {
        pair = Match { order: orders[row], courier: couriers[column] }
        is_right_cell(snapshot, stage, pair, costs.rows[row][column])
      }
    }
}

spec fn lists_borrowers(
  snapshot: Snapshot,
  planned: [Match],
  orders: Map<OrderId, WaitingOrder>,
) -> Bool {
  every id: OrderId {
    if snapshot.orders.get(id) is some(order) and order.ready_in == 0 and not serves(planned, id) {
      identical(orders.get(id), some(order))
    } else {
      not orders.has(id)
    }
  }
}

spec fn lists_held_couriers(
  snapshot: Snapshot,
  planned: [Match],
  couriers: Map<CourierId, HeldCourier>,
) -> Bool {
  (every id, _ in couriers {
    any pair in planned { pair.courier == id and is_held_pair(snapshot, pair) }
  })
    and every pair in planned {
      if is_held_pair(snapshot, pair) {
        order = snapshot.orders[pair.order]
        at = snapshot.couriers[pair.courier]
        couriers.get(pair.courier)
          == HeldCourier { at, due_at: order.route.kitchen, due_in: order.ready_in }
      }
    }
}

// ## From positions to ids

// The two lists say the same thing, by positions and by ids.
spec fn corresponds(table: Table, pairs: [Pair], matches: [Match]) -> Bool {
  pairs.size == matches.size and every i in 0..pairs.size {
    pairs[i].order < table.orders.size
      and pairs[i].courier < table.couriers.size
      and table.orders[pairs[i].order] == matches[i].order
      and table.couriers[pairs[i].courier] == matches[i].courier
  }
}

spec fn positions(table: Table, matches: [Match]) -> [Pair] {
  matches.map(pair => Pair {
    order: Size(table.orders.find(pair.order) else 0),
    courier: Size(table.couriers.find(pair.courier) else 0),
  })
}

proof fn table_agrees(
  snapshot: Snapshot,
  stage: Stage,
  table: Table,
  pairs: [Pair],
  matches: [Match],
) {
  require tabulates(snapshot, stage, table) and corresponds(table, pairs, matches)
  claim matching.is_matching(table.costs, pairs) == is_choice(snapshot, stage, matches)
  claim if is_choice(snapshot, stage, matches) {
    matching.total_cost(table.costs, pairs) == total_cost(snapshot, matches)
  }
}

proof fn best_matching_is_best(
  snapshot: Snapshot,
  stage: Stage,
  table: Table,
  pairs: [Pair],
  matches: [Match],
) {
  require tabulates(snapshot, stage, table) and corresponds(table, pairs, matches)
  require matching.is_matching(table.costs, pairs)
  require every rival: List<Pair> {
    if matching.is_matching(table.costs, rival) { matching.is_no_better(table.costs, rival, pairs) }
  }

  claim is_best(snapshot, stage, matches)

  table_agrees(snapshot, stage, table, pairs, matches)
  prove every rival: List<Match> {
    if is_choice(snapshot, stage, rival) { is_no_better(snapshot, rival, matches) }
  } by {
    table_agrees(snapshot, stage, table, positions(table, rival), rival)
  }
}

// ## Waiting

// A longer wait allows the same choices, and lowers the cost of just those that serve that order.
proof fn longer_wait_is_cheaper(
  first: Snapshot,
  second: Snapshot,
  stage: Stage,
  id: OrderId,
  pairs: [Match],
) {
  require has_waited_longer(first, second, id)
  claim is_choice(first, stage, pairs) == is_choice(second, stage, pairs)
  claim if is_choice(first, stage, pairs) {
    if serves(pairs, id) {
      total_cost(second, pairs) < total_cost(first, pairs)
    } else {
      total_cost(second, pairs) == total_cost(first, pairs)
    }
  }
}
