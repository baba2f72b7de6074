// The assignment problem: pair as many orders with couriers as possible, at the lowest total cost.
// Orders and couriers are just positions in a table here.
import ./hungarian { Solution }
import ./ties

pub const max_cost = 2_100_000_000
pub type Cost = i32 where -max_cost <= it <= max_cost

// `rows[order][courier]` is the cost of that pair, or none if it isn't allowed.
pub data Costs { courier_count: Size, rows: List<List<Cost?>> }
  where every row in rows { row.size == courier_count }

pub data Pair { order: Size, courier: Size }

// What serving an order is worth. It's more than any two matchings can differ in cost, so serving
// one more order always beats any saving.
pub fn Costs.reward(self) -> Int { 2 * max_cost * (@rows.size + 1) }

// ## What a best matching is

// Every pair is allowed, and no order or courier is in two.
pub spec fn is_matching(costs: Costs, pairs: [Pair]) -> Bool {
  (every pair in pairs { is_allowed(costs, pair) }) and every i in 0..pairs.size {
    every j in 0..i {
      pairs[i].order != pairs[j].order and pairs[i].courier != pairs[j].courier
    }
  }
}

pub spec fn is_allowed(costs: Costs, pair: Pair) -> Bool { cell(costs, pair) is not none }

spec fn cell(costs: Costs, pair: Pair) -> Cost? {
  row = try costs.rows.get(pair.order)
  try row.get(pair.courier)
}

pub spec fn total_cost(costs: Costs, pairs: [Pair]) -> Int {
  pairs.sum(pair => Int(cell(costs, pair) else 0))
}

pub spec fn is_no_better(costs: Costs, rival: [Pair], pairs: [Pair]) -> Bool {
  rival.size < pairs.size
    or (rival.size == pairs.size and total_cost(costs, rival) >= total_cost(costs, pairs))
}

// The solver isn't proved, but its answer is checked on every call, and the check is.
pub fn best_matching(costs: Costs) -> List<Pair> {
  claim is_matching(costs, result)
  claim every rival: List<Pair> {
    if is_matching(costs, rival) { is_no_better(costs, rival, result) }
  }

  var solution = hungarian.solve(costs)
  ties.favor_earlier(costs, edit solution)
  if not is_certified(costs, solution) { panic("the solver's answer isn't the best matching") }
  prove every rival: List<Pair> {
    if is_matching(costs, rival) { is_no_better(costs, rival, solution.pairs) }
  } by {
    nothing_beats(costs, solution, rival)
  }

  solution.pairs
}

// ## The check
// If the prices of every allowed pair cover what it earns, no matching can earn more than all the
// prices together. So one that earns exactly that is the best.

spec fn prices_cover(costs: Costs, solution: Solution) -> Bool {
  solution.order_prices.size == costs.rows.size
    and solution.courier_prices.size == costs.courier_count
    and (every price in solution.order_prices { price >= 0 })
    and (every price in solution.courier_prices { price >= 0 })
    and every order in 0..costs.rows.size {
      every courier in 0..costs.courier_count {
        if costs.rows[order][courier] is some(cost) {
          solution.order_prices[order] + solution.courier_prices[courier] >= costs.reward() - cost
        }
      }
    }
}

spec fn earns_its_prices(costs: Costs, solution: Solution) -> Bool {
  solution.pairs.size * costs.reward() - total_cost(costs, solution.pairs)
    == solution.order_prices.sum() + solution.courier_prices.sum()
}

fn is_certified(costs: Costs, solution: Solution) -> Bool {
  claim if result {
    is_matching(costs, solution.pairs)
      and prices_cover(costs, solution)
      and earns_its_prices(costs, solution)
  }

  total = checked_cost(costs, solution.pairs) else return false
  has_covering_prices(costs, solution)
    and solution.pairs.size * costs.reward() - total
      == solution.order_prices.sum() + solution.courier_prices.sum()
}

// Returns the total cost, or none if the pairs aren't a matching.
fn checked_cost(costs: Costs, pairs: [Pair]) -> Int? {
  claim if result is some(total) {
    is_matching(costs, pairs) and total == total_cost(costs, pairs)
  }

  var sum = 0
  for at, pair in pairs {
    if pair.order >= costs.rows.size or pair.courier >= costs.courier_count { return none }
    if pairs[..at].any(other => other.order == pair.order or other.courier == pair.courier) {
      return none
    }

    sum += try costs.rows[pair.order][pair.courier]
  }

  sum
}

fn has_covering_prices(costs: Costs, solution: Solution) -> Bool {
  claim if result { prices_cover(costs, solution) }

  Solution { order_prices, courier_prices, .. } = solution
  if order_prices.size != costs.rows.size or courier_prices.size != costs.courier_count {
    return false
  }

  if order_prices.any(price => price < 0) or courier_prices.any(price => price < 0) { return false }

  reward = costs.reward()
  for order, row in costs.rows {
    for courier, allowed in row {
      if allowed is some(cost) and order_prices[order] + courier_prices[courier] < reward - cost {
        return false
      }
    }
  }

  true
}

// ## Why the check is enough

proof fn nothing_beats(costs: Costs, solution: Solution, rival: [Pair]) {
  require is_matching(costs, solution.pairs)
  require prices_cover(costs, solution) and earns_its_prices(costs, solution)
  claim if is_matching(costs, rival) { is_no_better(costs, rival, solution.pairs) }

  if is_matching(costs, rival) {
    earns_at_most(costs, rival, solution.order_prices, solution.courier_prices)

    // The rival has no more pairs than there are orders, so one more reward outweighs its savings.
    pigeonhole_in_range(rival, pair => pair.order, 0, costs.rows.size)
  }
}

// Each pair in turn is paid for by its own two prices, which are then used up.
proof fn earns_at_most(costs: Costs, pairs: [Pair], order_prices: [Int], courier_prices: [Int]) {
  require is_matching(costs, pairs)
  require order_prices.size == costs.rows.size and courier_prices.size == costs.courier_count
  require every price in order_prices { price >= 0 }
  require every price in courier_prices { price >= 0 }
  require every pair in pairs {
    order_prices[pair.order] + courier_prices[pair.courier]
      >= costs.reward() - (cell(costs, pair) else 0)
  }

  claim pairs.size * costs.reward() - total_cost(costs, pairs)
    <= order_prices.sum() + courier_prices.sum()

  if pairs.last() is some(last) {
    earns_at_most(
      costs,
      pairs[..pairs.size - 1],
      order_prices.with_item_at(last.order, 0),
      courier_prices.with_item_at(last.courier, 0),
    )
  }
}
