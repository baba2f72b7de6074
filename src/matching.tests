import random

fn table(take rows: List<List<Cost?>>) -> Costs { Costs { courier_count: rows[0].size, rows } }

fn couriers(costs: Costs) -> List<(Size, Size)> {
  best_matching(costs).map(pair => (pair.order, pair.courier))
}

test "the first order gives up its nearest courier if that's cheaper overall" {
  expect couriers(table([[1, 2], [2, 100]])) == [(0, 1), (1, 0)]
}

test "serving one more order beats any saving" {
  expect couriers(table([[-max_cost, max_cost], [max_cost, none]])) == [(0, 1), (1, 0)]
}

test "when couriers are short, the cheapest order is served, or the first of equals" {
  expect couriers(table([[5], [3], [3], [none]])) == [(1, 0)]
}

test "a cheaper order takes the place of the last of two equals" {
  expect couriers(table([[5, 5], [5, 5], [0, 0]])).map(pair => pair.0) == [0, 2]
}

test "there may be nothing to match" {
  expect best_matching(Costs { courier_count: 3, rows: [] }) == []
  expect best_matching(each(table([[], []]), table([[none, none]]))) == []
}

// Tries every matching of the rows from `order` on, and returns the best as (minus its size, its
// cost, the orders that it serves, what each of those costs). So of two that cost the same, it
// serves the earlier orders, and then gives the earlier ones the cheaper couriers.
fn by_brute_force(
  rows: [List<Cost?>],
  order: Size,
  used: List<Int>,
) -> (Int, Int, List<Int>, List<Int>) {
  row = rows.get(order) else return (0, 0, [], [])
  var best = by_brute_force(rows, order + 1, used)
  for courier, cell in row {
    if cell is some(cost) and not used.has(courier) {
      rest = by_brute_force(rows, order + 1, used + [courier])
      candidate = (rest.0 - 1, rest.1 + cost, [Int(order)] + rest.2, [Int(cost)] + rest.3)
      if candidate < best { best = candidate }
    }
  }

  best
}

fn expect_best(costs: Costs) {
  pairs = best_matching(costs).sorted_by(pair => pair.order)
  expect Set.of(pairs.map(pair => pair.order)).size == pairs.size
  expect Set.of(pairs.map(pair => pair.courier)).size == pairs.size
  served = pairs.map(pair => Int(pair.order))
  paid = pairs.map(pair => Int(costs.rows[pair.order][pair.courier] else panic("not allowed")))
  expect (-pairs.size, paid.sum(), served, paid) == by_brute_force(costs.rows, 0, [])
}

test "agrees with brute force on every 3 by 3 table of a few values" {
  values: List<Cost?> = [none, 0, 1]
  for code in 0..3.pow(9) {
    expect_best(table(List.filled_by(3, order => {
      List.filled_by(3, courier => values[code / 3.pow(3 * order + courier) % 3])
    })))
  }
}

test "agrees with brute force on tables of any shape, sparse or full of ties" {
  var rng = random.new(1)
  for _ in 0..2_000 {
    courier_count = rng.below(7)
    spread = [1, 10, max_cost][rng.below(3)]
    forbidden_tenths = rng.below(9)
    var rows = List<List<Cost?>>()
    for _ in 0..rng.below(7) {
      var row = List<Cost?>()
      for _ in 0..courier_count {
        cost = Cost(rng.below(2 * spread + 1) - spread)
        row.push(if rng.below(10) < forbidden_tenths { none } else { cost })
      }

      rows.push(row)
    }

    expect_best(Costs { courier_count, rows })
  }
}

test "the check refuses a wrong answer" {
  costs = table([[1, 2], [2, 100]])
  right = hungarian.solve(costs)
  expect is_certified(costs, right)

  wrong = each([(0, 0), (1, 1)], [(0, 0)], [(0, 1), (0, 1)], [(0, 1), (1, 2)])
  pairs = wrong.map(((order, courier)) => Pair { order, courier })
  expect not is_certified(costs, Solution { ..right, pairs })
  expect not is_certified(costs, Solution {
    pairs: [],
    order_prices: [0, 0],
    courier_prices: [0, 0],
  })
}
