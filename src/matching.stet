// The assignment problem: pair as many orders with couriers as possible, at the lowest total cost.
// Orders and couriers are just positions in a table here.
import ./hungarian

pub const max_cost = 10_000_000
pub type Cost = i32 where -max_cost <= it <= max_cost

// `rows[order][courier]` is the cost of that pair, or none if it isn't allowed.
pub data Costs { courier_count: Size, rows: List<List<Cost?>> }
  where every row in rows { row.size == courier_count }

pub data Pair { order: Size, courier: Size }

// What serving an order is worth. It's more than any two matchings can differ in cost, so serving
// one more order always beats any saving.
pub fn Costs.reward(self) -> Int { 2 * max_cost * (@rows.size + 1) }

// The pairs are in the order of the rows.
pub fn best_matching(costs: Costs) -> List<Pair> { hungarian.solve(costs).pairs }
