// The Hungarian method, by shortest augmenting paths. It takes time in proportion to
// orders × the square of the number of pairs at worst, once each order's couriers are sorted.
//
// A pair earns the reward less its cost. Each order and courier has a price, which is never
// negative, and is zero for one that's left out. A pair's excess is its two prices less what it
// earns. That's never negative either, and is zero for a chosen pair. Orders are added one at a
// time, and all of this stays true of those added so far.
//
// graph.min_cost_assignment won't do, as it can't forbid a pair, and doesn't return its prices.
import ./matching { Cost, Costs, Pair }

pub data Solution { pairs: List<Pair>, order_prices: List<Int>, courier_prices: List<Int> }

const unreached = Int.max_value()

type Solver {
  reward: Int,
  order_prices: List<Int>,
  courier_prices: List<Int>,
  courier_of: List<Size?>,
  order_of: List<Size?>,

  // Each order's allowed couriers, with the cheapest last. Busy ones are dropped from the end as
  // they're met, since a courier who has an order is never without one again.
  choices: List<List<u32>>,
}

// The best way found so far to take a busy courier from their order. `distance` is the total excess
// of the chain of swaps that leads to it.
data Lead { courier: Size, price: Int, distance: Int, taken_by: Size }

// A chain's last order takes a free courier, or else goes without.
data ChainEnd { order: Size, courier: Size?, length: Int }

// Of two equally short chains that each leave an order without, the better leaves the later one.
fn ChainEnd.beats(self, other: ChainEnd) -> Bool {
  @length < other.length or (@length == other.length and @courier is none and @order > other.order)
}

// Where it could serve either of two orders for the same total, it serves the earlier.
pub fn solve(costs: Costs) -> Solution {
  var solver = Solver {
    reward: costs.reward(),
    order_prices: List.filled(costs.rows.size, 0),
    courier_prices: List.filled(costs.courier_count, 0),
    courier_of: List.filled(costs.rows.size, none),
    order_of: List.filled(costs.courier_count, none),
    choices: costs.rows.map(row => dearest_first(row)),
  }

  for order in 0..costs.rows.size { solver.add_order(costs, order) }

  var pairs = List<Pair>()
  for order, chosen in solver.courier_of {
    if chosen is some(courier) { pairs.push(Pair { order, courier }) }
  }

  Solution { pairs, order_prices: solver.order_prices, courier_prices: solver.courier_prices }
}

fn dearest_first(row: [Cost?]) -> List<u32> {
  var allowed = List<(Cost, u32)>()
  for courier, cell in row {
    if cell is some(cost) { allowed.push((cost, u32(courier))) }
  }

  allowed.sort_by_int(choice => Int(choice.0))
  allowed.reverse()
  allowed.map(choice => choice.1)
}

fn Solver.add_order(edit self, costs: Costs, newcomer: Size) {
  @order_prices[newcomer] = @reward + matching.max_cost  // No pair earns more than this.
  (end, followed) = @shortest_chain(costs, newcomer)

  // These prices leave no excess anywhere along the chain.
  @order_prices[newcomer] -= end.length
  for lead in followed {
    @order_prices[@holder(lead.courier)] -= end.length - lead.distance
    @courier_prices[lead.courier] += end.length - lead.distance
  }

  // Make the swaps from the last to the first. Each frees the courier that the one before it takes.
  var freed = @assign(end.order, end.courier)
  for _, lead in reverse followed {
    if freed == lead.courier { freed = @assign(lead.taken_by, lead.courier) }
  }
}

// Returns the courier that the order had.
fn Solver.assign(edit self, order: Size, courier: Size?) -> Size? {
  if courier is some(taken) { @order_of[taken] = order }
  replace(edit @courier_of[order], courier)
}

fn Solver.holder(self, courier: Size) -> Size {
  @order_of[courier] else panic("a lead is to a busy courier")
}

// Finds the chain of swaps that makes room for the newcomer with the least excess, by Dijkstra's
// algorithm. Returns its end, and the leads that were followed, nearest first.
fn Solver.shortest_chain(edit self, costs: Costs, newcomer: Size) -> (ChainEnd, List<Lead>) {
  var leads = List<Lead>(), followed = List<Lead>()
  for courier, holder in @order_of {
    if holder is none { continue }
    price = @courier_prices[courier]
    leads.push(Lead { courier, price, distance: unreached, taken_by: newcomer })
  }

  var order = newcomer, distance = 0
  var best = ChainEnd { order, courier: none, length: unreached }
  loop {
    end = @end_at(costs.rows[order], order, distance)
    if end.beats(best) { best = end }

    base = distance + @order_prices[order] - @reward
    nearest = shorten(edit leads, costs.rows[order], order, base) else break

    // A lead that can only tie is still worth following if it might spare an earlier order.
    displaces = best.courier is none and best.order != newcomer
    reach = leads[nearest].distance
    if reach > best.length or (reach == best.length and not displaces) { break }

    lead = leads.swap_remove(nearest)
    followed.push(lead)
    order = @holder(lead.courier)
    distance = lead.distance
  }

  (best, followed)
}

// The best way to end a chain at this order. Free couriers have no price, so only the cheapest
// matters, and any of them is better than going without.
fn Solver.end_at(edit self, row: [Cost?], order: Size, distance: Int) -> ChainEnd {
  unserved_length = distance + @order_prices[order]
  while @choices[order].last() is some(courier) {
    if @order_of[courier] is none and row[courier] is some(cost) {
      return ChainEnd { order, courier: Size(courier), length: unserved_length - @reward + cost }
    }

    _ = @choices[order].pop()
  }

  ChainEnd { order, courier: none, length: unserved_length }
}

// Updates each lead that's shorter by way of `order`, and returns where the nearest is.
fn shorten(edit leads: [Lead], row: [Cost?], order: Size, base: Int) -> Size? {
  var nearest: Size? = none, least = unreached
  for at in 0..leads.size {
    edit lead = leads[at]
    if row[lead.courier] is some(cost) and base + lead.price + cost < lead.distance {
      lead.distance = base + lead.price + cost
      lead.taken_by = order
    }

    if lead.distance < least {
      nearest = at
      least = lead.distance
    }
  }

  nearest
}
