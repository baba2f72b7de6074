// The Hungarian method, by shortest augmenting paths. It takes time in proportion to
// orders × couriers × the smaller of the two, at worst.
//
// A pair earns the reward less its cost. Each order and courier has a price, which is never
// negative, and is zero for one that's left out. A pair's slack is its two prices less what it
// earns. That's never negative either, and is zero for a chosen pair. Orders are added one at a
// time, and all of this stays true of those added so far.
//
// graph.min_cost_assignment won't do, as it can't forbid a pair, and doesn't return its prices.
import ./matching { Cost, Costs, Pair }

pub data Solution { pairs: List<Pair>, order_prices: List<Int>, courier_prices: List<Int> }

const unreached = Int.max_value()

type Solver {
  reward: Int,
  order_prices: List<Int>,
  courier_prices: List<Int>,
  courier_of: List<Size?>,
  order_of: List<Size?>,
}

// A search for the chain of swaps that makes room for a new order with the least total slack.
type Search {
  distances: List<Int>,        // for each courier, the least slack of a chain that takes them
  taken_by: List<Size>,        // for each courier, the order that takes them in that chain
  unsettled: List<Size>,       // the couriers whose distance may still fall
  reached: List<(Size, Int)>,  // the orders that would have to move, each with its distance
}

// A chain ends with a courier who had no order, or with an order that's left without a courier.
type ChainEnd = free_courier(Size) | unserved_order(Size)

pub fn solve(costs: Costs) -> Solution {
  var solver = Solver {
    reward: costs.reward(),
    order_prices: List.filled(costs.rows.size, 0),
    courier_prices: List.filled(costs.courier_count, 0),
    courier_of: List.filled(costs.rows.size, none),
    order_of: List.filled(costs.courier_count, none),
  }

  for order in 0..costs.rows.size { solver.add_order(costs, order) }

  var pairs = List<Pair>()
  for order, chosen in solver.courier_of {
    if chosen is some(courier) { pairs.push(Pair { order, courier }) }
  }

  Solution { pairs, order_prices: solver.order_prices, courier_prices: solver.courier_prices }
}

fn Solver.add_order(edit self, costs: Costs, newcomer: Size) {
  @order_prices[newcomer] = @reward + matching.max_cost  // No pair earns more than this.
  var search = Search {
    distances: List.filled(costs.courier_count, unreached),
    taken_by: List.filled(costs.courier_count, newcomer),
    unsettled: List.filled_by(costs.courier_count, courier => courier),
    reached: [],
  }

  (end, length) = @find_chain(costs, edit search, newcomer)
  for (order, distance) in search.reached {
    @order_prices[order] -= length - distance
    if @courier_of[order] is some(courier) { @courier_prices[courier] += length - distance }
  }

  // Walk back along the chain, which begins at the only order in it that had no courier.
  var vacancy: Size? = match end {
    :free_courier(courier) => courier
    :unserved_order(order) => @courier_of[order].take()
  }

  while vacancy is some(courier) {
    order = search.taken_by[courier]
    @order_of[courier] = order
    vacancy = replace(edit @courier_of[order], courier)
  }
}

// Dijkstra's algorithm. Returns the end of the shortest chain, and its length. Leaving an order
// unserved adds its price to a chain.
fn Solver.find_chain(self, costs: Costs, edit search: Search, newcomer: Size) -> (ChainEnd, Int) {
  var order = newcomer, distance = 0
  var unserved = newcomer, unserved_length = @order_prices[newcomer]
  loop {
    search.reached.push((order, distance))
    if distance + @order_prices[order] < unserved_length {
      unserved = order
      unserved_length = distance + @order_prices[order]
    }

    nearest = @extend_chains(costs.rows[order], edit search, order, distance)
    if nearest is not some(at) or search.distances[search.unsettled[at]] >= unserved_length {
      return (:unserved_order(unserved), unserved_length)
    }

    courier = search.unsettled.swap_remove(at)
    distance = search.distances[courier]
    order = @order_of[courier] else return (:free_courier(courier), distance)
  }
}

// Tries giving `order` each unsettled courier, and returns where the nearest is in `unsettled`. A
// free courier wins a tie, since that ends the search.
fn Solver.extend_chains(
  self,
  row: [Cost?],
  edit search: Search,
  order: Size,
  distance: Int,
) -> Size? {
  base = distance + @order_prices[order] - @reward
  var nearest: Size? = none, least = unreached
  for at, courier in search.unsettled {
    if row[courier] is some(cost) {
      length = base + @courier_prices[courier] + cost
      if length < search.distances[courier] {
        search.distances[courier] = length
        search.taken_by[courier] = order
      }
    }

    best = search.distances[courier]
    if best < least or (best == least and @order_of[courier] is none) {
      nearest = at
      least = best
    }
  }

  nearest
}
