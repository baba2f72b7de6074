// Chooses among the best matchings that serve the same orders. There are often many: orders from
// one kitchen can share out their couriers in any way for the same total.
//
// The solver's prices say which they are. A matching is as good as the solver's if none of its
// pairs has any excess, and it leaves out no courier who has a price. And of two couriers that an
// order has no excess with, the one with the higher price costs it less.
import bitset { BitSet }
import ./hungarian { Solution }
import ./matching { Costs, Pair }

// The couriers who are left out are held by one more order, at the end, which stands for nobody.
type Trades {
  courier_of: List<Size>,
  order_of: List<Size>,
  options: List<BitSet>,  // the couriers that each order may have
}

// Gives the first order the cheapest courier that it can have, then the second, and so on.
pub fn favor_earlier(costs: Costs, edit solution: Solution) {
  prices = solution.courier_prices
  everyone = BitSet().complement(costs.courier_count)
  ranking = everyone.list().sorted_by(courier => -prices[courier])

  var trades = Trades(costs, solution)
  for Pair { order, .. } in solution.pairs {
    own = trades.courier_of[order]
    var unasked = copy everyone
    for courier in ranking {
      if prices[courier] <= prices[own] { break }
      if not trades.options[order].has(courier) or not unasked.remove(courier) { continue }
      if trades.release(courier, own, edit unasked) {
        trades.assign(order, courier)
        break
      }
    }

    // Later orders may still move it to another courier, but only one that costs it the same.
    price = prices[trades.courier_of[order]]
    trades.options[order].retain_all(couriers_where(costs, courier => prices[courier] == price))
  }

  for edit pair in solution.pairs { pair.courier = trades.courier_of[pair.order] }
}

fn couriers_where(costs: Costs, matches: fn(Size) -> Bool) -> BitSet {
  var couriers = BitSet()
  for courier in 0..costs.courier_count {
    if matches(courier) { couriers.add(courier) }
  }

  couriers
}

fn Trades.new(costs: Costs, solution: Solution) -> Trades {
  prices = solution.courier_prices
  var options = List<BitSet>()
  for order, row in costs.rows {
    rest = costs.reward() - solution.order_prices[order]
    options.push(couriers_where(costs, at => row[at] is some(cost) and prices[at] + cost == rest))
  }

  nobody = options.size
  options.push(couriers_where(costs, courier => prices[courier] == 0))

  var trades = Trades {
    courier_of: List.filled(options.size, Size(0)),
    order_of: List.filled(costs.courier_count, nobody),
    options,
  }

  for pair in solution.pairs { trades.assign(pair.order, pair.courier) }
  trades
}

fn Trades.assign(edit self, order: Size, courier: Size) {
  @courier_of[order] = courier
  @order_of[courier] = order
}

// Moves the order that holds `wanted` to another courier, by a chain of such moves whose last order
// takes `spare`. Returns false, and moves nobody, if there's no such chain.
fn Trades.release(edit self, wanted: Size, spare: Size, edit unasked: BitSet) -> Bool {
  holder = @order_of[wanted]
  if @options[holder].has(spare) {
    @assign(holder, spare)
    return true
  }

  var others = copy @options[holder]
  others.retain_all(unasked)
  unasked.remove_all(others)
  for courier in others.iter() {
    // allow(may-not-terminate): each courier is asked once, since they leave `unasked` first
    if @release(courier, spare, edit unasked) {
      @assign(holder, courier)
      return true
    }
  }

  false
}
