// What it costs to send a courier to an order. Only the differences between costs matter, so a cost
// can be negative.
import ./city { Ride }
import ./matching { Cost }
import ./protocol { Seconds }

// The seconds that a customer has waited. A kitchen can keep a call open by putting it off, so the
// protocol gives no limit. This is 22 years, which is about all that a Cost has room for.
pub type Wait = Int where 0 <= it <= 700_000_000

// A second of a customer's time counts as three of a courier's.
const customer_weight = 3

pub fn cost(ride: Ride, ready_in: Seconds, waited: Wait) -> Cost {
  pickup_in = max(ride, ready_in)
  Cost(ride + customer_weight * (pickup_in - waited))
}

expect cost(100, 0, 0) == 400
expect cost(100, 600, 0) == 1900
expect cost(100, 600, 1000) == -1100

// Nothing calls these two lemmas. They guard against a change to the formula, in ways that round's
// lemmas don't, since those are all about orders whose waits differ.

// Of two orders that have waited as long, it's never cheaper to serve the one that's ready later.
pub proof fn readier_food_never_costs_more(
  ride: Ride,
  sooner: Seconds,
  later: Seconds,
  waited: Wait,
) {
  claim if sooner < later { cost(ride, sooner, waited) <= cost(ride, later, waited) }
}

// Ties give the longest wait its cheapest courier. This is why that's also its nearest.
pub proof fn nearer_courier_costs_less(
  nearer: Ride,
  farther: Ride,
  ready_in: Seconds,
  waited: Wait,
) {
  claim if nearer < farther {
    cost(nearer, ready_in, waited) < cost(farther, ready_in, waited)
  }
}
