// When an order with slack is held, and not yet offered.
//
// Requests are read while a round is solved, so the round asks this three times, of different
// facts:
//
// - **To lend couriers,** it goes by its start. The loans are solved along with the plan, from the
//   same snapshot.
// - **To make an offer,** it goes by its end, so that no courier is sent to stand about because of
//   a time or a place that has since changed.
// - **To give an estimate,** it goes by its end too, except that an order that was booked ahead at
//   its start is still held. That one got no courier only because it wasn't in the snapshot, so it
//   keeps its estimate.
import ./city { Ride }
import ./protocol { Slack }

const horizon = 1_200  // An order with slack joins the rounds with this many seconds left to cook.

// `ready_in` is the cooking time that's left, and `ride` is that of the courier who was chosen.
pub fn is_held(slack: Slack?, ready_in: Int, ride: Ride) -> Bool {
  is_booked_ahead(slack, ready_in) or exceeds_slack(slack, ready_in, ride)
}

// Such an order takes no part in a round, so it's held whoever is free.
pub fn is_booked_ahead(slack: Slack?, ready_in: Int) -> Bool {
  slack is not none and ready_in > horizon
}

// Whether the courier would stand at the kitchen for longer than the slack. A pick and a `ready` go
// by this alone.
pub fn exceeds_slack(slack: Slack?, ready_in: Int, ride: Ride) -> Bool {
  slack is some(longest) and ready_in > ride + longest
}

test is_held {
  none, 86_400, 0   => false
  120, 220, 100     => false
  120, 221, 100     => true
  120, 1_200, 2_000 => false
  120, 1_201, 2_000 => true
}
