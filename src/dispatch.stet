// The open orders, the free couriers, and the rules for changing them. Nothing here waits or uses a
// port: each method is told the time, and returns the messages that are to be sent. This file has
// the state and what's always true of it. The rules and the claims' terms are in dispatch/.
part dispatch/letters, dispatch/orders, dispatch/couriers, dispatch/offering
part dispatch/picks, dispatch/rounds, dispatch/lapses
part dispatch/promises, dispatch/effects, dispatch/accounts, dispatch/races

import ./city { Point, Route }
import ./costing
import ./holds
import ./offers { Offer, Offers }
import ./protocol {
  Availability, Busy, CourierId, CourierRef, Estimate, GatewayId, Match, Message, NotPicked,
  OfferDetails, OrderCall, OrderId, OrderRef, Readiness, Request, Seconds, Sighting, Slack, Status,
  Unassigned, UnassignedReason, Update, Withdrawn, WithdrawnReason,
}
import ./round { Decision, Snapshot, WaitingOrder, riding_time }

pub const max_orders = 2_000
pub const max_couriers = 5_000
const max_known_orders = 500_000  // This counts the open ones, and those that are remembered.
const memory_span = 1h  // How long an order is remembered once it has ended or been dropped.
const least_revision = 10s  // A smaller change to an estimate isn't worth a message.

pub type Dispatch {
  orders: Map<OrderId, Order> = Map(),
  couriers: Map<CourierId, Courier> = Map(),
  offers: Offers = Offers(),
  endings: Map<OrderId, Ending> = Map(),
  dropped: Map<OrderId, Dropped> = Map(),
  jobs: Map<CourierId, OrderId> = Map(),  // what each courier who is out has yet to deliver
}
  // An offer is for an open order, to a free courier who hasn't declined it.
  claim every id, offer in @offers.by_order {
    @orders.has(id)
      and @couriers.has(offer.courier)
      and not has_declined(@orders[id], offer.courier)
  }

  // An offer that expired stays away for as long as its order is open.
  claim every method {
    every id, order in old @orders {
      if @orders.has(id) {
        every courier in order.missed_by { @orders[id].missed_by.has(courier) }
      }
    }
  }

  // **A refusal outlasts any connection.** It stands until its order has ended or is forgotten.
  claim every method {
    every id: OrderId {
      every courier: CourierId {
        if has_refused(old self, id, courier) and (@orders.has(id) or @dropped.has(id)) {
          has_refused(self, id, courier)
        }
      }
    }
  }

  // The quotas in README.md.
  claim @orders.size <= 2_000 and @couriers.size <= 5_000
  claim @orders.size + @endings.size + @dropped.size <= 500_000

  // An order keeps its details and its place in line, and only a lost connection drops it with no
  // outcome.
  claim every method {
    every id, order in old @orders {
      if @orders.get(id) is some(later) { has_same_details(order, later) }
    }
  }

  // With slack, an order's timeout runs from when its food is ready.
  claim every _, order in @orders {
    if order.slack is not none { order.deadline == order.facts.ready_at + order.timeout * 1s }
  }

  // **No timeout while it cooks.**
  claim every method {
    every id, order in old @orders {
      if order.slack is not none
          and @endings.get(id) is some(ending)
          and ending.outcome is :timed_out {
        ending.remembered_from >= order.facts.ready_at
      }
    }
  }

  // Only a request changes an order's times. `does_nothing_else` says which.
  claim every method except [handle, reschedule] {
    every id, order in old @orders {
      if @orders.get(id) is some(later) { has_same_times(order, later) }
    }
  }

  claim every method except [handle, reschedule] {
    every id, _ in @dropped { kitchens_word(self, id) == kitchens_word(old self, id) }
  }

  claim every method except [disconnect, drop_order] {
    every id, _ in old @orders { @orders.has(id) or @endings.has(id) }
  }

  // **No lost cancellation.** An order that was taken is known, in one way at a time, until it's
  // old enough to forget. So a `cancel` always finds it.
  claim every id, _ in @dropped { not @orders.has(id) and not @endings.has(id) }
  claim every method except [forget_old_orders] {
    every id: OrderId {
      if knows(old self, id) { knows(self, id) }
    }
  }

  // An order's hour runs from its latest drop, and nothing but that starts it again.
  claim every method except [disconnect, drop_order] {
    every id, lost in @dropped { (old @dropped).get(id)?.at == lost.at }
  }

  // **No lost dinner.** While an id is known, it stands for one kitchen and one customer.
  claim every method {
    every id: OrderId {
      if knows(old self, id) and knows(self, id) { places(self, id) == places(old self, id) }
    }
  }

  // Only a request frees a courier, and only a round or a pick makes an offer.
  claim every method except [handle, add_courier] {
    every id, _ in @couriers { (old @couriers).has(id) }
  }

  claim every method except [make_offers, offer, handle, pick, send_offer] {
    every id, offer in @offers.by_order { (old @offers.by_order).get(id) == offer }
  }

  // **One outcome.** An order that has ended isn't open, and how it ended never changes.
  claim every id, _ in @orders { not @endings.has(id) }
  claim every method except [forget_old_orders] {
    every id, ending in old @endings { @endings.get(id) == ending }
  }

  // **No second job.** A courier who is out has won that order, and is neither free nor on offer.
  claim every courier, id in @jobs { @endings.get(id)?.outcome == Outcome.assigned(courier) }
  claim every courier, _ in @jobs { not @couriers.has(courier) }
  claim every _, offer in @offers.by_order { not @jobs.has(offer.courier) }

  // Whoever wins an order is out on it from then, and a job begins at no other time.
  claim every method {
    every id, ending in @endings {
      if not (old @endings).has(id) and ending.outcome is :assigned(courier) {
        @jobs.get(courier) == id
      }
    }
  }

  claim every method {
    every courier, id in @jobs { (old @jobs).get(courier) == id or not (old @endings).has(id) }
  }

  // **No job is forgotten before its pickup.** Its hour doesn't begin until the food is ready.
  claim every method {
    every id, order in old @orders {
      if @endings.get(id) is some(ending) and ending.outcome is :assigned(_) {
        ending.remembered_from >= order.facts.ready_at
      }
    }
  }

  // While its order is remembered, only a request ends a job. `does_nothing_else` says which.
  claim every method except [handle, add_courier] {
    every courier, id in old @jobs {
      if @endings.has(id) { @jobs.get(courier) == id }
    }
  }

pub fn Dispatch.new() -> Dispatch { Dispatch {} }

// Each request's helper claims its own share of these, most often by `accounts_for`. Without that,
// the prover would have to work through every helper at once, and would run out of time.
pub fn Dispatch.handle(
  edit self,
  from: GatewayId,
  request: Request,
  now: MonotonicTime,
  offer_timeout: Duration,
) -> List<Letter> {
  claim carries_out(old self, self, from, request, now, offer_timeout, result)
  claim does_nothing_else(old self, self, request)
  claim accounts_for(old self, self, from, request, now, result)

  // Two harms that must never happen, whatever those rules say.
  claim makes_only_fair_offers(old self, result)
  claim if request is :order(call) { is_for_places_sent(old self, self, from, call, result) }

  match request {
    :order(call) => @open(from, call, now)
    :cancel(target) => @cancel(from, target.order, now)
    :ready(word) => @reschedule(from, word, now)
    :available(report) => @add_courier(from, report, now)
    :position(sighting) => @move_courier(sighting)
    :unavailable(target) => @remove_courier(target.courier, :unavailable, now)
    :accept(answer) => @accept(from, answer, now)
    :refuse(answer) => @refuse(from, answer, now)
    :pick(choice) => @pick(from, choice, now, offer_timeout)
    :status => tell(from, :status(@status()))
  }
}

fn Dispatch.status(self) -> Status {
  Status { orders: @orders.size, couriers: @couriers.size, offers: @offers.by_order.size }
}
