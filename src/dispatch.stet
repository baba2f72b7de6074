// The open orders, the free couriers, and the rules for changing them. Nothing here waits or uses a
// port: each method is told the time, and returns the messages that are to be sent. This file has
// the state and what's always true of it. The rules and the claims' terms are in dispatch/.
part dispatch/letters, dispatch/orders, dispatch/couriers, dispatch/offering
part dispatch/picks, dispatch/rounds, dispatch/lapses
part dispatch/promises, dispatch/effects, dispatch/accounts, dispatch/races

import ./city { Point, Route }
import ./holds
import ./offers { Offer, Offers }
import ./costing
import ./protocol {
  Availability, Busy, CourierId, CourierRef, Estimate, GatewayId, OfferDetails, Match, Message,
  NotPicked, OrderCall, OrderId, OrderRef, Readiness, Request, Seconds, Sighting, Slack, Status,
  Unassigned, UnassignedReason, Update, Withdrawn, WithdrawnReason,
}
import ./round { Snapshot, WaitingOrder, riding_time }

pub const max_orders = 2_000
pub const max_couriers = 5_000
const max_known_orders = 500_000  // This counts the open ones, and those that are remembered.
const memory_span = 1h  // How long an order is remembered once it has ended or been dropped.
const least_revision = 10s  // A smaller change to an estimate isn't worth a message.

pub type Dispatch {
  orders: Map<OrderId, Order> = Map(),
  couriers: Map<CourierId, Courier> = Map(),
  offers: Offers = Offers(),
  endings: Map<OrderId, Ending> = Map(),
  dropped: Map<OrderId, Dropped> = Map(),
  jobs: Map<CourierId, OrderId> = Map(),  // what each courier who is out has yet to deliver
}
  // An offer is for an open order, to a free courier who hasn't declined it.
  claim every id, offer in @offers.by_order {
    @orders.has(id)
      and @couriers.has(offer.courier)
      and not has_declined(@orders[id], offer.courier)
  }

  // A job that was declined stays away for as long as its order is open.
  claim every method {
    every id, order in old @orders {
      if @orders.has(id) {
        every courier: CourierId {
          if has_declined(order, courier) { has_declined(@orders[id], courier) }
        }
      }
    }
  }

  // **A refusal outlasts any connection.** It stands until its order has ended or is forgotten.
  claim every method {
    every id: OrderId {
      every courier: CourierId {
        if has_refused(old self, id, courier) and (@orders.has(id) or @dropped.has(id)) {
          has_refused(self, id, courier)
        }
      }
    }
  }

  // The quotas in README.md.
  claim @orders.size <= 2_000 and @couriers.size <= 5_000
  claim @orders.size + @endings.size + @dropped.size <= 500_000

  // An order keeps its details and its place in line, and only a lost connection drops it with no
  // outcome.
  claim every method {
    every id, order in old @orders {
      if @orders.get(id) is some(later) { has_same_details(order, later) }
    }
  }

  // With slack, an order's timeout runs from when its food is ready.
  claim every _, order in @orders {
    if order.slack is not none { order.deadline == order.facts.ready_at + order.timeout * 1s }
  }

  // **No timeout while it cooks.**
  claim every method {
    every id, order in old @orders {
      if order.slack is not none
          and @endings.get(id) is some(ending)
          and ending.outcome is :timed_out {
        ending.remembered_from >= order.facts.ready_at
      }
    }
  }

  // Only a request changes an order's times. `handle` says which.
  claim every method except [handle, reschedule] {
    every id, order in old @orders {
      if @orders.get(id) is some(later) { has_same_times(order, later) }
    }
  }

  claim every method except [handle, reschedule] {
    every id, _ in @dropped { kitchens_word(self, id) == kitchens_word(old self, id) }
  }

  claim every method except [disconnect, drop_order] {
    every id, _ in old @orders { @orders.has(id) or @endings.has(id) }
  }

  // **No lost cancellation.** An order that was taken is known, in one way at a time, until it's
  // old enough to forget. So a `cancel` always finds it.
  claim every id, _ in @dropped { not @orders.has(id) and not @endings.has(id) }
  claim every method except [forget_old_orders] {
    every id: OrderId {
      if knows(old self, id) { knows(self, id) }
    }
  }

  // An order's hour runs from its latest drop, and nothing but that starts it again.
  claim every method except [disconnect, drop_order] {
    every id, lost in @dropped { (old @dropped).get(id)?.at == lost.at }
  }

  // **No lost dinner.** While an id is known, it stands for one kitchen and one customer.
  claim every method {
    every id: OrderId {
      if knows(old self, id) and knows(self, id) { places(self, id) == places(old self, id) }
    }
  }

  // Only a request frees a courier, and only a round or a pick makes an offer.
  claim every method except [handle, add_courier] {
    every id, _ in @couriers { (old @couriers).has(id) }
  }

  claim every method except [offer, handle, pick, send_offer] {
    every id, offer in @offers.by_order { (old @offers.by_order).get(id) == offer }
  }

  // **One outcome.** An order that has ended isn't open, and how it ended never changes.
  claim every id, _ in @orders { not @endings.has(id) }
  claim every method except [forget_old_orders] {
    every id, ending in old @endings { @endings.get(id) == ending }
  }

  // **No second job.** A courier who is out has won that order, and is neither free nor on offer.
  claim every courier, id in @jobs { @endings.get(id)?.outcome == Outcome.assigned(courier) }
  claim every courier, _ in @jobs { not @couriers.has(courier) }
  claim every _, offer in @offers.by_order { not @jobs.has(offer.courier) }

  // Whoever wins an order is out on it from then, and a job begins at no other time.
  claim every method {
    every id, ending in @endings {
      if not (old @endings).has(id) and ending.outcome is :assigned(courier) {
        @jobs.get(courier) == id
      }
    }
  }

  claim every method {
    every courier, id in @jobs { (old @jobs).get(courier) == id or not (old @endings).has(id) }
  }

  // **No job is forgotten before its pickup.** Its hour doesn't begin until the food is ready.
  claim every method {
    every id, order in old @orders {
      if @endings.get(id) is some(ending) and ending.outcome is :assigned(_) {
        ending.remembered_from >= order.facts.ready_at
      }
    }
  }

  // While its order is remembered, only a request ends a job. `handle` says which.
  claim every method except [handle, add_courier] {
    every courier, id in old @jobs {
      if @endings.has(id) { @jobs.get(courier) == id }
    }
  }

pub fn Dispatch.new() -> Dispatch { Dispatch {} }

pub fn Dispatch.handle(
  edit self,
  from: GatewayId,
  request: Request,
  now: MonotonicTime,
  offer_timeout: Duration,
) -> List<Letter> {
  // Whatever is asked, and in whatever order, nobody is told of an outcome but the one on record.
  claim every letter in result { is_truthful(@endings, letter.message) }

  // **Each call finishes once.**
  claim request_balances_calls(old self, self, from, request, result)

  // The same goes for each offer, and no request but a pick causes a new one.
  claim if request is not :pick(_) {
    (every letter in result { letter.message is not :offer(_) })
      and every id, offer in @offers.by_order { (old @offers.by_order).get(id) == offer }
  }

  claim request_balances_offers(old self, self, from, request, now, result)

  // Whatever a dispatcher asks for, nobody is sent to stand about, or back to a job they declined.
  claim every letter in result {
    if letter.message is :offer(offered) { is_fair_offer(old self, offered) }
  }

  // **One reply to a pick.**
  claim pick_replies_sent(result) == if request is :pick(_) { 1 } else { 0 }
  claim every letter in result {
    if letter.message is :not_picked(_) { identical(self, old self) and result.size == 1 }
  }

  // A gateway only gets a call, or an outcome in place of one, for the places that it sent.
  claim if request is :order(call)
      and open_calls(self, from, call.order) > open_calls(old self, from, call.order) {
    places(self, call.order) == (call.kitchen, call.customer)
  }

  claim if request is :order(call)
      and result.any(letter => letter.to == from and letter.message is :assigned(_)) {
    places(self, call.order) == (call.kitchen, call.customer)
  }

  // A request ends no order but the one that it cancels or accepts.
  claim every id, _ in old @orders {
    @orders.has(id)
      or (request is :cancel(target) and target.order == id)
      or (request is :accept(answer) and answer.order == id)
  }

  claim every id, _ in old @dropped {
    @dropped.has(id)
      or (request is :cancel(target) and target.order == id)
      or (request is :order(call) and call.order == id)
  }

  // Nor does it change an order's times, unless it's a `ready` for that order.
  claim every id, order in old @orders {
    if @orders.get(id) is some(later) {
      has_same_times(order, later) or (request is :ready(word) and word.order == id)
    }
  }

  claim every id, _ in @dropped {
    kitchens_word(self, id) == kitchens_word(old self, id)
      or (request is :ready(word) and word.order == id)
  }

  // A courier's moving never withdraws an offer.
  claim if request is :position(_) { identical(@offers, old @offers) }

  claim records_lapses(old self, self, now)
  claim if request is :ready(word) { carries_out_ready(old self, self, from, word, now, result) }
  claim if request is :order(call) { carries_out_order(old self, self, from, call, now, result) }
  claim if request is :available(seen) { carries_out_available(old self, self, from, seen, result) }
  claim if request is :unavailable(target) { not @couriers.has(target.courier) }
  claim if request is :accept(answer) {
    carries_out_accept(old self, self, from, answer, now, result)
  }

  claim if request is :accept(answer) { gives_last_estimate(old self, answer, now, result) }
  claim if request is :refuse(answer) {
    carries_out_refuse(old self, self, from, answer, now, result)
  }

  claim if request is :cancel(target) {
    carries_out_cancel(old self, self, from, target.order, now, result)
  }

  claim if request is :pick(choice) {
    carries_out_pick(old self, self, from, choice, now, offer_timeout, result)
  }

  // Once an order that the server knows has been canceled, it has ended, and it has no courier
  // unless it had one already.
  claim if request is :cancel(target) and knows(old self, target.order) {
    @endings.get(target.order) is some(ending)
      and (ending.outcome is not :assigned(_) or (old @endings).get(target.order) == ending)
  }

  // Only `available` frees a courier, and one who is out stays out unless it names their order.
  claim every id, _ in @couriers {
    (old @couriers).has(id) or (request is :available(report) and report.courier == id)
  }

  claim every courier, id in old @jobs {
    @jobs.get(courier) == id
      or (request is :available(report) and report.courier == courier and report.delivered == id)
  }

  match request {
    :order(call) => @open(from, call, now)
    :cancel(target) => @cancel(from, target.order, now)
    :ready(word) => @reschedule(from, word, now)
    :available(report) => @add_courier(from, report, now)
    :position(sighting) => @move_courier(sighting)
    :unavailable(target) => @remove_courier(target.courier, :unavailable, now)
    :accept(answer) => @accept(from, answer, now)
    :refuse(answer) => @refuse(from, answer, now)
    :pick(choice) => @pick(from, choice, now, offer_timeout)
    :status => tell(from, :status(@status()))
  }
}

fn Dispatch.status(self) -> Status {
  Status { orders: @orders.size, couriers: @couriers.size, offers: @offers.by_order.size }
}
