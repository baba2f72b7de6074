// The open orders, the free couriers, and the rules for changing them. Nothing here waits or uses a
// port: each method is told the time, and returns the messages that are to be sent. The terms that
// the claims use are in promises.stet.
part dispatch/letters, dispatch/orders, dispatch/couriers, dispatch/offering
part dispatch/picks
part dispatch/promises, dispatch/races

import ./city { Point, Route }
import ./holds
import ./offers { Offer, Offers }
import ./costing
import ./protocol {
  Availability, Busy, CourierId, CourierRef, Estimate, GatewayId, OfferDetails, Match, Message,
  NotPicked, OrderCall, OrderId, OrderRef, Readiness, Request, Seconds, Sighting, Slack, Status,
  Unassigned, UnassignedReason, Update, Withdrawn, WithdrawnReason,
}
import ./round { Snapshot, WaitingOrder, riding_time }

pub const max_orders = 2_000
pub const max_couriers = 5_000
const max_known_orders = 500_000  // This counts the open ones, and those that are remembered.
const memory_span = 1h  // How long an order is remembered once it has ended or been dropped.
const least_revision = 10s  // A smaller change to an estimate isn't worth a message.

// When the food would reach the customer, if a courier set out now.
fn Order.arrival(self, from: Point, now: MonotonicTime) -> MonotonicTime {
  claim result == delivery_time(self, from, now)

  Route { kitchen, customer } = @facts.route
  pickup = max(now + city.ride(from, kitchen) * 1s, @facts.ready_at)
  pickup + city.ride(kitchen, customer) * 1s
}

// Tells its gateway of this arrival, if that's news.
fn Order.revise_estimate(
  edit self,
  id: OrderId,
  arrival: MonotonicTime?,
  now: MonotonicTime,
) -> List<Letter> {
  if not is_news(@estimate, arrival) { return [] }
  @estimate = arrival
  estimate = Estimate { order: id, arrives_in: arrival.map(time => (time - now).seconds()) }
  tell(@gateway, :estimate(estimate))
}

pub type Dispatch {
  orders: Map<OrderId, Order> = Map(),
  couriers: Map<CourierId, Courier> = Map(),
  offers: Offers = Offers(),
  endings: Map<OrderId, Ending> = Map(),
  dropped: Map<OrderId, Dropped> = Map(),
  jobs: Map<CourierId, OrderId> = Map(),  // what each courier who is out has yet to deliver
}
  // An offer is for an open order, to a free courier who hasn't declined it.
  claim every id, offer in @offers.by_order {
    @orders.has(id)
      and @couriers.has(offer.courier)
      and not has_declined(@orders[id], offer.courier)
  }

  // A job that was declined stays away for as long as its order is open.
  claim every method {
    every id, order in old @orders {
      if @orders.has(id) {
        every courier: CourierId {
          if has_declined(order, courier) { has_declined(@orders[id], courier) }
        }
      }
    }
  }

  // **A refusal outlasts any connection.** It stands until its order has ended or is forgotten.
  claim every method {
    every id: OrderId {
      every courier: CourierId {
        if has_refused(old self, id, courier) and (@orders.has(id) or @dropped.has(id)) {
          has_refused(self, id, courier)
        }
      }
    }
  }

  // The quotas in README.md.
  claim @orders.size <= 2_000 and @couriers.size <= 5_000
  claim @orders.size + @endings.size + @dropped.size <= 500_000

  // An order keeps its details and its place in line, and only a lost connection drops it with no
  // outcome.
  claim every method {
    every id, order in old @orders {
      if @orders.get(id) is some(later) { has_same_details(order, later) }
    }
  }

  // With slack, an order's timeout runs from when its food is ready.
  claim every _, order in @orders {
    if order.slack is not none { order.deadline == order.facts.ready_at + order.timeout * 1s }
  }

  // **No timeout while it cooks.**
  claim every method {
    every id, order in old @orders {
      if order.slack is not none
          and @endings.get(id) is some(ending)
          and ending.outcome is :timed_out {
        ending.remembered_from >= order.facts.ready_at
      }
    }
  }

  // Only a request changes an order's times. `handle` says which.
  claim every method except [handle, reschedule] {
    every id, order in old @orders {
      if @orders.get(id) is some(later) { has_same_times(order, later) }
    }
  }

  claim every method except [handle, reschedule] {
    every id, _ in @dropped { kitchens_word(self, id) == kitchens_word(old self, id) }
  }

  claim every method except [disconnect, drop_order] {
    every id, _ in old @orders { @orders.has(id) or @endings.has(id) }
  }

  // **No lost cancellation.** An order that was taken is known, in one way at a time, until it's
  // old enough to forget. So a `cancel` always finds it.
  claim every id, _ in @dropped { not @orders.has(id) and not @endings.has(id) }
  claim every method except [forget_old_orders] {
    every id: OrderId {
      if knows(old self, id) { knows(self, id) }
    }
  }

  // An order's hour runs from its latest drop, and nothing but that starts it again.
  claim every method except [disconnect, drop_order] {
    every id, lost in @dropped { (old @dropped).get(id)?.at == lost.at }
  }

  // **No lost dinner.** While an id is known, it stands for one kitchen and one customer.
  claim every method {
    every id: OrderId {
      if knows(old self, id) and knows(self, id) { places(self, id) == places(old self, id) }
    }
  }

  // Only a request frees a courier, and only a round or a pick makes an offer.
  claim every method except [handle, add_courier] {
    every id, _ in @couriers { (old @couriers).has(id) }
  }

  claim every method except [offer, handle, pick, send_offer] {
    every id, offer in @offers.by_order { (old @offers.by_order).get(id) == offer }
  }

  // **One outcome.** An order that has ended isn't open, and how it ended never changes.
  claim every id, _ in @orders { not @endings.has(id) }
  claim every method except [forget_old_orders] {
    every id, ending in old @endings { @endings.get(id) == ending }
  }

  // **No second job.** A courier who is out has won that order, and is neither free nor on offer.
  claim every courier, id in @jobs { @endings.get(id)?.outcome == Outcome.assigned(courier) }
  claim every courier, _ in @jobs { not @couriers.has(courier) }
  claim every _, offer in @offers.by_order { not @jobs.has(offer.courier) }

  // Whoever wins an order is out on it from then, and a job begins at no other time.
  claim every method {
    every id, ending in @endings {
      if not (old @endings).has(id) and ending.outcome is :assigned(courier) {
        @jobs.get(courier) == id
      }
    }
  }

  claim every method {
    every courier, id in @jobs { (old @jobs).get(courier) == id or not (old @endings).has(id) }
  }

  // **No job is forgotten before its pickup.** Its hour doesn't begin until the food is ready.
  claim every method {
    every id, order in old @orders {
      if @endings.get(id) is some(ending) and ending.outcome is :assigned(_) {
        ending.remembered_from >= order.facts.ready_at
      }
    }
  }

  // While its order is remembered, only a request ends a job. `handle` says which.
  claim every method except [handle, add_courier] {
    every courier, id in old @jobs {
      if @endings.has(id) { @jobs.get(courier) == id }
    }
  }

pub fn Dispatch.new() -> Dispatch { Dispatch {} }

pub fn Dispatch.handle(
  edit self,
  from: GatewayId,
  request: Request,
  now: MonotonicTime,
  offer_timeout: Duration,
) -> List<Letter> {
  // Whatever is asked, and in whatever order, nobody is told of an outcome but the one on record.
  claim every letter in result { is_truthful(@endings, letter.message) }

  // **Each call finishes once.**
  claim settles_calls(old self, self, from, request, result)

  // The same goes for each offer, and no request but a pick causes a new one.
  claim if request is not :pick(_) {
    (every letter in result { letter.message is not :offer(_) })
      and every id, offer in @offers.by_order { (old @offers.by_order).get(id) == offer }
  }

  claim settles_offers(old self, self, from, request, now, result)

  // Whatever a dispatcher asks for, nobody is sent to stand about, or back to a job they declined.
  claim every letter in result {
    if letter.message is :offer(offered) { is_fair_offer(old self, offered) }
  }

  // **One reply to a pick.**
  claim pick_replies(result) == if request is :pick(_) { 1 } else { 0 }
  claim every letter in result {
    if letter.message is :not_picked(_) { identical(self, old self) and result.size == 1 }
  }

  // A gateway only gets a call, or an outcome in place of one, for the places that it sent.
  claim if request is :order(call)
      and open_calls(self, from, call.order) > open_calls(old self, from, call.order) {
    places(self, call.order) == (call.kitchen, call.customer)
  }

  claim if request is :order(call)
      and result.any(letter => letter.to == from and letter.message is :assigned(_)) {
    places(self, call.order) == (call.kitchen, call.customer)
  }

  // A request ends no order but the one that it cancels or accepts.
  claim every id, _ in old @orders {
    @orders.has(id)
      or (request is :cancel(target) and target.order == id)
      or (request is :accept(answer) and answer.order == id)
  }

  claim every id, _ in old @dropped {
    @dropped.has(id)
      or (request is :cancel(target) and target.order == id)
      or (request is :order(call) and call.order == id)
  }

  // Nor does it change an order's times, unless it's a `ready` for that order.
  claim every id, order in old @orders {
    if @orders.get(id) is some(later) {
      has_same_times(order, later) or (request is :ready(word) and word.order == id)
    }
  }

  claim every id, _ in @dropped {
    kitchens_word(self, id) == kitchens_word(old self, id)
      or (request is :ready(word) and word.order == id)
  }

  // A courier's moving never withdraws an offer.
  claim if request is :position(_) { identical(@offers, old @offers) }

  claim records_lapses(old self, self, now)
  claim if request is :ready(word) { takes_new_time(old self, self, from, word, now, result) }
  claim if request is :order(call) { admits_order(old self, self, from, call, now, result) }
  claim if request is :available(seen) { admits_courier(old self, self, from, seen, result) }
  claim if request is :unavailable(target) { not @couriers.has(target.courier) }
  claim if request is :accept(answer) {
    settles_acceptance(old self, self, from, answer, now, result)
  }

  claim if request is :accept(answer) { gives_last_estimate(old self, answer, now, result) }
  claim if request is :refuse(answer) { settles_refusal(old self, self, from, answer, now, result) }
  claim if request is :cancel(target) {
    settles_cancellation(old self, self, from, target.order, now, result)
  }

  claim if request is :pick(choice) {
    settles_pick(old self, self, from, choice, now, offer_timeout, result)
  }

  // Once an order that the server knows has been canceled, it has ended, and it has no courier
  // unless it had one already.
  claim if request is :cancel(target) and knows(old self, target.order) {
    @endings.get(target.order) is some(ending)
      and (ending.outcome is not :assigned(_) or (old @endings).get(target.order) == ending)
  }

  // Only `available` frees a courier, and one who is out stays out unless it names their order.
  claim every id, _ in @couriers {
    (old @couriers).has(id) or (request is :available(report) and report.courier == id)
  }

  claim every courier, id in old @jobs {
    @jobs.get(courier) == id
      or (request is :available(report) and report.courier == courier and report.delivered == id)
  }

  match request {
    :order(call) => @open(from, call, now)
    :cancel(target) => @cancel(from, target.order, now)
    :ready(word) => @reschedule(from, word, now)
    :available(report) => @add_courier(from, report, now)
    :position(sighting) => @move_courier(sighting)
    :unavailable(target) => @remove_courier(target.courier, :unavailable, now)
    :accept(answer) => @accept(from, answer, now)
    :refuse(answer) => @refuse(from, answer, now)
    :pick(choice) => @pick(from, choice, now, offer_timeout)
    :status => tell(from, :status(@status()))
  }
}

fn Dispatch.status(self) -> Status {
  Status { orders: @orders.size, couriers: @couriers.size, offers: @offers.by_order.size }
}

// ## Gateways

// Drops all that a gateway held. Its orders haven't ended, so they can be sent again or canceled.
pub fn Dispatch.disconnect(edit self, gateway: GatewayId, now: MonotonicTime) -> List<Letter> {
  claim every letter in result { is_truthful(@endings, letter.message) }
  claim balances_calls(old self, self, result)
  claim balances_offers(old self, self, result)
  claim records_lapses(old self, self, now)

  // Its calls are all finished, and nobody else's is.
  claim every id, order in old @orders { @orders.has(id) == (order.gateway != gateway) }
  claim every id, courier in old @couriers { @couriers.has(id) == (courier.gateway != gateway) }

  // They're remembered from now, and earlier drops keep their times.
  claim every id, lost in old @dropped { @dropped.get(id)?.at == lost.at }
  claim every id, order in old @orders {
    if order.gateway == gateway { @dropped.get(id)?.at == now }
  }

  var letters = List<Letter>()
  its_couriers = keys_where(@couriers, courier => courier.gateway == gateway)
  for at, id in its_couriers {
    invariant every key, _ in old @couriers { @couriers.has(key) != its_couriers[..at].has(key) }
    invariant balances_calls(old self, self, letters) and balances_offers(old self, self, letters)
    invariant records_lapses(old self, self, now)

    letters += @remove_courier(id, :disconnected, now)
  }

  its_orders = keys_where(@orders, order => order.gateway == gateway)
  for at, id in its_orders {
    invariant every key, _ in old @orders { @orders.has(key) != its_orders[..at].has(key) }
    invariant every key, _ in old @orders { @orders.has(key) or @dropped.get(key)?.at == now }
    invariant balances_calls(old self, self, letters) and balances_offers(old self, self, letters)
    invariant records_lapses(old self, self, now)

    letters += @drop_order(id, now)
  }

  letters
}

fn Dispatch.drop_order(edit self, id: OrderId, now: MonotonicTime) -> List<Letter> {
  claim every letter in result { is_truthful(@endings, letter.message) }
  claim balances_calls(old self, self, result)
  claim balances_offers(old self, self, result)
  claim not @orders.has(id) and changes_no_other(old self, self, id)
  claim @dropped.get(id)?.at == if (old @orders).has(id) { now } else { (old @dropped).get(id)?.at }

  withdrawal = @withdraw(id, :disconnected)
  order = @orders.swap_remove(id) else return []
  @dropped[id] = Dropped { facts: take order.facts, at: now }
  withdrawal + tell(order.gateway, unassigned(id, :disconnected))
}

// ## Rounds

pub fn Dispatch.snapshot(self, now: MonotonicTime) -> Snapshot {
  claim shows_who_waits(self, now, result)

  Snapshot { orders: @waiting_orders(now), couriers: @free_couriers() }
}

// The longest wait comes first, so it wins a tie.
fn Dispatch.waiting_orders(self, now: MonotonicTime) -> Map<OrderId, WaitingOrder> {
  claim shows_orders(self, now, result)

  var orders = Map<OrderId, WaitingOrder>()
  line = @orders.keys().sorted_by(id => @orders[id].placed_at)
  for at, id in line {
    invariant every key in line[..at] {
      if is_waiting(self, key, now) { orders.has(key) }
    }

    order = @orders[id]
    if @offers.by_order.has(id) or now >= order.deadline or order.is_booked_ahead(now) { continue }
    orders[id] = WaitingOrder {
      route: order.facts.route,
      ready_in: Seconds(order.ready_in(now)),
      waited: costing.Wait((now - order.placed_at).seconds()),
      slack: order.slack,
      declined_by: order.facts.refused_by.union(order.missed_by),
    }
  }

  orders
}

fn Dispatch.free_couriers(self) -> Map<CourierId, Point> {
  claim shows_couriers(self, result)

  var couriers = Map<CourierId, Point>()
  for id, courier in @couriers {
    invariant every key, shown in couriers { is_free(self, key) and shown == @couriers[key].at }

    if not @offers.by_courier.has(id) { couriers[id] = courier.at }
  }

  couriers
}

// Makes an offer that a round chose, unless it's too soon, or its order or courier has gone. That's
// judged afresh, since requests are handled while a round is solved.
pub fn Dispatch.offer(
  edit self,
  chosen: Match,
  now: MonotonicTime,
  timeout: Duration,
) -> List<Letter> {
  claim every letter in result { is_truthful(@endings, letter.message) }
  claim balances_calls(old self, self, result)
  claim makes_offer(old self, self, chosen, now, timeout, result)

  // **No standing about.** This goes by the cooking time in the message itself.
  claim every letter in result {
    if letter.message is :offer(offered) and @orders[offered.order].slack is some(slack) {
      offered.ready_in - riding_time(@couriers[offered.courier].at, offered.kitchen) <= slack
    }
  }

  order = @orders.get(chosen.order) else return []
  courier = @couriers.get(chosen.courier) else return []
  if now >= order.deadline or order.is_declined_by(chosen.courier) { return [] }
  if order.is_held(courier.at, now) { return [] }
  @send_offer(chosen, now, timeout)
}

// Ends the round that began at `began` and chose `plan`, once its offers have been made.
pub fn Dispatch.revise_estimates(
  edit self,
  plan: [Match],
  began: MonotonicTime,
  now: MonotonicTime,
) -> List<Letter> {
  claim every letter in result { is_truthful(@endings, letter.message) }
  claim balances_calls(old self, self, result)
  claim balances_offers(old self, self, result)

  var letters = List<Letter>()
  chosen = Map.of(plan, pair => (pair.order, pair.courier))
  for id in @orders.keys() {
    arrival = @expected_arrival(id, chosen.get(id), began, now)
    letters += @orders[id].revise_estimate(id, arrival, now)
  }

  letters
}

// An order has an estimate while it's on offer, which supposes that the courier accepts now, or
// while it's held, which supposes that one is at the kitchen in time.
fn Dispatch.expected_arrival(
  self,
  id: OrderId,
  chosen: CourierId?,
  began: MonotonicTime,
  now: MonotonicTime,
) -> MonotonicTime? {
  order = @orders[id]
  if @offers.by_order.get(id) is some(offer) {
    return order.arrival(@couriers[offer.courier].at, now)
  }

  // holds.stet says why one of these goes by the round's start.
  is_held = order.is_booked_ahead(began)
    or (chosen is some(name)
      and @couriers.get(name) is some(courier)
      and order.is_held(courier.at, now))
  if is_held { order.arrival(order.facts.route.kitchen, now) } else { none }
}

fn is_news(told: MonotonicTime?, latest: MonotonicTime?) -> Bool {
  if told is some(before) and latest is some(after) {
    return (after - before).abs() >= least_revision
  }

  told != latest
}

// ## Time

// Withdraws the offers whose time is up, and then finishes the calls whose time is. A courier who
// is still deciding gets to finish, even past the order's deadline.
pub fn Dispatch.expire(edit self, now: MonotonicTime) -> List<Letter> {
  claim every letter in result { is_truthful(@endings, letter.message) }
  claim balances_calls(old self, self, result)
  claim balances_offers(old self, self, result)
  claim records_lapses(old self, self, now)

  // All that's overdue ends, and nothing else does.
  claim every id, offer in old @offers.by_order {
    @offers.by_order.has(id) == (now < offer.expires_at)
  }

  claim every id, order in old @orders {
    if now < order.deadline or @offers.by_order.has(id) {
      @orders.has(id)
    } else {
      has_ended(self, id, :timed_out, now)
    }
  }

  var letters = List<Letter>()
  lapsed = keys_where(@offers.by_order, offer => now >= offer.expires_at)
  for id in lapsed { letters += @withdraw(id, :expired) }

  overdue = keys_where(@orders, order => now >= order.deadline)
  for at, id in overdue {
    invariant every key, _ in old @orders {
      if overdue[..at].has(key) and not @offers.by_order.has(key) {
        has_ended(self, key, :timed_out, now)
      } else {
        @orders.has(key)
      }
    }

    if not @offers.by_order.has(id) and @orders.swap_remove(id) is some(order) {
      @endings[id] = Ending(:timed_out, order.facts, now)
      letters += tell(order.gateway, announcement(id, :timed_out))
    }
  }

  letters
}

pub fn Dispatch.forget_old_orders(edit self, now: MonotonicTime) {
  claim every id, ending in old @endings {
    if now - ending.remembered_from < 1h {
      @endings.get(id) == ending
    } else {
      not @endings.has(id)
    }
  }

  claim every id, lost in old @dropped { @dropped.has(id) == (now - lost.at < 1h) }

  @endings.retain((_, ending) => now - ending.remembered_from < memory_span)
  @jobs.retain((_, id) => @endings.has(id))
  @dropped.retain((_, lost) => now - lost.at < memory_span)
}

fn keys_where<K: Key + Copy + Owned, V>(map: Map<K, V>, matches: fn(V) -> Bool) -> List<K> {
  claim every key in result { map.get(key) is some(value) and matches(value) }
  claim every key, value in map {
    if matches(value) { result.has(key) }
  }

  map.filter_map((key, value) => if matches(value) { some(copy key) } else { none })
}
