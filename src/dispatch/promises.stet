// What Dispatch's claims mean. The server runs none of this. It's written from README.md, and it
// builds no message with the code's helpers, so that a slip in one of those can't change both.
part of dispatch

// ## Reading the state

// Whether the server has taken this order, and has yet to forget it.
pub spec fn knows(state: Dispatch, id: OrderId) -> Bool {
  state.orders.has(id) or state.endings.has(id) or state.dropped.has(id)
}

// Returns none unless the order is open or dropped.
spec fn facts_of(state: Dispatch, id: OrderId) -> Facts? {
  state.orders.get(id)?.facts else state.dropped.get(id)?.facts
}

// The kitchen and the customer of an order that the server knows.
spec fn places(state: Dispatch, id: OrderId) -> (Point, Point)? {
  route = try (state.endings.get(id)?.route else facts_of(state, id)?.route)
  (route.kitchen, route.customer)
}

pub spec fn reuses_id(state: Dispatch, call: OrderCall) -> Bool {
  knows(state, call.order) and places(state, call.order) != (call.kitchen, call.customer)
}

// When an open or dropped order's food is ready, if it has had a `ready`.
spec fn kitchens_word(state: Dispatch, id: OrderId) -> MonotonicTime? {
  facts = try facts_of(state, id)
  if facts.has_had_ready { facts.ready_at } else { none }
}

// Whether the courier has refused this order, which is open or dropped.
spec fn has_refused(state: Dispatch, id: OrderId, courier: CourierId) -> Bool {
  facts_of(state, id) is some(facts) and facts.refused_by.has(courier)
}

// Whether the courier has refused this order, or let its offer expire in this call.
spec fn has_declined(order: Order, courier: CourierId) -> Bool {
  order.facts.refused_by.has(courier) or order.missed_by.has(courier)
}

spec fn has_ended(state: Dispatch, id: OrderId, outcome: Outcome, since: MonotonicTime) -> Bool {
  state.endings.get(id) is some(ending)
    and ending.outcome == outcome
    and ending.remembered_from == since
}

spec fn is_in_time(state: Dispatch, answer: Match, now: MonotonicTime) -> Bool {
  state.offers.by_order.get(answer.order) is some(offer)
    and offer.courier == answer.courier
    and now < offer.expires_at
}

spec fn is_waiting(state: Dispatch, id: OrderId, now: MonotonicTime) -> Bool {
  state.orders.get(id) is some(order)
    and now < order.deadline
    and not state.offers.by_order.has(id)
    and not is_too_early(order, now)
}

spec fn is_free(state: Dispatch, id: CourierId) -> Bool {
  state.couriers.has(id) and every _, offer in state.offers.by_order { offer.courier != id }
}

spec fn cooking_left(order: Order, now: MonotonicTime) -> Int {
  if now < order.facts.ready_at { (order.facts.ready_at - now).seconds() } else { 0 }
}

spec fn is_too_early(order: Order, now: MonotonicTime) -> Bool {
  order.slack is not none and cooking_left(order, now) > 1_200
}

spec fn stands_too_long(order: Order, courier_at: Point, now: MonotonicTime) -> Bool {
  order.slack is some(slack)
    and cooking_left(order, now) > riding_time(courier_at, order.facts.route.kitchen) + slack
}

spec fn delivery_time(order: Order, from: Point, now: MonotonicTime) -> MonotonicTime {
  Route { kitchen, customer } = order.facts.route
  at_kitchen = now + riding_time(from, kitchen) * 1s
  max(at_kitchen, order.facts.ready_at) + riding_time(kitchen, customer) * 1s
}

// ## Reading the messages

spec fn is_told(letters: [Letter], to: GatewayId, message: Message) -> Bool {
  letters.has(Letter { to, message })
}

// What there is to say of an order that has ended, or isn't known.
spec fn recalled(state: Dispatch, order: OrderId) -> Message {
  ending = state.endings.get(order) else return :no_such_order(OrderRef { order })
  match ending.outcome {
    :assigned(courier) => :assigned(Match { order, courier })
    :canceled => :unassigned(Unassigned { order, reason: :canceled })
    :timed_out => :unassigned(Unassigned { order, reason: :timed_out })
  }
}

// The reply to an answer that changes nothing.
spec fn late_reply(state: Dispatch, answer: Match) -> Message {
  has_won = state.endings.get(answer.order)?.outcome == Outcome.assigned(answer.courier)
  if has_won { :confirmed(answer) } else { :no_such_offer(answer) }
}

// ## What stays the same

spec fn has_same_details(order: Order, later: Order) -> Bool {
  later.facts.route == order.facts.route
    and later.placed_at == order.placed_at
    and (later.timeout, later.slack) == (order.timeout, order.slack)
}

spec fn has_same_times(order: Order, later: Order) -> Bool {
  later.facts.ready_at == order.facts.ready_at
    and later.facts.has_had_ready == order.facts.has_had_ready
    and later.deadline == order.deadline
}

// Every order but this one is as it was, and so is its offer.
spec fn changes_no_other(was: Dispatch, after: Dispatch, id: OrderId) -> Bool {
  every other: OrderId {
    other == id
      or (after.offers.by_order.get(other) == was.offers.by_order.get(other)
        and identical(after.orders.get(other), was.orders.get(other))
        and identical(after.dropped.get(other), was.dropped.get(other)))
  }
}

// ## Making and withdrawing offers

spec fn can_offer(state: Dispatch, pair: Match, now: MonotonicTime) -> Bool {
  is_waiting(state, pair.order, now)
    and is_free(state, pair.courier)
    and not has_declined(state.orders[pair.order], pair.courier)
    and not stands_too_long(state.orders[pair.order], state.couriers[pair.courier].at, now)
}

// Nobody is sent to stand about, or back to a job that they declined.
spec fn makes_only_fair_offers(was: Dispatch, letters: [Letter]) -> Bool {
  every letter in letters {
    if letter.message is :offer(offered) { is_fair_offer(was, offered) }
  }
}

// The courier isn't out on a job, hasn't declined this one, and holds no offer of it, even a lapsed
// one. By the cooking time in the message itself, they won't stand for longer than its slack.
spec fn is_fair_offer(state: Dispatch, offered: OfferDetails) -> Bool {
  state.orders.get(offered.order) is some(order)
    and state.couriers.get(offered.courier) is some(courier)
    and not state.jobs.has(offered.courier)
    and not has_declined(order, offered.courier)
    and state.offers.by_order.get(offered.order)?.courier != offered.courier
    and if order.slack is some(slack) {
      offered.ready_in - riding_time(courier.at, offered.kitchen) <= slack
    }
}

// If the pair can still be offered, just that offer is made. Otherwise nothing happens.
spec fn makes_offer(
  was: Dispatch,
  after: Dispatch,
  pair: Match,
  now: MonotonicTime,
  timeout: Duration,
  letters: [Letter],
) -> Bool {
  if not can_offer(was, pair, now) { return identical(after, was) and letters.is_empty() }

  letters is [letter]
    and sends_offer(was, after, pair, now, timeout, letter)
    and (every id, offer in was.offers.by_order { after.offers.by_order.get(id) == offer })
    and after.offers.by_order.size == was.offers.by_order.size + 1
}

// The offer is recorded, with the full time to answer, and the courier's gateway is sent the
// order's details.
spec fn sends_offer(
  was: Dispatch,
  after: Dispatch,
  pair: Match,
  now: MonotonicTime,
  timeout: Duration,
  letter: Letter,
) -> Bool {
  order = was.orders.get(pair.order) else return false
  gateway = was.couriers.get(pair.courier)?.gateway else return false
  after.offers.by_order.get(pair.order)
      == Offer { courier: pair.courier, gateway, expires_at: now + timeout }
    and letter is Letter { to, message: :offer(offered) }
    and to == gateway
    and (offered.order, offered.courier) == (pair.order, pair.courier)
    and Route { kitchen: offered.kitchen, customer: offered.customer } == order.facts.route
    and offered.ready_in == cooking_left(order, now)
    and offered.expires_in_ms == timeout.ms()
}

// Just this order's offer is withdrawn, if it has one. The order changes only if that counts as
// declining it, and then only by that.
spec fn takes_back(
  was: Dispatch,
  after: Dispatch,
  id: OrderId,
  reason: WithdrawnReason,
  now: MonotonicTime,
  letters: [Letter],
) -> Bool {
  offer = was.offers.by_order.get(id) else return identical(after, was) and letters.is_empty()
  why = if now < offer.expires_at { reason } else { WithdrawnReason.expired }
  withdrawal = Withdrawn { order: id, courier: offer.courier, reason: why }
  letters == [Letter { to: offer.gateway, message: :withdrawn(withdrawal) }]
    and not after.offers.by_order.has(id)
    and changes_no_other(was, after, id)
    and was.orders.get(id) is some(order)
    and after.orders.get(id) is some(later)
    and if why is :refused | :expired {
      refused_by = if why is :refused { later.facts.refused_by } else { order.facts.refused_by }
      facts = Facts { ..order.facts, refused_by }
      identical(later, Order { ..order, facts, missed_by: later.missed_by })
        and every courier: CourierId {
          has_declined(later, courier) == (has_declined(order, courier) or courier == offer.courier)
        }
    } else {
      identical(later, order)
    }
}

// ## What a round is given

// A round is given every order that's waiting and every courier who is free, as they are now, and
// no others.
pub spec fn shows_who_waits(state: Dispatch, now: MonotonicTime, snapshot: Snapshot) -> Bool {
  shows_orders(state, now, snapshot.orders) and shows_couriers(state, snapshot.couriers)
}

spec fn shows_orders(
  state: Dispatch,
  now: MonotonicTime,
  orders: Map<OrderId, WaitingOrder>,
) -> Bool {
  (every id, _ in state.orders {
    if is_waiting(state, id, now) { orders.has(id) }
  })
    and every id, shown in orders {
      is_waiting(state, id, now) and describes(state.orders[id], now, shown)
    }
}

spec fn shows_couriers(state: Dispatch, couriers: Map<CourierId, Point>) -> Bool {
  (every id, _ in state.couriers {
    if is_free(state, id) { couriers.has(id) }
  }) and every id, shown in couriers { is_free(state, id) and shown == state.couriers[id].at }
}

spec fn describes(order: Order, now: MonotonicTime, shown: WaitingOrder) -> Bool {
  (shown.route, shown.slack) == (order.facts.route, order.slack)
    and shown.ready_in == cooking_left(order, now)
    and shown.waited == (now - order.placed_at).seconds()
    and every courier: CourierId {
      shown.declined_by.has(courier) == has_declined(order, courier)
    }
}
