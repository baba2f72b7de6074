// What Dispatch's claims mean. The server runs none of this. It's written from README.md, and it
// builds no message with the code's helpers, so that a slip in one of those can't change both.
part of dispatch

// ## Orders and couriers

// Whether the server has taken this order, and has yet to forget it.
pub spec fn knows(state: Dispatch, id: OrderId) -> Bool {
  state.orders.has(id) or state.endings.has(id) or state.dropped.has(id)
}

// Returns none unless the order is open or dropped.
spec fn facts_of(state: Dispatch, id: OrderId) -> Facts? {
  state.orders.get(id)?.facts else state.dropped.get(id)?.facts
}

// The kitchen and the customer of an order that the server knows.
spec fn places(state: Dispatch, id: OrderId) -> (Point, Point)? {
  route = try (state.endings.get(id)?.route else facts_of(state, id)?.route)
  (route.kitchen, route.customer)
}

pub spec fn reuses_id(state: Dispatch, call: OrderCall) -> Bool {
  knows(state, call.order) and places(state, call.order) != (call.kitchen, call.customer)
}

spec fn has_same_details(order: Order, later: Order) -> Bool {
  later.facts.route == order.facts.route
    and later.placed_at == order.placed_at
    and (later.timeout, later.slack) == (order.timeout, order.slack)
}

spec fn has_same_times(order: Order, later: Order) -> Bool {
  later.facts.ready_at == order.facts.ready_at
    and later.facts.has_had_ready == order.facts.has_had_ready
    and later.deadline == order.deadline
}

// Whether the courier has refused this order, which is open or dropped.
spec fn has_refused(state: Dispatch, id: OrderId, courier: CourierId) -> Bool {
  facts_of(state, id) is some(facts) and facts.refused_by.has(courier)
}

// Whether the courier has refused this order, or let its offer expire in this call.
spec fn has_declined(order: Order, courier: CourierId) -> Bool {
  order.facts.refused_by.has(courier) or order.missed_by.has(courier)
}

// When an open or dropped order's food is ready, if it has had a `ready`.
spec fn kitchens_word(state: Dispatch, id: OrderId) -> MonotonicTime? {
  facts = try facts_of(state, id)
  if facts.has_had_ready { facts.ready_at } else { none }
}

// A known id with other places changes nothing. Otherwise an order that has ended gets the same
// outcome again, and one that's open is now the sender's. A new or dropped one is taken just as it
// was sent, unless a quota is full. A dropped one has been counted already, and keeps its refusals
// and the time that's left by its latest `ready`.
spec fn admits_order(
  was: Dispatch,
  after: Dispatch,
  from: GatewayId,
  call: OrderCall,
  now: MonotonicTime,
  letters: [Letter],
) -> Bool {
  id = call.order
  if reuses_id(was, call) {
    return identical(after, was)
      and letters == [Letter { to: from, message: :id_in_use(OrderRef { order: id }) }]
  }

  if was.endings.has(id) {
    return identical(after, was) and is_told(letters, from, recalled(was, id))
  }

  if was.orders.has(id) { return open_calls(after, from, id) == 1 }
  known = was.orders.size + was.endings.size + was.dropped.size
  if was.orders.size >= 2_000 or (known >= 500_000 and not was.dropped.has(id)) {
    full = Unassigned { order: id, reason: :full }
    return identical(after, was) and is_told(letters, from, :unassigned(full))
  }

  after.orders.get(id) is some(order)
    and order.gateway == from
    and order.facts.route == Route { kitchen: call.kitchen, customer: call.customer }
    and order.placed_at == now - call.waited * 1s
    and order.facts.ready_at == max(kitchens_word(was, id) else now + call.ready_in * 1s, now)
    and order.facts.has_had_ready == (kitchens_word(was, id) is not none)
    and (order.timeout, order.slack) == (call.timeout, call.slack)
    and (if call.slack is none { order.deadline == now + call.timeout * 1s })
    and every courier: CourierId {
      has_declined(order, courier) == has_refused(was, id, courier)
    }
}

// An open order gets the kitchen's new time, and keeps its gateway and its refusals. A courier who
// is deciding hears of it. A dropped order gets it too, and nobody hears. For any other order
// nothing changes, and the sender hears how it ended.
spec fn takes_new_time(
  was: Dispatch,
  after: Dispatch,
  from: GatewayId,
  word: Readiness,
  now: MonotonicTime,
  letters: [Letter],
) -> Bool {
  id = word.order
  facts = facts_of(was, id)
    else return identical(after, was) and is_told(letters, from, recalled(was, id))
  stays_ready = word.ready_in == 0 and facts.ready_at <= now
  ready_at = if stays_ready { facts.ready_at } else { now + word.ready_in * 1s }
  if kitchens_word(after, id) != ready_at { return false }

  order = was.orders.get(id) else return letters.is_empty()
  after.orders.get(id) is some(later)
    and (if order.slack is none { later.deadline == order.deadline })
    and later.gateway == order.gateway
    and identical(later.facts.refused_by, order.facts.refused_by)
    and identical(later.missed_by, order.missed_by)
    and passes_on_new_time(was, after, word, now, letters)
}

// An offer that has time left is withdrawn if its courier would now stand too long, and otherwise
// stands as it was. The gateway that holds it is told which, and nobody is told anything else.
spec fn passes_on_new_time(
  was: Dispatch,
  after: Dispatch,
  word: Readiness,
  now: MonotonicTime,
  letters: [Letter],
) -> Bool {
  offer = was.offers.by_order.get(word.order) else return letters.is_empty()
  if now >= offer.expires_at { return letters.is_empty() }

  order = after.orders.get(word.order) else return false
  courier = was.couriers.get(offer.courier) else return false
  if stands_too_long(order, courier.at, now) {
    delayed = Withdrawn { order: word.order, courier: offer.courier, reason: :delayed }
    return not after.offers.by_order.has(word.order)
      and letters == [Letter { to: offer.gateway, message: :withdrawn(delayed) }]
  }

  update = Update { order: word.order, courier: offer.courier, ready_in: word.ready_in }
  after.offers.by_order.get(word.order) == offer
    and letters == [Letter { to: offer.gateway, message: :updated(update) }]
}

// A courier who is out stays out, unless their order was delivered. Anyone else is now free, if
// there's room.
spec fn admits_courier(
  was: Dispatch,
  after: Dispatch,
  from: GatewayId,
  seen: Availability,
  letters: [Letter],
) -> Bool {
  if was.jobs.get(seen.courier) is some(order) and seen.delivered != order {
    busy = Busy { courier: seen.courier, order }
    return identical(after, was) and is_told(letters, from, :on_a_job(busy))
  }

  if was.couriers.has(seen.courier) or was.couriers.size < 5_000 {
    after.couriers.get(seen.courier) == Courier { gateway: from, at: seen.at }
  } else {
    identical(after, was) and is_told(letters, from, :no_room(CourierRef { courier: seen.courier }))
  }
}

// However an offer goes once its time is up, it counts as declined while its order stays open.
spec fn records_lapses(was: Dispatch, after: Dispatch, now: MonotonicTime) -> Bool {
  every id, offer in was.offers.by_order {
    if now >= offer.expires_at and after.orders.get(id) is some(order) {
      after.offers.by_order.get(id) == offer or has_declined(order, offer.courier)
    }
  }
}

// ## Outcomes

spec fn has_ended(state: Dispatch, id: OrderId, outcome: Outcome, since: MonotonicTime) -> Bool {
  state.endings.get(id) is some(ending)
    and ending.outcome == outcome
    and ending.remembered_from == since
}

// Whether a message that says how an order ended agrees with the record.
spec fn is_truthful(endings: Map<OrderId, Ending>, message: Message) -> Bool {
  match message {
    :assigned(m) | :confirmed(m) => endings.get(m.order)?.outcome == Outcome.assigned(m.courier)
    :unassigned(m) if m.reason is :canceled => endings.get(m.order)?.outcome == Outcome.canceled
    :withdrawn(m) if m.reason is :canceled => endings.get(m.order)?.outcome == Outcome.canceled
    :unassigned(m) if m.reason is :timed_out => endings.get(m.order)?.outcome == Outcome.timed_out
    else => true
  }
}

spec fn is_told(letters: [Letter], to: GatewayId, message: Message) -> Bool {
  letters.has(Letter { to, message })
}

spec fn is_in_time(state: Dispatch, answer: Match, now: MonotonicTime) -> Bool {
  state.offers.by_order.get(answer.order) is some(offer)
    and offer.courier == answer.courier
    and now < offer.expires_at
}

// The reply to an answer that changes nothing.
spec fn late_reply(state: Dispatch, answer: Match) -> Message {
  has_won = state.endings.get(answer.order)?.outcome == Outcome.assigned(answer.courier)
  if has_won { :confirmed(answer) } else { :no_such_offer(answer) }
}

// The courier who was asked gets the job if they answer in time. The sender is told, and so are the
// gateways that hold the offer and the call. Any other acceptance changes nothing.
spec fn settles_acceptance(
  was: Dispatch,
  after: Dispatch,
  from: GatewayId,
  answer: Match,
  now: MonotonicTime,
  letters: [Letter],
) -> Bool {
  if not is_in_time(was, answer, now) {
    return identical(after, was) and is_told(letters, from, late_reply(was, answer))
  }

  ready_at = was.orders[answer.order].facts.ready_at
  has_ended(after, answer.order, :assigned(answer.courier), max(now, ready_at))
    and not after.couriers.has(answer.courier)
    and is_told(letters, from, :confirmed(answer))
    and is_told(letters, was.offers.by_order[answer.order].gateway, :confirmed(answer))
    and is_told(letters, was.orders[answer.order].gateway, :assigned(answer))
}

spec fn delivery_time(order: Order, from: Point, now: MonotonicTime) -> MonotonicTime {
  Route { kitchen, customer } = order.facts.route
  at_kitchen = now + riding_time(from, kitchen) * 1s
  max(at_kitchen, order.facts.ready_at) + riding_time(kitchen, customer) * 1s
}

// An acceptance that finishes a call brings an estimate just before its `assigned`, for that
// courier setting out now, unless the last one is less than 10 s off. No other acceptance brings
// one.
spec fn gives_last_estimate(
  was: Dispatch,
  answer: Match,
  now: MonotonicTime,
  letters: [Letter],
) -> Bool {
  has_none = every letter in letters { letter.message is not :estimate(_) }
  if not is_in_time(was, answer, now) { return has_none }

  order = was.orders[answer.order]
  arrival = delivery_time(order, was.couriers[answer.courier].at, now)
  if order.estimate is some(told) and (arrival - told).abs() < 10s { return has_none }

  estimate = Estimate { order: answer.order, arrives_in: (arrival - now).seconds() }
  letters.size >= 2
    and letters[letters.size - 2] == Letter { to: order.gateway, message: :estimate(estimate) }
    and letters.last() == Letter { to: order.gateway, message: :assigned(answer) }
}

// A refusal in time is put on record, and the order stays open. The sender is told, and so is the
// gateway that holds the offer. Any other refusal changes nothing.
spec fn settles_refusal(
  was: Dispatch,
  after: Dispatch,
  from: GatewayId,
  answer: Match,
  now: MonotonicTime,
  letters: [Letter],
) -> Bool {
  if not is_in_time(was, answer, now) {
    return identical(after, was) and is_told(letters, from, late_reply(was, answer))
  }

  refused = Withdrawn { order: answer.order, courier: answer.courier, reason: :refused }
  after.orders.get(answer.order) is some(order)
    and order.facts.refused_by.has(answer.courier)
    and is_told(letters, from, :withdrawn(refused))
    and is_told(letters, was.offers.by_order[answer.order].gateway, :withdrawn(refused))
}

// An open order can always be canceled. The sender is told, and so are its caller and a courier who
// was deciding. So can a dropped one, which has neither. Otherwise nothing changes, and the sender
// hears how the order ended.
spec fn settles_cancellation(
  was: Dispatch,
  after: Dispatch,
  from: GatewayId,
  id: OrderId,
  now: MonotonicTime,
  letters: [Letter],
) -> Bool {
  if not was.orders.has(id) and not was.dropped.has(id) {
    return identical(after, was) and is_told(letters, from, recalled(was, id))
  }

  canceled = Unassigned { order: id, reason: :canceled }
  has_ended(after, id, :canceled, now)
    and is_told(letters, from, :unassigned(canceled))
    and (if was.orders.get(id) is some(order) {
      is_told(letters, order.gateway, :unassigned(canceled))
    })
    and if was.offers.by_order.get(id) is some(offer) {
      withdrawal = Withdrawn { order: id, courier: offer.courier, reason: :canceled }
      is_told(letters, offer.gateway, :withdrawn(withdrawal))
    }
}

// What there is to say of an order that has ended, or isn't known.
spec fn recalled(state: Dispatch, order: OrderId) -> Message {
  ending = state.endings.get(order) else return :no_such_order(OrderRef { order })
  match ending.outcome {
    :assigned(courier) => :assigned(Match { order, courier })
    :canceled => :unassigned(Unassigned { order, reason: :canceled })
    :timed_out => :unassigned(Unassigned { order, reason: :timed_out })
  }
}

// ## Picks

spec fn answers_pick(message: Message) -> Bool { message is :picked(_) | :not_picked(_) }

spec fn pick_replies(letters: [Letter]) -> Int {
  letters.count(letter => answers_pick(letter.message))
}

// Whether a pick can make a new offer. Neither its cost nor anybody else's offer comes into it.
spec fn can_pick(state: Dispatch, choice: Match, now: MonotonicTime) -> Bool {
  state.orders.get(choice.order) is some(order)
    and state.couriers.get(choice.courier) is some(courier)
    and now < order.deadline
    and not has_declined(order, choice.courier)
    and state.offers.by_order.get(choice.order)?.courier != choice.courier
    and not stands_too_long(order, courier.at, now)
}

// A pick of the courier who is still deciding changes nothing, and nor does one that can't be done.
// Any other clears the way, and then makes an ordinary offer.
spec fn settles_pick(
  was: Dispatch,
  after: Dispatch,
  from: GatewayId,
  choice: Match,
  now: MonotonicTime,
  timeout: Duration,
  letters: [Letter],
) -> Bool {
  picked = Letter { to: from, message: :picked(choice) }
  if is_in_time(was, choice, now) { return identical(after, was) and letters == [picked] }
  if not can_pick(was, choice, now) {
    return identical(after, was)
      and letters is [Letter { to, message: :not_picked(reply) }]
      and (to, reply.order, reply.courier) == (from, choice.order, choice.courier)
  }

  offer_at = letters.size - 2
  offer_at >= 0
    and clears_way(was, after, choice, now, letters[..offer_at])
    and sends_offer(was, after, choice, now, timeout, letters[offer_at])
    and letters.last() == picked
}

// The order's offer and the courier's are withdrawn, and all others stand. That's no refusal, so
// every order stays as it was, unless its offer's time was already up.
spec fn clears_way(
  was: Dispatch,
  after: Dispatch,
  choice: Match,
  now: MonotonicTime,
  letters: [Letter],
) -> Bool {
  identical(after.couriers, was.couriers)
    and (every letter in letters {
      letter.message is :withdrawn(end) and end.reason is :overruled | :expired
    })
    and (every id, offer in was.offers.by_order {
      if id == choice.order or offer.courier == choice.courier {
        reason: WithdrawnReason = if now < offer.expires_at { :overruled } else { :expired }
        withdrawal = Withdrawn { order: id, courier: offer.courier, reason }
        is_told(letters, offer.gateway, :withdrawn(withdrawal))
      } else {
        after.offers.by_order.get(id) == offer
      }
    })
    and (every id, offer in after.offers.by_order {
      id == choice.order or was.offers.by_order.get(id) == offer
    })
    and every id, order in was.orders {
      identical(after.orders.get(id), some(order))
        or (was.offers.by_order.get(id) is some(offer) and now >= offer.expires_at)
    }
}

// ## Calls

pub spec fn finishes_call(message: Message, id: OrderId) -> Bool {
  match message {
    :assigned(m) => m.order == id
    :unassigned(m) => m.order == id
    else => false
  }
}

pub spec fn finishes(letters: [Letter], gateway: GatewayId, id: OrderId) -> Int {
  letters.count(letter => letter.to == gateway and finishes_call(letter.message, id))
}

// This is 1 if the gateway has a call open for the order, and otherwise 0.
pub spec fn open_calls(state: Dispatch, gateway: GatewayId, id: OrderId) -> Int {
  if state.orders.get(id) is some(order) and order.gateway == gateway { 1 } else { 0 }
}

// This is 1 if the request earns its sender an `assigned` or an `unassigned`, now or later. For a
// call that it already has open, the one that finishes that call does for both.
pub spec fn asks(state: Dispatch, from: GatewayId, request: Request, id: OrderId) -> Int {
  is_about_it = match request {
    :ready(word) => word.order == id and state.endings.has(id)
    :order(call) => call.order == id and not reuses_id(state, call)
    :cancel(target) => target.order == id and knows(state, id)
    else => false
  }

  if is_about_it { 1 - open_calls(state, from, id) } else { 0 }
}

// A gateway gets one last word for each time that it asks for one.
pub spec fn settles_calls(
  was: Dispatch,
  after: Dispatch,
  from: GatewayId,
  request: Request,
  letters: [Letter],
) -> Bool {
  every gateway: GatewayId {
    every id: OrderId {
      finishes(letters, gateway, id) + open_calls(after, gateway, id)
        == open_calls(was, gateway, id)
          + if gateway == from { asks(was, from, request, id) } else { 0 }
    }
  }
}

// A call that has ended was finished by exactly one letter, and no other call was finished or
// begun.
pub spec fn balances_calls(was: Dispatch, after: Dispatch, letters: [Letter]) -> Bool {
  every gateway: GatewayId {
    every id: OrderId {
      finishes(letters, gateway, id) + open_calls(after, gateway, id)
        == open_calls(was, gateway, id)
    }
  }
}

// ## Offers

pub spec fn begins_offer(message: Message, pair: Match) -> Bool {
  message is :offer(offered) and offered.order == pair.order and offered.courier == pair.courier
}

pub spec fn ends_offer(message: Message, pair: Match) -> Bool {
  match message {
    :confirmed(m) => m == pair
    :withdrawn(m) => m.order == pair.order and m.courier == pair.courier
    else => false
  }
}

pub spec fn offer_endings(letters: [Letter], gateway: GatewayId, pair: Match) -> Int {
  letters.count(letter => letter.to == gateway and ends_offer(letter.message, pair))
}

pub spec fn offers_sent(letters: [Letter], gateway: GatewayId, pair: Match) -> Int {
  letters.count(letter => letter.to == gateway and begins_offer(letter.message, pair))
}

// This is 1 if the gateway holds an offer of this order to this courier, and otherwise 0.
pub spec fn live_offers(state: Dispatch, gateway: GatewayId, pair: Match) -> Int {
  offer = state.offers.by_order.get(pair.order) else return 0
  if offer.courier == pair.courier and offer.gateway == gateway { 1 } else { 0 }
}

// This is 1 if the request earns its sender a `confirmed` or a `withdrawn` for an offer that it
// doesn't hold.
pub spec fn answers(
  state: Dispatch,
  from: GatewayId,
  request: Request,
  now: MonotonicTime,
  pair: Match,
) -> Int {
  is_about_it = request == Request.accept(pair) or request == Request.refuse(pair)
  counts = is_in_time(state, pair, now) or late_reply(state, pair) is :confirmed(_)
  if is_about_it and counts { 1 - live_offers(state, from, pair) } else { 0 }
}

// A gateway gets one last word for each offer that it's sent, and for each answer that earns one.
pub spec fn settles_offers(
  was: Dispatch,
  after: Dispatch,
  from: GatewayId,
  request: Request,
  now: MonotonicTime,
  letters: [Letter],
) -> Bool {
  every gateway: GatewayId {
    every pair: Match {
      offer_endings(letters, gateway, pair) + live_offers(after, gateway, pair)
        == live_offers(was, gateway, pair)
          + (if request == Request.pick(pair) { offers_sent(letters, gateway, pair) } else { 0 })
          + if gateway == from { answers(was, from, request, now, pair) } else { 0 }
    }
  }
}

// An offer that has ended was finished by exactly one letter, and no other was finished or made.
pub spec fn balances_offers(was: Dispatch, after: Dispatch, letters: [Letter]) -> Bool {
  (every letter in letters { letter.message is not :offer(_) }) and every gateway: GatewayId {
    every pair: Match {
      offer_endings(letters, gateway, pair) + live_offers(after, gateway, pair)
        == live_offers(was, gateway, pair)
    }
  }
}

// Every order but this one is as it was, and so is its offer.
spec fn changes_no_other(was: Dispatch, after: Dispatch, id: OrderId) -> Bool {
  every other: OrderId {
    other == id
      or (after.offers.by_order.get(other) == was.offers.by_order.get(other)
        and identical(after.orders.get(other), was.orders.get(other))
        and identical(after.dropped.get(other), was.dropped.get(other)))
  }
}

// Just this order's offer is withdrawn, if it has one. The order changes only if that counts as
// declining it, and then only by that.
spec fn takes_back(
  was: Dispatch,
  after: Dispatch,
  id: OrderId,
  reason: WithdrawnReason,
  now: MonotonicTime,
  letters: [Letter],
) -> Bool {
  offer = was.offers.by_order.get(id) else return identical(after, was) and letters.is_empty()
  why = if now < offer.expires_at { reason } else { WithdrawnReason.expired }
  withdrawal = Withdrawn { order: id, courier: offer.courier, reason: why }
  letters == [Letter { to: offer.gateway, message: :withdrawn(withdrawal) }]
    and not after.offers.by_order.has(id)
    and changes_no_other(was, after, id)
    and was.orders.get(id) is some(order)
    and after.orders.get(id) is some(later)
    and if why is :refused | :expired {
      refused_by = if why is :refused { later.facts.refused_by } else { order.facts.refused_by }
      facts = Facts { ..order.facts, refused_by }
      identical(later, Order { ..order, facts, missed_by: later.missed_by })
        and every courier: CourierId {
          has_declined(later, courier) == (has_declined(order, courier) or courier == offer.courier)
        }
    } else {
      identical(later, order)
    }
}

spec fn is_waiting(state: Dispatch, id: OrderId, now: MonotonicTime) -> Bool {
  state.orders.get(id) is some(order)
    and now < order.deadline
    and not state.offers.by_order.has(id)
    and not is_too_early(order, now)
}

spec fn is_free(state: Dispatch, id: CourierId) -> Bool {
  state.couriers.has(id) and every _, offer in state.offers.by_order { offer.courier != id }
}

spec fn can_offer(state: Dispatch, pair: Match, now: MonotonicTime) -> Bool {
  is_waiting(state, pair.order, now)
    and is_free(state, pair.courier)
    and not has_declined(state.orders[pair.order], pair.courier)
    and not stands_too_long(state.orders[pair.order], state.couriers[pair.courier].at, now)
}

spec fn cooking_left(order: Order, now: MonotonicTime) -> Int {
  if now < order.facts.ready_at { (order.facts.ready_at - now).seconds() } else { 0 }
}

spec fn is_too_early(order: Order, now: MonotonicTime) -> Bool {
  order.slack is not none and cooking_left(order, now) > 1_200
}

spec fn stands_too_long(order: Order, courier_at: Point, now: MonotonicTime) -> Bool {
  order.slack is some(slack)
    and cooking_left(order, now) > riding_time(courier_at, order.facts.route.kitchen) + slack
}

// The courier isn't out on a job, hasn't declined this one, and holds no offer of it, even a lapsed
// one. By the cooking time in the message itself, they won't stand for longer than its slack.
spec fn is_fair_offer(state: Dispatch, offered: OfferDetails) -> Bool {
  state.orders.get(offered.order) is some(order)
    and state.couriers.get(offered.courier) is some(courier)
    and not state.jobs.has(offered.courier)
    and not has_declined(order, offered.courier)
    and state.offers.by_order.get(offered.order)?.courier != offered.courier
    and if order.slack is some(slack) {
      offered.ready_in - riding_time(courier.at, offered.kitchen) <= slack
    }
}

// If the pair can still be offered, just that offer is made. Otherwise nothing happens.
spec fn makes_offer(
  was: Dispatch,
  after: Dispatch,
  pair: Match,
  now: MonotonicTime,
  timeout: Duration,
  letters: [Letter],
) -> Bool {
  if not can_offer(was, pair, now) { return identical(after, was) and letters.is_empty() }

  letters is [letter]
    and sends_offer(was, after, pair, now, timeout, letter)
    and (every id, offer in was.offers.by_order { after.offers.by_order.get(id) == offer })
    and after.offers.by_order.size == was.offers.by_order.size + 1
}

// The offer is recorded, with the full time to answer, and the courier's gateway is sent the
// order's details.
spec fn sends_offer(
  was: Dispatch,
  after: Dispatch,
  pair: Match,
  now: MonotonicTime,
  timeout: Duration,
  letter: Letter,
) -> Bool {
  order = was.orders.get(pair.order) else return false
  gateway = was.couriers.get(pair.courier)?.gateway else return false
  after.offers.by_order.get(pair.order)
      == Offer { courier: pair.courier, gateway, expires_at: now + timeout }
    and letter is Letter { to, message: :offer(offered) }
    and to == gateway
    and (offered.order, offered.courier) == (pair.order, pair.courier)
    and Route { kitchen: offered.kitchen, customer: offered.customer } == order.facts.route
    and offered.ready_in == cooking_left(order, now)
    and offered.expires_in_ms == timeout.ms()
}

// ## Rounds

spec fn describes(order: Order, now: MonotonicTime, shown: WaitingOrder) -> Bool {
  (shown.route, shown.slack) == (order.facts.route, order.slack)
    and shown.ready_in == cooking_left(order, now)
    and shown.waited == (now - order.placed_at).seconds()
    and every courier: CourierId {
      shown.declined_by.has(courier) == has_declined(order, courier)
    }
}

spec fn shows_orders(
  state: Dispatch,
  now: MonotonicTime,
  orders: Map<OrderId, WaitingOrder>,
) -> Bool {
  (every id, _ in state.orders {
    if is_waiting(state, id, now) { orders.has(id) }
  })
    and every id, shown in orders {
      is_waiting(state, id, now) and describes(state.orders[id], now, shown)
    }
}

spec fn shows_couriers(state: Dispatch, couriers: Map<CourierId, Point>) -> Bool {
  (every id, _ in state.couriers {
    if is_free(state, id) { couriers.has(id) }
  }) and every id, shown in couriers { is_free(state, id) and shown == state.couriers[id].at }
}

// A round is given every order that's waiting and every courier who is free, as they are now, and
// no others.
pub spec fn shows_who_waits(state: Dispatch, now: MonotonicTime, snapshot: Snapshot) -> Bool {
  shows_orders(state, now, snapshot.orders) and shows_couriers(state, snapshot.couriers)
}
