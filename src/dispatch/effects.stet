// The terms that say what each request does. As in promises.stet, the server runs none of this.
part of dispatch

spec fn carries_out(
  was: Dispatch,
  after: Dispatch,
  from: GatewayId,
  request: Request,
  now: MonotonicTime,
  offer_timeout: Duration,
  letters: [Letter],
) -> Bool {
  match request {
    :order(call) => carries_out_order(was, after, from, call, now, letters)
    :cancel(target) => carries_out_cancel(was, after, from, target.order, now, letters)
    :ready(word) => carries_out_ready(was, after, from, word, now, letters)
    :available(report) => carries_out_available(was, after, from, report, letters)
    :position(_) => identical(after.offers, was.offers)  // Moving never withdraws an offer.
    :unavailable(target) => not after.couriers.has(target.courier)
    :accept(answer) => {
      carries_out_accept(was, after, from, answer, now, letters)
        and gives_last_estimate(was, answer, now, letters)
    }
    :refuse(answer) => carries_out_refuse(was, after, from, answer, now, letters)
    :pick(choice) => carries_out_pick(was, after, from, choice, now, offer_timeout, letters)
    :status => true
  }
}

// ## What a request leaves alone

spec fn does_nothing_else(was: Dispatch, after: Dispatch, request: Request) -> Bool {
  ends_no_other_order(was, after, request)
    and changes_no_other_time(was, after, request)
    and frees_no_other_courier(was, after, request)
    and if request is not :pick(_) {
      every id, offer in after.offers.by_order { was.offers.by_order.get(id) == offer }
    }
}

// An order stays open unless it's canceled or accepted, and dropped unless it's canceled or sent.
spec fn ends_no_other_order(was: Dispatch, after: Dispatch, request: Request) -> Bool {
  (every id, _ in was.orders {
    after.orders.has(id)
      or (request is :cancel(target) and target.order == id)
      or (request is :accept(answer) and answer.order == id)
  })
    and every id, _ in was.dropped {
      after.dropped.has(id)
        or (request is :cancel(target) and target.order == id)
        or (request is :order(call) and call.order == id)
    }
}

// Only a `ready` for an order changes its times.
spec fn changes_no_other_time(was: Dispatch, after: Dispatch, request: Request) -> Bool {
  (every id, order in was.orders {
    if after.orders.get(id) is some(later) {
      has_same_times(order, later) or (request is :ready(word) and word.order == id)
    }
  })
    and every id, _ in after.dropped {
      kitchens_word(after, id) == kitchens_word(was, id)
        or (request is :ready(word) and word.order == id)
    }
}

// Only `available` frees a courier, and one who is out stays out unless it names their order.
spec fn frees_no_other_courier(was: Dispatch, after: Dispatch, request: Request) -> Bool {
  (every id, _ in after.couriers {
    was.couriers.has(id) or (request is :available(report) and report.courier == id)
  })
    and every courier, id in was.jobs {
      after.jobs.get(courier) == id
        or (request is :available(report) and report.courier == courier and report.delivered == id)
    }
}

// ## Orders

// A known id with other places changes nothing. Otherwise an order that has ended gets the same
// outcome again, and one that's open is now the sender's. A new or dropped one is taken just as it
// was sent, unless a quota is full. A dropped one has been counted already, and keeps its refusals
// and the time that's left by its latest `ready`.
spec fn carries_out_order(
  was: Dispatch,
  after: Dispatch,
  from: GatewayId,
  call: OrderCall,
  now: MonotonicTime,
  letters: [Letter],
) -> Bool {
  id = call.order
  if reuses_id(was, call) {
    return identical(after, was)
      and letters == [Letter { to: from, message: :id_in_use(OrderRef { order: id }) }]
  }

  if was.endings.has(id) {
    return identical(after, was) and is_told(letters, from, recalled(was, id))
  }

  if was.orders.has(id) { return open_calls(after, from, id) == 1 }
  known = was.orders.size + was.endings.size + was.dropped.size
  if was.orders.size >= 2_000 or (known >= 500_000 and not was.dropped.has(id)) {
    full = Unassigned { order: id, reason: :full }
    return identical(after, was) and is_told(letters, from, :unassigned(full))
  }

  after.orders.get(id) is some(order)
    and order.gateway == from
    and order.facts.route == Route { kitchen: call.kitchen, customer: call.customer }
    and order.placed_at == now - call.waited * 1s
    and order.facts.ready_at == max(kitchens_word(was, id) else now + call.ready_in * 1s, now)
    and order.facts.has_had_ready == (kitchens_word(was, id) is not none)
    and (order.timeout, order.slack) == (call.timeout, call.slack)
    and (if call.slack is none { order.deadline == now + call.timeout * 1s })
    and every courier: CourierId {
      has_declined(order, courier) == has_refused(was, id, courier)
    }
}

// A gateway only gets a call, or a courier in place of one, for the places that it sent.
spec fn is_for_places_sent(
  was: Dispatch,
  after: Dispatch,
  from: GatewayId,
  call: OrderCall,
  letters: [Letter],
) -> Bool {
  if open_calls(after, from, call.order) > open_calls(was, from, call.order)
      or letters.any(letter => letter.to == from and letter.message is :assigned(_)) {
    places(after, call.order) == (call.kitchen, call.customer)
  }
}

// An open order can always be canceled. The sender is told, and so are its caller and a courier who
// was deciding. So can a dropped one, which has neither. Otherwise nothing changes, and the sender
// hears how the order ended.
spec fn carries_out_cancel(
  was: Dispatch,
  after: Dispatch,
  from: GatewayId,
  id: OrderId,
  now: MonotonicTime,
  letters: [Letter],
) -> Bool {
  if not was.orders.has(id) and not was.dropped.has(id) {
    return identical(after, was) and is_told(letters, from, recalled(was, id))
  }

  canceled = Unassigned { order: id, reason: :canceled }
  has_ended(after, id, :canceled, now)
    and is_told(letters, from, :unassigned(canceled))
    and (if was.orders.get(id) is some(order) {
      is_told(letters, order.gateway, :unassigned(canceled))
    })
    and if was.offers.by_order.get(id) is some(offer) {
      withdrawal = Withdrawn { order: id, courier: offer.courier, reason: :canceled }
      is_told(letters, offer.gateway, :withdrawn(withdrawal))
    }
}

// An open order gets the kitchen's new time, and keeps its gateway and its refusals. A courier who
// is deciding hears of it. A dropped order gets it too, and nobody hears. For any other order
// nothing changes, and the sender hears how it ended.
spec fn carries_out_ready(
  was: Dispatch,
  after: Dispatch,
  from: GatewayId,
  word: Readiness,
  now: MonotonicTime,
  letters: [Letter],
) -> Bool {
  id = word.order
  facts = facts_of(was, id)
    else return identical(after, was) and is_told(letters, from, recalled(was, id))
  stays_ready = word.ready_in == 0 and facts.ready_at <= now
  ready_at = if stays_ready { facts.ready_at } else { now + word.ready_in * 1s }
  if kitchens_word(after, id) != ready_at { return false }

  order = was.orders.get(id) else return letters.is_empty()
  after.orders.get(id) is some(later)
    and (if order.slack is none { later.deadline == order.deadline })
    and later.gateway == order.gateway
    and identical(later.facts.refused_by, order.facts.refused_by)
    and identical(later.missed_by, order.missed_by)
    and passes_on_new_time(was, after, word, now, letters)
}

// An offer that has time left is withdrawn if its courier would now stand too long, and otherwise
// stands as it was. The gateway that holds it is told which, and nobody is told anything else.
spec fn passes_on_new_time(
  was: Dispatch,
  after: Dispatch,
  word: Readiness,
  now: MonotonicTime,
  letters: [Letter],
) -> Bool {
  offer = was.offers.by_order.get(word.order) else return letters.is_empty()
  if now >= offer.expires_at { return letters.is_empty() }

  order = after.orders.get(word.order) else return false
  courier = was.couriers.get(offer.courier) else return false
  if stands_too_long(order, courier.at, now) {
    delayed = Withdrawn { order: word.order, courier: offer.courier, reason: :delayed }
    return not after.offers.by_order.has(word.order)
      and letters == [Letter { to: offer.gateway, message: :withdrawn(delayed) }]
  }

  update = Update { order: word.order, courier: offer.courier, ready_in: word.ready_in }
  after.offers.by_order.get(word.order) == offer
    and letters == [Letter { to: offer.gateway, message: :updated(update) }]
}

// ## Couriers and their answers

// A courier who is out stays out, unless their order was delivered. Anyone else is now free, if
// there's room.
spec fn carries_out_available(
  was: Dispatch,
  after: Dispatch,
  from: GatewayId,
  seen: Availability,
  letters: [Letter],
) -> Bool {
  if was.jobs.get(seen.courier) is some(order) and seen.delivered != order {
    busy = Busy { courier: seen.courier, order }
    return identical(after, was) and is_told(letters, from, :on_a_job(busy))
  }

  if was.couriers.has(seen.courier) or was.couriers.size < 5_000 {
    after.couriers.get(seen.courier) == Courier { gateway: from, at: seen.at }
  } else {
    identical(after, was) and is_told(letters, from, :no_room(CourierRef { courier: seen.courier }))
  }
}

// The courier who was asked gets the job if they answer in time. The sender is told, and so are the
// gateways that hold the offer and the call. Any other acceptance changes nothing.
spec fn carries_out_accept(
  was: Dispatch,
  after: Dispatch,
  from: GatewayId,
  answer: Match,
  now: MonotonicTime,
  letters: [Letter],
) -> Bool {
  if not is_in_time(was, answer, now) {
    return identical(after, was) and is_told(letters, from, late_reply(was, answer))
  }

  ready_at = was.orders[answer.order].facts.ready_at
  has_ended(after, answer.order, :assigned(answer.courier), max(now, ready_at))
    and not after.couriers.has(answer.courier)
    and is_told(letters, from, :confirmed(answer))
    and is_told(letters, was.offers.by_order[answer.order].gateway, :confirmed(answer))
    and is_told(letters, was.orders[answer.order].gateway, :assigned(answer))
}

// An acceptance that finishes a call brings an estimate just before its `assigned`, for that
// courier setting out now, unless the last one is less than 10 s off. No other acceptance brings
// one.
spec fn gives_last_estimate(
  was: Dispatch,
  answer: Match,
  now: MonotonicTime,
  letters: [Letter],
) -> Bool {
  has_none = every letter in letters { letter.message is not :estimate(_) }
  if not is_in_time(was, answer, now) { return has_none }

  order = was.orders[answer.order]
  arrival = delivery_time(order, was.couriers[answer.courier].at, now)
  if order.estimate is some(told) and (arrival - told).abs() < 10s { return has_none }

  estimate = Estimate { order: answer.order, arrives_in: (arrival - now).seconds() }
  letters.size >= 2
    and letters[letters.size - 2] == Letter { to: order.gateway, message: :estimate(estimate) }
    and letters.last() == Letter { to: order.gateway, message: :assigned(answer) }
}

// A refusal in time is put on record, and the order stays open. The sender is told, and so is the
// gateway that holds the offer. Any other refusal changes nothing.
spec fn carries_out_refuse(
  was: Dispatch,
  after: Dispatch,
  from: GatewayId,
  answer: Match,
  now: MonotonicTime,
  letters: [Letter],
) -> Bool {
  if not is_in_time(was, answer, now) {
    return identical(after, was) and is_told(letters, from, late_reply(was, answer))
  }

  refused = Withdrawn { order: answer.order, courier: answer.courier, reason: :refused }
  after.orders.get(answer.order) is some(order)
    and order.facts.refused_by.has(answer.courier)
    and is_told(letters, from, :withdrawn(refused))
    and is_told(letters, was.offers.by_order[answer.order].gateway, :withdrawn(refused))
}

// ## Picks

// A pick of the courier who is still deciding changes nothing, and nor does one that can't be done.
// Any other clears the way, and then makes an ordinary offer.
spec fn carries_out_pick(
  was: Dispatch,
  after: Dispatch,
  from: GatewayId,
  choice: Match,
  now: MonotonicTime,
  timeout: Duration,
  letters: [Letter],
) -> Bool {
  picked = Letter { to: from, message: :picked(choice) }
  if is_in_time(was, choice, now) { return identical(after, was) and letters == [picked] }
  if not can_pick(was, choice, now) {
    return identical(after, was)
      and letters is [Letter { to, message: :not_picked(reply) }]
      and (to, reply.order, reply.courier) == (from, choice.order, choice.courier)
  }

  offer_at = letters.size - 2
  offer_at >= 0
    and clears_way(was, after, choice, now, letters[..offer_at])
    and sends_offer(was, after, choice, now, timeout, letters[offer_at])
    and letters.last() == picked
}

// Whether a pick can make a new offer. Neither its cost nor anybody else's offer comes into it.
spec fn can_pick(state: Dispatch, choice: Match, now: MonotonicTime) -> Bool {
  state.orders.get(choice.order) is some(order)
    and state.couriers.get(choice.courier) is some(courier)
    and now < order.deadline
    and not has_declined(order, choice.courier)
    and state.offers.by_order.get(choice.order)?.courier != choice.courier
    and not stands_too_long(order, courier.at, now)
}

// The order's offer and the courier's are withdrawn, and all others stand. That's no refusal, so
// every order stays as it was, unless its offer's time was already up.
spec fn clears_way(
  was: Dispatch,
  after: Dispatch,
  choice: Match,
  now: MonotonicTime,
  letters: [Letter],
) -> Bool {
  identical(after.couriers, was.couriers)
    and (every letter in letters {
      letter.message is :withdrawn(end) and end.reason is :overruled | :expired
    })
    and (every id, offer in was.offers.by_order {
      if id == choice.order or offer.courier == choice.courier {
        reason: WithdrawnReason = if now < offer.expires_at { :overruled } else { :expired }
        withdrawal = Withdrawn { order: id, courier: offer.courier, reason }
        is_told(letters, offer.gateway, :withdrawn(withdrawal))
      } else {
        after.offers.by_order.get(id) == offer
      }
    })
    and (every id, offer in after.offers.by_order {
      id == choice.order or was.offers.by_order.get(id) == offer
    })
    and every id, order in was.orders {
      identical(after.orders.get(id), some(order))
        or (was.offers.by_order.get(id) is some(offer) and now >= offer.expires_at)
    }
}
