// What Dispatch's claims mean. The server runs none of this. It's written from README.md, and it
// builds no message with the code's helpers, so that a slip in one of those can't change both.
part of dispatch

// ## Orders and couriers

// Whether the server has taken this order, and has yet to forget it.
pub spec fn knows(state: Dispatch, id: OrderId) -> Bool {
  state.orders.has(id) or state.endings.has(id) or state.dropped.has(id)
}

spec fn has_same_details(order: Order, later: Order) -> Bool {
  (later.kitchen, later.customer) == (order.kitchen, order.customer)
    and later.placed_at == order.placed_at
    and (later.timeout, later.slack) == (order.timeout, order.slack)
}

spec fn has_same_times(order: Order, later: Order) -> Bool {
  later.ready_at == order.ready_at and later.deadline == order.deadline
}

// An order that has ended gets the same outcome again, and one that's open is now the sender's. A
// new or dropped one is taken just as it was sent, unless a quota is full. A dropped one has been
// counted already.
spec fn admits_order(
  was: Dispatch,
  after: Dispatch,
  from: GatewayId,
  call: OrderCall,
  now: MonotonicTime,
  letters: [Letter],
) -> Bool {
  id = call.order
  if was.endings.has(id) {
    return identical(after, was) and is_told(letters, from, recalled(was, id))
  }

  if was.orders.has(id) { return open_calls(after, from, id) == 1 }
  known = was.orders.size + was.endings.size + was.dropped.size
  if was.orders.size >= 2_000 or (known >= 500_000 and not was.dropped.has(id)) {
    full = Unassigned { order: id, reason: :full }
    return identical(after, was) and is_told(letters, from, :unassigned(full))
  }

  after.orders.get(id) is some(order)
    and (order.gateway, order.kitchen, order.customer) == (from, call.kitchen, call.customer)
    and order.placed_at == now - call.waited * 1s
    and order.ready_at == now + call.ready_in * 1s
    and (order.timeout, order.slack) == (call.timeout, call.slack)
    and (if call.slack is none { order.deadline == now + call.timeout * 1s })
    and order.declined_by.is_empty()
}

// An open order gets the kitchen's new time, and keeps its gateway and its refusals. A courier who
// is deciding hears of it. For any other order nothing changes, and the sender hears how it ended.
spec fn takes_new_time(
  was: Dispatch,
  after: Dispatch,
  from: GatewayId,
  word: Readiness,
  now: MonotonicTime,
  letters: [Letter],
) -> Bool {
  id = word.order
  order = was.orders.get(id)
    else return identical(after, was) and is_told(letters, from, recalled(was, id))
  later = after.orders.get(id) else return false
  stays_ready = word.ready_in == 0 and order.ready_at <= now
  later.ready_at == (if stays_ready { order.ready_at } else { now + word.ready_in * 1s })
    and (if order.slack is none { later.deadline == order.deadline })
    and later.gateway == order.gateway
    and identical(later.declined_by, order.declined_by)
    and passes_on_new_time(was, after, word, now, letters)
}

// An offer that has time left is withdrawn if its courier would now stand too long, and otherwise
// stands as it was. The gateway that holds it is told which, and nobody is told anything else.
spec fn passes_on_new_time(
  was: Dispatch,
  after: Dispatch,
  word: Readiness,
  now: MonotonicTime,
  letters: [Letter],
) -> Bool {
  offer = was.offers.by_order.get(word.order) else return letters.is_empty()
  if now >= offer.expires_at { return letters.is_empty() }

  order = after.orders.get(word.order) else return false
  courier = was.couriers.get(offer.courier) else return false
  if stands_too_long(order, courier.at, now) {
    delayed = Withdrawn { order: word.order, courier: offer.courier, reason: :delayed }
    return not after.offers.by_order.has(word.order)
      and letters == [Letter { to: offer.gateway, message: :withdrawn(delayed) }]
  }

  update = Update { order: word.order, courier: offer.courier, ready_in: word.ready_in }
  after.offers.by_order.get(word.order) == offer
    and letters == [Letter { to: offer.gateway, message: :updated(update) }]
}

// A courier who is out stays out, unless their order was delivered. Anyone else is now free, if
// there's room.
spec fn admits_courier(
  was: Dispatch,
  after: Dispatch,
  from: GatewayId,
  seen: Availability,
  letters: [Letter],
) -> Bool {
  if was.jobs.get(seen.courier) is some(order) and seen.delivered != order {
    busy = Busy { courier: seen.courier, order }
    return identical(after, was) and is_told(letters, from, :on_a_job(busy))
  }

  if was.couriers.has(seen.courier) or was.couriers.size < 5_000 {
    after.couriers.get(seen.courier) == Courier { gateway: from, at: seen.at }
  } else {
    identical(after, was) and is_told(letters, from, :no_room(CourierRef { courier: seen.courier }))
  }
}

// However an offer goes once its time is up, it counts as declined while its order stays open.
spec fn records_lapses(was: Dispatch, after: Dispatch, now: MonotonicTime) -> Bool {
  every id, offer in was.offers.by_order {
    if now >= offer.expires_at and after.orders.get(id) is some(order) {
      after.offers.by_order.get(id) == offer or order.declined_by.has(offer.courier)
    }
  }
}

// ## Outcomes

// Whether a message that says how an order ended agrees with the record.
spec fn is_truthful(endings: Map<OrderId, Ending>, message: Message) -> Bool {
  match message {
    :assigned(m) | :confirmed(m) => endings.get(m.order)?.outcome == Outcome.assigned(m.courier)
    :unassigned(m) if m.reason is :canceled => endings.get(m.order)?.outcome == Outcome.canceled
    :withdrawn(m) if m.reason is :canceled => endings.get(m.order)?.outcome == Outcome.canceled
    :unassigned(m) if m.reason is :timed_out => endings.get(m.order)?.outcome == Outcome.timed_out
    else => true
  }
}

spec fn is_told(letters: [Letter], to: GatewayId, message: Message) -> Bool {
  letters.has(Letter { to, message })
}

spec fn is_in_time(state: Dispatch, answer: Match, now: MonotonicTime) -> Bool {
  state.offers.by_order.get(answer.order) is some(offer)
    and offer.courier == answer.courier
    and now < offer.expires_at
}

// The reply to an answer that changes nothing.
spec fn late_reply(state: Dispatch, answer: Match) -> Message {
  has_won = state.endings.get(answer.order)?.outcome == Outcome.assigned(answer.courier)
  if has_won { :confirmed(answer) } else { :no_such_offer(answer) }
}

// The courier who was asked gets the job if they answer in time. The sender is told, and so are the
// gateways that hold the offer and the call. Any other acceptance changes nothing.
spec fn settles_acceptance(
  was: Dispatch,
  after: Dispatch,
  from: GatewayId,
  answer: Match,
  now: MonotonicTime,
  letters: [Letter],
) -> Bool {
  if not is_in_time(was, answer, now) {
    return identical(after, was) and is_told(letters, from, late_reply(was, answer))
  }

  after.endings.get(answer.order) == Ending { outcome: :assigned(answer.courier), at: now }
    and not after.couriers.has(answer.courier)
    and is_told(letters, from, :confirmed(answer))
    and is_told(letters, was.offers.by_order[answer.order].gateway, :confirmed(answer))
    and is_told(letters, was.orders[answer.order].gateway, :assigned(answer))
}

// A refusal in time is put on record, and the order stays open. The sender is told, and so is the
// gateway that holds the offer. Any other refusal changes nothing.
spec fn settles_refusal(
  was: Dispatch,
  after: Dispatch,
  from: GatewayId,
  answer: Match,
  now: MonotonicTime,
  letters: [Letter],
) -> Bool {
  if not is_in_time(was, answer, now) {
    return identical(after, was) and is_told(letters, from, late_reply(was, answer))
  }

  refused = Withdrawn { order: answer.order, courier: answer.courier, reason: :refused }
  after.orders.get(answer.order) is some(order)
    and order.declined_by.has(answer.courier)
    and is_told(letters, from, :withdrawn(refused))
    and is_told(letters, was.offers.by_order[answer.order].gateway, :withdrawn(refused))
}

// An open order can always be canceled. The sender is told, and so are its caller and a courier who
// was deciding. So can a dropped one, which has neither. Otherwise nothing changes, and the sender
// hears how the order ended.
spec fn settles_cancellation(
  was: Dispatch,
  after: Dispatch,
  from: GatewayId,
  id: OrderId,
  now: MonotonicTime,
  letters: [Letter],
) -> Bool {
  if not was.orders.has(id) and not was.dropped.has(id) {
    return identical(after, was) and is_told(letters, from, recalled(was, id))
  }

  canceled = Unassigned { order: id, reason: :canceled }
  after.endings.get(id) == Ending { outcome: :canceled, at: now }
    and is_told(letters, from, :unassigned(canceled))
    and (if was.orders.get(id) is some(order) {
      is_told(letters, order.gateway, :unassigned(canceled))
    })
    and if was.offers.by_order.get(id) is some(offer) {
      withdrawal = Withdrawn { order: id, courier: offer.courier, reason: :canceled }
      is_told(letters, offer.gateway, :withdrawn(withdrawal))
    }
}

// What there is to say of an order that has ended, or isn't known.
spec fn recalled(state: Dispatch, order: OrderId) -> Message {
  ending = state.endings.get(order) else return :no_such_order(OrderRef { order })
  match ending.outcome {
    :assigned(courier) => :assigned(Match { order, courier })
    :canceled => :unassigned(Unassigned { order, reason: :canceled })
    :timed_out => :unassigned(Unassigned { order, reason: :timed_out })
  }
}

// **The race.** A courier accepts in time, and the customer cancels, through any gateways.
// Whichever is handled first wins, and both senders are told so. Nothing calls this: it's here to
// be proved.
pub fn race_has_one_winner(
  edit state: Dispatch,
  answer: Match,
  courier_side: GatewayId,
  customer_side: GatewayId,
  accepts_first: Bool,
  earlier: MonotonicTime,
  later: MonotonicTime,
  offer_timeout: Duration,
) -> ProofOnly<Bool> {
  proved require is_in_time(state, answer, earlier)
  claim result

  acceptance: Request = :accept(answer)
  cancellation: Request = :cancel(OrderRef { order: answer.order })
  if accepts_first {
    first = state.handle(courier_side, acceptance, earlier, offer_timeout)
    second = state.handle(customer_side, cancellation, later, offer_timeout)
    return proof_only(
      is_told(first, courier_side, :confirmed(answer))
        and is_told(second, customer_side, :assigned(answer))
    )
  }

  first = state.handle(customer_side, cancellation, earlier, offer_timeout)
  second = state.handle(courier_side, acceptance, later, offer_timeout)
  proof_only(
    is_told(first, customer_side, :unassigned(Unassigned {
      order: answer.order,
      reason: :canceled,
    })) and is_told(second, courier_side, :no_such_offer(answer))
  )
}

// **A delay's race.** A courier accepts in time, and the kitchen gives a new time, through any
// gateways. The courier has the job or has the offer withdrawn, and never both. Nothing calls this
// either.
pub fn delay_has_one_outcome(
  edit state: Dispatch,
  answer: Match,
  ready_in: Seconds,
  courier_side: GatewayId,
  kitchen_side: GatewayId,
  accepts_first: Bool,
  ready_time: MonotonicTime,
  accept_time: MonotonicTime,
  offer_timeout: Duration,
) -> ProofOnly<Bool> {
  proved require is_in_time(state, answer, accept_time)
  claim result

  holder = state.offers.by_order[answer.order].gateway
  delay: Request = :ready(Readiness { order: answer.order, ready_in })
  var letters = List<Letter>()
  if not accepts_first {
    letters += state.handle(kitchen_side, delay, ready_time, offer_timeout)
  }

  letters += state.handle(courier_side, :accept(answer), accept_time, offer_timeout)
  if accepts_first {
    letters += state.handle(kitchen_side, delay, ready_time, offer_timeout)
  }

  has_job = state.jobs.get(answer.courier) == answer.order
  delayed = Withdrawn { order: answer.order, courier: answer.courier, reason: :delayed }
  proof_only(
    offer_endings(letters, holder, answer) == 1
      and is_told(letters, holder, if has_job { :confirmed(answer) } else { :withdrawn(delayed) })
      and is_told(
        letters,
        courier_side,
        if has_job { :confirmed(answer) } else { :no_such_offer(answer) },
      )
  )
}

// ## Calls

pub spec fn finishes_call(message: Message, id: OrderId) -> Bool {
  match message {
    :assigned(m) => m.order == id
    :unassigned(m) => m.order == id
    else => false
  }
}

pub spec fn finishes(letters: [Letter], gateway: GatewayId, id: OrderId) -> Int {
  letters.count(letter => letter.to == gateway and finishes_call(letter.message, id))
}

// This is 1 if the gateway has a call open for the order, and otherwise 0.
pub spec fn open_calls(state: Dispatch, gateway: GatewayId, id: OrderId) -> Int {
  if state.orders.get(id) is some(order) and order.gateway == gateway { 1 } else { 0 }
}

// This is 1 if the request earns its sender an `assigned` or an `unassigned`, now or later. For a
// call that it already has open, the one that finishes that call does for both.
pub spec fn asks(state: Dispatch, from: GatewayId, request: Request, id: OrderId) -> Int {
  is_about_it = match request {
    :ready(word) => word.order == id and state.endings.has(id)
    :order(call) => call.order == id
    :cancel(target) => target.order == id and knows(state, id)
    else => false
  }

  if is_about_it { 1 - open_calls(state, from, id) } else { 0 }
}

// A call that has ended was finished by exactly one letter, and no other call was finished or
// begun.
pub spec fn balances_calls(was: Dispatch, after: Dispatch, letters: [Letter]) -> Bool {
  every gateway: GatewayId {
    every id: OrderId {
      finishes(letters, gateway, id) + open_calls(after, gateway, id)
        == open_calls(was, gateway, id)
    }
  }
}

// ## Offers

pub spec fn ends_offer(message: Message, pair: Match) -> Bool {
  match message {
    :confirmed(m) => m == pair
    :withdrawn(m) => m.order == pair.order and m.courier == pair.courier
    else => false
  }
}

pub spec fn offer_endings(letters: [Letter], gateway: GatewayId, pair: Match) -> Int {
  letters.count(letter => letter.to == gateway and ends_offer(letter.message, pair))
}

// This is 1 if the gateway holds an offer of this order to this courier, and otherwise 0.
pub spec fn live_offers(state: Dispatch, gateway: GatewayId, pair: Match) -> Int {
  offer = state.offers.by_order.get(pair.order) else return 0
  if offer.courier == pair.courier and offer.gateway == gateway { 1 } else { 0 }
}

// This is 1 if the request earns its sender a `confirmed` or a `withdrawn` for an offer that it
// doesn't hold.
pub spec fn answers(
  state: Dispatch,
  from: GatewayId,
  request: Request,
  now: MonotonicTime,
  pair: Match,
) -> Int {
  is_about_it = request == Request.accept(pair) or request == Request.refuse(pair)
  counts = is_in_time(state, pair, now) or late_reply(state, pair) is :confirmed(_)
  if is_about_it and counts { 1 - live_offers(state, from, pair) } else { 0 }
}

// An offer that has ended was finished by exactly one letter, and no other was finished or made.
pub spec fn balances_offers(was: Dispatch, after: Dispatch, letters: [Letter]) -> Bool {
  (every letter in letters { letter.message is not :offer(_) }) and every gateway: GatewayId {
    every pair: Match {
      offer_endings(letters, gateway, pair) + live_offers(after, gateway, pair)
        == live_offers(was, gateway, pair)
    }
  }
}

spec fn is_waiting(state: Dispatch, id: OrderId, now: MonotonicTime) -> Bool {
  state.orders.get(id) is some(order)
    and now < order.deadline
    and not state.offers.by_order.has(id)
    and not is_booked_ahead(order, now)
}

spec fn is_free(state: Dispatch, id: CourierId) -> Bool {
  state.couriers.has(id) and every _, offer in state.offers.by_order { offer.courier != id }
}

spec fn can_offer(state: Dispatch, pair: Match, now: MonotonicTime) -> Bool {
  is_waiting(state, pair.order, now)
    and is_free(state, pair.courier)
    and not state.orders[pair.order].declined_by.has(pair.courier)
    and not stands_too_long(state.orders[pair.order], state.couriers[pair.courier].at, now)
}

spec fn cooking_left(order: Order, now: MonotonicTime) -> Int {
  if now < order.ready_at { (order.ready_at - now).seconds() } else { 0 }
}

spec fn is_booked_ahead(order: Order, now: MonotonicTime) -> Bool {
  order.slack is not none and cooking_left(order, now) > 1_200
}

spec fn riding_time(from: Point, to: Point) -> Int {
  ((from.x - to.x).abs() + (from.y - to.y).abs() + 4) / 5
}

spec fn stands_too_long(order: Order, courier_at: Point, now: MonotonicTime) -> Bool {
  order.slack is some(slack)
    and cooking_left(order, now) > riding_time(courier_at, order.kitchen) + slack
}

// If the pair can still be offered, that's recorded, and the courier's gateway is sent the order's
// details. Otherwise nothing happens.
spec fn makes_offer(
  was: Dispatch,
  after: Dispatch,
  pair: Match,
  now: MonotonicTime,
  timeout: Duration,
  letters: [Letter],
) -> Bool {
  if not can_offer(was, pair, now) { return identical(after, was) and letters.is_empty() }

  order = was.orders[pair.order]
  gateway = was.couriers[pair.courier].gateway
  after.offers.by_order.get(pair.order)
      == Offer { courier: pair.courier, gateway, expires_at: now + timeout }
    and (every id, offer in was.offers.by_order { after.offers.by_order.get(id) == offer })
    and after.offers.by_order.size == was.offers.by_order.size + 1
    and letters is [Letter { to, message: :offer(job) }]
    and to == gateway
    and (job.order, job.courier) == (pair.order, pair.courier)
    and (job.kitchen, job.customer) == (order.kitchen, order.customer)
    and job.ready_in == cooking_left(order, now)
    and job.expires_in_ms == timeout.ms()
}

// ## Rounds

spec fn describes(order: Order, now: MonotonicTime, shown: WaitingOrder) -> Bool {
  shown.kitchen == order.kitchen
    and shown.ready_in == cooking_left(order, now)
    and shown.waited == (now - order.placed_at).seconds()
    and identical(shown.declined_by, order.declined_by)
}

spec fn shows_orders(
  state: Dispatch,
  now: MonotonicTime,
  orders: Map<OrderId, WaitingOrder>,
) -> Bool {
  (every id, _ in state.orders {
    if is_waiting(state, id, now) { orders.has(id) }
  })
    and every id, shown in orders {
      is_waiting(state, id, now) and describes(state.orders[id], now, shown)
    }
}

spec fn shows_couriers(state: Dispatch, couriers: Map<CourierId, Point>) -> Bool {
  (every id, _ in state.couriers {
    if is_free(state, id) { couriers.has(id) }
  }) and every id, at in couriers { is_free(state, id) and at == state.couriers[id].at }
}

// A round is given every order that's waiting and every courier who is free, as they are now, and
// no others.
pub spec fn shows_who_waits(state: Dispatch, now: MonotonicTime, snapshot: Snapshot) -> Bool {
  shows_orders(state, now, snapshot.orders) and shows_couriers(state, snapshot.couriers)
}
