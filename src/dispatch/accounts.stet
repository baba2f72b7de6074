// The terms that weigh a step's messages against the state, so that each call and each offer is
// finished once, and truthfully. An *ending* here is a message that finishes one. As in
// promises.stet, the server runs none of this.
part of dispatch

// **Each call and offer finishes once.** This is owed by every request, which may earn its sender a
// reply. A pick gets exactly one, and no other request sends an offer.
spec fn accounts_for(
  was: Dispatch,
  after: Dispatch,
  from: GatewayId,
  request: Request,
  now: MonotonicTime,
  letters: [Letter],
) -> Bool {
  tells_truth(after, letters)
    and request_balances_calls(was, after, from, request, letters)
    and request_balances_offers(was, after, from, request, now, letters)
    and records_lapses(was, after, now)
    and pick_replies_sent(letters) == (if request is :pick(_) { 1 } else { 0 })
    and if request is not :pick(_) { sends_no_offer(letters) }
}

// The same, for a step that opens no call, makes no offer and owes nobody a reply.
spec fn keeps_accounts(
  was: Dispatch,
  after: Dispatch,
  now: MonotonicTime,
  letters: [Letter],
) -> Bool {
  tells_truth(after, letters)
    and balances_calls(was, after, letters)
    and balances_offers(was, after, letters)
    and records_lapses(was, after, now)
    and pick_replies_sent(letters) == 0
}

// ## Outcomes

// Nobody is told of an outcome but the one on record.
spec fn tells_truth(state: Dispatch, letters: [Letter]) -> Bool {
  every letter in letters { is_truthful(state.endings, letter.message) }
}

// Whether a message that says how an order ended agrees with the record.
spec fn is_truthful(endings: Map<OrderId, Ending>, message: Message) -> Bool {
  match message {
    :assigned(m) | :confirmed(m) => endings.get(m.order)?.outcome == Outcome.assigned(m.courier)
    :unassigned(m) if m.reason is :canceled => endings.get(m.order)?.outcome == Outcome.canceled
    :withdrawn(m) if m.reason is :canceled => endings.get(m.order)?.outcome == Outcome.canceled
    :unassigned(m) if m.reason is :timed_out => endings.get(m.order)?.outcome == Outcome.timed_out
    else => true
  }
}

// ## Calls

pub spec fn ends_call(message: Message, id: OrderId) -> Bool {
  match message {
    :assigned(m) => m.order == id
    :unassigned(m) => m.order == id
    else => false
  }
}

pub spec fn call_endings_sent(letters: [Letter], gateway: GatewayId, id: OrderId) -> Int {
  letters.count(letter => letter.to == gateway and ends_call(letter.message, id))
}

// This is 1 if the gateway has a call open for the order, and otherwise 0.
pub spec fn open_calls(state: Dispatch, gateway: GatewayId, id: OrderId) -> Int {
  if state.orders.get(id) is some(order) and order.gateway == gateway { 1 } else { 0 }
}

// This is 1 if the request earns its sender an `assigned` or an `unassigned`, now or later. For a
// call that it already has open, the one that finishes that call does for both.
pub spec fn call_endings_earned(
  state: Dispatch,
  from: GatewayId,
  request: Request,
  id: OrderId,
) -> Int {
  is_about_it = match request {
    :ready(word) => word.order == id and state.endings.has(id)
    :order(call) => call.order == id and not reuses_id(state, call)
    :cancel(target) => target.order == id and knows(state, id)
    else => false
  }

  if is_about_it { 1 - open_calls(state, from, id) } else { 0 }
}

// A call that has ended was finished by exactly one letter, and no other call was finished or
// begun.
pub spec fn balances_calls(was: Dispatch, after: Dispatch, letters: [Letter]) -> Bool {
  every gateway: GatewayId {
    every id: OrderId {
      call_endings_sent(letters, gateway, id) + open_calls(after, gateway, id)
        == open_calls(was, gateway, id)
    }
  }
}

// A gateway gets one last word for each time that it asks for one.
pub spec fn request_balances_calls(
  was: Dispatch,
  after: Dispatch,
  from: GatewayId,
  request: Request,
  letters: [Letter],
) -> Bool {
  every gateway: GatewayId {
    every id: OrderId {
      call_endings_sent(letters, gateway, id) + open_calls(after, gateway, id)
        == open_calls(was, gateway, id)
          + if gateway == from { call_endings_earned(was, from, request, id) } else { 0 }
    }
  }
}

// ## Offers

pub spec fn begins_offer(message: Message, pair: Match) -> Bool {
  message is :offer(offered) and offered.order == pair.order and offered.courier == pair.courier
}

pub spec fn ends_offer(message: Message, pair: Match) -> Bool {
  match message {
    :confirmed(m) => m == pair
    :withdrawn(m) => m.order == pair.order and m.courier == pair.courier
    else => false
  }
}

spec fn sends_no_offer(letters: [Letter]) -> Bool {
  every letter in letters { letter.message is not :offer(_) }
}

pub spec fn offers_sent(letters: [Letter], gateway: GatewayId, pair: Match) -> Int {
  letters.count(letter => letter.to == gateway and begins_offer(letter.message, pair))
}

pub spec fn offer_endings_sent(letters: [Letter], gateway: GatewayId, pair: Match) -> Int {
  letters.count(letter => letter.to == gateway and ends_offer(letter.message, pair))
}

// This is 1 if the gateway holds an offer of this order to this courier, and otherwise 0.
pub spec fn live_offers(state: Dispatch, gateway: GatewayId, pair: Match) -> Int {
  offer = state.offers.by_order.get(pair.order) else return 0
  if offer.courier == pair.courier and offer.gateway == gateway { 1 } else { 0 }
}

// This is 1 if the request earns its sender a `confirmed` or a `withdrawn` for an offer that it
// doesn't hold.
pub spec fn offer_endings_earned(
  state: Dispatch,
  from: GatewayId,
  request: Request,
  now: MonotonicTime,
  pair: Match,
) -> Int {
  is_about_it = request == Request.accept(pair) or request == Request.refuse(pair)
  counts = is_in_time(state, pair, now) or late_reply(state, pair) is :confirmed(_)
  if is_about_it and counts { 1 - live_offers(state, from, pair) } else { 0 }
}

// An offer that has ended was finished by exactly one letter, and no other was finished or made.
pub spec fn balances_offers(was: Dispatch, after: Dispatch, letters: [Letter]) -> Bool {
  sends_no_offer(letters) and every gateway: GatewayId {
    every pair: Match {
      offer_endings_sent(letters, gateway, pair) + live_offers(after, gateway, pair)
        == live_offers(was, gateway, pair)
    }
  }
}

// A gateway gets one last word for each offer that it's sent, and for each answer that earns one.
pub spec fn request_balances_offers(
  was: Dispatch,
  after: Dispatch,
  from: GatewayId,
  request: Request,
  now: MonotonicTime,
  letters: [Letter],
) -> Bool {
  every gateway: GatewayId {
    every pair: Match {
      offer_endings_sent(letters, gateway, pair) + live_offers(after, gateway, pair)
        == live_offers(was, gateway, pair)
          + (if request == Request.pick(pair) { offers_sent(letters, gateway, pair) } else { 0 })
          + if gateway == from { offer_endings_earned(was, from, request, now, pair) } else { 0 }
    }
  }
}

// An offer that has begun was sent in exactly one letter, and all that there were still stand.
spec fn only_adds_offers(was: Dispatch, after: Dispatch, letters: [Letter]) -> Bool {
  (every letter in letters { letter.message is :offer(_) })
    and (every id, offer in was.offers.by_order { after.offers.by_order.get(id) == offer })
    and every gateway: GatewayId {
      every pair: Match {
        live_offers(after, gateway, pair)
          == live_offers(was, gateway, pair) + offers_sent(letters, gateway, pair)
      }
    }
}

// However an offer goes once its time is up, it counts as declined while its order stays open.
spec fn records_lapses(was: Dispatch, after: Dispatch, now: MonotonicTime) -> Bool {
  every id, offer in was.offers.by_order {
    if now >= offer.expires_at and after.orders.get(id) is some(order) {
      after.offers.by_order.get(id) == offer or has_declined(order, offer.courier)
    }
  }
}

// ## Picks

spec fn is_pick_reply(message: Message) -> Bool { message is :picked(_) | :not_picked(_) }

spec fn pick_replies_sent(letters: [Letter]) -> Int {
  letters.count(letter => is_pick_reply(letter.message))
}
