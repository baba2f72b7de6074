// How an offer is sent, answered and taken back.
part of dispatch

// Does nothing if the order or the courier already has an offer.
fn Dispatch.send_offer(
  edit self,
  pair: Match,
  now: MonotonicTime,
  timeout: Duration,
) -> List<Letter> {
  proved require @orders.has(pair.order) and @couriers.has(pair.courier)
  proved require not has_declined(@orders[pair.order], pair.courier)
  claim only_adds_offers(old self, self, result)

  gateway = @couriers[pair.courier].gateway
  offer = Offer { courier: pair.courier, gateway, expires_at: now + timeout }
  if not @offers.add(pair.order, offer) { return [] }

  order = @orders[pair.order]
  offered = OfferDetails {
    order: pair.order,
    courier: pair.courier,
    kitchen: order.facts.route.kitchen,
    customer: order.facts.route.customer,
    ready_in: order.ready_in(now),
    expires_in_ms: timeout.ms(),
  }

  tell(gateway, :offer(offered))
}

// ## Answers

fn Dispatch.accept(edit self, from: GatewayId, answer: Match, now: MonotonicTime) -> List<Letter> {
  claim carries_out_accept(old self, self, from, answer, now, result)
  claim gives_last_estimate(old self, answer, now, result)
  claim changes_no_other(old self, self, answer.order)
  claim accounts_for(old self, self, from, :accept(answer), now, result)

  offer = @live_offer(answer, now) else return tell(from, @reply_without_offer(answer))
  Match { order: id, courier } = answer
  _ = @offers.remove(id)
  var order = @orders.swap_remove(id) else panic("only an open order has an offer")
  estimate = order.revise_estimate(id, order.arrival(@couriers[courier].at, now), now)
  @couriers.swap_remove(courier)
  @endings[id] = Ending(:assigned(courier), order.facts, now)
  @jobs[courier] = id
  tell_both(offer.gateway, from, :confirmed(answer))
    + estimate
    + tell(order.gateway, :assigned(answer))
}

fn Dispatch.refuse(edit self, from: GatewayId, answer: Match, now: MonotonicTime) -> List<Letter> {
  claim carries_out_refuse(old self, self, from, answer, now, result)
  claim changes_no_other(old self, self, answer.order)
  claim accounts_for(old self, self, from, :refuse(answer), now, result)

  if @live_offer(answer, now) is none { return tell(from, @reply_without_offer(answer)) }
  [Letter { to: holder, message }] =
    @withdraw(answer.order, :refused) else panic("a live offer can be withdrawn")
  tell_both(holder, from, message)
}

// An offer can't be answered once its time is up, even if `expire` has yet to withdraw it.
fn Dispatch.live_offer(self, answer: Match, now: MonotonicTime) -> Offer? {
  offer = try @offers.by_order.get(answer.order)
  if offer.courier == answer.courier and now < offer.expires_at { offer } else { none }
}

// A courier who has won the order is told so again, even if they refuse. They can't back out of a
// job here, since its call has finished.
fn Dispatch.reply_without_offer(self, answer: Match) -> Message {
  match @endings.get(answer.order)?.outcome {
    some(:assigned(winner)) if winner == answer.courier => :confirmed(answer)
    else => :no_such_offer(answer)
  }
}

// ## Withdrawals

// Takes back the order's offer, if it has one, for this reason even if its time is up.
fn Dispatch.withdraw(edit self, id: OrderId, reason: WithdrawnReason) -> List<Letter> {
  claim if (old @offers.by_order).get(id) is some(offer) and reason is :refused | :expired {
    has_declined(@orders[id], offer.courier)
  }

  offer = @offers.remove(id) else return []
  if reason is :refused { @orders[id].facts.refused_by.add(offer.courier) }
  if reason is :expired { @orders[id].missed_by.add(offer.courier) }
  tell(offer.gateway, withdrawn(id, offer.courier, reason))
}

// The same, but an offer whose time is up has expired, even if `expire` has yet to get to it. This
// is for an order that stays open, whose courier would otherwise be offered it again.
fn Dispatch.withdraw_or_expire(
  edit self,
  id: OrderId,
  reason: WithdrawnReason,
  now: MonotonicTime,
) -> List<Letter> {
  proved require reason is not :canceled  // That would be untrue, as the order stays open.
  claim takes_back(old self, self, id, reason, now, result)
  claim keeps_accounts(old self, self, now, result)

  offer = @offers.by_order.get(id) else return []
  @withdraw(id, if now < offer.expires_at { reason } else { :expired })
}

// Finds the offer by its courier, and then does as `withdraw_or_expire` does.
fn Dispatch.withdraw_from_courier(
  edit self,
  id: CourierId,
  reason: WithdrawnReason,
  now: MonotonicTime,
) -> List<Letter> {
  proved require reason is not :canceled
  claim if (old @offers.by_courier).get(id) is some(order) {
    takes_back(old self, self, order, reason, now, result)
  }

  claim not @offers.by_courier.has(id)
  claim keeps_accounts(old self, self, now, result)

  order = @offers.by_courier.get(id) else return []
  @withdraw_or_expire(order, reason, now)
}
