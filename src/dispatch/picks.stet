// A dispatcher picks the courier for an order.
part of dispatch

fn Dispatch.pick(
  edit self,
  from: GatewayId,
  choice: Match,
  now: MonotonicTime,
  timeout: Duration,
) -> List<Letter> {
  claim carries_out_pick(old self, self, from, choice, now, timeout, result)
  claim makes_only_fair_offers(old self, result)
  claim accounts_for(old self, self, from, :pick(choice), now, result)

  if @live_offer(choice, now) is not none { return tell(from, :picked(choice)) }
  if @obstacle(choice, now) is some(detail) { return tell(from, not_picked(choice, detail)) }

  withdrawals = @overrule(choice, now)
  offer = @send_offer(choice, now, timeout)

  // The withdrawals balance already, so all that's left to count is this one offer.
  prove offer is [letter] and begins_offer(letter.message, choice)
  prove every gateway: GatewayId {
    every pair: Match {
      offer_endings_sent(withdrawals, gateway, pair) + live_offers(self, gateway, pair)
        == live_offers(old self, gateway, pair) + offers_sent(offer, gateway, pair)
    }
  }

  withdrawals + offer + tell(from, :picked(choice))
}

// Takes back the order's offer and the courier's.
fn Dispatch.overrule(edit self, choice: Match, now: MonotonicTime) -> List<Letter> {
  claim clears_way(old self, self, choice, now, result)
  claim not @offers.by_order.has(choice.order) and not @offers.by_courier.has(choice.courier)
  claim if can_pick(old self, choice, now) { can_pick(self, choice, now) }
  claim keeps_accounts(old self, self, now, result)

  withdrawal = @withdraw_or_expire(choice.order, :overruled, now)
  withdrawal + @withdraw_from_courier(choice.courier, :overruled, now)
}

// Why a pick can't make a new offer. A dispatcher overrules the cost, but not what couriers are
// promised: that a job which they declined stays away, and that they won't stand too long.
fn Dispatch.obstacle(self, choice: Match, now: MonotonicTime) -> Text? {
  claim if not is_in_time(self, choice, now) { (result is none) == can_pick(self, choice, now) }

  order = @orders.get(choice.order) else return @why_not_open(choice.order)
  if now >= order.deadline { return "the order's timeout is up" }
  if @jobs.has(choice.courier) { return "the courier is out on a job" }
  courier = @couriers.get(choice.courier) else return "the courier isn't reported as available"
  has_lapsed = @offers.by_order.get(choice.order) is some(offer)
    and offer.courier == choice.courier
    and now >= offer.expires_at
  if has_lapsed or order.is_declined_by(choice.courier) {
    return "the courier refused this order, or let its offer expire"
  }

  if order.exceeds_slack(courier.at, now) {
    return "the courier would stand at the kitchen for longer than the order's slack"
  }

  none
}

fn Dispatch.why_not_open(self, id: OrderId) -> Text {
  match @endings.get(id)?.outcome {
    some(:assigned(_)) => "the order has been assigned"
    some(:canceled) => "the order was canceled"
    some(:timed_out) => "the order has timed out"
    none if @dropped.has(id) => "the order was dropped with its connection"
    none => "the order isn't known"
  }
}
