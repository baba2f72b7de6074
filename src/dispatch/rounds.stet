// What a round is given, and the offers and estimates that come of it. round.stet decides it.
part of dispatch

pub fn Dispatch.snapshot(self, now: MonotonicTime) -> Snapshot {
  claim shows_who_waits(self, now, result)

  Snapshot { orders: @waiting_orders(now), couriers: @free_couriers() }
}

// The longest wait comes first, so it wins a tie.
fn Dispatch.waiting_orders(self, now: MonotonicTime) -> Map<OrderId, WaitingOrder> {
  claim shows_orders(self, now, result)

  var orders = Map<OrderId, WaitingOrder>()
  line = @orders.keys().sorted_by(id => @orders[id].placed_at)
  for at, id in line {
    invariant every key in line[..at] {
      if is_waiting(self, key, now) { orders.has(key) }
    }

    order = @orders[id]
    if @offers.by_order.has(id) or now >= order.deadline or order.is_booked_ahead(now) { continue }
    orders[id] = order.as_waiting(now)
  }

  orders
}

fn Order.as_waiting(self, now: MonotonicTime) -> WaitingOrder {
  claim describes(self, now, result)

  WaitingOrder {
    route: @facts.route,
    ready_in: Seconds(@ready_in(now)),
    waited: costing.Wait((now - @placed_at).seconds()),
    slack: @slack,
    declined_by: @facts.refused_by.union(@missed_by),
  }
}

fn Dispatch.free_couriers(self) -> Map<CourierId, Point> {
  claim shows_couriers(self, result)

  var couriers = Map<CourierId, Point>()
  for id, courier in @couriers {
    invariant every key, shown in couriers { is_free(self, key) and shown == @couriers[key].at }

    if not @offers.by_courier.has(id) { couriers[id] = courier.at }
  }

  couriers
}

// ## Offers

// The loans come last, so an order that has come due while the round was solved keeps its courier.
pub fn Dispatch.make_offers(
  edit self,
  decision: Decision,
  now: MonotonicTime,
  timeout: Duration,
) -> List<Letter> {
  // Every pair is put forward, and `offer` says when that makes an offer. None goes unsent.
  claim every pair in decision.plan + decision.loans { Dispatch.offer(chosen: pair) called }
  claim every Dispatch.offer(_) returned due {
    every letter in due { result.has(letter) }
  }

  claim only_adds_offers(old self, self, result)

  var letters = List<Letter>()
  for chosen in decision.plan + decision.loans {
    invariant only_adds_offers(old self, self, letters)

    letters += @offer(chosen, now, timeout)
  }

  letters
}

// Makes an offer that a round chose, unless it's too soon, or its order or courier has gone. That's
// judged afresh, since requests are handled while a round is solved.
pub fn Dispatch.offer(
  edit self,
  chosen: Match,
  now: MonotonicTime,
  timeout: Duration,
) -> List<Letter> {
  claim makes_offer(old self, self, chosen, now, timeout, result)
  claim only_adds_offers(old self, self, result)
  claim tells_truth(self, result) and balances_calls(old self, self, result)

  // **No standing about.** This goes by the cooking time in the message itself.
  claim every letter in result {
    if letter.message is :offer(offered) and @orders[offered.order].slack is some(slack) {
      offered.ready_in - riding_time(@couriers[offered.courier].at, offered.kitchen) <= slack
    }
  }

  order = @orders.get(chosen.order) else return []
  courier = @couriers.get(chosen.courier) else return []
  if now >= order.deadline or order.is_declined_by(chosen.courier) { return [] }
  if order.is_held(courier.at, now) { return [] }
  @send_offer(chosen, now, timeout)
}

// ## Estimates

// Ends the round that began at `began` and chose `plan`, once its offers have been made.
pub fn Dispatch.revise_estimates(
  edit self,
  plan: [Match],
  began: MonotonicTime,
  now: MonotonicTime,
) -> List<Letter> {
  claim keeps_accounts(old self, self, now, result)

  var letters = List<Letter>()
  chosen = Map.of(plan, pair => (pair.order, pair.courier))
  for id in @orders.keys() {
    arrival = @expected_arrival(id, chosen.get(id), began, now)
    letters += @orders[id].revise_estimate(id, arrival, now)
  }

  letters
}

// An order has an estimate while it's on offer, which supposes that the courier accepts now, or
// while it's held, which supposes that one is at the kitchen in time.
fn Dispatch.expected_arrival(
  self,
  id: OrderId,
  chosen: CourierId?,
  began: MonotonicTime,
  now: MonotonicTime,
) -> MonotonicTime? {
  order = @orders[id]
  if @offers.by_order.get(id) is some(offer) {
    return order.arrival(@couriers[offer.courier].at, now)
  }

  // holds.stet says why one of these goes by the round's start.
  is_held = order.is_booked_ahead(began)
    or (chosen is some(name)
      and @couriers.get(name) is some(courier)
      and order.is_held(courier.at, now))
  if is_held { order.arrival(order.facts.route.kitchen, now) } else { none }
}

// When the food would reach the customer, if a courier set out now.
fn Order.arrival(self, from: Point, now: MonotonicTime) -> MonotonicTime {
  claim result == delivery_time(self, from, now)

  Route { kitchen, customer } = @facts.route
  pickup = max(now + city.ride(from, kitchen) * 1s, @facts.ready_at)
  pickup + city.ride(kitchen, customer) * 1s
}

// Tells its gateway of this arrival, if that's news.
fn Order.revise_estimate(
  edit self,
  id: OrderId,
  arrival: MonotonicTime?,
  now: MonotonicTime,
) -> List<Letter> {
  if not is_news(@estimate, arrival) { return [] }
  @estimate = arrival
  estimate = Estimate { order: id, arrives_in: arrival.map(time => (time - now).seconds()) }
  tell(@gateway, :estimate(estimate))
}

fn is_news(told: MonotonicTime?, latest: MonotonicTime?) -> Bool {
  if told is some(before) and latest is some(after) {
    return (after - before).abs() >= least_revision
  }

  told != latest
}
