// An order is open, dropped or ended. These are the three, and the requests that name just an
// order.
part of dispatch

// What's known of an order until it ends, whichever connections come and go.
data Facts {
  route: Route,  // This tells an order that's sent again from another with the same id.
  ready_at: MonotonicTime,
  has_had_ready: Bool = false,  // whether `ready_at` comes from a `ready`
  refused_by: Set<CourierId> = Set(),
}

// Food that's already ready keeps the moment when it was, unless there's more cooking to do.
fn Facts.set_ready_in(edit self, ready_in: Seconds, now: MonotonicTime) {
  @ready_at = if ready_in == 0 { min(@ready_at, now) } else { now + ready_in * 1s }
  @has_had_ready = true
}

// An open order. All but its facts belong to its call, and are lost with its connection.
data Order {
  facts: Facts,
  gateway: GatewayId,
  placed_at: MonotonicTime,
  deadline: MonotonicTime,
  timeout: Seconds,
  slack: Slack?,
  // those who let its offer expire, which may never have arrived
  missed_by: Set<CourierId> = Set(),
  estimate: MonotonicTime? = none,  // the arrival that its gateway was last told
}

// `kept` has the facts of an order that was dropped, whose latest `ready` outranks the call's time.
fn Order.new(gateway: GatewayId, call: OrderCall, take kept: Facts?, now: MonotonicTime) -> Order {
  quoted = now + call.ready_in * 1s
  var facts = kept else Facts { route: call.route(), ready_at: quoted }
  facts.ready_at = if facts.has_had_ready { max(facts.ready_at, now) } else { quoted }
  timeout_start = if call.slack is none { now } else { facts.ready_at }
  Order {
    facts,
    gateway,
    placed_at: now - call.waited * 1s,
    deadline: timeout_start + call.timeout * 1s,
    timeout: call.timeout,
    slack: call.slack,
  }
}

// A gateway may reconnect before its old connection is known to be dead.
fn Order.move_call(edit self, id: OrderId, to: GatewayId) -> List<Letter> {
  if @gateway == to { return [] }
  @estimate = none
  tell(replace(edit @gateway, to), unassigned(id, :moved))
}

fn Order.is_declined_by(self, courier: CourierId) -> Bool {
  @facts.refused_by.has(courier) or @missed_by.has(courier)
}

// The cooking time that's left, in seconds.
fn Order.ready_in(self, now: MonotonicTime) -> Int { max(@facts.ready_at - now, 0s).seconds() }

fn Order.set_ready_in(edit self, ready_in: Seconds, now: MonotonicTime) {
  @facts.set_ready_in(ready_in, now)
  if @slack is not none { @deadline = @facts.ready_at + @timeout * 1s }
}

// These three are explained in holds.stet. `from` is where the courier would set out from now.
fn Order.is_held(self, from: Point, now: MonotonicTime) -> Bool {
  holds.is_held(@slack, @ready_in(now), city.ride(from, @facts.route.kitchen))
}

fn Order.is_booked_ahead(self, now: MonotonicTime) -> Bool {
  holds.is_booked_ahead(@slack, @ready_in(now))
}

fn Order.exceeds_slack(self, from: Point, now: MonotonicTime) -> Bool {
  holds.exceeds_slack(@slack, @ready_in(now), city.ride(from, @facts.route.kitchen))
}

// An order that was lost with its connection.
data Dropped { facts: Facts, at: MonotonicTime }

// How an order ended. It's remembered, so that a gateway that missed it can ask again.
type Outcome = assigned(CourierId) | canceled | timed_out
data Ending { outcome: Outcome, route: Route, remembered_from: MonotonicTime }

// Its hour runs from now, unless it's assigned before its food is ready.
fn Ending.new(outcome: Outcome, facts: Facts, now: MonotonicTime) -> Ending {
  remembered_from = if outcome is :assigned(_) { max(now, facts.ready_at) } else { now }
  Ending { outcome, route: facts.route, remembered_from }
}

// ## Requests

fn Dispatch.open(edit self, from: GatewayId, call: OrderCall, now: MonotonicTime) -> List<Letter> {
  claim carries_out_order(old self, self, from, call, now, result)
  claim changes_no_other(old self, self, call.order)
  claim accounts_for(old self, self, from, :order(call), now, result)

  id = call.order
  if @is_id_in_use(call) { return tell(from, :id_in_use(OrderRef { order: id })) }
  if @endings.get(id) is some(ending) { return tell(from, announcement(id, ending.outcome)) }
  if edit @orders.get(id) is some(order) { return order.move_call(id, from) }
  if not @has_room_to_open(id) { return tell(from, unassigned(id, :full)) }

  kept = @dropped.swap_remove(id)?.facts
  @orders[id] = Order(from, call, kept, now)
  []
}

// Whether the call's id belongs to a known order with other places.
fn Dispatch.is_id_in_use(self, call: OrderCall) -> Bool {
  id = call.order
  known =
    @orders.get(id)?.facts.route else @endings.get(id)?.route else @dropped.get(id)?.facts.route
  known is some(route) and route != call.route()
}

// A dropped order is already counted among those that are known.
fn Dispatch.has_room_to_open(self, id: OrderId) -> Bool {
  known_orders = @orders.size + @endings.size + @dropped.size
  @orders.size < max_orders and (known_orders < max_known_orders or @dropped.has(id))
}

fn Dispatch.cancel(edit self, from: GatewayId, id: OrderId, now: MonotonicTime) -> List<Letter> {
  claim carries_out_cancel(old self, self, from, id, now, result)
  claim changes_no_other(old self, self, id)
  claim accounts_for(old self, self, from, :cancel(OrderRef { order: id }), now, result)

  if @endings.get(id) is some(ending) { return tell(from, announcement(id, ending.outcome)) }

  // Its own gateway hears of this when it sends the order again.
  if @dropped.swap_remove(id) is some(lost) {
    @endings[id] = Ending(:canceled, lost.facts, now)
    return tell(from, announcement(id, :canceled))
  }

  withdrawal = @withdraw(id, :canceled)
  order = @orders.swap_remove(id) else return tell(from, :no_such_order(OrderRef { order: id }))
  @endings[id] = Ending(:canceled, order.facts, now)
  withdrawal + tell_both(order.gateway, from, announcement(id, :canceled))
}

fn Dispatch.reschedule(
  edit self,
  from: GatewayId,
  word: Readiness,
  now: MonotonicTime,
) -> List<Letter> {
  claim carries_out_ready(old self, self, from, word, now, result)
  claim changes_no_other(old self, self, word.order)
  claim accounts_for(old self, self, from, :ready(word), now, result)

  Readiness { order: id, ready_in } = word
  if @endings.get(id) is some(ending) { return tell(from, announcement(id, ending.outcome)) }

  if edit @dropped.get(id) is some(lost) {
    lost.facts.set_ready_in(ready_in, now)
    return []
  }

  edit order = @orders.get(id) else return tell(from, :no_such_order(OrderRef { order: id }))
  order.set_ready_in(ready_in, now)

  // An offer whose time is up is left for `expire`, which counts it as declined.
  offer = @offers.by_order.get(id) else return []
  if now >= offer.expires_at { return [] }
  if order.exceeds_slack(@couriers[offer.courier].at, now) { return @withdraw(id, :delayed) }
  tell(offer.gateway, :updated(Update { order: id, courier: offer.courier, ready_in }))
}
