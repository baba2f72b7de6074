// Random traffic from three gateways, judged by an auditor who sees only the requests and messages.
// The auditor is written from README.md, and shares no rule with the code.
import random
import ./city { Point }
import ./dispatch { Dispatch, Letter }
import ./fixtures
import ./protocol {
  Availability, CourierRef, GatewayId, Match, Message, OfferDetails, OrderCall, OrderId, OrderRef,
  Readiness, Request, Seconds, Sighting, Slack, Unassigned, Withdrawn, WithdrawnReason,
}
import ./round { Decision }

const offer_seconds = 20
const memory_seconds = 3600

// Times are seconds from the start of the test.
data Call {
  gateway: GatewayId,
  details: OrderCall,
  sent: OrderCall,  // the latest `order` from its gateway that had no reply
  opened: Int,
  cooked: Int,  // by the kitchen's latest word
  declined_by: Set<Text> = Set(),
  arrival: Int? = none,      // by the last estimate that its gateway heard
  delivery_in: Int? = none,  // once a courier has won it, how long they need
}

data Rider { gateway: GatewayId, at: Point }
data Callback { courier: Text, gateway: GatewayId, made: Int }

type Auditor {
  now: Int = 0,
  calls: Map<Text, Call> = Map(),
  riders: Map<Text, Rider> = Map(),
  callbacks: Map<Text, Callback> = Map(),  // by order
  outcomes: Map<Text, Message> = Map(),
  remembered_from: Map<Text, Int> = Map(),
  dropped_at: Map<Text, Int> = Map(),  // the latest time, even if it was sent again since
  jobs: Map<Text, Text> = Map(),  // by courier
  held: Set<Text> = Set(),  // by the latest round
  last_offers: Map<Text, OfferDetails> = Map(),  // by order
  taken: Map<Text, OrderCall> = Map(),  // the line that last opened each order that's known
  refusals: List<Match> = [],  // of each order that's known, whichever calls it has had
  delays: Map<Text, Int> = Map(),  // when each of those is ready, if it has had a `ready`
  has_seen_assignment: Bool = false,
  has_seen_pick: Bool = false,
}

// ## What the gateways hear

// Checks the messages of one step.
fn Auditor.hear(edit self, letters: [Letter]) {
  for Letter { to, message } in letters {
    match message {
      :offer(offered) => {
        expect @can_be_offered(offered.order) and @is_free(offered.courier)
        expect not @jobs.has(offered.courier)
        expect not @calls[offered.order].declined_by.has(offered.courier)
        expect not @refusals.has(Match { order: offered.order, courier: offered.courier })
        expect not @would_stand_too_long(offered.order, offered.courier)
        expect to == @riders[offered.courier].gateway
        expect offered == @offer_details(offered.order, offered.courier)
        @callbacks[offered.order] = Callback { courier: offered.courier, gateway: to, made: @now }
        @last_offers[offered.order] = offered
      }
      :withdrawn(end) => {
        was_in_time = @is_in_time(Match { order: end.order, courier: end.courier })
        if end.reason is :expired { expect not was_in_time }
        if end.reason is :refused {
          @refusals.push(Match { order: end.order, courier: end.courier })
        }

        if @end_callback(end.order, end.courier, to)
            and (end.reason is :refused or not was_in_time) {
          @calls[end.order].declined_by.add(end.courier)
        }
      }
      :confirmed(end) => {
        if @end_callback(end.order, end.courier, to) {
          @calls[end.order].delivery_in = @delivery_in(@calls[end.order], end.courier)
          @riders.swap_remove(end.courier)
          @jobs[end.courier] = end.order
        }

        @settle(end.order, :assigned(end))
      }
      :assigned(end) => {
        if @calls.get(end.order) is some(call) and call.gateway == to {
          @expect_offered(call.sent, end.courier)
          expect not @needs_estimate(end.order)
        }

        @settle(end.order, message)
        @end_call(end.order, to)
        @has_seen_assignment = true
      }
      :unassigned(end) => {
        if end.reason is :timed_out and @calls.get(end.order) is some(call) {
          expect @now >= call.deadline()
        }

        if end.reason is :canceled | :timed_out { @settle(end.order, message) }
        if end.reason is not :moved { @end_call(end.order, to) }
        if end.reason is :disconnected { @dropped_at[end.order] = @now }
      }
      :estimate(estimate) => {
        expect @calls[estimate.order].gateway == to
        expect @needs_estimate(estimate.order)
        expect estimate.arrives_in == @arrives_in(estimate.order)
        @calls[estimate.order].arrival = estimate.arrives_in.map(seconds => @now + seconds)
      }
      else => {}
    }
  }

  // Nobody is left waiting on something that the other side has been told is over.
  for order, _ in @calls { expect not @outcomes.has(order) }
  for order, _ in @callbacks { expect @calls.has(order) }
}

// If my `order` gets `assigned`, its courier was offered the kitchen and customer that I sent.
fn Auditor.expect_offered(self, sent: OrderCall, courier: Str) {
  offered = @last_offers[sent.order]
  expect offered.courier == courier
    and (offered.kitchen, offered.customer) == (sent.kitchen, sent.customer)
}

// Nobody ever hears of two outcomes for one order.
fn Auditor.settle(edit self, order: Str, outcome: Message) {
  expect @outcomes.get_or_insert(order, outcome) == outcome
  if @remembered_from.has(order) { return }
  @remembered_from[order] = if outcome is :assigned(_) {
    max(@now, @calls[order].cooked)
  } else {
    @now
  }
}

fn Auditor.forget(edit self) {
  @remembered_from.retain((_, at) => @now < at + memory_seconds)
  @dropped_at.retain((_, at) => @now < at + memory_seconds)
  @outcomes.retain((order, _) => @remembered_from.has(order))
  @jobs.retain((_, order) => @remembered_from.has(order))
  @taken.retain(
    (order, _) => @calls.has(order) or @remembered_from.has(order) or @dropped_at.has(order)
  )
  @refusals.retain(refusal => @taken.has(refusal.order))
  @delays.retain((order, _) => @taken.has(order))
}

fn Auditor.end_call(edit self, order: Str, to: GatewayId) {
  if @calls.get(order)?.gateway == to { @calls.swap_remove(order) }
}

fn Auditor.end_callback(edit self, order: Str, courier: Str, to: GatewayId) -> Bool {
  callback = @callbacks.get(order) else return false
  if callback.gateway != to { return false }
  expect callback.courier == courier
  @callbacks.swap_remove(order)
  true
}

fn Auditor.offer_details(self, order: Str, courier: Str) -> OfferDetails {
  Call { details, cooked, .. } = @calls[order]
  OfferDetails {
    order,
    courier,
    kitchen: details.kitchen,
    customer: details.customer,
    ready_in: max(cooked - @now, 0),
    expires_in_ms: offer_seconds * 1000,
  }
}

fn Auditor.is_in_time(self, answer: Match) -> Bool {
  callback = @callbacks.get(answer.order) else return false
  callback.courier == answer.courier and @now < callback.made + offer_seconds
}

// An order that was taken and has no outcome can be canceled or put off, wherever its call has
// gone.
fn Auditor.is_unsettled(self, order: Str) -> Bool {
  (@calls.has(order) or @dropped_at.has(order)) and not @outcomes.has(order)
}

fn Auditor.is_other_order(self, sent: OrderCall) -> Bool {
  @taken.get(sent.order) is some(known)
    and (known.kitchen != sent.kitchen or known.customer != sent.customer)
}

// What the gateway that sends a request has to be told, whoever holds the call or the offer.
fn Auditor.reply(self, request: Request) -> Message? {
  match request {
    :order(sent) if @is_other_order(sent) => :id_in_use(OrderRef { order: sent.order })
    :order(OrderCall { order, .. }) => @outcomes.get(order)
    :cancel(OrderRef { order }) if @is_unsettled(order) => canceled(order)
    :cancel(target) => @outcomes.get(target.order) else :no_such_order(target)
    :ready(Readiness { order, .. }) if @is_unsettled(order) => none
    :ready(Readiness { order, .. }) => @outcomes.get(order) else fixtures.no_such_order(order)
    :accept(answer) if @is_in_time(answer) => :confirmed(answer)
    :refuse(answer) if @is_in_time(answer) => {
      :withdrawn(Withdrawn { order: answer.order, courier: answer.courier, reason: :refused })
    }
    :accept(answer) | :refuse(answer) => {
      has_won = @outcomes.get(answer.order) == Message.assigned(answer)
      if has_won { :confirmed(answer) } else { :no_such_offer(answer) }
    }
    :status => fixtures.status(@calls.size, @riders.size, @callbacks.size)
    :available(report) => {
      order = try @jobs.get(report.courier)
      if report.delivered == order { none } else { fixtures.on_a_job(report.courier, order) }
    }
    :position(_) | :unavailable(_) | :pick(_) => none
  }
}

fn canceled(order: Str) -> Message { :unassigned(Unassigned { order, reason: :canceled }) }

// Checks a request and all that came of it.
fn Auditor.hear_request(edit self, from: GatewayId, request: Request, letters: [Letter]) {
  if @reply(request) is some(message) {
    expect letters.count(letter => letter == Letter { to: from, message }) == 1
  }

  must_settle: Message? = match request {
    :accept(answer) if @is_in_time(answer) => :assigned(answer)
    :cancel(target) if @is_unsettled(target.order) => canceled(target.order)
    else => none
  }

  if request is :ready(word) and @is_unsettled(word.order) { @hear_kitchen(word, letters) }
  if request is :pick(choice) {
    @hear_dispatcher(from, choice, letters)
  } else {
    expect letters.all(letter => letter.message is not :offer(_))
  }

  outcome_count = @outcomes.size
  @hear(letters)
  expect @outcomes.values()[outcome_count..]
    == if must_settle is some(outcome) { [outcome][..] } else { [] }

  match request {
    :order(sent) => match letters.first_where(letter => letter.to == from)?.message {
      none => @hear_caller(from, sent)
      some(:assigned(end)) => @expect_offered(sent, end.courier)
      else => expect letters.size == 1 and @reply(request) is not none
    }
    :available(seen) => if @reply(request) is none {
      expect letters.all(letter => letter.message is :withdrawn(_))
      @jobs.swap_remove(seen.courier)
      @riders[seen.courier] = Rider { gateway: from, at: seen.at }
    }
    :position(seen) => {
      expect letters == []
      if edit @riders.get(seen.courier) is some(rider) { rider.at = seen.at }
    }
    :unavailable(target) => { @riders.swap_remove(target.courier) }
    :cancel(_) | :ready(_) | :accept(_) | :refuse(_) | :pick(_) | :status => {}
  }

  for _, callback in @callbacks { expect @riders[callback.courier].gateway == callback.gateway }
}

// An `order` that has no reply opens a call, or moves it to the sender.
fn Auditor.hear_caller(edit self, from: GatewayId, sent: OrderCall) {
  cooked = max(@delays.get(sent.order) else @now + sent.ready_in, @now)
  refusals = @refusals.filter(refusal => refusal.order == sent.order)
  declined_by = Set.of(refusals.map(refusal => Text(refusal.courier)))
  call = Call { gateway: from, details: sent, sent, opened: @now, cooked, declined_by }
  edit open = @calls.get_or_insert(sent.order, call)
  if open.gateway != from { open.arrival = none }
  open.gateway = from
  open.sent = sent
  @taken[sent.order] = open.details
}

// Takes an open or dropped order's new time, which only a courier who is still deciding hears of.
fn Auditor.hear_kitchen(edit self, word: Readiness, letters: [Letter]) {
  Readiness { order, ready_in } = word
  @delays[order] = @now + ready_in
  if edit @calls.get(order) is some(call) and (ready_in > 0 or call.cooked > @now) {
    call.cooked = @now + ready_in
  }

  if @callbacks.get(order) is some(Callback { courier, gateway, made })
      and @now < made + offer_seconds {
    message = if @would_stand_too_long(order, courier) {
      fixtures.withdrawn(order, courier, :delayed)
    } else {
      fixtures.updated(order, courier, ready_in)
    }

    expect letters == [Letter { to: gateway, message }]
  } else {
    expect letters == []
  }
}

// Checks all that a pick brings. `hear` then judges its offer like any other.
fn Auditor.hear_dispatcher(edit self, from: GatewayId, choice: Match, letters: [Letter]) {
  Match { order, courier } = choice
  reply = Letter { to: from, message: :picked(choice) }
  if @is_in_time(choice) {
    expect letters == [reply]
    return
  }

  is_possible = @calls.get(order) is some(call)
    and @now < call.deadline()
    and @riders.has(courier)
    and not call.declined_by.has(courier)
    and @callbacks.get(order)?.courier != courier
    and not @would_stand_too_long(order, courier)
  if not is_possible {
    expect letters is [Letter { to, message: :not_picked(refusal) }]
      and (to, refusal.order, refusal.courier) == (from, order, courier)
      and not refusal.detail.is_blank()
    return
  }

  its_own = @callbacks.keys().filter(id => id == order)
  others = @callbacks.keys().filter(id => @callbacks[id].courier == courier)
  withdrawals = (its_own + others).map(id => @overruling(id))
  offer = Letter { to: @riders[courier].gateway, message: :offer(@offer_details(order, courier)) }
  expect letters == withdrawals + [offer, reply]
  @has_seen_pick = true
}

fn Auditor.overruling(self, order: Str) -> Letter {
  Callback { courier, gateway, made } = @callbacks[order]
  reason: WithdrawnReason = if @now < made + offer_seconds { :overruled } else { :expired }
  Letter { to: gateway, message: fixtures.withdrawn(order, courier, reason) }
}

// ## What a round should do

fn ride(a: Point, b: Point) -> Int { ((a.x - b.x).abs() + (a.y - b.y).abs() + 4) / 5 }

fn Auditor.can_be_offered(self, order: Str) -> Bool {
  call = @calls.get(order) else return false
  not @callbacks.has(order) and @now < call.deadline()
}

fn Auditor.is_waiting(self, order: Str) -> Bool {
  @can_be_offered(order) and not @calls[order].is_booked_ahead(@now)
}

fn Call.deadline(self) -> Int {
  @details.timeout + if @details.slack is none { @opened } else { @cooked }
}

fn Call.is_booked_ahead(self, now: Int) -> Bool {
  @details.slack is not none and @cooked > now + 1200
}

fn Auditor.would_stand_too_long(self, order: Str, courier: Str) -> Bool {
  Call { details, cooked, .. } = @calls[order]
  slack = details.slack else return false
  @now + ride(@riders[courier].at, details.kitchen) + slack < cooked
}

fn Auditor.is_free(self, courier: Str) -> Bool {
  @riders.has(courier) and not @callbacks.any((_, callback) => callback.courier == courier)
}

fn Auditor.pickup_in(self, call: Call, courier: Str) -> Int {
  max(ride(@riders[courier].at, call.details.kitchen), call.cooked - @now)
}

fn Auditor.delivery_in(self, call: Call, courier: Str) -> Int {
  @pickup_in(call, courier) + ride(call.details.kitchen, call.details.customer)
}

fn Auditor.arrives_in(self, order: Str) -> Int? {
  call = @calls[order]
  if call.delivery_in is not none { return call.delivery_in }
  if @callbacks.get(order) is some(callback) { return @delivery_in(call, callback.courier) }

  delivery = ride(call.details.kitchen, call.details.customer)
  if @held.has(order) { max(call.cooked - @now, 0) + delivery } else { none }
}

// After a round, just the orders that are held or on offer have estimates, and none is 10 s out.
fn Auditor.hear_estimates(edit self, plan: [Match], began: Int, letters: [Letter]) {
  @held.clear()
  for order, call in @calls {
    if call.is_booked_ahead(began) { @held.add(order) }
  }

  for Match { order, courier } in plan {
    if @calls.has(order) and @riders.has(courier) and @would_stand_too_long(order, courier) {
      @held.add(order)
    }
  }

  @hear(letters)
  for order, _ in @calls { expect not @needs_estimate(order) }
}

fn Auditor.needs_estimate(self, order: Str) -> Bool {
  told = @calls[order].arrival else return @arrives_in(order) is not none
  seconds = @arrives_in(order) else return true
  (@now + seconds - told).abs() >= 10
}

fn Auditor.cost(self, order: Str, courier: Str) -> Int {
  call = @calls[order]
  waited = call.details.waited + @now - call.opened
  ride(@riders[courier].at, call.details.kitchen) + 3 * @pickup_in(call, courier) - 3 * waited
}

// Tries every way to serve `orders`, and returns the best as (minus its size, its cost).
fn Auditor.best(self, orders: [Text], couriers: [Text]) -> (Int, Int) {
  order = orders.first() else return (0, 0)
  var best = @best(orders[1..], couriers)
  for courier in couriers {
    if @calls[order].declined_by.has(courier) { continue }
    rest = @best(orders[1..], couriers.filter(other => other != courier))
    candidate = (rest.0 - 1, rest.1 + @cost(order, courier))
    if candidate < best { best = candidate }
  }

  best
}

fn Auditor.hear_plan(self, plan: [Match]) {
  orders = @calls.keys().filter(order => @is_waiting(order))
  couriers = @riders.keys().filter(courier => @is_free(courier))
  expect (-plan.size, plan.sum(each => @cost(each.order, each.courier))) == @best(orders, couriers)
}

fn Auditor.can_offer(self, chosen: Match) -> Bool {
  @is_waiting(chosen.order)
    and @is_free(chosen.courier)
    and not @calls[chosen.order].declined_by.has(chosen.courier)
    and not @would_stand_too_long(chosen.order, chosen.courier)
}

// ## The traffic

fn random_point(edit rng: random.Rng) -> Point { Point { x: rng.below(2000), y: -rng.below(2000) } }

// Some are close to the 1,200 s at which an order with slack joins the rounds.
fn random_cooking_time(edit rng: random.Rng) -> Seconds {
  Seconds(match rng.below(8) {
    0 => 0
    1 => 1190 + rng.below(30)
    else => rng.below(400)
  })
}

fn random_slack(edit rng: random.Rng) -> Slack? {
  match rng.below(6) {
    0..=2 => none
    3 => Slack(1200 - rng.below(300))
    else => Slack(rng.below(100))
  }
}

// A known order is mostly sent with the place that it had.
fn usual_place(edit rng: random.Rng, known: Point?) -> Point {
  if known is some(place) and rng.below(8) > 0 { place } else { random_point(edit rng) }
}

// The ids come from a small set, so that requests often collide.
fn random_request(edit rng: random.Rng, auditor: Auditor) -> Request {
  order = "order {auditor.outcomes.size + 3 - rng.below(7)}"
  courier = "courier {rng.below(5)}"
  asked = auditor.callbacks.get(order)?.courier else courier
  answer = Match { order, courier: if rng.below(5) == 0 { courier } else { asked } }
  match rng.below(23) {
    0..=3 => :order(OrderCall {
      order,
      kitchen: usual_place(edit rng, auditor.taken.get(order)?.kitchen),
      customer: usual_place(edit rng, auditor.taken.get(order)?.customer),
      ready_in: random_cooking_time(edit rng),
      waited: rng.below(200),
      timeout: rng.below(120),
      slack: random_slack(edit rng),
    })
    4 => :cancel(OrderRef { order })
    5..=7 => {
      delivered: OrderId? = match rng.below(4) {
        0 => none
        1 => order
        else => auditor.jobs.get(courier).map(job => OrderId(job))
      }

      :available(Availability { courier, at: random_point(edit rng), delivered })
    }
    8 => :position(Sighting { courier, at: random_point(edit rng) })
    9 => :unavailable(CourierRef { courier })
    10..=12 => :accept(answer)
    13..=15 => :refuse(answer)
    16..=18 => fixtures.ready(order, random_cooking_time(edit rng))
    19 => :pick(answer)
    20..=21 => :pick(Match { order, courier })
    else => :status
  }
}

test "whatever gateways do, every call, offer and round keeps the rules" {
  var rng = random.new(each(0..100))
  var dispatch = Dispatch(), auditor = Auditor {}, decided: Decision? = none, began = 0
  start = Clock.monotonic()
  for _ in 0..2_000 {
    now = start + auditor.now * 1s
    gateway = rng.below(3)
    match rng.below(102) {
      0 => {
        auditor.hear(dispatch.disconnect(gateway, now))
        auditor.riders.retain((_, rider) => rider.gateway != gateway)
        expect auditor.calls.all((_, call) => call.gateway != gateway)
        expect auditor.callbacks.all((_, callback) => callback.gateway != gateway)
      }
      1..=8 => auditor.now += rng.below(11)
      9..=12 => {
        auditor.hear(dispatch.expire(now))
        expect auditor.callbacks.all((_, each) => auditor.now < each.made + offer_seconds)
        expect auditor.calls.all(
          (id, call) => auditor.now < call.deadline() or auditor.callbacks.has(id)
        )
      }

      // A round is planned in one step and carried out in a later one, as in the server.
      13..=32 => if decided.take() is some(Decision { plan, loans }) {
        for chosen in plan + loans {
          letters = dispatch.offer(chosen, now, offer_seconds * 1s)
          expect letters.is_empty() != auditor.can_offer(chosen)
          auditor.hear(letters)
        }

        estimates = dispatch.revise_estimates(plan, start + began * 1s, now)
        auditor.hear_estimates(plan, began, estimates)
      } else {
        decision = round.decide(dispatch.snapshot(now))
        auditor.hear_plan(decision.plan)
        decided = decision
        began = auditor.now
      }

      // Now and then, enough time passes for some of the orders to be forgotten.
      33 => if rng.below(2) == 0 { auditor.now += rng.below(memory_seconds) }
      34 => {
        dispatch.forget_old_orders(now)
        auditor.forget()
      }
      else => {
        request = random_request(edit rng, auditor)
        auditor.hear_request(
          gateway,
          request,
          dispatch.handle(gateway, request, now, offer_seconds * 1s),
        )
      }
    }
  }

  expect auditor.has_seen_assignment and auditor.has_seen_pick
}
