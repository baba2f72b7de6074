// Runs the built server at its quotas, over real sockets: 2,000 orders and 5,000 couriers.
import random
import tasks
import /src/city { Point }
import /src/protocol {
  Availability, CourierId, Match, Message, OfferDetails, OrderCall, OrderId, Readiness, Seconds,
  Withdrawn,
}
import ./support/harness { Gateway, Server }

const order_count = 2_000
const courier_count = 5_000
const city_width = 20_000  // meters

fn main() {
  lend_every_courier()

  // These share a server, so that each begins with the last one's couriers out on their jobs.
  var house = House.open()
  house.serve_every_order("spread", kitchen_count: 500)
  house.serve_every_order("crowded", kitchen_count: 1)
  house.change_every_time()
  house.overrule_every_offer()
  house.stop_during_a_long_round()
}

// ## The checks

// The most that can be lent: half the orders are held and have every courier, and the rest are
// ready. The district is small enough for any courier to be back in time.
fn lend_every_courier() {
  var house = House.open(), rng = random.new(1)
  loan_count = order_count / 2
  for call in random_orders(edit rng, "held", loan_count, kitchen_count: loan_count, width: 800) {
    house.orders.send(:order(booked_ahead(call, 1_200)))
  }

  for call in random_orders(edit rng, "ready", loan_count, kitchen_count: loan_count, width: 800) {
    house.orders.send(:order(OrderCall { ..call, ready_in: 0 }))
  }

  house.orders.catch_up()
  house.report_couriers(edit rng, loan_count, width: 800)
  for _ in 0..loan_count {
    if not house.next_offer().order.starts_with("ready") { panic("a courier wasn't lent") }
  }

  house.server.stop()
}

// Orders from one kitchen all want the same couriers, which is the solver's hardest case.
fn House.serve_every_order(edit self, batch: Str, kitchen_count: Size) {
  began = Clock.monotonic()
  @fill(full_batch(batch, kitchen_count))
  @accept_every_offer()
  Log.line("{batch}: {Clock.monotonic() - began}")
}

// Every order is held, offered, updated, delayed and offered again. The kitchen has its own
// connection, so that unread estimates can't hold up its requests.
fn House.change_every_time(edit self) {
  calls = full_batch("held", kitchen_count: 500).map(call => booked_ahead(call, 86_400))
  @fill(calls)
  var kitchen = @server.sign_in()
  hear_of_all(edit @orders, heard => if heard is :estimate(told) { told.order } else { none })
  reschedule_all(edit kitchen, calls, 0)
  hear_of_all(edit @fleet, heard => if heard is :offer(told) { told.order } else { none })
  reschedule_all(edit kitchen, calls, 0)
  hear_of_all(edit @fleet, heard => if heard is :updated(told) { told.order } else { none })
  reschedule_all(edit kitchen, calls, 86_400)
  hear_of_all(edit @fleet, heard => if heard is :withdrawn(told) and told.reason is :delayed {
    told.order
  } else {
    none
  })

  reschedule_all(edit kitchen, calls, 0)
  @accept_every_offer()
}

// Once every order is on offer, a dispatcher gives each to an idle courier, who accepts.
fn House.overrule_every_offer(edit self) {
  @fill(full_batch("picked", kitchen_count: 500))
  var dispatcher = @server.sign_in()
  var offers = List<OfferDetails>()
  var confirmed = Map<OrderId, CourierId>()
  for _ in 0..order_count { offers.push(@next_offer()) }
  _ = @fleet.status()  // This shows that the whole fleet has been read.

  asked = Set.of(offers.map(offer => offer.courier))
  idle =
    List.filled_by(courier_count, n => CourierId("{n}")).filter(courier => not asked.has(courier))
  for n, OfferDetails { order, courier, .. } in offers {
    choice = Match { order, courier: idle[n] }
    dispatcher.send(:pick(choice))
    dispatcher.expect_next(:picked(choice))
    @fleet.expect_next(:withdrawn(Withdrawn { order, courier, reason: :overruled }))
    if pair_of(@next_offer()) != choice { panic("the picked courier wasn't offered the order") }
    @fleet.send(:accept(choice))
    @fleet.expect_next(:confirmed(choice))
    confirmed[order] = choice.courier
  }

  @finish_calls(confirmed)
}

// A long round holds up neither a reply nor a shutdown.
fn House.stop_during_a_long_round(edit self) {
  @fill(full_batch("last", kitchen_count: 1))
  _ = tasks.sleep(2.5s)
  asked = Clock.monotonic()
  @orders.catch_up()
  if Clock.monotonic() - asked > 2s { panic("a round held up a reply") }
  @server.stop()
}

// ## Made-up orders

fn somewhere(edit rng: random.Rng, width: Int) -> Point {
  Point { x: rng.below(width), y: rng.below(width) }
}

// Each has up to 15 minutes left to cook.
fn random_orders(
  edit rng: random.Rng,
  batch: Str,
  count: Size,
  kitchen_count: Size,
  width: Int,
) -> List<OrderCall> {
  kitchens = List.filled_by(kitchen_count, _ => somewhere(edit rng, width))
  List.filled_by(count, n => OrderCall {
    order: "{batch} {n}",
    kitchen: kitchens[n % kitchen_count],
    customer: somewhere(edit rng, width),
    ready_in: rng.below(900),
  })
}

fn full_batch(batch: Str, kitchen_count: Size) -> List<OrderCall> {
  var rng = random.new(2)
  random_orders(edit rng, batch, order_count, kitchen_count, city_width)
}

// A plan prefers it to ready food, and holds it until its courier wouldn't stand at all.
fn booked_ahead(call: OrderCall, ready_in: Seconds) -> OrderCall {
  OrderCall { ..call, ready_in, waited: 86_400, slack: 0 }
}

// ## The gateways

// A server, with one gateway for its orders and one for its couriers.
type House {
  server: Server,
  orders: Gateway,
  fleet: Gateway,
  jobs: Map<CourierId, OrderId> = Map(),  // what each courier who is out has to deliver
}

fn House.open() -> House {
  server = Server.start()
  House { orders: server.sign_in(), fleet: server.sign_in(), server }
}

fn House.report_couriers(edit self, edit rng: random.Rng, count: Size, width: Int) {
  for n in 0..count {
    courier: CourierId = "{n}"
    at = somewhere(edit rng, width)
    @fleet.send(:available(Availability { courier, at, delivered: @jobs.get(courier) }))
  }

  @fleet.flush()
}

// Reports the whole fleet as free, and sends these orders.
fn House.fill(edit self, calls: [OrderCall]) {
  var rng = random.new(1)
  @report_couriers(edit rng, courier_count, city_width)
  for call in calls { @orders.send(:order(call)) }
  @orders.flush()
}

fn House.next_offer(edit self) -> OfferDetails {
  :offer(offered) = @fleet.hear() else panic("expected an `offer`")
  offered
}

fn pair_of(offered: OfferDetails) -> Match {
  Match { order: offered.order, courier: offered.courier }
}

fn House.accept_every_offer(edit self) {
  var confirmed = Map<OrderId, CourierId>()
  while confirmed.size < order_count {
    match @fleet.hear() {
      :offer(offered) => @fleet.send(:accept(pair_of(offered)))
      :confirmed(pair) => confirmed[pair.order] = pair.courier
      else => panic("the fleet heard something unexpected")
    }
  }

  @finish_calls(confirmed)
}

// Checks that each call finishes with the courier who was confirmed, and records their jobs.
fn House.finish_calls(edit self, take confirmed: Map<OrderId, CourierId>) {
  @jobs = Map.of(confirmed.entry_list(), entry => (entry.value, entry.key))
  if @jobs.size != order_count { panic("a courier has two jobs") }
  while not confirmed.is_empty() {
    match @orders.hear() {
      :estimate(_) => {}
      :assigned(pair) => if confirmed.swap_remove(pair.order) != pair.courier {
        panic("the two sides disagree")
      }
      else => panic("a call ended without its courier")
    }
  }
}

fn reschedule_all(edit kitchen: Gateway, calls: [OrderCall], ready_in: Seconds) {
  for call in calls {
    kitchen.send(:ready(Readiness { order: call.order, ready_in }))
  }

  kitchen.flush()
}

// Checks that the next messages are one for each order. `order_of` gives none for the wrong kind.
fn hear_of_all(edit gateway: Gateway, order_of: fn(Message) -> OrderId?) {
  var orders = Set<OrderId>()
  for _ in 0..order_count {
    heard = gateway.hear()
    order = order_of(heard) else panic("didn't expect `{heard}`")
    if not orders.add(order) { panic("heard twice of {order}") }
  }
}
