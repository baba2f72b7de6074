// Runs the built server at its quotas, over real sockets: 2,000 orders and 5,000 couriers.
import exec
import net
import random
import tasks
import server/listener
import ./support/gateway { Heard, hear, say, sign_in }

const order_count = 2_000
const courier_count = 5_000

fn somewhere(edit rng: random.Rng, width: Int = 20_000) -> Text {
  "\{\"x\":{rng.below(width)},\"y\":{rng.below(width)}}"
}

fn fill(
  edit orders: listener.Connection,
  edit fleet: listener.Connection,
  batch: Str,
  kitchen_count: Size,
  jobs: Map<Text, Text>,
  is_held: Bool = false,
) {
  var rng = random.new(1)
  for n in 0..courier_count {
    delivery = if jobs.get("{n}") is some(order) { ",\"delivered\":\"{order}\"" } else { "" }
    say(edit fleet, "available", ",\"courier\":\"{n}\",\"at\":{somewhere(edit rng)}{delivery}")
  }

  kitchens = List.filled_by(kitchen_count, _ => somewhere(edit rng))
  for n in 0..order_count {
    places = "\"kitchen\":{kitchens[n % kitchen_count]},\"customer\":{somewhere(edit rng)}"
    times = if is_held {
      `"ready_in":86400,"waited":86400,"slack":0`
    } else {
      "\"ready_in\":{rng.below(900)}"
    }

    say(edit orders, "order", ",\"order\":\"{batch} {n}\",{places},{times}")
  }
}

fn reschedule_all(edit kitchen: listener.Connection, batch: Str, ready_in: Int) {
  for n in 0..order_count {
    say(edit kitchen, "ready", ",\"order\":\"{batch} {n}\",\"ready_in\":{ready_in}")
  }

  kitchen.flush()
}

// Checks that the next messages are one of this kind for each order.
fn hear_of_all(edit listening: listener.Connection, kind: Str, reason: Str = "") {
  var orders = Set<Text>()
  for _ in 0..order_count {
    heard = hear(edit listening)
    if heard.kind != kind or heard.reason != reason or not orders.add(heard.order) {
      panic("expected one `{kind}` for each order, and heard `{heard.kind}`")
    }
  }
}

// Every order is held, offered, updated, delayed and offered again. The kitchen has its own
// connection, so that unread estimates can't hold up its requests.
fn change_every_time(
  edit orders: listener.Connection,
  edit fleet: listener.Connection,
  port: net.Port,
  batch: Str,
) {
  socket = net.connect("127.0.0.1", port)
  var kitchen = sign_in(socket)
  fleet.flush()
  hear_of_all(edit orders, "estimate")
  reschedule_all(edit kitchen, batch, 0)
  hear_of_all(edit fleet, "offer")
  reschedule_all(edit kitchen, batch, 0)
  hear_of_all(edit fleet, "updated")
  reschedule_all(edit kitchen, batch, 86_400)
  hear_of_all(edit fleet, "withdrawn", "delayed")
  reschedule_all(edit kitchen, batch, 0)
}

fn expect_next(edit listening: listener.Connection, expected: Heard) {
  heard = hear(edit listening)
  if heard != expected { panic("expected `{expected}`, and heard `{heard}`") }
}

// Once every order is on offer, a dispatcher gives each to an idle courier, who accepts. Returns
// the order that each of those couriers is out on.
fn overrule_all(
  edit orders: listener.Connection,
  edit fleet: listener.Connection,
  port: net.Port,
) -> Map<Text, Text> {
  socket = net.connect("127.0.0.1", port)
  var dispatcher = sign_in(socket), offers = List<Heard>(), confirmed = Map<Text, Text>()
  orders.flush()
  for _ in 0..order_count { offers.push(hear(edit fleet)) }

  // This reply shows that the whole fleet has been read.
  say(edit fleet, "status", "")
  expect_next(edit fleet, Heard { kind: "status", order: "", courier: "", reason: "" })

  asked = Set.of(offers.map(offer => offer.courier))
  idle = List.filled_by(courier_count, n => "{n}").filter(courier => not asked.has(courier))
  for n, offer in offers {
    picked = Heard { ..offer, kind: "picked", courier: idle[n] }
    fields = ",\"order\":\"{picked.order}\",\"courier\":\"{picked.courier}\""
    say(edit dispatcher, "pick", fields)
    expect_next(edit dispatcher, picked)
    expect_next(edit fleet, Heard { ..offer, kind: "withdrawn", reason: "overruled" })
    expect_next(edit fleet, Heard { ..picked, kind: "offer" })
    say(edit fleet, "accept", fields)
    expect_next(edit fleet, Heard { ..picked, kind: "confirmed" })
    confirmed[picked.order] = picked.courier
  }

  finish_calls(edit orders, confirmed)
}

// Accepts every offer. Returns the order that each of those couriers is out on.
fn serve_all(edit orders: listener.Connection, edit fleet: listener.Connection) -> Map<Text, Text> {
  var confirmed = Map<Text, Text>()
  while confirmed.size < order_count {
    Heard { kind, order, courier, .. } = hear(edit fleet)
    match kind {
      "offer" => say(edit fleet, "accept", ",\"order\":\"{order}\",\"courier\":\"{courier}\"")
      "confirmed" => confirmed[order] = courier
      else => panic("the fleet heard something unexpected")
    }
  }

  finish_calls(edit orders, confirmed)
}

// Checks that each call finishes with the courier who was confirmed, and returns their jobs.
fn finish_calls(
  edit orders: listener.Connection,
  take confirmed: Map<Text, Text>,
) -> Map<Text, Text> {
  jobs = Map.of(confirmed.entry_list(), entry => (entry.value, entry.key))
  if jobs.size != order_count { panic("a courier has two jobs") }
  while not confirmed.is_empty() {
    Heard { kind, order, courier, .. } = hear(edit orders)
    if kind == "estimate" { continue }
    if kind != "assigned" or confirmed.swap_remove(order) != courier {
      panic("the two sides disagree")
    }
  }

  jobs
}

// The most that can be lent: half the orders are held and have every courier, and the rest are
// ready. The district is small enough for any courier to be back in time.
fn lend_all() {
  (server, port) = gateway.start_server([])
  sockets = [net.connect("127.0.0.1", port), net.connect("127.0.0.1", port)]
  var orders = sign_in(sockets[0]), fleet = sign_in(sockets[1]), rng = random.new(1)
  loan_count = order_count / 2
  for (batch, times) in [
    ("held", `"ready_in":1200,"waited":86400,"slack":0`),
    ("ready", `"ready_in":0`),
  ] {
    for n in 0..loan_count {
      places = "\"kitchen\":{somewhere(edit rng, 800)},\"customer\":{somewhere(edit rng, 800)}"
      say(edit orders, "order", ",\"order\":\"{batch} {n}\",{places},{times}")
    }
  }

  // This reply shows that all the orders have been read.
  say(edit orders, "status", "")
  while hear(edit orders).kind != "status" {}
  for n in 0..loan_count {
    say(edit fleet, "available", ",\"courier\":\"{n}\",\"at\":{somewhere(edit rng, 800)}")
  }

  for _ in 0..loan_count {
    heard = hear(edit fleet)
    if heard.kind != "offer" or not heard.order.starts_with("ready") {
      panic("a courier wasn't lent")
    }
  }

  if exec.stop(server, :term, 10s) is not :exited(0) { panic("the server didn't stop cleanly") }
}

fn main() {
  lend_all()
  (server, port) = gateway.start_server([])
  sockets = [net.connect("127.0.0.1", port), net.connect("127.0.0.1", port)]
  var orders = sign_in(sockets[0]), fleet = sign_in(sockets[1]), jobs = Map<Text, Text>()

  // Orders from one kitchen all want the same couriers, which is the solver's hardest case.
  for (batch, kitchen_count) in [("spread", 500), ("crowded", 1)] {
    began = Clock.monotonic()
    fill(edit orders, edit fleet, batch, kitchen_count, jobs)
    jobs = serve_all(edit orders, edit fleet)
    Log.line("{batch}: {Clock.monotonic() - began}")
  }

  fill(edit orders, edit fleet, "held", 500, jobs, is_held: true)
  change_every_time(edit orders, edit fleet, port, "held")
  jobs = serve_all(edit orders, edit fleet)

  fill(edit orders, edit fleet, "picked", 500, jobs)
  jobs = overrule_all(edit orders, edit fleet, port)

  // A long round holds up neither a reply nor a shutdown.
  fill(edit orders, edit fleet, "last", 1, jobs)
  _ = tasks.sleep(2.5s)
  asked = Clock.monotonic()
  say(edit orders, "status", "")
  while hear(edit orders).kind != "status" {}
  if Clock.monotonic() - asked > 2s { panic("a round held up a reply") }
  if exec.stop(server, :term, 10s) is not :exited(0) { panic("the server didn't stop cleanly") }
}
