// Takes the built server past two of its limits: 50,000 unsent messages, and 500,000 known orders.
import exec
import json
import net
import server/listener
import ./support/gateway { hear, say, sign_in }

const batch_size = 1_000

// The longest ids that are allowed, so that the server holds as much as it ever will.
fn order_field(n: Int) -> Text { ",\"order\":\"{n.zero_pad(64)}\"" }

fn send_order(edit sender: listener.Connection, n: Int) {
  details = `,"kitchen":{"x":0,"y":0},"customer":{"x":0,"y":0},"ready_in":0`
  say(edit sender, "order", order_field(n) + details)
}

fn report_couriers(edit fleet: listener.Connection, kind: Str, x: Int) {
  for n in 0..=batch_size {
    say(edit fleet, kind, ",\"courier\":\"{n}\",\"at\":\{\"x\":{x},\"y\":0}")
  }
}

// Round after round revises all the estimates of a gateway that doesn't read them.
fn fall_behind() {
  (server, port) = gateway.start_server(["--round-interval", "1ms", "--offer-timeout", "1h"])
  sockets = [net.connect("127.0.0.1", port), net.connect("127.0.0.1", port)]
  var slow = sign_in(sockets[0]), fleet = sign_in(sockets[1])
  for n in 0..batch_size { send_order(edit slow, n) }
  slow.flush()

  // The fleet has an order of its own, whose estimate shows that a round has passed.
  send_order(edit fleet, batch_size)
  report_couriers(edit fleet, "available", 0)
  for _ in 0..=batch_size {
    while hear(edit fleet).kind != "offer" {}
  }

  for round in 1..=300 {
    report_couriers(edit fleet, "position", 1000 * round)
    while hear(edit fleet).kind != "estimate" {}
  }

  var heard = hear(edit slow), count = 0
  while heard.kind == "estimate" {
    heard = hear(edit slow)
    count += 1
  }

  if count < 50_000 { panic("a gateway was cut off early") }
  if heard.kind != "goodbye" or heard.reason != "too_far_behind" { panic("a gateway wasn't told") }
  if exec.stop(server, :term, 10s) is not :exited(0) { panic("the server didn't stop cleanly") }
}

fn fill_memory() {
  (server, port) = gateway.start_server([])
  socket = net.connect("127.0.0.1", port)
  var orders = sign_in(socket)
  for first in 0..500_000 by batch_size {
    for n in first..first + batch_size {
      send_order(edit orders, n)
      say(edit orders, "cancel", order_field(n))
    }

    for _ in 0..batch_size {
      if hear(edit orders).reason != "canceled" { panic("an order within the limit was refused") }
    }
  }

  send_order(edit orders, 500_000)
  send_order(edit orders, 0)
  if hear(edit orders).reason != "full" { panic("an order past the limit was taken") }
  if hear(edit orders).reason != "canceled" { panic("an order was forgotten early") }
  if exec.stop(server, :term, 10s) is not :exited(0) { panic("the server didn't stop cleanly") }
}

// Each connection is lost with as many open orders as there's room for.
fn fill_memory_with_dropped_orders() {
  (server, port) = gateway.start_server([])
  socket = net.connect("127.0.0.1", port)
  var other = sign_in(socket)
  for first in 0..500_000 by 2_000 {
    send_and_hang_up(port, first, 2_000)
    while open_orders(edit other) > 0 {}
  }

  send_order(edit other, 500_000)
  if hear(edit other).reason != "full" { panic("an order past the limit was taken") }
  send_order(edit other, 0)
  if open_orders(edit other) != 1 { panic("a dropped order couldn't be sent again") }
  for first in 0..500_000 by batch_size {
    for n in first..first + batch_size { say(edit other, "cancel", order_field(n)) }
    for _ in 0..batch_size {
      if hear(edit other).reason != "canceled" { panic("a cancellation was lost") }
    }
  }

  if exec.stop(server, :term, 10s) is not :exited(0) { panic("the server didn't stop cleanly") }
}

fn send_and_hang_up(port: net.Port, first: Int, count: Int) {
  socket = net.connect("127.0.0.1", port)
  var lost = sign_in(socket)
  for n in first..first + count { send_order(edit lost, n) }
  if open_orders(edit lost) != count { panic("an order within the limit was refused") }
}

fn open_orders(edit asker: listener.Connection) -> Int {
  say(edit asker, "status", "")
  json.parse(asker.read_line(4096)).at("orders").int()
}

fn main() {
  fall_behind()
  fill_memory()
  fill_memory_with_dropped_orders()
}
