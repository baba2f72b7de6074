// Takes the built server past two of its limits: 50,000 unsent messages, and 500,000 known orders.
import /src/city { Point }
import /src/protocol {
  Availability, Goodbye, Message, OrderCall, OrderId, OrderRef, Request, Sighting, Unassigned,
  UnassignedReason,
}
import ./support/harness { Server }

const batch_size = 1_000
const origin = Point { x: 0, y: 0 }

fn main() {
  fall_behind()
  fill_memory()
  fill_memory_with_dropped_orders()
}

// The longest ids that are allowed, so that the server holds as much as it ever will.
fn order_id(n: Int) -> OrderId { n.zero_pad(64) }

fn order(n: Int) -> Request {
  :order(OrderCall { order: order_id(n), kitchen: origin, customer: origin, ready_in: 0 })
}

fn cancel(n: Int) -> Request { :cancel(OrderRef { order: order_id(n) }) }

fn unassigned(n: Int, reason: UnassignedReason) -> Message {
  :unassigned(Unassigned { order: order_id(n), reason })
}

// Round after round revises all the estimates of a gateway that doesn't read them.
fn fall_behind() {
  server = Server.start(["--round-interval", "1ms", "--offer-timeout", "1h"])
  var slow = server.sign_in(), fleet = server.sign_in()
  for n in 0..batch_size { slow.send(order(n)) }
  slow.flush()

  // The fleet has an order of its own, whose estimate shows that a round has passed.
  fleet.send(order(batch_size))
  for n in 0..=batch_size {
    fleet.send(:available(Availability { courier: "{n}", at: origin }))
  }

  for _ in 0..=batch_size {
    while fleet.hear() is not :offer(_) {}
  }

  for round in 1..=300 {
    at = Point { x: 1000 * round, y: 0 }
    for n in 0..=batch_size { fleet.send(:position(Sighting { courier: "{n}", at })) }
    while fleet.hear() is not :estimate(_) {}
  }

  var heard = slow.hear(), count = 0
  while heard is :estimate(_) {
    heard = slow.hear()
    count += 1
  }

  if count < 50_000 { panic("a gateway was cut off early") }
  if heard != :goodbye(Goodbye { reason: :too_far_behind }) { panic("a gateway wasn't told") }
  server.stop()
}

fn fill_memory() {
  server = Server.start()
  var orders = server.sign_in()
  for first in 0..500_000 by batch_size {
    for n in first..first + batch_size {
      orders.send(order(n))
      orders.send(cancel(n))
    }

    for n in first..first + batch_size { orders.expect_next(unassigned(n, :canceled)) }
  }

  // There's no room for another, and the first is still remembered.
  orders.send(order(500_000))
  orders.send(order(0))
  orders.expect_next(unassigned(500_000, :full))
  orders.expect_next(unassigned(0, :canceled))
  server.stop()
}

// Each connection is lost with as many open orders as there's room for.
fn fill_memory_with_dropped_orders() {
  server = Server.start()
  var other = server.sign_in()
  for first in 0..500_000 by 2_000 {
    send_and_hang_up(server, first, 2_000)
    while other.status().orders > 0 {}
  }

  other.send(order(500_000))
  other.expect_next(unassigned(500_000, :full))
  other.send(order(0))
  if other.status().orders != 1 { panic("a dropped order couldn't be sent again") }
  for first in 0..500_000 by batch_size {
    for n in first..first + batch_size { other.send(cancel(n)) }
    for n in first..first + batch_size { other.expect_next(unassigned(n, :canceled)) }
  }

  server.stop()
}

fn send_and_hang_up(server: Server, first: Int, count: Int) {
  var lost = server.sign_in()
  for n in first..first + count { lost.send(order(n)) }
  if lost.status().orders != count { panic("an order within the limit was refused") }
}
