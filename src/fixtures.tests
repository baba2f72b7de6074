// Short ways for tests to write requests and messages.
import ./city { Coordinate, Point }
import ./protocol {
  Availability, Busy, CourierId, CourierRef, Estimate, Goodbye, Match, Message, NotPicked,
  OfferDetails, OrderCall, OrderId, OrderRef, Parting, Readiness, Request, Seconds, Sighting, Slack,
  Status, Unassigned, UnassignedReason, Update, Withdrawn, WithdrawnReason,
}

// Most tests happen along one street.
pub fn east(x: Coordinate) -> Point { Point { x, y: 0 } }

// ## Requests

// An order whose customer lives 500 meters north of the kitchen.
pub fn order(
  id: OrderId,
  x: Coordinate,
  ready_in: Seconds = 0,
  waited: Seconds = 0,
  timeout: Seconds = 1800,
  slack: Slack? = none,
) -> Request {
  :order(OrderCall { ..call(id, x), ready_in, waited, timeout, slack })
}

// What's in `order(id, x)`, for a test that needs other places.
pub fn call(id: OrderId, x: Coordinate) -> OrderCall {
  OrderCall { order: id, kitchen: east(x), customer: Point { x, y: 500 }, ready_in: 0 }
}

// An order that was booked so long ago that a plan prefers it to ready food.
pub fn booked(id: OrderId, ready_in: Seconds) -> Request {
  order(id, 0, ready_in, waited: 2400, slack: 60)
}

pub fn cancel(id: OrderId) -> Request { :cancel(OrderRef { order: id }) }

pub fn ready(id: OrderId, ready_in: Seconds) -> Request {
  :ready(Readiness { order: id, ready_in })
}

pub fn available(courier: CourierId, x: Coordinate, delivered: OrderId? = none) -> Request {
  :available(Availability { courier, at: east(x), delivered })
}

pub fn position(courier: CourierId, x: Coordinate) -> Request {
  :position(Sighting { courier, at: east(x) })
}

pub fn unavailable(courier: CourierId) -> Request { :unavailable(CourierRef { courier }) }

pub fn accept(id: OrderId, courier: CourierId) -> Request { :accept(Match { order: id, courier }) }

pub fn refuse(id: OrderId, courier: CourierId) -> Request { :refuse(Match { order: id, courier }) }

pub fn pick(id: OrderId, courier: CourierId) -> Request { :pick(Match { order: id, courier }) }

// ## Messages

pub fn status(orders: Size, couriers: Size, offers: Size = 0) -> Message {
  :status(Status { orders, couriers, offers })
}

// The offer for `order(id, x)`.
pub fn offer(id: OrderId, x: Coordinate, courier: CourierId, ready_in: Seconds = 0) -> Message {
  OrderCall { kitchen, customer, .. } = call(id, x)
  :offer(OfferDetails { order: id, courier, kitchen, customer, ready_in, expires_in_ms: 20_000 })
}

pub fn updated(id: OrderId, courier: CourierId, ready_in: Seconds) -> Message {
  :updated(Update { order: id, courier, ready_in })
}

pub fn confirmed(id: OrderId, courier: CourierId) -> Message {
  :confirmed(Match { order: id, courier })
}

pub fn withdrawn(id: OrderId, courier: CourierId, reason: WithdrawnReason) -> Message {
  :withdrawn(Withdrawn { order: id, courier, reason })
}

pub fn picked(id: OrderId, courier: CourierId) -> Message { :picked(Match { order: id, courier }) }

pub fn not_picked(id: OrderId, courier: CourierId, detail: Str) -> Message {
  :not_picked(NotPicked { order: id, courier, detail })
}

pub fn no_such_offer(id: OrderId, courier: CourierId) -> Message {
  :no_such_offer(Match { order: id, courier })
}

pub fn no_such_order(id: OrderId) -> Message { :no_such_order(OrderRef { order: id }) }

pub fn id_in_use(id: OrderId) -> Message { :id_in_use(OrderRef { order: id }) }

pub fn no_room(courier: CourierId) -> Message { :no_room(CourierRef { courier }) }

pub fn on_a_job(courier: CourierId, id: OrderId) -> Message {
  :on_a_job(Busy { courier, order: id })
}

pub fn estimate(id: OrderId, arrives_in: Int?) -> Message {
  :estimate(Estimate { order: id, arrives_in })
}

pub fn assigned(id: OrderId, courier: CourierId) -> Message {
  :assigned(Match { order: id, courier })
}

pub fn unassigned(id: OrderId, reason: UnassignedReason) -> Message {
  :unassigned(Unassigned { order: id, reason })
}

pub fn goodbye(reason: Parting) -> Message { :goodbye(Goodbye { reason }) }
