// Short ways for tests to write requests and messages.
import ./city { Coordinate, Point }
import ./protocol {
  CourierId, Message, OrderCall, OrderId, OrderRef, Request, Sighting, Status, Unassigned,
  UnassignedReason,
}

// Most tests happen along one street.
pub fn east(x: Coordinate) -> Point { Point { x, y: 0 } }

// An order whose food is ready, and whose customer lives 500 meters north of the kitchen.
pub fn call(id: OrderId, x: Coordinate) -> OrderCall {
  OrderCall { order: id, kitchen: east(x), customer: Point { x, y: 500 }, ready_in: 0 }
}

pub fn order(id: OrderId, x: Coordinate) -> Request { :order(call(id, x)) }

pub fn cancel(id: OrderId) -> Request { :cancel(OrderRef { order: id }) }

pub fn available(courier: CourierId, x: Coordinate) -> Request {
  :available(Sighting { courier, at: east(x) })
}

pub fn status(orders: Size, couriers: Size) -> Message { :status(Status { orders, couriers }) }

pub fn unassigned(id: OrderId, reason: UnassignedReason) -> Message {
  :unassigned(Unassigned { order: id, reason })
}
