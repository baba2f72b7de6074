// The open orders, the free couriers, and the rules for changing them. Nothing here waits or uses a
// port: each method is told the time, and returns the messages that are to be sent.
import ./city { Point }
import ./protocol {
  CourierId, Message, OrderCall, OrderId, OrderRef, Request, Sighting, Status, Unassigned,
  UnassignedReason, CourierRef,
}

pub const max_orders = 2_000
pub const max_couriers = 5_000
const max_known_orders = 500_000  // This counts the open ones, and those that are remembered.

// A gateway is one connection, so one that reconnects has a new id.
pub type GatewayId = Int

pub data Letter { to: GatewayId, message: Message }

data Order { gateway: GatewayId }
data Courier { gateway: GatewayId, at: Point }

// How an order ended. It's remembered, so that a gateway that missed it can ask again.
type Outcome = canceled
data Ending { outcome: Outcome, at: MonotonicTime }

pub type Dispatch {
  orders: Map<OrderId, Order> = Map(),
  couriers: Map<CourierId, Courier> = Map(),
  endings: Map<OrderId, Ending> = Map(),
}

pub fn Dispatch.new() -> Dispatch { Dispatch {} }

pub fn Dispatch.handle(
  edit self,
  from: GatewayId,
  request: Request,
  now: MonotonicTime,
) -> List<Letter> {
  match request {
    :order(call) => @open(from, call)
    :cancel(target) => @cancel(from, target.order, now)
    :available(sighting) => @add_courier(from, sighting)
    :status => tell(from, :status(Status { orders: @orders.size, couriers: @couriers.size }))
  }
}

// ## Orders

fn Dispatch.open(edit self, from: GatewayId, call: OrderCall) -> List<Letter> {
  id = call.order
  if @endings.get(id) is some(ending) { return tell(from, announcement(id, ending.outcome)) }

  // A gateway may reconnect before its old connection is known to be dead.
  if edit @orders.get(id) is some(order) {
    previous = replace(edit order.gateway, from)
    return if previous == from { [] } else { tell(previous, unassigned(id, :moved)) }
  }

  if @orders.size >= max_orders or @orders.size + @endings.size >= max_known_orders {
    return tell(from, unassigned(id, :full))
  }

  @orders[id] = Order { gateway: from }
  []
}

fn Dispatch.cancel(edit self, from: GatewayId, id: OrderId, now: MonotonicTime) -> List<Letter> {
  if @endings.get(id) is some(ending) { return tell(from, announcement(id, ending.outcome)) }

  order = @orders.swap_remove(id) else return tell(from, :no_such_order(OrderRef { order: id }))
  @endings[id] = Ending { outcome: :canceled, at: now }
  tell_both(order.gateway, from, announcement(id, :canceled))
}

// ## Couriers

fn Dispatch.add_courier(edit self, from: GatewayId, sighting: Sighting) -> List<Letter> {
  id = sighting.courier
  if @couriers.size >= max_couriers and not @couriers.has(id) {
    return tell(from, :no_room(CourierRef { courier: id }))
  }

  @couriers[id] = Courier { gateway: from, at: sighting.at }
  []
}

// ## Messages

fn tell(to: GatewayId, message: Message) -> List<Letter> { [Letter { to, message }] }

// Any gateway may act on an order or an offer. If it isn't the one that holds it, both are told.
fn tell_both(holder: GatewayId, asker: GatewayId, message: Message) -> List<Letter> {
  if holder == asker { tell(holder, message) } else { tell(holder, message) + tell(asker, message) }
}

fn unassigned(order: OrderId, reason: UnassignedReason) -> Message {
  :unassigned(Unassigned { order, reason })
}

// The message that finishes an order's call.
fn announcement(order: OrderId, outcome: Outcome) -> Message {
  match outcome {
    :canceled => unassigned(order, :canceled)
  }
}
