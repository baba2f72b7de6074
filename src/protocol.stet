// The messages on the wire. Each is a JSON object on a line of its own, whose "type" names its
// case.
import json { Json }
import ./city { Point, Route }

pub type OrderId = Text where 1 <= it.size <= 64
pub type CourierId = Text where 1 <= it.size <= 64
pub type Seconds = Int where 0 <= it <= 86_400
pub type Slack = Int where 0 <= it <= 1_200

// A gateway is one connection, so one that reconnects has a new id. It's never sent.
pub type GatewayId = Int

pub data OrderRef { order: OrderId }
pub data CourierRef { courier: CourierId }

// An order and a courier name an offer. With a serial number instead, an answer from before a
// restart could land on someone else's.
pub data Match { order: OrderId, courier: CourierId }

// ## From a gateway

// The first line of a connection.
type Greeting = hello(Hello)
data Hello { token: Text }

Greeting is Json { tag = :member("type") }

pub fn parse_token(line: [u8]) -> Text? {
  :hello(hello) = json.decode_strict<Greeting>(line) catch _ { return none }
  hello.token
}

pub type Request =
  | order(OrderCall)  // opens a call, which `assigned` or `unassigned` finishes
  | cancel(OrderRef)
  | ready(Readiness)         // the kitchen has a new time
  | available(Availability)  // the courier is free for a offered
  | position(Sighting)       // the courier has moved, and may or may not be free
  | unavailable(CourierRef)
  | accept(Match)
  | refuse(Match)
  | pick(Match)  // a dispatcher wants this courier to be offered this order
  | status

pub data OrderCall {
  order: OrderId,
  kitchen: Point,
  customer: Point,
  ready_in: Seconds,        // the cooking time that's left
  waited: Seconds = 0,      // how long the customer had waited before this call
  timeout: Seconds = 1800,  // how long to look for a courier
  slack: Slack? = none,     // the longest that a courier should stand at the kitchen
}

pub fn OrderCall.route(self) -> Route { Route { kitchen: @kitchen, customer: @customer } }

// The cooking time that's left, counted from now.
pub data Readiness { order: OrderId, ready_in: Seconds }

pub data Sighting { courier: CourierId, at: Point }

// A courier who is out on a job is only freed if `delivered` names it.
pub data Availability { courier: CourierId, at: Point, delivered: OrderId? = none }

pub Request is Json { tag = :member("type") }

// A misspelled field is refused, since it would otherwise quietly take its default.
pub fn parse(line: [u8]) -> Request fails json.Error { json.decode_strict<Request>(line) }

// ## To a gateway

pub type Message =
  | welcome
  | estimate(Estimate)
  | assigned(Match)         // finishes an order's call
  | unassigned(Unassigned)  // finishes an order's call
  | offer(OfferDetails)     // a callback, which `confirmed` or `withdrawn` finishes
  | updated(Update)         // doesn't finish the offer
  | confirmed(Match)
  | withdrawn(Withdrawn)
  | picked(Match)
  | not_picked(NotPicked)
  | no_such_offer(Match)
  | no_such_order(OrderRef)
  | id_in_use(OrderRef)  // by an order with another kitchen or customer
  | no_room(CourierRef)
  | on_a_job(Busy)
  | status(Status)
  | invalid(Invalid)
  | goodbye(Goodbye)

// The seconds until the food reaches the customer, or none if the last estimate no longer holds.
pub data Estimate { order: OrderId, arrives_in: Int? }

pub data Unassigned { order: OrderId, reason: UnassignedReason }

pub type UnassignedReason =
  | canceled
  | timed_out
  | full          // the server has no room for it now
  | moved         // another connection sent the same order, and has the call now
  | disconnected  // this connection is ending

pub data OfferDetails {
  order: OrderId,
  courier: CourierId,
  kitchen: Point,
  customer: Point,
  ready_in: Int,
  expires_in_ms: Int,
}

// An offer still stands, but the kitchen has given a new time.
pub data Update { order: OrderId, courier: CourierId, ready_in: Seconds }

pub data Withdrawn { order: OrderId, courier: CourierId, reason: WithdrawnReason }

pub type WithdrawnReason =
  | refused
  | expired
  | canceled
  | unavailable
  | delayed       // by the kitchen's new time, the courier would stand for longer than the slack
  | overruled     // a dispatcher picked another courier for the order, or another order for them
  | moved         // another connection reported the courier as available
  | disconnected  // the order's connection is ending, or the courier's

// `detail` tells the dispatcher why.
pub data NotPicked { order: OrderId, courier: CourierId, detail: Text }

// The order that a courier has to deliver before they're available again.
pub data Busy { courier: CourierId, order: OrderId }

pub data Status { orders: Size, couriers: Size, offers: Size }

// `order` is the one that the bad line named, if any, so that its caller needn't wait in vain.
pub data Invalid { detail: Text, order: OrderId? }

pub fn Invalid.of(line: [u8], error: json.Error) -> Invalid {
  Invalid { detail: "{error}", order: json.try_decode<OrderRef>(line.utf8_lossy())?.order }
}

pub data Goodbye { reason: Parting }

// Why the server is closing a connection.
pub type Parting = unauthorized | try_later | idle | line_too_long | too_far_behind | shutting_down

OrderRef is Json
pub Message is Json { tag = :member("type") }

pub fn to_line(message: Message) -> Text { "{json.encode(message)}\n" }
