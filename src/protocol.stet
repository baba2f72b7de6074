// The messages on the wire. Each is a JSON object on a line of its own, whose "type" names its
// case.
import json { Json }
import ./city { Point }

pub type CourierId = Text where 1 <= it.size <= 64

// ## From a gateway

// The first line of a connection.
type Greeting = hello(Hello)
data Hello { token: Text }

Greeting is Json { tag = :member("type") }

pub fn parse_token(line: [u8]) -> Text? {
  :hello(hello) = json.decode_strict<Greeting>(line) catch _ { return none }
  hello.token
}

pub type Request = available(Sighting) | status

pub data Sighting { courier: CourierId, at: Point }

pub Request is Json { tag = :member("type") }

// A misspelled field is refused, since it would otherwise quietly take its default.
pub fn parse(line: [u8]) -> Request fails json.Error { json.decode_strict<Request>(line) }

// ## To a gateway

pub type Message = welcome | status(Status) | invalid(Invalid) | goodbye(Goodbye)

pub data Status { couriers: Size }
pub data Invalid { detail: Text }
pub data Goodbye { reason: Parting }

// Why the server is closing a connection.
pub type Parting = unauthorized | try_later | idle | line_too_long | shutting_down

pub Message is Json { tag = :member("type") }

pub fn to_line(message: Message) -> Text { "{json.encode(message)}\n" }
