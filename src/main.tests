// These tests run the real main on a simulated network and clock.
import json
import server/scenarios { wait, write_bytes }
import ./city { Coordinate, Point }
import ./protocol { CourierId, Goodbye, Message, Request, Sighting, Status }

const hello = `{"type":"hello","token":"0123456789abcdef"}`

// Runs a scenario in which two gateways, "north" and "south", have signed in.
fn with_server(scenario: fn()) {
  settings = ["TOKENS=gateway:0123456789abcdef", "--listen", "127.0.0.1:8090"]
  scenarios.run(main, settings: settings, () => {
    sign_in("north")
    sign_in("south")
    scenario()
  })
}

fn sign_in(gateway: Str) {
  expect to_messages(send_text(gateway, "{hello}\n")) == [:welcome]
}

// Sends text on the named connection, and returns what arrives at once.
fn send_text(gateway: Str, text: Str) -> Text {
  write_bytes(gateway, text, 50ms).bytes().utf8_lossy()
}

fn to_messages(text: Str) -> List<Message> {
  text.lines().map(line => json.try_decode<Message>(line) else panic("not a message"))
}

fn send(gateway: Str, request: Request) -> List<Message> {
  to_messages(send_text(gateway, "{json.encode(request)}\n"))
}

fn receive(gateway: Str) -> List<Message> { to_messages(send_text(gateway, "")) }

// Most tests happen along one street.
fn east(x: Coordinate) -> Point { Point { x, y: 0 } }

fn available(courier: CourierId, x: Coordinate) -> Request {
  :available(Sighting { courier, at: east(x) })
}

test "gateways share their couriers, and each counts once" with scenarios {
  with_server(() => {
    expect send("north", available("ann", 0)) == []
    expect send("north", available("ann", 10)) == []
    expect send("south", available("bo", 0)) == []
    expect send("south", :status) == [:status(Status { couriers: 2 })]
  })
}

test "a place off the map is refused, and the connection carries on" with scenarios {
  with_server(() => {
    expect send_text(
      "north",
      `{"type":"available","courier":"ann","at":{"x":1000001,"y":0}}` + "\n",
    ) == `{"type":"invalid","detail":"\"at.x\": must be -1000000 to 1000000"}` + "\n"
    expect send("north", :status) == [:status(Status { couriers: 0 })]
  })
}

test "a stranger is turned away, and changes nothing" with scenarios {
  with_server(() => {
    first_line = each(`{"type":"hello","token":"guess"}`, `{"type":"status"}`, "")
    reply = write_bytes("stranger", "{first_line}\n{json.encode(available("ann", 0))}\n", 1s)
    expect to_messages(reply.bytes().utf8_lossy()) == [:goodbye(Goodbye { reason: :unauthorized })]
    expect reply.is_closed()
    expect send("north", :status) == [:status(Status { couriers: 0 })]
  })
}

test "a gateway is told why it's cut off" with scenarios {
  with_server(() => {
    expect to_messages(send_text("north", "x".repeat(5000)))
      == [:goodbye(Goodbye { reason: :line_too_long })]
    wait(61s)
    expect receive("south") == [:goodbye(Goodbye { reason: :idle })]
  })
}
