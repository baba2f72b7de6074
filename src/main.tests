// These tests run the real main on a simulated network and clock.
import json
import server/scenarios { write_bytes }
import ./city { Coordinate, Point }
import ./protocol { CourierId, Message, Request, Sighting, Status }

fn with_server(scenario: fn()) {
  scenarios.run(main, settings: ["--listen", "127.0.0.1:8090"], scenario)
}

// Sends text on the named connection, and returns what arrives at once.
fn send_text(gateway: Str, text: Str) -> Text {
  write_bytes(gateway, text, 50ms).bytes().utf8_lossy()
}

fn to_messages(text: Str) -> List<Message> {
  text.lines().map(line => json.try_decode<Message>(line) else panic("not a message"))
}

fn send(gateway: Str, request: Request) -> List<Message> {
  to_messages(send_text(gateway, "{json.encode(request)}\n"))
}

// Most tests happen along one street.
fn east(x: Coordinate) -> Point { Point { x, y: 0 } }

fn available(courier: CourierId, x: Coordinate) -> Request {
  :available(Sighting { courier, at: east(x) })
}

test "gateways share their couriers, and each counts once" with scenarios {
  with_server(() => {
    expect send("north", available("ann", 0)) == []
    expect send("north", available("ann", 10)) == []
    expect send("south", available("bo", 0)) == []
    expect send("south", :status) == [:status(Status { couriers: 2 })]
  })
}

test "a place off the map is refused" with scenarios {
  with_server(() => {
    expect send_text(
      "north",
      `{"type":"available","courier":"ann","at":{"x":1000001,"y":0}}` + "\n",
    ) == `{"type":"invalid","detail":"\"at.x\": must be -1000000 to 1000000"}` + "\n"
    expect send("south", :status) == [:status(Status { couriers: 0 })]
  })
}
