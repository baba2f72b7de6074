// What the scenes share. A scene runs the real main on a simulated network and clock. Unless it
// says otherwise, north sends the orders and south reports the couriers.
import json
import server/scenarios { checkpoint, wait, write_bytes, write_bytes_until }
import /src/fixtures { accept, assigned, available, confirmed, estimate, goodbye, offer, order }
import /src/main
import /src/protocol { Message, Request, Seconds, Slack }

pub const hello = `{"type":"hello","token":"0123456789abcdef"}`

pub const settings: List<Text> = ["TOKENS=gateway:0123456789abcdef", "--listen", "127.0.0.1:8090"]

// Runs a scenario in which two gateways, "north" and "south", have signed in.
pub fn with_server(flags: [Text] = [], scenario: fn()) {
  scenarios.run(main.main, settings: settings + flags, () => {
    sign_in("north")
    sign_in("south")
    scenario()
  })
}

// ## Playing a gateway

pub fn sign_in(gateway: Str) {
  expect to_messages(send_text(gateway, "{hello}\n")) == [:welcome]
}

pub fn send(gateway: Str, request: Request) -> List<Message> {
  to_messages(send_text(gateway, "{json.encode(request)}\n"))
}

pub fn send_each(gateway: Str, requests: [Request]) -> List<Message> {
  to_messages(send_text(gateway, to_text(requests)))
}

pub fn receive(gateway: Str) -> List<Message> { to_messages(send_text(gateway, "")) }

// Sends text on the named connection, and returns what arrives at once.
pub fn send_text(gateway: Str, text: Str) -> Text {
  write_bytes(gateway, text, 50ms).bytes().utf8_lossy()
}

// Sends text, and returns all that arrives from then until the connection closes.
pub fn hear_out(gateway: Str, text: Str) -> List<Message> {
  to_messages(write_bytes_until(gateway, text, 2m, _ => false).bytes().utf8_lossy())
}

pub fn to_text(requests: [Request]) -> Text {
  requests.map(request => "{json.encode(request)}\n").join("")
}

pub fn to_messages(text: Str) -> List<Message> {
  text.lines().map(line => json.try_decode<Message>(line) else panic("not a message"))
}

// Lets this much time pass, in which the gateway is closed as idle, and signs it in again.
pub fn come_back_after(pause: Duration, gateway: Str) {
  wait(pause)
  expect receive(gateway) == [goodbye(:idle)]
  sign_in(gateway)
}

// Keeps the gateways alive until this many seconds after `start`, and returns all else that they
// hear meanwhile, with north's first.
pub fn listen_until(start: scenarios.Checkpoint, second: Int) -> List<Message> {
  var north = List<Message>(), south = List<Message>()
  loop {
    left = Duration.from_ms(start.at + second * 1000 - checkpoint().at)
    if left <= 0s {
      return (north + south).filter(message => message is not :status(_))
    }

    wait(min(left, 50s))
    north += send("north", :status)
    south += send("south", :status)
  }
}

// The first round, which comes within 2 s of the order, expects it to arrive at this second.
pub fn expect_estimate(heard: [Message], id: Str, second: Int) {
  expect heard is [:estimate(told)]
    and told.order == id
    and told.arrives_in is some(seconds)
    and second - 2 <= seconds <= second
}

// ## Starting points

// The first round offers north's soup to south's Ann, whose ride takes 100 s. Returns when they
// were sent.
pub fn offer_soup_to_ann(
  timeout: Seconds = 1800,
  slack: Slack? = none,
) -> ignorable scenarios.Checkpoint {
  start = checkpoint()
  expect send("south", available("ann", 500)) == []
  expect send("north", order("soup", 0, timeout: timeout, slack: slack)) == []
  wait(2s)
  expect receive("south") == [offer("soup", 0, "ann")]
  expect receive("north") == [estimate("soup", 200)]
  start
}

// South's Ann has accepted north's soup.
pub fn send_ann_out_with_soup() {
  offer_soup_to_ann()
  expect send("south", accept("soup", "ann")) == [confirmed("soup", "ann")]
  expect receive("north") == [assigned("soup", "ann")]
}
