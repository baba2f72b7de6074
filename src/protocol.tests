// The other tests write and read JSON with the server's own types, so they'd pass if a name on the
// wire changed. These lines are from README.md.
import ./fixtures {
  accept, assigned, available, cancel, confirmed, estimate, goodbye, id_in_use, no_room,
  no_such_offer, no_such_order, not_picked, on_a_job, pick, picked, position, ready, refuse, status,
  unassigned, unavailable, updated, withdrawn,
}

const soup = `"order":"soup","kitchen":{"x":0,"y":0},"customer":{"x":0,"y":500}`

test "each request is read from its line" {
  call = OrderCall { ..fixtures.call("soup", 0), ready_in: 5, waited: 0, timeout: 1800 }
  expect parse("\{\"type\":\"order\",{soup},\"ready_in\":5}") == :order(call)
  expect parse("\{\"type\":\"order\",{soup},\"ready_in\":5,\"waited\":86400,\"timeout\":0}")
    == :order(OrderCall { ..call, waited: 86_400, timeout: 0 })
  expect parse("\{\"type\":\"order\",{soup},\"ready_in\":5,\"slack\":1200}")
    == :order(OrderCall { ..call, slack: 1_200 })
  expect parse(`{"type":"cancel","order":"soup"}`) == cancel("soup")
  expect parse(`{"type":"ready","order":"soup","ready_in":86400}`) == ready("soup", 86_400)
  expect parse(`{"type":"available","courier":"ann","at":{"x":4,"y":0}}`) == available("ann", 4)
  expect parse(`{"type":"available","courier":"ann","at":{"x":4,"y":0},"delivered":"soup"}`)
    == available("ann", 4, delivered: "soup")
  expect parse(`{"type":"position","courier":"ann","at":{"x":4,"y":0}}`) == position("ann", 4)
  expect parse(`{"type":"unavailable","courier":"ann"}`) == unavailable("ann")
  expect parse(`{"type":"accept","order":"soup","courier":"ann"}`) == accept("soup", "ann")
  expect parse(`{"type":"refuse","order":"soup","courier":"ann"}`) == refuse("soup", "ann")
  expect parse(`{"type":"pick","order":"soup","courier":"bo"}`) == pick("soup", "bo")
  expect parse(`{"type":"status"}`) == :status
}

test "a field that's misspelled, missing or out of range makes an order invalid" {
  rest = each(
    `,"ready_in":0,"timout":5`,
    "",
    `,"ready_in":-1`,
    `,"ready_in":86401`,
    `,"ready_in":0,"waited":86401`,
    `,"ready_in":0,"timeout":86401`,
    `,"ready_in":0,"slack":-1`,
    `,"ready_in":0,"slack":1201`,
  )
  expect parse("\{\"type\":\"order\",{soup}{rest}}") fails json.Error { .. }
}

test "a `ready` needs a time from 0 to 86,400, and takes nothing else" {
  rest = each("", `,"ready_in":-1`, `,"ready_in":86401`, `,"ready_in":0,"slack":0`)
  expect parse("\{\"type\":\"ready\",\"order\":\"soup\"{rest}}") fails json.Error { .. }
}

test "only `available` can report a delivery" {
  expect parse(
    `{"type":"position","courier":"ann","at":{"x":4,"y":0},"delivered":"soup"}`
  ) fails json.Error { .. }
}

test "an id has 1 to 64 bytes" {
  start = each(
    `{"type":"cancel","order":`,
    `{"type":"unavailable","courier":`,
    `{"type":"available","courier":"ann","at":{"x":4,"y":0},"delivered":`,
  )
  expect parse("{start}\"{each("a", "é".repeat(32))}\"}") succeeds
  expect parse("{start}\"{each("", "é".repeat(32) + "a")}\"}") fails json.Error { .. }
}

fn wire(message: Message) -> Text { to_line(message).trim_suffix("\n") }

test "each message is written as its line" {
  expect wire(estimate("soup", 9)) == `{"type":"estimate","order":"soup","arrives_in":9}`
  expect wire(estimate("soup", none)) == `{"type":"estimate","order":"soup"}`
  expect wire(assigned("soup", "ann")) == `{"type":"assigned","order":"soup","courier":"ann"}`
  expect wire(updated("soup", "ann", 600))
    == `{"type":"updated","order":"soup","courier":"ann","ready_in":600}`
  expect wire(confirmed("soup", "ann")) == `{"type":"confirmed","order":"soup","courier":"ann"}`
  expect wire(unassigned("soup", :timed_out))
    == `{"type":"unassigned","order":"soup","reason":"timed_out"}`
  expect wire(withdrawn("soup", "ann", :expired))
    == `{"type":"withdrawn","order":"soup","courier":"ann","reason":"expired"}`
  expect wire(withdrawn("soup", "ann", :delayed))
    == `{"type":"withdrawn","order":"soup","courier":"ann","reason":"delayed"}`
  expect wire(withdrawn("soup", "ann", :overruled))
    == `{"type":"withdrawn","order":"soup","courier":"ann","reason":"overruled"}`
  expect wire(picked("soup", "bo")) == `{"type":"picked","order":"soup","courier":"bo"}`
  expect wire(not_picked("soup", "bo", "why"))
    == `{"type":"not_picked","order":"soup","courier":"bo","detail":"why"}`
  expect wire(no_such_offer("soup", "ann"))
    == `{"type":"no_such_offer","order":"soup","courier":"ann"}`
  expect wire(no_such_order("soup")) == `{"type":"no_such_order","order":"soup"}`
  expect wire(id_in_use("soup")) == `{"type":"id_in_use","order":"soup"}`
  expect wire(no_room("ann")) == `{"type":"no_room","courier":"ann"}`
  expect wire(on_a_job("ann", "soup")) == `{"type":"on_a_job","courier":"ann","order":"soup"}`
  expect wire(status(3, 2, 1)) == `{"type":"status","orders":3,"couriers":2,"offers":1}`
  expect wire(goodbye(:too_far_behind)) == `{"type":"goodbye","reason":"too_far_behind"}`
}
