import tasks
import /src/fixtures { accept, available, no_room, on_a_job, order, position, unavailable }

// ## Reports

test "a position moves a free courier, and doesn't free a busy one" {
  var dispatch = soup_offered_to_ann()
  _ = dispatch.ask(south, accept("soup", "ann"))
  _ = dispatch.ask(south, available("bo", 500))
  _ = dispatch.ask(south, available("cy", 900))
  _ = dispatch.ask(south, position("ann", 0))
  _ = dispatch.ask(south, position("cy", 100))
  _ = dispatch.ask(north, order("pie", 0))
  expect dispatch.round_offers() == tell(south, fixtures.offer("pie", 0, "cy"))
}

test "a courier who leaves loses the offer, and may get it again" {
  var dispatch = soup_offered_to_ann()
  expect dispatch.ask(south, unavailable("ann"))
    == tell(south, withdrawn("soup", "ann", :unavailable))
  expect dispatch.round_offers() == []
  _ = dispatch.ask(south, available("ann", 0))
  expect dispatch.round_offers() == tell(south, fixtures.offer("soup", 0, "ann"))
}

test "a courier who leaves once their time is up has let the offer expire" {
  var dispatch = soup_offered_to_ann()
  _ = tasks.sleep(20s)
  letters = match each(0..3) {
    0 => dispatch.ask(south, unavailable("ann"))
    1 => dispatch.ask(west, available("ann", 0))
    else => dispatch.disconnect(south, Clock.monotonic())
  }

  _ = dispatch.ask(south, available("ann", 0))
  expect dispatch.round_offers() == []
  expect letters == tell(south, withdrawn("soup", "ann", :expired))
}

test "an offer follows its courier to a new connection, which outlives the old one" {
  var dispatch = soup_offered_to_ann()
  expect dispatch.ask(south, available("ann", 50)) == []
  expect dispatch.ask(north, available("ann", 0)) == tell(south, withdrawn("soup", "ann", :moved))
  expect dispatch.disconnect(south, Clock.monotonic()) == []
  expect dispatch.round_offers() == tell(north, fixtures.offer("soup", 0, "ann"))
}

test "a full fleet refuses a new courier, but not one that it has" {
  var dispatch = Dispatch()
  for n in 0..5_000 { expect dispatch.ask(north, available("{n}", 0)) == [] }
  expect dispatch.ask(north, available("ann", 0)) == tell(north, no_room("ann"))
  expect dispatch.ask(north, available("0", 9)) == []
}

// ## Jobs

test "a courier gets no offer while deciding, or while out on a job" {
  var dispatch = soup_offered_to_ann()
  _ = dispatch.ask(north, order("pie", 0))
  expect dispatch.round_offers() == []
  _ = dispatch.ask(south, accept("soup", "ann"))
  expect dispatch.round_offers() == []
  _ = dispatch.ask(south, available("ann", 0, delivered: "soup"))
  expect dispatch.round_offers() == tell(south, fixtures.offer("pie", 0, "ann"))
}

test "a full fleet doesn't hide a job, or end one" {
  var dispatch = soup_offered_to_ann()
  _ = dispatch.ask(south, accept("soup", "ann"))
  for n in 0..5_000 { expect dispatch.ask(north, available("{n}", 0)) == [] }
  expect dispatch.ask(south, available("ann", 0)) == tell(south, on_a_job("ann", "soup"))
  expect dispatch.ask(south, available("ann", 0, delivered: "soup")) == tell(south, no_room("ann"))

  _ = dispatch.ask(north, unavailable("0"))
  expect dispatch.ask(south, available("ann", 0)) == tell(south, on_a_job("ann", "soup"))
  expect dispatch.ask(south, available("ann", 0, delivered: "soup")) == []
}
