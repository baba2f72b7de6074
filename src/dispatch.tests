import ./fixtures { accept, assigned, available, cancel, confirmed, no_such_offer, order }

const north = 0
const south = 1

fn Dispatch.ask(edit self, from: GatewayId, request: Request) -> List<Letter> {
  @handle(from, request, Clock.monotonic())
}

fn Dispatch.hold_round(edit self) -> List<Letter> {
  now = Clock.monotonic()
  var letters = List<Letter>()
  for chosen in round.plan(@snapshot(now)) { letters += @offer(chosen, now, 20s) }
  letters
}

// North's soup is on offer to south's Ann.
fn soup_offered_to_ann() -> Dispatch {
  var dispatch = Dispatch()
  _ = dispatch.ask(north, order("soup", 0))
  _ = dispatch.ask(south, available("ann", 100))
  expect dispatch.hold_round() == tell(south, fixtures.offer("soup", 0, "ann"))
  dispatch
}

test "a canceled order stays canceled, however it's asked about" {
  var dispatch = Dispatch()
  expect dispatch.ask(north, order("soup", 0)) == []
  expect dispatch.ask(north, cancel("soup")) == tell(north, unassigned("soup", :canceled))
  expect dispatch.ask(south, each(cancel("soup"), order("soup", 0)))
    == tell(south, unassigned("soup", :canceled))
  expect dispatch.orders.is_empty()
}

test "an unknown order can't be canceled" {
  var dispatch = Dispatch()
  expect dispatch.ask(north, cancel("soup"))
    == tell(north, :no_such_order(OrderRef { order: "soup" }))
}

test "a repeated order is still one call, which moves to the gateway that sent it last" {
  var dispatch = Dispatch()
  expect dispatch.ask(north, order("soup", 0)) == []
  expect dispatch.ask(north, order("soup", 0)) == []
  expect dispatch.ask(south, order("soup", 0)) == tell(north, unassigned("soup", :moved))
  expect dispatch.ask(south, cancel("soup")) == tell(south, unassigned("soup", :canceled))
}

test "an order that finds no room can be sent again" {
  var dispatch = Dispatch()
  for n in 0..max_orders { expect dispatch.ask(north, order("{n}", 0)) == [] }
  expect dispatch.ask(north, order("soup", 0)) == tell(north, unassigned("soup", :full))
  _ = dispatch.ask(north, cancel("0"))
  expect dispatch.ask(north, order("soup", 0)) == []
}

test "a full fleet refuses a new courier, but not one that it has" {
  var dispatch = Dispatch()
  for n in 0..max_couriers { expect dispatch.ask(north, available("{n}", 0)) == [] }
  expect dispatch.ask(north, available("ann", 0))
    == tell(north, :no_room(CourierRef { courier: "ann" }))
  expect dispatch.ask(north, available("0", 9)) == []
}

test "an accepted order stays assigned, however it's asked about" {
  var dispatch = soup_offered_to_ann()
  _ = dispatch.ask(south, accept("soup", "ann"))
  expect dispatch.ask(south, accept("soup", "ann")) == tell(south, confirmed("soup", "ann"))
  expect dispatch.ask(south, accept("soup", "bo")) == tell(south, no_such_offer("soup", "bo"))
  expect dispatch.ask(north, each(cancel("soup"), order("soup", 0)))
    == tell(north, assigned("soup", "ann"))
}

test "only the courier who was asked can accept" {
  var dispatch = soup_offered_to_ann()
  _ = dispatch.ask(south, available("bo", 0))
  expect dispatch.ask(south, accept("soup", "bo")) == tell(south, no_such_offer("soup", "bo"))
  expect dispatch.hold_round() == []
}

test "a courier gets no offer while deciding, or while out on a job" {
  var dispatch = soup_offered_to_ann()
  _ = dispatch.ask(north, order("pie", 0))
  expect dispatch.hold_round() == []
  _ = dispatch.ask(south, accept("soup", "ann"))
  expect dispatch.hold_round() == []
  _ = dispatch.ask(south, available("ann", 0))
  expect dispatch.hold_round() == tell(south, fixtures.offer("pie", 0, "ann"))
}

test "an order that's canceled while its round is solved isn't offered" {
  var dispatch = Dispatch()
  _ = dispatch.ask(north, order("soup", 0))
  _ = dispatch.ask(south, available("ann", 0))
  matches = round.plan(dispatch.snapshot(Clock.monotonic()))
  _ = dispatch.ask(north, cancel("soup"))
  expect dispatch.offer(matches[0], Clock.monotonic(), 20s) == []
}
