import ./fixtures { available, cancel, order }

const north = 0
const south = 1

fn Dispatch.ask(edit self, from: GatewayId, request: Request) -> List<Letter> {
  @handle(from, request, Clock.monotonic())
}

test "a canceled order stays canceled, however it's asked about" {
  var dispatch = Dispatch()
  expect dispatch.ask(north, order("soup", 0)) == []
  expect dispatch.ask(north, cancel("soup")) == tell(north, unassigned("soup", :canceled))
  expect dispatch.ask(south, each(cancel("soup"), order("soup", 0)))
    == tell(south, unassigned("soup", :canceled))
  expect dispatch.orders.is_empty()
}

test "an unknown order can't be canceled" {
  var dispatch = Dispatch()
  expect dispatch.ask(north, cancel("soup"))
    == tell(north, :no_such_order(OrderRef { order: "soup" }))
}

test "a repeated order is still one call, which moves to the gateway that sent it last" {
  var dispatch = Dispatch()
  expect dispatch.ask(north, order("soup", 0)) == []
  expect dispatch.ask(north, order("soup", 0)) == []
  expect dispatch.ask(south, order("soup", 0)) == tell(north, unassigned("soup", :moved))
  expect dispatch.ask(south, cancel("soup")) == tell(south, unassigned("soup", :canceled))
}

test "an order that finds no room can be sent again" {
  var dispatch = Dispatch()
  for n in 0..max_orders { expect dispatch.ask(north, order("{n}", 0)) == [] }
  expect dispatch.ask(north, order("soup", 0)) == tell(north, unassigned("soup", :full))
  _ = dispatch.ask(north, cancel("0"))
  expect dispatch.ask(north, order("soup", 0)) == []
}

test "a full fleet refuses a new courier, but not one that it has" {
  var dispatch = Dispatch()
  for n in 0..max_couriers { expect dispatch.ask(north, available("{n}", 0)) == [] }
  expect dispatch.ask(north, available("ann", 0))
    == tell(north, :no_room(CourierRef { courier: "ann" }))
  expect dispatch.ask(north, available("0", 9)) == []
}
