import ./city { Coordinate }
import ./fixtures { east }

fn waiting(
  id: OrderId,
  x: Coordinate,
  ready_in: Seconds = 0,
  waited: costing.Wait = 0,
) -> (OrderId, WaitingOrder) {
  (id, WaitingOrder { route: Route { kitchen: east(x), customer: east(x) }, ready_in, waited })
}

fn free(id: CourierId, x: Coordinate) -> (CourierId, Point) { (id, east(x)) }

fn planned(
  take orders: List<(OrderId, WaitingOrder)>,
  take couriers: List<(CourierId, Point)>,
) -> List<Text> {
  snapshot = Snapshot { orders: Map.of_pairs(orders), couriers: Map.of_pairs(couriers) }
  plan(snapshot).map(each => "{each.order}: {each.courier}")
}

test "the nearest courier isn't sent if that leaves the next dinner to go cold" {
  expect planned([waiting("soup", 0), waiting("pie", 1000)], [free("ann", 400), free("bo", -600)])
    == ["soup: bo", "pie: ann"]
}

test "the far courier goes to the kitchen that's still cooking" {
  orders = [waiting("roast", 0, ready_in: 900), waiting("salad", 100)]
  expect planned(orders, [free("near", 0), free("far", 3000)]) == ["roast: far", "salad: near"]
}

test "a long wait outweighs a longer ride" {
  expect planned([waiting("near", 0), waiting("far", 1000, waited: 266)], [free("ann", 0)])
    == ["near: ann"]
  expect planned([waiting("near", 0), waiting("far", 1000, waited: 267)], [free("ann", 0)])
    == ["far: ann"]
}

test "a second of waiting still counts after 22 years" {
  orders = [waiting("soup", 0, waited: 699_999_999), waiting("pie", 0, waited: 700_000_000)]
  expect planned(orders, [free("ann", 0)]) == ["pie: ann"]
}

test "both orders are served, though it takes two long rides to avoid a refusal" {
  var pie = waiting("pie", 9000)
  pie.1.declined_by.add("bo")
  expect planned([waiting("soup", 0), pie], [free("ann", 0), free("bo", 9000)])
    == ["soup: bo", "pie: ann"]
}
