// Plans one round, from a snapshot of who is waiting and who is free.
import ./city { Point }
import ./matching { Cost, Costs }
import ./pricing
import ./protocol { CourierId, Match, OrderId, Seconds }

pub data WaitingOrder {
  id: OrderId,
  kitchen: Point,
  ready_in: Seconds,
  waited: pricing.Wait,
  declined_by: Set<CourierId> = Set(),
}

pub data FreeCourier { id: CourierId, at: Point }

pub data Snapshot { orders: List<WaitingOrder>, couriers: List<FreeCourier> }

pub fn plan(snapshot: Snapshot) -> List<Match> {
  Snapshot { orders, couriers } = snapshot
  rows = orders.map(order => couriers.map(courier => cost_of(order, courier)))
  matching.best_matching(Costs { courier_count: couriers.size, rows })
    .map(pair => Match { order: orders[pair.order].id, courier: couriers[pair.courier].id })
}

fn cost_of(order: WaitingOrder, courier: FreeCourier) -> Cost? {
  if order.declined_by.has(courier.id) { return none }
  pricing.cost(city.ride(courier.at, order.kitchen), order.ready_in, order.waited)
}
