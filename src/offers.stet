// The live offers, which can be looked up by order or by courier. Other modules can't write these
// maps, so they can't break the rules below.
import ./protocol { CourierId, GatewayId, OrderId }

// `gateway` is the one that was asked, on the courier's behalf.
pub data Offer { courier: CourierId, gateway: GatewayId, expires_at: MonotonicTime }

pub type Offers {
  pub readonly by_order: Map<OrderId, Offer> = Map(),
  pub readonly by_courier: Map<CourierId, OrderId> = Map(),
}
  // **One offer each.** An order has one at most because it's the key, and so does a courier.
  claim every first, one in @by_order {
    every second, other in @by_order {
      if one.courier == other.courier { first == second }
    }
  }

  // The two maps hold the same offers.
  claim every order, offer in @by_order { @by_courier.get(offer.courier) == order }
  claim every courier, order in @by_courier { @by_order.get(order)?.courier == courier }

pub fn Offers.new() -> Offers { Offers {} }

// Returns false if the order or the courier already has an offer.
pub fn Offers.add(edit self, order: OrderId, offer: Offer) -> Bool {
  if @by_order.has(order) or @by_courier.has(offer.courier) { return false }
  @by_order[order] = offer
  @by_courier[offer.courier] = order
  true
}

pub fn Offers.remove(edit self, order: OrderId) -> Offer? {
  offer = try @by_order.swap_remove(order)
  @by_courier.swap_remove(offer.courier)
  offer
}

test "an order or a courier with an offer gets no other until it's removed" {
  var offers = Offers()
  to_ann = Offer { courier: "ann", gateway: 0, expires_at: Clock.monotonic() }
  expect offers.add("soup", to_ann)
  expect not offers.add("pie", to_ann)
  expect not offers.add("soup", Offer { ..to_ann, courier: "bo" })
  expect offers.remove("soup") == to_ann
  expect offers.add("pie", to_ann)
}
