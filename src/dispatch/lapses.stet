// What ends with no request: a connection is lost, or time runs out.
part of dispatch

// ## Lost connections

// Drops all that a gateway held. Its orders haven't ended, so they can be sent again or canceled.
pub fn Dispatch.disconnect(edit self, gateway: GatewayId, now: MonotonicTime) -> List<Letter> {
  claim keeps_accounts(old self, self, now, result)

  // Its calls are all finished, and nobody else's is.
  claim every id, order in old @orders { @orders.has(id) == (order.gateway != gateway) }
  claim every id, courier in old @couriers { @couriers.has(id) == (courier.gateway != gateway) }

  // They're remembered from now, and earlier drops keep their times.
  claim every id, lost in old @dropped { @dropped.get(id)?.at == lost.at }
  claim every id, order in old @orders {
    if order.gateway == gateway { @dropped.get(id)?.at == now }
  }

  var letters = List<Letter>()
  its_couriers = keys_where(@couriers, courier => courier.gateway == gateway)
  for at, id in its_couriers {
    invariant every key, _ in old @couriers { @couriers.has(key) != its_couriers[..at].has(key) }
    invariant keeps_accounts(old self, self, now, letters)

    letters += @remove_courier(id, :disconnected, now)
  }

  its_orders = keys_where(@orders, order => order.gateway == gateway)
  for at, id in its_orders {
    invariant every key, _ in old @orders { @orders.has(key) != its_orders[..at].has(key) }
    invariant every key, _ in old @orders { @orders.has(key) or @dropped.get(key)?.at == now }
    invariant keeps_accounts(old self, self, now, letters)

    letters += @drop_order(id, now)
  }

  letters
}

fn Dispatch.drop_order(edit self, id: OrderId, now: MonotonicTime) -> List<Letter> {
  claim not @orders.has(id) and changes_no_other(old self, self, id)
  claim @dropped.get(id)?.at == if (old @orders).has(id) { now } else { (old @dropped).get(id)?.at }
  claim keeps_accounts(old self, self, now, result)

  withdrawal = @withdraw(id, :disconnected)
  order = @orders.swap_remove(id) else return []
  @dropped[id] = Dropped { facts: take order.facts, at: now }
  withdrawal + tell(order.gateway, unassigned(id, :disconnected))
}

// ## Time

// Withdraws the offers whose time is up, and then finishes the calls whose time is. A courier who
// is still deciding gets to finish, even past the order's deadline.
pub fn Dispatch.expire(edit self, now: MonotonicTime) -> List<Letter> {
  claim keeps_accounts(old self, self, now, result)

  // All that's overdue ends, and nothing else does.
  claim every id, offer in old @offers.by_order {
    @offers.by_order.has(id) == (now < offer.expires_at)
  }

  claim every id, order in old @orders {
    if now < order.deadline or @offers.by_order.has(id) {
      @orders.has(id)
    } else {
      has_ended(self, id, :timed_out, now)
    }
  }

  var letters = List<Letter>()
  lapsed = keys_where(@offers.by_order, offer => now >= offer.expires_at)
  for at, id in lapsed {
    invariant every key, _ in old @offers.by_order {
      @offers.by_order.has(key) != lapsed[..at].has(key)
    }

    invariant keeps_accounts(old self, self, now, letters)

    letters += @withdraw(id, :expired)
  }

  overdue = keys_where(@orders, order => now >= order.deadline)
  for at, id in overdue {
    invariant every key, _ in old @orders {
      if overdue[..at].has(key) and not @offers.by_order.has(key) {
        has_ended(self, key, :timed_out, now)
      } else {
        @orders.has(key)
      }
    }

    invariant keeps_accounts(old self, self, now, letters)

    if not @offers.by_order.has(id) and @orders.swap_remove(id) is some(order) {
      @endings[id] = Ending(:timed_out, order.facts, now)
      letters += tell(order.gateway, announcement(id, :timed_out))
    }
  }

  letters
}

pub fn Dispatch.forget_old_orders(edit self, now: MonotonicTime) {
  claim every id, ending in old @endings {
    if now - ending.remembered_from < 1h {
      @endings.get(id) == ending
    } else {
      not @endings.has(id)
    }
  }

  claim every id, lost in old @dropped { @dropped.has(id) == (now - lost.at < 1h) }

  @endings.retain((_, ending) => now - ending.remembered_from < memory_span)
  @jobs.retain((_, id) => @endings.has(id))
  @dropped.retain((_, lost) => now - lost.at < memory_span)
}

fn keys_where<K: Key + Copy + Owned, V>(map: Map<K, V>, matches: fn(V) -> Bool) -> List<K> {
  claim every key in result { map.get(key) is some(value) and matches(value) }
  claim every key, value in map {
    if matches(value) { result.has(key) }
  }

  map.filter_map((key, value) => if matches(value) { some(copy key) } else { none })
}
