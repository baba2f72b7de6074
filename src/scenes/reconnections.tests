// What a lost connection drops, and what outlasts it.
import tasks
import server/scenarios { checkpoint, close, wait }
import /src/fixtures {
  accept, assigned, available, cancel, confirmed, estimate, no_such_order, not_picked, offer, order,
  pick, ready, refuse, status, unassigned, withdrawn,
}
import ./support {
  come_back_after, listen_until, offer_soup_to_ann, receive, send, send_each, sign_in, with_server,
}

// ## What is dropped

test "a lost connection's order is withdrawn, and can be sent again" with scenarios {
  with_server(() => {
    offer_soup_to_ann()
    close("north")
    expect receive("south") == [withdrawn("soup", "ann", :disconnected)]

    sign_in("north")
    expect send("north", order("soup", 0)) == []
    wait(2s)
    expect receive("south") == [offer("soup", 0, "ann")]
  })
}

test "a lost connection's couriers are gone, and their orders wait on" with scenarios {
  with_server(() => {
    offer_soup_to_ann()
    close("south")
    wait(10ms)
    expect send("north", :status) == [status(1, 0)]
  })
}

test "a gateway that missed an acceptance doesn't get a second courier" with scenarios {
  with_server(() => {
    offer_soup_to_ann()
    _ = send("south", available("bo", 0))
    expect send("south", accept("soup", "ann")) == [confirmed("soup", "ann")]
    close("north")
    sign_in("north")
    expect send("north", order("soup", 0)) == [assigned("soup", "ann")]
    wait(2s)
    expect receive("south") == []
  })
}

// ## Cancellations

test "a cancellation stands while the order's own gateway is reconnecting" with scenarios {
  with_server(() => {
    _ = send("north", order("soup", 0))
    close("north")
    _ = send("south", available("ann", 0))
    expect send("south", :status) == [status(0, 1)]
    expect send("south", cancel("soup")) == [unassigned("soup", :canceled)]

    sign_in("north")
    expect send("north", order("soup", 0)) == [unassigned("soup", :canceled)]
    wait(4s)
    expect receive("south") == []

    // Canceling an order that was never sent doesn't block its id.
    expect send("south", cancel("tea")) == [no_such_order("tea")]
    expect send("north", order("tea", 0)) == []
    wait(2s)
    expect receive("south") == [offer("tea", 0, "ann")]
  })
}

test "a dropped order can be canceled for an hour, and then stays canceled for another"
    with scenarios {
  with_server(() => {
    _ = send_each("north", [order("soup", 0), order("pie", 0)])
    close("north")
    come_back_after(59m, "south")
    expect send("south", cancel("soup")) == [unassigned("soup", :canceled)]
    come_back_after(6m, "south")
    expect send("south", cancel("pie")) == [no_such_order("pie")]
    come_back_after(35m, "south")
    expect send("south", order("soup", 0)) == [unassigned("soup", :canceled)]
  })
}

test "a cancellation races a reconnection, and always stands" with scenarios {
  with_server(() => {
    _ = send("north", order("soup", 0))
    sign_in("west")
    (reply, resent, _) = simulate(
      only: [],
      () => tasks.all(
        () => send("south", cancel("soup")),
        () => send("west", order("soup", 0)),
        () => close("north"),
      ),
    )
    expect reply == [unassigned("soup", :canceled)]
    expect resent + receive("west") == [unassigned("soup", :canceled)]
    expect send("south", :status) == [status(0, 0)]
  })
}

// ## Refusals and delays

// North loses its connection at second 20, and sends the same line again at second 30. The kitchen
// puts soup off before or between those.
test "a reconnection forgets neither a refusal nor a delay" with scenarios {
  with_server(() => {
    start = checkpoint()
    soup = order("soup", 0, slack: 60)
    _ = send_each("south", [available("ann", 0), available("bo", 500)])
    _ = send("north", soup)
    expect listen_until(start, 3).has(offer("soup", 0, "ann"))
    _ = send("south", refuse("soup", "ann"))
    expect listen_until(start, 10).has(offer("soup", 0, "bo"))

    delayed_at = each(10, 25)
    if delayed_at == 10 {
      expect send("south", ready("soup", 900)) == [withdrawn("soup", "bo", :delayed)]
    }

    _ = listen_until(start, 20)
    close("north")
    sign_in("north")
    _ = listen_until(start, 25)
    if delayed_at == 25 { expect send("south", ready("soup", 900)) == [] }
    expect listen_until(start, 30) == []
    expect send("north", soup) == []

    // The next round is at second 32.
    expect listen_until(start, 33) == [estimate("soup", delayed_at + 1000 - 32)]
    expect listen_until(start, delayed_at + 738) == []
    expect listen_until(start, delayed_at + 742) is [:offer(offered)] and offered.courier == "bo"
    expect listen_until(start, 1200).all(message => message is not :offer(_))
  })
}

test "a reconnection forgets an offer that only expired, and the old line's cooking time"
    with scenarios {
  with_server(() => {
    start = checkpoint()
    _ = send("south", available("ann", 0))
    _ = send("north", order("soup", 0, slack: 60))
    expect listen_until(start, 30).last() == withdrawn("soup", "ann", :expired)
    close("north")
    sign_in("north")
    expect send("north", order("soup", 0, ready_in: 30, slack: 60)) == []
    wait(2s)
    expect receive("south") == [offer("soup", 0, "ann", 28)]
  })
}

test "after a reconnection, a refusal still stops a pick, and an offer that expired is made again"
    with scenarios {
  with_server(() => {
    start = checkpoint()
    _ = send_each("south", [available("ann", 0), available("bo", 500)])
    _ = send("north", order("soup", 0))
    expect listen_until(start, 3).last() == offer("soup", 0, "ann")
    expect send("south", refuse("soup", "ann")) == [withdrawn("soup", "ann", :refused)]
    expect listen_until(start, 27).last_items(2)
      == [offer("soup", 0, "bo"), withdrawn("soup", "bo", :expired)]
    close("north")
    sign_in("north")
    expect listen_until(start, 29) == []
    expect send("north", order("soup", 0)) == []
    expect send("north", pick("soup", "ann"))
      == [not_picked("soup", "ann", "the courier refused this order, or let its offer expire")]
    expect listen_until(start, 31) == [estimate("soup", 200), offer("soup", 0, "bo")]
  })
}

test "a dropped order whose `ready` has passed times out from when it's sent again" with scenarios {
  with_server(() => {
    start = checkpoint()
    _ = send("north", order("soup", 0, timeout: 600))
    expect listen_until(start, 1) == []
    close("north")
    sign_in("north")
    expect listen_until(start, 2) == []
    expect send("south", ready("soup", 3)) == []
    expect listen_until(start, 9) == []
    expect send("north", order("soup", 0, ready_in: 900, timeout: 5, slack: 60)) == []
    expect listen_until(start, 13) == []
    expect listen_until(start, 15) == [unassigned("soup", :timed_out)]
  })
}

test "a delay races a reconnection, and stands along with a refusal" with scenarios {
  with_server(() => {
    offer_soup_to_ann()
    _ = send_each("south", [refuse("soup", "ann"), available("bo", 500)])
    sign_in("west")
    (reply, _, _) = simulate(
      only: [],
      () => tasks.all(
        () => send("south", ready("soup", 900)),
        () => send("west", order("soup", 0)),
        () => close("north"),
      ),
    )
    wait(2s)
    expect reply + receive("south") is [:offer(offered)]
      and offered.courier == "bo"
      and offered.ready_in >= 897
  })
}
