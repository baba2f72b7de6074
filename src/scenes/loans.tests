// A held order's courier is lent to ready food that has nobody.
import server/scenarios { checkpoint, wait }
import /src/city { Point }
import /src/fixtures {
  accept, assigned, available, booked, confirmed, estimate, not_picked, offer, order, pick, picked,
  ready, refuse, status, withdrawn,
}
import /src/protocol { Availability, OrderCall, Seconds }
import ./support { expect_estimate, listen_until, receive, send, send_each, with_server }

// The first round holds north's cake, and lends south's Ann to soup. Returns when they were sent.
fn lend_ann_to_soup() -> scenarios.Checkpoint {
  start = checkpoint()
  _ = send("south", available("ann", 0))
  _ = send_each("north", [booked("cake", 1200), order("soup", 0)])
  heard = listen_until(start, 2)
  expect heard[1..] == [estimate("soup", 100), offer("soup", 0, "ann")]
  expect_estimate(heard[..1], "cake", 1300)
  start
}

// ## Who is lent

// Ann's three rides take 200, 100 and 300 s. The first round begins just under 2 s after the
// orders.
test "a courier is lent only to ready food, and only if they could be back in time" with scenarios {
  with_server(() => {
    (cake_left, soup_left, has_refused, is_lent) = each(
      (600, 0, false, true),
      (599, 0, false, false),
      (600, 0, true, false),
      (600, 30, false, false),
    )
    soup = OrderCall {
      order: "soup",
      kitchen: fixtures.east(1000),
      customer: fixtures.east(1500),
      ready_in: Seconds(if soup_left == 0 { 0 } else { soup_left + 2 }),
    }

    _ = send("south", available("ann", 0))
    _ = send_each("north", [booked("cake", Seconds(cake_left + 2)), :order(soup)])
    if has_refused {
      _ = send_each("south", [pick("soup", "ann"), refuse("soup", "ann")])
    }

    wait(2s)
    expect receive("north").first() == estimate("cake", cake_left + 100)
    heard = receive("south")
    expect if is_lent {
      heard is [:offer(offered)] and offered.order == "soup"
    } else {
      heard == []
    }
  })
}

test "the longest waits borrow the couriers, and the longest gets the nearer" with scenarios {
  with_server(() => {
    _ = send_each("south", [available("ann", 0), available("bo", 500)])
    _ = send_each("north", [booked("cake", 1200), booked("tart", 1200)])
    for (id, waited) in [("pie", 0), ("tea", 100), ("soup", 300)] {
      _ = send("north", order(id, 0, waited: Seconds(waited)))
    }

    wait(2s)
    expect receive("south") == [offer("soup", 0, "ann"), offer("tea", 0, "bo")]
    expect receive("north") == [
      estimate("cake", 1298),
      estimate("tart", 1298),
      estimate("tea", 200),
      estimate("soup", 100),
    ]
  })
}

// ## How a loan ends

test "a held order's courier delivers ready food meanwhile, and comes back" with scenarios {
  with_server(() => {
    start = lend_ann_to_soup()
    expect send("south", accept("soup", "ann")) == [confirmed("soup", "ann")]
    expect listen_until(start, 110) == [assigned("soup", "ann"), estimate("cake", none)]

    delivery = Availability { courier: "ann", at: Point { x: 0, y: 500 }, delivered: "soup" }
    expect send("south", :available(delivery)) == []
    expect listen_until(start, 1038) is [:estimate(_)]
    expect listen_until(start, 1042) is [:offer(offered)] and offered.order == "cake"
  })
}

test "a lent courier who refuses goes back to the held order" with scenarios {
  with_server(() => {
    start = lend_ann_to_soup()
    expect listen_until(start, 5) == [estimate("cake", none)]
    expect send("south", refuse("soup", "ann")) == [withdrawn("soup", "ann", :refused)]

    // The third round is at second 6.
    expect listen_until(start, 7) == [estimate("cake", 1300 - 6), estimate("soup", none)]
  })
}

test "a lent courier can be picked for the held order only once it's nearly ready" with scenarios {
  with_server(() => {
    start = lend_ann_to_soup()
    expect listen_until(start, 3) == []
    would_stand = "the courier would stand at the kitchen for longer than the order's slack"
    expect send("north", pick("cake", "ann")) == [not_picked("cake", "ann", would_stand)]
    expect send("south", :status) == [status(2, 1, offers: 1)]
    expect send_each("north", [ready("cake", 60), pick("cake", "ann")]) == [picked("cake", "ann")]
    expect receive("south") == [withdrawn("soup", "ann", :overruled), offer("cake", 0, "ann", 60)]
  })
}
