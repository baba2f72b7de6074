// Sending a courier just in time, and a kitchen's changing its time.
import tasks
import server/scenarios { checkpoint, close, wait }
import /src/fixtures {
  accept, assigned, available, cancel, confirmed, estimate, no_such_offer, no_such_order, offer,
  on_a_job, order, position, ready, status, unassigned, updated, withdrawn,
}
import /src/protocol { Seconds }
import ./support {
  expect_estimate, listen_until, offer_soup_to_ann, receive, send, send_ann_out_with_soup,
  send_each, send_text, to_messages, with_server,
}

// North's soup has 600 s to cook, and is held for south's Ann, whose ride takes 100 s. Returns when
// it was sent.
fn hold_soup_for_ann() -> scenarios.Checkpoint {
  _ = send("south", available("ann", 500))
  start = checkpoint()
  expect send("north", order("soup", 0, ready_in: 600, slack: 120)) == []
  expect_estimate(listen_until(start, 2), "soup", 700)
  expect send("north", :status) == [status(1, 1)]
  start
}

// ## Held orders

test "a courier is sent just in time, and the first estimate holds" with scenarios {
  with_server(() => {
    start = hold_soup_for_ann()
    expect listen_until(start, 378) == []
    expect listen_until(start, 381) is [:offer(offered)]
      and offered.courier == "ann"
      and 219 <= offered.ready_in <= 220
  })
}

test "without `slack`, a courier is sent at once" with scenarios {
  with_server(() => {
    _ = send("south", available("ann", 500))
    _ = send("north", order("soup", 0, ready_in: 600))
    wait(2s)
    expect receive("south") == [offer("soup", 0, "ann", 598)]
  })
}

test "a held order goes to a nearer courier who comes later" with scenarios {
  with_server(() => {
    start = hold_soup_for_ann()
    expect listen_until(start, 200) == []
    expect send("south", available("bo", 50)) == []
    expect listen_until(start, 468) == []
    expect listen_until(start, 471) is [:offer(offered)] and offered.courier == "bo"
  })
}

test "a held order is offered as soon as its courier has moved far enough away" with scenarios {
  with_server(() => {
    start = hold_soup_for_ann()
    expect listen_until(start, 200) == []
    expect send("south", position("ann", 2000)) == []
    expect listen_until(start, 202) is [:offer(offered)] and offered.courier == "ann"
  })
}

test "a held order loses its courier and its estimate to food that's ready" with scenarios {
  with_server(() => {
    start = hold_soup_for_ann()
    expect listen_until(start, 100) == []
    expect send("north", order("pie", 0)) == []
    expect listen_until(start, 102)
      == [estimate("soup", none), estimate("pie", 200), offer("pie", 0, "ann")]
  })
}

test "a held order can be canceled, moved or dropped" with scenarios {
  with_server(() => {
    start = hold_soup_for_ann()
    expect send("south", order("soup", 0, slack: 120)) == []
    expect receive("north") == [unassigned("soup", :moved)]
    expect listen_until(start, 5) is [:estimate(_)]
    if each(false, true) {
      expect send("south", cancel("soup")) == [unassigned("soup", :canceled)]
    } else {
      close("south")
    }

    expect send("north", :status) is [:status(now)] and now.orders == 0
  })
}

test "an order that's booked ahead ties nobody up, and outlasts its cooking" with scenarios {
  with_server(() => {
    _ = send("south", available("ann", 500))
    start = checkpoint()
    soup = order("soup", 0, ready_in: 7200, waited: 86_400, slack: 120)
    expect send_each("north", [soup, order("pie", 0)]) == []
    heard = listen_until(start, 2)
    expect_estimate(heard[..1], "soup", 7300)
    expect heard[1..] == [estimate("pie", 200), offer("pie", 0, "ann")]
    expect send("south", accept("pie", "ann")) == [confirmed("pie", "ann")]

    expect listen_until(start, 5998) == [assigned("pie", "ann")]
    expect listen_until(start, 6001) == [estimate("soup", none)]
    expect listen_until(start, 8999) == []
    expect listen_until(start, 9001) == [unassigned("soup", :timed_out)]
  })
}

// ## New times

test "without `slack`, a delay only updates the offer and the estimate" with scenarios {
  with_server(() => {
    offer_soup_to_ann()
    expect send("north", ready("soup", 600)) == []
    expect receive("south") == [updated("soup", "ann", 600)]
    wait(2s)
    expect receive("north") == [estimate("soup", 698)]
    expect send("south", accept("soup", "ann")) == [confirmed("soup", "ann")]
  })
}

test "a delay past the slack withdraws the offer, which may be made again" with scenarios {
  with_server(() => {
    offer_soup_to_ann(slack: 120)
    expect send("north", ready("soup", 220)) == []
    expect receive("south") == [updated("soup", "ann", 220)]
    expect send("north", ready("soup", Seconds(each(600, 221)))) == []
    expect receive("south") == [withdrawn("soup", "ann", :delayed)]
    expect send("south", accept("soup", "ann")) == [no_such_offer("soup", "ann")]
    expect send("north", ready("soup", 0)) == []
    wait(2s)
    expect receive("south") == [offer("soup", 0, "ann")]
  })
}

test "a delay races an acceptance, and the courier has the job or loses the offer" with scenarios {
  with_server(() => {
    offer_soup_to_ann(slack: 120)
    (kitchen, courier) = simulate(
      only: [],
      () => tasks.all(
        () => send("north", ready("soup", 600)),
        () => send("south", accept("soup", "ann")),
      ),
    )
    if courier == [confirmed("soup", "ann")] {
      // One finishes the call, and the other answers the kitchen.
      expect kitchen == [assigned("soup", "ann"), assigned("soup", "ann")]
      expect send("south", :status) == [status(0, 0)]
    } else {
      expect courier == [withdrawn("soup", "ann", :delayed), no_such_offer("soup", "ann")]
      expect kitchen == []
      expect send("south", :status) == [status(1, 1)]
    }
  })
}

test "a `ready` for an order that has ended or isn't known changes nothing, and says why"
    with scenarios {
  with_server(() => {
    send_ann_out_with_soup()
    expect send("north", ready("soup", 600)) == [assigned("soup", "ann")]
    expect send("south", available("ann", 0)) == [on_a_job("ann", "soup")]

    _ = send_each("north", [order("pie", 0), cancel("pie"), order("tea", 0)])
    expect send("south", ready("pie", 600)) == [unassigned("pie", :canceled)]
    close("north")
    expect send("south", :status) == [status(0, 0)]
    expect send("south", ready("tea", 600)) == []  // It was only dropped.
    expect send("south", cancel("tea")) == [unassigned("tea", :canceled)]
    expect send("south", ready("stew", 600)) == [no_such_order("stew")]
    expect to_messages(send_text("south", `{"type":"ready","order":"soup"}` + "\n"))
      is [:invalid(_)]
  })
}
