// A dispatcher picks the courier for an order.
import tasks
import server/scenarios { wait }
import /src/fixtures {
  accept, assigned, available, confirmed, estimate, no_such_offer, not_picked, offer, order, pick,
  picked, refuse, status, withdrawn,
}
import /src/protocol { Request }
import ./support {
  listen_until, offer_soup_to_ann, receive, send, send_each, send_text, sign_in, to_messages,
  with_server,
}

// South reports Bo, who is too far away for a round to prefer him to Ann. West, which holds
// nothing, signs in to play the dispatcher.
fn add_bo_and_a_dispatcher() {
  expect send("south", available("bo", 2000)) == []
  sign_in("west")
}

// North sends these orders and reports both couriers, so that it hears all messages in their order.
fn send_with_ann_and_bo(orders: [Request]) {
  expect send_each("north", orders + [available("ann", 500), available("bo", 2000)]) == []
}

// ## The offer

test "a picked courier is offered the order at once, whatever the cost" with scenarios {
  with_server(() => {
    send_with_ann_and_bo([order("soup", 0)])
    expect send("south", pick("soup", "bo")) == [picked("soup", "bo")]
    expect receive("north") == [offer("soup", 0, "bo")]
    wait(2s)
    expect receive("north") == [estimate("soup", 500)]
    expect send("north", accept("soup", "bo")) == [confirmed("soup", "bo"), assigned("soup", "bo")]
    expect receive("south") == []
  })
}

test "a picked courier has the time to answer that the flag sets" with scenarios {
  with_server(flags: ["--offer-timeout", "3s"], () => {
    send_with_ann_and_bo([order("soup", 0)])
    expect send("north", pick("soup", "bo")) is [:offer(offered), :picked(_)]
      and offered.expires_in_ms == 3000
    wait(2.5s)
    expect receive("north") == [estimate("soup", 500)]
    wait(800ms)
    expect receive("north") == [withdrawn("soup", "bo", :expired)]
  })
}

test "a pick of the courier who is deciding gives them no more time" with scenarios {
  with_server(() => {
    add_bo_and_a_dispatcher()
    start = offer_soup_to_ann()
    expect listen_until(start, 15) == [estimate("soup", 200)]
    expect send("west", pick("soup", "ann")) == [picked("soup", "ann")]
    expect listen_until(start, 21) == []
    wait(2s)
    expect receive("south").first() == withdrawn("soup", "ann", :expired)
  })
}

test "a pick overrules an offer, which is no refusal" with scenarios {
  with_server(() => {
    add_bo_and_a_dispatcher()
    offer_soup_to_ann()
    expect send("west", pick("soup", "bo")) == [picked("soup", "bo")]
    expect receive("south") == [withdrawn("soup", "ann", :overruled), offer("soup", 0, "bo")]
    expect send("south", accept("soup", "ann")) == [no_such_offer("soup", "ann")]
    expect send("south", refuse("soup", "bo")) == [withdrawn("soup", "bo", :refused)]
    wait(2s)
    expect receive("south") == [offer("soup", 0, "ann")]
    expect receive("north") == []
  })
}

test "a pick overrules two offers, and their losers are in the next round" with scenarios {
  with_server(() => {
    send_with_ann_and_bo([order("soup", 0), order("pie", 0)])
    wait(2s)
    expect receive("north") == [
      offer("soup", 0, "ann"),
      offer("pie", 0, "bo"),
      estimate("soup", 200),
      estimate("pie", 500),
    ]
    expect send("south", pick("soup", "bo")) == [picked("soup", "bo")]
    expect receive("north") == [
      withdrawn("soup", "ann", :overruled),
      withdrawn("pie", "bo", :overruled),
      offer("soup", 0, "bo"),
    ]
    expect send("south", :status) == [status(2, 2, offers: 1)]
    wait(2s)
    expect receive("north") == [offer("pie", 0, "ann"), estimate("soup", 500), estimate("pie", 200)]
  })
}

// ## Picks that can't be done

test "a pick that can't be done says why, and leaves the offer alone" with scenarios {
  with_server(() => {
    add_bo_and_a_dispatcher()
    offer_soup_to_ann()
    expect send("west", pick("soup", "cy"))
      == [not_picked("soup", "cy", "the courier isn't reported as available")]
    expect send("south", accept("soup", "ann")) == [confirmed("soup", "ann")]
    expect receive("north") == [assigned("soup", "ann")]
    expect send("west", pick("soup", "bo"))
      == [not_picked("soup", "bo", "the order has been assigned")]

    expect send("north", order("pie", 0)) == []
    expect send("west", pick("pie", "ann"))
      == [not_picked("pie", "ann", "the courier is out on a job")]
    expect to_messages(send_text("west", `{"type":"pick","order":"pie"}` + "\n"))
        is [:invalid(invalid)]
      and invalid.order == "pie"
  })
}

test "once an order's timeout is up, its last offer can't be overruled" with scenarios {
  with_server(() => {
    add_bo_and_a_dispatcher()
    start = offer_soup_to_ann(timeout: 10)
    expect listen_until(start, 15) == [estimate("soup", 200)]
    expect send("west", pick("soup", "bo"))
      == [not_picked("soup", "bo", "the order's timeout is up")]
    expect listen_until(start, 16) == []
    expect send("south", accept("soup", "ann")) == [confirmed("soup", "ann")]
    expect receive("north") == [assigned("soup", "ann")]
  })
}

// ## Races

test "a pick races an acceptance, and the courier has the job or loses the offer" with scenarios {
  with_server(() => {
    add_bo_and_a_dispatcher()
    offer_soup_to_ann()
    (dispatcher, couriers) = simulate(
      only: [],
      () => tasks.all(
        () => send("west", pick("soup", "bo")),
        () => send("south", accept("soup", "ann")),
      ),
    )
    if dispatcher == [picked("soup", "bo")] {
      expect couriers == [
        withdrawn("soup", "ann", :overruled),
        offer("soup", 0, "bo"),
        no_such_offer("soup", "ann"),
      ]
      expect receive("north") == []
      expect send("west", :status) == [status(1, 2, offers: 1)]
    } else {
      expect dispatcher == [not_picked("soup", "bo", "the order has been assigned")]
      expect couriers == [confirmed("soup", "ann")]
      expect receive("north") == [assigned("soup", "ann")]
      expect send("west", :status) == [status(0, 1)]
    }
  })
}

test "two dispatchers pick at once, and the later one stands" with scenarios {
  with_server(() => {
    sign_in("west")
    send_with_ann_and_bo([order("soup", 0)])
    replies = simulate(
      only: [],
      () => tasks.all(
        () => send("south", pick("soup", "ann")),
        () => send("west", pick("soup", "bo")),
      ),
    )
    expect replies.0 == [picked("soup", "ann")] and replies.1 == [picked("soup", "bo")]
    heard = receive("north")
    (first, last) = if heard[0] == offer("soup", 0, "ann") { ("ann", "bo") } else { ("bo", "ann") }
    expect heard
      == [offer("soup", 0, first), withdrawn("soup", first, :overruled), offer("soup", 0, last)]
  })
}
