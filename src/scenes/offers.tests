// Rounds make offers, couriers answer them, and callers hear estimates.
import tasks
import server/scenarios { checkpoint, wait }
import /src/fixtures {
  accept, assigned, available, cancel, confirmed, estimate, no_such_offer, offer, order, pick,
  position, refuse, status, unassigned, withdrawn,
}
import ./support { listen_until, offer_soup_to_ann, receive, send, send_each, with_server }

// ## Rounds and answers

test "orders are held, matched together, and finished by their couriers" with scenarios {
  with_server(() => {
    _ = send("south", available("ann", 400))
    _ = send("south", available("bo", -600))
    _ = send("north", order("soup", 0))
    _ = send("north", order("pie", 1000))
    expect receive("south") == []

    wait(2s)
    expect receive("south") == [offer("soup", 0, "bo"), offer("pie", 1000, "ann")]
    expect receive("north") == [estimate("soup", 220), estimate("pie", 220)]
    expect send("south", accept("pie", "ann")) == [confirmed("pie", "ann")]
    expect receive("north") == [assigned("pie", "ann")]
    expect send("north", :status) == [status(1, 1, offers: 1)]
  })
}

test "one round makes 2,000 offers" with scenarios {
  with_server(flags: ["--round-interval", "10s"], () => {
    ids = List.filled_by(2_000, n => "{n}")
    expect send_each("north", ids.map(id => order(id, 0))) == []
    expect send_each("south", ids.map(id => available(id, 0))) == []
    wait(10s)

    // The next round is still some seconds away.
    heard = send("south", :status)
    expect heard.count(message => message is :offer(_)) == 2_000
    expect heard.last() == status(2_000, 2_000, offers: 2_000)
  })
}

test "an order moves on after a refusal, and again after silence" with scenarios {
  with_server(() => {
    offer_soup_to_ann()
    _ = send("south", available("bo", 200))
    _ = send("south", available("cy", 300))
    expect send("south", refuse("soup", "ann")) == [withdrawn("soup", "ann", :refused)]
    wait(2s)
    expect receive("south") == [offer("soup", 0, "bo")]

    wait(18s)
    expect receive("south") == []
    wait(4s)
    expect receive("south") == [withdrawn("soup", "bo", :expired), offer("soup", 0, "cy")]
    expect send("south", accept("soup", "bo")) == [no_such_offer("soup", "bo")]
    expect send("south", accept("soup", "cy")) == [confirmed("soup", "cy")]

    // Bo's estimate slipped while he stood still.
    expect receive("north") == [
      estimate("soup", 140),
      estimate("soup", 140),
      estimate("soup", 160),
      assigned("soup", "cy"),
    ]
  })
}

test "an acceptance races a cancellation, and both sides are told the same" with scenarios {
  with_server(() => {
    offer_soup_to_ann()
    (customer, courier) = simulate(
      only: [],
      () => tasks.all(
        () => send("north", cancel("soup")),
        () => send("south", accept("soup", "ann")),
      ),
    )
    if courier == [confirmed("soup", "ann")] {
      // One finishes the call, and the other answers the cancellation.
      expect customer == [assigned("soup", "ann"), assigned("soup", "ann")]
    } else {
      expect courier == [withdrawn("soup", "ann", :canceled), no_such_offer("soup", "ann")]
      expect customer == [unassigned("soup", :canceled)]
    }
  })
}

// ## Estimates

test "an estimate follows the courier, and is taken back if they refuse" with scenarios {
  with_server(() => {
    offer_soup_to_ann()
    _ = send("south", position("ann", 510))
    wait(2s)
    expect receive("north") == []

    _ = send("south", position("ann", 1000))
    wait(2s)
    expect receive("north") == [estimate("soup", 300)]

    _ = send("south", refuse("soup", "ann"))
    wait(4s)
    expect receive("north") == [estimate("soup", none)]
  })
}

test "a call ends with the estimate of the courier who won it, if that's news" with scenarios {
  with_server(() => {
    start = checkpoint()
    _ = send_each("south", [available("ann", 500), available("bo", 20_000)])
    _ = send("north", order("soup", 0))
    expect listen_until(start, 3) == [estimate("soup", 200), offer("soup", 0, "ann")]

    winner = each("ann", "bo")
    _ = send_each("south", [pick("soup", winner), accept("soup", winner)])
    news = if winner == "bo" { [estimate("soup", 4100)][..] } else { [] }
    expect receive("north") == news + [assigned("soup", winner)]
    expect send("south", accept("soup", winner)) == [confirmed("soup", winner)]
    expect receive("north") == []
  })
}

test "a call that's finished before its first round still gets an estimate" with scenarios {
  with_server(() => {
    _ = send("north", order("soup", 0))
    _ = send_each("south", [available("ann", 500), pick("soup", "ann"), accept("soup", "ann")])
    expect receive("north") == [estimate("soup", 200), assigned("soup", "ann")]
  })
}
