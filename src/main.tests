// The settings, and the limits that main gives the listener and the hub. The rest of the tests of
// the whole server are in scenes/.
import tasks
import server/listener
import server/scenarios { checkpoint, close, wait, write_bytes, write_bytes_until }
import ./city { Point }
import ./fixtures {
  accept, assigned, available, booked, cancel, confirmed, estimate, goodbye, no_such_offer,
  no_such_order, not_picked, offer, on_a_job, order, pick, picked, position, ready, refuse, status,
  unassigned, updated, withdrawn,
}
import ./protocol { Availability, OrderCall, Request, Seconds }
import ./scenes/support {
  expect_estimate, hello, listen_until, offer_soup_to_ann, receive, send, send_ann_out_with_soup,
  send_each, send_text, settings, sign_in, to_messages, with_server,
}

test "flags set when rounds are held and when offers expire" with scenarios {
  with_server(flags: ["--round-interval", "10s", "--offer-timeout", "3s"], () => {
    _ = send("south", available("ann", 100))
    _ = send("north", order("soup", 0))
    wait(8s)
    expect receive("south") == []
    wait(2s)
    expect receive("south") is [:offer(job)] and job.expires_in_ms == 3000
    wait(1s)
    expect receive("south") == []

    // This doesn't wait for the next round.
    wait(2s)
    expect receive("south") == [withdrawn("soup", "ann", :expired)]
  })
}

test "without `slack`, a delay only updates the offer and the estimate" with scenarios {
  with_server(() => {
    offer_soup_to_ann()
    expect send("north", ready("soup", 600)) == []
    expect receive("south") == [updated("soup", "ann", 600)]
    wait(2s)
    expect receive("north") == [estimate("soup", 698)]
    expect send("south", accept("soup", "ann")) == [confirmed("soup", "ann")]
  })
}

test "a `ready` for an order that has ended or isn't known changes nothing, and says why"
    with scenarios {
  with_server(() => {
    send_ann_out_with_soup()
    expect send("north", ready("soup", 600)) == [assigned("soup", "ann")]
    expect send("south", available("ann", 0)) == [on_a_job("ann", "soup")]

    _ = send_each("north", [order("pie", 0), cancel("pie"), order("tea", 0)])
    expect send("south", ready("pie", 600)) == [unassigned("pie", :canceled)]
    close("north")
    expect send("south", :status) == [status(0, 0)]
    expect send("south", ready("tea", 600)) == []  // It was only dropped.
    expect send("south", cancel("tea")) == [unassigned("tea", :canceled)]
    expect send("south", ready("stew", 600)) == [no_such_order("stew")]
    expect to_messages(send_text("south", `{"type":"ready","order":"soup"}` + "\n"))
      is [:invalid(_)]
  })
}

// North's soup has 600 s to cook, and is held for south's Ann, whose ride takes 100 s. Returns when
// it was sent.
fn hold_soup_for_ann() -> scenarios.Checkpoint {
  _ = send("south", available("ann", 500))
  start = checkpoint()
  expect send("north", order("soup", 0, ready_in: 600, slack: 120)) == []
  expect_estimate(listen_until(start, 2), "soup", 700)
  expect send("north", :status) == [status(1, 1)]
  start
}

test "a courier is sent just in time, and the first estimate holds" with scenarios {
  with_server(() => {
    start = hold_soup_for_ann()
    expect listen_until(start, 378) == []
    expect listen_until(start, 381) is [:offer(job)]
      and job.courier == "ann"
      and 219 <= job.ready_in <= 220
  })
}

test "without `slack`, a courier is sent at once" with scenarios {
  with_server(() => {
    _ = send("south", available("ann", 500))
    _ = send("north", order("soup", 0, ready_in: 600))
    wait(2s)
    expect receive("south") == [offer("soup", 0, "ann", 598)]
  })
}

test "a held order goes to a nearer courier who comes later" with scenarios {
  with_server(() => {
    start = hold_soup_for_ann()
    expect listen_until(start, 200) == []
    expect send("south", available("bo", 50)) == []
    expect listen_until(start, 468) == []
    expect listen_until(start, 471) is [:offer(job)] and job.courier == "bo"
  })
}

test "a held order is offered as soon as its courier has moved far enough away" with scenarios {
  with_server(() => {
    start = hold_soup_for_ann()
    expect listen_until(start, 200) == []
    expect send("south", position("ann", 2000)) == []
    expect listen_until(start, 202) is [:offer(job)] and job.courier == "ann"
  })
}

test "a held order loses its courier and its estimate to food that's ready" with scenarios {
  with_server(() => {
    start = hold_soup_for_ann()
    expect listen_until(start, 100) == []
    expect send("north", order("pie", 0)) == []
    expect listen_until(start, 102)
      == [estimate("soup", none), estimate("pie", 200), offer("pie", 0, "ann")]
  })
}

test "a held order can be canceled, moved or dropped" with scenarios {
  with_server(() => {
    start = hold_soup_for_ann()
    expect send("south", order("soup", 0, slack: 120)) == []
    expect receive("north") == [unassigned("soup", :moved)]
    expect listen_until(start, 5) is [:estimate(_)]
    if each(false, true) {
      expect send("south", cancel("soup")) == [unassigned("soup", :canceled)]
    } else {
      close("south")
    }

    expect send("north", :status) is [:status(now)] and now.orders == 0
  })
}

test "an order that's booked ahead ties nobody up, and outlasts its cooking" with scenarios {
  with_server(() => {
    _ = send("south", available("ann", 500))
    start = checkpoint()
    soup = order("soup", 0, ready_in: 7200, waited: 86_400, slack: 120)
    expect send_each("north", [soup, order("pie", 0)]) == []
    heard = listen_until(start, 2)
    expect_estimate(heard[..1], "soup", 7300)
    expect heard[1..] == [estimate("pie", 200), offer("pie", 0, "ann")]
    expect send("south", accept("pie", "ann")) == [confirmed("pie", "ann")]

    expect listen_until(start, 5998) == [assigned("pie", "ann")]
    expect listen_until(start, 6001) == [estimate("soup", none)]
    expect listen_until(start, 8999) == []
    expect listen_until(start, 9001) == [unassigned("soup", :timed_out)]
  })
}

test "a delay past the slack withdraws the offer, which may be made again" with scenarios {
  with_server(() => {
    offer_soup_to_ann(slack: 120)
    expect send("north", ready("soup", 220)) == []
    expect receive("south") == [updated("soup", "ann", 220)]
    expect send("north", ready("soup", Seconds(each(600, 221)))) == []
    expect receive("south") == [withdrawn("soup", "ann", :delayed)]
    expect send("south", accept("soup", "ann")) == [no_such_offer("soup", "ann")]
    expect send("north", ready("soup", 0)) == []
    wait(2s)
    expect receive("south") == [offer("soup", 0, "ann")]
  })
}

test "a delay races an acceptance, and the courier has the job or loses the offer" with scenarios {
  with_server(() => {
    offer_soup_to_ann(slack: 120)
    (kitchen, courier) = simulate(
      only: [],
      () => tasks.all(
        () => send("north", ready("soup", 600)),
        () => send("south", accept("soup", "ann")),
      ),
    )
    if courier == [confirmed("soup", "ann")] {
      // One finishes the call, and the other answers the kitchen.
      expect kitchen == [assigned("soup", "ann"), assigned("soup", "ann")]
      expect send("south", :status) == [status(0, 0)]
    } else {
      expect courier == [withdrawn("soup", "ann", :delayed), no_such_offer("soup", "ann")]
      expect kitchen == []
      expect send("south", :status) == [status(1, 1)]
    }
  })
}

// South reports Bo, who is too far away for a round to prefer him to Ann. West, which holds
// nothing, signs in to play the dispatcher.
fn add_bo_and_a_dispatcher() {
  expect send("south", available("bo", 2000)) == []
  sign_in("west")
}

// North sends these orders and reports both couriers, so that it hears all messages in their order.
fn send_with_ann_and_bo(orders: [Request]) {
  expect send_each("north", orders + [available("ann", 500), available("bo", 2000)]) == []
}

test "a picked courier is offered the order at once, whatever the cost" with scenarios {
  with_server(() => {
    send_with_ann_and_bo([order("soup", 0)])
    expect send("south", pick("soup", "bo")) == [picked("soup", "bo")]
    expect receive("north") == [offer("soup", 0, "bo")]
    wait(2s)
    expect receive("north") == [estimate("soup", 500)]
    expect send("north", accept("soup", "bo")) == [confirmed("soup", "bo"), assigned("soup", "bo")]
    expect receive("south") == []
  })
}

test "a pick overrules an offer, which is no refusal" with scenarios {
  with_server(() => {
    add_bo_and_a_dispatcher()
    offer_soup_to_ann()
    expect send("west", pick("soup", "bo")) == [picked("soup", "bo")]
    expect receive("south") == [withdrawn("soup", "ann", :overruled), offer("soup", 0, "bo")]
    expect send("south", accept("soup", "ann")) == [no_such_offer("soup", "ann")]
    expect send("south", refuse("soup", "bo")) == [withdrawn("soup", "bo", :refused)]
    wait(2s)
    expect receive("south") == [offer("soup", 0, "ann")]
    expect receive("north") == []
  })
}

test "a pick overrules two offers, and their losers are in the next round" with scenarios {
  with_server(() => {
    send_with_ann_and_bo([order("soup", 0), order("pie", 0)])
    wait(2s)
    expect receive("north") == [
      offer("soup", 0, "ann"),
      offer("pie", 0, "bo"),
      estimate("soup", 200),
      estimate("pie", 500),
    ]
    expect send("south", pick("soup", "bo")) == [picked("soup", "bo")]
    expect receive("north") == [
      withdrawn("soup", "ann", :overruled),
      withdrawn("pie", "bo", :overruled),
      offer("soup", 0, "bo"),
    ]
    expect send("south", :status) == [status(2, 2, offers: 1)]
    wait(2s)
    expect receive("north") == [offer("pie", 0, "ann"), estimate("soup", 500), estimate("pie", 200)]
  })
}

test "a pick races an acceptance, and the courier has the job or loses the offer" with scenarios {
  with_server(() => {
    add_bo_and_a_dispatcher()
    offer_soup_to_ann()
    (dispatcher, couriers) = simulate(
      only: [],
      () => tasks.all(
        () => send("west", pick("soup", "bo")),
        () => send("south", accept("soup", "ann")),
      ),
    )
    if dispatcher == [picked("soup", "bo")] {
      expect couriers == [
        withdrawn("soup", "ann", :overruled),
        offer("soup", 0, "bo"),
        no_such_offer("soup", "ann"),
      ]
      expect receive("north") == []
      expect send("west", :status) == [status(1, 2, offers: 1)]
    } else {
      expect dispatcher == [not_picked("soup", "bo", "the order has been assigned")]
      expect couriers == [confirmed("soup", "ann")]
      expect receive("north") == [assigned("soup", "ann")]
      expect send("west", :status) == [status(0, 1)]
    }
  })
}

test "two dispatchers pick at once, and the later one stands" with scenarios {
  with_server(() => {
    sign_in("west")
    send_with_ann_and_bo([order("soup", 0)])
    replies = simulate(
      only: [],
      () => tasks.all(
        () => send("south", pick("soup", "ann")),
        () => send("west", pick("soup", "bo")),
      ),
    )
    expect replies.0 == [picked("soup", "ann")] and replies.1 == [picked("soup", "bo")]
    heard = receive("north")
    (first, last) = if heard[0] == offer("soup", 0, "ann") { ("ann", "bo") } else { ("bo", "ann") }
    expect heard
      == [offer("soup", 0, first), withdrawn("soup", first, :overruled), offer("soup", 0, last)]
  })
}

test "a picked courier has the time to answer that the flag sets" with scenarios {
  with_server(flags: ["--offer-timeout", "3s"], () => {
    send_with_ann_and_bo([order("soup", 0)])
    expect send("north", pick("soup", "bo")) is [:offer(job), :picked(_)]
      and job.expires_in_ms == 3000
    wait(2.5s)
    expect receive("north") == [estimate("soup", 500)]
    wait(800ms)
    expect receive("north") == [withdrawn("soup", "bo", :expired)]
  })
}

test "a pick of the courier who is deciding gives them no more time" with scenarios {
  with_server(() => {
    add_bo_and_a_dispatcher()
    start = offer_soup_to_ann()
    expect listen_until(start, 15) == [estimate("soup", 200)]
    expect send("west", pick("soup", "ann")) == [picked("soup", "ann")]
    expect listen_until(start, 21) == []
    wait(2s)
    expect receive("south").first() == withdrawn("soup", "ann", :expired)
  })
}

test "a pick that can't be done says why, and leaves the offer alone" with scenarios {
  with_server(() => {
    add_bo_and_a_dispatcher()
    offer_soup_to_ann()
    expect send("west", pick("soup", "cy"))
      == [not_picked("soup", "cy", "the courier isn't reported as available")]
    expect send("south", accept("soup", "ann")) == [confirmed("soup", "ann")]
    expect receive("north") == [assigned("soup", "ann")]
    expect send("west", pick("soup", "bo"))
      == [not_picked("soup", "bo", "the order has been assigned")]

    expect send("north", order("pie", 0)) == []
    expect send("west", pick("pie", "ann"))
      == [not_picked("pie", "ann", "the courier is out on a job")]
    expect to_messages(send_text("west", `{"type":"pick","order":"pie"}` + "\n"))
        is [:invalid(invalid)]
      and invalid.order == "pie"
  })
}

test "once an order's timeout is up, its last offer can't be overruled" with scenarios {
  with_server(() => {
    add_bo_and_a_dispatcher()
    start = offer_soup_to_ann(timeout: 10)
    expect listen_until(start, 15) == [estimate("soup", 200)]
    expect send("west", pick("soup", "bo"))
      == [not_picked("soup", "bo", "the order's timeout is up")]
    expect listen_until(start, 16) == []
    expect send("south", accept("soup", "ann")) == [confirmed("soup", "ann")]
    expect receive("north") == [assigned("soup", "ann")]
  })
}

test "a held order's courier delivers ready food meanwhile, and comes back" with scenarios {
  with_server(() => {
    start = lend_ann_to_soup()
    expect send("south", accept("soup", "ann")) == [confirmed("soup", "ann")]
    expect listen_until(start, 110) == [assigned("soup", "ann"), estimate("cake", none)]

    delivery = Availability { courier: "ann", at: Point { x: 0, y: 500 }, delivered: "soup" }
    expect send("south", :available(delivery)) == []
    expect listen_until(start, 1038) is [:estimate(_)]
    expect listen_until(start, 1042) is [:offer(job)] and job.order == "cake"
  })
}

// Ann's three rides take 200, 100 and 300 s. The first round begins just under 2 s after the
// orders.
test "a courier is lent only to ready food, and only if they could be back in time" with scenarios {
  with_server(() => {
    (cake_left, soup_left, has_refused, is_lent) = each(
      (600, 0, false, true),
      (599, 0, false, false),
      (600, 0, true, false),
      (600, 30, false, false),
    )
    soup = OrderCall {
      order: "soup",
      kitchen: fixtures.east(1000),
      customer: fixtures.east(1500),
      ready_in: Seconds(if soup_left == 0 { 0 } else { soup_left + 2 }),
    }

    _ = send("south", available("ann", 0))
    _ = send_each("north", [booked("cake", Seconds(cake_left + 2)), :order(soup)])
    if has_refused {
      _ = send_each("south", [pick("soup", "ann"), refuse("soup", "ann")])
    }

    wait(2s)
    expect receive("north").first() == estimate("cake", cake_left + 100)
    heard = receive("south")
    expect if is_lent { heard is [:offer(job)] and job.order == "soup" } else { heard == [] }
  })
}

test "the longest waits borrow the couriers, and the longest gets the nearer" with scenarios {
  with_server(() => {
    _ = send_each("south", [available("ann", 0), available("bo", 500)])
    _ = send_each("north", [booked("cake", 1200), booked("tart", 1200)])
    for (id, waited) in [("pie", 0), ("tea", 100), ("soup", 300)] {
      _ = send("north", order(id, 0, waited: Seconds(waited)))
    }

    wait(2s)
    expect receive("south") == [offer("soup", 0, "ann"), offer("tea", 0, "bo")]
    expect receive("north") == [
      estimate("cake", 1298),
      estimate("tart", 1298),
      estimate("tea", 200),
      estimate("soup", 100),
    ]
  })
}

fn main_with_small_outboxes() -> u8 {
  serve(hub.new(outbox_room: 2)) catch _ { return 1 }
  0
}

test "a gateway whose outbox overflows gets what fitted, and is told" with scenarios {
  scenarios.run(main_with_small_outboxes, settings: settings, () => {
    for gateway in ["north", "west", "south"] { sign_in(gateway) }
    for (gateway, id, x) in [("north", "soup", 0), ("north", "pie", 1000), ("west", "tea", 2000)] {
      _ = send(gateway, order(id, x))
      _ = send("south", available("near {id}", x))
    }

    wait(2s)
    reply = write_bytes("south", "", 5s)
    expect to_messages(reply.bytes().utf8_lossy())
      == [offer("soup", 0, "near soup"), offer("pie", 1000, "near pie"), goodbye(:too_far_behind)]
    expect reply.is_closed()

    // North's outbox was just full, which is allowed.
    expect receive("north") == [estimate("soup", 100), estimate("pie", 100)]
    expect send("north", :status) == [status(3, 0)]
  })
}

fn main_with_two_connections() -> u8 {
  serve(hub.new(), listener.Options { ..talk.options, max_connections: 2 }) catch _ { return 1 }
  0
}

test "a gateway that finds the server full is told to try later" with scenarios {
  scenarios.run(main_with_two_connections, settings: settings, () => {
    sign_in("north")
    sign_in("south")
    reply = write_bytes_until("west", "{hello}\n", 10s, _ => false)
    expect reply.bytes().utf8_lossy() == `{"type":"goodbye","reason":"try_later"}` + "\n"
    expect reply.is_closed()

    // The others are still served, and there's room once one of them leaves.
    offer_soup_to_ann()
    close("north")
    wait(1s)
    sign_in("west")
  })
}

test "README.md's example, as it is on the wire" with scenarios {
  with_server(() => {
    requests = [
      `{"type":"available","courier":"ann","at":{"x":400,"y":0}}`,
      `{"type":"order","order":"soup","kitchen":{"x":0,"y":0},"customer":{"x":0,"y":500},"ready_in":0}`,
    ]
    expect send_text("north", requests.join("\n") + "\n") == ""
    wait(2s)
    expect send_text("north", `{"type":"accept","order":"soup","courier":"ann"}` + "\n").lines()
      == [
        `{"type":"offer","order":"soup","courier":"ann","kitchen":{"x":0,"y":0},"customer":{"x":0,"y":500},"ready_in":0,"expires_in_ms":20000}`,
        `{"type":"estimate","order":"soup","arrives_in":180}`,
        `{"type":"confirmed","order":"soup","courier":"ann"}`,
        `{"type":"assigned","order":"soup","courier":"ann"}`,
      ]
  })
}

// The first round holds north's cake, and lends south's Ann to soup. Returns when they were sent.
fn lend_ann_to_soup() -> scenarios.Checkpoint {
  start = checkpoint()
  _ = send("south", available("ann", 0))
  _ = send_each("north", [booked("cake", 1200), order("soup", 0)])
  heard = listen_until(start, 2)
  expect heard[1..] == [estimate("soup", 100), offer("soup", 0, "ann")]
  expect_estimate(heard[..1], "cake", 1300)
  start
}

test "a lent courier who refuses goes back to the held order" with scenarios {
  with_server(() => {
    start = lend_ann_to_soup()
    expect listen_until(start, 5) == [estimate("cake", none)]
    expect send("south", refuse("soup", "ann")) == [withdrawn("soup", "ann", :refused)]

    // The third round is at second 6.
    expect listen_until(start, 7) == [estimate("cake", 1300 - 6), estimate("soup", none)]
  })
}

test "a lent courier can be picked for the held order only once it's nearly ready" with scenarios {
  with_server(() => {
    start = lend_ann_to_soup()
    expect listen_until(start, 3) == []
    would_stand = "the courier would stand at the kitchen for longer than the order's slack"
    expect send("north", pick("cake", "ann")) == [not_picked("cake", "ann", would_stand)]
    expect send("south", :status) == [status(2, 1, offers: 1)]
    expect send_each("north", [ready("cake", 60), pick("cake", "ann")]) == [picked("cake", "ann")]
    expect receive("south") == [withdrawn("soup", "ann", :overruled), offer("cake", 0, "ann", 60)]
  })
}

test "a bad setting is named, and the server exits with 2 without listening" with scenarios {
  scenarios.run(main, autostart: false, () => {
    (arguments, setting) = each(
      ("{settings.join(" ")} --round-interval 0s", "--round-interval"),
      ("{settings.join(" ")} --offer-timeout 0s", "--offer-timeout"),
      (settings[1..].join(" "), "TOKENS"),
    )
    ending = scenarios.run_command(arguments)
    expect ending.exit_code == 2 and ending.stdout == ""
    expect ending.stderr.contains(setting)
  })
}
