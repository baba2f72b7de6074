// The settings, and the limits that main gives the listener and the hub. The rest of the tests of
// the whole server are in scenes/.
import tasks
import server/listener
import server/scenarios { close, wait, write_bytes, write_bytes_until }
import ./fixtures {
  accept, assigned, available, confirmed, estimate, goodbye, no_such_offer, not_picked, offer,
  order, pick, picked, refuse, status, withdrawn,
}
import ./protocol { Request }
import ./scenes/support {
  hello, listen_until, offer_soup_to_ann, receive, send, send_each, send_text, settings, sign_in,
  to_messages, with_server,
}

test "flags set when rounds are held and when offers expire" with scenarios {
  with_server(flags: ["--round-interval", "10s", "--offer-timeout", "3s"], () => {
    _ = send("south", available("ann", 100))
    _ = send("north", order("soup", 0))
    wait(8s)
    expect receive("south") == []
    wait(2s)
    expect receive("south") is [:offer(job)] and job.expires_in_ms == 3000
    wait(1s)
    expect receive("south") == []

    // This doesn't wait for the next round.
    wait(2s)
    expect receive("south") == [withdrawn("soup", "ann", :expired)]
  })
}

// South reports Bo, who is too far away for a round to prefer him to Ann. West, which holds
// nothing, signs in to play the dispatcher.
fn add_bo_and_a_dispatcher() {
  expect send("south", available("bo", 2000)) == []
  sign_in("west")
}

// North sends these orders and reports both couriers, so that it hears all messages in their order.
fn send_with_ann_and_bo(orders: [Request]) {
  expect send_each("north", orders + [available("ann", 500), available("bo", 2000)]) == []
}

test "a picked courier is offered the order at once, whatever the cost" with scenarios {
  with_server(() => {
    send_with_ann_and_bo([order("soup", 0)])
    expect send("south", pick("soup", "bo")) == [picked("soup", "bo")]
    expect receive("north") == [offer("soup", 0, "bo")]
    wait(2s)
    expect receive("north") == [estimate("soup", 500)]
    expect send("north", accept("soup", "bo")) == [confirmed("soup", "bo"), assigned("soup", "bo")]
    expect receive("south") == []
  })
}

test "a pick overrules an offer, which is no refusal" with scenarios {
  with_server(() => {
    add_bo_and_a_dispatcher()
    offer_soup_to_ann()
    expect send("west", pick("soup", "bo")) == [picked("soup", "bo")]
    expect receive("south") == [withdrawn("soup", "ann", :overruled), offer("soup", 0, "bo")]
    expect send("south", accept("soup", "ann")) == [no_such_offer("soup", "ann")]
    expect send("south", refuse("soup", "bo")) == [withdrawn("soup", "bo", :refused)]
    wait(2s)
    expect receive("south") == [offer("soup", 0, "ann")]
    expect receive("north") == []
  })
}

test "a pick overrules two offers, and their losers are in the next round" with scenarios {
  with_server(() => {
    send_with_ann_and_bo([order("soup", 0), order("pie", 0)])
    wait(2s)
    expect receive("north") == [
      offer("soup", 0, "ann"),
      offer("pie", 0, "bo"),
      estimate("soup", 200),
      estimate("pie", 500),
    ]
    expect send("south", pick("soup", "bo")) == [picked("soup", "bo")]
    expect receive("north") == [
      withdrawn("soup", "ann", :overruled),
      withdrawn("pie", "bo", :overruled),
      offer("soup", 0, "bo"),
    ]
    expect send("south", :status) == [status(2, 2, offers: 1)]
    wait(2s)
    expect receive("north") == [offer("pie", 0, "ann"), estimate("soup", 500), estimate("pie", 200)]
  })
}

test "a pick races an acceptance, and the courier has the job or loses the offer" with scenarios {
  with_server(() => {
    add_bo_and_a_dispatcher()
    offer_soup_to_ann()
    (dispatcher, couriers) = simulate(
      only: [],
      () => tasks.all(
        () => send("west", pick("soup", "bo")),
        () => send("south", accept("soup", "ann")),
      ),
    )
    if dispatcher == [picked("soup", "bo")] {
      expect couriers == [
        withdrawn("soup", "ann", :overruled),
        offer("soup", 0, "bo"),
        no_such_offer("soup", "ann"),
      ]
      expect receive("north") == []
      expect send("west", :status) == [status(1, 2, offers: 1)]
    } else {
      expect dispatcher == [not_picked("soup", "bo", "the order has been assigned")]
      expect couriers == [confirmed("soup", "ann")]
      expect receive("north") == [assigned("soup", "ann")]
      expect send("west", :status) == [status(0, 1)]
    }
  })
}

test "two dispatchers pick at once, and the later one stands" with scenarios {
  with_server(() => {
    sign_in("west")
    send_with_ann_and_bo([order("soup", 0)])
    replies = simulate(
      only: [],
      () => tasks.all(
        () => send("south", pick("soup", "ann")),
        () => send("west", pick("soup", "bo")),
      ),
    )
    expect replies.0 == [picked("soup", "ann")] and replies.1 == [picked("soup", "bo")]
    heard = receive("north")
    (first, last) = if heard[0] == offer("soup", 0, "ann") { ("ann", "bo") } else { ("bo", "ann") }
    expect heard
      == [offer("soup", 0, first), withdrawn("soup", first, :overruled), offer("soup", 0, last)]
  })
}

test "a picked courier has the time to answer that the flag sets" with scenarios {
  with_server(flags: ["--offer-timeout", "3s"], () => {
    send_with_ann_and_bo([order("soup", 0)])
    expect send("north", pick("soup", "bo")) is [:offer(job), :picked(_)]
      and job.expires_in_ms == 3000
    wait(2.5s)
    expect receive("north") == [estimate("soup", 500)]
    wait(800ms)
    expect receive("north") == [withdrawn("soup", "bo", :expired)]
  })
}

test "a pick of the courier who is deciding gives them no more time" with scenarios {
  with_server(() => {
    add_bo_and_a_dispatcher()
    start = offer_soup_to_ann()
    expect listen_until(start, 15) == [estimate("soup", 200)]
    expect send("west", pick("soup", "ann")) == [picked("soup", "ann")]
    expect listen_until(start, 21) == []
    wait(2s)
    expect receive("south").first() == withdrawn("soup", "ann", :expired)
  })
}

test "a pick that can't be done says why, and leaves the offer alone" with scenarios {
  with_server(() => {
    add_bo_and_a_dispatcher()
    offer_soup_to_ann()
    expect send("west", pick("soup", "cy"))
      == [not_picked("soup", "cy", "the courier isn't reported as available")]
    expect send("south", accept("soup", "ann")) == [confirmed("soup", "ann")]
    expect receive("north") == [assigned("soup", "ann")]
    expect send("west", pick("soup", "bo"))
      == [not_picked("soup", "bo", "the order has been assigned")]

    expect send("north", order("pie", 0)) == []
    expect send("west", pick("pie", "ann"))
      == [not_picked("pie", "ann", "the courier is out on a job")]
    expect to_messages(send_text("west", `{"type":"pick","order":"pie"}` + "\n"))
        is [:invalid(invalid)]
      and invalid.order == "pie"
  })
}

test "once an order's timeout is up, its last offer can't be overruled" with scenarios {
  with_server(() => {
    add_bo_and_a_dispatcher()
    start = offer_soup_to_ann(timeout: 10)
    expect listen_until(start, 15) == [estimate("soup", 200)]
    expect send("west", pick("soup", "bo"))
      == [not_picked("soup", "bo", "the order's timeout is up")]
    expect listen_until(start, 16) == []
    expect send("south", accept("soup", "ann")) == [confirmed("soup", "ann")]
    expect receive("north") == [assigned("soup", "ann")]
  })
}

fn main_with_small_outboxes() -> u8 {
  serve(hub.new(outbox_room: 2)) catch _ { return 1 }
  0
}

test "a gateway whose outbox overflows gets what fitted, and is told" with scenarios {
  scenarios.run(main_with_small_outboxes, settings: settings, () => {
    for gateway in ["north", "west", "south"] { sign_in(gateway) }
    for (gateway, id, x) in [("north", "soup", 0), ("north", "pie", 1000), ("west", "tea", 2000)] {
      _ = send(gateway, order(id, x))
      _ = send("south", available("near {id}", x))
    }

    wait(2s)
    reply = write_bytes("south", "", 5s)
    expect to_messages(reply.bytes().utf8_lossy())
      == [offer("soup", 0, "near soup"), offer("pie", 1000, "near pie"), goodbye(:too_far_behind)]
    expect reply.is_closed()

    // North's outbox was just full, which is allowed.
    expect receive("north") == [estimate("soup", 100), estimate("pie", 100)]
    expect send("north", :status) == [status(3, 0)]
  })
}

fn main_with_two_connections() -> u8 {
  serve(hub.new(), listener.Options { ..talk.options, max_connections: 2 }) catch _ { return 1 }
  0
}

test "a gateway that finds the server full is told to try later" with scenarios {
  scenarios.run(main_with_two_connections, settings: settings, () => {
    sign_in("north")
    sign_in("south")
    reply = write_bytes_until("west", "{hello}\n", 10s, _ => false)
    expect reply.bytes().utf8_lossy() == `{"type":"goodbye","reason":"try_later"}` + "\n"
    expect reply.is_closed()

    // The others are still served, and there's room once one of them leaves.
    offer_soup_to_ann()
    close("north")
    wait(1s)
    sign_in("west")
  })
}

test "README.md's example, as it is on the wire" with scenarios {
  with_server(() => {
    requests = [
      `{"type":"available","courier":"ann","at":{"x":400,"y":0}}`,
      `{"type":"order","order":"soup","kitchen":{"x":0,"y":0},"customer":{"x":0,"y":500},"ready_in":0}`,
    ]
    expect send_text("north", requests.join("\n") + "\n") == ""
    wait(2s)
    expect send_text("north", `{"type":"accept","order":"soup","courier":"ann"}` + "\n").lines()
      == [
        `{"type":"offer","order":"soup","courier":"ann","kitchen":{"x":0,"y":0},"customer":{"x":0,"y":500},"ready_in":0,"expires_in_ms":20000}`,
        `{"type":"estimate","order":"soup","arrives_in":180}`,
        `{"type":"confirmed","order":"soup","courier":"ann"}`,
        `{"type":"assigned","order":"soup","courier":"ann"}`,
      ]
  })
}

test "a bad setting is named, and the server exits with 2 without listening" with scenarios {
  scenarios.run(main, autostart: false, () => {
    (arguments, setting) = each(
      ("{settings.join(" ")} --round-interval 0s", "--round-interval"),
      ("{settings.join(" ")} --offer-timeout 0s", "--offer-timeout"),
      (settings[1..].join(" "), "TOKENS"),
    )
    ending = scenarios.run_command(arguments)
    expect ending.exit_code == 2 and ending.stdout == ""
    expect ending.stderr.contains(setting)
  })
}
