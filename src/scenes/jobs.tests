// A courier who has accepted is out on a job, until it is delivered or forgotten.
import tasks
import server/scenarios { checkpoint, close, wait }
import /src/fixtures {
  accept, assigned, available, cancel, confirmed, no_such_offer, no_such_order, offer, on_a_job,
  order, ready, status, unavailable, withdrawn,
}
import /src/protocol { Request, Seconds }
import ./support {
  come_back_after, listen_until, offer_soup_to_ann, receive, send, send_ann_out_with_soup,
  send_each, send_text, sign_in, to_messages, with_server,
}

// South's Ann accepts north's cake at second 3, though it has two hours to cook. These requests
// come just before that. Returns when the server began.
fn send_ann_out_for_cake(first: [Request] = []) -> scenarios.Checkpoint {
  start = checkpoint()
  _ = send("south", available("ann", 0))
  _ = send("north", order("cake", 0, ready_in: 7200))
  _ = listen_until(start, 3)
  expect send_each("south", first + [accept("cake", "ann")]).last() == confirmed("cake", "ann")
  expect receive("north").last() == assigned("cake", "ann")
  start
}

fn expect_cake_is_remembered() {
  expect send("north", cancel("cake")) == [assigned("cake", "ann")]
  expect send("south", available("ann", 0)) == [on_a_job("ann", "cake")]
}

fn expect_cake_is_forgotten() {
  expect send("north", cancel("cake")) == [no_such_order("cake")]
  expect send_each("south", [available("ann", 0), :status]) == [status(0, 1)]
}

// ## No second job

test "a repeated `available` doesn't get a busy courier a second job" with scenarios {
  with_server(() => {
    send_ann_out_with_soup()
    _ = send("north", order("pie", 0))
    expect send("south", available("ann", 0)) == [on_a_job("ann", "soup")]
    expect send("south", available("ann", 0, delivered: "tea")) == [on_a_job("ann", "soup")]
    wait(4s)
    expect receive("south") == []
    expect send("south", :status) == [status(1, 0)]

    delivery = available("ann", 0, delivered: "soup")
    expect send("south", delivery) == []
    wait(2s)
    expect receive("south") == [offer("pie", 0, "ann")]
    expect send("south", delivery) == []
    expect send("south", accept("pie", "ann")) == [confirmed("pie", "ann")]
    expect send("south", delivery) == [on_a_job("ann", "pie")]

    nameless = `{"type":"available","courier":"ann","at":{"x":0,"y":0},"delivered":""}`
    expect to_messages(send_text("south", "{nameless}\n")) is [:invalid(_)]
  })
}

test "an acceptance races a repeated `available`, and the courier gets one job" with scenarios {
  with_server(() => {
    offer_soup_to_ann()
    _ = send("north", order("pie", 0))
    (answer, reply) = simulate(
      only: [],
      () => tasks.all(
        () => send("south", accept("soup", "ann")),
        () => send("north", available("ann", 0)),
      ),
    )
    wait(2s)
    if answer == [confirmed("soup", "ann")] {
      expect reply == [assigned("soup", "ann"), on_a_job("ann", "soup")]
      expect send("south", :status) == [status(1, 0)]
    } else {
      expect answer == [withdrawn("soup", "ann", :moved), no_such_offer("soup", "ann")]
      expect send("south", :status) == [status(2, 1, offers: 1)]
    }
  })
}

test "a job outlasts its connection, and doesn't begin again once it's delivered" with scenarios {
  with_server(() => {
    send_ann_out_with_soup()
    expect send("south", unavailable("ann")) == []
    close("south")

    sign_in("west")
    expect send("west", available("ann", 0)) == [on_a_job("ann", "soup")]
    expect send("west", available("ann", 0, delivered: "soup")) == []
    expect send("west", accept("soup", "ann")) == [confirmed("soup", "ann")]
    expect send("west", :status) == [status(0, 1)]
    expect send("west", available("ann", 0)) == []
  })
}

// ## How long a job is remembered

test "a job is forgotten with its own order, and not with an earlier one" with scenarios {
  with_server(() => {
    send_ann_out_with_soup()
    come_back_after(20m, "south")
    expect send("south", available("ann", 0, delivered: "soup")) == []

    come_back_after(10m, "south")
    expect send_each("south", [available("ann", 0), order("pie", 0)]) == []
    wait(2s)
    expect send("south", accept("pie", "ann")).has(confirmed("pie", "ann"))

    come_back_after(35m, "south")
    expect send("south", cancel("soup")) == [no_such_order("soup")]
    expect send("south", available("ann", 0)) == [on_a_job("ann", "pie")]

    come_back_after(30m, "south")
    expect send("south", available("ann", 0)) == []
    expect send("south", :status) == [status(0, 1)]
  })
}

test "a job is remembered for an hour from when its food is ready" with scenarios {
  with_server(() => {
    start = send_ann_out_for_cake()
    late_words: List<Seconds?> = [none, 0, 86_400]
    if late_words[each(0..3)] is some(ready_in) {
      expect send("north", ready("cake", ready_in)) == [assigned("cake", "ann")]
    }

    for minute in [62, 179] {
      expect listen_until(start, 60 * minute) == []
      expect_cake_is_remembered()
    }

    expect listen_until(start, 60 * 182) == []
    expect_cake_is_forgotten()
  })
}

test "a job's hour goes by the kitchen's last word before the acceptance" with scenarios {
  with_server(() => {
    minutes = each(0, 150)
    start = send_ann_out_for_cake(first: [ready("cake", Seconds(60 * minutes))])
    expect listen_until(start, 60 * (minutes + 59)) == []
    expect_cake_is_remembered()
    expect listen_until(start, 60 * (minutes + 62)) == []
    expect_cake_is_forgotten()
  })
}
