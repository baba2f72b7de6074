// How a call ends, how long its order is remembered, and what its id stands for.
import json
import server/scenarios { checkpoint, close, wait, write_bytes }
import /src/city { Point }
import /src/fixtures {
  assigned, available, cancel, estimate, id_in_use, no_such_order, offer, order, ready, status,
  unassigned,
}
import /src/protocol { Message, OrderCall, Seconds, Slack }
import ./support {
  come_back_after, listen_until, receive, send, send_ann_out_with_soup, send_each, sign_in,
  to_messages, with_server,
}

const distant_soup: OrderCall = OrderCall {
  ..fixtures.call("soup", 0),
  kitchen: fixtures.east(9000),
}

// North's soup is assigned, is canceled, times out or is dropped. Returns its outcome, if any.
fn close_soup_in_each_way() -> Message? {
  match each(0..4) {
    0 => {
      send_ann_out_with_soup()
      assigned("soup", "ann")
    }
    1 => {
      _ = send_each("north", [order("soup", 0), cancel("soup")])
      unassigned("soup", :canceled)
    }
    2 => {
      _ = send("north", order("soup", 0, timeout: 0, slack: 120))
      wait(1s)
      unassigned("soup", :timed_out)
    }
    else => {
      _ = send("north", order("soup", 0))
      close("north")
      none
    }
  }
}

// ## Cancellations and timeouts

test "a call stays open until it's canceled, from any gateway" with scenarios {
  with_server(() => {
    expect send("north", order("soup", 0)) == []
    expect send("south", :status) == [status(1, 0)]
    expect send("south", cancel("soup")) == [unassigned("soup", :canceled)]
    expect receive("north") == [unassigned("soup", :canceled)]
  })
}

test "a canceled order's hour doesn't wait for its food" with scenarios {
  with_server(() => {
    expect send_each("north", [order("cake", 0, ready_in: 7200, slack: 60), cancel("cake")])
      == [unassigned("cake", :canceled)]
    come_back_after(59m, "north")
    expect send("north", cancel("cake")) == [unassigned("cake", :canceled)]
    come_back_after(3m, "north")
    expect send("north", cancel("cake")) == [no_such_order("cake")]
  })
}

test "a call is finished within half a second of its timeout" with scenarios {
  with_server(() => {
    wait(each(0ms, 400ms, 800ms))
    call = order("soup", 0, timeout: 1)
    reply = write_bytes("north", "{json.encode(call)}\n", 1500ms)
    expect to_messages(reply.bytes().utf8_lossy()) == [unassigned("soup", :timed_out)]
  })
}

test "a call with no courier times out, and is forgotten an hour later" with scenarios {
  with_server(() => {
    _ = send("north", order("soup", 0, timeout: 10))
    wait(9s)
    expect receive("north") == []
    wait(2s)
    expect receive("north") == [unassigned("soup", :timed_out)]
    expect send("north", order("soup", 0)) == [unassigned("soup", :timed_out)]

    wait(62m)
    sign_in("later")
    expect send("later", order("soup", 0)) == []
  })
}

test "with `slack`, a timeout runs from the kitchen's latest time" with scenarios {
  with_server(() => {
    cases: List<(Slack?, Seconds, Int)> = [
      (120, 0, 60),
      (120, 100, 190),
      (none, 0, 60),
      (none, 100, 60),
    ]
    (slack, ready_in, timeout_at) = cases[each(0..cases.size)]
    start = checkpoint()
    soup = order("soup", 0, timeout: 60, slack: slack)
    expect send("north", soup) == []
    expect listen_until(start, 30) == []
    expect send("south", ready("soup", ready_in)) == []
    expect listen_until(start, 40) == []
    expect send("north", soup) == []
    expect listen_until(start, timeout_at - 1) == []
    expect listen_until(start, timeout_at + 1) == [unassigned("soup", :timed_out)]
    expect send("south", ready("soup", 600)) == [unassigned("soup", :timed_out)]
  })
}

// ## Ids

test "an open order's id can't be used for other places" with scenarios {
  with_server(() => {
    expect send("north", order("soup", 0)) == []
    expect send("south", :order(distant_soup)) == [id_in_use("soup")]
    expect receive("north") == []
    next_door = OrderCall { ..fixtures.call("soup", 0), customer: Point { x: 0, y: 600 } }
    expect send("north", :order(next_door)) == [id_in_use("soup")]
    expect send("north", :status) == [status(1, 0)]

    _ = send("south", available("ann", 0))
    wait(2s)
    expect receive("south") == [offer("soup", 0, "ann")]
    expect send("south", order("soup", 0, ready_in: 900)) == []
    expect receive("north") == [estimate("soup", 100), unassigned("soup", :moved)]
  })
}

test "an ended or dropped order's id can't be used for other places, even with no room"
    with scenarios {
  with_server(() => {
    outcome = close_soup_in_each_way()
    others = each(0, 2_000)
    expect send_each("south", List.filled_by(others, n => order("{n}", 0))) == []
    expect send("south", :order(distant_soup)) == [id_in_use("soup")]

    reply = send("south", order("soup", 0))
    if outcome is some(message) {
      expect reply == [message]
    } else if others == 2_000 {
      expect reply == [unassigned("soup", :full)]
    } else {
      expect reply == [] and send("south", :status) == [status(1, 0)]
    }
  })
}

test "an order that's canceled while it's dropped keeps its places and its outcome" with scenarios {
  with_server(() => {
    _ = send("north", order("soup", 0))
    close("north")
    sign_in("north")
    expect send("south", cancel("soup")) == [unassigned("soup", :canceled)]
    expect send("north", :order(distant_soup)) == [id_in_use("soup")]
    expect send("north", ready("soup", 60)) == [unassigned("soup", :canceled)]
    expect send("north", order("soup", 0)) == [unassigned("soup", :canceled)]
  })
}

test "once an order is forgotten, its id can be used for other places" with scenarios {
  with_server(() => {
    _ = close_soup_in_each_way()
    come_back_after(59m, "south")
    expect send("south", :order(distant_soup)) == [id_in_use("soup")]
    come_back_after(3m, "south")
    expect send_each("south", [:order(distant_soup), available("bo", 0)]) == []
    wait(2s)
    expect receive("south") is [:offer(offered), _] and offered.kitchen == distant_soup.kitchen
  })
}
