// However a connection ends, and wherever a shutdown falls, nothing that was decided goes unsaid.
import json
import tasks
import server/scenarios { checkpoint, send_sigterm, wait, write_bytes }
import /src/city { Coordinate }
import /src/fixtures {
  accept, assigned, available, cancel, confirmed, goodbye, offer, order, status, unassigned,
  withdrawn,
}
import /src/protocol { Message, Parting, Request }
import ./support {
  hear_out, offer_soup_to_ann, receive, send, send_each, send_text, to_text, with_server,
}

const socket_size = 65_536  // How much a simulated gateway can leave unread before a send waits.

// Each of these calls and offers is finished once, and so is each offer that's made meanwhile.
fn expect_no_loose_ends(heard: [Message], calls: [Text], offers: [Text], parting: Parting) {
  var open_calls = Set.of(calls), open_offers = Set.of(offers)
  for message in heard {
    match message {
      :offer(offered) => expect open_offers.add(offered.order)
      :withdrawn(end) => expect open_offers.swap_remove(end.order)
      :confirmed(end) => expect open_offers.swap_remove(end.order)
      :unassigned(end) => expect open_calls.swap_remove(end.order)
      :assigned(end) => expect open_calls.swap_remove(end.order)
      else => {}
    }
  }

  expect open_calls.is_empty() and open_offers.is_empty()
  expect heard.last() == goodbye(parting)
}

// North holds three calls and south their offers, and south has accepted soup. It has left just
// enough replies unread that its `confirmed` is stuck partway into its socket.
// Returns those replies.
fn stall_while_confirming() -> List<Message> {
  _ = send_each("north", [order("pie", 0), order("tea", 0), order("soup", 0)])
  _ = send_each("south", [available("bo", 0), available("cy", 0), available("ann", 0)])
  wait(2s)
  expect receive("south") == [offer("pie", 0, "bo"), offer("tea", 0, "cy"), offer("soup", 0, "ann")]
  _ = receive("north")

  reply = status(3, 3, offers: 3)
  count = socket_size / protocol.to_line(reply).size
  requests = List.filled(count, Request.status) + [accept("soup", "ann")]
  _ = write_bytes("south", to_text(requests), 0s)
  expect receive("north") == [assigned("soup", "ann")]
  List.filled(count, reply)
}

// Shuts the server down, and returns what north and south hear. South only reads after a pause. A
// connection that's still sending is canceled at 3.4 s, so with the longer pause the cancel lands
// in the middle of a send in every run.
fn shut_down_with_south_stalled() -> (List<Message>, List<Message>) {
  pause = each(100ms, 4s)
  since = checkpoint()
  (north, south, elapsed_ms) = tasks.all(
    () => hear_out("north", ""),
    () => {
      wait(pause)
      hear_out("south", "")
    },
    () => {
      send_sigterm()
      checkpoint().at - since.at
    },
  )

  expect elapsed_ms >= min(pause, 3s).ms()  // Otherwise no send was stuck.
  (north, south)
}

// ## Last messages

test "a shutdown finishes every call and offer, without delay" with scenarios {
  with_server(() => {
    offer_soup_to_ann()
    since = checkpoint()
    send_sigterm()
    expect since.exit_codes() == [0]
    expect checkpoint().at - since.at < 1000

    expect receive("north") == [unassigned("soup", :disconnected), goodbye(:shutting_down)]
    expect receive("south") == [withdrawn("soup", "ann", :disconnected), goodbye(:shutting_down)]
  })
}

test "a shutdown finishes more calls than one write holds" with scenarios {
  with_server(() => {
    ids = List.filled_by(101, n => "{n}")
    _ = send_each("north", ids.map(id => order(id, 0)))
    send_sigterm()
    expect receive("north")
      == ids.map(id => unassigned(id, :disconnected)) + [goodbye(:shutting_down)]
  })
}

// The most here is more than a socket holds, so the server has to wait for the gateway to read.
test "however a connection ends, it hears the end of all that it holds" with scenarios {
  with_server(() => {
    ids = List.filled_by(each(1, 101, 450), n => n.zero_pad(64))
    (caller, fleet) = each(("north", "south"), ("south", "north"), ("north", "north"))
    (parting, last_text) = each(
      (Parting.shutting_down, ""),
      (Parting.shutting_down, "half a line"),
      (Parting.idle, ""),
      (Parting.line_too_long, "x".repeat(5000)[..]),
    )

    _ = send_each(caller, ids.map(id => order(id, 0)))
    _ = send_each(fleet, ids.map(id => available(id, 0)))
    wait(2s)
    expect receive(fleet).count(message => message is :offer(_)) == ids.size

    (north, south, _) = tasks.all(
      () => hear_out("north", last_text),
      () => hear_out("south", last_text),
      () => if parting is :shutting_down {
        wait(100ms)
        send_sigterm()
      },
    )

    for (gateway, heard) in [("north", north), ("south", south)] {
      calls = if gateway == caller { ids[..] } else { [] }
      offers = if gateway == fleet { ids[..] } else { [] }
      expect_no_loose_ends(heard, calls, offers, parting)
    }
  })
}

// ## Races

test "an acceptance races a shutdown, and both sides are told the same" with scenarios {
  with_server(() => {
    offer_soup_to_ann()
    (answer, _) = simulate(
      only: [],
      () => tasks.all(() => send("south", accept("soup", "ann")), () => send_sigterm()),
    )
    is_assigned = receive("north")[0] == assigned("soup", "ann")
    expect answer[0]
      == if is_assigned {
        confirmed("soup", "ann")
      } else {
        withdrawn("soup", "ann", :disconnected)
      }
  })
}

// The requests come all at once, and may end in half a line, so that replies are held back.
test "wherever a shutdown falls among requests, nothing that was decided goes unsaid"
    with scenarios {
  with_server(() => {
    ids: List<Text> = ["soup", "pie", "tea"]
    _ = send_each("north", List.filled_by(3, n => order(ids[n], Coordinate(1000 * n))))
    _ = send_each("south", List.filled_by(3, n => available(ids[n], Coordinate(1000 * n))))
    wait(2s)
    expect receive("south").size == 3

    text = ids[..each(1, 3)].map(id => "{json.encode(accept(id, id))}\n").join("")
      + each("", "half a line")
    (north, south, _) = simulate(
      only: [],
      () => tasks.all(
        () => hear_out("north", ""),
        () => hear_out("south", text),
        () => send_sigterm(),
      ),
    )
    expect_no_loose_ends(north, ids, [], :shutting_down)
    expect_no_loose_ends(south, [], ids, :shutting_down)
    for id in ids {
      expect north.has(assigned(id, id)) == south.has(confirmed(id, id))
    }
  })
}

// ## Slow readers

test "a gateway that doesn't read its last messages holds up a shutdown for just 5 s"
    with scenarios {
  with_server(() => {
    _ = send_each("north", List.filled_by(2_000, n => order(n.zero_pad(64), 0)))
    since = checkpoint()
    send_sigterm()
    expect since.exit_codes() == [0]
    expect checkpoint().at - since.at < 5500
  })
}

test "a shutdown that lands while `confirmed` is being sent loses nothing" with scenarios {
  with_server(() => {
    unread = stall_while_confirming()
    (north, south) = shut_down_with_south_stalled()
    expect north == [
      unassigned("pie", :disconnected),
      unassigned("tea", :disconnected),
      goodbye(:shutting_down),
    ]
    expect south.size == unread.size + 4 and south[..unread.size] == unread
    expect south.last_items(4) == [
      confirmed("soup", "ann"),
      withdrawn("pie", "bo", :disconnected),
      withdrawn("tea", "cy", :disconnected),
      goodbye(:shutting_down),
    ]
  })
}

test "a shutdown that lands while `invalid` is being sent loses nothing" with scenarios {
  with_server(() => {
    offer_soup_to_ann()
    reply_size = send_text("south", "nonsense\n").size
    _ = write_bytes("south", "nonsense\n".repeat(socket_size / reply_size + 1), 0s)
    wait(100ms)
    (_, south) = shut_down_with_south_stalled()
    expect_no_loose_ends(south, [], ["soup"], :shutting_down)
  })
}

// These are more than a socket holds. South is sent them before the shutdown if they're canceled,
// and otherwise as its last messages.
test "a gateway that's slow to read at a shutdown still hears every call end" with scenarios {
  with_server(() => {
    ids = List.filled_by(1_000, n => n.zero_pad(64))
    _ = send_each("south", ids.map(id => order(id, 0)))
    _ = send_each("north", ids[..each(0, 1_000)].map(id => cancel(id)))
    (_, south) = shut_down_with_south_stalled()
    expect_no_loose_ends(south, ids, [], :shutting_down)
  })
}
