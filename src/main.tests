// The settings, and the limits that main gives the listener and the hub. The rest of the tests of
// the whole server are in scenes/.
import server/listener
import server/scenarios { close, wait, write_bytes, write_bytes_until }
import ./fixtures { available, estimate, goodbye, offer, order, status, withdrawn }
import ./scenes/support {
  hello, offer_soup_to_ann, receive, send, send_text, settings, sign_in, to_messages, with_server,
}

fn main_with_small_outboxes() -> u8 {
  serve(hub.new(outbox_room: 2)) catch _ { return 1 }
  0
}

fn main_with_two_connections() -> u8 {
  serve(hub.new(), listener.Options { ..talk.options, max_connections: 2 }) catch _ { return 1 }
  0
}

test "README.md's example, as it is on the wire" with scenarios {
  with_server(() => {
    requests = [
      `{"type":"available","courier":"ann","at":{"x":400,"y":0}}`,
      `{"type":"order","order":"soup","kitchen":{"x":0,"y":0},"customer":{"x":0,"y":500},"ready_in":0}`,
    ]
    expect send_text("north", requests.join("\n") + "\n") == ""
    wait(2s)
    expect send_text("north", `{"type":"accept","order":"soup","courier":"ann"}` + "\n").lines()
      == [
        `{"type":"offer","order":"soup","courier":"ann","kitchen":{"x":0,"y":0},"customer":{"x":0,"y":500},"ready_in":0,"expires_in_ms":20000}`,
        `{"type":"estimate","order":"soup","arrives_in":180}`,
        `{"type":"confirmed","order":"soup","courier":"ann"}`,
        `{"type":"assigned","order":"soup","courier":"ann"}`,
      ]
  })
}

// ## Settings

test "flags set when rounds are held and when offers expire" with scenarios {
  with_server(flags: ["--round-interval", "10s", "--offer-timeout", "3s"], () => {
    _ = send("south", available("ann", 100))
    _ = send("north", order("soup", 0))
    wait(8s)
    expect receive("south") == []
    wait(2s)
    expect receive("south") is [:offer(offered)] and offered.expires_in_ms == 3000
    wait(1s)
    expect receive("south") == []

    // This doesn't wait for the next round.
    wait(2s)
    expect receive("south") == [withdrawn("soup", "ann", :expired)]
  })
}

test "a bad setting is named, and the server exits with 2 without listening" with scenarios {
  scenarios.run(main, autostart: false, () => {
    (arguments, setting) = each(
      ("{settings.join(" ")} --round-interval 0s", "--round-interval"),
      ("{settings.join(" ")} --offer-timeout 0s", "--offer-timeout"),
      (settings[1..].join(" "), "TOKENS"),
    )
    ending = scenarios.run_command(arguments)
    expect ending.exit_code == 2 and ending.stdout == ""
    expect ending.stderr.contains(setting)
  })
}

// ## Limits

test "a gateway whose outbox overflows gets what fitted, and is told" with scenarios {
  scenarios.run(main_with_small_outboxes, settings: settings, () => {
    for gateway in ["north", "west", "south"] { sign_in(gateway) }
    for (gateway, id, x) in [("north", "soup", 0), ("north", "pie", 1000), ("west", "tea", 2000)] {
      _ = send(gateway, order(id, x))
      _ = send("south", available("near {id}", x))
    }

    wait(2s)
    reply = write_bytes("south", "", 5s)
    expect to_messages(reply.bytes().utf8_lossy())
      == [offer("soup", 0, "near soup"), offer("pie", 1000, "near pie"), goodbye(:too_far_behind)]
    expect reply.is_closed()

    // North's outbox was just full, which is allowed.
    expect receive("north") == [estimate("soup", 100), estimate("pie", 100)]
    expect send("north", :status) == [status(3, 0)]
  })
}

test "a gateway that finds the server full is told to try later" with scenarios {
  scenarios.run(main_with_two_connections, settings: settings, () => {
    sign_in("north")
    sign_in("south")
    reply = write_bytes_until("west", "{hello}\n", 10s, _ => false)
    expect reply.bytes().utf8_lossy() == `{"type":"goodbye","reason":"try_later"}` + "\n"
    expect reply.is_closed()

    // The others are still served, and there's room once one of them leaves.
    offer_soup_to_ann()
    close("north")
    wait(1s)
    sign_in("west")
  })
}
