// Signing in, bad lines, and the ways in which a gateway is cut off.
import json
import server/scenarios { wait, write_bytes }
import /src/fixtures { available, cancel, goodbye, order, status, unassigned, withdrawn }
import ./support {
  offer_soup_to_ann, receive, send, send_each, send_text, to_messages, with_server,
}

// ## Signing in

test "a stranger is turned away, and changes nothing" with scenarios {
  with_server(() => {
    first_line = each(`{"type":"hello","token":"guess"}`, `{"type":"status"}`, "")
    reply = write_bytes("stranger", "{first_line}\n{json.encode(available("ann", 0))}\n", 1s)
    expect to_messages(reply.bytes().utf8_lossy()) == [goodbye(:unauthorized)]
    expect reply.is_closed()
    expect send("north", :status) == [status(0, 0)]
  })
}

test "a near guess tells a stranger nothing of the token or the orders" with scenarios {
  with_server(() => {
    offer_soup_to_ann()
    guess = each("0123456789abcde", "0123456789abcdee", "0123456789abcdef0", "gateway", "")
    reply = send_text(
      "stranger",
      "\{\"type\":\"hello\",\"token\":\"{guess}\"}\n{json.encode(cancel("soup"))}\n",
    )
    expect reply == `{"type":"goodbye","reason":"unauthorized"}` + "\n"
    expect send("north", :status) == [status(1, 1, offers: 1)]
  })
}

test "gateways share their couriers, and each counts once" with scenarios {
  with_server(() => {
    expect send("north", available("ann", 0)) == []
    expect send("north", available("ann", 10)) == []
    expect send("south", available("bo", 0)) == []
    expect send("south", :status) == [status(0, 2)]
  })
}

// ## Bad lines

test "a place off the map is refused, and the connection carries on" with scenarios {
  with_server(() => {
    expect send_text(
      "north",
      `{"type":"available","courier":"ann","at":{"x":1000001,"y":0}}` + "\n",
    ) == `{"type":"invalid","detail":"\"at.x\": must be -1000000 to 1000000"}` + "\n"
    expect send("north", :status) == [status(0, 0)]
  })
}

test "the answer to a bad order names it" with scenarios {
  with_server(() => {
    expect to_messages(send_text("north", `{"type":"order","order":"soup"}` + "\n"))
        is [:invalid(invalid)]
      and invalid.order == "soup"
  })
}

test "a slack of over 1,200 s makes an order invalid" with scenarios {
  with_server(() => {
    line = json.encode(order("soup", 0, slack: 1200)).replace("1200", "1201")
    expect to_messages(send_text("north", "{line}\n")) is [:invalid(invalid)]
      and invalid.order == "soup"
    expect send("north", :status) == [status(0, 0)]
  })
}

test "a line may have 4,096 bytes, and no more" with scenarios {
  with_server(() => {
    line = `{"type":"status"}`
    expect to_messages(send_text("north", line.pad_end(4096) + "\n")) == [status(0, 0)]
    expect to_messages(send_text("north", line.pad_end(4097) + "\n")) == [goodbye(:line_too_long)]
  })
}

// ## Being cut off

test "a gateway is told why it's cut off" with scenarios {
  with_server(() => {
    expect to_messages(send_text("north", "x".repeat(5000))) == [goodbye(:line_too_long)]
    wait(61s)
    expect receive("south") == [goodbye(:idle)]
  })
}

test "a gateway that's cut off hears the end of each of its calls and offers" with scenarios {
  with_server(() => {
    offer_soup_to_ann()
    ids = List.filled_by(150, n => "{n}")
    _ = send_each("south", ids.map(id => order(id, 0)))
    expect to_messages(send_text("south", "x".repeat(5000)))
      == [withdrawn("soup", "ann", :disconnected)]
        + ids.map(id => unassigned(id, :disconnected))
        + [goodbye(:line_too_long)]
  })
}

test "a gateway that stops reading delays nobody else, and is cut off" with scenarios {
  with_server(() => {
    for gateway in ["north", "south"] {
      requests = List.filled_by(600, n => if gateway == "north" {
        order("{n}", 0)
      } else {
        available("{n}", 0)
      })

      _ = send_each(gateway, requests)
    }

    // South never reads its offers, which are more than its socket holds.
    wait(3s)
    expect receive("north").size == 600
    expect send("north", cancel("0")) == [unassigned("0", :canceled)]
    wait(40s)
    expect send("north", :status).last() is some(:status(now)) and now.couriers == 600
    wait(25s)
    expect send("north", :status).last() == status(599, 0)
  })
}
