// Handles one gateway's connection: it reads each line, parses it, and sends what's due.
import net
import tasks
import server/auth_throttle
import server/config
import server/listener
import ./hub { Hub }
import ./protocol { GatewayId, Goodbye, Invalid, Message, Parting }

const max_line_size = 4096

pub const options: listener.Options = listener.Options {
  shutdown_timeout: 4s,
  files_per_connection: 0,
  // A connection holds a whole outbox while it sends it.
  limits: tasks.Limits { cpu: :per_slice(10s), memory: 64 << 20 },
}

pub fn handle_connection(
  edit connection: listener.Connection,
  tokens: config.Tokens,
  offer_timeout: Duration,
) {
  // Nobody reaches the orders or the couriers without a valid token.
  claim before serve_gateway { auth_throttle.verify_token_text returned :valid(_) }
  claim before Hub.handle { auth_throttle.verify_token_text returned :valid(_) }

  // A plain send that a shutdown cut short would reset the connection, with messages still due.
  claim never uses listener.Connection.send except [send_all]

  connection.mark_idle()
  token = protocol.parse_token(connection.read_line(max_line_size))
    else return send_all(edit connection, [goodbye(:unauthorized)])

  match auth_throttle.verify_token_text(connection.socket, token, tokens) {
    :valid(_) => serve_gateway(edit connection, offer_timeout)
    :invalid => send_all(edit connection, [goodbye(:unauthorized)])
    :try_later => send_all(edit connection, [goodbye(:try_later)])
  }
}

// However the connection ends, even in a panic, this is dropped and the gateway leaves.
unique type Membership { gateway: GatewayId } cleanup Hub.leave(gateway)

fn serve_gateway(edit connection: listener.Connection, offer_timeout: Duration) {
  membership = Membership { gateway: Hub.join() }
  send_all(edit connection, [:welcome])
  exchange_messages(edit connection, membership.gateway, offer_timeout) catch reason {
    // Whatever was decided up to now is still sent, as the other side has been told it.
    last_messages = Hub.leave(membership.gateway)
    if reason is not :aborted {
      send_all(edit connection, last_messages)
      connection.mark_idle()
    }

    fail reason
  }
}

// A shutdown may cancel a connection at any moment, though it has messages due that the other side
// has been told. As a cleanup, sending them goes on for up to 5 s more.
fn send_all(edit connection: listener.Connection, messages: [Message]) {
  as_cleanup(() => {
    // Batches save writes, and keep a full outbox from being held again as text.
    for batch in messages.chunks(100) { connection.send(batch.map(protocol.to_line).join("")) }
    connection.flush()  // The next read would do this too, but not as a cleanup.
  })
}

spec fn has_lost_messages() -> Bool {
  any Hub.take_outbox(_) returned taken { taken is some(outbox) and outbox.has_overflowed }
}

fn exchange_messages(
  edit connection: listener.Connection,
  gateway: GatewayId,
  offer_timeout: Duration,
) {
  // A gateway that has lost a message isn't served any further, and is told why.
  claim before Hub.take_outbox { not has_lost_messages() }
  claim before Hub.handle { not has_lost_messages() }
  claim if succeeds { goodbye(:too_far_behind) called }

  loop {
    outbox = Hub.take_outbox(gateway) else panic("a gateway has an outbox until it leaves")
    send_all(edit connection, outbox.messages)
    if outbox.has_overflowed { return send_all(edit connection, [goodbye(:too_far_behind)]) }

    connection.mark_idle()
    line = connection.read_line_or(
      max_line_size,
      hub.doorbell(gateway),
      () => Hub.has_messages(gateway),
    ) else continue

    // One bad line doesn't close the connection, which carries many other customers' calls.
    request = protocol.parse(line) catch e {
      send_all(edit connection, [:invalid(Invalid.of(line, e))])
      continue
    }

    Hub.handle(gateway, request, offer_timeout)
  }
}

fn goodbye(reason: Parting) -> Message { :goodbye(Goodbye { reason }) }

// The listener calls this whenever a connection ends, unless handle_connection returned normally.
pub fn send_goodbye(socket: net.Conn, reason: listener.EndReason) {
  parting: Parting = match reason {
    :full => :try_later
    :idle => :idle
    :too_long => :line_too_long
    :draining => :shutting_down
    :stopped(_) | :closed | :aborted => return
  }

  _ = Net.write(socket, protocol.to_line(goodbye(parting)))
}
