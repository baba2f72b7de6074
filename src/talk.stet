// Handles one gateway's connection: it reads each line, parses it, and sends what's due.
import net
import tasks
import server/listener
import ./hub { Hub }
import ./protocol { Invalid }

const max_line_size = 4096

pub const options: listener.Options = listener.Options {
  shutdown_timeout: 4s,
  files_per_connection: 0,
  limits: tasks.Limits { cpu: :per_slice(10s), memory: (1 << 20) + 16 * max_line_size },
}

pub fn handle_connection(edit connection: listener.Connection) {
  loop {
    connection.mark_idle()
    line = connection.read_line(max_line_size)
    request = protocol.parse(line) catch e {
      return connection.send(protocol.to_line(:invalid(Invalid { detail: "{e}" })))
    }

    if Hub.handle(request) is some(reply) { connection.send(protocol.to_line(reply)) }
  }
}

pub fn send_goodbye(_socket: net.Conn, _reason: listener.EndReason) {}
