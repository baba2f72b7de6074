// What the scripts use to run the built server, and to play a gateway. They write and read JSON
// with the server's own types, whose names on the wire are checked in src/protocol.tests.
import exec
import json
import net
import settings
import server/listener
import /src/protocol { Message, Request, Status }

const token = "0123456789abcdef"

pub type Server { process: exec.Child, port: net.Port }

// Returns once it's listening.
pub fn Server.start(flags: [Text] = []) -> Server {
  program = Env.get("PROGRAM") else panic("PROGRAM isn't set")
  port = settings.port("PORT") else panic("PORT isn't set")
  command = exec.any_program(program, flags + ["--listen", "127.0.0.1:{port}"])
  start = exec.Start {
    output: :pipe,
    error: :inherit,
    env: [exec.Variable { name: "TOKENS", value: "test:{token}" }],
  }

  :started(process) = exec.start(command, start) else panic("the server didn't start")
  if Exec.stream(process, :output)?.next() is none { panic("the server didn't start") }
  Server { process, port }
}

pub fn Server.sign_in(self) -> Gateway {
  socket = net.connect("127.0.0.1", @port)
  var gateway = Gateway { connection: listener.wrap_outgoing(socket.id(), 60s), socket }
  gateway.connection.send(json.object().put("type", "hello").put("token", token).finish() + "\n")
  gateway.expect_next(:welcome)
  gateway
}

pub fn Server.stop(self) {
  if exec.stop(@process, :term, 10s) is not :exited(0) { panic("the server didn't stop cleanly") }
}

// It hangs up when it's dropped.
pub type Gateway { connection: listener.Connection, socket: net.Conn }

// The request may be held back until this gateway next reads or flushes.
pub fn Gateway.send(edit self, request: Request) { @connection.send("{json.encode(request)}\n") }

pub fn Gateway.flush(edit self) { @connection.flush() }

pub fn Gateway.hear(edit self) -> Message { json.decode<Message>(@connection.read_line(4096)) }

pub fn Gateway.expect_next(edit self, expected: Message) {
  heard = @hear()
  if heard != expected { panic("expected `{expected}`, and heard `{heard}`") }
}

// The reply has to be the next message.
pub fn Gateway.status(edit self) -> Status {
  @send(:status)
  :status(counts) = @hear() else panic("expected `status`")
  counts
}

// Returns once the server has read all that was sent, and skips what it has said meanwhile.
pub fn Gateway.catch_up(edit self) {
  @send(:status)
  while @hear() is not :status(_) {}
}
