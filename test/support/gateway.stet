// What the scripts use to start the built server, and to play a gateway.
import exec
import json
import net
import settings
import server/listener

// Returns the server, once it's listening, and its port.
pub fn start_server(flags: [Text]) -> (exec.Child, net.Port) {
  program = Env.get("PROGRAM") else panic("PROGRAM isn't set")
  port = settings.port("PORT") else panic("PORT isn't set")
  command = exec.any_program(program, flags + ["--listen", "127.0.0.1:{port}"])
  start = exec.Start {
    output: :pipe,
    error: :inherit,
    env: [exec.Variable { name: "TOKENS", value: "test:0123456789abcdef" }],
  }

  :started(server) = exec.start(command, start) else panic("the server didn't start")
  if Exec.stream(server, :output)?.next() is none { panic("the server didn't start") }
  (server, port)
}

pub data Heard { kind: Text, order: Text, courier: Text, reason: Text }

pub fn hear(edit gateway: listener.Connection) -> Heard {
  line = gateway.read_line(4096)
  message = json.parse(line)
  Heard {
    kind: message.at("type").text(),
    order: message.at("order").opt_text() else "",
    courier: message.at("courier").opt_text() else "",
    reason: message.at("reason").opt_text() else "",
  }
}

pub fn say(edit gateway: listener.Connection, kind: Str, fields: Str) {
  gateway.send("\{\"type\":\"{kind}\"{fields}}\n")
}

pub fn sign_in(socket: net.Conn) -> listener.Connection {
  var gateway = listener.wrap_outgoing(socket.id(), 60s)
  say(edit gateway, "hello", `,"token":"0123456789abcdef"`)
  if hear(edit gateway).kind != "welcome" { panic("couldn't sign in") }
  gateway
}
