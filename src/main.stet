// Finds each dinner a courier. README.md describes the protocol.
import cli
import net
import tasks
import server/config
import server/listener
import ./hub { Hub }
import ./talk
import ./timers

type Period = Duration where it > 0s, "must be more than 0s"

data Options is cli.Cli {
  listen: net.Address,          // where gateways connect
  round_interval: Period = 2s,  // the pause between rounds
  offer_timeout: Period = 20s,  // how long a courier has to answer
}

// The exit code is 2 for a bad setting, and 1 for any other failure.
fn main() { serve(hub.new()) }

fn serve(take state: hub.State, options: listener.Options = talk.options) {
  Options { listen: address, round_interval, offer_timeout } = cli.read<Options>("dispatch")
  tokens = config.tokens_from_env("TOKENS")
  with Hub = take state {
    has_listened = listener.serve(
      address.host,
      address.port,
      options,
      port => Console.line("listening on {address.line_with_port(port)}"),
      connection => talk.handle_connection(edit connection, tokens, offer_timeout),
      talk.send_goodbye,
      background: () => timers.run(round_interval, offer_timeout),
    )
    if not has_listened { tasks.quit(1) }
  }
}
