// The work that no gateway asks for.
import cores
import tasks
import ./hub { Hub }
import ./round

// Holds a round after each pause of `interval`, until it's canceled.
pub fn hold_rounds(interval: Duration, offer_timeout: Duration) {
  while tasks.sleep(interval) is :woke {
    tasks.isolated(() => hold_round(offer_timeout)) catch stop {
      Log.line("a round failed, so its orders will wait for the next: {stop}")
    }
  }
}

// Gateways are still served while the round is solved on another thread.
fn hold_round(offer_timeout: Duration) {
  snapshot = Hub.begin_round()
  matches = cores.compute(() => round.plan(snapshot)) else return
  Hub.end_round(matches, offer_timeout)
}
