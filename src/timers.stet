// The work that no gateway asks for.
import cores
import tasks
import ./hub { Hub }
import ./round

// Runs until it's canceled. Each job has its own task, so a slow round doesn't delay an expiry.
pub fn run(round_interval: Duration, offer_timeout: Duration) {
  _ = tasks.all(
    () => repeat(round_interval, () => hold_round(offer_timeout)),
    () => repeat(250ms, () => Hub.expire()),
    () => repeat(1m, () => Hub.forget_old_orders()),
  )
}

fn repeat(pause: Duration, job: concurrent fn()) {
  while tasks.sleep(pause) is :woke {
    tasks.isolated(job) catch stop { Log.line("a timed job failed, and will run again: {stop}") }
  }
}

// Gateways are still served while the round is solved on another thread.
fn hold_round(offer_timeout: Duration) {
  claim before Hub.end_round(chosen, _, _) {
    last Hub.begin_round returned given
      and round.is_best_plan(given, chosen.plan)
      and round.are_best_loans(given, chosen.plan, chosen.loans)
  }

  Hub.expire()  // An offer that has only just run out shouldn't keep its order from this round.
  began = Clock.monotonic()
  snapshot = Hub.begin_round()
  decision = cores.compute(() => round.decide(snapshot)) else return
  Hub.end_round(decision, began, offer_timeout)
}
