// What the tests in dispatch/ share. They call the rules directly, so they can choose each instant.
import ./fixtures { available, order }

const north = 0
const south = 1
const west = 2

fn Dispatch.ask(edit self, from: GatewayId, request: Request) -> List<Letter> {
  @handle(from, request, Clock.monotonic(), 20s)
}

// The offers of a round that takes no time. Its estimates are a step of their own, below, and
// hub.tests has whole rounds.
fn Dispatch.round_offers(edit self) -> List<Letter> {
  now = Clock.monotonic()
  @make_offers(round.decide(@snapshot(now)), now, 20s)
}

// The estimates after a round that took no time, and chose nobody.
fn Dispatch.estimates_at(edit self, now: MonotonicTime) -> List<Letter> {
  @revise_estimates([], now, now)
}

// North's soup is on offer to south's Ann, whose ride takes 100 s.
fn soup_offered_to_ann(ready_in: Seconds = 0, slack: Slack? = none) -> Dispatch {
  var dispatch = Dispatch()
  _ = dispatch.ask(north, order("soup", 0, ready_in, slack: slack))
  _ = dispatch.ask(south, available("ann", 500))
  expect dispatch.round_offers() == tell(south, fixtures.offer("soup", 0, "ann", ready_in))
  dispatch
}

// North sent soup, and then lost its connection.
fn Dispatch.drop_soup(edit self) {
  expect @ask(north, order("soup", 0)) == []
  expect @disconnect(north, Clock.monotonic()) == tell(north, unassigned("soup", :disconnected))
}
