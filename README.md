# Finding each dinner a courier

This is a dispatch server for a food delivery company. Sending the nearest courier to each order can
leave the next customer's dinner going cold. So every two seconds, the server holds a *round*, in
which it matches all the waiting orders with all the free couriers at once.

The company's own systems talk to it through *gateways*. A gateway opens a *call* for each order, and
reports where its couriers are. The server offers each order to a courier, streams estimates of when
the food will arrive, and finishes the call when a courier accepts. It can hold back an order that's
still cooking, so that its courier comes just in time, and a dispatcher who knows better can pick
the courier.

## Running it

Build the server and start it:

```bash
stet build
TOKENS=gateway:0123456789abcdef tmp/main --listen 127.0.0.1:7400
```

Then play a gateway, in bash in a second terminal. This reports that Ann is free, orders soup, waits
for the next round, and accepts its offer.

```bash
exec 3<>/dev/tcp/127.0.0.1/7400
cat >&3 <<'END'
{"type":"hello","token":"0123456789abcdef"}
{"type":"available","courier":"ann","at":{"x":400,"y":0}}
{"type":"order","order":"soup","kitchen":{"x":0,"y":0},"customer":{"x":0,"y":500},"ready_in":0}
END
head -n 3 <&3
echo '{"type":"accept","order":"soup","courier":"ann"}' >&3
head -n 2 <&3
```

That prints:

    {"type":"welcome"}
    {"type":"offer","order":"soup","courier":"ann","kitchen":{"x":0,"y":0},"customer":{"x":0,"y":500},"ready_in":0,"expires_in_ms":20000}
    {"type":"estimate","order":"soup","arrives_in":180}
    {"type":"confirmed","order":"soup","courier":"ann"}
    {"type":"assigned","order":"soup","courier":"ann"}

`TOKENS` has a `name:token` pair for each gateway, separated by commas. Make real tokens from 16
random bytes. `--round-interval 2s` sets the pause between rounds, and `--offer-timeout 20s` sets
how long a courier has to answer. If a setting is missing or wrong, the program names it on standard
error and exits with 2. There's no TLS, so keep the server on a private network.

## The life of an order

- An order is **open** while a gateway has a call for it. It may be waiting for a round, **on offer**
  to a courier, or **held** because it's too soon to send one.
- It has **ended** once it's assigned to a courier, is canceled or times out. That's its **outcome**.
- It's **dropped** if its gateway's connection is lost while it's open. It's then no longer open, but
  it has no outcome, so it can be sent again or canceled.

An order that has ended or been dropped is remembered for an hour, and then forgotten. The hour runs
from its end or its latest drop, except that an assigned order's begins no sooner than its food is
ready. An order is **known** while it's open or remembered.

## The protocol

Each message is a JSON object on one line, over TCP, and its `type` says what it is. A connection
carries any number of calls, and all connections share the same orders and couriers. An id is 1 to
64 bytes of text. A place is `x` and `y` in whole meters, within ±1,000,000. A time is in whole
seconds, and a gateway may send 0 to 86,400. The finer points that aren't here are in NOTES.md.

| A gateway sends | With | Meaning |
|-|-|-|
| `hello` | `token` | The first line. The reply is `welcome`. |
| `order` | `order`, `kitchen`, `customer`, `ready_in`, and optionally `waited` (0), `timeout` (1800) and `slack` | Opens a call. `waited` is how long the customer has waited already. `slack`, from 0 to 1,200, is the longest that a courier should stand at the kitchen. |
| `ready` | `order`, `ready_in` | The kitchen's new time, counted from now. There's no reply if the order is open or dropped, and the reply is its outcome if it has ended. |
| `cancel` | `order` | The reply is the order's outcome, which is `assigned` if a courier got there first. |
| `available` | `courier`, `at`, and optionally `delivered` | The courier is free. Send it when a shift begins, and after each delivery, with that order's id in `delivered`. |
| `position` | `courier`, `at` | The courier has moved. It's ignored if they aren't free. |
| `unavailable` | `courier` | The courier is no longer free. |
| `accept`, `refuse` | `order`, `courier` | Answers an offer. A courier has the job only once it's `confirmed`. |
| `pick` | `order`, `courier` | Offers the order to that courier at once. The reply is `picked` or `not_picked`. |
| `status` | | The reply counts `orders`, `couriers` and `offers`. Use it as a heartbeat, since a connection that's silent for 60 s is closed. |

| The server sends | With | Meaning |
|-|-|-|
| `estimate` | `order`, `arrives_in` | When the food should reach the customer. Without `arrives_in`, the last estimate no longer holds. |
| `assigned` | `order`, `courier` | Finishes a call. |
| `unassigned` | `order`, `reason` | Finishes a call: `canceled`, `timed_out`, `full`, `moved` or `disconnected`. |
| `offer` | `order`, `courier`, `kitchen`, `customer`, `ready_in`, `expires_in_ms` | A callback, to the connection that reported the courier as available. |
| `updated` | `order`, `courier`, `ready_in` | The kitchen has a new time, and the offer still stands. |
| `confirmed` | `order`, `courier` | Finishes an offer. The job is theirs, and they're out on it. |
| `withdrawn` | `order`, `courier`, `reason` | Finishes an offer: `refused`, `expired`, `canceled`, `unavailable`, `delayed`, `overruled`, `moved` or `disconnected`. |
| `picked` | `order`, `courier` | The order is on offer to the courier who was picked. |
| `not_picked` | `order`, `courier`, `detail` | A `pick` did nothing, and `detail` says why, in words for the dispatcher. |
| `no_such_order`, `no_such_offer`, `no_room` | the request's ids | A `cancel`, a `ready`, an answer or an `available` did nothing. |
| `id_in_use` | `order` | An `order` did nothing, since its id belongs to one with another `kitchen` or `customer`. It finishes no call. |
| `on_a_job` | `courier`, `order` | An `available` did nothing, since the courier has yet to deliver this order. |
| `invalid` | `detail`, and `order` if the line was JSON with a valid id there | A line wasn't understood, and did nothing. |
| `goodbye` | `reason` | The connection is closing: `unauthorized`, `try_later`, `idle`, `line_too_long`, `too_far_behind` or `shutting_down`. |

### Calls and offers
Each call and each offer is finished by exactly one message, to the gateway that holds it. Any other
message of those kinds is the one reply to that gateway's own request.

An order has at most one live offer, and so does a courier. Only a round or a `pick` makes one, and
it gives the order's places and the cooking time that's left. A courier who refuses an offer isn't
offered that order again while it's known. One who lets it expire isn't offered it again in that call.

Any gateway may cancel an order or answer an offer, and then both it and the gateways that hold the
call and the offer are told. A request counts from when the server reads it. Accepting a live offer
in time always wins the order, and canceling an open one always succeeds. If the two race, the one
that's read second changes nothing, and gets `assigned` or `no_such_offer`. A `cancel` of an id that
the server doesn't know gets `no_such_order`, and isn't remembered.

### Ids
An order's id must be unique across gateways. An `order` with a known id is taken for that order
again if it has the same `kitchen` and `customer`, and nothing else is compared. If the order is
open, its cooking time, its wait, its `slack` and its timeout stay as they were. If it has ended, the
reply is its outcome, so trying it again takes a new id.

With other places, the `order` gets `id_in_use`, and not an outcome or `full`. Any other request with
that id, such as a `cancel`, is about the first order.

### Estimates
An open order has an estimate while it's on offer or held. An offer's supposes that the courier
accepts at once, and a held order's is its cooking time left plus the ride to the customer. After each
round, an estimate is revised if it has moved by 10 s or more, and is taken back if its order is
neither held nor on offer.

When an acceptance finishes a call, its gateway gets an `estimate` just before `assigned`, for that
courier setting out now. It's left out if the one that the gateway holds is less than 10 s off.

### Couriers and their jobs
Only `available` makes a courier free. They're out on a job from their `confirmed`, until any gateway
sends an `available` whose `delivered` names that order. If that gets `no_room`, they're still out, so
send it again later. Any other `available` for them gets `on_a_job`, even if there's no room. For a
courier who isn't out, `delivered` is ignored, so it's safe to repeat.

A job is forgotten with its order, and a plain `available` is then believed. That goes by the
kitchen's last word before the acceptance, so a job whose food is then put off by over an hour can be
forgotten before its pickup.

### Held orders
An order with `slack` is held until it's time to send its courier, who would stand at the kitchen for
the cooking time that's left, in whole seconds, less their ride.

- While it has more than 1,200 s left to cook, it takes no part in rounds. A courier who is over 20
  minutes away will therefore be late, unless they're picked.
- After that, it's planned with all the others. If the courier that a round chooses would stand for
  longer than the `slack`, it isn't offered. They stay free, and the next round plans afresh.
- Its `timeout` runs from when its food is ready, by the kitchen's latest word. Without `slack`, a
  `timeout` runs from the call.

### New cooking times
Any gateway may send `ready`, for an order with or without `slack`. Nothing else changes an open
order's cooking time, and it leaves the order's gateway, wait and refusals alone. A 0 for food that's
already ready leaves the moment when it was ready as it is. A `ready` for an unknown order gets
`no_such_order`.

If the order is on offer, and that courier would now stand for longer than its `slack`, the offer is
`withdrawn` as `delayed`, and they may be offered it again. Otherwise the offer is `updated`, and
expires when it would have. One whose time is already up gets neither, and a courier's moving never
withdraws one.

### Picks
Any gateway may send `pick`. The courier gets an ordinary `offer`, with the full time to answer,
without waiting for a round and whatever the cost. Its estimate follows after a round, or with the
acceptance.

- If the order is on offer to someone else, or the courier is deciding on another order, each such
  offer is first `withdrawn` as `overruled`. That's no refusal, and whoever lost an offer is in the
  next round as usual.
- If the courier is already deciding on that order, the reply is `picked`, and the offer expires when
  it would have.
- A pick is good for one offer. If that ends without an acceptance, the order goes back to the rounds.
- The reply is `not_picked` if the order isn't open, its `timeout` is up, or the courier isn't free.
  So it is if they refused that order or let its offer expire, or would stand for longer than its
  `slack`.

### Lost connections
When a connection is lost, its open orders are dropped, and its couriers are no longer free. Repeating
an ended order's `order`, its `cancel` or its winning `accept` gets its outcome again. So after
reconnecting:

1. Repeat each `accept` and `cancel` that had no reply.
2. Send the unfinished orders. After each, repeat its latest `ready`, if it had one, with the time
   that's now left. A `ready` has no reply, so it may have been lost.
3. Report only the couriers who are still free, each with their last delivery.

If the old connection is still open, its orders and couriers move to the new one, and it's told
`moved`.

Any gateway can `cancel` a dropped order while it's remembered, even if it was sent again and got
`full`, and `canceled` is then its outcome.

A dropped order that's sent again keeps its refusals. If it has had a `ready`, before or since the
drop, the time left by the latest one, or 0 if that has passed, replaces the line's `ready_in`. The
rest starts afresh, so an offer that only expired is forgotten, since it may never have arrived. A
`ready` doesn't start a dropped order's hour again.

### Room and pace
There's room for 2,000 open orders, 5,000 free couriers and 500,000 known orders, and a line may have
4,096 bytes. With the first two full, a round took 0.4 s, or up to 8 s if every order came from one
kitchen or one small district. Requests are still answered meanwhile.

Keep reading while you send. Once a gateway's socket is full of unread messages, which can take just
a few thousand, its own requests wait until it reads. It's cut off if it falls 50,000 messages behind,
or if its socket has no room for more for 60 s. Its calls and offers then end with no message of
their own. A gateway that reads slowly can be cut off too, heartbeats or not, since a full socket only
makes room in steps of up to about 360 KB. With thousands of messages due, one that read 20 a second
was cut off after about 70 s, and one that read 50 a second wasn't.

## How a round chooses

A round's *plan* serves as many of the waiting orders as it can. Of the ways to do that, it picks one
with the least total of

    ride + 3 × max(ride, cooking time left) − 3 × time the customer has waited

in seconds, where `ride` takes the courier to the kitchen along a grid of streets at 5 m/s. If
several ways cost the same, the longer wait is served first, and gets the nearer courier.

An order that's then held counts as served. It reserves nobody, but it's planned again in every round
of its last 20 minutes, and can win the same courier each time. So that they aren't idle, the round
*lends* the couriers of the orders that it holds to orders that got no courier and have no cooking
time left.

- A courier is lent only if they could be back in time. Their rides to that kitchen, on to its
  customer, and on to the held order's kitchen must total no more than the held order's cooking time
  left, by the times and places when the round began. The time that they take to answer, or spend at
  a door, isn't counted.
- The round makes as many loans as it can, by the same cost, ties and refusals as its plan. Each is
  an ordinary offer.
- The held order is still held in that round, and the next plans afresh.

## Known limits

- **Nothing survives a restart.** An order that's sent again after one may get a second courier, and
  a plain `available` is believed of a courier who was out on a job.
- **A late answer counts for a newer offer,** if the same courier has been offered the same order
  again, even with another cooking time.
- **A courier can go missing unannounced.** If a second gateway reports them and is then lost, they're
  no longer free. The first isn't told, since `moved` is only sent about a call or an offer.
- **A courier isn't told of a delay once they've accepted.** The `ready` just gets `assigned`.
- **A late line on an old connection takes a call back.** The new connection hears `moved`, and
  nothing more when the old one closes and the order is dropped.
- **A held order can time out beside idle couriers,** if its `slack` and `timeout` are so short that
  the time in which it could be offered falls between two rounds.
- **An estimate can be promised with no courier in reach.** An order that's held with over 1,200 s
  left to cook is expected on time, and that's only corrected once it joins the rounds.
- **`invalid` doesn't say which request it's about.** One that names an order may answer a bad `ready`
  or `accept`, and then that order's call is still open.

## What's proved, and what's only tested

`stet prove` proves the rules below, whatever the order of requests, rounds, expiries and lost
connections. Each holds until a restart, and for as long as its order is known. "Told" and "gets"
mean that a message is addressed to the gateway, and its arrival is only tested.

- **One offer each.** An order has at most one live offer, and so does a courier. A courier who wins
  an order gets no other offer until it's reported as delivered, or is forgotten.
- **One outcome.** Each call and each offer is finished exactly once. An order's outcome never changes,
  and no `assigned`, `confirmed`, `canceled` or `timed_out` disagrees with it.
- **A race has one winner.** If a cancellation, a delay or a pick races an acceptance that's in time,
  the courier has the job or has the offer withdrawn, and never both. Their gateway is told which,
  and so is whoever canceled.
- **Nothing is lost.** An order stays known for its full hour, and a courier who wins it was offered
  the places that its gateway sent. If it's canceled first, even while it's dropped, nobody wins it.
- **No unfair offer.** No offer would have its courier stand for longer than the `slack`, by the time
  and place on record, or is for an order that they refused, or let expire in that call.
- **Nothing ends early.** Expiry ends just the offers that are overdue, and the overdue calls that
  have no offer left. An order with `slack` never times out while it cooks. A lost connection ends
  its own calls and no others.
- **Requests do their jobs.** An `order`, `cancel`, `ready`, `available`, `accept`, `refuse` or `pick`
  is carried out or turned down as the protocol says, apart from what's listed below as only tested.
  That includes the estimate before `assigned`. The limits on orders and couriers are never passed,
  and nobody is turned away as `full` or `no_room` while there's room.
- **A round weighs everyone.** Its list has every waiting order and free courier, and no others, and
  each pair has the cost above. It lends only as described above, and offers each pair that it chose
  or lent, unless the order is held or no longer waiting, or the courier can no longer take it.
- **Waiting never costs an order its turn.** An open order's wait is never reset, and one that a plan
  serves would also be served if it had waited longer, with all else the same. No order goes without
  while a courier who could take it goes to one from the same kitchen that has waited fewer seconds
  and is ready no sooner. Both hold among a plan's loans too.
- **The server is safe to share.** No connection is served without a valid token, and no change to the
  orders, couriers, offers or queues can panic. A gateway's messages are queued in order, and none is
  left out unless its queue is full. Once its connection finds that one was, it handles no further
  request.

**That a round is the best is checked in every round.** No order or courier is in its plan twice, no
plan serves more of its orders, and none that serves as many costs less. The same goes for its loans.
The solver isn't proved, but the check is. A round that failed the check would make no offers, and so
would one with an order that its kitchen had kept open for 22 years, whose cost wouldn't fit.

**These are only tested:**
- The solver's answer passes its check, the longer wait wins a tie, and waiting longer never gets an
  order a farther courier in a plan.
- Rounds and expiry run on time, a round is handed its list and goes on to make its offers, and it
  makes its plan's offers before its loans, and no others.
- Each request reaches the rules with the right time, sender and `--offer-timeout`, and so does a
  connection's end. Queued messages are sent, and old orders are forgotten.
- `position` is recorded, and no courier is moved, removed or marked as declining without cause.
- No offer is withdrawn without cause. That's proved only of expiry, `ready`, `pick` and `position`.
- A round's estimates are right, and the last estimate on record is the one that the gateway holds.
- An offer is withdrawn when its courier moves to another connection.
- `status` is right, and so are the `detail` of a `not_picked`, and the reason that a message gives
  for an expiry, a timeout, a move, a lost connection or an `unavailable`.
- Shutdown, the goodbye of a full server, the flags and the JSON all work as described.

`stet test --scripts` runs the tests. They compare plans and loans with brute force, and audit random
traffic. In a simulated server, they race acceptances, cancellations, delays, picks and reconnections,
and shut down in the middle of a send. Scripts run the real server at its quotas of orders and
couriers, with 1,000 loans in a round, and past its limits on known orders and unsent messages.

## The code

| In src/ | What it does |
|-|-|
| main, talk, timers | Start the server, serve each connection, and run rounds and expiry |
| hub | Holds the state that those share, with an outbox for each gateway |
| protocol | Defines the messages |
| dispatch, dispatch/, offers | Hold the orders, couriers and offers, and the rules for changing them |
| holds | Says when an order is held |
| round, round/, costing, city | Turn who is waiting into tables of costs, for a plan and then its loans |
| hungarian, ties, matching | Solve such a table, choose among equal answers, and check the answer |

AGENTS.md says where a new rule, claim or test goes.
