# Finding each dinner a courier

A dispatch server for a delivery company. A gateway opens a call for each order, and reports where
its couriers are. Every two seconds, the server matches all the waiting orders with free couriers at
once. It offers each job by a callback, streams arrival estimates, and finishes the call when a
courier accepts. It can hold an order that's still cooking, so that its courier comes just in time.
A dispatcher who knows better can pick the courier.

## Running it

    stet build
    TOKENS=gateway:0123456789abcdef tmp/main --listen 127.0.0.1:7400

`TOKENS` has a `name:token` pair for each gateway, separated by commas. Make real ones from 16
random bytes. `--round-interval 2s` sets the pause between rounds, and `--offer-timeout 20s` sets
how long a courier has to answer. There's no TLS, so keep it on a private network.

Nothing survives a restart. An order that's sent again after one may get a second courier, and a
plain `available` is believed of a courier who was out on a job.

To play the gateway, in bash:

```bash
exec 3<>/dev/tcp/127.0.0.1/7400
cat >&3 <<'END'
{"type":"hello","token":"0123456789abcdef"}
{"type":"available","courier":"ann","at":{"x":400,"y":0}}
{"type":"order","order":"soup","kitchen":{"x":0,"y":0},"customer":{"x":0,"y":500},"ready_in":0}
END
head -n 3 <&3
echo '{"type":"accept","order":"soup","courier":"ann"}' >&3
head -n 2 <&3
```

That prints:

    {"type":"welcome"}
    {"type":"offer","order":"soup","courier":"ann","kitchen":{"x":0,"y":0},"customer":{"x":0,"y":500},"ready_in":0,"expires_in_ms":20000}
    {"type":"estimate","order":"soup","arrives_in":180}
    {"type":"confirmed","order":"soup","courier":"ann"}
    {"type":"assigned","order":"soup","courier":"ann"}

## The protocol

Each message is a JSON object on one line, over TCP, and its `type` says what it is. A connection
carries any number of calls, and all connections share the same orders and couriers. An id is 1 to
64 bytes of text. A place is `x` and `y` in whole meters, within ±1,000,000. A time is in whole
seconds, and a gateway may send 0 to 86,400.

| A gateway sends | With | Meaning |
|-|-|-|
| `hello` | `token` | The first line. The reply is `welcome`. |
| `order` | `order`, `kitchen`, `customer`, `ready_in`, and optionally `waited` (0), `timeout` (1800) and `slack` | Opens a call. `waited` is how long the customer has waited already. `slack`, from 0 to 1,200, is the longest that a courier should stand at the kitchen. |
| `ready` | `order`, `ready_in` | The kitchen's new time, counted from now. There's no reply if the order is open or dropped, and the reply is its outcome if it has ended. |
| `cancel` | `order` | The reply is the order's outcome, which is `assigned` if a courier got there first. |
| `available` | `courier`, `at`, and optionally `delivered` | The courier is free. Send it when a shift begins, and after each delivery, with that order's id in `delivered`. |
| `position` | `courier`, `at` | The courier has moved. It's ignored if they aren't free. |
| `unavailable` | `courier` | The courier is no longer free. |
| `accept`, `refuse` | `order`, `courier` | Answers an offer. A courier has the job only once it's `confirmed`. |
| `pick` | `order`, `courier` | Offers the order to that courier at once. The reply is `picked` or `not_picked`. |
| `status` | | The reply counts `orders`, `couriers` and `offers`. Use it as a heartbeat, since a connection that's silent for 60 s is closed. |

| The server sends | With | Meaning |
|-|-|-|
| `estimate` | `order`, `arrives_in` | When the food should reach the customer. Without `arrives_in`, the last estimate no longer holds. |
| `assigned` | `order`, `courier` | Finishes a call. |
| `unassigned` | `order`, `reason` | Finishes a call: `canceled`, `timed_out`, `full`, `moved` or `disconnected`. |
| `offer` | `order`, `courier`, `kitchen`, `customer`, `ready_in`, `expires_in_ms` | A callback, to the connection that reported the courier as available. |
| `updated` | `order`, `courier`, `ready_in` | The kitchen has a new time, and the offer still stands. |
| `confirmed` | `order`, `courier` | Finishes an offer. The job is theirs, and they're out on it. |
| `withdrawn` | `order`, `courier`, `reason` | Finishes an offer: `refused`, `expired`, `canceled`, `unavailable`, `delayed`, `overruled`, `moved` or `disconnected`. |
| `picked` | `order`, `courier` | The order is on offer to the courier who was picked. |
| `not_picked` | `order`, `courier`, `detail` | A `pick` did nothing, and `detail` says why, in words for the dispatcher. |
| `no_such_order`, `no_such_offer`, `no_room` | the request's ids | A `cancel`, a `ready`, an answer or an `available` did nothing. |
| `id_in_use` | `order` | An `order` did nothing, since its id belongs to one with another `kitchen` or `customer`. It finishes no call. |
| `on_a_job` | `courier`, `order` | An `available` did nothing, since the courier has yet to deliver this order. |
| `invalid` | `detail`, and `order` if the line was JSON with a valid id there | A line wasn't understood, and did nothing. |
| `goodbye` | `reason` | The connection is closing: `unauthorized`, `try_later`, `idle`, `line_too_long`, `too_far_behind` or `shutting_down`. |

**An order's id must be unique across gateways.** An `order` whose id is open, dropped or ended is
taken for that order again if it has the same `kitchen` and `customer`, and nothing else is compared.
With other places, it gets `id_in_use`, and not an outcome or `full`. Any other request with that id,
such as a `cancel`, is about the first order. Trying an ended order again takes a new id.

**An order with `slack` is held** until it's time to send its courier, who would stand at the kitchen
for the cooking time that's left, in whole seconds, less their ride.

- While it has more than 1,200 s left to cook, it takes no part in rounds. A courier who is over 20
  minutes away will therefore be late, unless they're picked.
- After that, it's planned with all the others. If the courier that a round chooses would stand for
  longer than the `slack`, it isn't offered. They stay free, and may be lent. The next round plans
  afresh.
- A held order is open. Its estimate is its cooking time left plus the ride to the customer, and is
  taken back after a round that leaves it neither held nor on offer.
- Its `timeout` runs from when its food is ready, by the kitchen's latest word. Without `slack`, a
  `timeout` runs from the call.

**A held order's courier may be lent.** Once a round has its plan, it lends the couriers of the
orders that it holds to orders that got no courier and have no cooking time left.

- A courier is lent only if they could be back in time. Their rides to that kitchen, on to its
  customer, and on to the held order's kitchen must total no more than the held order's cooking time
  left, by the times and places when the round began.
- The round makes as many loans as it can, by the same cost, ties and refusals as its plan. Each is
  an ordinary offer.
- The held order is still held in that round, and the next plans afresh.

**Any gateway may send `ready`,** for an order with or without `slack`. A 0 for food that's already
ready leaves the moment when it was ready as it is. If the order is on offer, and that courier would
now stand for longer than its `slack`, the offer is `withdrawn` as `delayed`, and they may be offered
it again. Otherwise the offer is `updated`, and expires when it would have. One whose time is already
up gets neither, and a courier's moving never withdraws one. A `ready` for an unknown order gets
`no_such_order`.

**Any gateway may send `pick`.** The courier gets an ordinary `offer`, with the full time to answer,
without waiting for a round and whatever the cost. Its estimate follows after a round, or with the
acceptance.

- If the order is on offer to someone else, or the courier is deciding on another order, each such
  offer is first `withdrawn` as `overruled`. That's no refusal, and whoever lost an offer is in the
  next round as usual.
- If the courier is already deciding on that order, the reply is `picked`, and the offer expires when
  it would have.
- A pick is good for one offer. If that ends without an acceptance, the order goes back to the rounds.
- The reply is `not_picked` if the order isn't open, its `timeout` is up, or the courier isn't free.
  So it is if they refused that order or let its offer expire, or would stand for longer than its
  `slack`.

**A call ends with its courier's estimate.** When an acceptance finishes a call, its gateway gets an
`estimate` just before `assigned`, for that courier setting out now. It's left out if the one that
the gateway holds is less than 10 s off.

**A courier is out on a job** from their `confirmed`, until any gateway sends an `available` whose
`delivered` names that order. If that gets `no_room`, they're still out, so send it again later. Any
other `available` for them gets `on_a_job`, even if there's no room. For a courier who isn't out,
`delivered` is ignored, so it's safe to repeat. A job is forgotten with its order, an hour after it
was accepted or its food is ready, whichever is later, and a plain `available` is then believed. That
goes by the kitchen's last word before the acceptance, so a job whose food is then put off by over
an hour can be forgotten before its pickup.

**If a connection is lost,** its open orders and its couriers are dropped. But an order that was
assigned, was canceled or timed out is remembered for an hour, which for an assigned one begins no
sooner than its food is ready, and repeating its `order`, its `cancel` or its winning `accept` gets
that outcome again. So after reconnecting:

1. Repeat each `accept` and `cancel` that had no reply.
2. Send the unfinished orders. After each, repeat its latest `ready`, if it had one, with the time
   that's now left. A `ready` has no reply, so it may have been lost.
3. Report only the couriers who are still free, each with their last delivery.

If the old connection is still open, its orders and couriers move to the new one, and it's told
`moved`.

A dropped order isn't open, but it's remembered for an hour from its latest drop. Any gateway can
`cancel` it in that time, even if it was sent again and got `full`, and `canceled` is then its
outcome. A `cancel` of an id that the server doesn't know gets `no_such_order`, and isn't remembered.

A dropped order that's sent again keeps its refusals. If it has had a `ready`, before or since the
drop, the time left by the latest one, or 0 if that has passed, replaces the line's `ready_in`. The
rest starts afresh, so an offer that only expired is forgotten, since it may never have arrived. A
`ready` doesn't start a dropped order's hour again.

**Limits.** There's room for 2,000 open orders, 5,000 free couriers and 500,000 known orders, which
are those that are open, or that ended or were dropped and are still remembered. A line may have
4,096 bytes. With the first two full, a round took 0.4 s, or up to 8 s if every order came from one
kitchen or one small district. Requests are still answered meanwhile. A held order is planned again
in every round of its last 20 minutes.

**Keep reading while you send.** Once a gateway's socket is full of unread messages, which can take
just a few thousand, its own requests wait until it reads. It's cut off if it reads nothing for 60 s,
or falls 50,000 messages behind. Its calls and offers then end with no message of their own.

## The cost

A round's plan serves as many of its orders as it can, counting those that it then holds. Of the
ways to do that, it picks one with the least total of

    ride + 3 × max(ride, cooking time left) − 3 × time the customer has waited

in seconds, where `ride` takes the courier to the kitchen along a grid of streets at 5 m/s. If
several ways cost the same, the longer wait is served first, and gets the nearer courier. A courier
who refused an order, or let its offer expire in this call, isn't considered for it again.

## What's proved

These hold whatever the order of requests, rounds, expiries and lost connections. They share three
limits:

- They last only until a restart. An order is also forgotten an hour after it ends or is dropped,
  or if it was assigned while cooking, an hour after its food was then due.
- A request counts from when the server reads it, which may be long after it was sent if its gateway
  has stopped reading.
- "Told" and "gets" mean that a message is addressed to the gateway. Its arrival is only tested.

The rules are:

- **One offer each.** An order has at most one live offer, and so does a courier. Only a round or a
  `pick` makes one. A round offers each pair that it chose or lent, unless the order is held or no
  longer waiting, or the courier is no longer free or has declined it. An `offer` has the order's
  places and the cooking time that's left. Only `available` makes a courier free.
- **No standing about.** No offer is made that would have its courier stand for longer than the
  order's `slack`, by the cooking time and position on record, even by a `pick`. No round makes one
  while such an order has over 1,200 s left to cook. An open order's `slack` never changes.
- **No timeout while it cooks.** An order with `slack` never times out before its food is ready, and
  its `timeout` runs from then.
- **A new time.** A `ready` sets an open order's cooking time, which nothing else changes, and leaves
  its gateway, its wait and its refusals alone. An offer with time left is withdrawn as `delayed`
  exactly when its courier would now stand too long, and otherwise stands and is `updated`. A dropped
  order keeps the time of its latest `ready`, or takes a new one, and has what's left of it when it's
  sent again. A `ready` for any other order changes nothing, and gets its outcome or `no_such_order`.
- **A pick.** A `pick` gets exactly one `picked` or `not_picked`, and one that gets `not_picked`
  changes nothing. A pick of the courier who is still deciding on that order gets `picked`, and
  changes nothing either. Any other makes its offer, with the full time to answer, except in the
  cases listed under "Any gateway may send `pick`". It first withdraws the order's offer and the
  courier's, and no others. One that had time left is `overruled`, which is no refusal.
- **No second job.** A courier who wins an order is out on it, and is neither free nor on offer
  until an `available` names it as delivered, or the order is forgotten. Any other `available` for
  them changes nothing, and gets `on_a_job`. Nobody is out on a job that they didn't win. An assigned
  order isn't forgotten until an hour after its acceptance, or after its food was then due if that's
  later.
- **A race has one winner.** Accepting a live offer in time always wins the order, and the sender
  and the gateways that hold the offer and the call are each told. Canceling an open order always
  succeeds, and the sender, the caller and a courier who was deciding are each told. Whichever comes
  second changes nothing, and gets `assigned` or `no_such_offer`. If a delay or a pick races an
  acceptance that's in time, the courier has the job or has the offer withdrawn, and never both.
- **A last estimate.** An acceptance that finishes a call brings that courier's estimate, unless the
  last one on record is less than 10 s off. That the record is what the gateway holds is only tested.
- **One outcome.** An order's outcome never changes while it's remembered, and sending the order
  again gets that outcome. No `assigned` or `confirmed`, and no reason of `canceled` or `timed_out`,
  ever disagrees with it.
- **No lost dinner.** A known order's kitchen and customer never change, and an `order` with its id
  and other places changes nothing, and gets just `id_in_use`. So if an `order` gets `assigned`, its
  courier was offered the places that it gave.
- **No lost cancellation.** An order that was taken stays known until at least an hour after it has
  ended or was last dropped. Canceling one that has no outcome, open or dropped, makes `canceled` its
  outcome, and the sender is told. So no courier wins it while it's remembered.
- **Each call and offer finishes once.** When one ends, its gateway gets exactly one message that
  finishes it. Any other such message is the one reply to a gateway's own request. Expiry ends just
  the offers that are overdue, and the overdue calls that have no offer left. A lost connection ends
  its own calls and no others.
- **A declined job stays away.** A courier who refuses an offer in time, or lets it expire, gets no
  other offer of that order while it stays open. After a refusal, they get none while it's
  remembered, however often it's dropped and sent again.
- **A round weighs everyone.** The list that's drawn up for a round has every waiting order and free
  courier, and no others, and each pair is priced by the formula above. An order with `slack` and
  over 1,200 s left to cook isn't waiting yet.
- **Back in time.** A round only lends the courier of an order that it holds, to one that got no
  courier, has no cooking time left and wasn't declined by them. Their three rides fit in the held
  order's cooking time, by the times and places when the round began. The time that they take to
  answer, or spend at a door, isn't counted.
- **Waiting never costs an order its turn.** An open order's waiting time is never reset. An order
  that a round's plan serves would also be served if it had waited longer, with all else the same. No
  order in a plan is left without a courier while one goes to an order from the same kitchen that
  has waited fewer seconds and is ready no sooner, unless that courier has declined it. Both hold
  among a plan's loans too, of couriers who could be back in time.
- **Limits.** The limits on open orders, free couriers and known orders are never passed. An `order`
  or an `available` is always taken if there's room, unless the order has ended, its id is in use,
  or the courier is still out.
- **No gaps in the queue.** A connected gateway's messages are queued in order, and none is left out
  unless the queue is full. Once its connection finds that one was, it handles no further request.
- **No strangers.** No connection is served without a valid token.
- **No crash from the rules.** No change to the orders, couriers, offers or queues can panic.

**Checked in every round:** no order or courier is in the plan twice, no plan serves more of the
round's orders, and none that serves as many costs less. The same goes for its loans. The solver
isn't proved, but the check is. A round that failed the check would make no offers, and so would one
with an order that its kitchen had kept open for 22 years, which is too long to price.

**Being served isn't always getting an offer.** A held order counts as served. It reserves nobody,
but it can win the same courier in round after round, for up to 20 minutes before its food is ready.
That courier is then idle, unless they can be lent.

**Only tested:**
- that the solver's answer passes its check, that the longer wait wins a tie, and that waiting
  longer never gets an order a farther courier in a plan
- that rounds and expiry run on time, that a round is handed its list and goes on to make its
  offers, and that a connection's end reaches the rules
- that each request reaches the rules with the right time, sender and `--offer-timeout`, that queued
  messages are sent, and that old orders are forgotten
- that `position` is recorded, and that no courier is moved, dropped or marked as declining without
  cause
- that a round makes its plan's offers before its loans, and makes no others
- that no offer is withdrawn without cause (this is proved only of expiry, `ready`, `pick` and
  `position`)
- the reason that a message gives, other than those named above; the `detail` of a `not_picked`,
  even where it says how an order ended; `status`; and a round's estimates, including those of held
  orders
- shutdown, the goodbye of a full server, the flags and the JSON

The tests compare plans and loans with brute force, and audit random traffic. In the simulated
server, they race acceptances, cancellations, delays, picks and reconnections, and shut down in the
middle of a send. Scripts run the real one at its quotas of orders and couriers, with 1,000 loans in
a round, and past its limits on known orders and unsent messages.

## The code

| In src/ | |
|-|-|
| main, talk, timers | Start the server, serve each connection, and run rounds and expiry |
| hub | The state that those share, with an outbox for each gateway |
| dispatch, offers | The rules for orders, couriers and offers |
| promises, round_proofs | The terms that dispatch's claims use, and the lemmas behind round's |
| round, costing, city | Turn who is waiting into tables of costs, for a plan and then its loans |
| hungarian, ties, matching | Solve that table, choose among equal answers, and check the answer |
| protocol | The messages |
