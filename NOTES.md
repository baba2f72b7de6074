# Notes

## Open questions
None.

## Rules that must always hold
1. My dinner is never on offer to two couriers at once.
2. As a courier, I never have two offers at once. I get no offer between accepting a job and being
   reported as having delivered it, for as long as its order is remembered, whatever else a gateway
   sends or repeats. That's an hour from my acceptance, or from when the food was then due if later.
3. Each round plans couriers for as many orders as it can, and no way of serving that many costs
   less. An order with `slack` takes part once it has 1,200 s or less left to cook, and may be held
   though a courier was found for it. The round then lends as many of those couriers as it can to
   ready food that has none, at the least cost.
4. If I cancel just as a courier accepts, only one of us wins, and we're both told the same thing.
5. My order's call finishes exactly once, and asking again doesn't change how it ended.
6. A job that I refused never comes back while its order is remembered, whichever connections come
   and go. One that I let expire doesn't come back while its call is open.
7. Waiting longer never puts me further back in line.
8. If I cancel an order that the server has taken and still remembers, and no courier has won it,
   none ever does while it's remembered, whichever connections come and go.
9. As a courier, I'm never sent an offer that would have me stand for longer than its `slack`, by the
   latest cooking time and position that the server has read.
10. If my order has `slack`, it never times out while it's still cooking.
11. If a delay races my acceptance, I either have the job or have the offer withdrawn, and never both.
12. My `pick` gets exactly one `picked` or `not_picked`, and one that gets `not_picked` changes nothing.
13. If a pick of somebody else races my acceptance, I either have the job or have the offer withdrawn,
    and never both.
14. If my `order` gets `assigned`, its courier was offered the kitchen and customer that I sent.
15. My held order's courier is lent only if they could be back when my food is ready, by the times and
    places when the round began.

## Other rules
- No courier is too far away, and no order without `slack` is too early. A courier 1,000 km away is
  offered food that's ready tomorrow, and can refuse it.
- Every gateway is trusted alike. Any may cancel an order or answer an offer, and then both it and the
  gateway that holds the call or the offer are told.
- Sending an open order again doesn't change its cooking time, its wait, its `slack` or its timeout.
- A `cancel` that loses the race gets `assigned` as its reply, after the one that finished the call.
- An answer that comes too late gets `no_such_offer`, and the offer's `withdrawn` says why it ended.
  A `refuse` that gets that is no refusal, so the job may come back.
- A courier who leaves, reconnects or is overruled once an offer's time is up has let it expire. So
  its `withdrawn` says `expired`, and they can't be picked for that order.
- A courier can't back out here. A `refuse` after their `confirmed` gets `confirmed` again.
- A call outlasts its timeout while a courier is deciding, and they may still accept.
- A `ready` counts until the order has an outcome, even once its timeout is up. So it can still save an
  order with `slack`, and a kitchen can keep one open by putting it off again and again.
- Each `ready` that leaves a live offer standing brings an `updated`, even if the time is the same.
  One that would have the courier stand too long withdraws it, even if the time is sooner.
- An offer that stands after a `ready` of over 1,200 s is still an offer, with an offer's estimate.
- A pick of the courier who is still deciding on that order makes no new offer. So it gets `picked`
  even if the order's timeout is up, or they've since moved near enough to stand too long.
- The 1,200 s only keep an order out of rounds. A courier can be picked for it sooner, if they're far
  enough away not to stand for longer than its `slack`.
- A pick may take a courier from an order whose timeout is up, which then times out.
- A gateway that sends a pick and also holds its couriers hears the `withdrawn` of the picked order
  first, then that of the picked courier, then the `offer`, and then `picked`.
- When a dropped order is sent again, only `waited` keeps its place in line. If that gets `full`, its
  hour still runs from the drop. With `slack`, and a `ready` whose time has passed, its timeout runs
  from when it's sent again.
- An open order has an estimate only while it's on offer or held. An offer's supposes that the courier
  accepts at once. Either is revised after a round if it has moved by 10 s or more. It's also only
  taken back after a round, so it outlasts its offer or its hold until then.
- The 1,200 s are whole seconds, as an offer gives them. An order that had more left when a round
  began, by the kitchen's latest word, is held by that round however long it takes to solve.
- If an order or a courier goes while a round is being solved, or a pick has it on offer when the
  round ends, its partner waits for the next round. But a courier who was to be lent still is.
- A held order that comes due while its round is solved gets its courier, and their loan isn't made.
  Any other new time or place that's read meanwhile only stops a loan as it would any offer.
- A plan takes no account of loans, even where it could hold either of two couriers for the same cost.
  An order that it serves keeps that courier, even if a loan would have been nearer.
- A loan reserves nobody. While the courier is deciding or away, the held order loses its estimate
  unless a round finds it another.
- Where a round could serve either of two orders for the same total cost, the longer wait wins, even
  by less than a second. Where the orders that it serves could trade couriers for the same total, the
  longest wait gets the nearest that it can, then the next longest, and so on. Waits within a
  microsecond of each other may count in either order.
- A misspelled or unknown field makes a line invalid.
- What's an hour old is forgotten once a minute, so it may be remembered for a minute longer.
- At a shutdown, each gateway hears the end of all its calls and offers before its `goodbye`. One that
  won't read them is reset instead, and can hold the shutdown up for 9 s at most.
