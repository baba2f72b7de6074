# Notes

## Open questions
None.

## Rules that must always hold
1. My dinner is never on offer to two couriers at once.
2. As a courier, I never have two offers at once. I get no offer between accepting a job and being
   reported as having delivered it, for as long as its order is remembered, whatever else a gateway
   sends or repeats. That's an hour from my acceptance, or from when the food was then due if later.
3. Each round plans couriers for as many orders as it can, and no way of serving that many costs
   less. An order with `slack` takes part once it has 1,200 s or less left to cook, and may be held
   though a courier was found for it. The round then lends as many of those couriers as it can to
   ready food that has none, at the least cost, and only if they could be back when the held food is
   ready, by the times and places when the round began.
4. If a cancellation, a delay or a pick of somebody else races my acceptance, I either have the job
   or have the offer withdrawn, and never both. Whoever canceled is told the same outcome as I am.
5. My order's call finishes exactly once, and asking again doesn't change how it ended.
6. A job that I refused never comes back while its order is remembered, whichever connections come
   and go. One that I let expire doesn't come back while its call is open.
7. Waiting longer never puts me further back in line.
8. If I cancel an order that the server has taken and still remembers, and no courier has won it,
   none ever does while it's remembered, whichever connections come and go.
9. As a courier, I'm never sent an offer that would have me stand for longer than its `slack`, by the
   latest cooking time and position that the server has read.
10. If my order has `slack`, it never times out while it's still cooking.
11. My `pick` gets exactly one `picked` or `not_picked`, and one that gets `not_picked` changes nothing.
12. If my `order` gets `assigned`, its courier was offered the kitchen and customer that I sent.

## Other rules
**Requests**
- A `cancel` from the caller that loses a race brings a second `assigned`, after the one that finished
  the call.
- A misspelled or unknown field makes a line invalid.
- What's an hour old is forgotten once a minute, so it may be remembered for a minute longer.
- At a shutdown, each gateway hears the end of all its calls and offers before its `goodbye`. One that
  won't read them is reset instead, and can hold the shutdown up for 9 s at most.

**Orders**
- When a dropped order is sent again, only `waited` keeps its place in line. If that gets `full`, its
  hour still runs from the drop. With `slack`, and a `ready` whose time has passed, its timeout runs
  from when it's sent again.
- A call outlasts its timeout while a courier is deciding, and they may still accept. If a pick takes
  them for another order, it then times out.
- A `ready` counts until the order has an outcome, even once its timeout is up. So it can still save an
  order with `slack`, and a kitchen can keep one open by putting it off again and again.

**Offers and picks**
- An answer that comes too late gets `no_such_offer`, and the offer's `withdrawn` says why it ended.
  A `refuse` that gets that is no refusal, so the job may come back. One that comes after the
  courier's `confirmed` gets `confirmed` again, since they can't back out here.
- A courier who leaves, reconnects or is overruled once an offer's time is up has let it expire, and
  its `withdrawn` says `expired`. If the order is canceled or dropped instead, it says `canceled` or
  `disconnected`.
- A `ready` updates or withdraws a live offer just by whether the courier would now stand too long,
  even if the time is the same or sooner.
- A pick of the courier who is still deciding on that order gets `picked` even if the order's timeout
  is up, or they've since moved near enough to stand too long.
- A gateway that sends a pick and also holds its couriers hears the `withdrawn` of the picked order
  first, then that of the picked courier, then the `offer`, and then `picked`.

**Rounds**
- No courier is too far away, and no order without `slack` is too early.
- The 1,200 s only keep an order out of rounds, so a pick can make an offer sooner, and an offer can
  stand after a longer `ready`, with an offer's estimate. They're whole seconds, as an offer gives
  them. An order that had more left when a round began, by the kitchen's latest word, is held by that
  round however long it takes to solve.
- If an order or a courier goes while a round is being solved, or a pick has it on offer when the
  round ends, its partner waits for the next round. But a courier who was to be lent still is, unless
  their held order has come due, and gets them. Any other new time or place that's read meanwhile
  only stops a loan as it would any offer.
- A plan takes no account of loans, even where it could hold either of two couriers for the same cost,
  or a loan would have been nearer. While a lent courier is deciding or away, the held order loses its
  estimate unless a round finds it another.
- In a tie, a wait that's longer by less than a second still wins, though waits within a microsecond
  of each other may count in either order. Where the orders that a round serves could trade couriers
  for the same total, the longest wait gets the nearest that it can, then the next longest, and so on.
