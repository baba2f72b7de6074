# Reviews

Since these were written, gaps 1, 2, 5, 9 and 12 have been fixed, and the owner has chosen to keep 4.
README.md now tells a gateway what to do about 14 and 15. Gap 13 ends if the order is dropped and sent
again.

## 2027-01-09, after `pick`

**No bug found.**

### What was tried
All of this was on the built server, except that waits of over two minutes were simulated.

- **Rounds.** About 7,400 small ones, full of ties and refusals, agreed with a brute force that also
  checked NOTES.md's rules for ties. Sixteen layouts of 2,000 orders and up to 5,000 couriers took
  from 0.3 s to 6.7 s each, and `status` was answered within about 10 ms meanwhile.
- **Races.** 1,500 races of an `accept`, a `pick` and a `cancel`, from three gateways, each had one
  outcome that all were told. Picks, answers and cancellations during a slow round all stood.
- **Rules that meet.** A pick with `slack` at its edge, with a new cooking time, with an expired
  offer, with a timeout that's up, and with a dropped order.
- **Text.** About 50 odd lines, such as repeated fields, bad UTF-8, deep nesting, huge numbers and
  the longest ids and lines. A line sent a byte at a time, among offers. Odd flags.
- **Connections.** 120 strangers, half-closes, a silent gateway that's still being sent offers,
  readers that paused for 30, 55 and 70 s, a burst of 100,000 picks, a restart, and a shutdown in
  the middle of a full round.

### For the owner to decide
Each of these was seen, and could hurt a user. None is counted as a bug, since README.md or NOTES.md
allows it. The worst come first.

1. **A held order can keep the only courier idle while ready food goes cold.** Send cake with
   `ready_in` 3600 and `slack` 60. Forty minutes later, report Ann at that kitchen, and send soup,
   which is ready there. Nobody gets an offer for 19 minutes, and then Ann is offered cake. She could
   have delivered soup in 100 s. The time since an order was booked counts as waiting, so booking
   ahead is enough to cause this. So is distance: with Ann at cake's kitchen and 600 s left to cook,
   ready soup 2.5 km away got no offer, and timed out after its `timeout` of 40. Should a held
   order's courier be offered other food?
2. **A job can be forgotten before its pickup.** Ann accepts cake, which has `ready_in` 7200 and no
   `slack`. After 62 minutes, a `cancel` of cake gets `no_such_order`, and a plain `available` gets
   Ann an offer of a second job. Should the hour run from when the food is ready?
3. **A restart forgets who has a job.** Ann accepts soup, and the server restarts. Her repeated
   `accept` gets `no_such_offer`, and soup, sent again, can be assigned to Bo too. `welcome` doesn't
   tell a gateway that the server has restarted.
4. **A dispatcher can't always pick the courier who is inside the restaurant,** which is the ticket's
   own example. With Ann at the kitchen, a pick for an order with `ready_in` 300 and `slack` 60 gets
   `not_picked`. So does a pick for an order whose offer she missed. This is NOTES.md's open question.
5. **A customer can be left with another courier's estimate.** Soup is on offer to Ann, with an
   estimate of 200 s. Bo, 20 km away, is picked and accepts before the next round. The call ends with
   200 s as its last estimate, though he needs 4,100 s. The ticket has estimates follow rounds. Should
   `assigned` bring one too?
6. **A pick can end somebody else's order.** Soup's timeout is up, but Ann is still deciding on it.
   She's picked for pie, and soup times out, though Bo is free. The dispatcher hears just `picked`.
7. **A cancellation can be lost.** One that comes before its `order` gets `no_such_order`, and the
   order then gets a courier. One from a gateway with 10,000 unread replies lost to an `accept` that
   was sent 2 s later.
8. **A late answer counts for a newer offer.** Ann is offered soup that's ready, and is overruled.
   The kitchen puts it off by 3,000 s, and she's picked again. Her `accept` of the first offer is
   `confirmed`, for food that's 50 minutes away.
9. **A reconnection forgets refusals and delays.** Ann refuses soup, and its kitchen puts it off by
   900 s. Its gateway reconnects and sends the same `order` line, and Ann is offered it again, as ready.
10. **A courier can go missing unannounced.** North and then South report Ann, and South disconnects.
    Ann is no longer free, and North hears nothing, since `moved` is only sent about a call or an offer.
11. **No courier is too far away.** One 1,000 km away was offered food that's ready tomorrow.

## 2027-01-09, a second look

**No bug found.** This looked where the review above didn't, and its eleven gaps still stand.

### What was tried
All of this was on the built server, in real time.

- **Estimates, holds and timers.** Nine cities ran for 45 to 60 minutes each, with about 20,000
  orders in all, beside a model that checked each estimate, offer, expiry, timeout and `status`, and
  that each withdrawal had a cause. Nine of 74,000 estimates differed from it. In all six for which
  the line in flight was logged, that was a `position` for the offer's courier, which the model had
  counted before the server read it.
- **A whole hour.** 500,000 known orders were forgotten on time, and no reply took over about 20 ms.
  The room could then be filled again, in the same 71 MB. Memory stayed under 6 MB through 27,000
  reconnections and 16 million requests.
- **Middle-sized rounds.** About 900, of 8 to 60 orders and couriers, with up to 93% of the pairs
  refused, agreed with a separate solver, ties included. Twelve more large layouts took 5.7 s at
  worst, which was with 300,000 refusals.
- **Connections.** 7,000 gateways were lost at once, and 7,000 all heard their ends at a shutdown.
  SIGTERM and SIGINT in the middle of a line, a stream and a flood. Steady readers of 2 to 500
  messages a second. A gateway that's always in mid-line, and one that sends only `position`.
- **Text.** Ids with NUL, line breaks, half a surrogate pair or two spellings. Nulls, fractions,
  exponents, a byte order mark, and a last line with no end.

### For the owner to decide
Each of these was seen, and could hurt a user. None is counted as a bug, since README.md or NOTES.md
allows it, except that the last is the server library's timeout. The worst come first.

12. **Two gateways that use the same id lose a dinner.** North opens order `1`, and South opens its
    own `1`, from a kitchen 9 km away. South's courier is offered North's kitchen and customer, and
    South is told `assigned`. North hears `moved`, and South's food has no courier. Should an `order`
    with a known id and other places be refused?
13. **An offer that never arrived counts as declined.** Ann's gateway reads nothing for 25 s, as on a
    dead link, and then reconnects. Soup's offer to her has expired, so no round offers it again, and
    a pick of her gets `not_picked`. She stood idle at the kitchen while soup timed out.
14. **An order that has ended can't be tried again for an hour.** Soup times out, and Bo then comes
    free. Sending soup again gets `timed_out`, and a pick gets `not_picked`. If Ann accepts and then
    breaks down, her `unavailable` tells nobody, and both `cancel` and `order` get `assigned`. The
    only way out is a new id, which README.md doesn't mention.
15. **A delay can be lost in a reconnection.** `ready` has no reply, and README.md's steps for
    reconnecting don't repeat it. Soup is sent as ready, with `slack` 60. While that connection is
    still open, a new one sends soup with `ready_in` 900. The time is ignored without a word, and Ann,
    at the kitchen, is offered it as ready. This is the reverse of 9.
16. **A courier isn't told of a delay once they've accepted.** Ann accepts soup, which has `slack` 60.
    A `ready` of 1,800 s then gets `assigned`, and her gateway hears nothing.
17. **A late line on an old connection takes a call back.** Soup moves to a new connection, and the
    old one's `order` for it is read after that. The new one hears `moved`, and soup is dropped with
    no further word to it when the old one closes.
18. **A held order can time out beside idle couriers.** With `ready_in` 5, `slack` 0 and `timeout` 0,
    9 of 20 orders timed out with no offer, though 30 couriers were at the kitchen. The one second in
    which they could be offered fell between two rounds.
19. **An estimate can be promised with no courier in reach.** Cake has `ready_in` 1500 and `slack` 60,
    and the only courier is 3,000 s away. Its estimate is 1,597 s, where 3,100 s is the soonest. It's
    corrected only once cake joins the rounds.
20. **`invalid` doesn't say which request it's about.** A `ready` with `ready_in` -1, or an `accept`
    with no `courier`, gets an `invalid` that names soup, as a refused `order` does. A gateway that
    takes it for the end of the call is wrong, since soup is still on offer.
21. **A gateway that reads slowly can be cut off as if it read nothing.** With 2,000 to 32,000
    estimates due, one that read 20 a second and sent heartbeats was reset after about 70 s. One that
    read 50 a second wasn't. README.md says "if it reads nothing for 60 s".
