# Reviews

## 2027-01-09, after `pick`

**No bug found.**

### What was tried
All of this was on the built server, except that waits of over two minutes were simulated.

- **Rounds.** About 7,400 small ones, full of ties and refusals, agreed with a brute force that also
  checked NOTES.md's rules for ties. Sixteen layouts of 2,000 orders and up to 5,000 couriers took
  from 0.3 s to 6.7 s each, and `status` was answered within about 10 ms meanwhile.
- **Races.** 1,500 races of an `accept`, a `pick` and a `cancel`, from three gateways, each had one
  outcome that all were told. Picks, answers and cancellations during a slow round all stood.
- **Rules that meet.** A pick with `slack` at its edge, with a new cooking time, with an expired
  offer, with a timeout that's up, and with a dropped order.
- **Text.** About 50 odd lines, such as repeated fields, bad UTF-8, deep nesting, huge numbers and
  the longest ids and lines. A line sent a byte at a time, among offers. Odd flags.
- **Connections.** 120 strangers, half-closes, a silent gateway that's still being sent offers,
  readers that paused for 30, 55 and 70 s, a burst of 100,000 picks, a restart, and a shutdown in
  the middle of a full round.

### For the owner to decide
Each of these was seen, and could hurt a user. None is counted as a bug, since README.md or NOTES.md
allows it. The worst come first.

1. **A held order can keep the only courier idle while ready food goes cold.** Send cake with
   `ready_in` 3600 and `slack` 60. Forty minutes later, report Ann at that kitchen, and send soup,
   which is ready there. Nobody gets an offer for 19 minutes, and then Ann is offered cake. She could
   have delivered soup in 100 s. The time since an order was booked counts as waiting, so booking
   ahead is enough to cause this. So is distance: with Ann at cake's kitchen and 600 s left to cook,
   ready soup 2.5 km away got no offer, and timed out after its `timeout` of 40. Should a held
   order's courier be offered other food?
2. **A job can be forgotten before its pickup.** Ann accepts cake, which has `ready_in` 7200 and no
   `slack`. After 62 minutes, a `cancel` of cake gets `no_such_order`, and a plain `available` gets
   Ann an offer of a second job. Should the hour run from when the food is ready?
3. **A restart forgets who has a job.** Ann accepts soup, and the server restarts. Her repeated
   `accept` gets `no_such_offer`, and soup, sent again, can be assigned to Bo too. `welcome` doesn't
   tell a gateway that the server has restarted.
4. **A dispatcher can't always pick the courier who is inside the restaurant,** which is the ticket's
   own example. With Ann at the kitchen, a pick for an order with `ready_in` 300 and `slack` 60 gets
   `not_picked`. So does a pick for an order whose offer she missed. This is NOTES.md's open question.
5. **A customer can be left with another courier's estimate.** Soup is on offer to Ann, with an
   estimate of 200 s. Bo, 20 km away, is picked and accepts before the next round. The call ends with
   200 s as its last estimate, though he needs 4,100 s. The ticket has estimates follow rounds. Should
   `assigned` bring one too?
6. **A pick can end somebody else's order.** Soup's timeout is up, but Ann is still deciding on it.
   She's picked for pie, and soup times out, though Bo is free. The dispatcher hears just `picked`.
7. **A cancellation can be lost.** One that comes before its `order` gets `no_such_order`, and the
   order then gets a courier. One from a gateway with 10,000 unread replies lost to an `accept` that
   was sent 2 s later.
8. **A late answer counts for a newer offer.** Ann is offered soup that's ready, and is overruled.
   The kitchen puts it off by 3,000 s, and she's picked again. Her `accept` of the first offer is
   `confirmed`, for food that's 50 minutes away.
9. **A reconnection forgets refusals and delays.** Ann refuses soup, and its kitchen puts it off by
   900 s. Its gateway reconnects and sends the same `order` line, and Ann is offered it again, as ready.
10. **A courier can go missing unannounced.** North and then South report Ann, and South disconnects.
    Ann is no longer free, and North hears nothing, since `moved` is only sent about a call or an offer.
11. **No courier is too far away.** One 1,000 km away was offered food that's ready tomorrow.
