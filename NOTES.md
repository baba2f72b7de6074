# Notes

## Open questions
SPEC.md is a brief, so these were decided here, and the owner may want them otherwise.

- **What are the weights?** SPEC.md names travel, cooking time and waiting, but gives no numbers.
- **Is any courier too far away, or any order too early?** "As many orders as possible" is taken
  literally, so no. A courier who finds a job not worth it can refuse it.
- **Must anything survive a restart?** SPEC.md doesn't say so, and nothing is saved.

## Rules that must always hold
1. My dinner is never on offer to two couriers at once.
2. As a courier, I never have two offers at once, nor any while I'm out on a job.
3. Each round finds couriers for as many orders as it can, and no way of serving that many costs
   less.
4. If I cancel just as a courier accepts, only one of us wins, and we're both told the same thing.
5. My order's call finishes exactly once, and asking again doesn't change how it ended.
6. A job that I refused, or let expire, doesn't come back to me, and goes to someone else.
7. Waiting longer never puts me further back in line.
