# Notes

## Open questions about the spec
- It doesn't say whether a counter can be reset or forgotten. Its counters only grow, so none can:
  a monitor keeps every key that it has counted or watched.
- It doesn't say whether a trigger counts what its counters held before it was registered. "One
  already satisfied fires on registration" suggests that it does, so a threshold is for the whole sum.
- Should a monitor refuse an id that came from another? Today it can't tell, so `cancel` may remove
  an unrelated trigger. To tell, `new` would need a name from the caller or a random number, and ids
  would be larger.
- Should triggers on the same counters always share their wakes? Today a lower newcomer may start its
  own line, which keeps rule 5 for each trigger. If they always shared, there'd be fewer wakes in all,
  but a trigger's round would begin again whenever a lower one came and went.

## Rules that must always hold
1. **My trigger fires on time.** It fires on the very update that brings the sum of its counters to
   its threshold, never earlier and never later. If the sum is already there, it fires as I register it.
2. **It fires once,** and hands back the payload that I gave it.
3. **A trigger that I canceled never fires,** and canceling it disturbs no other.
4. **No count is lost or wraps around.** A counter is the sum of the increments that were accepted,
   and one that's refused changes nothing.
5. **A large threshold costs little.** Each round at least halves a trigger's slack, and within a
   round the trigger is woken at most twice as many times as it has counters.
6. **Waiting triggers don't slow my increments.** One that wakes nobody only checks its counter's
   nearest wake-up point.

## Other rules
- A line of triggers on several counters is woken as one, so `wakes` counts that once, and `rounds`
  counts only the first round of one that's waiting behind. A trigger that was given a single key
  counts one wake when it fires, even if others fire with it.
- Once a lower newcomer has started a line of its own, later triggers on those counters line up with
  it, or start another line if that one has emptied. They don't go back to the older line.
