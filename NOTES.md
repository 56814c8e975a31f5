# Notes

## Open questions about the spec
- It doesn't say whether a counter can be reset or forgotten. Its counters only grow, so none can:
  a monitor keeps every key that it has counted or watched.
- It doesn't say whether a trigger counts what its counters held before it was registered. "One
  already satisfied fires on registration" suggests that it does, so a threshold is for the whole sum.

## Rules that must always hold
1. **My trigger fires on time.** It fires on the very update that brings the sum of its counters to
   its threshold, never earlier and never later. If the sum is already there, it fires as I register it.
2. **It fires once,** and hands back the payload that I gave it.
3. **A trigger that I canceled never fires,** and canceling it disturbs no other.
4. **No count is lost or wraps around.** A counter is the sum of the increments that were accepted,
   and one that's refused changes nothing.
5. **A large threshold costs little.** Each round at least halves a trigger's slack, and within a
   round the trigger is woken at most twice as many times as it has counters.
6. **Waiting triggers don't slow my increments.** One that wakes nobody only checks its counter's
   nearest wake-up point.

## Other rules
- Triggers on the same counters are woken as one, so `wakes` counts that once, and `rounds` counts
  only the first round of one that's waiting in line. A newcomer with the lowest threshold keeps its
  own shares if the first in line has been woken in its current round, which keeps rule 5 for both.
  Later newcomers line up with that one, or start a line of their own once its line has emptied.
