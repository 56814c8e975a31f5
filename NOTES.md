# Notes

## Open questions about the spec
- **Is it enough that each increment's work for a quota grows with its members plus its alerts?**
  Rule 12 is read that way. An increment that fires alerts visits the members once, to hand over to
  the next alert. So 1,000 alerts that fire on 1,000 separate increments cost 1,000 visits, in any
  order of levels.

## Rules that must always hold
1. **My trigger fires on time.** It fires on the very update that brings the sum of its counters to
   its threshold, never earlier and never later. If the sum is already there, it fires as I register it.
2. **It fires once,** and hands back the payload that I gave it.
3. **A trigger that I canceled never fires,** and canceling it disturbs no other.
4. **No count is lost or wraps around.** A counter is the sum of the increments that were accepted,
   and one that's refused changes nothing.
5. **A large threshold costs little.** Each round at least halves a trigger's slack, and within a
   round the trigger is woken at most twice as many times as it has counters.
   That holds for an alert too, between the calls on its quota or that quota's alerts.
6. **Waiting triggers don't slow my increments.** One that wakes nobody only checks its counter's
   nearest wake-up point, however many quotas the counter is in.
7. **My alert fires each time that it goes from waiting to silent,** once, and on that very call. It
   never fires after I cancel it or close its quota.
8. **No usage is lost or counted twice.** A quota's ended periods and present usage add up to exactly
   what was accepted for its members while they were members.
9. **A call on my quota disturbs nothing else.** It changes no counter's value, no plain trigger and
   no other quota, and one that's refused changes nothing.
10. **My batch counts as its increments would.** It leaves every counter and every quota's usage just
    as they would, given one at a time up to the first bad one.
11. **A batch costs no extra work.** It causes no more wakes or rounds than those increments would.
12. **My quota's cost doesn't depend much on the order of its alerts' levels.** Its memory, a call on
    it or its alerts, and an increment's work for it grow with its members plus its alerts, and not
    with their product.
13. **A call on my quota or its alerts never starts afresh the bounds of rule 5** for a plain trigger
    or another quota's alert.
14. **Memory depends on the most that my monitor has held at once,** and not on what has come and gone.

Rules 1 and 2 are about plain triggers, and rule 7 takes their place for alerts. Each increment of a
batch is an update of its own, so a batch hands back all that it fired, even if it's then refused.

## Other rules
- A line of triggers on several counters is woken as one, so `wakes` counts that once, and `rounds`
  counts only the first round of one that's waiting behind. A trigger that was given a single key
  counts one wake when it fires, even if others fire with it.
- Once a lower newcomer has started a line of its own, later triggers on those counters line up with
  it, or start another line if that one has emptied. They don't go back to the older line. An alert
  is the exception, since it joins its quota's other waiting alerts.
- Counters are never reset or forgotten, so a monitor keeps every key that it has counted, watched or
  had in a quota. A key that only leaves a quota isn't kept.
- If a call has both a closed quota or a missing alert and a level that's too low, its refusal names
  the quota or the alert. An alert whose quota was closed is missing, like one that was canceled.
- `rounds` counts a first round for an alert each time that it's set waiting: when it's registered,
  when its level is changed, when its quota is renewed or its members change, and when its quota's
  alerts move to another line. It counts one too if the alert has been woken in its round, and a lower
  one of the same quota goes ahead of it.
