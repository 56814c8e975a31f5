# Notes

## Rules that must always hold
1. **My plain trigger fires once, and on time.** It hands back my payload on the very update that
   brings the sum of its counters to its threshold, never earlier and never later. If the sum is
   already there, it fires as I register it.
2. **My alert fires each time that it goes from waiting to silent,** once, and on that very call.
3. **A trigger or an alert that I canceled never fires,** and canceling it disturbs no other. Closing
   a quota cancels its alerts.
4. **No count is lost, counted twice or wrapped around.** A counter is the sum of the increments that
   were accepted. A quota's ended periods and present usage add up to exactly what was accepted for
   its members while they were members.
5. **A large threshold or level costs little.** Each round at least halves the slack of a trigger or
   an alert, and within a round it's woken at most twice as many times as it has counters. Only an
   alert's bounds ever start afresh, and only at a call on its own quota or one of that quota's alerts.
6. **Waiting triggers don't slow my increments.** One that wakes nobody only checks its counter's
   nearest wake-up point, however many quotas the counter is in.
7. **A call on my quota disturbs nothing else.** It changes no counter's value, no plain trigger and
   no other quota.
8. **What's refused changes nothing,** whether it's an increment or a call on a quota or an alert.
9. **My batch is the same as its increments,** given one at a time up to the first bad one. It leaves
   every counter and every quota's usage just as they would, and causes no more wakes or rounds. It
   hands back all that they fired, even if it's then refused.
10. **My quota's cost doesn't depend much on the order of its alerts' levels.** Its memory, a call on
    it or its alerts, and each increment's work for it grow with its members plus its alerts, and not
    with their product.
11. **Memory depends on the most that my monitor has held at once,** and not on what has come and gone.

## Other rules
- A line of triggers on several counters is woken as one, so `wakes` counts that once, and `rounds`
  counts only the first round of one that's waiting behind. A trigger that was given a single key
  counts one wake when it fires, even if others fire with it.
- Once a lower newcomer has started a line of its own, later triggers on those counters line up with
  it, or start another line if that one has emptied. They don't go back to the older line. An alert
  is the exception, since it joins its quota's other waiting alerts.
- Counters are never reset or forgotten, so a monitor keeps every key that it has counted, watched or
  had in a quota. A key that only leaves a quota isn't kept.
- If a call has both a closed quota or a missing alert and a level that's too low, its refusal names
  the quota or the alert. An alert whose quota was closed is missing, like one that was canceled.
- `rounds` counts a first round for an alert each time that it's set waiting: when it's registered,
  when its level is changed, when its quota is renewed or its members change, and when its quota's
  alerts move to another line. It counts one too if the alert has been woken in its round, and a lower
  one of the same quota goes ahead of it.
