# Reviews

## 2027-01-07, at c7c54df
One bug, in memory. No wrong firing, lost count or panic was found.

### Bug: an open quota keeps the memory of its canceled alerts
**Input.** Each day, open a quota on a new key, register 20,000 alerts on it, cancel them all, and
leave the quota open.

```stet
pub fn play(days: Int) -> Int {
  var monitor = Monitor<Int, Int>.new()
  for day in 0..days {
    quota = monitor.open_quota([day])
    var ids = List<TriggerId>()
    for level in 1..=20_000 {
      if monitor.add_alert(quota, level, 0) is :waiting(id) { ids.push(id) }
    }

    for id in ids { _ = monitor.cancel(id) }
  }

  monitor.waiting_count()  // 0
}
```

**The right answer** is about the same memory after any number of days. README.md says that "memory is
reused as triggers, quotas and periods come and go, even on other counters", and so depends on the
counters and the busiest moment. There are never more than 20,000 alerts here, and a day leaves only
one counter and one quota with no alerts.

**What it did.** It grew by 1 MB a day. `stet eval --cost` counts 7.6 MB of heap for 4 days, 50 MB for
44 and 386 MB for 365. A built program had 270 MB resident for 365 days, and 1,100 MB for 1,460.
Renewing each quota afterward doesn't help. If each is closed, the heap is 4.5 MB for 4 days and for
365, and with plain triggers in place of the alerts it's 2 MB for 365.

### For the owner to decide
These are as README.md or NOTES.md describes them, but could hurt a user.
- **Should members be cheap to add one at a time?** Each `join` visits all of the quota's members, as
  its ticket allows. On a quota with three alerts, joining 10,000 keys singly takes 1.4 s, 20,000 take
  5 s and 50,000 take 39 s. One call with all 50,000 takes 0.01 s.
- **Is it right that a refused batch carries its firings?** This is the open question in NOTES.md, and
  it works as described. A caller that only looks at `:accepted` loses those firings for good, and one
  that sends the whole batch again counts its start twice: 10 and −1, sent twice, leave a value of 20.

The owner has already accepted these two, which still happen:
- Another monitor's ids cancel this one's trigger and renew its quota, with no refusal.
- Triggers that arrive ever lower share nothing. A thousand on the same 1,000 keys, with an increment
  after each and 2 million more at the end, took 7.3 million wakes and 3 s. In rising order they took
  9,489 and 0.03 s.

### What was tried
All of it was done from a separate program that imports the package.
- 20,000 random runs, 6.5 million steps in all, against a new plain model. They mixed every call, with
  repeated and empty keys, ties, negative amounts and numbers up to 2^63 − 1, and sent the rest of each
  refused batch again. Every answer agreed, and a batch's wakes and rounds equaled those of single calls.
- Text keys that are empty, hold a NUL, differ only in case or Unicode form, or are a megabyte long. A
  record as a key, and a payload that can't be copied, in a refused batch.
- Time and memory with a million keys that are multiples of 2^32 or 2^42, 300,000 tied triggers on one
  shared counter, 10,000 quotas on the same members, a million alerts whose levels all change, and
  quotas whose 20,000 members leave. None took over 5 s.
- An importer's own claims about quotas and batches, with its own types. They were proved in 30 s.

The limits of billions of triggers and keys weren't tried.
