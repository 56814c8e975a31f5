# Reviews

## 2027-01-07, at c7c54df
One bug, in memory. No wrong firing, lost count or panic was found.

### Bug: an open quota keeps the memory of its canceled alerts
**Input.** Each day, open a quota on a new key, register 20,000 alerts on it, cancel them all, and
leave the quota open.

```stet
pub fn play(days: Int) -> Int {
  var monitor = Monitor<Int, Int>.new()
  for day in 0..days {
    quota = monitor.open_quota([day])
    var ids = List<TriggerId>()
    for level in 1..=20_000 {
      if monitor.add_alert(quota, level, 0) is :waiting(id) { ids.push(id) }
    }

    for id in ids { _ = monitor.cancel(id) }
  }

  monitor.waiting_count()  // 0
}
```

**The right answer** is about the same memory after any number of days. README.md says that "memory is
reused as triggers, quotas and periods come and go, even on other counters", and so depends on the
counters and the busiest moment. There are never more than 20,000 alerts here, and a day leaves only
one counter and one quota with no alerts.

**What it did.** It grew by 1 MB a day. `stet eval --cost` counts 7.6 MB of heap for 4 days, 50 MB for
44 and 386 MB for 365. A built program had 270 MB resident for 365 days, and 1,100 MB for 1,460.
Renewing each quota afterward doesn't help. If each is closed, the heap is 4.5 MB for 4 days and for
365, and with plain triggers in place of the alerts it's 2 MB for 365.

### For the owner to decide
These are as README.md or NOTES.md describes them, but could hurt a user.
- **Should members be cheap to add one at a time?** Each `join` visits all of the quota's members, as
  its ticket allows. On a quota with three alerts, joining 10,000 keys singly takes 1.4 s, 20,000 take
  5 s and 50,000 take 39 s. One call with all 50,000 takes 0.01 s.
- **Is it right that a refused batch carries its firings?** This is the open question in NOTES.md, and
  it works as described. A caller that only looks at `:accepted` loses those firings for good, and one
  that sends the whole batch again counts its start twice: 10 and −1, sent twice, leave a value of 20.

The owner has already accepted these two, which still happen:
- Another monitor's ids cancel this one's trigger and renew its quota, with no refusal.
- Triggers that arrive ever lower share nothing. A thousand on the same 1,000 keys, with an increment
  after each and 2 million more at the end, took 7.3 million wakes and 3 s. In rising order they took
  9,489 and 0.03 s.

### What was tried
All of it was done from a separate program that imports the package.
- 20,000 random runs, 6.5 million steps in all, against a new plain model. They mixed every call, with
  repeated and empty keys, ties, negative amounts and numbers up to 2^63 − 1, and sent the rest of each
  refused batch again. Every answer agreed, and a batch's wakes and rounds equaled those of single calls.
- Text keys that are empty, hold a NUL, differ only in case or Unicode form, or are a megabyte long. A
  record as a key, and a payload that can't be copied, in a refused batch.
- Time and memory with a million keys that are multiples of 2^32 or 2^42, 300,000 tied triggers on one
  shared counter, 10,000 quotas on the same members, a million alerts whose levels all change, and
  quotas whose 20,000 members leave. None took over 5 s.
- An importer's own claims about quotas and batches, with its own types. They were proved in 30 s.

The limits of billions of triggers and keys weren't tried.

## 2027-01-07, a second review, at 6566d31
No new bug was found. The code hasn't changed since the review above, so its bug is still open.

### For the owner to decide
- **Should a quota's alerts always share one line?** It's accepted that triggers that arrive ever lower
  share nothing, but for alerts that also costs memory, and stalls the next renewal. Open a quota on
  100,000 members. Register alerts at levels just over a billion, each one lower than the last, and
  after each add 10,000 to another member. README.md describes the cause, and later renewals take 5 ms.

  | Alerts | Peak memory | To register | The next renewal |
  |-|-:|-:|-:|
  | 100, falling | 657 MB | 1.3 s | 1 s |
  | 1,000, falling | 5,300 MB | 18 s | 14 s |
  | 1,000, rising | 13 MB | 0.7 s | 3 ms |

- **Should a monitor outlast a restart?** An importer can't save a `Monitor` as bytes, and can't print
  a `QuotaId` or write one as JSON. So a billing service that restarts in mid-month has to rebuild each
  quota's usage, and which alerts have fired, from records of its own. The spec doesn't ask for saving,
  and README.md doesn't say that it's missing.

### What was tried
All of it was done from separate programs that import the package, apart from the last item.
- **Other types, and larger crowds.** 3,000 random runs against a new plain model, with seven pairs of
  key and payload types, among them variants, optionals, tuples, lists, Bools, empty and 300-byte
  payloads. The monitor was often replaced by a copy. 224 of the runs had 12,000 steps, with either
  sets of up to 1,500 keys or 60 quotas on 12 keys. Every answer agreed.
- **Other targets.** 560 such runs, with numbers up to 63 bits, also passed as JavaScript and as Wasm.
- **Ids past 32 bits.** After 4.4 billion triggers were registered and canceled, no old id had come back
  to life, and triggers and alerts from before and after them fired in the right order.
- **Payloads with a cleanup** were each dropped once, whether they fired at once, fired in a refused
  batch, were canceled or were still waiting at the end.
- **Four cores** fed one locked monitor 2 million refused batches while they renewed its quota. The
  periods added up, and as many alerts fired as the periods called for.
- **The gaps that README.md names.** A batch took about as long as single calls, 21 to 23 ns an
  increment, beside 3 quotas or 500,000. Handing a line on 100,000 counters over 1,000 times took under
  a second. 786,000 silent alerts didn't hold up 3 million new ones, which took 1 s in all.
- **Other loads.** 5 million records of which every second is bad, and 100,000 quotas that share one
  busy account. Memory stayed level over 10,000 changes of plan, 2,000 quotas that shrank from 20,000
  members or were given one key 20,000 times, and 1,000 days that each left one trigger of 20,000.
- **An importer's own claims** were proved and released with variant and Bool keys, and with float and
  empty payloads. The large batch of TICKET.md passes in an importer's `stet run` and `stet test`.
- The demo runs, and the two benchmarks meet README.md's figures for time and memory.

Billions of triggers or keys waiting at once still weren't tried, since they don't fit in memory here.
