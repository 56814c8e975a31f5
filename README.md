# thresholds
This Stet package watches sums of growing counters, and tells you on the very update that brings a sum
to its threshold. You choose the counters' keys, feed in increments, and get back whatever they fired.
Most increments wake no trigger at all, so they stay fast however many are waiting.

To use it, run `stet add PATH/TO/THIS/FOLDER you/thresholds`.

## Plain trigger or quota?
- Choose a **[plain trigger](#plain-triggers)** for something that happens once, such as an achievement
  that spans many statistics. It counts all that its counters ever held, and fires once. Its counters
  and its threshold can't be changed.
- Choose a **[quota](#quotas)** for something that renews or changes, such as a team's monthly
  allowance. It counts what its members were given in this period, and its *alerts* fire again in every
  period. Members can join and leave, and an alert's level can change.

One monitor holds both kinds, and any number of them can share a counter. Where this page just says
"trigger", that includes a waiting alert.

## Plain triggers
A plain trigger names a set of counters and a threshold, and has a *payload* that you get back when it
fires. This program prints "Monster hunter: 100 slain".

```stet
import you/thresholds { Monitor }

fn main() {
  // You choose the type of the counters' keys, and of the triggers' payloads.
  var game = Monitor<Text, Text>.new()

  match game.watch(["goblins", "trolls"], 100, "Monster hunter: 100 slain") {
    :waiting(_id) => {}  // Keep the id if you may want to cancel the trigger.
    :fired(badge) => Console.print(badge)  // The sum was already there.
  }

  for fired in game.add("goblins", 60) { Console.print(fired.payload) }  // Nothing fires.
  for fired in game.add("trolls", 40) { Console.print(fired.payload) }  // This prints the badge.
}
```

Apart from `watch`, these calls serve quotas' alerts too.

| Call | What it does |
|-|-|
| `watch(keys, threshold, payload)` | Registers a plain trigger. Returns `:waiting(id)`, or `:fired(payload)` if the sum is already at least the threshold. |
| `add(key, amount)` | Adds to a counter. Returns the triggers that fired, each with its `id` and `payload`. |
| `add_batch(increments)` | Adds a whole [batch](#batches), and says which increment fired each trigger. |
| `cancel(id)` | Removes a trigger and returns its payload, or none if it has fired or been canceled. An alert is removed even if it's silent. |
| `value(key)` | Returns a counter's value. Every counter starts at 0. |
| `remaining(id)` | Returns what a trigger's sum still lacks, or none if it isn't waiting. For an alert, that's its level less the usage. |
| `waiting_count()` | Returns how many triggers are waiting, including alerts. |
| `wakes`, `rounds` | Count [the work](#what-it-costs) that has been done. |

- **Order.** Triggers and alerts that fire on the same update come in one list, in the order they
  were first registered.
- **Overflow.** A counter holds up to 2^63 − 1. `add` fails with `:overflow` if it would go past
  that, or with `:negative_amount`, and then changes nothing. A *sum* may be larger, and is still
  compared exactly.
- **A plain trigger's sum** includes what the counters held before it was registered. A key that's
  given twice counts once, and the sum of no keys is 0.
- **An id** is never used twice, but only means something to the monitor that it came from. Another
  monitor may take it for one of its own, and cancel the wrong trigger or renew the wrong quota.
- **A monitor can't be saved and restored,** and its ids can't be written down. A service that
  restarts has to rebuild it from its own records, including each quota's usage and which alerts have
  fired.

## Quotas
A quota's *usage* is what its members were given in this period, while they were members. An alert
fires when the usage reaches its *level*, and waits again once the quota is renewed.

```stet
import you/thresholds { Monitor }

fn main() {
  var usage = Monitor<Text, Text>.new()
  team = usage.open_quota(["ann", "bo"])

  match usage.add_alert(team, 100, "the team's quota is used up") {
    :waiting(_id) => {}  // Keep the id if you may want to change its level or cancel it.
    :fired(fired) => Console.print(fired.payload)  // The usage was already there.
  }

  for fired in usage.add("ann", 120) { Console.print(fired.payload) }  // This prints the message.
  Console.print("January: {usage.renew(team)}")

  usage.join(team, ["cy"])
  for fired in usage.add("cy", 100) { Console.print(fired.payload) }  // So does this.
}
```

demo/main.stet is a longer example, in which a team's plan is raised with `set_level`. Build it with
`stet build demo/main.stet -o tmp/demo`.

| Call | What it does |
|-|-|
| `open_quota(keys)` | Opens a quota with a usage of 0, and returns its id. A key that's given twice counts once. |
| `usage(quota)` | Returns its usage, as an exact `i128`. |
| `join(quota, keys)` | Adds members, who bring no usage. It ignores a key that's a member already. |
| `leave(quota, keys)` | Removes members, whose usage stays. It ignores a key that isn't a member. |
| `renew(quota)` | Returns the ended period's usage, and starts the next at 0. |
| `close_quota(quota)` | Returns the usage, and cancels the quota's alerts. |
| `add_alert(quota, level, payload)` | Registers an alert. Returns `:waiting(id)`, or `:fired(fired)` with its `id` and `payload` if the usage is already there. It stays for later periods either way. |
| `set_level(id, level)` | Changes an alert's level. Returns its `id` and `payload` if that fires it, or else none. |

- **An alert** is *waiting* while the usage is below its level, and otherwise *silent*. It fires each
  time that it goes from waiting to silent, and keeps its id until it's canceled or its quota is closed.
- **A level** is from 1 to 2^63 − 1, whatever the counters hold.
- **Give `join` and `leave` many keys in one call,** since each call visits all of the quota's members.
  Joining 50,000 keys singly took 37 s.
- **A refusal** changes nothing. A call fails with `:closed` if its quota is closed, with
  `:no_such_alert` if `set_level` is given any other id than an existing alert's, or with
  `:level_too_low`.
- **Payloads.** An alert hands back a copy each time, so `add_alert`, `set_level`, `join`, `leave` and
  `renew` need a payload type that can be copied. The other calls take any.

## Batches
`add_batch` takes a list of increments, and applies them in order as `add` would. It stops at the first
bad one, so you can set that record aside and send the rest.

```stet
import you/thresholds { FiredAt, Increment, Monitor }

// Positions count from the start of the batch that was sent, which was record number `first`.
fn announce(fired: [FiredAt<Text>], first: Int) {
  for each in fired { Console.print("record {first + each.position}: {each.payload}") }
}

fn main() {
  var usage = Monitor<Text, Text>.new()
  _ = usage.watch(["ann", "bo"], 30, "the team has used 30")
  _ = usage.watch(["ann"], 100, "ann has used 100")
  records: List<Increment<Text>> = [
    Increment { key: "ann", amount: 10 },
    Increment { key: "bo", amount: 20 },  // This fires the team's trigger.
    Increment { key: "ann", amount: -1 },  // This is set aside.
    Increment { key: "ann", amount: 90 },  // This fires ann's.
  ]

  var first = 0
  loop {
    match usage.add_batch(records[first..]) {
      :accepted(fired) => {
        announce(fired, first)
        break
      }
      :refused(fired, reason, position) => {
        announce(fired, first)  // These fired before the bad record, and won't be returned again.
        Console.print("record {first + position} is set aside: {reason}")
        first += position + 1
      }
    }
  }
}
```

- **What fired** comes in one list, each with its `id`, its `payload` and the `position` of the
  increment that fired it, counting from 0. It's in order of position, and at one position in the order
  they were first registered.
- **An increment is bad** if its amount is negative, or would overflow what its counter holds by then.
  The call then returns `:refused`, with the `reason` that `add` would fail with and the `position`.
- **A refused batch isn't undone.** The increments before the bad one stay accepted, and the refusal
  has what they fired. Those after it aren't tried.
- A batch may be empty, may have a key any number of times, and works with any payload.

## What it costs
A trigger works in *rounds*. In each, it gives its counters shares of what its sum still lacks, and a
counter only *wakes* it by going past its share. A monitor counts those in `rounds` and `wakes`.

- **An increment that wakes nobody** looks up its counter and checks its nearest wake-up point. It does
  nothing for the quotas that the counter is in.
- **A trigger** on k counters, with a threshold or a level of T, has at most log2(T) + 1 rounds. Each
  visits its k counters, and has at most 2k wakes. A visit or a wake takes O(log m) time on average, on
  a counter that m triggers are waiting on. A trigger on one counter is only woken to fire.
- **An alert's bounds** may start afresh at a call on its quota or on one of that quota's alerts, and at
  no other call.
- **Triggers on the same counters** usually share their work. But plain triggers that keep arriving
  below the others may share nothing, and then each costs what it would alone. The same goes for
  different quotas, but not for the alerts of one.
- **A quota's memory** grows with its members plus its alerts, in whatever order their levels were set.
  So does each increment's work for it, and an increment wakes it at most once.
- **An increment that fires a quota's alerts visits its members,** once for all that it fires. So 1,000
  alerts that fire on 1,000 separate increments cost 1,000 visits to each member.
- **A call on a quota or an alert** visits that quota's members a few times at most. A renewal, a change
  of members or a closing visits its alerts too. So does a call that [moves them](#how-it-works) to
  another line, and a `cancel` that gives back their spare room. Each visit takes O(log) time on average.
- **A new alert** takes its id as `watch` does, which now and then has to pass over other triggers'
  places, or make room for more.
- **Memory is reused** as triggers, alerts, members, quotas and periods come and go, even on other
  counters and quotas. So it depends on how many counters there are, and on the busiest moment so far.

bench/plain_month.stet is a billing service's month, with plain triggers and no quotas. It has 200,000
accounts in teams and organizations, 660,000 triggers of which a third fire, 20 million increments, and
11,000 limits that are raised. These are medians of five runs on one core, and runs vary by about 15%.

| Keys | To register | For the month | Time for an increment | Peak memory, with the caller's |
|-|-:|-:|-:|-:|
| Integers | 0.13 s | 2.3 s | 115 ns | 66 MB |
| Text of about 16 bytes | 0.18 s | 5.7 s | 290 ns | 80 MB |

Most of that is the wait for memory as a key is looked up, on a machine where a cache miss takes
250 ns. bench/large_loads.stet gave these times there, with plain triggers and integer keys. They
include the wakes too.

| Counters | Triggers | Keys in each | Increments | Wakes | Time for an increment |
|-:|-:|-:|-:|-:|-:|
| 1,000 | 100 | 10 | 50 million | 6,628 | 13 ns |
| 100 | 100,000 | 4 | 10 million | 2.8 million | 220 ns |
| 100,000 | 10 | about 63,000 | 10 million | 1.0 million | 190 ns |
| 1,000,000 | 500,000 | 4 | 10 million | 2.9 million | 450 ns |

## What's proved, and what's tested
A promise that's proved holds of the code that runs, for any series of calls and any numbers, within
[two limits](#where-the-proofs-stop). One that's only tested was checked on some inputs.

### The answers
| Promise | How it's checked |
|-|-|
| `add` returns exactly the waiting triggers whose sums have now reached their thresholds, each once, with its own payload and in the order they were registered. The others keep waiting. | Proved |
| `watch` fires at once exactly when the sum is already there. Otherwise it returns an id that the monitor has never used. | Proved |
| A plain trigger that has fired or been canceled never fires again. Registering or canceling one changes no other trigger and no counter. | Proved |
| A counter is the sum of the amounts that were accepted. `add` refuses only a negative amount or an overflow, and then every counter and trigger is as it was. | Proved |
| An alert is waiting just while its quota's usage is below its level. It fires, once and with its id and payload, on any call that turns it from waiting to silent, or as it's registered if the usage is already there. It never fires otherwise, nor after it's canceled or its quota is closed. | Proved |
| A quota's ended periods and present usage add up to just what was accepted for its members while they were members. Its id is never used again. | Proved |
| A call on a quota or an alert changes no counter's value, plain trigger or other quota. It's refused only for [the reasons above](#quotas), and then changes nothing. | Proved |
| A batch stops at its first bad increment and nowhere else, with that one's reason and position. Every counter and every quota's usage has then gained just what the accepted increments gave it. | Proved |
| Whether or not it's refused, a batch returns exactly the triggers and alerts that those increments brought to their thresholds or levels. Each comes once and in order, with its own payload and the position of the very increment that did so. The others keep waiting. | Proved |
| `remaining`, `usage` and `waiting_count` are exact. | Proved |
| Every call that changes a monitor ends. Those calls, `value`, `usage` and `remaining` can only panic at the two limits. | Proved |

The tests check the answers too. test/model.tests compares them with a plain model that adds up every
sum after every update, and test/quota_model.tests with one that adds each amount to every quota that
it's for. test/large_quotas.sh checks them with a million members, alerts or quotas, and
test/large_batches.sh with batches of a million.

### The costs
Times are only measured. A *line* holds triggers that share their work, as [described below](#how-it-works).

| Promise | How it's checked |
|-|-|
| Each trigger keeps to its own bounds, even if others share its counters. A round has at most 2k wakes, and begins with under half of what the sum lacked as the last one began. So there are at most log2(T) + 1 rounds. The same goes for an alert, from each time that its bounds start afresh. | Proved, of the work that `wakes` and `rounds` count. It relies on the next two promises, which are only tested. |
| Increments and `watch` never start the bounds afresh, for a plain trigger or an alert. | Only tested. test/work.tests follows one trigger's rounds while others come and go, and an alert's through several periods. |
| `wakes` and `rounds` leave out no work but a line's [handing over](#where-the-proofs-stop). | Only tested, in test/work.tests. |
| A call on a quota or an alert never starts afresh the bounds of a plain trigger or of another quota's alert. | Proved |
| All of a quota's waiting alerts stand in one line. | Proved |
| If `add` accepts an increment that wakes nobody, it takes a short path and never enters the code that wakes triggers, unless the counter is new. | Proved |
| Most increments wake nobody, a line is woken as one, and a trigger on one counter is only woken to fire. | Only tested, in test/work.tests. |
| Waiting triggers don't slow the short path, or the first increment of a new counter. | Only tested. test/quiet.sh checks that each does no more work beside 3,000 triggers than beside 3. For the short path, they're on that counter alone, on one set of counters, on many sets or on many quotas. |
| A wake, and joining or leaving a line, take O(log) time. | Only tested. test/growth.sh counts their work in crowds of 100 and 10,000. |
| A call on a quota takes O(log) time for each member or alert that it visits. | Only tested. test/growth.sh counts its work among 100 and 10,000 other quotas and triggers, and a renewal's with that many members. |
| A quota's time and memory grow with its members plus its alerts, in any order of levels, and an increment wakes it at most once. | Only tested. test/levels.sh compares the work and memory of falling levels with those of rising ones, and test/levels.tests checks wakes and memory in random series of calls. |
| A batch causes no more wakes or rounds than its increments would. | Only tested. test/quota_model.tests compares it with a copy of the monitor that's given them one at a time. A batch calls `add` for each, but no claim says that it takes the short path. |
| Memory is reused. | Only tested, in test/memory.tests and test/memory.sh. |

### Where the proofs stop
- **Two limits are checked as it runs,** and going past either panics. The counts of ids, wakes and
  rounds have 63 bits. Triggers and their wake-up points are numbered in 32 bits, which only `watch`
  and the calls that can set an alert waiting can use up. That should take about 3 billion alerts and
  waiting triggers, or 4 billion keys among them, but those figures aren't proved. Running out of
  memory isn't covered.
- **The bounds on a trigger's work** only cover what `wakes` and `rounds` count. A line on several
  counters has its work counted for the trigger that's first in it. When the line is handed over to
  another, that one begins its round again, and that isn't counted.
- **The types.** The proofs are checked here for `Int` and `Text` keys. If a claim of yours relies on
  the package's, Stet checks them again for your types, which takes about 20 seconds on four cores.
  test/own_proof.sh is an example.

The claims that you can rely on are in thresholds.stet, quotas.stet and batches.stet, and proved.stet
has laws about a series of calls. They're written in terms of totals.stet and ledger.stet. To read any
module without its proofs, run `stet doc FILE --code`.

## How it works
You don't need this part to use the package. To change it, start here, and then read the map of modules
at the top of thresholds.stet, the rules in NOTES.md, and AGENTS.md for where the tests go.

A trigger's *slack* is what its sum still lacks. A round shares just under half of the slack among
the trigger's counters, and keeps the rest in reserve. Each counter keeps its triggers' wake-up
points, and the room that's left before the nearest. When it passes one, that trigger wakes, and gives
it a fresh share from the reserve. When the reserve can't pay, over half of the slack is gone. The
trigger then adds up its counters, and either fires or begins a new round.

Triggers on the same set of counters, such as the alerts at 50, 80 and 100 percent of a quota, stand
in *line*. Only the one with the lowest threshold shares out its slack, and when it fires or is
canceled, one visit to the counters hands over to the next. Joining or leaving a line takes O(log n)
time on average, in a monitor that has held n triggers at once. A newcomer with the lowest threshold
starts a line of its own if the first in line has been woken in its current round.

A quota's usage is its members' sum less a *base*, which is worked out again when it's renewed or its
members change. That's why an increment has nothing to do for a quota. A waiting alert is a trigger
that counts from that base, with its level for a threshold.

All of a quota's waiting alerts stand in one line, in whatever order their levels were set. A lower
alert goes to the front, even of one of the same quota's that has been woken. If the one that has been
woken is a plain trigger or another quota's, it keeps its round, and the quota's alerts move to another
line together. A quota with more than 16 alerts doesn't look for a line to share.
