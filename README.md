# thresholds
A Stet package that watches sums of growing counters. A trigger names a set of counters and a
threshold, and fires on the very update that brings their sum to it. Most increments wake no trigger
at all. It suits pooled quotas, or achievements that span many statistics.

Add it with `stet add PATH/TO/THIS/FOLDER you/thresholds`, and then:

```stet
import you/thresholds { Monitor }

fn main() {
  // You choose the type of the counters' keys, and of the triggers' payloads.
  var usage = Monitor<Text, Text>.new()

  match usage.watch(["ann", "bo"], 100, "the team's quota is used up") {
    :waiting(_id) => {}  // Keep the id if you may want to cancel the trigger.
    :fired(message) => Console.print(message)  // The sum was already there.
  }

  for fired in usage.add("ann", 60) { Console.print(fired.payload) }  // Nothing fires.
  for fired in usage.add("bo", 40) { Console.print(fired.payload) }  // This prints the message.
}
```

demo/main.stet is a longer example. Build it with `stet build demo/main.stet -o tmp/demo`.

| Call | What it does |
|-|-|
| `watch(keys, threshold, payload)` | Registers a trigger. Returns `:waiting(id)`, or `:fired(payload)` if the sum is already at least the threshold. |
| `add(key, amount)` | Adds to a counter. Returns the triggers that fired, each with its `id` and `payload`. |
| `cancel(id)` | Removes a trigger and returns its payload, or none if it has fired or been canceled. |
| `value(key)` | Returns a counter's value. Every counter starts at 0. |
| `remaining(id)` | Returns what a trigger's sum still lacks, or none if it has fired or been canceled. |
| `waiting_count()` | Returns how many triggers are waiting. |
| `wakes`, `rounds` | Count the work that has been done, as described below. |

- **Order.** Triggers that fire on the same update come in the order they were registered.
- **Overflow.** A counter holds up to 2^63 − 1. `add` fails with `:overflow` if it would go past
  that, or with `:negative_amount`, and then changes nothing. A *sum* may be larger, and is still
  compared exactly.
- **The sum** includes what the counters held before the trigger was registered. A key that's given
  twice counts once, and the sum of no keys is 0.
- **An id** is never used twice, but only means something to the monitor that it came from.

## How it works, and what it costs
A trigger's *slack* is what its sum still lacks. A round shares just under half of the slack among
the trigger's k counters, and keeps the rest in reserve. Each counter keeps its triggers' wake-up
points in a heap. When it passes one, that trigger *wakes*, and gives it a fresh share from the
reserve. When the reserve can't pay, over half of the slack is gone. The trigger then adds up its
counters, and either fires or begins a new round.

So a trigger with threshold T has at most log2(T) + 1 rounds. Each visits its k counters, and has at
most 2k wakes. A visit or a wake takes O(log m) time, on a counter with m triggers. A trigger on one
counter is only woken to fire. An increment that wakes nobody looks up its counter, and compares it
with the nearest wake-up point. Memory is reused as triggers come and go, but doesn't shrink.

bench/main.stet gave these times, which include the wakes, on one core:

| Counters | Triggers | Keys in each | Increments | Wakes | Time for an increment |
|-:|-:|-:|-:|-:|-:|
| 1,000 | 100 | 10 | 50 million | 6,628 | 12 ns |
| 100 | 100,000 | 4 | 10 million | 2.8 million | 120 ns |
| 100,000 | 10 | about 63,000 | 10 million | 1.0 million | 95 ns |
| 1,000,000 | 500,000 | 4 | 10 million | 2.9 million | 300 ns |

## What's proved, and what's tested
These are proved, for any series of calls and any numbers:
- `add` returns exactly the waiting triggers whose sums have now reached their thresholds, each once,
  with its own payload and in the order they were registered. The others keep waiting.
- `watch` fires at once exactly when the sum is already there. Otherwise it returns an id that the
  monitor has never used.
- A trigger that has fired or been canceled never fires again. Registering or canceling one changes no
  other trigger and no counter.
- A counter is the sum of the amounts that were accepted. `add` refuses only a negative amount or an
  overflow, and then every counter and trigger is as it was.
- `remaining` is exact.
- Each new round has less than half of the last one's slack, and a round's reserve pays for fewer
  than 2k fresh shares.
- `watch`, `add` and `cancel` always end, and neither they nor `remaining` can panic. The one
  exception is an overflow in the tally of ids, wakes or rounds, which would take centuries.

The proofs are checked here for `Int` and `Text` keys. When you prove your own program, some of them
are checked again for your types, which takes a few seconds for each type of monitor.

These are only tested: `waiting_count`, the `wakes` and `rounds` tallies, the bounds above on a
trigger's total rounds and wakes, and that most increments wake nobody. Times are only measured. The
tests also compare the package with a model that adds up every sum after every update.
