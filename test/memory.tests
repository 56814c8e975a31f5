// What a monitor holds depends on its counters and its busiest moment, and not on its history.
import random
import sim
import thresholds { Monitor, TriggerId }

// The most bytes that each counter may keep, and each trigger and key of the busiest moment.
const counter_bytes = 400
const trigger_bytes = 200
const key_bytes = 50

const players = 150

// A copy has all that the monitor holds, apart from the spare room in its lists. test/memory.sh
// counts that too.
pub fn bytes_held(monitor: Monitor<Int, Int>) -> Int {
  var copies = List<Monitor<Int, Int>>()
  copies.reserve(1)
  sim.bytes_allocated(() => copies.push(monitor))
}

// Whether a crowd's triggers stand in one line, or each adds a counter of its own.
type Crowd = in_line | apart
type Ending = canceled | fired

test "crowds that come and go on ever new counters use the same memory" (seed: u16) {
  crowd = each(Crowd.all)
  ending = each(Ending.all)
  var monitor = Monitor<Int, Int>.new(), rng = random.new(seed)
  var counters = players, most_triggers = 0, most_keys = 0, keys_kept = 0
  for _ in 0..30 {
    shared = List.filled_by(1 + rng.below(3), n => counters + n)
    counters += shared.size
    width = shared.size + Int(crowd is :apart)

    // A few of them, anywhere in the crowd, outlast the others.
    size = 1 + rng.below(players)
    kept = Set.of(List.filled_by(rng.below(3), _ => rng.below(size)))
    var leaving = List<TriggerId>()
    for player in 0..size {
      keys = if crowd is :apart { shared + [player] } else { shared }
      threshold = if kept.has(player) { 1_000_000 } else { 1 + rng.below(1000) }
      :waiting(id) = monitor.watch(keys, threshold, player) else panic("it fired at once")
      if not kept.has(player) { leaving.push(id) }
    }

    most_triggers = max(most_triggers, monitor.waiting_count())
    most_keys = max(most_keys, keys_kept + size * width)
    keys_kept += kept.size * width

    rng.shuffle(edit leaving)
    match ending {
      :canceled => for id in leaving { expect monitor.cancel(id) is not none }
      :fired => expect monitor.add(shared[0], 1000).size == leaving.size
    }
  }

  expect bytes_held(monitor)
    <= counter_bytes * counters + trigger_bytes * most_triggers + key_bytes * most_keys
}
