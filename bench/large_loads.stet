// Times large loads of plain triggers, and checks how many fire in each.
import random
import thresholds { Monitor }
import ./checks { check_equal }

data Load {
  name: Text,
  counters: Int,
  triggers: Int,
  // How many keys each trigger draws.
  width: Int,
  increments: Int,
}

const loads: List<Load> = [
  Load { name: "quiet", counters: 1000, triggers: 100, width: 10, increments: 50_000_000 },
  Load { name: "crowded", counters: 100, triggers: 100_000, width: 4, increments: 10_000_000 },
  Load { name: "wide", counters: 100_000, triggers: 10, width: 100_000, increments: 10_000_000 },
  Load { name: "large", counters: 1_000_000, triggers: 500_000, width: 4, increments: 10_000_000 },
]

fn run(load: Load) {
  var monitor = Monitor<Int, Int>.new(), rng = random.new(1)

  // Increments average 100, so the thresholds are spread over twice what a sum is likely to reach.
  likely_sum = 100 * load.increments * load.width / load.counters
  triggers = List.filled_by(load.triggers, _ => {
    (List.filled_by(load.width, _ => rng.below(load.counters)), 1 + rng.below(2 * likely_sum))
  })

  start = Clock.monotonic()
  for number, (keys, threshold) in triggers { _ = monitor.watch(keys, threshold, number) }
  registered = Clock.monotonic()
  var fired = 0
  for _ in 0..load.increments {
    fired += monitor.add(rng.below(load.counters), rng.below(201)).size
  }

  nanoseconds = 1000 * (Clock.monotonic() - registered).micros() / load.increments
  due = triggers.count(((keys, threshold)) => {
    Set.of(keys).keys().sum(key => monitor.value(key)) >= threshold
  })

  check_equal("what fired in the {load.name} load", fired, due)
  Console.print(
    "{load.name}: registered in {(registered - start).ms()} ms, {nanoseconds} ns an increment, "
      + "{monitor.wakes} wakes, {monitor.rounds} rounds, {fired} fired"
  )
}

fn main() {
  for load in loads { run(load) }
}
