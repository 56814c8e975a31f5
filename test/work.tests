// How often triggers are woken.
import random
import thresholds { Monitor, TriggerId }
import ./helpers { Names, add, alert, waiting }

// Ways to spread a sum over a trigger's counters.
type Spread = one_counter | in_turn | at_random

fn Spread.key(self, counters: Int, turn: Int, edit rng: random.Rng) -> Int {
  match self {
    :one_counter => 0
    :in_turn => turn % counters
    :at_random => rng.below(counters)
  }
}

fn binary_digits(n: Int) -> Int { n.to_radix(2, 1).size }

// Follows the rounds of a trigger on the keys in `0..counters`. It has to be the only one that its
// increments wake, so that all of their work is its own.
type Follower {
  counters: Int,
  spread: Spread,
  // What its sum lacks now, and what it lacked when this round began.
  left: Int,
  opening_slack: Int,
  wakes_in_round: Int = 0,
  turn: Int = 0,
  rng: random.Rng = random.new(1),
}

fn Follower.new(counters: Int, spread: Spread, threshold: Int) -> Follower {
  Follower { counters, spread, left: threshold, opening_slack: threshold }
}

fn Follower.start_afresh(edit self, threshold: Int) {
  (@left, @opening_slack, @wakes_in_round, @turn) = (threshold, threshold, 0, 0)
}

// Adds to the next counter, and checks that the trigger fires on time and keeps to its bounds.
fn Follower.add(edit self, edit monitor: Monitor<Int, Int>, amount: Int) {
  (wakes, rounds) = (monitor.wakes, monitor.rounds)
  key = @spread.key(@counters, @turn, edit @rng)
  @left -= amount
  @turn += 1
  expect monitor.add(key, amount).size == Int(@left == 0)

  @wakes_in_round += monitor.wakes - wakes
  expect @wakes_in_round <= 2 * @counters
  if monitor.rounds > rounds {
    expect 2 * @left < @opening_slack
    (@opening_slack, @wakes_in_round) = (@left, 0)
  }
}

test "rounds are logarithmic in the threshold, and each has few wakes" {
  counters = each(1, 2, 3, 50)
  threshold = each(1, 7, 1000, 1 << 40, Int.max_value())
  spread = each(Spread.all)

  // Each increment is this fraction of what's left, so small ones make for the most rounds.
  fraction = each(2, 150)

  var monitor = Monitor<Int, Int>.new(), trigger = Follower.new(counters, spread, threshold)
  _ = monitor.watch(List.filled_by(counters, key => key), threshold, 0)
  while trigger.left > 0 { trigger.add(edit monitor, max(trigger.left / fraction, 1)) }

  expect 1 <= monitor.rounds <= binary_digits(threshold)
  expect monitor.rounds <= monitor.wakes <= 2 * counters * monitor.rounds
}

test "most increments wake nobody" {
  var monitor = Monitor<Int, Int>.new(), fired = 0
  _ = monitor.watch(List.filled_by(10, key => key), 100_000, 0)
  for n in 0..100_000 { fired += monitor.add(n % 10, 1).size }
  expect fired == 1 and monitor.wakes < 200
}

// These are the demo's uploads, with plain triggers in place of its quotas' alerts.
test "a plain trigger that's replaced by a higher one is seldom woken, and fires on time" {
  var monitor = Names.new()
  _ = waiting(edit monitor, ["ann", "bo"], 800, "A")
  _ = waiting(edit monitor, ["bo", "cy"], 500, "B")
  replaced = waiting(edit monitor, ["ann", "bo"], 1000, "C")
  expect add(edit monitor, "ann", 450) == [] and add(edit monitor, "cy", 150) == []
  expect add(edit monitor, "bo", 350) == ["A", "B"]
  _ = monitor.cancel(replaced)
  _ = waiting(edit monitor, ["ann", "bo"], 100_000, "D")
  for _ in 1..99_200 { expect add(edit monitor, "ann", 1) == [] }
  expect add(edit monitor, "ann", 1) == ["D"] and monitor.waiting_count() == 0
  expect monitor.wakes == 31
}

test "a trigger on one counter is only woken to fire" {
  var monitor = Monitor<Int, Int>.new()
  for threshold in 1..=100 { _ = monitor.watch([0], 10 * threshold, threshold) }
  for _ in 0..1000 { _ = monitor.add(0, 1) }
  expect monitor.waiting_count() == 0 and monitor.wakes == 100
}

test "a pool's line is woken as one, but each trigger on a single key is woken to fire" {
  keys: List<Int> = each([0], [0, 1])
  var monitor = Monitor<Int, Int>.new()
  for n in 0..3 { _ = monitor.watch(keys, 5, n) }
  expect monitor.add(0, 5).size == 3 and monitor.wakes == if keys.size == 1 { 3 } else { 1 }
}

test "a canceled trigger leaves nothing to wake" {
  var monitor = Monitor<Int, Int>.new()
  :waiting(id) = monitor.watch([0, 1], 100, 0) else panic("it fired at once")
  _ = monitor.cancel(id)
  expect monitor.add(0, 1000).is_empty() and monitor.wakes == 0
}

// Registers these thresholds on the same ten counters, and adds 1 to each counter in turn.
fn wakes_on_the_way(thresholds: [Int], increments: Int) -> Int {
  var monitor = Monitor<Int, Int>.new()
  for threshold in thresholds {
    _ = monitor.watch(List.filled_by(10, key => key), threshold, 0)
  }

  for n in 0..increments { _ = monitor.add(n % 10, 1) }
  monitor.wakes
}

test "of the triggers on the same counters, only the lowest is woken" {
  thresholds = each([500, 800, 1000], [1000, 800, 500], [800, 500, 500])
  expect wakes_on_the_way(thresholds, 500) == wakes_on_the_way([500], 500)
}

// If it began again after each of them, nothing would bound its wakes.
test "a trigger that has been woken keeps its round while a lower one comes and goes" {
  var monitor = Monitor<Int, Int>.new()
  _ = monitor.watch([0, 1], 1000, 0)
  _ = monitor.add(0, 250)  // This is one more than its share.
  :waiting(id) = monitor.watch([0, 1], 900, 1) else panic("it fired at once")
  _ = monitor.cancel(id)
  _ = monitor.add(0, 249)
  expect monitor.wakes == 1
}

test "the bounds hold for triggers that come and go on the same counters" (seed: u16) {
  counters = 3
  var monitor = Monitor<Int, Int>.new(), rng = random.new(seed), ids = List<TriggerId>()
  var sum = 0, most_rounds = 0
  for _ in 0..100 {
    match rng.below(10) {
      0 => {
        slack = 1 + rng.below(5000)
        if monitor.watch([0, 1, 2], sum + slack, 0) is :waiting(id) { ids.push(id) }
        most_rounds += binary_digits(slack)
      }
      1 => if rng.choice(ids) is some(id) { _ = monitor.cancel(id) }
      else => {
        amount = rng.below(200)
        _ = monitor.add(rng.below(counters), amount)
        sum += amount
      }
    }
  }

  expect monitor.rounds <= most_rounds and monitor.wakes <= 2 * counters * monitor.rounds
}

// Triggers that are canceled before the next increment are never woken, and nor are those that wait
// behind from the start. So all of the work here is one trigger's, and no other's allowance hides
// it.
test "one trigger keeps its own bounds while others share its counters" {
  counters = each(2, 3, 10)
  threshold = each(1000, 1 << 40)
  spread = each(Spread.all)
  fraction = each(2, 40)

  // A visitor that lacks less goes to the front of the line, and one that lacks the same ties.
  visitors_lack = each(1, 50, 100, 200)  // This is a percentage of the trigger's own slack.
  keys = List.filled_by(counters, key => key)
  var monitor = Monitor<Int, Int>.new()
  _ = monitor.watch(keys, 3 * threshold, 1)
  if each(false, true) {
    quota = monitor.open_quota(keys)
    _ = monitor.add_alert(quota, threshold, 0)
  } else {
    _ = monitor.watch(keys, threshold, 0)
  }

  _ = monitor.watch(keys, 2 * threshold, 2)

  var trigger = Follower.new(counters, spread, threshold)
  while trigger.left > 0 {
    left = trigger.left
    visitor = monitor.watch(keys, threshold - left + max(left * visitors_lack / 100, 1), 3)
    :waiting(id) = visitor else panic("it fired at once")
    _ = monitor.cancel(id)
    trigger.add(edit monitor, max(left / fraction, 1))
  }
}

// The calls on the other quota leave it with no alerts, so all of the work here is the neighbor's.
test "calls on a quota don't start afresh the bounds of a neighbor on the same counters" {
  counters = each(2, 10)
  is_plain = each(true, false)
  visiting_alerts = each(2, 20)
  spread = each(Spread.all)
  fraction = each(3, 15)
  keys = List.filled_by(counters, key => key)
  threshold = 1_000_000
  var monitor = Monitor<Int, Int>.new()
  (own, other) = (monitor.open_quota(keys), monitor.open_quota(keys))
  if is_plain {
    _ = monitor.watch(keys, threshold, 0)
  } else {
    _ = monitor.add_alert(own, threshold, 0)
  }

  var neighbor = Follower.new(counters, spread, threshold)
  while neighbor.left > 100 {
    // These begin behind the neighbor, and end up ahead of it.
    var visitors = List<TriggerId>()
    for n in 0..visiting_alerts {
      visitor = monitor.add_alert(other, threshold - n, 1)
      :waiting(id) = visitor else panic("it fired at once")
      visitors.push(id)
    }

    _ = monitor.set_level(visitors[0], threshold - neighbor.left + 1)
    for id in visitors { _ = monitor.cancel(id) }
    neighbor.add(edit monitor, neighbor.left / fraction)
  }
}

test "an alert keeps to the bounds of its level in each period, whatever its counters hold" {
  counters = each(1, 2, 50)
  level = each(1, 1000, 1 << 40, Int.max_value() / 4)
  spread = each(Spread.all)
  fraction = each(2, 40)
  keys = List.filled_by(counters, key => key)
  var monitor = Monitor<Int, Int>.new()
  for key in keys { _ = monitor.add(key, Int.max_value() - 3 * level) }
  quota = monitor.open_quota(keys)
  _ = monitor.add_alert(quota, level, 0)
  var alert = Follower.new(counters, spread, level)
  for _ in 0..3 {
    // Its first round has been counted already.
    (wakes, rounds) = (monitor.wakes, monitor.rounds - 1)
    while alert.left > 0 { alert.add(edit monitor, max(alert.left / fraction, 1)) }

    expect monitor.rounds - rounds <= binary_digits(level)
    expect monitor.wakes - wakes <= 2 * counters * (monitor.rounds - rounds)
    expect monitor.renew(quota) == level
    alert.start_afresh(level)
  }
}

test "after a renewal, only the lowest of a quota's alerts is woken" {
  var monitor = Monitor<Int, Int>.new()
  quota = monitor.open_quota(List.filled_by(10, key => key))
  for level in [1000, 800, 500] {
    _ = monitor.add_alert(quota, level, 0)
    _ = monitor.add(0, 100)  // This wakes it before a lower one arrives.
  }

  _ = monitor.renew(quota)
  wakes = monitor.wakes
  for n in 0..500 { _ = monitor.add(n % 10, 1) }
  expect monitor.wakes - wakes == wakes_on_the_way([500], 500)
}

test "a lower alert takes over its quota's line, and the one that was woken starts afresh" {
  var monitor = Monitor<Int, Int>.new()
  quota = monitor.open_quota([0, 1])
  _ = monitor.add_alert(quota, 1000, 0)
  _ = monitor.add(0, 250)  // This is one more than its share.
  _ = monitor.add_alert(quota, 900, 1)
  expect monitor.wakes == 1 and monitor.rounds == 3
  expect monitor.add(1, 750).size == 2 and monitor.wakes == 2
}

test "quotas with a few alerts on the same members still share a line, after lower ones too" {
  var monitor = Monitor<Int, Int>.new()
  quotas = List.filled_by(10, _ => monitor.open_quota([0, 1]))
  for quota in quotas { _ = monitor.add_alert(quota, 1000, 0) }
  _ = monitor.add(0, 250)
  for quota in reverse quotas { _ = monitor.add_alert(quota, 900, 1) }

  // The quota whose alert had been woken keeps its line, and the others have moved together.
  expect monitor.add(1, 750).size == 20 and monitor.wakes == 3
}

test "a member that joins, or a stranger that leaves, doesn't even begin a round" {
  var monitor = Monitor<Int, Int>.new()
  quota = monitor.open_quota([0, 1])
  _ = monitor.add_alert(quota, 100, 0)
  monitor.join(quota, [1])
  monitor.leave(quota, [2])
  expect monitor.rounds == 1
}

test "an alert counts a round each time that it's set waiting, and none while it's silent" {
  var monitor = Names.new()
  quota = monitor.open_quota(["ann"])
  a = alert(edit monitor, quota, 100, "A")
  expect monitor.rounds == 1
  expect monitor.set_level(a, 200) is none and monitor.rounds == 2
  monitor.join(quota, ["bo"])
  expect monitor.rounds == 3
  monitor.leave(quota, ["ann"])
  expect monitor.rounds == 4
  expect monitor.renew(quota) == 0 and monitor.rounds == 5

  expect add(edit monitor, "bo", 200) == ["A"] and monitor.wakes == 1 and monitor.rounds == 5
  expect monitor.set_level(a, 150) is none
  monitor.join(quota, ["cy"])
  expect monitor.rounds == 5
  expect monitor.renew(quota) == 200 and monitor.rounds == 6
}

test "a silent alert stays silent when its quota's alerts move to another line" {
  var monitor = Names.new()
  _ = waiting(edit monitor, ["ann", "bo"], 1000, "P")
  quota = monitor.open_quota(["ann", "bo"])
  a = alert(edit monitor, quota, 100, "A")
  _ = alert(edit monitor, quota, 2000, "B")
  expect add(edit monitor, "ann", 100) == ["A"]
  expect add(edit monitor, "bo", 300) == [] and monitor.rounds == 3

  // P has been woken, so C can't go ahead of it, and takes B along.
  _ = alert(edit monitor, quota, 500, "C")
  expect monitor.rounds == 5 and monitor.waiting_count() == 3 and monitor.remaining(a) is none
  expect add(edit monitor, "ann", 100) == ["C"]
  expect add(edit monitor, "bo", 500) == ["P"]
  expect add(edit monitor, "ann", 1000) == ["B"]
}

test "quotas share a line if they have 16 alerts, and not if they have 17" {
  (alerts, wakes) = each((16, 1), (17, 2))
  var monitor = Names.new(), names = List<Text>()
  quotas = List.filled_by(2, _ => monitor.open_quota(["ann", "bo"]))
  for quota in quotas {
    for _ in 0..alerts {
      name = "{names.size}"
      _ = alert(edit monitor, quota, 100, name)
      names.push(name)
    }
  }

  for quota in quotas { _ = monitor.renew(quota) }
  expect add(edit monitor, "ann", 100) == names and monitor.wakes == wakes
}

test "a later trigger lines up with the newer line" {
  var monitor = Names.new()
  p = waiting(edit monitor, ["ann", "bo"], 1000, "P")
  expect add(edit monitor, "ann", 250) == [] and monitor.wakes == 1
  _ = waiting(edit monitor, ["ann", "bo"], 900, "Q")
  _ = waiting(edit monitor, ["ann", "bo"], 2000, "R")
  _ = monitor.cancel(p)
  expect add(edit monitor, "bo", 1750) == ["Q", "R"] and monitor.wakes == 2
}
