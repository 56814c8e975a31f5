// Compares the package with a model that adds up every trigger's counters after every update.
import random
import thresholds { Monitor, TriggerId }

// A trigger's name is its payload, and its position among those that were ever left waiting.
type Plain { name: Int, keys: Set<Int>, threshold: Int }

// A monitor and the model, which take each step together.
type Pair {
  monitor: Monitor<Int, Int> = Monitor.new(),
  ids: List<TriggerId> = [],
  values: Map<Int, Int> = Map(),
  waiting: List<Plain> = [],
}

fn Pair.value(self, key: Int) -> Int { @values.get(key) else 0 }

fn Pair.sum(self, keys: Set<Int>) -> i128 {
  var sum: i128 = 0
  for key in keys { sum += @value(key) }
  sum
}

fn Pair.watch(edit self, keys: [Int], threshold: Int) {
  plain = Plain { name: @ids.size, keys: Set.of(keys), threshold }
  registration = @monitor.watch(keys, threshold, plain.name)
  if @sum(plain.keys) >= threshold {
    expect registration == :fired(plain.name)
    return
  }

  :waiting(id) = registration else panic("it fired before its threshold")
  expect not @ids.has(id)
  @ids.push(id)
  @waiting.push(plain)
}

// Registers a trigger that lacks `slack`, if its threshold fits in an Int.
fn Pair.watch_ahead(edit self, keys: [Int], slack: Int) {
  if Int.of(@sum(Set.of(keys)) + slack) is some(threshold) { @watch(keys, threshold) }
}

// Registers a trigger on the counters of one that's waiting, which it names in the opposite order.
fn Pair.watch_same_keys(edit self, pick: Int, slack: Int) {
  if @waiting.is_empty() { return }
  @watch_ahead(@waiting[pick % @waiting.size].keys.keys().reversed(), slack)
}

fn Pair.add(edit self, key: Int, amount: Int) {
  if amount < 0 {
    expect @monitor.add(key, amount) fails :negative_amount
  } else if i128(@value(key)) + amount > Int.max_value() {
    expect @monitor.add(key, amount) fails :overflow
  } else {
    @values[key] = @value(key) + amount
    due = @waiting.filter(plain => @sum(plain.keys) >= plain.threshold).map(plain => plain.name)
    @waiting.retain(plain => not due.has(plain.name))
    fired = @monitor.add(key, amount)
    expect fired.map(each => (each.id, each.payload)) == due.map(name => (@ids[name], name))
  }

  expect @monitor.value(key) == @value(key)
}

// Brings a waiting trigger to `short_by` below its threshold, through one of its counters.
fn Pair.approach(edit self, pick: Int, short_by: Int) {
  if @waiting.is_empty() { return }
  plain = @waiting[pick % @waiting.size]
  keys = plain.keys.keys()
  if keys.is_empty() { return }
  @add(keys[pick % keys.size], plain.threshold - Int(@sum(plain.keys)) - short_by)
}

// Cancels a trigger, which may already be gone.
fn Pair.cancel(edit self, pick: Int) {
  if @ids.is_empty() { return }
  name = pick % @ids.size
  expected = @waiting.first_where(plain => plain.name == name)?.name
  expect @monitor.cancel(@ids[name]) == expected
  @waiting.retain(plain => plain.name != name)
}

fn Pair.expect_same_waiting(self) {
  expect @monitor.waiting_count() == @waiting.size
  for plain in @waiting {
    expect @monitor.remaining(@ids[plain.name]) == plain.threshold - Int(@sum(plain.keys))
  }
}

type FewKeys = Int where 0 <= it < 4

type Step =
  | watch(keys: List<FewKeys>, threshold: Int)
  | watch_ahead(keys: List<FewKeys>, slack: u8)
  | watch_same_keys(pick: u8, slack: u8)
  | add(key: FewKeys, amount: Int)
  | add_little(key: FewKeys, amount: u8)
  | approach(pick: u8, short_by: FewKeys)
  | cancel(pick: u8)

test "any steps, with any numbers, agree with the model" (steps: List<Step>) {
  var pair = Pair {}
  for step in steps {
    match step {
      :watch(keys, threshold) => pair.watch(keys.map(key => Int(key)), threshold)
      :watch_ahead(keys, slack) => pair.watch_ahead(keys.map(key => Int(key)), slack)
      :watch_same_keys(pick, slack) => pair.watch_same_keys(pick, slack)
      :add(key, amount) => pair.add(key, amount)
      :add_little(key, amount) => pair.add(key, amount)
      :approach(pick, short_by) => pair.approach(pick, short_by)
      :cancel(pick) => pair.cancel(pick)
    }

    pair.expect_same_waiting()
  }
}

// Generated lists are short. These runs are long enough for deep heaps and for many rounds.
test "long runs agree with the model" {
  set_time_limit(120s)
  key_count = each(1, 5, 40)
  scale = each(2, 100, 1 << 50)
  var pair = Pair {}, rng = random.new(u64(key_count + scale))
  for _ in 0..2000 {
    match rng.below(100) {
      0..=11 => {
        keys = List.filled_by(1 + rng.below(12), _ => rng.below(key_count))
        pair.watch_ahead(keys, rng.below(200 * scale))
      }
      12..=14 => pair.cancel(rng.below(1000))
      15 => pair.approach(rng.below(1000), rng.below(3))
      else => pair.add(rng.below(key_count), rng.below(scale))
    }
  }

  pair.expect_same_waiting()
  expect pair.ids.size - pair.waiting.size > 100
}

test "in a small world, every order of increments agrees with the model" {
  for order in 0..3.pow(6) {
    var pair = Pair {}
    for threshold in 1..=12 {
      pair.watch([0, 1], threshold)
      pair.watch([0, 1, 2], threshold)
    }

    for step in 0..6 { pair.add(order / 3.pow(step) % 3, 1 + step % 3) }
    pair.expect_same_waiting()
  }
}

// With so few sets of keys, many triggers wait on each, and some have the same threshold.
test "a turnover of triggers on the same keys agrees with the model" {
  scale = each(2, 100, 1 << 50)
  sets: List<List<Int>> = [[], [0], [1], [0, 1], [1, 2], [0, 1, 2], [1, 3], [0, 1, 2, 3]]
  var pair = Pair {}, rng = random.new(scale)
  for _ in 0..2000 {
    match rng.below(100) {
      0..=39 => pair.watch_ahead(sets[rng.below(sets.size)], rng.below(60 * scale))
      40..=59 => pair.cancel(max(pair.ids.size - 1 - rng.below(60), 0))
      else => pair.add(rng.below(4), rng.below(scale))
    }
  }

  pair.expect_same_waiting()
  expect pair.ids.size - pair.waiting.size > 500
}

// This is bench/plain_month.stet in small, with a group's triggers registered in any order.
test "a month of plain triggers agrees with the model" {
  percents = each([50, 80, 100], [100, 80, 50], [80, 100, 50])
  accounts = 24
  groups = [1, 4, 12].flat_map(
    size => List.filled_by(accounts, key => key).chunks(size).map(keys => copy keys)
  )
  var pair = Pair {}, rng = random.new(1), first_ids = List<Int>()
  for keys in groups {
    first_ids.push(pair.ids.size)
    limit = keys.size * rng.between(2000, 12_000)
    for percent in percents { pair.watch(keys, limit * percent / 100) }
  }

  for increment in 0..1000 {
    pair.add(rng.below(if rng.chance(0.5) { 3 } else { accounts }) * 7 % accounts, rng.below(201))
    if increment % 32 == 31 {
      raised = increment / 32 * 13 % groups.size
      for level in 0..3 { pair.cancel(first_ids[raised] + level) }
      limit = groups[raised].size * rng.between(4000, 16_000)
      for percent in percents { pair.watch(groups[raised], limit * percent / 100) }
    }
  }

  pair.expect_same_waiting()
}
