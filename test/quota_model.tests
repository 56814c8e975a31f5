// Compares quotas with a model that's written from their rules. It adds each amount to the usage of
// every quota that the key is in, and after each call it looks at every alert to see which fired.
import random
import thresholds { BatchOutcome, Fired, FiredAt, Increment, Monitor, QuotaId, Refusal, TriggerId }

type PlainQuota { id: QuotaId, members: Set<Int>, usage: i128 = 0, is_open: Bool = true }

// A quota goes by its position among all that were opened.
type Source = quota(Int) | keys(Set<Int>)

// An alert or a plain trigger. Its payload is its position among all that were given an id.
type Plain {
  id: TriggerId,
  source: Source,
  level: Int,
  is_gone: Bool = false,
  was_waiting: Bool = true,
}

// A monitor and the model, which take each step together.
type Pair {
  monitor: Monitor<Int, Int> = Monitor.new(),
  values: Map<Int, Int> = Map(),
  quotas: List<PlainQuota> = [],
  triggers: List<Plain> = [],
  firings: Int = 0,
}

fn Pair.value(self, key: Int) -> Int { @values.get(key) else 0 }

fn Pair.progress(self, source: Source) -> i128 {
  match source {
    :quota(at) => @quotas[at].usage
    :keys(keys) => {
      var sum: i128 = 0
      for key in keys { sum += @value(key) }
      sum
    }
  }
}

fn Pair.remaining(self, plain: Plain) -> Int? {
  if plain.is_gone { return none }
  lack = plain.level - @progress(plain.source)
  if lack > 0 { Int(lack) } else { none }
}

// Returns those that have turned from waiting to silent since this was last asked.
fn Pair.take_due(edit self) -> List<Fired<Int>> {
  var due = List<Fired<Int>>()
  for name in 0..@triggers.size {
    is_waiting = @remaining(@triggers[name]) is not none
    edit plain = @triggers[name]
    if plain.was_waiting and not is_waiting and not plain.is_gone {
      due.push(Fired { id: plain.id, payload: name })
      plain.is_gone = plain.source is :keys(_)
    }

    plain.was_waiting = is_waiting
  }

  @firings += due.size
  due
}

// Checks that a call fired just those that it turned from waiting to silent.
fn Pair.expect_fired(edit self, fired: [Fired<Int>]) {
  due = @take_due()
  expect fired == due
}

fn Pair.expect_same(self) {
  for key, value in @values { expect @monitor.value(key) == value }
  for plain in @triggers { expect @monitor.remaining(plain.id) == @remaining(plain) }
  expect @monitor.waiting_count() == @triggers.count(plain => @remaining(plain) is not none)
  for quota in @quotas {
    if quota.is_open {
      expect @monitor.usage(quota.id) == quota.usage
    } else {
      expect @monitor.usage(quota.id) fails :closed
    }
  }
}

// Counts an increment in the model alone, or returns why it's bad.
fn Pair.count(edit self, key: Int, amount: Int) -> Refusal? {
  if amount < 0 { return :negative_amount }
  if i128(@value(key)) + amount > Int.max_value() { return :overflow }
  @values[key] = @value(key) + amount
  for edit quota in @quotas {
    if quota.members.has(key) { quota.usage += amount }
  }

  none
}

fn Pair.add(edit self, key: Int, amount: Int) {
  match @count(key, amount) {
    some(:negative_amount) => expect @monitor.add(key, amount) fails :negative_amount
    some(:overflow) => expect @monitor.add(key, amount) fails :overflow
    none => {
      fired = @monitor.add(key, amount)
      @expect_fired(fired)
    }
  }
}

// Counts a batch in the model alone, and returns what the monitor should.
fn Pair.count_batch(edit self, batch: [Increment<Int>]) -> BatchOutcome<Int> {
  var fired = List<FiredAt<Int>>()
  for position, increment in batch {
    if @count(increment.key, increment.amount) is some(reason) {
      return :refused(fired, reason, position)
    }

    for due in @take_due() {
      fired.push(FiredAt { id: due.id, payload: due.payload, position })
    }
  }

  :accepted(fired)
}

fn Pair.add_batch(edit self, batch: [Increment<Int>]) {
  var one_by_one = copy @monitor
  for increment in batch {
    _ = one_by_one.add(increment.key, increment.amount) catch _ { break }
  }

  expected = @count_batch(batch)
  expect @monitor.add_batch(batch) == expected
  expect batch.all(increment => @monitor.value(increment.key) == @value(increment.key))
  expect @monitor.wakes <= one_by_one.wakes and @monitor.rounds <= one_by_one.rounds
}

fn Pair.register(edit self, id: TriggerId, source: Source, level: Int) {
  expect not @triggers.any(plain => plain.id == id)
  @triggers.push(Plain { id, source, level })
}

fn Pair.watch_ahead(edit self, keys: [Int], slack: Int) {
  source = Source.keys(Set.of(keys))
  threshold = Int.of(@progress(source) + 1 + slack) else return
  :waiting(id) = @monitor.watch(keys, threshold, @triggers.size) else panic("it fired at once")
  @register(id, source, threshold)
}

fn Pair.open(edit self, keys: [Int]) {
  id = @monitor.open_quota(keys)
  expect not @quotas.any(quota => quota.id == id)
  @quotas.push(PlainQuota { id, members: Set.of(keys) })
}

type Change = join(List<Int>) | leave(List<Int>) | renew | close

fn Pair.change(edit self, at: Int, change: Change) {
  edit quota = @quotas[at]
  match change {
    :join(keys) if not quota.is_open => expect @monitor.join(quota.id, keys) fails :closed
    :leave(keys) if not quota.is_open => expect @monitor.leave(quota.id, keys) fails :closed
    :renew if not quota.is_open => expect @monitor.renew(quota.id) fails :closed
    :close if not quota.is_open => expect @monitor.close_quota(quota.id) fails :closed
    :join(keys) => {
      @monitor.join(quota.id, keys)
      quota.members.extend(keys)
    }
    :leave(keys) => {
      @monitor.leave(quota.id, keys)
      quota.members.remove_all(Set.of(keys))
    }
    :renew => {
      expect @monitor.renew(quota.id) == quota.usage
      quota.usage = 0
    }
    :close => {
      expect @monitor.close_quota(quota.id) == quota.usage
      quota.is_open = false
      for edit plain in @triggers {
        if plain.source == :quota(at) { plain.is_gone = true }
      }
    }
  }

  @expect_fired([])
}

fn Pair.add_alert(edit self, at: Int, level: Int) {
  (id, name) = (@quotas[at].id, @triggers.size)
  if not @quotas[at].is_open {
    expect @monitor.add_alert(id, level, name) fails :closed
  } else if level < 1 {
    expect @monitor.add_alert(id, level, name) fails :level_too_low
  } else {
    match @monitor.add_alert(id, level, name) {
      :waiting(alert) => {
        @register(alert, :quota(at), level)
        @expect_fired([])
      }
      :fired(fired) => {
        @register(fired.id, :quota(at), level)
        @expect_fired([fired])
      }
    }
  }
}

fn Pair.set_level(edit self, name: Int, level: Int) {
  id = @triggers[name].id
  if @triggers[name].is_gone or @triggers[name].source is :keys(_) {
    expect @monitor.set_level(id, level) fails :no_such_alert
  } else if level < 1 {
    expect @monitor.set_level(id, level) fails :level_too_low
  } else {
    @triggers[name].level = level
    if @monitor.set_level(id, level) is some(fired) {
      @expect_fired([fired])
    } else {
      @expect_fired([])
    }
  }
}

fn Pair.cancel(edit self, name: Int) {
  edit plain = @triggers[name]
  expect @monitor.cancel(plain.id) == if plain.is_gone { none } else { some(name) }
  plain.is_gone = true
}

// Adds enough to a counter to bring a trigger that counts it to `short_by` below its level.
fn Pair.approach(edit self, name: Int, key: Int, short_by: Int) {
  if @remaining(@triggers[name]) is some(lack) { @add(key, lack - short_by) }
}

type FewKeys = Int where 0 <= it < 4
type Amount = little(u8) | nearly_largest(u8) | whatever(Int)

fn Amount.int(self) -> Int {
  match self {
    :little(n) => n
    :nearly_largest(n) => Int.max_value() - n
    :whatever(n) => n
  }
}

fn ints(keys: [FewKeys]) -> List<Int> { keys.map(key => Int(key)) }

type Step =
  | add(key: FewKeys, amount: Amount)
  | add_batch(records: List<(FewKeys, Amount)>)
  | approach(pick: u8, key: FewKeys, short_by: FewKeys)
  | watch_ahead(keys: List<FewKeys>, slack: u8)
  | open(keys: List<FewKeys>)
  | join(pick: u8, keys: List<FewKeys>)
  | leave(pick: u8, keys: List<FewKeys>)
  | renew(pick: u8)
  | close(pick: u8)
  | add_alert(pick: u8, level: Amount)
  | set_level(pick: u8, level: Amount)
  | cancel(pick: u8)

test "any calls on quotas, with any numbers, agree with the model" (steps: List<Step>) {
  var pair = Pair {}
  pair.open([0, 1])
  pair.add_alert(0, 100)
  for step in steps {
    (quotas, triggers) = (pair.quotas.size, pair.triggers.size)
    match step {
      :add(key, amount) => pair.add(key, amount.int())
      :add_batch(records) => pair.add_batch(records.map(((key, amount)) => Increment {
        key: Int(key),
        amount: amount.int(),
      }))
      :approach(pick, key, short_by) => pair.approach(Int(pick) % triggers, key, short_by)
      :watch_ahead(keys, slack) => pair.watch_ahead(ints(keys), slack)
      :open(keys) => pair.open(ints(keys))
      :join(pick, keys) => pair.change(Int(pick) % quotas, :join(ints(keys)))
      :leave(pick, keys) => pair.change(Int(pick) % quotas, :leave(ints(keys)))
      :renew(pick) => pair.change(Int(pick) % quotas, :renew)
      :close(pick) => pair.change(Int(pick) % quotas, :close)
      :add_alert(pick, level) => pair.add_alert(Int(pick) % quotas, level.int())
      :set_level(pick, level) => pair.set_level(Int(pick) % triggers, level.int())
      :cancel(pick) => pair.cancel(Int(pick) % triggers)
    }

    pair.expect_same()
  }
}

// With few keys, quotas often have the same members. The largest scale fills the counters up,
// so the keys that are drawn move on as it runs.
test "long runs of calls on quotas agree with the model" {
  set_time_limit(120s)
  key_count = each(2, 5, 30)
  scale = each(2, 100, 1 << 58)
  var pair = Pair {}, rng = random.new(u64(key_count + scale))
  pair.open([0, 1])
  pair.add_alert(0, 1)
  for step in 0..1500 {
    keys = List.filled_by(rng.below(8), _ => step / 150 + rng.below(key_count))
    key = step / 150 + rng.below(key_count)
    quota = max(pair.quotas.size - 1 - rng.below(6), 0)
    name = max(pair.triggers.size - 1 - rng.below(30), 0)
    level = rng.below(20 * scale)
    match rng.below(100) {
      0..=1 => pair.open(keys)
      2 => pair.change(quota, :close)
      3..=5 => pair.change(quota, :join(keys))
      6..=7 => pair.change(quota, :leave(keys))
      8..=13 => pair.change(quota, :renew)
      14..=23 => pair.add_alert(quota, level)
      24..=31 => pair.set_level(name, level)
      32..=34 => pair.cancel(name)
      35..=38 => pair.watch_ahead(keys, level)
      39..=41 => pair.approach(name, key, rng.below(2))
      else => pair.add(key, rng.below(scale))
    }

    if step % 10 == 0 { pair.expect_same() }
  }

  expect pair.firings > 50
}

// The quotas and the plain triggers all begin on the same counters, so they meet in one line. Lower
// alerts then have to move out of it, while there are few of them and while there are many.
test "ever lower alerts among neighbors agree with the model" (seed: u16) {
  var pair = Pair {}, rng = random.new(seed)
  for _ in 0..2 { pair.open([0, 1]) }
  for _ in 0..rng.below(20) { pair.add_alert(0, 3000) }
  for step in 0..60 {
    level = 3000 - 30 * step
    name = rng.below(max(pair.triggers.size, 1))
    match rng.below(10) {
      0..=1 => pair.watch_ahead([0, 1], max(level - pair.value(0) - pair.value(1), 0))
      2..=3 if not pair.triggers.is_empty() => pair.set_level(name, level)
      4 if not pair.triggers.is_empty() => pair.cancel(name)
      else => pair.add_alert(rng.below(2), level)
    }

    if rng.chance(0.1) { pair.add(rng.below(2), rng.below(1000)) }
    pair.expect_same()
  }

  pair.add(0, 3000)
  pair.expect_same()
}

// Generated batches are short, and soon meet a bad increment. About half of these get to their end,
// unless the scale fills the counters up.
test "long batches agree with the model" {
  set_time_limit(120s)
  scale = each(2, 100, 1 << 58)
  var pair = Pair {}, rng = random.new(scale)
  for period in 0..20 {
    keys = List.filled_by(1 + rng.below(4), _ => period + rng.below(5))
    pair.open(keys)
    pair.change(max(period - 1, 0), :renew)
    for _ in 0..3 {
      pair.add_alert(period, 1 + rng.below(10 * scale))
      pair.watch_ahead(keys[rng.below(keys.size)..], rng.below(10 * scale))
    }

    pair.add_batch(List.filled_by(70, _ => {
      amount = if rng.chance(0.01) { -1 } else { rng.below(scale) }
      Increment { key: period + rng.below(5), amount }
    }))

    pair.expect_same()
  }

  expect pair.firings > 50
}
