// The counters as the claims see them: a position for each key, and a value at each position.
// Nothing here is built into a program.

pub spec type Totals<K: Key> { pub positions: SpecMap<K, u32>, pub values: List<Int> }

pub spec fn Totals.empty() -> Totals<K> { Totals { positions: SpecMap<K, u32>(), values: [] } }

pub spec fn Totals.position(self, key: K) -> u32? { @positions.get(key) }

pub spec fn Totals.value(self, key: K) -> Int {
  if @position(key) is some(at) { value_at(@values, at) } else { 0 }
}

// The totals once this key has a position. A new counter starts at 0.
pub spec fn Totals.with_key(self, key: K) -> Totals<K> {
  if @position(key) is not none { return self }
  Totals {
    positions: @positions.with_entry(key, u32.of(@values.size) else 0),
    values: @values + [0],
  }
}

pub spec fn Totals.with_more(self, at: u32, amount: Int) -> Totals<K> {
  if at >= @values.size { return self }
  Totals { ..self, values: @values.with_item_at(at, @values[at] + amount) }
}

pub spec fn value_at(values: [Int], at: u32) -> Int { values.get(at) else 0 }

pub spec fn sum_at(values: [Int], positions: [u32]) -> Int {
  positions.sum(at => value_at(values, at))
}

pub spec fn is_increasing(positions: [u32]) -> Bool {
  every j in 0..positions.size {
    every i in 0..j { positions[i] < positions[j] }
  }
}

// The exact sum of these counters, with each counted once.
pub spec fn Totals.sum(self, keys: [K]) -> Int {
  last = keys.last() else return 0
  others = keys[..keys.size - 1]
  @sum(others) + if others.has(last) { 0 } else { @value(last) }
}

// No two keys have the same position.
pub spec fn Totals.is_one_to_one(self) -> Bool {
  every a: K {
    every b: K {
      @position(a) is none or @position(a) != @position(b) or a == b
    }
  }
}

// These are the keys' positions, in increasing order.
pub spec fn Totals.has_positions(self, keys: [K], positions: [u32]) -> Bool {
  is_increasing(positions)
    and (every at in positions {
      at < @values.size and any key in keys { @position(key) == at }
    })
    and every key in keys { @position(key) is some(at) and positions.has(at) }
}

// Counters may have grown or been added, but each has kept its position.
pub spec fn Totals.grew_from(self, before: Totals<K>) -> Bool {
  @values.size >= before.values.size
    and (every key: K {
      before.position(key) is none or @position(key) == before.position(key)
    })
    and every at: u32 { value_at(before.values, at) <= value_at(@values, at) }
}

// All that has been accepted.
pub spec fn Totals.in_all(self) -> Int { @values.sum() }

// There may be new counters, at 0.
pub spec fn Totals.extends(self, before: Totals<K>) -> Bool {
  @grew_from(before)
    and @in_all() == before.in_all()
    and every key: K { @value(key) == before.value(key) }
}

// Adding up counters by position gives the same as adding them up by key.
pub proof fn sum_by_position<K: Key>(totals: Totals<K>, keys: [K], positions: [u32]) {
  require totals.is_one_to_one(), totals.has_positions(keys, positions)
  claim totals.sum(keys) == sum_at(totals.values, positions)
  decreases keys.size

  if keys.last() is some(last) {
    others = keys[..keys.size - 1]
    if others.has(last) {
      sum_by_position(totals, others, positions)
    } else if totals.position(last) is some(at) and positions.find(at) is some(index) {
      sum_by_position(totals, others, positions.without(index))
    }
  }
}

pub proof fn same_sum<K: Key>(before: Totals<K>, after: Totals<K>, keys: [K]) {
  require every key in keys { after.value(key) == before.value(key) }
  claim after.sum(keys) == before.sum(keys)
}

// An increment is added once to the sum of any keys that include its own.
pub proof fn sum_gains<K: Key>(
  before: Totals<K>,
  after: Totals<K>,
  keys: [K],
  key: K,
  amount: Int,
) {
  require after.value(key) == before.value(key) + amount
  require every other: K { other == key or after.value(other) == before.value(other) }
  claim after.sum(keys) == before.sum(keys) + if keys.has(key) { amount } else { 0 }
  decreases keys.size

  if keys.size > 0 { sum_gains(before, after, keys[..keys.size - 1], key, amount) }
}
