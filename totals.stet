// The counters as the claims see them: a position for each key, and a value at each position.
// Nothing here is built into a program.

pub spec type Totals<K: Key> { pub positions: SpecMap<K, u32>, pub values: List<Int> }

pub spec fn Totals.empty() -> Totals<K> { Totals { positions: SpecMap<K, u32>(), values: [] } }

pub spec fn Totals.position(self, key: K) -> u32? { @positions.get(key) }

pub spec fn Totals.value(self, key: K) -> Int {
  if @position(key) is some(at) { value_at(@values, at) } else { 0 }
}

// The totals once this key has a position. A new counter starts at 0.
pub spec fn Totals.with_key(self, key: K) -> Totals<K> {
  if @position(key) is not none { return self }
  Totals {
    positions: @positions.with_entry(key, u32.of(@values.size) else 0),
    values: @values + [0],
  }
}

pub spec fn Totals.with_more(self, at: u32, amount: Int) -> Totals<K> {
  if at >= @values.size { return self }
  Totals { ..self, values: @values.with_item_at(at, @values[at] + amount) }
}

pub spec fn value_at(values: [Int], at: u32) -> Int { values.get(at) else 0 }

pub spec fn sum_at(values: [Int], positions: [u32]) -> Int {
  positions.sum(at => value_at(values, at))
}

pub spec fn is_increasing(positions: [u32]) -> Bool {
  every j in 0..positions.size {
    every i in 0..j { positions[i] < positions[j] }
  }
}
