fn watches_at(positions: [Position]) -> List<Watch> {
  positions.map(counter => Watch { counter, ticket: 0 })
}

fn three_counters() -> Counters<Int> {
  var counters = Counters<Int>.new()
  for key in 0..3 { _ = counters.find_or_add(key) }
  counters
}

test "sets of counters whose hashes collide get pools of their own" {
  var counters = three_counters(), pools = Pools.new()
  other = each(watches_at([0, 2]), watches_at([0, 1, 2]))
  expect pools.admit(edit counters, watches_at([0, 1]), 100) == 0
  pools.by_hash[hash_of(other, 0)] = 0
  expect pools.admit(edit counters, other, 100) == 1
  expect pools.admit(edit counters, watches_at([0, 1]), 100) == 0
}

test "a pool counts from its base, and is only shared by triggers with the same one" {
  var counters = three_counters(), pools = Pools.new()
  counters.add(0, 500)
  watches = watches_at([0, 1])
  expect pools.admit(edit counters, watches, 30, base: 470) is none
  expect pools.admit(edit counters, watches, 31, base: 470) == 0 and pools.sum(counters, 0) == 30
  expect pools.admit(edit counters, watches, 40, base: 470) == 0

  // Even if their hashes collide.
  pools.by_hash[hash_of(watches, -7)] = 0
  expect pools.admit(edit counters, watches, 600, base: -7) == 1 and pools.sum(counters, 1) == 507
}

test "a steady turnover needs no more memory" {
  var counters = three_counters(), pools = Pools.new()
  for n in 0..100 {
    id = pools.admit(edit counters, watches_at([u32(n % 2), 2]), 100) else panic("it's reached")
    pools.close(edit counters, id)
  }

  expect pools.list.size == 1 and pools.by_hash.is_empty()
}
