// Why a pool can't reach its threshold without being woken.

part of pools

// The closed pools are listed once each, and a hash only leads to an open pool that has it.
pub spec fn Pools.is_indexed(self) -> Bool {
  opaque
  (every id in @closed { id < @list.size and not @list[id].is_open })
    and @closed.all_distinct(id => id)
    and every hash, id in @by_hash {
      @get(id) is some(pool) and hash_at(pool.positions(), pool.base) == hash
    }
}

// Each open pool is armed, and there's no wake-up for any other.
pub spec fn Pools.are_armed<K: Key + Copy + Owned>(self, counters: Counters<K>) -> Bool {
  opaque
  (every id: u32 {
    if @get(id) is some(pool) {
      is_armed(
        counters, id, pool.watches, pool.base, pool.round, pool.threshold, pool.opening_slack,
      )
    }
  })
    and every watch: Watch {
      if counters.wakeup(watch) is some(wakeup) { @get(wakeup.pool) is not none }
    }
}

// The pool has a wake-up on each of its counters. Their points and its reserve come to one less
// than its base and threshold, no counter has more than one share left, and its sum isn't negative.
spec fn is_armed<K: Key + Copy + Owned>(
  counters: Counters<K>,
  id: u32,
  watches: [Watch],
  base: Base,
  round: Round,
  threshold: Int,
  opening_slack: Int,
) -> Bool {
  opaque
  owns(counters, watches, id)
    and watches.sum(watch => point_at(counters, watch)) + round.reserve == base + threshold - 1
    and base <= sum_at(counters.totals.values, positions_of(watches))
    and (every watch in watches {
      point_at(counters, watch) <= counters.value_at(watch.counter) + round.share
    })
    and opening_slack >= 1
    and if watches.size == 1 {
      round.reserve == 0
    } else {
      2 * watches.size * round.share < opening_slack
    }
}

spec fn Pool.is_armed<K: Key + Copy + Owned>(self, counters: Counters<K>, id: u32) -> Bool {
  is_armed(counters, id, @watches, @base, @round, @threshold, @opening_slack)
}

// These are all of the pool's wake-ups, and no two are on the same counter.
spec fn owns<K: Key + Copy + Owned>(counters: Counters<K>, watches: [Watch], id: u32) -> Bool {
  (every j in 0..watches.size {
    every i in 0..j { watches[i].counter < watches[j].counter }
  })
    and (every watch in watches { belongs_to(counters, watch, id) })
    and every watch: Watch {
      if belongs_to(counters, watch, id) { watches.has(watch) }
    }
}

spec fn point_at<K: Key + Copy + Owned>(counters: Counters<K>, watch: Watch) -> Int {
  if counters.wakeup(watch) is some(wakeup) { wakeup.point } else { 0 }
}

pub spec fn belongs_to<K: Key + Copy + Owned>(
  counters: Counters<K>,
  watch: Watch,
  id: u32,
) -> Bool {
  counters.wakeup(watch) is some(wakeup) and wakeup.pool == id
}

pub spec fn is_due<K: Key + Copy + Owned>(counters: Counters<K>, watch: Watch) -> Bool {
  counters.wakeup(watch) is some(wakeup) and wakeup.point < counters.value_at(watch.counter)
}

pub spec fn nothing_is_due<K: Key + Copy + Owned>(counters: Counters<K>) -> Bool {
  every watch: Watch { not is_due(counters, watch) }
}

// None of this pool's wake-ups is due.
pub spec fn is_settled<K: Key + Copy + Owned>(counters: Counters<K>, id: u32) -> Bool {
  every watch: Watch {
    not (belongs_to(counters, watch, id) and is_due(counters, watch))
  }
}

// Only this pool's wake-ups have changed, and that has made none of them due.
pub spec fn only_changes<K: Key + Copy + Owned>(
  before: Counters<K>,
  after: Counters<K>,
  id: u32,
) -> Bool {
  identical(after.totals, before.totals) and after.has_lines_of(before) and every watch: Watch {
    after.wakeup(watch) == before.wakeup(watch)
      or ((before.wakeup(watch) is none or belongs_to(before, watch, id))
        and (after.wakeup(watch) is none or belongs_to(after, watch, id))
        and not is_due(after, watch))
  }
}

// A pool's hash doesn't depend on its tickets, so it's the same when the pool is closed.
spec fn hash_at(positions: [Position], base: Base) -> u64 {
  hash_after(positions, base, positions.size)
}

spec fn hash_after(positions: [Position], base: Base, done: Int) -> u64 {
  decreases max(done, 0)

  if done <= 0 { return mix(u64.wrap(base), u32.wrap(positions.size)) }
  mix(hash_after(positions, base, done - 1), positions.get(done - 1) else 0)
}

proof fn stays_indexed(before: Pools, after: Pools, id: u32) {
  require before.is_indexed(),
    before.get(id) is some(was) and after.get(id) is some(pool) and pool.has_counters_of(was)
  require after.closed == before.closed, identical(after.by_hash, before.by_hash)
  require identical(after.list, before.list.with_item_at(id, after.list[id]))
  claim after.is_indexed() and after.has_others_of(before, id)
}

// What `are_armed` says of one pool.
proof fn look_at<K: Key + Copy + Owned>(pools: Pools, counters: Counters<K>, id: u32) {
  require pools.are_valid(counters), pools.get(id) is not none

  spec pool = pools.list[id]
  claim pool.is_armed(counters, id) and owns(counters, pool.watches, id)
  claim every watch in pool.watches { watch.counter < counters.size() }
  claim pool.sum(counters.totals.values) >= 0
}

pub proof fn wakes_a_pool<K: Key + Copy + Owned>(
  pools: Pools,
  counters: Counters<K>,
  watch: Watch,
) {
  require pools.are_valid(counters)
  claim if counters.wakeup(watch) is some(wakeup) {
    pools.get(wakeup.pool) is some(pool) and pool.watches.has(watch)
  }
}

// A pool is armed once it has given each of its counters a fresh share.
proof fn begins_armed<K: Key + Copy + Owned>(pool: Pool, counters: Counters<K>, id: u32) {
  spec count = pool.watches.size
  spec share = pool.round.share

  require owns(counters, pool.watches, id)
  require every watch in pool.watches { counters.has_fresh_share(watch, id, share) }
  require pool.opening_slack == pool.threshold - pool.sum(counters.totals.values)
  require 1 <= pool.opening_slack <= pool.threshold
  require count * share + pool.round.reserve == pool.opening_slack - 1
  require if count == 1 { pool.round.reserve == 0 } else { 2 * count * share < pool.opening_slack }

  claim pool.is_armed(counters, id)

  fresh_points(counters, pool.watches, id, share)
}

proof fn fresh_points<K: Key + Copy + Owned>(
  counters: Counters<K>,
  watches: [Watch],
  id: u32,
  share: Int,
) {
  require every watch in watches { counters.has_fresh_share(watch, id, share) }
  claim watches.sum(watch => point_at(counters, watch))
    == sum_at(counters.totals.values, positions_of(watches)) + watches.size * share
}

// No counter has more than one share left, so the one at `index` bounds the whole gap.
proof fn unused_shares<K: Key + Copy + Owned>(
  counters: Counters<K>,
  watches: [Watch],
  index: Int,
  share: Int,
) {
  require 0 <= index < watches.size
  require every watch in watches {
    point_at(counters, watch) <= counters.value_at(watch.counter) + share
  }

  claim watches.sum(watch => point_at(counters, watch)) - point_at(counters, watches[index])
    <= sum_at(counters.totals.values, positions_of(watches))
      - counters.value_at(watches[index].counter)
      + (watches.size - 1) * share
}

// If the reserve can't pay for a fresh share, over half of the round's slack is gone.
proof fn half_is_gone<K: Key + Copy + Owned>(
  pool: Pool,
  counters: Counters<K>,
  id: u32,
  index: Int,
) {
  require pool.is_armed(counters, id), 0 <= index < pool.watches.size

  spec excess =
    counters.value_at(pool.watches[index].counter) - point_at(counters, pool.watches[index])

  require excess > 0, excess + pool.round.share > pool.round.reserve

  claim 2 * (pool.threshold - pool.sum(counters.totals.values)) < pool.opening_slack

  unused_shares(counters, pool.watches, index, pool.round.share)
}

// A fresh share moves one point by just what it takes from the reserve.
proof fn grant_keeps_armed<K: Key + Copy + Owned>(
  was: Pool,
  pool: Pool,
  before: Counters<K>,
  after: Counters<K>,
  id: u32,
  index: Int,
) {
  require was.is_armed(before, id), 0 <= index < was.watches.size

  spec woken = was.watches[index]

  require after.only_moves(before, woken), after.has_fresh_share(woken, id, was.round.share)
  require identical(pool, Pool { ..was, round: pool.round, is_woken: true }),
    pool.round.share == was.round.share
  require pool.round.reserve
    == was.round.reserve - (point_at(after, woken) - point_at(before, woken))
  require pool.round.reserve <= was.round.reserve

  claim pool.is_armed(after, id)

  prove every i, watch in was.watches { i == index or after.wakeup(watch) == before.wakeup(watch) }
  sum_differs_at(
    was.watches,
    index,
    watch => point_at(before, watch),
    watch => point_at(after, watch),
  )
  unfold is_armed(
    after, id, pool.watches, pool.base, pool.round, pool.threshold, pool.opening_slack,
  )
}

// A pool stays armed while counters grow or are added, and while other pools come and go.
proof fn stays_armed<K: Key + Copy + Owned>(
  pool: Pool,
  before: Counters<K>,
  after: Counters<K>,
  id: u32,
) {
  require pool.is_armed(before, id)
  require every at: Position { before.value_at(at) <= after.value_at(at) }
  require every watch: Watch {
    if belongs_to(before, watch, id) or belongs_to(after, watch, id) {
      after.wakeup(watch) == before.wakeup(watch)
    }
  }

  claim pool.is_armed(after, id)

  sum_le(
    pool.positions(),
    at => value_at(before.totals.values, at),
    at => value_at(after.totals.values, at),
  )
  sum_same(pool.watches, watch => point_at(before, watch), watch => point_at(after, watch))
}

proof fn others_stay_armed<K: Key + Copy + Owned>(
  were: Pools,
  pools: Pools,
  before: Counters<K>,
  after: Counters<K>,
  changed: u32,
) {
  require were.are_armed(before),
    pools.has_others_of(were, changed),
    only_changes(before, after, changed)
  require if pools.get(changed) is some(pool) {
    pool.is_armed(after, changed)
  } else {
    every watch: Watch { not belongs_to(after, watch, changed) }
  }

  claim pools.are_armed(after)

  prove every id: u32 {
    if pools.get(id) is some(pool) { pool.is_armed(after, id) }
  } by {
    if id != changed and were.get(id) is some(pool) { stays_armed(pool, before, after, id) }
  }
}

pub proof fn growth_keeps_armed<K: Key + Copy + Owned>(
  pools: Pools,
  before: Counters<K>,
  after: Counters<K>,
) {
  require pools.are_armed(before), after.has_wakeups_of(before)
  require every at: Position { before.value_at(at) <= after.value_at(at) }
  claim pools.are_armed(after)

  prove every id: u32 {
    if pools.get(id) is some(pool) { pool.is_armed(after, id) }
  } by {
    if pools.get(id) is some(pool) { stays_armed(pool, before, after, id) }
  }
}

pub proof fn lines_keep_armed<K: Key + Copy + Owned>(
  were: Pools,
  pools: Pools,
  counters: Counters<K>,
  changed: u32,
) {
  require were.are_armed(counters), pools.has_others_of(were, changed)
  require were.get(changed) is some(was)
    and pools.get(changed) is some(pool)
    and identical(pool, was.with_line(pool.line))
  claim pools.are_armed(counters)
}

pub spec fn Pool.with_line(self, line: Link) -> Pool { Pool { ..self, line } }

// The heart of it: while none of its wake-ups is due, a pool's sum is below its threshold.
pub proof fn is_short<K: Key + Copy + Owned>(pools: Pools, counters: Counters<K>, id: u32) {
  require pools.are_valid(counters), pools.get(id) is not none, is_settled(counters, id)
  claim pools.get(id) is some(pool) and pool.sum(counters.totals.values) < pool.threshold

  pool = pools.list[id]
  sum_le(
    pool.watches,
    watch => counters.value_at(watch.counter),
    watch => point_at(counters, watch),
  )
}
