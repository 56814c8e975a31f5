// A *pool* is a set of counters, with a line of the triggers that watch just that set.
//
// Only the first in line shares out its slack. The others have the same sum and no lower a
// threshold, so they can't fire before it does, and each takes over when its turn comes.
//
// A pool's *sum* is what its counters hold, less its base. That's 0 for plain triggers, and for a
// quota's alerts it's whatever makes the sum the quota's usage.

part proofs/pools

import ./counters { Counters, Due, Position, Watch, values_are_counts }
import ./limits { narrow }
import ./roster { Link, nobody }
import ./round { Round, Slack }
import ./totals { is_increasing, sum_at, value_at }

// A sum of any list of counters is well within this range, and so is a quota's usage.
pub type Base = i128 where -(1 << 120) <= it <= 1 << 120

pub type Pool {
  // These are in increasing order of position.
  pub readonly watches: List<Watch>,
  pub readonly base: Base,
  pub readonly round: Round,
  // The first trigger's, copied here so that a new round needn't look it up.
  pub readonly threshold: Int,
  pub readonly line: Link = nobody,
  // Whether this round has had a wake.
  pub readonly is_woken: Bool = false,
  // What the sum lacked when this round began.
  pub readonly opening_slack: ProofOnly<Int>,
  is_open: Bool = true,
}

pub type Pools {
  list: List<Pool> = [],
  closed: List<u32> = [],
  // The newest pool that `admit` opened for each hash of a base and positions. A collision only
  // keeps some triggers from sharing a pool, so the hash needn't be hard to guess.
  by_hash: Map<u64, u32> = Map(),
}

internal fn Pools.new() -> Pools {
  claim result.is_indexed() and every id: u32 { result.get(id) is none }

  Pools {}
}

internal fn Pools.at(self, id: u32) -> read Pool {
  proved require @get(id) is not none
  claim never panics
  claim identical(@get(id), some(result))

  @list[id]
}

internal fn Pools.set_line(edit self, id: u32, line: Link) {
  proved require @is_indexed() and @get(id) is not none
  claim never panics
  claim @is_indexed() and @has_others_of(old self, id)
  claim (old self).get(id) is some(was) and identical(@get(id), some(was.with_line(line)))

  @list[id].line = line
}

// Returns the pool whose line a new trigger is to join, or none if the sum has already reached its
// threshold. The watches have to be in order, and needn't have tickets.
internal fn Pools.admit<K: Key + Copy + Owned>(
  edit self,
  edit counters: Counters<K>,
  take watches: List<Watch>,
  threshold: Int,
  base: Base = 0,
) -> u32? {
  spec positions = positions_of(old watches)
  spec slack = threshold - (sum_at((old counters).totals.values, positions) - base)
  proved require @are_valid(counters) and nothing_is_due(counters)
  proved require base <= sum_at(counters.totals.values, positions)
  proved require is_increasing(positions) and every at in positions { at < counters.size() }
  claim terminates
  claim never panics except [narrow]
  claim @are_valid(counters) and (result is none) == (slack <= 0)
  claim if result is some(id) {
    only_changes(old counters, counters, id) and @has_others_of(old self, id)
  } else {
    identical(self, old self) and identical(counters, old counters)
  }

  // A pool only begins again if it hasn't been woken in its round.
  claim if result is some(id) {
    @get(id) is some(pool) and pool.is_on(positions, base) and match (old self).get(id) {
      none => pool.line == nobody and pool.has_begun(threshold, slack)
      some(was) if threshold >= was.threshold => identical(pool, was)
      some(was) => not was.is_woken
        and pool.line == was.line
        and pool.has_counters_of(was)
        and pool.has_begun(threshold, slack)
    }
  }

  hash = hash_of(watches, base)
  found = @find(hash, watches, base)
  proof if found is some(id) { is_short(self, counters, id) }
  if found is some(id) and threshold >= @list[id].threshold { return id }
  sum = sum_of(counters, watches) - base
  if sum >= threshold { return none }

  // A trigger that has been woken keeps its round, since starting again could cost it more wakes.
  if found is some(id) and not @list[id].is_woken {
    @begin_round(edit counters, id, threshold, sum)
    return id
  }

  id = @open(edit counters, watches, base, threshold, sum)
  @by_hash[hash] = id
  id
}

// Opens a pool with an empty line, and begins its first round.
internal inline fn Pools.open<K: Key + Copy + Owned>(
  edit self,
  edit counters: Counters<K>,
  take watches: List<Watch>,
  base: Base,
  threshold: Int,
  sum: i128,
) -> u32 {
  spec positions = positions_of(old watches)
  proved require @are_valid(counters)
  proved require is_increasing(positions) and every at in positions { at < counters.size() }
  proved require sum == sum_at(counters.totals.values, positions) - base and 0 <= sum < threshold
  claim terminates
  claim never panics except [narrow]
  claim @are_valid(counters) and only_changes(old counters, counters, result)
  claim (old self).get(result) is none and @has_others_of(old self, result)
  claim @get(result) is some(pool)
    and pool.is_on(positions, base)
    and pool.line == nobody
    and pool.has_begun(threshold, threshold - sum)

  id = @closed.pop() else narrow(@list.size)
  slack = Slack(threshold - sum)
  round = Round.start(slack, watches.size)
  for done, edit watch in watches {
    invariant watches.size == positions.size
      and every i, each in watches { each.counter == positions[i] }
    invariant every each in watches[..done] { counters.has_fresh_share(each, id, round.share) }

    watch.ticket = counters.arm(watch.counter, id, round.share)
  }

  watches.shrink_to_fit()  // The caller may have repeated its keys.
  pool = Pool { watches, base, round, threshold, opening_slack: proof_only(slack) }
  proof begins_armed(pool, counters, id)
  if id < @list.size { @list[id] = pool } else { @list.push(pool) }
  prove @is_indexed()
  proof others_stay_armed(old self, self, old counters, counters, id)
  id
}

// Takes the wake-ups of a pool whose line is empty off its counters.
internal fn Pools.close<K: Key + Copy + Owned>(edit self, edit counters: Counters<K>, id: u32) {
  proved require @are_valid(counters) and @get(id) is not none
  claim terminates
  claim never panics
  claim @are_valid(counters) and only_changes(old counters, counters, id)
  claim @get(id) is none and @has_others_of(old self, id)

  proof look_at(self, counters, id)
  watches = @list[id].watches.take()
  @list[id].is_open = false
  for done, watch in watches {
    invariant every other: Watch {
      belongs_to(counters, other, id) == watches[done..].has(other)
    }

    counters.disarm(watch)
  }

  hash = hash_of(watches, @list[id].base)
  if @by_hash.get(hash) == id { @by_hash.swap_remove(hash) }
  @closed.push(id)
  prove @has_others_of(old self, id)
  prove @is_indexed()
  proof others_stay_armed(old self, self, old counters, counters, id)
}

fn Pools.find(self, hash: u64, watches: [Watch], base: Base) -> u32? {
  proved require @is_indexed()
  claim terminates
  claim never panics
  claim if result is some(id) {
    @get(id) is some(pool) and pool.is_on(positions_of(watches), base)
  }

  id = try @by_hash.get(hash)
  if @is_on(id, watches, base) { id } else { none }
}

// Returns whether this pool is open, on just these counters and with this base.
internal inline fn Pools.is_on(self, id: u32, watches: [Watch], base: Base) -> Bool {
  claim terminates
  claim never panics
  claim result == (@get(id) is some(open) and open.is_on(positions_of(watches), base))

  pool = @list.get(id) else return false
  if not pool.is_open or pool.watches.size != watches.size or pool.base != base { return false }
  for i, watch in watches {
    if pool.watches[i].counter != watch.counter { return false }
  }

  true
}

fn hash_of(watches: [Watch], base: Base) -> u64 {
  claim result == hash_at(positions_of(watches), base)

  var hash = mix(u64.wrap(base), u32.wrap(watches.size))
  for watch in watches { hash = mix(hash, watch.counter) }

  hash
}

inline fn mix(hash: u64, at: Position) -> u64 {
  (hash.rotate_left(32) ^ u64(at)) *% 0x9e37_79b9_7f4a_7c15
}

// Hears from a counter that has passed a pool's wake-up, and gives it a fresh share.
// Returns false if the reserve can't pay for that, which ends the round.
internal fn Pools.grant_share<K: Key + Copy + Owned>(
  edit self,
  edit counters: Counters<K>,
  at: Position,
  due: Due,
) -> Bool {
  spec woken = Watch { counter: at, ticket: due.ticket }
  proved require @are_valid(counters) and counters.is_past(at, due)
  claim terminates
  claim never panics
  claim @are_valid(counters) and only_changes(old counters, counters, due.pool)
  claim @has_others_of(old self, due.pool)
  claim if result {
    not is_due(counters, woken)
  } else {
    identical(self, old self) and identical(counters, old counters)
  }

  // Fresh shares run out, and by then over half of the round's slack is gone.
  claim (old self).get(due.pool) is some(was)
    and @get(due.pool) is some(pool)
    and if result {
      identical(pool, Pool { ..was, round: pool.round, is_woken: true })
        and 0 <= pool.round.shares_left() < was.round.shares_left()
    } else {
      2 * (was.threshold - was.sum(counters.totals.values)) < was.opening_slack
    }

  proof look_at(self, counters, due.pool)
  spec was = @list[due.pool]
  spec index = was.watches.find(woken) else 0
  edit pool = @list[due.pool]
  if not pool.round.pay_for_share(due.excess) {
    proof half_is_gone(was, counters, due.pool, index)
    return false
  }

  counters.grant(Watch { counter: at, ticket: due.ticket }, pool.round.share)
  pool.is_woken = true
  proof grant_keeps_armed(was, @list[due.pool], old counters, counters, due.pool, index)
  proof stays_indexed(old self, self, due.pool)
  proof others_stay_armed(old self, self, old counters, counters, due.pool)
  true
}

// Shares out what a pool's sum lacks of this threshold.
internal fn Pools.begin_round<K: Key + Copy + Owned>(
  edit self,
  edit counters: Counters<K>,
  id: u32,
  threshold: Int,
  sum: i128,
) {
  proved require @are_valid(counters) and 0 <= sum < threshold
  proved require @get(id) is some(pool) and sum == pool.sum(counters.totals.values)
  claim terminates
  claim never panics
  claim @are_valid(counters) and only_changes(old counters, counters, id)
  claim @has_others_of(old self, id) and is_settled(counters, id)
  claim (old self).get(id) is some(was)
    and @get(id) is some(pool)
    and pool.line == was.line
    and pool.has_counters_of(was)
    and pool.has_begun(threshold, threshold - sum)

  proof look_at(self, counters, id)
  edit pool = @list[id]
  slack = Slack(threshold - sum)
  round = Round.start(slack, pool.watches.size)
  (pool.threshold, pool.round, pool.is_woken) = (threshold, round, false)
  pool.opening_slack = proof_only(slack)
  for watch in pool.watches { counters.grant(watch, round.share) }

  proof begins_armed(@list[id], counters, id)
  proof others_stay_armed(old self, self, old counters, counters, id)
}

// The sum may not fit in an Int.
internal fn Pools.sum<K: Key + Copy + Owned>(self, counters: Counters<K>, id: u32) -> i128 {
  proved require @are_valid(counters) and @get(id) is not none
  claim never panics
  claim @get(id) is some(pool) and result == pool.sum(counters.totals.values)
  claim result >= 0

  sum_of(counters, @list[id].watches) - @list[id].base
}

internal fn sum_of<K: Key + Copy + Owned>(counters: Counters<K>, watches: [Watch]) -> i128 {
  proved require counters.is_valid() and every watch in watches { watch.counter < counters.size() }
  claim never panics
  claim result == sum_at(counters.totals.values, positions_of(watches)) and 0 <= result <= 1 << 120

  var sum: i128 = 0
  for watch in watches { sum += counters.value(watch.counter) }

  sum
}

// The claims above are written in terms of these definitions, and those in proofs/pools.stet.

// The pool that has this id, if it's open.
pub spec fn Pools.get(self, id: u32) -> Pool? {
  if @list.get(id) is some(pool) and pool.is_open { pool } else { none }
}

pub spec fn Pools.has_others_of(self, before: Pools, changed: u32) -> Bool {
  every id: u32 { id == changed or identical(@get(id), before.get(id)) }
}

pub spec fn positions_of(watches: [Watch]) -> [Position] { watches.map(watch => watch.counter) }

pub spec fn Pool.positions(self) -> [Position] { positions_of(@watches) }

pub spec fn Pool.is_on(self, positions: [Position], base: Int) -> Bool {
  @positions() == positions and @base == base
}

pub spec fn Pool.has_counters_of(self, was: Pool) -> Bool {
  @watches == was.watches and @base == was.base
}

pub spec fn Pool.sum(self, values: [Int]) -> Int { sum_at(values, @positions()) - @base }

// The pool is at the start of a round, whose reserve pays for few fresh shares.
pub spec fn Pool.has_begun(self, threshold: Int, slack: Int) -> Bool {
  @threshold == threshold
    and @opening_slack == slack
    and not @is_woken
    and (@watches.is_empty() or @round.shares_left() < 2 * @watches.size)
}

pub spec fn Pools.are_valid<K: Key + Copy + Owned>(self, counters: Counters<K>) -> Bool {
  counters.is_valid() and @is_indexed() and @are_armed(counters)
}
