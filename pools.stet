// A *pool* is a set of counters, with a line of the triggers that watch just that set.
//
// Only the first in line shares out its slack. The others have the same sum and no lower a
// threshold, so they can't fire before it does, and each takes over when its turn comes.

import ./counters { Counters, Due, Position, Watch }
import ./roster { Link, nobody }
import ./round { Round, Slack }

pub type Pool {
  // These are in increasing order of position.
  pub readonly watches: List<Watch>,
  round: Round,
  // The first trigger's, copied here so that a new round needn't look it up.
  pub readonly threshold: Int,
  pub line: Link = nobody,
  // Whether this round has had a wake.
  is_woken: Bool = false,
}

pub type Pools {
  list: List<Pool> = [],
  closed: List<u32> = [],
  // The newest pool for each hash of a set of positions. A collision only keeps some triggers from
  // sharing a pool, so the hash needn't be hard to guess.
  by_hash: Map<u64, u32> = Map(),
}

pub fn Pools.new() -> Pools { Pools {} }

pub fn Pools.at(self, id: u32) -> edit Pool { @list[id] }

// Returns the pool whose line a new trigger is to join, or none if the sum has already reached its
// threshold. The watches have to be in order, and needn't have tickets.
pub fn Pools.admit<K: Key + Copy + Owned>(
  edit self,
  edit counters: Counters<K>,
  take watches: List<Watch>,
  threshold: Int,
) -> u32? {
  hash = hash_of(watches)
  found = @find(hash, watches)
  if found is some(id) and threshold >= @list[id].threshold { return id }
  sum = sum_at(counters, watches)
  if sum >= threshold { return none }

  // A trigger that has been woken keeps its round, since starting again could cost it more wakes.
  if found is some(id) and not @list[id].is_woken {
    @list[id].begin_round(edit counters, threshold, sum)
    return id
  }

  id = @closed.pop() else u32(@list.size)
  round = Round.start(Slack(threshold - sum), watches.size)
  for edit watch in watches { watch.ticket = counters.arm(watch.counter, id, round.share) }
  watches.shrink_to_fit()  // The caller may have repeated its keys.
  pool = Pool { watches, round, threshold }
  if id < @list.size { @list[id] = pool } else { @list.push(pool) }
  @by_hash[hash] = id
  id
}

// Takes the wake-ups of a pool whose line is empty off its counters.
pub fn Pools.close<K: Key + Copy + Owned>(edit self, edit counters: Counters<K>, id: u32) {
  watches = @list[id].watches.take()
  for watch in watches { counters.disarm(watch) }

  hash = hash_of(watches)
  if @by_hash.get(hash) == id { @by_hash.swap_remove(hash) }
  @closed.push(id)
}

fn Pools.find(self, hash: u64, watches: [Watch]) -> u32? {
  id = try @by_hash.get(hash)
  known = @list[id].watches
  if known.size != watches.size { return none }
  for i, watch in watches {
    if known[i].counter != watch.counter { return none }
  }

  id
}

fn hash_of(watches: [Watch]) -> u64 {
  var hash = u64(watches.size)
  for watch in watches {
    hash = (hash.rotate_left(32) ^ u64(watch.counter)) *% 0x9e37_79b9_7f4a_7c15
  }

  hash
}

// Hears from a counter that has passed its wake-up, and gives it a fresh share.
// Returns false if the reserve can't pay for that, which ends the round.
pub fn Pool.renew<K: Key + Copy + Owned>(
  edit self,
  edit counters: Counters<K>,
  at: Position,
  due: Due,
) -> Bool {
  if not @round.renew(due.excess) { return false }
  counters.grant(Watch { counter: at, ticket: due.ticket }, @round.share)
  @is_woken = true
  true
}

// Shares out what the counters' sum lacks of this threshold.
pub fn Pool.begin_round<K: Key + Copy + Owned>(
  edit self,
  edit counters: Counters<K>,
  threshold: Int,
  sum: i128,
) {
  @threshold = threshold
  @round = Round.start(Slack(threshold - sum), @watches.size)
  @is_woken = false
  for watch in @watches { counters.grant(watch, @round.share) }
}

// The sum may not fit in an Int.
pub fn Pool.sum<K: Key + Copy + Owned>(self, counters: Counters<K>) -> i128 {
  sum_at(counters, @watches)
}

fn sum_at<K: Key + Copy + Owned>(counters: Counters<K>, watches: [Watch]) -> i128 {
  var sum: i128 = 0
  for watch in watches { sum += counters.value(watch.counter) }
  sum
}

// The monitor's claims are written in terms of these definitions.

pub spec fn Pools.all(self) -> [Pool] { @list }

// Each pool is either armed or closed, and there's no wake-up for any other.
pub spec fn Pools.are_armed<K: Key + Copy + Owned>(self, counters: Counters<K>) -> Bool {
  (every id, pool in @list {
    if pool.line == nobody { pool.watches.is_empty() } else { pool.is_armed(counters, id) }
  })
    and (every id in @closed { id < @list.size and @list[id].line == nobody })
    and Set.of(@closed).size == @closed.size
    and (every hash, id in @by_hash {
      id < @list.size and @list[id].line != nobody and hash_of(@list[id].watches) == hash
    })
    and counters.wakeup_count() == @list.sum(pool => pool.watches.size)
}

// The pool has a wake-up on each of its counters, and can't reach its threshold until one is
// passed.
spec fn Pool.is_armed<K: Key + Copy + Owned>(self, counters: Counters<K>, id: Int) -> Bool {
  (every i in 1..@watches.size { @watches[i - 1].counter < @watches[i].counter })
    and (every watch in @watches {
      counters.wakeup(watch) is some(wakeup)
        and wakeup.pool == id
        and wakeup.point - counters.value(watch.counter) <= @round.share
    })
    and @watches.sum(watch => counters.wakeup(watch)?.point else 0) + @round.reserve
      == @threshold - 1
}
