// The steps of a monitor's calls, which keep its counters, pools and roster in agreement. This file
// has those that plain triggers and alerts share, and engine/ has the rest.
//
// They're on a record of their own because a Monitor's claims have to hold whenever it's passed to
// a call, and partway through an `add` they don't.

part of thresholds

type Engine<K: Key + Copy + Owned, Payload: Owned> {
  counters: Counters<K>,
  pools: Pools,
  roster: Roster<Payload>,
  // The keys that each trigger was given, the base that it counts from and its pool, by its number.
  watched: ProofOnly<SpecMap<Int, Watched<K>>>,
  // Whose rounds and wakes the monitor has counted.
  ledger: ProofOnly<Ledger>,
}

spec type Watched<K: Owned> {
  keys: List<K>,
  positions: List<Position>,
  base: Base = 0,
  pool: u32? = none,
}

fn Engine.new() -> Engine<K, Payload> {
  claim result.is_sound() and result.is_at_rest() and result.roster.size == 0
  claim every key: K { result.totals().value(key) == 0 }
  claim every link: Link { result.roster.get(link) is none }
  claim result.ledger.wakes() == 0 and result.ledger.rounds() == 0

  Engine {
    counters: Counters.new(),
    pools: Pools.new(),
    roster: Roster.new(),
    watched: proof_only(SpecMap<Int, Watched<K>>()),
    ledger: proof_only(Ledger {}),
  }
}

// Returns a counter's position, adding the counter if it's new.
inline fn Engine.position_of(edit self, key: K) -> Position {
  proved require @is_sound() and @is_at_rest()
  claim never panics
  claim @is_sound() and @is_at_rest() and @only_adds_keys(old self)
  claim @totals().position(key) == result and result < @counters.size()

  at = @counters.find_or_add(key)
  proof growth_keeps_sound(old self, self)
  at
}

// Finishes a trigger's joining of a pool's line. Since `before`, the pool has been made ready for
// it, and the roster has put it in `line`.
inline fn Engine.finish_joining(
  edit self,
  pool: u32,
  line: Link,
  number: Int,
  watched: ProofOnly<Watched<K>>,
  before: ProofOnly<Engine<K, Payload>>,
) {
  spec threshold = (old @roster).numbered(number)?.threshold else 0
  proved require before.is_sound() and @is_ready_for(before, pool, watched, threshold)
  proved require @has_lined_up(before, pool, number) and line == @roster.first(:pool(pool))

  // This trigger's bounds start afresh too.
  spec interrupted = before.interrupted(pool, threshold)

  claim never panics
  claim @is_sound()
  claim (old @pools).get(pool) is some(was)
    and identical(@pools.get(pool), some(was.with_line(line)))
  claim identical(@watched_by(number), watched) and @watches_others_as(before, number)
  claim @only_changes_terms(before, number)
  claim @has_charged(before, 0, 1 + Int(interrupted is not none))
  claim every other: Int {
    other == number or interrupted == other or @ledger.get(other) == before.ledger.get(other)
  }

  proof look_at(before, :pool(pool))
  proof look_at_histories(before, :pool(pool))
  @pools.set_line(pool, line)
  @watched = proof_only(@watched.with_entry(number, watched))
  spec counters = watched.positions.size
  spec sum = sum_at(@totals().values, watched.positions) - watched.base
  spec ahead = before.pools.get(pool)?.threshold else 0
  spec ledger = match interrupted {
    some(first) => @ledger.with_restart(first, counters, ahead, ahead - sum)
    none => @ledger
  }

  @ledger = proof_only(ledger.with_restart(number, counters, threshold, threshold - sum))
  proof lines_keep_armed(old @pools, @pools, @counters, pool)
  proof newcomer_keeps_sound(before, self, :pool(pool), number)
}

// Removes a trigger, and returns its payload.
inline fn Engine.cancel(edit self, link: Link) -> Payload {
  proved require @is_sound() and @is_at_rest() and @roster.get(link) is not none
  claim terminates
  claim never panics
  claim @is_sound() and @is_at_rest() and identical(@totals(), (old self).totals())
  claim identical(@ledger, old @ledger)
  claim identical(@watched, old @watched) and @roster.next_number == old @roster.next_number
  claim (old @roster).get(link) is some(trigger) and identical(result, trigger.payload)
  claim @roster.get(link) is none and @roster.size == old @roster.size - 1
  claim every other: Link {
    other == link or identical(@roster.get(other), (old @roster).get(other))
  }

  owner = @roster.owner(link)
  proof look_at(self, owner)
  proof look_at_histories(self, owner)
  proof have_its_sum(self, owner)
  match owner {
    :counter(at) => {
      proof values_are_counts(@counters)
      var line = @counters.line(at)
      payload = @roster.remove(edit line, link)
      proof first_is_lowest(@roster, owner)
      @counters.set_line(at, line, @roster.lowest(line))
      proof growth_keeps_armed(@pools, old @counters, @counters)
      proof change_keeps_sound(old self, self, owner)
      payload
    }
    :pool(pool) => {
      proof is_short(@pools, @counters, pool)
      var line = @pools.at(pool).line
      was_first = line == link
      payload = @roster.remove(edit line, link)
      proof first_is_lowest(@roster, owner)
      if was_first {
        sum = @pools.sum(@counters, pool)
        hand_over(edit @pools, edit @counters, @roster, pool, line, sum)
      }

      proof change_keeps_sound(old self, self, owner)
      payload
    }
  }
}

// Returns what a waiting trigger's sum lacks.
fn Engine.slack(self, link: Link) -> Int {
  proved require @is_sound()
    and @roster.get(link) is some(trigger)
    and @sum_for(trigger) < trigger.threshold
  claim never panics
  claim @roster.get(link) is some(trigger) and result == trigger.threshold - @sum_for(trigger)

  owner = @roster.owner(link)
  proof have_its_sum(self, owner)
  sum: i128 = match owner {
    :counter(at) => @counters.value(at)
    :pool(pool) => @pools.sum(@counters, pool)
  }

  Int(@roster.threshold(link) - sum)
}

// Gives a pool whose first trigger has gone to the next in line, or closes it if there's none.
fn hand_over<K: Key + Copy + Owned, Payload: Owned>(
  edit pools: Pools,
  edit counters: Counters<K>,
  roster: Roster<Payload>,
  id: u32,
  line: Link,
  sum: i128,
) {
  proved require pools.are_valid(counters) and sum >= 0
  proved require pools.get(id) is some(pool) and sum == pool.sum(counters.totals.values)
  proved require line == nobody or (roster.get(line) is some(next) and sum < next.threshold)
  claim terminates
  claim never panics
  claim pools.are_valid(counters) and pools.has_others_of(old pools, id)
  claim only_changes(old counters, counters, id) and is_settled(counters, id)
  claim if line == nobody {
    pools.get(id) is none
  } else {
    roster.get(line) is some(next)
      and (old pools).get(id) is some(was)
      and pools.get(id) is some(pool)
      and pool.line == line
      and pool.has_counters_of(was)
      and pool.has_begun(next.threshold, next.threshold - sum)
  }

  match roster.lowest(line) {
    some(threshold) => {
      pools.set_line(id, line)
      pools.begin_round(edit counters, id, threshold, sum)
    }
    none => pools.close(edit counters, id)
  }
}
