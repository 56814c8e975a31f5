// The steps of a monitor's calls, which keep its counters, pools and roster in agreement.
//
// They're on a record of their own because a Monitor's claims have to hold whenever it's passed to
// a call, and partway through an `add` they don't.

part of thresholds

type Engine<K: Key + Copy + Owned, Payload: Owned> {
  counters: Counters<K>,
  pools: Pools,
  roster: Roster<Payload>,
  // The keys that each trigger was given, the base that it counts from and its pool, by its number.
  watched: ProofOnly<SpecMap<Int, Watched<K>>>,
  // Whose rounds and wakes the monitor has counted.
  ledger: ProofOnly<Ledger>,
}

spec type Watched<K: Owned> {
  keys: List<K>,
  positions: List<Position>,
  base: Base = 0,
  pool: u32? = none,
}

fn Engine.new() -> Engine<K, Payload> {
  claim result.is_sound() and result.is_at_rest() and result.roster.size == 0
  claim every key: K { result.totals().value(key) == 0 }
  claim every link: Link { result.roster.get(link) is none }
  claim result.ledger.wakes() == 0 and result.ledger.rounds() == 0

  Engine {
    counters: Counters.new(),
    pools: Pools.new(),
    roster: Roster.new(),
    watched: proof_only(SpecMap<Int, Watched<K>>()),
    ledger: proof_only(Ledger {}),
  }
}

// Returns a counter's position, adding the counter if it's new.
inline fn Engine.position_of(edit self, key: K) -> Position {
  proved require @is_sound() and @is_at_rest()
  claim never panics
  claim @is_sound() and @is_at_rest() and @only_adds_keys(old self)
  claim @totals().position(key) == result and result < @counters.size()

  at = @counters.find_or_add(key)
  proof growth_keeps_sound(old self, self)
  at
}

// Returns a watch for each of these counters, in increasing order of position and with each once.
fn Engine.watches_of(edit self, keys: [K]) -> List<Watch> {
  proved require @is_sound() and @is_at_rest()
  claim terminates
  claim never panics
  claim @is_sound() and @is_at_rest() and @only_adds_keys(old self)
  claim @totals().has_positions(keys, positions_of(result))
  claim every watch in result { watch.ticket == 0 }

  var watches = List<Watch>()
  watches.reserve(keys.size)
  for done, key in keys {
    invariant watches.size == done and every i, watch in watches {
      watch.ticket == 0
        and watch.counter < @counters.size()
        and @totals().position(keys[i]) == watch.counter
    }

    watches.push(Watch { counter: @position_of(key), ticket: 0 })
  }

  spec given = watches
  watches.sort_by_int(watch => watch.counter)
  spec sorted = watches
  watches.dedup()
  proof dedup_keeps_members(sorted)
  prove every watch in watches { given.has(watch) }
  proof lists_the_positions(@totals(), keys, given, watches)
  watches
}

// Registers a trigger on a single counter, which needs no pool.
inline fn Engine.watch_one(
  edit self,
  keys: [K],
  threshold: Int,
  take payload: Payload,
) -> Registration<Payload> {
  proved require @is_sound() and @is_at_rest() and keys.size == 1
  claim terminates
  claim never panics except [narrow, tally]
  claim @is_sound()
    and @is_at_rest()
    and @has_registered(old self, keys, threshold, payload, result)

  at = @position_of(keys[0])
  prove (old self).totals().sum(keys) == @counters.value_at(at) by {
    unfold (old self).totals().sum(keys) 2
  }

  if @counters.value(at) >= threshold { return :fired(payload) }

  spec before = self
  proof look_at(self, :counter(at))
  proof look_at_histories(self, :counter(at))
  var line = @counters.line(at)
  number = @roster.add(edit line, :counter(at), threshold, payload)
  proof first_is_lowest(@roster, :counter(at))
  @counters.set_line(at, line, @roster.lowest(line))
  @watched = proof_only(@watched.with_entry(number, Watched { keys, positions: [at] }))
  @ledger =
    proof_only(@ledger.with_trigger(number, 1, threshold, threshold - @counters.value_at(at)))
  proof growth_keeps_armed(@pools, before.counters, @counters)
  proof newcomer_keeps_sound(before, self, :counter(at), number)
  :waiting(TriggerId { number })
}

// Registers a trigger in a pool.
inline fn Engine.watch_several(
  edit self,
  keys: [K],
  threshold: Int,
  take payload: Payload,
) -> Registration<Payload> {
  proved require @is_sound() and @is_at_rest()
  claim terminates
  claim never panics except [narrow, tally]
  claim @is_sound()
    and @is_at_rest()
    and @has_registered(old self, keys, threshold, payload, result)

  watches = @watches_of(keys)
  spec positions = positions_of(watches)
  spec before = self
  proof have_own_positions(@counters)
  proof sum_by_position(@totals(), keys, positions)
  proof same_sum((old self).totals(), @totals(), keys)
  pool = @pools.admit(edit @counters, watches, threshold) else return :fired(payload)

  spec admitted = @pools
  spec slack = threshold - sum_at(@totals().values, positions)
  proof values_are_counts(@counters)
  prove slack <= threshold
  proof look_at(before, :pool(pool))
  proof look_at_histories(before, :pool(pool))
  var line = @pools.at(pool).line
  number = @roster.add(edit line, :pool(pool), threshold, payload)
  @pools.set_line(pool, line)
  @watched = proof_only(@watched.with_entry(number, Watched { keys, positions, pool }))
  @ledger = proof_only(@ledger.with_trigger(number, positions.size, threshold, slack))
  proof lines_keep_armed(admitted, @pools, @counters, pool)
  proof newcomer_keeps_sound(before, self, :pool(pool), number)
  :waiting(TriggerId { number })
}

// Adds a silent alert, and returns its number.
fn Engine.add_silent(edit self) -> Int {
  proved require @is_sound()
  claim terminates
  claim never panics except [narrow, tally]
  claim @is_sound() and @has_terms_of(old self) and @terms(result) is none
  claim @roster.size == old @roster.size
  claim old @roster.next_number <= result < @roster.next_number
  claim not (old @roster.alert_numbers).has(result)
  claim identical(@roster.alert_numbers, (old @roster.alert_numbers).with_key(result))

  @roster.add_silent()
}

// Gives up a silent alert's number.
fn Engine.remove_silent(edit self, number: Int) {
  proved require @is_sound() and @roster.is_silent(number)
  claim never panics
  claim @is_sound() and @has_terms_of(old self) and @roster.size == old @roster.size
  claim identical(@roster.alert_numbers, (old @roster.alert_numbers).without(number))

  @roster.remove_silent(number)
  proof silent_alerts_keep_sound(old self, self)
}

// Where an alert is to wait: in this pool, in any that has its members and base, or in a new one
// that `Pools.admit` won't offer to others.
type Placing = in_pool(u32) | shared | apart

// Sets a silent alert waiting for a level that its quota hasn't reached, and returns its pool. It
// doesn't visit the members if it's placed in a pool behind the first in line.
fn Engine.set_waiting(
  edit self,
  number: Int,
  members: Members<K>,
  base: Base,
  usage: i128,
  level: Int,
  take payload: Payload,
  placing: Placing,
) -> u32 {
  proved require @is_sound() and @is_at_rest() and @roster.is_silent(number)
  proved require members.are_in(@totals()) and usage == @totals().sum(members.keys.list) - base
  proved require 0 <= usage < level
  proved require if placing is :in_pool(id) { @has_pool_on(id, members, base) }

  // This trigger's bounds start afresh too.
  spec interrupted = (old self).interrupted(placing, level)

  claim terminates
  claim never panics except [narrow]
  claim @is_sound() and @is_at_rest() and @has_pool_on(result, members, base)
  claim @waits_for_no_more(result, level) and if placing is :in_pool(id) { result == id }
  claim @watched_by(number).is_in(result, members, base) and @watches_others_as(old self, number)
  claim @only_changes_terms(old self, number)
  claim @has_charged(old self, 0, 1 + Int(interrupted is not none))
  claim every other: Int {
    other == number or interrupted == other or @ledger.get(other) == (old @ledger).get(other)
  }

  claim identical(
    @terms(number),
    some(Terms { keys: members.keys.list, threshold: base + level, payload: old payload }),
  )
  claim @roster.size == old @roster.size + 1

  spec positions = positions_of(members.watches)
  spec slack = level - usage
  proof look_at_members(@counters, members)
  pool = match placing {
    :in_pool(id) => {
      if level < @pools.at(id).threshold { @pools.begin_round(edit @counters, id, level, usage) }
      id
    }
    :shared => @pools.admit(edit @counters, members.watches, level, base) else never
    :apart => @pools.open(edit @counters, members.watches, base, level, usage)
  }

  spec admitted = @pools
  proof look_at(old self, :pool(pool))
  proof look_at_histories(old self, :pool(pool))
  var line = @pools.at(pool).line
  @roster.resume(edit line, number, pool, level, payload)
  @pools.set_line(pool, line)
  @watched = proof_only(
    @watched.with_entry(number, Watched { keys: members.keys.list, positions, base, pool })
  )
  spec ahead = (old @pools).get(pool)?.threshold else 0
  spec ledger = match interrupted {
    some(first) => @ledger.with_restart(first, positions.size, ahead, ahead - usage)
    none => @ledger
  }

  @ledger = proof_only(ledger.with_restart(number, positions.size, level, slack))
  proof lines_keep_armed(admitted, @pools, @counters, pool)
  proof newcomer_keeps_sound(old self, self, :pool(pool), number)
  pool
}

// Returns the number of the first in a pool's line, if a newcomer at this level would cut short a
// round in which it has been woken.
fn Engine.interrupted_by(self, pool: u32, level: Int) -> Int? {
  proved require @is_sound() and @pools.get(pool) is not none
  claim never panics
  claim result == @interrupted(:in_pool(pool), level)

  proof look_at(self, :pool(pool))
  open = @pools.at(pool)
  if open.is_woken and level < open.threshold { @roster.number(open.line) } else { none }
}

// Takes an alert out of its line, and returns whether it was waiting.
fn Engine.withdraw(edit self, number: Int) -> Bool {
  proved require @is_sound() and @is_at_rest()
  claim terminates
  claim never panics
  claim @is_sound() and @is_at_rest() and identical(@ledger, old @ledger)
  claim @only_changes_terms(old self, number) and @terms(number) is none
  claim result == ((old self).terms(number) is not none)
  claim @roster.size == old @roster.size - Int(result)

  link = @roster.find(number) else return false
  _ = @cancel(link)
  true
}

// Takes these alerts out of their lines.
fn Engine.withdraw_all(edit self, numbers: [Int]) {
  proved require @is_sound() and @is_at_rest()
  claim terminates
  claim never panics
  claim @is_sound() and @is_at_rest() and identical(@ledger, old @ledger)
  claim @only_withdraws(old self, numbers) and every number in numbers { @terms(number) is none }

  // The first in a line goes last, or it would hand over to the others, at a visit to each counter.
  var leaders = List<Int>()
  for done, each in numbers {
    // No other trigger is disturbed, and those that are put off are among these alerts.
    invariant @is_sound() and @is_at_rest() and @only_withdraws(old self, numbers)
    invariant every number in leaders { numbers.has(number) }
    invariant every number in numbers[..done] { leaders.has(number) or @terms(number) is none }

    if @leads_a_pool(each) { leaders.push(each) } else { _ = @withdraw(each) }
  }

  for done, each in leaders {
    invariant every number in numbers { leaders[done..].has(number) or @terms(number) is none }

    _ = @withdraw(each)
  }
}

fn Engine.leads_a_pool(self, number: Int) -> Bool {
  proved require @is_sound()
  claim never panics

  link = @roster.find(number) else return false
  @roster.owner(link) is :pool(pool) and @pools.at(pool).line == link
}

// Adds to a counter, unless it's new or the amount would wake somebody or has to be refused.
inline fn Engine.add_quietly(edit self, key: K, amount: Int) -> Bool {
  proved require @is_sound() and @is_at_rest()
  claim never panics
  claim never allocates
  claim @is_sound() and @is_at_rest()
  claim identical(@ledger, old @ledger) and result == (old self).is_quiet(key, amount)
  claim if result { @has_added(old self, key, amount, []) } else { identical(self, old self) }

  if not @counters.add_quietly(key, amount) { return false }
  proof growth_keeps_sound(old self, self)
  proof fires_on_time(old self, self, [])
  true
}

// Adds to a counter, and wakes all that it passes. The counts are the monitor's.
inline fn Engine.add_and_wake(
  edit self,
  key: K,
  amount: Int,
  edit wakes: Int,
  edit rounds: Int,
) -> List<Fired<Payload>> fails Refusal {
  proved require @is_sound() and @is_at_rest()
  claim terminates
  claim never panics except [tally]
  claim @is_sound() and @is_at_rest()
  claim (fails :negative_amount) == (amount < 0)
  claim wakes - old wakes == @ledger.wakes() - (old @ledger).wakes()
  claim rounds - old rounds == @ledger.rounds() - (old @ledger).rounds()
  claim if succeeds and wakes == old wakes and (old self).totals().position(key) is not none {
    (old self).is_quiet(key, amount)
  }

  claim if succeeds {
    @has_added(old self, key, amount, result)
  } else {
    (amount < 0 or (old self).totals().value(key) + amount > Int.max_value())
      and @only_adds_keys(old self)
      and @has_fired(old self, [])
  }

  if amount < 0 { fail :negative_amount }
  at = @position_of(key)
  value = @counters.value(at).checked_add(amount) else fail :overflow
  spec known = self
  @counters.add(at, amount)
  proof growth_keeps_sound(known, self)

  spec grown = self
  var fired = List<Fired<Payload>>()
  if value > @counters.line_point(at) {
    @fire_own_line(at, value, edit fired)
    tally(edit wakes, fired.size)
  }

  while @counters.due(at) is some(due) {
    // A wake only removes the triggers that it fires, and leaves no other counter with a wake due.
    invariant @only_fires(grown, fired) and @lines_are_at_rest()
    invariant every watch: Watch { watch.counter == at or not is_due(@counters, watch) }
    invariant wakes > old wakes or (wakes == old wakes and identical(@counters, grown.counters))
    decreases due_count(@counters, at)

    spec unwoken = @counters
    tally(edit wakes)
    if @wake(at, due, edit fired, proof_only(grown)) is :new_round { tally(edit rounds) }
    proof fewer_are_due(unwoken, @counters, Watch { counter: at, ticket: due.ticket }, due.pool)
  }

  spec unsorted = fired
  if fired.size > 1 { fired.sort_by_int(each => each.id.number) }
  proof order_is_ignored(grown.roster, @roster, unsorted, fired)
  proof fires_on_time(old self, self, fired)
  fired
}

// Fires the triggers on this counter alone that its value has reached.
inline fn Engine.fire_own_line(
  edit self,
  at: Position,
  value: Int,
  edit fired: List<Fired<Payload>>,
) {
  proved require @is_sound() and at < @counters.size() and value == @counters.value_at(at)
  proved require fired.is_empty() and value > @counters.line_at(at).point
  claim terminates
  claim never panics
  claim @is_sound() and identical(@totals(), (old self).totals()) and @only_fires(old self, fired)
  claim @has_charged(old self, fired.size, 0) and fired.size > 0
  claim @counters.has_wakeups_of(old @counters) and value <= @counters.line_at(at).point
  claim every other: Position {
    other == at or @counters.line_at(other) == (old @counters).line_at(other)
  }

  proof look_at(self, :counter(at))
  proof have_its_sum(self, :counter(at))
  proof look_at_histories(self, :counter(at))
  var line = @counters.line(at)
  fire(edit @roster, edit line, value, edit fired, proof_only(:counter(at)), proof_only(@roster))
  proof first_is_lowest(@roster, :counter(at))
  @counters.set_line(at, line, @roster.lowest(line))
  spec numbers = fired.map(each => each.id.number)
  prove every number in numbers {
    (old @roster).numbered(number)?.owner == Owner.counter(at) and @roster.numbered(number) is none
  }

  @ledger = proof_only(@ledger.with_wakes(numbers))
  proof growth_keeps_armed(@pools, old @counters, @counters)
  proof change_keeps_sound(old self, self, :counter(at))
}

type Outcome = fresh_share | new_round | reached

// Wakes the pool whose wake-up this counter has passed.
inline fn Engine.wake(
  edit self,
  at: Position,
  due: Due,
  edit fired: List<Fired<Payload>>,
  origin: ProofOnly<Engine<K, Payload>>,
) -> Outcome {
  proved require @is_sound() and @counters.is_past(at, due) and @only_fires(origin, fired)
  claim terminates
  claim never panics
  claim @is_sound()
    and @only_fires(origin, fired)
    and only_changes(old @counters, @counters, due.pool)
  claim not is_due(@counters, Watch { counter: at, ticket: due.ticket })
  claim @has_charged(old self, 1, Int(result is :new_round))

  pool = due.pool
  proof wakes_a_pool(@pools, @counters, Watch { counter: at, ticket: due.ticket })
  proof look_at(self, :pool(pool))
  proof look_at_histories(self, :pool(pool))

  // The wake is charged to the first in line.
  spec first = @roster.get(@roster.first(:pool(pool)))?.number else 0
  @ledger = proof_only(@ledger.with_wake(first))
  if @pools.grant_share(edit @counters, at, due) {
    // However a wake ends, it has only changed this pool.
    proof change_keeps_sound(old self, self, :pool(pool))
    return :fresh_share
  }

  sum = @pools.sum(@counters, pool)
  threshold = @pools.at(pool).threshold
  if sum < threshold {
    @pools.begin_round(edit @counters, pool, threshold, sum)
    @ledger = proof_only(@ledger.with_round(first, threshold - sum))
    proof change_keeps_sound(old self, self, :pool(pool))
    return :new_round
  }

  proof have_its_sum(old self, :pool(pool))
  var line = @pools.at(pool).line
  fire(edit @roster, edit line, sum, edit fired, proof_only(:pool(pool)), proof_only(origin.roster))
  proof first_is_lowest(@roster, :pool(pool))
  hand_over(edit @pools, edit @counters, @roster, pool, line, sum)
  proof change_keeps_sound(old self, self, :pool(pool))
  :reached
}

// Removes a trigger, and returns its payload.
inline fn Engine.cancel(edit self, link: Link) -> Payload {
  proved require @is_sound() and @is_at_rest() and @roster.get(link) is not none
  claim terminates
  claim never panics
  claim @is_sound() and @is_at_rest() and identical(@totals(), (old self).totals())
  claim identical(@ledger, old @ledger)
  claim identical(@watched, old @watched) and @roster.next_number == old @roster.next_number
  claim (old @roster).get(link) is some(trigger) and identical(result, trigger.payload)
  claim @roster.get(link) is none and @roster.size == old @roster.size - 1
  claim every other: Link {
    other == link or identical(@roster.get(other), (old @roster).get(other))
  }

  owner = @roster.owner(link)
  proof look_at(self, owner)
  proof look_at_histories(self, owner)
  proof have_its_sum(self, owner)
  match owner {
    :counter(at) => {
      proof values_are_counts(@counters)
      var line = @counters.line(at)
      payload = @roster.remove(edit line, link)
      proof first_is_lowest(@roster, owner)
      @counters.set_line(at, line, @roster.lowest(line))
      proof growth_keeps_armed(@pools, old @counters, @counters)
      proof change_keeps_sound(old self, self, owner)
      payload
    }
    :pool(pool) => {
      proof is_short(@pools, @counters, pool)
      var line = @pools.at(pool).line
      was_first = line == link
      payload = @roster.remove(edit line, link)
      proof first_is_lowest(@roster, owner)
      if was_first {
        sum = @pools.sum(@counters, pool)
        hand_over(edit @pools, edit @counters, @roster, pool, line, sum)
      }

      proof change_keeps_sound(old self, self, owner)
      payload
    }
  }
}

// Returns what a waiting trigger's sum lacks.
fn Engine.slack(self, link: Link) -> Int {
  proved require @is_sound()
    and @roster.get(link) is some(trigger)
    and @sum_for(trigger) < trigger.threshold
  claim never panics
  claim @roster.get(link) is some(trigger) and result == trigger.threshold - @sum_for(trigger)

  owner = @roster.owner(link)
  proof have_its_sum(self, owner)
  sum: i128 = match owner {
    :counter(at) => @counters.value(at)
    :pool(pool) => @pools.sum(@counters, pool)
  }

  Int(@roster.threshold(link) - sum)
}

// Fires the triggers in a line whose thresholds this sum has reached. `fired` lists all those that
// have gone since `origin`.
//
// Unless this is inlined, `Monitor.add_and_wake` is small enough for the compiler to move it into a
// caller's loop, which slows the increments that wake nobody.
inline fn fire<Payload: Owned>(
  edit roster: Roster<Payload>,
  edit line: Link,
  sum: i128,
  edit fired: List<Fired<Payload>>,
  owner: ProofOnly<Owner>,
  origin: ProofOnly<Roster<Payload>>,
) {
  proved require roster.is_valid()
    and line == roster.first(owner)
    and lists_the_gone(origin, roster, fired)
  claim terminates
  claim never panics
  claim roster.is_valid() and line == roster.first(owner) and lists_the_gone(origin, roster, fired)
  claim roster.has_other_lines_of(old roster, owner)
    and roster.next_number == old roster.next_number
  claim every link: Link {
    if (old roster).get(link) is some(trigger)
        and trigger.owner == owner
        and trigger.threshold <= sum {
      roster.get(link) is none
    } else {
      identical(roster.get(link), (old roster).get(link))
    }
  }

  proof first_is_lowest(roster, owner)
  while line != nobody and roster.threshold(line) <= sum {
    invariant roster.is_valid()
      and line == roster.first(owner)
      and lists_the_gone(origin, roster, fired)
    invariant line == nobody or roster.get(line)?.owner == owner
    invariant every link: Link {
      identical(roster.get(link), (old roster).get(link))
        or (roster.get(link) is none
          and (old roster).get(link) is some(trigger)
          and trigger.owner == owner
          and trigger.threshold <= sum)
    }

    decreases roster.size

    spec before = roster
    spec listed = fired
    first = line
    id = TriggerId { number: roster.number(first) }
    fired.push(Fired { id, payload: roster.remove(edit line, first) })
    proof one_more_is_listed(origin, before, roster, listed, fired, first)
    proof first_is_lowest(roster, owner)
  }

  proof first_is_lowest(roster, owner)
}

// Gives a pool whose first trigger has gone to the next in line, or closes it if there's none.
fn hand_over<K: Key + Copy + Owned, Payload: Owned>(
  edit pools: Pools,
  edit counters: Counters<K>,
  roster: Roster<Payload>,
  id: u32,
  line: Link,
  sum: i128,
) {
  proved require pools.are_valid(counters) and sum >= 0
  proved require pools.get(id) is some(pool) and sum == pool.sum(counters.totals.values)
  proved require line == nobody or (roster.get(line) is some(next) and sum < next.threshold)
  claim terminates
  claim never panics
  claim pools.are_valid(counters) and pools.has_others_of(old pools, id)
  claim only_changes(old counters, counters, id) and is_settled(counters, id)
  claim if line == nobody {
    pools.get(id) is none
  } else {
    roster.get(line) is some(next)
      and (old pools).get(id) is some(was)
      and pools.get(id) is some(pool)
      and pool.line == line
      and pool.has_counters_of(was)
      and pool.has_begun(next.threshold, next.threshold - sum)
  }

  match roster.lowest(line) {
    some(threshold) => {
      pools.set_line(id, line)
      pools.begin_round(edit counters, id, threshold, sum)
    }
    none => pools.close(edit counters, id)
  }
}
