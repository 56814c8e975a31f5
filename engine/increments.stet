// The engine's steps for an increment, and for the triggers that it wakes and fires.

part of thresholds

// Adds to a counter, unless it's new or the amount would wake somebody or has to be refused.
inline fn Engine.add_quietly(edit self, key: K, amount: Int) -> Bool {
  proved require @is_sound() and @is_at_rest()
  claim never panics
  claim never allocates
  claim @is_sound() and @is_at_rest()
  claim identical(@ledger, old @ledger) and result == (old self).is_quiet(key, amount)
  claim if result { @has_added(old self, key, amount, []) } else { identical(self, old self) }

  if not @counters.add_quietly(key, amount) { return false }
  proof growth_keeps_sound(old self, self)
  proof fires_on_time(old self, self, [])
  true
}

// Adds to a counter, and wakes all that it passes. The counts are the monitor's.
inline fn Engine.add_and_wake(
  edit self,
  key: K,
  amount: Int,
  edit wakes: Int,
  edit rounds: Int,
) -> List<Fired<Payload>> fails Refusal {
  proved require @is_sound() and @is_at_rest()
  claim terminates
  claim never panics except [tally]
  claim @is_sound() and @is_at_rest()
  claim (fails :negative_amount) == (amount < 0)
  claim wakes - old wakes == @ledger.wakes() - (old @ledger).wakes()
  claim rounds - old rounds == @ledger.rounds() - (old @ledger).rounds()
  claim if succeeds and wakes == old wakes and (old self).totals().position(key) is not none {
    (old self).is_quiet(key, amount)
  }

  claim if succeeds {
    @has_added(old self, key, amount, result)
  } else {
    (amount < 0 or (old self).totals().value(key) + amount > Int.max_value())
      and @only_adds_keys(old self)
      and @has_fired(old self, [])
  }

  if amount < 0 { fail :negative_amount }
  at = @position_of(key)
  value = @counters.value(at).checked_add(amount) else fail :overflow
  spec known = self
  @counters.add(at, amount)
  proof growth_keeps_sound(known, self)

  spec grown = self
  var fired = List<Fired<Payload>>()
  if value > @counters.line_point(at) {
    @fire_own_line(at, value, edit fired)
    tally(edit wakes, fired.size)
  }

  while @counters.due(at) is some(due) {
    // A wake only removes the triggers that it fires, and leaves no other counter with a wake due.
    invariant @only_fires(grown, fired) and @lines_are_at_rest()
    invariant every watch: Watch { watch.counter == at or not is_due(@counters, watch) }
    invariant wakes > old wakes or (wakes == old wakes and identical(@counters, grown.counters))
    decreases due_count(@counters, at)

    spec unwoken = @counters
    tally(edit wakes)
    if @wake(at, due, edit fired, proof_only(grown)) is :new_round { tally(edit rounds) }
    proof fewer_are_due(unwoken, @counters, Watch { counter: at, ticket: due.ticket }, due.pool)
  }

  spec unsorted = fired
  if fired.size > 1 { fired.sort_by_int(each => each.id.number) }
  proof order_is_ignored(grown.roster, @roster, unsorted, fired)
  proof fires_on_time(old self, self, fired)
  fired
}

// Fires the triggers on this counter alone that its value has reached.
inline fn Engine.fire_own_line(
  edit self,
  at: Position,
  value: Int,
  edit fired: List<Fired<Payload>>,
) {
  proved require @is_sound() and at < @counters.size() and value == @counters.value_at(at)
  proved require fired.is_empty() and value > @counters.line_at(at).point
  claim terminates
  claim never panics
  claim @is_sound() and identical(@totals(), (old self).totals()) and @only_fires(old self, fired)
  claim @has_charged(old self, fired.size, 0) and fired.size > 0
  claim @counters.has_wakeups_of(old @counters) and value <= @counters.line_at(at).point
  claim every other: Position {
    other == at or @counters.line_at(other) == (old @counters).line_at(other)
  }

  proof look_at(self, :counter(at))
  proof have_its_sum(self, :counter(at))
  proof look_at_histories(self, :counter(at))
  var line = @counters.line(at)
  fire(edit @roster, edit line, value, edit fired, proof_only(:counter(at)), proof_only(@roster))
  proof first_is_lowest(@roster, :counter(at))
  @counters.set_line(at, line, @roster.lowest(line))
  spec numbers = fired.map(each => each.id.number)
  prove every number in numbers {
    (old @roster).numbered(number)?.owner == Owner.counter(at) and @roster.numbered(number) is none
  }

  @ledger = proof_only(@ledger.with_wakes(numbers))
  proof growth_keeps_armed(@pools, old @counters, @counters)
  proof change_keeps_sound(old self, self, :counter(at))
}

type Outcome = fresh_share | new_round | reached

// Wakes the pool whose wake-up this counter has passed.
inline fn Engine.wake(
  edit self,
  at: Position,
  due: Due,
  edit fired: List<Fired<Payload>>,
  origin: ProofOnly<Engine<K, Payload>>,
) -> Outcome {
  proved require @is_sound() and @counters.is_past(at, due) and @only_fires(origin, fired)
  claim terminates
  claim never panics
  claim @is_sound()
    and @only_fires(origin, fired)
    and only_changes(old @counters, @counters, due.pool)
  claim not is_due(@counters, Watch { counter: at, ticket: due.ticket })
  claim @has_charged(old self, 1, Int(result is :new_round))

  pool = due.pool
  proof wakes_a_pool(@pools, @counters, Watch { counter: at, ticket: due.ticket })
  proof look_at(self, :pool(pool))
  proof look_at_histories(self, :pool(pool))

  // The wake is charged to the first in line.
  spec first = @roster.get(@roster.first(:pool(pool)))?.number else 0
  @ledger = proof_only(@ledger.with_wake(first))
  if @pools.grant_share(edit @counters, at, due) {
    // However a wake ends, it has only changed this pool.
    proof change_keeps_sound(old self, self, :pool(pool))
    return :fresh_share
  }

  sum = @pools.sum(@counters, pool)
  threshold = @pools.at(pool).threshold
  if sum < threshold {
    @pools.begin_round(edit @counters, pool, threshold, sum)
    @ledger = proof_only(@ledger.with_round(first, threshold - sum))
    proof change_keeps_sound(old self, self, :pool(pool))
    return :new_round
  }

  proof have_its_sum(old self, :pool(pool))
  var line = @pools.at(pool).line
  fire(edit @roster, edit line, sum, edit fired, proof_only(:pool(pool)), proof_only(origin.roster))
  proof first_is_lowest(@roster, :pool(pool))
  hand_over(edit @pools, edit @counters, @roster, pool, line, sum)
  proof change_keeps_sound(old self, self, :pool(pool))
  :reached
}

// Fires the triggers in a line whose thresholds this sum has reached. `fired` lists all those that
// have gone since `origin`.
//
// Unless this is inlined, `Monitor.add_and_wake` is small enough for the compiler to move it into a
// caller's loop, which slows the increments that wake nobody.
inline fn fire<Payload: Owned>(
  edit roster: Roster<Payload>,
  edit line: Link,
  sum: i128,
  edit fired: List<Fired<Payload>>,
  owner: ProofOnly<Owner>,
  origin: ProofOnly<Roster<Payload>>,
) {
  proved require roster.is_valid()
    and line == roster.first(owner)
    and lists_the_gone(origin, roster, fired)
  claim terminates
  claim never panics
  claim roster.is_valid() and line == roster.first(owner) and lists_the_gone(origin, roster, fired)
  claim roster.has_other_lines_of(old roster, owner)
    and roster.next_number == old roster.next_number
  claim every link: Link {
    if (old roster).get(link) is some(trigger)
        and trigger.owner == owner
        and trigger.threshold <= sum {
      roster.get(link) is none
    } else {
      identical(roster.get(link), (old roster).get(link))
    }
  }

  proof first_is_lowest(roster, owner)
  while line != nobody and roster.threshold(line) <= sum {
    invariant roster.is_valid()
      and line == roster.first(owner)
      and lists_the_gone(origin, roster, fired)
    invariant line == nobody or roster.get(line)?.owner == owner
    invariant every link: Link {
      identical(roster.get(link), (old roster).get(link))
        or (roster.get(link) is none
          and (old roster).get(link) is some(trigger)
          and trigger.owner == owner
          and trigger.threshold <= sum)
    }

    decreases roster.size

    spec before = roster
    spec listed = fired
    first = line
    id = TriggerId { number: roster.number(first) }
    fired.push(Fired { id, payload: roster.remove(edit line, first) })
    proof one_more_is_listed(origin, before, roster, listed, fired, first)
    proof first_is_lowest(roster, owner)
  }

  proof first_is_lowest(roster, owner)
}
