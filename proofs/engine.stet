// What always holds between a monitor's counters, pools and roster, and why that's enough.

part of thresholds

spec fn Engine.totals(self) -> Totals<K> { @counters.totals }

spec fn Engine.watched_by(self, number: Int) -> Watched<K> {
  @watched.get(number) else Watched { keys: [], positions: [] }
}

spec fn Engine.terms(self, number: Int) -> Terms<K, Payload>? {
  trigger = @roster.numbered(number) else return none
  watched = @watched_by(number)
  Terms {
    keys: watched.keys,
    threshold: watched.base + trigger.threshold,
    payload: trigger.payload,
  }
}

spec fn Engine.sum_for(self, trigger: Trigger<Payload>) -> Int {
  watched = @watched_by(trigger.number)
  sum_at(@totals().values, watched.positions) - watched.base
}

// This holds even partway through an `add`.
spec fn Engine.is_sound(self) -> Bool {
  @pools.are_valid(@counters)
    and @roster.is_valid()
    and @is_in_line()
    and @is_accounted_for()
    and @ledger.is_within_bounds()
}

// No counter has passed any of its points.
spec fn Engine.is_at_rest(self) -> Bool { nothing_is_due(@counters) and @lines_are_at_rest() }

spec fn Engine.lines_are_at_rest(self) -> Bool {
  every at: Position { @counters.value_at(at) <= @counters.line_at(at).point }
}

spec fn Engine.is_quiet(self, key: K, amount: Int) -> Bool {
  @totals().position(key) is some(at) and amount >= 0 and @counters.has_room(at, amount)
}

// Each trigger is in the line of an owner that watches its keys, and that waits for the first
// there.
spec fn Engine.is_in_line(self) -> Bool {
  opaque
  (every owner: Owner { @waits_for_first(owner) })
    and (every link: Link {
      if @roster.get(link) is some(trigger) { @has_its_counters(trigger) }
    })
    and every number: Int { knows_positions(@totals(), @watched_by(number)) }
}

// The owner holds its line, and is waiting for the threshold of the first in it.
spec fn Engine.waits_for_first(self, owner: Owner) -> Bool {
  line = @roster.first(owner)
  match owner {
    :counter(at) => @counters.line_at(at).first == line
      and @counters.line_at(at).point
        == if @roster.get(line) is some(first) { first.threshold - 1 } else { Int.max_value() }
    :pool(id) => match @pools.get(id) {
      some(pool) => pool.line == line and @roster.get(line)?.threshold == pool.threshold
      none => line == nobody
    }
  }
}

// The trigger's owner watches just the counters that the trigger was given, from the same base.
spec fn Engine.has_its_counters(self, trigger: Trigger<Payload>) -> Bool {
  positions = @watched_by(trigger.number).positions
  base = @watched_by(trigger.number).base
  own = @watched_by(trigger.number).pool
  match trigger.owner {
    :counter(at) => at < @counters.size()
      and positions.size == 1
      and positions[0] == at
      and base == 0
      and own is none
    :pool(id) => @pools.get(id) is some(pool) and pool.is_on(positions, base) and own == id
  }
}

spec fn knows_positions<K: Key + Owned>(totals: Totals<K>, watched: Watched<K>) -> Bool {
  opaque
  totals.has_positions(watched.keys, watched.positions)
}

// There may be new counters, at 0. Nothing else has changed.
spec fn Engine.only_adds_keys(self, before: Engine<K, Payload>) -> Bool {
  identical(self, Engine { ..before, counters: @counters })
    and @totals().extends(before.totals())
    and every at: Position { @counters.value_at(at) == before.counters.value_at(at) }
}

// What `watch` promises.
spec fn Engine.has_registered(
  self,
  before: Engine<K, Payload>,
  keys: [K],
  threshold: Int,
  payload: Payload,
  result: Registration<Payload>,
) -> Bool {
  @totals().extends(before.totals()) and match result {
    :fired(returned) => before.totals().sum(keys) >= threshold
      and identical(returned, payload)
      and identical(@roster, before.roster)
      and identical(@watched, before.watched)
      and identical(@ledger, before.ledger)
    :waiting(id) => before.totals().sum(keys) < threshold
      and before.roster.next_number <= id.number < @roster.next_number
      and not @roster.alert_numbers.has(id.number)
      and @roster.size == before.roster.size + 1
      and @has_charged(before, 0, 1)
      and @watches_others_as(before, id.number)
      and identical(@terms(id.number), some(Terms { keys, threshold, payload }))
      and every other: Int {
        other == id.number or identical(@terms(other), before.terms(other))
      }
  }
}

// Only this trigger's terms have changed, and no counter has.
spec fn Engine.only_changes_terms(self, before: Engine<K, Payload>, number: Int) -> Bool {
  identical(@totals(), before.totals()) and every other: Int {
    other == number or identical(@terms(other), before.terms(other))
  }
}

spec fn Engine.only_withdraws(self, before: Engine<K, Payload>, numbers: [Int]) -> Bool {
  identical(@totals(), before.totals()) and every number: Int {
    numbers.has(number) or identical(@terms(number), before.terms(number))
  }
}

spec fn Engine.has_terms_of(self, before: Engine<K, Payload>) -> Bool {
  every number: Int { identical(@terms(number), before.terms(number)) }
}

spec fn Engine.has_pool_on(self, id: u32, members: Members<K>, base: Int) -> Bool {
  @pools.get(id) is some(pool) and pool.is_on(positions_of(members.watches), base)
}

spec fn Engine.watches_others_as(self, before: Engine<K, Payload>, number: Int) -> Bool {
  every other: Int {
    other == number or identical(@watched_by(other), before.watched_by(other))
  }
}

spec fn Watched.is_in(self, id: u32, members: Members<K>, base: Int) -> Bool {
  @pool == id and @positions == positions_of(members.watches) and @base == base
}

spec fn Engine.waits_for_no_more(self, id: u32, level: Int) -> Bool {
  @pools.get(id) is some(pool) and pool.threshold <= level
}

// No other pool or wake-up has changed, and this pool is waiting for the lower of this threshold
// and its first trigger's.
spec fn Engine.is_ready_for(
  self,
  before: Engine<K, Payload>,
  id: u32,
  watched: Watched<K>,
  threshold: Int,
) -> Bool {
  pool = @pools.get(id) else return false
  slack = threshold - pool.sum(@totals().values)
  identical(self, Engine { ..before, counters: @counters, pools: @pools, roster: @roster })
    and @pools.are_valid(@counters)
    and only_changes(before.counters, @counters, id)
    and @pools.has_others_of(before.pools, id)
    and @totals().has_positions(watched.keys, watched.positions)
    and watched.pool == id
    and pool.is_on(watched.positions, watched.base)
    and 1 <= slack <= threshold
    and match before.pools.get(id) {
      none => pool.line == nobody and pool.has_begun(threshold, slack)
      some(was) if threshold >= was.threshold => identical(pool, was)
      some(was) =>
        pool.line == was.line and pool.has_counters_of(was) and pool.has_begun(threshold, slack)
    }
}

// The roster has gained this trigger, in this pool's line.
spec fn Engine.has_lined_up(self, before: Engine<K, Payload>, id: u32, number: Int) -> Bool {
  @roster.is_valid()
    and 0 < number < @roster.next_number
    and before.roster.next_number <= @roster.next_number
    and @roster.numbered(number) is some(trigger)
    and trigger.owner == :pool(id)
    and @roster.has_gained(before.roster, trigger)
}

// What an `add` that succeeds promises.
spec fn Engine.has_added(
  self,
  before: Engine<K, Payload>,
  key: K,
  amount: Int,
  fired: [Fired<Payload>],
) -> Bool {
  amount >= 0
    and @totals().grew_from(before.totals())
    and @totals().in_all() == before.totals().in_all() + amount
    and @totals().value(key) == before.totals().value(key) + amount <= Int.max_value()
    and (every other: K {
      other == key or @totals().value(other) == before.totals().value(other)
    })
    and @has_fired(before, fired)
    and every i in 1..fired.size { fired[i - 1].id.number < fired[i].id.number }
}

// These are the triggers that were waiting and whose sums are now reached. The rest still wait.
spec fn Engine.has_fired(self, before: Engine<K, Payload>, fired: [Fired<Payload>]) -> Bool {
  @roster.next_number == before.roster.next_number
    and @roster.size + fired.size == before.roster.size
    and (every number: Int {
      if before.terms(number) is some(terms) and @totals().sum(terms.keys) >= terms.threshold {
        fired.any(each => each.id.number == number) and @terms(number) is none
      } else {
        identical(@terms(number), before.terms(number))
      }
    })
    and every each in fired {
      before.terms(each.id.number) is some(terms)
        and @totals().sum(terms.keys) >= terms.threshold
        and identical(each.payload, terms.payload)
    }
}

// The triggers that have gone since `origin` are listed, and each had reached its threshold.
spec fn Engine.only_fires(self, origin: Engine<K, Payload>, fired: [Fired<Payload>]) -> Bool {
  identical(@watched, origin.watched)
    and @roster.next_number == origin.roster.next_number
    and lists_the_gone(origin.roster, @roster, fired)
    and every link: Link {
      identical(@roster.get(link), origin.roster.get(link))
        or (@roster.get(link) is none
          and origin.roster.get(link) is some(trigger)
          and @sum_for(trigger) >= trigger.threshold)
    }
}

// `fired` has each trigger that has gone since `origin`, once and with its payload, and no other.
spec fn lists_the_gone<Payload: Owned>(
  origin: Roster<Payload>,
  roster: Roster<Payload>,
  fired: [Fired<Payload>],
) -> Bool {
  opaque
  roster.size + fired.size == origin.size
    and fired.all_distinct(each => each.id.number)
    and (every each in fired {
      origin.numbered(each.id.number) is some(trigger)
        and identical(each.payload, trigger.payload)
        and roster.get(u32.wrap(each.id.number)) is none
    })
    and every link: Link {
      identical(roster.get(link), origin.get(link))
        or (roster.get(link) is none
          and origin.get(link) is some(trigger)
          and fired.any(each => each.id.number == trigger.number))
    }
}

proof fn one_more_is_listed<Payload: Owned>(
  origin: Roster<Payload>,
  before: Roster<Payload>,
  after: Roster<Payload>,
  listed: [Fired<Payload>],
  fired: [Fired<Payload>],
  gone: Link,
) {
  require lists_the_gone(origin, before, listed),
    after.size == before.size - 1,
    after.get(gone) is none
  require every link: Link { link == gone or identical(after.get(link), before.get(link)) }
  require fired.size == listed.size + 1, identical(fired[..listed.size], listed)
  require before.get(gone) is some(trigger)
    and fired[listed.size].id.number == trigger.number
    and identical(fired[listed.size].payload, trigger.payload)
  claim lists_the_gone(origin, after, fired)
}

proof fn order_is_ignored<Payload: Owned>(
  origin: Roster<Payload>,
  roster: Roster<Payload>,
  listed: [Fired<Payload>],
  fired: [Fired<Payload>],
) {
  require lists_the_gone(origin, roster, listed), is_permutation(fired, listed)
  claim lists_the_gone(origin, roster, fired) and fired.all_distinct(each => each.id.number)
}

proof fn dedup_keeps_members(watches: [Watch]) {
  require every watch in watches { watch.ticket == 0 }
  require every j in 0..watches.size {
    every i in 0..j { watches[i].counter <= watches[j].counter }
  }

  spec kept = watches.deduped()
  claim (every watch in kept { watches.has(watch) }) and every watch in watches { kept.has(watch) }
  claim is_increasing(positions_of(kept))
}

proof fn lists_the_positions<K: Key>(
  totals: Totals<K>,
  keys: [K],
  given: [Watch],
  watches: [Watch],
) {
  require given.size == keys.size,
    every i, watch in given {
      watch.counter < totals.values.size and totals.position(keys[i]) == watch.counter
    }

  require every watch in watches { given.has(watch) }
  require every watch in given { watches.has(watch) }
  require is_increasing(positions_of(watches))
  claim totals.has_positions(keys, positions_of(watches))
}

// What `is_sound` says of one owner and its line.
proof fn look_at<K: Key + Copy + Owned, Payload: Owned>(engine: Engine<K, Payload>, owner: Owner) {
  require engine.is_sound()

  spec first = engine.roster.get(engine.roster.first(owner))
  claim engine.waits_for_first(owner)
  claim (first is none) == (engine.roster.first(owner) == nobody)
  claim if first is some(trigger) { trigger.owner == owner }
  claim every link: Link {
    if engine.roster.get(link) is some(other) and other.owner == owner {
      first is some(trigger) and trigger.threshold <= other.threshold
    }
  }

  first_is_lowest(engine.roster, owner)
}

// All of an owner's triggers have its sum.
proof fn have_its_sum<K: Key + Copy + Owned, Payload: Owned>(
  engine: Engine<K, Payload>,
  owner: Owner,
) {
  require engine.is_sound()
  claim every link: Link {
    if engine.roster.get(link) is some(trigger) and trigger.owner == owner {
      match owner {
        :counter(at) =>
          at < engine.counters.size() and engine.sum_for(trigger) == engine.counters.value_at(at)
        :pool(id) => engine.pools.get(id) is some(pool)
          and engine.sum_for(trigger) == pool.sum(engine.totals().values)
      }
    }
  }
}

proof fn sums_agree<K: Key + Copy + Owned, Payload: Owned>(
  engine: Engine<K, Payload>,
  number: Int,
) {
  require engine.is_sound(), Int.min_value() <= number <= Int.max_value()

  spec watched = engine.watched_by(number)
  claim engine.totals().sum(watched.keys) == sum_at(engine.totals().values, watched.positions)

  sum_by_position(engine.totals(), watched.keys, watched.positions)
}

// While no point is passed, every waiting trigger's sum is below its threshold.
proof fn all_are_short<K: Key + Copy + Owned, Payload: Owned>(engine: Engine<K, Payload>) {
  require engine.is_sound(), engine.is_at_rest()
  claim every link: Link {
    if engine.roster.get(link) is some(trigger) {
      engine.totals().sum(engine.watched_by(trigger.number).keys)
          - engine.watched_by(trigger.number).base
        == engine.sum_for(trigger)
        < trigger.threshold
    }
  } by {
    if engine.roster.get(link) is some(trigger) {
      sums_agree(engine, trigger.number)
      look_at(engine, trigger.owner)
      have_its_sum(engine, trigger.owner)
      if trigger.owner is :pool(id) { is_short(engine.pools, engine.counters, id) }
    }
  }
}

// If only triggers that were reached have fired, and all is at rest again, then all of them have.
proof fn fires_on_time<K: Key + Copy + Owned, Payload: Owned>(
  before: Engine<K, Payload>,
  after: Engine<K, Payload>,
  fired: [Fired<Payload>],
) {
  require after.is_sound(), after.is_at_rest()
  require after.only_fires(before, fired)
    or (fired.is_empty()
      and identical(after.roster, before.roster)
      and identical(after.watched, before.watched))
  claim after.has_fired(before, fired)

  all_are_short(after)
  prove every number: Int {
    after.totals().sum(after.watched_by(number).keys)
      == sum_at(after.totals().values, after.watched_by(number).positions)
  } by {
    sums_agree(after, number)
  }
}

// Counters can grow or be added without disturbing any trigger, though some may then be due.
proof fn growth_keeps_sound<K: Key + Copy + Owned, Payload: Owned>(
  before: Engine<K, Payload>,
  after: Engine<K, Payload>,
) {
  require before.is_sound(), identical(after, Engine { ..before, counters: after.counters })
  require after.counters.is_valid(), after.totals().grew_from(before.totals())
  require after.counters.has_lines_of(before.counters),
    after.counters.has_wakeups_of(before.counters)
  claim after.is_sound()

  growth_keeps_accounts(before, after)
  growth_keeps_armed(after.pools, before.counters, after.counters)
  unfold before.is_in_line()
}

// Silent alerts can be added or removed without disturbing any trigger.
proof fn silent_alerts_keep_sound<K: Key + Copy + Owned, Payload: Owned>(
  before: Engine<K, Payload>,
  after: Engine<K, Payload>,
) {
  require before.is_sound(), identical(after, Engine { ..before, roster: after.roster })
  require after.roster.is_valid(), after.roster.has_triggers_of(before.roster)
  require after.roster.next_number >= before.roster.next_number
  claim after.is_sound() and after.has_terms_of(before)

  unfold before.is_in_line()
  unfold before.is_accounted_for()
}

// Only this owner and its line have changed, and it's waiting for the first in that line again.
spec fn Engine.only_changes_owner(self, before: Engine<K, Payload>, owner: Owner) -> Bool {
  @pools.are_valid(@counters)
    and @roster.is_valid()
    and identical(@totals(), before.totals())
    and @waits_for_first(owner)
    and @only_charges(before, owner)
    and @roster.has_other_lines_of(before.roster, owner)
    and (every at: Position {
      owner == :counter(at) or @counters.line_at(at) == before.counters.line_at(at)
    })
    and (every id: u32 {
      owner == :pool(id) or identical(@pools.get(id), before.pools.get(id))
    })
    and if owner is :pool(id)
        and before.pools.get(id) is some(was)
        and @pools.get(id) is some(pool) {
          pool.has_counters_of(was)
        }
}

// One owner can begin a round, or lose triggers, without disturbing any other.
proof fn change_keeps_sound<K: Key + Copy + Owned, Payload: Owned>(
  before: Engine<K, Payload>,
  after: Engine<K, Payload>,
  owner: Owner,
) {
  require before.is_sound(),
    after.only_changes_owner(before, owner),
    identical(after.watched, before.watched)
  require every link: Link {
    identical(after.roster.get(link), before.roster.get(link))
      or (after.roster.get(link) is none and before.roster.get(link)?.owner == owner)
  }

  claim after.is_sound()

  unfold before.is_in_line()
  prove every other: Owner { after.waits_for_first(other) } by { look_at(before, other) }
  change_keeps_accounts(before, after, owner)
  first_is_lowest(after.roster, owner)
}

// One owner can gain a trigger without disturbing any other.
proof fn newcomer_keeps_sound<K: Key + Copy + Owned, Payload: Owned>(
  before: Engine<K, Payload>,
  after: Engine<K, Payload>,
  owner: Owner,
  number: Int,
) {
  require Int.min_value() <= number <= Int.max_value()

  spec newcomer = u32.wrap(number)
  spec watched = after.watched_by(number)

  require before.is_sound(),
    after.only_changes_owner(before, owner),
    before.roster.get(newcomer) is none
  require every other: Int {
    other == number or identical(after.watched_by(other), before.watched_by(other))
  }

  require every link: Link {
    link == newcomer or identical(after.roster.get(link), before.roster.get(link))
  }

  require after.roster.numbered(number) is some(trigger)
    and trigger.owner == owner
    and after.has_its_counters(trigger)
  require after.totals().has_positions(watched.keys, watched.positions)

  claim after.is_sound()

  unfold before.is_in_line()
  change_keeps_accounts(before, after, owner)
  prove every other: Owner { after.waits_for_first(other) } by { look_at(before, other) }
}

// How many of a counter's wake-ups are due.
spec fn due_count<K: Key + Copy + Owned>(counters: Counters<K>, at: Position) -> Int {
  claim result >= 0

  range_list(0, 1 << 32).count(ticket => is_due_at(counters, at, ticket))
}

spec fn is_due_at<K: Key + Copy + Owned>(counters: Counters<K>, at: Position, ticket: Int) -> Bool {
  0 <= ticket < 1 << 32 and is_due(counters, Watch { counter: at, ticket: u32(ticket) })
}

// Each wake deals with one that was due and makes no other due, which is why `add` ends.
proof fn fewer_are_due<K: Key + Copy + Owned>(
  before: Counters<K>,
  after: Counters<K>,
  woken: Watch,
  pool: u32,
) {
  require only_changes(before, after, pool), is_due(before, woken), not is_due(after, woken)
  claim due_count(after, woken.counter) < due_count(before, woken.counter)

  count_differs_at(
    range_list(0, 1 << 32),
    woken.ticket,
    ticket => is_due_at(before, woken.counter, ticket),
    ticket => ticket != woken.ticket and is_due_at(before, woken.counter, ticket),
  )
}
