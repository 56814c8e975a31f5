// What always holds between a monitor's quotas and its engine, and why.

part of thresholds

// The engine has just the waiting alerts, and each for the sum at which it has to fire.
spec fn Book.agrees_with(self, engine: Engine<K, Payload>) -> Bool {
  opaque
  @is_sound(engine) and @is_lined_up(engine) and every number: Int {
    if @alerts.has(number) {
      identical(engine.terms(number), @terms(engine.totals(), number))
    }
  }
}

// Each waiting alert is in its quota's pool.
spec fn Book.is_lined_up(self, engine: Engine<K, Payload>) -> Bool {
  every number: Int { @is_in_its_line(number, engine) }
}

spec fn Book.is_in_its_line(self, number: Int, engine: Engine<K, Payload>) -> Bool {
  alert = @alerts.get(number) else return true
  engine.terms(number) is none
    or (@quotas.get(alert.quota) is some(quota)
      and quota.pool is some(id)
      and engine.watched_by(number).is_in(id, quota.members, quota.base))
}

// So all of a quota's waiting alerts stand in one line, which watches each of its members once.
proof fn stand_in_one_line<K: Key + Copy + Owned, Payload: Owned>(
  book: Book<K, Payload>,
  engine: Engine<K, Payload>,
) {
  require engine.is_sound(), book.is_lined_up(engine)
  claim every number: Int {
    if book.alerts.get(number) is some(alert) and engine.roster.numbered(number) is some(trigger) {
      book.quotas.get(alert.quota) is some(quota)
        and quota.pool is some(id)
        and trigger.owner == :pool(id)
        and engine.has_pool_on(id, quota.members, quota.base)
    }
  }
}

// This holds even while an alert is out of its line.
spec fn Book.is_sound(self, engine: Engine<K, Payload>) -> Bool {
  @is_linked()
    and (every number: Int {
      if @quotas.get(number) is some(quota) { quota.fits(engine.totals()) }
    })
    and every number: Int {
      @alerts.has(number) == engine.roster.alert_numbers.has(number)
        and if @alerts.has(number) { number < engine.roster.next_number }
    }
}

// Each alert is on an open quota, and each quota lists just its own.
spec fn Book.is_linked(self) -> Bool {
  (every number: Int {
    if @quotas.get(number) is some(quota) {
      number < @next_number
        and every each: Int { quota.alerts.has(each) == @is_alert_on(each, number) }
    }
  })
    and every each: Int {
      if @alerts.get(each) is some(alert) { alert.level >= 1 and @quotas.has(alert.quota) }
    }
}

spec fn Book.is_alert_on(self, number: Int, quota: Int) -> Bool {
  @alerts.get(number) is some(alert) and alert.quota == quota
}

// The terms that an alert should have, if it should be waiting.
spec fn Book.terms(self, totals: Totals<K>, number: Int) -> Terms<K, Payload>? {
  alert = @alerts.get(number) else return none
  quota = @quotas.get(alert.quota) else return none
  quota.terms(totals, alert)
}

spec fn Quota.terms<K: Key + Owned, Payload: Owned>(
  self,
  totals: Totals<K>,
  alert: Alert<Payload>,
) -> Terms<K, Payload>? {
  if @used(totals) >= alert.level { return none }
  Terms { keys: @members.keys.list, threshold: @base + alert.level, payload: alert.payload }
}

spec fn Quota.used<K: Key + Owned>(self, totals: Totals<K>) -> Int {
  totals.sum(@members.keys.list) - @base
}

// Its usage is no more than all that has been accepted, which is why a base can't overflow.
spec fn Quota.fits<K: Key + Owned>(self, totals: Totals<K>) -> Bool {
  @members.are_in(totals) and 0 <= @used(totals) <= totals.in_all()
}

spec fn Book.has_other_quotas_of(self, before: Book<K, Payload>, changed: Int) -> Bool {
  every number: Int {
    number == changed or identical(@quotas.get(number), before.quotas.get(number))
  }
}

spec fn Book.has_other_alerts_of(self, before: Book<K, Payload>, changed: Int) -> Bool {
  every number: Int {
    number == changed or identical(@alerts.get(number), before.alerts.get(number))
  }
}

// Each quota has the same members and base, though its alerts may differ.
spec fn Book.counts_as(self, before: Book<K, Payload>) -> Bool {
  every number: Int {
    @quotas.has(number) == before.quotas.has(number)
      and if @quotas.get(number) is some(quota) and before.quotas.get(number) is some(was) {
        identical(quota.members, was.members) and quota.base == was.base
      }
  }
}

// Nothing has changed but where this quota's alerts wait.
spec fn Book.only_moves_line(self, before: Book<K, Payload>, moved: Int) -> Bool {
  identical(self, Book { ..before, quotas: @quotas })
    and @has_other_quotas_of(before, moved)
    and before.quotas.get(moved) is some(was)
    and @quotas.get(moved) is some(quota)
    and identical(quota, Quota { ..was, pool: quota.pool })
}

// No trigger's rounds and wakes have changed but this quota's alerts'.
spec fn Engine.only_restarts_alerts(
  self,
  before: Engine<K, Payload>,
  book: Book<K, Payload>,
  quota: Int,
) -> Bool {
  every number: Int {
    book.is_alert_on(number, quota) or @ledger.get(number) == before.ledger.get(number)
  }
}

// No counter has changed, and no trigger but this quota's alerts.
spec fn Engine.only_changes_alerts(
  self,
  before: Engine<K, Payload>,
  book: Book<K, Payload>,
  quota: Int,
) -> Bool {
  identical(@totals(), before.totals()) and every number: Int {
    book.is_alert_on(number, quota) or identical(@terms(number), before.terms(number))
  }
}

// The watches are those of the keys.
spec fn Members.are_in<K: Key + Owned>(self, totals: Totals<K>) -> Bool {
  opaque
  totals.has_positions(@keys.list, positions_of(@watches))
    and every watch in @watches { watch.ticket == 0 }
}

// What `are_in` says of the members' counters and their sum.
proof fn look_at_members<K: Key + Copy + Owned>(counters: Counters<K>, members: Members<K>) {
  require counters.is_valid(), members.are_in(counters.totals)

  spec positions = positions_of(members.watches)
  claim counters.totals.has_positions(members.keys.list, positions)
  claim every watch in members.watches { watch.counter < counters.size() and watch.ticket == 0 }
  claim counters.totals.sum(members.keys.list) == sum_at(counters.totals.values, positions)

  sum_by_position(counters.totals, members.keys.list, positions)
}

proof fn members_stay<K: Key + Owned>(members: Members<K>, before: Totals<K>, after: Totals<K>) {
  require members.are_in(before), after.grew_from(before)
  claim members.are_in(after)
}

// Members that have the same counters have the same keys.
proof fn same_members<K: Key + Copy + Owned>(counters: Counters<K>, a: Members<K>, b: Members<K>) {
  require counters.is_valid(), a.are_in(counters.totals), b.are_in(counters.totals)
  require a.watches == b.watches
  claim every key: K { a.keys.list.has(key) == b.keys.list.has(key) }
}

proof fn joins_the_positions<K: Key>(
  totals: Totals<K>,
  keys: [K],
  known: [Watch],
  more_keys: [K],
  more: [Watch],
  watches: [Watch],
) {
  require totals.has_positions(keys, positions_of(known))
  require totals.has_positions(more_keys, positions_of(more))
  require every watch in watches { known.has(watch) or more.has(watch) }
  require (every watch in known { watches.has(watch) }), every watch in more { watches.has(watch) }
  require is_increasing(positions_of(watches))
  claim totals.has_positions(keys + more_keys, positions_of(watches))
}

proof fn drops_the_positions<K: Key>(
  totals: Totals<K>,
  keys: [K],
  watches: [Watch],
  leaving: [K],
  leavers: Set<Position>,
) {
  require totals.has_positions(keys, positions_of(watches))
  require every key: K {
    if totals.position(key) is some(at) { leavers.has(at) == leaving.has(key) }
  }

  spec kept = watches.filter(watch => not leavers.has(watch.counter))
  claim totals.has_positions(keys.filter(key => not leaving.has(key)), positions_of(kept))

  filter_keeps_order(watches, leavers)
  prove every at in positions_of(watches) { leavers.has(at) or positions_of(kept).has(at) }
}

proof fn filter_keeps_order(watches: [Watch], leavers: Set<Position>) {
  require is_increasing(positions_of(watches))
  claim is_increasing(positions_of(watches.filter(watch => not leavers.has(watch.counter))))
  decreases watches.size

  if watches.size > 0 { filter_keeps_order(watches[..watches.size - 1], leavers) }
}

// Adding counters, or registering or canceling a plain trigger, changes no quota's usage.
proof fn plain_calls_keep_quotas<K: Key + Copy + Owned, Payload: Owned>(
  book: Book<K, Payload>,
  before: Engine<K, Payload>,
  after: Engine<K, Payload>,
) {
  require book.agrees_with(before), after.totals().extends(before.totals())
  require identical(after.roster.alert_numbers, before.roster.alert_numbers)
  require after.roster.next_number >= before.roster.next_number
  require every number: Int {
    if book.alerts.has(number) {
      identical(after.terms(number), before.terms(number))
        and identical(after.watched_by(number), before.watched_by(number))
    }
  }

  claim every number: Int {
    if book.quotas.get(number) is some(quota) {
      quota.used(after.totals()) == quota.used(before.totals()) and quota.fits(after.totals())
    }
  }

  claim book.agrees_with(after)
}

// An increment adds to the usage of each quota that its key is in, and silences the alerts that the
// engine fires.
proof fn increments_count_in_quotas<K: Key + Copy + Owned, Payload: Owned>(
  book: Book<K, Payload>,
  before: Engine<K, Payload>,
  after: Engine<K, Payload>,
  key: K,
  amount: Int,
  fired: [Fired<Payload>],
) {
  require book.agrees_with(before), after.has_added(before, key, amount, fired)
  require identical(after.roster.alert_numbers, before.roster.alert_numbers)
  require identical(after.watched, before.watched)

  claim every number: Int {
    if book.quotas.get(number) is some(quota) {
      quota.used(after.totals())
          == quota.used(before.totals()) + if quota.members.keys.list.has(key) { amount } else { 0 }
        and quota.fits(after.totals())
    }
  } by {
    if book.quotas.get(number) is some(quota) {
      sum_gains(before.totals(), after.totals(), quota.members.keys.list, key, amount)
      members_stay(quota.members, before.totals(), after.totals())
    }
  }

  claim book.agrees_with(after)
}
