// A monitor's calls for quotas, which renew, and whose members and alerts can change. book.stet has
// their steps.

part of thresholds

// Names a quota in the monitor that it came from. A monitor never uses an id twice.
pub type QuotaId { number: Int }

QuotaId is Equal

// An alert that fires as it's registered has an id too, since it stays for later periods.
pub type AlertRegistration<Payload: Owned> = waiting(TriggerId) | fired(Fired<Payload>)

pub type QuotaRefusal = closed | no_such_alert | level_too_low

QuotaRefusal is Shown {
  fn text(self) -> Text {
    match self {
      :closed => "the quota is closed"
      :no_such_alert => "only an alert that still exists has a level to change"
      :level_too_low => "an alert's level has to be at least 1"
    }
  }
}

// Opens a quota on these members, with a usage of 0. A key that's given twice counts once.
pub fn Monitor.open_quota(edit self, keys: [K]) -> QuotaId {
  claim terminates
  claim never panics except [tally]
  claim not (old self).has_opened(result) and not (old self).is_open(result) and @has_opened(result)
  claim @is_open(result) and @used(result) == 0
  claim every key: K { @is_member(result, key) == keys.has(key) }
  claim @only_changes_quota(old self, result) and @has_alerts_of(old self)
  claim @restarts_nothing(old self)

  number = @book.open(edit @engine, keys)
  QuotaId { number }
}

// Returns what was accepted for a quota's members while they were members, since it was opened or
// last renewed. That may not fit in an Int. This reads each of their counters.
pub fn Monitor.usage(self, quota: QuotaId) -> i128 fails QuotaRefusal {
  claim never panics
  claim if @is_open(quota) { succeeds and result == @used(quota) } else { fails :closed }

  open = @book.quotas.get(quota.number) else fail :closed
  open.usage(@engine)
}

// Makes these keys members of a quota. What their counters already hold isn't part of its usage.
pub fn Monitor.join<K: Key + Copy + Owned, Payload: Owned + Copy>(
  edit self,
  quota: QuotaId,
  keys: [K],
) fails QuotaRefusal {
  claim terminates
  claim never panics except [narrow, tally]
  claim fails == not (old self).is_open(quota)
  claim if fails { (fails :closed) and identical(self, old self) }
  claim @only_changes_quota(old self, quota) and @has_alerts_of(old self)
  claim @only_restarts_alerts(old self, quota)
  claim if succeeds {
    @is_open(quota) and @used(quota) == (old self).used(quota) and every key: K {
      @is_member(quota, key) == ((old self).is_member(quota, key) or keys.has(key))
    }
  }

  open = @book.quotas.get(quota.number) else fail :closed
  members = @engine.members_with(open.members, keys)
  proof plain_calls_keep_quotas(@book, old @engine, @engine)
  @book.set_members(edit @engine, quota.number, members, edit @rounds)
}

// Takes these keys out of a quota. What they used stays in its usage.
pub fn Monitor.leave<K: Key + Copy + Owned, Payload: Owned + Copy>(
  edit self,
  quota: QuotaId,
  keys: [K],
) fails QuotaRefusal {
  claim terminates
  claim never panics except [narrow, tally]
  claim fails == not (old self).is_open(quota)
  claim if fails { (fails :closed) and identical(self, old self) }
  claim @only_changes_quota(old self, quota) and @has_alerts_of(old self)
  claim @only_restarts_alerts(old self, quota)
  claim if succeeds {
    @is_open(quota) and @used(quota) == (old self).used(quota) and every key: K {
      @is_member(quota, key) == ((old self).is_member(quota, key) and not keys.has(key))
    }
  }

  open = @book.quotas.get(quota.number) else fail :closed
  members = @engine.members_without(open.members, keys)
  @book.set_members(edit @engine, quota.number, members, edit @rounds)
}

// Ends a quota's period and returns its usage. The next starts at 0, with all of its alerts
// waiting.
pub fn Monitor.renew<K: Key + Copy + Owned, Payload: Owned + Copy>(
  edit self,
  quota: QuotaId,
) -> i128 fails QuotaRefusal {
  claim terminates
  claim never panics except [narrow, tally]
  claim fails == not (old self).is_open(quota)
  claim if fails { (fails :closed) and identical(self, old self) }
  claim @only_changes_quota(old self, quota) and @has_alerts_of(old self)
  claim @only_restarts_alerts(old self, quota)
  claim if succeeds {
    result == (old self).used(quota)
      and @is_open(quota)
      and @used(quota) == 0
      and @has_members_of(old self, quota)
  }

  open = @book.quotas.get(quota.number) else fail :closed
  usage = open.usage(@engine)
  @book.restart(edit @engine, quota.number, open.members, 0, edit @rounds)
  usage
}

// Closes a quota for good, cancels its alerts, and returns its usage.
pub fn Monitor.close_quota(edit self, quota: QuotaId) -> i128 fails QuotaRefusal {
  claim terminates
  claim never panics
  claim fails == not (old self).is_open(quota)
  claim if fails { (fails :closed) and identical(self, old self) }
  claim @only_changes_quota(old self, quota) and not @is_open(quota)
  claim @restarts_nothing(old self)
  claim if succeeds { result == (old self).used(quota) }
  claim every id: TriggerId {
    if (old self).alert(id) is some(alert) and alert.quota == quota {
      @alert(id) is none and @terms(id) is none
    } else {
      identical(@alert(id), (old self).alert(id))
    }
  }

  open = @book.quotas.get(quota.number) else fail :closed
  usage = open.usage(@engine)
  @book.close(edit @engine, quota.number)
  usage
}

// Registers an alert, which fires each time that the quota's usage reaches `level`. If it's there
// already, the alert fires now.
pub fn Monitor.add_alert<K: Key + Copy + Owned, Payload: Owned + Copy>(
  edit self,
  quota: QuotaId,
  level: Int,
  take payload: Payload,
) -> AlertRegistration<Payload> fails QuotaRefusal {
  claim terminates
  claim never panics except [narrow, tally]
  claim fails == (not (old self).is_open(quota) or level < 1)
  claim (fails :closed) == not (old self).is_open(quota)
  claim if fails { not (fails :no_such_alert) and identical(self, old self) }
  claim @only_restarts_alerts(old self, quota)
  claim if succeeds {
    not (old self).has_issued(result.id())
      and @has_issued(result.id())
      and (old self).terms(result.id()) is none
      and (old self).alert(result.id()) is none
      and identical(@alert(result.id()), some(AlertTerms { quota, level, payload: old payload }))
      and @only_changes_trigger(old self, result.id())
  }

  claim if succeeds {
    match result {
      :waiting(_) => @used(quota) < level
      :fired(fired) => @used(quota) >= level and identical(fired.payload, old payload)
    }
  }

  if not @book.quotas.has(quota.number) { fail :closed }
  if level < 1 { fail :level_too_low }
  number = @book.add_alert(edit @engine, Alert { quota: quota.number, level, payload })
  id = TriggerId { number }
  if @book.wait_if_short(edit @engine, number, edit @rounds) { return :waiting(id) }
  :fired(Fired { id, payload: @book.alerts[number].payload })
}

// Changes an alert's level. If it was waiting and the usage is already there, it fires and is
// returned.
pub fn Monitor.set_level<K: Key + Copy + Owned, Payload: Owned + Copy>(
  edit self,
  id: TriggerId,
  level: Int,
) -> Fired<Payload>? fails QuotaRefusal {
  claim terminates
  claim never panics except [narrow, tally]
  claim fails == ((old self).alert(id) is none or level < 1)
  claim (fails :no_such_alert) == ((old self).alert(id) is none)
  claim if fails { not (fails :closed) and identical(self, old self) }
  claim @only_changes_trigger(old self, id)
  claim if (old self).alert(id) is some(was) { @only_restarts_alerts(old self, was.quota) }
  claim if succeeds {
    (old self).alert(id) is some(was)
      and identical(@alert(id), some(AlertTerms { ..was, level }))
      and (result is not none) == (level <= @used(was.quota) < was.level)
      and if result is some(fired) { fired.id == id and identical(fired.payload, was.payload) }
  }

  edit alert = @book.alerts.get(id.number) else fail :no_such_alert
  if level < 1 { fail :level_too_low }
  alert.level = level
  was_waiting = @engine.withdraw(id.number)
  is_waiting = @book.wait_if_short(edit @engine, id.number, edit @rounds)

  // The usage hasn't changed, so only the two levels say whether it was waiting and is now.
  prove (old self).alert(id) is some(was)
    and was_waiting == ((old self).used(was.quota) < was.level)
    and is_waiting == ((old self).used(was.quota) < level)
  if is_waiting or not was_waiting { return none }
  Fired { id, payload: @book.alerts[id.number].payload }
}

// The claims above are written in terms of these definitions, and those in thresholds.stet.

pub spec fn Monitor.is_open(self, quota: QuotaId) -> Bool { @book.quotas.has(quota.number) }

pub spec fn Monitor.has_opened(self, quota: QuotaId) -> Bool { quota.number < @book.next_number }

pub spec fn Monitor.is_member(self, quota: QuotaId, key: K) -> Bool {
  @book.quotas.get(quota.number) is some(open) and open.members.keys.list.has(key)
}

// A quota's usage, or 0 if it's closed.
pub spec fn Monitor.used(self, quota: QuotaId) -> Int {
  if @book.quotas.get(quota.number) is some(open) { open.used(@engine.totals()) } else { 0 }
}

// Only claims use this.
pub data AlertTerms<Payload: Owned> { quota: QuotaId, level: Int, payload: Payload }

// An alert's terms, whether it's waiting or silent.
pub spec fn Monitor.alert(self, id: TriggerId) -> AlertTerms<Payload>? {
  alert = @book.alerts.get(id.number) else return none
  AlertTerms { quota: QuotaId { number: alert.quota }, level: alert.level, payload: alert.payload }
}

pub spec fn AlertRegistration.id(self) -> TriggerId {
  match self {
    :waiting(id) => id
    :fired(fired) => fired.id
  }
}

pub spec fn Monitor.has_members_of(self, before: Monitor<K, Payload>, quota: QuotaId) -> Bool {
  @is_open(quota) == before.is_open(quota)
    and every key: K { @is_member(quota, key) == before.is_member(quota, key) }
}

pub spec fn Monitor.has_quota_of(self, before: Monitor<K, Payload>, quota: QuotaId) -> Bool {
  @has_members_of(before, quota) and @used(quota) == before.used(quota)
}

pub spec fn Monitor.has_alerts_of(self, before: Monitor<K, Payload>) -> Bool {
  every id: TriggerId { identical(@alert(id), before.alert(id)) }
}

// No counter, plain trigger or other quota has changed.
pub spec fn Monitor.only_changes_quota(self, before: Monitor<K, Payload>, quota: QuotaId) -> Bool {
  (every key: K { @value(key) == before.value(key) })
    and (every other: QuotaId { other == quota or @has_quota_of(before, other) })
    and every id: TriggerId {
      before.alert(id)?.quota == quota or identical(@terms(id), before.terms(id))
    }
}

// Each plain trigger and each alert of another quota has the rounds and wakes that it had, so
// what's left of its bounds is the same.
pub spec fn Monitor.only_restarts_alerts(
  self,
  before: Monitor<K, Payload>,
  quota: QuotaId,
) -> Bool {
  @engine.only_restarts_alerts(before.engine, @book, quota.number)
}

pub spec fn Monitor.restarts_nothing(self, before: Monitor<K, Payload>) -> Bool {
  identical(@engine.ledger, before.engine.ledger)
}

// No counter, quota or other trigger has changed.
pub spec fn Monitor.only_changes_trigger(self, before: Monitor<K, Payload>, id: TriggerId) -> Bool {
  (every key: K { @value(key) == before.value(key) })
    and (every quota: QuotaId { @has_quota_of(before, quota) })
    and every other: TriggerId {
      other == id
        or (identical(@terms(other), before.terms(other))
          and identical(@alert(other), before.alert(other)))
    }
}
