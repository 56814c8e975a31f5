// A monitor's calls for quotas, which renew, and whose members and alerts can change. book.stet has
// their steps.

part of thresholds

// Names a quota in the monitor that it came from. A monitor never uses an id twice.
pub type QuotaId { number: Int }

QuotaId is Equal

// An alert that fires as it's registered has an id too, since it stays for later periods.
pub type AlertRegistration<Payload: Owned> = waiting(TriggerId) | fired(Fired<Payload>)

pub type QuotaRefusal = closed | no_such_alert | level_too_low

QuotaRefusal is Shown {
  fn text(self) -> Text {
    match self {
      :closed => "the quota is closed"
      :no_such_alert => "only an alert that still exists has a level to change"
      :level_too_low => "an alert's level has to be at least 1"
    }
  }
}

// Opens a quota on these members, with a usage of 0. A key that's given twice counts once.
pub fn Monitor.open_quota(edit self, keys: [K]) -> QuotaId {
  QuotaId { number: @book.open(edit @engine, keys) }
}

// Returns what was accepted for a quota's members while they were members, since it was opened or
// last renewed. That may not fit in an Int. This reads each of their counters.
pub fn Monitor.usage(self, quota: QuotaId) -> i128 fails QuotaRefusal {
  open = @book.quotas.get(quota.number) else fail :closed
  open.usage(@engine)
}

// Makes these keys members of a quota. What their counters already hold isn't part of its usage.
pub fn Monitor.join<K: Key + Copy + Owned, Payload: Owned + Copy>(
  edit self,
  quota: QuotaId,
  keys: [K],
) fails QuotaRefusal {
  open = @book.quotas.get(quota.number) else fail :closed
  members = @engine.members_with(open.members, keys)
  @book.set_members(edit @engine, quota.number, members, edit @rounds)
}

// Takes these keys out of a quota. What they used stays in its usage.
pub fn Monitor.leave<K: Key + Copy + Owned, Payload: Owned + Copy>(
  edit self,
  quota: QuotaId,
  keys: [K],
) fails QuotaRefusal {
  open = @book.quotas.get(quota.number) else fail :closed
  members = @engine.members_without(open.members, keys)
  @book.set_members(edit @engine, quota.number, members, edit @rounds)
}

// Ends a quota's period and returns its usage. The next starts at 0, with all of its alerts
// waiting.
pub fn Monitor.renew<K: Key + Copy + Owned, Payload: Owned + Copy>(
  edit self,
  quota: QuotaId,
) -> i128 fails QuotaRefusal {
  open = @book.quotas.get(quota.number) else fail :closed
  usage = open.usage(@engine)
  @book.restart(edit @engine, quota.number, open.members, 0, edit @rounds)
  usage
}

// Closes a quota for good, cancels its alerts, and returns its usage.
pub fn Monitor.close_quota(edit self, quota: QuotaId) -> i128 fails QuotaRefusal {
  open = @book.quotas.get(quota.number) else fail :closed
  usage = open.usage(@engine)
  @book.close(edit @engine, quota.number)
  usage
}

// Registers an alert, which fires each time that the quota's usage reaches `level`. If it's there
// already, the alert fires now.
pub fn Monitor.add_alert<K: Key + Copy + Owned, Payload: Owned + Copy>(
  edit self,
  quota: QuotaId,
  level: Int,
  take payload: Payload,
) -> AlertRegistration<Payload> fails QuotaRefusal {
  if not @book.quotas.has(quota.number) { fail :closed }
  if level < 1 { fail :level_too_low }
  number = @book.add_alert(edit @engine, Alert { quota: quota.number, level, payload })
  id = TriggerId { number }
  if @book.wait_if_short(edit @engine, number, edit @rounds) { return :waiting(id) }
  :fired(Fired { id, payload: @book.alerts[number].payload })
}

// Changes an alert's level. If it was waiting and the usage is already there, it fires and is
// returned.
pub fn Monitor.set_level<K: Key + Copy + Owned, Payload: Owned + Copy>(
  edit self,
  id: TriggerId,
  level: Int,
) -> Fired<Payload>? fails QuotaRefusal {
  edit alert = @book.alerts.get(id.number) else fail :no_such_alert
  if level < 1 { fail :level_too_low }
  alert.level = level
  was_waiting = @engine.withdraw(id.number)
  is_waiting = @book.wait_if_short(edit @engine, id.number, edit @rounds)
  if is_waiting or not was_waiting { return none }
  Fired { id, payload: @book.alerts[id.number].payload }
}
