// A monitor's calls for quotas, which renew, and whose members and alerts can change. book.stet has
// their steps.

part of thresholds

// Names a quota in the monitor that it came from. A monitor never uses an id twice.
pub type QuotaId { number: Int }

QuotaId is Equal

pub type QuotaRefusal = closed

QuotaRefusal is Shown {
  fn text(self) -> Text {
    match self {
      :closed => "the quota is closed"
    }
  }
}

// Opens a quota on these members, with a usage of 0. A key that's given twice counts once.
pub fn Monitor.open_quota(edit self, keys: [K]) -> QuotaId {
  QuotaId { number: @book.open(edit @engine, keys) }
}

// Returns what was accepted for a quota's members while they were members, since it was opened or
// last renewed. That may not fit in an Int. This reads each of their counters.
pub fn Monitor.usage(self, quota: QuotaId) -> i128 fails QuotaRefusal {
  open = @book.quotas.get(quota.number) else fail :closed
  open.usage(@engine)
}

// Makes these keys members of a quota. What their counters already hold isn't part of its usage.
pub fn Monitor.join(edit self, quota: QuotaId, keys: [K]) fails QuotaRefusal {
  open = @book.quotas.get(quota.number) else fail :closed
  members = @engine.members_with(open.members, keys)
  @book.set_members(edit @engine, quota.number, members)
}

// Takes these keys out of a quota. What they used stays in its usage.
pub fn Monitor.leave(edit self, quota: QuotaId, keys: [K]) fails QuotaRefusal {
  open = @book.quotas.get(quota.number) else fail :closed
  members = @engine.members_without(open.members, keys)
  @book.set_members(edit @engine, quota.number, members)
}

// Ends a quota's period and returns its usage. The next starts at 0.
pub fn Monitor.renew(edit self, quota: QuotaId) -> i128 fails QuotaRefusal {
  open = @book.quotas.get(quota.number) else fail :closed
  usage = open.usage(@engine)
  @book.restart(edit @engine, quota.number, open.members, 0)
  usage
}

// Closes a quota for good, and returns its usage.
pub fn Monitor.close_quota(edit self, quota: QuotaId) -> i128 fails QuotaRefusal {
  open = @book.quotas.get(quota.number) else fail :closed
  usage = open.usage(@engine)
  @book.close(quota.number)
  usage
}
