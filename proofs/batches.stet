// Why a batch's list of what fired stays right from one increment to the next.

part of thresholds

spec fn appends_at<Payload: Owned>(
  listed: [FiredAt<Payload>],
  added: [Fired<Payload>],
  position: Int,
  fired: [FiredAt<Payload>],
) -> Bool {
  fired.size == listed.size + added.size
    and identical(fired[..listed.size], listed)
    and every i in listed.size..fired.size {
      fired[i].id == added[i - listed.size].id
        and identical(fired[i].payload, added[i - listed.size].payload)
        and fired[i].position == position
    }
}

proof fn lists_both<Payload: Owned>(
  listed: [FiredAt<Payload>],
  added: [Fired<Payload>],
  position: Int,
  fired: [FiredAt<Payload>],
) {
  require appends_at(listed, added, position, fired)
  claim every id: TriggerId {
    fired.any(each => each.id == id)
      == (listed.any(each => each.id == id) or added.any(each => each.id == id))
  }
}

proof fn sums_are_short<K: Key + Copy + Owned, Payload: Owned>(monitor: Monitor<K, Payload>) {
  claim every id: TriggerId {
    if monitor.terms(id) is some(terms) { monitor.sum(terms.keys) < terms.threshold }
  }

  all_are_short(monitor.engine)
}

proof fn none_has_fired<K: Key + Copy + Owned, Payload: Owned>(monitor: Monitor<K, Payload>) {
  claim monitor.has_fired(monitor, [], []) and monitor.has_alerted(monitor, [], [])

  sums_are_short(monitor)
}

proof fn refusal_keeps_firings<K: Key + Copy + Owned, Payload: Owned>(
  start: Monitor<K, Payload>,
  before: Monitor<K, Payload>,
  after: Monitor<K, Payload>,
  done: [Increment<K>],
  fired: [FiredAt<Payload>],
) {
  require before.has_fired(start, done, fired), before.has_alerted(start, done, fired)
  require every key: K { after.value(key) == before.value(key) }
  require every id: TriggerId { identical(after.terms(id), before.terms(id)) }
  require every quota: QuotaId { after.used(quota) == before.used(quota) }
  require after.waiting_count() == before.waiting_count()
  claim after.has_fired(start, done, fired) and after.has_alerted(start, done, fired)

  prove every id: TriggerId {
    if start.terms(id) is some(terms) { after.sum(terms.keys) == before.sum(terms.keys) }
  } by {
    if start.terms(id) is some(terms) {
      same_sum(before.engine.totals(), after.engine.totals(), terms.keys)
    }
  }
}

proof fn one_more_has_fired<K: Key + Copy + Owned, Payload: Owned>(
  start: Monitor<K, Payload>,
  before: Monitor<K, Payload>,
  after: Monitor<K, Payload>,
  batch: [Increment<K>],
  position: Int,
  listed: [FiredAt<Payload>],
  added: [Fired<Payload>],
  fired: [FiredAt<Payload>],
) {
  require 0 <= position < batch.size, appends_at(listed, added, position, fired)

  spec key = batch[position].key
  spec amount = batch[position].amount

  require before.has_fired(start, batch[..position], listed)
  require after.engine.has_added(before.engine, key, amount, added)

  claim after.has_fired(start, batch[..position + 1], fired)

  // Whatever fires now was short before, so this is the very increment that took its sum there.
  sums_are_short(before)
  lists_both(listed, added, position, fired)
  prove every id: TriggerId {
    if start.terms(id) is some(terms) {
      after.sum(terms.keys) == before.sum(terms.keys) + if terms.keys.has(key) { amount } else { 0 }
    }
  } by {
    if start.terms(id) is some(terms) {
      sum_gains(before.engine.totals(), after.engine.totals(), terms.keys, key, amount)
    }
  }
}

proof fn one_more_has_alerted<K: Key + Copy + Owned, Payload: Owned>(
  start: Monitor<K, Payload>,
  before: Monitor<K, Payload>,
  after: Monitor<K, Payload>,
  batch: [Increment<K>],
  position: Int,
  listed: [FiredAt<Payload>],
  added: [Fired<Payload>],
  fired: [FiredAt<Payload>],
) {
  require 0 <= position < batch.size, appends_at(listed, added, position, fired)
  require before.has_alerted(start, batch[..position], listed)
  require every quota: QuotaId {
    start.used(quota) <= before.used(quota) <= after.used(quota)
      and before.used(quota) == start.used_after(quota, batch[..position])
      and after.used(quota) == start.used_after(quota, batch[..position + 1])
  }

  require every id: TriggerId {
    if start.alert(id) is some(alert) {
      added.any(each => each.id == id)
        == (before.used(alert.quota) < alert.level <= after.used(alert.quota))
    }
  }

  require every each in added {
    if start.alert(each.id) is some(alert) { identical(each.payload, alert.payload) }
  }

  claim after.has_alerted(start, batch[..position + 1], fired)
}
