// A monitor's call for a whole batch of increments.

part of thresholds

pub data Increment<K: Owned> { key: K, amount: Int }

// A trigger or an alert, and the position in its batch of the increment that fired it.
pub data FiredAt<Payload: Owned> { id: TriggerId, payload: Payload, position: Size }

// A refused batch still has to hand back what fired before its bad increment. So the refusal isn't
// a failure, which could pass those payloads by unseen, and couldn't hold a sealed one.
pub type BatchOutcome<Payload: Owned> =
  | accepted(fired: List<FiredAt<Payload>>)
  | refused(fired: List<FiredAt<Payload>>, reason: Refusal, position: Size)

// Adds each increment in turn, and returns the triggers that this fires, in order of position and
// then of registration. It stops at the first that `add` refuses. Those before it stay accepted.
pub fn Monitor.add_batch(edit self, batch: [Increment<K>]) -> BatchOutcome<Payload> {
  spec accepted = if result is :refused(_, _, position) { batch[..position] } else { batch }

  claim terminates
  claim never panics except [tally]

  // It stops at the first bad increment, and nowhere else.
  claim if result is :refused(_, reason, position) {
    batch.get(position) is some(bad)
      and (bad.amount < 0 or @value(bad.key) + bad.amount > Int.max_value())
      and (reason is :negative_amount) == (bad.amount < 0)
  }

  claim every increment in accepted { increment.amount >= 0 }

  // Whether or not it's refused, all that was accepted has counted, and all that fired is returned.
  claim @has_counted(old self, accepted)
  claim @has_fired(old self, accepted, result.firings())
  claim @has_alerted(old self, accepted, result.firings())

  proof none_has_fired(self)
  var fired = List<FiredAt<Payload>>()
  for position, increment in batch {
    invariant every earlier in batch[..position] { earlier.amount >= 0 }
    invariant @has_counted(old self, batch[..position])
    invariant @has_fired(old self, batch[..position], fired)
    invariant @has_alerted(old self, batch[..position], fired)

    spec before = self
    spec listed = fired
    newly_fired = @add(increment.key, increment.amount) catch reason {
      proof refusal_keeps_firings(old self, before, self, batch[..position], fired)
      return :refused(fired, reason, position)
    }

    spec added = newly_fired
    append_at(edit fired, newly_fired, position)
    proof one_more_has_fired(old self, before, self, batch, position, listed, added, fired)
    proof one_more_has_alerted(old self, before, self, batch, position, listed, added, fired)
  }

  :accepted(fired)
}

inline fn append_at<Payload: Owned>(
  edit fired: List<FiredAt<Payload>>,
  take newly_fired: List<Fired<Payload>>,
  position: Size,
) {
  claim terminates
  claim never panics
  claim appends_at(old fired, old newly_fired, position, fired)

  for each in take newly_fired {
    fired.push(FiredAt { id: each.id, payload: take each.payload, position })
  }
}

// The claims above are written in terms of these definitions, and those in thresholds.stet.

pub spec fn BatchOutcome.firings(self) -> [FiredAt<Payload>] {
  match self {
    :accepted(fired) | :refused(fired, _, _) => fired
  }
}

// What these increments give to those keys in all.
pub spec fn given_to<K: Key + Owned>(keys: [K], increments: [Increment<K>]) -> Int {
  increments.sum(each => if keys.has(each.key) { each.amount } else { 0 })
}

// What a quota's usage would be after these increments.
pub spec fn Monitor.used_after(self, quota: QuotaId, increments: [Increment<K>]) -> Int {
  @used(quota) + increments.sum(each => if @is_member(quota, each.key) { each.amount } else { 0 })
}

// Each increment has counted once for its counter, and once in each quota that its key is in.
pub spec fn Monitor.has_counted(
  self,
  before: Monitor<K, Payload>,
  increments: [Increment<K>],
) -> Bool {
  (every key: K {
    @value(key) == before.value(key) + given_to([key], increments)
  })
    and @has_alerts_of(before)
    and every quota: QuotaId {
      @has_members_of(before, quota) and @used(quota) == before.used_after(quota, increments)
    }
}

// A trigger is listed and gone if its sum has reached its threshold, and otherwise it's as it was.
// Each is listed once, in order, and at the very increment that took its sum there.
pub spec fn Monitor.has_fired(
  self,
  before: Monitor<K, Payload>,
  increments: [Increment<K>],
  fired: [FiredAt<Payload>],
) -> Bool {
  (every id: TriggerId {
    if before.terms(id) is some(terms) and @sum(terms.keys) >= terms.threshold {
      fired.any(each => each.id == id) and @terms(id) is none
    } else {
      identical(@terms(id), before.terms(id))
    }
  })
    and (every id: TriggerId {
      if before.terms(id) is some(terms) {
        @sum(terms.keys) == before.sum(terms.keys) + given_to(terms.keys, increments)
      }
    })
    and (every each in fired {
      before.terms(each.id) is some(terms)
        and @terms(each.id) is none
        and identical(each.payload, terms.payload)
        and each.position < increments.size
        and given_to(terms.keys, increments[..each.position])
          < terms.threshold - before.sum(terms.keys)
          <= given_to(terms.keys, increments[..each.position + 1])
    })
    and fired.all_distinct(each => each.id.number)
    and (every i in 1..fired.size { fired[i - 1].comes_before(fired[i]) })
    and @waiting_count() == before.waiting_count() - fired.size
}

// An alert is listed if the usage has reached its level, at the very increment that took it there.
pub spec fn Monitor.has_alerted(
  self,
  before: Monitor<K, Payload>,
  increments: [Increment<K>],
  fired: [FiredAt<Payload>],
) -> Bool {
  (every id: TriggerId {
    if before.alert(id) is some(alert) {
      fired.any(each => each.id == id)
        == (before.used(alert.quota) < alert.level <= @used(alert.quota))
    }
  })
    and every each in fired {
      if before.alert(each.id) is some(alert) {
        identical(each.payload, alert.payload)
          and each.position < increments.size
          and before.used_after(alert.quota, increments[..each.position])
            < alert.level
            <= before.used_after(alert.quota, increments[..each.position + 1])
      }
    }
}

// Ids increase in the order of registration.
pub spec fn FiredAt.comes_before(self, other: FiredAt<Payload>) -> Bool {
  @position < other.position or (@position == other.position and @id.number < other.id.number)
}
