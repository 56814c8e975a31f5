// Triggers that fire when the sum of some counters reaches a threshold.
//
// Each trigger shares out its slack among its counters, and only hears from one that goes past its
// share, so most increments wake no trigger at all.
//
// The public calls:
// - thresholds.stet has those for counters and plain triggers.
// - quotas.stet has those for quotas and their alerts.
// - batches.stet has the one for a batch of increments.
//
// Their steps, which are parts of this module too:
// - book.stet keeps the open quotas and their alerts, and placing.stet decides where those wait.
// - engine.stet and engine/ keep the counters, the pools and the roster in agreement.
//
// The modules below those:
// - pools.stet shares out slack among a set of counters, with the arithmetic in round.stet.
// - counters.stet keeps the counters and their wake-up points, with their queues in wakeups.stet.
// - roster.stet keeps the triggers themselves, in their lines.
// - limits.stet has the only two ways to panic.
//
// What's only there for the proofs:
// - totals.stet and ledger.stet define the terms of the claims, and proofs/ has the lemmas.
// - proved.stet has laws about any series of calls.

pub module

part batches, book, engine, placing, quotas
part engine/alerts, engine/increments, engine/members, engine/plain_triggers
part proofs/batches, proofs/book, proofs/engine, proofs/work

import ./counters {
  Counters, Due, Line, Position, Watch, all_is_bounded, have_own_positions, values_are_counts,
}
import ./ledger { Ledger }
import ./limits { narrow, tally }
import ./pools {
  Base, Pools, growth_keeps_armed, is_due, is_settled, is_short, lines_keep_armed, nothing_is_due,
  only_changes, positions_of, sum_of, wakes_a_pool,
}
import ./roster { Link, Owner, Roster, Trigger, first_is_lowest, nobody, size_is_exact }
import ./totals { Totals, is_increasing, same_sum, sum_at, sum_by_position, sum_gains, value_at }

// Names a trigger in the monitor that it came from. A monitor never uses an id twice.
pub type TriggerId { number: Int }

TriggerId is Equal

pub type Registration<Payload: Owned> = waiting(TriggerId) | fired(Payload)

pub data Fired<Payload: Owned> { id: TriggerId, payload: Payload }

pub type Refusal = negative_amount | overflow

Refusal is Shown {
  fn text(self) -> Text {
    match self {
      :negative_amount => "a counter can't be given a negative amount"
      :overflow => "a counter can't go past {Int.max_value()}"
    }
  }
}

pub type Monitor<K: Key + Copy + Owned, Payload: Owned> {
  engine: Engine<K, Payload>,
  book: Book<K, Payload>,
  // How many times a counter has woken a trigger.
  pub readonly wakes: Int,
  // How many rounds have begun, including each waiting trigger's first.
  pub readonly rounds: Int,
}
  // Every waiting trigger is in a line that will be woken in time, and no wake is overdue.
  claim @engine.is_sound() and @engine.is_at_rest()

  // An alert is one of those triggers just while its quota's usage is below its level.
  claim @book.agrees_with(@engine)

  // Each wake and round that's counted is one trigger's, and no trigger goes over its own bounds.
  claim @wakes == @engine.ledger.wakes() and @rounds == @engine.ledger.rounds()
  claim @engine.ledger.is_within_bounds()

  // So no id is issued twice.
  claim every pub method { @engine.roster.next_number >= old @engine.roster.next_number }
  claim every pub method { @book.next_number >= old @book.next_number }

pub fn Monitor.new() -> Monitor<K, Payload> {
  claim every key: K { result.value(key) == 0 }
  claim every id: TriggerId { result.terms(id) is none and result.alert(id) is none }
  claim every quota: QuotaId { not result.is_open(quota) }
  claim result.waiting_count() == 0

  Monitor { engine: Engine.new(), book: Book {}, wakes: 0, rounds: 0 }
}

// Returns a counter's value. Every counter starts at 0.
pub fn Monitor.value(self, key: K) -> Int {
  claim never panics
  claim result == @engine.totals().value(key)

  if @engine.counters.find(key) is some(at) { @engine.counters.value(at) } else { 0 }
}

// Registers a trigger that waits for the sum of these counters to be at least `threshold`. The sum
// includes what they already hold, and if that's enough, the payload comes straight back. A key
// that's given twice counts once.
pub fn Monitor.watch(
  edit self,
  keys: [K],
  threshold: Int,
  take payload: Payload,
) -> Registration<Payload> {
  claim terminates
  claim never panics except [narrow, tally]
  claim (result is :fired(_)) == ((old self).sum(keys) >= threshold)
  claim match result {
    :fired(returned) => identical(returned, old payload)
    :waiting(id) => not (old self).has_issued(id)
      and @has_issued(id)
      and @alert(id) is none
      and identical(@terms(id), some(Terms { keys, threshold, payload: old payload }))
  }

  claim every other: TriggerId {
    (result is :waiting(id) and id == other) or identical(@terms(other), (old self).terms(other))
  }

  claim every key: K { @value(key) == (old self).value(key) }
  claim @waiting_count() == (old self).waiting_count() + Int(result is :waiting(_))
  claim @has_alerts_of(old self) and every quota: QuotaId { @has_quota_of(old self, quota) }

  registration = if keys is [_] {
    @engine.watch_one(keys, threshold, payload)
  } else {
    @engine.watch_several(keys, threshold, payload)
  }

  if registration is :waiting(_) { tally(edit @rounds) }
  proof plain_calls_keep_quotas(@book, old @engine, @engine)
  registration
}

// Adds to a counter, and returns the triggers that this fires, in the order they were registered.
// An amount that's refused changes nothing.
pub inline fn Monitor.add(edit self, key: K, amount: Int) -> List<Fired<Payload>> fails Refusal {
  claim terminates
  claim never panics except [tally]
  claim fails == (amount < 0 or (old self).value(key) + amount > Int.max_value())
  claim (fails :negative_amount) == (amount < 0)
  claim @value(key) == (old self).value(key) + if succeeds { amount } else { 0 }
  claim every other: K { other == key or @value(other) == (old self).value(other) }

  // A trigger fires and is gone if its sum has reached its threshold. Otherwise it's as it was.
  claim every id: TriggerId {
    if (old self).terms(id) is some(terms) and @sum(terms.keys) >= terms.threshold {
      succeeds and result.any(fired => fired.id == id) and @terms(id) is none
    } else {
      identical(@terms(id), (old self).terms(id))
    }
  }

  // Nothing else fires, and nothing fires twice.
  claim if succeeds {
    every fired in result {
      (old self).terms(fired.id) is some(terms)
        and @sum(terms.keys) >= terms.threshold
        and identical(fired.payload, terms.payload)
    }
  }

  // It counts once in each quota that the key is in, and in no other.
  claim every quota: QuotaId {
    @has_members_of(old self, quota)
      and @used(quota)
        == (old self).used(quota) + if succeeds and @is_member(quota, key) { amount } else { 0 }
  }

  // An alert fires if this brings the usage to its level, and it's still there afterward.
  claim @has_alerts_of(old self)
  claim if succeeds {
    every id: TriggerId {
      if @alert(id) is some(alert) {
        result.any(fired => fired.id == id)
          == ((old self).used(alert.quota) < alert.level <= @used(alert.quota))
      }
    }
  }

  claim if succeeds {
    every fired in result {
      if @alert(fired.id) is some(alert) { identical(fired.payload, alert.payload) }
    }
  }

  // Ids increase in the order of registration.
  claim if succeeds {
    every i in 1..result.size { result[i - 1].id.number < result[i].id.number }
  }

  claim @waiting_count() == (old self).waiting_count() - if succeeds { result.size } else { 0 }

  // Only an increment that wakes somebody leaves the short path, unless its counter is new.
  claim if succeeds and @wakes == old @wakes and (old self).has_counter(key) {
    (old self).is_quiet(key, amount)
  }

  claim if (old self).is_quiet(key, amount) { Engine.add_and_wake never called }

  // This is kept short, so that the processor can fetch the counters of several calls at once.
  if not @engine.add_quietly(key, amount) { return @add_and_wake(key, amount) }
  proof increments_count_in_quotas(@book, old @engine, @engine, key, amount, [])
  []
}

// The engine's step is inlined here, so that a caller's loop has fewer arguments to keep ready.
fn Monitor.add_and_wake(edit self, key: K, amount: Int) -> List<Fired<Payload>> fails Refusal {
  fired = @engine.add_and_wake(key, amount, edit @wakes, edit @rounds) catch refusal {
    proof plain_calls_keep_quotas(@book, old @engine, @engine)
    fail refusal
  }

  proof increments_count_in_quotas(@book, old @engine, @engine, key, amount, fired)
  fired
}

// Removes a trigger and returns its payload, or returns none if it has already fired or been
// canceled. An alert is removed even if it's silent.
pub fn Monitor.cancel(edit self, id: TriggerId) -> Payload? {
  claim terminates
  claim never panics
  claim if (old self).terms(id) is some(terms) {
    identical(result, some(terms.payload))
  } else {
    identical(result, (old self).alert(id)?.payload)
  }

  claim @terms(id) is none and @alert(id) is none and @only_changes_trigger(old self, id)
  claim @restarts_nothing(old self)
  claim @waiting_count() == (old self).waiting_count() - Int((old self).terms(id) is not none)

  if @book.alerts.has(id.number) { return @book.cancel(edit @engine, id.number) }
  link = try @engine.roster.find(id.number)
  payload = @engine.cancel(link)
  proof plain_calls_keep_quotas(@book, old @engine, @engine)
  payload
}

// Returns how much a trigger's sum still lacks, or none if it has fired or been canceled. For an
// alert, that's its level less the usage, or none while it's silent. This reads each of its
// counters.
pub fn Monitor.remaining(self, id: TriggerId) -> Int? {
  claim never panics
  claim (result is none) == (@terms(id) is none)

  // No trigger is ever left waiting at its threshold.
  claim if @terms(id) is some(terms) {
    result is some(slack) and slack == terms.threshold - @sum(terms.keys) and slack > 0
  }

  // An alert is waiting just while the usage is below its level.
  claim if @alert(id) is some(alert) {
    if @used(alert.quota) < alert.level {
      result is some(slack) and slack == alert.level - @used(alert.quota)
    } else {
      result is none
    }
  }

  link = try @engine.roster.find(id.number)
  proof all_are_short(@engine)
  @engine.slack(link)
}

// Returns how many triggers are waiting, including alerts.
pub fn Monitor.waiting_count(self) -> Size {
  claim result == range_list(0, Int.max_value()).count(number => @engine.terms(number) is not none)

  proof size_is_exact(@engine.roster)
  @engine.roster.size
}

// The claims above are written in terms of these definitions.

// What a plain trigger was registered with. A waiting alert has terms too, whose keys are its
// quota's members, and whose threshold is what their sum will be when the usage reaches its level.
pub spec data Terms<K: Owned, Payload: Owned> { keys: List<K>, threshold: Int, payload: Payload }

// A trigger's terms, if it's waiting.
pub spec fn Monitor.terms(self, id: TriggerId) -> Terms<K, Payload>? { @engine.terms(id.number) }

// The exact sum of these counters, with each counted once.
pub spec fn Monitor.sum(self, keys: [K]) -> Int { @engine.totals().sum(keys) }

pub spec fn Monitor.has_issued(self, id: TriggerId) -> Bool {
  id.number < @engine.roster.next_number
}

// The key has been counted or watched before.
pub spec fn Monitor.has_counter(self, key: K) -> Bool { @engine.totals().position(key) is not none }

// Adding this amount wouldn't take the key's counter past any of its wake-up points.
pub spec fn Monitor.is_quiet(self, key: K, amount: Int) -> Bool { @engine.is_quiet(key, amount) }
