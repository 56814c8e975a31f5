// Triggers that fire when the sum of some counters reaches a threshold.
//
// Each trigger shares out its slack among its counters, and only hears from one that goes past its
// share, so most increments wake no trigger at all. trigger.stet does that, with the arithmetic in
// round.stet and each counter's queue of wake-up points in wakeups.stet.

pub module

part proofs/thresholds

import ./trigger {
  Counter, Counters, Outcome, Trigger, Watch, due_count, fewer_are_due, have_same_values, is_due,
  is_increasing, is_short, nothing_is_due, only_changes, only_grows, stays_armed, sum_at, value_at,
  wakeup_at,
}
import ./wakeups { Wakeup }

// Names a trigger in the monitor that it came from. A monitor never uses an id twice.
pub type TriggerId { number: Int }

TriggerId is Equal

pub type Registration<Payload: Owned> = waiting(TriggerId) | fired(Payload)

pub data Fired<Payload: Owned> { id: TriggerId, payload: Payload }

pub type Refusal = negative_amount | overflow

Refusal is Shown {
  fn text(self) -> Text {
    match self {
      :negative_amount => "a counter can't be given a negative amount"
      :overflow => "a counter can't go past {Int.max_value()}"
    }
  }
}

// The keys that a trigger was given. As a bare ProofOnly list, its keys would have no size limit,
// and a proof couldn't look them up in a Map.
type KeyList<K: Owned> { list: List<K> }

type Waiting<K: Key + Owned, Payload: Owned> {
  trigger: Trigger,
  payload: Payload,
  keys: ProofOnly<KeyList<K>>,
}

pub type Monitor<K: Key + Copy + Owned, Payload: Owned> {
  counters: Counters<K>,
  // The triggers that are waiting, by their numbers.
  waiting: Map<Int, Waiting<K, Payload>>,
  next_number: Int,
  // How many times a counter has woken a trigger.
  pub readonly wakes: Int,
  // How many rounds have begun, including each waiting trigger's first.
  pub readonly rounds: Int,
}
  claim are_armed(@counters, @waiting) and nothing_is_due(@counters)
  claim every number, _ in @waiting { number < @next_number }

  // So no id is issued twice.
  claim every pub method { @next_number >= old @next_number }

pub fn Monitor.new() -> Monitor<K, Payload> {
  claim every key: K { result.value(key) == 0 }
  claim every id: TriggerId { result.terms(id) is none }

  Monitor { counters: Map(), waiting: Map(), next_number: 0, wakes: 0, rounds: 0 }
}

// Returns a counter's value. Every counter starts at 0.
pub fn Monitor.value(self, key: K) -> Int {
  claim result == value_of(@counters, key)

  @counters.get(key)?.value else 0
}

// Registers a trigger that waits for the sum of these counters to be at least `threshold`. The sum
// includes what they already hold, and if that's enough, the payload comes straight back. A key
// that's given twice counts once.
pub fn Monitor.watch(
  edit self,
  keys: [K],
  threshold: Int,
  take payload: Payload,
) -> Registration<Payload> {
  claim terminates
  claim never panics except [tally]
  claim (result is :fired(_)) == ((old self).sum(keys) >= threshold)
  claim match result {
    :fired(returned) => identical(returned, old payload)
    :waiting(id) => not (old self).has_issued(id)
      and @has_issued(id)
      and identical(@terms(id), some(Terms { keys, threshold, payload: old payload }))
  }

  claim every other: TriggerId {
    (result is :waiting(id) and id == other) or identical(@terms(other), (old self).terms(other))
  }

  claim every key: K { @value(key) == (old self).value(key) }

  positions = positions_of(edit @counters, keys)
  proof sum_by_position(@counters, keys, positions)

  number = @next_number
  spec before = @counters
  armed = Trigger.arm(edit @counters, number, positions, threshold)
  proof others_stay_armed(before, @counters, @waiting, number)
  proof same_values(before, @counters)
  proof keeps_positions(before, @counters, keys, positions)
  trigger = armed else return :fired(payload)
  @waiting[number] = Waiting { trigger, payload, keys: proof_only(KeyList { list: keys }) }
  tally(edit @next_number)
  tally(edit @rounds)
  :waiting(TriggerId { number })
}

// Adds to a counter, and returns the triggers that this fires, in the order they were registered.
// An amount that's refused changes nothing.
pub fn Monitor.add(edit self, key: K, amount: Int) -> List<Fired<Payload>> fails Refusal {
  claim terminates
  claim never panics except [tally]
  claim fails == (amount < 0 or (old self).value(key) + amount > Int.max_value())
  claim @value(key) == (old self).value(key) + if succeeds { amount } else { 0 }
  claim every other: K { other == key or @value(other) == (old self).value(other) }

  // A trigger fires and is gone if its sum has reached its threshold. Otherwise it's as it was.
  claim every id: TriggerId {
    if (old self).terms(id) is some(terms) and @sum(terms.keys) >= terms.threshold {
      succeeds and result.any(fired => fired.id == id) and @terms(id) is none
    } else {
      identical(@terms(id), (old self).terms(id))
    }
  }

  // Nothing else fires, and nothing fires twice.
  claim if succeeds {
    every fired in result {
      (old self).terms(fired.id) is some(terms)
        and @sum(terms.keys) >= terms.threshold
        and identical(fired.payload, terms.payload)
    }
  }

  // Ids increase in the order of registration.
  claim if succeeds {
    every i in 1..result.size { result[i - 1].id.number < result[i].id.number }
  }

  if amount < 0 { fail :negative_amount }
  position = position_of(edit @counters, key)
  edit counter = @counters.value_at(position)
  value = counter.value.checked_add(amount) else fail :overflow
  counter.value = value
  proof growth_keeps_armed(old @counters, @counters, @waiting)

  spec updated = @counters
  prove value_of(updated, key) == value

  var fired = List<Fired<Payload>>()
  while @counters.value_at(position).wakeups.due(value) is some(wakeup) {
    invariant are_armed(@counters, @waiting)
    invariant position < @counters.size and value_at(@counters, position) == value
    invariant every watch: Watch { watch.counter == position or not is_due(@counters, watch) }

    // Waking a trigger changes no counter, so every one is judged against the same values.
    invariant have_same_values(updated, @counters)
    invariant every number, _ in @waiting { number < @next_number }
    invariant every number: Int {
      if fired.any(each => each.id.number == number) {
        not @waiting.has(number)
      } else {
        identical(terms_in(@waiting, number), terms_in(old @waiting, number))
      }
    }

    invariant every each in fired {
      terms_in(old @waiting, each.id.number) is some(terms)
        and sum_of(updated, terms.keys) >= terms.threshold
        and identical(each.payload, terms.payload)
    }

    invariant fired.all_distinct(each => each.id.number)
    decreases due_count(@counters, position)

    tally(edit @wakes)
    spec unwoken = @counters
    proof same_values(updated, @counters)
    proof same_sum_of(updated, @counters, @waiting[wakeup.trigger].keys.list)
    match wake(edit @counters, edit @waiting, position, wakeup) {
      :renewed => {}
      :new_round => tally(edit @rounds)
      :reached => {
        id = TriggerId { number: wakeup.trigger }
        payload = retire(edit @counters, edit @waiting, id) else never
        fired.push(Fired { id, payload })
      }
    }

    proof fewer_are_due(
      unwoken,
      @counters,
      Watch { counter: position, ticket: wakeup.ticket },
      wakeup.trigger,
    )
  }

  proof all_are_short(@counters, @waiting)
  proof same_values(updated, @counters)
  prove every _, each in old @waiting {
    sum_of(@counters, each.keys.list) == sum_of(updated, each.keys.list)
  } by {
    same_sum_of(updated, @counters, each.keys.list)
  }

  if fired.size > 1 { fired.sort_by_int(each => each.id.number) }
  fired
}

// Removes a trigger and returns its payload, or returns none if it has already fired or been
// canceled.
pub fn Monitor.cancel(edit self, id: TriggerId) -> Payload? {
  claim terminates
  claim never panics
  claim identical(result, (old self).terms(id)?.payload) and @terms(id) is none
  claim every other: TriggerId {
    other == id or identical(@terms(other), (old self).terms(other))
  }

  claim every key: K { @value(key) == (old self).value(key) }

  payload = retire(edit @counters, edit @waiting, id)
  proof same_values(old @counters, @counters)
  payload
}

// Returns how much a trigger's sum still lacks, or none if it has fired or been canceled. This
// reads each of its counters.
pub fn Monitor.remaining(self, id: TriggerId) -> Int? {
  claim never panics
  claim (result is none) == (@terms(id) is none)

  // No trigger is ever left waiting at its threshold.
  claim if @terms(id) is some(terms) {
    result is some(slack) and slack == terms.threshold - @sum(terms.keys) and slack > 0
  }

  waiting = try @waiting.get(id.number)
  proof all_are_short(@counters, @waiting)
  proof sum_by_position(@counters, waiting.keys.list, waiting.trigger.positions())
  waiting.trigger.slack(@counters)
}

// Returns how many triggers are waiting.
pub fn Monitor.waiting_count(self) -> Size { @waiting.size }

// This would take centuries to overflow.
fn tally(edit count: Int) { count += 1 }

// Returns a counter's position, adding the counter if it's new.
fn position_of<K: Key + Copy + Owned>(edit counters: Counters<K>, key: K) -> Size {
  claim only_grows(old counters, counters)
  claim result < counters.size and counters.entry_list()[result].key == key
  claim every at: Size { value_at(counters, at) == value_at(old counters, at) }
  claim every other: K { value_of(counters, other) == value_of(old counters, other) }

  counters.position_or_insert(key, Counter {})
}

// Returns these counters' positions in increasing order, with each only once.
fn positions_of<K: Key + Copy + Owned>(edit counters: Counters<K>, keys: [K]) -> List<Size> {
  claim only_grows(old counters, counters)
  claim is_increasing(result) and are_positions_of(counters, keys, result)
  claim every key: K { value_of(counters, key) == value_of(old counters, key) }
  claim every at: Size { value_at(counters, at) == value_at(old counters, at) }

  var positions = List<Size>()
  positions.reserve(keys.size)
  for done, key in keys {
    invariant positions.size == done and every i, at in positions {
      at < counters.size and counters.entry_list()[at].key == keys[i]
    }

    positions.push(position_of(edit counters, key))
  }

  positions.sort()
  prove are_positions_of(counters, keys, positions)
  positions.dedup()
  positions
}

// Wakes the trigger that this wake-up belongs to.
fn wake<K: Key + Owned, Payload: Owned>(
  edit counters: Counters<K>,
  edit waiting: Map<Int, Waiting<K, Payload>>,
  position: Size,
  wakeup: Wakeup,
) -> Outcome {
  spec woken = Watch { counter: position, ticket: wakeup.ticket }
  proved require are_armed(counters, waiting)
  proved require wakeup_at(counters, woken) == wakeup and is_due(counters, woken)
  claim are_armed(counters, waiting) and only_changes(old counters, counters, wakeup.trigger)
  claim every number: Int {
    identical(terms_in(waiting, number), terms_in(old waiting, number))
  }

  claim result is :reached or not is_due(counters, woken)
  claim if result is :reached {
    terms_in(waiting, wakeup.trigger) is some(terms)
      and sum_of(old counters, terms.keys) >= terms.threshold
  }

  proof sum_by_position(
    counters,
    waiting[wakeup.trigger].keys.list,
    waiting[wakeup.trigger].trigger.positions(),
  )
  outcome = waiting[wakeup.trigger].trigger.wake(edit counters, position, wakeup)
  proof others_stay_armed(old counters, counters, old waiting, wakeup.trigger)
  outcome
}

// Removes a trigger along with its wake-ups, and returns its payload if it was waiting.
fn retire<K: Key + Owned, Payload: Owned>(
  edit counters: Counters<K>,
  edit waiting: Map<Int, Waiting<K, Payload>>,
  id: TriggerId,
) -> Payload? {
  proved require are_armed(counters, waiting)
  claim are_armed(counters, waiting) and only_changes(old counters, counters, id.number)
  claim identical(result, (old waiting).get(id.number)?.payload) and not waiting.has(id.number)
  claim every other: Int {
    other == id.number or identical(waiting.get(other), (old waiting).get(other))
  }

  Waiting { trigger, payload, .. } = try waiting.swap_remove(id.number)
  trigger.disarm(edit counters, proof_only(id.number))
  proof others_stay_armed(old counters, counters, old waiting, id.number)
  payload
}

// The claims above are written in terms of these definitions.

// What a trigger was registered with. Only claims use this.
pub data Terms<K: Owned, Payload: Owned> { keys: List<K>, threshold: Int, payload: Payload }

// A trigger's terms, if it's waiting.
pub spec fn Monitor.terms(self, id: TriggerId) -> Terms<K, Payload>? {
  terms_in(@waiting, id.number)
}

// The exact sum of these counters, with each counted once.
pub spec fn Monitor.sum(self, keys: [K]) -> Int { sum_of(@counters, keys) }

pub spec fn Monitor.has_issued(self, id: TriggerId) -> Bool { id.number < @next_number }

spec fn terms_in<K: Key + Owned, Payload: Owned>(
  waiting: Map<Int, Waiting<K, Payload>>,
  number: Int,
) -> Terms<K, Payload>? {
  each = waiting.get(number) else return none
  Terms { keys: each.keys.list, threshold: each.trigger.threshold, payload: each.payload }
}

spec fn value_of<K: Key>(counters: Counters<K>, key: K) -> Int {
  if counters.get(key) is some(counter) { counter.value } else { 0 }
}

spec fn sum_of<K: Key>(counters: Counters<K>, keys: [K]) -> Int {
  last = keys.last() else return 0
  others = keys[..keys.size - 1]
  sum_of(counters, others) + if others.has(last) { 0 } else { value_of(counters, last) }
}

spec fn are_positions_of<K: Key>(counters: Counters<K>, keys: [K], positions: [Size]) -> Bool {
  (every at in positions {
    at < counters.size and keys.has(counters.entry_list()[at].key)
  }) and every key in keys { counters.position(key) is some(at) and positions.has(at) }
}

// Each waiting trigger is armed, and there's no wake-up for any other.
spec fn are_armed<K: Key + Owned, Payload: Owned>(
  counters: Counters<K>,
  waiting: Map<Int, Waiting<K, Payload>>,
) -> Bool {
  (every number, each in waiting { each.trigger.is_armed(counters, number) })
    and (every _, each in waiting {
      are_positions_of(counters, each.keys.list, each.trigger.positions())
    })
    and every watch: Watch {
      if wakeup_at(counters, watch) is some(wakeup) { waiting.has(wakeup.trigger) }
    }
}
