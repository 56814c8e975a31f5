// Triggers that fire when the sum of some counters reaches a threshold.
//
// Each trigger shares out its slack among its counters, and only hears from one that goes past its
// share, so most increments wake no trigger at all. trigger.stet does that, with the arithmetic in
// round.stet and each counter's queue of wake-up points in wakeups.stet.

pub module

import ./trigger { Counter, Counters, Outcome, Trigger }
import ./wakeups { Wakeup }

// Names a trigger in the monitor that it came from. A monitor never uses an id twice.
pub type TriggerId { number: Int }

TriggerId is Equal

pub type Registration<Payload: Owned> = waiting(TriggerId) | fired(Payload)

pub data Fired<Payload: Owned> { id: TriggerId, payload: Payload }

pub type Refusal = negative_amount | overflow

Refusal is Shown {
  fn text(self) -> Text {
    match self {
      :negative_amount => "a counter can't be given a negative amount"
      :overflow => "a counter can't go past {Int.max_value()}"
    }
  }
}

type Waiting<Payload: Owned> { trigger: Trigger, payload: Payload }

pub type Monitor<K: Key + Copy + Owned, Payload: Owned> {
  counters: Counters<K>,
  // The triggers that are waiting, by their numbers.
  waiting: Map<Int, Waiting<Payload>>,
  next_number: Int,
  // How many times a counter has woken a trigger.
  pub readonly wakes: Int,
  // How many rounds have begun, including each waiting trigger's first.
  pub readonly rounds: Int,
}
  tested claim every number, each in @waiting {
    number < @next_number and each.trigger.is_armed(@counters, number)
  }

  // There's no wake-up for any other trigger.
  tested claim @counters.values().sum(counter => counter.wakeups.size)
    == @waiting.map((_, each) => each.trigger.watches.size).sum()

  // So no id is issued twice.
  claim every pub method { @next_number >= old @next_number }

pub fn Monitor.new() -> Monitor<K, Payload> {
  tested claim every key: K { result.value(key) == 0 }
  tested claim every id: TriggerId { result.terms(id) is none }

  Monitor { counters: Map(), waiting: Map(), next_number: 0, wakes: 0, rounds: 0 }
}

// Returns a counter's value. Every counter starts at 0.
pub fn Monitor.value(self, key: K) -> Int {
  tested claim result == value_of(@counters, key)

  @counters.get(key)?.value else 0
}

// Registers a trigger that waits for the sum of these counters to be at least `threshold`. The sum
// includes what they already hold, and if that's enough, the payload comes straight back. A key
// that's given twice counts once.
pub fn Monitor.watch(
  edit self,
  keys: [K],
  threshold: Int,
  take payload: Payload,
) -> Registration<Payload> {
  tested claim (result is :fired(_)) == ((old self).sum(keys) >= threshold)
  tested claim match result {
    :fired(returned) => identical(returned, old payload)
    :waiting(id) => not (old self).has_issued(id)
      and @has_issued(id)
      and @terms(id) is some(terms)
      and Set.of(terms.keys) == Set.of(keys)
      and terms.threshold == threshold
      and identical(terms.payload, old payload)
  }

  tested claim every other: TriggerId {
    (result is :waiting(id) and id == other) or identical(@terms(other), (old self).terms(other))
  }

  tested claim every key: K { @value(key) == (old self).value(key) }

  positions = positions_of(edit @counters, keys)

  number = @next_number
  armed = Trigger.arm(edit @counters, number, positions, threshold)
  trigger = armed else return :fired(payload)
  @waiting[number] = Waiting { trigger, payload }
  tally(edit @next_number)
  tally(edit @rounds)
  :waiting(TriggerId { number })
}

// Adds to a counter, and returns the triggers that this fires, in the order they were registered.
// An amount that's refused changes nothing.
pub fn Monitor.add(edit self, key: K, amount: Int) -> List<Fired<Payload>> fails Refusal {
  tested claim fails == (amount < 0 or (old self).value(key) + amount > Int.max_value())
  tested claim @value(key) == (old self).value(key) + if succeeds { amount } else { 0 }
  tested claim every other: K { other == key or @value(other) == (old self).value(other) }

  // A trigger fires and is gone if its sum has reached its threshold. Otherwise it's as it was.
  tested claim every id: TriggerId {
    if (old self).terms(id) is some(terms) and @sum(terms.keys) >= terms.threshold {
      succeeds and result.any(fired => fired.id == id) and @terms(id) is none
    } else {
      identical(@terms(id), (old self).terms(id))
    }
  }

  // Nothing else fires, and nothing fires twice.
  tested claim if succeeds {
    every fired in result {
      (old self).terms(fired.id) is some(terms)
        and @sum(terms.keys) >= terms.threshold
        and identical(fired.payload, terms.payload)
    }
  }

  // Ids increase in the order of registration.
  tested claim if succeeds {
    every i in 1..result.size { result[i - 1].id.number < result[i].id.number }
  }

  if amount < 0 { fail :negative_amount }
  position = position_of(edit @counters, key)
  edit counter = @counters.value_at(position)
  value = counter.value.checked_add(amount) else fail :overflow
  counter.value = value

  var fired = List<Fired<Payload>>()
  while @counters.value_at(position).wakeups.due(value) is some(wakeup) {
    tally(edit @wakes)
    match wake(edit @counters, edit @waiting, position, wakeup) {
      :renewed => {}
      :new_round => tally(edit @rounds)
      :reached => {
        id = TriggerId { number: wakeup.trigger }
        payload = retire(edit @counters, edit @waiting, id) else never
        fired.push(Fired { id, payload })
      }
    }
  }

  if fired.size > 1 { fired.sort_by_int(each => each.id.number) }
  fired
}

// Removes a trigger and returns its payload, or returns none if it has already fired or been
// canceled.
pub fn Monitor.cancel(edit self, id: TriggerId) -> Payload? {
  tested claim identical(result, (old self).terms(id)?.payload) and @terms(id) is none
  tested claim every other: TriggerId {
    other == id or identical(@terms(other), (old self).terms(other))
  }

  tested claim every key: K { @value(key) == (old self).value(key) }

  retire(edit @counters, edit @waiting, id)
}

// Returns how much a trigger's sum still lacks, or none if it has fired or been canceled. This
// reads each of its counters.
pub fn Monitor.remaining(self, id: TriggerId) -> Int? {
  tested claim (result is none) == (@terms(id) is none)

  // No trigger is ever left waiting at its threshold.
  tested claim if @terms(id) is some(terms) {
    result is some(slack) and slack == terms.threshold - @sum(terms.keys) and slack > 0
  }

  waiting = try @waiting.get(id.number)
  waiting.trigger.slack(@counters)
}

// Returns how many triggers are waiting.
pub fn Monitor.waiting_count(self) -> Size { @waiting.size }

// This would take centuries to overflow.
fn tally(edit count: Int) { count += 1 }

// Returns a counter's position, adding the counter if it's new.
fn position_of<K: Key + Copy + Owned>(edit counters: Counters<K>, key: K) -> Size {
  counters.position_or_insert(key, Counter {})
}

// Returns these counters' positions in increasing order, with each only once.
fn positions_of<K: Key + Copy + Owned>(edit counters: Counters<K>, keys: [K]) -> List<Size> {
  var positions = List<Size>()
  positions.reserve(keys.size)
  for key in keys { positions.push(position_of(edit counters, key)) }

  positions.sort()
  positions.dedup()
  positions
}

// Wakes the trigger that this wake-up belongs to.
fn wake<K: Key + Owned, Payload: Owned>(
  edit counters: Counters<K>,
  edit waiting: Map<Int, Waiting<Payload>>,
  position: Size,
  wakeup: Wakeup,
) -> Outcome {
  waiting[wakeup.trigger].trigger.wake(edit counters, position, wakeup)
}

// Removes a trigger along with its wake-ups, and returns its payload if it was waiting.
fn retire<K: Key + Owned, Payload: Owned>(
  edit counters: Counters<K>,
  edit waiting: Map<Int, Waiting<Payload>>,
  id: TriggerId,
) -> Payload? {
  Waiting { trigger, payload, .. } = try waiting.swap_remove(id.number)
  trigger.disarm(edit counters)
  payload
}

// The claims above are written in terms of these definitions.

// What a trigger was registered with, but with each key once. Only claims use this.
pub data Terms<K: Owned, Payload: Owned> { keys: List<K>, threshold: Int, payload: Payload }

// A trigger's terms, if it's waiting.
pub spec fn Monitor.terms(self, id: TriggerId) -> Terms<K, Payload>? {
  each = @waiting.get(id.number) else return none
  keys = each.trigger.watches.map(watch => @counters.key_at(watch.counter))
  Terms { keys, threshold: each.trigger.threshold, payload: each.payload }
}

// The exact sum of these counters, with each counted once.
pub spec fn Monitor.sum(self, keys: [K]) -> Int { sum_of(@counters, keys) }

pub spec fn Monitor.has_issued(self, id: TriggerId) -> Bool { id.number < @next_number }

spec fn value_of<K: Key>(counters: Counters<K>, key: K) -> Int {
  if counters.get(key) is some(counter) { counter.value } else { 0 }
}

spec fn sum_of<K: Key>(counters: Counters<K>, keys: [K]) -> Int {
  last = keys.last() else return 0
  others = keys[..keys.size - 1]
  sum_of(counters, others) + if others.has(last) { 0 } else { value_of(counters, last) }
}
