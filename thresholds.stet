// Triggers that fire when the sum of some counters reaches a threshold.
//
// Each trigger shares out its slack among its counters, and only hears from one that goes past its
// share, so most increments wake no trigger at all. trigger.stet does that, with the arithmetic in
// round.stet and each counter's queue of wake-up points in wakeups.stet.

pub module

part proofs/thresholds

import ./round { Count }
import ./trigger {
  Counter, Counters, Outcome, Trigger, Watch, is_due, is_increasing, is_short, nothing_is_due,
  only_changes, only_grows, same_sum, stays_armed, sum_at, value_at, wakeup_at,
}
import ./wakeups { Wakeup }

// Names a trigger in the monitor that it came from. A monitor never uses an id twice.
pub type TriggerId { number: Int }

TriggerId is Equal

pub type Registration<Payload: Owned> = waiting(TriggerId) | fired(Payload)

pub data Fired<Payload: Owned> { id: TriggerId, payload: Payload }

pub type Refusal = negative_amount | overflow

Refusal is Shown {
  fn text(self) -> Text {
    match self {
      :negative_amount => "a counter can't be given a negative amount"
      :overflow => "a counter can't go past {Int.max_value()}"
    }
  }
}

type Waiting<Payload: Owned> { trigger: Trigger, payload: Payload }

pub type Monitor<K: Key + Copy + Owned, Payload: Owned> {
  counters: Counters<K>,
  // The triggers that are waiting, by their numbers.
  waiting: Map<Int, Waiting<Payload>>,
  next_number: Count,
  // How many times a counter has woken a trigger.
  pub readonly wakes: Int,
  // How many rounds have begun, including each waiting trigger's first.
  pub readonly rounds: Int,
}
  claim are_armed(@counters, @waiting) and nothing_is_due(@counters)
  claim every number, _ in @waiting { number < @next_number }

pub fn Monitor.new() -> Monitor<K, Payload> {
  Monitor { counters: Map(), waiting: Map(), next_number: 0, wakes: 0, rounds: 0 }
}

// Returns a counter's value. Every counter starts at 0.
pub fn Monitor.value(self, key: K) -> Int { @counters.get(key)?.value else 0 }

// Registers a trigger that waits for the sum of these counters to be at least `threshold`. The sum
// includes what they already hold, and if that's enough, the payload comes straight back. A key
// that's given twice counts once.
pub fn Monitor.watch(
  edit self,
  keys: [K],
  threshold: Int,
  take payload: Payload,
) -> Registration<Payload> {
  positions = positions_of(edit @counters, keys)
  proof growth_keeps_armed(old @counters, @counters, @waiting)

  number = @next_number
  spec before = @counters
  armed = Trigger.arm(edit @counters, number, positions, threshold)
  proof others_stay_armed(before, @counters, @waiting, number)
  trigger = armed else return :fired(payload)
  @waiting[number] = Waiting { trigger, payload }
  @next_number += 1
  @rounds += 1
  :waiting(TriggerId { number })
}

// Adds to a counter, and returns the triggers that this fires, in the order they were registered.
// An amount that's refused changes nothing.
pub fn Monitor.add(edit self, key: K, amount: Int) -> List<Fired<Payload>> fails Refusal {
  if amount < 0 { fail :negative_amount }
  position = position_of(edit @counters, key)
  proof growth_keeps_armed(old @counters, @counters, @waiting)
  edit counter = @counters.value_at(position)
  value = counter.value.checked_add(amount) else fail :overflow
  counter.value = value
  proof growth_keeps_armed(old @counters, @counters, @waiting)

  var fired = List<Fired<Payload>>()
  while @counters.value_at(position).wakeups.due(value) is some(wakeup) {
    invariant are_armed(@counters, @waiting)
    invariant position < @counters.size and value_at(@counters, position) == value
    invariant every watch: Watch { watch.counter == position or not is_due(@counters, watch) }
    invariant every number, _ in @waiting { number < @next_number }

    @wakes += 1
    match wake(edit @counters, edit @waiting, position, wakeup) {
      :renewed => {}
      :new_round => @rounds += 1
      :reached => {
        id = TriggerId { number: wakeup.trigger }
        payload = retire(edit @counters, edit @waiting, id) else panic("it was just woken")
        fired.push(Fired { id, payload })
      }
    }
  }

  if fired.size > 1 { fired.sort_by_int(each => each.id.number) }
  fired
}

// Removes a trigger and returns its payload, or returns none if it has already fired or been
// canceled.
pub fn Monitor.cancel(edit self, id: TriggerId) -> Payload? {
  retire(edit @counters, edit @waiting, id)
}

// Returns how much a trigger's sum still lacks, or none if it has fired or been canceled. This
// reads each of its counters.
pub fn Monitor.remaining(self, id: TriggerId) -> Int? {
  (try @waiting.get(id.number)).trigger.slack(@counters)
}

// Returns how many triggers are waiting.
pub fn Monitor.waiting_count(self) -> Size { @waiting.size }

// Returns a counter's position, adding the counter if it's new.
fn position_of<K: Key + Copy + Owned>(edit counters: Counters<K>, key: K) -> Size {
  claim only_grows(old counters, counters)
  claim result < counters.size and counters.entry_list()[result].key == key
  claim every at: Size { value_at(counters, at) == value_at(old counters, at) }

  counters.position_or_insert(key, Counter {})
}

fn positions_of<K: Key + Copy + Owned>(edit counters: Counters<K>, keys: [K]) -> List<Size> {
  claim only_grows(old counters, counters)
  claim is_increasing(result) and every at in result { at < counters.size }
  claim every at: Size { value_at(counters, at) == value_at(old counters, at) }

  var positions = List<Size>()
  positions.reserve(keys.size)
  for key in keys {
    invariant only_grows(old counters, counters)
    invariant every at in positions { at < counters.size }
    invariant every at: Size { value_at(counters, at) == value_at(old counters, at) }

    positions.push(position_of(edit counters, key))
  }

  positions.sort()
  positions.dedup()
  positions
}

fn wake<K: Key, Payload: Owned>(
  edit counters: Counters<K>,
  edit waiting: Map<Int, Waiting<Payload>>,
  position: Size,
  wakeup: Wakeup,
) -> Outcome {
  spec woken = Watch { counter: position, ticket: wakeup.ticket }
  proved require are_armed(counters, waiting)
  proved require wakeup_at(counters, woken) == wakeup and is_due(counters, woken)
  claim are_armed(counters, waiting) and only_changes(old counters, counters, wakeup.trigger)
  claim every number: Int { waiting.has(number) == (old waiting).has(number) }

  outcome = waiting[wakeup.trigger].trigger.wake(edit counters, position, wakeup)
  proof others_stay_armed(old counters, counters, old waiting, wakeup.trigger)
  outcome
}

fn retire<K: Key, Payload: Owned>(
  edit counters: Counters<K>,
  edit waiting: Map<Int, Waiting<Payload>>,
  id: TriggerId,
) -> Payload? {
  proved require are_armed(counters, waiting)
  claim are_armed(counters, waiting) and only_changes(old counters, counters, id.number)
  claim identical(result, (old waiting).get(id.number)?.payload) and not waiting.has(id.number)
  claim every other: Int {
    other == id.number or identical(waiting.get(other), (old waiting).get(other))
  }

  Waiting { trigger, payload } = try waiting.swap_remove(id.number)
  trigger.disarm(edit counters, proof_only(id.number))
  proof others_stay_armed(old counters, counters, old waiting, id.number)
  payload
}

// Each waiting trigger is armed, and there's no wake-up for any other.
spec fn are_armed<K: Key, Payload: Owned>(
  counters: Counters<K>,
  waiting: Map<Int, Waiting<Payload>>,
) -> Bool {
  (every number, each in waiting { each.trigger.is_armed(counters, number) })
    and every watch: Watch {
      if wakeup_at(counters, watch) is some(wakeup) { waiting.has(wakeup.trigger) }
    }
}
