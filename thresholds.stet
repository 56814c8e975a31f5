// Triggers that fire when the sum of some counters reaches a threshold.
//
// Each trigger shares out its slack among its counters, and only hears from one that goes past its
// share, so most increments wake no trigger at all. trigger.stet does that, with the arithmetic in
// round.stet and each counter's queue of wake-up points in wakeups.stet.

pub module

import ./round { Count }
import ./trigger { Counter, Counters, Trigger }

// Names a trigger in the monitor that it came from. A monitor never uses an id twice.
pub type TriggerId { number: Int }

TriggerId is Equal

pub type Registration<Payload: Owned> = waiting(TriggerId) | fired(Payload)

pub data Fired<Payload: Owned> { id: TriggerId, payload: Payload }

pub type Refusal = negative_amount | overflow

Refusal is Shown {
  fn text(self) -> Text {
    match self {
      :negative_amount => "a counter can't be given a negative amount"
      :overflow => "a counter can't go past {Int.max_value()}"
    }
  }
}

type Waiting<Payload: Owned> { trigger: Trigger, payload: Payload }

pub type Monitor<K: Key + Copy + Owned, Payload: Owned> {
  counters: Counters<K>,
  // The triggers that are waiting, by their numbers.
  waiting: Map<Int, Waiting<Payload>>,
  next_number: Count,
  // How many times a counter has woken a trigger.
  pub readonly wakes: Int,
  // How many rounds have begun, including each waiting trigger's first.
  pub readonly rounds: Int,
}

pub fn Monitor.new() -> Monitor<K, Payload> {
  Monitor { counters: Map(), waiting: Map(), next_number: 0, wakes: 0, rounds: 0 }
}

// Returns a counter's value. Every counter starts at 0.
pub fn Monitor.value(self, key: K) -> Int { @counters.get(key)?.value else 0 }

// Registers a trigger that waits for the sum of these counters to be at least `threshold`. The sum
// includes what they already hold, and if that's enough, the payload comes straight back. A key
// that's given twice counts once.
pub fn Monitor.watch(
  edit self,
  keys: [K],
  threshold: Int,
  take payload: Payload,
) -> Registration<Payload> {
  var positions = keys.map(key => Size(@counters.position_or_insert(key, Counter {})))
  positions.sort()
  positions.dedup()

  number = @next_number
  trigger = Trigger.arm(edit @counters, number, positions, threshold) else return :fired(payload)
  @waiting[number] = Waiting { trigger, payload }
  @next_number += 1
  @rounds += 1
  :waiting(TriggerId { number })
}

// Adds to a counter, and returns the triggers that this fires, in the order they were registered.
// An amount that's refused changes nothing.
pub fn Monitor.add(edit self, key: K, amount: Int) -> List<Fired<Payload>> fails Refusal {
  if amount < 0 { fail :negative_amount }
  position = @counters.position_or_insert(key, Counter {})
  edit counter = @counters.value_at(position)
  value = counter.value.checked_add(amount) else fail :overflow
  counter.value = value

  var fired = List<Fired<Payload>>()
  while @counters.value_at(position).wakeups.due(value) is some(wakeup) {
    @wakes += 1
    match @waiting[wakeup.trigger].trigger.wake(edit @counters, position, wakeup) {
      :renewed => {}
      :new_round => @rounds += 1
      :reached => {
        id = TriggerId { number: wakeup.trigger }
        payload = retire(edit @counters, edit @waiting, id) else panic("it was just woken")
        fired.push(Fired { id, payload })
      }
    }
  }

  if fired.size > 1 { fired.sort_by_int(each => each.id.number) }
  fired
}

// Removes a trigger and returns its payload, or returns none if it has already fired or been
// canceled.
pub fn Monitor.cancel(edit self, id: TriggerId) -> Payload? {
  retire(edit @counters, edit @waiting, id)
}

// Returns how much a trigger's sum still lacks, or none if it has fired or been canceled. This
// reads each of its counters.
pub fn Monitor.remaining(self, id: TriggerId) -> Int? {
  (try @waiting.get(id.number)).trigger.slack(@counters)
}

// Returns how many triggers are waiting.
pub fn Monitor.waiting_count(self) -> Size { @waiting.size }

fn retire<K: Key, Payload: Owned>(
  edit counters: Counters<K>,
  edit waiting: Map<Int, Waiting<Payload>>,
  id: TriggerId,
) -> Payload? {
  Waiting { trigger, payload } = try waiting.swap_remove(id.number)
  trigger.disarm(edit counters)
  payload
}
