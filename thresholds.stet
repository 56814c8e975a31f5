// Triggers that fire when the sum of some counters reaches a threshold.
//
// Each trigger shares out its slack among its counters, and only hears from one that goes past its
// share, so most increments wake no trigger at all. round.stet has the arithmetic, and wakeups.stet
// has each counter's queue of wake-up points.

pub module

import ./round { Count, Round, Slack }
import ./wakeups { Queue, Ticket, Wakeup }

// Names a trigger in the monitor that it came from. A monitor never uses an id twice.
pub type TriggerId { number: Int }

TriggerId is Equal

pub type Registration<Payload: Owned> = waiting(TriggerId) | fired(Payload)

pub data Fired<Payload: Owned> { id: TriggerId, payload: Payload }

pub type Refusal = negative_amount | overflow

Refusal is Shown {
  fn text(self) -> Text {
    match self {
      :negative_amount => "a counter can't be given a negative amount"
      :overflow => "a counter can't go past {Int.max_value()}"
    }
  }
}

type Counter { value: Count = 0, wakeups: Queue = Queue.new() }

// One of a trigger's counters, by its position in the monitor, and the trigger's wake-up there.
type Watch { counter: Size, ticket: Ticket }

type Trigger<Payload: Owned> {
  threshold: Int,
  watches: List<Watch>,
  round: Round,
  payload: Payload,
}

pub type Monitor<K: Key + Copy + Owned, Payload: Owned> {
  // No counter is ever removed, so each keeps its position.
  counters: Map<K, Counter>,
  // The triggers that are waiting, by their numbers.
  triggers: Map<Int, Trigger<Payload>>,
  next_number: Count,
  // How many times a counter has woken a trigger.
  pub readonly wakes: Int,
  // How many rounds have begun, including each waiting trigger's first.
  pub readonly rounds: Int,
}

pub fn Monitor.new() -> Monitor<K, Payload> {
  Monitor { counters: Map(), triggers: Map(), next_number: 0, wakes: 0, rounds: 0 }
}

// Returns a counter's value. Every counter starts at 0.
pub fn Monitor.value(self, key: K) -> Int { @counters.get(key)?.value else 0 }

// Registers a trigger that waits for the sum of these counters to be at least `threshold`. The sum
// includes what they already hold, and if that's enough, the payload comes straight back. A key
// that's given twice counts once.
pub fn Monitor.watch(
  edit self,
  keys: [K],
  threshold: Int,
  take payload: Payload,
) -> Registration<Payload> {
  var positions = keys.map(key => Size(@counters.position_or_insert(key, Counter {})))
  positions.sort()
  positions.dedup()

  var watches = positions.map(counter => Watch { counter, ticket: 0 })
  slack = slack_of(@counters, watches, threshold) else return :fired(payload)
  round = Round.start(slack, watches.size)
  number = @next_number
  @next_number += 1
  @rounds += 1
  for edit watch in watches {
    edit counter = @counters.value_at(watch.counter)
    watch.ticket = counter.wakeups.add(counter.value + round.share, number)
  }

  @triggers[number] = Trigger { threshold, watches, round, payload }
  :waiting(TriggerId { number })
}

// Adds to a counter, and returns the triggers that this fires, in the order they were registered.
// An amount that's refused changes nothing.
pub fn Monitor.add(edit self, key: K, amount: Int) -> List<Fired<Payload>> fails Refusal {
  if amount < 0 { fail :negative_amount }
  position = @counters.position_or_insert(key, Counter {})
  edit counter = @counters.value_at(position)
  value = counter.value.checked_add(amount) else fail :overflow
  counter.value = value

  var fired = List<Fired<Payload>>()
  while @counters.value_at(position).wakeups.due(value) is some(wakeup) {
    if @wake(position, wakeup) is some(payload) {
      fired.push(Fired { id: TriggerId { number: wakeup.trigger }, payload })
    }
  }

  if fired.size > 1 { fired.sort_by_int(each => each.id.number) }
  fired
}

// Removes a trigger and returns its payload, or returns none if it has already fired or been
// canceled.
pub fn Monitor.cancel(edit self, id: TriggerId) -> Payload? {
  Trigger { watches, payload, .. } = try @triggers.swap_remove(id.number)
  for watch in watches {
    @counters.value_at(watch.counter).wakeups.remove(watch.ticket)
  }

  payload
}

// Returns how much a trigger's sum still lacks, or none if it has fired or been canceled. This
// reads each of its counters.
pub fn Monitor.remaining(self, id: TriggerId) -> Int? {
  trigger = try @triggers.get(id.number)
  slack_of(@counters, trigger.watches, trigger.threshold)
}

// Returns how many triggers are waiting.
pub fn Monitor.waiting_count(self) -> Size { @triggers.size }

// Tells a trigger that a counter has passed its wake-up point. That either moves the point up to
// the counter's value or beyond, or fires the trigger and returns its payload.
fn Monitor.wake(edit self, position: Size, wakeup: Wakeup) -> Payload? {
  @wakes += 1
  edit trigger = @triggers[wakeup.trigger]
  edit counter = @counters.value_at(position)
  if trigger.round.renew(counter.value - wakeup.point) {
    counter.wakeups.move(wakeup.ticket, counter.value + trigger.round.share)
    return none
  }

  slack = slack_of(@counters, trigger.watches, trigger.threshold)
    else return @cancel(TriggerId { number: wakeup.trigger })
  @rounds += 1
  trigger.round = Round.start(slack, trigger.watches.size)
  for watch in trigger.watches {
    edit watched = @counters.value_at(watch.counter)
    watched.wakeups.move(watch.ticket, watched.value + trigger.round.share)
  }

  none
}

// Returns what the sum of these counters lacks, or none if it has reached the threshold. It counts
// down from the threshold, since the sum itself may not fit in an Int.
fn slack_of<K: Key>(counters: Map<K, Counter>, watches: [Watch], threshold: Int) -> Slack? {
  var slack = try Slack.of(threshold)
  for watch in watches {
    slack = try Slack.of(slack - counters.value_at(watch.counter).value)
  }

  slack
}
