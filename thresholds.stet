// Triggers that fire when the sum of some counters reaches a threshold.
//
// Each trigger shares out its slack among its counters, and only hears from one that goes past its
// share, so most increments wake no trigger at all. pools.stet does that, with the arithmetic in
// round.stet. counters.stet keeps the wake-up points, and roster.stet the triggers themselves.

pub module

import ./counters { Counters, Watch }
import ./pools { Pools }
import ./roster { Link, Roster, nobody }

// Names a trigger in the monitor that it came from. A monitor never uses an id twice.
pub type TriggerId { number: Int }

TriggerId is Equal

pub type Registration<Payload: Owned> = waiting(TriggerId) | fired(Payload)

pub data Fired<Payload: Owned> { id: TriggerId, payload: Payload }

pub type Refusal = negative_amount | overflow

Refusal is Shown {
  fn text(self) -> Text {
    match self {
      :negative_amount => "a counter can't be given a negative amount"
      :overflow => "a counter can't go past {Int.max_value()}"
    }
  }
}

pub type Monitor<K: Key + Copy + Owned, Payload: Owned> {
  counters: Counters<K>,
  pools: Pools,
  roster: Roster<Payload>,
  // How many times a counter has woken a trigger.
  pub readonly wakes: Int,
  // How many rounds have begun, including each waiting trigger's first.
  pub readonly rounds: Int,
}
  tested claim @counters.are_at_rest() and @roster.is_sound()
  tested claim @pools.look_armed(@counters) and are_in_line(@counters, @pools, @roster)

  // So no id is issued twice.
  claim every pub method { @roster.next_number >= old @roster.next_number }

pub fn Monitor.new() -> Monitor<K, Payload> {
  claim every key: K { result.value(key) == 0 }
  claim every id: TriggerId { result.terms(id) is none }

  Monitor {
    counters: Counters.new(),
    pools: Pools.new(),
    roster: Roster.new(),
    wakes: 0,
    rounds: 0,
  }
}

// Returns a counter's value. Every counter starts at 0.
pub fn Monitor.value(self, key: K) -> Int {
  claim result == value_of(@counters, key)

  if @counters.find(key) is some(at) { @counters.value(at) } else { 0 }
}

// Registers a trigger that waits for the sum of these counters to be at least `threshold`. The sum
// includes what they already hold, and if that's enough, the payload comes straight back. A key
// that's given twice counts once.
pub fn Monitor.watch(
  edit self,
  keys: [K],
  threshold: Int,
  take payload: Payload,
) -> Registration<Payload> {
  tested claim (result is :fired(_)) == ((old self).sum(keys) >= threshold)
  tested claim match result {
    :fired(returned) => identical(returned, old payload)
    :waiting(id) => not (old self).has_issued(id)
      and @has_issued(id)
      and @terms(id) is some(terms)
      and Set.of(terms.keys) == Set.of(keys)
      and terms.threshold == threshold
      and identical(terms.payload, old payload)
  }

  tested claim every other: TriggerId {
    (result is :waiting(id) and id == other) or identical(@terms(other), (old self).terms(other))
  }

  tested claim every key: K { @value(key) == (old self).value(key) }

  var number = 0
  if keys is [key] {
    at = @counters.find_or_add(key)
    if @counters.value(at) >= threshold { return :fired(payload) }
    var line = @counters.line(at)
    number = @roster.add(edit line, :counter(at), threshold, payload)
    @counters.set_line(at, line, @roster.lowest(line))
  } else {
    watches = watches_of(edit @counters, keys)
    pool = @pools.admit(edit @counters, watches, threshold) else return :fired(payload)
    var line = @pools.at(pool).line
    number = @roster.add(edit line, :pool(pool), threshold, payload)
    @pools.set_line(pool, line)
  }

  tally(edit @rounds)
  :waiting(TriggerId { number })
}

// Adds to a counter, and returns the triggers that this fires, in the order they were registered.
// An amount that's refused changes nothing.
pub inline fn Monitor.add(edit self, key: K, amount: Int) -> List<Fired<Payload>> fails Refusal {
  tested claim fails == (amount < 0 or (old self).value(key) + amount > Int.max_value())
  tested claim @value(key) == (old self).value(key) + if succeeds { amount } else { 0 }
  tested claim every other: K { other == key or @value(other) == (old self).value(other) }

  // A trigger fires and is gone if its sum has reached its threshold. Otherwise it's as it was.
  tested claim every id: TriggerId {
    if (old self).terms(id) is some(terms) and @sum(terms.keys) >= terms.threshold {
      succeeds and result.any(fired => fired.id == id) and @terms(id) is none
    } else {
      identical(@terms(id), (old self).terms(id))
    }
  }

  // Nothing else fires, and nothing fires twice.
  tested claim if succeeds {
    every fired in result {
      (old self).terms(fired.id) is some(terms)
        and @sum(terms.keys) >= terms.threshold
        and identical(fired.payload, terms.payload)
    }
  }

  // Ids increase in the order of registration.
  tested claim if succeeds {
    every i in 1..result.size { result[i - 1].id.number < result[i].id.number }
  }

  // This is kept short, so that the processor can fetch the counters of several calls at once.
  if @counters.add_quietly(key, amount) { [] } else { @add_and_wake(key, amount) }
}

fn Monitor.add_and_wake(edit self, key: K, amount: Int) -> List<Fired<Payload>> fails Refusal {
  if amount < 0 { fail :negative_amount }
  at = @counters.find_or_add(key)
  value = @counters.value(at).checked_add(amount) else fail :overflow
  @counters.add(at, amount)

  var fired = List<Fired<Payload>>()
  if value > @counters.line_point(at) {
    var line = @counters.line(at)
    fire(edit @roster, edit line, value, edit fired)
    @counters.set_line(at, line, @roster.lowest(line))
    @wakes += fired.size
  }

  while @counters.due(at) is some(due) {
    tally(edit @wakes)
    if @pools.renew(edit @counters, at, due) { continue }

    sum = @pools.sum(@counters, due.pool)
    threshold = @pools.at(due.pool).threshold
    if sum < threshold {
      tally(edit @rounds)
      @pools.begin_round(edit @counters, due.pool, threshold, sum)
    } else {
      var line = @pools.at(due.pool).line
      fire(edit @roster, edit line, sum, edit fired)
      @pools.set_line(due.pool, line)
      hand_over(edit @pools, edit @counters, @roster, due.pool, sum)
    }
  }

  if fired.size > 1 { fired.sort_by_int(each => each.id.number) }
  fired
}

// Removes a trigger and returns its payload, or returns none if it has already fired or been
// canceled.
pub fn Monitor.cancel(edit self, id: TriggerId) -> Payload? {
  tested claim identical(result, (old self).terms(id)?.payload) and @terms(id) is none
  tested claim every other: TriggerId {
    other == id or identical(@terms(other), (old self).terms(other))
  }

  tested claim every key: K { @value(key) == (old self).value(key) }

  link = try @roster.find(id.number)
  match @roster.owner(link) {
    :counter(at) => {
      var line = @counters.line(at)
      payload = @roster.remove(edit line, link)
      @counters.set_line(at, line, @roster.lowest(line))
      payload
    }
    :pool(pool) => {
      var line = @pools.at(pool).line
      was_first = line == link
      payload = @roster.remove(edit line, link)
      @pools.set_line(pool, line)
      if was_first {
        sum = @pools.sum(@counters, pool)
        hand_over(edit @pools, edit @counters, @roster, pool, sum)
      }

      payload
    }
  }
}

// Returns how much a trigger's sum still lacks, or none if it has fired or been canceled. This
// reads each of its counters.
pub fn Monitor.remaining(self, id: TriggerId) -> Int? {
  tested claim (result is none) == (@terms(id) is none)

  // No trigger is ever left waiting at its threshold.
  tested claim if @terms(id) is some(terms) {
    result is some(slack) and slack == terms.threshold - @sum(terms.keys) and slack > 0
  }

  link = try @roster.find(id.number)
  sum: i128 = match @roster.owner(link) {
    :counter(at) => @counters.value(at)
    :pool(pool) => @pools.sum(@counters, pool)
  }

  Int(@roster.threshold(link) - sum)
}

// Returns how many triggers are waiting.
pub fn Monitor.waiting_count(self) -> Size { @roster.size }

// This would take centuries to overflow.
fn tally(edit count: Int) { count += 1 }

// Returns a watch for each of these counters, in increasing order of position and with each once.
fn watches_of<K: Key + Copy + Owned>(edit counters: Counters<K>, keys: [K]) -> List<Watch> {
  var watches = keys.map(key => Watch { counter: counters.find_or_add(key), ticket: 0 })
  watches.sort_by_int(watch => watch.counter)
  watches.dedup()
  watches
}

// Fires the triggers in a line whose thresholds this sum has reached.
fn fire<Payload: Owned>(
  edit roster: Roster<Payload>,
  edit line: Link,
  sum: i128,
  edit fired: List<Fired<Payload>>,
) {
  while line != nobody and roster.threshold(line) <= sum {
    first = line
    id = TriggerId { number: roster.number(first) }
    fired.push(Fired { id, payload: roster.remove(edit line, first) })
  }
}

// Gives a pool whose first trigger has gone to the next in line, or closes it if there's none.
fn hand_over<K: Key + Copy + Owned, Payload: Owned>(
  edit pools: Pools,
  edit counters: Counters<K>,
  roster: Roster<Payload>,
  id: u32,
  sum: i128,
) {
  match roster.lowest(pools.at(id).line) {
    some(threshold) => pools.begin_round(edit counters, id, threshold, sum)
    none => pools.close(edit counters, id)
  }
}

// The claims above are written in terms of these definitions.

// What a trigger was registered with, but with each key once. Only claims use this.
pub data Terms<K: Owned, Payload: Owned> { keys: List<K>, threshold: Int, payload: Payload }

// A trigger's terms, if it's waiting.
pub spec fn Monitor.terms(self, id: TriggerId) -> Terms<K, Payload>? {
  link = @roster.find(id.number) else return none
  keys: List<K> = match @roster.owner(link) {
    :counter(at) => [@counters.key(at)]
    :pool(pool) => @pools.at(pool).watches.map(watch => @counters.key(watch.counter))
  }

  Terms { keys, threshold: @roster.threshold(link), payload: try @roster.payload(link) }
}

// The exact sum of these counters, with each counted once.
pub spec fn Monitor.sum(self, keys: [K]) -> Int { sum_of(@counters, keys) }

pub spec fn Monitor.has_issued(self, id: TriggerId) -> Bool { id.number < @roster.next_number }

spec fn value_of<K: Key + Copy + Owned>(counters: Counters<K>, key: K) -> Int {
  if counters.find(key) is some(at) { counters.value(at) } else { 0 }
}

spec fn sum_of<K: Key + Copy + Owned>(counters: Counters<K>, keys: [K]) -> Int {
  last = keys.last() else return 0
  others = keys[..keys.size - 1]
  sum_of(counters, others) + if others.has(last) { 0 } else { value_of(counters, last) }
}

// Each waiting trigger is in its owner's line, and the owner is waiting for the first of them.
spec fn are_in_line<K: Key + Copy + Owned, Payload: Owned>(
  counters: Counters<K>,
  pools: Pools,
  roster: Roster<Payload>,
) -> Bool {
  positions = List.filled_by(counters.count(), at => u32(at))
  ids = List.filled_by(pools.all().size, id => u32(id))
  sizes = positions.map(at => roster.line_size(counters.line(at), :counter(at)))
    + ids.map(id => roster.line_size(pools.at(id).line, :pool(id)))

  not sizes.has(none)
    and sizes.sum(size => size else 0) == roster.size
    and (every at in positions {
      counters.line_point(at)
        == (roster.lowest(counters.line(at)).map(lowest => lowest - 1) else Int.max_value())
    })
    and every pool in pools.all() {
      pool.line == nobody or roster.lowest(pool.line) == pool.threshold
    }
}
