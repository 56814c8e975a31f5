// Why a counter's room stands for its value, and for its nearest point.

part of counters

// The totals are those of the map, each counter is sound, and no two have the same queue.
pub spec fn Counters.is_valid(self) -> Bool {
  opaque
  @queues.is_valid()
    and @totals.values.size == @by_key.size
    and (every key: K { @by_key.position(key) == @totals.position(key) })
    and (every at in 0..@by_key.size { is_sound(@counter_at(at), @queues, @totals.values[at]) })
    and every b in 0..@by_key.size {
      every a in 0..b {
        @counter_at(a).queue == 0 or @counter_at(a).queue != @counter_at(b).queue
      }
    }
}

spec fn Counters.counter_at(self, at: Int) -> Counter {
  if 0 <= at < @by_key.size { @by_key.entry_list()[at].value } else { Counter {} }
}

// A counter's room is the distance from its value to its nearest point.
spec fn is_sound(counter: Counter, queues: Queues, value: Int) -> Bool {
  counter.queue <= queues.size()
    and 0 <= value <= Int.max_value()
    and counter.room == nearest_point(counter, queues) - value
    and counter.line_point >= 0
    and (counter.queue == 0 or fits(queues, counter.queue - 1))
}

// No point is `nowhere`, and each ticket fits in 32 bits.
spec fn fits(queues: Queues, index: Int) -> Bool {
  queues.nearest_in(index) >= 0 and every ticket: Ticket {
    if queues.get(index, ticket) is some(entry) {
      entry.point < nowhere and places + ticket < 1 << 32
    }
  }
}

spec fn nearest_point(counter: Counter, queues: Queues) -> Int {
  queued: Int = if counter.queue == 0 { nowhere } else { queues.nearest_in(counter.queue - 1) }
  min(min(counter.line_point, queued), min(counter.points[0], counter.points[1]))
}

spec fn wakeup_of(counter: Counter, queues: Queues, ticket: u32) -> Wakeup? {
  if ticket < places {
    point = counter.points[ticket]
    return if point == nowhere { none } else { Wakeup { point, pool: counter.pools[ticket] } }
  }

  if counter.queue == 0 { return none }
  entry = queues.get(counter.queue - 1, ticket - places) else return none
  Wakeup { point: entry.point, pool: entry.pool }
}

// What `is_valid` says of one counter.
proof fn look_at<K: Key + Copy + Owned>(counters: Counters<K>, at: Position) {
  require counters.is_valid(), at < counters.size()

  spec counter = counters.counter_at(at)
  claim counters.queues.is_valid() and counters.size() == counters.by_key.size
  claim is_sound(counter, counters.queues, counters.value_at(at))
  claim counters.line_at(at) == Line { first: counter.line, point: counter.line_point }
  claim every watch: Watch {
    if watch.counter == at {
      counters.wakeup(watch) == wakeup_of(counter, counters.queues, watch.ticket)
    }
  }
}

// One comparison with the room stands for a comparison with every point.
proof fn room_is_exact<K: Key + Copy + Owned>(counters: Counters<K>, at: Position, amount: Int) {
  require counters.is_valid(), at < counters.size()

  spec counter = counters.counter_at(at)
  claim counters.has_room(at, amount) == (amount <= counter.room)
  claim is_sound(counter, counters.queues, counters.value_at(at))

  prove counters.wakeup(Watch { counter: at, ticket: 0 }) == wakeup_of(counter, counters.queues, 0)
  prove counters.wakeup(Watch { counter: at, ticket: 1 }) == wakeup_of(counter, counters.queues, 1)
  if counter.queue != 0 {
    queue = counter.queue - 1
    nearest_is_least(counters.queues, queue)
    if counters.queues.nearest_in(queue) < nowhere {
      prove counters.wakeup(Watch {
        counter: at,
        ticket: u32(places + counters.queues.first_ticket(queue)),
      })?.point == counters.queues.nearest_in(queue)
    }
  }
}

// A change to one counter and its queue leaves the other counters as they were.
proof fn one_changed<K: Key + Copy + Owned>(before: Counters<K>, after: Counters<K>, at: Position) {
  spec was = before.counter_at(at)
  spec counter = after.counter_at(at)

  require before.is_valid(), at < before.size()
  require after.size() == before.size(), after.by_key.size == before.by_key.size
  require identical(after.totals.positions, before.totals.positions)
  require every key: K { after.by_key.position(key) == before.by_key.position(key) }
  require every other in 0..before.size() {
    other == at
      or (after.counter_at(other) == before.counter_at(other)
        and after.totals.values[other] == before.totals.values[other])
  }

  require after.queues.is_valid(), after.queues.size() >= before.queues.size()
  require counter.queue == was.queue or counter.queue > before.queues.size()
  require after.queues.has_others_of(before.queues, Int(counter.queue) - 1)
  require is_sound(counter, after.queues, after.value_at(at))

  claim after.is_valid()
  claim after.line_at(at) == Line { first: counter.line, point: counter.line_point }
  claim every other: Position { other == at or after.line_at(other) == before.line_at(other) }
  claim every watch: Watch {
    after.wakeup(watch)
      == if watch.counter == at {
        wakeup_of(counter, after.queues, watch.ticket)
      } else {
        before.wakeup(watch)
      }
  }
}

pub proof fn values_are_counts<K: Key + Copy + Owned>(counters: Counters<K>) {
  require counters.is_valid()
  claim every at: Position { 0 <= counters.value_at(at) <= Int.max_value() }
}

pub proof fn have_own_positions<K: Key + Copy + Owned>(counters: Counters<K>) {
  require counters.is_valid()
  claim counters.totals.is_one_to_one() and counters.size() < 1 << 32
  claim every key: K {
    if counters.totals.position(key) is some(at) { at < counters.size() }
  }
}

pub proof fn all_is_bounded<K: Key + Copy + Owned>(counters: Counters<K>) {
  require counters.is_valid()
  claim 0 <= counters.totals.in_all() <= 1 << 95

  sum_bounds(counters.totals.values, value => value, 0, Int.max_value())
}
