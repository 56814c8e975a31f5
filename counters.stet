// The counters, each with the points at which it has to wake somebody.
//
// A quiet increment spends nearly all of its time waiting for memory, so a counter is kept whole in
// its key's entry. It has two places for pools' wake-ups there, and only needs a queue if those are
// taken.

import ./roster { Link, nobody }
import ./round { Count }
import ./wakeups { Queue }

// No counter is ever removed, so each keeps its position.
pub type Position = u32

// One of a pool's counters, and the pool's wake-up there. The first tickets are for the counter's
// own places, and the rest are for its queue.
pub data Watch { counter: Position, ticket: u32 }

// A wake-up that its counter has gone past by `excess`.
pub data Due { pool: u32, ticket: u32, excess: Int }

const places = 2

// The point of a place that's free. No counter can pass it, and no wake-up is this far away.
const out_of_reach = Int.max_value()

type Counter {
  // How much it can grow before it passes its nearest point. That point can't be more than the
  // largest Int, so one comparison rules out both a wake and an overflow. The value isn't stored.
  room: Int = out_of_reach,
  // The triggers on this counter alone need no pool and no rounds. They stand in this line, and the
  // first fires once the value is greater than `line_point`.
  line: Link = nobody,
  line_point: Int = out_of_reach,
  // A pool is to be woken once the value is greater than its point.
  points: [Int; places] = [out_of_reach; places],
  pools: [u32; places] = [0; places],
  // One more than the index of its queue, or 0 if it has none.
  queue: u32 = 0,
}

pub type Counters<K: Key + Copy + Owned> { by_key: Map<K, Counter>, queues: List<Queue> }

pub fn Counters.new() -> Counters<K> { Counters { by_key: Map(), queues: [] } }

pub fn Counters.find(self, key: K) -> Position? { Position(try @by_key.position(key)) }

pub fn Counters.find_or_add(edit self, key: K) -> Position {
  Position(@by_key.position_or_insert(key, Counter {}))
}

pub fn Counters.value(self, at: Position) -> Int { @by_key.value_at(at).value(@queues) }

// Adds to a counter, unless it's new or the amount would wake somebody or has to be refused.
pub inline fn Counters.add_quietly(edit self, key: K, amount: Int) -> Bool {
  edit counter = @by_key.get(key) else return false
  if not 0 <= amount <= counter.room { return false }
  counter.room -= amount
  true
}

// Adds to a counter that can hold this much more. The caller has to deal with all that's then due.
pub fn Counters.add(edit self, at: Position, amount: Count) { @by_key.value_at(at).room -= amount }

pub fn Counters.line(self, at: Position) -> Link { @by_key.value_at(at).line }

pub fn Counters.line_point(self, at: Position) -> Int { @by_key.value_at(at).line_point }

// Stores a counter's line, along with the threshold of its first trigger, if it has one.
pub fn Counters.set_line(edit self, at: Position, line: Link, threshold: Int?) {
  edit counter = @by_key.value_at(at)
  value = counter.value(@queues)
  counter.line = line
  counter.line_point = if threshold is some(lowest) { lowest - 1 } else { out_of_reach }
  counter.room = counter.nearest(@queues) - value
}

// Returns the nearest of the pools' wake-ups, if the counter has passed it. What was due in the
// counter's own line has to have been fired.
pub fn Counters.due(self, at: Position) -> Due? {
  counter = @by_key.value_at(at)
  if counter.room >= 0 { return none }
  nearest = counter.nearest(@queues)
  for ticket, point in counter.points {
    if point == nearest {
      return Due { pool: counter.pools[ticket], ticket: u32(ticket), excess: -counter.room }
    }
  }

  wakeup = try @queues[counter.queue - 1].due(nearest - counter.room)
  Due { pool: u32(wakeup.trigger), ticket: u32(places + wakeup.ticket), excess: -counter.room }
}

// Has a counter wake this pool once it has grown by more than `share`, and returns the ticket.
pub fn Counters.arm(edit self, at: Position, pool: u32, share: Count) -> u32 {
  edit counter = @by_key.value_at(at)
  point = counter.value(@queues) + share
  counter.room = min(counter.room, share)
  if counter.points.find(out_of_reach) is some(ticket) {
    counter.points[ticket] = point
    counter.pools[ticket] = pool
    return u32(ticket)
  }

  if counter.queue == 0 {
    @queues.push(Queue.new())
    counter.queue = u32(@queues.size)
  }

  u32(places + @queues[counter.queue - 1].add(point, pool))
}

// Moves a wake-up, so that the counter can grow by `share` before it passes it.
pub fn Counters.grant(edit self, watch: Watch, share: Count) {
  edit counter = @by_key.value_at(watch.counter)
  value = counter.value(@queues)
  if watch.ticket < places {
    counter.points[watch.ticket] = value + share
  } else {
    @queues[counter.queue - 1].move(watch.ticket - places, value + share)
  }

  counter.room = counter.nearest(@queues) - value
}

pub fn Counters.disarm(edit self, watch: Watch) {
  edit counter = @by_key.value_at(watch.counter)
  value = counter.value(@queues)
  if watch.ticket < places {
    counter.points[watch.ticket] = out_of_reach
  } else {
    @queues[counter.queue - 1].remove(watch.ticket - places)
  }

  counter.room = counter.nearest(@queues) - value
}

inline fn Counter.value(self, queues: [Queue]) -> Int { @nearest(queues) - @room }

inline fn Counter.nearest(self, queues: [Queue]) -> Int {
  var nearest = @line_point
  if @queue != 0 { nearest = min(nearest, queues[@queue - 1].nearest) }
  for point in @points { nearest = min(nearest, point) }
  nearest
}

// The monitor's claims are written in terms of these definitions.

pub spec fn Counters.size(self) -> Int { @by_key.size }

pub spec fn Counters.key(self, at: Position) -> K { @by_key.key_at(at) }

// A watch's point and the pool that it wakes, if it's armed.
pub spec fn Counters.wakeup(self, watch: Watch) -> (Int, Int)? {
  if watch.counter >= @by_key.size { return none }
  counter = @by_key.value_at(watch.counter)
  if watch.ticket < places {
    point = counter.points[watch.ticket]
    if point == out_of_reach { none } else { (point, counter.pools[watch.ticket]) }
  } else {
    wakeup = try (try @queues.get(counter.queue - 1)).get(watch.ticket - places)
    (wakeup.point, wakeup.trigger)
  }
}

pub spec fn Counters.wakeup_count(self) -> Int {
  @by_key.values().sum(counter => counter.points.count(point => point != out_of_reach))
    + @queues.sum(queue => queue.size)
}

// Each queue is one counter's, no value is negative, and nothing is due.
pub spec fn Counters.are_at_rest(self) -> Bool {
  queues = @by_key.values().map(counter => Int(counter.queue)).filter(queue => queue != 0)
  queues.sorted() == List.filled_by(@queues.size, i => i + 1)
    and every _, counter in @by_key { 0 <= counter.room <= counter.nearest(@queues) }
}
