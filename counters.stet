// The counters, each with the points at which it has to wake somebody.
//
// A quiet increment spends nearly all of its time waiting for memory, so a counter is kept whole in
// its key's entry. It has two places for pools' wake-ups there, and only needs a queue if those are
// taken.

part proofs/counters

import ./limits { narrow }
import ./roster { Link, nobody }
import ./round { Count }
import ./totals { Totals, value_at }
import ./wakeups { Point, Queues, Ticket, nearest_is_least, nowhere }

// No counter is ever removed, so each keeps its position.
pub type Position = u32

// One of a pool's counters, and the pool's wake-up there. The first tickets are for the counter's
// own places, and the rest are for its queue.
pub data Watch { counter: Position, ticket: u32 }

// A wake-up that its counter has gone past by `excess`.
pub data Due { pool: u32, ticket: u32, excess: Int }

const places = 2

// The point of an empty line. No counter can pass it.
const out_of_reach = Int.max_value()

type Counter {
  // How much it can grow before it passes its nearest point. That point can't be more than the
  // largest Int, so one comparison rules out both a wake and an overflow. The value isn't stored.
  room: Int = out_of_reach,
  // The triggers on this counter alone need no pool and no rounds. They stand in this line, and the
  // first fires once the value is greater than `line_point`.
  line: Link = nobody,
  line_point: Int = out_of_reach,
  // A pool is to be woken once the value is greater than its point. A free place's is `nowhere`.
  points: [Point; places] = [nowhere; places],
  pools: [u32; places] = [0; places],
  // One more than the index of its queue, or 0 if it has none.
  queue: u32 = 0,
}

pub type Counters<K: Key + Copy + Owned> {
  by_key: Map<K, Counter>,
  queues: Queues,
  // The values that the rooms stand for.
  pub readonly totals: ProofOnly<Totals<K>>,
}

internal fn Counters.new() -> Counters<K> {
  claim result.is_valid() and result.size() == 0
  claim every key: K { result.totals.position(key) is none }
  claim every at: Position { result.line_at(at) == no_line }
  claim every watch: Watch { result.wakeup(watch) is none }

  Counters { by_key: Map(), queues: Queues.new(), totals: proof_only(Totals<K>.empty()) }
}

internal fn Counters.find(self, key: K) -> Position? {
  proved require @is_valid()
  claim never panics
  claim result == @totals.position(key)
  claim if result is some(at) { at < @size() }

  Position(try @by_key.position(key))
}

internal fn Counters.find_or_add(edit self, key: K) -> Position {
  proved require @is_valid()
  claim never panics
  claim @is_valid() and @has_lines_of(old self) and @has_wakeups_of(old self)
  claim identical(@totals, (old @totals).with_key(key))
  claim @totals.position(key) == result and result < @size()

  at = Position(@by_key.position_or_insert(key, Counter {}))
  @totals = proof_only(@totals.with_key(key))
  at
}

internal fn Counters.value(self, at: Position) -> Int {
  proved require @is_valid() and at < @size()
  claim never panics
  claim result == @value_at(at) and result >= 0

  @by_key.value_at(at).value(@queues)
}

// Adds to a counter, unless it's new or the amount would wake somebody or has to be refused.
internal inline fn Counters.add_quietly(edit self, key: K, amount: Int) -> Bool {
  proved require @is_valid()
  claim never panics
  claim @is_valid() and @has_lines_of(old self) and @has_wakeups_of(old self)
  claim result
    == ((old @totals).position(key) is some(at) and amount >= 0 and (old self).has_room(at, amount))
  claim if result {
    (old @totals).position(key) is some(at)
      and at < @size()
      and identical(@totals, (old @totals).with_more(at, amount))
  } else {
    identical(self, old self)
  }

  spec at = @totals.position(key) else 0
  proof if @totals.position(key) is not none { room_is_exact(self, at, amount) }
  edit counter = @by_key.get(key) else return false
  if not 0 <= amount <= counter.room { return false }
  counter.room -= amount
  @totals = proof_only(@totals.with_more(at, amount))
  proof one_changed(old self, self, at)
  true
}

// Adds to a counter that can hold this much more. The caller has to deal with all that's then due.
internal fn Counters.add(edit self, at: Position, amount: Count) {
  proved require @is_valid() and at < @size() and @value_at(at) + amount <= Int.max_value()
  claim never panics
  claim @is_valid() and @has_lines_of(old self) and @has_wakeups_of(old self)
  claim identical(@totals, (old @totals).with_more(at, amount))

  @by_key.value_at(at).room -= amount
  @totals = proof_only(@totals.with_more(at, amount))
}

internal fn Counters.line(self, at: Position) -> Link {
  proved require @is_valid() and at < @size()
  claim never panics
  claim result == @line_at(at).first

  @by_key.value_at(at).line
}

internal fn Counters.line_point(self, at: Position) -> Int {
  proved require @is_valid() and at < @size()
  claim never panics
  claim result == @line_at(at).point

  @by_key.value_at(at).line_point
}

// Stores a counter's line, along with the threshold of its first trigger, if it has one.
internal fn Counters.set_line(edit self, at: Position, line: Link, threshold: Int?) {
  proved require @is_valid() and at < @size() and (threshold else 1) >= 1
  claim never panics
  claim @is_valid() and identical(@totals, old @totals) and @has_wakeups_of(old self)
  claim @line_at(at).first == line
  claim @line_at(at).point == if threshold is some(lowest) { lowest - 1 } else { Int.max_value() }
  claim every other: Position { other == at or @line_at(other) == (old self).line_at(other) }

  edit counter = @by_key.value_at(at)
  value = counter.value(@queues)
  counter.line = line
  counter.line_point = if threshold is some(lowest) { lowest - 1 } else { out_of_reach }
  counter.room = counter.nearest(@queues) - value
}

// Returns the nearest of the pools' wake-ups, if the counter has passed it. What was due in the
// counter's own line has to have been fired.
internal fn Counters.due(self, at: Position) -> Due? {
  proved require @is_valid() and at < @size() and @value_at(at) <= @line_at(at).point
  claim never panics
  claim (result is none) == @has_room(at, 0)
  claim if result is some(due) { @is_past(at, due) }

  proof room_is_exact(self, at, 0)
  counter = @by_key.value_at(at)
  if counter.room >= 0 { return none }
  nearest = counter.nearest(@queues)
  for ticket, point in counter.points {
    if point == nearest {
      return Due { pool: counter.pools[ticket], ticket: u32(ticket), excess: -counter.room }
    }
  }

  entry = try @queues.due(counter.queue - 1, nearest - counter.room)
  Due { pool: entry.pool, ticket: u32(places + entry.ticket), excess: -counter.room }
}

// Has a counter wake this pool once it has grown by more than `share`, and returns the ticket.
internal fn Counters.arm(edit self, at: Position, pool: u32, share: Count) -> u32 {
  proved require @is_valid() and at < @size()
  claim terminates
  claim never panics except [narrow]
  claim @is_valid() and @only_moves(old self, Watch { counter: at, ticket: result })
  claim (old self).wakeup(Watch { counter: at, ticket: result }) is none
  claim @has_fresh_share(Watch { counter: at, ticket: result }, pool, share)

  proof look_at(self, at)
  edit counter = @by_key.value_at(at)
  point = Point(counter.value(@queues)) + Point(share)
  counter.room = min(counter.room, share)
  if counter.points.find(nowhere) is some(ticket) {
    counter.points[ticket] = point
    counter.pools[ticket] = pool
    proof one_changed(old self, self, at)
    return u32(ticket)
  }

  if counter.queue == 0 { counter.queue = narrow(@queues.open() + 1) }
  queue = counter.queue - 1
  spec before = @queues
  ticket = narrow(places + @queues.add(queue, point, pool))
  proof nearest_is_least(before, queue)
  proof nearest_is_least(@queues, queue)
  proof one_changed(old self, self, at)
  ticket
}

// Moves a wake-up, so that the counter can grow by `share` before it passes it.
internal fn Counters.grant(edit self, watch: Watch, share: Count) {
  proved require @is_valid() and @wakeup(watch) is not none
  claim terminates
  claim never panics
  claim @is_valid() and @only_moves(old self, watch)
  claim (old self).wakeup(watch) is some(before) and @has_fresh_share(watch, before.pool, share)

  proof look_at(self, watch.counter)
  edit counter = @by_key.value_at(watch.counter)
  value = counter.value(@queues)
  point = Point(value) + Point(share)
  if watch.ticket < places {
    counter.points[watch.ticket] = point
  } else {
    @queues.move(counter.queue - 1, watch.ticket - places, point)
    proof nearest_is_least(@queues, counter.queue - 1)
  }

  counter.room = counter.nearest(@queues) - value
  proof one_changed(old self, self, watch.counter)
}

internal fn Counters.disarm(edit self, watch: Watch) {
  proved require @is_valid() and @wakeup(watch) is not none
  claim terminates
  claim never panics
  claim @is_valid() and @only_moves(old self, watch) and @wakeup(watch) is none

  proof look_at(self, watch.counter)
  edit counter = @by_key.value_at(watch.counter)
  value = counter.value(@queues)
  if watch.ticket < places {
    counter.points[watch.ticket] = nowhere
  } else {
    @queues.remove(counter.queue - 1, watch.ticket - places)
    proof nearest_is_least(@queues, counter.queue - 1)
  }

  counter.room = counter.nearest(@queues) - value
  proof one_changed(old self, self, watch.counter)
}

inline fn Counter.value(self, queues: Queues) -> Int { @nearest(queues) - @room }

inline fn Counter.nearest(self, queues: Queues) -> Int {
  claim result == nearest_point(self, queues)

  var nearest = Point(@line_point)
  if @queue != 0 { nearest = min(nearest, queues.nearest(@queue - 1)) }
  for point in @points { nearest = min(nearest, point) }
  Int(nearest)
}

// The claims above are written in terms of these definitions.

pub data Line { first: Link, point: Int }

pub const no_line = Line { first: nobody, point: out_of_reach }

// The pool is to be woken once the counter is greater than `point`.
pub data Wakeup { point: Point, pool: u32 }

pub spec fn Counters.size(self) -> Int { @totals.values.size }

pub spec fn Counters.value_at(self, at: Position) -> Int { value_at(@totals.values, at) }

pub spec fn Counters.line_at(self, at: Position) -> Line {
  opaque
  counter = @counter_at(at)
  Line { first: counter.line, point: counter.line_point }
}

// A watch's wake-up, if it's armed.
pub spec fn Counters.wakeup(self, watch: Watch) -> Wakeup? {
  opaque
  wakeup_of(@counter_at(watch.counter), @queues, watch.ticket)
}

// The counter can grow by this much without passing any of its points, or overflowing.
pub spec fn Counters.has_room(self, at: Position, amount: Int) -> Bool {
  @value_at(at) + amount <= @line_at(at).point and every watch: Watch {
    if watch.counter == at and @wakeup(watch) is some(wakeup) {
      @value_at(at) + amount <= wakeup.point
    }
  }
}

pub spec fn Counters.has_fresh_share(self, watch: Watch, pool: u32, share: Int) -> Bool {
  @wakeup(watch) is some(wakeup)
    and wakeup.pool == pool
    and wakeup.point == @value_at(watch.counter) + share
}

pub spec fn Counters.has_lines_of(self, before: Counters<K>) -> Bool {
  every at: Position { @line_at(at) == before.line_at(at) }
}

pub spec fn Counters.has_wakeups_of(self, before: Counters<K>) -> Bool {
  every watch: Watch { @wakeup(watch) == before.wakeup(watch) }
}

// Nothing has changed but this watch's wake-up.
pub spec fn Counters.only_moves(self, before: Counters<K>, moved: Watch) -> Bool {
  identical(@totals, before.totals)
    and @has_lines_of(before)
    and every watch: Watch { watch == moved or @wakeup(watch) == before.wakeup(watch) }
}

pub spec fn Counters.is_past(self, at: Position, due: Due) -> Bool {
  @wakeup(Watch { counter: at, ticket: due.ticket }) is some(wakeup)
    and wakeup.pool == due.pool
    and wakeup.point + due.excess == @value_at(at)
    and due.excess > 0
}
