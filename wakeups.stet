// The counters' queues of wake-up points, each with its nearest first.
//
// A queue is a binary heap whose entries can be moved or removed by their tickets, so a new round
// or a canceled trigger leaves nothing stale behind for an increment to trip over. All the queues
// draw on one stock of tickets, so a queue that was once crowded keeps nothing for those that have
// gone.

part proofs/wakeups

// Names an entry for as long as it's in its queue. After that, any queue may use the ticket again.
pub type Ticket = Size

// A counter's value plus a share. That may be more than any counter can hold.
pub type Point = u64

// No wake-up is this far away.
pub const nowhere: Point = u64.max_value()

// The pool is to be woken once the counter is greater than `point`.
pub data QueueEntry { point: Point, pool: u32, ticket: Ticket }

// A queue may keep room for this many entries, so that a few can come and go without allocating.
const small_room = 8

type Queue {
  // The nearest point, copied here so that reading a counter needn't reach into the heap.
  nearest: Point = nowhere,
  entries: List<QueueEntry> = [],
  // The most entries that it has had since it last gave back its spare room.
  peak: Size = 0,
}

pub type Queues {
  list: List<Queue> = [],
  // Where each ticket that's in use is, among its queue's entries.
  positions: List<Size> = [],
  free_tickets: List<Ticket> = [],
  // The queue that has each ticket, or -1 if it's free.
  holders: ProofOnly<List<Int>> = proof_only([]),
}

internal fn Queues.new() -> Queues {
  claim result.is_valid() and result.size() == 0

  Queues {}
}

// Adds an empty queue, and returns its index.
internal fn Queues.open(edit self) -> Size {
  proved require @is_valid()
  claim never panics
  claim @is_valid() and result == (old self).size() and @size() == result + 1
  claim @has_others_of(old self, result) and @nearest_in(result) == nowhere
  claim every ticket: Ticket { @get(result, ticket) is none }

  @list.push(Queue {})
  @list.size - 1
}

internal inline fn Queues.nearest(self, index: Size) -> Point {
  claim result == @nearest_in(index)

  @list[index].nearest
}

// Returns a queue's nearest wake-up, if a counter with this value has passed it.
internal fn Queues.due(self, index: Size, value: Int) -> QueueEntry? {
  proved require @is_valid() and index < @size()
  claim never panics
  claim if result is some(entry) {
    @get(index, entry.ticket) == entry and entry.point == @nearest_in(index) < value
  } else {
    value <= @nearest_in(index)
  }

  queue = @list[index]
  if value > queue.nearest { queue.entries[0] } else { none }
}

internal fn Queues.add(edit self, index: Size, point: Point, pool: u32) -> Ticket {
  proved require @is_valid() and index < @size()
  claim terminates
  claim never panics
  claim @is_valid() and @only_changes(old self, index, result)
  claim (old self).get(index, result) is none
  claim @get(index, result) == QueueEntry { point, pool, ticket: result }

  // The stock only grows when every ticket is in use.
  claim @positions.size == old @positions.size + Int((old @free_tickets).is_empty())

  ticket = @free_tickets.pop() else @positions.size
  if ticket == @positions.size {
    @positions.push(0)
    @holders = proof_only(@holders + [-1])
  }

  @holders = proof_only(@holders.with_item_at(ticket, index))
  @list[index].insert(edit @positions, QueueEntry { point, pool, ticket })
  proof one_changed(old self, self, index)
  ticket
}

internal fn Queues.move(edit self, index: Size, ticket: Ticket, point: Point) {
  proved require @is_valid() and index < @size() and @get(index, ticket) is not none
  claim terminates
  claim never panics
  claim @is_valid() and @only_changes(old self, index, ticket)
  claim (old self).get(index, ticket) is some(was)
    and @get(index, ticket) == QueueEntry { ..was, point }

  @list[index].move(edit @positions, ticket, point)
  proof one_changed(old self, self, index)
}

internal fn Queues.remove(edit self, index: Size, ticket: Ticket) {
  proved require @is_valid() and index < @size() and @get(index, ticket) is not none
  claim terminates
  claim never panics
  claim @is_valid() and @only_changes(old self, index, ticket) and @get(index, ticket) is none

  @list[index].remove(edit @positions, ticket)
  @free_tickets.push(ticket)
  @holders = proof_only(@holders.with_item_at(ticket, -1))
  proof one_changed(old self, self, index)
}

inline fn Queue.insert(edit self, edit positions: [Size], entry: QueueEntry) {
  proved require @is_sound(positions) and entry.ticket < positions.size
  proved require lookup(@entries, positions, entry.ticket) is none
  claim terminates
  claim never panics
  claim @is_sound(positions) and lookup(@entries, positions, entry.ticket) == entry
  claim hold_the_same(old @entries, old positions, @entries, positions, entry.ticket)

  position = @entries.size
  positions[entry.ticket] = position
  @entries.push(entry)
  @peak = max(@peak, @entries.size)
  settle(edit @entries, edit positions, position)
  @nearest = @entries[0].point
}

inline fn Queue.move(edit self, edit positions: [Size], ticket: Ticket, point: Point) {
  proved require @is_sound(positions) and lookup(@entries, positions, ticket) is not none
  claim terminates
  claim never panics
  claim @is_sound(positions)
  claim hold_the_same(old @entries, old positions, @entries, positions, ticket)
  claim lookup(old @entries, old positions, ticket) is some(was)
    and lookup(@entries, positions, ticket) == QueueEntry { ..was, point }

  position = positions[ticket]
  @entries[position].point = point
  settle(edit @entries, edit positions, position)
  @nearest = @entries[0].point
}

inline fn Queue.remove(edit self, edit positions: [Size], ticket: Ticket) {
  proved require @is_sound(positions) and lookup(@entries, positions, ticket) is not none
  claim terminates
  claim never panics
  claim @is_sound(positions) and lookup(@entries, positions, ticket) is none
  claim hold_the_same(old @entries, old positions, @entries, positions, ticket)

  position = positions[ticket]
  last = @entries.size - 1
  exchange(edit @entries, edit positions, position, last)
  @entries.truncate(last)
  if position < last { settle(edit @entries, edit positions, position) }
  @nearest = if last > 0 { @entries[0].point } else { nowhere }

  // The removals since the peak pay for moving the entries that are left.
  if @peak > max(4 * @entries.size, small_room) {
    @entries.shrink_to_fit()
    @peak = @entries.size
  }
}

// Restores the heap's order after a change to the entry at `start`.
fn settle(edit entries: [QueueEntry], edit positions: [Size], start: Size) {
  proved require are_linked(entries, positions) and is_ordered_around(entries, start)
  claim terminates
  claim never panics
  claim entries.size == old entries.size and are_linked(entries, positions) and is_ordered(entries)
  claim hold_the_same(old entries, old positions, entries, positions, -1)

  var at = start
  while at > 0 and entries[at].point < entries[parent(at)].point {
    // Only the entry that's moving up can be out of order.
    invariant is_ordered_around(entries, at)

    exchange(edit entries, edit positions, at, parent(at))
    at = parent(at)
  }

  while 2 * at + 1 < entries.size {
    invariant is_ordered_around(entries, at)
    invariant at == 0 or entries[parent(at)].point <= entries[at].point

    var child = 2 * at + 1
    if child + 1 < entries.size {
      child += Int(entries[child + 1].point < entries[child].point)
    }

    if entries[at].point <= entries[child].point { break }
    exchange(edit entries, edit positions, at, child)
    at = child
  }
}

fn parent(position: Size) -> Size { (position - 1) / 2 }

fn exchange(edit entries: [QueueEntry], edit positions: [Size], a: Size, b: Size) {
  proved require a < entries.size and b < entries.size and are_linked(entries, positions)
  claim are_linked(entries, positions)
  claim hold_the_same(old entries, old positions, entries, positions, -1)

  entries.swap(a, b)
  positions[entries[a].ticket] = a
  positions[entries[b].ticket] = b
}

// The claims above are written in terms of these definitions, and those in proofs/wakeups.stet.

pub spec fn Queues.size(self) -> Int { @list.size }

// The entry that has this ticket, if it's in this queue.
pub spec fn Queues.get(self, index: Int, ticket: Int) -> QueueEntry? {
  opaque
  queue = @list.get(index) else return none
  lookup(queue.entries, @positions, ticket)
}

pub spec fn Queues.nearest_in(self, index: Int) -> Int {
  opaque
  @list.get(index)?.nearest else nowhere
}

pub spec fn Queues.has_others_of(self, before: Queues, changed: Int) -> Bool {
  (every index: Int {
    index == changed or @nearest_in(index) == before.nearest_in(index)
  })
    and every index: Int {
      every ticket: Ticket {
        index == changed or @get(index, ticket) == before.get(index, ticket)
      }
    }
}

// Only this ticket's entry has changed.
pub spec fn Queues.only_changes(self, before: Queues, index: Int, changed: Int) -> Bool {
  @size() == before.size() and @has_others_of(before, index) and every ticket: Ticket {
    ticket == changed or @get(index, ticket) == before.get(index, ticket)
  }
}
