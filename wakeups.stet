// One counter's wake-up points, nearest first.
//
// It's a binary heap whose entries can be moved or removed by their tickets, so a new round or a
// canceled trigger leaves nothing stale behind for an increment to trip over.

// Names an entry for as long as it's in the queue. After that, the ticket is used again.
pub type Ticket = Size

// The trigger is to be woken once the counter is greater than `point`.
pub data Wakeup { point: Int, trigger: Int, ticket: Ticket }

pub type Queue {
  // The nearest point, copied here so that a quiet increment needn't reach into the heap. If there
  // is none, it's the largest Int, which no counter can pass.
  pub readonly nearest: Int = Int.max_value(),
  // The first `size` entries are the heap. The others only hold the tickets that are free.
  pub readonly size: Size = 0,
  entries: List<Wakeup> = [],
  // Where each ticket is in `entries`.
  positions: List<Size> = [],
}
  claim @size <= @entries.size and are_linked(@entries, @positions)
  claim is_ordered(@entries, @size)
  claim @nearest == if @size > 0 { @entries[0].point } else { Int.max_value() }

// The entry that has this ticket, if it's in the queue.
pub spec fn Queue.get(self, ticket: Int) -> Wakeup? { lookup(@entries, @positions, @size, ticket) }

pub fn Queue.new() -> Queue {
  claim every ticket: Ticket { result.get(ticket) is none }

  Queue {}
}

pub fn Queue.has(self, ticket: Ticket) -> Bool {
  claim result == (@get(ticket) is not none)

  @positions.get(ticket) is some(position) and position < @size
}

// Returns the nearest wake-up, if a counter with this value has passed it.
pub fn Queue.due(self, value: Int) -> Wakeup? {
  claim if result is some(wakeup) { @get(wakeup.ticket) == wakeup and wakeup.point < value }
  claim if result is some(wakeup) { wakeup.point == @nearest } else { value <= @nearest }
  claim if result is none {
    every ticket: Ticket {
      if @get(ticket) is some(wakeup) { value <= wakeup.point }
    }
  }

  proof first_is_nearest(@entries, @size)
  if value > @nearest { @entries[0] } else { none }
}

pub fn Queue.add(edit self, point: Int, trigger: Int) -> Ticket {
  claim (old self).get(result) is none and @get(result) == Wakeup { point, trigger, ticket: result }
  claim every other: Ticket { other == result or @get(other) == (old self).get(other) }

  position = @size
  if position == @entries.size {
    @entries.push(Wakeup { point, trigger, ticket: position })
    @positions.push(position)
  }

  ticket = @entries[position].ticket
  @entries[position] = Wakeup { point, trigger, ticket }
  @size += 1
  settle(edit @entries, edit @positions, @size, position)
  @nearest = @entries[0].point
  ticket
}

pub fn Queue.move(edit self, ticket: Ticket, point: Int) {
  require @has(ticket)
  claim (old self).get(ticket) is some(before) and @get(ticket) == Wakeup { ..before, point }
  claim every other: Ticket { other == ticket or @get(other) == (old self).get(other) }

  position = @positions[ticket]
  @entries[position].point = point
  settle(edit @entries, edit @positions, @size, position)
  @nearest = @entries[0].point
}

pub fn Queue.remove(edit self, ticket: Ticket) {
  require @has(ticket)
  claim @get(ticket) is none
  claim every other: Ticket { other == ticket or @get(other) == (old self).get(other) }

  position = @positions[ticket]
  @size -= 1
  if position < @size {
    exchange(edit @entries, edit @positions, position, @size)
    settle(edit @entries, edit @positions, @size, position)
  }

  @nearest = if @size > 0 { @entries[0].point } else { Int.max_value() }
}

// Restores the heap's order after a change to the entry at `start`.
fn settle(edit entries: [Wakeup], edit positions: [Size], size: Size, start: Size) {
  proved require start < size <= entries.size and are_linked(entries, positions)
  proved require is_ordered_around(entries, size, start)
  claim entries.size == old entries.size and are_linked(entries, positions)
  claim is_ordered(entries, size)
  claim hold_the_same(old entries, old positions, entries, positions, size)

  var at = start
  while at > 0 and entries[at].point < entries[parent(at)].point {
    // Only the entry that's moving up can be out of order.
    invariant is_ordered_around(entries, size, at)

    exchange(edit entries, edit positions, at, parent(at))
    at = parent(at)
  }

  while 2 * at + 1 < size {
    invariant is_ordered_around(entries, size, at)
    invariant at == 0 or entries[parent(at)].point <= entries[at].point

    var child = 2 * at + 1
    if child + 1 < size {
      child += Int(entries[child + 1].point < entries[child].point)
    }

    if entries[at].point <= entries[child].point { break }
    exchange(edit entries, edit positions, at, child)
    at = child
  }
}

fn parent(position: Size) -> Size { (position - 1) / 2 }

fn exchange(edit entries: [Wakeup], edit positions: [Size], a: Size, b: Size) {
  proved require a < entries.size and b < entries.size and are_linked(entries, positions)

  entries.swap(a, b)
  positions[entries[a].ticket] = a
  positions[entries[b].ticket] = b
}

// The claims above are written in terms of these definitions.

spec fn lookup(entries: [Wakeup], positions: [Size], size: Int, ticket: Int) -> Wakeup? {
  if 0 <= ticket < positions.size and positions[ticket] < min(size, entries.size) {
    entries[positions[ticket]]
  } else {
    none
  }
}

// Each entry's ticket leads back to it, and each ticket has an entry.
spec fn are_linked(entries: [Wakeup], positions: [Size]) -> Bool {
  entries.size == positions.size
    and (every at, entry in entries {
      entry.ticket < positions.size and positions[entry.ticket] == at
    })
    and every ticket, at in positions { at < entries.size and entries[at].ticket == ticket }
}

spec fn hold_the_same(
  entries: [Wakeup],
  positions: [Size],
  new_entries: [Wakeup],
  new_positions: [Size],
  size: Int,
) -> Bool {
  every ticket: Ticket {
    lookup(new_entries, new_positions, size, ticket) == lookup(entries, positions, size, ticket)
  }
}

spec fn is_ordered(entries: [Wakeup], size: Int) -> Bool {
  size <= entries.size and every i in 1..size { entries[(i - 1) / 2].point <= entries[i].point }
}

// The heap would be in order if the entry at `at` had a suitable point.
spec fn is_ordered_around(entries: [Wakeup], size: Int, at: Int) -> Bool {
  0 <= at < size <= entries.size and every i in 1..size {
    if (i - 1) / 2 == at {
      at == 0 or entries[(at - 1) / 2].point <= entries[i].point
    } else {
      i == at or entries[(i - 1) / 2].point <= entries[i].point
    }
  }
}

proof fn first_is_nearest(entries: [Wakeup], size: Int) {
  require is_ordered(entries, size)
  claim every i in 0..size { entries[0].point <= entries[i].point }
  decreases size

  if size > 1 { first_is_nearest(entries, size - 1) }
}

// No wake-up is nearer than `nearest`, and unless the queue is empty, one of them is there.
pub proof fn nearest_is_least(queue: Queue) {
  claim every ticket: Ticket {
    if queue.get(ticket) is some(wakeup) { queue.nearest <= wakeup.point }
  }

  claim queue.nearest == Int.max_value() or queue.get(queue.first_ticket())?.point == queue.nearest

  first_is_nearest(queue.entries, queue.size)
}

pub spec fn Queue.first_ticket(self) -> Ticket { @entries.first()?.ticket else 0 }
