// One counter's wake-up points, nearest first.
//
// It's a binary heap whose entries can be moved or removed by their tickets, so a new round or a
// canceled trigger leaves nothing stale behind for an increment to trip over.

// Names an entry for as long as it's in the queue. After that, the ticket is used again.
pub type Ticket = Size

// The trigger is to be woken once the counter is greater than `point`.
pub data Wakeup { point: Int, trigger: Int, ticket: Ticket }

pub type Queue {
  // The nearest point, copied here so that a quiet increment needn't reach into the heap. If there
  // is none, it's the largest Int, which no counter can pass.
  nearest: Int = Int.max_value(),
  // The first `size` entries are the heap. The others only hold the tickets that are free.
  pub readonly size: Size = 0,
  entries: List<Wakeup> = [],
  // Where each ticket is in `entries`.
  positions: List<Size> = [],
}

pub fn Queue.new() -> Queue { Queue {} }

// Returns the nearest wake-up, if a counter with this value has passed it.
pub fn Queue.due(self, value: Int) -> Wakeup? {
  if value > @nearest { @entries[0] } else { none }
}

pub fn Queue.add(edit self, point: Int, trigger: Int) -> Ticket {
  position = @size
  if position == @entries.size {
    @entries.push(Wakeup { point, trigger, ticket: position })
    @positions.push(position)
  }

  ticket = @entries[position].ticket
  @entries[position] = Wakeup { point, trigger, ticket }
  @size += 1
  settle(edit @entries, edit @positions, @size, position)
  @nearest = @entries[0].point
  ticket
}

pub fn Queue.move(edit self, ticket: Ticket, point: Int) {
  position = @positions[ticket]
  @entries[position].point = point
  settle(edit @entries, edit @positions, @size, position)
  @nearest = @entries[0].point
}

pub fn Queue.remove(edit self, ticket: Ticket) {
  position = @positions[ticket]
  @size -= 1
  if position < @size {
    exchange(edit @entries, edit @positions, position, @size)
    settle(edit @entries, edit @positions, @size, position)
  }

  @nearest = if @size > 0 { @entries[0].point } else { Int.max_value() }
}

// Restores the heap's order after a change to the entry at `start`.
fn settle(edit entries: [Wakeup], edit positions: [Size], size: Size, start: Size) {
  var at = start
  while at > 0 and entries[at].point < entries[parent(at)].point {
    exchange(edit entries, edit positions, at, parent(at))
    at = parent(at)
  }

  while 2 * at + 1 < size {
    var child = 2 * at + 1
    if child + 1 < size {
      child += Int(entries[child + 1].point < entries[child].point)
    }

    if entries[at].point <= entries[child].point { break }
    exchange(edit entries, edit positions, at, child)
    at = child
  }
}

fn parent(position: Int) -> Int { (position - 1) / 2 }

fn exchange(edit entries: [Wakeup], edit positions: [Size], a: Size, b: Size) {
  entries.swap(a, b)
  positions[entries[a].ticket] = a
  positions[entries[b].ticket] = b
}
