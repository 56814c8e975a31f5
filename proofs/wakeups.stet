// Why each queue has its nearest point first, and why queues that share tickets don't disturb each
// other.

part of wakeups

// Each queue is sound and holds the tickets of its entries, and the free tickets are listed once.
pub spec fn Queues.is_valid(self) -> Bool {
  opaque
  @has_sound_stock() and every index in 0..@list.size { @is_sound_at(index) }
}

spec fn Queues.has_sound_stock(self) -> Bool {
  @holders.size == @positions.size
    and (every ticket in @free_tickets { ticket < @holders.size and @holders[ticket] == -1 })
    and @free_tickets.all_distinct(ticket => ticket)
}

spec fn Queues.is_sound_at(self, index: Int) -> Bool {
  queue = @list.get(index) else return false
  queue.is_sound(@positions)
    and every entry in queue.entries { @holders.get(entry.ticket) == index }
}

// It's a heap, and unless it's small, it has at least a quarter of the entries of its peak.
spec fn Queue.is_sound(self, positions: [Size]) -> Bool {
  are_linked(@entries, positions)
    and is_ordered(@entries)
    and @nearest == (@entries.first()?.point else nowhere)
    and @entries.size <= @peak <= max(4 * @entries.size, small_room)
}

spec fn lookup(entries: [QueueEntry], positions: [Size], ticket: Int) -> QueueEntry? {
  if 0 <= ticket < positions.size
      and positions[ticket] < entries.size
      and entries[positions[ticket]].ticket == ticket {
    entries[positions[ticket]]
  } else {
    none
  }
}

// Each entry's ticket leads back to it.
spec fn are_linked(entries: [QueueEntry], positions: [Size]) -> Bool {
  every at, entry in entries {
    entry.ticket < positions.size and positions[entry.ticket] == at
  }
}

// Apart from one ticket, the heap has the same entries, and other heaps' positions are untouched.
spec fn hold_the_same(
  entries: [QueueEntry],
  positions: [Size],
  new_entries: [QueueEntry],
  new_positions: [Size],
  changed: Int,
) -> Bool {
  new_positions.size == positions.size and every ticket in 0..positions.size {
    was = lookup(entries, positions, ticket)
    ticket == changed
      or (lookup(new_entries, new_positions, ticket) == was
        and (was is not none or new_positions[ticket] == positions[ticket]))
  }
}

spec fn is_ordered(entries: [QueueEntry]) -> Bool {
  every i in 1..entries.size { entries[(i - 1) / 2].point <= entries[i].point }
}

// The heap would be in order if the entry at `at` had a suitable point.
spec fn is_ordered_around(entries: [QueueEntry], at: Int) -> Bool {
  0 <= at < entries.size and every i in 1..entries.size {
    if (i - 1) / 2 == at {
      at == 0 or entries[(at - 1) / 2].point <= entries[i].point
    } else {
      i == at or entries[(i - 1) / 2].point <= entries[i].point
    }
  }
}

// A change to one queue, its tickets and the free ones leaves the other queues as they were.
proof fn one_changed(before: Queues, after: Queues, index: Int) {
  require before.is_valid(), 0 <= index <= before.size()
  require after.size() == max(before.size(), index + 1)
  require every other, queue in before.list {
    other == index or identical(after.list[other], queue)
  }

  require after.positions.size >= before.positions.size
  require before.holders.size == before.positions.size
  require after.has_sound_stock(), after.is_sound_at(index)
  require every ticket, holder in before.holders {
    holder == index
      or holder == -1
      or (after.holders[ticket] == holder and after.positions[ticket] == before.positions[ticket])
  }

  spec queue = after.list[index]
  claim after.is_valid() and after.has_others_of(before, index)
  claim after.nearest_in(index) == queue.nearest
  claim every ticket: Ticket {
    after.get(index, ticket) == lookup(queue.entries, after.positions, ticket)
  }
}

proof fn first_is_nearest(entries: [QueueEntry], size: Int) {
  require is_ordered(entries), size <= entries.size
  claim every i in 0..size { entries[0].point <= entries[i].point }
  decreases size

  if size > 1 { first_is_nearest(entries, size - 1) }
}

// No wake-up is nearer than a queue's `nearest`, and unless it's empty, one of them is there.
pub proof fn nearest_is_least(queues: Queues, index: Int) {
  require queues.is_valid(), 0 <= index < queues.size()

  spec nearest = queues.nearest_in(index)
  claim every ticket: Ticket {
    if queues.get(index, ticket) is some(entry) { nearest <= entry.point }
  }

  claim nearest == nowhere or queues.get(index, queues.first_ticket(index))?.point == nearest
  claim nearest <= nowhere

  first_is_nearest(queues.list[index].entries, queues.list[index].entries.size)
}

pub spec fn Queues.first_ticket(self, index: Int) -> Ticket {
  queue = @list.get(index) else return 0
  queue.entries.first()?.ticket else 0
}
