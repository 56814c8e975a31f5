// Lemmas about one trigger.

part of trigger

pub proof fn same_sum<K: Key>(before: Counters<K>, after: Counters<K>, positions: [Size]) {
  require every at in positions { value_at(after, at) == value_at(before, at) }
  claim sum_at(after, positions) == sum_at(before, positions)
}

proof fn fresh_points<K: Key>(counters: Counters<K>, watches: [Watch], number: Int, share: Int) {
  require every watch in watches { has_fresh_share(counters, watch, number, share) }
  claim watches.sum(watch => point_at(counters, watch))
    == sum_at(counters, watches.map(watch => watch.counter)) + watches.size * share
}

// No counter has more than one share left, so the one at `index` bounds the whole gap.
proof fn unused_shares<K: Key>(counters: Counters<K>, watches: [Watch], index: Int, share: Int) {
  require 0 <= index < watches.size
  require every watch in watches {
    point_at(counters, watch) <= value_at(counters, watch.counter) + share
  }

  claim watches.sum(watch => point_at(counters, watch)) - point_at(counters, watches[index])
    <= sum_at(counters, watches.map(watch => watch.counter))
      - value_at(counters, watches[index].counter)
      + (watches.size - 1) * share
}

// A trigger stays armed while counters grow or are added, and while other triggers come and go.
pub proof fn stays_armed<K: Key>(
  trigger: Trigger,
  before: Counters<K>,
  after: Counters<K>,
  number: Int,
) {
  require trigger.is_armed(before, number)
  require every at in 0..before.size { value_at(before, at) <= value_at(after, at) }
  require every watch: Watch {
    if belongs_to(before, watch, number) or belongs_to(after, watch, number) {
      wakeup_at(after, watch) == wakeup_at(before, watch)
    }
  }

  claim trigger.is_armed(after, number)

  sum_same(trigger.watches, watch => point_at(before, watch), watch => point_at(after, watch))
}

// The heart of it: while no wake-up is due, an armed trigger's sum is below its threshold.
pub proof fn is_short<K: Key>(trigger: Trigger, counters: Counters<K>, number: Int) {
  require trigger.is_armed(counters, number), nothing_is_due(counters)
  claim sum_at(counters, trigger.positions()) < trigger.threshold

  sum_le(
    trigger.watches,
    watch => value_at(counters, watch.counter),
    watch => point_at(counters, watch),
  )
}

// How many of a counter's wake-ups are due.
pub spec fn due_count<K: Key>(counters: Counters<K>, position: Size) -> Int {
  claim result >= 0

  range_list(0, Size.largest() + 1).count(ticket => is_due_at(counters, position, ticket))
}

spec fn is_due_at<K: Key>(counters: Counters<K>, position: Size, ticket: Int) -> Bool {
  0 <= ticket <= Size.largest() and is_due(counters, Watch { counter: position, ticket })
}

pub proof fn fewer_are_due<K: Key>(
  before: Counters<K>,
  after: Counters<K>,
  woken: Watch,
  number: Int,
) {
  require only_changes(before, after, number), is_due(before, woken), not is_due(after, woken)
  claim due_count(after, woken.counter) < due_count(before, woken.counter)

  tickets = range_list(0, Size.largest() + 1)
  count_differs_at(
    tickets,
    woken.ticket,
    ticket => is_due_at(before, woken.counter, ticket),
    ticket => ticket != woken.ticket and is_due_at(before, woken.counter, ticket),
  )
}
