// Lemmas about all of a monitor's triggers.

part of thresholds

proof fn growth_keeps_armed<K: Key + Owned, Payload: Owned>(
  before: Counters<K>,
  after: Counters<K>,
  waiting: Map<Int, Waiting<K, Payload>>,
) {
  require are_armed(before, waiting), only_grows(before, after)
  claim are_armed(after, waiting)

  prove every _, each in waiting {
    are_positions_of(after, each.keys.list, each.trigger.positions())
  } by {
    keeps_positions(before, after, each.keys.list, each.trigger.positions())
  }

  prove every number, each in waiting { each.trigger.is_armed(after, number) } by {
    stays_armed(each.trigger, before, after, number)
  }
}

proof fn others_stay_armed<K: Key + Owned, Payload: Owned>(
  before: Counters<K>,
  after: Counters<K>,
  waiting: Map<Int, Waiting<K, Payload>>,
  changed: Int,
) {
  require are_armed(before, waiting), only_changes(before, after, changed)
  claim every _, each in waiting {
    are_positions_of(after, each.keys.list, each.trigger.positions())
  } by {
    keeps_positions(before, after, each.keys.list, each.trigger.positions())
  }

  claim every number, each in waiting {
    if number != changed { each.trigger.is_armed(after, number) }
  } by {
    stays_armed(each.trigger, before, after, number)
  }
}

proof fn all_are_short<K: Key + Owned, Payload: Owned>(
  counters: Counters<K>,
  waiting: Map<Int, Waiting<K, Payload>>,
) {
  require are_armed(counters, waiting), nothing_is_due(counters)
  claim every number, each in waiting {
    sum_of(counters, each.keys.list) < each.trigger.threshold
  } by {
    is_short(each.trigger, counters, number)
    sum_by_position(counters, each.keys.list, each.trigger.positions())
  }
}

proof fn keeps_positions<K: Key>(
  before: Counters<K>,
  after: Counters<K>,
  keys: [K],
  positions: [Size],
) {
  require are_positions_of(before, keys, positions), before.size <= after.size
  require every at in 0..before.size { after.entry_list()[at].key == before.entry_list()[at].key }
  claim are_positions_of(after, keys, positions)
}

proof fn same_values<K: Key>(before: Counters<K>, after: Counters<K>) {
  require have_same_values(before, after)
  claim every key: K { value_of(after, key) == value_of(before, key) }
}

proof fn same_sum_of<K: Key>(before: Counters<K>, after: Counters<K>, keys: [K]) {
  require every key in keys { value_of(after, key) == value_of(before, key) }
  claim sum_of(after, keys) == sum_of(before, keys)
}

// Adding up a trigger's counters by position gives the same as adding them up by key.
proof fn sum_by_position<K: Key>(counters: Counters<K>, keys: [K], positions: [Size]) {
  require is_increasing(positions), are_positions_of(counters, keys, positions)
  claim sum_of(counters, keys) == sum_at(counters, positions)
  decreases keys.size

  if keys.last() is some(last) {
    others = keys[..keys.size - 1]
    if others.has(last) {
      sum_by_position(counters, others, positions)
    } else if counters.position(last) is some(at) and positions.find(at) is some(index) {
      sum_by_position(counters, others, positions.without(index))
    }
  }
}
