// Lemmas about all of a monitor's triggers.

part of thresholds

proof fn growth_keeps_armed<K: Key, Payload: Owned>(
  before: Counters<K>,
  after: Counters<K>,
  waiting: Map<Int, Waiting<Payload>>,
) {
  require are_armed(before, waiting), only_grows(before, after)
  claim are_armed(after, waiting)

  prove every number, each in waiting { each.trigger.is_armed(after, number) } by {
    stays_armed(each.trigger, before, after, number)
  }
}

proof fn others_stay_armed<K: Key, Payload: Owned>(
  before: Counters<K>,
  after: Counters<K>,
  waiting: Map<Int, Waiting<Payload>>,
  changed: Int,
) {
  require are_armed(before, waiting), only_changes(before, after, changed)
  claim every number, each in waiting {
    if number != changed { each.trigger.is_armed(after, number) }
  } by {
    stays_armed(each.trigger, before, after, number)
  }
}
