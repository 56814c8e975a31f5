// What always holds between a monitor's quotas and its engine, and why.

part of thresholds

// The watches are those of the keys.
spec fn Members.are_in<K: Key + Owned>(self, totals: Totals<K>) -> Bool {
  opaque
  totals.has_positions(@keys, positions_of(@watches))
    and every watch in @watches { watch.ticket == 0 }
}

// What `are_in` says of the members' counters and their sum.
proof fn look_at_members<K: Key + Copy + Owned>(counters: Counters<K>, members: Members<K>) {
  require counters.is_valid(), members.are_in(counters.totals)

  spec positions = positions_of(members.watches)
  claim counters.totals.has_positions(members.keys, positions)
  claim every watch in members.watches { watch.counter < counters.size() }
  claim counters.totals.sum(members.keys) == sum_at(counters.totals.values, positions)

  have_own_positions(counters)
  sum_by_position(counters.totals, members.keys, positions)
}
