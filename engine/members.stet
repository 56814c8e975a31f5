// The engine's steps for turning keys into watches, for a plain trigger or as a quota's members.

part of thresholds

type Members<K: Owned> {
  // These are in increasing order of position. None is armed, so each ticket is 0 and means
  // nothing. They're watches, and not just positions, because that's the list that a pool keeps. So
  // the same code in pools.stet can sum, hash and compare both, and a new pool only has to fill in
  // tickets.
  watches: List<Watch>,
  keys: ProofOnly<Keys<K>>,
}

// The prover only knows that a proof's keys are valid values of their type if they're in a record.
spec type Keys<K: Owned> { list: List<K> }

// Returns a watch for each of these counters, in increasing order of position and with each once.
fn Engine.watches_of(edit self, keys: [K]) -> List<Watch> {
  proved require @is_sound() and @is_at_rest()
  claim terminates
  claim never panics
  claim @is_sound() and @is_at_rest() and @only_adds_keys(old self)
  claim @totals().has_positions(keys, positions_of(result))
  claim every watch in result { watch.ticket == 0 }

  var watches = List<Watch>()
  watches.reserve(keys.size)
  for done, key in keys {
    invariant watches.size == done and every i, watch in watches {
      watch.ticket == 0
        and watch.counter < @counters.size()
        and @totals().position(keys[i]) == watch.counter
    }

    watches.push(Watch { counter: @position_of(key), ticket: 0 })
  }

  spec given = watches
  sort_and_dedup(edit watches)
  proof lists_the_positions(@totals(), keys, given, watches)
  watches
}

// Returns the members once these keys have joined.
fn Engine.members_with(edit self, members: Members<K>, keys: [K]) -> Members<K> {
  proved require @is_sound() and @is_at_rest() and members.are_in(@totals())
  claim terminates
  claim never panics
  claim @is_sound() and @is_at_rest() and @only_adds_keys(old self)
  claim result.are_in(@totals()) and identical(result.keys.list, members.keys.list + keys)

  newcomers = @watches_of(keys)
  spec more = newcomers
  var watches = members.watches + newcomers
  sort_and_dedup(edit watches)
  proof joins_the_positions(@totals(), members.keys.list, members.watches, keys, more, watches)
  watches.shrink_to_fit()
  Members { watches, keys: proof_only(Keys { list: members.keys.list + keys }) }
}

// Returns the members once these keys have left. It adds no counter for a key that has none.
fn Engine.members_without(self, members: Members<K>, keys: [K]) -> Members<K> {
  proved require @is_sound() and members.are_in(@totals())
  claim terminates
  claim never panics
  claim result.are_in(@totals())
  claim every key: K {
    result.keys.list.has(key) == (members.keys.list.has(key) and not keys.has(key))
  }

  proof have_own_positions(@counters)
  proof look_at_members(@counters, members)
  var leavers = Set<Position>()
  for done, key in keys {
    invariant every other: K {
      if @totals().position(other) is some(at) { leavers.has(at) == keys[..done].has(other) }
    }

    if @counters.find(key) is some(at) { leavers.add(at) }
  }

  proof drops_the_positions(@totals(), members.keys.list, members.watches, keys, leavers)
  Members {
    watches: members.watches.filter(watch => not leavers.has(watch.counter)),
    keys: proof_only(Keys { list: members.keys.list.filter(key => not keys.has(key)) }),
  }
}

// Puts watches that aren't armed in increasing order of position, with each counter once.
inline fn sort_and_dedup(edit watches: List<Watch>) {
  proved require every watch in watches { watch.ticket == 0 }
  claim terminates
  claim never panics
  claim is_increasing(positions_of(watches))
  claim every watch in watches { (old watches).has(watch) }
  claim every watch in old watches { watches.has(watch) }

  watches.sort_by_int(watch => watch.counter)
  spec sorted = watches
  watches.dedup()
  proof dedup_keeps_members(sorted)
}
