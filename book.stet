// The open quotas, and the steps of the calls on them.
//
// A quota's usage isn't stored, so an increment has nothing to do for it. It's what the members'
// counters hold, less a base, and that base is worked out again when the period or a member
// changes.

part of thresholds

type Book<K: Key + Copy + Owned> { quotas: Map<Int, Quota<K>> = Map(), next_number: Int = 0 }

type Quota<K: Owned> { members: Members<K>, base: Base }

type Members<K: Owned> {
  // These are in increasing order of position, and have no tickets.
  watches: List<Watch>,
  keys: ProofOnly<List<K>>,
}

fn Quota.usage<K: Key + Copy + Owned, Payload: Owned>(self, engine: Engine<K, Payload>) -> i128 {
  sum_of(engine.counters, @members.watches) - @base
}

// Opens a quota, and returns its number.
fn Book.open<K: Key + Copy + Owned, Payload: Owned>(
  edit self,
  edit engine: Engine<K, Payload>,
  keys: [K],
) -> Int {
  members = engine.members_with(Members { watches: [], keys: proof_only([]) }, keys)
  base = Base(sum_of(engine.counters, members.watches))
  number = @next_number
  tally(edit @next_number)
  @quotas[number] = Quota { members, base }
  number
}

fn Book.close(edit self, number: Int) { @quotas.swap_remove(number) }

// Changes a quota's members, and keeps its usage.
fn Book.set_members<K: Key + Copy + Owned, Payload: Owned>(
  edit self,
  edit engine: Engine<K, Payload>,
  number: Int,
  take members: Members<K>,
) {
  quota = @quotas[number]
  if members.watches == quota.members.watches { return }
  @restart(edit engine, number, members, quota.usage(engine))
}

// Has a quota count on from this usage, for these members.
fn Book.restart<K: Key + Copy + Owned, Payload: Owned>(
  edit self,
  edit engine: Engine<K, Payload>,
  number: Int,
  take members: Members<K>,
  usage: i128,
) {
  edit quota = @quotas[number]
  quota.base = Base(sum_of(engine.counters, members.watches) - usage)
  quota.members = members
}

// Returns the members once these keys have joined.
fn Engine.members_with(edit self, members: Members<K>, keys: [K]) -> Members<K> {
  var watches = members.watches + @watches_of(keys)
  watches.sort_by_int(watch => watch.counter)
  watches.dedup()
  watches.shrink_to_fit()
  Members { watches, keys: proof_only(members.keys + keys) }
}

// Returns the members once these keys have left. It adds no counter for a key that has none.
fn Engine.members_without(self, members: Members<K>, keys: [K]) -> Members<K> {
  var leavers = Set<Position>()
  for key in keys {
    if @counters.find(key) is some(at) { leavers.add(at) }
  }

  Members {
    watches: members.watches.filter(watch => not leavers.has(watch.counter)),
    keys: proof_only(members.keys.filter(key => not keys.has(key))),
  }
}
