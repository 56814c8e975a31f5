// The open quotas, and the steps of the calls on them.
//
// A quota's usage isn't stored, so an increment has nothing to do for it. It's what the members'
// counters hold, less a base, and that base is worked out again when the period or a member
// changes.
//
// While an alert is waiting, it's a trigger in the engine, in a pool with that base and with a copy
// of its payload. So `add` fires it like any other, and never looks here or copies a payload.

part of thresholds

type Book<K: Key + Copy + Owned, Payload: Owned> {
  quotas: Map<Int, Quota<K>> = Map(),
  // These are listed by their triggers' numbers.
  alerts: Map<Int, Alert<Payload>> = Map(),
  next_number: Int = 0,
}

type Quota<K: Owned> { members: Members<K>, base: Base, alerts: Set<Int> = Set() }

type Alert<Payload: Owned> { quota: Int, level: Int, payload: Payload }

type Members<K: Owned> {
  // These are in increasing order of position, and have no tickets.
  watches: List<Watch>,
  keys: ProofOnly<List<K>>,
}

fn Quota.usage<K: Key + Copy + Owned, Payload: Owned>(self, engine: Engine<K, Payload>) -> i128 {
  sum_of(engine.counters, @members.watches) - @base
}

// Opens a quota, and returns its number.
fn Book.open(edit self, edit engine: Engine<K, Payload>, keys: [K]) -> Int {
  members = engine.members_with(Members { watches: [], keys: proof_only([]) }, keys)
  base = Base(sum_of(engine.counters, members.watches))
  number = @next_number
  tally(edit @next_number)
  @quotas[number] = Quota { members, base }
  number
}

fn Book.close(edit self, edit engine: Engine<K, Payload>, number: Int) {
  quota = @quotas.swap_remove(number) else never
  alerts = quota.alerts.keys()
  engine.withdraw_all(alerts)
  for alert in alerts {
    engine.roster.release(alert)
    _ = @alerts.swap_remove(alert)
  }
}

// Changes a quota's members, and keeps its usage.
fn Book.set_members<K: Key + Copy + Owned, Payload: Owned + Copy>(
  edit self,
  edit engine: Engine<K, Payload>,
  number: Int,
  take members: Members<K>,
  edit rounds: Int,
) {
  quota = @quotas[number]
  if members.watches == quota.members.watches { return }
  @restart(edit engine, number, members, quota.usage(engine), edit rounds)
}

// Has a quota count on from this usage, for these members.
fn Book.restart<K: Key + Copy + Owned, Payload: Owned + Copy>(
  edit self,
  edit engine: Engine<K, Payload>,
  number: Int,
  take members: Members<K>,
  usage: i128,
  edit rounds: Int,
) {
  edit quota = @quotas[number]
  quota.base = Base(sum_of(engine.counters, members.watches) - usage)
  quota.members = members

  var alerts = quota.alerts.keys()
  engine.withdraw_all(alerts)

  // The lowest goes first, so that the others line up behind it.
  alerts.sort_by_int(each => @alerts[each].level)
  var pool: u32? = none
  for each in alerts {
    alert = @alerts[each]
    if usage < alert.level {
      pool = engine.arm(each, quota.members, quota.base, alert.level, alert.payload, pool)
      tally(edit rounds)
    }
  }
}

// Adds a silent alert to a quota, and returns its number.
fn Book.add_alert(edit self, edit engine: Engine<K, Payload>, take alert: Alert<Payload>) -> Int {
  number = engine.roster.reserve()
  @quotas[alert.quota].alerts.add(number)
  @alerts[number] = alert
  number
}

// Sets a silent alert waiting if its quota's usage is below its level, and returns whether it was.
fn Book.wait_if_short<K: Key + Copy + Owned, Payload: Owned + Copy>(
  self,
  edit engine: Engine<K, Payload>,
  number: Int,
  edit rounds: Int,
) -> Bool {
  alert = @alerts[number]
  quota = @quotas[alert.quota]
  if quota.usage(engine) >= alert.level { return false }
  _ = engine.arm(number, quota.members, quota.base, alert.level, alert.payload)
  tally(edit rounds)
  true
}

// Removes an alert for good, and returns its payload.
fn Book.cancel(edit self, edit engine: Engine<K, Payload>, number: Int) -> Payload {
  alert = @alerts.swap_remove(number) else never
  @quotas[alert.quota].alerts.swap_remove(number)
  _ = engine.withdraw(number)
  engine.roster.release(number)
  alert.payload
}

// Returns the members once these keys have joined.
fn Engine.members_with(edit self, members: Members<K>, keys: [K]) -> Members<K> {
  var watches = members.watches + @watches_of(keys)
  watches.sort_by_int(watch => watch.counter)
  watches.dedup()
  watches.shrink_to_fit()
  Members { watches, keys: proof_only(members.keys + keys) }
}

// Returns the members once these keys have left. It adds no counter for a key that has none.
fn Engine.members_without(self, members: Members<K>, keys: [K]) -> Members<K> {
  var leavers = Set<Position>()
  for key in keys {
    if @counters.find(key) is some(at) { leavers.add(at) }
  }

  Members {
    watches: members.watches.filter(watch => not leavers.has(watch.counter)),
    keys: proof_only(members.keys.filter(key => not keys.has(key))),
  }
}
