// The open quotas, and the steps of the calls on them.
//
// A quota's usage isn't stored, so an increment has nothing to do for it. It's what the members'
// counters hold, less a base, and that base is worked out again when the period or a member
// changes.
//
// While an alert is waiting, it's a trigger in the engine, in a pool with that base and with a copy
// of its payload. So `add` fires it like any other, and never looks here or copies a payload.
// placing.stet decides where it waits.

part of thresholds

type Book<K: Key + Copy + Owned, Payload: Owned> {
  quotas: Map<Int, Quota<K>> = Map(),
  // These are listed by their triggers' numbers.
  alerts: Map<Int, Alert<Payload>> = Map(),
  next_number: Int = 0,
}

// A quota may keep room for this many alerts, so that a few can come and go without allocating.
const small_room = 16

type Quota<K: Owned> {
  members: Members<K>,
  base: Base,
  alerts: Set<Int> = Set(),
  // The most alerts that it has had since it last gave back their spare room.
  peak: Size = 0,
  // Where its waiting alerts are. Once none is left, that pool may be closed or used for others.
  pool: u32? = none,
}

type Alert<Payload: Owned> { quota: Int, level: Int, payload: Payload }

fn Quota.usage<K: Key + Copy + Owned, Payload: Owned>(self, engine: Engine<K, Payload>) -> i128 {
  proved require engine.is_sound() and @fits(engine.totals())
  claim never panics
  claim result == @used(engine.totals())

  proof look_at_members(engine.counters, @members)
  sum_of(engine.counters, @members.watches) - @base
}

fn Quota.add_alert(edit self, number: Int) {
  @alerts.add(number)
  @peak = max(@peak, @alerts.size)
}

fn Quota.remove_alert(edit self, number: Int) {
  @alerts.swap_remove(number)

  // The removals since the peak pay for moving the alerts that are left.
  if @peak > max(4 * @alerts.size, small_room) {
    @alerts.shrink_to_fit()
    @peak = @alerts.size
  }
}

// Opens a quota, and returns its number.
fn Book.open(edit self, edit engine: Engine<K, Payload>, keys: [K]) -> Int {
  proved require engine.is_sound() and engine.is_at_rest() and @agrees_with(engine)
  claim terminates
  claim never panics except [tally]
  claim engine.is_sound() and engine.is_at_rest() and @agrees_with(engine)
  claim engine.only_adds_keys(old engine) and @has_other_quotas_of(old self, result)
  claim result == old @next_number and @next_number == result + 1 and not (old @quotas).has(result)
  claim @quotas.get(result) is some(quota)
    and identical(quota.members.keys.list, keys)
    and quota.used(engine.totals()) == 0

  members =
    engine.members_with(Members { watches: [], keys: proof_only(Keys<K> { list: [] }) }, keys)
  proof plain_calls_keep_quotas(self, old engine, engine)
  proof look_at_members(engine.counters, members)
  proof all_is_bounded(engine.counters)
  base = Base(sum_of(engine.counters, members.watches))
  number = @next_number
  tally(edit @next_number)
  @quotas[number] = Quota { members, base }
  number
}

fn Book.close(edit self, edit engine: Engine<K, Payload>, number: Int) {
  proved require engine.is_sound() and engine.is_at_rest() and @agrees_with(engine)
  proved require @quotas.has(number)
  claim terminates
  claim never panics
  claim engine.is_sound() and engine.is_at_rest() and @agrees_with(engine)
  claim engine.only_changes_alerts(old engine, old self, number)
    and identical(engine.ledger, old engine.ledger)
  claim not @quotas.has(number) and @has_other_quotas_of(old self, number)
  claim every each: Int {
    if (old self).is_alert_on(each, number) {
      not @alerts.has(each) and engine.terms(each) is none
    } else {
      identical(@alerts.get(each), (old @alerts).get(each))
    }
  }

  prove @is_sound(engine)
  quota = @quotas.swap_remove(number) else never
  alerts = quota.alerts.keys()
  engine.withdraw_all(alerts)
  spec withdrawn = engine
  for done, alert in alerts {
    invariant engine.is_sound() and engine.has_terms_of(withdrawn)
    invariant every each: Int {
      @alerts.has(each) == engine.roster.alert_numbers.has(each)
        and if alerts[..done].has(each) {
          not @alerts.has(each)
        } else {
          identical(@alerts.get(each), (old @alerts).get(each))
        }
    }

    engine.remove_silent(alert)
    _ = @alerts.swap_remove(alert)
  }
}

// Changes a quota's members, and keeps its usage.
fn Book.set_members<K: Key + Copy + Owned, Payload: Owned + Copy>(
  edit self,
  edit engine: Engine<K, Payload>,
  number: Int,
  take members: Members<K>,
  edit rounds: Int,
) {
  proved require engine.is_sound() and engine.is_at_rest() and @agrees_with(engine)
  proved require @quotas.has(number) and members.are_in(engine.totals())
  claim terminates
  claim never panics except [narrow, tally]
  claim engine.is_sound() and engine.is_at_rest() and @agrees_with(engine)
  claim engine.only_changes_alerts(old engine, old self, number)
    and @has_other_quotas_of(old self, number)
  claim engine.has_charged(old engine, 0, rounds - old rounds)
  claim engine.only_restarts_alerts(old engine, old self, number)
  claim (old @quotas).get(number) is some(was)
    and @quotas.get(number) is some(quota)
    and quota.used(engine.totals()) == was.used(engine.totals())
    and every key: K {
      quota.members.keys.list.has(key) == (old members).keys.list.has(key)
    }

  prove @is_sound(engine)
  quota = @quotas[number]
  if members.watches == quota.members.watches {
    proof same_members(engine.counters, members, quota.members)
    return
  }

  @restart(edit engine, number, members, quota.usage(engine), edit rounds)
}

// Has a quota count on from this usage, for these members.
fn Book.restart<K: Key + Copy + Owned, Payload: Owned + Copy>(
  edit self,
  edit engine: Engine<K, Payload>,
  number: Int,
  take members: Members<K>,
  usage: i128,
  edit rounds: Int,
) {
  proved require engine.is_sound() and engine.is_at_rest() and @agrees_with(engine)
  proved require @quotas.has(number) and members.are_in(engine.totals())
  proved require 0 <= usage <= engine.totals().in_all()
  claim terminates
  claim never panics except [narrow, tally]
  claim engine.is_sound() and engine.is_at_rest() and @agrees_with(engine)
  claim engine.only_changes_alerts(old engine, old self, number)
    and @has_other_quotas_of(old self, number)
  claim engine.has_charged(old engine, 0, rounds - old rounds)
  claim engine.only_restarts_alerts(old engine, old self, number)
  claim @quotas.get(number) is some(quota)
    and identical(quota.members, old members)
    and quota.used(engine.totals()) == usage

  prove @is_sound(engine)
  proof look_at_members(engine.counters, members)
  proof all_is_bounded(engine.counters)
  edit quota = @quotas[number]
  quota.base = Base(sum_of(engine.counters, members.watches) - usage)
  quota.members = members
  @move_alerts(edit engine, number, usage, edit rounds)
}

// Adds a silent alert to a quota, and returns its number.
fn Book.add_alert(edit self, edit engine: Engine<K, Payload>, take alert: Alert<Payload>) -> Int {
  proved require engine.is_sound() and engine.is_at_rest() and @agrees_with(engine)
  proved require @quotas.has(alert.quota) and alert.level >= 1
  claim terminates
  claim never panics except [narrow, tally]
  claim engine.is_sound() and @is_sound(engine) and @is_lined_up(engine)
  claim engine.has_terms_of(old engine) and engine.terms(result) is none
  claim old engine.roster.next_number <= result < engine.roster.next_number
  claim not (old @alerts).has(result) and identical(@alerts.get(result), some(old alert))
  claim @has_other_alerts_of(old self, result) and @counts_as(old self)

  prove @is_sound(engine)
  number = engine.add_silent()
  @quotas[alert.quota].add_alert(number)
  @alerts[number] = alert
  number
}

// Removes an alert for good, and returns its payload.
fn Book.cancel(edit self, edit engine: Engine<K, Payload>, number: Int) -> Payload {
  proved require engine.is_sound() and engine.is_at_rest() and @agrees_with(engine)
  proved require @alerts.has(number)
  claim terminates
  claim never panics
  claim engine.is_sound() and engine.is_at_rest() and @agrees_with(engine)
  claim engine.only_changes_terms(old engine, number) and engine.terms(number) is none
  claim engine.roster.size == old engine.roster.size - Int((old engine).terms(number) is not none)
  claim identical(engine.ledger, old engine.ledger)
  claim not @alerts.has(number) and @has_other_alerts_of(old self, number) and @counts_as(old self)
  claim (old @alerts).get(number) is some(was) and identical(result, was.payload)

  prove @is_sound(engine)
  alert = @alerts.swap_remove(number) else never
  @quotas[alert.quota].remove_alert(number)
  _ = engine.withdraw(number)
  engine.remove_silent(number)
  alert.payload
}
