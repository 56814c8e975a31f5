// Where an alert waits.
//
// All of a quota's waiting alerts stand in one line, so its members are only watched once. Plain
// triggers and other quotas' alerts may stand there too, and are its *neighbors*. The rule is that
// a quota may cut short a round of its own alert, but never one in which a neighbor has been woken.
// `Quota.decide` applies it, and the book's steps below only carry that out.

part of thresholds

// A quota with more alerts than this doesn't look for a line to share, since a neighbor there could
// make them all move again and again.
const most_alerts_to_share = 16

type Placing =
  // In this pool's line, where it cuts no round short.
  | in_line(u32)
  // At the front of this pool's line, ahead of a woken alert whose bounds then start afresh.
  | cutting_in(u32)
  // Wherever `Pools.admit` puts it, as it would a plain trigger with these members and this base.
  | shared
  // In a new pool, which `Pools.admit` won't offer to others.
  | apart

// Either the one alert is placed, or all of its quota's alerts move to another line together.
type Decision = place(Placing) | move_all

// Decides where one more of a quota's alerts is to wait, for this level.
inline fn Quota.decide<K: Key + Copy + Owned, Payload: Owned>(
  self,
  engine: Engine<K, Payload>,
  level: Int,
) -> Decision {
  proved require engine.is_sound()
  claim terminates
  claim never panics

  pool = @line(engine) else return :place(@first_placing())
  woken = engine.interrupted_by(pool, level) else return :place(:in_line(pool))
  if @alerts.has(woken) { :place(:cutting_in(pool)) } else { :move_all }
}

// Returns the pool where a quota's alerts wait, unless it has been closed or used for others.
inline fn Quota.line<K: Key + Copy + Owned, Payload: Owned>(
  self,
  engine: Engine<K, Payload>,
) -> u32? {
  pool = try @pool
  if engine.pools.is_on(pool, @members.watches, @base) { pool } else { none }
}

// Where the first alert goes, of a quota that has no line.
fn Quota.first_placing(self) -> Placing {
  if @alerts.size <= most_alerts_to_share { :shared } else { :apart }
}

// Sets a silent alert waiting if its quota's usage is below its level, and returns whether it was.
fn Book.wait_if_short<K: Key + Copy + Owned, Payload: Owned + Copy>(
  edit self,
  edit engine: Engine<K, Payload>,
  number: Int,
  edit rounds: Int,
) -> Bool {
  proved require engine.is_sound() and engine.is_at_rest() and @is_sound(engine)
  proved require @is_lined_up(engine) and @alerts.has(number) and engine.terms(number) is none
  proved require every other: Int {
    if other != number and @alerts.has(other) {
      identical(engine.terms(other), @terms(engine.totals(), other))
    }
  }

  spec own = (old @alerts)[number].quota
  claim terminates
  claim never panics except [narrow, tally]
  claim engine.is_sound() and engine.is_at_rest() and engine.only_changes_terms(old engine, number)
  claim engine.has_charged(old engine, 0, rounds - old rounds)
  claim engine.only_restarts_alerts(old engine, old self, own)
  claim identical(engine.terms(number), @terms(engine.totals(), number))
  claim @only_moves_line(old self, own) and @is_lined_up(engine)
  claim result == (engine.terms(number) is not none)

  alert = @alerts[number]
  quota = @quotas[alert.quota]
  usage = quota.usage(engine)
  if usage >= alert.level { return false }

  proof stand_in_one_line(self, engine)
  match quota.decide(engine, alert.level) {
    :place(placing) => {
      pool = engine.set_waiting(
        number,
        quota.members,
        quota.base,
        usage,
        alert.level,
        alert.payload,
        placing,
        edit rounds,
      )
      @quotas[alert.quota].pool = pool
    }
    :move_all => @move_alerts(edit engine, alert.quota, usage, edit rounds)
  }

  true
}

// Takes a quota's alerts out of their line, and finds one afresh for those that are above its
// usage.
fn Book.move_alerts<K: Key + Copy + Owned, Payload: Owned + Copy>(
  edit self,
  edit engine: Engine<K, Payload>,
  number: Int,
  usage: i128,
  edit rounds: Int,
) {
  proved require engine.is_sound() and engine.is_at_rest() and @is_sound(engine)
  proved require every each: Int { @is_alert_on(each, number) or @is_in_its_line(each, engine) }
  proved require @quotas.get(number) is some(open) and usage == open.used(engine.totals())

  claim terminates
  claim never panics except [narrow, tally]
  claim engine.is_sound() and engine.is_at_rest()
  claim engine.only_changes_alerts(old engine, self, number)
  claim @only_moves_line(old self, number) and @is_lined_up(engine)
  claim engine.has_charged(old engine, 0, rounds - old rounds)
  claim engine.only_restarts_alerts(old engine, old self, number)
  claim every each: Int {
    if @is_alert_on(each, number) { identical(engine.terms(each), @terms(engine.totals(), each)) }
  }

  quota = @quotas[number]
  engine.withdraw_all(quota.alerts.keys())
  spec withdrawn = engine
  alerts = @lowest_first(quota.alerts)
  var pool: u32? = none
  for done, each in alerts {
    invariant engine.is_sound()
      and engine.is_at_rest()
      and identical(engine.totals(), (old engine).totals())

    // Each first round is counted.
    invariant engine.has_charged(old engine, 0, rounds - old rounds)

    // The lowest goes first, so none cuts a neighbor's round short.
    invariant engine.only_restarts_alerts(old engine, self, number)
    invariant every other: Int {
      if not @is_alert_on(other, number) {
        identical(engine.watched_by(other), (old engine).watched_by(other))
      } else if engine.terms(other) is not none {
        pool is some(id) and engine.watched_by(other).is_in(id, quota.members, quota.base)
      }
    }

    invariant if pool is some(id) {
      engine.has_pool_on(id, quota.members, quota.base)
        and every i in done..alerts.size { engine.waits_for_no_more(id, @alerts[alerts[i]].level) }
    }

    invariant every other: Int {
      identical(
        engine.terms(other),
        if alerts[..done].has(other) {
          @terms((old engine).totals(), other)
        } else {
          withdrawn.terms(other)
        },
      )
    }

    // Each is listed once, so this one is still silent.
    prove @is_alert_on(each, number) and not alerts[..done].has(each)
    prove engine.terms(each) is none
    alert = @alerts[each]
    if usage < alert.level {
      placing = if pool is some(id) { Placing.in_line(id) } else { quota.first_placing() }
      pool = engine.set_waiting(
        each,
        quota.members,
        quota.base,
        usage,
        alert.level,
        alert.payload,
        placing,
        edit rounds,
      )
    }
  }

  @quotas[number].pool = pool
}

// If alerts are set waiting in this order, the others line up behind the first.
fn Book.lowest_first(self, alerts: Set<Int>) -> List<Int> {
  proved require every each: Int {
    if alerts.has(each) { @alerts.has(each) }
  }

  claim terminates
  claim never panics
  claim is_permutation(result, alerts.keys())
  claim (every each in result { alerts.has(each) }) and result.all_distinct(each => each)
  claim every j in 0..result.size {
    every i in 0..j { @alerts[result[i]].level <= @alerts[result[j]].level }
  }

  var numbers = alerts.keys()
  numbers.sort_by_int(each => @alerts[each].level)
  numbers
}
