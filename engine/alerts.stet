// The engine's steps for an alert, which waits many times under one number. placing.stet decides
// where.

part of thresholds

// Adds a silent alert, and returns its number.
fn Engine.add_silent(edit self) -> Int {
  proved require @is_sound()
  claim terminates
  claim never panics except [narrow, tally]
  claim @is_sound() and @has_terms_of(old self) and @terms(result) is none
  claim @roster.size == old @roster.size
  claim old @roster.next_number <= result < @roster.next_number
  claim not (old @roster.alert_numbers).has(result)
  claim identical(@roster.alert_numbers, (old @roster.alert_numbers).with_key(result))

  @roster.add_silent()
}

// Gives up a silent alert's number.
fn Engine.remove_silent(edit self, number: Int) {
  proved require @is_sound() and @roster.is_silent(number)
  claim never panics
  claim @is_sound() and @has_terms_of(old self) and @roster.size == old @roster.size
  claim identical(@roster.alert_numbers, (old @roster.alert_numbers).without(number))

  @roster.remove_silent(number)
  proof silent_alerts_keep_sound(old self, self)
}

// Sets a silent alert waiting for a level that its quota hasn't reached, and returns its pool. It
// doesn't visit the members if it's placed in a pool behind the first in line.
//
// It counts a first round for the alert, and another for one that it starts afresh.
inline fn Engine.set_waiting(
  edit self,
  number: Int,
  members: Members<K>,
  base: Base,
  usage: i128,
  level: Int,
  take payload: Payload,
  placing: Placing,
  edit rounds: Int,
) -> u32 {
  proved require @is_sound() and @is_at_rest() and @roster.is_silent(number)
  proved require members.are_in(@totals()) and usage == @totals().sum(members.keys.list) - base
  proved require 0 <= usage < level
  proved require match placing {
    :in_line(id) => @has_pool_on(id, members, base) and @interrupted(id, level) is none
    :cutting_in(id) => @has_pool_on(id, members, base) and @interrupted(id, level) is not none
    :shared | :apart => true
  }

  // This trigger's bounds start afresh too.
  spec interrupted = if placing is :cutting_in(id) {
    (old self).interrupted(id, level)
  } else {
    none
  }

  claim terminates
  claim never panics except [narrow, tally]
  claim @is_sound() and @is_at_rest() and @has_pool_on(result, members, base)
  claim @waits_for_no_more(result, level)
    and if placing is :in_line(id) | :cutting_in(id) { result == id }
  claim @watched_by(number).is_in(result, members, base) and @watches_others_as(old self, number)
  claim @only_changes_terms(old self, number)
  claim @has_charged(old self, 0, 1 + Int(interrupted is not none))
  claim @has_charged(old self, 0, rounds - old rounds)
  claim every other: Int {
    other == number or interrupted == other or @ledger.get(other) == (old @ledger).get(other)
  }

  claim identical(
    @terms(number),
    some(Terms { keys: members.keys.list, threshold: base + level, payload: old payload }),
  )
  claim @roster.size == old @roster.size + 1

  proof look_at_members(@counters, members)
  pool = match placing {
    :in_line(id) | :cutting_in(id) => {
      if level < @pools.at(id).threshold { @pools.begin_round(edit @counters, id, level, usage) }
      id
    }
    :shared => @pools.admit(edit @counters, members.watches, level, base) else never
    :apart => @pools.open(edit @counters, members.watches, base, level, usage)
  }

  var line = @pools.at(pool).line
  @roster.resume(edit line, number, pool, level, payload)
  spec watched = Watched {
    keys: members.keys.list,
    positions: positions_of(members.watches),
    base,
    pool,
  }

  @finish_joining(pool, line, number, proof_only(watched), proof_only(old self))
  tally(edit rounds, if placing is :cutting_in(_) { 2 } else { 1 })
  pool
}

// Returns the number of the first in a pool's line, if a newcomer at this level would cut short a
// round in which it has been woken.
fn Engine.interrupted_by(self, pool: u32, level: Int) -> Int? {
  proved require @is_sound() and @pools.get(pool) is not none
  claim never panics
  claim result == @interrupted(pool, level)

  proof look_at(self, :pool(pool))
  open = @pools.at(pool)
  if open.is_woken and level < open.threshold { @roster.number(open.line) } else { none }
}

// Takes an alert out of its line, and returns whether it was waiting.
fn Engine.withdraw(edit self, number: Int) -> Bool {
  proved require @is_sound() and @is_at_rest()
  claim terminates
  claim never panics
  claim @is_sound() and @is_at_rest() and identical(@ledger, old @ledger)
  claim @only_changes_terms(old self, number) and @terms(number) is none
  claim result == ((old self).terms(number) is not none)
  claim @roster.size == old @roster.size - Int(result)

  link = @roster.find(number) else return false
  _ = @cancel(link)
  true
}

// Takes these alerts out of their lines.
fn Engine.withdraw_all(edit self, numbers: [Int]) {
  proved require @is_sound() and @is_at_rest()
  claim terminates
  claim never panics
  claim @is_sound() and @is_at_rest() and identical(@ledger, old @ledger)
  claim @only_withdraws(old self, numbers) and every number in numbers { @terms(number) is none }

  // The first in a line goes last, or it would hand over to the others, at a visit to each counter.
  var leaders = List<Int>()
  for done, each in numbers {
    // No other trigger is disturbed, and those that are put off are among these alerts.
    invariant @is_sound() and @is_at_rest() and @only_withdraws(old self, numbers)
    invariant every number in leaders { numbers.has(number) }
    invariant every number in numbers[..done] { leaders.has(number) or @terms(number) is none }

    if @leads_a_pool(each) { leaders.push(each) } else { _ = @withdraw(each) }
  }

  for done, each in leaders {
    invariant every number in numbers { leaders[done..].has(number) or @terms(number) is none }

    _ = @withdraw(each)
  }
}

fn Engine.leads_a_pool(self, number: Int) -> Bool {
  proved require @is_sound()
  claim never panics

  link = @roster.find(number) else return false
  @roster.owner(link) is :pool(pool) and @pools.at(pool).line == link
}
