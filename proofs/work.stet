// Why each trigger stays within its own bounds on rounds and wakes, even if it shares a pool.
//
// A pool's wakes and rounds are charged to the first in its line. Once that one has been woken in a
// round, it stays first until it has gone, or a lower alert of its own quota starts it afresh. So
// any other has had no wake in its latest round, and may begin that round again for free when its
// turn comes.

part of thresholds

spec fn Engine.is_accounted_for(self) -> Bool {
  opaque
  @ledger_is_sound() and every link: Link { @keeps_to_its_history(link) }
}

spec fn Engine.ledger_is_sound(self) -> Bool {
  @ledger.is_within_bounds() and @ledger.histories.size <= @roster.next_number
}

// The trigger's history is its own, and its latest round has room for the wakes that may yet come.
spec fn Engine.keeps_to_its_history(self, link: Link) -> Bool {
  trigger = @roster.get(link) else return true
  history = @ledger.get(trigger.number)
  round = history.latest()
  history.counters == @watched_by(trigger.number).positions.size
    and history.threshold == trigger.threshold
    and round.slack >= max(trigger.threshold - @sum_for(trigger), 1)
    and if trigger.owner is :pool(id) and @pools.get(id) is some(pool) and pool.line == link {
      pool.opening_slack <= round.slack
        and (pool.is_woken or round.wakes == 0)
        and (pool.watches.is_empty()
          or round.wakes + pool.round.shares_left() < 2 * pool.watches.size)
    } else {
      round.wakes == 0
    }
}

spec fn Engine.has_charged(self, before: Engine<K, Payload>, wakes: Int, rounds: Int) -> Bool {
  @ledger.wakes() == before.ledger.wakes() + wakes
    and @ledger.rounds() == before.ledger.rounds() + rounds
}

// The trigger that has been woken in its round, and that a newcomer would be placed ahead of.
spec fn Engine.interrupted(self, id: u32, level: Int) -> Int? {
  pool = @pools.get(id) else return none
  if pool.is_woken and level < pool.threshold { @roster.get(pool.line)?.number } else { none }
}

// This owner's triggers keep to their histories, and the other triggers' histories haven't changed.
spec fn Engine.only_charges(self, before: Engine<K, Payload>, owner: Owner) -> Bool {
  @ledger_is_sound() and every link: Link {
    if @roster.get(link) is some(trigger) and trigger.owner != owner {
      @ledger.get(trigger.number) == before.ledger.get(trigger.number)
    } else {
      @keeps_to_its_history(link)
    }
  }
}

proof fn look_at_histories<K: Key + Copy + Owned, Payload: Owned>(
  engine: Engine<K, Payload>,
  owner: Owner,
) {
  require engine.is_sound()
  claim engine.ledger_is_sound()
  claim every link: Link {
    if engine.roster.get(link) is some(trigger) and trigger.owner == owner {
      engine.keeps_to_its_history(link) and engine.has_its_counters(trigger) and trigger.number > 0
    }
  }
}

proof fn growth_keeps_accounts<K: Key + Copy + Owned, Payload: Owned>(
  before: Engine<K, Payload>,
  after: Engine<K, Payload>,
) {
  require before.is_accounted_for(), identical(after, Engine { ..before, counters: after.counters })
  require after.totals().grew_from(before.totals())
  claim after.is_accounted_for()
}

proof fn change_keeps_accounts<K: Key + Copy + Owned, Payload: Owned>(
  before: Engine<K, Payload>,
  after: Engine<K, Payload>,
  owner: Owner,
) {
  require before.is_accounted_for(),
    after.only_charges(before, owner),
    identical(after.totals(), before.totals())
  require every id: u32 {
    owner == :pool(id) or identical(after.pools.get(id), before.pools.get(id))
  }

  require every link: Link {
    if after.roster.get(link) is some(trigger) and trigger.owner != owner {
      identical(after.roster.get(link), before.roster.get(link))
        and identical(after.watched_by(trigger.number), before.watched_by(trigger.number))
    }
  }

  claim after.is_accounted_for()
}
