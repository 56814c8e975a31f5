// The rounds and wakes of each trigger that a monitor has held, which is what rule 5 is about. A
// monitor only counts their totals, so nothing here is built into a program.

// What a trigger's sum lacked when one of its rounds began, and how often it was woken in it.
pub spec data RoundLog { slack: Int, wakes: Int = 0 }

pub spec data History { counters: Int = 0, threshold: Int = 0, rounds: List<RoundLog> = [] }

// Each round begins with less than half of the last one's slack, and has at most two wakes for each
// of the trigger's counters.
pub spec fn History.is_within_bounds(self) -> Bool {
  (every i in 1..@rounds.size { 2 * @rounds[i].slack < @rounds[i - 1].slack })
    and every round in @rounds {
      1 <= round.slack <= @threshold and 0 <= round.wakes <= 2 * @counters
    }
}

pub spec fn History.wakes(self) -> Int { @rounds.sum(round => round.wakes) }

pub spec fn History.latest(self) -> RoundLog { @rounds.last() else RoundLog { slack: 0 } }

// So a trigger with threshold T and k counters has at most log2(T) + 1 rounds, and 2k wakes for
// each.
pub proof fn work_is_logarithmic(history: History) {
  require history.is_within_bounds(), history.rounds.size > 0
  claim 1 << (history.rounds.size - 1) <= history.threshold
  claim history.wakes() <= 2 * history.counters * history.rounds.size

  slack_doubles_back(history, 0)
}

proof fn slack_doubles_back(history: History, round: Int) {
  require history.is_within_bounds(), 0 <= round < history.rounds.size
  claim 1 << (history.rounds.size - 1 - round) <= history.rounds[round].slack
  decreases history.rounds.size - round

  if round + 1 < history.rounds.size { slack_doubles_back(history, round + 1) }
}

// The histories are listed by their triggers' numbers. A number that was skipped has an empty one.
// An alert begins a new history each time that a call starts its bounds afresh, and its earlier
// ones have ended.
pub spec data Ledger { histories: List<History> = [], ended: List<History> = [] }

pub spec fn Ledger.get(self, number: Int) -> History {
  opaque
  @histories.get(number) else History {}
}

pub spec fn Ledger.wakes(self) -> Int {
  opaque
  @histories.sum(history => history.wakes()) + @ended.sum(history => history.wakes())
}

pub spec fn Ledger.rounds(self) -> Int {
  opaque
  @histories.sum(history => history.rounds.size) + @ended.sum(history => history.rounds.size)
}

pub spec fn Ledger.is_within_bounds(self) -> Bool {
  opaque
  (every history in @histories { history.is_within_bounds() })
    and every history in @ended { history.is_within_bounds() }
}

// The ledger once a trigger has been registered, and has begun its first round.
pub spec fn Ledger.with_trigger(
  self,
  number: Int,
  counters: Int,
  threshold: Int,
  slack: Int,
) -> Ledger {
  opaque

  require number >= @histories.size, counters >= 0, 1 <= slack <= threshold
  claim result.only_changes(self, number) and result.histories.size == number + 1
  claim result.wakes() == @wakes() and result.rounds() == @rounds() + 1
  claim result.get(number).counters == counters and result.get(number).threshold == threshold
  claim result.get(number).latest() == RoundLog { slack }

  skipped = range_list(@histories.size, number).map(_ => History {})
  Ledger {
    ..self,
    histories: @histories
      + skipped
      + [History { counters, threshold, rounds: [RoundLog { slack }] }],
  }
}

// The ledger once an alert has been set waiting or interrupted, and has begun a first round again.
pub spec fn Ledger.with_restart(
  self,
  number: Int,
  counters: Int,
  level: Int,
  slack: Int,
) -> Ledger {
  opaque

  require number >= 0, counters >= 0, 1 <= slack <= level
  claim result.only_changes(self, number)
    and result.histories.size == max(@histories.size, number + 1)
  claim result.wakes() == @wakes() and result.rounds() == @rounds() + 1
  claim result.get(number).counters == counters and result.get(number).threshold == level
  claim result.get(number).latest() == RoundLog { slack }

  if number >= @histories.size { return @with_trigger(number, counters, level, slack) }
  history = History { counters, threshold: level, rounds: [RoundLog { slack }] }
  Ledger {
    histories: @histories.with_item_at(number, history),
    ended: @ended + [@histories[number]],
  }
}

// The ledger once a trigger has been woken.
pub spec fn Ledger.with_wake(self, number: Int) -> Ledger {
  opaque

  require @may_wake(number)
  claim result.only_adds_to(self, number)
  claim result.wakes() == @wakes() + 1 and result.rounds() == @rounds()
  claim result.get(number).latest().slack == @get(number).latest().slack
  claim result.get(number).latest().wakes == @get(number).latest().wakes + 1

  history = @get(number)
  latest = RoundLog { ..history.latest(), wakes: history.latest().wakes + 1 }
  rounds = history.rounds.with_item_at(history.rounds.size - 1, latest)
  Ledger { ..self, histories: @histories.with_item_at(number, History { ..history, rounds }) }
}

// The ledger once each of these triggers has been woken.
pub spec fn Ledger.with_wakes(self, numbers: [Int]) -> Ledger {
  opaque

  require numbers.all_distinct(number => number), every number in numbers { @may_wake(number) }
  claim result.histories.size == @histories.size
  claim result.is_within_bounds() or not @is_within_bounds()
  claim result.wakes() == @wakes() + numbers.size and result.rounds() == @rounds()
  claim every other: Int { numbers.has(other) or result.get(other) == @get(other) }
  decreases numbers.size

  last = numbers.last() else return self
  @with_wakes(numbers[..numbers.size - 1]).with_wake(last)
}

// The ledger once a trigger has begun another round.
pub spec fn Ledger.with_round(self, number: Int, slack: Int) -> Ledger {
  opaque

  require 0 < 2 * slack < @get(number).latest().slack
  claim result.only_adds_to(self, number)
  claim result.wakes() == @wakes() and result.rounds() == @rounds() + 1
  claim result.get(number).latest() == RoundLog { slack }

  history = @get(number)
  rounds = history.rounds + [RoundLog { slack }]
  Ledger { ..self, histories: @histories.with_item_at(number, History { ..history, rounds }) }
}

pub spec fn Ledger.may_wake(self, number: Int) -> Bool {
  history = @get(number)
  0 <= number <= Int.max_value()
    and history.latest().slack > 0
    and history.latest().wakes < 2 * history.counters
}

// Only this trigger's history has changed, and it hasn't gone out of bounds.
pub spec fn Ledger.only_changes(self, before: Ledger, number: Int) -> Bool {
  (@is_within_bounds() or not before.is_within_bounds())
    and every other: Int { other == number or @get(other) == before.get(other) }
}

pub spec fn Ledger.only_adds_to(self, before: Ledger, number: Int) -> Bool {
  @only_changes(before, number)
    and @histories.size == before.histories.size
    and @get(number).counters == before.get(number).counters
    and @get(number).threshold == before.get(number).threshold
}
