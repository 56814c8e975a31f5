// One trigger's dealings with its counters.

part proofs/trigger

import ./round { Count, Round, Slack }
import ./wakeups { Queue, Ticket, Wakeup }

pub data Counter { value: Count = 0, wakeups: Queue = Queue.new() }

// No counter is ever removed, so each keeps its position.
pub type Counters<K: Key> = Map<K, Counter>

// One of a trigger's counters, by its position, and the trigger's wake-up there.
pub data Watch { counter: Size, ticket: Ticket }

pub type Trigger {
  pub readonly threshold: Int,
  pub readonly watches: List<Watch>,
  pub readonly round: Round,
  // What the sum lacked when this round began.
  pub readonly opening_slack: ProofOnly<Int>,
}

pub type Outcome = renewed | new_round | reached

// Begins the first round on the counters at these positions, which are in increasing order. Their
// wake-ups will carry `number`. Returns none if their sum has already reached the threshold.
pub fn Trigger.arm<K: Key>(
  edit counters: Counters<K>,
  number: Int,
  positions: [Size],
  threshold: Int,
) -> Trigger? {
  proved require every position in positions { position < counters.size }
  proved require is_increasing(positions) and has_no_wakeups(counters, number)
  spec lacking = threshold - sum_at(old counters, positions)
  claim (result is none) == (lacking <= 0)
  claim only_changes(old counters, counters, number)
  claim if result is some(trigger) {
    trigger.is_armed(counters, number)
      and trigger.threshold == threshold
      and trigger.positions() == positions
      and trigger.opening_slack == lacking
      and (positions.is_empty() or trigger.round.renewals_left() < 2 * positions.size)
  } else {
    has_no_wakeups(counters, number)
  }

  var watches = positions.map(counter => Watch { counter, ticket: 0 })
  prove watches.map(watch => watch.counter) == positions
  slack = try slack_of(counters, watches, threshold)
  round = Round.start(slack, watches.size)
  for done, edit watch in watches {
    invariant watches.size == positions.size
      and every i, each in watches { each.counter == positions[i] }
    invariant only_changes(old counters, counters, number)
    invariant every each in watches[..done] { has_fresh_share(counters, each, number, round.share) }
    invariant every other: Watch {
      if belongs_to(counters, other, number) { watches[..done].has(other) }
    }

    edit counter = counters.value_at(watch.counter)
    watch.ticket = counter.wakeups.add(counter.value + round.share, number)
  }

  prove watches.map(watch => watch.counter) == positions
  proof same_sum(old counters, counters, positions)
  proof fresh_points(counters, watches, number, round.share)
  Trigger { threshold, watches, round, opening_slack: proof_only(slack) }
}

// Hears from the counter at `position`, which has passed this wake-up. Unless the threshold has
// been reached, the wake-up is moved to the counter's value or beyond.
pub fn Trigger.wake<K: Key>(
  edit self,
  edit counters: Counters<K>,
  position: Size,
  wakeup: Wakeup,
) -> Outcome {
  spec number = wakeup.trigger
  spec woken = Watch { counter: position, ticket: wakeup.ticket }
  spec lacking = old @threshold - sum_at(old counters, (old self).positions())
  proved require @is_armed(counters, number)
  proved require wakeup_at(counters, woken) == wakeup and is_due(counters, woken)
  claim @is_armed(counters, number) and only_changes(old counters, counters, number)
  claim @threshold == old @threshold and @watches == old @watches
  claim if result is :reached { lacking <= 0 } else { not is_due(counters, woken) }

  // Renewals run out, and each new round has less than half of the last one's slack.
  claim if result is :renewed {
    @opening_slack == old @opening_slack
      and 0 <= @round.renewals_left() < (old @round).renewals_left()
  }

  claim if result is :new_round {
    @opening_slack == lacking
      and 0 < 2 * lacking < old @opening_slack
      and @round.renewals_left() < 2 * @watches.size
  }

  prove @watches.has(woken)
  spec index = @watches.find(woken) else 0
  spec before = counters
  edit counter = counters.value_at(position)
  if @round.renew(counter.value - wakeup.point) {
    counter.wakeups.move(wakeup.ticket, counter.value + @round.share)
    prove every i, watch in @watches {
      i == index or wakeup_at(counters, watch) == wakeup_at(before, watch)
    }

    proof sum_differs_at(
      @watches,
      index,
      watch => point_at(before, watch),
      watch => point_at(counters, watch),
    )
    return :renewed
  }

  proof unused_shares(counters, @watches, index, @round.share)
  slack = @slack(counters) else return :reached
  @opening_slack = proof_only(slack)
  @round = Round.start(slack, @watches.size)
  share_out(edit counters, @watches, @round.share, proof_only(number))
  proof same_sum(before, counters, @positions())
  proof fresh_points(counters, @watches, number, @round.share)
  :new_round
}

// Takes the trigger's wake-ups off its counters.
pub fn Trigger.disarm<K: Key>(self, edit counters: Counters<K>, number: ProofOnly<Int>) {
  proved require @is_armed(counters, number)
  claim only_changes(old counters, counters, number) and has_no_wakeups(counters, number)

  for done, watch in @watches {
    invariant only_changes(old counters, counters, number)
    invariant every other: Watch {
      belongs_to(counters, other, number) == @watches[done..].has(other)
    }

    counters.value_at(watch.counter).wakeups.remove(watch.ticket)
  }
}

// Returns what the trigger's sum lacks, or none if it has reached the threshold.
pub fn Trigger.slack<K: Key>(self, counters: Counters<K>) -> Slack? {
  proved require every watch in @watches { watch.counter < counters.size }
  spec lacking = @threshold - sum_at(counters, @positions())
  claim if result is some(slack) { slack == lacking } else { lacking <= 0 }

  slack_of(counters, @watches, @threshold)
}

// This counts down from the threshold, since the sum itself may not fit in an Int.
fn slack_of<K: Key>(counters: Counters<K>, watches: [Watch], threshold: Int) -> Slack? {
  proved require every watch in watches { watch.counter < counters.size }
  spec lacking = threshold - watches.sum(watch => value_at(counters, watch.counter))
  claim if result is some(slack) { slack == lacking } else { lacking <= 0 }

  var slack = try Slack.of(threshold)
  for watch in watches {
    slack = try Slack.of(slack - counters.value_at(watch.counter).value)
  }

  slack
}

fn share_out<K: Key>(
  edit counters: Counters<K>,
  watches: [Watch],
  share: Count,
  number: ProofOnly<Int>,
) {
  proved require owns(counters, watches, number)
  proved require sum_at(counters, watches.map(watch => watch.counter)) + share <= Int.max_value()
  claim owns(counters, watches, number) and only_changes(old counters, counters, number)
  claim every watch in watches { has_fresh_share(counters, watch, number, share) }

  for done, watch in watches {
    invariant owns(counters, watches, number) and only_changes(old counters, counters, number)
    invariant every each in watches[..done] { has_fresh_share(counters, each, number, share) }

    edit counter = counters.value_at(watch.counter)
    counter.wakeups.move(watch.ticket, counter.value + share)
  }
}

// The claims above are written in terms of these definitions.

pub spec fn Trigger.positions(self) -> [Size] { @watches.map(watch => watch.counter) }

// The trigger has a wake-up on each of its counters, and can't be due until one of those is.
pub spec fn Trigger.is_armed<K: Key>(self, counters: Counters<K>, number: Int) -> Bool {
  owns(counters, @watches, number)
    and @watches.sum(watch => point_at(counters, watch)) + @round.reserve == @threshold - 1
    and (every watch in @watches {
      0 <= point_at(counters, watch) <= value_at(counters, watch.counter) + @round.share
    })
    and if @watches.size == 1 {
      @round.reserve == 0
    } else {
      2 * @watches.size * @round.share < @opening_slack
    }
}

// These are all of the wake-ups that carry this number, and no two are on the same counter.
pub spec fn owns<K: Key>(counters: Counters<K>, watches: [Watch], number: Int) -> Bool {
  (every j in 0..watches.size {
    every i in 0..j { watches[i].counter < watches[j].counter }
  })
    and (every watch in watches { belongs_to(counters, watch, number) })
    and every watch: Watch {
      if belongs_to(counters, watch, number) { watches.has(watch) }
    }
}

pub spec fn is_increasing(positions: [Size]) -> Bool {
  every j in 0..positions.size {
    every i in 0..j { positions[i] < positions[j] }
  }
}

pub spec fn value_at<K: Key>(counters: Counters<K>, position: Int) -> Int {
  claim result >= 0

  if 0 <= position < counters.size { counters.entry_list()[position].value.value } else { 0 }
}

pub spec fn sum_at<K: Key>(counters: Counters<K>, positions: [Size]) -> Int {
  positions.sum(position => value_at(counters, position))
}

pub spec fn wakeup_at<K: Key>(counters: Counters<K>, watch: Watch) -> Wakeup? {
  if watch.counter < counters.size {
    counters.entry_list()[watch.counter].value.wakeups.get(watch.ticket)
  } else {
    none
  }
}

pub spec fn point_at<K: Key>(counters: Counters<K>, watch: Watch) -> Int {
  if wakeup_at(counters, watch) is some(wakeup) { wakeup.point } else { 0 }
}

pub spec fn belongs_to<K: Key>(counters: Counters<K>, watch: Watch, number: Int) -> Bool {
  wakeup_at(counters, watch) is some(wakeup) and wakeup.trigger == number
}

pub spec fn has_no_wakeups<K: Key>(counters: Counters<K>, number: Int) -> Bool {
  every watch: Watch { not belongs_to(counters, watch, number) }
}

pub spec fn is_due<K: Key>(counters: Counters<K>, watch: Watch) -> Bool {
  wakeup_at(counters, watch) is some(wakeup) and wakeup.point < value_at(counters, watch.counter)
}

spec fn has_fresh_share<K: Key>(
  counters: Counters<K>,
  watch: Watch,
  number: Int,
  share: Int,
) -> Bool {
  belongs_to(counters, watch, number)
    and point_at(counters, watch) == value_at(counters, watch.counter) + share
}

pub spec fn have_same_values<K: Key>(before: Counters<K>, after: Counters<K>) -> Bool {
  after.size == before.size and every at in 0..before.size {
    after.entry_list()[at].key == before.entry_list()[at].key
      and value_at(after, at) == value_at(before, at)
  }
}

// Only the wake-ups that carry this number have changed, and that has made none of them due.
pub spec fn only_changes<K: Key>(before: Counters<K>, after: Counters<K>, number: Int) -> Bool {
  have_same_values(before, after) and every watch: Watch {
    wakeup_at(after, watch) == wakeup_at(before, watch)
      or ((wakeup_at(before, watch) is none or belongs_to(before, watch, number))
        and (wakeup_at(after, watch) is none or belongs_to(after, watch, number))
        and not is_due(after, watch))
  }
}

pub spec fn nothing_is_due<K: Key>(counters: Counters<K>) -> Bool {
  every watch: Watch { not is_due(counters, watch) }
}

// Counters may have grown or been added, but their wake-ups are as they were.
pub spec fn only_grows<K: Key>(before: Counters<K>, after: Counters<K>) -> Bool {
  after.size >= before.size
    and (every at in 0..before.size {
      after.entry_list()[at].key == before.entry_list()[at].key
        and value_at(before, at) <= value_at(after, at)
    })
    and every watch: Watch { wakeup_at(after, watch) == wakeup_at(before, watch) }
}
