// One trigger's dealings with its counters.

import ./round { Count, Round, Slack }
import ./wakeups { Queue, Ticket, Wakeup }

pub data Counter { value: Count = 0, wakeups: Queue = Queue.new() }

// No counter is ever removed, so each keeps its position.
pub type Counters<K: Key> = Map<K, Counter>

// One of a trigger's counters, by its position, and the trigger's wake-up there.
pub data Watch { counter: Size, ticket: Ticket }

pub type Trigger {
  pub readonly threshold: Int,
  pub readonly watches: List<Watch>,
  pub readonly round: Round,
}

pub type Outcome = renewed | new_round | reached

// Begins the first round on the counters at these positions, which are in increasing order. Their
// wake-ups will carry `number`. Returns none if their sum has already reached the threshold.
pub fn Trigger.arm<K: Key>(
  edit counters: Counters<K>,
  number: Int,
  positions: [Size],
  threshold: Int,
) -> Trigger? {
  var watches = positions.map(counter => Watch { counter, ticket: 0 })
  slack = try slack_of(counters, watches, threshold)
  round = Round.start(slack, watches.size)
  for edit watch in watches {
    edit counter = counters.value_at(watch.counter)
    watch.ticket = counter.wakeups.add(counter.value + round.share, number)
  }

  Trigger { threshold, watches, round }
}

// Hears from the counter at `position`, which has passed this wake-up. Unless the threshold has
// been reached, the wake-up is moved to the counter's value or beyond.
pub fn Trigger.wake<K: Key>(
  edit self,
  edit counters: Counters<K>,
  position: Size,
  wakeup: Wakeup,
) -> Outcome {
  edit counter = counters.value_at(position)
  if @round.renew(counter.value - wakeup.point) {
    counter.wakeups.move(wakeup.ticket, counter.value + @round.share)

    return :renewed
  }

  slack = @slack(counters) else return :reached
  @round = Round.start(slack, @watches.size)
  share_out(edit counters, @watches, @round.share)
  :new_round
}

// Takes the trigger's wake-ups off its counters.
pub fn Trigger.disarm<K: Key>(self, edit counters: Counters<K>) {
  for watch in @watches {
    counters.value_at(watch.counter).wakeups.remove(watch.ticket)
  }
}

// Returns what the trigger's sum lacks, or none if it has reached the threshold.
pub fn Trigger.slack<K: Key>(self, counters: Counters<K>) -> Slack? {
  slack_of(counters, @watches, @threshold)
}

// This counts down from the threshold, since the sum itself may not fit in an Int.
fn slack_of<K: Key>(counters: Counters<K>, watches: [Watch], threshold: Int) -> Slack? {
  var slack = try Slack.of(threshold)
  for watch in watches {
    slack = try Slack.of(slack - counters.value_at(watch.counter).value)
  }

  slack
}

fn share_out<K: Key>(edit counters: Counters<K>, watches: [Watch], share: Count) {
  for watch in watches {
    edit counter = counters.value_at(watch.counter)
    counter.wakeups.move(watch.ticket, counter.value + share)
  }
}

// The trigger has a wake-up on each of its counters, and can't be reached until one is passed.
pub spec fn Trigger.is_armed<K: Key>(self, counters: Counters<K>, number: Int) -> Bool {
  (every i in 1..@watches.size { @watches[i - 1].counter < @watches[i].counter })
    and (every watch in @watches {
      wakeup_at(counters, watch) is some(wakeup)
        and wakeup.trigger == number
        and 0 <= wakeup.point - counters.value_at(watch.counter).value <= @round.share
    })
    and @watches.sum(watch => wakeup_at(counters, watch)?.point else 0) + @round.reserve
      == @threshold - 1
}

spec fn wakeup_at<K: Key>(counters: Counters<K>, watch: Watch) -> Wakeup? {
  if watch.counter >= counters.size { return none }
  counters.value_at(watch.counter).wakeups.get(watch.ticket)
}
