// Times batches of a million increments, and checks what they return.
import thresholds { FiredAt, Increment, Monitor, QuotaId }
import ./checks { check }

type Usage = Monitor<Int, Int>

const million = 1_000_000

fn report(what: Str, start: MonotonicTime) {
  Console.print("{what}: {(Clock.monotonic() - start).ms()} ms")
}

// A thousand teams of ten accounts, which are each given 1 in turn. An alert's payload is its
// level.
fn teams() {
  var monitor = Usage.new(), quotas = List<QuotaId>(), due = List<FiredAt<Int>>()
  for team in 0..1000 {
    quota = monitor.open_quota(List.filled_by(10, n => 10 * team + n))
    quotas.push(quota)
    for (level, first) in [(500, 490_009), (800, 790_009), (1000, 990_009)] {
      :waiting(id) = monitor.add_alert(quota, level, level) else panic("it fired at once")
      due.push(FiredAt { id, payload: level, position: first + 10 * team })
    }
  }

  due.sort_by_int(each => each.position)
  batch = List.filled_by(million, position => Increment { key: position % 10_000, amount: 1 })
  var one_by_one = copy monitor, start = Clock.monotonic()
  for increment in batch { _ = one_by_one.add(increment.key, increment.amount) }
  report("teams, one increment at a time", start)

  start = Clock.monotonic()
  outcome = monitor.add_batch(batch)
  report("teams, in one batch", start)
  check("fired", outcome == :accepted(due))
  check("work", monitor.wakes <= one_by_one.wakes and monitor.rounds <= one_by_one.rounds)
  for quota in quotas { check("usage", monitor.usage(quota) == 1000) }
}

// Every other record is bad, and each of the rest fires a trigger. This would never finish if a
// call paid for the records that it doesn't try.
fn many_bad_records() {
  var monitor = Usage.new(), refusals = 0
  for threshold in 1..=million / 2 { _ = monitor.watch([0, 1], threshold, threshold) }
  batch =
    List.filled_by(million, n => Increment { key: 0, amount: if n % 2 == 0 { 1 } else { -1 } })
  start = Clock.monotonic()
  var rest = batch[..]
  while monitor.add_batch(rest) is :refused(fired, reason, position) {
    refusals += 1
    check("refusal", reason == :negative_amount and position == 1)
    check("fired", fired is [only] and only.payload == refusals and only.position == 0)
    rest = rest[position + 1..]
  }

  report("half a million bad records", start)
  check("refusals", refusals == million / 2 and monitor.value(0) == million / 2)
}

fn main() {
  teams()
  many_bad_records()
}
