// What a quota costs depends on its members and its alerts, and not on how their levels came about.
import random
import thresholds { Monitor, QuotaId, TriggerId }
import ./memory { bytes_held }

const members = 100

// The most bytes that each counter may keep, each member of a quota or key of a plain trigger, and
// each alert.
const counter_bytes = 200
const member_bytes = 50
const alert_bytes = 300

// How each level that's set compares with those before it.
type Trend = rising | falling | tied | at_random

fn Trend.level(self, step: Int, edit rng: random.Rng) -> Int {
  match self {
    :rising => 100_000 + 100 * step
    :falling => 100_000 - 100 * step
    :tied => 100_000 - 100 * (step - step % 10)
    :at_random => 1 + rng.below(100_000)
  }
}

// The quotas have the same members, and a plain trigger on those may come and go among them.
test "in any series of calls, a quota is woken as one and holds each member once" (seed: u16) {
  trend = each(Trend.all)
  quota_count = each(1, 3)
  has_visitor = each(false, true)
  keys = List.filled_by(members, key => key)
  var monitor = Monitor<Int, Int>.new(), rng = random.new(seed)
  quotas = List.filled_by(quota_count, _ => monitor.open_quota(keys))
  watchers = quota_count + Int(has_visitor)
  var alerts = List<TriggerId>(), visitor: TriggerId? = none, most_alerts = 0
  for step in 0..200 {
    quota = quotas[rng.below(quota_count)]
    level = trend.level(step, edit rng)
    match rng.below(100) {
      0 => _ = monitor.renew(quota)
      1 => monitor.leave(quota, [rng.below(members)])
      2 => monitor.join(quota, keys)
      3..=10 if not alerts.is_empty() => _ = monitor.cancel(alerts.remove(rng.below(alerts.size)))
      11..=30 if not alerts.is_empty() =>
        _ = monitor.set_level(alerts[rng.below(alerts.size)], level)
      31..=50 if has_visitor => {
        if visitor is some(id) { _ = monitor.cancel(id) }
        if monitor.watch(keys, level, 0) is :waiting(id) { visitor = id }
      }
      else => alerts.push(register(edit monitor, quota, level))
    }

    most_alerts = max(most_alerts, alerts.size)

    // Many of these are more than a share.
    wakes = monitor.wakes
    _ = monitor.add(rng.below(members), rng.below(800))
    expect monitor.wakes - wakes <= watchers
  }

  expect bytes_held(monitor)
    <= (counter_bytes + member_bytes * watchers) * members + alert_bytes * most_alerts
}

fn register(edit monitor: Monitor<Int, Int>, quota: QuotaId, level: Int) -> TriggerId {
  match monitor.add_alert(quota, level, 0) {
    :waiting(id) => id
    :fired(fired) => fired.id
  }
}
