// Alerts that are given their levels while their quota is in use. test/levels.sh compares the cost
// of each order.
import thresholds { Monitor, QuotaId, TriggerId }
import ./checks { Wrong, check }

type Usage = Monitor<Int, Int>

pub type Order = rising | falling

// Whether each alert is registered at its level, or is lowered to it.
pub type Way = registered | lowered

fn register(edit monitor: Usage, quota: QuotaId, level: Int, name: Int) -> TriggerId {
  :waiting(id) = monitor.add_alert(quota, level, name) else fail Wrong { what: "a new alert" }
  id
}

// Runs a quota with 100 members for each alert. Checks each answer, and returns the wakes.
pub fn run(alerts: Int, order: Order, way: Way) -> Int {
  members = 100 * alerts
  limit = 10_000 * members
  var monitor = Usage.new()
  quota = monitor.open_quota(List.filled_by(members, key => key))
  early = if way is :lowered { alerts } else { 0 }
  ids = List.filled_by(early, i => register(edit monitor, quota, 2 * limit, i))
  for i in 0..alerts {
    level = limit + if order is :rising { 1 + i } else { alerts - i }
    match way {
      :registered => _ = register(edit monitor, quota, level, i)
      :lowered => check("a new level", monitor.set_level(ids[i], level) is none)
    }

    check("an early increment", monitor.add(i, 10_000).is_empty())
  }

  for _ in 0..10 {
    for key in 0..members { check("a small increment", monitor.add(key, 500).is_empty()) }
  }

  check("the usage", monitor.usage(quota) == 5100 * members)
  half = alerts / 2
  fired = monitor.add(0, 4900 * members + half).map(each => each.payload)
  first = if order is :rising { 0 } else { half }
  check("what fired", fired == List.filled_by(half, n => first + n))
  check("the renewal", monitor.renew(quota) == limit + half and monitor.waiting_count() == alerts)
  check("the wakes", monitor.wakes < 10 * members)
  monitor.wakes
}

fn main() {
  for order in Order.all {
    for way in Way.all {
      start = Clock.monotonic()
      wakes = run(1000, order, way)
      Console.print("{order}, {way}: {wakes} wakes, {(Clock.monotonic() - start).ms()} ms")
    }
  }
}
