// Quotas that stay open after their alerts have gone. test/memory.sh measures the memory that they
// take.
import thresholds { Monitor, TriggerId }

const alerts = 20_000

data Wrong { what: Text }

// Each day opens a quota, and cancels all of its alerts but the last `kept`, which is 0 or 1.
// Returns how many are left.
pub fn play(days: Int, kept: Int) -> Int {
  var monitor = Monitor<Int, Int>.new()
  for day in 0..days {
    quota = monitor.open_quota([day])
    var ids = List<TriggerId>()
    for level in 1..=alerts {
      if monitor.add_alert(quota, level, day) is :waiting(id) { ids.push(id) }
    }

    for id in ids[..alerts - kept] { _ = monitor.cancel(id) }
  }

  waiting = monitor.waiting_count()
  if not monitor.add(0, alerts - 1).is_empty() { fail Wrong { what: "a canceled alert fired" } }
  fired = monitor.add(0, 1).map(each => each.payload)
  if fired != List.filled(kept, 0) { fail Wrong { what: "what fired at the highest level" } }
  waiting
}
