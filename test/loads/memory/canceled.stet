// Quotas that stay open after their alerts have gone. test/memory.sh measures the memory that they
// take.
import thresholds { Monitor, TriggerId }
import /bench/checks { check }

const alerts = 20_000

// Each day opens a quota, and cancels all of its alerts but the last `kept`, which is 0 or 1.
// Returns how many are left.
pub fn play(days: Int, kept: Int) -> Int {
  var monitor = Monitor<Int, Int>.new()
  for day in 0..days {
    quota = monitor.open_quota([day])
    var ids = List<TriggerId>()
    for level in 1..=alerts {
      if monitor.add_alert(quota, level, day) is :waiting(id) { ids.push(id) }
    }

    for id in ids[..alerts - kept] { _ = monitor.cancel(id) }
  }

  waiting = monitor.waiting_count()
  check("what fired at the canceled levels", monitor.add(0, alerts - 1).is_empty())
  fired = monitor.add(0, 1).map(each => each.payload)
  check("what fired at the highest level", fired == List.filled(kept, 0))
  waiting
}
