// Increments that wake nobody, beside a crowd of waiting triggers. test/quiet.sh counts their work.
import thresholds { Monitor }

// The crowd waits on counter 0, in its own line, in one pool, in a pool for each trigger, or as an
// alert on each of many quotas. In the last case the increments go to counters that are new.
pub type Crowd = own_line | one_pool | many_pools | many_quotas | elsewhere

const most_triggers = 3000

// Returns how many triggers were woken, which should be none.
pub fn add_quietly(crowd: Crowd, triggers: Int, increments: Int) -> Int {
  var monitor = Monitor<Int, Int>.new()

  // A Map with few keys is quicker to search, so there are as many counters whatever the crowd's
  // size.
  for key in 0..=most_triggers { _ = monitor.add(key, 0) }

  for n in 1..=triggers {
    keys: List<Int> = match crowd {
      :own_line | :elsewhere => [0]
      :one_pool => [0, 1]
      :many_pools | :many_quotas => [0, n]
    }

    if crowd is :many_quotas {
      quota = monitor.open_quota(keys)
      _ = monitor.add_alert(quota, 1_000_000 + n, n)
    } else {
      _ = monitor.watch(keys, 1_000_000 + n, n)
    }
  }

  for n in 1..=increments {
    _ = monitor.add(if crowd is :elsewhere { -n } else { 0 }, 1)
  }

  monitor.wakes
}
