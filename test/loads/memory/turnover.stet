// Quotas that each have one busy day, and stay open. test/memory.sh measures what they keep.
import random
import thresholds { Monitor, TriggerId }

// This is well clear of the sizes at which the roster or a map doubles.
const crowd = 1100

// Each day's quota gets a crowd of members and a crowd of alerts, and random calls are made on it.
// Then all but a few of each go, in a random order. Returns how many quotas are open.
pub fn play(days: Int, seed: Int) -> Int {
  var monitor = Monitor<Int, Int>.new(), rng = random.new(u64(seed))
  var keys = List.filled_by(crowd, key => key)
  for day in 1..=days {
    // The day's own counter is the only one that grows, so it wakes no earlier quota.
    own = -day
    quota = monitor.open_quota(List.filled(1 + rng.below(crowd), own))
    var ids = List<TriggerId>()
    for _ in 0..crowd {
      match monitor.add_alert(quota, 1 + rng.below(crowd), 0) {
        :waiting(id) => ids.push(id)
        :fired(fired) => ids.push(fired.id)
      }
    }

    monitor.join(quota, keys)
    for _ in 0..20 {
      match rng.below(5) {
        0 => _ = monitor.renew(quota)
        1 => monitor.leave(quota, keys[..rng.below(crowd)])
        2 => monitor.join(quota, keys[rng.below(crowd)..])
        3 => _ = monitor.set_level(ids[rng.below(crowd)], 1 + rng.below(crowd))
        else => _ = monitor.add(own, rng.below(crowd / 2))
      }
    }

    rng.shuffle(edit ids)
    rng.shuffle(edit keys)
    members_go_first = rng.chance(0.5)
    if members_go_first { monitor.leave(quota, keys[rng.below(3)..]) }
    for id in ids[rng.below(3)..] { _ = monitor.cancel(id) }
    if not members_go_first { monitor.leave(quota, keys[rng.below(3)..]) }
    if rng.chance(0.5) { _ = monitor.renew(quota) }
  }

  days
}
