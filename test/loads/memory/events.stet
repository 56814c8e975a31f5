// A game's daily events. test/memory.sh measures the memory that they take.
import thresholds { Monitor, TriggerId }

// This is well clear of the sizes at which the roster or the map of counters doubles.
const players = 1200

// Each day has a counter of its own, and each player has a trigger on that and their own score. At
// the end of the day those are canceled, apart from the last `kept`. Returns how many are left.
pub fn play(days: Int, kept: Int) -> Int {
  var monitor = Monitor<Int, Int>.new()
  for day in 1..=days {
    var ids = List<TriggerId>()
    for player in 0..players {
      if monitor.watch([-day, player], 1000, player) is :waiting(id) { ids.push(id) }
    }

    for id in ids[..players - kept] { _ = monitor.cancel(id) }
  }

  monitor.waiting_count()
}
