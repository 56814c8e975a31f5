// What the tests of the package's public interface share.
import thresholds { Monitor, QuotaId, TriggerId }

// A monitor whose payloads are the names of its triggers.
pub type Names = Monitor<Text, Text>

pub const largest = Int.max_value()

// Registers a plain trigger that has to be left waiting.
pub fn waiting(edit monitor: Names, keys: [Text], threshold: Int, name: Str) -> TriggerId {
  :waiting(id) = monitor.watch(keys, threshold, name) else panic("{name} fired at once")
  id
}

// Registers an alert that has to be left waiting.
pub fn alert(edit monitor: Names, quota: QuotaId, level: Int, name: Str) -> TriggerId {
  :waiting(id) = monitor.add_alert(quota, level, name) else panic("{name} fired at once")
  id
}

// Adds to a counter, and returns the names of the triggers that fired.
pub fn add(edit monitor: Names, key: Str, amount: Int) -> List<Text> {
  monitor.add(key, amount).map(fired => fired.payload)
}
