// Quotas and their alerts by example, through the package's public interface.
import thresholds { Monitor }

type Names = Monitor<Text, Text>

const largest = Int.max_value()

// Adds to a counter, and returns the names of the triggers that fired.
fn add(edit monitor: Names, key: Str, amount: Int) -> List<Text> {
  monitor.add(key, amount).map(fired => fired.payload)
}

test "usage is what members were given in this period, while they were members" {
  var monitor = Names.new()
  _ = add(edit monitor, "ann", 500)
  _ = add(edit monitor, "cy", 500)
  quota = monitor.open_quota(["ann", "bo", "ann"])
  _ = add(edit monitor, "ann", 1)
  _ = add(edit monitor, "cy", 20)
  monitor.join(quota, ["cy", "bo", "cy"])
  monitor.leave(quota, ["ann", "dee"])
  _ = add(edit monitor, "ann", 300)
  _ = add(edit monitor, "cy", 4000)
  expect monitor.usage(quota) == 4001 and monitor.renew(quota) == 4001
  _ = add(edit monitor, "bo", 7)
  expect monitor.close_quota(quota) == 7 and monitor.value("ann") == 801
}

test "a quota with no members keeps a usage that no counter could hold" {
  var monitor = Names.new()
  quota = monitor.open_quota([])
  for key in ["a", "b", "c"] {
    monitor.join(quota, [key])
    _ = add(edit monitor, key, largest)
    monitor.leave(quota, [key])
  }

  expect monitor.usage(quota) == 3 * i128(largest)
}

test "a closed quota's id isn't used again" {
  var monitor = Names.new()
  first = monitor.open_quota(["ann"])
  _ = monitor.close_quota(first)
  expect monitor.open_quota(["ann"]) != first
  expect monitor.usage(first) fails :closed
}
