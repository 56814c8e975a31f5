// Times each call on very large quotas, and checks what it returns.
import thresholds { Monitor }
import ./checks { check_equal }

type Usage = Monitor<Int, Int>

const million = 1_000_000
const largest = Int.max_value()

// Prints the time since `start`, and starts it again.
fn report(what: Str, edit start: MonotonicTime) {
  now = Clock.monotonic()
  Console.print("{what}: {(now - start).ms()} ms")
  start = now
}

// Adds this amount to each counter, and returns how many alerts that fired.
fn add_to_all(edit monitor: Usage, keys: [Int], amount: Int) -> Int {
  var fired = 0
  for key in keys { fired += monitor.add(key, amount).size }
  fired
}

// A quota whose million members each end up with all that a counter can hold.
fn many_members() {
  keys = List.filled_by(million, key => key)
  var monitor = Usage.new(), start = Clock.monotonic()
  quota = monitor.open_quota(keys[..million / 2])
  :waiting(id) = monitor.add_alert(quota, million, 0) else panic("it fired at once")
  monitor.join(quota, keys)
  report("a million members: open and join", edit start)

  check_equal("fired", add_to_all(edit monitor, keys[1..], 1), 0)
  check_equal("remaining", monitor.remaining(id) else 0, 1)
  check_equal("fired", monitor.add(0, 1).size, 1)
  check_equal("fired", Int(monitor.set_level(id, largest) is not none), 0)
  check_equal("renewed", monitor.renew(quota), million)
  report("a million members: count, set a level and renew", edit start)

  check_equal("fired", add_to_all(edit monitor, keys, largest - 1), 1)
  monitor.leave(quota, keys[1..])
  check_equal("usage", monitor.usage(quota), million * i128(largest - 1))
  check_equal("closed", monitor.close_quota(quota), million * i128(largest - 1))
  report("a million members: fill, leave and close", edit start)
}

// A quota with an alert at each level up to a million, of which the lowest is registered last.
fn many_alerts() {
  var monitor = Usage.new(), start = Clock.monotonic()
  quota = monitor.open_quota([0, 1, 2])
  for level in reverse 1..=million { _ = monitor.add_alert(quota, level, level) }
  report("a million alerts: register", edit start)

  check_equal("fired", monitor.add(0, million / 2).size, million / 2)
  monitor.join(quota, [3])
  monitor.leave(quota, [0])
  check_equal("waiting", monitor.waiting_count(), million / 2)
  report("a million alerts: fire half, join and leave", edit start)

  check_equal("renewed", monitor.renew(quota), million / 2)
  check_equal("fired", monitor.add(3, million).size, million)
  check_equal("renewed", monitor.renew(quota), million)
  check_equal("closed", monitor.close_quota(quota), 0)
  check_equal("waiting", monitor.waiting_count(), 0)
  report("a million alerts: renew, fire all, renew and close", edit start)
}

// A million quotas that all have counter 0 as a member.
fn many_quotas() {
  var monitor = Usage.new(), start = Clock.monotonic()
  quotas = List.filled_by(million, n => monitor.open_quota([0, n + 1]))
  for n, quota in quotas { _ = monitor.add_alert(quota, 100, n) }
  report("a million quotas: open and register", edit start)

  check_equal("fired", monitor.add(0, 99).size, 0)
  check_equal("fired", monitor.add(0, 1).size, million)
  for quota in quotas { check_equal("renewed", monitor.renew(quota), 100) }
  check_equal("waiting", monitor.waiting_count(), million)
  for quota in quotas { check_equal("closed", monitor.close_quota(quota), 0) }
  check_equal("fired", monitor.add(0, 100).size, 0)
  report("a million quotas: fire, renew and close", edit start)
}

fn main() {
  many_members()
  many_alerts()
  many_quotas()
}
