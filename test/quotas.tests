// Quotas and their alerts by example, through the package's public interface.
import thresholds { Fired, QuotaRefusal, TriggerId }
import ./helpers { Names, add, alert, largest }

test "usage is what members were given in this period, while they were members" {
  var monitor = Names.new()
  _ = add(edit monitor, "ann", 500)
  _ = add(edit monitor, "cy", 500)
  quota = monitor.open_quota(["ann", "bo", "ann"])
  _ = add(edit monitor, "ann", 1)
  _ = add(edit monitor, "cy", 20)
  monitor.join(quota, ["cy", "bo", "cy"])
  monitor.leave(quota, ["ann", "dee"])
  _ = add(edit monitor, "ann", 300)
  _ = add(edit monitor, "cy", 4000)
  expect monitor.usage(quota) == 4001 and monitor.renew(quota) == 4001
  _ = add(edit monitor, "bo", 7)
  expect monitor.close_quota(quota) == 7 and monitor.value("ann") == 801
}

test "a quota with no members keeps a usage that no counter could hold" {
  var monitor = Names.new()
  quota = monitor.open_quota([])
  for key in ["a", "b", "c"] {
    monitor.join(quota, [key])
    _ = add(edit monitor, key, largest)
    monitor.leave(quota, [key])
  }

  expect monitor.usage(quota) == 3 * i128(largest)
}

test "a closed quota's id isn't used again" {
  var monitor = Names.new()
  first = monitor.open_quota(["ann"])
  _ = monitor.close_quota(first)
  expect monitor.open_quota(["ann"]) != first
  expect monitor.usage(first) fails :closed
}

test "alerts fire again in each period, with the same ids" {
  var monitor = Names.new()
  _ = add(edit monitor, "ann", 500)
  quota = monitor.open_quota(["ann", "bo", "ann"])
  a = alert(edit monitor, quota, 80, "A")
  b = alert(edit monitor, quota, 100, "B")
  expect monitor.usage(quota) == 0
  expect add(edit monitor, "ann", 79) == []
  expect add(edit monitor, "bo", 1) == ["A"]
  expect add(edit monitor, "ann", 50) == ["B"]
  expect add(edit monitor, "bo", 5) == [] and monitor.waiting_count() == 0
  expect monitor.renew(quota) == 135
  expect monitor.usage(quota) == 0 and monitor.waiting_count() == 2 and monitor.value("ann") == 629
  expect monitor.add("bo", 100)
    == [Fired<Text> { id: a, payload: "A" }, Fired<Text> { id: b, payload: "B" }]
}

test "quotas on the same counters renew on different dates" {
  var monitor = Names.new()
  team = monitor.open_quota(["ann", "bo"])
  t = alert(edit monitor, team, 100, "T")
  organization = monitor.open_quota(["ann", "bo", "cy"])
  _ = alert(edit monitor, organization, 150, "O")
  expect add(edit monitor, "ann", 90) == []
  expect monitor.renew(team) == 90
  expect add(edit monitor, "bo", 60) == ["O"] and monitor.remaining(t) == 40
  expect monitor.renew(organization) == 150
  expect add(edit monitor, "ann", 40) == ["T"]
  expect monitor.usage(team) == 100 and monitor.usage(organization) == 40
}

test "an alert follows its quota's members" {
  var monitor = Names.new()
  _ = add(edit monitor, "cy", 1000)
  quota = monitor.open_quota(["ann", "bo"])
  a = alert(edit monitor, quota, 100, "A")
  expect add(edit monitor, "ann", 30) == [] and add(edit monitor, "bo", 40) == []
  monitor.join(quota, ["cy"])
  monitor.leave(quota, ["bo", "dee"])
  expect add(edit monitor, "bo", 500) == [] and monitor.usage(quota) == 70
  monitor.join(quota, ["ann", "bo"])
  expect monitor.usage(quota) == 70
  expect add(edit monitor, "cy", 29) == []
  expect add(edit monitor, "bo", 1) == ["A"]
  monitor.leave(quota, ["ann", "bo", "cy"])
  expect monitor.renew(quota) == 100
  expect add(edit monitor, "ann", 100) == []
  expect monitor.usage(quota) == 0 and monitor.remaining(a) == 100
}

test "a change of level only fires an alert that it silences" {
  var monitor = Names.new()
  quota = monitor.open_quota(["ann"])
  a = alert(edit monitor, quota, 500, "A")
  b = alert(edit monitor, quota, 800, "B")
  c = alert(edit monitor, quota, 1000, "C")
  expect add(edit monitor, "ann", 900) == ["A", "B"]
  for (id, level) in [(a, 750), (b, 1200), (c, 1500)] {
    expect monitor.set_level(id, level) is none
  }

  expect monitor.waiting_count() == 2
  expect add(edit monitor, "ann", 300) == ["B"]
  expect monitor.set_level(c, 1200) == Fired<Text> { id: c, payload: "C" }
  expect monitor.set_level(c, 1100) is none
  expect monitor.set_level(c, 0) fails :level_too_low
  expect monitor.add_alert(quota, -1, "D") fails :level_too_low
  expect monitor.renew(quota) == 1200
  expect monitor.remaining(a) == 750
    and monitor.remaining(b) == 1200
    and monitor.remaining(c) == 1100
}

test "alerts and plain triggers fire in the order they were first registered" {
  var monitor = Names.new()
  quota = monitor.open_quota(["ann"])
  a = alert(edit monitor, quota, 10, "A")
  _ = monitor.watch(["ann"], 25, "P")
  _ = alert(edit monitor, quota, 5, "B")
  expect add(edit monitor, "ann", 10) == ["A", "B"]
  :fired(c) = monitor.add_alert(quota, 10, "C") else panic("it didn't fire at once")
  expect c.payload == "C"
  _ = monitor.renew(quota)
  expect monitor.set_level(a, 15) is none and monitor.remaining(c.id) == 10
  expect add(edit monitor, "ann", 15) == ["A", "P", "B", "C"]
  _ = monitor.renew(quota)
  expect add(edit monitor, "ann", 15) == ["A", "B", "C"]
}

test "an alert that's canceled, or whose quota is closed, is gone for good" {
  var monitor = Names.new()
  first = monitor.open_quota(["ann"])
  a = alert(edit monitor, first, 10, "A")
  b = alert(edit monitor, first, 20, "B")
  expect add(edit monitor, "ann", 10) == ["A"]
  expect monitor.cancel(a) == "A" and monitor.cancel(a) is none
  _ = monitor.renew(first)
  expect add(edit monitor, "ann", 10) == []
  expect monitor.close_quota(first) == 10 and monitor.waiting_count() == 0
  expect add(edit monitor, "ann", 100) == [] and monitor.cancel(b) is none

  second = monitor.open_quota(["ann"])
  _ = add(edit monitor, "ann", 7)
  expect monitor.usage(first) fails :closed
  expect monitor.renew(first) fails :closed
  expect monitor.join(first, ["bo"]) fails :closed
  expect monitor.leave(first, ["ann"]) fails :closed
  expect monitor.close_quota(first) fails :closed
  expect monitor.add_alert(first, each(0, 5), "C") fails :closed
  expect monitor.usage(second) == 7

  :waiting(p) = monitor.watch(["ann"], 200, "P") else panic("it fired at once")
  expect monitor.set_level(each(a, b, p), each(0, 5)) fails :no_such_alert
  expect monitor.remaining(p) == 73
}

test "levels and usage are exact, whatever the counters hold" {
  var monitor = Names.new()
  _ = add(edit monitor, "ann", largest - 10)
  _ = add(edit monitor, "bo", largest)
  quota = monitor.open_quota(["ann", "bo", "cy", "dee"])
  _ = alert(edit monitor, quota, 10, "A")
  b = alert(edit monitor, quota, largest, "B")
  expect monitor.add("ann", 11) fails :overflow
  expect monitor.usage(quota) == 0
  expect add(edit monitor, "ann", 10) == ["A"]
  expect add(edit monitor, "cy", largest - 11) == [] and monitor.remaining(b) == 1
  expect add(edit monitor, "dee", largest) == ["B"]
  expect monitor.renew(quota) == 2 * i128(largest) - 1 and monitor.remaining(b) == largest
}

test "alerts that arrive ever lower leave their neighbors on the same counters alone" {
  var monitor = Names.new()
  :waiting(p) = monitor.watch(["ann", "bo"], 1000, "P") else panic("it fired at once")
  first = monitor.open_quota(["ann", "bo"])
  second = monitor.open_quota(["ann", "bo"])
  a = alert(edit monitor, first, 1000, "A")
  _ = alert(edit monitor, second, 1000, "B")
  expect add(edit monitor, "ann", 300) == []
  _ = alert(edit monitor, first, 900, "C")
  expect add(edit monitor, "bo", 300) == []
  _ = alert(edit monitor, first, 800, "D")
  expect monitor.set_level(a, 700) is none and monitor.remaining(p) == 400
  expect add(edit monitor, "ann", 100) == ["A"]
  expect add(edit monitor, "bo", 200) == ["C", "D"]
  expect add(edit monitor, "ann", 100) == ["P", "B"]
  expect monitor.renew(first) == 1000 and monitor.waiting_count() == 3
  expect add(edit monitor, "bo", 900) == ["A", "C", "D"]
}

test "an alert can wait before its quota has any member" {
  var monitor = Names.new()
  _ = add(edit monitor, "ann", 500)
  quota = monitor.open_quota([])
  a = alert(edit monitor, quota, 10, "A")
  expect add(edit monitor, "ann", 10) == [] and monitor.remaining(a) == 10
  monitor.join(quota, ["ann"])
  expect add(edit monitor, "ann", 9) == []
  expect add(edit monitor, "ann", 1) == ["A"]
  expect monitor.renew(quota) == 10
}

test "the alerts that are left when most are canceled still fire in order, in each period" {
  var monitor = Names.new()
  quota = monitor.open_quota(["ann"])
  var ids = Map<Int, TriggerId>()
  for level in reverse 1..=40 { ids[level] = alert(edit monitor, quota, level, "{level}") }
  for level, id in ids {
    if level is not 35 | 20 | 5 { expect monitor.cancel(id) == "{level}" }
  }

  expect monitor.waiting_count() == 3
  expect add(edit monitor, "ann", 40) == ["35", "20", "5"]
  expect monitor.renew(quota) == 40
  expect add(edit monitor, "ann", 20) == ["20", "5"] and monitor.remaining(ids[35]) == 15
}

test "a refusal of a call on a quota says why" {
  expect "{QuotaRefusal.closed}" == "the quota is closed"
  expect "{QuotaRefusal.no_such_alert}" == "only an alert that still exists has a level to change"
  expect "{QuotaRefusal.level_too_low}" == "an alert's level has to be at least 1"
}
