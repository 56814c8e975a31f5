// Batches of increments by example, through the package's public interface.
import thresholds { FiredAt, Increment, Monitor, TriggerId }
import ./helpers { Names, alert, largest, waiting }

fn batch_of(records: [(Text, Int)]) -> List<Increment<Text>> {
  records.map(((key, amount)) => Increment { key, amount })
}

fn fired_at(id: TriggerId, name: Str, position: Size) -> FiredAt<Text> {
  FiredAt { id, payload: name, position }
}

test "a batch's firings are in order of position, and then of registration" {
  var monitor = Names.new()
  p = waiting(edit monitor, ["ann", "bo"], 100, "P")
  q = waiting(edit monitor, ["cy"], 10, "Q")
  r = waiting(edit monitor, ["ann"], 50, "R")
  batch = batch_of([("ann", 40), ("cy", 10), ("bo", 30), ("ann", 30), ("bo", 5)])
  expect monitor.add_batch(batch)
    == :accepted([fired_at(q, "Q", 1), fired_at(p, "P", 3), fired_at(r, "R", 3)])
  expect monitor.value("ann") == 70 and monitor.value("bo") == 35 and monitor.value("cy") == 10
  expect monitor.waiting_count() == 0
}

test "a batch counts for a quota, and fires its alerts in each period" {
  var monitor = Names.new()
  _ = monitor.add("ann", 500)
  quota = monitor.open_quota(["ann", "bo"])
  a = alert(edit monitor, quota, 80, "A")
  b = alert(edit monitor, quota, 100, "B")
  batch = batch_of([("ann", 79), ("cy", 1000), ("bo", 1), ("ann", 0), ("ann", 50), ("bo", 5)])
  expect monitor.add_batch(batch) == :accepted([fired_at(a, "A", 2), fired_at(b, "B", 4)])
  expect monitor.renew(quota) == 135
  expect monitor.add_batch(batch) == :accepted([fired_at(a, "A", 2), fired_at(b, "B", 4)])
  expect monitor.usage(quota) == 135
}

test "a batch with nothing to add fires nothing" {
  var monitor = Names.new()
  p = waiting(edit monitor, ["ann"], 1, "P")
  expect monitor.add_batch([]) == :accepted([])
  expect monitor.add_batch(batch_of([("ann", 0), ("bo", 0)])) == :accepted([])
  expect monitor.remaining(p) == 1
}

test "a batch stops at a bad record, and the rest can be sent again" {
  var monitor = Names.new()
  p = waiting(edit monitor, ["ann"], 100, "P")
  quota = monitor.open_quota(["ann", "bo"])
  batch = batch_of([("ann", 10), ("bo", 20), ("ann", -1), ("ann", 90)])
  expect monitor.add_batch(batch) == :refused([], :negative_amount, 2)
  expect monitor.value("ann") == 10 and monitor.usage(quota) == 30 and monitor.remaining(p) == 90
  expect monitor.add_batch(batch[3..]) == :accepted([fired_at(p, "P", 0)])
  expect monitor.usage(quota) == 120
}

test "bad records may come in a row, and at the end" {
  var monitor = Names.new()
  p = waiting(edit monitor, ["ann"], 5, "P")
  batch = batch_of([("ann", -1), ("ann", -2), ("ann", 5), ("bo", -3)])
  expect monitor.add_batch(batch) == :refused([], :negative_amount, 0)
  expect monitor.add_batch(batch[1..]) == :refused([], :negative_amount, 0)
  expect monitor.add_batch(batch[2..]) == :refused([fired_at(p, "P", 0)], :negative_amount, 1)
  expect monitor.add_batch(batch[4..]) == :accepted([])
  expect monitor.value("ann") == 5 and monitor.value("bo") == 0
}

test "an overflow goes by what the counter holds by then" {
  var monitor = Names.new()
  _ = monitor.add("ann", largest - 10)
  batch = batch_of([("ann", 6), ("bo", 7), ("ann", 5), ("bo", -1)])
  expect monitor.add_batch(batch) == :refused([], :overflow, 2)
  expect monitor.value("ann") == largest - 4 and monitor.value("bo") == 7
  expect monitor.add_batch(batch_of([("ann", 4)])) == :accepted([])
  expect monitor.add_batch(batch_of([("ann", 1), ("bo", 1)])) == :refused([], :overflow, 0)
  expect monitor.value("bo") == 7
}

test "a refusal hands back what fired before the bad record, and it doesn't fire again" {
  var monitor = Names.new()
  quota = monitor.open_quota(["ann", "bo"])
  a = alert(edit monitor, quota, 30, "A")
  p = waiting(edit monitor, ["ann"], 10, "P")
  q = waiting(edit monitor, ["ann"], 11, "Q")
  amount = each(-1, largest)
  batch = batch_of([("ann", 10), ("bo", 20), ("ann", amount), ("ann", 1)])
  expect monitor.add_batch(batch) == :refused(
    [fired_at(p, "P", 0), fired_at(a, "A", 1)],
    if amount < 0 { :negative_amount } else { :overflow },
    2,
  )
  expect monitor.add_batch(batch[3..]) == :accepted([fired_at(q, "Q", 0)])
}

sealed Hidden
unique type Voucher { code: Hidden<Int> }

test "a batch's payloads can be ones that can't be copied, or are sealed" {
  var monitor = Monitor<Int, Voucher>.new()
  for code in 1..=2 { _ = monitor.watch([0], code, Voucher { code: Hidden(code) }) }
  good = Increment { key: 0, amount: 1 }
  bad = Increment { key: 0, amount: -1 }
  :accepted(first) = monitor.add_batch([good]) else panic("it was refused")
  :refused(second, _, _) = monitor.add_batch([good, bad]) else panic("it was accepted")
  expect first.map(fired => reveal fired.payload.code) == [1]
  expect second.map(fired => reveal fired.payload.code) == [2]
}
