// Each rule by example, through the package's public interface.
import thresholds { Fired, Monitor, Refusal }
import ./helpers { Names, add, largest, waiting }

test "a trigger fires once, on the update that reaches its threshold" {
  var monitor = Names.new()
  id = waiting(edit monitor, ["a", "b"], 100, "goal")
  expect add(edit monitor, "a", 60) == []
  expect add(edit monitor, "other", 500) == []
  expect add(edit monitor, "b", 39) == []
  expect add(edit monitor, "b", 0) == []
  expect monitor.add("a", 1) == [Fired<Text> { id, payload: "goal" }]
  expect add(edit monitor, "a", 1000) == []
  expect monitor.value("a") == 1061 and monitor.value("b") == 39 and monitor.value("unseen") == 0
}

test "what the counters already hold counts toward the threshold" {
  var monitor = Names.new()
  _ = add(edit monitor, "a", 7)
  _ = add(edit monitor, "b", 3)
  expect monitor.watch(["a", "b"], 10, "met") == :fired("met")
  _ = waiting(edit monitor, ["a", "b"], 11, "nearly")
  expect add(edit monitor, "b", 1) == ["nearly"]
}

test "a threshold of zero or less is already met" {
  var monitor = Names.new()
  threshold = each(0, -1, Int.min_value())
  expect monitor.watch(["a"], threshold, "one") == :fired("one")
  expect monitor.watch([], threshold, "none") == :fired("none")
}

test "a trigger with no counters never reaches a positive threshold" {
  var monitor = Names.new()
  _ = waiting(edit monitor, [], 1, "never")
  expect add(edit monitor, "a", largest) == []
}

test "a key that's given twice counts once" {
  var monitor = Names.new()
  _ = waiting(edit monitor, ["a", "b", "a"], 10, "set")
  expect add(edit monitor, "a", 9) == []
  expect add(edit monitor, "a", 1) == ["set"]
}

test "triggers that fire together come in the order they were registered" {
  var monitor = Names.new()
  _ = waiting(edit monitor, ["a"], 30, "first")
  _ = waiting(edit monitor, ["a", "b"], 10, "second")
  _ = waiting(edit monitor, ["a"], 31, "later")
  _ = waiting(edit monitor, ["a"], 20, "third")
  expect add(edit monitor, "a", 30) == ["first", "second", "third"]
}

test "a canceled trigger never fires, and the others still do" {
  var monitor = Names.new()
  gone = waiting(edit monitor, ["a", "b"], 5, "gone")
  _ = waiting(edit monitor, ["a", "b"], 8, "kept")
  expect monitor.cancel(gone) == "gone" and monitor.waiting_count() == 1
  expect add(edit monitor, "a", 7) == []
  expect add(edit monitor, "b", 1) == ["kept"] and monitor.waiting_count() == 0
}

test "an old id doesn't reach a newer trigger" {
  var monitor = Names.new()
  canceled = waiting(edit monitor, ["a"], 5, "canceled")
  fired = waiting(edit monitor, ["a"], 5, "fired")
  _ = monitor.cancel(canceled)
  _ = add(edit monitor, "a", 5)
  _ = waiting(edit monitor, ["a"], 6, "new")
  expect monitor.cancel(canceled) is none and monitor.cancel(fired) is none
  expect add(edit monitor, "a", 1) == ["new"]
}

test "what remains is exact, even when the trigger hasn't been woken" {
  var monitor = Names.new()
  id = waiting(edit monitor, ["a", "b"], 1000, "goal")
  _ = add(edit monitor, "a", 3)
  expect monitor.remaining(id) == 997
  _ = add(edit monitor, "b", 997)
  expect monitor.remaining(id) is none
}

test "an amount that's refused changes nothing" {
  var monitor = Names.new()
  _ = add(edit monitor, "a", largest - 5)
  _ = waiting(edit monitor, ["a"], largest, "top")
  expect monitor.add("a", -1) fails :negative_amount
  expect monitor.add("a", 6) fails :overflow
  expect monitor.value("a") == largest - 5
  expect add(edit monitor, "a", 5) == ["top"]
}

test "a refusal of an amount says why" {
  expect "{Refusal.overflow}" == "a counter can't go past 9223372036854775807"
  expect "{Refusal.negative_amount}" == "a counter can't be given a negative amount"
}

test "a sum may be too large for an Int" {
  var monitor = Names.new()
  _ = waiting(edit monitor, ["a", "b", "c"], largest, "top")
  expect add(edit monitor, "a", largest - 1) == []
  expect add(edit monitor, "b", largest) == ["top"]
  expect add(edit monitor, "c", largest) == []
  expect monitor.watch(["a", "b", "c"], largest, "again") == :fired("again")
}

unique type Voucher { code: Int }

test "a key can be a tuple, and a payload needn't be copyable" {
  var monitor = Monitor<(Int, Text), Voucher>.new()
  _ = monitor.watch([(1, "wins"), (2, "wins")], 2, Voucher { code: 7 })
  expect monitor.add((2, "wins"), 2).map(fired => fired.payload.code) == [7]
}
