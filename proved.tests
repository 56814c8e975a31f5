type Word = a | b | c
type Step = watch(List<Word>, u8) | add(Word, u8) | add_batch(List<(Word, i8)>) | cancel

test "a trigger comes back at most once" (steps: List<Step>) {
  var monitor = Monitor<Text, Text>.new()
  keys: List<Text> = each(["a"], ["a", "b"])
  :waiting(id) = monitor.watch(keys, 200, "watched") else panic("it fired at once")
  calls: List<Call> = steps.map(step => match step {
    :watch(words, threshold) => Call.watch(words.map(word => "{word}"), threshold, "other")
    :add(word, amount) => Call.add("{word}", amount)
    :add_batch(records) =>
      Call.add_batch(records.map(((word, amount)) => Increment<Text> { key: "{word}", amount }))
    :cancel => Call.cancel(id)
  })

  expect count_returns(edit monitor, id, calls) == Int(monitor.remaining(id) is none)
}

test "an alert fires on the calls that silence it" {
  var monitor = Monitor<Text, Text>.new()
  quota = monitor.open_quota(["a"])
  :waiting(id) = monitor.add_alert(quota, 10, "alert") else panic("it fired at once")
  calls: List<Call> = [
    :add("a", 10),
    :add("a", 1),
    :renew(quota),
    :add("a", 5),
    :set_level(id, 5),
    :cancel(id),
  ]
  var firings = List<Int>()
  for call in calls { firings.push(count_firings(edit monitor, id, call)) }
  expect firings == [1, 0, 0, 0, 1, 0]
}

test "a quota's periods add up to what its members were given" {
  var monitor = Monitor<Text, Text>.new()
  quota = monitor.open_quota(["a"])
  calls: List<Call> = [
    :add("a", 1),
    :add("b", 20),
    :join(quota, ["b"]),
    :renew(quota),
    :add("b", 300),
    :leave(quota, ["a"]),
    :add("a", 4000),
    each(Call.add("b", -1), Call.close_quota(quota)),
  ]

  expect account_for(edit monitor, quota, ["a"], calls) == Account { billed: 301, accepted: 301 }
}

test "a refused batch fires alerts and is billed, up to its bad increment" {
  var monitor = Monitor<Text, Text>.new()
  quota = monitor.open_quota(["a"])
  :waiting(id) = monitor.add_alert(quota, 10, "alert") else panic("it fired at once")
  call = Call.add_batch([4, 6, -1, 500].map(amount => Increment<Text> { key: "a", amount }))
  var other = copy monitor
  expect count_firings(edit monitor, id, call) == 1
  expect account_for(edit other, quota, ["a"], [call]) == Account { billed: 10, accepted: 10 }
}
