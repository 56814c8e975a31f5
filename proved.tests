type Word = a | b | c
type Step = watch(List<Word>, u8) | add(Word, u8) | cancel

test "a trigger comes back at most once" (steps: List<Step>) {
  var monitor = Monitor<Text, Text>.new()
  keys: List<Text> = each(["a"], ["a", "b"])
  :waiting(id) = monitor.watch(keys, 200, "watched") else panic("it fired at once")
  calls: List<Call> = steps.map(step => match step {
    :watch(words, threshold) => Call.watch(words.map(word => "{word}"), threshold, "other")
    :add(word, amount) => Call.add("{word}", amount)
    :cancel => Call.cancel(id)
  })

  expect count_returns(edit monitor, id, calls) == Int(monitor.remaining(id) is none)
}
