test "a wake-up is due once its point is passed, and not before" {
  var queue = Queue.new()
  _ = queue.add(9, 1)
  ticket = queue.add(5, 2)
  expect queue.due(5) is none
  expect queue.due(6) == Wakeup { point: 5, trigger: 2, ticket }
}

test "nothing is due in an empty queue, even at the largest value" {
  var queue = Queue.new()
  expect queue.due(Int.max_value()) is none
  queue.remove(queue.add(5, 1))
  expect queue.due(Int.max_value()) is none
}

test "a steady turnover needs no more memory" {
  var queue = Queue.new()
  for n in 0..1000 { queue.remove(queue.add(n, n)) }
  expect queue.entries.size == 1
}

// `pick` chooses one of the wake-ups that are in the queue.
type Step = add(point: u8) | add_three(u8, u8, u8) | move(pick: u8, point: u8) | remove(pick: u8)

test "it agrees with an unordered list" (steps: List<Step>) {
  var queue = Queue.new(), model = List<Wakeup>()
  for trigger, step in steps {
    match step {
      :add(point) => add_to_both(edit queue, edit model, point, trigger)
      :add_three(a, b, c) => for point in [a, b, c] {
        add_to_both(edit queue, edit model, point, trigger)
      }
      :move(pick, point) => if not model.is_empty() {
        edit wakeup = model[Int(pick) % model.size]
        wakeup.point = point
        queue.move(wakeup.ticket, point)
      }
      :remove(pick) => if not model.is_empty() {
        queue.remove(model.remove(Int(pick) % model.size).ticket)
      }
    }

    expect drained(queue).map(wakeup => wakeup.point) == model.map(wakeup => wakeup.point).sorted()
    expect Set.of(drained(queue)) == Set.of(model)
  }
}

fn add_to_both(edit queue: Queue, edit model: List<Wakeup>, point: Int, trigger: Int) {
  model.push(Wakeup { point, trigger, ticket: queue.add(point, trigger) })
}

fn drained(take queue: Queue) -> List<Wakeup> {
  var wakeups = List<Wakeup>()
  while queue.due(Int.max_value()) is some(wakeup) {
    wakeups.push(wakeup)
    queue.remove(wakeup.ticket)
  }

  wakeups
}
