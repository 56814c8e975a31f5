const queue_count = 2

fn empty_queues() -> Queues {
  var queues = Queues.new()
  for _ in 0..queue_count { _ = queues.open() }
  queues
}

test "a wake-up is due once its point is passed, and not before" {
  var queues = empty_queues()
  _ = queues.add(0, 9, 1)
  ticket = queues.add(0, 5, 2)
  expect queues.due(0, 5) is none
  expect queues.due(0, 6) == Wakeup { point: 5, trigger: 2, ticket }
}

test "nothing is due in an empty queue, even at the largest value" {
  var queues = empty_queues()
  expect queues.due(0, Int.max_value()) is none
  queues.remove(0, queues.add(0, 5, 1))
  expect queues.due(0, Int.max_value()) is none
}

test "a steady turnover needs no more memory" {
  var queues = empty_queues()
  for n in 0..1000 {
    queues.remove(n % queue_count, queues.add(n % queue_count, Point(n), n))
  }

  expect queues.positions.size == 1 and queues.list.all(queue => queue.entries.is_empty())
}

type Which = Int where 0 <= it < queue_count

// `pick` chooses one of the wake-ups that are in the queue.
type Step = add(point: u8) | add_three(u8, u8, u8) | move(pick: u8, point: u8) | remove(pick: u8)

test "each queue agrees with an unordered list" (steps: List<(Which, Step)>) {
  var queues = empty_queues(), models = List.filled(queue_count, List<Wakeup>())
  for trigger, (index, step) in steps {
    edit model = models[index]
    match step {
      :add(point) => add_to_both(edit queues, index, edit model, point, trigger)
      :add_three(a, b, c) => for point in [a, b, c] {
        add_to_both(edit queues, index, edit model, point, trigger)
      }
      :move(pick, point) => if not model.is_empty() {
        edit wakeup = model[Int(pick) % model.size]
        wakeup.point = point
        queues.move(index, wakeup.ticket, point)
      }
      :remove(pick) => if not model.is_empty() {
        queues.remove(index, model.remove(Int(pick) % model.size).ticket)
      }
    }

    for checked, expected in models {
      wakeups = drained(queues, checked)
      expect wakeups.map(wakeup => wakeup.point) == expected.map(wakeup => wakeup.point).sorted()
      expect Set.of(wakeups) == Set.of(expected)
    }
  }
}

fn add_to_both(
  edit queues: Queues,
  index: Size,
  edit model: List<Wakeup>,
  point: Point,
  trigger: Int,
) {
  model.push(Wakeup { point, trigger, ticket: queues.add(index, point, trigger) })
}

fn drained(take queues: Queues, index: Size) -> List<Wakeup> {
  var wakeups = List<Wakeup>()
  while queues.due(index, Int.max_value()) is some(wakeup) {
    wakeups.push(wakeup)
    queues.remove(index, wakeup.ticket)
  }

  wakeups
}
