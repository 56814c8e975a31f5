const queue_count = 2

fn empty_queues() -> Queues {
  var queues = Queues.new()
  for _ in 0..queue_count { _ = queues.open() }
  queues
}

test "a wake-up is due once its point is passed, and not before" {
  var queues = empty_queues()
  _ = queues.add(0, 9, 1)
  ticket = queues.add(0, 5, 2)
  expect queues.due(0, 5) is none
  expect queues.due(0, 6) == QueueEntry { point: 5, pool: 2, ticket }
}

test "nothing is due in an empty queue, even at the largest value" {
  var queues = empty_queues()
  expect queues.due(0, Int.max_value()) is none
  queues.remove(0, queues.add(0, 5, 1))
  expect queues.due(0, Int.max_value()) is none
}

test "a steady turnover needs no more memory" {
  var queues = empty_queues()
  for n in 0..1000 {
    queues.remove(n % queue_count, queues.add(n % queue_count, Point(n), u32(n)))
  }

  expect queues.positions.size == 1 and queues.list.all(queue => queue.entries.is_empty())
}

type Which = Int where 0 <= it < queue_count

// `pick` chooses one of the wake-ups that are in the queue.
type Step = add(point: u8) | add_three(u8, u8, u8) | move(pick: u8, point: u8) | remove(pick: u8)

test "each queue agrees with an unordered list" (steps: List<(Which, Step)>) {
  var queues = empty_queues(), models = List.filled(queue_count, List<QueueEntry>())
  for done, (index, step) in steps {
    pool = u32(done)
    edit model = models[index]
    match step {
      :add(point) => add_to_both(edit queues, index, edit model, point, pool)
      :add_three(a, b, c) => for point in [a, b, c] {
        add_to_both(edit queues, index, edit model, point, pool)
      }
      :move(pick, point) => if not model.is_empty() {
        edit entry = model[Int(pick) % model.size]
        entry.point = point
        queues.move(index, entry.ticket, point)
      }
      :remove(pick) => if not model.is_empty() {
        queues.remove(index, model.remove(Int(pick) % model.size).ticket)
      }
    }

    for checked, expected in models {
      entries = drained(queues, checked)
      expect entries.map(entry => entry.point) == expected.map(entry => entry.point).sorted()
      expect Set.of(entries) == Set.of(expected)
    }
  }
}

fn add_to_both(
  edit queues: Queues,
  index: Size,
  edit model: List<QueueEntry>,
  point: Point,
  pool: u32,
) {
  model.push(QueueEntry { point, pool, ticket: queues.add(index, point, pool) })
}

fn drained(take queues: Queues, index: Size) -> List<QueueEntry> {
  var entries = List<QueueEntry>()
  while queues.due(index, Int.max_value()) is some(entry) {
    entries.push(entry)
    queues.remove(index, entry.ticket)
  }

  entries
}
