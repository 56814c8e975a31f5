// Far enough to pass every wake-up, and so to list them.
const far = 1000

type Plain { watch: Watch, pool: u32, point: Int }

// `pick` chooses one of the wake-ups that are armed.
type Step =
  | add(u8)
  | arm(share: u8)
  | arm_three(u8, u8, u8)
  | grant(pick: u8, share: u8)
  | disarm(pick: u8)

test "a counter agrees with a number and a list of points" (steps: List<Step>) {
  var counters = Counters<Text>.new(), value = 0, model = List<Plain>()
  _ = counters.find_or_add("other")
  at = counters.find_or_add("key")
  for step in steps {
    match step {
      :add(amount) => {
        is_quiet = model.all(plain => value + amount <= plain.point)
        expect counters.add_quietly("key", amount) == is_quiet
        if is_quiet { value += amount }
      }
      :arm(share) => arm_both(edit counters, edit model, at, share)
      :arm_three(a, b, c) => for share in [a, b, c] {
        arm_both(edit counters, edit model, at, share)
      }
      :grant(pick, share) => if not model.is_empty() {
        edit plain = model[Int(pick) % model.size]
        plain.point = value + share
        counters.grant(plain.watch, share)
      }
      :disarm(pick) => if not model.is_empty() {
        counters.disarm(model.remove(Int(pick) % model.size).watch)
      }
    }

    expect counters.value(at) == value
    expect drained(counters, at).map(plain => plain.point)
      == model.map(plain => plain.point).sorted()
    expect Set.of(drained(counters, at)) == Set.of(model)
  }
}

test "an amount that has to be refused, or a key that's new, isn't quiet" {
  var counters = Counters<Int>.new()
  expect not counters.add_quietly(7, 0)
  _ = counters.find_or_add(7)
  expect not counters.add_quietly(7, each(-1, Int.min_value()))
  expect counters.add_quietly(7, Int.max_value()) and not counters.add_quietly(7, 1)
}

test "a share may reach past the largest value, and the counter still can't" {
  largest = Int.max_value()
  var counters = Counters<Int>.new()
  at = counters.find_or_add(7)
  counters.add(at, largest - 10)

  // The third has to go in the counter's queue.
  share = each(10, 11, largest)
  watches = List.filled_by(3, n => Watch { counter: at, ticket: counters.arm(at, u32(n), share) })
  expect watches.map(watch => watch.ticket) == [0, 1, 2]
  expect not counters.add_quietly(7, 11) and counters.add_quietly(7, 10)
  for watch in watches { counters.grant(watch, share) }
  expect counters.value(at) == largest and counters.due(at) is none
}

fn arm_both(edit counters: Counters<Text>, edit model: List<Plain>, at: Position, share: u8) {
  pool = u32(model.size)
  watch = Watch { counter: at, ticket: counters.arm(at, pool, share) }
  model.push(Plain { watch, pool, point: counters.value(at) + share })
}

fn drained(take counters: Counters<Text>, at: Position) -> List<Plain> {
  var wakeups = List<Plain>()
  counters.add(at, far)
  while counters.due(at) is some(due) {
    watch = Watch { counter: at, ticket: due.ticket }
    wakeups.push(Plain { watch, pool: due.pool, point: counters.value(at) - due.excess })
    counters.disarm(watch)
  }

  wakeups
}
