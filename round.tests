test "half of the slack is shared out, and the rest is kept in reserve" {
  expect Round.start(101, 5) == Round { share: 10, reserve: 50 }
}

test "with little slack, every increment is heard" {
  expect Round.start(10, 5) == Round { share: 0, reserve: 9 }
  expect Round.start(1, 5) == Round { share: 0, reserve: 0 }
}

test "a lone counter gets all of the slack" {
  expect Round.start(101, 1) == Round { share: 100, reserve: 0 }
}

test "the reserve pays for fresh shares until it runs short" {
  var round = Round.start(101, 5)
  expect round.pay_for_share(25) and round.reserve == 15
  expect not round.pay_for_share(6) and round.reserve == 15
  expect round.pay_for_share(5) and round.reserve == 0
}

test "the largest numbers don't overflow" {
  var round = Round.start(Int.max_value(), each(0..4))
  expect not round.pay_for_share(Int.max_value())
}
