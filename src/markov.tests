import ./helpers { is_close }

const enough_steps = 10_000

// Counts heads in a row, and raises the alarm at the given length.
fn coin_tosses(length: Size, heads: F64) -> List<State> {
  tails = Move { to: 0, probability: 1.0 - heads }
  List.filled_by(length, seen => {
    if seen == length - 1 { return State { alarm: heads, moves: [tails] } }
    State { alarm: 0.0, moves: [tails, Move { to: seen + 1, probability: heads }] }
  })
}

test "the wait for heads in a row is that of the formula" {
  (length, heads) = (each(1, 2, 8, 90), each(0.001, 0.5, 0.99))
  wait = expected_wait([coin_tosses(length, heads)], enough_steps)
  expect is_close(wait, (heads.powi(-length) - 1.0) / (1.0 - heads))
}

test "an alarm that's certain comes exactly on time" {
  expect expected_wait([coin_tosses(1, 1.0)], enough_steps) == 1.0
  expect expected_wait([coin_tosses(7, 1.0)], enough_steps) == 7.0
}

test "a periodic chain has a wait too" {
  states: Stage = [
    State { alarm: 0.0, moves: [Move { to: 1, probability: 1.0 }] },
    State { alarm: 0.25, moves: [Move { to: 0, probability: 0.75 }] },
  ]

  expect is_close(expected_wait([states], enough_steps), 8.0)
}

test "a wait that's too long for a float isn't guessed" {
  expect is_close(expected_wait([coin_tosses(99, 0.001)], enough_steps), 1e297 / 0.999)
  expect expected_wait([coin_tosses(each(101, 200), 0.001)], enough_steps) fails :too_long
}

test "a wait that isn't known within the step limit isn't guessed" {
  expect expected_wait([coin_tosses(7, 1.0)], 6) == 7.0
  expect expected_wait([coin_tosses(7, 1.0)], 5) fails :not_settled
}

// No chart has such a chain, but it shows that the search can't go on forever.
test "a chain that never settles ends the search" {
  states: Stage = [
    State { alarm: 0.0, moves: [Move { to: 1, probability: 1.0 }] },
    State { alarm: 1e-30, moves: [Move { to: 0, probability: 1.0 }] },
  ]

  expect expected_wait([states], enough_steps) fails :not_settled
}

test "a gap in the ninth digit is never put down to rounding, however long the search" {
  states: Stage = [
    State { alarm: 1e-30, moves: [Move { to: 1, probability: 1.0 }] },
    State { alarm: 1.000000001e-30, moves: [Move { to: 0, probability: 1.0 }] },
  ]

  expect expected_wait([states], 5_000_000) fails :not_settled
}

test "a step goes through the stages in order, and counts once" {
  // A step's two tosses are both heads once in 8 steps.
  first: Stage = [
    State {
      alarm: 0.0,
      moves: [Move { to: 0, probability: 0.5 }, Move { to: 1, probability: 0.5 }],
    },
  ]
  second: Stage = [
    State { alarm: 0.0, moves: [Move { to: 0, probability: 1.0 }] },
    State { alarm: 0.25, moves: [Move { to: 0, probability: 0.75 }] },
  ]

  expect is_close(expected_wait([first, second], enough_steps), 8.0)
}

test "a stage that's never reached has no states" {
  expect expected_wait([[State { alarm: 1.0, moves: [] }], []], enough_steps) == 1.0
}
