import ./helpers { amounts }

test "both dancers rest after an imagined round, unless it ends the duel" {
  var rehearsal = Rehearsal {
    mover: Imagined { side: :computer, left: amounts(14, 23, 7), rounds_won: 0 },
    waiter: Imagined { side: :player, left: amounts(13, 43, 36), rounds_won: 0 },
    sequence: [:tap],
  }

  for rounds_won in [1, 2] {
    rehearsal.yield_round()
    expect rehearsal.mover == Imagined { side: :computer, left: amounts(18, 27, 23), rounds_won: 0 }
    expect rehearsal.waiter == Imagined { side: :player, left: amounts(29, 45, 40), rounds_won }
  }
}

test "a dancer with nothing left can still win, if a rest is to come" {
  rehearsal = Rehearsal {
    mover: Imagined { side: :computer, left: amounts(0, 0, 0), rounds_won: 1 },
    waiter: Imagined { side: :player, left: amounts(0, 0, 0), rounds_won: 0 },
    sequence: [:tap],
  }

  var rng = random.new(1), wins = 0
  for _ in 0..50 {
    if imagined_winner(copy rehearsal, edit rng) is :computer { wins += 1 }
  }

  expect wins > 0
}
