import ./reserves { Reserves }

// The player opens, and is weak in the legs. The computer is weak in the hands. Each tends that
// muscle at any rest that a move follows.
fn after(moves: [Move]) -> Duel {
  var duel = Duel.new(
    Reserves { legs: 12, back: 40, hands: 38 },
    Reserves { legs: 40, back: 38, hands: 12 },
    :player,
  )
  for move in moves {
    if duel.floor.stage is :resting { duel.rest(:legs, :hands) }
    duel.play(move)
  }

  duel
}

test "a substitute pays extra once, and stays in the sequence" {
  duel = after([:add(:ring), :answer([:kick]), :add(:tap), :answer([:kick, :tap])])
  expect duel.computer.left == Reserves { legs: 33, back: 37, hands: 12 }
  expect duel.player.left == Reserves { legs: 6, back: 39, hands: 35 }
  expect duel.floor == Floor { turn: :player, sequence: [:kick, :tap] }
}

test "a dancer may yield before or after answering, and opens the next round" {
  var duel = each(after([:add(:tap), :yield]), after([:add(:tap), :answer([:tap]), :yield]))
  expect duel.floor == Floor { turn: :computer, stage: :resting, round_winners: [:player] }
  duel.rest(:legs, :hands)
  expect duel.floor == Floor { turn: :computer, round_winners: [:player] }
}

test "no move is made at a rest, and each dancer tends their own choice" {
  var duel = after([:add(:leap), :yield])
  expect duel.play(each(Move.yield, Move.add(:tap), Move.answer([]))) fails :wrong_stage
  duel.rest(:legs, :back)
  expect duel.player.left == Reserves { legs: 24, back: 43, hands: 41 }
  expect duel.computer.left == Reserves { legs: 44, back: 45, hands: 16 }
}

test "the second round won ends the duel" {
  var duel = after([:yield, :add(:tap), :yield])
  duel.rest(:legs, :hands)
  expect duel.floor.stage == :adding
  duel.play(:yield)
  expect duel.floor.stage == :finished
  expect duel.floor.round_winners == [:computer, :player, :player]
  expect duel.play(each(Move.yield, Move.add(:tap), Move.answer([]))) fails :wrong_stage
}

test "moves that break a rule are refused" {
  expect after([:answer([])]) fails :wrong_stage
  expect after([:add(:tap), :add(:tap)]) fails :wrong_stage
  expect after([:add(:tap), :answer([:tap, :tap])]) fails :wrong_length(1)
  expect after([:add(:leap), :answer([:tap])]) fails :wrong_difficulty(:leap, :tap)
  vaults: List<Move> = [:add(:vault), :answer([:vault]), :add(:vault), :answer([:vault, :vault])]
  expect after(vaults + [:add(:vault), :answer([:vault, :vault, :vault])]) fails :too_tired(_)
}

test "the third step has to be of difficulty 2, and the fifth of 3" {
  two: List<Move> = [:add(:leap), :answer([:leap]), :add(:sway), :answer([:flip, :sway])]
  expect after(two + [:add(:sway)]) fails :too_easy(2)
  three = two + [:add(:arch), :answer([:flip, :sway, :arch])]
  expect after(three + [:add(:sway)]) fails :too_easy(2)
  four = three + [:add(:arch), :answer([:flip, :sway, :arch, :arch])]
  expect after(four + [:add(:arch)]) fails :too_easy(3)
  expect after(four + [:add(:vault)]).floor.sequence.size == 5
}
