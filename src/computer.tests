import ./deals
import ./duel { Duel, Floor, Side }
import ./estimate
import ./reserves { Muscle }

// Plays to the finish against a player who dances for as long as they can. A careless one picks
// any step, and a thrifty one the cheapest. Both tend their weakest muscle. A move that's refused
// fails the test.
fn play_out(seed: Int, is_thrifty: Bool, effort: Int) -> Duel {
  var rng = random.new(seed)
  opener = if seed % 2 == 0 { Side.player } else { Side.computer }
  var duel = Duel(deals.draw(edit rng), deals.draw(edit rng), opener)
  while duel.floor.stage is not :finished {
    if duel.floor.stage is :resting {
      duel.rest(duel.player.left.weakest(), muscle_to_tend(View(duel, :computer), effort, edit rng))
    }

    view = View(duel, duel.floor.turn)
    moves: List<Move> = if view.side is :computer {
      take_turn(view, effort, edit rng)
    } else {
      [stubborn_move(view, is_thrifty, edit rng)]
    }

    for move in moves { duel.play(move) }
  }

  duel
}

fn stubborn_move(view: View, is_thrifty: Bool, edit rng: random.Rng) -> Move {
  if view.floor.stage is :answering {
    options = answers.affordable(view.floor.sequence, view.left)
    answer = (if is_thrifty { options.first() } else { rng.choice(options) }) else return :yield
    return :answer(answer.steps)
  }

  options = answers.additions(view.floor.sequence, view.left)
  cheapest = options.min_by(step => (step.difficulty, -view.left.in_muscle(step.muscle)))
  :add((if is_thrifty { cheapest } else { rng.choice(options) }) else return :yield)
}

test "every move is legal, and the truth is never ruled out" (seed: u32, is_thrifty: Bool) {
  duel = play_out(seed, is_thrifty, 3)
  for dancer in [duel.player, duel.computer] {
    for muscle in Muscle.all {
      range = estimate.range(dancer.shown, muscle)
      expect 0 <= range.least <= dancer.left.in_muscle(muscle) <= range.most
    }

    suspicion = Suspicion(dancer.shown)
    expect suspicion.weights[suspicion.secrets.find(dancer.secret) else panic("ruled out")] > 0.0
  }
}

test "it usually beats a player who never yields by choice" {
  is_thrifty = each(false, true)
  var wins = 0
  for seed in 0..30 {
    if play_out(seed, is_thrifty, 30).floor.round_winners.last() == :computer { wins += 1 }
  }

  expect wins >= 20
}

fn facing(take sequence: List<Step>, left: Reserves) -> View {
  floor = Floor { turn: :computer, stage: :answering, sequence, round_winners: [:player] }
  View { side: :computer, left, shown: Rounds {}, other_shown: Rounds {}, floor }
}

test "it never gives the duel away while it can dance" {
  var rng = random.new(1)
  expect take_turn(facing([:tap], Reserves { back: 5 }), 10, edit rng)
    == [:answer([:sway]), :add(:sway)]
  expect take_turn(facing([:tap], Reserves { back: 4 }), 10, edit rng) == [:yield]
}

fn at_the_last_rest(left: Reserves, take other_shown: Rounds) -> View {
  floor = Floor { turn: :computer, stage: :resting, round_winners: [:computer, :player] }
  View { side: :computer, left, shown: Rounds { earlier: [[]] }, other_shown, floor }
}

test "it doesn't waste a rest on a muscle that's full" {
  spent = each(Muscle.all)
  left = Reserves { legs: 45, back: 45, hands: 45 }.minus(Reserves.of_muscle(spent, 45))
  var rng = random.new(1)
  expect muscle_to_tend(at_the_last_rest(left, Rounds { earlier: [[]] }), 50, edit rng) == spent
}

test "in a rehearsal of a rest, the far fresher dancer wins, whoever opens" {
  (fresh, tired) =
    (Reserves { legs: 45, back: 45, hands: 45 }, Reserves { legs: 4, back: 4, hands: 4 })
  (left, other_left) = each((fresh, tired), (tired, fresh))
  var view = at_the_last_rest(left, Rounds { earlier: [[]] }), rng = random.new(1)
  view.floor.turn = each(Side.all)
  expect wins_after_tending(each(Muscle.all), view, other_left, edit rng) == (left == fresh)
}
