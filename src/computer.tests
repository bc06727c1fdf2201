import ./deals
import ./duel { Duel, Floor, Side }
import ./estimate
import ./reserves { Muscle }
import ./rounds { Rounds }

// Plays to the finish against a player who dances for as long as they can. A careless one picks
// any step, and a thrifty one the cheapest. Both tend their weakest muscle. A move that's refused
// fails the test.
fn play_out(seed: Int, is_thrifty: Bool, effort: Int) -> Duel {
  var rng = random.new(seed)
  opener = if seed % 2 == 0 { Side.player } else { Side.computer }
  var duel = Duel(deals.draw(edit rng), deals.draw(edit rng), opener)
  while duel.floor.stage is not :finished {
    if duel.floor.stage is :resting {
      duel.rest(duel.player.left.weakest(), muscle_to_tend(View(duel, :computer)))
    }

    view = View(duel, duel.floor.turn)
    moves: List<Move> = if view.side is :computer {
      take_turn(view, effort, edit rng)
    } else {
      [stubborn_move(view, is_thrifty, edit rng)]
    }

    for move in moves { duel.play(move) }
  }

  duel
}

fn stubborn_move(view: View, is_thrifty: Bool, edit rng: random.Rng) -> Move {
  if view.floor.stage is :answering {
    options = answers.affordable(view.floor.sequence, view.left)
    answer = (if is_thrifty { options.first() } else { rng.choice(options) }) else return :yield
    return :answer(answer.steps)
  }

  options = answers.additions(view.floor.sequence, view.left)
  cheapest = options.min_by(step => (step.difficulty, -view.left.in_muscle(step.muscle)))
  :add((if is_thrifty { cheapest } else { rng.choice(options) }) else return :yield)
}

test "every move is legal, and the truth is never ruled out" (seed: u32, is_thrifty: Bool) {
  duel = play_out(seed, is_thrifty, 3)
  for dancer in [duel.player, duel.computer] {
    for muscle in Muscle.all {
      range = estimate.range(dancer.shown, muscle)
      expect 0 <= range.least <= dancer.left.in_muscle(muscle) <= range.most
    }

    suspicion = Suspicion(dancer.shown)
    expect suspicion.weights[suspicion.secrets.find(dancer.secret) else panic("ruled out")] > 0.0
  }
}

test "it usually beats a player who never yields by choice" {
  is_thrifty = each(false, true)
  var wins = 0
  for seed in 0..30 {
    if play_out(seed, is_thrifty, 30).floor.round_winners.last() == :computer { wins += 1 }
  }

  expect wins >= 20
}

fn facing(take sequence: List<Step>, left: Reserves) -> View {
  floor = Floor { turn: :computer, stage: :answering, sequence, round_winners: [:player] }
  View { side: :computer, left, shown: Rounds {}, other_shown: Rounds {}, floor }
}

test "it never gives the duel away while it can dance" {
  var rng = random.new(1)
  expect take_turn(facing([:tap], Reserves { back: 5 }), 10, edit rng)
    == [:answer([:sway]), :add(:sway)]
  expect take_turn(facing([:tap], Reserves { back: 4 }), 10, edit rng) == [:yield]
}
