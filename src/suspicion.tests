import ./helpers { steps_costing }
import ./steps { Step }

fn swapped(asked: Step, step: Step) -> Danced { Danced { step, role: :replacing(asked) } }

fn in_first_round(steps: [Danced]) -> Suspicion { Suspicion.new(Rounds { current: steps }) }

test "nothing is suspected of a dancer who only matches" {
  expect in_first_round([]).weak_spot() is none
  expect in_first_round([Danced { step: :leap, role: :matching }]).weak_spot() is none
}

test "a substitution points at the muscle that it spared" {
  asked = each(Step.all)
  substitute = each(Step.all.filter(step => step != asked and step.answers(asked)))
  expect in_first_round([swapped(asked, substitute)]).weak_spot() == asked.muscle
}

test "a bluff can turn the suspicion elsewhere" {
  shown = [swapped(:tap, :sway), swapped(:chime, :tap), swapped(:chime, :sway)]
  expect in_first_round(shown[..1]).weak_spot() == :legs
  expect in_first_round(shown).weak_spot() == :hands
}

test "no bluff outweighs what the steps prove" {
  shown =
    List.filled(10, Danced { step: :tap, role: :added }) + List.filled(4, swapped(:tap, :sway))
  expect in_first_round(shown).chance(:legs) == 0.0
}

test "a rest by itself raises no suspicion" {
  expect Suspicion.new(Rounds { earlier: List.filled(each(1, 2), List<Danced>()) }).weak_spot()
    is none
}

test "the suspicion is of the current round's weak spot, and not of the deal's" {
  steps = steps_costing(34, 18, 0)
  expect in_first_round(steps).weak_spot() == :hands

  // Only tended hands could pay for this, and then the legs began the round with 15 at most.
  expect Suspicion.new(Rounds { earlier: [steps], current: steps_costing(0, 0, 22) }).chance(:legs)
    == 1.0
}

test "a substitution still counts after a rest" {
  expect Suspicion.new(Rounds { earlier: [[swapped(:sway, :tap)]] }).weak_spot() == :back
}

test "a dancer is thought likeliest to have tended the most tired muscle" {
  suspicion = Suspicion.new(Rounds { earlier: [steps_costing(18, 18, 8)] })
  likeliest = suspicion.weights.find_max_by(weight => weight) else panic("no secret fits")
  expect suspicion.secrets[likeliest].tended == [:hands]
}

test "a suspicion at a round's start was held in that round" {
  answer = List.filled(4, swapped(:chime, :sway))
  shown = Rounds { earlier: [[swapped(:sway, :tap), swapped(:sway, :chime)]], current: answer }
  expect Suspicion.new(shown).weak_spot() == :hands
  expect was_ever_suspected(shown, :back)
}

test "a suspicion from an earlier round wasn't held in this one" {
  shown = Rounds { current: steps_costing(34, 18, 0) }
  expect was_ever_suspected(shown, :hands)
  expect not was_ever_suspected(shown.after_rest(), :hands)
}

test "after a rest, every secret that fits the steps gets drawn" {
  suspicion = Suspicion.new(Rounds { earlier: [steps_costing(34, 18, 0) + [swapped(:sway, :tap)]] })
  var rng = random.new(1), drawn = Set<Secret>()
  for _ in 0..50_000 { drawn.add(suspicion.draw(edit rng)) }
  expect drawn == Set.of(suspicion.secrets)
}
