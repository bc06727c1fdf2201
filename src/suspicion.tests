import ./steps { Step }

fn swapped(asked: Step, step: Step) -> Danced { Danced { step, role: :replacing(asked) } }

fn in_first_round(steps: [Danced]) -> Suspicion { Suspicion.new(Rounds { current: steps }) }

test "nothing is suspected of a dancer who only matches" {
  expect in_first_round([]).weak_spot() is none
  expect in_first_round([Danced { step: :leap, role: :matching }]).weak_spot() is none
}

test "a substitution points at the muscle that it spared" {
  asked = each(Step.all)
  substitute = each(Step.all.filter(step => step != asked and step.answers(asked)))
  expect in_first_round([swapped(asked, substitute)]).weak_spot() == asked.muscle
}

test "a bluff can turn the suspicion elsewhere" {
  shown = [swapped(:tap, :sway), swapped(:chime, :tap), swapped(:chime, :sway)]
  expect in_first_round(shown[..1]).weak_spot() == :legs
  expect in_first_round(shown).weak_spot() == :hands
}

test "no bluff outweighs what the steps prove" {
  shown =
    List.filled(10, Danced { step: :tap, role: :added }) + List.filled(4, swapped(:tap, :sway))
  expect in_first_round(shown).chance(:legs) == 0.0
}
