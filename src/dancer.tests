import ./helpers { amounts, steps_costing }

const leap = Danced { step: :leap, role: :matching }

fn weak_in_the_legs() -> Dancer { Dancer.new(Reserves { legs: 12, back: 40, hands: 38 }) }

test "a reserve can be spent to exactly nothing, and no further" {
  var dancer = weak_in_the_legs()
  dancer.perform([leap, leap, leap])
  expect dancer.left == Reserves { legs: 0, back: 37, hands: 35 }
  expect dancer.perform([Danced { step: :ring, role: :added }]) fails TooTired { .. }
}

test "a substitute pays its extra" {
  var dancer = weak_in_the_legs()
  dancer.perform([Danced { step: :vault, role: :replacing(:leap) }])
  expect dancer.left == Reserves { legs: 11, back: 39, hands: 31 }
}

test "a sequence that can't be finished isn't started" {
  var dancer = weak_in_the_legs()
  expect dancer.perform([leap, leap, leap, leap]) fails TooTired { .. }
  expect dancer.left == dancer.secret.dealt
  expect dancer.shown == Rounds {}
}

test "a dancer with nothing left can open after a rest" {
  var dancer = weak_in_the_legs()
  dancer.perform(steps_costing(12, 40, 38))
  dancer.rest(:back)
  expect dancer.left == amounts(4, 16, 4)
  dancer.perform([Danced { step: each(Step.all), role: :added }])
}

test "the weak spot moves only at a rest, to the muscle that then has least" {
  (tended, weak_spot) = each((Muscle.hands, Muscle.legs), (Muscle.legs, Muscle.hands))
  var dancer = Dancer.new(amounts(36, 39, 15))
  dancer.perform(steps_costing(22, 16, 8))
  tired = dancer
  dancer.rest(tended)
  expect dancer.weak_spot() == weak_spot
  dancer.perform(steps_costing(0, 26, 0))
  expect dancer.left.weakest() == :back and dancer.weak_spot() == weak_spot
  expect dancer.at_end_of(0) == tired
}
