import ./helpers { steps_costing }
import ./reserves { Reserves }
import ./steps { Danced, Step }

fn added(steps: [Step]) -> List<Danced> { steps.map(step => Danced { step, role: :added }) }

test "before any step, only the limits of a deal are known" {
  expect range(Rounds {}, each(Muscle.all)) == Range { least: 8, most: 45 }
}

test "spending more than 16 in two muscles gives the third away" {
  shown = Rounds { current: added(List.filled(10, Step.tap) + List.filled(10, Step.sway)) }
  expect range(shown, :legs) == Range { least: 9, most: 25 }
  expect range(shown, :hands) == Range { least: 8, most: 16 }
}

test "the ranges are as narrow as the steps allow" (steps: List<Step>, muscle: Muscle) {
  var dancer = Dancer.new(Reserves { legs: 40, back: 15, hands: 35 })
  for step in steps {
    dancer.perform(added([step])) catch _ {}
  }

  spent = dancer.secret.dealt.minus(dancer.left)

  var amounts = List<Int>()
  for legs in spent.legs..=45 {
    for back in spent.back..=45 {
      hands = 90 - legs - back
      if spent.hands <= hands <= 45 and 8 <= min(legs, min(back, hands)) <= 16 {
        amounts.push(Reserves { legs, back, hands }.minus(spent).in_muscle(muscle))
      }
    }
  }

  found = range(dancer.shown, muscle)
  expect (amounts.min(), amounts.max()) == (some(found.least), some(found.most))
}

fn ranges(take earlier: List<List<Danced>>, take current: List<Danced>) -> Text {
  shown = Rounds { earlier, current }
  found = Muscle.all.map(muscle => range(shown, muscle))
  found.map(ends => "{ends.least}-{ends.most}").join(" ")
}

test "after a rest, any muscle may have been tended" {
  expect ranges([[]], []) == "12-45 12-45 12-45"
  expect ranges([steps_costing(22, 16, 8)], []) == "11-39 4-45 4-45"
}

test "steps that only a tended muscle could pay for give the choice away" {
  (first, second) = (steps_costing(18, 17, 3), steps_costing(6, 4, 20))
  expect ranges([first], []) == "15-43 16-44 9-29"
  expect ranges([first], second) == "9-25 12-28 1-9"
  expect ranges([first, second], []) == "13-41 16-44 5-25"
}

test "the same spending tells less if most of it came after a rest" {
  expect ranges([steps_costing(2, 0, 0)], steps_costing(16, 17, 3)) == "0-29 0-28 9-42"
}
