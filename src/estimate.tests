import ./steps { Step }

fn added(steps: [Step]) -> List<Danced> { steps.map(step => Danced { step, role: :added }) }

test "before any step, only the limits of a deal are known" {
  expect range([], each(Muscle.all)) == Range { least: 8, most: 45 }
}

test "spending more than 16 in two muscles gives the third away" {
  shown = added(List.filled(10, Step.tap) + List.filled(10, Step.sway))
  expect range(shown, :legs) == Range { least: 9, most: 25 }
  expect range(shown, :hands) == Range { least: 8, most: 16 }
}

test "the ranges are as narrow as the steps allow" (steps: List<Step>, muscle: Muscle) {
  var dancer = Dancer.new(Reserves { legs: 40, back: 15, hands: 35 })
  for step in steps {
    dancer.perform(added([step])) catch _ {}
  }

  spent = dancer.dealt.minus(dancer.left)

  var amounts = List<Int>()
  for legs in spent.legs..=45 {
    for back in spent.back..=45 {
      hands = 90 - legs - back
      if spent.hands <= hands <= 45 and 8 <= min(legs, min(back, hands)) <= 16 {
        amounts.push(Reserves { legs, back, hands }.minus(spent).in_muscle(muscle))
      }
    }
  }

  found = range(dancer.shown, muscle)
  expect (amounts.min(), amounts.max()) == (some(found.least), some(found.most))
}
