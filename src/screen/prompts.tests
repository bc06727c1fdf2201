import ../helpers { amounts, check_breaks, reply_to }
import ../steps { least_difficulty }

test "a step of the sequence has its plain price, and its substitutes their dearer ones" {
  floor = Floor { turn: :player, stage: :answering, sequence: [:tap, :arch, :vault] }
  left = Reserves { legs: 20, back: 20, hands: 20 }
  expect ask_for_answer(View {
    side: :player,
    left,
    shown: Rounds {},
    other_shown: Rounds {},
    floor,
  }) == """
         sequence        substitutes     (costs are legs/back/hands)
      1  tap   2/0/0     sway  0/3/0   chime 0/0/3
      2  arch  0/3/1     kick  5/1/0   ring  1/0/5
      3  vault 1/1/4     leap  7/1/1   flip  1/7/1
    Your answer? Type `match`, a number and its substitute, or `yield`.
    """
}

test "advice comes only when matching wouldn't get the player through the turn" {
  expect advice([:tap], Reserves { legs: 4 }) is none
  expect advice([:tap], Reserves { legs: 1, back: 5 })
    == "You need a substitute to get through this turn. One way is `1 sway`."
  expect advice([:tap], Reserves { legs: 3 }) == "No answer would leave you enough for a new step."
}

test "long advice is broken before what there is to type" {
  expect reply_to(341, ["arch", "match", "flip", "match", "leap"]).contains("""

    You need a substitute to get through this turn.
      One way is `3 vault 4 ring 5 vault 6 vault`.
    Your answer?
    """)
}

// The least that any steps can cost in all, if they make a sequence of this length.
fn least_cost(length: Size) -> Int {
  List.filled_by(length, at => least_difficulty(at)).sum(difficulty => {
    costs = Step.all.filter(step => step.difficulty >= difficulty).map(step => step.cost().total())
    costs.min() else panic("there are steps of each difficulty")
  })
}

// What there is to type is never broken, so it only fits because strength runs out.
test "the longest advice that a duel could call for fits in 80 columns" {
  // Advice with nine substitutes would be for a turn that leaves ten steps or more. Each of a
  // dancer's turns leaves two more than their last, and nobody can pay for all of those.
  lengths = each([2, 4, 6, 8, 10], [3, 5, 7, 9, 11])
  extras = List.filled_by(9, at => least_difficulty(at))
  expect Step.all.all(step => step.extra >= step.difficulty)
  expect lengths.sum(length => least_cost(length)) + extras.sum() > 3 * rests.most

  check_breaks(advice(List.filled(8, Step.tap), amounts(1, 1, 45)) else panic("tap is too dear"), [
    "You need a substitute to get through this turn.",
    "One way is `1 chime 2 chime 3 chime 4 chime 5 chime 6 chime 7 chime 8 chime`.",
  ])
}
