import ./dancer { TooTired }

test "advice comes only when matching wouldn't get the player through the turn" {
  expect advice([:tap], Reserves { legs: 4 }) is none
  expect advice([:tap], Reserves { legs: 1, back: 5 })
    == "You need a substitute to get through this turn. One way is `1 sway`."
  expect advice([:tap], Reserves { legs: 3 }) == "No answer would leave you enough for a new step."
}

test "a refusal names each muscle that falls short" {
  tired = TooTired { cost: Step.leap.cost(), left: Reserves { legs: 3, back: 1 } }
  expect refusal(:too_tired(tired), Floor { turn: :player })
    == "That would take 4 from your legs, where you have 3, and 1 from your hands, where you have 0."
}
