import ../dancer { TooTired }
import ../helpers { amounts, check_breaks, reply_to }

test "a refusal names each muscle that falls short" {
  tired = TooTired { cost: Step.leap.cost(), left: Reserves { legs: 3, back: 1 } }
  expect refusal(:refused_move(:too_tired(tired)), :adding)
    == "That would take 4 from your legs, where you have 3,\n  and 1 from your hands, where you have 0."
}

test "a long refusal is broken between two muscles" {
  expect reply_to(341, ["arch", "match", "flip", "match", "leap", "match"]) == """
    That would take 14 from your legs, where you have 7,
      and 10 from your back, where you have 7.
    """
}

test "any refusal for lack of strength is broken only between two muscles, and loses no word" {
  cost = Reserves { legs: each(1, 9, 46), back: each(1, 9, 46), hands: each(1, 9, 46) }
  has = each(1, 45)
  needs = Muscle.all
    .filter(muscle => cost.in_muscle(muscle) > has)
    .map(muscle => "{cost.in_muscle(muscle)} from your {muscle.name}, where you have {has}")
  if needs.is_empty() { return }
  told =
    refusal(:refused_move(:too_tired(TooTired { cost, left: amounts(has, has, has) })), :adding)
  check_breaks(told, "That would take {needs.join(",\nand ")}.".lines().map(need => "{need}"))
}
