import ./helpers { amounts, steps_costing }

test "each rest triples the secrets" {
  rest_count = each(0..3)
  expect Set.of(all(rest_count)).size == all(rest_count).size == 351 * 3.pow(rest_count)
}

test "a rest pays for the steps after it, and for none before it" {
  secret = Secret { dealt: amounts(36, 39, 15), tended: [:hands] }
  steps = steps_costing(0, 0, 16)
  expect secret.reserves_left(Rounds { earlier: [[]], current: steps }) == amounts(40, 43, 15)
  expect secret.reserves_left(Rounds { earlier: [steps] }) is none
}

test "the excess that one rest lost doesn't come back at the next" {
  secret = Secret { dealt: amounts(40, 36, 14), tended: [:legs, :back] }
  expect secret.rested_after([[], steps_costing(10, 20, 0)]) == amounts(39, 36, 22)
}
