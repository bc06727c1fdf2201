import ./helpers { amounts }

test "the tended muscle gains 16, and the others 4" {
  expect rested(amounts(14, 23, 7), :hands) == amounts(18, 27, 23)
  expect rested(amounts(14, 23, 7), :legs) == amounts(30, 27, 11)
  expect rested(amounts(0, 0, 0), :back) == amounts(4, 16, 4)
}

test "whatever would go above 45 is lost" {
  expect rested(amounts(40, 36, 14), :legs) == amounts(45, 40, 18)
  expect gain(amounts(40, 36, 14), :back) == amounts(4, 9, 4)
  expect gain(amounts(45, 43, 2), :hands) == amounts(0, 2, 16)
}

test "a tie for the weakest goes to the legs, and then to the back" {
  expect rested(amounts(14, 23, 2), :hands) == amounts(18, 27, 18)
  expect each(amounts(18, 27, 18), amounts(4, 16, 4), amounts(4, 4, 16)).weakest() == :legs
  expect amounts(16, 4, 4).weakest() == :back
}
