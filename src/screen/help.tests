import ../helpers { check_widths }

test "the opening text explains the rest, and fits in 80 columns" {
  expect welcome()
    .contains("each tends one muscle in secret. It gains 16\nand the other two gain 4")
  check_widths(welcome())
}

test "the opening text and help list `recap`, which has no short form" {
  text = each(welcome(), help())
  expect text.contains("\n  recap  ") and text.contains("any word but `recap` and `steps`")
}

test "the list has both costs of every step" {
  expect step_list() == """
      step    difficulty   cost                       cost as a substitute
      tap     1            legs 2                     legs 3
      sway    1            back 2                     back 3
      chime   1            hands 2                    hands 3
      kick    2            legs 3, back 1             legs 5, back 1
      arch    2            back 3, hands 1            back 5, hands 1
      ring    2            legs 1, hands 3            legs 1, hands 5
      leap    3            legs 4, back 1, hands 1    legs 7, back 1, hands 1
      flip    3            legs 1, back 4, hands 1    legs 1, back 7, hands 1
      vault   3            legs 1, back 1, hands 4    legs 1, back 1, hands 7
    """
}
