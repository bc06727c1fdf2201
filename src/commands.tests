const asked: List<Step> = [:tap, :sway, :kick]

test "every step can be added by its name or its first letter" {
  step = each(Step.all)
  word = each(step.name, step.name.first_bytes(1))
  expect parse(word, []) == :move(:add(step))
}

test "case and spacing don't matter" {
  expect parse("  MATCH\t", asked) == :move(:answer(asked))
  expect parse("3 Ring   1 c", asked) == :move(:answer([:chime, :sway, :ring]))
  expect parse("Y", asked) == :move(:yield)
}

test "a muscle is tended by name or by first letters, in any case" {
  muscle = each(Muscle.all)
  line = "{each("tend", "t")} {each(muscle.name, muscle.name.first_bytes(1))}"
  expect parse(line, []) == :tend(muscle) and parse(line.upper_ascii(), []) == :tend(muscle)
}

test "`tend` needs just one muscle" {
  expect parse(each("tend", "tend feet", "tend legs back"), []) fails :no_such_muscle
}

test "`recap` has to be typed in full, and alone" {
  expect parse(each("recap", "RECAP", " Recap\t"), asked) == :recap
  expect parse(each("rec", "recaps", "recap 1", "1 recap"), asked) fails :unknown_command
  expect parse("r", asked) == :move(:add(:ring))
}

test "a line with any mistake in it isn't a move" {
  expect parse(each("", "dance", "1", "1 sway 2", "tap sway", "1 é"), asked) fails :unknown_command
  expect parse(each("0 tap", "4 tap", "-9223372036854775808 tap"), asked) fails :no_such_position
  expect parse("1 sway 1 chime", asked) fails :repeated_position
}

test "an answer that's spelled out reads back the same" (pairs: List<(Step, Step)>) {
  sequence = pairs.map(pair => pair.0)
  answer = pairs.map(pair => pair.1)
  expect parse(spell_answer(sequence, answer), sequence) == :move(:answer(answer))
}
