import ./dancer { TooTired }
import ./helpers { amounts, check_widths, reply_to }
import ./steps { least_difficulty }

test "advice comes only when matching wouldn't get the player through the turn" {
  expect advice([:tap], Reserves { legs: 4 }) is none
  expect advice([:tap], Reserves { legs: 1, back: 5 })
    == "You need a substitute to get through this turn. One way is `1 sway`."
  expect advice([:tap], Reserves { legs: 3 }) == "No answer would leave you enough for a new step."
}

test "a refusal names each muscle that falls short" {
  tired = TooTired { cost: Step.leap.cost(), left: Reserves { legs: 3, back: 1 } }
  expect refusal(:too_tired(tired), Floor { turn: :player })
    == "That would take 4 from your legs, where you have 3,\n  and 1 from your hands, where you have 0."
}

test "the list has both costs of every step" {
  expect step_list() == """
      step    difficulty   cost                       cost as a substitute
      tap     1            legs 2                     legs 3
      sway    1            back 2                     back 3
      chime   1            hands 2                    hands 3
      kick    2            legs 3, back 1             legs 5, back 1
      arch    2            back 3, hands 1            back 5, hands 1
      ring    2            legs 1, hands 3            legs 1, hands 5
      leap    3            legs 4, back 1, hands 1    legs 7, back 1, hands 1
      flip    3            legs 1, back 4, hands 1    legs 1, back 7, hands 1
      vault   3            legs 1, back 1, hands 4    legs 1, back 1, hands 7
    """
}

test "a step of the sequence has its plain price, and its substitutes their dearer ones" {
  floor = Floor { turn: :player, stage: :answering, sequence: [:tap, :arch, :vault] }
  left = Reserves { legs: 20, back: 20, hands: 20 }
  expect ask_for_answer(View {
    side: :player,
    left,
    shown: Rounds {},
    other_shown: Rounds {},
    floor,
  }) == """
         sequence        substitutes     (costs are legs/back/hands)
      1  tap   2/0/0     sway  0/3/0   chime 0/0/3
      2  arch  0/3/1     kick  5/1/0   ring  1/0/5
      3  vault 1/1/4     leap  7/1/1   flip  1/7/1
    Your answer? Type `match`, a number and its substitute, or `yield`.
    """
}

test "the opening text explains the rest, and fits in 80 columns" {
  expect welcome()
    .contains("each tends one muscle in secret. It gains 16\nand the other two gain 4")
  check_widths(welcome())
}

test "the opening text and help list `recap`, which has no short form" {
  text = each(welcome(), help())
  expect text.contains("\n  recap  ") and text.contains("any word but `recap` and `steps`")
}

test "the rival's long answer carries on below, and a short one stays on its line" {
  expect reply_to(35, ["chime", "1 chime 2 chime"])
    .starts_with("You answer: chime (instead of sway), chime (instead of sway).\n\n")
  expect reply_to(35, ["chime", "1 chime 2 chime", "ring"]).contains("""

    Your rival answers: sway (instead of chime), sway (instead of chime),
      kick (instead of ring).

    """)
}

test "long advice is broken before what there is to type" {
  expect reply_to(341, ["arch", "match", "flip", "match", "leap"]).contains("""

    You need a substitute to get through this turn.
      One way is `3 vault 4 ring 5 vault 6 vault`.
    Your answer?
    """)
}

test "a long refusal is broken between two muscles" {
  expect reply_to(341, ["arch", "match", "flip", "match", "leap", "match"]) == """
    That would take 14 from your legs, where you have 7,
      and 10 from your back, where you have 7.
    """
}

test "the player's long answer carries on below, and a refusal before it costs nothing" {
  answer = "3 vault 4 ring 5 vault 6 vault"
  reply = reply_to(341, ["arch", "match", "flip", "match", "leap", "match", answer])
  expect reply == reply_to(341, ["arch", "match", "flip", "match", "leap", answer])
  expect reply.starts_with("""
    You answer: arch, tap, vault (instead of flip), ring (instead of kick),
      vault (instead of leap), vault (instead of leap).

    """)
}

test "a long closing sentence is broken after a comma" {
  lines = [
    "match", "sway", "3 kick", "kick", "5 flip", "leap", "tend hands", "match", "sway", "match",
    "arch", "3 vault", "vault",
  ]
  expect reply_to(48, lines).contains("""

    Your weak spot was your hands, and your rival found it,
      but then lost track of it.

    """)
}

// `text` has to be these phrases, each one whole, with as many on each line as fit in 80 columns.
fn check_breaks(text: Str, phrases: [Text]) {
  expect text.replace("\n  ", " ") == phrases.join(" ")
  check_widths(text)
  var told = 0
  for line in text.lines() {
    first = told
    while phrases[first..told].join(" ").size < line.trim_start().size { told += 1 }
    expect line.trim_start() == phrases[first..told].join(" ")
    if phrases.get(told) is some(next) { expect "{line} {next}".size > 80 }
  }
}

// Cuts a sentence after each comma.
fn clauses_of(sentence: Str) -> List<Text> {
  sentence.replace(", ", ",\n").lines().map(clause => "{clause}")
}

test "an answer of any length is broken only between two steps, and loses no word" (
  side: Side,
  first: (Step, Step),
  later: List<(Step, Step)>,
) {
  pairs = [first] + later
  named = pairs.map(((asked, given)) => if given == asked {
    "{given.name}"
  } else {
    "{given.name} (instead of {asked.name})"
  })

  who = if side is :player { "You answer" } else { "Your rival answers" }
  told = move_text(side, :answer(pairs.map(pair => pair.1)), pairs.map(pair => pair.0))
  check_breaks(told, clauses_of("{who}: {named.join(", ")}."))
}

test "any refusal for lack of strength is broken only between two muscles, and loses no word" {
  cost = Reserves { legs: each(1, 9, 46), back: each(1, 9, 46), hands: each(1, 9, 46) }
  has = each(1, 45)
  needs = Muscle.all
    .filter(muscle => cost.in_muscle(muscle) > has)
    .map(muscle => "{cost.in_muscle(muscle)} from your {muscle.name}, where you have {has}")
  if needs.is_empty() { return }
  told =
    refusal(:too_tired(TooTired { cost, left: amounts(has, has, has) }), Floor { turn: :player })
  check_breaks(told, "That would take {needs.join(",\nand ")}.".lines().map(need => "{need}"))
}

// The least that any steps can cost in all, if they make a sequence of this length.
fn least_cost(length: Size) -> Int {
  List.filled_by(length, at => least_difficulty(at)).sum(difficulty => {
    costs = Step.all.filter(step => step.difficulty >= difficulty).map(step => step.cost().total())
    costs.min() else panic("there are steps of each difficulty")
  })
}

// What there is to type is never broken, so it only fits because strength runs out.
test "the longest advice that a duel could call for fits in 80 columns" {
  // Advice with nine substitutes would be for a turn that leaves ten steps or more. Each of a
  // dancer's turns leaves two more than their last, and nobody can pay for all of those.
  lengths = each([2, 4, 6, 8, 10], [3, 5, 7, 9, 11])
  extras = List.filled_by(9, at => least_difficulty(at))
  expect Step.all.all(step => step.extra >= step.difficulty)
  expect lengths.sum(length => least_cost(length)) + extras.sum() > 3 * rests.most

  check_breaks(advice(List.filled(8, Step.tap), amounts(1, 1, 45)) else panic("tap is too dear"), [
    "You need a substitute to get through this turn.",
    "One way is `1 chime 2 chime 3 chime 4 chime 5 chime 6 chime 7 chime 8 chime`.",
  ])
}
