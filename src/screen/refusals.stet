// Says why a line wasn't accepted.
part of screen

pub type Objection = mistyped(Mistake) | refused_move(Refusal) | tend_in_a_round

// A rest has one reply to every line that's refused, and a round has one to any kind of `tend`.
pub fn refusal(objection: Objection, stage: Stage) -> Text {
  if stage is :resting {
    return "That won't do at a rest. Type `tend legs`, `tend back` or `tend hands`."
  }

  match objection {
    :tend_in_a_round | :mistyped(:no_such_muscle) => if stage is :answering {
      "That's for a rest. Type `match`, a number and its substitute, or `yield`."
    } else {
      "That's for a rest. Type the name of a step, or `yield`."
    }
    :refused_move(:wrong_stage) => if stage is :answering {
      "Answer the sequence before you add a step."
    } else {
      "There's nothing to answer now. Add a step, or yield."
    }
    :refused_move(:wrong_length(asked)) => "The sequence has {asked.with_noun("step", "steps")}."
    :refused_move(:wrong_difficulty(asked, given)) =>
      "A substitute has to be just as difficult, so {given.name} can't replace {asked.name}."
    :refused_move(:too_easy(least)) => "By now a new step has to be of difficulty {least} or more."
    :refused_move(:too_tired(tired)) => lack_of_strength(tired.cost, tired.left)
    :mistyped(:unknown_command) => "That isn't a command. Type `help` to see them."
    :mistyped(:no_such_position) => "The sequence has no step with that number."
    :mistyped(:repeated_position) => "Give each number only once."
  }
}

fn lack_of_strength(cost: Reserves, left: Reserves) -> Text {
  short = Muscle.all.filter(muscle => cost.in_muscle(muscle) > left.in_muscle(muscle))
  needs = short.map(muscle => {
    "{cost.in_muscle(muscle)} from your {muscle.name}, where you have {left.in_muscle(muscle)}"
  })

  wrapped(listing("That would take ", needs, ".", conjunction: "and "))
}
