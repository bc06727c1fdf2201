// Says why a line wasn't accepted.
part of screen

pub fn mistake(kind: Mistake, stage: Stage) -> Text {
  if stage is :resting { return out_of_place(stage) }
  match kind {
    :unknown_command => "That isn't a command. Type `help` to see them."
    :no_such_position => "The sequence has no step with that number."
    :repeated_position => "Give each number only once."
    :no_such_muscle => out_of_place(stage)
  }
}

// Refuses `tend` during a round, or a line that has no use at a rest.
pub table out_of_place(stage: Stage) -> Str {
  :answering => "That's for a rest. Type `match`, a number and its substitute, or `yield`."
  :adding    => "That's for a rest. Type the name of a step, or `yield`."
  :resting   => "That won't do at a rest. Type `tend legs`, `tend back` or `tend hands`."
  :finished  => "The duel is over."
}

pub fn refusal(reason: Refusal, floor: Floor) -> Text {
  match reason {
    :wrong_stage if floor.stage is :answering => "Answer the sequence before you add a step."
    :wrong_stage => "There's nothing to answer now. Add a step, or yield."
    :wrong_length(asked) => "The sequence has {asked.with_noun("step", "steps")}."
    :wrong_difficulty(asked, given) =>
      "A substitute has to be just as difficult, so {given.name} can't replace {asked.name}."
    :too_easy(least) => "By now a new step has to be of difficulty {least} or more."
    :too_tired(tired) => {
      short =
        Muscle.all.filter(muscle => tired.cost.in_muscle(muscle) > tired.left.in_muscle(muscle))
      needs = short.map(
        muscle => "{tired.cost.in_muscle(muscle)} from your {muscle.name}, where you have {tired.left.in_muscle(muscle)}"
      )
      wrapped(listing("That would take ", needs, ".", conjunction: "and "))
    }
  }
}
