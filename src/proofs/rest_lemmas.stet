// The lemmas by which a dancer's secret still explains their steps after a rest.
part of secrets

// A rest changes nothing in the rounds before it.
proof fn leaves_the_past(was: Secret, now: Secret, earlier: [List<Danced>]) {
  require now.follows(was) and earlier.size <= was.tended.size

  claim every muscle: Muscle {
    now.rested_amount(earlier, muscle) == was.rested_amount(earlier, muscle)
  }

  if not earlier.is_empty() { leaves_the_past(was, now, earlier[..earlier.size - 1]) }
}

pub proof fn rest_is_explained(was: Secret, now: Secret, before: Rounds, after: Rounds) {
  require was.explains(before) and now.follows(was)
  require after.earlier == before.earlier + [before.current] and after.current.is_empty()

  claim now.explains(after)
  claim every muscle: Muscle {
    now.amount_left(after, muscle)
      == rules.after_rest(was.amount_left(before, muscle), now.tended.last() == muscle)
  }

  leaves_the_past(was, now, before.earlier)
  prove every round, steps in after.earlier { now.pays_for(steps, after.earlier[..round]) } by {
    leaves_the_past(was, now, before.earlier[..round])
  }
}
