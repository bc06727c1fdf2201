# Notes

## Open questions about the spec

None.

## Rules that must always hold

1. Nobody dances a step that they lack the reserves for.
2. A reserve is always its deal, less the listed costs of the steps danced, plus exactly the gains of
   one rest between each two rounds. It's never below 0 or above 45. A substitute's extra is a listed cost.
3. A substitution always costs more in all than the step that it replaces.
4. Both estimates always include the truth, whatever was tended. The suspicion is no part of an
   estimate, and can be wrong.
5. The computer never peeks: its estimate uses only the steps that I've shown and their rounds, and
   its moves and what it tends use nothing of mine but those. So none of them depends on what I tend.
6. Until the finish, nothing that I see depends on the computer's reserves or on what it tended, if
   the same steps are danced. Then I see both dancers' true ones.
7. A line that's refused or mistyped costs me nothing, and it's still my turn or my rest.

## Other rules

- The seed decides both deals and who opens the first round. It's printed only at the end.
- A dancer may yield before or after answering.
- A player who has no move left but to yield does so without being asked, but is asked at every rest.
- The rest's prompt shows my reserves, both estimates as the round left them, and what each choice
  would leave me. It shows no suspicion, and its last line begins "Your rest?".
- At a rest, anything but a muscle to tend, `help`, `steps` or `quit` is refused with a line that says
  what to type. So is `tend` during a round.
- Quitting, or the end of the input, counts as the finish: it reveals the reserves and exits with 0.
  At a rest, neither dancer has then had that rest, and the next round hasn't begun.
- The weak spot is the muscle that had least when the round began, even if another has less left.
  Ties go to legs, then back, then hands.
- The computer's suspicion is shown once one muscle is at least 55% likely to be my weak spot in the
  current round. It draws on earlier rounds too.
- For each rest, the finish gives what each dancer tended and really gained. For each round begun, it
  gives both weak spots, and the computer's suspicion at that round's end or that it had none.
- The two closing sentences are about the last round begun. If the computer ends with no suspicion,
  they say whether it had suspected the true weak spot at that round's start or after any move in it.
- The player sees the same kind of estimate of the computer's reserves, but no guess at its weak spot.
- Commands ignore case, and a first letter will do for any word but `steps`. `t` alone is `tap`.
- Replies get no fixed delay.
