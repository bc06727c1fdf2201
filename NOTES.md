# Notes

## Open questions about the spec

None.

## Rules that must always hold

1. Nobody dances a step that they lack the reserves for.
2. A reserve is always its deal, less the listed costs of the steps danced, plus exactly the gains of
   one rest between each two rounds. It's never below 0 or above 45. A substitute's extra is a listed cost.
3. A substitution always costs more in all than the step that it replaces.
4. Both estimates always include the truth, whatever was tended. The suspicion is no part of an
   estimate, and can be wrong.
5. The computer never peeks: its estimate uses only the steps that I've shown and their rounds, and
   its moves and what it tends use nothing of mine but those. So none of them depends on what I tend.
6. Until the finish, nothing that I see depends on the computer's reserves or on what it tended, if
   the same steps are danced. Then I see both dancers' true ones.
7. A line that's refused or mistyped costs me nothing, and it's still my turn or my rest.
8. Asking for a recap costs nothing and changes nothing: the duel goes on exactly as it would have
   without it.
9. Every amount in a recap is what was really charged or gained.
10. When the computer chooses what to tend, my true reserves are among those that it weighs, whatever
    I tend.
11. No line of a duel passes 80 columns, and breaking a line loses none of its words.

## Other rules

- The seed decides both deals and who opens the first round. It's printed only at the end.
- A dancer may yield before or after answering.
- A player who has no move left but to yield does so without being asked, but is asked at every rest.
- The rest's prompt shows my reserves, both estimates as the round left them, and what each choice
  would leave me. It shows no suspicion, and its last line begins "Your rest?".
- At a rest, anything but a muscle to tend, `recap`, `help`, `steps` or `quit` is refused with a line
  that says what to type. So is `tend` during a round.
- `recap`, alone on the line, works at any prompt, and is followed by the same prompt again. It has a
  heading for each round begun and each rest taken, oldest first, so a rest that I'm still being asked
  about isn't listed.
- Each entry of a recap starts a new line, says who did what, and ends with the change to their
  reserves, as in `-4/1/1` or `+4/4/16`. An answer is one entry with its whole cost: it says that the
  sequence was matched, or names each substitute, its position and the step that it replaced. A yield,
  forced or not, has no amount. At a rest, my entry comes before my rival's.
- In a recap, each round closes with what each dancer has spent in it, even 0/0/0, and a round with no
  moves yet says so. A long answer there carries on below, indented by six spaces, and is only broken
  between two substitutes.
- A recap says of my rival's rest only that a muscle was tended in secret, with no amount. The secret
  (rule 6) outranks the recap.
- Outside a recap, a line that would pass 80 columns carries on below, indented by two spaces. Each line
  takes as much as fits, and none ends in a space. It's broken only here:
  - an answer, after the comma between two steps
  - the advice to a tired player, before "One way is", so that what I have to type stays whole
  - a refusal for lack of strength, before the "and" between two muscles
  - the closing sentence about my weak spot, after a comma
- `--help` fits in 80 columns too.
- Quitting, or the end of the input, counts as the finish: it reveals the reserves and exits with 0.
  At a rest, neither dancer has then had that rest, and the next round hasn't begun.
- The weak spot is the muscle that had least when the round began, even if another has less left.
  Ties go to legs, then back, then hands.
- The computer's suspicion is shown once one muscle is at least 55% likely to be my weak spot in the
  current round. It draws on earlier rounds too.
- For each rest, the finish gives what each dancer tended and really gained. For each round begun, it
  gives both weak spots, and the computer's suspicion at that round's end or that it had none.
- The two closing sentences are about the last round begun. If the computer ends with no suspicion,
  they say whether it had suspected the true weak spot at that round's start or after any move in it.
- The player sees the same kind of estimate of the computer's reserves, but no guess at its weak spot.
- Commands ignore case, and a first letter will do for any word but `steps` and `recap`. `t` alone is
  `tap`, and `r` is `ring`.
- The computer needn't take every certain win.
- Replies get no fixed delay.
