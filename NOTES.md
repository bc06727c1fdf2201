# Notes

## Open questions about the spec

None.

## Rules that must always hold

1. Nobody dances a step that they lack the reserves for.
2. A reserve is always its deal, less the listed costs of the steps danced, plus exactly the gains of
   one rest between each two rounds. It's never below 0 or above 45. A substitute's extra is a listed cost.
3. A substitute always costs more in all than the step that it replaces.
4. The truth is never ruled out, whatever is tended. Both estimates include it, and my true reserves
   are among those that my rival weighs when it chooses what to tend.
5. My rival never peeks: its estimate uses only the steps that I've shown and their rounds, and its
   moves and what it tends use nothing of mine but those. So none of them depends on what I tend.
6. Until the finish, nothing that I see, even in a recap, depends on my rival's reserves or on what it
   tended, if the same steps are danced. Then I see both dancers' true ones.
7. A line that's refused or mistyped costs me nothing, and it's still my turn or my rest.
8. A recap costs nothing and changes nothing, and every amount in it is what was really charged or gained.
9. No line of a duel or of `--help` passes 80 columns, and breaking a line loses none of its words.

## Other rules

- **The seed** decides both deals and who opens the first round. It's printed only at the end.
- **Commands** ignore case, and a first letter will do for any word but `steps` and `recap`. `t` alone
  is `tap`, and `?` is `help`. A step given as its own substitute is a plain match.
- **A yield** may come before or after answering, and gives nothing back.
- **The rest's prompt** shows my reserves, both estimates as the round left them, and what each choice
  would leave me. It shows no suspicion, and its last line begins "Your rest?".
- **At a rest,** anything but a muscle to tend, `recap`, `help`, `steps` or `quit` is refused with a line
  that says what to type. So is `tend` during a round.
- **The weak spot** stays the same for a whole round, even if another muscle has less left. Ties go to
  legs, then back, then hands. My rival's suspicion draws on every round so far, and is shown once one
  muscle is at least 55% likely to be my weak spot in this one. I'm shown no guess at my rival's.
- **A recap** is asked for alone on a line, and is followed by the same prompt again.
  - It has a heading for each round begun and each rest taken, oldest first, so a rest that I'm still
    being asked about isn't listed. A round with no moves yet says so, and each round closes with what
    each dancer has spent in it, even 0/0/0.
  - Each entry starts a new line, says who did what, and ends with the change to their reserves, as in
    `-4/1/1` or `+4/4/16`. A yield, forced or not, has no amount. At a rest, my entry comes first.
  - An answer is one entry with its whole cost. It says that the sequence was matched, or names each
    substitute, its position and the step that it replaced.
- **A long line** carries on below, indented by two spaces, or by six in a recap. Each line takes as
  much as fits, and none ends in a space. It's broken only here:
  - an answer, after the comma between two steps, or in a recap between two substitutes
  - the advice to a tired player, before "One way is", so that what I have to type stays whole
  - a refusal for lack of strength, before the "and" between two muscles
  - the closing sentence about my weak spot, after a comma
- **Quitting,** or the end of the input, counts as the finish: it reveals the reserves and exits with 0.
  At a rest, neither dancer has then had that rest, and the next round hasn't begun.
- **The finish** gives what each dancer really gained at each rest, and for each round begun, my rival's
  suspicion at its end or that it had none. The two closing sentences are about the last round begun.
  If my rival ends with no suspicion, they say whether it had suspected the true weak spot at that
  round's start or after any move in it.
