# Notes

## Open questions about the spec

- **Does a substitute stay in the sequence?** The spec says to match "the last sequence", so here it
  does: the other dancer has to answer the sequence as it was last danced.
- **Is the extra for a substitution a "listed amount"?** Here it is. The list gives each step two
  costs, and the second applies when the step replaces another.
- **Must you answer before you may yield?** Here you may yield before or after answering, since a
  dancer who can't answer has to be able to yield.
- **Is the suspected weak spot part of the estimate that "always includes the truth"?** Here it
  isn't, or no bluff could work. The estimate is a range for each reserve. The suspected weak spot
  is a guess beside it, made from the same steps, and it can be wrong.
- **Do the computer's reserves have to be hidden from a stopwatch too?** Here they aren't. It replies
  as soon as it has decided, which tends to be a few milliseconds sooner when its weak muscle has
  less. A script could use that, though a person couldn't. Giving every reply a fixed delay would hide it.

## Rules that must always hold

1. Nobody dances a step that they lack the reserves for.
2. Each step costs exactly its listed amounts, and nothing else changes a reserve.
3. A substitution always costs more in all than the step that it replaces.
4. The computer's estimate of my reserves always includes the truth.
5. The computer never peeks: its estimate uses only the steps that I've shown, and its moves use
   nothing of mine but those.
6. I don't see the computer's reserves until the finish, and then I see both dancers' true ones.
7. A move that's refused or mistyped costs me nothing, and it's still my turn.

## Other rules

- The seed decides both deals and who opens the first round. It's printed only at the end.
- A player who has no move left but to yield does so without being asked.
- Quitting, or the end of the input, counts as the finish: it reveals the reserves and exits with 0.
- The weak spot is the muscle that was dealt the least, even if another has less left.
- The computer's suspicion is shown once one muscle is at least 55% likely to be the weak spot.
- The finish gives the computer's last suspicion. If it has none by then, the finish says whether it
  had suspected the true weak spot after any earlier move.
- The player sees the same kind of estimate of the computer's reserves, but no guess at its weak spot.
- Commands ignore case, and a first letter will do for any word but `steps`.
