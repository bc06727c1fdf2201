# Reviews

## 2027-01-08, at f4a545a

**No bug found.**

### What I tried

- 6,000 duels with the built program, by six kinds of player, such as one who drains a muscle and one
  who always gives the dearest answer. A separate model checked the reserves, estimates, refusals for
  lack of strength, advice, forced yields, gains, weak spots and finish, and a recap at every prompt.
  They all agreed. That took in about 1,200 rests cut off at 45, 1,300 rounds with a tied weak spot,
  2,200 recaps with a line of exactly 80 columns, sequences of up to 8 steps, and quitting or ending the
  input at each kind of prompt. The rival never gave up a duel while it could dance on, and the longest
  wait for a prompt was 65 ms.
- Capitals, first letters, tabs, CR LF, an empty line, a last line with no ending, and text that isn't
  ASCII. Positions that are 0, negative, huge, repeated or out of order. A step as its own substitute,
  commands at the wrong stage, and answering or tending twice.
- The lowest and highest seeds and bad ones, a line of 300 MB, input that can't be read, a full output
  device, and the program piped into itself.

### For the owner to decide

- **Should a recap give the rival's rest?** TICKET.md says that a rest gives the muscle and the gain.
  With seed 2, `arch`, `match`, `vault`, `3 leap`, `tend hands`, `recap`, the rival's entry is only
  "Your rival tended a muscle in secret." This is the open question in NOTES.md. I'd keep it, since the
  ticket about rests requires that secret until the finish.

### Other gaps

- **Reply times hint at the rival's reserves,** as README.md says and the ticket about rests accepted.
  After `leap`, `match`, `leap`, the median reply took 14 ms when the rival's weak muscle was dealt 8,
  and 19 to 20 ms when it was dealt 12 to 16 (339 duels in all). A script could use that, but hardly a person.
- **Nothing checks whose steps the computer weighs at a rest.** It rightly weighs the player's. But in
  a scratch copy where `muscle_to_tend` weighed its own, every proof, test and script still passed.
- **A recap's printed amounts are only partly proved.** In a scratch copy whose recap left out the
  substitutes and their extras, and totaled only the player's first step, every proof still passed.
  Four tests failed.

## 2027-01-08, second review, at 588c6d1

**No bug found.** I looked at what the review above left out.

### What I tried

- **The suspicion,** in 8,000 duels by eight kinds of player, such as bluffers and early yielders. A
  separate model, with the program's formula and only the player's shown steps, agreed at all 111,000
  prompts in rounds, at each round's end, and on the closing sentence, which came in all four forms.
- **The rival's choices** in those duels. In 14,000 rests it never tended a muscle when another choice
  would have left at least as much in all three and more in one. It never yielded with fewer than two
  steps to answer. The best of my players won 27% of the time.
- **Seeds.** Each dancer got all 351 deals, and the rival opened half the duels. The player's weak
  muscle and its amount showed no link to the rival's, or to its opening step. 200 duels with no seed
  all replayed exactly from the seed printed. 1,000 duels read the same, after the opening text, as in
  the program from before the recap.
- **A terminal** in place of a pipe: Ctrl-D on an empty line and in mid-line, a stop and resume in
  mid-line, a resize, an arrow key, bad bytes, several lines pasted across a rest, an interrupt and a
  hang-up. Also cases 1 to 3 of the ticket about rests.

### For the owner to decide

- **Should the rival always take a certain win?** With seed 7501, type `leap`, `match`, `leap`, `match`,
  `flip`, `tend hands`, `match`, `vault`, `match`, `vault`, `tend hands`, `vault`, `match`, `vault`. It's
  one round each, and the rival has 9/17/14. For 9/16/3 it could answer flip, leap, flip and add kick,
  and no reserves that fit the player's steps could get through the next turn. It matches and adds arch
  instead, and loses to `match`, `flip`. It passed up such a win 124 times, and went on to lose after 6
  of them. Nothing promises perfect play, so I'd leave it.
- **Should every line fit in 80 columns?** With seed 35, `chime`, `1 chime 2 chime`, `ring`, the rival's
  answer takes 93. One of its answers passed 80 in 30% of the duels. Answers reached 164 columns, the
  advice 108, and the closing sentence 82. The tickets ask for 80 only of new lines and the recap, and
  these lines are older. I'd wrap them, since they hold the substitutions that a player has to read.
