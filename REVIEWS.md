# Reviews

## 2027-01-08, at f4a545a

**No bug found.**

### What I tried

- 6,000 duels with the built program, by six kinds of player, such as one who drains a muscle and one
  who always gives the dearest answer. A separate model checked the reserves, estimates, refusals for
  lack of strength, advice, forced yields, gains, weak spots and finish, and a recap at every prompt.
  They all agreed. That took in about 1,200 rests cut off at 45, 1,300 rounds with a tied weak spot,
  2,200 recaps with a line of exactly 80 columns, sequences of up to 8 steps, and quitting or ending the
  input at each kind of prompt. The rival never gave up a duel while it could dance on, and the longest
  wait for a prompt was 65 ms.
- Capitals, first letters, tabs, CR LF, an empty line, a last line with no ending, and text that isn't
  ASCII. Positions that are 0, negative, huge, repeated or out of order. A step as its own substitute,
  commands at the wrong stage, and answering or tending twice.
- The lowest and highest seeds and bad ones, a line of 300 MB, input that can't be read, a full output
  device, and the program piped into itself.

### For the owner to decide

- **Should a recap give the rival's rest?** TICKET.md says that a rest gives the muscle and the gain.
  With seed 2, `arch`, `match`, `vault`, `3 leap`, `tend hands`, `recap`, the rival's entry is only
  "Your rival tended a muscle in secret." This is the open question in NOTES.md. I'd keep it, since the
  ticket about rests requires that secret until the finish.

### Other gaps

- **Reply times hint at the rival's reserves,** as README.md says and the ticket about rests accepted.
  After `leap`, `match`, `leap`, the median reply took 14 ms when the rival's weak muscle was dealt 8,
  and 19 to 20 ms when it was dealt 12 to 16 (339 duels in all). A script could use that, but hardly a person.
- **Nothing checks whose steps the computer weighs at a rest.** It rightly weighs the player's. But in
  a scratch copy where `muscle_to_tend` weighed its own, every proof, test and script still passed.
- **A recap's printed amounts are only partly proved.** In a scratch copy whose recap left out the
  substitutes and their extras, and totaled only the player's first step, every proof still passed.
  Four tests failed.
