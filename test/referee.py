#!/usr/bin/env python3
"""Plays the built program, $PROGRAM, a line at a time, and keeps its own books from what's printed."""
import itertools
import os
import random
import re
import signal
import subprocess

MUSCLES = ["legs", "back", "hands"]
COST = r"(\w+ \d+(?:, \w+ \d+)*)"
PRICE = r"(\w+) +(\d+)/(\d+)/(\d+)"
WHO = r"(You|Your rival)"
PROMPTS = ("Your answer?", "Your new step?", "Your rest?")
DEALS = [
    deal
    for deal in itertools.product(range(8, 46), repeat=3)
    if sum(deal) == 90 and min(deal) <= 16
]


def amounts(cost):
    listed = dict(part.split() for part in cost.split(", "))
    return [int(listed.get(muscle, 0)) for muscle in MUSCLES]


def prices(line):
    return [(name, [int(amount) for amount in cost]) for name, *cost in re.findall(PRICE, line)]


def listed_steps():
    """Maps each step to its difficulty, its cost and its cost as a substitute."""
    printed = subprocess.run([os.environ["PROGRAM"]], input="steps\n", capture_output=True, text=True)
    rows = re.findall(rf"^  (\w+) +(\d) +{COST} +{COST}$", printed.stdout, re.MULTILINE)
    assert len(rows) == 9
    return {name: (int(level), amounts(cost), amounts(extra)) for name, level, cost, extra in rows}


def play(seed, steps, with_recaps=False):
    """Types moves at random, legal or not, and returns every line that was printed.

    `with_recaps` types the same moves, but first asks for a recap at each prompt.
    """
    rng, lines, has_recapped = random.Random(seed), [], False
    command = [os.environ["PROGRAM"], "--seed", str(seed)]
    with subprocess.Popen(command, stdin=subprocess.PIPE, stdout=subprocess.PIPE, text=True) as game:
        reply = None
        for line in game.stdout:
            lines.append(line.rstrip("\n"))
            if line.startswith("Your answer?"):
                reply = lambda: rng.choice(["match", f"{rng.randint(1, 5)} {rng.choice(list(steps))}"])
            elif line.startswith("Your new step?"):
                reply = lambda: rng.choice(list(steps))
            elif line.startswith("Your rest?"):
                reply = lambda: f"tend {rng.choice(MUSCLES + ['feet'])}"
            elif not line.startswith(("That ", "A substitute has", "By now", "The sequence has")):
                continue
            if with_recaps and line.startswith(PROMPTS):
                has_recapped = not has_recapped
                if has_recapped:
                    print("recap", file=game.stdin, flush=True)
                    continue
            print("yield" if rng.random() < 0.04 else reply(), file=game.stdin, flush=True)
    assert game.returncode == 0
    for line in lines:
        assert len(line) <= 80 and not line.endswith(" "), line
    return lines


def rejoined(lines, indent):
    """Returns the lines with each answer on just one. It may only have been broken where it had to be."""
    whole = []
    for above, line in zip([""] + lines, lines):
        if whole and re.match(rf" *{WHO} (answers?:|answered with) .*,$", whole[-1]):
            next_phrase = re.match(rf"{indent}(\w[^,]*,?)", line)[1]
            assert len(f"{above} {next_phrase}") > 80
            whole[-1] += " " + line.lstrip()
        else:
            whole.append(line)
    return whole


def split_recaps(lines):
    """Returns the lines without each recap and its repeated prompt, and each recap's own lines."""
    others, recaps, at = [], [], 0
    while at < len(lines):
        if not lines[at].startswith("=== The duel so far"):
            others.append(lines[at])
            at += 1
            continue
        assert others.pop() == ""
        end = lines.index("", at)
        recaps.append(lines[at + 1 : end])
        at = next(later for later in range(end, len(lines)) if lines[later].startswith(PROMPTS)) + 1
        assert others[end - at :] == lines[end:at]
    return others, recaps


def least_difficulty(sequence):
    return min(1 + len(sequence) // 2, 3)


def answer_prices(sequence, steps):
    """What a prompt should offer: each step of the sequence, and then its substitutes."""
    offers = []
    for asked in sequence:
        offers.append((asked, steps[asked][1]))
        for name, (level, _, dearer) in steps.items():
            if level == steps[asked][0] and name != asked:
                offers.append((name, dearer))
    return offers


def new_step_prices(sequence, left, steps):
    return [
        (name, cost)
        for name, (level, cost, _) in steps.items()
        if level >= least_difficulty(sequence) and all(takes <= has for takes, has in zip(cost, left))
    ]


def paid(left, cost):
    return [has - takes for has, takes in zip(left, cost)]


def rested(left, tended):
    return [min(has + (16 if muscle == tended else 4), 45) for muscle, has in zip(MUSCLES, left)]


def slashed(amounts):
    return "/".join(map(str, amounts))


def numbers_in(row):
    return [int(word) for word in row.split()[-3:]]


def revealed(label, lines, finish):
    """The reserves in one row of the closing table, which mustn't be printed anywhere else."""
    [row] = [line for line in lines if line.startswith(f"  {label}")]
    assert lines.index(row) > finish
    return numbers_in(row)


class Books:
    """One dancer's reserves, kept from the deal and the rests that the finish reveals."""

    def __init__(self, dealt, rests):
        self.left = dealt
        self.at_round_start = dealt
        self.possible = DEALS  # All that an onlooker could think is left.
        self.rests_to_come = rests
        self.rounds_lost = 0

    def begin_round(self):
        """Returns the round's weak spot."""
        self.at_round_start = self.left
        return MUSCLES[self.left.index(min(self.left))]

    def pay(self, cost):
        self.left = paid(self.left, cost)
        assert min(self.left) >= 0
        self.possible = [after for had in self.possible if min(after := paid(had, cost)) >= 0]

    def spent_this_round(self):
        return paid(self.at_round_start, self.left)

    def rest(self):
        """Takes the next rest that the finish lists, and returns its muscle and gain."""
        tended, gain = self.rests_to_come.pop(0)
        after = rested(self.left, tended)
        assert gain == slashed(paid(after, self.left))
        self.left = after
        self.possible = [rested(had, muscle) for had in self.possible for muscle in MUSCLES]
        return tended, gain

    def check_estimate(self, row):
        for cell, amount, may_have in zip(row.split()[-3:], self.left, zip(*self.possible)):
            ends = cell.split("-")
            assert min(may_have) == int(ends[0]) <= amount <= int(ends[-1]) == max(may_have)


class ExpectedRecap:
    """What a recap should say by now."""

    def __init__(self, you, rival):
        self.you, self.rival = you, rival
        self.earlier = []  # The lines for the rounds and rests that are over.
        self.round = 0
        self.entries = []

    def begin_round(self):
        self.round += 1
        self.entries = []

    def add_yield(self, who):
        self.entries.append(f"  {who} yielded the round.")

    def add_new_step(self, who, step, cost):
        self.entries.append(f"  {who} added {step}: -{slashed(cost)}")

    def add_answer(self, who, sequence, answer, cost):
        swaps = [
            f"{given} for {asked} at {position}"
            for position, (asked, given) in enumerate(zip(sequence, answer), 1)
            if given != asked
        ]
        did = f"answered with {', '.join(swaps)}" if swaps else "matched the sequence"
        self.entries.append(f"  {who} {did}: -{slashed(cost)}")

    def add_your_rest(self, tended, gain):
        self.earlier = self.lines() + [f"Rest {self.round}", f"  You tended your {tended}: +{gain}"]

    def add_rivals_rest(self):
        self.earlier.append("  Your rival tended a muscle in secret.")

    def lines(self):
        yours, rivals = slashed(self.you.spent_this_round()), slashed(self.rival.spent_this_round())
        spent = f"  Spent this round: you {yours}, rival {rivals}"
        return [*self.earlier, f"Round {self.round}", *(self.entries or ["  No moves yet."]), spent]


class Referee:
    """Follows a duel a line at a time, with a method for each kind of line."""

    def __init__(self, steps, books, weak_spots, recaps):
        self.steps = steps
        self.books = books
        self.you, self.rival = books["You"], books["Your rival"]
        self.weak_spots_to_come = weak_spots
        self.recaps_to_come = recaps
        self.recap = ExpectedRecap(self.you, self.rival)
        self.sequence = []
        self.offered = []  # The prices that were printed since the last prompt.

    def read(self, line):
        self.offered += prices(line)
        for pattern, handle in [
            (r"(===.*)", self.on_heading),
            (rf"{WHO} .* yields? the round\.$", self.on_yield),
            (rf"{WHO} adds? (\w+):", self.on_new_step),
            (rf"{WHO} answers?: (.*)\.$", self.on_answer),
            (r"You tend your (\w+), and gain ([\d/]+)", self.on_your_rest),
            (r"Your rival has rested too\.$", self.on_rivals_rest),
            (r"  You have(.*)", self.on_your_reserves),
            (r"  Your rival (?:thinks|thought)(.*)", self.you.check_estimate),
            (r"  Your rival may(.*)", self.rival.check_estimate),
            (r"Your answer\?", self.on_answer_prompt),
            (r"Your new step\?", self.on_new_step_prompt),
            (r"Your rest\?", self.on_rest_prompt),
        ]:
            if found := re.match(pattern, line):
                handle(*found.groups())
                return

    def on_heading(self, line):
        assert line.endswith(f": you {self.rival.rounds_lost}, rival {self.you.rounds_lost} ===")
        assert line.startswith("=== You win") == (self.rival.rounds_lost == 2)
        assert line.startswith("=== Your rival wins") == (self.you.rounds_lost == 2)
        self.sequence = []
        if line.startswith("=== Round"):
            weak_spots = self.you.begin_round(), self.rival.begin_round()
            assert self.weak_spots_to_come.pop(0) == weak_spots
            self.recap.begin_round()

    def on_yield(self, who):
        self.books[who].rounds_lost += 1
        self.recap.add_yield(who)

    def on_new_step(self, who, step):
        level, cost, _ = self.steps[step]
        assert level >= least_difficulty(self.sequence)
        self.books[who].pay(cost)
        self.recap.add_new_step(who, step, cost)
        self.sequence.append(step)

    def on_answer(self, who, told):
        answer = [part.split()[0] for part in told.split(", ")]
        assert len(answer) == len(self.sequence)
        books = self.books[who]
        had = books.left
        for asked, given in zip(self.sequence, answer):
            level, cost, dearer = self.steps[given]
            assert level == self.steps[asked][0]
            books.pay(cost if given == asked else dearer)
        self.recap.add_answer(who, self.sequence, answer, paid(had, books.left))
        self.sequence = answer

    def on_your_rest(self, tended, gain):
        self.recap.add_your_rest(tended, gain)
        assert self.you.rest() == (tended, gain)
        self.offered = []  # The gain looked like a price.

    def on_rivals_rest(self):
        self.rival.rest()
        self.recap.add_rivals_rest()

    def on_your_reserves(self, row):
        assert numbers_in(row) == self.you.left

    def on_answer_prompt(self):
        self.check_prompt(answer_prices(self.sequence, self.steps))

    def on_new_step_prompt(self):
        self.check_prompt(new_step_prices(self.sequence, self.you.left, self.steps))

    def on_rest_prompt(self):
        self.check_prompt([(muscle, rested(self.you.left, muscle)) for muscle in MUSCLES])

    def check_prompt(self, offers):
        assert self.offered == offers
        assert self.recaps_to_come.pop(0) == self.recap.lines()
        self.offered = []


def check(lines, recaps, steps):
    """Opens the books from what the finish reveals, and holds the whole duel to them."""
    lines = rejoined(lines, indent=" " * 2)
    recaps = [rejoined(recap, indent=" " * 6) for recap in recaps]
    [finish] = [at for at, line in enumerate(lines) if re.match("=== .* wins? the duel", line)]
    closing = "\n".join(lines[finish:])
    books = {}
    for who in ["You", "Your rival"]:
        rests = re.findall(rf"{who} tended \w+ (\w+) and gained ([\d/]+)", closing)
        books[who] = Books(revealed(f"{who} began", lines, finish), rests)
    weak_spots = re.findall(r"Weak spots: your (\w+), and your rival's (\w+)", closing)

    referee = Referee(steps, books, weak_spots, recaps)
    for line in lines:
        referee.read(line)

    assert not referee.recaps_to_come and not referee.weak_spots_to_come
    rounds = sum(kept.rounds_lost for kept in books.values())
    assert closing.count(" tended ") == 2 * (rounds - 1)
    for who, kept in books.items():
        assert not kept.rests_to_come and kept.left == revealed(f"{who} end", lines, finish)


signal.alarm(300)  # A prompt that's never flushed would leave both sides waiting.
steps = listed_steps()
for seed in range(60):
    print("seed", seed)
    lines, recaps = split_recaps(play(seed, steps, with_recaps=True))
    check(lines, recaps, steps)
    if seed < 10:  # Playing every duel twice would double this script's time.
        assert lines == play(seed, steps)
