#!/usr/bin/env python3
"""Plays the built program, $PROGRAM, a line at a time, and keeps its own books from what's printed."""
import itertools
import os
import random
import re
import signal
import subprocess

MUSCLES = ["legs", "back", "hands"]
COST = r"(\w+ \d+(?:, \w+ \d+)*)"
PRICE = r"(\w+) +(\d+)/(\d+)/(\d+)"
PROMPTS = ("Your answer?", "Your new step?", "Your rest?")
DEALS = [
    deal
    for deal in itertools.product(range(8, 46), repeat=3)
    if sum(deal) == 90 and min(deal) <= 16
]


def amounts(cost):
    listed = dict(part.split() for part in cost.split(", "))
    return [int(listed.get(muscle, 0)) for muscle in MUSCLES]


def prices(line):
    return [(name, [int(amount) for amount in cost]) for name, *cost in re.findall(PRICE, line)]


def listed_steps():
    """Maps each step to its difficulty, its cost and its cost as a substitute."""
    printed = subprocess.run([os.environ["PROGRAM"]], input="steps\n", capture_output=True, text=True)
    rows = re.findall(rf"^  (\w+) +(\d) +{COST} +{COST}$", printed.stdout, re.MULTILINE)
    assert len(rows) == 9
    return {name: (int(level), amounts(cost), amounts(extra)) for name, level, cost, extra in rows}


def play(seed, steps, with_recaps=False):
    """Types moves at random, legal or not, and returns every line that was printed.

    `with_recaps` types the same moves, but first asks for a recap at each prompt.
    """
    rng, lines, has_recapped = random.Random(seed), [], False
    command = [os.environ["PROGRAM"], "--seed", str(seed)]
    with subprocess.Popen(command, stdin=subprocess.PIPE, stdout=subprocess.PIPE, text=True) as game:
        reply = None
        for line in game.stdout:
            lines.append(line.rstrip("\n"))
            if line.startswith("Your answer?"):
                reply = lambda: rng.choice(["match", f"{rng.randint(1, 5)} {rng.choice(list(steps))}"])
            elif line.startswith("Your new step?"):
                reply = lambda: rng.choice(list(steps))
            elif line.startswith("Your rest?"):
                reply = lambda: f"tend {rng.choice(MUSCLES + ['feet'])}"
            elif not line.startswith(("That ", "A substitute has", "By now", "The sequence has")):
                continue
            if with_recaps and line.startswith(PROMPTS):
                has_recapped = not has_recapped
                if has_recapped:
                    print("recap", file=game.stdin, flush=True)
                    continue
            print("yield" if rng.random() < 0.04 else reply(), file=game.stdin, flush=True)
    assert game.returncode == 0
    for line in lines:
        assert len(line) <= 80 and not line.endswith(" "), line
    return lines


def rejoined(lines):
    """Returns the lines with each answer on just one. It may only have been broken where it had to be."""
    whole = []
    for above, line in zip([""] + lines, lines):
        if whole and re.match(r"(You answer|Your rival answers): .*,$", whole[-1]):
            next_step = re.match(r"  (\w[^,.]*[,.])", line)[1]
            assert len(f"{above} {next_step}") > 80
            whole[-1] += line[1:]
        else:
            whole.append(line)
    return whole


def split_recaps(lines):
    """Returns the lines without each recap and its repeated prompt, and the recaps' entries."""
    others, recaps, at = [], [], 0
    while at < len(lines):
        if not lines[at].startswith("=== The duel so far"):
            others.append(lines[at])
            at += 1
            continue
        assert others.pop() == ""
        end = lines.index("", at)
        recaps.append("\n".join(lines[at + 1 : end]).replace("\n      ", " ").split("\n"))
        at = next(later for later in range(end, len(lines)) if lines[later].startswith(PROMPTS)) + 1
        assert others[end - at :] == lines[end:at]
    return others, recaps


def least_difficulty(sequence):
    return min(1 + len(sequence) // 2, 3)


def answer_prices(sequence, steps):
    """What a prompt should offer: each step of the sequence, and then its substitutes."""
    offers = []
    for asked in sequence:
        offers.append((asked, steps[asked][1]))
        for name, (level, _, dearer) in steps.items():
            if level == steps[asked][0] and name != asked:
                offers.append((name, dearer))
    return offers


def new_step_prices(sequence, left, steps):
    return [
        (name, cost)
        for name, (level, cost, _) in steps.items()
        if level >= least_difficulty(sequence) and all(takes <= has for takes, has in zip(cost, left))
    ]


def paid(left, cost):
    return [has - takes for has, takes in zip(left, cost)]


def rested(left, tended):
    return [min(has + (16 if muscle == tended else 4), 45) for muscle, has in zip(MUSCLES, left)]


def slashed(amounts):
    return "/".join(map(str, amounts))


def check(lines, recaps, steps):
    def final(label):
        [line] = [line for line in lines if line.startswith(f"  {label}")]
        assert lines.index(line) > finish
        return [int(word) for word in line.split()[-3:]]

    def pay(who, cost):
        left[who] = paid(left[who], cost)
        assert min(left[who]) >= 0
        possible[who] = [after for had in possible[who] if min(after := paid(had, cost)) >= 0]

    def rest(who):
        """Takes the next rest that the finish lists for this dancer, and returns its muscle and gain."""
        tended, gain = rests[who].pop(0)
        after = rested(left[who], tended)
        assert gain == slashed(paid(after, left[who]))
        left[who] = after
        possible[who] = [rested(had, muscle) for had in possible[who] for muscle in MUSCLES]
        return tended, gain

    def round_recap():
        you, rival = (slashed(paid(began[who], left[who])) for who in left)
        spent = f"  Spent this round: you {you}, rival {rival}"
        return [f"Round {rounds}", *(entries or ["  No moves yet."]), spent]

    [finish] = [at for at, line in enumerate(lines) if re.match("=== .* wins? the duel", line)]
    left = {"You": final("You began"), "Your rival": final("Your rival began")}
    possible = {who: DEALS for who in left}
    closing = "\n".join(lines[finish:])
    rests = {who: re.findall(rf"{who} tended \w+ (\w+) and gained ([\d/]+)", closing) for who in left}
    weak_spots = re.findall(r"Weak spots: your (\w+), and your rival's (\w+)", closing)
    sequence, offered, yields = [], [], {"You": 0, "Your rival": 0}
    rounds, earlier = 0, []
    for line in lines:
        offered += prices(line)
        if line.startswith(PROMPTS):
            assert recaps.pop(0) == earlier + round_recap()
        if line.startswith("==="):
            assert line.endswith(f": you {yields['Your rival']}, rival {yields['You']} ===")
            assert line.startswith("=== You win") == (yields["Your rival"] == 2)
            assert line.startswith("=== Your rival wins") == (yields["You"] == 2)
            sequence = []
            if line.startswith("=== Round"):
                assert weak_spots.pop(0) == tuple(MUSCLES[has.index(min(has))] for has in left.values())
                rounds, began, entries = rounds + 1, dict(left), []
        elif found := re.match(r"(You|Your rival) .* yields? the round\.$", line):
            yields[found[1]] += 1
            entries.append(f"  {found[1]} yielded the round.")
        elif line.startswith("Your answer?"):
            assert offered == answer_prices(sequence, steps)
            offered = []
        elif line.startswith("Your new step?"):
            assert offered == new_step_prices(sequence, left["You"], steps)
            offered = []
        elif line.startswith("Your rest?"):
            assert offered == [(muscle, rested(left["You"], muscle)) for muscle in MUSCLES]
        elif found := re.match(r"You tend your (\w+), and gain ([\d/]+)", line):
            earlier += round_recap() + [f"Rest {rounds}", f"  You tended your {found[1]}: +{found[2]}"]
            assert rest("You") == found.groups()
            offered = []
        elif line == "Your rival has rested too.":
            rest("Your rival")
            earlier.append("  Your rival tended a muscle in secret.")
        elif found := re.match(r"(You|Your rival) adds? (\w+):", line):
            assert steps[found[2]][0] >= least_difficulty(sequence)
            pay(found[1], steps[found[2]][1])
            sequence.append(found[2])
            entries.append(f"  {found[1]} added {found[2]}: -{slashed(steps[found[2]][1])}")
        elif found := re.match(r"(You|Your rival) answers?: (.*)\.$", line):
            answer = [part.split()[0] for part in found[2].split(", ")]
            assert len(answer) == len(sequence)
            had, swaps = left[found[1]], []
            for position, (asked, given) in enumerate(zip(sequence, answer), 1):
                assert steps[given][0] == steps[asked][0]
                pay(found[1], steps[given][1 if given == asked else 2])
                if given != asked:
                    swaps.append(f"{given} for {asked} at {position}")
            sequence = answer
            did = f"answered with {', '.join(swaps)}" if swaps else "matched the sequence"
            entries.append(f"  {found[1]} {did}: -{slashed(paid(had, left[found[1]]))}")
        elif line.startswith("  You have"):
            assert [int(word) for word in line.split()[-3:]] == left["You"]
        elif found := re.match(r"  Your rival (thinks|thought|may)", line):
            who = "Your rival" if found[1] == "may" else "You"
            for cell, amount, may_have in zip(line.split()[-3:], left[who], zip(*possible[who])):
                ends = cell.split("-")
                assert min(may_have) == int(ends[0]) <= amount <= int(ends[-1]) == max(may_have)
    assert not recaps and not weak_spots and not any(rests.values())
    assert closing.count(" tended ") == 2 * (sum(yields.values()) - 1)
    assert left == {"You": final("You end"), "Your rival": final("Your rival ends")}


signal.alarm(300)  # A prompt that's never flushed would leave both sides waiting.
steps = listed_steps()
for seed in range(60):
    print("seed", seed)
    lines, recaps = split_recaps(play(seed, steps, with_recaps=True))
    check(rejoined(lines), recaps, steps)
    if seed < 10:  # Playing every duel twice would double this script's time.
        assert lines == play(seed, steps)
