#!/usr/bin/env python3
"""Draws inputs of awkward shapes, large enough to take many rounds and blocks, and checks that
every fragment comes back within the budget, from the least that's accepted to the most there is.

usage: shapes.py [FIRST_SEED END_SEED MEGABYTES], with the built program in $PROGRAM

budget.py draws even runs on random genomes. These have repeats, mixed lengths, bad ends and sudden
changes, which reach other paths.
"""
import os
import random
import subprocess
import sys

WITHIN = [sys.executable, os.path.join(os.path.dirname(__file__), "within.py")]
OTHER_STRAND = bytes.maketrans(b"ACGT", b"TGCA")
LENGTHS = [0, 1, 20, 21, 22, 55, 56, 57, 64, 112, 150, 254, 255, 256, 1000, 9000, 65_534, 65_535]
MOST_BUDGET = 2**32 - 1


def letters(rng, count, alphabet=b"ACGT"):
    return rng.randbytes(count).translate((alphabet * 256)[:256])


def misread(rng, text, count, alphabet):
    changed = bytearray(text)
    for letter in letters(rng, count if text else 0, alphabet):
        changed[rng.randrange(len(text))] = letter
    return bytes(changed)


def draw_genome(rng, size):
    """Stretches that are new, of few letters, in tandem, or near copies of what came before."""
    genome, longest = bytearray(letters(rng, 100)), rng.choice([100, 3000, 300_000])
    kinds = rng.sample(["new", "new", "few", "tandem", "copy", "hairpin"], rng.randint(1, 4))
    while len(genome) < size:
        kind, count = rng.choice(kinds), rng.randint(1, longest)
        if kind == "new":
            stretch = letters(rng, count)
        elif kind == "few":
            stretch = letters(rng, count, rng.choice([b"AT", b"AC", b"AAAAAAAAAAAAAAAG"]))
        elif kind == "tandem":
            unit = letters(rng, rng.choice([1, 2, 7, 21, 171]))
            stretch = (unit * (count // len(unit) + 1))[:count]
        elif kind == "copy":
            start = rng.randrange(len(genome))
            stretch = genome[start:start + count]
        else:
            stretch = genome[-count:][::-1].translate(OTHER_STRAND)
        genome += misread(rng, stretch, len(stretch) // rng.choice([30, 300, 10**9]), b"ACGT")
    return bytes(genome[:size])


def draw_part(rng, genome, size):
    """Fragments with about that many letters in all."""
    lengths = rng.sample(LENGTHS, rng.choice([1, 1, 2, 5]))
    count = size * len(lengths) // (sum(lengths) + 40 * len(lengths)) + 1
    starts = [rng.randrange(len(genome)) for _ in range(count)]
    if rng.random() < 0.3:
        starts.sort(reverse=rng.random() < 0.5)
    most_errors = rng.choice([0, 0, 2, 9, 40, 300])
    errors = rng.choice([b"ACGT", b"ACGT", b"ACGTN", b"N"])
    bad_ends, copies = rng.choice([0, 0, 0.1, 0.6]), rng.choice([0, 0, 0.5, 0.999])

    fragments = []
    for start in starts:
        if fragments and rng.random() < copies:
            fragments.append(fragments[-1])
            continue
        text = genome[start:start + rng.choice(lengths)]
        if rng.random() < bad_ends:
            kept = len(text) - rng.randint(0, len(text) // 2)
            text = text[:kept] + letters(rng, len(text) - kept)
        if most_errors:
            text = misread(rng, text, rng.randint(0, min(most_errors, len(text) // 6)), errors)
        fragments.append(text[::-1].translate(OTHER_STRAND) if rng.getrandbits(1) else text)
    return fragments


def least_budget(fragments):
    words = least = 0
    for count, text in enumerate(fragments, 1):
        words += 1 + (len(text) + 31) // 32 * (1 + (b"N" in text))
        least = max(least, 16 + (8.125 * words - (4 << 20)) / count)
    return int(least) + 1


def check(seed, size):
    rng = random.Random(seed)
    genome = draw_genome(rng, size // rng.choice([1, 4, 30, 300]))
    part_count = rng.randint(1, 4)
    parts = [draw_part(rng, genome, size // part_count) for _ in range(part_count)]
    fragments = [text for part in parts for text in part]
    if rng.random() < 0.3:
        rng.shuffle(fragments)
    with open("in", "wb") as out:
        out.writelines(text + b"\n" for text in fragments)

    least, is_good = least_budget(fragments), True
    for budget in [least, int(least * rng.uniform(1, 2)), MOST_BUDGET]:
        is_ordered = rng.random() < 0.6
        options = ["--memory", str(budget), "--mismatches", str(rng.choice([0, 1, 8, 40, 255]))]
        options += ["--ordered"] * is_ordered
        program = [*WITHIN, str(budget), str(len(fragments)), os.environ["PROGRAM"]]
        failed = subprocess.call([*program, "pack", "in", "packed", *options])
        failed = failed or subprocess.call([*program, "unpack", "packed", "out"])
        if not failed:
            with open("out", "rb") as out:
                back = out.read().split(b"\n")[:-1]
            failed = back != fragments if is_ordered else sorted(back) != sorted(fragments)
        if failed:
            print(f"seed {seed} failed:", *options, flush=True)
            is_good = False
    return is_good


if __name__ == "__main__":
    first_seed, end_seed, megabytes = map(int, sys.argv[1:] or [0, 8, 16])
    sys.exit(not all([check(seed, megabytes << 20) for seed in range(first_seed, end_seed)]))
