#!/usr/bin/env python3
"""Draws FASTQ with names and qualities of every kind, and checks what must hold for any that's
accepted: packing and unpacking stay within the budget, and every byte comes back.

usage: fastq_budget.py [FIRST_SEED END_SEED MEGABYTES], with the built program in $PROGRAM

The budgets are near the least that's accepted, which is found by trying.
"""
import os
import random
import re
import subprocess
import sys

import budget

REFUSAL = re.compile(r"readpack: line \d+: the fragments so far need (\d+) .*\n.* exited with 1\n")
NAME_SIZES = [0, 8, 30, 60, 60, 250, 4000, 65_535]
ANY_BYTE = bytes(range(256)).replace(b"\r", b"\xff").replace(b"\n", b"\0")
ALPHABETS = {
    "any": ANY_BYTE,
    "numbers": b"123456789 :_-/.x" * 16,
    "digits": (b"0123456789" * 26)[:256],
    "same": b"x" * 256,
}
QUALITIES = [b"I", b"FFFFF:,#", bytes(range(35, 75)), bytes(range(33, 127))]


def draw_part(rng, text_size):
    """Part of an input, with about that much text."""
    letters = budget.draw_part(rng, 0)
    name_size = rng.choice(NAME_SIZES)
    letters["count"] = 1 + text_size // (20 + name_size + sum(letters["lengths"]))
    return dict(
        letters=letters,
        name_size=name_size,
        alphabet=rng.choice(["any", "any", "numbers", "digits", "same"]),
        repeats=rng.choice([0, 0, 0.5, 1]),
        qualities=rng.choice(QUALITIES),
    )


def write_part(rng, out, letters, name_size, alphabet, repeats, qualities):
    quality_table = (qualities * 256)[:256]
    for lines in budget.chunks_of(rng, **letters):
        for line in lines:
            name = rng.randbytes(name_size).translate(ALPHABETS[alphabet])
            repeated = name if rng.random() < repeats else b""
            scores = rng.randbytes(len(line)).translate(quality_table)
            out.write(b"@%b\n%b\n+%b\n%b\n" % (name, line, repeated, scores))


def run_within(bytes_each, count, arguments, source=None):
    """Returns the message, which is empty if the program succeeded."""
    command = [*budget.WITHIN, str(bytes_each), str(count), os.environ["PROGRAM"], *arguments]
    return subprocess.run(command, stdin=source, stderr=subprocess.PIPE, text=True).stderr


def pack(bytes_each, count, options, is_piped):
    arguments = ["pack", "-" if is_piped else "in", "packed", "--memory", str(bytes_each), *options]
    with subprocess.Popen(["cat", "in" if is_piped else os.devnull], stdout=subprocess.PIPE) as cat:
        return run_within(bytes_each, count, arguments, cat.stdout)


def least_budget(count, options):
    """Finds it to within half a percent. Each refusal has to stay within its budget too."""
    refused, accepted, tried = 0, None, 1
    while True:
        message = pack(tried, count, options, is_piped=False)
        if needed := REFUSAL.fullmatch(message):
            refused = tried
        else:
            assert not message, message
            accepted = tried

        if accepted is None:
            tried = max(int(needed[1]), 2 * refused)
        elif accepted - refused > 1 + accepted // 200:
            tried = (refused + accepted) // 2
        else:
            return accepted


def check(seed, text_size):
    rng = random.Random(seed)
    part_count = rng.choice([1, 1, 2, 3])
    parts = [draw_part(rng, text_size // part_count) for _ in range(part_count)]

    # Large records that came first would need a budget that leaves much to spare for the others.
    parts.sort(key=lambda part: -part["letters"]["count"])
    with open("in", "wb") as out:
        for part in parts:
            write_part(rng, out, **part)

    count = sum(part["letters"]["count"] for part in parts)
    options = ["--mismatches", str(rng.choice([0, 8, 8, 30, 255]))]
    is_piped, slack = rng.random() < 0.3, rng.choice([1, 1, 1.03, 1.1, 1.3, 1.6])
    os.environ["STET_CORES"] = str(rng.choice([1, 4, 4, 4, 64, 64]))
    print(f"seed {seed}, on {os.environ['STET_CORES']} cores:", *options, parts, flush=True)

    bytes_each = int(least_budget(count, options) * slack)
    message = pack(bytes_each, count, options, is_piped)
    message += run_within(bytes_each, count, ["unpack", "packed", "out"])
    assert not message, message
    subprocess.run(["cmp", "in", "out"], check=True)


first_seed, end_seed, megabytes = map(int, sys.argv[1:] or [0, 8, 60])
for seed in range(first_seed, end_seed):
    check(seed, megabytes << 20)
