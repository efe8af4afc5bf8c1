#!/usr/bin/env python3
"""Draws inputs and options of every kind, and checks what must hold for any that are accepted:
packing and unpacking stay within the budget, and every fragment comes back.

usage: budget.py [FIRST_SEED END_SEED MEGABYTES], with the built program in $PROGRAM

The budgets are near the least that's accepted, and the inputs are large beside the fixed allowance.
"""
import os
import random
import subprocess
import sys
import zlib

WITHIN = [sys.executable, os.path.join(os.path.dirname(__file__), "within.py")]
LENGTHS = [0, 12, 21, 22, 32, 36, 64, 100, 150, 254, 256, 384, 1024, 4096, 20_000, 65_535]
CHUNK = 1 << 20

# Letters are drawn as codes from 0 to 3, so that an error is an XOR. One of 4 makes an N.
LETTERS = b"ACGTNNNN" * 32
OTHER_STRAND = bytes([3, 2, 1, 0] * 64)


def draw_part(rng, packed_size):
    """Part of an input: a run on a genome of its own, which needs about that much memory."""
    length = rng.choice(LENGTHS)
    shortest = rng.choice([length, length, length // 2, 0])
    return dict(
        count=packed_size // (40 + (length + shortest) // 8),
        lengths=(shortest, length),
        coverage=rng.choice([0.5, 2, 5, 30, 3000, 1e9]),
        errors=rng.choice([0, 0, 0.003, 0.01, 0.05, 0.1]),
        unknowns=rng.choice([0, 0, 0, 0, 0, 0.001, 0.02, 0.6]),
        is_sorted=rng.random() < 0.2,
    )


def chunks_of(rng, count, lengths, coverage, errors, unknowns, is_sorted):
    """Yields the part's fragments, a list at a time."""
    shortest, longest = lengths
    places = 1 + int(count * (shortest + longest) / 2 / coverage)
    genome = b"".join(rng.randbytes(CHUNK) for _ in range((places + longest) // CHUNK + 1))
    genome = genome[:places + longest].translate(bytes(range(4)) * 64)
    strands = (genome, genome[::-1].translate(OTHER_STRAND))

    noise = bytearray(2 * CHUNK)
    for rate, changes in [(errors, [1, 2, 3]), (unknowns, [4])]:
        for position in rng.choices(range(len(noise)), k=int(rate * len(noise))):
            noise[position] = changes[position % len(changes)]

    step = CHUNK // (longest + 1)
    for first in range(0, count, step):
        numbers = range(first, min(first + step, count))
        sizes = rng.choices(range(shortest, longest + 1), k=len(numbers))
        starts = [int(places * (i / count if is_sorted else rng.random())) for i in numbers]
        codes = b"".join([
            strands[i & 1][start:start + size] for i, start, size in zip(numbers, starts, sizes)
        ])
        mask = noise[rng.randrange(CHUNK):][:len(codes)]
        misread = int.from_bytes(codes, "big") ^ int.from_bytes(mask, "big")
        text, end = misread.to_bytes(len(codes), "big").translate(LETTERS), 0
        yield [text[end:(end := end + size)] for size in sizes]


def write_input(rng, parts):
    """Returns the count of fragments, and about the least budget that's accepted for them."""
    count = words = least = 0
    with open("in", "wb") as out:
        for part in parts:
            for lines in chunks_of(rng, **part):
                out.write(b"\n".join(lines) + b"\n")
                count += len(lines)
                words += sum([1 + ((len(line) + 31) >> 5 << (78 in line)) for line in lines])
                least = max(least, 16 + (8.125 * words - (4 << 20)) / count)
    return count, int(least * 1.002) + 1


def digest(name):
    with open(name, "rb") as lines:
        return sum(map(zlib.crc32, lines))


def check(seed, packed_size):
    rng = random.Random(seed)
    part_count = rng.choice([1, 2, 2, 3])
    parts = [draw_part(rng, packed_size // part_count) for _ in range(part_count)]

    # Long fragments that came first would need a budget that leaves much to spare for the others.
    parts.sort(key=lambda part: sum(part["lengths"]))
    count, least = write_input(rng, parts)
    budget = int(least * rng.choice([1, 1, 1.1, 1.3, 1.6]))
    is_ordered, is_piped = rng.random() < 0.7, rng.random() < 0.3
    options = ["--memory", str(budget), "--mismatches", str(rng.choice([0, 8, 8, 30, 255]))]
    options += ["--ordered"] * is_ordered
    os.environ["STET_CORES"] = str(rng.choice([1, 4, 4, 4, 64, 64]))

    program = [*WITHIN, str(budget), str(count), os.environ["PROGRAM"]]
    with subprocess.Popen(["cat", "in" if is_piped else os.devnull], stdout=subprocess.PIPE) as cat:
        pack = [*program, "pack", "-" if is_piped else "in", "packed", *options]
        failed = subprocess.call(pack, stdin=cat.stdout)
    with open("out", "wb") as out:
        failed |= subprocess.call([*program, "unpack", "packed", "-"], stdout=out)
    failed |= subprocess.call(["cmp", "in", "out"]) if is_ordered else digest("in") != digest("out")
    if failed:
        print(f"seed {seed} failed on {os.environ['STET_CORES']} cores:", *options, parts, flush=True)
    return not failed


if __name__ == "__main__":
    first_seed, end_seed, megabytes = map(int, sys.argv[1:] or [0, 3, 400])
    sys.exit(not all([check(seed, megabytes << 20) for seed in range(first_seed, end_seed)]))
