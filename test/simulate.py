"""Prints the fragments of a simulated sequencing run, for the scripts beside it.

usage: python3 simulate.py COUNT LENGTH COVERAGE ERROR_RATE [messy]

With `messy`, a quarter of the genome is repeats, and a tenth of the fragments have a bad end.
"""
import math
import random
import sys

count, length = int(sys.argv[1]), int(sys.argv[2])
coverage, error_rate = float(sys.argv[3]), float(sys.argv[4])
is_messy = sys.argv[5:] == ["messy"]

rng = random.Random(1)


def letters(size):
    pieces = (rng.randbytes(min(1 << 20, size - done)) for done in range(0, size, 1 << 20))
    return b"".join(pieces).translate(b"ACGT" * 64)


def other_strand(text):
    return text[::-1].translate(bytes.maketrans(b"ACGT", b"TGCA"))


def changed(text, rate):
    return bytes(
        rng.choice(b"ACGT".replace(bytes([letter]), b"")) if rng.random() < rate else letter
        for letter in text
    )


def genome_with_repeats(size):
    short_element, long_element = letters(300), letters(6000)
    genome = bytearray()
    while len(genome) < size:
        kind, rate = rng.random(), rng.uniform(0.02, 0.15)
        if kind < 0.6:
            repeat = changed(short_element + b"A" * rng.randrange(10, 40), rate)
        elif kind < 0.78:
            repeat = changed(long_element[rng.randrange(4000):][:rng.randrange(200, 2200)], rate)
        else:
            repeat = (letters(rng.randint(1, 6)) * 120)[:rng.randrange(20, 120)]
        genome += letters(rng.randrange(2500)) + rng.choice([repeat, other_strand(repeat)])
    return bytes(genome[:size])


def spoil_end(fragment):
    kind, size = rng.random(), min(length, rng.randint(5, 75))
    if kind < 0.5:
        fragment[-size:] = adapter[:size]
    elif kind < 0.6:
        fragment[-size:] = b"G" * size
    else:
        fragment[-size:] = changed(fragment[-size:], 0.3)


size = max(length, int(count * length / coverage))
genome = genome_with_repeats(size) if is_messy else letters(size)
strands = (genome, other_strand(genome))
adapter = letters(75) if is_messy else b""

# One error in 25 is an N.
misreadings = {letter: b"ACGT".replace(bytes([letter]), b"") * 8 + b"N" for letter in b"ACGT"}


def letters_before_error():
    return int(math.log(1 - rng.random()) / math.log(1 - error_rate)) if error_rate else math.inf


next_error = letters_before_error()
with open(sys.stdout.fileno(), "wb", 1 << 20) as out:
    for _ in range(count):
        start = int(rng.random() * (size - length + 1))
        fragment = bytearray(strands[rng.getrandbits(1)][start:start + length])
        if is_messy and rng.random() < 0.1:
            spoil_end(fragment)
        while next_error < length:
            fragment[next_error] = misreadings[fragment[next_error]][int(rng.random() * 25)]
            next_error += 1 + letters_before_error()
        next_error -= length
        out.write(fragment + b"\n")
