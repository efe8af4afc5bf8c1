"""Prints the fragments of a simulated sequencing run, for the scripts beside it.

usage: python3 simulate.py COUNT LENGTH COVERAGE ERROR_RATE
"""
import math
import random
import sys

count, length = int(sys.argv[1]), int(sys.argv[2])
coverage, error_rate = float(sys.argv[3]), float(sys.argv[4])

rng = random.Random(1)
size = max(length, int(count * length / coverage))
pieces = (rng.randbytes(min(1 << 20, size - done)) for done in range(0, size, 1 << 20))
genome = b"".join(pieces).translate(b"ACGT" * 64)
strands = (genome, genome[::-1].translate(bytes.maketrans(b"ACGT", b"TGCA")))

# One error in 25 is an N.
misreadings = {letter: b"ACGT".replace(bytes([letter]), b"") * 8 + b"N" for letter in b"ACGT"}


def letters_before_error():
    return int(math.log(1 - rng.random()) / math.log(1 - error_rate)) if error_rate else math.inf


next_error = letters_before_error()
with open(sys.stdout.fileno(), "wb", 1 << 20) as out:
    for _ in range(count):
        start = int(rng.random() * (size - length + 1))
        fragment = bytearray(strands[rng.getrandbits(1)][start:start + length])
        while next_error < length:
            fragment[next_error] = misreadings[fragment[next_error]][int(rng.random() * 25)]
            next_error += 1 + letters_before_error()
        next_error -= length
        out.write(fragment + b"\n")
