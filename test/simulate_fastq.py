"""Prints a simulated run as FASTQ, with the fragments that simulate.py gives for the same arguments.

usage: python3 simulate_fastq.py LEVELS COUNT LENGTH COVERAGE ERROR_RATE [messy]

LEVELS is 4 or 40. A quality resembles the one before it, and they fall towards the end of a line.
"""
import itertools
import os
import random
import subprocess
import sys

levels, length = int(sys.argv[1]), int(sys.argv[3])
rng = random.Random(2)


def names():
    tile, x, y = 1101, 1000, 1000
    while True:
        x += rng.randint(1, 400)
        if x > 32_000:
            x, y = x - 31_000, y + rng.randint(15, 17)
        if y > 37_000:
            tile, y = tile + 1, 1000
        yield b"@A00123:45:HG7KMDSXX:1:%d:%d:%d 1:N:0:ATCACGTT+GGCTATAC" % (tile, x, y)


def moves(position):
    """A table from a random byte to a move. Adding that to a level gives an index into NEXT."""
    falls = 8 + 24 * position // length
    if levels == 4:
        shares = [256 - 96 - falls, 96, falls - falls // 2, falls // 2 - 1, 1]
    else:
        shares = [falls + 8, 48, 152 - falls, 36, 12]
    return bytes(40 * move for move, share in enumerate(shares) for _ in range(share))


if levels == 4:
    # The moves are: recover, stay, and drop to each of the three lower levels.
    NEXT = [[3, level, 2, 1, 0][move] % 4 for move in range(5) for level in range(40)]
    LETTERS = b"#,:F"
else:
    NEXT = [min(max(level + move - 2, 0), 39) for move in range(5) for level in range(40)]
    LETTERS = bytes(range(35, 75))


def quality_lines(count):
    """All the lines take each step together, as the bytes of one long number."""
    text, column = bytearray(b"\n" * (count * (length + 1))), bytes([levels - 1]) * count
    for position in range(length):
        drawn = rng.randbytes(count).translate(moves(position))
        indexes = int.from_bytes(column, "big") + int.from_bytes(drawn, "big")
        column = indexes.to_bytes(count, "big").translate(bytes(NEXT).ljust(256))
        text[position::length + 1] = column.translate(LETTERS.ljust(256))
    return text.splitlines()


simulate = [sys.executable, os.path.join(os.path.dirname(__file__), "simulate.py"), *sys.argv[2:]]
with subprocess.Popen(simulate, stdout=subprocess.PIPE) as fragments:
    titles = names()
    while lines := list(itertools.islice(fragments.stdout, 20_000)):
        records = zip(lines, quality_lines(len(lines)), titles)
        sys.stdout.buffer.write(b"".join(
            [b"%b\n%b+\n%b\n" % (title, line, qualities) for line, qualities, title in records]
        ))
sys.exit(fragments.returncode)
