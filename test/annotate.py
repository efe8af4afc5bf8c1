"""Turns the fragments on standard input into FASTQ, for the scripts beside it.

usage: python3 annotate.py NAME_SIZE random|constant

Random names and qualities take the most to keep. Constant ones take next to nothing, and so are
accepted on a budget that has no room for their text.
"""
import random
import sys

name_size, is_random = int(sys.argv[1]), sys.argv[2] == "random"
rng = random.Random(3)

NAME_BYTES = bytes(range(256)).replace(b"\r", b"\xff").replace(b"\n", b"\0")
QUALITIES = (bytes(range(33, 127)) * 3)[:256]


def drawn(size, table):
    return rng.randbytes(size).translate(table) if is_random else b"I" * size


for line in sys.stdin.buffer:
    name, qualities = drawn(name_size, NAME_BYTES), drawn(len(line) - 1, QUALITIES)
    sys.stdout.buffer.write(b"@%b\n%b+\n%b\n" % (name, line, qualities))
