"""Prints input that strains the limits of a block, a chain or the index, for the scripts beside it.

usage: python3 extremes.py KIND
"""
import random
import sys

rng = random.Random(1)


def letters(count, alphabet=b"ACGT"):
    return rng.randbytes(count).translate(alphabet * (256 // len(alphabet)))


def empty():
    return [b""] * 3_000_000


def many_short():
    """There are so many that their order is restored in larger groups."""
    return [letters(number % 5, b"ACGTACGN") for number in range(1009)] * 34_000


def unknown():
    """Every letter is an N, which has an entry in a column."""
    return [b"N" * 100] * 200_000


def half_unknown():
    return (letters(100, b"ACGTNNNN") for _ in range(200_000))


def identical():
    """There's only one seed, and its chain is deeper than a block allows."""
    return [b"A" * 64] * 1_000_000


def pairs():
    """A block has as many chains as it can."""
    for _ in range(150_000):
        yield from [letters(64)] * 2


def adapter():
    """The fragments share both their ends, and nothing else."""
    start, end = letters(42), letters(42)
    return (start + letters(172) + end for _ in range(100_000))


def shallow():
    """The genome is covered five times, so its drafts and their index want more than there is."""
    genome = b"".join(letters(1_000_000) for _ in range(60))
    starts = (rng.randrange(len(genome) - 150) for _ in range(2_000_000))
    return (genome[start:start + 150] for start in starts)


def many_indexes():
    """The index is made again and again, smaller and larger, as the drafts run out of room."""
    genome = letters(2_583_000)
    starts = (rng.randrange(len(genome) - 21) for _ in range(984_000))
    yield from (genome[start:start + 21] for start in starts)
    yield from (letters(8) for _ in range(1_000_000))
    yield from (letters(32, b"ACGT" * 3 + b"ACNN") for _ in range(53_000))


def longest():
    genome = letters(3_000_000)
    starts = (rng.randrange(len(genome) - 65_535) for _ in range(500))
    return (genome[start:start + 65_535] for start in starts)


def longest_apart():
    """The budget has less than 2% to spare, and the fixed allowance is small beside it."""
    return (letters(65_535) for _ in range(25_000))


def long_unknown():
    """Each first fragment all but fills a page of text and edits, and the second overfills it."""
    for number in range(3000):
        yield from [b"N" * 52_400, b"N" * (20_000 + number % 16 * 3000)]


def noisy_copies():
    """All the members are in one place, and their edits take more room than their letters."""
    original = letters(150)
    for _ in range(3_000_000):
        fragment = bytearray(original)
        for position, letter in zip(rng.choices(range(150), k=20), letters(20)):
            fragment[position] = letter
        yield fragment


def short_then_long():
    """The long fragments need all that the short ones left of the budget."""
    yield from (letters(40) for _ in range(2_000_000))
    yield from (letters(65_535) for _ in range(10_000))


def empty_then_misfits():
    """On the largest budget, the long fragments have room for more letters than can be counted."""
    yield from [b""] * 17_000_000
    yield from (letters(60_000, b"ACGT" * 63 + b"NNNN") for _ in range(300))


sys.stdout.buffer.writelines(line + b"\n" for line in globals()[sys.argv[1]]())
