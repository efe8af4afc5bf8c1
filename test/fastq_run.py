#!/usr/bin/env python3
"""Packs a simulated run of FASTQ with 4 quality levels, and one with 40, and checks each archive's
size and both commands' memory.

usage: fastq_run.py [COUNT [timed]], with the built program in $PROGRAM

With `timed`, each command also has to beat `gzip -1`. That needs an idle machine.
"""
import lzma
import os
import subprocess
import sys
import time

HERE, PROGRAM = os.path.dirname(__file__), os.environ["PROGRAM"]
COUNT, *TIMED = sys.argv[1:] or ["100000"]


def shell(script):
    return subprocess.check_output(["sh", "-ec", script])


def seconds_for(script):
    began = time.monotonic()
    shell(script)
    return time.monotonic() - began


def run_within(bytes_each, arguments):
    within = [sys.executable, f"{HERE}/within.py", str(bytes_each), COUNT]
    subprocess.run([*within, PROGRAM, *arguments.split()], check=True)


def size_of_three_parts():
    letters = shell("awk 'NR % 4 == 2' in | \"$PROGRAM\" pack - - --ordered")
    names, qualities = (lzma.compress(shell(f"awk 'NR % 4 == {line}' in")) for line in [1, 0])
    return len(letters) + len(names) + len(qualities)


for levels, bytes_each, options in [(4, 128, "--memory 128"), (4, 256, ""), (40, 256, "")]:
    with open("in", "wb") as out:
        run = [str(levels), COUNT, "150", "30", "0.005"]
        subprocess.run([sys.executable, f"{HERE}/simulate_fastq.py", *run], stdout=out, check=True)

    run_within(bytes_each, f"pack in packed {options}")
    run_within(bytes_each, "unpack packed out")
    assert subprocess.call(["cmp", "in", "out"]) == 0
    if options:
        continue

    sizes = (os.path.getsize("packed"), size_of_three_parts())
    assert sizes[0] <= sizes[1], (levels, sizes)

    # The archive doesn't depend on the number of cores, or on whether the input is a pipe.
    for cores in [1, 3, 64]:
        shell(f'STET_CORES={cores} "$PROGRAM" pack in - | cmp packed -')
    shell('gzip -1 < in | zcat | "$PROGRAM" pack - - | cmp packed -')

    if TIMED:
        commands = ['"$PROGRAM" pack in packed', '"$PROGRAM" unpack packed out', "gzip -1 -f -k in"]
        times = [seconds_for(command) for command in commands]
        print(f"{levels} levels: sizes {sizes}, seconds {times}")
        assert max(times[:2]) < times[2]
