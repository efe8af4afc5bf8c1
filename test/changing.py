#!/usr/bin/env python3
"""Changes a file while `pack` is reading it, however it was given.

usage: changing.py [fastq], with the built program in $PROGRAM
"""
import os
import signal
import subprocess
import sys
import time
from subprocess import PIPE

LINE = b"ACGTTGCAAG" * 15 + b"\n"
if sys.argv[1:] == ["fastq"]:
    LINE = b"@read\n" + LINE + b"+\n" + b"FF:F#" * 30 + b"\n"
    TEXT = LINE * 160_000
else:
    TEXT = (LINE * 700_000)[:100_000_000]
REFUSED = (2, b"", b"readpack: the input changed while it was being read\n")


def read(path):
    with open(path, "rb") as file:
        return file.read()


def write(path, contents, mode="wb"):
    with open(path, mode) as file:
        file.write(contents)


def bytes_read(process):
    with open(f"/proc/{process.pid}/io") as counts:
        return int(counts.readline().split()[1])


def pause_while_reading(process):
    """Returns false if it had read too much by then, as it may have on a busy machine."""
    while process.poll() is None and bytes_read(process) < 1 << 20:
        time.sleep(0.001)
    process.send_signal(signal.SIGSTOP)
    if process.returncode is not None:
        return False
    os.waitid(os.P_PID, process.pid, os.WSTOPPED | os.WEXITED | os.WNOWAIT)
    return bytes_read(process) < len(TEXT) // 2


def pack_during(change, script):
    """Returns the exit code, the output and the message of a run that was sure to meet the change."""
    for _ in range(20):
        write("in", TEXT)
        write("packed", b"old")
        process = subprocess.Popen(["sh", "-c", script], stdout=PIPE, stderr=PIPE)
        is_reading = pause_while_reading(process)
        if is_reading:
            change()
        process.send_signal(signal.SIGCONT)
        printed, message = process.communicate()
        if is_reading:
            return process.returncode, printed, message
    sys.exit(f"{script}: it was never caught reading: {message}")


def grow():
    write("in", LINE, "ab")


def grow_by_half_an_ending():
    write("in", b"\r", "ab")


def shrink():
    os.truncate("in", len(TEXT) * 3 // 4)


def empty():
    os.truncate("in", 0)


def touch():
    os.utime("in", (0, 0))


def replace():
    write("other", LINE)
    os.rename("other", "in")


if not os.path.exists("/proc/self/io"):
    write(os.environ["SKIP_FILE"], b"there's no /proc to say how much has been read")
    sys.exit()

# The last two can only be read as streams: one is open for writing, and one is partly read.
for script in [
    'exec "$PROGRAM" pack in packed',
    'exec "$PROGRAM" pack in -',
    'exec "$PROGRAM" pack /dev/stdin packed < in',
    'exec "$PROGRAM" pack - packed < in',
    'exec "$PROGRAM" pack - packed <> in',
    "exec < in; " + "read -r skipped; " * LINE.count(b"\n") + 'exec "$PROGRAM" pack - packed',
]:
    for change in [grow, grow_by_half_an_ending, shrink, empty]:
        outcome = pack_during(change, script)
        assert outcome == REFUSED, (script, change.__name__, outcome)
        assert read("packed") == b"old" and sorted(os.listdir()) == ["in", "packed"]

    # These leave the size of the file that's being read as it was.
    write("in", TEXT)
    printed = subprocess.check_output(["sh", "-c", script])
    expected = read("packed")
    for change in [touch, replace]:
        assert pack_during(change, script) == (0, printed, b""), (script, change.__name__)
        assert read("packed") == expected
