#!/usr/bin/env python3
"""Changes a file while `pack` is reading it. The built program is in $PROGRAM."""
import os
import signal
import subprocess
import sys
import time

LINE = b"ACGTTGCAAG" * 15 + b"\n"
TEXT = (LINE * 700_000)[:100_000_000]
REFUSED = (2, b"readpack: the input changed while it was being read\n")


def write(path, contents, mode="wb"):
    with open(path, mode) as file:
        file.write(contents)


def bytes_read(process):
    with open(f"/proc/{process.pid}/io") as counts:
        return int(counts.readline().split()[1])


def pause_while_reading(process):
    """Returns false if it had read too much by then, as it may have on a busy machine."""
    while process.poll() is None and bytes_read(process) < 1 << 20:
        time.sleep(0.001)
    process.send_signal(signal.SIGSTOP)
    if process.returncode is not None:
        return False
    os.waitid(os.P_PID, process.pid, os.WSTOPPED | os.WEXITED | os.WNOWAIT)
    return bytes_read(process) < len(TEXT) // 2


def pack_during(change, script):
    """Returns the exit code and the message of a run that was sure to meet the change."""
    for _ in range(20):
        write("in", TEXT)
        write("packed", b"old")
        process = subprocess.Popen(["sh", "-c", script], stderr=subprocess.PIPE)
        is_reading = pause_while_reading(process)
        if is_reading:
            change()
        process.send_signal(signal.SIGCONT)
        message = process.communicate()[1]
        if is_reading:
            return process.returncode, message
    sys.exit(f"{script}: it was never caught reading: {message}")


def grow():
    write("in", LINE, "ab")


def shrink():
    os.truncate("in", len(TEXT) * 3 // 4)


if not os.path.exists("/proc/self/io"):
    write(os.environ["SKIP_FILE"], b"there's no /proc to say how much has been read")
    sys.exit()

script = 'exec "$PROGRAM" pack in packed --ordered'
for change in [grow, shrink]:
    outcome = pack_during(change, script)
    assert outcome == REFUSED, (script, change.__name__, outcome)
    assert open("packed", "rb").read() == b"old" and sorted(os.listdir()) == ["in", "packed"]
