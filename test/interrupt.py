#!/usr/bin/env python3
"""Sends signals to both commands. The built program is in $PROGRAM."""
import os
import signal
import subprocess
import sys
import time
from subprocess import PIPE

PROGRAM = os.environ["PROGRAM"]
SIMULATE = [sys.executable, os.path.join(os.path.dirname(__file__), "simulate.py")]
SIGNALS = [signal.SIGINT, signal.SIGTERM, signal.SIGHUP]


def read(path):
    with open(path, "rb") as file:
        return file.read()


def start(arguments):
    """Its output is to replace work/out."""
    def set_signals():
        for kind in SIGNALS:
            signal.signal(kind, signal.SIG_DFL)

    with open("work/out", "wb") as file:
        file.write(b"old")
    return subprocess.Popen(
        [PROGRAM, *arguments.split()], stdin=PIPE, stdout=PIPE, stderr=PIPE, preexec_fn=set_signals
    )


def await_hidden_file(process):
    while len(os.listdir("work")) == 1 and process.poll() is None:
        time.sleep(0.001)


def stop(process, kind):
    process.send_signal(kind)
    process.wait(60)
    outcome = (process.returncode, process.stderr.read(), os.listdir("work"))
    assert outcome == (-kind, b"", ["out"]), (process.args, kind, outcome)
    assert read("work/out") == b"old"


os.mkdir("work")
with open("text", "wb") as text:
    subprocess.run(SIMULATE + ["1000000", "150", "30", "0.005"], stdout=text, check=True)
subprocess.run([PROGRAM, "pack", "text", "archive"], check=True)

for kind in SIGNALS:
    process = start("unpack - work/out")
    process.stdin.write(read("archive")[:-100])
    process.stdin.flush()
    await_hidden_file(process)
    stop(process, kind)

    process = start("pack text work/out")
    await_hidden_file(process)
    stop(process, kind)
