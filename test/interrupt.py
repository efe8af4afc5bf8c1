#!/usr/bin/env python3
"""Sends signals to both commands, as they work and as they wait. Each has to end by its signal,
promptly and in silence, and leave only the old output or the whole new one.

usage: interrupt.py [SECONDS [fastq LEVELS] COUNT LENGTH COVERAGE ERROR_RATE [messy]]
The built program is in $PROGRAM.

SECONDS is the most that stopping may take, apart from the disk's time to free the hidden file. By
default it's long, since other scripts run beside this one, but the main thread may never work for
more than a second after the signal.
"""
import contextlib
import filecmp
import itertools
import os
import signal
import subprocess
import sys
import time
from subprocess import PIPE

PROGRAM = os.environ["PROGRAM"]
SIGNALS = [signal.SIGINT, signal.SIGTERM, signal.SIGHUP]
SECONDS, *SIMULATED = sys.argv[1:] or ["60", "400000", "150", "5", "0.005"]
IS_FASTQ = SIMULATED[0] == "fastq"
GENERATOR = os.path.join(os.path.dirname(__file__), "simulate_fastq.py" if IS_FASTQ else "simulate.py")


def read(path, size=-1):
    with open(path, "rb") as file:
        return file.read(size)


def start(arguments, ignored=None):
    """Its output may replace work/out, which `link` leads to."""
    def set_signals():
        for kind in SIGNALS:
            signal.signal(kind, signal.SIG_IGN if kind == ignored else signal.SIG_DFL)

    with open("work/out", "wb") as file:
        file.write(b"old")
    return subprocess.Popen(
        [PROGRAM, *arguments.split()], stdin=PIPE, stdout=PIPE, stderr=PIPE, preexec_fn=set_signals
    )


def await_hidden_file(process):
    while len(os.listdir("work")) == 1 and process.poll() is None:
        time.sleep(0.001)


def seconds_worked(process):
    """By its main thread, which takes part in all the work."""
    fields = read(f"/proc/{process.pid}/task/{process.pid}/stat").split(b") ")[1].split()
    return int(fields[11]) / os.sysconf("SC_CLK_TCK")


def bytes_written(process):
    return int(read(f"/proc/{process.pid}/io").split()[3])


def has_ended(process):
    """This leaves the process in /proc."""
    return os.waitid(os.P_PID, process.pid, os.WEXITED | os.WNOHANG | os.WNOWAIT) is not None


def hold_hidden_file():
    """A file's space is freed by whoever closes it last, and takes as long as it would for rm."""
    for name in set(os.listdir("work")) - {"out"}:
        with contextlib.suppress(FileNotFoundError):
            return open(f"work/{name}", "rb")
    return contextlib.nullcontext()


def stop(process, kind, whole=None):
    """A run that doesn't wait may finish first, and then its output is the same as `whole`."""
    case = (process.args[1:], kind.name)
    if process.poll() is None:
        with hold_hidden_file():
            worked, deadline = seconds_worked(process), time.monotonic() + float(SECONDS)
            os.kill(process.pid, kind)
            while not has_ended(process):
                if time.monotonic() > deadline:
                    process.kill()
                    sys.exit(f"{case}: it didn't stop in time")
                time.sleep(0.005)
        assert seconds_worked(process) - worked <= 1, case

    outcome = (process.wait(), process.stderr.read(), os.listdir("work"))
    filecmp.clear_cache()
    is_new = whole and filecmp.cmp("work/out", whole, shallow=False)
    assert is_new or read("work/out", 4) == b"old", case
    assert outcome == (-kind, b"", ["out"]) or is_new and outcome == (0, b"", ["out"]), (case, outcome)


def stop_at_work(command, made):
    """Tries moments throughout the run, and throughout its writing."""
    began = time.monotonic()
    process = start(command.format("work/out"))
    await_hidden_file(process)
    began_writing = time.monotonic()
    assert process.wait() == 0
    times = [(False, began_writing - began), (True, time.monotonic() - began_writing)]
    os.rename("work/out", made)

    kinds, outputs = itertools.cycle(SIGNALS), itertools.cycle(["work/out", "link"])
    for (is_writing, seconds), share in itertools.product(times, [0, 0.2, 0.5, 0.7, 0.95]):
        process = start(command.format(next(outputs)))
        if is_writing:
            await_hidden_file(process)
        time.sleep(share * seconds)
        stop(process, next(kinds), made)

    # Nothing can interrupt the last sync, so there mustn't be much left for it to do.
    process = start(command.format("work/out"))
    while process.poll() is None and bytes_written(process) < os.path.getsize(made):
        time.sleep(0.001)
    stop(process, next(kinds), made)


def give_all_but_the_end(process, pipe):
    pipe.write(read("archive")[:-100])
    pipe.flush()
    await_hidden_file(process)


def stop_while_waiting(kind):
    for output in ["work/out", "link"]:
        process = start(f"unpack - {output}")
        give_all_but_the_end(process, process.stdin)
        stop(process, kind)

    process = start("unpack fifo work/out")
    with open("fifo", "wb") as pipe:
        give_all_but_the_end(process, pipe)
        stop(process, kind)

    # Nobody is at the other end of these.
    for arguments in [
        "pack - work/out", "pack fifo work/out", "unpack fifo work/out", "unpack archive fifo"
    ]:
        process = start(arguments)
        time.sleep(0.3)
        stop(process, kind)

    # The reader of these stops reading.
    for arguments in ["pack text -", "unpack archive -", "unpack archive /dev/stdout"]:
        process = start(arguments)
        process.stdout.read(1)
        time.sleep(0.3)
        stop(process, kind)


def check_ignored(kind):
    for arguments, whole in [("pack text work/out", "archive"), ("unpack archive work/out", "back")]:
        process = start(arguments, ignored=kind)
        while process.poll() is None:
            process.send_signal(kind)
            time.sleep(0.01)
        filecmp.clear_cache()
        assert process.returncode == 0 and filecmp.cmp("work/out", whole, shallow=False), kind


if not os.path.exists("/proc/self/io"):
    with open(os.environ["SKIP_FILE"], "w") as file:
        file.write("there's no /proc to say how much work has been done")
    sys.exit()

os.mkdir("work")
os.symlink("work/out", "link")
os.mkfifo("fifo")
with open("text", "wb") as text:
    subprocess.run([sys.executable, GENERATOR, *SIMULATED[IS_FASTQ:]], stdout=text, check=True)

stop_at_work("pack text {} --ordered", "archive")
stop_at_work("unpack archive {}", "back")
if not IS_FASTQ:
    stop_at_work("pack text {}", "archive")
    stop_at_work("unpack archive {}", "back")
for kind in SIGNALS:
    stop_while_waiting(kind)
    check_ignored(kind)

# A reader that goes away still ends it quietly.
process = start("unpack archive -")
process.stdout.close()
assert process.wait() == -signal.SIGPIPE and process.stderr.read() == b""
