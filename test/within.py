"""Runs a command, and fails if it does or if its peak memory is over a budget.

usage: python3 within.py BYTES_PER_FRAGMENT FRAGMENTS COMMAND...
"""
import resource
import subprocess
import sys

limit = (48 << 20) + int(sys.argv[1]) * int(sys.argv[2])
exit_code = subprocess.call(sys.argv[3:])
unit = 1 if sys.platform == "darwin" else 1024
peak = resource.getrusage(resource.RUSAGE_CHILDREN).ru_maxrss * unit
if peak > limit:
    sys.exit(f"{' '.join(sys.argv[4:])}: used {peak} bytes, and the limit is {limit}")
sys.exit(exit_code and f"{' '.join(sys.argv[4:])}: exited with {exit_code}")
