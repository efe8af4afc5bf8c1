#!/bin/sh
# Gives FASTQ to the tests of a changing input and of signals.
set -eu
here=$(cd "$(dirname "$0")" && pwd)

mkdir changing interrupt
(cd changing && "$here/changing.py" fastq)
(cd interrupt && "$here/interrupt.py" 60 fastq 40 200000 150 5 0.005)
