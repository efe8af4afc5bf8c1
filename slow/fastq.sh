#!/bin/sh
# Checks the size and speed of a million FASTQ records, times how long both commands take to stop on
# five million, and then goes on where test/fastq_budget.py stops. This takes about half an
# hour. Run it on an idle machine, in an empty folder, with the built program in $PROGRAM.
set -eu
scripts=$(cd "$(dirname "$0")/../test" && pwd)

"$scripts/fastq_run.py" 1000000 timed
mkdir run
(cd run && "$scripts/interrupt.py" 1 fastq 40 5000000 150 30 0.005)
rm -r run

"$scripts/fastq_budget.py" 8 60 60
"$scripts/fastq_budget.py" 100 140 15
"$scripts/fastq_budget.py" 200 215 300
