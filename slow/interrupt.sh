#!/bin/sh
# Times how long both commands take to stop on 20 million fragments. The shallow run has long rounds
# and millions of chains. This takes about 40 minutes and 15 GB of disk. Run it on an idle machine,
# in an empty folder, with the built program in $PROGRAM.
set -eu
interrupt=$(cd "$(dirname "$0")/../test" && pwd)/interrupt.py

for run in '150 30 0.005' '150 1 0.005 messy'; do
  mkdir run
  (cd run && "$interrupt" 1 20000000 $run)
  rm -r run
done
