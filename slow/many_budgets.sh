#!/bin/sh
# Goes on where test/budget.py and test/memory.sh stop. This takes about a quarter of an hour. Run it
# in an empty folder, with the built program in $PROGRAM.
set -eu
draw=$(dirname "$0")/../test/budget.py

"$draw" 3 48 400
"$draw" 100 150 15
"$draw" 212 260 50
"$draw" 300 330 110
