#!/bin/sh
# Goes on where test/shapes.py stops. This takes about ten minutes. Run it in an empty folder, with
# the built program in $PROGRAM.
set -eu
draw=$(dirname "$0")/../test/shapes.py

"$draw" 8 200 16
"$draw" 1000 1040 80
