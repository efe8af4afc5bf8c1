#!/bin/sh
# Goes on where test/budget.py stops. This takes about ten minutes. Run it in an empty folder, with
# the built program in $PROGRAM.
exec "$(dirname "$0")/../test/budget.py" 3 48 400
