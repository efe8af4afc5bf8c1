#!/bin/sh
# Packs and unpacks extreme inputs, each with a budget that only just holds it.
set -eu
here=$(dirname "$0")

# usage: check KIND BYTES_PER_FRAGMENT MISMATCH_LIMIT
check() {
  python3 "$here/extremes.py" "$1" > "$1"
  count=$(wc -l < "$1")
  python3 "$here/within.py" "$2" "$count" \
    "$PROGRAM" pack "$1" "$1.packed" --ordered --memory "$2" --mismatches "$3"
  python3 "$here/within.py" "$2" "$count" "$PROGRAM" unpack "$1.packed" out
  cmp "$1" out
  rm "$1"
}

check empty 25 8
check many_short 36 8
check unknown 90 8
check half_unknown 90 255
check identical 57 0
check pairs 57 8
check adapter 106 8
check adapter 106 255
check shallow 65 8
check longest 16700 8
check long_unknown 23427 8

# The largest budget is an extreme too.
check empty_then_misfits 4294967295 8

# On small inputs, it's the fixed allowance that's tight.
"$here/budget.py" 200 212 50
