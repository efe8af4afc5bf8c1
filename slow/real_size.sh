#!/bin/sh
# Packs and unpacks shallow runs with repeats, and long fragments, at their real size. This takes
# some minutes and 20 GB of disk. Run it in an empty folder, with the built program in $PROGRAM.
set -eu
scripts=$(dirname "$0")/../test

# usage: check BYTES_PER_FRAGMENT MOST_MEGABYTES COUNT LENGTH COVERAGE ERROR_RATE [messy]
check() {
  budget=$1 most=$2 count=$3
  shift 2
  python3 "$scripts/simulate.py" "$@" > in
  python3 "$scripts/within.py" "$budget" "$count" \
    "$PROGRAM" pack in packed --ordered --memory "$budget"
  python3 "$scripts/within.py" "$budget" "$count" "$PROGRAM" unpack packed out
  cmp in out
  size=$(wc -c < packed)
  if [ "$size" -gt $((most * 1000000)) ]; then
    echo "$*: $size bytes is over $most MB"
    exit 1
  fi
}

check 128 630 20000000 150 1 0.005 messy
check 80 230 10000000 150 3 0.003 messy
check 16630 2000 120000 65535 2 0
