#!/bin/sh
# Packs and unpacks inputs that are large enough for the fixed allowance to hide little.
set -eu
here=$(dirname "$0")

# usage: check BYTES_PER_FRAGMENT MISMATCH_LIMIT GENERATOR ARGUMENT...
check() {
  budget=$1 limit=$2 generator=$3
  shift 3
  python3 "$here/$generator" "$@" > in
  count=$(wc -l < in)
  python3 "$here/within.py" "$budget" "$count" \
    "$PROGRAM" pack in packed --ordered --memory "$budget" --mismatches "$limit"
  python3 "$here/within.py" "$budget" "$count" "$PROGRAM" unpack packed - > out
  cmp in out
}

check 64 8 simulate.py 10000000 22 30 0.01
check 65 30 extremes.py noisy_copies
python3 "$here/within.py" 65 3000000 "$PROGRAM" pack in packed --memory 65 --mismatches 30
check 16500 8 extremes.py longest_apart
check 122 8 extremes.py short_then_long

# Long fragments of uneven length, all stored whole, whose blocks leave the allocator many gaps.
"$here/budget.py" 327 328 110

# This one's peak depends on which core gets which block, so it's packed many times.
check 31 255 extremes.py many_indexes
for _ in $(seq 20); do
  python3 "$here/within.py" 31 "$count" "$PROGRAM" pack in packed --ordered --memory 31 --mismatches 255
done
