#!/bin/sh
# Packs and unpacks extreme FASTQ, each with a budget that only just holds it.
set -eu
here=$(dirname "$0")

# usage: check BYTES_PER_RECORD NAME_SIZE random|constant GENERATOR ARGUMENT...
check() {
  budget=$1 name_size=$2 kind=$3 generator=$4
  shift 4
  python3 "$here/$generator" "$@" | python3 "$here/annotate.py" "$name_size" "$kind" > in
  count=$(($(wc -l < in) / 4))
  python3 "$here/within.py" "$budget" "$count" "$PROGRAM" pack in packed --memory "$budget"
  python3 "$here/within.py" "$budget" "$count" "$PROGRAM" unpack packed out
  cmp in out
}

check 25 0 constant extremes.py empty
check 1 65535 constant simulate.py 3000 30 5 0.003
check 64000 65535 random simulate.py 2000 30 5 0.003
check 94700 30000 random extremes.py longest
check 23450 0 constant extremes.py long_unknown
check 700 250 random simulate.py 50000 400 0.5 0.01

# This has just enough for an index, which comes on top of what coding the annotations has left.
check 270 60 random simulate.py 1200000 150 5 0.003

# With no option, the budget is 256.
code=0
python3 "$here/simulate.py" 100000 150 5 0.003 | python3 "$here/annotate.py" 150 random > in
"$PROGRAM" pack in refused 2> err || code=$?
test $code = 1 && test ! -e refused || exit 1
grep -q 'line [0-9]*: the fragments so far need 3[0-9][0-9] bytes each, so raise --memory' err
"$PROGRAM" pack in refused --memory 256 2>&1 | cmp err -
