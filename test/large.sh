#!/bin/sh
# Packs a simulated run of three million fragments: 100 letters, 30x coverage and 1% errors.
set -eu
here=$(dirname "$0")
export LC_ALL=C

count=3000000
python3 "$here/simulate.py" $count 100 30 0.01 > in
sort in | cksum > expected

# usage: check BYTES_PER_FRAGMENT MOST_BITS_PER_FRAGMENT [OPTION]
check() {
  python3 "$here/within.py" "$1" $count "$PROGRAM" pack in packed --memory "$1" ${3:-}
  python3 "$here/within.py" "$1" $count "$PROGRAM" unpack packed out
  size=$(wc -c < packed)
  if [ $((size * 8)) -gt $(($2 * count)) ]; then
    echo "--memory $1 ${3:-}: $size bytes is over $2 bits for each fragment"
    exit 1
  fi
}

# The genome, the positions, the strands and the errors hold about 21 bits for each fragment.
check 75 22
sort out | cksum | cmp expected -

# This has room for fewer seeds, so errors hide more fragments.
check 59 28
sort out | cksum | cmp expected -

# A fragment's number takes 21.5 bits.
check 75 44 --ordered
cmp in out

# The archive doesn't depend on the number of cores, or on whether the input is a pipe.
STET_CORES=1 "$PROGRAM" pack in - --memory 75 --ordered | cmp packed -
cat in | "$PROGRAM" pack - - --memory 75 --ordered | cmp packed -

# This run has repeats and bad ends.
count=1000000
python3 "$here/simulate.py" $count 150 30 0.005 messy > in
sort in | cksum > expected
check 128 54
sort out | cksum | cmp expected -
