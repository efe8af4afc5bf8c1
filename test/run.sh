#!/bin/sh
# Tests the output and exit codes of the built program, $PROGRAM. It runs in an empty folder.
set -eu

# Runs a command, saves what it prints in the files out and err, and checks its exit code.
expect_exit() {
  expected_code=$1
  shift
  code=0
  "$@" > out 2> err || code=$?
  if [ "$code" != "$expected_code" ]; then
    echo "$*: expected exit code $expected_code, but got $code: $(cat err)"
    exit 1
  fi
}

expect_text() {
  grep -qF -- "$2" "$1" || { echo "expected '$2' in $1, but got: $(cat "$1")"; exit 1; }
}

printf 'ACGT\nGGNNA\n' > in
expect_exit 0 "$PROGRAM" pack in packed
expect_exit 0 "$PROGRAM" unpack packed -
diff in out

"$PROGRAM" pack - - < in | "$PROGRAM" unpack - - > piped
diff in piped

expect_exit 1 "$PROGRAM" unpack in -
expect_text err "isn't an archive"

expect_exit 2 "$PROGRAM" pack missing packed
expect_text err 'no such file or folder'

expect_exit 0 "$PROGRAM" --help
expect_text out usage

# A - that's redirected to or from the other file is that file.
cp in kept
expect_exit 2 "$PROGRAM" pack - in < in
expect_text err 'the output would replace the input'
cmp in kept

cp packed kept
expect_exit 2 sh -c '"$PROGRAM" unpack packed - >> packed'
cmp packed kept

# The budget has to hold after every line, though the empty lines would bring the average under it.
fragments() { python3 -c "print(('ACGTTGCAAG' * 15 + '\n') * $1 + '\n' * 100_000, end='')"; }

fragments 132105 > in
for input in in -; do
  expect_exit 1 "$PROGRAM" pack $input refused --memory 33 < in
  expect_text err 'line 132105: the fragments so far need 65 bytes each'
  test ! -e refused
done

fragments 132104 > in
expect_exit 0 "$PROGRAM" pack in packed --memory 33
