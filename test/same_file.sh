#!/bin/sh
# Tries every way to give the input with every way to give the output. If they lead to one file, the
# command is refused and the file stays as it was. If they lead to two, it does its work.
set -eu

printf 'ACGT\nGGNNA\n' > before_pack
"$PROGRAM" pack before_pack before_unpack
touch a
ln a also_a
ln -s a link_to_a
ln -s b link_to_b

# usage: check COMMAND INPUT OUTPUT EXIT_CODE
check() {
  cp "before_$1" a
  rm -f b also_b
  code=0
  eval "\"\$PROGRAM\" $1 $2 $3" 2> err || code=$?
  if [ "$code" != "$4" ] || ! cmp -s a "before_$1"; then
    echo "$1 $2 $3: expected exit code $4 and an unchanged input, and got $code: $(cat err)"
    exit 1
  fi
}

for command in pack unpack; do
  "$PROGRAM" $command before_$command expected
  for input in a link_to_a '- < a' '- < link_to_a' '- <> a' '/dev/stdin < a'; do
    for output in @ ./@ link_to_@ also_@ '- >> @' '- >> also_@' '- 1<> @' '/dev/stdout >> @'; do
      check $command "$input" "$(echo "$output" | tr @ a)" 2
      other=$(echo "$output" | tr @ b)
      check $command "$input" "$other" 0
      cmp "${other##* }" expected
    done
  done
done

# Both streams can be one device, as at a terminal.
"$PROGRAM" pack - - < /dev/null > /dev/null
