#!/bin/sh
# Plays the built program, $PROGRAM. It runs in an empty folder.
set -e

# Whole games, by a player who tries every move in turn.
for _ in $(seq 200); do
  for piece in king bell moon pine river sky; do
    printf '%s\n' "$piece" "buy $piece from seokchan" "buy $piece from daldam"
  done
  printf '1\nwait\n'
done > moves
for seed in $(seq 20) -9223372036854775808; do
  "$PROGRAM" --seed="$seed" < moves > out
  tail -n 1 out | grep -q '^The book is finished'
done

# The same, with a swap at the first chance.
{ printf '1\nswap 2\n'; cat moves; } > swapping
for seed in $(seq 20); do
  "$PROGRAM" --seed="$seed" < swapping > out
  [ "$(grep -c '^You swap' out)" = 1 ]
  tail -n 1 out | grep -q '^The book is finished'
done

# A game with no seed names the one that repeats it.
"$PROGRAM" < moves > first
"$PROGRAM" --seed "$(sed -n 's/.*--seed \([0-9]*\)\.$/\1/p' first)" < moves > second
cmp first second

# The prompt arrives before any input is sent.
mkfifo typed printed
timeout 20 "$PROGRAM" < typed > printed &
exec 3> typed 4< printed
grep -q '^Claim a page' <&4
echo quit >&3
grep -q 'unfinished' <&4
wait $!

# A 20 MB line, and one that isn't UTF-8, are just mistakes.
{ head -c 20000000 /dev/zero | tr '\0' x; printf '\n\377\376\n1\r\n'; } | "$PROGRAM" > out
[ "$(grep -c "isn't a command" out)" = 2 ]
grep -q '^You claim' out

code=0
"$PROGRAM" --seed moon 2> err || code=$?
[ "$code" = 2 ]
