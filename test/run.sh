#!/bin/sh
# Plays the built program, $PROGRAM, through a pipe.
set -eu

printf 'help\naudit\nquit\n' | "$PROGRAM" --seed 1 > lost
grep -q REJECTED lost

# A seed gives the same game every time.
printf 'help\naudit\nquit\n' | "$PROGRAM" --seed 1 | diff lost -

# The printed solutions, typed in one after another, reach the ending.
for seed in ${SEEDS:--1 582 2027 9223372036854775807}; do
  : > moves
  for level in 1 2 3 4 5 6; do
    echo solution | "$PROGRAM" --seed "$seed" --level $level | sed '1,/these lines pass/d' >> moves
    echo next >> moves
  done

  "$PROGRAM" --seed "$seed" < moves > won
  if [ "$(grep -c APPROVED won)" != 6 ] || ! grep -q 'nothing below but rock' won; then
    echo "seed $seed wasn't won"
    exit 1
  fi

  if grep '.\{81\}' won; then
    echo "seed $seed printed a line that's too wide"
    exit 1
  fi
done

# Players pass seeds on, so each keeps its warrens and solutions. A change to the solver's search
# can alter them. This sum covers the text around them too.
for seed in 1 9 35 65; do
  for level in 1 2 3 4 5 6; do
    echo solution | "$PROGRAM" --seed $seed --level $level
  done
done > dealt

if [ "$(cksum < dealt)" != "3777838621 47797" ]; then
  echo "a seed no longer deals what it did"
  exit 1
fi

# A line of a million orders is refused whole.
{ yes 'wait,' | head -n 1000000 | tr -d '\n'; printf '\nlook\n'; } | "$PROGRAM" --seed 1 > long
grep -q "aren't that many turns" long
[ "$(grep -c '12 turns to dusk' long)" = 2 ]

# So is a turn of a million digits.
{ printf 'wait 3\nretry '; yes 9 | head -n 1000000 | tr -d '\n'; echo; } | "$PROGRAM" --seed 1 > long
grep -q "haven't got past that turn" long
