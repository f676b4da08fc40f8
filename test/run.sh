#!/bin/sh
# Plays the built program, $PROGRAM, through a pipe.
set -eu

printf 'help\naudit\nquit\n' | "$PROGRAM" --seed 1 > lost
grep -q REJECTED lost

# A seed gives the same game every time.
printf 'help\naudit\nquit\n' | "$PROGRAM" --seed 1 | diff lost -
