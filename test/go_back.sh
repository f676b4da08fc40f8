#!/bin/sh
# Asks for a hint that runs out of patience, on the deepest level, and then does as it says.
set -eu

deepest() { "$PROGRAM" --seed 22 --level 6; }

mkfifo typed printed
deepest < typed > printed &
exec 3> typed 4< printed

# Prints the reply as one line. The mistake that's typed after it marks its end.
say() {
  printf '%s\nzzz\n' "$1" >&3
  while read -r line <&4; do
    case $line in *'"zzz"'*) return ;; esac
    printf '%s ' "$line"
  done
}

say audit | grep REJECTED > /dev/null
turn=$(say hint | sed 's/.*RETRY \([0-9]*\) takes.*/\1/')
[ "$turn" -gt 0 ]
say "retry $turn" > replies
while step=$(say hint | sed -n "s/.*I'd \(.*\)\.\".*/\1/p") && [ -n "$step" ]; do
  say "$step" >> replies
  if grep -q 'No time has passed' replies; then exit 1; fi
done

say audit >> replies
exec 3>&-
wait
grep -q APPROVED replies

# The same lines get the same answer.
printf 'audit\nhint\n' | deepest > again
grep -q "RETRY $turn takes" again
