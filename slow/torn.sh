#!/bin/sh
# Runs the built program, $PROGRAM, on each order of the conditions that find notes on both sides of
# a disagreement. Each has to take under a minute. Run it in an empty folder.
set -eu
. "$(dirname "$0")/../test/common.sh"

disputed_notes > notes

d='disagrees(A, B)' a='rests_on(N, A)' b='rests_on(N, B)'
for body in "$d, $a, $b" "$d, $b, $a" "$a, $d, $b" "$b, $d, $a" "$a, $b, $d" "$b, $a, $d"; do
  for option in '' --arrange; do
    echo "torn(N) :- $body." | timeout 60 "$PROGRAM" notes "$example_rules" - --ask 'torn(N)' \
      $option > out 2> err || { echo "$body $option: exit code $?"; exit 1; }
    grep -q '^Answers: 2,999, the same' out || { echo "$body $option: $(grep ^Answers out)"; exit 1; }
  done
done
