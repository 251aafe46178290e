#!/bin/sh
# Runs the built program, $PROGRAM, on rules that take minutes if their conditions are joined
# carelessly. Each is compared with a spelling that leaves the engine no such choice. It runs in an
# empty folder.
set -eu
. "$(dirname "$0")/common.sh"

# 4,000 notes, each of which cites four earlier ones. Most are reviewed, and other tags are rare.
draw 'for (note = 1; note < 4000; note++) {
  for (link = 0; link < 4; link++) printf "cites(n%d, n%d).\n", note, below(note)
  printf "tag(n%d, topic%d).\n", note, below(4000)
  if (below(5) > 0) printf "tag(n%d, reviewed).\n", note
}' > notes

# Prints the answers to a question about the notes, and the count that the original rules gave it.
answers() {
  echo "$2" | timeout 30 "$PROGRAM" notes - --ask "$1" > out || { echo "$2: exit code $?" >&2; exit 1; }
  sed -n '/^Answers/,/^$/p' out
  awk -v name="${1%%(*}" '$1 == name { print $2 }' out
}

# Expects a question to have the same answers, and some, by two spellings of its rules.
expect_same() {
  answers "$1" "$2" > actual
  answers "$1" "$3" > expected
  ! grep -q '^Answers: 0' expected || { echo "$1 was meant to have answers"; exit 1; }
  cmp -s expected actual || { echo "$2:"; diff expected actual | head; exit 1; }
}

expect_same 'trusts(n3999, X)' '
  trusts(A, B) :- cites(A, B).
  trusts(A, C) :- trusts(A, B), cites(B, C), tag(C, reviewed).' '
  trusts(A, B) :- cites(A, B).
  trusts(A, C) :- trusts(A, B), cites_reviewed(B, C).
  cites_reviewed(B, C) :- cites(B, C), tag(C, reviewed).'

rests_on='rests_on(A, B) :- cites(A, B). rests_on(A, C) :- rests_on(A, B), cites(B, C).'

# Which notes share a source with a reviewed one?
expect_same 'grounded(X)' "$rests_on
  grounded(A) :- rests_on(A, B), rests_on(C, B), tag(C, reviewed)." "$rests_on
  grounded(A) :- rests_on(A, B), vetted(B).
  vetted(B) :- rests_on(C, B), tag(C, reviewed)."
