#!/bin/sh
# Runs the built program, $PROGRAM, on 3,000 notes, with rules that take minutes if the engine
# repeats its work. It runs in an empty folder.
set -eu
. "$(dirname "$0")/common.sh"

# Each note cites four others and has a topic. Four in five are reviewed.
draw 'for (note = 1; note < 3000; note++) {
  for (link = 0; link < 4; link++) printf "cites(n%d, n%d).\n", note, below(3000)
  printf "tag(n%d, t%d).\n", note, below(1000)
  if (below(5) > 0) printf "tag(n%d, reviewed).\n", note
}' > tagged

echo 'near(A, D) :- tag(A, T), tag(B, T), tag(B, U), tag(C, U), tag(C, V), tag(D, V).' > near
time_limit=10
expect_counts 2,950 'not run 2,951 1' tagged near --skip-original --ask 'near(n1, X)'

awk 'BEGIN { for (i = 1; i < 3000; i++) printf "cites(n%d, index).\n", i }' > index
cat > steps <<'RULES'
close(A, B) :- cites(A, B).
close(A, B) :- cites(B, A).
near(A, G) :- close(A, B), close(B, C), close(C, D), close(D, E), close(E, F), close(F, G).
RULES
expect_counts 3,001 'not run 35,955 3,002' tagged index steps --skip-original --ask 'near(n1, X)'

cp "$example_rules" rules
disputed_notes > disputed
echo 'torn(N) :- disagrees(A, B), rests_on(N, A), rests_on(N, B).' > torn
time_limit=90
expect_counts 2,999 'not run 21,732,182 2,469,320' disputed rules torn --skip-original --ask 'torn(N)'

awk 'BEGIN { for (i = 0; i < 1000; i++) {
  printf "flag(Note, t%d) :- rests_on(Note, Source), tag(Source, t%d).\n", i, i } }' > kinds
time_limit=60
expect_counts 1 '11,624,131 17,615 2,939' tagged rules kinds --ask 'flag(n1, t7)'
expect_counts 2,804,067 'not run 11,638,849 2,948' tagged rules kinds --skip-original --ask 'flag(X, K)'
