#!/bin/sh
# Runs the built program, $PROGRAM, on the 3,000 notes of REVIEWS.md, with rules that take minutes
# if the engine repeats its work. It runs in an empty folder.
set -eu

# Each note cites four others and has a topic. Four in five are reviewed.
awk 'function r(n) { s = s * 16807 % 2147483647; return s % n }
  BEGIN { s = 2027; n = 3000; for (i = 1; i < n; i++) {
    for (k = 0; k < 4; k++) printf "cites(n%d, n%d).\n", i, r(n)
    printf "tag(n%d, t%d).\n", i, r(n / 3); if (r(5)) printf "tag(n%d, reviewed).\n", i } }' > tagged

# Within that many seconds, expects the number of answers and then the totals of a run with the
# remaining arguments.
expect_counts() {
  seconds=$1
  expected="Answers: $2 (total) $3"
  shift 3
  timeout "$seconds" "$PROGRAM" "$@" > out 2> err || { echo "$*: exit code $?"; cat err; exit 1; }
  actual="$(grep '^Answers' out | sed 's/, the same.*//')$(tail -n 1 out | tr -s ' ')"
  [ "$actual" = "$expected" ] || { echo "$*: expected '$expected', but got '$actual'"; exit 1; }
}

echo 'near(A, D) :- tag(A, T), tag(B, T), tag(B, U), tag(C, U), tag(C, V), tag(D, V).' > near
expect_counts 10 2,950 'not run 2,951 1' tagged near --skip-original --ask 'near(n1, X)'

awk 'BEGIN { for (i = 1; i < 3000; i++) printf "cites(n%d, index).\n", i }' > index
cat > steps <<'RULES'
close(A, B) :- cites(A, B).
close(A, B) :- cites(B, A).
near(A, G) :- close(A, B), close(B, C), close(C, D), close(D, E), close(E, F), close(F, G).
RULES
expect_counts 10 3,001 'not run 35,955 3,002' tagged index steps --skip-original --ask 'near(n1, X)'

cat > rules <<'RULES'
depends_on(Note, Source) :- cites(Note, Source).
depends_on(Note, Evidence) :- supports(Evidence, Note).
rests_on(Note, Source) :- depends_on(Note, Source).
rests_on(Note, Source) :- rests_on(Note, Middle), depends_on(Middle, Source).
RULES

# Each note cites four others, and one in ten disagrees with another.
awk 'function r(n) { s = s * 16807 % 2147483647; return s % n }
  BEGIN { s = 2027; n = 3000; for (i = 1; i < n; i++) {
    for (k = 0; k < 4; k++) printf "cites(n%d, n%d).\n", i, r(n)
    if (i % 10 == 0) printf "disagrees(n%d, n%d).\n", i, r(n) } }' > disputed
echo 'torn(N) :- disagrees(A, B), rests_on(N, A), rests_on(N, B).' > torn
expect_counts 90 2,999 'not run 21,732,182 2,469,320' disputed rules torn --skip-original --ask 'torn(N)'

awk 'BEGIN { for (i = 0; i < 1000; i++) {
  printf "flag(Note, t%d) :- rests_on(Note, Source), tag(Source, t%d).\n", i, i } }' > kinds
expect_counts 60 1 '11,624,131 17,615 2,939' tagged rules kinds --ask 'flag(n1, t7)'
expect_counts 60 2,804,067 'not run 11,638,849 2,948' tagged rules kinds --skip-original \
  --ask 'flag(X, K)'
