#!/bin/sh
# Runs the built program, $PROGRAM, on many notes. It runs in an empty folder.
set -eu
. "$(dirname "$0")/common.sh"

# Writes a ring of notes, each of which cites the next.
ring() {
  awk -v prefix="$1" -v n="$2" \
    'BEGIN { for (i = 0; i < n; i++) printf "cites(%s%d, %s%d).\n", prefix, i, prefix, (i + 1) % n }'
}

echo 'path(X, Y) :- cites(X, Y). path(X, Z) :- path(X, Y), cites(Y, Z).' > left
echo 'path(X, Y) :- cites(X, Y). path(X, Z) :- cites(X, Y), path(Y, Z).' > right

# In a ring, every note has a path to every note. Only the small ring matters to the question.
{ ring n 3000; ring s 10; } > notes
expect_counts 10 '9,000,100 11 1' notes left --ask 'path(s0, X)'

# These take a round for each note, so a round mustn't go through the whole demand.
ring n 200000 > long
expect_counts 200,000 'not run 200,001 1' long left --skip-original --ask 'path(n0, X)'
expect_counts 1 'not run 400,000 200,000' long right --skip-original --ask 'path(n5, n1)'
expect_counts 200,000 'not run 600,001 200,001' long right --skip-original --ask 'path(X, n1)'

# With --arrange, a chain grows from the end that's known, however its step is written.
echo 'path(X, Y) :- cites(X, Y). path(X, Z) :- path(X, Y), path(Y, Z).' > double
for rules in left right double; do
  for question in 'path(n0, X)' 'path(X, n1)'; do
    expect_counts 200,000 'not run 200,001 1' long $rules --arrange --skip-original --ask "$question"
  done
done

# A line of notes that ends in a retracted one takes four facts for each, with the example's rules.
awk 'BEGIN { for (i = 1; i < 100000; i++) printf "cites(n%d, n%d).\n", i, i + 1 }' > line
echo 'retracted(n100000).' >> line

# The example's own step is taken out, so that each form can be tried in its place.
grep -v '^rests_on(.*) :- rests_on(' "$example_rules" >> line
for step in \
  'rests_on(A, B), depends_on(B, C)' 'depends_on(B, C), rests_on(A, B)' \
  'depends_on(A, B), rests_on(B, C)' 'rests_on(B, C), depends_on(A, B)' \
  'rests_on(A, B), rests_on(B, C)' 'rests_on(B, C), rests_on(A, B)'
do
  echo "rests_on(A, C) :- $step." > step
  expect_counts 99,999 'not run 399,999 100,002' line step --arrange --skip-original \
    --ask 'tainted(X, S)'
done

# A question about one kind costs nothing for the others, but keeps the kinds that it rests on.
cat > flags <<'RULES'
flag(Note, withdrawn) :- retracted(Note).
flag(Note, circular) :- rests_on(Note, Note).
flag(Note, suspect) :- cites(Note, Source), flag(Source, withdrawn).
RULES
expect_counts 1 'not run 2 1' line step flags --skip-original --ask 'flag(X, withdrawn)'
expect_counts 1 'not run 100,003 100,000' line step flags --skip-original --ask 'flag(X, suspect)'

# Each of 10,000 kinds needs the next. Those before the one that's asked for are left out.
awk 'BEGIN { for (i = 1; i < 10000; i++) printf "flag(N, k%d) :- flag(N, k%d).\n", i, i + 1 }' > kinds
echo 'flag(N, k10000) :- retracted(N). retracted(hale).' >> kinds
expect_counts 1 'not run 8,003 2' kinds --arrange --skip-original --ask 'flag(X, k2001)'
