# What the scripts in test/ and slow/ share. Each of them runs the built program, $PROGRAM, in an
# empty folder. This file has no #! line, so it isn't run as a test itself.

example_rules=$(dirname "$0")/../examples/rules.dl

# How many seconds a run of expect_counts may take. A script may change this between runs.
time_limit=60

# Usage: expect_counts ANSWERS TOTALS ARGUMENT...
# Expects a run with those arguments to end in time, with that many answers and that last row.
expect_counts() {
  expected="Answers: $1 (total) $2"
  shift 2
  timeout "$time_limit" "$PROGRAM" "$@" > out 2> err || { echo "$*: exit code $?"; cat err; exit 1; }
  actual="$(grep '^Answers' out | sed 's/, the same.*//')$(tail -n 1 out | tr -s ' ')"
  [ "$actual" = "$expected" ] || { echo "$*: expected '$expected', but got '$actual'"; exit 1; }
}

# Runs awk statements in which below(n) draws a number from 0 to n - 1, the same on every run.
draw() {
  awk "function below(n) { seed = seed * 16807 % 2147483647; return seed % n }
    BEGIN { seed = 2027; $1 }"
}

# Prints 3,000 notes, each of which cites four others. One in ten disagrees with another.
disputed_notes() {
  draw 'for (note = 1; note < 3000; note++) {
    for (link = 0; link < 4; link++) printf "cites(n%d, n%d).\n", note, below(3000)
    if (note % 10 == 0) printf "disagrees(n%d, n%d).\n", note, below(3000)
  }'
}
