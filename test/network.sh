#!/bin/sh
# Runs the built program, $PROGRAM, on thousands of irregularly linked notes, and compares every
# answer and count with a plain graph search's. It runs in an empty folder.
set -eu
. "$(dirname "$0")/common.sh"
export LC_ALL=C

# 60 topics of 50 notes. Most citations go to an earlier note on the topic, some go forward and so
# make circles, and some go to a few classics. A few of the early topics cite each other.
draw 'for (note = 0; note < 3000; note++) {
  place = note % 50
  for (links = below(5); links > 0; links--) {
    kind = below(100)
    if (kind < 5) source = below(10)
    else if (kind < 10 && note < 500) source = below(500)
    else if (kind < 25) source = note - place + below(50)
    else source = note - place + below(place + 1)
    print "cites", "n" note, "n" source
  }
  if (below(40) == 0) print "retracted", "n" note
  if (below(10) == 0) print "disagrees", "n" below(3000), "n" note
}' > links
awk '{ print $1 "(" $2 (NF == 3 ? ", " $3 : "") ")." }' links > notes

# All that follows from the rules below, by a search from each note.
awk '$1 == "cites" { cites[$2, ++degree[$2]] = $3 }
  $1 == "retracted" { retracted[$2] = 1 }
  $1 == "disagrees" { critics[$3] = critics[$3] " " $2 }
  END {
    for (number = 0; number < 3000; number++) {
      note = "n" number
      split("", seen)
      queue[0] = note
      last = 0
      for (first = 0; first <= last; first++) {
        for (link = 1; link <= degree[queue[first]]; link++) {
          source = cites[queue[first], link]
          if (!(source in seen)) { seen[source] = 1; queue[++last] = source }
        }
      }
      for (source in seen) {
        print "rests_on(" note ", " source ")."
        if (source in retracted) {
          for (at = split(critics[source], names, " "); at > 0; at--) {
            if (degree[names[at]] > 0) print "doubted(" note ", " source ", " names[at] ")."
          }
        }
      }
    }
  }' links | sort -u > truth

cat > common <<'RULES'
rests_on(A, B) :- cites(A, B).
doubted(Note, Source, Critic) :-
  rests_on(Note, Source), retracted(Source), disagrees(Critic, Source), cites(Critic, _).
RULES
echo 'rests_on(A, C) :- rests_on(A, B), cites(B, C).' > left
echo 'rests_on(A, C) :- cites(A, B), rests_on(B, C).' > right
echo 'rests_on(A, C) :- rests_on(A, B), rests_on(B, C).' > double

expect_equal() {
  [ "$2" = "$3" ] || { echo "$1: expected '$3', but got '$2'"; exit 1; }
}

# Asks a question with and without --arrange. Its answers are the true facts that match a pattern.
check() {
  grep -- "$3" truth > expected || { echo "$2 was meant to have answers"; exit 1; }
  for option in --arrange ''; do
    timeout 120 "$PROGRAM" notes common "$1" --ask "$2" $option > out
    sed -n '/^Answers/,/^$/s/^  //p' out > actual
    cmp -s expected actual || { echo "$1, $2 $option:"; diff expected actual | head; exit 1; }
    expect_equal "$1, $2 $option, original total" "$(total 2)" "$(grep -c . truth)"
  done
}

# Prints a column of the last report's totals.
total() { tail -n 1 out | tr -d , | awk -v column="$1" '{ print $column }'; }

for rules in left right double; do
  check $rules 'rests_on(X, Y)' '^rests_on('
  check $rules 'rests_on(X, X)' '^rests_on(\(.*\), \1)'
  check $rules 'rests_on(X, n3)' '^rests_on(.*, n3)'
  check $rules 'doubted(Note, _, _)' '^doubted('
  check $rules 'rests_on(n2948, X)' '^rests_on(n2948,'

  # Left recursion needs just that note's facts. The others need those of each note it rests on.
  { echo n2948; [ $rules = left ] || sed 's/.*, \(.*\))\./\1/' expected; } | sort -u > needed
  demand=$(grep -c . needed)
  facts=$(sed 's/.*/rests_on(&,/' needed | grep -c -F -f - truth)
  expect_equal "$rules, rewritten total and demand" "$(total 3) $(total 4)" "$((demand + facts)) $demand"
done
