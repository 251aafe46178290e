# Reviews

## 2027-01-07, at 256b31f

One bug, which is about time. I saw no wrong answer, wrong count or panic.

### What I tried
- 6,000 random programs, with and without `--arrange`, against an evaluator of my own. They had
  circles, chains, constants in heads, names that helpers want, and quoted text that looks like
  rules. The answers, their order and both totals agreed, also when I ran the `--translate` text.
- The same file twice, files cut short, links, pipes, odd file names, a translation piped back in,
  control characters, a 30 MB constant, a million facts, 10,000 rules and 300 conditions in a rule.
- Twenty questions that a researcher might ask, on 3,000 notes with and without circles, and each
  gap that README.md or NOTES.md names. Times are for a release build, with up to three runs at once.

### Bug: a question with 2,999 answers takes nine minutes, where the original rules take ten seconds
Which notes rest on both sides of a disagreement? This has 3,000 notes, and the example's rules:

    awk 'function r(n) { s = s * 16807 % 2147483647; return s % n }
      BEGIN { s = 2027; n = 3000; for (i = 1; i < n; i++) {
        for (k = 0; k < 4; k++) printf "cites(n%d, n%d).\n", i, r(n)
        if (i % 10 == 0) printf "disagrees(n%d, n%d).\n", i, r(n) } }' > notes.dl
    echo 'torn(N) :- disagrees(A, B), rests_on(N, A), rests_on(N, B).' > torn.dl
    out/demand notes.dl examples/rules.dl torn.dl --ask 'torn(N)'

**The right result** is 2,999 answers in well under a minute. The original rules derive every
consequence, `torn` included, in 10 s (ask `cites(n1, X)` to time them alone). The rewritten rules
derive only about twice as many facts, 21.7 million against 9.7 million. README.md warns of a rule
that uses itself twice, or that lists pairs of notes, and this is neither. It also follows the advice
there, to supply a value before the condition that uses it.

**The program** gave the right answers after 533 s, and printed nothing until then. With 1,500 notes
it took 50 s. Other orders of the conditions, and the options, don't reliably help:

| Conditions of `torn(N)` | Options | Time |
|-|-|-|
| `disagrees(A, B), rests_on(N, A), rests_on(N, B)` | none | 533 s |
| `rests_on(N, A), disagrees(A, B), rests_on(N, B)` | `--skip-original` | 418 s |
| the same | `--skip-original --arrange` | 369 s |
| `rests_on(N, A), rests_on(N, B), disagrees(A, B)` | `--skip-original` | 21 s |

On similar notes, `--arrange` took that last order from 16 s to over 280 s, when I stopped it. The
first order takes 35 s if `rests_on` follows `cites` directly, in place of `depends_on`.

### For the owner to decide
README.md or NOTES.md names each of these, so I don't count them as bugs. They could still hurt.

1. **A translation that's asked another question gives a wrong answer, with no warning.** Save the
   example's `--translate`, and ask it `tainted_bf(carbon_claim, S)`. It prints "Answers: 0, the same
   from both sets of rules", though that note rests on the retracted "Osei 2009". Nothing in the saved
   file says that it's for one question only.
2. **A rule that uses itself twice takes minutes, with no warning.** With
   `r(A, C) :- r(A, B), r(B, C).` on 1,000 notes with four citations each, `r(n1, X)` took 328 s. With
   `--arrange --skip-original` it took under 0.1 s.
3. **A constant in a condition narrows nothing, even with `--arrange`.** On the notes above,
   `t(X) :- rests_on(X, n7).` derives 8.8 million facts. Asking `rests_on(X, n7)` derives 17,986.
4. **Text that looks the same may not match.** "Müller" with a combining accent isn't "Müller" with a
   single `ü`, so a question about a pasted title can get no answers, with no warning.
5. **The search for rules to leave out can use up memory.** Rules that shuffle ten of the question's
   constants took 17 s and 1.9 GB with `--translate`, and nine took 2 s and 175 MB. I found no
   realistic rules that do this.

On the open question in NOTES.md: keeping a ruled-out rule that a condition needs gave the right
answers in every case that I tried.

## 2027-01-07, a second review, at c4bcd45

Two bugs, both about time. I saw no wrong answer, wrong count or panic. The code hasn't changed since
the review above, so its bug is still open, and I didn't run it again.

### What I tried
That review checked answers and totals, so I looked at the rest of the report, and at other kinds of
slow rule.
- 10,000 random programs, with and without `--arrange`, against a model of the whole report that I
  wrote myself. Every line agreed: each rewritten rule, the order of the versions, the helpers'
  names, and each row of the table. Rules were left out in nearly half of the runs.
- The ticket's "a question with no constants prints just what it does now", on 1,000 programs,
  against a build from before the ticket. The reports and translations were the same, byte for byte.
- Repeated, empty and misspelled options, `-` twice, a folder as a file, closed and full streams, bad
  escapes, UTF-16, a byte-order mark in the middle of a file, and Prolog's `;` and `true`.
- Rules that take several steps through a common tag or an index note, and many rules for one relation.

Times are for a release build, with up to four runs at once. The cases below use these 3,000 notes,
each with four citations and a topic. Four in five are also tagged `reviewed`.

    awk -v n=3000 'function r(n) { s = s * 16807 % 2147483647; return s % n }
      BEGIN { s = 2027; for (i = 1; i < n; i++) {
        for (k = 0; k < 4; k++) printf "cites(n%d, n%d).\n", i, r(n)
        printf "tag(n%d, t%d).\n", i, r(n / 3); if (r(5)) printf "tag(n%d, reviewed).\n", i } }' > notes.dl

### Bug 1: a question about one note takes seven minutes to derive 2,951 facts
Which notes are within three shared tags of this one?

    echo 'near(A, D) :- tag(A, T), tag(B, T), tag(B, U), tag(C, U), tag(C, V), tag(D, V).' > near.dl
    out/demand notes.dl near.dl --skip-original --ask 'near(n1, X)'

**The right result** is 2,950 answers in a second or so. The rule reads only 5,409 given facts, and
each condition uses what the one before it supplied. README.md says that rules stay quick if they
"meet a very common value, such as a tag on most notes", or have a chain of conditions whose variables
the head doesn't use. The same conditions, cut into three rules, give 2,950 answers in 0.02 s:

    t1(A, U) :- tag(A, T), tag(B, T), tag(B, U).
    t2(A, V) :- t1(A, U), tag(C, U), tag(C, V).
    near(A, D) :- t2(A, V), tag(D, V).

**The program** took 412 s, or 407 s with `--arrange`, and printed nothing until then. With 1,000 notes
it took 14 s. Links do it too. With `close` as a citation in either direction, a rule of six `close`
steps, asked about one note with `--skip-original`, took 6 s. Once every note also cited one index
note, I stopped it at 200 s.

### Bug 2: a rule for each of 1,000 kinds takes five minutes, where one rule for them all takes 9 s
This is the ticket's way to sort notes, with a kind for each topic:

    for i in $(seq 0 999); do
      echo "flag(Note, t$i) :- rests_on(Note, Source), tag(Source, t$i)."
    done > kinds.dl
    out/demand notes.dl examples/rules.dl kinds.dl --ask 'flag(n1, t7)'

**The right result** is one answer in about ten seconds. The single rule
`flag(Note, T) :- rests_on(Note, Source), tag(Source, T).` derives the same 11.6 million facts, and
2,999 more for `reviewed`, in 9 s. Each kind's tag is on only about three notes, so no rule joins two
large relations, which is what README.md warns of.

**The program** gave the right answer after 321 s, and 300 kinds took 108 s. `--skip-original` cures
that question (0.02 s), but not `flag(X, K)`, which took 400 s with it, against 14 s for the single rule.

### For the owner to decide
README.md or NOTES.md allows each of these, or they're too mild to call bugs. They could still hurt.

1. **`--arrange` can turn an instant question into one that needs gigabytes.** Take the example's two
   `depends_on` rules and `inside(A, B) :- depends_on(A, B), tag(A, T), tag(B, T).`, and ask
   `inside(A, B)` with `n=20000` above. It takes 0.2 s and 29 MB as written. With `--arrange` it takes
   79 s and 4 GB, and derives 255 million facts in place of 131,044. README.md only says that it "may
   sometimes derive more", and to compare the tables, which are printed at the end.
2. **One more fact, or the same file twice, stops a chain being a chain, with no warning.** With
   `r(A, B) :- cites(A, B). r(A, C) :- r(A, B), r(B, C).` on 1,000 notes, `r(n1, X)` takes 0.01 s with
   `--arrange --skip-original`. Adding the fact `r(n5, n9).` made that 229 s. Naming the rules' file
   twice, as two overlapping globs would, made it over 400 s.
3. **A translation has every fact that was given.** README.md says that it "holds only what its own
   question needs", which is true of the rules alone. The example's translation has all the soil
   notes, and it also printed a `private(diary, …)` fact that I added and no rule mentions. Someone
   who passes a translation on may give away more than they meant to.
4. **An index note makes a search for triangles slow.** With `n=20000`, every note citing one index
   note, and `tri(A) :- close(A, B), close(B, C), close(C, A).`, asking `tri(n1)` took 67 s, though
   the two sets derive only 260,000 facts. With 3,000 notes it took 1.5 s.
