# Reviews

## 2027-01-07, at 256b31f

One bug, which is about time. I saw no wrong answer, wrong count or panic.

### What I tried
- 6,000 random programs, with and without `--arrange`, against an evaluator of my own. They had
  circles, chains, constants in heads, names that helpers want, and quoted text that looks like
  rules. The answers, their order and both totals agreed, also when I ran the `--translate` text.
- The same file twice, files cut short, links, pipes, odd file names, a translation piped back in,
  control characters, a 30 MB constant, a million facts, 10,000 rules and 300 conditions in a rule.
- Twenty questions that a researcher might ask, on 3,000 notes with and without circles, and each
  gap that README.md or NOTES.md names. Times are for a release build, with up to three runs at once.

### Bug: a question with 2,999 answers takes nine minutes, where the original rules take ten seconds
Which notes rest on both sides of a disagreement? This has 3,000 notes, and the example's rules:

    awk 'function r(n) { s = s * 16807 % 2147483647; return s % n }
      BEGIN { s = 2027; n = 3000; for (i = 1; i < n; i++) {
        for (k = 0; k < 4; k++) printf "cites(n%d, n%d).\n", i, r(n)
        if (i % 10 == 0) printf "disagrees(n%d, n%d).\n", i, r(n) } }' > notes.dl
    echo 'torn(N) :- disagrees(A, B), rests_on(N, A), rests_on(N, B).' > torn.dl
    out/demand notes.dl examples/rules.dl torn.dl --ask 'torn(N)'

**The right result** is 2,999 answers in well under a minute. The original rules derive every
consequence, `torn` included, in 10 s (ask `cites(n1, X)` to time them alone). The rewritten rules
derive only about twice as many facts, 21.7 million against 9.7 million. README.md warns of a rule
that uses itself twice, or that lists pairs of notes, and this is neither. It also follows the advice
there, to supply a value before the condition that uses it.

**The program** gave the right answers after 533 s, and printed nothing until then. With 1,500 notes
it took 50 s. Other orders of the conditions, and the options, don't reliably help:

| Conditions of `torn(N)` | Options | Time |
|-|-|-|
| `disagrees(A, B), rests_on(N, A), rests_on(N, B)` | none | 533 s |
| `rests_on(N, A), disagrees(A, B), rests_on(N, B)` | `--skip-original` | 418 s |
| the same | `--skip-original --arrange` | 369 s |
| `rests_on(N, A), rests_on(N, B), disagrees(A, B)` | `--skip-original` | 21 s |

On similar notes, `--arrange` took that last order from 16 s to over 280 s, when I stopped it. The
first order takes 35 s if `rests_on` follows `cites` directly, in place of `depends_on`.

### For the owner to decide
README.md or NOTES.md names each of these, so I don't count them as bugs. They could still hurt.

1. **A translation that's asked another question gives a wrong answer, with no warning.** Save the
   example's `--translate`, and ask it `tainted_bf(carbon_claim, S)`. It prints "Answers: 0, the same
   from both sets of rules", though that note rests on the retracted "Osei 2009". Nothing in the saved
   file says that it's for one question only.
2. **A rule that uses itself twice takes minutes, with no warning.** With
   `r(A, C) :- r(A, B), r(B, C).` on 1,000 notes with four citations each, `r(n1, X)` took 328 s. With
   `--arrange --skip-original` it took under 0.1 s.
3. **A constant in a condition narrows nothing, even with `--arrange`.** On the notes above,
   `t(X) :- rests_on(X, n7).` derives 8.8 million facts. Asking `rests_on(X, n7)` derives 17,986.
4. **Text that looks the same may not match.** "Müller" with a combining accent isn't "Müller" with a
   single `ü`, so a question about a pasted title can get no answers, with no warning.
5. **The search for rules to leave out can use up memory.** Rules that shuffle ten of the question's
   constants took 17 s and 1.9 GB with `--translate`, and nine took 2 s and 175 MB. I found no
   realistic rules that do this.

On the open question in NOTES.md: keeping a ruled-out rule that a condition needs gave the right
answers in every case that I tried.
