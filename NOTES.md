# Notes

## Open questions
- **Is a constant that's written in a condition known?** The spec says that an argument is known
  "only when the question or an earlier condition supplies it", so here it isn't, though textbooks
  say it is. In `tainted(X) :- rests_on(X, smith).` all of `rests_on` may be computed and then
  filtered. To pass the value on, supply it first: `retracted(S), rests_on(X, S)`. The answers are
  the same either way, but on 3,000 notes one such question derived 8.8 million facts with the
  constant in the condition, and 5,876 with it supplied first.
- **Do rules need `not`, comparisons or arithmetic?** The spec names none, so they're refused.
  Disagreement is a link like any other.
- **Should a rule that uses itself twice be made quick?** `r(A, C) :- r(A, B), r(B, C).` is run as
  it's written, so it tries every A, B and C. On 1,000 notes in circles that takes minutes, and the
  rewritten rules still need nearly every fact. With `cites(B, C)` as its last condition it takes
  under a second. The command could look for this one shape, and either warn or swap the condition.
- **Should the rewrite reorder conditions?** It takes "earlier" to mean as written. So with
  `r(A, C) :- r(A, B), cites(B, C).`, asking `r(X, smith)` derives all of `r`. On 3,000 notes that's
  8.8 million facts, and 8,887 if the rule is `r(A, C) :- cites(A, B), r(B, C).`

## Rules that must always hold
1. The rewritten rules give exactly the answers that my own rules give, even when notes link in
   circles.
2. Each relation is specialized once for each pattern of known arguments.
3. An argument counts as known only when the question or an earlier condition supplies it.
4. The answers are all that follows from my facts and rules, and nothing else, and every run ends.
5. The counts are honest: each fact that a rule set derived counts once, helper facts included.
6. The rules that are printed are the rules that ran, and a helper never takes the name of one of my
   relations.
7. The rewritten rules derive only what's relevant to the question. A value is in demand only if the
   question asks for it, or a rule that's in demand gets to that condition with all the earlier ones
   holding. Every other derived fact is a true answer to such a demand.

## Other rules
- Constants are compared as text. `smith` and `"smith"` are the same, and `7` and `007` are not.
- A relation has the same number of arguments everywhere, and may have none, facts and rules
  together, or neither. If it has neither, it never holds, and there's a warning. `not` is reserved.
- There's one question, with one condition. Files with none or several need `--ask`.
- Answers are printed as whole facts, sorted by their arguments' bytes. Characters that a terminal
  would act on are escaped.
- A fact that was given isn't counted as derived, but its copy in a specialized relation is, and so
  is the question's own demand.
- The engine's own working tables, which are its indexes and the parts of rules that it works out
  separately, aren't printed or counted. They may cover all of a relation's given facts.
- A relation with no rules isn't specialized, and rules that the question never reaches are left out.
- If a helper's name is taken, it gets `_2`, `_3` and so on. With no arguments, the pattern is `0`.
  A name that's only in a question which `--ask` replaced isn't taken.
- Files and `--ask` are UTF-8. Only the first mistake is reported, with the line and column, and a
  byte that isn't UTF-8 comes before any other in its file.
- A line ends with LF, CR LF or CR. That ends a comment, and can't come between quotes.
- If the two sets' answers differ, that's a bug, so the command panics and prints no report.
