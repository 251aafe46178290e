# Notes

## Open questions
None.

## Rules that must always hold
1. The rewritten rules give exactly the answers that my own rules give, even when notes link in
   circles. That holds with `--arrange` too, even when a chain's link depends on the chain.
2. Each relation is specialized once for each pattern of known arguments, with or without
   `--arrange`.
3. An argument counts as known only when the question or an earlier condition supplies it. "Earlier"
   means earlier as printed.
4. The answers are all that follows from my facts and rules, and nothing else, and every run ends.
5. The counts are honest: each fact that a rule set derived counts once, helper facts included.
6. The rules that are printed are the rules that ran, and a helper never takes the name of one of my
   relations.
7. The rewritten rules derive only what's relevant to the question. A value is in demand only if the
   question asks for it, or a rule that's in demand gets to that condition with all the earlier ones
   holding. Every other derived fact is a true answer to such a demand. With `--arrange`, this is
   about the rules as they're arranged for that demand's pattern.
8. A translation, run as it was saved, gives the answers to my question, whatever text its constants
   have. While it has its first line, `--ask` is refused.

## Other rules
- The question rules out a rule for the asked relation whose head has a constant where the question
  has a different one. A variable rules nothing out, even if it's repeated. Such a rule is left out
  of each version of that relation, with its demand rules and any version that only it reached,
  unless a condition may need it from that version.
- What a condition may need goes by constants alone, and never by the facts. Working back from the
  question, through each rule whose head fits what's needed, a condition needs the constants that
  are written in it, and those that its variables get from the head. Any other argument may be
  anything.
- The question's own version and constants count as one towards the limit of 100,000. What's needed
  of other relations counts too, if they have rules.
- Versions come in the order in which the remaining rules first ask for them. The rule that passes
  on given facts is never left out, and nor are the question's demand and the rewritten question.
- Rules that are left out still count towards what's a chain, which relations have rules and which
  names are taken.
- A constant that's written in a condition isn't known, even with `--arrange`. So a condition never
  asks for its rule's own demand if that has a constant in it.
- `--arrange` arranges each specialized version's rules for its own pattern. A chain's step takes a
  fixed form, and every other rule has its conditions put in order. Rules keep their places and
  their variables' names, and the original rules still run as written.
- A rule that's written twice counts as two, so a relation that has one isn't a chain.
- A rule that uses itself twice gets no warning.
- Constants are compared as text. `smith` and `"smith"` are the same, and `7` and `007` are not.
- A relation has the same number of arguments everywhere, and may have none, facts and rules
  together, or neither. If it has neither, it never holds, and there's a warning. `not` is reserved.
- There's one question, with one condition. Files with none or several need `--ask`.
- A byte-order mark before a translation's first line doesn't hide it. Inputs are read in order, so a
  mistake in an earlier one is reported in place of the refusal of `--ask`.
- Answers are printed as whole facts, sorted by their arguments' bytes. Characters that a terminal
  would act on are escaped.
- A fact that was given isn't counted as derived, but its copy in a specialized relation is, and so
  is the question's own demand.
- The engine's own working tables, which are its indexes, the parts of rules that it works out
  separately and its records of work done, aren't printed or counted. They may cover all of a
  relation's given facts.
- A relation with no rules isn't specialized, and rules that the question never reaches are left out.
- If a helper's name is taken, it gets `_2`, `_3` and so on. With no arguments, the pattern is `0`.
  A name that's only in a question which `--ask` replaced isn't taken, though that question is still
  checked and warned about.
- Files and `--ask` are UTF-8. Only the first mistake is reported, with the line and column, and a
  byte that isn't UTF-8 comes before any other in its file.
- A line ends with LF, CR LF or CR. That ends a comment, and can't come between quotes.
- If the two sets' answers differ, that's a bug, so the command panics and prints no report.
