# Notes

## Rules that must always hold
1. The rewritten rules give exactly the answers that my own rules give, even when notes link in
   circles. That holds with `--arrange` too, even when a chain's link depends on the chain.
2. Each relation is specialized once for each pattern of known arguments, with or without
   `--arrange`.
3. An argument counts as known only when the question or an earlier condition supplies it. "Earlier"
   means earlier as printed.
4. The answers are all that follows from my facts and rules, and nothing else, and every run ends.
5. The counts are honest: each fact that a rule set derived counts once, helper facts included.
6. The rules that are printed are the rules that ran, and a helper never takes the name of one of my
   relations.
7. The rewritten rules derive only what's relevant to the question. A value is in demand only if the
   question asks for it, or a rule that's in demand gets to that condition with all the earlier ones
   holding. Every other derived fact is a true answer to such a demand. With `--arrange`, this is
   about the rules as they're arranged for that demand's pattern.
8. A translation, run as it was saved, gives the answers to my question, whatever text its constants
   have. While it has its first line, `--ask` is refused.

## Other rules
- **Ruled-out rules.** Only constants decide what's left out, and never the facts. A variable rules
  nothing out, even if it's repeated. Working back from the question, through each rule whose head
  fits what's needed, a condition needs the constants that are written in it, and those that its
  variables get from the head. Any other argument may be anything. The limit of 100,000 counts the
  question's own need, and what's needed of any relation that has rules. A rule that's left out
  counts towards what's a chain, which relations have rules and which names are taken.
- **What's printed.** Versions come in the order in which the remaining rules first ask for them. A
  version begins with the rule that passes on its given facts, if it has any. That rule, the
  question's demand and the rewritten question are printed even if every other rule is left out. A
  relation with no rules isn't specialized.
- **Arranging.** A condition never asks for its rule's own demand if that has a constant in it, since
  a constant in a condition isn't known.
- **Helpers' names.** If a helper's name is taken, it gets `_2`, `_3` and so on. With no arguments,
  the pattern is `0`. A name that's only in a question which `--ask` replaced isn't taken.
- **Relations.** A relation has the same number of arguments everywhere, and may have none. It may
  have facts and rules together. If it has neither, it never holds, and there's a warning. `not` is
  reserved.
- **The question.** There's one, with one condition. Files with none or several need `--ask`. A
  question that `--ask` replaced is still checked and warned about.
- **Answers** are printed as whole facts, sorted by their arguments' bytes. Characters that a
  terminal would act on are escaped.
- **Counts.** A fact that was given isn't counted as derived, but its copy in a version is, and so is
  the question's own demand. The engine's own working tables, such as its indexes and the parts of
  rules that it works out separately, aren't printed or counted.
- **Text.** Files and `--ask` are UTF-8. A line ends with LF, CR LF or CR, which ends a comment and
  can't come between quotes. A byte-order mark before a translation's first line doesn't hide it.
- **Mistakes.** Only the first is reported, with its line and column. A byte that isn't UTF-8 comes
  before any other mistake in its file. Inputs are read in order, so a mistake in an earlier one is
  reported in place of the refusal of `--ask` on a translation.
