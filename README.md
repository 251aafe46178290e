# demand

Answers one question about linked notes without computing every consequence of your rules. It
applies the magic sets rewrite, runs the original and the rewritten rules, and prints the new rules,
the answers and how many facts each set derived.

    stet release -o out/demand
    out/demand examples/notes.dl examples/rules.dl

That prints nine rewritten rules and their question, and then:

    Answers: 1, the same from both sets of rules
      tainted(sleep_claim, "Hale 2014").

    Facts derived:
      relation    original  rewritten  of which demand
      depends_on        13         10                5
      rests_on          43          5                1
      tainted            9          2                1
      contested          1          0                0
      (total)           66         17                7

To ask something else, to run only the rewritten rules, or to print the translation as a whole
program without running anything:

    out/demand examples/*.dl --ask 'contested(sleep_claim, Critic)'
    out/demand examples/*.dl --skip-original
    out/demand examples/*.dl --translate

A translation holds all of your facts, even those that no rule mentions, so look through one before
you share it. Its rules answer only its own question, which its first line gives:

    % Translated for one question only: tainted(sleep_claim, Source)

It runs as it was saved, but `--ask` is refused if any input's first line starts that way. Ask your
own rules instead. Only that line marks a translation. If you delete it, or put anything before it,
as `cat notes.dl saved.dl` does, `--ask` is accepted and may miss answers with no warning.

A file named `-` is standard input. The exit code is 1 for a mistake in the rules or the question, 2
for a wrong option or a file that can't be read, and 3 if the output couldn't be written.

## Writing rules

    cites(sleep_claim, "Hale 2014").                % a fact
    rests_on(A, B) :- cites(A, B).                  % a rule
    rests_on(A, C) :- rests_on(A, B), cites(B, C).  % a comma means "and"
    ?- rests_on(sleep_claim, Source).               % the question

A variable begins with a capital or `_`, and `_` alone matches anything. A constant is a word that
begins with a small letter or a digit, or any text in quotes, with the escapes `\"`, `\\` and
`\u00e9`. Each variable in a rule's head has to appear in one of its conditions. There's no negation,
comparison or arithmetic.

Known arguments pass from left to right, so put first the condition that uses what you know, or use
`--arrange`. A constant that's written in a condition isn't known, so to pass one on, supply it
first: `retracted(S), rests_on(X, S)`. In the rewritten rules, `rests_on_bf` is `rests_on` with its
first argument known (bound) and its second free, and `demand_rests_on_bf` holds the values that
it's wanted for. A question that needs nearly everything may derive more facts than before, and the
table shows that too.

A rule for the asked relation is left out if its head has a constant where the question has a
different one, and so are the demand rules and versions that only it needed. It stays in a version
where a condition may need it, as when the rule for `flag(N, tainted)` uses `flag(S, withdrawn)`.
To find out, the command works back from the question, and counts each version once for each set of
constants that it may be needed for. If there are more than 100,000 of those, no rule is left out as
ruled out. The answers are the same either way.

Follow links one at a time, as above. A rule that uses itself twice, such as
`rests_on(A, C) :- rests_on(A, B), rests_on(B, C).`, has the same answers, but takes seconds on
1,000 notes and can take minutes on 3,000. So can any rule that lists pairs of notes by joining two
relations as large as `rests_on`. The rewrite only cures that for a chain, with `--arrange`, and the
original rules stay slow unless you skip them.

The original rules take most of the time. On 5,000 notes with 20,000 random citations they derive 24
million facts, in about 20 s and 450 MB. The rewritten ones, asked about one note, derive 4,901.

## Arranging the rules for the question

With `--arrange`, you write your rules once, and each specialized version gets them arranged for the
arguments that it knows. It works with all the other options. The answers are the same, and the
original rules still run as written. To ask which notes rest on a retracted source:

    out/demand examples/*.dl --arrange --ask 'tainted(X, S)'

The rules now start from the retracted end. These are two of the nine:

    tainted_ff(Note, Source) :- demand_tainted_ff, retracted(Source), rests_on_fb(Note, Source).
    rests_on_fb(Note, Source) :- demand_rests_on_fb(Source), rests_on_fb(Middle, Source), depends_on_fb(Note, Middle).

They derive 42 facts, against 90 without the option. On a line of 100,000 notes whose last is
retracted, they derive four for each note, in under a second with `--skip-original`.

**Chains.** A relation `r` is a chain if it has no given facts and just two rules, in either order.
One is `r(A, B) :- link(A, B).`, where `link` is any other relation, with or without rules. The
other, its step, is one of these, with the same `link`:

    r(A, C) :- r(A, B), link(B, C).
    r(A, C) :- link(A, B), r(B, C).
    r(A, C) :- r(A, B), r(B, C).

The step's conditions may be in either order, and A, B and C may be any three different variables.
Nothing else is a chain, so to follow two kinds of link, give them one name, as the example's
`depends_on` does. Where only the second argument is known, the step becomes
`r(A, C) :- r(B, C), link(A, B).` For every other pattern it takes the first form above.

**Every other rule** keeps its conditions, which are placed one at a time. A variable is known if
the rule's demand or a condition that's already placed has it. Each of these preferences only breaks
the ties of those before it:

1. A condition on the rule's own relation that would ask for exactly the rule's own demand.
2. One that has a known variable, or no variables at all.
3. One whose relation has no rules.
4. The fewest different variables that aren't yet known. Each `_` is a variable of its own.
5. The one written first.

The order doesn't depend on how many facts there are, so it may sometimes derive more than the
written one. Compare the table with and without the option.

## What's proved

These hold for all facts, rules and questions, with and without `--arrange`. They begin once your
files are parsed, and end before the report is written. Apart from "Names and text" below, reading
and printing are only tested, and that includes adding up the numbers in the table.

The claims take four definitions on trust, which are in src/definitions/. meaning.stet says what
follows from a set of rules, relevance.stet what a question needs, arrangement.stet how a rule is
arranged, and omission.stet which rules are left out.

**The rewrite** (`rewrite` in src/rewrite.stet)

A *version* is a relation that's specialized for one pattern of known arguments, as `rests_on_bf` is.
- Given enough memory, the rewrite always finishes, and never panics.
- Exactly the same answers follow from the rewritten rules as from yours as you wrote them, even if
  notes link in circles, a chain's link depends on the chain, or rules are left out.
- Each rule of a version either passes on given facts, or is one of yours with its demand in front.
  Its variables keep their names, and its conditions are as you wrote them, or as `--arrange`
  arranges them.
- The rewritten rules derive only what's relevant. A value is in demand only if the question asks
  for it, or a rule that's in demand gets to that condition with all the earlier ones holding. With
  `--arrange`, "earlier" means as arranged. Every other derived fact is a true answer to such a
  demand. That may still be everything, if the question needs it.
- A version is written only if the question reaches it through rules that stay. Each demand rule,
  apart from the question's own, is for a condition of a rule that stays.
- No relation is specialized twice for one pattern. A version has as many rules as you wrote for its
  relation, less those that are left out, and one more if the relation also has facts.
- A rule that the question rules out is left out of each version, unless a condition may need it
  there. So if no condition uses the asked relation, all such rules are gone. But if more than
  100,000 things may be needed, every version has all of its rules. A question with no constants
  rules nothing out.
- An argument is known just when it's a constant in the question, or a variable that the rule's
  demand or an earlier condition supplies. No demand has a variable that nothing supplies.

**Running either set of rules** (`run` in src/engine.stet)
- The answers are all the facts that follow and match the question, each once, and nothing else. So
  those that are passed to the report are the answers of your own rules, even with `--skip-original`.
- The count for each relation and each helper is the number of different facts that follow, less
  those that were given.
- To save work, the engine splits some rules, chooses where to start each, and skips facts that a
  rule can't use or that would conclude nothing new. None of that changes an answer or a count.
- A run can't go on forever. It might panic, and the claims above are about the runs that don't. It
  would panic at about 4 billion facts in one relation, for example.

**Names and text** (src/naming.stet, src/printer.stet and src/parser.stet)
- Each relation in the rewritten rules gets a name. No helper gets that of another helper, or of a
  relation in your facts, your rules or the question that's asked.
- The spelling that's printed for a constant is read back as that constant, whatever its text. The
  proof covers one argument, and stops short of the line around it.
- Parsing ends, and accepts no rule with a head variable that no condition supplies.

No proof says how much time or memory anything takes, and deriving only what's relevant doesn't mean
doing less work. The engine may still read all the facts that you gave, and the rewritten rules can
take far longer than your own. A relation with n arguments can have 2^n versions. If the question
rules out a rule, the search for what may still need it follows each combination of constants that
the rules can pass on, up to the limit of 100,000. That takes 3 s for 10,000 kinds that each need the
next, and under a second for rules that shuffle eleven constants into every order.

## What's checked as it runs

- When both sets of rules run, their answers have to agree. Anything else would be a bug, so the
  command panics and prints no report.
- The engine refuses a relation with two numbers of arguments, and a rule with a head variable that
  nothing supplies. Either would be a bug in the parser or the rewrite, so it panics.

## What's only tested

The random programs have up to 20 notes, five conditions in a rule, `_`, quoted constants and names
that helpers want. Some have chains, or rules that only just fail to be chains, and some sort
notes into kinds that need each other. A plain model that shares no code with the program says what's
right for them, with and without `--arrange`.

- That a file's text is parsed as the facts, rules and question that it says, and the messages for
  mistakes. That includes the three line endings, and bytes that aren't UTF-8 in a file or `--ask`.
- That whole printed lines read back as the facts, rules and question that ran, and that characters
  which a terminal would act on are escaped. Every Unicode character is tried.
- The order of the answers, the writing of the report, and the table's sums. On random programs, each
  row has to be just what the model finds by working back from the question.
- That rules keep their places, and that versions come in the order in which they're first asked for.
- The options and exit codes.
- A translation's first line, the refusal of `--ask`, and that a saved translation gives the answers
  to its question.
- Real sizes. test/network.sh compares the answers and totals for 3,000 irregularly linked notes with
  a graph search's, and test/scale.sh runs rings of up to 200,000 notes, and the line of 100,000
  with each form of step.
- That these kinds of rule stay quick, on random rules and in test/shapes.sh and test/repeated_work.sh:
  - Those that meet a very common value, such as a tag on most notes.
  - Those with a chain or a tree of conditions whose variables the head doesn't use.
  - Those that take many steps from a few notes, even through a common tag or an index note. But
    with both ends known, `--arrange` may derive a demand for every pair of notes in between.
  - Those that reach each conclusion in many ways. On 3,000 notes, finding those that rest on both
    sides of a disagreement takes about 35 s. slow/torn.sh tries each order of its conditions.
  - A rule for each of 1,000 kinds, which takes about as long as one rule for them all.
