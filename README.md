# demand

This command is for a researcher who has thousands of notes that cite, support and disagree with
each other, and who asks things such as "does this claim rest on a retracted source?" You write the
links as facts, and what follows from them as rules, which may be recursive.

Working out every consequence to answer one question is wasteful. So `demand` rewrites your rules to
derive only what that question needs, by the method that's known as magic sets. It runs both sets of
rules, and prints the new ones, the answers and how many facts each set derived.

## Asking a question

Run these two commands from the top of the project. The first builds the program, which takes a few
minutes, since it also proves and tests it. The second asks the question that ends
examples/rules.dl, which is whether the note `sleep_claim` rests on a retracted source.

    stet release -o out/demand
    out/demand examples/notes.dl examples/rules.dl

It prints nine rewritten rules and their question, and then this:

    Answers: 1, the same from both sets of rules
      tainted(sleep_claim, "Hale 2014").

    Facts derived:
      relation    original  rewritten  of which demand
      depends_on        13         10                5
      rests_on          43          5                1
      tainted            9          2                1
      contested          1          0                0
      (total)           66         17                7

So the note rests on "Hale 2014", and finding that out took 17 facts in place of 66.

The commands below ask something else, run only the rewritten rules, and print the *translation*,
which is the rewritten rules as a whole program, without running anything.

    out/demand examples/*.dl --ask 'contested(sleep_claim, Critic)'
    out/demand examples/*.dl --skip-original
    out/demand examples/*.dl --translate

A translation holds all of your facts, even those that no rule mentions, so look through one before
you share it. Its rules answer only its own question, which its first line gives:

    % Translated for one question only: tainted(sleep_claim, Source)

It runs as it was saved, but `--ask` is refused if any input's first line starts that way. Ask your
own rules instead. Only that line marks a translation. If you delete it, or put anything before it,
as `cat notes.dl saved.dl` does, `--ask` is accepted and may miss answers with no warning.

A file named `-` is standard input. The exit code is 1 for a mistake in the rules or the question, 2
for a wrong option or a file that can't be read, and 3 if the output couldn't be written.

## Writing rules

    cites(sleep_claim, "Hale 2014").                % a fact
    rests_on(A, B) :- cites(A, B).                  % a rule
    rests_on(A, C) :- rests_on(A, B), cites(B, C).  % a comma means "and"
    ?- rests_on(sleep_claim, Source).               % the question

A variable begins with a capital or `_`, and `_` alone matches anything. A constant is a word that
begins with a small letter or a digit, or any text in quotes, with the escapes `\"`, `\\` and
`\u00e9`. Each variable in a rule's head has to appear in one of its conditions. There's no
negation, comparison or arithmetic.

Constants are compared as text, so `smith` and `"smith"` are the same, but `7` and `007` are not.
Two Unicode spellings of the same letter are different constants too. "Müller" with a combining
accent doesn't match "Müller" with a single `ü`, and you get no warning.

Known arguments pass from left to right through a rule's conditions. A constant that's written in a
condition isn't known. In the rewritten rules, `rests_on_bf` is the *version* of `rests_on` whose
first argument is known (bound) and whose second is free, and `demand_rests_on_bf` holds the values
that it's wanted for.

A rule for the asked relation is left out if its head has a constant where the question has a
different one, and so are the demand rules and versions that only it needed. It stays in a version
where a condition may need it, as when the rule for `flag(N, tainted)` uses `flag(S, withdrawn)`.
To find out, the command works back from the question, and counts each version once for each set of
constants that it may be needed for. If there are more than 100,000 of those, no rule is left out as
ruled out. The answers are the same either way.

## Arranging the rules for the question

With `--arrange`, you write your rules once, and each specialized version gets them arranged for the
arguments that it knows. It works with all the other options. The answers are the same, and the
original rules still run as written. This asks which notes rest on a retracted source:

    out/demand examples/*.dl --arrange --ask 'tainted(X, S)'

The rules now start from the retracted end. These are two of the nine:

    tainted_ff(Note, Source) :- demand_tainted_ff, retracted(Source), rests_on_fb(Note, Source).
    rests_on_fb(Note, Source) :- demand_rests_on_fb(Source), rests_on_fb(Middle, Source), depends_on_fb(Note, Middle).

They derive 42 facts, against 90 without the option.

**Chains.** A relation `r` is a chain if it has no given facts and just two rules, in either order.
One is `r(A, B) :- link(A, B).`, where `link` is any other relation, with or without rules. The
other, its step, is one of these, with the same `link`:

    r(A, C) :- r(A, B), link(B, C).
    r(A, C) :- link(A, B), r(B, C).
    r(A, C) :- r(A, B), r(B, C).

The step's conditions may be in either order, and A, B and C may be any three different variables.
Nothing else is a chain, so to follow two kinds of link, give them one name, as the example's
`depends_on` does. A rule that's written twice counts as two, so naming a file of rules twice, as
two overlapping wildcards might, stops a chain being a chain.

Where only the second argument is known, the step becomes `r(A, C) :- r(B, C), link(A, B).` For
every other pattern it takes the first form above.

**Every other rule** keeps its conditions, which are placed one at a time. A variable is known if
the rule's demand or a condition that's already placed has it. Each of these preferences only breaks
the ties of those before it:

1. A condition on the rule's own relation that would ask for exactly the rule's own demand.
2. One that has a known variable, or no variables at all.
3. One whose relation has no rules.
4. The fewest different variables that aren't yet known. Each `_` is a variable of its own.
5. The one written first.

## What's slow, and what to do about it

The command prints no report until it has finished, and doesn't warn that rules will be slow. The
times below are for a release build on one machine, so take them as rough. Unless they say
otherwise, each note cites four others at random.

- **Your own rules usually take most of the time,** so pass `--skip-original` once you've seen the
  comparison. On 5,000 notes, following citations derives 24 million facts, in about 16 s and
  460 MB. The rewritten rules, asked about one note, derive about 4,900 in 0.01 s.
- **A condition that knows nothing derives everything.** Put first the condition that uses what you
  know, or use `--arrange`. To pass on a constant, supply it first, as in
  `retracted(S), rests_on(X, S)`. On 3,000 notes, `t(X) :- rests_on(X, n7).` derives 8.8 million
  facts even with `--arrange`, where asking `rests_on(X, n7)` with that option derives 18,000.
- **A rule that uses itself twice is slow,** so follow links one at a time. The rule
  `r(A, C) :- r(A, B), r(B, C).` takes about 4 s on 1,000 notes and 100 s on 3,000. Any rule that
  lists pairs of notes by joining two relations as large as that can be as slow.
  `--arrange --skip-original` cures it, but only for a chain. A chain is quick from either end: on a
  line of 100,000 notes whose last is retracted, `tainted(X, S)` then takes under a second.
- **`--arrange` can make a question far slower,** since its order doesn't depend on how many facts
  there are. Try it on a few of your notes first, and compare the tables. On 20,000 notes of which
  most share a tag, asking `inside(A, B)` of the rule below takes 0.1 s as it's written, and about
  70 s and 4 GB with `--arrange`. Likewise, if both ends of a rule of many steps are known, the
  option may derive a demand for every pair of notes in between.

      inside(A, B) :- depends_on(A, B), tag(A, T), tag(B, T).

- **A question that needs nearly everything may derive more than your own rules do,** and take far
  longer. On 3,000 notes, finding those that rest on both sides of a disagreement derives 22 million
  facts in place of 10 million, and takes about 30 s.
- **A search for triangles is slow if every note cites one index note.** With `close` as a citation
  in either direction, asking `tri(n1)` of the rule below takes about 11 s on 20,000 notes, though
  it derives few facts.

      tri(A) :- close(A, B), close(B, C), close(C, A).

- **Unusual rules can make the rewrite itself slow,** since a relation with n arguments can have 2^n
  versions. The search for rules to leave out takes about 1 s for 10,000 kinds that each need the
  next. Rules that shuffle eleven constants into every order translate in under a second, but
  running them derives 40 million demands.

## What's proved

These hold for all facts, rules and questions, with and without `--arrange`. They begin once your
files are parsed, and end before the report is written. Apart from "Names and text" below, reading
and printing are only tested, and that includes adding up the numbers in the table.

The claims take four definitions on trust, which are in src/definitions/. meaning.stet says what
follows from a set of rules, relevance.stet what a question needs, arrangement.stet how a rule is
arranged, and omission.stet which rules are left out. The claims' smaller terms are defined in
src/proofs/, beside the lemmas.

**The rewrite** (`rewrite` in src/rewrite.stet)
- Given enough memory, the rewrite always finishes, and never panics.
- Exactly the same answers follow from the rewritten rules as from yours as you wrote them, even if
  notes link in circles, a chain's link depends on the chain, or rules are left out.
- Each rule of a version either passes on given facts, or is one of yours with its demand in front.
  Its variables keep their names, and its conditions are as you wrote them, or as `--arrange`
  arranges them.
- The rewritten rules derive only what's relevant. A value is in demand only if the question asks
  for it, or a rule that's in demand gets to that condition with all the earlier ones holding. With
  `--arrange`, "earlier" means as arranged. Every other derived fact is a true answer to such a
  demand. That may still be everything, if the question needs it.
- A version is written only if the question reaches it through rules that stay. Each demand rule,
  apart from the question's own, is for a condition of a rule that stays.
- No relation is specialized twice for one pattern. A version has as many rules as you wrote for its
  relation, less those that are left out, and one more if the relation also has facts.
- A rule that the question rules out is left out of each version, unless a condition may need it
  there. So if no condition uses the asked relation, all such rules are gone. But if more than
  100,000 things may be needed, every version has all of its rules. A question with no constants
  rules nothing out.
- An argument is known just when it's a constant in the question, or a variable that the rule's
  demand or an earlier condition supplies. No demand has a variable that nothing supplies.

**Running either set of rules** (`run` in src/engine.stet)
- The answers are all the facts that follow and match the question, each once, and nothing else. So
  those that are passed to the report are the answers of your own rules, even with
  `--skip-original`.
- The count for each relation and each helper is the number of different facts that follow, less
  those that were given.
- To save work, the engine splits some rules, chooses where to start each, and skips facts that a
  rule can't use or that would conclude nothing new. None of that changes an answer or a count.
- A run can't go on forever. It might panic, and the claims above are about the runs that don't. It
  would panic at about 4 billion facts in one relation, for example.

**Names and text** (src/naming.stet, src/printer.stet and src/parser.stet)
- Each relation in the rewritten rules gets a name. No helper gets that of another helper, or of a
  relation in your facts, your rules or the question that's asked.
- The spelling that's printed for a constant is read back as that constant, whatever its text. The
  proof covers one argument, and stops short of the line around it.
- Parsing ends, and accepts no rule with a head variable that no condition supplies.

No proof says how much time or memory anything takes, and deriving only what's relevant doesn't mean
doing less work. The engine may still read all the facts that you gave.

## What's checked as it runs

- When both sets of rules run, their answers have to agree. Anything else would be a bug, so the
  command panics and prints no report.
- The engine refuses a relation with two numbers of arguments, and a rule with a head variable that
  nothing supplies. Either would be a bug in the parser or the rewrite, so it panics.

## What's only tested

The random programs have up to 20 notes, five conditions in a rule, `_`, quoted constants and names
that helpers want. Some have chains, or rules that only just fail to be chains, and some sort notes
into kinds that need each other. A plain model that shares no code with the program says what's
right for them, with and without `--arrange`.

- The tests check that a file's text is parsed as the facts, rules and question that it says, and
  that each mistake gets its message. They try the three line endings, and bytes that aren't UTF-8
  in a file or `--ask`.
- They check that whole printed lines read back as the facts, rules and question that ran, and that
  characters which a terminal would act on are escaped. Every Unicode character is tried.
- They check the order of the answers, the writing of the report and the table's sums. On random
  programs, each row has to be just what the model finds by working back from the question.
- They check that rules keep their places, and that versions come in the order in which they're
  first asked for.
- They check the options, the exit codes, a translation's first line and the refusal of `--ask`, and
  that a saved translation gives the answers to its question.
- They try real sizes. test/network.sh compares the answers and totals for 3,000 irregularly linked
  notes with a graph search's. test/scale.sh runs rings of up to 200,000 notes, and a line of
  100,000 with each form of step.
- src/speed.tests, test/shapes.sh and test/repeated_work.sh check that these kinds of rule don't
  multiply the engine's work:
  - Some meet a very common value, such as a tag on most notes.
  - Some have a chain or a tree of conditions whose variables the head doesn't use.
  - Some take many steps from a few notes, even through a common tag or an index note.
  - Some reach each conclusion in many ways. slow/torn.sh tries each order of one such rule.
  - Some are one of 1,000 rules, each for a kind of its own.

## Finding your way in the code

Nothing in src/definitions/ or src/proofs/ ever runs. The other .stet files are the program.

- main.stet reads the options and the files, and parser.stet turns them into the types of
  syntax.stet.
- rewrite.stet writes the new rules, from what inquiry.stet gathers. needs.stet finds the rules to
  leave out, and arranging.stet and chains.stet carry out `--arrange`.
- engine.stet runs a set of rules. Its first comment says how splitting.stet, joins.stet, joins/,
  rows.stet and gaps.stet fit together.
- report.stet writes the output, with the help of naming.stet and printer.stet.

A module's tests lie beside it, and those of the whole command are in src/main.tests and
src/command/. They share helpers.tests, the random programs of samples.tests and the model in
model.tests. The spec functions, that model and the graph search in test/network.sh resemble the
code that they check on purpose, so keep them separate from it.

A change has to pass `stet prove --thorough` and `stet test --thorough --scripts`. Those don't run
slow/torn.sh, so run it yourself in an empty folder, with the built program's path in `PROGRAM`.
NOTES.md has the rules that must always hold, and the finer ones that this page leaves out.
