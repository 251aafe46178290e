# demand

Answers one question about linked notes without computing every consequence of your rules. It
applies the magic sets rewrite, runs the original and the rewritten rules, and prints the new rules,
the answers and how many facts each set derived.

    stet release -o out/demand
    out/demand examples/notes.dl examples/rules.dl

That prints nine rewritten rules and their question, and then:

    Answers: 1, the same from both sets of rules
      tainted(sleep_claim, "Hale 2014").

    Facts derived:
      relation    original  rewritten  of which demand
      depends_on        13         10                5
      rests_on          43          5                1
      tainted            9          2                1
      contested          1          0                0
      (total)           66         17                7

To ask something else, to run only the rewritten rules, or to print the translation as a whole
program without running anything:

    out/demand examples/*.dl --ask 'contested(sleep_claim, Critic)'
    out/demand examples/*.dl --skip-original
    out/demand examples/*.dl --translate

A file named `-` is standard input. The exit code is 1 for a mistake in the rules or the question, 2
for a wrong option or a file that can't be read, and 3 if the output couldn't be written.

## Writing rules

    cites(sleep_claim, "Hale 2014").                % a fact
    rests_on(A, B) :- cites(A, B).                  % a rule
    rests_on(A, C) :- rests_on(A, B), cites(B, C).  % a comma means "and"
    ?- rests_on(sleep_claim, Source).               % the question

A variable begins with a capital or `_`, and `_` alone matches anything. A constant is a word that
begins with a small letter or a digit, or any text in quotes, with the escapes `\"`, `\\` and
`\u00e9`. Each variable in a rule's head has to appear in one of its conditions. There's no negation,
comparison or arithmetic.

Known arguments pass from left to right, so put first the condition that uses what you know. In the
rewritten rules, `rests_on_bf` is `rests_on` with its first argument known (bound) and its second
free, and `demand_rests_on_bf` holds the values that it's wanted for. A question that needs nearly
everything may derive more facts than before, and the table shows that too.

The original rules take most of the time. On 5,000 notes with 20,000 random citations they derive 24
million facts, in about 20 s and 450 MB. The rewritten ones, asked about one note, derive 4,901.

## What's proved

These hold for all facts, rules and questions, whenever the rewrite finishes. The claims are on
`rewrite` in src/rewrite.stet, and src/meaning.stet defines what follows from a set of rules.

- Exactly the same answers follow from the rewritten rules as from yours, circles included.
- No relation is specialized twice for one pattern. Each specialized version has one rule for each of
  yours, and one more if the relation also has facts.
- An argument is known just when it's a constant in the question, or a variable of an earlier
  condition, the first of which is the rule's demand. No demand has a variable that nothing supplies.

## What's only checked or tested

- Each run of both sets checks that their answers agree, and stops if they don't.
- That the engine finds just what follows, and counts it right, is tested against a plain model on
  random programs. So is that the printed rules, with their helpers' names, give those answers.
- Parsing, that every run ends, and that unrelated notes add no derived facts are tested by example.
  test/scale.sh runs rings of up to 200,000 notes.
