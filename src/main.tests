// These tests run the real main on a simulated machine.
import system
import server/scenarios { CommandResult, run_command, start_command, write_file }
import ./printer
import ./samples

const links = "cites(a, b). cites(b, a). cites(c, d). cites(d, e)."

const rules = """
  rests_on(X, Y) :- cites(X, Y).
  rests_on(X, Z) :- rests_on(X, Y), cites(Y, Z).
  ?- rests_on(a, Source).
  """

const report_on_a = """
  Rewritten rules:
    demand_rests_on_bf(a).
    rests_on_bf(X, Y) :- demand_rests_on_bf(X), cites(X, Y).
    rests_on_bf(X, Z) :- demand_rests_on_bf(X), rests_on_bf(X, Y), cites(Y, Z).
    ?- rests_on_bf(a, Source).

  Answers: 2, the same from both sets of rules
    rests_on(a, a).
    rests_on(a, b).

  Facts derived:
    relation  original  rewritten  of which demand
    rests_on         7          3                1
    (total)          7          3                1

  """

fn with_tool(scene: fn()) {
  scenarios.run(main, autostart: false, files: [("links", links), ("rules", rules)], scene)
}

fn refusal(exit_code: u8, message: Str) -> CommandResult {
  CommandResult { exit_code, stderr: "demand: {message}\n" }
}

fn translation_refusal(input: Str) -> CommandResult {
  refusal(1, "{input} is a translation for one question only, so ask your own rules instead")
}

test "a question is answered from several files, or standard input" with scenarios {
  with_tool(() => {
    expected = CommandResult { stdout: report_on_a }
    expect run_command("links rules") == expected
    expect run_command("rules -", input: links) == expected
  })
}

test "--ask replaces the files' question" with scenarios {
  with_tool(() => {
    expect run_command("links rules --ask rests_on(X,d)").stdout
      .contains("\nAnswers: 1, the same from both sets of rules\n  rests_on(c, d).\n\n")
  })
}

test "--skip-original runs only the rewritten rules" with scenarios {
  with_tool(() => {
    expect run_command("links rules --skip-original").stdout
      == report_on_a.replace(", the same from both sets of rules", "").replace("      7", "not run")
  })
}

test "--translate prints a whole program" with scenarios {
  with_tool(() => {
    expect run_command("rules - --translate", input: "cites(a, b).") == CommandResult {
      stdout: """
        % Translated for one question only: rests_on(a, Source)
        cites(a, b).
        demand_rests_on_bf(a).
        rests_on_bf(X, Y) :- demand_rests_on_bf(X), cites(X, Y).
        rests_on_bf(X, Z) :- demand_rests_on_bf(X), rests_on_bf(X, Y), cites(Y, Z).
        ?- rests_on_bf(a, Source).

        """,
    }
  })
}

test "a saved translation gives no false all-clear about another note" with scenarios {
  with_tool(() => {
    write_file("saved", run_command("links rules --translate").stdout)
    expect run_command("saved --ask rests_on_bf(c,Source)") == translation_refusal("saved")
  })
}

test "no translation can be asked anything, wherever it is among the inputs" (seed: u64)
    with scenarios {
  set_time_limit(120s)
  sample = samples.all(seed)[Int(seed % 4)]
  with_tool(() => {
    saved = run_command("- --translate {each("", "--arrange")}", input: sample.source()).stdout
    write_file("saved", saved)
    own = saved.lines().last() else panic("a translation ends with its question")
    for ask in ["--ask '{own}'", "-a cites(X,Y) --translate", "--ask '(' --skip-original"] {
      expect run_command("saved links {ask}") == translation_refusal("saved")
      expect run_command("rules saved {ask}") == translation_refusal("saved")
      expect run_command("links - {ask}", input: saved) == translation_refusal("standard input (-)")
    }
  })
}

test "a translation that's run as it was saved answers its question, whatever the constants" (
  text: Text,
) with scenarios {
  note = text + each("", "\n?- p.", "\rretracted(x).", "\u{2028}\u{85}\u{0}\u{feff}")
  fact = printer.fact_line("cites", [note, "b"]).trim_suffix(".\n")
  question = "uses{fact.trim_prefix("cites").trim_suffix("b)")}Source)"
  with_tool(() => {
    input = "{fact}. uses(A, B) :- cites(A, B). ?- {question}."
    saved = run_command("- --translate", input).stdout
    expect saved.lines()[0] == "% Translated for one question only: {question}"
    answer = printer.fact_line("uses_bf", [note, "b"])
    expect run_command("-", input: saved).stdout
      .contains("\nAnswers: 1, the same from both sets of rules\n  {answer}\n")
  })
}

test "a relation with no facts or rules is empty, and gets a warning" with scenarios {
  with_tool(() => {
    result = run_command("rules")
    expect result.exit_code == 0 and result.stdout.contains("Answers: 0, the same")
    expect result.stderr == "demand: warning: cites has no facts or rules, so it never holds\n"
    expect run_command("links --ask cite(X,Y)").stderr
      == "demand: warning: cite has no facts or rules, so it never holds\n"
  })
}

test "a comment ends with its line, even if that ends in a lone CR" with scenarios {
  with_tool(() => {
    result = run_command("rules -", input: "cites(a, b). % and the rest\rcites(b, c).\r")
    expect result.stdout.contains("  rests_on(a, b).\n  rests_on(a, c).\n")
  })
}

test "mistakes are reported, with an exit code for each kind" with scenarios {
  with_tool(() => {
    write_file("latin1", [u8(0xe9)])
    expect run_command("links -", input: "\ncites(a).")
      == refusal(1, "-:2:1: cites had 2 arguments earlier, but has 1 here")
    expect run_command("links --ask cites(a,")
      == refusal(1, "--ask:1:9: expected a constant or a variable")
    expect run_command("links")
      == refusal(1, "there's no question, so write one after ?- or pass --ask")
    expect run_command("rules rules")
      == refusal(1, "there's more than one question, so choose with --ask")
    expect run_command("latin1") == refusal(1, "latin1:1:1: the text isn't UTF-8")
    expect run_command("x") == refusal(2, "\"x\": no such file or folder")
    expect run_command("").exit_code == 2
    expect run_command("--help").stdout.contains("usage")
  })
}

test "a question that isn't UTF-8 is refused, and not answered for some other name" with scenarios {
  with_tool(() => {
    name = system.decode_file_name(concat(["G", [u8(0xf6)], "del"]))
    expect run_command("- --ask 'wrote(\"{name}\", X)'", input: `wrote("Gödel", theorem).`)
      == refusal(1, "--ask:1:9: the text isn't UTF-8")
  })
}

test "a byte that isn't UTF-8 is reported where it is" with scenarios {
  with_tool(() => {
    input = concat(["cites(a, b).\ncites(b, \"G", [u8(0xf6)], "del\")."])
    expect run_command("rules -", input) == refusal(1, "-:2:12: the text isn't UTF-8")
  })
}

test "any bytes mean the same in a file and in --ask" (choices: List<u8>) with scenarios {
  // These make whole characters, cut ones and stray bytes, and the one that arguments use for 0xf6.
  pieces: List<List<u8>> = [
    ['a'],
    [0xc3],
    [0xa9],
    [0xc3, 0xa9],
    [0xf6],
    [0xe2, 0x82],
    [0xf4, 0x8f, 0xbb, 0xb6],
  ]
  name = concat(choices.first_items(4).map(choice => pieces[Int(choice) % pieces.size][..]))
  atom = concat(["p(\"", name, "\")"])
  with_tool(() => {
    write_file("fact", concat([atom, "."]))
    ask = "--ask '{system.decode_file_name(atom)}'"
    if atom.utf8() is not none {
      expect run_command("fact {ask}").stdout.contains("Answers: 1,")
    } else {
      column = atom.utf8_lossy().char_list().find('\u{fffd}') else panic("a byte is bad")
      expect run_command("links {ask}") == refusal(1, "--ask:1:{column + 1}: the text isn't UTF-8")
      expect run_command("fact") == refusal(1, "fact:1:{column + 1}: the text isn't UTF-8")
    }
  })
}

test "a reader that goes away ends the tool with 141" with scenarios {
  with_tool(() => {
    process = start_command("links rules")
    process.close_output()
    expect process.wait_for_exit(1m) == 141
  })
}

fn check_output(options: Str, input: Str, stdout: Str) {
  with_tool(() => {
    expect run_command("- {options}", input) == CommandResult { stdout }
  })
}

test "--arrange orders a translation's conditions, and constants still aren't known"
    with scenarios {
  input = """
    cites(a, b). tag(b, draft). wrote(kim, b, 2014). strict.
    uses(A, B) :- cites(A, B).
    flag(A) :- uses(A, smith), wrote(_, B, _), cites(A, B), tag(B, draft), strict.
    ?- flag(X).
    """

  check_output("--arrange --translate", input, """
    % Translated for one question only: flag(X)
    cites(a, b).
    tag(b, draft).
    wrote(kim, b, 2014).
    strict.
    demand_flag_f.
    demand_uses_bf(A) :- demand_flag_f, strict, tag(B, draft), cites(A, B), wrote(_, B, _).
    flag_f(A) :- demand_flag_f, strict, tag(B, draft), cites(A, B), wrote(_, B, _), uses_bf(A, smith).
    uses_bf(A, B) :- demand_uses_bf(A), cites(A, B).
    ?- flag_f(X).

    """)
}

test "a relation with given facts isn't a chain" with scenarios {
  input = """
    e(a, b). e(c, d). r(b, c).
    r(A, B) :- e(A, B).
    r(A, C) :- r(A, B), e(B, C).
    ?- r(X, d).
    """

  check_output("--arrange", input, """
    Rewritten rules:
      demand_r_fb(d).
      r_fb(X1, X2) :- demand_r_fb(X2), r(X1, X2).
      r_fb(A, B) :- demand_r_fb(B), e(A, B).
      demand_r_fb(B) :- demand_r_fb(C), e(B, C).
      r_fb(A, C) :- demand_r_fb(C), e(B, C), r_fb(A, B).
      ?- r_fb(X, d).

    Answers: 2, the same from both sets of rules
      r(b, d).
      r(c, d).

    Facts derived:
      relation  original  rewritten  of which demand
      r                3          5                2
      (total)          3          5                2

    """)
}

test "a relation whose rules have different links isn't a chain" with scenarios {
  input = """
    supports(b, c). cites(a, b). cites(z, a). cites(c, d).
    r(A, B) :- supports(A, B).
    r(A, C) :- cites(A, B), r(B, C).
    ?- r(X, Y).
    """

  check_output("--arrange", input, """
    Rewritten rules:
      demand_r_ff.
      r_ff(A, B) :- demand_r_ff, supports(A, B).
      r_ff(A, C) :- demand_r_ff, r_ff(B, C), cites(A, B).
      ?- r_ff(X, Y).

    Answers: 3, the same from both sets of rules
      r(a, c).
      r(b, c).
      r(z, c).

    Facts derived:
      relation  original  rewritten  of which demand
      r                3          4                1
      (total)          3          4                1

    """)
}

test "a chain's step is arranged for each pattern, and keeps its place and its names"
    with scenarios {
  input = """
    e(a, b). e(b, c). e(c, b). e(d, c). e(x, y).
    r(P, Q) :- r(M, Q), r(P, M).
    r(U, V) :- e(U, V).
    shares(A, B) :- r(B, S), r(A, S).
    ?- shares(a, B).
    """

  check_output("--arrange", input, """
    Rewritten rules:
      demand_shares_bf(a).
      demand_r_bf(A) :- demand_shares_bf(A).
      demand_r_fb(S) :- demand_shares_bf(A), r_bf(A, S).
      shares_bf(A, B) :- demand_shares_bf(A), r_bf(A, S), r_fb(B, S).
      r_bf(P, Q) :- demand_r_bf(P), r_bf(P, M), e(M, Q).
      r_bf(U, V) :- demand_r_bf(U), e(U, V).
      r_fb(P, Q) :- demand_r_fb(Q), r_fb(M, Q), e(P, M).
      r_fb(U, V) :- demand_r_fb(V), e(U, V).
      ?- shares_bf(a, B).

    Answers: 4, the same from both sets of rules
      shares(a, a).
      shares(a, b).
      shares(a, c).
      shares(a, d).

    Facts derived:
      relation  original  rewritten  of which demand
      r                9         13                3
      shares          17          5                1
      (total)         26         18                4

    """)
}

test "a chain with both arguments known grows from the first" with scenarios {
  input = """
    e(a, b). e(b, c). e(c, a). e(c, d). e(x, d).
    r(A, B) :- e(A, B).
    r(A, C) :- e(A, B), r(B, C).
    ?- r(a, d).
    """

  check_output("--arrange --skip-original", input, """
    Rewritten rules:
      demand_r_bb(a, d).
      r_bb(A, B) :- demand_r_bb(A, B), e(A, B).
      demand_r_bf(A) :- demand_r_bb(A, C).
      r_bb(A, C) :- demand_r_bb(A, C), r_bf(A, B), e(B, C).
      r_bf(A, B) :- demand_r_bf(A), e(A, B).
      r_bf(A, C) :- demand_r_bf(A), r_bf(A, B), e(B, C).
      ?- r_bb(a, d).

    Answers: 1
      r(a, d).

    Facts derived:
      relation  original  rewritten  of which demand
      r          not run          7                2
      (total)    not run          7                2

    """)
}

test "a chain's link may depend on the chain" with scenarios {
  input = """
    e(a, b). e(b, c). e(x, a). back(c). back(y). e(y, z).
    link(A, B) :- e(A, B).
    link(B, A) :- r(A, B), back(B).
    r(A, B) :- link(A, B).
    r(A, C) :- r(A, B), link(B, C).
    ?- r(X, x).
    """

  check_output("--arrange", input, """
    Rewritten rules:
      demand_r_fb(x).
      demand_link_fb(B) :- demand_r_fb(B).
      r_fb(A, B) :- demand_r_fb(B), link_fb(A, B).
      demand_link_fb(B) :- demand_r_fb(C), r_fb(B, C).
      r_fb(A, C) :- demand_r_fb(C), r_fb(B, C), link_fb(A, B).
      link_fb(A, B) :- demand_link_fb(B), e(A, B).
      demand_r_bf(A) :- demand_link_fb(A).
      link_fb(B, A) :- demand_link_fb(A), r_bf(A, B), back(B).
      demand_link_bf(A) :- demand_r_bf(A).
      r_bf(A, B) :- demand_r_bf(A), link_bf(A, B).
      demand_link_bf(B) :- demand_r_bf(A), r_bf(A, B).
      r_bf(A, C) :- demand_r_bf(A), r_bf(A, B), link_bf(B, C).
      link_bf(A, B) :- demand_link_bf(A), e(A, B).
      demand_r_fb(B) :- demand_link_bf(B), back(B).
      link_bf(B, A) :- demand_link_bf(B), back(B), r_fb(A, B).
      ?- r_fb(X, x).

    Answers: 4, the same from both sets of rules
      r(a, x).
      r(b, x).
      r(c, x).
      r(x, x).

    Facts derived:
      relation  original  rewritten  of which demand
      link             8         22                8
      r               17         30                6
      (total)         25         52               14

    """)
}

test "--arrange starts from the retracted source" with scenarios {
  input = """
    cites(claim, review). cites(review, model). cites(model, review). cites(model, hale).
    supports(trial, claim). retracted(hale).
    cites(soil, survey). cites(survey, method). cites(method, tables).
    depends_on(Note, Source) :- cites(Note, Source).
    depends_on(Note, Evidence) :- supports(Evidence, Note).
    rests_on(Note, Source) :- depends_on(Note, Source).
    rests_on(Note, Source) :- rests_on(Note, Middle), depends_on(Middle, Source).
    tainted(Note, Source) :- rests_on(Note, Source), retracted(Source).
    """

  check_output("--arrange --ask 'tainted(X, S)'", input, """
    Rewritten rules:
      demand_tainted_ff.
      demand_rests_on_fb(Source) :- demand_tainted_ff, retracted(Source).
      tainted_ff(Note, Source) :- demand_tainted_ff, retracted(Source), rests_on_fb(Note, Source).
      demand_depends_on_fb(Source) :- demand_rests_on_fb(Source).
      rests_on_fb(Note, Source) :- demand_rests_on_fb(Source), depends_on_fb(Note, Source).
      demand_depends_on_fb(Middle) :- demand_rests_on_fb(Source), rests_on_fb(Middle, Source).
      rests_on_fb(Note, Source) :- demand_rests_on_fb(Source), rests_on_fb(Middle, Source), depends_on_fb(Note, Middle).
      depends_on_fb(Note, Source) :- demand_depends_on_fb(Source), cites(Note, Source).
      depends_on_fb(Note, Evidence) :- demand_depends_on_fb(Evidence), supports(Evidence, Note).
      ?- tainted_ff(X, S).

    Answers: 3, the same from both sets of rules
      tainted(claim, hale).
      tainted(model, hale).
      tainted(review, hale).

    Facts derived:
      relation    original  rewritten  of which demand
      depends_on         8          8                4
      rests_on          16          4                1
      tainted            3          4                1
      (total)           27         16                6

    """)
}

test "without --arrange, the rules stay as they're written" with scenarios {
  input = """
    cites(claim, review). cites(review, model). cites(model, review). cites(model, hale).
    supports(trial, claim). retracted(hale).
    cites(soil, survey). cites(survey, method). cites(method, tables).
    depends_on(Note, Source) :- cites(Note, Source).
    depends_on(Note, Evidence) :- supports(Evidence, Note).
    rests_on(Note, Source) :- depends_on(Note, Source).
    rests_on(Note, Source) :- rests_on(Note, Middle), depends_on(Middle, Source).
    tainted(Note, Source) :- rests_on(Note, Source), retracted(Source).
    """

  check_output("--ask 'tainted(X, hale)'", input, """
    Rewritten rules:
      demand_tainted_fb(hale).
      demand_rests_on_fb(Source) :- demand_tainted_fb(Source).
      tainted_fb(Note, Source) :- demand_tainted_fb(Source), rests_on_fb(Note, Source), retracted(Source).
      demand_depends_on_fb(Source) :- demand_rests_on_fb(Source).
      rests_on_fb(Note, Source) :- demand_rests_on_fb(Source), depends_on_fb(Note, Source).
      demand_rests_on_ff :- demand_rests_on_fb(Source).
      demand_depends_on_bb(Middle, Source) :- demand_rests_on_fb(Source), rests_on_ff(Note, Middle).
      rests_on_fb(Note, Source) :- demand_rests_on_fb(Source), rests_on_ff(Note, Middle), depends_on_bb(Middle, Source).
      depends_on_fb(Note, Source) :- demand_depends_on_fb(Source), cites(Note, Source).
      depends_on_fb(Note, Evidence) :- demand_depends_on_fb(Evidence), supports(Evidence, Note).
      demand_depends_on_ff :- demand_rests_on_ff.
      rests_on_ff(Note, Source) :- demand_rests_on_ff, depends_on_ff(Note, Source).
      demand_depends_on_bf(Middle) :- demand_rests_on_ff, rests_on_ff(Note, Middle).
      rests_on_ff(Note, Source) :- demand_rests_on_ff, rests_on_ff(Note, Middle), depends_on_bf(Middle, Source).
      depends_on_bb(Note, Source) :- demand_depends_on_bb(Note, Source), cites(Note, Source).
      depends_on_bb(Note, Evidence) :- demand_depends_on_bb(Note, Evidence), supports(Evidence, Note).
      depends_on_ff(Note, Source) :- demand_depends_on_ff, cites(Note, Source).
      depends_on_ff(Note, Evidence) :- demand_depends_on_ff, supports(Evidence, Note).
      depends_on_bf(Note, Source) :- demand_depends_on_bf(Note), cites(Note, Source).
      depends_on_bf(Note, Evidence) :- demand_depends_on_bf(Note), supports(Evidence, Note).
      ?- tainted_fb(X, hale).

    Answers: 3, the same from both sets of rules
      tainted(claim, hale).
      tainted(model, hale).
      tainted(review, hale).

    Facts derived:
      relation    original  rewritten  of which demand
      depends_on         8         31               16
      rests_on          16         21                2
      tainted            3          4                1
      (total)           27         56               19

    """)
}

const flags = """
  cites(claim, review). cites(review, hale). cites(soil, survey).
  retracted(hale). disagrees(critic, survey).
  rests_on(A, B) :- cites(A, B).
  rests_on(A, C) :- rests_on(A, B), cites(B, C).
  flag(Note, withdrawn) :- retracted(Note).
  flag(Note, tainted) :- rests_on(Note, Source), retracted(Source).
  flag(Note, contested) :- rests_on(Note, Source), disagrees(_, Source).
  flag(Note, circular) :- rests_on(Note, Note).
  """

test "a rule that the question rules out goes, with the versions that only it reached"
    with scenarios {
  check_output("--ask 'flag(X, withdrawn)'", flags, """
    Rewritten rules:
      demand_flag_fb(withdrawn).
      flag_fb(Note, withdrawn) :- demand_flag_fb(withdrawn), retracted(Note).
      ?- flag_fb(X, withdrawn).

    Answers: 1, the same from both sets of rules
      flag(hale, withdrawn).

    Facts derived:
      relation  original  rewritten  of which demand
      rests_on         4          0                0
      flag             4          2                1
      (total)          8          2                1

    """)
}

test "a quoted constant rules out just what the bare one does" with scenarios {
  check_output("--ask 'flag(claim, \"tainted\")'", flags, """
    Rewritten rules:
      demand_flag_bb(claim, tainted).
      demand_rests_on_bf(Note) :- demand_flag_bb(Note, tainted).
      flag_bb(Note, tainted) :- demand_flag_bb(Note, tainted), rests_on_bf(Note, Source), retracted(Source).
      rests_on_bf(A, B) :- demand_rests_on_bf(A), cites(A, B).
      rests_on_bf(A, C) :- demand_rests_on_bf(A), rests_on_bf(A, B), cites(B, C).
      ?- flag_bb(claim, tainted).

    Answers: 1, the same from both sets of rules
      flag(claim, tainted).

    Facts derived:
      relation  original  rewritten  of which demand
      rests_on         4          3                1
      flag             4          2                1
      (total)          8          5                2

    """)
}

test "rules are left out with --arrange and --skip-original too" with scenarios {
  check_output("--arrange --skip-original --ask 'flag(X, contested)'", flags, """
    Rewritten rules:
      demand_flag_fb(contested).
      demand_rests_on_fb(Source) :- demand_flag_fb(contested), disagrees(_, Source).
      flag_fb(Note, contested) :- demand_flag_fb(contested), disagrees(_, Source), rests_on_fb(Note, Source).
      rests_on_fb(A, B) :- demand_rests_on_fb(B), cites(A, B).
      rests_on_fb(A, C) :- demand_rests_on_fb(C), rests_on_fb(B, C), cites(A, B).
      ?- flag_fb(X, contested).

    Answers: 1
      flag(soil, contested).

    Facts derived:
      relation  original  rewritten  of which demand
      rests_on   not run          2                1
      flag       not run          2                1
      (total)    not run          4                2

    """)
}

test "a translation keeps the given facts' rule, and has its versions in the order they're asked for"
    with scenarios {
  input = """
    e(a). f(b). label(c, red). flag(d, red).
    p(X) :- e(X).
    q(X) :- f(X).
    flag(X, blue) :- p(X).
    flag(X, red) :- q(X), p(X).
    flag(X, K) :- label(X, K).
    ?- flag(X, red).
    """

  check_output("--translate", input, """
    % Translated for one question only: flag(X, red)
    e(a).
    f(b).
    label(c, red).
    flag(d, red).
    demand_flag_fb(red).
    flag_fb(X1, X2) :- demand_flag_fb(X2), flag(X1, X2).
    demand_q_f :- demand_flag_fb(red).
    demand_p_b(X) :- demand_flag_fb(red), q_f(X).
    flag_fb(X, red) :- demand_flag_fb(red), q_f(X), p_b(X).
    flag_fb(X, K) :- demand_flag_fb(K), label(X, K).
    q_f(X) :- demand_q_f, f(X).
    p_b(X) :- demand_p_b(X), e(X).
    ?- flag_fb(X, red).

    """)
}

test "if no rule is left, the demand and the question are still printed" with scenarios {
  input = """
    e(a).
    p(X) :- e(X).
    code(X, 7) :- p(X).
    code(b, 007) :- p(_).
    ?- code(a, 007).
    """

  check_output("", input, """
    Rewritten rules:
      demand_code_bb(a, 007).
      ?- code_bb(a, 007).

    Answers: 0, the same from both sets of rules

    Facts derived:
      relation  original  rewritten  of which demand
      p                1          0                0
      code             2          1                1
      (total)          3          1                1

    """)
}

test "a repeated variable rules nothing out" with scenarios {
  input = """
    e(a). e(b).
    pair(X, X, one) :- e(X).
    pair(a, b, two) :- e(a).
    pair(b, b, two) :- e(b).
    ?- pair(a, b, K).
    """

  check_output("", input, """
    Rewritten rules:
      demand_pair_bbf(a, b).
      pair_bbf(X, X, one) :- demand_pair_bbf(X, X), e(X).
      pair_bbf(a, b, two) :- demand_pair_bbf(a, b), e(a).
      ?- pair_bbf(a, b, K).

    Answers: 1, the same from both sets of rules
      pair(a, b, two).

    Facts derived:
      relation  original  rewritten  of which demand
      pair             4          2                1
      (total)          4          2                1

    """)
}

test "other relations lose no rules" with scenarios {
  input = """
    e(a). f(b).
    kind(X, red) :- e(X).
    kind(X, blue) :- f(X).
    shown(X, yes) :- kind(X, red).
    shown(X, no) :- kind(X, blue).
    ?- shown(X, yes).
    """

  check_output("", input, """
    Rewritten rules:
      demand_shown_fb(yes).
      demand_kind_ff :- demand_shown_fb(yes).
      shown_fb(X, yes) :- demand_shown_fb(yes), kind_ff(X, red).
      kind_ff(X, red) :- demand_kind_ff, e(X).
      kind_ff(X, blue) :- demand_kind_ff, f(X).
      ?- shown_fb(X, yes).

    Answers: 1, the same from both sets of rules
      shown(a, yes).

    Facts derived:
      relation  original  rewritten  of which demand
      kind             2          3                1
      shown            2          2                1
      (total)          4          5                2

    """)
}

test "a translation's first line spells the question as a condition is printed" with scenarios {
  input = """
    cites("Hale\\u000a2014", data).
    rests_on(A, B) :- cites(A, B).
    rests_on(A, C) :- rests_on(A, B), cites(B, C).
    ?- rests_on(X, data).
    """

  check_output("--translate --ask 'rests_on(\"Hale\\u000a2014\", _)'", input, """
    % Translated for one question only: rests_on("Hale\\u000a2014", _)
    cites("Hale\\u000a2014", data).
    demand_rests_on_bf("Hale\\u000a2014").
    rests_on_bf(A, B) :- demand_rests_on_bf(A), cites(A, B).
    rests_on_bf(A, C) :- demand_rests_on_bf(A), rests_on_bf(A, B), cites(B, C).
    ?- rests_on_bf("Hale\\u000a2014", _).

    """)
}

const saved_translation = """
    % Translated for one question only: tainted(sleep, S)
    cites(sleep, review).
    cites(review, hale).
    cites(carbon, osei).
    retracted(hale).
    retracted(osei).
    demand_tainted_bf(sleep).
    demand_rests_on_bf(N) :- demand_tainted_bf(N).
    tainted_bf(N, S) :- demand_tainted_bf(N), rests_on_bf(N, S), retracted(S).
    rests_on_bf(A, B) :- demand_rests_on_bf(A), cites(A, B).
    rests_on_bf(A, C) :- demand_rests_on_bf(A), rests_on_bf(A, B), cites(B, C).
    ?- tainted_bf(sleep, S).

    """

test "a saved translation runs without --ask" with scenarios {
  check_output("", saved_translation, """
    Rewritten rules:
      demand_tainted_bf_bf(sleep).
      demand_rests_on_bf_bf(N) :- demand_tainted_bf_bf(N), demand_tainted_bf(N).
      tainted_bf_bf(N, S) :- demand_tainted_bf_bf(N), demand_tainted_bf(N), rests_on_bf_bf(N, S), retracted(S).
      demand_demand_rests_on_bf_b(A) :- demand_rests_on_bf_bf(A).
      rests_on_bf_bf(A, B) :- demand_rests_on_bf_bf(A), demand_rests_on_bf_b(A), cites(A, B).
      demand_demand_rests_on_bf_b(A) :- demand_rests_on_bf_bf(A).
      rests_on_bf_bf(A, C) :- demand_rests_on_bf_bf(A), demand_rests_on_bf_b(A), rests_on_bf_bf(A, B), cites(B, C).
      demand_rests_on_bf_b(N) :- demand_demand_rests_on_bf_b(N), demand_tainted_bf(N).
      ?- tainted_bf_bf(sleep, S).

    Answers: 1, the same from both sets of rules
      tainted_bf(sleep, hale).

    Facts derived:
      relation            original  rewritten  of which demand
      demand_rests_on_bf         1          2                1
      tainted_bf                 1          2                1
      rests_on_bf                2          3                1
      (total)                    4          7                3

    """)
}

test "only the start of the first line marks a translation" with scenarios {
  (before, is_marked) =
    each(("", true), ("\u{feff}", true), ("\n", false), (" ", false), ("%", false))
  input = before + saved_translation.replace("\n", each("\n", "\r\n", "\r"))
  with_tool(() => {
    result = run_command("- --ask 'tainted_bf(carbon, S)'", input)
    if is_marked {
      expect result == translation_refusal("standard input (-)")
    } else {
      expect result.exit_code == 0 and result.stdout.contains("Answers: 0,")
    }
  })
}

test "six steps through a common tag reach just the notes that are that near" with scenarios {
  body = """
    tag(A, T), tag(B, T), tag(B, U), tag(C, U), tag(C, V), tag(D, V), tag(D, W), tag(E, W), tag(E, X), tag(F, X), tag(F, Y), tag(G, Y)
    """

  reviewed = List.filled_by(90, at => "n{at + 10}")
  far = List.filled_by(6, at => "far{at + 1}")
  var input = "near(A, G) :- {body}. ?- near(n10, Note). tag(n99, t1)."
  for note in reviewed { input.add("tag({note}, reviewed).\n") }
  for at, note in far {
    input.add("tag({note}, t{at + 1}). tag({note}, t{at + 2}).\n")
  }

  check_output("--skip-original", input, """
    Rewritten rules:
      demand_near_bf(n10).
      near_bf(A, G) :- demand_near_bf(A), {body}.
      ?- near_bf(n10, Note).

    Answers: 95
    {(far[..5] + reviewed).map(note => "  near(n10, {note}).\n").join("")}
    Facts derived:
      relation  original  rewritten  of which demand
      near       not run         96                1
      (total)    not run         96                1

    """)
}

test "a note may rest on both sides of a disagreement" with scenarios {
  input = """
    cites(essay, review).
    cites(review, pro).
    cites(review, essay).
    cites(essay, con).
    cites(memo, pro).
    cites(reply, con).
    disagrees(pro, con).
    rests_on(A, B) :- cites(A, B).
    rests_on(A, C) :- rests_on(A, B), cites(B, C).
    torn(N) :- disagrees(A, B), rests_on(N, A), rests_on(N, B).
    ?- torn(N).
    """

  check_output("", input, """
    Rewritten rules:
      demand_torn_f.
      demand_rests_on_fb(A) :- demand_torn_f, disagrees(A, B).
      demand_rests_on_bb(N, B) :- demand_torn_f, disagrees(A, B), rests_on_fb(N, A).
      torn_f(N) :- demand_torn_f, disagrees(A, B), rests_on_fb(N, A), rests_on_bb(N, B).
      rests_on_fb(A, B) :- demand_rests_on_fb(B), cites(A, B).
      demand_rests_on_ff :- demand_rests_on_fb(C).
      rests_on_fb(A, C) :- demand_rests_on_fb(C), rests_on_ff(A, B), cites(B, C).
      rests_on_bb(A, B) :- demand_rests_on_bb(A, B), cites(A, B).
      demand_rests_on_bf(A) :- demand_rests_on_bb(A, C).
      rests_on_bb(A, C) :- demand_rests_on_bb(A, C), rests_on_bf(A, B), cites(B, C).
      rests_on_ff(A, B) :- demand_rests_on_ff, cites(A, B).
      rests_on_ff(A, C) :- demand_rests_on_ff, rests_on_ff(A, B), cites(B, C).
      rests_on_bf(A, B) :- demand_rests_on_bf(A), cites(A, B).
      rests_on_bf(A, C) :- demand_rests_on_bf(A), rests_on_bf(A, B), cites(B, C).
      ?- torn_f(N).

    Answers: 2, the same from both sets of rules
      torn(essay).
      torn(review).

    Facts derived:
      relation  original  rewritten  of which demand
      rests_on        10         32                8
      torn             2          3                1
      (total)         12         35                9

    """)
}

test "each kind may have a rule of its own" with scenarios {
  input = """
    cites(a, b).
    cites(b, c).
    cites(c, b).
    tag(a, t0).
    tag(b, t1).
    tag(c, t2).
    tag(c, reviewed).
    rests_on(A, B) :- cites(A, B).
    rests_on(A, C) :- rests_on(A, B), cites(B, C).
    flag(N, t0) :- rests_on(N, S), tag(S, t0).
    flag(N, t1) :- rests_on(N, S), tag(S, t1).
    flag(N, t2) :- rests_on(N, S), tag(S, t2).
    """

  check_output("--ask 'flag(X, K)'", input, """
    Rewritten rules:
      demand_flag_ff.
      demand_rests_on_ff :- demand_flag_ff.
      flag_ff(N, t0) :- demand_flag_ff, rests_on_ff(N, S), tag(S, t0).
      demand_rests_on_ff :- demand_flag_ff.
      flag_ff(N, t1) :- demand_flag_ff, rests_on_ff(N, S), tag(S, t1).
      demand_rests_on_ff :- demand_flag_ff.
      flag_ff(N, t2) :- demand_flag_ff, rests_on_ff(N, S), tag(S, t2).
      rests_on_ff(A, B) :- demand_rests_on_ff, cites(A, B).
      rests_on_ff(A, C) :- demand_rests_on_ff, rests_on_ff(A, B), cites(B, C).
      ?- flag_ff(X, K).

    Answers: 6, the same from both sets of rules
      flag(a, t1).
      flag(a, t2).
      flag(b, t1).
      flag(b, t2).
      flag(c, t1).
      flag(c, t2).

    Facts derived:
      relation  original  rewritten  of which demand
      rests_on         6          7                1
      flag             6          7                1
      (total)         12         14                2

    """)
}

test "a ruled-out rule goes if eight constants may be needed in every order" with scenarios {
  input = """
    p(X0, X1, X2, X3, X4, X5, X6, X7) :- p(X1, X2, X3, X4, X5, X6, X7, X0).
    p(X0, X1, X2, X3, X4, X5, X6, X7) :- p(X1, X0, X2, X3, X4, X5, X6, X7).
    p(z, z, z, z, z, z, z, z) :- m(a).
    m(a).
    ?- p(c0, c1, c2, c3, c4, c5, c6, c7).
    """

  check_output("--translate", input, """
    % Translated for one question only: p(c0, c1, c2, c3, c4, c5, c6, c7)
    m(a).
    demand_p_bbbbbbbb(c0, c1, c2, c3, c4, c5, c6, c7).
    demand_p_bbbbbbbb(X1, X2, X3, X4, X5, X6, X7, X0) :- demand_p_bbbbbbbb(X0, X1, X2, X3, X4, X5, X6, X7).
    p_bbbbbbbb(X0, X1, X2, X3, X4, X5, X6, X7) :- demand_p_bbbbbbbb(X0, X1, X2, X3, X4, X5, X6, X7), p_bbbbbbbb(X1, X2, X3, X4, X5, X6, X7, X0).
    demand_p_bbbbbbbb(X1, X0, X2, X3, X4, X5, X6, X7) :- demand_p_bbbbbbbb(X0, X1, X2, X3, X4, X5, X6, X7).
    p_bbbbbbbb(X0, X1, X2, X3, X4, X5, X6, X7) :- demand_p_bbbbbbbb(X0, X1, X2, X3, X4, X5, X6, X7), p_bbbbbbbb(X1, X0, X2, X3, X4, X5, X6, X7).
    ?- p_bbbbbbbb(c0, c1, c2, c3, c4, c5, c6, c7).

    """)
}

test "it stays if eleven may, since that's more than 100,000 needs" with scenarios {
  input = """
    p(X0, X1, X2, X3, X4, X5, X6, X7, X8, X9, X10) :- p(X1, X2, X3, X4, X5, X6, X7, X8, X9, X10, X0).
    p(X0, X1, X2, X3, X4, X5, X6, X7, X8, X9, X10) :- p(X1, X0, X2, X3, X4, X5, X6, X7, X8, X9, X10).
    p(z, z, z, z, z, z, z, z, z, z, z) :- m(a).
    m(a).
    ?- p(c0, c1, c2, c3, c4, c5, c6, c7, c8, c9, c10).
    """

  check_output("--translate", input, """
    % Translated for one question only: p(c0, c1, c2, c3, c4, c5, c6, c7, c8, c9, c10)
    m(a).
    demand_p_bbbbbbbbbbb(c0, c1, c2, c3, c4, c5, c6, c7, c8, c9, c10).
    demand_p_bbbbbbbbbbb(X1, X2, X3, X4, X5, X6, X7, X8, X9, X10, X0) :- demand_p_bbbbbbbbbbb(X0, X1, X2, X3, X4, X5, X6, X7, X8, X9, X10).
    p_bbbbbbbbbbb(X0, X1, X2, X3, X4, X5, X6, X7, X8, X9, X10) :- demand_p_bbbbbbbbbbb(X0, X1, X2, X3, X4, X5, X6, X7, X8, X9, X10), p_bbbbbbbbbbb(X1, X2, X3, X4, X5, X6, X7, X8, X9, X10, X0).
    demand_p_bbbbbbbbbbb(X1, X0, X2, X3, X4, X5, X6, X7, X8, X9, X10) :- demand_p_bbbbbbbbbbb(X0, X1, X2, X3, X4, X5, X6, X7, X8, X9, X10).
    p_bbbbbbbbbbb(X0, X1, X2, X3, X4, X5, X6, X7, X8, X9, X10) :- demand_p_bbbbbbbbbbb(X0, X1, X2, X3, X4, X5, X6, X7, X8, X9, X10), p_bbbbbbbbbbb(X1, X0, X2, X3, X4, X5, X6, X7, X8, X9, X10).
    p_bbbbbbbbbbb(z, z, z, z, z, z, z, z, z, z, z) :- demand_p_bbbbbbbbbbb(z, z, z, z, z, z, z, z, z, z, z), m(a).
    ?- p_bbbbbbbbbbb(c0, c1, c2, c3, c4, c5, c6, c7, c8, c9, c10).

    """)
}
