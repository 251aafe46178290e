// What --translate prints, and what happens when that's run again.
import server/scenarios { CommandResult, run_command, write_file }
import ../main { check_output, refusal, with_tool }
import ../printer
import ../samples

fn translation_refusal(input: Str) -> CommandResult {
  refusal(1, "{input} is a translation for one question only, so ask your own rules instead")
}

const saved_translation = """
    % Translated for one question only: tainted(sleep, S)
    cites(sleep, review).
    cites(review, hale).
    cites(carbon, osei).
    retracted(hale).
    retracted(osei).
    demand_tainted_bf(sleep).
    demand_rests_on_bf(N) :- demand_tainted_bf(N).
    tainted_bf(N, S) :- demand_tainted_bf(N), rests_on_bf(N, S), retracted(S).
    rests_on_bf(A, B) :- demand_rests_on_bf(A), cites(A, B).
    rests_on_bf(A, C) :- demand_rests_on_bf(A), rests_on_bf(A, B), cites(B, C).
    ?- tainted_bf(sleep, S).

    """

test "--translate prints a whole program" with scenarios {
  with_tool(() => {
    expect run_command("rules - --translate", input: "cites(a, b).") == CommandResult {
      stdout: """
        % Translated for one question only: rests_on(a, Source)
        cites(a, b).
        demand_rests_on_bf(a).
        rests_on_bf(X, Y) :- demand_rests_on_bf(X), cites(X, Y).
        rests_on_bf(X, Z) :- demand_rests_on_bf(X), rests_on_bf(X, Y), cites(Y, Z).
        ?- rests_on_bf(a, Source).

        """,
    }
  })
}

test "a translation's first line spells the question as a condition is printed" with scenarios {
  input = """
    cites("Hale\\u000a2014", data).
    rests_on(A, B) :- cites(A, B).
    rests_on(A, C) :- rests_on(A, B), cites(B, C).
    ?- rests_on(X, data).
    """

  check_output("--translate --ask 'rests_on(\"Hale\\u000a2014\", _)'", input, """
    % Translated for one question only: rests_on("Hale\\u000a2014", _)
    cites("Hale\\u000a2014", data).
    demand_rests_on_bf("Hale\\u000a2014").
    rests_on_bf(A, B) :- demand_rests_on_bf(A), cites(A, B).
    rests_on_bf(A, C) :- demand_rests_on_bf(A), rests_on_bf(A, B), cites(B, C).
    ?- rests_on_bf("Hale\\u000a2014", _).

    """)
}

test "a saved translation runs without --ask" with scenarios {
  check_output("", saved_translation, """
    Rewritten rules:
      demand_tainted_bf_bf(sleep).
      demand_rests_on_bf_bf(N) :- demand_tainted_bf_bf(N), demand_tainted_bf(N).
      tainted_bf_bf(N, S) :- demand_tainted_bf_bf(N), demand_tainted_bf(N), rests_on_bf_bf(N, S), retracted(S).
      demand_demand_rests_on_bf_b(A) :- demand_rests_on_bf_bf(A).
      rests_on_bf_bf(A, B) :- demand_rests_on_bf_bf(A), demand_rests_on_bf_b(A), cites(A, B).
      demand_demand_rests_on_bf_b(A) :- demand_rests_on_bf_bf(A).
      rests_on_bf_bf(A, C) :- demand_rests_on_bf_bf(A), demand_rests_on_bf_b(A), rests_on_bf_bf(A, B), cites(B, C).
      demand_rests_on_bf_b(N) :- demand_demand_rests_on_bf_b(N), demand_tainted_bf(N).
      ?- tainted_bf_bf(sleep, S).

    Answers: 1, the same from both sets of rules
      tainted_bf(sleep, hale).

    Facts derived:
      relation            original  rewritten  of which demand
      demand_rests_on_bf         1          2                1
      tainted_bf                 1          2                1
      rests_on_bf                2          3                1
      (total)                    4          7                3

    """)
}

test "a translation that's run as it was saved answers its question, whatever the constants" (
  text: Text,
) with scenarios {
  note = text + each("", "\n?- p.", "\rretracted(x).", "\u{2028}\u{85}\u{0}\u{feff}")
  fact = printer.fact_line("cites", [note, "b"]).trim_suffix(".\n")
  question = "uses{fact.trim_prefix("cites").trim_suffix("b)")}Source)"
  with_tool(() => {
    input = "{fact}. uses(A, B) :- cites(A, B). ?- {question}."
    saved = run_command("- --translate", input).stdout
    expect saved.lines()[0] == "% Translated for one question only: {question}"
    answer = printer.fact_line("uses_bf", [note, "b"])
    expect run_command("-", input: saved).stdout
      .contains("\nAnswers: 1, the same from both sets of rules\n  {answer}\n")
  })
}

test "a saved translation gives no false all-clear about another note" with scenarios {
  with_tool(() => {
    write_file("saved", run_command("links rules --translate").stdout)
    expect run_command("saved --ask rests_on_bf(c,Source)") == translation_refusal("saved")
  })
}

test "no translation can be asked anything, wherever it is among the inputs" (seed: u64)
    with scenarios {
  set_time_limit(120s)
  sample = samples.all(seed)[Int(seed % 4)]
  with_tool(() => {
    saved = run_command("- --translate {each("", "--arrange")}", input: sample.source()).stdout
    write_file("saved", saved)
    own = saved.lines().last() else panic("a translation ends with its question")
    for ask in ["--ask '{own}'", "-a cites(X,Y) --translate", "--ask '(' --skip-original"] {
      expect run_command("saved links {ask}") == translation_refusal("saved")
      expect run_command("rules saved {ask}") == translation_refusal("saved")
      expect run_command("links - {ask}", input: saved) == translation_refusal("standard input (-)")
    }
  })
}

test "only the start of the first line marks a translation" with scenarios {
  (before, is_marked) =
    each(("", true), ("\u{feff}", true), ("\n", false), (" ", false), ("%", false))
  input = before + saved_translation.replace("\n", each("\n", "\r\n", "\r"))
  with_tool(() => {
    result = run_command("- --ask 'tainted_bf(carbon, S)'", input)
    if is_marked {
      expect result == translation_refusal("standard input (-)")
    } else {
      expect result.exit_code == 0 and result.stdout.contains("Answers: 0,")
    }
  })
}

test "a translation that an editor has saved is still refused after another file" with scenarios {
  saved = """
    % Translated for one question only: uses(a, S)
    cites(a, b).
    cites(c, d).
    demand_uses_bf(a).
    uses_bf(A, B) :- demand_uses_bf(A), cites(A, B).
    ?- uses_bf(a, S).

    """

  with_tool(() => {
    write_file("more.dl", "cites(c, e).\n")
    write_file("saved.dl", "\u{feff}" + saved.replace("\n", "\r\n"))
    expect run_command("more.dl saved.dl --ask 'uses_bf(c, S)'") == translation_refusal("saved.dl")
  })
}
