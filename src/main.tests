// These tests run the real main on a simulated machine. So do those in command/, which has a file
// for each subject.
import server/scenarios { CommandResult, run_command, start_command }

const links = "cites(a, b). cites(b, a). cites(c, d). cites(d, e)."

const rules = """
  rests_on(X, Y) :- cites(X, Y).
  rests_on(X, Z) :- rests_on(X, Y), cites(Y, Z).
  ?- rests_on(a, Source).
  """

const report_on_a = """
  Rewritten rules:
    demand_rests_on_bf(a).
    rests_on_bf(X, Y) :- demand_rests_on_bf(X), cites(X, Y).
    rests_on_bf(X, Z) :- demand_rests_on_bf(X), rests_on_bf(X, Y), cites(Y, Z).
    ?- rests_on_bf(a, Source).

  Answers: 2, the same from both sets of rules
    rests_on(a, a).
    rests_on(a, b).

  Facts derived:
    relation  original  rewritten  of which demand
    rests_on         7          3                1
    (total)          7          3                1

  """

// The machine starts with the files `links` and `rules`.
pub fn with_tool(scene: fn()) {
  scenarios.run(main, autostart: false, files: [("links", links), ("rules", rules)], scene)
}

// Expects the command to print just that, given the text on standard input.
pub fn check_output(options: Str, input: Str, stdout: Str) {
  with_tool(() => {
    expect run_command("- {options}", input) == CommandResult { stdout }
  })
}

pub fn refusal(exit_code: u8, message: Str) -> CommandResult {
  CommandResult { exit_code, stderr: "demand: {message}\n" }
}

test "a question is answered from several files, or standard input" with scenarios {
  with_tool(() => {
    expected = CommandResult { stdout: report_on_a }
    expect run_command("links rules") == expected
    expect run_command("rules -", input: links) == expected
  })
}

test "--ask replaces the files' question" with scenarios {
  with_tool(() => {
    expect run_command("links rules --ask rests_on(X,d)").stdout
      .contains("\nAnswers: 1, the same from both sets of rules\n  rests_on(c, d).\n\n")
  })
}

test "--skip-original runs only the rewritten rules" with scenarios {
  with_tool(() => {
    expect run_command("links rules --skip-original").stdout
      == report_on_a.replace(", the same from both sets of rules", "").replace("      7", "not run")
  })
}

test "a reader that goes away ends the tool with 141" with scenarios {
  with_tool(() => {
    process = start_command("links rules")
    process.close_output()
    expect process.wait_for_exit(1m) == 141
  })
}
