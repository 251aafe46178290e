// How files and --ask are read, and how mistakes in them are reported.
import system
import server/scenarios { CommandResult, run_command, write_file }
import ../main { refusal, with_tool }

test "a comment ends with its line, even if that ends in a lone CR" with scenarios {
  with_tool(() => {
    result = run_command("rules -", input: "cites(a, b). % and the rest\rcites(b, c).\r")
    expect result.stdout.contains("  rests_on(a, b).\n  rests_on(a, c).\n")
  })
}

test "a relation with no facts or rules is empty, and gets a warning" with scenarios {
  with_tool(() => {
    result = run_command("rules")
    expect result.exit_code == 0 and result.stdout.contains("Answers: 0, the same")
    expect result.stderr == "demand: warning: cites has no facts or rules, so it never holds\n"
    expect run_command("links --ask cite(X,Y)").stderr
      == "demand: warning: cite has no facts or rules, so it never holds\n"
  })
}

test "a misspelled condition gets a warning, and the other rules still answer" with scenarios {
  input = """
    cites(a, b).
    rests_on(A, B) :- cites(A, B).
    rests_on(A, B) :- suports(B, A).
    ?- rests_on(a, S).
    """

  with_tool(() => {
    expect run_command("-", input) == CommandResult {
      stdout: """
        Rewritten rules:
          demand_rests_on_bf(a).
          rests_on_bf(A, B) :- demand_rests_on_bf(A), cites(A, B).
          rests_on_bf(A, B) :- demand_rests_on_bf(A), suports(B, A).
          ?- rests_on_bf(a, S).

        Answers: 1, the same from both sets of rules
          rests_on(a, b).

        Facts derived:
          relation  original  rewritten  of which demand
          rests_on         1          2                1
          (total)          1          2                1

        """,
      stderr: "demand: warning: suports has no facts or rules, so it never holds\n",
    }
  })
}

test "mistakes are reported, with an exit code for each kind" with scenarios {
  with_tool(() => {
    write_file("latin1", [u8(0xe9)])
    expect run_command("links -", input: "\ncites(a).")
      == refusal(1, "-:2:1: cites had 2 arguments earlier, but has 1 here")
    expect run_command("links --ask cites(a,")
      == refusal(1, "--ask:1:9: expected a constant or a variable")
    expect run_command("links")
      == refusal(1, "there's no question, so write one after ?- or pass --ask")
    expect run_command("rules rules")
      == refusal(1, "there's more than one question, so choose with --ask")
    expect run_command("latin1") == refusal(1, "latin1:1:1: the text isn't UTF-8")
    expect run_command("x") == refusal(2, "\"x\": no such file or folder")
    expect run_command("").exit_code == 2
    expect run_command("--help").stdout.contains("usage")
  })
}

test "a mistake in a later file is reported with that file's name and line" with scenarios {
  with_tool(() => {
    write_file("a.dl", "cites(a, b).\n?- cites(a, X).\n")
    write_file("b.dl", "% more notes\r\ncites(c).\r\n")
    expect run_command("a.dl b.dl")
      == refusal(1, "b.dl:2:1: cites had 2 arguments earlier, but has 1 here")
  })
}

test "two questions in one file need --ask" with scenarios {
  with_tool(() => {
    expect run_command("-", input: "cites(a, b).\n?- cites(a, X).\n?- cites(X, b).\n")
      == refusal(1, "there's more than one question, so choose with --ask")
  })
}

test "nothing is answered if one of the files is missing" with scenarios {
  with_tool(() => {
    write_file("a.dl", "cites(a, b).\n?- cites(a, X).\n")
    expect run_command("a.dl absent.dl") == refusal(2, "\"absent.dl\": no such file or folder")
  })
}

test "a byte that isn't UTF-8 is reported where it is" with scenarios {
  with_tool(() => {
    input = concat(["cites(a, b).\ncites(b, \"G", [u8(0xf6)], "del\")."])
    expect run_command("rules -", input) == refusal(1, "-:2:12: the text isn't UTF-8")
  })
}

test "a question that isn't UTF-8 is refused, and not answered for some other name" with scenarios {
  with_tool(() => {
    name = system.decode_file_name(concat(["G", [u8(0xf6)], "del"]))
    expect run_command("- --ask 'wrote(\"{name}\", X)'", input: `wrote("Gödel", theorem).`)
      == refusal(1, "--ask:1:9: the text isn't UTF-8")
  })
}

test "any bytes mean the same in a file and in --ask" (choices: List<u8>) with scenarios {
  // These make whole characters, cut ones and stray bytes, and the one that arguments use for 0xf6.
  pieces: List<List<u8>> = [
    ['a'],
    [0xc3],
    [0xa9],
    [0xc3, 0xa9],
    [0xf6],
    [0xe2, 0x82],
    [0xf4, 0x8f, 0xbb, 0xb6],
  ]
  name = concat(choices.first_items(4).map(choice => pieces[Int(choice) % pieces.size][..]))
  atom = concat(["p(\"", name, "\")"])
  with_tool(() => {
    write_file("fact", concat([atom, "."]))
    ask = "--ask '{system.decode_file_name(atom)}'"
    if atom.utf8() is not none {
      expect run_command("fact {ask}").stdout.contains("Answers: 1,")
    } else {
      column = atom.utf8_lossy().char_list().find('\u{fffd}') else panic("a byte is bad")
      expect run_command("links {ask}") == refusal(1, "--ask:1:{column + 1}: the text isn't UTF-8")
      expect run_command("fact") == refusal(1, "fact:1:{column + 1}: the text isn't UTF-8")
    }
  })
}
