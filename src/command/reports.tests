// Whole reports, with their rules, answers and counts.
import server/scenarios
import ../main { check_output }

test "each answer is printed once, in the order of its bytes, and safely for a terminal"
    with scenarios {
  input = """
    title(smith). title("smith"). title(7). title(007). title("Smith"). title("é"). title(10). title("").
    title("say \\"hi\\"\\u001b").
    named(X) :- title(X).
    ?- title(T).
    """

  check_output("", input, """
    Rewritten rules:
      ?- title(T).

    Answers: 8, the same from both sets of rules
      title("").
      title(007).
      title(10).
      title(7).
      title("Smith").
      title("say \\"hi\\"\\u001b").
      title(smith).
      title("é").

    Facts derived:
      relation  original  rewritten  of which demand
      named            8          0                0
      (total)          8          0                0

    """)
}

test "a helper whose name is taken gets a number" with scenarios {
  input = """
    cites(a, b). retracted(b). alarm_0. demand_bad_b(z).
    bad(X) :- retracted(X).
    alarm :- alarm_0, cites(_, X), bad(X).
    ?- alarm.
    """

  check_output("", input, """
    Rewritten rules:
      demand_alarm_0.
      demand_bad_b_2(X) :- demand_alarm_0, alarm_0, cites(_, X).
      alarm_0_2 :- demand_alarm_0, alarm_0, cites(_, X), bad_b(X).
      bad_b(X) :- demand_bad_b_2(X), retracted(X).
      ?- alarm_0_2.

    Answers: 1, the same from both sets of rules
      alarm.

    Facts derived:
      relation  original  rewritten  of which demand
      bad              1          2                1
      alarm            1          2                1
      (total)          2          4                2

    """)
}

test "six steps through a common tag reach just the notes that are that near" with scenarios {
  body = """
    tag(A, T), tag(B, T), tag(B, U), tag(C, U), tag(C, V), tag(D, V), tag(D, W), tag(E, W), tag(E, X), tag(F, X), tag(F, Y), tag(G, Y)
    """

  reviewed = List.filled_by(90, at => "n{at + 10}")
  far = List.filled_by(6, at => "far{at + 1}")
  var input = "near(A, G) :- {body}. ?- near(n10, Note). tag(n99, t1)."
  for note in reviewed { input.add("tag({note}, reviewed).\n") }
  for at, note in far {
    input.add("tag({note}, t{at + 1}). tag({note}, t{at + 2}).\n")
  }

  check_output("--skip-original", input, """
    Rewritten rules:
      demand_near_bf(n10).
      near_bf(A, G) :- demand_near_bf(A), {body}.
      ?- near_bf(n10, Note).

    Answers: 95
    {(far[..5] + reviewed).map(note => "  near(n10, {note}).\n").join("")}
    Facts derived:
      relation  original  rewritten  of which demand
      near       not run         96                1
      (total)    not run         96                1

    """)
}

test "a note may rest on both sides of a disagreement" with scenarios {
  input = """
    cites(essay, review).
    cites(review, pro).
    cites(review, essay).
    cites(essay, con).
    cites(memo, pro).
    cites(reply, con).
    disagrees(pro, con).
    rests_on(A, B) :- cites(A, B).
    rests_on(A, C) :- rests_on(A, B), cites(B, C).
    torn(N) :- disagrees(A, B), rests_on(N, A), rests_on(N, B).
    ?- torn(N).
    """

  check_output("", input, """
    Rewritten rules:
      demand_torn_f.
      demand_rests_on_fb(A) :- demand_torn_f, disagrees(A, B).
      demand_rests_on_bb(N, B) :- demand_torn_f, disagrees(A, B), rests_on_fb(N, A).
      torn_f(N) :- demand_torn_f, disagrees(A, B), rests_on_fb(N, A), rests_on_bb(N, B).
      rests_on_fb(A, B) :- demand_rests_on_fb(B), cites(A, B).
      demand_rests_on_ff :- demand_rests_on_fb(C).
      rests_on_fb(A, C) :- demand_rests_on_fb(C), rests_on_ff(A, B), cites(B, C).
      rests_on_bb(A, B) :- demand_rests_on_bb(A, B), cites(A, B).
      demand_rests_on_bf(A) :- demand_rests_on_bb(A, C).
      rests_on_bb(A, C) :- demand_rests_on_bb(A, C), rests_on_bf(A, B), cites(B, C).
      rests_on_ff(A, B) :- demand_rests_on_ff, cites(A, B).
      rests_on_ff(A, C) :- demand_rests_on_ff, rests_on_ff(A, B), cites(B, C).
      rests_on_bf(A, B) :- demand_rests_on_bf(A), cites(A, B).
      rests_on_bf(A, C) :- demand_rests_on_bf(A), rests_on_bf(A, B), cites(B, C).
      ?- torn_f(N).

    Answers: 2, the same from both sets of rules
      torn(essay).
      torn(review).

    Facts derived:
      relation  original  rewritten  of which demand
      rests_on        10         32                8
      torn             2          3                1
      (total)         12         35                9

    """)
}

test "each kind may have a rule of its own" with scenarios {
  input = """
    cites(a, b).
    cites(b, c).
    cites(c, b).
    tag(a, t0).
    tag(b, t1).
    tag(c, t2).
    tag(c, reviewed).
    rests_on(A, B) :- cites(A, B).
    rests_on(A, C) :- rests_on(A, B), cites(B, C).
    flag(N, t0) :- rests_on(N, S), tag(S, t0).
    flag(N, t1) :- rests_on(N, S), tag(S, t1).
    flag(N, t2) :- rests_on(N, S), tag(S, t2).
    """

  check_output("--ask 'flag(X, K)'", input, """
    Rewritten rules:
      demand_flag_ff.
      demand_rests_on_ff :- demand_flag_ff.
      flag_ff(N, t0) :- demand_flag_ff, rests_on_ff(N, S), tag(S, t0).
      demand_rests_on_ff :- demand_flag_ff.
      flag_ff(N, t1) :- demand_flag_ff, rests_on_ff(N, S), tag(S, t1).
      demand_rests_on_ff :- demand_flag_ff.
      flag_ff(N, t2) :- demand_flag_ff, rests_on_ff(N, S), tag(S, t2).
      rests_on_ff(A, B) :- demand_rests_on_ff, cites(A, B).
      rests_on_ff(A, C) :- demand_rests_on_ff, rests_on_ff(A, B), cites(B, C).
      ?- flag_ff(X, K).

    Answers: 6, the same from both sets of rules
      flag(a, t1).
      flag(a, t2).
      flag(b, t1).
      flag(b, t2).
      flag(c, t1).
      flag(c, t2).

    Facts derived:
      relation  original  rewritten  of which demand
      rests_on         6          7                1
      flag             6          7                1
      (total)         12         14                2

    """)
}
