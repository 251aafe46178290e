// What the command prints when the question rules out some of the rules.
import server/scenarios
import ../main { check_output }

const flags = """
  cites(claim, review). cites(review, hale). cites(soil, survey).
  retracted(hale). disagrees(critic, survey).
  rests_on(A, B) :- cites(A, B).
  rests_on(A, C) :- rests_on(A, B), cites(B, C).
  flag(Note, withdrawn) :- retracted(Note).
  flag(Note, tainted) :- rests_on(Note, Source), retracted(Source).
  flag(Note, contested) :- rests_on(Note, Source), disagrees(_, Source).
  flag(Note, circular) :- rests_on(Note, Note).
  """

test "a rule that the question rules out goes, with the versions that only it reached"
    with scenarios {
  check_output("--ask 'flag(X, withdrawn)'", flags, """
    Rewritten rules:
      demand_flag_fb(withdrawn).
      flag_fb(Note, withdrawn) :- demand_flag_fb(withdrawn), retracted(Note).
      ?- flag_fb(X, withdrawn).

    Answers: 1, the same from both sets of rules
      flag(hale, withdrawn).

    Facts derived:
      relation  original  rewritten  of which demand
      rests_on         4          0                0
      flag             4          2                1
      (total)          8          2                1

    """)
}

test "a quoted constant rules out just what the bare one does" with scenarios {
  check_output("--ask 'flag(claim, \"tainted\")'", flags, """
    Rewritten rules:
      demand_flag_bb(claim, tainted).
      demand_rests_on_bf(Note) :- demand_flag_bb(Note, tainted).
      flag_bb(Note, tainted) :- demand_flag_bb(Note, tainted), rests_on_bf(Note, Source), retracted(Source).
      rests_on_bf(A, B) :- demand_rests_on_bf(A), cites(A, B).
      rests_on_bf(A, C) :- demand_rests_on_bf(A), rests_on_bf(A, B), cites(B, C).
      ?- flag_bb(claim, tainted).

    Answers: 1, the same from both sets of rules
      flag(claim, tainted).

    Facts derived:
      relation  original  rewritten  of which demand
      rests_on         4          3                1
      flag             4          2                1
      (total)          8          5                2

    """)
}

test "ruled-out rules are left out with --arrange and --skip-original" with scenarios {
  check_output("--arrange --skip-original --ask 'flag(X, contested)'", flags, """
    Rewritten rules:
      demand_flag_fb(contested).
      demand_rests_on_fb(Source) :- demand_flag_fb(contested), disagrees(_, Source).
      flag_fb(Note, contested) :- demand_flag_fb(contested), disagrees(_, Source), rests_on_fb(Note, Source).
      rests_on_fb(A, B) :- demand_rests_on_fb(B), cites(A, B).
      rests_on_fb(A, C) :- demand_rests_on_fb(C), rests_on_fb(B, C), cites(A, B).
      ?- flag_fb(X, contested).

    Answers: 1
      flag(soil, contested).

    Facts derived:
      relation  original  rewritten  of which demand
      rests_on   not run          2                1
      flag       not run          2                1
      (total)    not run          4                2

    """)
}

test "a translation keeps the given facts' rule, and has its versions in the order they're asked for"
    with scenarios {
  input = """
    e(a). f(b). label(c, red). flag(d, red).
    p(X) :- e(X).
    q(X) :- f(X).
    flag(X, blue) :- p(X).
    flag(X, red) :- q(X), p(X).
    flag(X, K) :- label(X, K).
    ?- flag(X, red).
    """

  check_output("--translate", input, """
    % Translated for one question only: flag(X, red)
    e(a).
    f(b).
    label(c, red).
    flag(d, red).
    demand_flag_fb(red).
    flag_fb(X1, X2) :- demand_flag_fb(X2), flag(X1, X2).
    demand_q_f :- demand_flag_fb(red).
    demand_p_b(X) :- demand_flag_fb(red), q_f(X).
    flag_fb(X, red) :- demand_flag_fb(red), q_f(X), p_b(X).
    flag_fb(X, K) :- demand_flag_fb(K), label(X, K).
    q_f(X) :- demand_q_f, f(X).
    p_b(X) :- demand_p_b(X), e(X).
    ?- flag_fb(X, red).

    """)
}

test "if no rule is left, the demand and the question are still printed" with scenarios {
  input = """
    e(a).
    p(X) :- e(X).
    code(X, 7) :- p(X).
    code(b, 007) :- p(_).
    ?- code(a, 007).
    """

  check_output("", input, """
    Rewritten rules:
      demand_code_bb(a, 007).
      ?- code_bb(a, 007).

    Answers: 0, the same from both sets of rules

    Facts derived:
      relation  original  rewritten  of which demand
      p                1          0                0
      code             2          1                1
      (total)          3          1                1

    """)
}

test "a repeated variable rules nothing out" with scenarios {
  input = """
    e(a). e(b).
    pair(X, X, one) :- e(X).
    pair(a, b, two) :- e(a).
    pair(b, b, two) :- e(b).
    ?- pair(a, b, K).
    """

  check_output("", input, """
    Rewritten rules:
      demand_pair_bbf(a, b).
      pair_bbf(X, X, one) :- demand_pair_bbf(X, X), e(X).
      pair_bbf(a, b, two) :- demand_pair_bbf(a, b), e(a).
      ?- pair_bbf(a, b, K).

    Answers: 1, the same from both sets of rules
      pair(a, b, two).

    Facts derived:
      relation  original  rewritten  of which demand
      pair             4          2                1
      (total)          4          2                1

    """)
}

test "only the asked relation loses rules" with scenarios {
  input = """
    e(a). f(b).
    kind(X, red) :- e(X).
    kind(X, blue) :- f(X).
    shown(X, yes) :- kind(X, red).
    shown(X, no) :- kind(X, blue).
    ?- shown(X, yes).
    """

  check_output("", input, """
    Rewritten rules:
      demand_shown_fb(yes).
      demand_kind_ff :- demand_shown_fb(yes).
      shown_fb(X, yes) :- demand_shown_fb(yes), kind_ff(X, red).
      kind_ff(X, red) :- demand_kind_ff, e(X).
      kind_ff(X, blue) :- demand_kind_ff, f(X).
      ?- shown_fb(X, yes).

    Answers: 1, the same from both sets of rules
      shown(a, yes).

    Facts derived:
      relation  original  rewritten  of which demand
      kind             2          3                1
      shown            2          2                1
      (total)          4          5                2

    """)
}

test "a ruled-out rule is printed in just the version that a condition needs it from"
    with scenarios {
  input = """
    cites(claim, review). cites(review, hale). retracted(hale). draft(claim).
    flag(N, withdrawn) :- retracted(N).
    flag(N, early) :- draft(N).
    flag(N, tainted) :- cites(N, S), flag(S, withdrawn).
    ?- flag(X, tainted).
    """

  check_output("", input, """
    Rewritten rules:
      demand_flag_fb(tainted).
      demand_flag_bf(S) :- demand_flag_fb(tainted), cites(N, S).
      flag_fb(N, tainted) :- demand_flag_fb(tainted), cites(N, S), flag_bf(S, withdrawn).
      flag_bf(N, withdrawn) :- demand_flag_bf(N), retracted(N).
      demand_flag_bf(S) :- demand_flag_bf(N), cites(N, S).
      flag_bf(N, tainted) :- demand_flag_bf(N), cites(N, S), flag_bf(S, withdrawn).
      ?- flag_fb(X, tainted).

    Answers: 1, the same from both sets of rules
      flag(review, tainted).

    Facts derived:
      relation  original  rewritten  of which demand
      flag             3          6                3
      (total)          3          6                3

    """)
}

test "a ruled-out rule goes if eight constants may be needed in every order" with scenarios {
  input = """
    p(X0, X1, X2, X3, X4, X5, X6, X7) :- p(X1, X2, X3, X4, X5, X6, X7, X0).
    p(X0, X1, X2, X3, X4, X5, X6, X7) :- p(X1, X0, X2, X3, X4, X5, X6, X7).
    p(z, z, z, z, z, z, z, z) :- m(a).
    m(a).
    ?- p(c0, c1, c2, c3, c4, c5, c6, c7).
    """

  check_output("--translate", input, """
    % Translated for one question only: p(c0, c1, c2, c3, c4, c5, c6, c7)
    m(a).
    demand_p_bbbbbbbb(c0, c1, c2, c3, c4, c5, c6, c7).
    demand_p_bbbbbbbb(X1, X2, X3, X4, X5, X6, X7, X0) :- demand_p_bbbbbbbb(X0, X1, X2, X3, X4, X5, X6, X7).
    p_bbbbbbbb(X0, X1, X2, X3, X4, X5, X6, X7) :- demand_p_bbbbbbbb(X0, X1, X2, X3, X4, X5, X6, X7), p_bbbbbbbb(X1, X2, X3, X4, X5, X6, X7, X0).
    demand_p_bbbbbbbb(X1, X0, X2, X3, X4, X5, X6, X7) :- demand_p_bbbbbbbb(X0, X1, X2, X3, X4, X5, X6, X7).
    p_bbbbbbbb(X0, X1, X2, X3, X4, X5, X6, X7) :- demand_p_bbbbbbbb(X0, X1, X2, X3, X4, X5, X6, X7), p_bbbbbbbb(X1, X0, X2, X3, X4, X5, X6, X7).
    ?- p_bbbbbbbb(c0, c1, c2, c3, c4, c5, c6, c7).

    """)
}

test "a ruled-out rule stays if eleven constants in every order make over 100,000 needs"
    with scenarios {
  input = """
    p(X0, X1, X2, X3, X4, X5, X6, X7, X8, X9, X10) :- p(X1, X2, X3, X4, X5, X6, X7, X8, X9, X10, X0).
    p(X0, X1, X2, X3, X4, X5, X6, X7, X8, X9, X10) :- p(X1, X0, X2, X3, X4, X5, X6, X7, X8, X9, X10).
    p(z, z, z, z, z, z, z, z, z, z, z) :- m(a).
    m(a).
    ?- p(c0, c1, c2, c3, c4, c5, c6, c7, c8, c9, c10).
    """

  check_output("--translate", input, """
    % Translated for one question only: p(c0, c1, c2, c3, c4, c5, c6, c7, c8, c9, c10)
    m(a).
    demand_p_bbbbbbbbbbb(c0, c1, c2, c3, c4, c5, c6, c7, c8, c9, c10).
    demand_p_bbbbbbbbbbb(X1, X2, X3, X4, X5, X6, X7, X8, X9, X10, X0) :- demand_p_bbbbbbbbbbb(X0, X1, X2, X3, X4, X5, X6, X7, X8, X9, X10).
    p_bbbbbbbbbbb(X0, X1, X2, X3, X4, X5, X6, X7, X8, X9, X10) :- demand_p_bbbbbbbbbbb(X0, X1, X2, X3, X4, X5, X6, X7, X8, X9, X10), p_bbbbbbbbbbb(X1, X2, X3, X4, X5, X6, X7, X8, X9, X10, X0).
    demand_p_bbbbbbbbbbb(X1, X0, X2, X3, X4, X5, X6, X7, X8, X9, X10) :- demand_p_bbbbbbbbbbb(X0, X1, X2, X3, X4, X5, X6, X7, X8, X9, X10).
    p_bbbbbbbbbbb(X0, X1, X2, X3, X4, X5, X6, X7, X8, X9, X10) :- demand_p_bbbbbbbbbbb(X0, X1, X2, X3, X4, X5, X6, X7, X8, X9, X10), p_bbbbbbbbbbb(X1, X0, X2, X3, X4, X5, X6, X7, X8, X9, X10).
    p_bbbbbbbbbbb(z, z, z, z, z, z, z, z, z, z, z) :- demand_p_bbbbbbbbbbb(z, z, z, z, z, z, z, z, z, z, z), m(a).
    ?- p_bbbbbbbbbbb(c0, c1, c2, c3, c4, c5, c6, c7, c8, c9, c10).

    """)
}
