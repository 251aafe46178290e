// What the command prints with --arrange.
import server/scenarios
import ../main { check_output }

const retraction = """
  cites(claim, review). cites(review, model). cites(model, review). cites(model, hale).
  supports(trial, claim). retracted(hale).
  cites(soil, survey). cites(survey, method). cites(method, tables).
  depends_on(Note, Source) :- cites(Note, Source).
  depends_on(Note, Evidence) :- supports(Evidence, Note).
  rests_on(Note, Source) :- depends_on(Note, Source).
  rests_on(Note, Source) :- rests_on(Note, Middle), depends_on(Middle, Source).
  tainted(Note, Source) :- rests_on(Note, Source), retracted(Source).
  """

test "--arrange starts from the retracted source" with scenarios {
  check_output("--arrange --ask 'tainted(X, S)'", retraction, """
    Rewritten rules:
      demand_tainted_ff.
      demand_rests_on_fb(Source) :- demand_tainted_ff, retracted(Source).
      tainted_ff(Note, Source) :- demand_tainted_ff, retracted(Source), rests_on_fb(Note, Source).
      demand_depends_on_fb(Source) :- demand_rests_on_fb(Source).
      rests_on_fb(Note, Source) :- demand_rests_on_fb(Source), depends_on_fb(Note, Source).
      demand_depends_on_fb(Middle) :- demand_rests_on_fb(Source), rests_on_fb(Middle, Source).
      rests_on_fb(Note, Source) :- demand_rests_on_fb(Source), rests_on_fb(Middle, Source), depends_on_fb(Note, Middle).
      depends_on_fb(Note, Source) :- demand_depends_on_fb(Source), cites(Note, Source).
      depends_on_fb(Note, Evidence) :- demand_depends_on_fb(Evidence), supports(Evidence, Note).
      ?- tainted_ff(X, S).

    Answers: 3, the same from both sets of rules
      tainted(claim, hale).
      tainted(model, hale).
      tainted(review, hale).

    Facts derived:
      relation    original  rewritten  of which demand
      depends_on         8          8                4
      rests_on          16          4                1
      tainted            3          4                1
      (total)           27         16                6

    """)
}

test "without --arrange, the rules stay as they're written" with scenarios {
  check_output("--ask 'tainted(X, hale)'", retraction, """
    Rewritten rules:
      demand_tainted_fb(hale).
      demand_rests_on_fb(Source) :- demand_tainted_fb(Source).
      tainted_fb(Note, Source) :- demand_tainted_fb(Source), rests_on_fb(Note, Source), retracted(Source).
      demand_depends_on_fb(Source) :- demand_rests_on_fb(Source).
      rests_on_fb(Note, Source) :- demand_rests_on_fb(Source), depends_on_fb(Note, Source).
      demand_rests_on_ff :- demand_rests_on_fb(Source).
      demand_depends_on_bb(Middle, Source) :- demand_rests_on_fb(Source), rests_on_ff(Note, Middle).
      rests_on_fb(Note, Source) :- demand_rests_on_fb(Source), rests_on_ff(Note, Middle), depends_on_bb(Middle, Source).
      depends_on_fb(Note, Source) :- demand_depends_on_fb(Source), cites(Note, Source).
      depends_on_fb(Note, Evidence) :- demand_depends_on_fb(Evidence), supports(Evidence, Note).
      demand_depends_on_ff :- demand_rests_on_ff.
      rests_on_ff(Note, Source) :- demand_rests_on_ff, depends_on_ff(Note, Source).
      demand_depends_on_bf(Middle) :- demand_rests_on_ff, rests_on_ff(Note, Middle).
      rests_on_ff(Note, Source) :- demand_rests_on_ff, rests_on_ff(Note, Middle), depends_on_bf(Middle, Source).
      depends_on_bb(Note, Source) :- demand_depends_on_bb(Note, Source), cites(Note, Source).
      depends_on_bb(Note, Evidence) :- demand_depends_on_bb(Note, Evidence), supports(Evidence, Note).
      depends_on_ff(Note, Source) :- demand_depends_on_ff, cites(Note, Source).
      depends_on_ff(Note, Evidence) :- demand_depends_on_ff, supports(Evidence, Note).
      depends_on_bf(Note, Source) :- demand_depends_on_bf(Note), cites(Note, Source).
      depends_on_bf(Note, Evidence) :- demand_depends_on_bf(Note), supports(Evidence, Note).
      ?- tainted_fb(X, hale).

    Answers: 3, the same from both sets of rules
      tainted(claim, hale).
      tainted(model, hale).
      tainted(review, hale).

    Facts derived:
      relation    original  rewritten  of which demand
      depends_on         8         31               16
      rests_on          16         21                2
      tainted            3          4                1
      (total)           27         56               19

    """)
}

test "--arrange orders a translation's conditions, and constants still aren't known"
    with scenarios {
  input = """
    cites(a, b). tag(b, draft). wrote(kim, b, 2014). strict.
    uses(A, B) :- cites(A, B).
    flag(A) :- uses(A, smith), wrote(_, B, _), cites(A, B), tag(B, draft), strict.
    ?- flag(X).
    """

  check_output("--arrange --translate", input, """
    % Translated for one question only: flag(X)
    cites(a, b).
    tag(b, draft).
    wrote(kim, b, 2014).
    strict.
    demand_flag_f.
    demand_uses_bf(A) :- demand_flag_f, strict, tag(B, draft), cites(A, B), wrote(_, B, _).
    flag_f(A) :- demand_flag_f, strict, tag(B, draft), cites(A, B), wrote(_, B, _), uses_bf(A, smith).
    uses_bf(A, B) :- demand_uses_bf(A), cites(A, B).
    ?- flag_f(X).

    """)
}

test "a chain's step is arranged for each pattern, and keeps its place and its names"
    with scenarios {
  input = """
    e(a, b). e(b, c). e(c, b). e(d, c). e(x, y).
    r(P, Q) :- r(M, Q), r(P, M).
    r(U, V) :- e(U, V).
    shares(A, B) :- r(B, S), r(A, S).
    ?- shares(a, B).
    """

  check_output("--arrange", input, """
    Rewritten rules:
      demand_shares_bf(a).
      demand_r_bf(A) :- demand_shares_bf(A).
      demand_r_fb(S) :- demand_shares_bf(A), r_bf(A, S).
      shares_bf(A, B) :- demand_shares_bf(A), r_bf(A, S), r_fb(B, S).
      r_bf(P, Q) :- demand_r_bf(P), r_bf(P, M), e(M, Q).
      r_bf(U, V) :- demand_r_bf(U), e(U, V).
      r_fb(P, Q) :- demand_r_fb(Q), r_fb(M, Q), e(P, M).
      r_fb(U, V) :- demand_r_fb(V), e(U, V).
      ?- shares_bf(a, B).

    Answers: 4, the same from both sets of rules
      shares(a, a).
      shares(a, b).
      shares(a, c).
      shares(a, d).

    Facts derived:
      relation  original  rewritten  of which demand
      r                9         13                3
      shares          17          5                1
      (total)         26         18                4

    """)
}

test "a chain with both arguments known grows from the first" with scenarios {
  input = """
    e(a, b). e(b, c). e(c, a). e(c, d). e(x, d).
    r(A, B) :- e(A, B).
    r(A, C) :- e(A, B), r(B, C).
    ?- r(a, d).
    """

  check_output("--arrange --skip-original", input, """
    Rewritten rules:
      demand_r_bb(a, d).
      r_bb(A, B) :- demand_r_bb(A, B), e(A, B).
      demand_r_bf(A) :- demand_r_bb(A, C).
      r_bb(A, C) :- demand_r_bb(A, C), r_bf(A, B), e(B, C).
      r_bf(A, B) :- demand_r_bf(A), e(A, B).
      r_bf(A, C) :- demand_r_bf(A), r_bf(A, B), e(B, C).
      ?- r_bb(a, d).

    Answers: 1
      r(a, d).

    Facts derived:
      relation  original  rewritten  of which demand
      r          not run          7                2
      (total)    not run          7                2

    """)
}

test "a chain's link may depend on the chain" with scenarios {
  input = """
    e(a, b). e(b, c). e(x, a). back(c). back(y). e(y, z).
    link(A, B) :- e(A, B).
    link(B, A) :- r(A, B), back(B).
    r(A, B) :- link(A, B).
    r(A, C) :- r(A, B), link(B, C).
    ?- r(X, x).
    """

  check_output("--arrange", input, """
    Rewritten rules:
      demand_r_fb(x).
      demand_link_fb(B) :- demand_r_fb(B).
      r_fb(A, B) :- demand_r_fb(B), link_fb(A, B).
      demand_link_fb(B) :- demand_r_fb(C), r_fb(B, C).
      r_fb(A, C) :- demand_r_fb(C), r_fb(B, C), link_fb(A, B).
      link_fb(A, B) :- demand_link_fb(B), e(A, B).
      demand_r_bf(A) :- demand_link_fb(A).
      link_fb(B, A) :- demand_link_fb(A), r_bf(A, B), back(B).
      demand_link_bf(A) :- demand_r_bf(A).
      r_bf(A, B) :- demand_r_bf(A), link_bf(A, B).
      demand_link_bf(B) :- demand_r_bf(A), r_bf(A, B).
      r_bf(A, C) :- demand_r_bf(A), r_bf(A, B), link_bf(B, C).
      link_bf(A, B) :- demand_link_bf(A), e(A, B).
      demand_r_fb(B) :- demand_link_bf(B), back(B).
      link_bf(B, A) :- demand_link_bf(B), back(B), r_fb(A, B).
      ?- r_fb(X, x).

    Answers: 4, the same from both sets of rules
      r(a, x).
      r(b, x).
      r(c, x).
      r(x, x).

    Facts derived:
      relation  original  rewritten  of which demand
      link             8         22                8
      r               17         30                6
      (total)         25         52               14

    """)
}

test "a relation with given facts isn't a chain" with scenarios {
  input = """
    e(a, b). e(c, d). r(b, c).
    r(A, B) :- e(A, B).
    r(A, C) :- r(A, B), e(B, C).
    ?- r(X, d).
    """

  check_output("--arrange", input, """
    Rewritten rules:
      demand_r_fb(d).
      r_fb(X1, X2) :- demand_r_fb(X2), r(X1, X2).
      r_fb(A, B) :- demand_r_fb(B), e(A, B).
      demand_r_fb(B) :- demand_r_fb(C), e(B, C).
      r_fb(A, C) :- demand_r_fb(C), e(B, C), r_fb(A, B).
      ?- r_fb(X, d).

    Answers: 2, the same from both sets of rules
      r(b, d).
      r(c, d).

    Facts derived:
      relation  original  rewritten  of which demand
      r                3          5                2
      (total)          3          5                2

    """)
}

test "a relation whose rules have different links isn't a chain" with scenarios {
  input = """
    supports(b, c). cites(a, b). cites(z, a). cites(c, d).
    r(A, B) :- supports(A, B).
    r(A, C) :- cites(A, B), r(B, C).
    ?- r(X, Y).
    """

  check_output("--arrange", input, """
    Rewritten rules:
      demand_r_ff.
      r_ff(A, B) :- demand_r_ff, supports(A, B).
      r_ff(A, C) :- demand_r_ff, r_ff(B, C), cites(A, B).
      ?- r_ff(X, Y).

    Answers: 3, the same from both sets of rules
      r(a, c).
      r(b, c).
      r(z, c).

    Facts derived:
      relation  original  rewritten  of which demand
      r                3          4                1
      (total)          3          4                1

    """)
}
