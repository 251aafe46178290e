% A note depends on what it cites, and on the notes that support it.
depends_on(Note, Source) :- cites(Note, Source).
depends_on(Note, Evidence) :- supports(Evidence, Note).

rests_on(Note, Source) :- depends_on(Note, Source).
rests_on(Note, Source) :- rests_on(Note, Middle), depends_on(Middle, Source).

tainted(Note, Source) :- rests_on(Note, Source), retracted(Source).
contested(Note, Critic) :- rests_on(Note, Source), disagrees(Critic, Source).

?- tainted(sleep_claim, Source).
