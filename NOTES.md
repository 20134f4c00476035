# Notes

## Open questions
- **May someone approve a run that they submitted?** The brief doesn't say. They may, if the admin
  has made them both a clerk and a supervisor.
- **Is there one sequence of numbers, or one for each kind of letter?** There's one, since a server
  serves one office. A template can put its own prefix before the number.
- **Does a flagged row hold up its run?** It doesn't. The other rows can be approved and numbered,
  and the clerk sends the corrected rows as a new run.

## What must always hold
1. Every template branch that a run's letters use appears in at least one of its proofs.
2. Issued numbers have no gaps or repeats, even when rows fail.
3. A letter with an unfilled blank is never issued.
4. A reprint matches its original exactly.
5. No letter is issued until a supervisor has approved its run's proofs, and what's issued is what
   was proofed, apart from its number.
6. Only clerks and supervisors see recipients' data.
