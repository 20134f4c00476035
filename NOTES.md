# Notes

## What must always hold
1. Every template branch that a run's letters use appears in at least one of its proofs.
2. Issued numbers have no gaps or repeats, even when rows fail.
3. A letter with an unfilled blank is never issued.
4. A reprint matches its original exactly.
5. No letter is issued until a supervisor has approved its run's proofs, and what's issued is what
   was proofed, apart from its number.
6. Only clerks and supervisors see recipients' data.
7. Every template that was accepted before is still accepted, with the same branches.
8. A closing tag or an `else` on a line of its own never joins the text before it to the text after.
9. Two usable values that are equal by README.md's rule for texts get the same answer from every
   comparison with a quoted text.
10. No recipient is ever issued two letters in one mailing, whatever the order of submissions,
    approvals and restarts.
11. Each row is exactly one of ready, flagged, skipped and withdrawn. A skipped row's reference is
    that recipient's own letter in that mailing.
12. A withdrawn row's letter is never issued.
13. No newly merged letter has a value that overflows its column, or that fills it and touches
    another column's value.
14. Someone withdrawn from a mailing's run is only issued its letter by an approval that reinstates
    their row.

## Other rules
- Templates and mailings are never edited, and a run only loses the rows that are withdrawn while
  it's pending. None of them is ever removed, and a decision or a withdrawal is final.
- Any clerk may withdraw a row, whoever submitted its run. A run whose ready rows have all been
  withdrawn stays pending, with no proofs, until it's rejected.
- When a proof is withdrawn, its run keeps its other proofs, gains any that it now needs, and drops
  any that those make spare.
- Someone who is both a clerk and a supervisor may approve their own run. An office that wants two
  people keeps the roles apart.
- A server has one sequence of numbers. A template can put its own prefix before the number.
- A flagged row doesn't hold up its run. The clerk sends the corrected rows as a new run.
- An `else` that isn't written is still a branch, and so is an empty list. Branches that only
  flagged rows use need no proof. Proofs show each branch, and not each combination of them.
- Numbers go in order of approval, and then of rows. A run with no ready row can't be approved, and
  nor can one that would pass 99999999. Those refusals, and `wrong_proofs`, come before
  `already_issued`, and `was_withdrawn` comes last.
- The same rows sent twice are two runs. Only a mailing looks for a recipient who has had a letter,
  and only among its own letters. Two mailings may have the same name.
- A mailing's key is a field's path alone, with no spaces or filters, and is read from the row.
- A recipient is shown as its row's plain blank would print it, and the 200 bytes are counted in
  that text. So 17 and 17.0 are two recipients.
- Which rows are skipped is fixed as the run is saved, so it counts a letter that was issued while
  the run was being merged. A skipped row isn't merged, and doesn't count toward a run's 32 MB.
- A flagged row that's left in an approved run keeps its recipient outstanding until they get a
  letter, even if its key was mistyped. A row with no usable key is never listed there.
- Withdrawing a row changes no other run's report. If its recipient is in another that isn't
  rejected, they are outstanding there until they have a letter or are withdrawn from it too.
- A flagged row that's withdrawn counts toward `was_withdrawn`, even a `duplicate`, unless it has no
  usable key. So does a row that's withdrawn after the other run was submitted.
- A search's `recipient` is blank if it has nothing visible. Any other that no row could have, such
  as one that's too long, finds no letters.
- A report counts rows from 1. A flag's field is a JSON path, whose lists count from 0.
- A value is `missing` if it's absent, null, or has nothing visible. `has` is true of anything else,
  including `false` and an empty list. Values in branches that a row doesn't reach aren't needed.
- Only `has` flags a value inside a row as `not_an_object`. A blank, a list, a mailing's key or any
  other condition that looks for a field in it is flagged `missing`, on that field.
- A row is also flagged for a value of the wrong kind, a control character other than a line break
  (even a tab), a `{{` in a text, or a letter with no text at all.
- Only `{{` counts as a placeholder. `{name}`, `name}}` and `N/A` in a value are printed, and so is
  `{name}` in a template.
- A plain blank trims its text, and otherwise prints a text or a number as it was written.
- Nothing is rounded. A number that's added, compared or shown as money has up to four decimal
  places and is under 922 trillion. With `money`, more than two places flag the row.
- U+FFFD, which a wrong encoding leaves, is printed with no flag.
- A wrapped line keeps at most half the page as its indent, and no-break spaces indent only its
  first line. A word that's wider than the room left is cut, even inside an amount.
- The spaces that a value's later lines repeat may be of any kind, such as no-break spaces, and may
  be a `right` column's padding.
- A value of several lines fills its column, where it touches another, only if the line that touches
  does. A blank with several columns goes by the narrowest.
- Wording with no width, such as U+200B, doesn't keep two columns apart. A value that overflows, or
  a blank or section that's flagged, gets no neighbor flagged.
- A line that has only section tags or a page break leaves no blank line. Blank lines are dropped
  where they'd begin an overflow page, and so is a page with nothing visible.
- A tag starts a line only if the letter goes through it. So an `else` or `else if` that isn't
  chosen doesn't, and nor does any tag inside a branch that isn't.
- A tag is still on a line of its own if a page break is beside it. The line of "only spaces" that
  such a tag drops is any with nothing visible, such as an indent of no-break spaces.
- A field's name has letters and their marks in any alphabet, 0 to 9, `_` and `-`.
- A template's wording can't have a tab, `{{` or `}}`, and a tag can't span lines. A mistake gets
  400 with its `line`.
- A template has up to 64 KiB, nested 32 deep. A page is 40 to 200 columns by 10 to 200 lines.
- A run has up to 10,000 rows in 8 MB, and about 32 MB of letters and flags (413 past that). A row
  whose letter is over about 1 MB, before it's wrapped and its footers and references are added, is
  flagged. A run that takes over 30 s to merge gets 503. A repeated key in any row gets the whole
  run a 400.
- A row isn't flagged for being slow to merge. A total inside its own list's `#each` is added up
  again for each item, so one row of some 20,000 items can get its whole run that 503. So can a
  flagged value of 1 MB that's read again for each of as many items.
- The admin only manages the staff. They choose each first password and can add anyone in any role,
  so they have to be trusted. A forgotten password takes a new account.
