# Notes

## What must always hold

Proofs and approval:

1. Every template branch that a run's letters use appears in at least one of its proofs.
2. No letter is issued until a supervisor has approved its run's proofs, and what's issued is what
   was proofed, apart from its number.

Letters:

3. Issued numbers have no gaps or repeats, even when rows fail.
4. A letter with an unfilled blank is never issued.
5. A reprint matches its original exactly.
6. Only clerks and supervisors see recipients' data.

Merging:

7. A saved template always parses, with the branches that its runs were saved with.
8. A closing tag or an `else` on a line of its own never joins the text before it to the text after.
9. Two usable values that are equal by README.md's rule for texts get the same answer from every
   comparison with a quoted text.
10. No newly merged letter has a value that overflows its column, or that fills it and touches
    another column's value.

Rows and recipients:

11. Each row is exactly one of ready, flagged, skipped and withdrawn. A skipped row's reference is
    that recipient's own letter in that mailing.
12. No recipient is ever issued two letters in one mailing, whatever the order of submissions,
    approvals and restarts.
13. A withdrawn row's letter is never issued. Its recipient only gets one from another of that
    mailing's runs by an approval that reinstates their row.

## Other rules

### Staff
- Someone who is both a clerk and a supervisor may approve their own run. An office that wants two
  people keeps the roles apart.
- A forgotten password takes a new account.

### Templates
- A field's name has letters and their marks in any alphabet, 0 to 9, `_` and `-`.
- A template's wording can't have a tab, `{{` or `}}`, and a tag can't span lines. A mistake gets
  400 with its `line`.
- An `else` that isn't written is still a branch, and so is an empty list. Branches that only
  flagged rows use need no proof. Proofs show each branch, and not each combination of them.

### Values and flags
- A report counts rows from 1. A flag's field is a JSON path, whose lists count from 0.
- Values in branches that a row doesn't reach aren't needed.
- `has` is true of any value that isn't missing, including `false` and an empty list.
- Only `has` flags a value inside a row as `not_an_object`. A blank, a list, a mailing's key or any
  other condition that looks for a field in it is flagged `missing`, on that field.
- A plain blank trims its text, and otherwise prints a text or a number as it was written. Even
  U+FFFD, which a wrong encoding leaves, is printed with no flag.
- A row is flagged for a value of the wrong kind, a control character other than a line break (even
  a tab), or a letter with no text at all.
- A `{{` in a value flags its row, and nothing else counts as a placeholder. `{name}`, `name}}` and
  `N/A` in a value are printed, and so is `{name}` in a template.
- Nothing is rounded. A number that's added, compared or shown as money has up to four decimal
  places and is under 922 trillion. With `money`, more than two places flag the row.

### Columns
- A blank with several columns goes by the narrowest.
- A value of several lines fills its column, where it touches another, only if the line that touches
  does.
- Wording with no width, such as U+200B, doesn't keep two columns apart. A value that overflows, or
  a blank or section that's flagged, gets no neighbor flagged.

### Lines and pages
- A line that has only section tags or a page break leaves no blank line, and a tag is still on a
  line of its own if a page break is beside it.
- A tag starts a line only if the letter goes through it. So an `else` or `else if` that isn't
  chosen doesn't, and nor does any tag inside a branch that isn't. The line of "only spaces" that
  such a tag drops is any with nothing visible, such as an indent of no-break spaces.
- The spaces that a value's later lines repeat may be of any kind, such as no-break spaces, and may
  be a `right` column's padding.
- A wrapped line keeps at most half the page as its indent, and no-break spaces indent only its
  first line. A word that's wider than the room left is cut, even inside an amount.
- Blank lines are dropped where they'd begin an overflow page, and so is a page with nothing
  visible.

### Runs and numbers
- Templates, mailings and runs are never removed. The same rows sent twice are two runs.
- A server has one sequence of numbers, which go in order of approval, and then of rows. A template
  can put its own prefix before the number.

### Mailings
- Only a mailing looks for a recipient who has had a letter, and only among its own letters. Two
  mailings may have the same name.
- A mailing's key is a field's path alone, with no spaces or filters, and is read from the row.
- A recipient is shown as its row's plain blank would print it, and the 200 bytes are counted in
  that text. So 17 and 17.0 are two recipients.
- Which rows are skipped is fixed as the run is saved, so it counts a letter that was issued while
  the run was being merged. A skipped row isn't merged, and doesn't count toward a run's 32 MB.
- A flagged row that's left in an approved run keeps its recipient outstanding until they get a
  letter, even if its key was mistyped.
- A search's `recipient` is blank if it has nothing visible. Any other that no row could have, such
  as one that's too long, finds no letters.

### Withdrawals
- Any clerk may withdraw a row, whoever submitted its run.
- When a proof is withdrawn, its run keeps its other proofs, gains any that it now needs, and drops
  any that those make spare. A run whose ready rows have all been withdrawn stays pending, with no
  proofs, until it's rejected.
- Withdrawing a row changes no other run's report. If its recipient is in another that isn't
  rejected, they are outstanding there until they have a letter or are withdrawn from it too.
- A flagged row that's withdrawn counts toward `was_withdrawn`, even a `duplicate`, unless it has no
  usable key. So does a row that's withdrawn after the other run was submitted.

### Limits
- A template has up to 64 KiB, nested 32 deep. A page is 40 to 200 wide and 10 to 200 lines high.
- A run has up to 10,000 rows in 8 MB, and about 32 MB of letters and flags (413 past that). A
  repeated field name in any row gets the whole run a 400.
- A row whose letter is over about 1 MB, before it's wrapped and its footers and references are
  added, is flagged.
- A run that takes over 30 s to merge gets 503, and no row is flagged for being slow. A total inside
  its own list's `#each` is added up again for each item, so one row of some 20,000 items can cause
  that. So can a flagged value of 1 MB that's read again for each of as many items.
- A rejection's `reason` can't be blank, and has up to 4,000 bytes.
