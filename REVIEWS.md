# Reviews

## 2027-01-07, at 100839f

**I found no bug.** I read the code, and tried these on the built server:

- About 130 odd templates and values: amounts, invisible and control characters, fields named like
  keywords, tags on lines of their own, page breaks, wrapping and columns.
- The reads and withdrawals as a stranger and in the wrong role, a role taken away during an upload,
  malformed bodies, reused idempotency keys, and paged searches for 22 odd recipients.
- Six callers who submitted, withdrew, approved and rejected at once, through 12 kills. In 9,169
  runs, 10,736 accepted withdrawals and 14,915 letters, nothing acknowledged was lost, no number was
  skipped or repeated, and nobody had two letters in a mailing. The proofs showed every wording, and
  `outstanding` matched my own count.
- The first version's data, which read the same and could have a proof withdrawn. A second server on
  the same folder, a journal cut short and a table cut short were each refused at the start.
- Some 20 shapes of the largest run, eight such runs at once, 300 withdrawals from one (70 s in
  all), and a mailing with a million outstanding (1.3 s to show).

### For the owner to decide

Each of these looks deliberate or could fairly be wanted, and each could hurt someone. The worst is
first. A proof needn't show 2 to 4, since they come from a row's values and not from its branches.

1. **A withdrawn recipient gets the letter after all, with no warning.** In a mailing, send A1, A2
   and a flagged A3, withdraw A2, who has paid, and approve. Correct A3 and send the whole file
   again, as README.md suggests. A2 is ready, and is issued "Pay now." The same happens if the file
   was sent twice and the other run is approved. The ticket allows a later run. Should a report say
   that a recipient was withdrawn from another of the mailing's runs?
2. **A value that fills its column runs into the next one.** With README.md's template, the item
   `Service charge, flat 12` for 150000 is issued as `Service charge, flat 12150,000.00`, which
   reads as another sum. Should that row be flagged, or a space be kept?
3. **A quoted amount of `"1.200"` is issued as `1.20`,** though much of Europe means 1,200 by it.
   `"1.200,00"` and `"1,200.00"` are flagged. Should a quoted amount with three places be too?
4. **In text without spaces, an amount can be cut in two.** 34 Chinese characters and then
   `{{a | money}}元。`, with 1200, ends one line in `1,20` and starts the next with `0.00`. A word
   that's wider than the page is cut anywhere, and in Chinese a whole paragraph is one word.
5. **One person can get several letters in a mailing** if their key is spelled another way. 17 and
   17.0 got one each, and so did `A1`, `a1` and `A1` followed by an invisible U+200D. The texts are
   as you specified. The numbers may matter more, as some exports turn 17 into 17.0.
6. **A row that isn't an object can be issued.** With
   `Dear {{#if has name}}{{name}}{{else}}resident{{/if}}`, the rows `null` and `["Di"]` each got a
   numbered "Dear resident", with no flag.
7. **An admin who leaves can't be removed.** They aren't in `GET /staff`, and no route ends their
   account, so they can go on adding clerks unless they hand over their password.
8. **A total inside its own list's `#each` is slow,** as NOTES.md says. 2,400 rows of 400 items took
   11 s. One row of 40,000 got its whole run a 503 after 30 s, which doesn't say which row it was.
9. **Two promises have limits that aren't written down.** NOTES.md says that a wrapped line keeps
   its indent, but it keeps at most half the page: at width 72, a long line of an address that's
   indented by 40 is printed at 36. README.md says that a retry with an `Idempotency-Key` makes no
   second run, but another clerk's retry does, and the library's guide says that a key lasts a day.

## 2027-01-07, at 19b54b1

**I found no bug.** I read the code, and tried on the built server what the review above didn't:

- Some 2,500 generated templates, against a model of my own. It agreed on which rows were flagged,
  on each branch's count and proofs, and on the text, footers and page size of 28,094 issued letters,
  13,285 of them line for line. Also 33 edge amounts, as money and in totals.
- Staff names that differ by case or accent, a changed password, logging out, a withdrawal whose
  body stalls during an approval, and the log, which had no recipient's data or password.
- Six copies of the largest run at once under one `Idempotency-Key` (one run), 24 downloads of it at
  once, SIGTERM during large writes, and approvals that couldn't be written (507, and no number lost).
- Each data file removed, or with a bit flipped. The server refused to start, answered 500, or
  answered as before, and never sent a wrong letter. A linked folder worked, and one that was
  replaced while in use refused writes.
- The data of the version before withdrawals, which read the same. Older builds refuse today's.
- Runs with up to 2,501 proofs or 490,000 flags (each step under 2 s), a mailing of 20,000 runs,
  paging while runs are added, and 200 withdrawals from the largest run (under 200 MB of disk). That
  run works with `STET_MEMORY=512M`. At 256M it gets 500, and the server stays up.

### For the owner to decide

These follow on from the nine above, with the worst first. A proof needn't show 12 or 13.

10. **Restoring an older copy of the data gives out numbers again, with no warning.** I copied the
    stopped server's folder, issued 00000002 to Ed, and put the copy back. Flo then got 00000002,
    and Ed a second letter in the same mailing. The program can't tell, but README.md says nothing
    of backups, and there's no way to move the numbers past those already posted.
11. **A stand-in key, such as `N/A`, silently costs someone their letter.** In a mailing, issue Di's
    row with the account `N/A`, and then send Ed's with the same. Ed is skipped with Di's reference,
    and nobody is outstanding. That's the rule as specified, but the report names only `N/A`, and
    the skipped row's other values aren't kept, so nothing shows that it was another person.
12. **A long description moves its amount into another column.** At width 40, under the headings
    `Charged` and `Paid`, `Service charge for January 2027` in a `left 22` column made its line wrap.
    Its 950.00, which was paid, was issued alone at the left margin, under neither heading. Like
    point 2, this would end if a value that overflows its column flagged its row.
13. **Values that an export has damaged are issued with no flag.** `"1.23457E+6"`, which is how a
    spreadsheet may shorten 1,234,567, is issued as `1,234,570.00`. A name with U+FFFD, the mark that
    a wrong encoding leaves, is issued as `Jos�`.
14. **`has items.amount` is false for every list,** though `total items.amount` reads that same path.
    `{{#if has items.amount}}you owe {{total items.amount}}{{else}}you owe nothing{{/if}}` told a
    row with one item of 300 that it owes nothing. The report does show that no letter uses the
    first branch. Should a `has` that looks for a field in a list flag the row?
15. **Two more limits on wrapping aren't written down.** NOTES.md says that a word wider than the
    page is cut, but so is one that's only wider than what its indent leaves: at width 72, a link of
    70 characters that's indented by 4 is cut in two. And an indent of no-break spaces, as pasted
    text has, is kept on the first line only.
16. **A repeated key gets the whole run a 400 that doesn't say where it is,** among up to 10,000
    rows. The message is just "has a duplicate key in an object".
