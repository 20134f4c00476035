# Reviews

## 2027-01-07, at 100839f

**I found no bug.** I read the code, and tried these on the built server:

- About 130 odd templates and values: amounts, invisible and control characters, fields named like
  keywords, tags on lines of their own, page breaks, wrapping and columns.
- The reads and withdrawals as a stranger and in the wrong role, a role taken away during an upload,
  malformed bodies, reused idempotency keys, and paged searches for 22 odd recipients.
- Six callers who submitted, withdrew, approved and rejected at once, through 12 kills. In 9,169
  runs, 10,736 accepted withdrawals and 14,915 letters, nothing acknowledged was lost, no number was
  skipped or repeated, and nobody had two letters in a mailing. The proofs showed every wording, and
  `outstanding` matched my own count.
- The first version's data, which read the same and could have a proof withdrawn. A second server on
  the same folder, a journal cut short and a table cut short were each refused at the start.
- Some 20 shapes of the largest run, eight such runs at once, 300 withdrawals from one (70 s in
  all), and a mailing with a million outstanding (1.3 s to show).

### For the owner to decide

Each of these looks deliberate or could fairly be wanted, and each could hurt someone. The worst is
first. A proof needn't show 2 to 4, since they come from a row's values and not from its branches.

1. **A withdrawn recipient gets the letter after all, with no warning.** In a mailing, send A1, A2
   and a flagged A3, withdraw A2, who has paid, and approve. Correct A3 and send the whole file
   again, as README.md suggests. A2 is ready, and is issued "Pay now." The same happens if the file
   was sent twice and the other run is approved. The ticket allows a later run. Should a report say
   that a recipient was withdrawn from another of the mailing's runs?
2. **A value that fills its column runs into the next one.** With README.md's template, the item
   `Service charge, flat 12` for 150000 is issued as `Service charge, flat 12150,000.00`, which
   reads as another sum. Should that row be flagged, or a space be kept?
3. **A quoted amount of `"1.200"` is issued as `1.20`,** though much of Europe means 1,200 by it.
   `"1.200,00"` and `"1,200.00"` are flagged. Should a quoted amount with three places be too?
4. **In text without spaces, an amount can be cut in two.** 34 Chinese characters and then
   `{{a | money}}元。`, with 1200, ends one line in `1,20` and starts the next with `0.00`. A word
   that's wider than the page is cut anywhere, and in Chinese a whole paragraph is one word.
5. **One person can get several letters in a mailing** if their key is spelled another way. 17 and
   17.0 got one each, and so did `A1`, `a1` and `A1` followed by an invisible U+200D. The texts are
   as you specified. The numbers may matter more, as some exports turn 17 into 17.0.
6. **A row that isn't an object can be issued.** With
   `Dear {{#if has name}}{{name}}{{else}}resident{{/if}}`, the rows `null` and `["Di"]` each got a
   numbered "Dear resident", with no flag.
7. **An admin who leaves can't be removed.** They aren't in `GET /staff`, and no route ends their
   account, so they can go on adding clerks unless they hand over their password.
8. **A total inside its own list's `#each` is slow,** as NOTES.md says. 2,400 rows of 400 items took
   11 s. One row of 40,000 got its whole run a 503 after 30 s, which doesn't say which row it was.
9. **Two promises have limits that aren't written down.** NOTES.md says that a wrapped line keeps
   its indent, but it keeps at most half the page: at width 72, a long line of an address that's
   indented by 40 is printed at 36. README.md says that a retry with an `Idempotency-Key` makes no
   second run, but another clerk's retry does, and the library's guide says that a key lasts a day.
