# Numbered Letter Runs

This is an HTTP service for an office that sends more formal letters than anyone could proofread. It
merges a template with recipients' rows into paginated plain-text letters, and picks a few proofs
that together show every wording in the run. One server serves one office, whose staff have three
roles:

1. An **author** uploads a template.
2. A **clerk** submits the recipients' rows as a *run*. A row that can't make a sound letter, such
   as one with no name, is *flagged* and set aside.
3. A **supervisor** reads the proofs and approves the run. Its letters then get consecutive
   reference numbers, and can be downloaded and reprinted.

## Running the server

    stet build
    ADMIN_NAME=admin ADMIN_PASSWORD='a long password' tmp/main

It listens on `HOST` and `PORT` (127.0.0.1:8080), and keeps its data in the folder `DATA` (data).

The admin's account is made at the first start, and can't be removed. The admin only manages the
staff. They choose each first password and can add anyone in any role, so they have to be trusted.

**Restoring an older copy of the data gives out numbers again, and can give a recipient a second
letter.** The server can't tell that letters were issued after the copy was made.

## Issuing your first letters

Start a new server, and run these in another terminal. They need curl and jq. First the admin adds
Ann, who has all three roles:

```sh
api() { route=$1; shift; curl -s "127.0.0.1:8080$route" -H "Authorization: Bearer $token" "$@"; }
log_in() {
  token=$(curl -s 127.0.0.1:8080/login -d "name=$1" -d "password=$2" | jq -r .token)
}

log_in admin 'a long password'
api /staff --json '{"name": "ann", "password": "her own password",
  "roles": ["author", "clerk", "supervisor"]}'
log_in ann 'her own password'
```

As an author, she uploads a template:

```sh
cat > reminder.txt <<'END'
Dear {{name}},

{{#each items as item}}
  {{item.what | left 20}}{{item.amount | money | right 10}}
{{/each}}
  Total               {{total items.amount | money | right 10}}

{{#if late}}
This is overdue. Please pay today, quoting {{@reference}}.
{{else}}
Please pay within 30 days.
{{/if}}
END
template=$(jq -Rs '{name: "Reminder", text: ., height: 12}' reminder.txt |
  api /templates --json @- | jq -r .id)
```

As a clerk, she submits four rows and reads the run's report:

```sh
run=$(api /runs --json '{"template": "'$template'", "rows": [
  {"name": "Di", "late": true, "items": [{"what": "Rent", "amount": 1200}]},
  {"late": true, "items": []},
  {"name": "Ed", "late": true, "items": [{"what": "Water", "amount": 40.5}]},
  {"name": "Flo", "late": false, "items": [{"what": "Rent", "amount": 950}]}]}' | jq -r .id)

api /runs/$run | jq '{flagged, proofs}'   # Row 2 has no name. Rows 1 and 4 are the proofs.
```

As a supervisor, she reads the proofs and approves them by naming their rows:

```sh
api /runs/$run/proofs                     # Di's and Flo's, to proofread
api /runs/$run/approve --json '{"proofs": [1, 4]}'
api /runs/$run/letters                    # 00000001 to 00000003
api /letters/00000002                     # a reprint of Ed's
```

The last line prints this page:

```text
Dear Ed,

  Water                    40.50
  Total                    40.50

This is overdue. Please pay today, quoting 00000002.

Ref. 00000002                                                Page 1 of 1
```

A flagged row doesn't hold up its run, and takes no number. The clerk corrects it and sends it in a
new run.

## Writing a template

| Write | For |
|-|-|
| `{{name}}`, `{{address.town}}` | A text or a number from the row |
| `{{total items.amount}}`, `{{count items}}` | The exact sum of a list's field, or its length |
| `{{… \| money}}` | Two decimal places, with commas |
| `{{… \| left 20}}`, `{{… \| right 10}}` | Padding to a column's width |
| `{{#if …}}`, `{{else if …}}`, `{{else}}`, `{{/if}}` | A choice of wordings |
| `{{#each items as item}}`, `{{else}}`, `{{/each}}` | A section for each item, and one for an empty list |
| `{{@reference}}`, `{{@page_break}}` | The letter's eight-digit number, or a new page |

Each wording that a letter may use is a *branch*, and a run's proofs show every branch that its
letters use. To try a template on one row, use `POST /templates/:id/preview`. NOTES.md has the
limits, and the rules for rarer cases.

### Missing values

A value is `missing` if it's absent, null, or has nothing visible. It flags its row, even in a
condition, so ask about an optional one with `has`, as in `{{#if has flat}}Flat {{flat}}{{/if}}`.

Where `has` would look for a field inside a list, a text, a number, true or false, it flags that
value `not_an_object`. So `has items.amount` flags a list of items: ask `count items > 0` instead.
If that value is missing, `has` is false. A row that isn't an object is flagged `not_an_object` too,
with an empty `field`, and gets no other flag except one on a mailing's key.

### Conditions

A condition is a field that's true or false (`late`), a text (`kind == "final"`, or `!=`), or a
comparison of a field, total or count with a number (`total items.amount >= 100`). Any may begin
with `not`.

### Comparing texts

When `==` or `!=` compares texts, it treats the value and the quoted text alike. U+200B, U+2060,
U+FEFF and U+00AD are ignored, U+00A0 and U+202F count as a plain space, and what's left is trimmed.
The two are then equal just when Unicode calls them canonically equivalent, as the two ways to write
é are.

Texts can still look the same and differ. Case, accents and the number of inner spaces matter,
letters of different alphabets differ (Latin a and Cyrillic а), and no other invisible character is
ignored.

### Numbers

A number that's added, compared as a number or shown as money may be in quotes. But a quoted one is
flagged `not_a_number` if it may stand for another sum, which it may in two cases:

- It has an exponent, as `"1.23457E+6"` does.
- After any sign, it's one to three digits that don't start with 0, a point and exactly three
  digits, as `"1.200"` is. To send three decimal places, leave out the quotes or add a fourth place.

### Columns

A value with a line that's wider than its `left` or `right` column flags its row `too_wide`. Where
two columns' values fit but would touch, with nothing between them, so does each that fills its
column. If there's a space between two columns, both may be filled.

**Put a space between a `right` column and a `left` one that follows it.** Otherwise they touch in
every letter, so 12 and 34 print as `1234`. A proof shows that, but it isn't flagged.

### Lines and pages

A value's later lines start with the spaces that begin the letter's line, so an indented address
stays together. If its blank has a column, they start at that column's left edge instead, and each
is padded.

Where an `else`, an `else if` or a closing tag is on a line that has only section tags, what's
printed after it starts a new line. If the letter's line so far is empty or only spaces, it's
dropped, so that never makes a blank line. An opening tag starts no line, and nor does a tag that
shares its line with wording or a blank.

Long lines are wrapped. Each page has a footer with the reference and "Page 1 of 2", and ends with
a form feed.

## Mailings

A *mailing* is a group of runs that gives each recipient one letter, however often their row is
sent. Its `key` is the field that identifies a recipient, such as `account` or `tenant.id`. Send
each run with the mailing's id, and you can correct a file and send all of it again. This goes on
from the example above:

```sh
mailing=$(api /mailings --json '{"name": "January", "key": "account"}' | jq -r .id)
send() {
  jq --arg template $template --arg mailing $mailing '{$template, $mailing, rows: .}' rows.json |
    api /runs --json @- | jq -r .id
}

echo '[{"account": "A1", "name": "Di", "late": true, "items": []},
  {"account": "A2", "late": true, "items": []}]' > rows.json
run=$(send)
api /runs/$run/approve --json '{"proofs": [1]}'   # Di gets 00000004.
api /mailings/$mailing | jq .outstanding          # A2 is flagged, with no name.

echo '[{"account": "A1", "name": "Di", "late": true, "items": []},
  {"account": "A2", "name": "Ed", "late": true, "items": []}]' > rows.json
run=$(send)
api /runs/$run | jq .skipped                      # Row 1 already has 00000004.
api /runs/$run/approve --json '{"proofs": [2]}'   # Only Ed gets one, 00000005.
api /mailings/$mailing | jq .outstanding          # nobody
api '/letters?recipient=A2'
```

A row's recipient is its key's value, as a plain blank would print it. Two are the same just when
they're equal by the rule under Comparing texts, so 17 and "17" are, and "017" differs. A stand-in
key, such as `N/A`, is one recipient, so only one of the people who share it gets a letter.

Each row gets the first of these that applies:

1. Its key is unusable. It's flagged as that blank would be, or `too_long` past 200 bytes.
2. Its recipient has a letter in this mailing. It's *skipped*, whatever else it holds.
3. Another row of the run has the same recipient. Each of them is flagged `duplicate`.
4. It's merged as in any run.

A flag on the key comes before the row's other flags. A mailing's run shows `mailing` and
`skipped_count`, and its report lists `skipped` and gives each row's `recipient`.

A mailing's `outstanding` lists those who have no letter and are in a run that isn't rejected. Each
has their latest such `run`, their first `row` in it, and a `status` of `flagged` or `pending`. A
row with no usable key names nobody, so it's only in its run's report.

## Withdrawing a row

To stop one letter, a clerk withdraws its row while the run is pending. Any ready or flagged row
will do. It can't be undone, and repeating it changes nothing.

```sh
run=$(api /runs --json '{"template": "'$template'", "rows": [
  {"name": "Gus", "late": true, "items": []},
  {"name": "Hal", "late": true, "items": []}]}' | jq -r .id)
api /runs/$run/withdraw --json '{"row": 1}'       # Gus has paid.
api /runs/$run | jq '{withdrawn, proofs}'         # Row 2 takes his place as the proof.
api /runs/$run/approve --json '{"proofs": [2]}'   # Only Hal gets one, 00000006.
```

The run then shows `withdrawn_count`, and its report lists `withdrawn` in row order, each with its
`row`, the `clerk` and any `recipient`. The row is in no other list, count or download. The other
rows keep their row numbers, wording and flags, even `duplicate`. In a mailing, it counts for
neither `outstanding` nor `already_issued`.

If the row was a proof, others are picked to show its wordings that are still in use, and an
approval has to name the new list. Otherwise the proofs stay as they were.

Anyone but a clerk gets 403. After that, an unknown run gets 404, a decided one gets 409
`already_decided`, and a `row` that's skipped or isn't in the run gets 400.

## When an approval is refused

A refused approval issues nothing. It gets 409, with the first of these that applies:

| `error` | Why | What to do |
|-|-|-|
| `already_decided` | The run has been approved or rejected | Nothing, since a decision is final |
| `no_letters` | Every row is flagged, skipped or withdrawn | Reject the run |
| `wrong_proofs` | `proofs` isn't the run's list of proofs | Read the proofs again, and name those |
| `out_of_numbers` | The run would pass 99999999 | Send fewer rows, if any numbers are left |
| `already_issued` | The recipients of its `rows` have had a letter in the mailing since the run was sent, as a pending run reserves nobody | Withdraw those rows, or reject the run and send its rows again |
| `was_withdrawn` | The recipients of its `rows` were withdrawn from another of the mailing's runs, even a rejected one | Reinstate those rows, or withdraw them from this run too |

Only the office knows why someone was withdrawn, so the supervisor has to say that they should get
the letter after all, as in `{"proofs": [1], "reinstate": [2]}`. Unless `reinstate` lists each such
ready row, the refusal names all of them. Other numbers in it are ignored.

## Routes

| Route | Who | What |
|-|-|-|
| `POST /login` | anyone | `name` and `password`, for a bearer `token` |
| `POST /logout`, `POST /password` | signed in | The second takes `old_password` and `new_password` |
| `POST /staff`, `GET /staff` | admin | `name`, `password` and `roles` |
| `PUT /staff/:id/roles` | admin | `roles`. Give none to someone who leaves |
| `POST /templates` | author | `name`, `text`, and optionally `width` (72) and `height` (60) |
| `GET /templates`, `GET /templates/:id` | any role | The second has its text and branches |
| `POST /templates/:id/preview` | any role | `row`, for its letter or its flags. Nothing is saved |
| `POST /mailings` | clerk | `name` and `key` |
| `GET /mailings`, `GET /mailings/:id` | clerk, supervisor | The second has its `runs`, `issued_count` and who is `outstanding` |
| `POST /runs` | clerk | `template`, `rows`, and optionally `mailing` |
| `GET /runs`, `GET /runs/:id` | clerk, supervisor | The second has the flags, the proofs' rows, which proofs show each branch, and each row's reference |
| `GET /runs/:id/proofs` | clerk, supervisor | Plain text, with `UNISSUED` for the reference |
| `POST /runs/:id/withdraw` | clerk | `row`, a ready or flagged row of a pending run |
| `POST /runs/:id/approve` | supervisor | `proofs`, the rows that they've read, and optionally `reinstate` |
| `POST /runs/:id/reject` | supervisor | `reason` |
| `GET /runs/:id/letters`, `GET /letters/:number` | clerk, supervisor | Plain text |
| `GET /letters?recipient=A1` | clerk, supervisor | The `reference`, `mailing` and `run` of their letters in every mailing |
| `GET /healthz` | anyone | Whether it's up |

Templates, mailings, runs and a recipient's letters are listed newest first. Pass `?limit=`, and
`?from=` with the last reply's `next`. An error has `error` and `message`.

Send an `Idempotency-Key` header with `POST /runs`, and a retry won't make a second run. A key is
one clerk's and lasts 24 hours, so the same request from another clerk, or after that, makes a new
run.

## What's proved

The compiler proves these for every input. They take the store and the libraries on trust, and rely
on the jobs that are listed under What's only tested. They follow the data from an empty store, so
they also trust whatever an older version saved.

**Proofs and rows**

- Every branch that a run's letters go through is in one of its proofs, before and after any
  withdrawal. No two sections of a template count as one branch.
- Each proof has a branch that no other does, though a smaller set of proofs may exist.
- Each row is just one of ready, flagged, skipped and withdrawn, and its letter or its flags come
  from that row.

**Merging**

- Merging a row gives a letter just when the row is an object with a usable value for each blank,
  condition and list that it reaches, no columns run together, and the letter is neither too long
  nor empty. A value that's absent, null or all spaces is never usable.
- A letter is its template's wording, with each value in its blank's place. A plain blank gets the
  text or number of its own field, and only spaces go before a value's later lines.
- No line of a value in a newly merged letter is wider than its column.
- `has` flags its row just when it would look for a field in a list, a visible text, a number, true
  or false. A row that isn't an object gets just `not_an_object`, after any flag on its key.
- Two usable values that count as the same text get the same answer from every comparison with a
  quoted text.
- Where a tag starts a new line, what follows it is at the start of one, and the line so far is
  dropped just if it has nothing visible.
- In a letter with no byte order mark (U+FEFF), wrapping and paging lose, add and reorder nothing
  but white space, apart from adding the footers and dropping pages with nothing visible.

**Approvals and numbers**

- Whichever route runs, a letter is only issued as a supervisor approves its run.
- An approval has to name each of the proofs, and gives the next numbers.
- A pending run's approval is refused for `no_letters`, `wrong_proofs`, `out_of_numbers` or
  `already_issued` just when that's the first to apply, and the last names just the rows concerned.
  Failing those, it can only be refused as `was_withdrawn`, over a row that it doesn't reinstate. It
  reinstates no row that it didn't name.
- Whichever route runs, the issued numbers are exactly 1 to the last one, and no two are printed
  alike.
- Whichever route runs, an approved run's numbers hold its own letters. They're all of the drafts
  that were saved with it and weren't withdrawn, in order, each with its number filled in, and there
  are no other letters.

**Mailings and withdrawals**

- A mailing's rows follow the four rules under Mailings, with a key's flag first.
- Whichever route runs, no recipient is issued two letters in one mailing.
- The reference beside a skipped row is that recipient's own letter in that mailing.
- Whichever route runs, a withdrawn row's own letter is never issued.
- Only a clerk withdraws a row, in their own name and while its run is pending. It stays withdrawn,
  and the other rows' drafts and flags stay as they were. Any ready or flagged row can be withdrawn,
  and a repeat changes nothing.

**Records and who sees them**

- Whichever route runs, templates, mailings, skipped rows, decisions and issued letters never
  change, and a run's drafts and proofs only change by a withdrawal. A template, a run and a
  decision each name the person who made them.
- A reprint is the letter's saved text, and a run's download is all of its letters, in order. The
  reference beside a row in a report is that of the row's own letter, and the proofs that are sent
  are the saved drafts. Any clerk or supervisor gets them.
- Only clerks and supervisors can read anything about mailings, runs or letters. Anyone else's
  replies, even refusals, are the same whatever those hold. That covers the reads that
  src/privacy.stet lists, which are all of today's.
- Only the admin gives out roles.

## What's checked as the server runs

Every change to the saved data is checked against the rules in src/state_rules.stet, and one that
breaks a rule saves nothing. Most of those are proved as well, but these two are only checked:

- Someone who was withdrawn only gets a letter from another of the mailing's runs if the approval
  reinstates them.
- A mailing's run belongs to a mailing that exists, and each of its drafts has a recipient.

That a letter's text and recipient are its draft's is proved, and isn't checked again.

## What's only tested

The proofs above rely on these three jobs:

- **Reading a template** finds the wording, blanks, conditions and sections that the author wrote.
- **Deciding who a row is for, and which texts are the same,** follows the rules under Mailings and
  Comparing texts. That includes which characters outside ASCII count as visible.
- **Each route** hands the real caller and inputs to the proved code, saves the result and sends it.
  That includes merging a run from the rows, template, mailing and page size that were asked for,
  accepting and saving a clerk's withdrawal, wording each refusal, and the order of the other
  refusals.

No proof covers the rest, which is only tested too:

- **Values.** Tests cover which quoted numbers are refused, the finer rules on values, the field
  that a flag names, what a total, a count or `money` prints, and how numbers compare.
- **Layout.** Tests cover which columns run together, how far a value's later lines are indented,
  which tags start a line, where lines and pages break, the spaces between words and in columns, the
  footer's text, and letters with a byte order mark.
- **Runs.** Tests cover the limit on a run's size, which proofs stay after a withdrawal, and the
  rest of a report, including its lists of proofs, flags and withdrawn rows.
- **Mailings.** Tests cover which problem an unusable key is flagged with, finding who was withdrawn
  and so which rows `was_withdrawn` names, `outstanding`, `issued_count`, and the search for a
  recipient's letters.
- **Privacy.** Tests cover signing in and passwords, and that writes and the log give nothing away.
  Nothing covers what the timing of a reply might show.
- **Failures.** Tests cover simultaneous approvals and withdrawals, crashes and disk faults.

Nothing is proved about time or memory. The largest run takes about a second and 350 MB, and little
more in a mailing that has issued 100,000 letters. Showing a mailing reads all of its runs that
aren't rejected, at about 0.1 s for each of the largest. Each withdrawal saves its run's drafts
again while other writes wait, which takes about 0.4 s for the largest, or a second and 900 MB if
its letters are nothing but references.

`stet prove` runs the proofs, and `stet test --scripts` runs the tests.
