fn batch_of(source: Str, rows: Str, limit: Int = max_bytes) -> Batch {
  parsed = template.parse(source) catch _ { panic("that's a template") }
  trees = json.decode<List<Tree>>(rows) catch _ { panic("those are rows") }
  prepare(parsed, PageSize {}, trees, limit: limit)
}

const notice = `Dear {{name}}{{#if late}}, you're late{{/if}}.`

test "a flagged row is set aside, and its branches need no proof" {
  batch = batch_of(notice, `[{"late":true},{"name":"A","late":false},7,{"name":"B","late":false}]`)
  expect batch.ready.map(letter => letter.row) == [2, 4]
  expect batch.flagged.map(flagged => flagged.row) == [1, 3]
  expect batch.proof_rows() == [2]
}

test "leaving a clause out is a wording too" {
  rows = `[{"name":"A","late":true},{"name":"B","late":true},{"name":"C","late":false}]`
  expect batch_of(notice, rows).proof_rows() == [1, 3]
}

expect batch_of("No branches", `[{},{}]`).proof_rows() == [1]
expect batch_of(notice, `[{}]`).proof_rows() == []

test "letters and flags both count toward the limit" {
  row = each(`{"name":"A","late":true}`, `{}`)
  _ = batch_of(notice, "[{row}]", limit: 250)
  expect batch_of(notice, "[{row},{row}]", limit: 250) fails TooLarge {}
}

// ## In a mailing

// The key is `id`, and "A1" has letter 1.
fn mailed(rows: Str, source: Str = notice, limit: Int = max_bytes) -> Batch {
  parsed = template.parse(source) catch _ { panic("that's a template") }
  trees = json.decode<List<Tree>>(rows) catch _ { panic("those are rows") }
  var issued = register.Register(), earlier = batch_of("Hello", `[{}]`).ready
  earlier[0].recipient = Recipient { printed: "A1", identity: "A1" }
  _ = issued.issue("r", earlier, "m") catch _ { panic("it's their first") }
  prepare(parsed, PageSize {}, trees, screening.screen(issued, "m", ["id"], trees), limit)
}

fn flags_of(batch: Batch) -> List<Text> {
  batch.flagged.map(each => {
    "{each.row}: " + each.flags.map(flag => "{flag.field} {flag.problem.name}").join(", ")
  })
}

test "a recipient who has a letter is skipped, whatever their rows hold" {
  batch = mailed(
    `[{"id":"A1","name":"A","late":true},{"id":" A1\u200b"},{"id":"B","name":"B","late":false}]`
  )
  expect batch.skipped.map(each => (each.row, each.recipient.printed, each.number))
    == [(1, "A1", 1), (2, "A1\u{200b}", 1)]
  expect batch.flagged.is_empty() and batch.proof_rows() == [3]
  expect mailed(`[{"id":"A1","name":"A","late":true}]`, limit: 0).skipped.size == 1
}

test "each row that shares its recipient is flagged, before its other flags" {
  batch = mailed(
    `[{"id":17,"name":"A"},{"id":"017","name":"B"},{"id":"17"},{"id":"17 ","name":"C"}]`,
    `{{name}}`,
  )
  expect flags_of(batch) == ["1: id duplicate", "3: id duplicate, name missing", "4: id duplicate"]
  expect batch.ready.map(letter => letter.recipient?.printed) == [some("017")]
}

test "an unusable key's flag comes first, just once, and such rows aren't duplicates" {
  long = json.object().put("id", "x".repeat(201)).put("name", "A").finish()
  batch = mailed("[\{},\{},{long},{long}]", `{{name}} {{id}}`)
  expect flags_of(batch) == [
    "1: id missing, name missing",
    "2: id missing, name missing",
    "3: id too_long",
    "4: id too_long",
  ]
  expect batch.flagged.all(each => each.recipient is none)
}

expect flags_of(mailed(`[{}]`, `{{#if has name}}Hello{{/if}}`)) == ["1: id missing,  letter_empty"]

test "a key's flags count toward the limit" {
  _ = mailed(`[{}]`, "Hello", limit: 100)
  expect mailed(`[{},{}]`, "Hello", limit: 100) fails TooLarge {}
}

// ## Withdrawing

fn without(take batch: Batch, rows: [RowNumber]) -> Batch {
  for row in rows {
    _ = batch.withdraw(row, "cy") catch _ { panic("that row can be withdrawn") }
  }

  batch
}

// Each row has these of the fields a, b and c.
fn lettered(rows: [Str]) -> Batch {
  objects = rows.map(row => json.encode(Map.of(row.char_list(), field => ("{field}", 1))))
  source = `Hello {{#if has a}}a{{/if}}{{#if has b}}b{{/if}}{{#if has c}}c{{/if}}`
  batch_of(source, "[" + objects.join(",") + "]")
}

fn proofs_after(rows: [Str], withdrawn: [RowNumber]) -> List<RowNumber> {
  without(lettered(rows), withdrawn).proof_rows()
}

test proofs_after {
  ["a", "a", "", ""], []             => [1, 3]
  ["a", "a", "", ""], [2, 4]         => [1, 3]
  ["a", "a", "", ""], [1]            => [2, 3]
  ["a", "a", "", ""], [3, 4]         => [1]
  ["a", "a", "", ""], [1, 2, 3, 4]   => []
  ["abc", "", "ab", "c", "bc"], []   => [1, 2]
  ["abc", "", "ab", "c", "bc"], [1]  => [3, 4]
  ["abc", "", "a", "b", "c"], [1]    => [3, 4, 5]
  ["abc", "", "ab", "c", "abc"], [1] => [2, 5]
}

test "withdrawn rows are listed in order, with their recipients, and the others keep their flags" {
  batch = without(
    mailed(`[{"id":"B","name":"B"},{"id":"C","name":"C"},{"id":"C","name":"C"},{}]`, `{{name}}`),
    [4, 1, 2],
  )
  expect batch.withdrawn.map(each => (each.row, each.recipient?.printed))
    == [(1, some("B")), (2, some("C")), (4, none)]
  expect batch.ready.is_empty() and flags_of(batch) == ["3: id duplicate"]
}

test "a row can't be withdrawn twice, or if it's skipped or isn't there" {
  before = without(mailed(`[{"id":"A1"},{"id":"B"}]`, "Hello"), [2])
  var batch = copy before
  expect not batch.withdraw(2, "another clerk")
  expect batch.withdraw(each(-1, 0, 1, 3), "cy") fails CantWithdraw {}
  expect batch == before
}

type FewLetters = List<(Bool, Bool, Bool)> where 1 <= it.size <= 8
type WhichRow = Size where it < 8

test "after each withdrawal the proofs show each wording, and only change if the row was one" (
  letters: FewLetters,
  picks: List<WhichRow>,
) {
  rows = letters.map(((a, b, c)) => "a".repeat(Int(a)) + "b".repeat(Int(b)) + "c".repeat(Int(c)))
  var batch = lettered(rows.map(row => row[..]))
  for pick in picks {
    (row, earlier) = (1 + pick % rows.size, batch.proof_rows())
    _ = batch.withdraw(row, "cy")

    proofs = batch.proof_rows()
    expect not proofs.has(row) and (earlier.has(row) or proofs == earlier)
    for letter in batch.ready {
      for field in "abc".bytes {
        is_used = rows[letter.row - 1].has(field)
        expect proofs.any(shown => rows[shown - 1].has(field) == is_used)
      }
    }
  }
}
