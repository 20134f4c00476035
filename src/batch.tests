fn batch_of(source: Str, rows: Str, limit: Int = max_bytes) -> Batch {
  parsed = template.parse(source) catch _ { panic("that's a template") }
  trees = json.decode<List<Tree>>(rows) catch _ { panic("those are rows") }
  prepare(parsed, PageSize {}, trees, limit)
}

const notice = `Dear {{name}}{{#if late}}, you're late{{/if}}.`

test "a flagged row is set aside, and its branches need no proof" {
  batch = batch_of(notice, `[{"late":true},{"name":"A","late":false},7,{"name":"B","late":false}]`)
  expect batch.ready.map(letter => letter.row) == [2, 4]
  expect batch.flagged.map(flagged => flagged.row) == [1, 3]
  expect batch.proof_rows() == [2]
}

test "leaving a clause out is a wording too" {
  rows = `[{"name":"A","late":true},{"name":"B","late":true},{"name":"C","late":false}]`
  expect batch_of(notice, rows).proof_rows() == [1, 3]
}

expect batch_of("No branches", `[{},{}]`).proof_rows() == [1]
expect batch_of(notice, `[{}]`).proof_rows() == []

test "letters and flags both count toward the limit" {
  row = each(`{"name":"A","late":true}`, `{}`)
  _ = batch_of(notice, "[{row}]", limit: 250)
  expect batch_of(notice, "[{row},{row}]", limit: 250) fails TooLarge {}
}
