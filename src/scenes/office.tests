// What the scenes in this folder share: an office's staff, their requests, and what they expect
// back.
import json
import server/scenarios { Reply, TestClient, anonymous, as_user }

// ## People

pub fn log_in(name: Str) -> TestClient {
  as_user(name)
    .with_login(anonymous().post("/login", "name={name}&password={name}+password", :form))
}

pub fn new_person(name: Str, roles: List<Text>) -> Text {
  json.object().put("name", name).put("password", "{name} password").put("roles", roles).finish()
}

pub fn hire(name: Str, role: Str) -> TestClient {
  expect log_in("admin").post("/staff", new_person(name, [role])).status() == 201
  log_in(name)
}

// ## The office and its templates

pub const reminder = [
  `Dear {{name}},`,
  `{{#if late}}Your payment is late.{{else}}Thank you for paying.{{/if}}`,
  `Please quote {{@reference}}.`,
].join("\n")

pub fn new_template(name: Str, text: Str, width: Int = 40, height: Int = 10) -> Text {
  json.object()
    .put("name", name)
    .put("text", text)
    .put("width", width)
    .put("height", height)
    .finish()
}

pub data Office {
  author: TestClient,
  clerk: TestClient,
  supervisor: TestClient,
  template: Text,
  mailing: Text? = none,
}

pub fn open_office(name: Str = "main") -> Office {
  author = hire("{name}-author", "author")
  Office {
    author,
    clerk: hire("{name}-clerk", "clerk"),
    supervisor: hire("{name}-supervisor", "supervisor"),
    template: author.post("/templates", new_template("{name} reminder", reminder)).text_at("id"),
  }
}

// The same office, whose runs use a new template.
pub fn Office.with_template(self, text: Str, width: Int = 40, height: Int = 10) -> Office {
  added = @author.post("/templates", new_template("Note", text, width, height))
  Office { ..self, template: added.text_at("id") }
}

pub fn Office.preview(self, row: Str) -> Reply {
  @author.post("/templates/{@template}/preview", "\{\"row\":{row}}")
}

// ## Runs

// A row for `reminder`, as JSON. A field that's none is left out.
pub fn row_for(
  account: Text?,
  name: Text? = "Di",
  late: Bool = true,
  as_number: Bool = false,
) -> Text {
  var row = json.object()
  if account is some(key) {
    row = if as_number {
      row.put("account", key.to_int() else panic("that account is a number"))
    } else {
      row.put("account", key)
    }
  }

  if name is some(given) { row = row.put("name", given) }
  row.put("late", late).finish()
}

// The second has no name, so three are ready, and rows 1 and 4 are the proofs.
pub const four_rows: List<Text> = [
  `{"name":"Di","late":true}`,
  `{"late":true}`,
  `{"name":"Ed","late":true}`,
  `{"name":"Flo","late":false}`,
]

// These differ from `four_rows` in their names, flags, proofs and number of letters.
pub const other_rows: List<Text> = [
  `{"name":"Gus","late":false}`,
  `{"name":"Hal"}`,
  `{}`,
  `{"name":7}`,
  `{"name":"Ivy","late":false}`,
]

pub fn Office.new_run(self, rows: [Text] = four_rows) -> Text {
  @run_body("[" + rows.join(",") + "]")
}

// `rows` is sent as it's written, even if it isn't JSON.
pub fn Office.run_body(self, rows: Str) -> Text {
  mailing = if @mailing is some(id) { "\"mailing\":\"{id}\"," } else { "" }
  "\{\"template\":\"{@template}\",{mailing}\"rows\":{rows}}"
}

// Returns the run's path.
pub fn Office.submit(self, rows: [Text] = four_rows) -> Text {
  "/runs/" + @clerk.post("/runs", @new_run(rows)).text_at("id")
}

// Unless it's given `proofs`, the supervisor first reads them from the run's report.
pub fn Office.approve(self, run: Str, proofs: List<Int>? = none, reinstate: [Int] = []) -> Reply {
  named = proofs else json.decode<List<Int>>(@supervisor.get(run).json_at("proofs"))
  var body = json.object().put("proofs", named)
  if not reinstate.is_empty() { body = body.put("reinstate", reinstate) }

  @supervisor.post("{run}/approve", body.finish())
}

pub fn Office.reject(self, run: Str, reason: Str = "Too curt") -> Reply {
  @supervisor.post("{run}/reject", json.object().put("reason", reason).finish())
}

pub fn Office.withdraw(self, run: Str, row: Int) -> Reply {
  @clerk.post("{run}/withdraw", "\{\"row\":{row}}")
}

// ## Mailings

pub fn new_mailing(name: Str, key: Str) -> Text {
  json.object().put("name", name).put("key", key).finish()
}

// The same office, whose runs go in a new mailing.
pub fn Office.with_mailing(self, key: Str = "account") -> Office {
  Office { ..self, mailing: @clerk.post("/mailings", new_mailing("Rents", key)).text_at("id") }
}

// Each is written as its recipient, its run's path, its row and its status.
pub fn Office.outstanding(self) -> List<Text> {
  shown = @supervisor.get("/mailings/{@mailing else ""}")
  List.filled_by(shown.int_at("outstanding.size"), at => {
    each = "outstanding.{at}"
    (whom, run) = (shown.text_at("{each}.recipient"), shown.text_at("{each}.run"))
    "{whom} /runs/{run} {shown.int_at("{each}.row")} {shown.text_at("{each}.status")}"
  })
}

pub fn Office.issued_count(self) -> Int {
  @clerk.get("/mailings/{@mailing else ""}").int_at("issued_count")
}

pub fn Office.search(self, sought: Str, paging: Str = "") -> Reply {
  @clerk.get("/letters?recipient={sought.percent_encode()}{paging}")
}

// ## Reading replies

pub fn counts_of(report: Reply) -> List<Int> {
  ["ready", "flagged", "skipped"].map(kind => report.int_at("{kind}_count"))
}

pub fn rows_in(report: Reply, list: Str) -> List<Int> {
  List.filled_by(report.int_at("{list}.size"), at => report.int_at("{list}.{at}.row"))
}

pub fn references_in(found: Reply) -> List<Text> {
  List.filled_by(found.int_at("letters.size"), at => found.text_at("letters.{at}.reference"))
}

// A 409's code and message.
pub fn conflict_in(refusal: Reply) -> Text {
  expect refusal.status() == 409
  "{refusal.text_at("error")}: {refusal.text_at("message")}"
}

// The rows that an approval was refused for.
pub fn withdrawn_rows(refusal: Reply) -> Text {
  expect refusal.status() == 409 and refusal.text_at("error") == "was_withdrawn"
  refusal.json_at("rows")
}

// ## Expected pages

// A letter of one page with this text, as it's printed.
pub fn page(text: Str, reference: Str, width: Int = 40, height: Int = 10) -> Text {
  footer = "Ref. {reference}".pad_end(width - 11) + "Page 1 of 1"
  text + "\n".repeat(height - text.lines().size) + footer + "\n\u{c}"
}

// The page that `reminder` makes.
pub fn letter(name: Str, reference: Str, late: Bool = true) -> Text {
  wording = if late { "Your payment is late." } else { "Thank you for paying." }
  page("Dear {name},\n{wording}\nPlease quote {reference}.", reference)
}

// What `four_rows` become, from this number on.
pub fn three_letters(first: Int) -> Text {
  letter("Di", first.zero_pad(8))
    + letter("Ed", (first + 1).zero_pad(8))
    + letter("Flo", (first + 2).zero_pad(8), late: false)
}
