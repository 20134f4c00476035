// Takes the largest run through the built server, and reprints it after a kill. Then sends one
// in a mailing that has issued 100,000 letters, withdraws proofs from the largest runs, and
// reinstates someone in one.
//
// It starts in an empty folder, with the program's path in PROGRAM, a free port in PORT, and that
// port's address in URL.
import exec
import json { Json }
import settings
import unix
import web

data Login is Json { name: Text, password: Text }
data NewPerson is Json { name: Text, password: Text, roles: List<Text> }
data Session is Json { token: Text }
data NewTemplate is Json { name: Text, text: Text }
data Item is Json { name: Text, amount: Int }
data NewMailing is Json { name: Text, key: Text }
data Row is Json { account: Text? = none, name: Text?, items: List<Item> }
data NewRun is Json { template: Text, mailing: Text? = none, rows: List<Row> }
data Saved is Json { id: Text }
data Proofs is Json { proofs: List<Int> }
data Reinstatement is Json { proofs: List<Int>, reinstate: List<Int> }
data Approved is Json { last_reference: Text }
data Counts is Json { id: Text, ready_count: Int, skipped_count: Int? }
data Withdrawal is Json { row: Int }
data Outstanding is Json { recipient: Text }
data Progress is Json { issued_count: Int, outstanding: List<Outstanding> }

const password = "a long password"
const row_count = 10_000

// With these rows, the request is nearly 8 MB and the letters are nearly 32 MB.
const statement = `Dear {{name}},`
  + "\n"
  + "Please read this with care. ".repeat(92)
  + "\n"
  + `{{#each items as item}}{{item.name}} {{item.amount | money}}`
  + "\n"
  + `{{/each}}`
  + `{{#if total items.amount > 100000}}Pay now.{{/if}}`

fn row(number: Int) -> Row {
  Row {
    name: if number % 100 == 0 { none } else { "Recipient {number}" },
    items: List.filled(24, Item { name: "Rent", amount: number }),
  }
}

// Starts the server, and waits until it says that it's ready.
fn start() -> exec.Child {
  program = settings.program("PROGRAM") else panic("PROGRAM isn't set")
  options = exec.Start {
    output: :pipe,
    error: :inherit,
    settings: [
      exec.EnvVar { name: "ADMIN_NAME", value: "admin" },
      exec.EnvVar { name: "ADMIN_PASSWORD", value: password },
    ],
    overrides: exec.any_environment(),
  }

  :started(server) = exec.start(program, options) else panic("the server didn't start")
  if Exec.stream(server, :output)?.next() is none { panic("the server didn't start") }
  server
}

fn log_in(name: Str) -> web.Client {
  url = settings.url("URL") else panic("URL isn't set")
  var api = web.Client { site: web.site(url), timeout: 60s }
  session = api.post_json<Session>("/login", json.encode(Login { name, password }))
  api.auth = web.bearer_from_secret(copy session.token, url)
  api
}

fn download(api: web.Client, run: Str) -> List<u8> {
  api.request("/runs/{run}/letters", web.Request { max_body: 40_000_000 }).body
}

fn check_a_larger_run_is_refused(api: web.Client, rows: List<Row>) {
  longer = NewTemplate { name: "Longer", text: statement + statement }
  template = api.post_json<Saved>("/templates", json.encode(longer)).id
  sent = api.send("/runs", web.Request {
    method: "POST",
    body: :json(json.encode(NewRun { template, rows })),
  })

  if sent.status() != 413 { panic("that run is too large") }
}

// The longest that a recipient may be.
fn account(number: Int) -> Text { "{number}".pad_end(200, 'x') }

fn mailed_run(template: Str, mailing: Str, first: Int) -> Text {
  rows = List.filled_by(row_count, at => {
    Row {
      account: account(first + at),
      name: "Di",
      items: List.filled(15, Item { name: "Rent", amount: at }),
    }
  })

  json.encode(NewRun { template, mailing, rows })
}

fn send_to(api: web.Client, template: Str, mailing: Str, first: Int) -> Counts {
  body = mailed_run(template, mailing, first)
  began = Clock.monotonic()
  run = api.post_json<Counts>("/runs", body)
  proofs = api.get_json<Proofs>("/runs/{run.id}")
  _ = api.post_json<Approved>("/runs/{run.id}/approve", json.encode(proofs))
  if Clock.monotonic() - began > 20s { panic("submitting and approving should take seconds") }
  run
}

fn check_a_large_mailing(api: web.Client, largest: Str) {
  mailing =
    api.post_json<Saved>("/mailings", json.encode(NewMailing { name: "Rents", key: "account" })).id
  note =
    api.post_json<Saved>("/templates", json.encode(NewTemplate { name: "Note", text: "Hello" })).id
  for at in 0..10 { _ = send_to(api, note, mailing, at * row_count) }

  last = send_to(api, largest, mailing, 99_900)
  if last.skipped_count != 100 or last.ready_count != 9_900 { panic("100 of those have a letter") }

  progress = api.get_json<Progress>("/mailings/{mailing}")
  if progress.issued_count != 109_900 or not progress.outstanding.is_empty() {
    panic("everyone has one letter")
  }
}

fn check_a_proof_is_withdrawn(api: web.Client, template: Str, rows: List<Row>) {
  run = api.post_json<Counts>("/runs", json.encode(NewRun { template, rows }))
  first = api.get_json<Proofs>("/runs/{run.id}").proofs[0]
  left = api.post_json<Counts>("/runs/{run.id}/withdraw", json.encode(Withdrawal { row: first }))
  if left.ready_count != run.ready_count - 1 { panic("one letter is withdrawn") }

  proofs = api.get_json<Proofs>("/runs/{run.id}")
  if proofs.proofs.has(first) { panic("a withdrawn row is no proof") }
  _ = api.post_json<Approved>("/runs/{run.id}/approve", json.encode(proofs))
}

fn check_someone_is_reinstated(api: web.Client, template: Str) {
  mailing =
    api.post_json<Saved>("/mailings", json.encode(NewMailing { name: "Again", key: "account" })).id
  body = mailed_run(template, mailing, 0)
  (first, again) = (api.post_json<Saved>("/runs", body).id, api.post_json<Saved>("/runs", body).id)
  _ = api.post_json<Counts>("/runs/{first}/withdraw", json.encode(Withdrawal { row: row_count }))

  proofs = api.get_json<Proofs>("/runs/{again}").proofs
  all_rows = List.filled_by(row_count, at => at + 1)
  refusal = api.send("/runs/{again}/approve", web.Request {
    method: "POST",
    body: :json(json.encode(Reinstatement { proofs, reinstate: all_rows[..row_count - 1] })),
  })

  if refusal.status() != 409 { panic("the last row's recipient was withdrawn") }

  approval = Reinstatement { proofs, reinstate: all_rows }
  _ = api.post_json<Approved>("/runs/{again}/approve", json.encode(approval))
}

// For its size, a batch takes the most memory if it's all branches, or all references.
fn check_dense_runs(api: web.Client) {
  rows = List.filled(row_count, Row { name: "Di", items: [] })
  for text in ["Hello" + `{{#if has name}}{{/if}}`.repeat(185), `{{@reference}}a`.repeat(330)] {
    template = api.post_json<Saved>("/templates", json.encode(NewTemplate { name: "Dense", text }))
    check_a_proof_is_withdrawn(api, template.id, rows)
  }
}

fn main() {
  var server = start()
  person = NewPerson { name: "ann", password, roles: ["author", "clerk", "supervisor"] }
  _ = log_in("admin").post_json<Saved>("/staff", json.encode(person))
  api = log_in("ann")

  template = api.post_json<Saved>("/templates", json.encode(NewTemplate {
    name: "Statement",
    text: statement,
  }))

  rows = List.filled_by(row_count, number => row(number))
  run = api.post_json<Saved>("/runs", json.encode(NewRun { template: template.id, rows })).id
  check_a_larger_run_is_refused(api, rows)

  proofs = api.get_json<Proofs>("/runs/{run}")
  if proofs.proofs.size != 2 { panic("two proofs show every branch") }

  approved = api.post_json<Approved>("/runs/{run}/approve", json.encode(proofs))
  if approved.last_reference != "00009900" { panic("the 100 flagged rows take no numbers") }
  original = download(api, run)
  if original.size < 29_000_000 { panic("the run is only {original.size} bytes") }

  _ = exec.stop(server, :kill, 0s)
  server = start()
  if download(api, run) != original { panic("the reprint differs") }

  check_a_large_mailing(api, template.id)
  check_a_proof_is_withdrawn(api, template.id, rows)
  check_someone_is_reinstated(api, template.id)
  check_dense_runs(api)

  // On Windows, :term is a kill.
  stopped = exec.stop(server, :term, 10s)
  if stopped is not :exited(0) and Process.system() is not :windows {
    panic("the server didn't stop cleanly")
  }
}
