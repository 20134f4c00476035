// These tests run the real server on a simulated network, disk and clock.
import json
import tasks
import server/scenarios {
  Reply, TestClient, anonymous, as_user, checkpoint, day, kill, power_loss, set_disk_fault, start,
  wait,
}
import ./scenes/office {
  Office, counts_of, four_rows, hire, letter, log_in, new_mailing, new_person, new_template,
  open_office, page, references_in, reminder, row_for, rows_in, three_letters, withdrawn_rows,
}

pub fn with_server(scene: fn()) {
  scenarios.run(main, settings: ["ADMIN_NAME=admin", "ADMIN_PASSWORD=admin password"], scene)
}

// ## Withdrawals

test "a withdrawn proof gives way to another, which the supervisor has to name" with scenarios {
  with_server(() => {
    office = open_office()
    run = office.submit()
    reply = office.withdraw(run, 1)
    expect reply.status() == 200 and reply.body == office.clerk.get("/runs").json_at("runs.0")

    report = office.supervisor.get(run)
    expect report.json_at("proofs") == "[3,4]"
    expect report.json_at("branches.1")
      == `{"line":2,"label":"#if late","letter_count":1,"proofs":[3]}`
    expect office.supervisor.get("{run}/proofs").body
      == letter("Ed", "UNISSUED") + letter("Flo", "UNISSUED", late: false)

    expect office.approve(run, [1, 4]).text_at("error") == "wrong_proofs"
    expect office.approve(run, [4]).text_at("error") == "wrong_proofs"
    expect office.approve(run, [3, 4]).int_at("withdrawn_count") == 1
    expect office.clerk.get("{run}/letters").body
      == letter("Ed", "00000001") + letter("Flo", "00000002", late: false)
  })
}

test "a wording that's withdrawn needs no proof, and a run with no letters left can be rejected"
    with scenarios {
  with_server(() => {
    office = open_office()
    run = office.submit()
    expect office.withdraw(run, 4).status() == 200
    report = office.clerk.get(run)
    expect report.json_at("proofs") == "[1]" and report.int_at("branches.2.letter_count") == 0

    for row in [1, 3] { expect office.withdraw(run, row).status() == 200 }
    expect office.clerk.get(run).json_at("proofs") == "[]"
    expect office.clerk.get("{run}/proofs").body == ""
    expect office.approve(run, []).text_at("error") == "no_letters"
    expect office.reject(run).int_at("withdrawn_count") == 3
  })
}

test "a withdrawal is refused for its caller, then its run, and then its row" with scenarios {
  with_server(() => {
    office = open_office()
    (pending, decided) = (office.submit(), office.submit())
    expect office.withdraw(decided, 3).status() == 200
      and office.approve(decided, [1, 4]).status() == 200
    expect office.withdraw(decided, 3).text_at("error") == "already_decided"

    report = office.clerk.get(pending).body
    for body in [`{"row":5}`, `{"row":-1}`, `{"row":"1"}`, `{"row":1.5}`, `{"row":null}`, "", "["] {
      for run in ["/runs/other", decided, pending] {
        expect office.supervisor.post("{run}/withdraw", body).status() == 403
      }

      expect office.clerk.post("/runs/other/withdraw", body).status() == 404
      expect office.clerk.post("{decided}/withdraw", body).text_at("error") == "already_decided"
      expect office.clerk.post("{pending}/withdraw", body).status() == 400
    }

    expect office.clerk.get(pending).body == report
  })
}

test "when clerks withdraw rows at once, none is lost or counted twice" with scenarios {
  with_server(() => {
    office = open_office()
    run = office.submit()
    replies = simulate(only: [], () => tasks.map([1, 4, 1], row => office.withdraw(run, row)))
    expect replies.all(reply => reply.status() == 200)

    report = office.clerk.get(run)
    expect rows_in(report, "withdrawn") == [1, 4] and report.int_at("withdrawn_count") == 2
    expect report.json_at("proofs") == "[3]"
  })
}

test "whatever fails, a proof is either withdrawn or issued, and never both" with scenarios {
  set_time_limit(5m)
  with_server(() => {
    office = open_office()
    run = office.submit()
    (withdrawal, approval) =
      simulate(() => tasks.all(() => office.withdraw(run, 1), () => office.approve(run, [1, 4])))

    is_withdrawn = office.clerk.get(run).body.contains("withdrawn")
    if withdrawal.end is :status(200) { expect is_withdrawn }
    if approval.end is :status(200) { expect not is_withdrawn }

    _ = office.approve(run)
    expect office.clerk.get("{run}/letters").body
      == if is_withdrawn {
        letter("Ed", "00000001") + letter("Flo", "00000002", late: false)
      } else {
        three_letters(1)
      }
  })
}

// ## Mailings

test "a clerk adds mailings, which are listed newest first" with scenarios {
  with_server(() => {
    office = open_office()
    created = office.clerk.post("/mailings", new_mailing("Rents", "tenant.id"))
    id = created.text_at("id")
    expect created.status() == 201
    expect created.body
      == json.object().put("id", id).put("name", "Rents").put("key", "tenant.id").finish()
    expect office.clerk.post("/mailings", new_mailing("x".repeat(200), "account")).status() == 201

    first = office.supervisor.get("/mailings?limit=1")
    expect first.int_at("mailings.size") == 1 and first.text_at("mailings.0.key") == "account"
    expect office.clerk.get("/mailings?from={first.text_at("next")}").json_at("mailings")
      == "[{created.body}]"
  })
}

test "a mailing needs a clerk, a name, and a key that's a field" with scenarios {
  with_server(() => {
    office = open_office()
    for key in ["first name", "a..b", "", " a", "a.", "a|money", "count a", "@reference"] {
      expect office.clerk.post("/mailings", new_mailing("Rents", key)).status() == 400
    }

    for name in ["", " ", "x".repeat(201)] {
      expect office.clerk.post("/mailings", new_mailing(name, "account")).status() == 400
    }

    expect office.supervisor.post("/mailings", new_mailing("Rents", "account")).status() == 403
    expect office.clerk.get("/mailings").int_at("mailings.size") == 0
  })
}

test "a corrected file only makes letters for those who lack one, in any template" with scenarios {
  with_server(() => {
    office = open_office().with_mailing()
    first = office.submit([`{"account":1,"name":"Di","late":true}`, `{"account":2,"late":true}`])
    expect office.approve(first, [1]).int_at("skipped_count") == 0

    again = office.with_template(`To {{name}}`)
      .submit([`{"account":"1"}`, `{"account":2,"name":"Ed"}`, `{"account":3}`, `{"name":"Flo"}`])
    report = office.clerk.get(again)
    expect report.text_at("mailing") == office.mailing and report.int_at("skipped_count") == 1
    expect report.json_at("skipped") == `[{"row":1,"recipient":"1","reference":"00000001"}]`
    expect report.json_at("letters") == `[{"row":2,"recipient":"2","pages":1}]`
    expect report.json_at("flagged.0")
      == `{"row":3,"recipient":"3","flags":[{"field":"name","problem":"missing"}]}`
    expect report.json_at("flagged.1")
      == `{"row":4,"flags":[{"field":"account","problem":"missing"}]}`
    expect office.clerk.get("/runs").int_at("runs.0.skipped_count") == 1
  })
}

test "a row that isn't an object is flagged in a preview, and in a mailing after its key"
    with scenarios {
  with_server(() => {
    m = open_office().with_mailing()
    flag = `{"field":"","problem":"not_an_object"}`
    expect m.preview("null").json_at("flags") == "[{flag}]"
    expect m.clerk.get(m.submit(["null"])).json_at("flagged.0.flags")
      == `[{"field":"account","problem":"missing"},` + "{flag}]"
  })
}

test "a run with no mailing says nothing of one, and a mailing has to exist" with scenarios {
  with_server(() => {
    office = open_office()
    run = office.submit()
    for reply in [office.clerk.get("/runs"), office.clerk.get(run), office.approve(run, [1, 4])] {
      expect not ["mailing", "skipped", "recipient"].any(word => reply.body.contains(word))
    }

    for mailing in ["other", ""] {
      expect office.clerk.post("/runs", Office { ..office, mailing }.new_run()).status() == 404
    }
  })
}

test "a run that's been overtaken gets the usual refusals first, and can be rejected"
    with scenarios {
  with_server(() => {
    office = open_office().with_mailing()
    run = office.submit([row_for("C"), row_for("B"), row_for("A")])
    expect office.approve(office.submit([row_for("A"), row_for("C")])).status() == 200

    expect office.approve(run, [2]).text_at("error") == "wrong_proofs"
    expect office.approve(run, [1]).json_at("rows") == "[1,3]"
    expect office.clerk.get(run).int_at("skipped_count") == 0
    expect office.reject(run).status() == 200
    expect office.approve(run, [1]).text_at("error") == "already_decided"
  })
}

test "a run skips someone whose letter was still being saved when its rows were read"
    with scenarios {
  with_server(() => {
    office = open_office().with_mailing()
    first = office.submit([row_for("A")])
    clerk = office.clerk.with_header("idempotency-key", "january")
    body = office.new_run([row_for("A"), row_for("B")])
    set_disk_fault(:slow(2s))
    (approval, submitted) = tasks.all(
      () => office.approve(first, [1]),
      () => {
        wait(1s)
        clerk.post("/runs", body)
      },
    )

    expect approval.status() == 200 and submitted.int_at("skipped_count") == 1
    expect clerk.post("/runs", body).body == submitted.body
    expect office.clerk.get("/runs").int_at("runs.size") == 2
  })
}

test "a run that's sent during an approval either skips its recipients, or is refused"
    with scenarios {
  with_server(() => {
    office = open_office().with_mailing()
    first = office.submit([row_for("A")])
    body = office.new_run([row_for("A"), row_for("B")])
    (approval, submitted) = simulate(only: [], () => {
      tasks.all(() => office.approve(first, [1]), () => office.clerk.post("/runs", body))
    })

    expect approval.status() == 200 and submitted.status() == 201
    is_skipped = submitted.int_at("skipped_count") == 1
    expect office.approve("/runs/" + submitted.text_at("id")).status()
      == if is_skipped { 200 } else { 409 }
  })
}

test "whatever fails, runs that share a recipient issue them one letter" with scenarios {
  set_time_limit(5m)
  with_server(() => {
    office = open_office().with_mailing()
    runs = [
      office.submit([row_for("A"), row_for("B")]),
      office.submit([row_for("C"), row_for("A")]),
    ]
    replies = simulate(() => tasks.map(runs, run => office.approve(run, [1])))

    for run in runs { _ = office.approve(run, [1]) }
    statuses = runs.map(run => office.clerk.get(run).text_at("status"))
    expect statuses.sorted() == ["approved", "pending"]
    for at, reply in replies {
      if reply.end is :status(200) { expect statuses[at] == "approved" }
    }

    expect office.clerk.get("/letters/3").status() == 404
    report = office.clerk.get(office.submit([row_for("A"), row_for("B"), row_for("C")]))
    expect report.int_at("skipped_count") == 2
    expect report.text_at("skipped.0.reference")
      == if statuses[0] == "approved" { "00000001" } else { "00000002" }
  })
}

test "a recipient is outstanding in their latest run that isn't rejected, as it spells them"
    with scenarios {
  with_server(() => {
    office = open_office().with_mailing()
    first = office.submit([row_for("C"), row_for("B"), row_for("A")])
    second = office.submit([row_for("D"), row_for("B\u{200b}"), row_for("B")])
    expect office.approve(office.with_mailing().submit([row_for("A")])).status() == 200
    expect office.outstanding() == [
      "C {first} 1 pending",
      "A {first} 3 pending",
      "D {second} 1 pending",
      "B\u{200b} {second} 2 flagged",
    ]

    expect office.reject(second).status() == 200
    expect office.outstanding()
      == ["C {first} 1 pending", "B {first} 2 pending", "A {first} 3 pending"]

    shown = office.clerk.get("/mailings/{office.mailing else ""}")
    expect shown.text_at("key") == "account" and shown.int_at("issued_count") == 0
    expect shown.json_at("runs")
      == json.encode([first, second].map(run => run.trim_prefix("/runs/")))
    expect office.clerk.get("/mailings/other").status() == 404
  })
}

// ## The mailings ticket's cases
// Each goes on from the one before.

// Returns R1.
fn a_flagged_row_is_outstanding(m: Office) -> Text {
  r1 = m.submit([row_for("A1", "Di"), row_for("A2", none), row_for("A3", "Flo", late: false)])
  report = m.clerk.get(r1)
  expect counts_of(report) == [2, 1, 0] and report.json_at("proofs") == "[1,3]"
  expect report.json_at("skipped") == "[]"
  expect m.outstanding() == ["A1 {r1} 1 pending", "A2 {r1} 2 flagged", "A3 {r1} 3 pending"]

  approved = m.approve(r1, [1, 3])
  expect approved.text_at("first_reference") == "00000001"
  expect approved.text_at("last_reference") == "00000002"
  expect m.issued_count() == 2 and m.outstanding() == ["A2 {r1} 2 flagged"]
  r1
}

fn the_file_is_sent_again(m: Office) {
  rows: List<Text> = [
    row_for("A1", none),
    row_for("A2", "Ed"),
    row_for(" A3\u{200b}", "Flo", late: false),
  ]
  r2 = m.submit(rows)
  report = m.clerk.get(r2)
  expect counts_of(report) == [1, 0, 2] and report.json_at("proofs") == "[2]"
  expect report.json_at("skipped.0") == `{"row":1,"recipient":"A1","reference":"00000001"}`
  expect report.int_at("skipped.1.row") == 3 and report.text_at("skipped.1.reference") == "00000002"

  expect m.approve(r2, [2]).text_at("last_reference") == "00000003"
  expect m.clerk.get("{r2}/letters").body == letter("Ed", "00000003")
  expect m.outstanding().is_empty()

  r3 = m.submit(rows)
  expect counts_of(m.clerk.get(r3)) == [0, 0, 3]
  refusal = m.approve(r3, [])
  expect refusal.status() == 409 and refusal.text_at("error") == "no_letters"
}

fn keys_are_repeated_or_missing(m: Office) {
  r4 = m.submit([
    row_for("17", "Gus", as_number: true),
    row_for("17", none),
    row_for("017", "Hal"),
    row_for(none, none),
    row_for("A1", "Di"),
    row_for("A1", "Di"),
  ])

  report = m.clerk.get(r4)
  duplicate = `{"field":"account","problem":"duplicate"}`
  no_account = `{"field":"account","problem":"missing"}`
  no_name = `{"field":"name","problem":"missing"}`
  expect counts_of(report) == [1, 3, 2]
  expect report.json_at("flagged.0") == `{"row":1,"recipient":"17","flags":[` + duplicate + `]}`
  expect report.json_at("flagged.1")
    == `{"row":2,"recipient":"17","flags":[` + "{duplicate},{no_name}" + `]}`
  expect report.json_at("flagged.2") == `{"row":4,"flags":[` + "{no_account},{no_name}" + `]}`
  expect report.json_at("letters") == `[{"row":3,"recipient":"017","pages":1}]`
  expect report.json_at("skipped.0") == `{"row":5,"recipient":"A1","reference":"00000001"}`
  expect report.json_at("skipped.1") == `{"row":6,"recipient":"A1","reference":"00000001"}`

  expect m.outstanding() == ["17 {r4} 1 flagged", "017 {r4} 3 pending"]
  expect m.reject(r4).status() == 200 and m.outstanding().is_empty()
}

fn a_pending_run_reserves_nobody(m: Office) {
  rows: List<Text> = [row_for("B1", "Ivy"), row_for("B2", "Jo")]
  (r5, r6) = (m.submit(rows), m.submit([row_for("B2", "Jo", late: false)]))
  expect counts_of(m.clerk.get(r5)) == [2, 0, 0] and counts_of(m.clerk.get(r6)) == [1, 0, 0]
  expect m.outstanding() == ["B1 {r5} 1 pending", "B2 {r6} 1 pending"]
  expect m.approve(r6).text_at("last_reference") == "00000004"

  kill()
  start([])
  refusal = m.approve(r5)
  expect refusal.status() == 409 and refusal.text_at("error") == "already_issued"
  expect refusal.json_at("rows") == "[2]"
  expect m.clerk.get(r5).text_at("status") == "pending"
  expect m.clerk.get("/letters/00000005").status() == 404

  r7 = m.submit(rows)
  expect m.approve(r7).status() == 200
  report = m.clerk.get(r7)
  expect report.json_at("skipped") == `[{"row":2,"recipient":"B2","reference":"00000004"}]`
  expect report.json_at("letters")
    == `[{"row":1,"recipient":"B1","pages":1,"reference":"00000005"}]`
}

fn mailings_are_kept_apart(m: Office, r1: Str) {
  (n, no_mailing) = (m.with_mailing(), Office { ..m, mailing: none })
  di = row_for("A1", "Di")
  expect n.approve(n.submit([di])).text_at("last_reference") == "00000006"
  twice = m.approve(no_mailing.submit([di, di]))
  expect twice.text_at("first_reference") == "00000007"
  expect twice.text_at("last_reference") == "00000008"

  found = m.search("A1")
  expect references_in(found) == ["00000006", "00000001"]
  expect found.text_at("letters.0.mailing") == n.mailing
  expect found.text_at("letters.1.mailing") == m.mailing
  expect "/runs/" + found.text_at("letters.1.run") == r1
  expect m.search("a1").status() == 200 and m.search("a1").json_at("letters") == "[]"
}

fn two_runs_are_approved_at_once(m: Office) {
  runs = List.filled_by(2, _ => m.submit([row_for("C1", "Kit")]))
  replies = simulate(only: [], () => tasks.map(runs, run => m.approve(run, [1])))
    .sorted_by(reply => reply.status())
  expect replies[0].status() == 200 and replies[0].text_at("last_reference") == "00000009"
  expect replies[1].status() == 409 and replies[1].text_at("error") == "already_issued"
  expect replies[1].json_at("rows") == "[1]"
}

// The rest of this case is in "a mailing needs a clerk, a name, and a key that's a field".
fn outsiders_and_long_keys_are_refused(m: Office) {
  for outsider in [m.author, log_in("admin")] {
    for path in ["/mailings", "/mailings/{m.mailing else ""}", "/letters?recipient=A1"] {
      expect outsider.get(path).status() == 403
    }
  }

  report = m.clerk.get(m.submit([row_for("x".repeat(201)), row_for("x".repeat(200))]))
  expect report.json_at("flagged")
    == `[{"row":1,"flags":[{"field":"account","problem":"too_long"}]}]`
  expect report.int_at("letters.0.row") == 2
}

test "the seven cases of the mailings ticket" with scenarios {
  set_time_limit(5m)
  with_server(() => {
    m = open_office().with_mailing()

    r1 = a_flagged_row_is_outstanding(m)
    the_file_is_sent_again(m)
    keys_are_repeated_or_missing(m)
    a_pending_run_reserves_nobody(m)
    mailings_are_kept_apart(m, r1)
    two_runs_are_approved_at_once(m)
    outsiders_and_long_keys_are_refused(m)
  })
}

// ## The withdrawals ticket's cases
// Each goes on from the one before.

// Returns R1.
fn a_ready_row_is_withdrawn(office: Office) -> Text {
  r1 = office.submit([
    row_for("A1", "Di"),
    row_for("A2", "Ed"),
    row_for("A3", "Flo", late: false),
    row_for("A4", none),
    row_for("A5", "Gus"),
  ])

  for path in [r1, "/runs"] { expect not office.clerk.get(path).body.contains("withdrawn") }

  reply = office.withdraw(r1, 2)
  expect reply.status() == 200
  expect ["ready", "flagged", "withdrawn"].map(kind => reply.int_at("{kind}_count")) == [3, 1, 1]

  report = office.clerk.get(r1)
  expect rows_in(report, "letters") == [1, 3, 5]
  expect report.text_at("branches.1.label") == "#if late"
  expect report.int_at("branches.1.letter_count") == 2
  expect report.json_at("withdrawn") == `[{"row":2,"clerk":` + report.json_at("clerk") + `}]`

  expect Office { ..office, clerk: hire("cy", "clerk") }.withdraw(r1, 2).status() == 200
  expect office.clerk.get(r1).body == report.body
  r1
}

fn the_rest_are_issued(office: Office, r1: Str) {
  expect office.withdraw(r1, 4).int_at("flagged_count") == 0
  report = office.clerk.get(r1)
  expect report.json_at("flagged") == "[]" and rows_in(report, "withdrawn") == [2, 4]

  kill()
  start([])
  expect office.approve(r1).text_at("last_reference") == "00000003"
  expect office.clerk.get("{r1}/letters").body
    == letter("Di", "00000001") + letter("Flo", "00000002", late: false) + letter("Gus", "00000003")

  refusal = office.withdraw(r1, 5)
  expect refusal.status() == 409 and refusal.text_at("error") == "already_decided"
}

fn an_overtaken_row_is_withdrawn(m: Office) {
  r2 = m.submit([row_for("B1", "Hal"), row_for("B2", "Ivy"), row_for("B3", "Jo")])
  r3 = m.submit([row_for("B3", "Jo")])
  expect m.approve(r3).text_at("last_reference") == "00000004"
  refusal = m.approve(r2)
  expect refusal.status() == 409 and refusal.text_at("error") == "already_issued"
  expect refusal.json_at("rows") == "[3]"

  for row in [3, 2] { expect m.withdraw(r2, row).status() == 200 }
  report = m.clerk.get(r2)
  expect rows_in(report, "withdrawn") == [2, 3]
  expect [0, 1].map(at => report.text_at("withdrawn.{at}.recipient")) == ["B2", "B3"]
  expect m.outstanding() == ["B1 {r2} 1 pending"]

  expect m.approve(r2).status() == 200
  expect m.clerk.get("{r2}/letters").body == letter("Hal", "00000005")
  expect m.issued_count() == 2 and m.outstanding().is_empty()
  expect m.search("B2").json_at("letters") == "[]"
}

// Returns R4.
fn a_duplicate_stays_flagged(m: Office) -> Text {
  r4 = m.submit([
    row_for("B1", "Hal"),
    row_for("B2", "Ivy"),
    row_for("C1", "Kit"),
    row_for("C1", "Kit", late: false),
  ])

  report = m.clerk.get(r4)
  expect rows_in(report, "skipped") == [1] and rows_in(report, "letters") == [2]
  expect rows_in(report, "flagged") == [3, 4]
  expect report.text_at("flagged.0.flags.0.problem") == "duplicate"

  expect m.withdraw(r4, 3).status() == 200
  expect m.clerk.get(r4).json_at("flagged")
    == `[{"row":4,"recipient":"C1","flags":[{"field":"account","problem":"duplicate"}]}]`
  expect m.outstanding() == ["B2 {r4} 2 pending", "C1 {r4} 4 flagged"]
  r4
}

fn withdrawals_are_refused(m: Office, r4: Str) {
  for row in [0, 1, 5] { expect m.withdraw(r4, row).status() == 400 }
  expect m.clerk.post("{r4}/withdraw", `{}`).status() == 400
  for other in [m.author, log_in("admin"), m.supervisor] {
    expect other.post("{r4}/withdraw", `{"row":4}`).status() == 403
  }

  expect m.reject(r4).status() == 200
  refusal = m.withdraw(r4, 4)
  expect refusal.status() == 409 and refusal.text_at("error") == "already_decided"
}

fn a_row_is_withdrawn_as_its_run_is_approved(office: Office) {
  r5 = office.submit([row_for("D1", "Lee"), row_for("D2", "Mo")])
  (withdrawal, approval) = simulate(only: [], () => {
    tasks.all(() => office.withdraw(r5, 2), () => office.approve(r5, [1]))
  })

  expect approval.status() == 200
  issued = office.clerk.get("{r5}/letters").body
  if withdrawal.status() == 200 {
    expect issued == letter("Lee", "00000006") and office.clerk.get("/letters/7").status() == 404
  } else {
    expect withdrawal.status() == 409 and withdrawal.text_at("error") == "already_decided"
    expect issued == letter("Lee", "00000006") + letter("Mo", "00000007")
  }
}

test "the six cases of the withdrawals ticket" with scenarios {
  set_time_limit(5m)
  with_server(() => {
    office = open_office()
    m = office.with_mailing()

    the_rest_are_issued(office, a_ready_row_is_withdrawn(office))
    an_overtaken_row_is_withdrawn(m)
    withdrawals_are_refused(m, a_duplicate_stays_flagged(m))
    a_row_is_withdrawn_as_its_run_is_approved(office)
  })
}

// ## Reinstating someone who was withdrawn

fn the_whole_file_is_sent_again(m: Office) {
  r1 = m.submit([row_for("A1", "Di"), row_for("A2", "Ed"), row_for("A3", none)])
  expect m.withdraw(r1, 2).status() == 200 and m.approve(r1).status() == 200
  expect m.clerk.get("{r1}/letters").body == letter("Di", "00000001")
  r2 = m.submit([row_for("A1", "Di"), row_for("A2", "Ed"), row_for("A3", "Flo")])

  kill()
  start([])
  expect withdrawn_rows(m.approve(r2)) == "[2]"
  expect withdrawn_rows(m.approve(r2, reinstate: [3])) == "[2]"
  expect m.withdraw(r2, 2).status() == 200 and m.approve(r2).status() == 200
  expect m.clerk.get("{r2}/letters").body == letter("Flo", "00000002")

  r3 = m.submit([row_for("A2", "Ed")])
  expect withdrawn_rows(m.approve(r3)) == "[1]"
  expect m.approve(r3, reinstate: [1, 7]).status() == 200
  expect m.clerk.get("{r3}/letters").body == letter("Ed", "00000003")
}

fn a_rejected_runs_withdrawals_count(m: Office) {
  others: List<Text> = [row_for("B2", "Hal"), row_for("B3", "Ivy")]
  r4 = m.submit([row_for("17", "Gus", as_number: true)] + others)
  rows: List<Text> = [row_for("17", "Gus")] + others
  r5 = m.submit(rows)
  for row in [3, 1] { expect m.withdraw(r4, row).status() == 200 }
  expect m.reject(r4).status() == 200

  expect withdrawn_rows(m.approve(r5, reinstate: [3])) == "[1,3]"
  expect m.approve(r5, [2]).text_at("error") == "wrong_proofs"
  for other in [m.with_mailing(), Office { ..m, mailing: none }] {
    expect other.approve(other.submit(rows)).status() == 200
  }
}

test "someone who was withdrawn gets no letter unless a supervisor reinstates them" with scenarios {
  with_server(() => {
    m = open_office().with_mailing()

    the_whole_file_is_sent_again(m)
    a_rejected_runs_withdrawals_count(m)
  })
}

test "a letter that's already issued is reported before a withdrawal" with scenarios {
  with_server(() => {
    m = open_office().with_mailing()
    (first, second) =
      (m.submit([row_for("A"), row_for("B")]), m.submit([row_for("A"), row_for("B")]))
    expect m.withdraw(first, 2).status() == 200 and m.approve(first).status() == 200
    expect m.approve(second).text_at("error") == "already_issued"

    expect m.withdraw(second, 1).status() == 200
    bodies = [
      `{"proofs":[2]}`,
      `{"proofs":[2],"reinstate":[]}`,
      `{"proofs":[2],"reinstate":[-2,0,1]}`,
      `{"proofs":[2],"reinstate":null}`,
    ]

    for body in bodies {
      expect withdrawn_rows(m.supervisor.post("{second}/approve", body)) == "[2]"
    }

    expect m.supervisor.post("{second}/approve", `{"proofs":[2],"reinstate":["2"]}`).status() == 400
    expect m.approve(second, reinstate: [2, 2]).text_at("last_reference") == "00000002"
  })
}

test "whatever fails, a withdrawal that's saved before another run's approval stops it"
    with scenarios {
  set_time_limit(5m)
  with_server(() => {
    m = open_office().with_mailing()
    (first, second) = (m.submit([row_for("A")]), m.submit([row_for("A")]))
    (withdrawal, approval) =
      simulate(() => tasks.all(() => m.withdraw(first, 1), () => m.approve(second, [1])))

    is_withdrawn = m.clerk.get(first).body.contains("withdrawn")
    if withdrawal.end is :status(200) { expect is_withdrawn }
    if approval.end is :status(409) { expect is_withdrawn }

    if m.clerk.get(second).text_at("status") == "pending" {
      expect m.approve(second, [1]).status() == if is_withdrawn { 409 } else { 200 }
    }
  })
}
