// These tests run the real server on a simulated network, disk and clock.
import tasks
import server/scenarios {
  Reply, TestClient, anonymous, as_user, checkpoint, day, kill, power_loss, set_disk_fault, start,
  wait,
}
import ./scenes/office {
  Office, counts_of, four_rows, hire, letter, log_in, new_mailing, new_person, new_template,
  open_office, page, references_in, reminder, row_for, rows_in, three_letters, withdrawn_rows,
}

pub fn with_server(scene: fn()) {
  scenarios.run(main, settings: ["ADMIN_NAME=admin", "ADMIN_PASSWORD=admin password"], scene)
}

// ## Withdrawals

test "a withdrawn proof gives way to another, which the supervisor has to name" with scenarios {
  with_server(() => {
    office = open_office()
    run = office.submit()
    reply = office.withdraw(run, 1)
    expect reply.status() == 200 and reply.body == office.clerk.get("/runs").json_at("runs.0")

    report = office.supervisor.get(run)
    expect report.json_at("proofs") == "[3,4]"
    expect report.json_at("branches.1")
      == `{"line":2,"label":"#if late","letter_count":1,"proofs":[3]}`
    expect office.supervisor.get("{run}/proofs").body
      == letter("Ed", "UNISSUED") + letter("Flo", "UNISSUED", late: false)

    expect office.approve(run, [1, 4]).text_at("error") == "wrong_proofs"
    expect office.approve(run, [4]).text_at("error") == "wrong_proofs"
    expect office.approve(run, [3, 4]).int_at("withdrawn_count") == 1
    expect office.clerk.get("{run}/letters").body
      == letter("Ed", "00000001") + letter("Flo", "00000002", late: false)
  })
}

test "a wording that's withdrawn needs no proof, and a run with no letters left can be rejected"
    with scenarios {
  with_server(() => {
    office = open_office()
    run = office.submit()
    expect office.withdraw(run, 4).status() == 200
    report = office.clerk.get(run)
    expect report.json_at("proofs") == "[1]" and report.int_at("branches.2.letter_count") == 0

    for row in [1, 3] { expect office.withdraw(run, row).status() == 200 }
    expect office.clerk.get(run).json_at("proofs") == "[]"
    expect office.clerk.get("{run}/proofs").body == ""
    expect office.approve(run, []).text_at("error") == "no_letters"
    expect office.reject(run).int_at("withdrawn_count") == 3
  })
}

test "a withdrawal is refused for its caller, then its run, and then its row" with scenarios {
  with_server(() => {
    office = open_office()
    (pending, decided) = (office.submit(), office.submit())
    expect office.withdraw(decided, 3).status() == 200
      and office.approve(decided, [1, 4]).status() == 200
    expect office.withdraw(decided, 3).text_at("error") == "already_decided"

    report = office.clerk.get(pending).body
    for body in [`{"row":5}`, `{"row":-1}`, `{"row":"1"}`, `{"row":1.5}`, `{"row":null}`, "", "["] {
      for run in ["/runs/other", decided, pending] {
        expect office.supervisor.post("{run}/withdraw", body).status() == 403
      }

      expect office.clerk.post("/runs/other/withdraw", body).status() == 404
      expect office.clerk.post("{decided}/withdraw", body).text_at("error") == "already_decided"
      expect office.clerk.post("{pending}/withdraw", body).status() == 400
    }

    expect office.clerk.get(pending).body == report
  })
}

test "when clerks withdraw rows at once, none is lost or counted twice" with scenarios {
  with_server(() => {
    office = open_office()
    run = office.submit()
    replies = simulate(only: [], () => tasks.map([1, 4, 1], row => office.withdraw(run, row)))
    expect replies.all(reply => reply.status() == 200)

    report = office.clerk.get(run)
    expect rows_in(report, "withdrawn") == [1, 4] and report.int_at("withdrawn_count") == 2
    expect report.json_at("proofs") == "[3]"
  })
}

test "whatever fails, a proof is either withdrawn or issued, and never both" with scenarios {
  set_time_limit(5m)
  with_server(() => {
    office = open_office()
    run = office.submit()
    (withdrawal, approval) =
      simulate(() => tasks.all(() => office.withdraw(run, 1), () => office.approve(run, [1, 4])))

    is_withdrawn = office.clerk.get(run).body.contains("withdrawn")
    if withdrawal.end is :status(200) { expect is_withdrawn }
    if approval.end is :status(200) { expect not is_withdrawn }

    _ = office.approve(run)
    expect office.clerk.get("{run}/letters").body
      == if is_withdrawn {
        letter("Ed", "00000001") + letter("Flo", "00000002", late: false)
      } else {
        three_letters(1)
      }
  })
}

// ## The withdrawals ticket's cases
// Each goes on from the one before.

// Returns R1.
fn a_ready_row_is_withdrawn(office: Office) -> Text {
  r1 = office.submit([
    row_for("A1", "Di"),
    row_for("A2", "Ed"),
    row_for("A3", "Flo", late: false),
    row_for("A4", none),
    row_for("A5", "Gus"),
  ])

  for path in [r1, "/runs"] { expect not office.clerk.get(path).body.contains("withdrawn") }

  reply = office.withdraw(r1, 2)
  expect reply.status() == 200
  expect ["ready", "flagged", "withdrawn"].map(kind => reply.int_at("{kind}_count")) == [3, 1, 1]

  report = office.clerk.get(r1)
  expect rows_in(report, "letters") == [1, 3, 5]
  expect report.text_at("branches.1.label") == "#if late"
  expect report.int_at("branches.1.letter_count") == 2
  expect report.json_at("withdrawn") == `[{"row":2,"clerk":` + report.json_at("clerk") + `}]`

  expect Office { ..office, clerk: hire("cy", "clerk") }.withdraw(r1, 2).status() == 200
  expect office.clerk.get(r1).body == report.body
  r1
}

fn the_rest_are_issued(office: Office, r1: Str) {
  expect office.withdraw(r1, 4).int_at("flagged_count") == 0
  report = office.clerk.get(r1)
  expect report.json_at("flagged") == "[]" and rows_in(report, "withdrawn") == [2, 4]

  kill()
  start([])
  expect office.approve(r1).text_at("last_reference") == "00000003"
  expect office.clerk.get("{r1}/letters").body
    == letter("Di", "00000001") + letter("Flo", "00000002", late: false) + letter("Gus", "00000003")

  refusal = office.withdraw(r1, 5)
  expect refusal.status() == 409 and refusal.text_at("error") == "already_decided"
}

fn an_overtaken_row_is_withdrawn(m: Office) {
  r2 = m.submit([row_for("B1", "Hal"), row_for("B2", "Ivy"), row_for("B3", "Jo")])
  r3 = m.submit([row_for("B3", "Jo")])
  expect m.approve(r3).text_at("last_reference") == "00000004"
  refusal = m.approve(r2)
  expect refusal.status() == 409 and refusal.text_at("error") == "already_issued"
  expect refusal.json_at("rows") == "[3]"

  for row in [3, 2] { expect m.withdraw(r2, row).status() == 200 }
  report = m.clerk.get(r2)
  expect rows_in(report, "withdrawn") == [2, 3]
  expect [0, 1].map(at => report.text_at("withdrawn.{at}.recipient")) == ["B2", "B3"]
  expect m.outstanding() == ["B1 {r2} 1 pending"]

  expect m.approve(r2).status() == 200
  expect m.clerk.get("{r2}/letters").body == letter("Hal", "00000005")
  expect m.issued_count() == 2 and m.outstanding().is_empty()
  expect m.search("B2").json_at("letters") == "[]"
}

// Returns R4.
fn a_duplicate_stays_flagged(m: Office) -> Text {
  r4 = m.submit([
    row_for("B1", "Hal"),
    row_for("B2", "Ivy"),
    row_for("C1", "Kit"),
    row_for("C1", "Kit", late: false),
  ])

  report = m.clerk.get(r4)
  expect rows_in(report, "skipped") == [1] and rows_in(report, "letters") == [2]
  expect rows_in(report, "flagged") == [3, 4]
  expect report.text_at("flagged.0.flags.0.problem") == "duplicate"

  expect m.withdraw(r4, 3).status() == 200
  expect m.clerk.get(r4).json_at("flagged")
    == `[{"row":4,"recipient":"C1","flags":[{"field":"account","problem":"duplicate"}]}]`
  expect m.outstanding() == ["B2 {r4} 2 pending", "C1 {r4} 4 flagged"]
  r4
}

fn withdrawals_are_refused(m: Office, r4: Str) {
  for row in [0, 1, 5] { expect m.withdraw(r4, row).status() == 400 }
  expect m.clerk.post("{r4}/withdraw", `{}`).status() == 400
  for other in [m.author, log_in("admin"), m.supervisor] {
    expect other.post("{r4}/withdraw", `{"row":4}`).status() == 403
  }

  expect m.reject(r4).status() == 200
  refusal = m.withdraw(r4, 4)
  expect refusal.status() == 409 and refusal.text_at("error") == "already_decided"
}

fn a_row_is_withdrawn_as_its_run_is_approved(office: Office) {
  r5 = office.submit([row_for("D1", "Lee"), row_for("D2", "Mo")])
  (withdrawal, approval) = simulate(only: [], () => {
    tasks.all(() => office.withdraw(r5, 2), () => office.approve(r5, [1]))
  })

  expect approval.status() == 200
  issued = office.clerk.get("{r5}/letters").body
  if withdrawal.status() == 200 {
    expect issued == letter("Lee", "00000006") and office.clerk.get("/letters/7").status() == 404
  } else {
    expect withdrawal.status() == 409 and withdrawal.text_at("error") == "already_decided"
    expect issued == letter("Lee", "00000006") + letter("Mo", "00000007")
  }
}

test "the six cases of the withdrawals ticket" with scenarios {
  set_time_limit(5m)
  with_server(() => {
    office = open_office()
    m = office.with_mailing()

    the_rest_are_issued(office, a_ready_row_is_withdrawn(office))
    an_overtaken_row_is_withdrawn(m)
    withdrawals_are_refused(m, a_duplicate_stays_flagged(m))
    a_row_is_withdrawn_as_its_run_is_approved(office)
  })
}

// ## Reinstating someone who was withdrawn

fn the_whole_file_is_sent_again(m: Office) {
  r1 = m.submit([row_for("A1", "Di"), row_for("A2", "Ed"), row_for("A3", none)])
  expect m.withdraw(r1, 2).status() == 200 and m.approve(r1).status() == 200
  expect m.clerk.get("{r1}/letters").body == letter("Di", "00000001")
  r2 = m.submit([row_for("A1", "Di"), row_for("A2", "Ed"), row_for("A3", "Flo")])

  kill()
  start([])
  expect withdrawn_rows(m.approve(r2)) == "[2]"
  expect withdrawn_rows(m.approve(r2, reinstate: [3])) == "[2]"
  expect m.withdraw(r2, 2).status() == 200 and m.approve(r2).status() == 200
  expect m.clerk.get("{r2}/letters").body == letter("Flo", "00000002")

  r3 = m.submit([row_for("A2", "Ed")])
  expect withdrawn_rows(m.approve(r3)) == "[1]"
  expect m.approve(r3, reinstate: [1, 7]).status() == 200
  expect m.clerk.get("{r3}/letters").body == letter("Ed", "00000003")
}

fn a_rejected_runs_withdrawals_count(m: Office) {
  others: List<Text> = [row_for("B2", "Hal"), row_for("B3", "Ivy")]
  r4 = m.submit([row_for("17", "Gus", as_number: true)] + others)
  rows: List<Text> = [row_for("17", "Gus")] + others
  r5 = m.submit(rows)
  for row in [3, 1] { expect m.withdraw(r4, row).status() == 200 }
  expect m.reject(r4).status() == 200

  expect withdrawn_rows(m.approve(r5, reinstate: [3])) == "[1,3]"
  expect m.approve(r5, [2]).text_at("error") == "wrong_proofs"
  for other in [m.with_mailing(), Office { ..m, mailing: none }] {
    expect other.approve(other.submit(rows)).status() == 200
  }
}

test "someone who was withdrawn gets no letter unless a supervisor reinstates them" with scenarios {
  with_server(() => {
    m = open_office().with_mailing()

    the_whole_file_is_sent_again(m)
    a_rejected_runs_withdrawals_count(m)
  })
}

test "a letter that's already issued is reported before a withdrawal" with scenarios {
  with_server(() => {
    m = open_office().with_mailing()
    (first, second) =
      (m.submit([row_for("A"), row_for("B")]), m.submit([row_for("A"), row_for("B")]))
    expect m.withdraw(first, 2).status() == 200 and m.approve(first).status() == 200
    expect m.approve(second).text_at("error") == "already_issued"

    expect m.withdraw(second, 1).status() == 200
    bodies = [
      `{"proofs":[2]}`,
      `{"proofs":[2],"reinstate":[]}`,
      `{"proofs":[2],"reinstate":[-2,0,1]}`,
      `{"proofs":[2],"reinstate":null}`,
    ]

    for body in bodies {
      expect withdrawn_rows(m.supervisor.post("{second}/approve", body)) == "[2]"
    }

    expect m.supervisor.post("{second}/approve", `{"proofs":[2],"reinstate":["2"]}`).status() == 400
    expect m.approve(second, reinstate: [2, 2]).text_at("last_reference") == "00000002"
  })
}

test "whatever fails, a withdrawal that's saved before another run's approval stops it"
    with scenarios {
  set_time_limit(5m)
  with_server(() => {
    m = open_office().with_mailing()
    (first, second) = (m.submit([row_for("A")]), m.submit([row_for("A")]))
    (withdrawal, approval) =
      simulate(() => tasks.all(() => m.withdraw(first, 1), () => m.approve(second, [1])))

    is_withdrawn = m.clerk.get(first).body.contains("withdrawn")
    if withdrawal.end is :status(200) { expect is_withdrawn }
    if approval.end is :status(409) { expect is_withdrawn }

    if m.clerk.get(second).text_at("status") == "pending" {
      expect m.approve(second, [1]).status() == if is_withdrawn { 409 } else { 200 }
    }
  })
}
