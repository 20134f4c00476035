// A clerk takes a row out of a pending run. reinstating.tests has what that means for later runs.
import tasks
import server/scenarios { kill, start }
import /src/main { with_server }
import ./office { Office, hire, letter, log_in, open_office, row_for, rows_in, three_letters }

// ## What a withdrawal changes

// The fourth is flagged, and the first and third are the proofs.
fn five_rows() -> List<Text> {
  [
    row_for("A1", "Di"),
    row_for("A2", "Ed"),
    row_for("A3", "Flo", late: false),
    row_for("A4", none),
    row_for("A5", "Gus"),
  ]
}

test "a withdrawn row leaves its run's letters, and a repeat by another clerk changes nothing"
    with scenarios {
  with_server(() => {
    office = open_office()
    run = office.submit(five_rows())

    for path in [run, "/runs"] { expect not office.clerk.get(path).body.contains("withdrawn") }

    reply = office.withdraw(run, 2)
    expect reply.status() == 200
    expect ["ready", "flagged", "withdrawn"].map(kind => reply.int_at("{kind}_count")) == [3, 1, 1]

    report = office.clerk.get(run)
    expect rows_in(report, "letters") == [1, 3, 5]
    expect report.text_at("branches.1.label") == "#if late"
    expect report.int_at("branches.1.letter_count") == 2
    expect report.json_at("withdrawn") == `[{"row":2,"clerk":` + report.json_at("clerk") + `}]`

    expect Office { ..office, clerk: hire("cy", "clerk") }.withdraw(run, 2).status() == 200
    expect office.clerk.get(run).body == report.body
  })
}

test "the rows that are left take consecutive numbers, even after a crash" with scenarios {
  with_server(() => {
    office = open_office()
    run = office.submit(five_rows())
    expect office.withdraw(run, 2).status() == 200
    expect office.withdraw(run, 4).int_at("flagged_count") == 0
    report = office.clerk.get(run)
    expect report.json_at("flagged") == "[]" and rows_in(report, "withdrawn") == [2, 4]

    kill()
    start([])
    expect office.approve(run).text_at("last_reference") == "00000003"
    expect office.clerk.get("{run}/letters").body
      == letter("Di", "00000001")
        + letter("Flo", "00000002", late: false)
        + letter("Gus", "00000003")

    refusal = office.withdraw(run, 5)
    expect refusal.status() == 409 and refusal.text_at("error") == "already_decided"
  })
}

test "a withdrawn proof gives way to another, which the supervisor has to name" with scenarios {
  with_server(() => {
    office = open_office()
    run = office.submit()
    reply = office.withdraw(run, 1)
    expect reply.status() == 200 and reply.body == office.clerk.get("/runs").json_at("runs.0")

    report = office.supervisor.get(run)
    expect report.json_at("proofs") == "[3,4]"
    expect report.json_at("branches.1")
      == `{"line":2,"label":"#if late","letter_count":1,"proofs":[3]}`
    expect office.supervisor.get("{run}/proofs").body
      == letter("Ed", "UNISSUED") + letter("Flo", "UNISSUED", late: false)

    expect office.approve(run, [1, 4]).text_at("error") == "wrong_proofs"
    expect office.approve(run, [4]).text_at("error") == "wrong_proofs"
    expect office.approve(run, [3, 4]).int_at("withdrawn_count") == 1
    expect office.clerk.get("{run}/letters").body
      == letter("Ed", "00000001") + letter("Flo", "00000002", late: false)
  })
}

test "a wording that's withdrawn needs no proof, and a run with no letters left can be rejected"
    with scenarios {
  with_server(() => {
    office = open_office()
    run = office.submit()
    expect office.withdraw(run, 4).status() == 200
    report = office.clerk.get(run)
    expect report.json_at("proofs") == "[1]" and report.int_at("branches.2.letter_count") == 0

    for row in [1, 3] { expect office.withdraw(run, row).status() == 200 }
    expect office.clerk.get(run).json_at("proofs") == "[]"
    expect office.clerk.get("{run}/proofs").body == ""
    expect office.approve(run, []).text_at("error") == "no_letters"
    expect office.reject(run).int_at("withdrawn_count") == 3
  })
}

// ## In a mailing

test "a withdrawn row counts as neither already issued nor outstanding" with scenarios {
  with_server(() => {
    office = open_office().with_mailing()
    run = office.submit([row_for("B1", "Hal"), row_for("B2", "Ivy"), row_for("B3", "Jo")])
    other = office.submit([row_for("B3", "Jo")])
    expect office.approve(other).text_at("last_reference") == "00000001"
    refusal = office.approve(run)
    expect refusal.status() == 409 and refusal.text_at("error") == "already_issued"
    expect refusal.json_at("rows") == "[3]"

    for row in [3, 2] { expect office.withdraw(run, row).status() == 200 }
    report = office.clerk.get(run)
    expect rows_in(report, "withdrawn") == [2, 3]
    expect [0, 1].map(at => report.text_at("withdrawn.{at}.recipient")) == ["B2", "B3"]
    expect office.outstanding() == ["B1 {run} 1 pending"]

    expect office.approve(run).status() == 200
    expect office.clerk.get("{run}/letters").body == letter("Hal", "00000002")
    expect office.issued_count() == 2 and office.outstanding().is_empty()
    expect office.search("B2").json_at("letters") == "[]"
  })
}

// Returns a run whose first row is skipped, whose second is ready though its recipient was
// withdrawn from an earlier run, and whose other two share a recipient.
fn submit_with_duplicates(office: Office) -> Text {
  earlier = office.submit([row_for("B1", "Hal"), row_for("B2", "Ivy")])
  expect office.withdraw(earlier, 2).status() == 200 and office.approve(earlier).status() == 200

  office.submit([
    row_for("B1", "Hal"),
    row_for("B2", "Ivy"),
    row_for("C1", "Kit"),
    row_for("C1", "Kit", late: false),
  ])
}

test "a duplicate stays flagged when the other row is withdrawn" with scenarios {
  with_server(() => {
    office = open_office().with_mailing()
    run = submit_with_duplicates(office)

    report = office.clerk.get(run)
    expect rows_in(report, "skipped") == [1] and rows_in(report, "letters") == [2]
    expect rows_in(report, "flagged") == [3, 4]
    expect report.text_at("flagged.0.flags.0.problem") == "duplicate"

    expect office.withdraw(run, 3).status() == 200
    expect office.clerk.get(run).json_at("flagged")
      == `[{"row":4,"recipient":"C1","flags":[{"field":"account","problem":"duplicate"}]}]`
    expect office.outstanding() == ["B2 {run} 2 pending", "C1 {run} 4 flagged"]
  })
}

// ## Refusals

test "only a clerk withdraws, and only a ready or flagged row of a pending run" with scenarios {
  with_server(() => {
    office = open_office().with_mailing()
    run = submit_with_duplicates(office)
    expect office.withdraw(run, 3).status() == 200

    for row in [0, 1, 5] { expect office.withdraw(run, row).status() == 400 }
    expect office.clerk.post("{run}/withdraw", `{}`).status() == 400
    for other in [office.author, log_in("admin"), office.supervisor] {
      expect other.post("{run}/withdraw", `{"row":4}`).status() == 403
    }

    expect office.reject(run).status() == 200
    refusal = office.withdraw(run, 4)
    expect refusal.status() == 409 and refusal.text_at("error") == "already_decided"
  })
}

test "a withdrawal is refused for its caller, then its run, and then its row" with scenarios {
  with_server(() => {
    office = open_office()
    (pending, decided) = (office.submit(), office.submit())
    expect office.withdraw(decided, 3).status() == 200
      and office.approve(decided, [1, 4]).status() == 200
    expect office.withdraw(decided, 3).text_at("error") == "already_decided"

    report = office.clerk.get(pending).body
    for body in [`{"row":5}`, `{"row":-1}`, `{"row":"1"}`, `{"row":1.5}`, `{"row":null}`, "", "["] {
      for run in ["/runs/other", decided, pending] {
        expect office.supervisor.post("{run}/withdraw", body).status() == 403
      }

      expect office.clerk.post("/runs/other/withdraw", body).status() == 404
      expect office.clerk.post("{decided}/withdraw", body).text_at("error") == "already_decided"
      expect office.clerk.post("{pending}/withdraw", body).status() == 400
    }

    expect office.clerk.get(pending).body == report
  })
}

// ## Races and faults

test "when clerks withdraw rows at once, none is lost or counted twice" with scenarios {
  with_server(() => {
    office = open_office()
    run = office.submit()
    replies = simulate(only: [], () => tasks.map([1, 4, 1], row => office.withdraw(run, row)))
    expect replies.all(reply => reply.status() == 200)

    report = office.clerk.get(run)
    expect rows_in(report, "withdrawn") == [1, 4] and report.int_at("withdrawn_count") == 2
    expect report.json_at("proofs") == "[3]"
  })
}

test "a row that's withdrawn as its run is approved is issued just if the withdrawal is refused"
    with scenarios {
  set_time_limit(5m)
  with_server(() => {
    office = open_office()
    run = office.submit([row_for("D1", "Lee"), row_for("D2", "Mo")])
    (withdrawal, approval) = simulate(only: [], () => {
      tasks.all(() => office.withdraw(run, 2), () => office.approve(run, [1]))
    })

    expect approval.status() == 200
    issued = office.clerk.get("{run}/letters").body
    if withdrawal.status() == 200 {
      expect issued == letter("Lee", "00000001") and office.clerk.get("/letters/2").status() == 404
    } else {
      expect withdrawal.status() == 409 and withdrawal.text_at("error") == "already_decided"
      expect issued == letter("Lee", "00000001") + letter("Mo", "00000002")
    }
  })
}

test "whatever fails, a proof is either withdrawn or issued, and never both" with scenarios {
  set_time_limit(5m)
  with_server(() => {
    office = open_office()
    run = office.submit()
    (withdrawal, approval) =
      simulate(() => tasks.all(() => office.withdraw(run, 1), () => office.approve(run, [1, 4])))

    is_withdrawn = office.clerk.get(run).body.contains("withdrawn")
    if withdrawal.end is :status(200) { expect is_withdrawn }
    if approval.end is :status(200) { expect not is_withdrawn }

    _ = office.approve(run)
    expect office.clerk.get("{run}/letters").body
      == if is_withdrawn {
        letter("Ed", "00000001") + letter("Flo", "00000002", late: false)
      } else {
        three_letters(1)
      }
  })
}
